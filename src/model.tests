// A slow, plain model of the sample map, written from the spec's words. It shares no code with the
// server, and knows a border by the blocks' positions in the grid.
import ./helpers { line_about, sample, send_as, supervise, view }

pub type Member = ann | bo | cy
pub type Cell = a1 | a2 | a3 | b1 | b2 | b3 | c1 | c2 | c3
pub type Door = first | second | third

// Where a member is optional and is none, it's the pool after `to`, and otherwise whoever would be
// right, so that many steps succeed.
pub type Step =
  | move(cell: Cell, to: Member?)
  | move_from(from: Member, cell: Cell, to: Member?)
  | trade(first: Cell, second: Cell)
  | visit(by: Member?, cell: Cell, door: Door)
  | release(by: Member?, cell: Cell)
  | override(of: Member?, cell: Cell)
  | override_all(Member)
  | dismiss(Member)
  | resign(Member)
  | hire(Member)
  | accept
  | decline

data Plot {
  owner: Member?,
  holder: Member?,
  doors: List<Door> = Door.all,
  is_vacated: Bool = false,
}

data Shift { cell: Cell, from: Member?, to: Member? }

pub type Model { plots: List<Plot>, crew: List<Member> = Member.all, leaving: List<Member> = [] }

// What a step sends, and whether the server should accept it.
pub data Turn { sender: Text, line: Text, is_accepted: Bool }

pub const first_move = "MOVE pool ann a1,a2,a3 pool bo b1,b2,b3 pool cy c1,c2"

// The sample map after `first_move`.
pub fn Model.new() -> Model {
  plots = Cell.all.map(cell => {
    owner: Member? = if cell is :c3 { none } else { Member.all[Int(cell) / 3] }
    Plot { owner, holder: owner }
  })

  Model { plots }
}

fn touch(a: Cell, b: Cell) -> Bool {
  (Int(a) / 3 - Int(b) / 3).abs() + (Int(a) % 3 - Int(b) % 3).abs() == 1
}

// Spreads from `starts` to every cell of `within` that it can.
fn flood(starts: [Cell], within: [Cell]) -> List<Cell> {
  var wet = copy starts
  for _ in Cell.all {
    for cell in within {
      if wet.any(other => touch(cell, other)) { wet.push_unique(cell) }
    }
  }

  wet
}

fn label(owner: Member?) -> Text { owner?.name else "pool" }

fn Model.plot(self, cell: Cell) -> Plot { @plots[Int(cell)] }

fn Model.cells(self, test: fn(Plot) -> Bool) -> List<Cell> {
  Cell.all.filter(cell => test(@plot(cell)))
}

fn Model.holder(self, given: Member?, cell: Cell) -> Member {
  given else @plot(cell).holder else :ann
}

// ## Steps

// `proposal` is the rest of the server's line for it, since the spec doesn't say who gets what.
pub fn Model.step(edit self, step: Step, proposal: Text?) -> Turn {
  var next = copy self
  turn = next.attempt(step, proposal)
  if turn.is_accepted {
    gone = next.leaving.filter(member => next.cells(plot => plot.holder == member).is_empty())
    next.crew.retain(member => not gone.has(member))
    next.leaving.retain(member => not gone.has(member))
    self = next
  }

  turn
}

fn turn(sender: Str, line: Str, is_accepted: Bool) -> Turn { Turn { sender, line, is_accepted } }

fn Model.attempt(edit self, step: Step, proposal: Text?) -> Turn {
  number = (proposal else "0").cut(' ').0.to_int() else panic("a proposal has a number")
  match step {
    :move(cell, to) => @move([Shift { cell, from: @plot(cell).owner, to }])
    :move_from(from, cell, to) => @move([Shift { cell, from, to }])
    :trade(first, second) => {
      (from, to) = (@plot(first).owner, @plot(second).owner)
      @move([Shift { cell: first, from, to }, Shift { cell: second, from: to, to: from }])
    }
    :visit(by, cell, door) => {
      member = @holder(by, cell)
      is_due = @plot(cell).holder == member and @plot(cell).doors.has(door)
      @plots[Int(cell)].doors.retain(other => other != door)
      turn(member.name, "VISIT {cell.name} {Int(door) + 1}", is_due)
    }
    :release(by, cell) => {
      member = @holder(by, cell)
      turn(member.name, "RELEASE {cell.name}", @let_go(member, cell))
    }
    :override(of, cell) => {
      member = @holder(of, cell)
      turn("sue", "OVERRIDE {member.name} {cell.name}", @let_go(member, cell))
    }
    :override_all(member) => {
      for cell in Cell.all { _ = @let_go(member, cell) }
      turn("sue", "OVERRIDE {member.name} *", @crew.has(member))
    }
    :dismiss(member) => turn("sue", "DISMISS {member.name}", @leave(member))
    :resign(member) => {
      has_left = @leave(member)
      for cell in Cell.all { _ = @let_go(member, cell) }
      turn(member.name, "RESIGN", has_left)
    }
    :hire(member) => {
      is_new = not @crew.has(member)
      @crew.push(member)
      turn("sue", "HIRE {member.name}", is_new)
    }
    :accept => {
      _ = @move(shifts_in(proposal))
      turn("sue", "ACCEPT {number}", proposal is not none)
    }
    :decline => {
      for shift in shifts_in(proposal) { @plots[Int(shift.cell)].is_vacated = false }
      turn("sue", "DECLINE {number}", proposal is not none)
    }
  }
}

fn Model.move(edit self, shifts: [Shift]) -> Turn {
  is_sensible = shifts.all(shift => {
    can_take = shift.to.map(to => @crew.has(to) and not @leaving.has(to)) else true
    can_take and shift.from != shift.to and @plot(shift.cell).owner == shift.from
  })

  for shift in shifts {
    edit plot = @plots[Int(shift.cell)]
    plot.owner = shift.to
    plot.holder = plot.holder else shift.to
    plot.is_vacated = false
  }

  are_whole = Member.all.all(member => {
    territory = @cells(plot => plot.owner == member)
    flood(territory.first_items(1), territory).size == territory.size
  })

  parts = shifts.map(shift => "{label(shift.from)} {label(shift.to)} {shift.cell.name}")
  turn("sue", "MOVE {parts.join(" ")}", is_sensible and are_whole)
}

fn Model.let_go(edit self, member: Member, cell: Cell) -> Bool {
  edit plot = @plots[Int(cell)]
  if plot.holder != member or plot.owner == member { return false }
  plot.holder = plot.owner
  true
}

fn Model.leave(edit self, member: Member) -> Bool {
  for edit plot in @plots {
    if plot.owner == member { plot = Plot { ..plot, owner: none, is_vacated: true } }
  }

  @leaving.push_unique(member)
  @crew.has(member)
}

fn shifts_in(proposal: Text?) -> List<Shift> {
  text = proposal else return []
  var shifts = List<Shift>()
  for words in text.words().list()[1..].chunks(3) {
    for name in words[2].split(',') {
      cell = Cell.from_name(name) else panic("there's no {name}")
      shifts.push(Shift { cell, from: Member.from_name(words[0]), to: Member.from_name(words[1]) })
    }
  }

  shifts
}

// ## What the server should show

// The lines about territories and blocks, in any order. None stands for a supervisor.
fn Model.lines(self, viewer: Member?) -> List<Text> {
  var lines: List<Text> = [@territory_line(none, "unassigned")]
  for member in @crew {
    lines.push(@territory_line(member, if @leaving.has(member) { "leaving" } else { "working" }))
  }

  for cell in @cells(plot => viewer is none or plot.owner == viewer or plot.holder == viewer) {
    Plot { owner, holder, doors, .. } = @plot(cell)
    unvisited = ["-", "1", "2", "1-2", "3", "1,3", "2-3", "1-3"][doors.sum(door => 1 << Int(door))]
    neighbors = Cell.all.filter(other => touch(cell, other)).map(other => other.name).join(",")
    lines.push("block {cell.name} {label(owner)} {holder?.name else "-"} 2 {unvisited} {neighbors}")
  }

  lines
}

fn Model.territory_line(self, owner: Member?, status: Str) -> Text {
  plots = @plots.filter(plot => plot.owner == owner)
  doors = plots.sum(plot => plot.doors.size)
  travel = 2 * plots.count(plot => not plot.doors.is_empty())
  "territory {label(owner)} {status} {plots.size} {doors} {travel} {doors + travel}"
}

// A proposal has to be a fair move of just those vacated blocks that some territory can reach.
fn Model.expect_fair(self, proposal: Text?) {
  owned = @cells(plot => plot.owner is not none)
  reachable =
    flood(owned, @cells(plot => plot.is_vacated))[owned.size..].sorted_by(cell => Int(cell))
  shifts = shifts_in(proposal)
  expect shifts.map(shift => shift.cell).sorted_by(cell => Int(cell)) == reachable

  var after = copy self
  expect after.move(shifts).is_accepted
}

test "the district agrees with the model" (steps: List<Step>) {
  var state = sample([first_move]), model = Model()
  for step in steps {
    Turn { sender, line, is_accepted } = model.step(step, line_about(state, "proposal"))
    expect (send_as(edit state, sender, line) == "OK") == is_accepted
    model.expect_fair(line_about(state, "proposal"))

    viewers: List<Member?> = [none, :ann, :bo, :cy]
    for viewer in viewers {
      shown = view(state, viewer?.name else "sue")
        .filter(each => each.starts_with("territory ") or each.starts_with("block "))
      expect shown.sorted() == model.lines(viewer).sorted()
    }
  }
}
