// A slow, plain model of a small district, written from the spec's words. It shares no code with
// the server, and keeps each border once, where the server lists it on both sides.
import random
import ./addresses
import ./district { Transfer }
import ./helpers { caller_with, line_about, sample, send_by, supervise, view }
import ./names { BlockName }
import ./plan_model { Expected, expected_plan, Relief }
import ./state { State }

pub type Member = ann | bo | cy
pub type Cell = a1 | a2 | a3 | b1 | b2 | b3 | c1 | c2 | c3 | d1 | d2 | d3
pub type Door = first | second | third
pub type Travel = Int where 0 <= it <= 1_000_000

// Where a member is optional and is none, it's the pool after `to`, and otherwise whoever would be
// right, so that many steps succeed.
pub type Step =
  | add(cell: Cell, travel: Travel, doors: List<Door>, neighbors: List<Cell>)
  | remove(Cell)
  | unlink(first: Cell, second: Cell)
  | unlink_border(pick: u8)  // one of the borders that the map has
  | move(cell: Cell, to: Member?)
  | move_all(cells: List<Cell>, first: Cell, to: Member?)
  | move_from(from: Member, cell: Cell, to: Member?)
  | trade(first: Cell, second: Cell)
  | visit(by: Member?, cell: Cell, door: Door)
  | release(by: Member?, cell: Cell)
  | override(of: Member?, cell: Cell)
  | override_all(Member)
  | dismiss(Member)
  | resign(Member)
  | hire(Member)
  | replace_token(Member)
  | balance(percent: Relief, is_for_all: Bool)
  | accept
  | decline

// A cell that isn't on the map has a plot with these defaults.
data Plot {
  is_mapped: Bool = false,
  owner: Member? = none,
  holder: Member? = none,
  travel: Int = 0,
  doors: List<Door> = [],
}

data Shift { cell: Cell, from: Member?, to: Member? }

pub type Model {
  plots: List<Plot> = Cell.all.map(_ => Plot {}),
  borders: List<(Cell, Cell)> = [],
  crew: List<Member> = [],
  leaving: List<Member> = [],
  tokens: List<(Member, Text)> = [],  // every token that has been given out, oldest first
  proposal_numbers: Set<Text> = Set(),
  has_plan: Bool = false,

  // A leaver's cell waits until it's given to a worker or declined, even while it's off the map.
  waiting: List<Cell> = [],
}

// What a step sends, and whether the server should accept it. The sender is none for a supervisor.
data Turn { sender: Member?, line: Text, is_accepted: Bool, plan: Expected? = none }

// What a step sent, and what the commands replied.
pub data Exchange { sender: Text, line: Text, reply: Text }

pub const first_move = "MOVE pool ann a1,a2,a3 pool bo b1,b2,b3 pool cy c1,c2"

// The sample map after `first_move`.
pub fn Model.of_sample() -> Model {
  var model = Model { crew: Member.all, tokens: Member.all.map(member => (member, member.name)) }
  for at, cell in Cell.all[..9] {
    owner: Member? = if cell is :c3 { none } else { Member.all[at / 3] }
    model.plots[at] = Plot { is_mapped: true, owner, holder: owner, travel: 2, doors: Door.all }
    if at % 3 > 0 { model.borders.push((cell, Cell.all[at - 1])) }
    if at / 3 > 0 { model.borders.push((cell, Cell.all[at - 3])) }
  }

  model
}

fn Model.touch(self, a: Cell, b: Cell) -> Bool { @borders.has((a, b)) or @borders.has((b, a)) }

// Spreads from `starts` to every cell of `within` that it can.
fn Model.flood(self, starts: [Cell], within: [Cell]) -> List<Cell> {
  var wet = copy starts
  for _ in within {
    for cell in within {
      if not wet.has(cell) and wet.any(other => @touch(cell, other)) { wet.push(cell) }
    }
  }

  wet
}

fn list_text(cells: [Cell]) -> Text {
  if cells.is_empty() { "-" } else { cells.map(cell => cell.name).join(",") }
}

fn doors_text(doors: [Door]) -> Text {
  ["-", "1", "2", "1-2", "3", "1,3", "2-3", "1-3"][doors.sum(door => 1 << Int(door))]
}

fn label(owner: Member?) -> Text { owner?.name else "pool" }

fn Model.plot(self, cell: Cell) -> Plot { @plots[Int(cell)] }

fn Model.cells(self, test: fn(Plot) -> Bool) -> List<Cell> {
  Cell.all.filter(cell => @plot(cell).is_mapped and test(@plot(cell)))
}

fn Model.waiting_on_map(self) -> List<Cell> { @cells(_ => true).filter(cell => @waiting.has(cell)) }

fn Model.stop_waiting(edit self, shifts: [Shift]) {
  @waiting.retain(cell => not shifts.any(shift => shift.cell == cell))
}

fn Model.holder(self, given: Member?, cell: Cell) -> Member {
  given else @plot(cell).holder else :ann
}

fn Model.latest_token(self, member: Member) -> Text {
  @tokens.last_where(((owner, _)) => owner == member)?.1 else "none yet"
}

// ## Steps

// Takes a step in both the model and the state, and expects them to agree on whether it's accepted.
pub fn Model.step(edit self, edit state: State, step: Step) -> Exchange {
  earlier = line_about(state, "proposal")
  var next = copy self
  Turn { sender, line, is_accepted, plan } = next.attempt(step, state)
  name: Text = sender?.name else "sue"
  caller = caller_with(name, sender.map(member => @latest_token(member)) else "")
  reply = send_by(edit state, caller, line, next.tokens.last()?.1)
  if plan is some(Expected { transfers, totals }) {
    number = number_of(line_about(state, "proposal"))
    expect reply == "OK {number} {totals}"
    expect line_about(state, "proposal") == "{number} {transfers}"
  } else {
    expect (reply == "OK") == is_accepted
    if step is :balance(_, _) { expect reply == "ERR nothing" }
  }

  if is_accepted {
    if next.redraws_proposal(step, earlier) { next.has_plan = step is :balance(_, _) }
    gone = next.leaving.filter(member => next.cells(plot => plot.holder == member).is_empty())
    next.crew.retain(member => not gone.has(member))
    next.leaving.retain(member => not gone.has(member))
    self = next
  }

  Exchange { sender: name, line, reply }
}

fn turn(sender: Member?, line: Str, is_accepted: Bool) -> Turn {
  Turn { sender, line, is_accepted }
}

fn number_of(proposal: Text?) -> Int {
  (proposal else "0").cut(' ').0.to_int() else panic("a proposal has a number")
}

// The open proposal comes from `state`, since the model only judges the server's own.
fn Model.attempt(edit self, step: Step, state: State) -> Turn {
  proposal = line_about(state, "proposal")
  number = number_of(proposal)
  match step {
    :add(cell, travel, listed, neighbors) => {
      is_sensible = not @plot(cell).is_mapped
        and neighbors.all(other => @plot(other).is_mapped and is_once_in(neighbors, other))
      doors = Door.all.filter(door => listed.has(door))
      @plots[Int(cell)] = Plot { is_mapped: true, travel, doors }
      @borders.extend(neighbors.map(other => (cell, other)))
      line = "BLOCK {cell.name} {travel} {doors_text(doors)} {list_text(neighbors)}"
      turn(none, line, is_sensible)
    }
    :remove(cell) => {
      is_unused = @cells(plot => plot.owner is none and plot.holder is none).has(cell)
      @plots[Int(cell)] = Plot {}
      @borders.retain(((a, b)) => a != cell and b != cell)
      turn(none, "REMOVE {cell.name}", is_unused)
    }
    :unlink(first, second) => @unlink(first, second)
    :unlink_border(_) if @borders.is_empty() => @unlink(:a1, :a2)
    :unlink_border(pick) => {
      (first, second) = @borders[pick % @borders.size]
      @unlink(first, second)
    }
    :move(cell, to) => @move([Shift { cell, from: @plot(cell).owner, to }])
    :move_all(cells, first, to) =>
      @move(([first] + cells).map(cell => Shift { cell, from: @plot(cell).owner, to }))
    :move_from(from, cell, to) => @move([Shift { cell, from, to }])
    :trade(first, second) => {
      (from, to) = (@plot(first).owner, @plot(second).owner)
      @move([Shift { cell: first, from, to }, Shift { cell: second, from: to, to: from }])
    }
    :visit(by, cell, door) => {
      member = @holder(by, cell)
      is_due = @plot(cell).holder == member and @plot(cell).doors.has(door)
      @plots[Int(cell)].doors.retain(other => other != door)
      turn(member, "VISIT {cell.name} {Int(door) + 1}", is_due)
    }
    :release(by, cell) => {
      member = @holder(by, cell)
      turn(member, "RELEASE {cell.name}", @let_go(member, cell))
    }
    :override(of, cell) => {
      member = @holder(of, cell)
      turn(none, "OVERRIDE {member.name} {cell.name}", @let_go(member, cell))
    }
    :override_all(member) => {
      for cell in Cell.all { _ = @let_go(member, cell) }
      turn(none, "OVERRIDE {member.name} *", @crew.has(member))
    }
    :dismiss(member) => turn(none, "DISMISS {member.name}", @leave(member))
    :resign(member) => {
      has_left = @leave(member)
      for cell in Cell.all { _ = @let_go(member, cell) }
      turn(member, "RESIGN", has_left)
    }
    :hire(member) => {
      is_new = not @crew.has(member)
      @crew.push(member)
      @tokens.push((member, "token-{@tokens.size}"))
      turn(none, "HIRE {member.name}", is_new)
    }
    :replace_token(member) => {
      @tokens.push((member, "token-{@tokens.size}"))
      turn(none, "TOKEN {member.name}", @crew.has(member))
    }
    :balance(percent, is_for_all) => {
      spare = if is_for_all { @cells(plot => plot.owner is none) } else { @waiting_on_map() }
      plan = expected_plan(state, spare.map(cell => copy cell.name), percent)
      line = if is_for_all { "BALANCE {percent} all" } else { "BALANCE {percent}" }
      Turn { sender: none, line, is_accepted: plan is not none, plan }
    }
    :accept => {
      _ = @move(shifts_in(proposal))
      turn(none, "ACCEPT {number}", proposal is not none)
    }
    :decline => {
      if not @has_plan { @stop_waiting(shifts_in(proposal)) }
      turn(none, "DECLINE {number}", proposal is not none)
    }
  }
}

fn is_once_in(cells: [Cell], cell: Cell) -> Bool { cells.count(other => other == cell) == 1 }

fn Model.has_whole_territories(self) -> Bool {
  Member.all.all(member => {
    territory = @cells(plot => plot.owner == member)
    @flood(territory.first_items(1), territory).size == territory.size
  })
}

fn Model.unlink(edit self, first: Cell, second: Cell) -> Turn {
  had_border = @touch(first, second)
  @borders.retain(border => border != (first, second) and border != (second, first))
  turn(none, "UNLINK {first.name} {second.name}", had_border and @has_whole_territories())
}

fn Model.move(edit self, shifts: [Shift]) -> Turn {
  is_sensible = shifts.all(shift => {
    can_take = shift.to.map(to => @crew.has(to) and not @leaving.has(to)) else true
    is_there = @cells(plot => plot.owner == shift.from).has(shift.cell)
    is_once = is_once_in(shifts.map(other => other.cell), shift.cell)
    can_take and is_there and is_once and shift.from != shift.to
  })

  for shift in shifts {
    edit plot = @plots[Int(shift.cell)]
    plot.owner = shift.to
    plot.holder = plot.holder else shift.to
  }

  @stop_waiting(shifts)
  parts = shifts.map(shift => "{label(shift.from)} {label(shift.to)} {shift.cell.name}")
  turn(none, "MOVE {parts.join(" ")}", is_sensible and @has_whole_territories())
}

fn Model.let_go(edit self, member: Member, cell: Cell) -> Bool {
  edit plot = @plots[Int(cell)]
  if plot.holder != member or plot.owner == member { return false }
  plot.holder = plot.owner
  true
}

fn Model.leave(edit self, member: Member) -> Bool {
  for cell in @cells(plot => plot.owner == member) {
    @plots[Int(cell)].owner = none
    @waiting.push(cell)
  }

  @leaving.push_unique(member)
  @crew.has(member)
}

fn shifts_in(proposal: Text?) -> List<Shift> {
  text = proposal else return []
  var shifts = List<Shift>()
  for words in text.words().list()[1..].chunks(3) {
    for name in words[2].split(',') {
      cell = Cell.from_name(name) else panic("there's no {name}")
      shifts.push(Shift { cell, from: Member.from_name(words[0]), to: Member.from_name(words[1]) })
    }
  }

  shifts
}

// ## What the server should show

// The lines about territories and blocks, in any order. None stands for a supervisor.
fn Model.lines(self, viewer: Member?) -> List<Text> {
  var lines: List<Text> = [@territory_line(none, "unassigned")]
  for member in @crew {
    lines.push(@territory_line(member, if @leaving.has(member) { "leaving" } else { "working" }))
  }

  for cell in @cells(plot => viewer is none or plot.owner == viewer or plot.holder == viewer) {
    Plot { owner, holder, travel, doors, .. } = @plot(cell)
    neighbors = list_text(Cell.all.filter(other => @touch(cell, other)))
    work = "{travel} {doors_text(doors)}"
    lines.push("block {cell.name} {label(owner)} {holder?.name else "-"} {work} {neighbors}")
  }

  lines
}

// How many blocks a territory has, and the doors and the travel that are left in them.
fn Model.work(self, owner: Member?) -> (Int, Int, Int) {
  plots = @plots.filter(plot => plot.is_mapped and plot.owner == owner)
  doors = plots.sum(plot => plot.doors.size)
  travel = plots.filter(plot => not plot.doors.is_empty()).sum(plot => plot.travel)
  (plots.size, doors, travel)
}

fn Model.territory_line(self, owner: Member?, status: Str) -> Text {
  (blocks, doors, travel) = @work(owner)
  "territory {label(owner)} {status} {blocks} {doors} {travel} {doors + travel}"
}

// A proposal has to be a fair move. The server's own is of just those waiting blocks that some
// territory can reach.
fn Model.expect_fair(self, proposal: Text?) {
  owned = @cells(plot => plot.owner is not none)
  reachable = @flood(owned, @waiting_on_map())[owned.size..].sorted_by(cell => Int(cell))
  shifts = shifts_in(proposal)
  if @has_plan {
    expect not shifts.is_empty()
  } else {
    expect shifts.map(shift => shift.cell).sorted_by(cell => Int(cell)) == reachable
  }

  expect @can_move(shifts)
}

fn Model.can_move(self, shifts: [Shift]) -> Bool {
  var after = copy self
  after.move(shifts).is_accepted
}

fn Model.can_take(self, member: Member, cell: Cell) -> Bool {
  @waiting.has(cell) and @cells(plot => plot.owner == member).any(other => @touch(cell, other))
}

// Whether the shifts could have been made one at a time, each by the bordering territory with the
// least work, or the first by name of those that tie. No rule says which block it takes, so this
// tries each.
fn Model.is_balanced(self, shifts: [Shift]) -> Bool {
  takers = Member.all.filter(member => Cell.all.any(cell => @can_take(member, cell)))
  lightest = takers.min_by(member => (@work(member).1 + @work(member).2, member.name))
    else return shifts.is_empty()

  shifts.any(shift => {
    if shift.to != lightest or not @can_take(lightest, shift.cell) { return false }
    var next = copy self
    next.plots[Int(shift.cell)].owner = lightest
    next.stop_waiting([shift])
    next.is_balanced(shifts.filter(other => other != shift))
  })
}

// The model has taken the step already, and `earlier` is the proposal from before it.
fn Model.redraws_proposal(self, step: Step, earlier: Text?) -> Bool {
  match step {
    :unlink(_, _) | :unlink_border(_) => not @can_move(shifts_in(earlier))
    :remove(_) | :move(_, _) | :move_all(_, _, _) | :move_from(_, _, _) | :trade(_, _) => true
    :dismiss(_) | :resign(_) | :balance(_, _) | :accept | :decline => true
    :add(cell, _, _, _) => @waiting.has(cell)
    :visit(_, _, _) | :hire(_) | :replace_token(_) => false
    :release(_, _) | :override(_, _) | :override_all(_) => false
  }
}

// A proposal keeps its number for as long as it says the same, unless a plan has come or gone. No
// number is used again.
fn Model.expect_numbered(edit self, before: Text?, after: Text?, has_swapped_plan: Bool) {
  text = after else return
  if shifts_in(after) == shifts_in(before) and not has_swapped_plan {
    expect after == before
  } else {
    expect @proposal_numbers.add(text.cut(' ').0)
  }
}

// Only the latest token of a worker who is still on the crew can be used.
fn Model.expect_tokens(self, state: State) {
  for (member, token) in @tokens {
    var scratch = copy state
    is_valid = @crew.has(member) and token == @latest_token(member)
    reply = send_by(edit scratch, caller_with(member.name, token), "VISIT nowhere 1")
    expect (reply != "ERR token") == is_valid
  }
}

fn Model.check_step(edit self, edit state: State, step: Step) {
  earlier = line_about(state, "proposal")
  had_plan = @has_plan
  is_redrawn = @step(edit state, step).reply.starts_with("OK") and @redraws_proposal(step, earlier)
  proposal = line_about(state, "proposal")
  @expect_fair(proposal)
  @expect_numbered(earlier, proposal, is_redrawn and (had_plan or @has_plan))
  if not is_redrawn {
    expect proposal == earlier
  } else if not @has_plan {
    expect @is_balanced(shifts_in(proposal))
  }

  @expect_tokens(state)

  // A proposal only shows the waiting blocks that some territory can reach.
  expect state.proposals.spare_blocks(state.district, :waiting).join(",")
    == @waiting_on_map().map(cell => cell.name).join(",")

  viewers: List<Member?> = [none, :ann, :bo, :cy]
  for viewer in viewers {
    shown = view(state, viewer?.name else "sue")
      .filter(each => each.starts_with("territory ") or each.starts_with("block "))
    expect shown.sorted() == @lines(viewer).sorted()
  }
}

// ## Tests

test "the sample district agrees with the model" (steps: List<Step>) {
  var state = sample([first_move]), model = Model.of_sample()
  for step in steps { model.check_step(edit state, step) }
}

// Draws a map of unequal blocks, in any order and with any borders, and shares most of it out.
fn draw_district(seed: u64) -> (State, Model) {
  var rng = random.new(seed), state = State.new(), model = Model {}
  for member in Member.all { _ = model.step(edit state, :hire(member)) }

  var cells: List<Cell> = Cell.all
  rng.shuffle(edit cells)
  cells.truncate(6 + rng.below(6))
  for at, cell in cells {
    neighbors = cells[..at].filter(_ => rng.below(at) < 2)
    doors = Door.all.filter(_ => rng.below(3) > 0)
    model.check_step(edit state, :add(cell, [0, 1, 2, 9][rng.below(4)], doors, neighbors))
  }

  for _ in 0..3 {
    for cell in model.cells(plot => plot.owner is none) {
      _ = model.step(edit state, :move(cell, Member.all[rng.below(3)]))
    }
  }

  (state, model)
}

test "any district agrees with the model" (seed: u64, steps: List<Step>) {
  var (state, model) = draw_district(seed)
  for step in steps { model.check_step(edit state, step) }
}

test "on any map, the least work takes the next waiting block" (seed: u64, leaver: Member) {
  var (state, model) = draw_district(seed)
  model.check_step(edit state, :dismiss(leaver))
  model.check_step(edit state, :accept)
}

test "whatever follows a plan, it's either withdrawn or can still be accepted" (
  seed: u64,
  leaver: Member,
  is_for_all: Bool,
  next: Step,
) {
  var (state, model) = draw_district(seed)
  new_start: List<Step> = [:dismiss(leaver), :override_all(leaver), :hire(leaver)]
  for step in new_start + [:balance(1, is_for_all), next, :accept] {
    model.check_step(edit state, step)
  }
}

test "as a map loses its borders, a proposal stays for just as long as it can be accepted" (
  seed: u64,
  leaver: Member,
  is_planned: Bool,
) {
  var (state, model) = draw_district(seed)
  model.check_step(edit state, :dismiss(leaver))
  if is_planned { model.check_step(edit state, :balance(1, true)) }
  for (first, second) in copy model.borders { model.check_step(edit state, :unlink(first, second)) }
}

test "a leaver's blocks go on waiting, whatever happens while they're being corrected" (
  seed: u64,
  leaver: Member,
  meanwhile: List<Step>,
) {
  var (state, model) = draw_district(seed)
  model.check_step(edit state, :resign(leaver))
  pool = model.cells(plot => plot.owner is none)
  for cell in pool { model.check_step(edit state, :remove(cell)) }
  for step in meanwhile { model.check_step(edit state, step) }
  for cell in pool {
    model.check_step(edit state, :add(cell, 1, Door.all, model.cells(_ => true)))
  }
}

// ## With many blocks waiting

// A copy of a district with a row of waiting blocks that have no work and border no territory. They
// can't change what's proposed, but they make each departure one that leaves many waiting.
data Twin { state: State, meanings: Map<Int, List<Transfer>> = Map() }

fn Twin.of(take state: State, extra: Size) -> Twin {
  row: List<BlockName> = List.filled_by(extra, n => BlockName.of("z{n}") else panic("it's a name"))
  finished = addresses.parse("-") else panic("it's well formed")
  for at, name in row {
    state.district.add_block(name, 0, finished, row[..at].last_items(1))
  }

  expect supervise(edit state, "HIRE zed") == "OK"
  expect supervise(edit state, "MOVE pool zed {row.join(",")}") == "OK"
  expect supervise(edit state, "DISMISS zed") == "OK"
  Twin { state }
}

fn open_proposal(state: State) -> (Int, List<Transfer>) {
  if state.proposals.slot.kind() is :empty { return (0, []) }
  (state.proposals.slot.number, state.proposals.current(state.district)?.transfers else [])
}

// Takes the step in all three. The twin has to propose the same, and give no number two meanings.
fn Twin.check_step(edit self, edit model: Model, edit state: State, step: Step) {
  Exchange { sender, line, reply } = model.step(edit state, step)
  caller = caller_with(sender, Member.from_name(sender).map(it => model.latest_token(it)) else "")
  request: Text = if step is :accept | :decline {
    "{line.cut(' ').0} {open_proposal(@state).0}"
  } else {
    line
  }

  twins_reply = send_by(edit @state, caller, request, model.tokens.last()?.1)

  (number, transfers) = open_proposal(@state)
  expect twins_reply == reply.replace("OK {open_proposal(state).0} ", "OK {number} ")
  expect transfers == open_proposal(state).1
  expect @meanings.get_or_insert(number, transfers) == transfers
}

// Finishing a cell can tip the balance that a fresh proposal would find.
fn visits_to(cell: Cell) -> List<Step> { Door.all.map(door => Step.visit(none, cell, door)) }

type FewSteps = List<Step> where it.size <= 6

test "however many blocks wait, the same is proposed, and a number has just one meaning" (
  seed: u64,
  leaver: Member,
  steps: FewSteps,
) {
  set_time_limit(120s)
  var (state, model) = draw_district(seed)
  var rng = random.new(seed)
  var twin = Twin.of(copy state, 998 + rng.below(4))
  twin.check_step(edit model, edit state, :dismiss(leaver))

  finished = model.cells(plot => plot.holder is not none and rng.below(3) == 0)
  for step in finished.flat_map(visits_to) + steps + [:accept] {
    twin.check_step(edit model, edit state, step)
  }
}

test "however many blocks wait, a proposal goes by the work that there was at the last departure" {
  var state = sample([first_move]), model = Model.of_sample()
  var twin = Twin.of(copy state, 1_000)
  next: Step = each(:dismiss(:bo), :unlink(:b1, :b2))
  for step in [Step.dismiss(:bo)] + visits_to(each(:a1, :b1, :c1)) + [next, :accept] {
    twin.check_step(edit model, edit state, step)
  }
}

test "with 1,000 blocks waiting, a departure that changes nothing keeps the proposal's number" {
  var state = Twin.of(sample([first_move, "DISMISS bo"]), 997).state
  expect supervise(edit state, "DISMISS bo") == "OK"
  expect open_proposal(state).0 == 1
}
