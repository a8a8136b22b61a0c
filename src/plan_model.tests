// A slow, plain model of BALANCE's plan, written from the ticket's words. It reads the district as
// a supervisor's client would, and tries every cut. The ticket defines the second step as the
// server's own proposal, so that's the only code that it shares with the server.
import random
import ./district { Transfer }
import ./helpers { line_about, supervise, view }
import ./names { BlockName, territory_label, WorkerName }
import ./sharing
import ./state { State }

data Lot { owner: Text, work: Int, neighbors: List<Text> }
data Sketch { lots: Map<Text, Lot> = Map(), workers: List<Text> = [] }

// `transfers` is the proposal's line after its number, and `totals` is the reply after its number.
pub data Expected { transfers: Text, totals: Text }

fn items_in(list: Str) -> List<Text> {
  if list == "-" { [] } else { list.split(',').list().map(item => copy item) }
}

fn number_in(word: Str) -> Int { word.to_int() else panic("{word} isn't a number") }

fn block_named(name: Str) -> BlockName { BlockName.of(name) else panic("{name} isn't a name") }

fn sketch_of(state: State) -> Sketch {
  var sketch = Sketch {}
  for line in view(state, "sue") {
    match line.words().list()[..] {
      ["territory", name, "working", ..] => sketch.workers.push(name)
      ["block", name, owner, _, travel, runs, neighbors] => {
        doors = items_in(runs).sum(run => {
          (first, last) = run.cut('-')
          number_in(last else first) - number_in(first) + 1
        })

        work = if doors > 0 { doors + number_in(travel) } else { 0 }
        sketch.lots[name] = Lot { owner, work, neighbors: items_in(neighbors) }
      }
      else => {}
    }
  }

  sketch.workers.sort()
  sketch
}

fn Sketch.territory(self, owner: Str) -> List<Text> {
  @lots.keys().filter(name => @lots[name].owner == owner).sorted()
}

fn Sketch.work(self, names: [Text]) -> Int { names.sum(name => @lots[name].work) }

fn Sketch.workload(self, worker: Str) -> Int { @work(@territory(worker)) }

fn Sketch.workloads(self) -> List<Int> { @workers.map(worker => @workload(worker)) }

fn Sketch.touching(self, names: [Text], others: [Text]) -> List<Text> {
  names.filter(name => @lots[name].neighbors.any(neighbor => others.has(neighbor)))
}

// `starts`, and then those of `within` that are one border further each time, by name.
fn Sketch.spread(self, starts: [Text], within: [Text]) -> List<Text> {
  var order = starts.sorted()
  loop {
    next = @touching(within.filter(name => not order.has(name)), order)
    if next.is_empty() { return order }
    order.extend(next.sorted())
  }
}

// Heaviest first, and then by first block.
fn Sketch.groups(self, names: [Text]) -> List<List<Text>> {
  var groups = List<List<Text>>()
  for name in names {
    if not groups.any(group => group.has(name)) { groups.push(@spread([name], names).sorted()) }
  }

  groups.sorted_by(group => (-@work(group), copy group[0]))
}

fn Sketch.assign(edit self, names: [Text], owner: Str) {
  for name in names { @lots[name].owner = owner }
}

fn Sketch.share_spare(edit self, state: State, spare: [Text]) {
  var district = copy state.district
  for patch in @groups(spare).filter(patch => @work(patch) > 0) {
    worker = copy (@workers.first_where(worker => @territory(worker).is_empty()) else break)
    @assign(patch, worker)
    to = WorkerName.of(worker)
    district.move([Transfer { from: none, to, blocks: patch.map(block_named) }])
  }

  others = @territory("pool").filter(name => spare.has(name))
  for transfer in sharing.share_out(district, others.map(block_named)) {
    for name in transfer.blocks { @lots[name].owner = territory_label(transfer.to) }
  }
}

fn Sketch.take_turn(edit self, giver: Str, percent: Int) {
  own = @territory(giver)
  candidates = @workers.filter(other => {
    theirs = @territory(other)
    other != giver and (theirs.is_empty() or not @touching(own, theirs).is_empty())
  })

  partner = candidates.min_by(other => (@workload(other), copy other)) else return
  theirs = @territory(partner)
  order = @spread(if theirs.is_empty() { own.first_items(1) } else { @touching(own, theirs) }, own)

  var best: (Int, List<Text>)? = none
  for length in 1..order.size {
    kept = @groups(order[length..])[0]
    given = own.filter(name => not kept.has(name))
    larger = max(@work(kept), @work(theirs + given))
    if best is some((least, _)) and least <= larger { continue }
    best = (larger, given)
  }

  (larger, given) = best else return
  present = @work(own)
  if larger < present and 100 * larger <= (100 - percent) * present { @assign(given, partner) }
}

// Returns none if every block would end with its present owner.
pub fn expected_plan(state: State, spare: [Text], percent: Int) -> Expected? {
  before = sketch_of(state)
  var after = copy before
  after.share_spare(state, spare)
  for _ in 0..20 {
    began = copy after
    for giver in began.workers.sorted_by(worker => (-began.workload(worker), copy worker)) {
      after.take_turn(giver, percent)
    }

    if after == began { break }
  }

  var parts = List<Text>(), moved = 0
  owners = (before.workers + ["pool"]).sorted()
  for from in owners {
    for to in owners {
      names = before.territory(from).filter(name => from != to and after.lots[name].owner == to)
      if not names.is_empty() { parts.push("{from} {to} {names.join(",")}") }
      moved += names.size
    }
  }

  if moved == 0 { return none }
  Expected { transfers: parts.join(" "), totals: "{moved} {try after.workloads().max()}" }
}

// ## Tests

// Up to 30 blocks with any borders and many ties, and up to 8 workers. The names differ in length,
// and aren't in the order that they were added. Some workers are left empty, and some then leave.
// Returns the blocks that those vacated.
fn draw_district(seed: u64) -> (State, List<Text>) {
  var rng = random.new(seed), state = State.new()
  var workers: List<Text> = ["a", "a-b", "ab", "po", "pool-1", "w10", "w9", "zed"]
  var blocks = List.filled_by(30, n => "b{n}")
  rng.shuffle(edit workers)
  rng.shuffle(edit blocks)
  workers.truncate(1 + rng.below(8))
  blocks.truncate(1 + rng.below(30))
  for worker in workers { expect supervise(edit state, "HIRE {worker}") == "OK" }

  reach = 1 + rng.below(8)
  for at, name in blocks {
    nearby = blocks[..at].last_items(reach)
    neighbors = nearby.filter(_ => rng.below(10 * nearby.size) < 7 + 2 * nearby.size)
    listed = if neighbors.is_empty() { "-" } else { neighbors.join(",") }
    work = ["7 -", "0 -", "0 1", "0 1", "1 1", "0 1-3", "2 1-8", "40 1,3"][rng.below(8)]
    expect supervise(edit state, "BLOCK {name} {work} {listed}") == "OK"
  }

  // Most of these moves are refused, and the rest grow the territories.
  owners = workers[..1 + rng.below(workers.size)]
  for _ in 0..rng.below(12) {
    for name in blocks {
      _ = supervise(edit state, "MOVE pool {owners[rng.below(owners.size)]} {name}")
    }
  }

  var waiting = List<Text>()
  for worker in workers.filter(_ => rng.below(6) == 0) {
    waiting.extend(sketch_of(state).territory(worker))
    expect supervise(edit state, "DISMISS {worker}") == "OK"
  }

  (state, waiting)
}

pub type Relief = Int where 1 <= it <= 50

fn expect_same_plan(edit state: State, request: Str, expected: Expected?) {
  reply = supervise(edit state, request)
  Expected { transfers, totals } = expected else {
    expect reply == "ERR nothing"
    return
  }

  number = reply.words().list()[1]
  expect reply == "OK {number} {totals}"
  expect line_about(state, "proposal") == "{number} {transfers}"
}

test "on any map, the plan is the model's" (seed: u64, percent: Relief) {
  var (state, waiting) = draw_district(seed)
  expect_same_plan(edit state, "BALANCE {percent}", expected_plan(state, waiting, percent))
  pool = sketch_of(state).territory("pool")
  expect_same_plan(edit state, "BALANCE {percent} all", expected_plan(state, pool, percent))
}

// This doesn't use the model's plan, so it would catch a mistake that the two share.
test "a plan can be accepted, empties nobody, and widens no gap" (seed: u64, percent: Relief) {
  var (state, waiting) = draw_district(seed)
  before = sketch_of(state)
  scope = each("", "all")
  reply = supervise(edit state, "BALANCE {percent} {scope}")
  expect sketch_of(state) == before
  ["OK", number, moved, largest] = reply.words().list()[..] else {
    expect reply == "ERR nothing"
    return
  }

  expect supervise(edit state, "ACCEPT {number}") == "OK"
  after = sketch_of(state)
  expect after.lots.count((name, lot) => lot.owner != before.lots[name].owner) == number_in(moved)
  expect after.workloads().max() == number_in(largest)

  spare = if scope == "all" { before.territory("pool") } else { waiting }
  for name in before.territory("pool") {
    expect spare.has(name) or after.lots[name].owner == "pool"
  }

  for worker in before.workers {
    expect before.territory(worker).is_empty() or not after.territory(worker).is_empty()
    expect before.workloads().any(load => load <= after.workload(worker))
    if spare.is_empty() {
      expect before.workloads().any(load => load >= after.workload(worker))
    }
  }
}
