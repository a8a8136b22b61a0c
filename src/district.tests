import ./helpers { blocks_of, keeps_rules, line_about, sample, send_as, supervise, view }
import ./state { State }

// ## Drawing the map

test "a new block is in the pool, and its borders run both ways" {
  state = sample(["BLOCK a0 7 1-4,9 b1,a1"])
  expect line_about(state, "block a0") == "pool - 7 1-4,9 a1,b1"
  expect line_about(state, "block a1") == "pool - 2 1-3 a0,a2,b1"
}

test "a block needs a new name, and neighbors that are on the map" {
  var state = sample()
  expect supervise(edit state, "BLOCK a1 0 - -") == "ERR exists a1"
  expect supervise(edit state, "BLOCK d1 0 - c1,d2") == "ERR no_block d2"
  expect supervise(edit state, "BLOCK d1 0 - d1") == "ERR no_block d1"
  expect supervise(edit state, "BLOCK d1 0 - c1,c1") == "ERR twice c1"
  expect supervise(edit state, "BLOCK d1 1000001 - -") == "ERR usage travel"
  expect supervise(edit state, "BLOCK d1 0 0-5 -") == "ERR usage addresses"
  expect supervise(edit state, "BLOCK d1 0 - c1,") == "ERR usage block"
}

test "a block can't have more than 256 neighbors" {
  var state = sample(["BLOCK hub 0 - -"])
  spokes = List.filled_by(max_neighbors, i => "spoke-{i}")
  for spoke in spokes {
    expect supervise(edit state, "BLOCK {spoke} 0 - hub") == "OK"
  }

  expect supervise(edit state, "BLOCK extra 0 - hub") == "ERR crowded hub"
  expect supervise(edit state, "BLOCK rim 0 - a1,{spokes.join(",")}") == "ERR crowded rim"
  expect supervise(edit state, "BLOCK rim 0 - {spokes.join(",")}") == "OK"
}

test "removing a block removes its borders" {
  var state = sample(["REMOVE a2"])
  expect line_about(state, "block a2") is none
  expect line_about(state, "block a1") == "pool - 2 1-3 b1"
  expect supervise(edit state, "REMOVE a2") == "ERR no_block a2"
}

test "a worker can't draw the map, or see the pool's blocks" {
  var state = sample()
  expect send_as(edit state, "ann", each("BLOCK d1 0 - -", "REMOVE a1")) == "ERR forbidden"
  expect not view(state, "ann").any(line => line.starts_with("block"))
}

test "a block that a worker owns or still holds can't be removed" {
  var state = sample(["MOVE pool ann a1,a2", "MOVE ann pool a2"])
  expect supervise(edit state, "REMOVE a1") == "ERR in_use a1"
  expect supervise(edit state, "REMOVE a2") == "ERR in_use a2"
}

// ## Removing a border

test "UNLINK takes the border from both of its blocks, and changes nothing else" {
  var state = sample([
    each(
      "MOVE pool cy c3",
      "MOVE pool ann a1",
      "MOVE pool ann a1 pool bo a2",
      "MOVE pool ann a1,a2,b1,b2",
    ),
  ])
  expected = view(state, "sue").map(line => {
    if line.starts_with("block a1 ") { return line.replace(" a2,b1", " b1") }
    if line.starts_with("block a2 ") { return line.replace(" a1,a3,b2", " a3,b2") }
    line.replace("sync 13", "sync 14")
  })

  expect supervise(edit state, each("UNLINK a1 a2", "UNLINK a2 a1")) == "OK"
  expect view(state, "sue") == expected
}

test "a border that holds a territory together stays until one side has been moved" {
  var state = sample(["MOVE pool ann a1,a2,b1,b2", "UNLINK a1 a2"])
  expect supervise(edit state, each("UNLINK a1 b1", "UNLINK b2 b1")) == "ERR split ann"

  // Ann still holds a1, but a territory goes by what it owns.
  expect supervise(edit state, "MOVE ann {each("pool", "bo")} a1") == "OK"
  expect supervise(edit state, "UNLINK a1 b1") == "OK"
}

test "a territory needs its borders even before its blocks are released" {
  var state = sample(["MOVE pool ann a1 pool bo a2", "MOVE ann bo a1"])
  expect supervise(edit state, "UNLINK a1 a2") == "ERR split bo"
}

test "a move can't rely on a border that has been removed" {
  var state = sample(["MOVE pool ann a1", "UNLINK a1 a2"])
  expect supervise(edit state, "MOVE pool ann a2") == "ERR split ann"
}

// ## Moving blocks

test "a move can't split the territory that gives, or the one that takes" {
  var state = sample(["MOVE pool ann a1,a2,a3 pool bo b1,b2"])
  expect supervise(edit state, "MOVE ann bo a2") == "ERR split ann"
  expect supervise(edit state, "MOVE ann pool a2") == "ERR split ann"
  expect supervise(edit state, "MOVE ann bo a3") == "ERR split bo"
  expect supervise(edit state, "MOVE pool cy c1,c3") == "ERR split cy"
  expect supervise(edit state, "MOVE ann bo a2,a3") == "OK"
  expect blocks_of(state, "ann") == "a1" and blocks_of(state, "bo") == "a2,a3,b1,b2"
}

test "a territory may be emptied, and the pool may be in pieces" {
  state = sample(["MOVE pool ann b1,b2,b3", "MOVE ann bo b1,b2,b3"])
  expect blocks_of(state, "ann") == "" and blocks_of(state, "pool") == "a1,a2,a3,c1,c2,c3"
}

test "a trade is checked as a whole" {
  var state = sample(["MOVE pool ann a1 pool bo c3"])
  expect supervise(edit state, "MOVE ann bo a1") == "ERR split bo"
  expect supervise(edit state, "MOVE ann bo a1 bo ann c3") == "OK"
  expect blocks_of(state, "ann") == "c3" and blocks_of(state, "bo") == "a1"
}

test "a move has to say where each block is now" {
  var state = sample(["MOVE pool ann a1"])
  expect supervise(edit state, each("MOVE pool bo a1", "MOVE cy bo a1")) == "ERR stale a1"
}

test "a move that makes no sense is refused" {
  var state = sample()
  expect supervise(edit state, "MOVE pool ann a1 ann bo a1") == "ERR twice a1"
  expect supervise(edit state, "MOVE pool ann z9") == "ERR no_block z9"
  expect supervise(edit state, "MOVE pool zed a1") == "ERR no_worker zed"
  expect supervise(edit state, "MOVE pool pool a1") == "ERR usage territory"
  expect supervise(edit state, each("MOVE", "MOVE pool ann", "MOVE pool ann a1 bo")) == "ERR usage"
  expect send_as(edit state, "ann", "MOVE pool ann a1") == "ERR forbidden"
}

// ## Handing blocks over

fn owner_and_holder(state: State, name: Str) -> Text {
  line = line_about(state, "block {name}") else panic("there's no {name}")
  line.words().list()[..2].join(" ")
}

test "a block from the pool is active at once" {
  expect owner_and_holder(sample(["MOVE pool ann a1"]), "a1") == "ann ann"
}

test "a moved block stays with its old worker until they release it or a supervisor overrides" {
  var state = sample(["MOVE pool ann a1,a2", "MOVE ann bo a2"])
  expect owner_and_holder(state, "a2") == "bo ann"
  (sender, line) =
    each(("ann", "RELEASE a2"), ("sue", "OVERRIDE ann a2"), ("sue", "OVERRIDE ann *"))
  expect send_as(edit state, sender, line) == "OK"
  expect owner_and_holder(state, "a2") == "bo bo" and owner_and_holder(state, "a1") == "ann ann"
}

test "passing a block through the pool or another territory doesn't skip the release" {
  stop = each("pool", "cy")
  var state = sample(["MOVE pool ann a1", "MOVE ann {stop} a1", "MOVE {stop} bo a1"])
  expect owner_and_holder(state, "a1") == "bo ann"
  expect send_as(edit state, "ann", "RELEASE a1") == "OK"
  expect owner_and_holder(state, "a1") == "bo bo"
}

test "moving a block back cancels its handover" {
  var state = sample(["MOVE pool ann a1", "MOVE ann bo a1", "MOVE bo ann a1"])
  expect send_as(edit state, "ann", "RELEASE a1") == "ERR not_moved a1"
  expect owner_and_holder(state, "a1") == "ann ann"
}

test "nobody else can release a block" {
  var state = sample(["MOVE pool ann a1", "MOVE ann bo a1"])
  expect send_as(edit state, each("bo", "cy"), "RELEASE a1") == "ERR not_held a1"
  expect send_as(edit state, "bo", "OVERRIDE ann a1") == "ERR forbidden"
  expect supervise(edit state, "RELEASE a1") == "ERR forbidden"
  expect supervise(edit state, "OVERRIDE zed *") == "ERR no_worker zed"
}

test "a late override doesn't take a block from its next worker" {
  var state = sample(["MOVE pool ann a1", "MOVE ann bo a1", "OVERRIDE ann a1", "MOVE bo cy a1"])
  expect supervise(edit state, "OVERRIDE ann a1") == "ERR not_held a1"
}

// ## Visits and workloads

test "a visit lowers the workload, and the last one takes the travel off too" {
  var state = sample(["MOVE pool ann a1,a2"])
  expect line_about(state, "territory ann") == "working 2 6 4 10"
  expect line_about(state, "territory pool") == "unassigned 7 21 14 35"
  expect send_as(edit state, "ann", "VISIT a1 2") == "OK"
  expect line_about(state, "block a1") == "ann ann 2 1,3 a2,b1"
  expect line_about(state, "territory ann") == "working 2 5 4 9"
  for address in [1, 3] {
    expect send_as(edit state, "ann", "VISIT a1 {address}") == "OK"
  }

  expect line_about(state, "territory ann") == "working 2 3 2 5"
}

test "a visit isn't counted twice" {
  var state = sample(["MOVE pool ann a1"])
  expect send_as(edit state, "ann", "VISIT a1 2") == "OK"
  expect send_as(edit state, "ann", each("VISIT a1 2", "VISIT a1 4")) == "ERR not_due a1"
  expect send_as(edit state, "ann", "VISIT a1 0") == "ERR usage address"
}

test "only the old worker can visit before the release, and only the new one after it" {
  var state = sample(["MOVE pool ann a1", "MOVE ann bo a1"])
  expect send_as(edit state, "bo", "VISIT a1 1") == "ERR not_held a1"
  expect send_as(edit state, "ann", "VISIT a1 1") == "OK"
  expect send_as(edit state, "ann", "RELEASE a1") == "OK"
  expect send_as(edit state, "ann", "VISIT a1 2") == "ERR not_held a1"
  expect send_as(edit state, "bo", "VISIT a1 2") == "OK"
  expect line_about(state, "territory bo") == "working 1 1 2 3"
}

test "removing a block takes its work out of the pool" {
  expect line_about(sample(["REMOVE a1"]), "territory pool") == "unassigned 8 24 16 40"
}

test "a workload can't be saved unless it's the sum of its blocks" {
  before = sample()
  error = each(Workload { blocks: 1 }, Workload { addresses: 1 }, Workload { travel: 1 })
  var after = copy before
  after.district.set_workload(none, before.district.workload(none).plus(error))
  expect not keeps_rules(before, after)
}
