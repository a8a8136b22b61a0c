import ./helpers { blocks_of, line_about, sample, send_as, supervise, view }
import ./state { State }

// Ann has the top row, Cy has the bottom one, and Bo has just left the middle one.
fn after_bo_leaves() -> State {
  sample(["MOVE pool ann a1,a2,a3 pool bo b1,b2,b3 pool cy c1,c2,c3", "DISMISS bo"])
}

test "a leaver's blocks are shared among the neighbors, but only once a supervisor accepts" {
  var state = after_bo_leaves()
  expect line_about(state, "proposal") == "1 pool ann b1,b3 pool cy b2"
  expect blocks_of(state, "pool") == "b1,b2,b3"

  expect supervise(edit state, "ACCEPT 1") == "OK"
  expect line_about(state, "proposal") is none
  expect line_about(state, "block b2") == "cy bo 2 1-3 a2,b1,b3,c2"
  expect supervise(edit state, "ACCEPT 1") == "ERR stale proposal"
}

test "the neighbor with less work left gets more" {
  var state = sample(["MOVE pool ann a1,a2,a3 pool bo b1,b2,b3 pool cy c1,c2,c3"])
  for block in ["c1", "c2", "c3"] {
    for address in 1..=3 {
      expect send_as(edit state, "cy", "VISIT {block} {address}") == "OK"
    }
  }

  expect send_as(edit state, "bo", "RESIGN") == "OK"
  expect line_about(state, "proposal") == "1 pool cy b1,b2,b3"
}

// A district in which Bo has left x1 and x2, which each border both Ann's block and Cy's. Each
// argument is a block's travel cost and addresses.
fn proposal_between(ann: Str, cy: Str, x1: Str) -> Text? {
  state = sample([
    "BLOCK west {cy} -",
    "BLOCK east {ann} -",
    "BLOCK x1 {x1} west,east",
    "BLOCK x2 0 1 west,east,x1",
    "MOVE pool cy west pool ann east pool bo x1,x2",
    "DISMISS bo",
  ])

  line_about(state, "proposal")
}

test proposal_between {
  // Travel counts toward a territory's work, unless its block is finished.
  "9 1", "0 1-5", "0 1" => "1 pool cy x1,x2"
  "9 -", "0 1-5", "0 1" => "1 pool ann x1,x2"

  // The same goes for a block that it has just taken.
  "0 1", "0 1-5", "9 1" => "1 pool ann x1 pool cy x2"
  "0 1", "0 1-5", "9 -" => "1 pool ann x1,x2"

  // A tie goes to the first name, whether it's there at the start or comes later.
  "4 1", "0 1-5", "0 1" => "1 pool ann x1 pool cy x2"
  "3 1", "0 1-5", "0 1" => "1 pool ann x1,x2"
  "0 1-5", "3 1", "0 1" => "1 pool ann x2 pool cy x1"
}

test "a proposal reaches blocks behind the border, but leaves the rest of the pool alone" {
  state = sample(["MOVE pool ann a1 pool bo a2,a3,b3", "DISMISS bo"])
  expect line_about(state, "proposal") == "1 pool ann a2,a3,b3"
}

test "blocks that no territory touches are proposed once one does" {
  var state = sample(["MOVE pool bo a1,a2,a3", "DISMISS bo"])
  expect line_about(state, "proposal") is none
  expect supervise(edit state, "MOVE pool ann a2") == "OK"
  expect line_about(state, "proposal") == "1 pool ann a1,a3"
}

test "a proposal is replaced when it no longer fits the map" {
  var state = after_bo_leaves()
  (line, expected) =
    each(("MOVE pool cy b1", "2 pool ann b2,b3"), ("DISMISS cy", "2 pool ann b1,b2,b3,c1,c2,c3"))
  expect supervise(edit state, line) == "OK"
  expect line_about(state, "proposal") == expected
  expect supervise(edit state, each("ACCEPT 1", "DECLINE 1")) == "ERR stale proposal"
}

test "a removed block leaves the proposal" {
  state = sample(["MOVE pool ann a1 pool bo a2,a3", "DISMISS bo", "OVERRIDE bo *", "REMOVE a3"])
  expect line_about(state, "proposal") == "2 pool ann a2"
}

test "a visit doesn't change the proposal, and nor does a move that leaves it the same" {
  var state = sample(["MOVE pool ann a1 pool bo a2", "DISMISS bo", "MOVE pool cy c3"])
  expect send_as(edit state, "ann", "VISIT a1 1") == "OK"
  expect line_about(state, "proposal") == "1 pool ann a2"
}

test "a proposal that needed a border is replaced when the border goes" {
  var state = after_bo_leaves()
  expect supervise(edit state, each("UNLINK b2 c2", "UNLINK c2 b2")) == "OK"
  expect line_about(state, "proposal") == "2 pool ann b1,b2 pool cy b3"
  expect supervise(edit state, "ACCEPT 1") == "ERR stale proposal"
  expect supervise(edit state, "ACCEPT 2") == "OK"
}

test "a waiting block that's cut off leaves the proposal, and waits for a territory to reach it" {
  var state = sample(["MOVE pool ann a1 pool bo a2,a3", "DISMISS bo", "UNLINK a2 a3"])
  expect line_about(state, "proposal") == "2 pool ann a2"
  expect supervise(edit state, "UNLINK a1 a2") == "OK"
  expect line_about(state, "proposal") is none
  expect supervise(edit state, "MOVE pool cy b3") == "OK"
  expect line_about(state, "proposal") == "3 pool cy a3"
}

test "a proposal that can do without a border stays, even if a fresh one would differ" {
  var state = sample(["MOVE pool ann a1,b1 pool bo a2,b2 pool cy a3,b3,c3,c2", "DISMISS bo"])
  for block in ["a3", "b3", "c3"] {
    for address in 1..=3 {
      expect send_as(edit state, "cy", "VISIT {block} {address}") == "OK"
    }
  }

  expect supervise(edit state, each("UNLINK a1 a2", "UNLINK a2 b2", "UNLINK a2 a3")) == "OK"
  expect line_about(state, "proposal") == "1 pool ann a2,b2"
  expect supervise(edit state, "ACCEPT 1") == "OK"
}

test "declined blocks stay in the pool, and aren't proposed again" {
  var state = after_bo_leaves()
  expect supervise(edit state, "DECLINE 1") == "OK"
  expect supervise(edit state, "MOVE pool ann b1") == "OK"
  expect line_about(state, "proposal") is none and blocks_of(state, "pool") == "b2,b3"
}

test "a worker can't see or answer a proposal" {
  var state = after_bo_leaves()
  expect not view(state, "ann").any(line => line.starts_with("proposal"))
  expect send_as(edit state, "ann", each("ACCEPT 1", "DECLINE 1")) == "ERR forbidden"
}
