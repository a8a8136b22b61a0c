import ./helpers { blocks_of, line_about, sample, send_as, supervise }

test "a worker who resigns releases all that they hold, and is gone" {
  var state = sample(["MOVE pool ann a1,a2", "MOVE ann bo a2"])
  expect send_as(edit state, "ann", "RESIGN") == "OK"
  expect line_about(state, "block a1") == "pool - 2 1-3 a2,b1"
  expect line_about(state, "block a2") == "bo bo 2 1-3 a1,a3,b2"
  expect line_about(state, "territory ann") is none
  expect send_as(edit state, "ann", "VISIT a1 1") == "ERR token"
}

test "a dismissed worker can report their last visits, and is gone once they hold nothing" {
  var state = sample(["MOVE pool ann a1,a2", "DISMISS ann", "MOVE pool bo a1,a2"])
  expect line_about(state, "territory ann") == "leaving 0 0 0 0"
  expect send_as(edit state, "bo", "VISIT a1 1") == "ERR not_held a1"
  expect send_as(edit state, "ann", "VISIT a1 1") == "OK"
  expect send_as(edit state, "ann", "RELEASE a2") == "OK"
  expect line_about(state, "territory ann") is not none

  (sender, line) = each(("ann", "RELEASE a1"), ("ann", "RESIGN"), ("sue", "OVERRIDE ann *"))
  expect send_as(edit state, sender, line) == "OK"
  expect line_about(state, "territory ann") is none
  expect line_about(state, "block a1") == "bo bo 2 2-3 a2,b1"
}

test "a dismissed worker gets no more blocks, and their name isn't free yet" {
  var state = sample(["MOVE pool ann a1", "DISMISS ann"])
  expect supervise(edit state, "MOVE pool ann a1") == "ERR leaving ann"
  expect supervise(edit state, "HIRE ann") == "ERR exists ann"
  expect supervise(edit state, "DISMISS zed") == "ERR no_worker zed"
  expect send_as(edit state, "ann", "DISMISS bo") == "ERR forbidden"
}

test "a block that was on its way to a worker who leaves stays with its holder" {
  state = sample(["MOVE pool ann a1", "MOVE ann bo a1", "DISMISS bo"])
  expect line_about(state, "block a1") == "pool ann 2 1-3 a2,b1"
  expect line_about(state, "territory bo") is none and blocks_of(state, "ann") == ""
}

test "a refusal doesn't tell a worker whether someone else's block is on the map" {
  var with_block = sample(["MOVE pool ann a1 pool bo b2", "MOVE ann pool a1"])
  var without = sample(["MOVE pool ann a1", "MOVE ann pool a1", "REMOVE b2"])
  line = each("VISIT b2 1", "VISIT b2 9", "RELEASE b2", "RELEASE a1,b2")
  expect send_as(edit with_block, "ann", line) == "ERR not_held b2"
  expect send_as(edit without, "ann", line) == "ERR not_held b2"
  expect supervise(edit without, "OVERRIDE ann b2") == "ERR no_block b2"
}
