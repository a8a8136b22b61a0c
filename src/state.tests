// These tests break the rules in `State.rules` on purpose, which the commands never do.
import ./addresses
import ./district { Transfer }
import ./helpers { keeps_rules, sample }
import ./rejection { Rejection }

// Whether the rules allow this edit, when Ann owns a1 and Bo has yet to release c3.
fn is_allowed(make_edit: fn(edit State) fails Rejection) -> Bool {
  before = sample(["MOVE pool ann a1 pool bo c3", "MOVE bo pool c3"])
  var after = copy before
  make_edit(edit after)
  keeps_rules(before, after)
}

test "a worker can't go while they own or hold a block" {
  expect is_allowed(state => state.crew.remove("cy"))
  expect is_allowed(state => state.crew.begin_leaving("bo"))
  expect not is_allowed(state => state.crew.remove("bo"))
  expect not is_allowed(state => state.crew.begin_leaving("ann"))
}

test "a block can't go to a worker who doesn't exist" {
  expect not is_allowed(state => state.district.move([
    Transfer { from: none, to: "zed", blocks: ["b2"] },
  ]))
}

test "a block can't get more addresses" {
  expect not is_allowed(state => {
    state.district.remove_block("b2")
    state.district.add_block("b2", 2, addresses.parse("1-4") else panic("it's well formed"), [])
  })
}
