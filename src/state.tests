// These tests break the rules in `State.rules` on purpose, which the commands never do.
import ./addresses
import ./block { TravelCost }
import ./district { Transfer }
import ./helpers { keeps_rules, sample }
import ./rejection { Rejection }

// Whether the rules allow this edit, when Ann owns a1 and Bo has yet to release c3.
fn is_allowed(make_edit: fn(edit State) fails Rejection) -> Bool {
  before = sample(["MOVE pool ann a1 pool bo c3", "MOVE bo pool c3"])
  var after = copy before
  make_edit(edit after)
  keeps_rules(before, after)
}

test "a worker can't go while they own or hold a block" {
  expect is_allowed(state => state.crew.remove("cy"))
  expect is_allowed(state => state.crew.begin_leaving("bo"))
  expect not is_allowed(state => state.crew.remove("bo"))
  expect not is_allowed(state => state.crew.begin_leaving("ann"))
}

test "a block can't go to a worker who doesn't exist" {
  expect not is_allowed(state => state.district.move([
    Transfer { from: none, to: "zed", blocks: ["b2"] },
  ]))
}

fn may_replace_b2(travel: TravelCost, unvisited: Str) -> Bool {
  is_allowed(state => {
    state.district.remove_block("b2")
    left = addresses.parse(unvisited) else panic("it's well formed")
    state.district.add_block("b2", travel, left, [])
  })
}

test "a block can't get more addresses, other ones or a new travel cost" {
  expect may_replace_b2(2, each("1-3", "1,2-3", "1,3", "-"))
  expect not may_replace_b2(2, each("1-4", "2-4", "4"))
  expect not may_replace_b2(each(1, 3), "1-3")
}
