import ./helpers { blocks_of, line_about, send_as, street, supervise, uneven_start }
import ./state { State }

fn expect_plan(edit state: State, request: Str, reply: Str, proposal: Str) {
  expect supervise(edit state, request) == reply
  expect line_about(state, "proposal") == proposal
}

// ## What a plan moves

test "with `all`, the whole pool is shared among empty workers, and is active at once" {
  var state = street(["HIRE cy"])
  expect supervise(edit state, "BALANCE 5") == "ERR nothing"
  expect_plan(edit state, "BALANCE 5 all", "OK 1 6 30", "1 pool ann d,e,f pool bo b,c pool cy a")
  expect supervise(edit state, "ACCEPT 1") == "OK"
  for at, owner in ["cy", "bo", "bo", "ann", "ann", "ann"] {
    expect send_as(edit state, owner, "VISIT {"abcdef"[at..at + 1]} 1") == "OK"
  }
}

test "a partner reaches work through finished blocks, and takes no more than helps" {
  var state = street([uneven_start])
  for (worker, block) in [("ann", "d"), ("ann", "e"), ("bo", "f")] {
    for address in 1..=8 {
      expect send_as(edit state, worker, "VISIT {block} {address}") == "OK"
    }
  }

  expect_plan(edit state, "BALANCE 5", "OK 1 3 20", "1 ann bo c,d,e")
}

test "a block that a cut would leave on its own goes to the partner too" {
  var state = street(["BLOCK g 2 1-8 e", "MOVE pool ann a,b,c,d,e,g pool bo f"])
  expect_plan(edit state, "BALANCE 5", "OK 1 2 40", "1 ann bo e,g")
}

test "the heaviest patch goes to the first empty worker, and a finished patch goes to none" {
  var state = street(["REMOVE b", "REMOVE e", "BLOCK done 9 - -", "HIRE cy", "HIRE di"])
  expect_plan(
    edit state,
    "BALANCE 50 all",
    "OK 1 4 10",
    "1 pool ann d pool bo a pool cy f pool di c",
  )
}

test "a worker who is leaving takes no part, and one who only holds blocks is empty" {
  var state = street(["HIRE cy", "MOVE pool ann a pool bo b pool cy c,d", "DISMISS ann"])
  expect supervise(edit state, "MOVE bo cy b") == "OK"
  expect_plan(edit state, "BALANCE 5", "OK 3 2 20", "3 cy bo b pool bo a")
}

test "transfers are sorted with the pool as a name like any other" {
  var state = street(["HIRE zed", "MOVE pool bo a pool zed c,d,e,f", "DISMISS ann"])
  expect_plan(edit state, "BALANCE 5 all", "OK 1 2 30", "1 pool bo b zed bo c")
}

test "new hires get a leaver's block and some of the busiest worker's" {
  var state = street([uneven_start])
  expect send_as(edit state, "bo", "RESIGN") == "OK"
  for name in ["cy", "di"] { expect_plan(edit state, "HIRE {name}", "OK", "1 pool ann f") }
  expect_plan(edit state, "BALANCE 10", "OK 2 4 20", "2 ann cy e ann di a,b pool cy f")
  expect supervise(edit state, "ACCEPT 2") == "OK"
  expect supervise(edit state, "BALANCE 10") == "ERR nothing"
  expect send_as(edit state, "cy", "VISIT f 1") == "OK"
  expect send_as(edit state, "ann", "RELEASE a,b,e") == "OK"
}

test "there's nothing to plan without blocks, or without workers" {
  var state = if each(true, false) { State.new() } else { street(["DISMISS ann", "DISMISS bo"]) }
  expect supervise(edit state, "BALANCE 1 all") == "ERR nothing"
}

// ## The proposal

test "a plan replaces the server's own proposal, which comes back once it's declined" {
  var state = street(["MOVE pool ann a,b,c pool bo d,e,f", "DISMISS bo", "HIRE cy"])
  expect line_about(state, "proposal") == "1 pool ann d,e,f"
  expect_plan(edit state, "BALANCE 5", "OK 2 3 30", "2 pool cy d,e,f")
  expect supervise(edit state, each("ACCEPT 1", "DECLINE 1")) == "ERR stale proposal"
  expect_plan(edit state, "DECLINE 2", "OK", "3 pool ann d,e,f")

  // That's no longer a plan, so declining it does settle its blocks.
  expect supervise(edit state, "DECLINE 3") == "OK"
  expect supervise(edit state, "BALANCE 5") == "OK 4 1 20"
}

test "a plan has a new number, and so has what follows it, even if they all say the same" {
  var state = street(["MOVE pool ann a,b,c pool bo d,e", "DISMISS bo"])
  expect_plan(edit state, "BALANCE 5", "OK 2 2 50", "2 pool ann d,e")
  expect_plan(edit state, "BALANCE 5", "OK 3 2 50", "3 pool ann d,e")
  expect_plan(edit state, each("DECLINE 3", "REMOVE f"), "OK", "4 pool ann d,e")
}

test "a BALANCE that finds nothing leaves the open plan" {
  var state = street([uneven_start])
  expect_plan(edit state, "BALANCE 40", "OK 1 2 30", "1 ann bo d,e")
  expect_plan(edit state, "BALANCE 41", "ERR nothing", "1 ann bo d,e")
}

test "a move, a departure or a removal withdraws a plan, however little it has to do with it" {
  var state = street([uneven_start, "BLOCK far 2 1 -"])
  expect_plan(edit state, "BALANCE 5", "OK 1 2 30", "1 ann bo d,e")
  expect supervise(edit state, "HIRE cy") == "OK"
  (sender, line) = each(
    ("sue", "MOVE pool cy far"),
    ("sue", "DISMISS cy"),
    ("cy", "RESIGN"),
    ("sue", "REMOVE far"),
  )
  expect send_as(edit state, sender, line) == "OK"
  expect line_about(state, "proposal") is none
  expect supervise(edit state, "ACCEPT 1") == "ERR stale proposal"
}

test "a plan is withdrawn when its partner can no longer reach what they'd get" {
  var state = street([uneven_start])
  expect_plan(edit state, "BALANCE 5", "OK 1 2 30", "1 ann bo d,e")
  expect_plan(edit state, "UNLINK c d", "ERR split ann", "1 ann bo d,e")
  expect supervise(edit state, "UNLINK e f") == "OK"
  expect line_about(state, "proposal") is none
  expect supervise(edit state, "ACCEPT 1") == "ERR stale proposal"
}

test "a plan is withdrawn when its giver needed a border between blocks that it doesn't move" {
  var state = street(["BLOCK g 0 - a,d", "MOVE pool ann a,b,c,d,e,g pool bo f"])
  expect_plan(edit state, "BALANCE 5", "OK 1 2 30", "1 ann bo d,e")
  expect supervise(edit state, "UNLINK a b") == "OK"
  expect line_about(state, "proposal") is none
}

test "the server's own proposal comes back when an UNLINK withdraws a plan" {
  var state = street(["MOVE pool ann a,b,c pool bo d,e,f", "DISMISS bo", "HIRE cy"])
  expect_plan(edit state, "BALANCE 5", "OK 2 3 30", "2 pool cy d,e,f")
  expect_plan(edit state, "UNLINK e f", "OK", "3 pool ann d,e")
}

test "the pool doesn't go on waiting after a plan for all of it" {
  var state = street(["MOVE pool ann a"])
  expect supervise(edit state, "BALANCE 5 all") == "OK 1 5 30"
  expect supervise(edit state, "DECLINE 1") == "OK"
  expect line_about(state, "proposal") is none and blocks_of(state, "pool") == "b,c,d,e,f"
}
