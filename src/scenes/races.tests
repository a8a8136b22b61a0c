// Commands that cross, in every order.
import server/scenarios
import ./maps { set_up_sample }
import ./steps { send, send_at_once, with_server }

with scenarios

test "when two supervisors give away the same block, only one succeeds" {
  with_server(() => {
    set_up_sample("MOVE pool ann a1 pool bo a3")
    replies = send_at_once([("sue", "MOVE pool ann a2"), ("sam", "MOVE pool bo a2")])
    expect replies.sorted() == ["ERR stale a2", "OK"]
  })
}

test "two moves that are each safe can't split a territory between them" {
  with_server(() => {
    set_up_sample("MOVE pool ann a1,a2,b1,b2")
    replies = send_at_once([("sue", "MOVE ann bo a2"), ("sam", "MOVE ann cy b1")])
    expect replies.sorted() == ["ERR split ann", "OK"]
  })
}

test "an UNLINK and another command that are each safe can't split a territory between them" {
  with_server(() => {
    set_up_sample("MOVE pool ann a1,a2,b1,b2")
    other = each("UNLINK b1 b2", "MOVE ann cy b1")
    replies = send_at_once([("sue", "UNLINK a1 a2"), ("sam", other)])
    expect replies.sorted() == ["ERR split ann", "OK"]
  })
}

test "when an ACCEPT crosses the UNLINK of a border that it needs, only one succeeds" {
  with_server(() => {
    set_up_sample("MOVE pool ann a1 pool bo a2")
    expect send("sue", "DISMISS bo") == "OK"
    replies = send_at_once([("sue", "ACCEPT 1"), ("sam", "UNLINK a1 a2")])
    expect replies == ["OK", "ERR split ann"] or replies == ["ERR stale proposal", "OK"]
  })
}

test "when a release and an override cross, the block is handed over once" {
  with_server(() => {
    set_up_sample("MOVE pool ann a1")
    expect send("sue", "MOVE ann bo a1") == "OK"
    replies = send_at_once([("ann", "RELEASE a1"), ("sam", "OVERRIDE ann a1")])
    expect replies.sorted() == ["ERR not_held a1", "OK"]
    expect send("bo", "SHOW").contains("block a1 bo bo ")
  })
}

test "a visit that crosses a move is counted once, in the territory that gets the block" {
  with_server(() => {
    set_up_sample("MOVE pool ann a1")
    expect send_at_once([("ann", "VISIT a1 2"), ("sam", "MOVE ann bo a1")]) == ["OK", "OK"]
    expect send("cy", "SHOW")
      .contains("territory ann working 0 0 0 0\nterritory bo working 1 2 2 4\n")
  })
}

test "a block that's moved to a worker as they resign ends up in the pool" {
  with_server(() => {
    set_up_sample("MOVE pool ann a1")
    replies = send_at_once([("ann", "RESIGN"), ("sam", "MOVE pool ann a2")])
    expect replies[0] == "OK\nBYE token" and replies[1] is "OK" | "ERR no_worker ann"
    expect send("sue", "SHOW").contains("block a1 pool - 2 1-3 a2,b1\nblock a2 pool - ")
  })
}

test "when one supervisor accepts a proposal as another overtakes it, only one succeeds" {
  with_server(() => {
    set_up_sample("MOVE pool ann a1 pool bo a2")
    expect send("sue", "DISMISS bo") == "OK"
    replies = send_at_once([("sue", "ACCEPT 1"), ("sam", "MOVE pool cy a2")])
    expect replies == ["OK", "ERR stale a2"] or replies == ["ERR stale proposal", "OK"]
  })
}
