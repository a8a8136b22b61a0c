// The plans that BALANCE proposes.
import server/scenarios
import ./maps { set_up_sample, set_up_street }
import ./steps {
  expect_can_show, last_line, proposals_shown, receive, restart_after_power_loss, send,
  send_at_once, watch, with_server,
}

with scenarios

test "a plan is hidden from workers, and its blocks are released as after any move" {
  with_server(() => {
    set_up_street()
    watch("ann")
    expect send("sue", "BALANCE 41") == "ERR nothing"
    expect send("sue", "BALANCE 40") == "proposal 1 ann bo d,e\nsync 10\nOK 1 2 30"
    expect receive("ann") == "sync 10"
    expect proposals_shown("ann").is_empty()

    expect send("sue", "ACCEPT 1") == """
      territory ann working 3 24 6 30
      territory bo working 3 24 6 30
      block d bo ann 2 1-8 c,e
      block e bo ann 2 1-8 d,f
      drop proposal 1
      sync 11
      OK
      """
    expect send("sue", "BALANCE 1") == "ERR nothing"
    expect send("bo", "VISIT d 1") == "ERR not_held d"
    expect last_line("ann", "RELEASE d") == "OK"
    expect send("bo", "VISIT d 1") == "OK"
  })
}

test "a plan outlasts other commands and a crash, and is still a plan afterward" {
  with_server(() => {
    set_up_street()
    expect last_line("sue", "BALANCE 5") == "OK 1 2 30"
    expect send("ann", "VISIT a 1") == "OK"
    expect last_line("sue", "BLOCK g 2 1-8 f") == "OK"
    expect last_line("sue", "HIRE cy").starts_with("OK ")
    expect send("sue", "MOVE ann bo c") == "ERR split ann"
    restart_after_power_loss()
    expect proposals_shown("sue") == ["1 ann bo d,e"]

    expect send("sue", "DISMISS bo") == "OK"
    expect proposals_shown("sue") == ["2 pool ann f"]
    expect send("sue", "BALANCE 5") == "OK 3 3 30"
    expect proposals_shown("sue") == ["3 ann cy d,e pool cy f"]
    restart_after_power_loss()
    expect send("sue", "DECLINE 3") == "OK"
    expect proposals_shown("sue") == ["4 pool ann f"]
  })
}

test "a BALANCE that's refused changes nothing, and leaves the connection open" {
  with_server(() => {
    set_up_street()
    for percent in ["0", "51", "x", "-5", "5.0", "all", "0 all", "99999999999999999999"] {
      expect send("sue", "BALANCE {percent}") == "ERR usage percent"
    }

    for line in ["BALANCE", "BALANCE 5 most", "BALANCE 5 all all"] {
      expect send("sue", line) == "ERR usage"
    }

    expect send("ann", "BALANCE 5") == "ERR forbidden"
    expect_can_show(["sue", "ann"], 9)
  })
}

test "when two supervisors ask for plans at once, each is told of their own" {
  with_server(() => {
    set_up_sample("MOVE pool ann a1,a2,a3 pool bo b1")
    replies = send_at_once([("sue", "BALANCE 30"), ("sam", "BALANCE 50 all")])

    // Sam's plan gives Cy the pool's five blocks, and no cut then saves anyone half.
    expect replies == ["OK 1 1 10", "OK 2 5 25"] or replies == ["OK 2 1 10", "OK 1 5 25"]
    expect send("sue", "ACCEPT 1") == "ERR stale proposal"
    expect send("sue", "ACCEPT 2") == "OK"
  })
}

test "a plan that crosses a resignation is either withdrawn by it or allows for it" {
  with_server(() => {
    set_up_sample("MOVE pool ann a1,a2,a3 pool bo b1")
    replies = send_at_once([("sue", "BALANCE 30"), ("cy", "RESIGN")])
    expect replies[1] == "OK\nBYE token" and replies[0] == "OK 1 1 10"
    match proposals_shown("sue")[..] {
      [] => expect send("sue", "ACCEPT 1") == "ERR stale proposal"
      [plan] => expect plan == "1 ann bo a1" and send("sue", "ACCEPT 1") == "OK"
      else => panic("there's one proposal at a time")
    }
  })
}
