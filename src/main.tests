// These tests run the real main on a simulated network, disk and clock.
import tasks
import server/scenarios {
  checkpoint, close, power_loss, send_sigterm, set_disk_fault, start, wait, write_bytes,
}

import ./helpers { line_about, sample, sample_lines, send_as, street_lines, uneven_start, view }
import ./model { Exchange, first_move, Model, Step }
import ./scenes/maps {
  add_row, churn_blocks, set_up_elm_and_oak, set_up_sample, set_up_six_blocks, set_up_street,
}
import ./scenes/steps {
  Person, expect_can_show, expect_goodbye, expect_last_reply, hire, last_line, proposal_news,
  proposals_shown, receive, restart_after_power_loss, send, send_at_once, sign_in_ann,
  sign_in_supervisor, token_in, watch, with_server,
}

with scenarios

// ## Plans

test "a plan is hidden from workers, and its blocks are released as after any move" {
  with_server(() => {
    set_up_street()
    watch("ann")
    expect send("sue", "BALANCE 41") == "ERR nothing"
    expect send("sue", "BALANCE 40") == "proposal 1 ann bo d,e\nsync 10\nOK 1 2 30"
    expect receive("ann") == "sync 10"
    expect proposals_shown("ann").is_empty()

    expect send("sue", "ACCEPT 1") == """
      territory ann working 3 24 6 30
      territory bo working 3 24 6 30
      block d bo ann 2 1-8 c,e
      block e bo ann 2 1-8 d,f
      drop proposal 1
      sync 11
      OK
      """
    expect send("sue", "BALANCE 1") == "ERR nothing"
    expect send("bo", "VISIT d 1") == "ERR not_held d"
    expect last_line("ann", "RELEASE d") == "OK"
    expect send("bo", "VISIT d 1") == "OK"
  })
}

test "a plan outlasts other commands and a crash, and is still a plan afterward" {
  with_server(() => {
    set_up_street()
    expect last_line("sue", "BALANCE 5") == "OK 1 2 30"
    expect send("ann", "VISIT a 1") == "OK"
    expect last_line("sue", "BLOCK g 2 1-8 f") == "OK"
    expect last_line("sue", "HIRE cy").starts_with("OK ")
    expect send("sue", "MOVE ann bo c") == "ERR split ann"
    restart_after_power_loss()
    expect proposals_shown("sue") == ["1 ann bo d,e"]

    expect send("sue", "DISMISS bo") == "OK"
    expect proposals_shown("sue") == ["2 pool ann f"]
    expect send("sue", "BALANCE 5") == "OK 3 3 30"
    expect proposals_shown("sue") == ["3 ann cy d,e pool cy f"]
    restart_after_power_loss()
    expect send("sue", "DECLINE 3") == "OK"
    expect proposals_shown("sue") == ["4 pool ann f"]
  })
}

test "a BALANCE that's refused changes nothing, and leaves the connection open" {
  with_server(() => {
    set_up_street()
    for percent in ["0", "51", "x", "-5", "5.0", "all", "0 all", "99999999999999999999"] {
      expect send("sue", "BALANCE {percent}") == "ERR usage percent"
    }

    for line in ["BALANCE", "BALANCE 5 most", "BALANCE 5 all all"] {
      expect send("sue", line) == "ERR usage"
    }

    expect send("ann", "BALANCE 5") == "ERR forbidden"
    expect_can_show(["sue", "ann"], 9)
  })
}

test "when two supervisors ask for plans at once, each is told of their own" {
  with_server(() => {
    set_up_sample("MOVE pool ann a1,a2,a3 pool bo b1")
    replies = send_at_once([("sue", "BALANCE 30"), ("sam", "BALANCE 50 all")])

    // Sam's plan gives Cy the pool's five blocks, and no cut then saves anyone half.
    expect replies == ["OK 1 1 10", "OK 2 5 25"] or replies == ["OK 2 1 10", "OK 1 5 25"]
    expect send("sue", "ACCEPT 1") == "ERR stale proposal"
    expect send("sue", "ACCEPT 2") == "OK"
  })
}

test "a plan that crosses a resignation is either withdrawn by it or allows for it" {
  with_server(() => {
    set_up_sample("MOVE pool ann a1,a2,a3 pool bo b1")
    replies = send_at_once([("sue", "BALANCE 30"), ("cy", "RESIGN")])
    expect replies[1] == "OK\nBYE token" and replies[0] == "OK 1 1 10"
    match proposals_shown("sue")[..] {
      [] => expect send("sue", "ACCEPT 1") == "ERR stale proposal"
      [plan] => expect plan == "1 ann bo a1" and send("sue", "ACCEPT 1") == "OK"
      else => panic("there's one proposal at a time")
    }
  })
}

// ## Removing a border

test "each mirror gets its own side of a removed border, and a later plan goes by the new map" {
  with_server(() => {
    set_up_six_blocks()
    (b, c) = ("block b ann ann 2 1-8 a,e", "block c bo bo 2 1-8 f")
    expect send("sue", "UNLINK b c") == "{b}\n{c}\nsync 10\nOK"
    expect receive("ann") == "{b}\nsync 10"
    expect receive("bo") == "{c}\nsync 10"
    expect send("sue", "BALANCE 5") == "proposal 1 ann bo e\nsync 11\nOK 1 1 30"
  })
}

test "a removed border is still gone after a crash" {
  with_server(() => {
    set_up_six_blocks()
    expect last_line("sue", "UNLINK b a") == "OK"
    expect last_line("ann", "VISIT a 1") == "OK"
    restart_after_power_loss()
    shown = send("sue", "SHOW").lines()
    expect shown.has("block a ann ann 2 2-8 d") and shown.has("block b ann ann 2 1-8 c,e")
    expect shown.has("territory ann working 4 31 8 39") and shown.has("sync 11")
  })
}

test "a block in the pool can lose its last neighbor" {
  with_server(() => {
    set_up_six_blocks()
    expect last_line("sue", "BLOCK g 2 1-8 f") == "OK"
    expect receive("ann").ends_with("sync 10")
    expect send("sue", "UNLINK g f")
      == "block f bo bo 2 1-8 c,e\nblock g pool - 2 1-8 -\nsync 11\nOK"
    expect receive("ann") == "sync 11"
    expect send("sue", "UNLINK f g") == "ERR no_border"
  })
}

test "both workers see a block lose a border during its handover, which still needs a release" {
  with_server(() => {
    set_up_six_blocks()
    expect last_line("sue", "MOVE ann bo b") == "OK"
    for name in ["ann", "bo"] { expect receive(name).ends_with("sync 10") }
    expect last_line("sue", "UNLINK b e") == "OK"
    expect receive("ann") == "block b bo ann 2 1-8 a,c\nblock e ann ann 2 1-8 d,f\nsync 11"
    expect receive("bo") == "block b bo ann 2 1-8 a,c\nsync 11"
    expect send("bo", "VISIT b 1") == "ERR not_held b"
    expect last_line("ann", "RELEASE b") == "OK"
    expect last_line("bo", "VISIT b 1") == "OK"
  })
}

test "a plan that doesn't need a border outlasts it" {
  with_server(() => {
    set_up_six_blocks()
    expect send("sue", "BALANCE 5") == "proposal 1 ann bo b\nsync 10\nOK 1 1 30"
    expect send("sue", "UNLINK e f")
      == "block e ann ann 2 1-8 b,d\nblock f bo bo 2 1-8 c\nsync 11\nOK"
    news = send("sue", "ACCEPT 1")
    expect news.starts_with("territory ann working 3 24 6 30\nterritory bo working 3 24 6 30\n")
    expect news.ends_with("\nOK")
  })
}

test "the server's own proposal outlasts a border that it can do without" {
  with_server(() => {
    set_up_six_blocks()
    expect send("sue", "DISMISS bo").ends_with("\nproposal 1 pool ann c,f\nsync 10\nOK")
    expect send("sue", "UNLINK b c")
      == "block b ann ann 2 1-8 a,e\nblock c pool bo 2 1-8 f\nsync 11\nOK"
    news = send("sue", "ACCEPT 1")
    expect news.starts_with("territory ann working 6 48 12 60\n") and news.ends_with("\nOK")
  })
}

test "a supervisor's mirror drops a plan in the same update as the border that it needed" {
  with_server(() => {
    set_up_six_blocks()
    expect last_line("sue", "BALANCE 5") == "OK 1 1 30"
    expect send("sue", "UNLINK b c") == """
      block b ann ann 2 1-8 a,e
      block c bo bo 2 1-8 f
      drop proposal 1
      sync 11
      OK
      """
    expect receive("bo") == "sync 10\nblock c bo bo 2 1-8 f\nsync 11"
  })
}

test "an UNLINK that's refused changes nothing, and leaves the connection open" {
  with_server(() => {
    set_up_six_blocks()
    for (sender, line, reply) in [
      ("sue", "UNLINK", "ERR usage"),
      ("sue", "UNLINK a", "ERR usage"),
      ("sue", "UNLINK a b c", "ERR usage"),
      ("sue", "UNLINK a B", "ERR usage block"),
      ("ann", "UNLINK a B", "ERR usage block"),
      ("ann", "UNLINK a b", "ERR forbidden"),
      ("ann", "UNLINK x y", "ERR forbidden"),
      ("sue", "UNLINK y x", "ERR no_block y"),
      ("sue", "UNLINK a y", "ERR no_block y"),
      ("sue", "UNLINK y y", "ERR no_block y"),
      ("sue", "UNLINK a a", "ERR twice a"),
      ("sue", "UNLINK a f", "ERR no_border"),
    ] {
      expect send(sender, line) == reply
    }

    expect_can_show(["sue", "ann"], 9)
  })
}

test "an UNLINK that would split a territory leaves the border where it was" {
  with_server(() => {
    set_up_six_blocks()
    before = send("sue", "SHOW")
    expect send("sue", "UNLINK c f") == "ERR split bo"
    expect receive("bo") == "" and send("sue", "SHOW") == before
  })
}

// ## Correcting a leaver's block

// Bo has left c and f, and Sue has removed f to correct it.
fn begin_correction() {
  set_up_six_blocks()
  for line in ["DISMISS bo", "OVERRIDE bo *"] { expect last_line("sue", line) == "OK" }
  expect proposal_news("REMOVE f") == ["drop proposal 1", "proposal 2 pool ann c", "OK"]
}

test "a leaver's block is proposed again once it's corrected" {
  with_server(() => {
    begin_correction()
    expect proposal_news("BLOCK f 2 1-9 c,e")
      == ["drop proposal 2", "proposal 3 pool ann c,f", "OK"]
    news = send("sue", "ACCEPT 3")
    expect news.starts_with("territory ann working 6 49 12 61\n") and news.ends_with("\nOK")
  })
}

test "a removed block waits through a decline and a crash, but not once it's declined itself" {
  with_server(() => {
    begin_correction()
    expect last_line("sue", "DECLINE 2") == "OK"
    restart_after_power_loss()
    watch("sue")
    expect proposal_news("BLOCK f 2 1-9 c,e") == ["proposal 3 pool ann f", "OK"]
    expect proposal_news("DECLINE 3") == ["drop proposal 3", "OK"]
    for line in ["REMOVE f", "BLOCK f 2 1-9 c,e"] { expect proposal_news(line) == ["OK"] }
  })
}

test "only the BLOCK that brings a waiting block back withdraws a plan" {
  with_server(() => {
    begin_correction()
    expect last_line("sue", "HIRE cy").starts_with("OK ")
    expect proposal_news("BALANCE 50") == ["drop proposal 2", "proposal 3 pool cy c", "OK 3 1 40"]
    expect proposal_news("BLOCK g 2 1-8 c") == ["OK"]
    expect proposal_news("BLOCK f 2 1-9 c,x") == ["ERR no_block x"]
    expect proposal_news("BLOCK f 2 1-9 c,e")
      == ["drop proposal 3", "proposal 4 pool ann c,f", "OK"]
    expect proposal_news("BALANCE 50") == ["drop proposal 4", "proposal 5 pool cy c,f", "OK 5 2 40"]
  })
}

// ## With many blocks waiting

test "supervisors who read a deferred proposal while others leave agree on what each number is" {
  set_time_limit(120s)
  with_server(() => {
    set_up_sample(first_move)
    row = List.filled_by(1_000, n => "z{n}")
    add_row(row, "0 1", "b3")
    for line in ["MOVE pool bo {row.join(",")}", "DISMISS bo"] { expect send("sue", line) == "OK" }
    requests = [("sue", "WATCH"), ("ann", "VISIT a1 1"), ("sam", "WATCH"), ("cy", "RESIGN")]
    news = tasks.map(requests, ((sender, request)) => send(sender, request))
    for received in [news[0], news[2]] {
      expect received.lines().filter(line => line.contains("proposal")).join("\n") == """
        proposal 1 pool ann b2,b3,{row.sorted().join(",")} pool cy b1
        drop proposal 1
        proposal 2 pool ann b1,b2,b3,c1,c2,{row.sorted().join(",")}
        """
    }

    // Nobody is left to take a block, so number 3 is skipped.
    expect proposal_news("DISMISS ann") == ["drop proposal 2", "OK"]
    expect send("sue", "ACCEPT 2\nACCEPT 3\nDECLINE 3").lines() == ["ERR stale proposal"; 3]
  })
}

// ## Connections and failures

test "a line that isn't a command closes the connection, and the lines after it aren't run" {
  with_server(() => {
    expect send("sue", "HIRE") == "ERR usage"
    expect_last_reply("sam", "HELLO\nHIRE ann", "ERR unknown")
    _ = hire("ann")
    expect_last_reply("ann", "HIRE {"a".repeat(64 << 10)}", "BYE too_long")
  })
}

test "a line that's cut off by a lost connection isn't run" {
  with_server(() => {
    set_up_sample("MOVE pool ann a1")
    expect write_bytes("ann", "VISIT a1 1", 1s).bytes().is_empty()
    close("ann")
    wait(1s)
    expect send("sue", "SHOW").contains("block a1 ann ann 2 1-3 ")
  })
}

test "a worker's token survives a power failure" {
  with_server(() => {
    token = hire("ann")
    power_loss()
    start([])
    expect send("after", "AUTH {token}") == "OK worker ann"
  })
}

test "a command that can't be saved has no effect" {
  with_server(() => {
    set_disk_fault(:full)
    expect send("sue", "HIRE ann") == "ERR unavailable"
    set_disk_fault(:ok)
    _ = hire("ann")
  })
}

test "a move that's refused partway changes nothing" {
  with_server(() => {
    set_up_sample("MOVE pool ann a1,a2,a3")
    before = send("sue", "SHOW")
    expect send("sue", "MOVE pool bo b2 ann bo a2") == "ERR split ann"
    expect send("sue", "SHOW") == before
  })
}

// This runs many times, with a crash, a power failure or a bad disk at each write and sync in turn.
test "whatever fails, a command happens whole or not at all, and a confirmed one is kept" {
  set_time_limit(120s)
  with_server(() => {
    set_up_sample(first_move)
    (sender, line, accepted) = each(
      ("sue", "MOVE ann bo a3 bo cy b1", "OK"),
      ("bo", "RESIGN", "OK"),
      ("cy", "VISIT c1 2", "OK"),
      ("sue", "BALANCE 5 all", "OK 1 1 15"),
      ("sue", "UNLINK a1 b1", "OK"),
    )
    reply = simulate(() => send(sender, line))

    var state = sample([first_move])
    without = view(state, "sue")
    expect send_as(edit state, sender, line) == accepted

    sign_in_supervisor("after")
    shown = send("after", "SHOW").trim_suffix("\nOK")
    was_saved = shown == view(state, "sue").join("\n")
    was_dropped = shown == without.join("\n")
    if reply.starts_with("OK") {
      expect was_saved
    } else if reply.starts_with("ERR unavailable") {
      expect was_dropped
    } else {
      expect was_saved or was_dropped
    }
  })
}

test "a shutdown doesn't wait for an idle client" {
  with_server(() => {
    since = checkpoint()
    send_sigterm()
    expect since.exit_codes() == [0]
    expect checkpoint().at - since.at < 1000
  })
}
