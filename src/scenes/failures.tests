// Bad lines, lost connections, a failing disk and a shutdown.
import server/scenarios {
  checkpoint, close, power_loss, send_sigterm, set_disk_fault, start, wait, write_bytes,
}
import /src/helpers { sample, send_as, view }
import /src/model { first_move }
import ./maps { set_up_sample, set_up_six_blocks }
import ./steps { expect_last_reply, hire, last_line, send, sign_in_supervisor, with_server }

with scenarios

test "a line that isn't a command closes the connection, and the lines after it aren't run" {
  with_server(() => {
    expect send("sue", "HIRE") == "ERR usage"
    expect_last_reply("sam", "HELLO\nHIRE ann", "ERR unknown")
    _ = hire("ann")
    expect_last_reply("ann", "HIRE {"a".repeat(64 << 10)}", "BYE too_long")
  })
}

test "a line may have spare spaces and a carriage return, but can't be empty or in lower case" {
  with_server(() => {
    expect send("desk", "AUTH token-of-supervisor-sue\r") == "OK supervisor sue"
    expect send("desk", "  BLOCK  a  2  1-8  -  \r") == "OK"
    expect_last_reply("desk", "", "ERR unknown")
    sign_in_supervisor("desk again")
    expect_last_reply("desk again", "show", "ERR unknown")
  })
}

test "a line that's cut off by a lost connection isn't run" {
  with_server(() => {
    set_up_sample("MOVE pool ann a1")
    expect write_bytes("ann", "VISIT a1 1", 1s).bytes().is_empty()
    close("ann")
    wait(1s)
    expect send("sue", "SHOW").contains("block a1 ann ann 2 1-3 ")
  })
}

test "a worker's token survives a power failure" {
  with_server(() => {
    token = hire("ann")
    power_loss()
    start([])
    expect send("after", "AUTH {token}") == "OK worker ann"
  })
}

test "a command that can't be saved has no effect" {
  with_server(() => {
    set_disk_fault(:full)
    expect send("sue", "HIRE ann") == "ERR unavailable"
    set_disk_fault(:ok)
    _ = hire("ann")
  })
}

test "a move that's refused partway changes nothing" {
  with_server(() => {
    set_up_sample("MOVE pool ann a1,a2,a3")
    before = send("sue", "SHOW")
    expect send("sue", "MOVE pool bo b2 ann bo a2") == "ERR split ann"
    expect send("sue", "SHOW") == before
  })
}

test "a release that's refused partway names the block at fault, and releases nothing" {
  with_server(() => {
    set_up_six_blocks()
    expect last_line("sue", "MOVE ann bo b") == "OK"
    expect last_line("ann", "RELEASE b,b") == "ERR not_held b"
    expect send("ann", "RELEASE b,a") == "ERR not_moved a"
    shown = send("ann", "SHOW").lines()
    expect shown.has("block b bo ann 2 1-8 a,c,e") and shown.has("sync 10")
  })
}

// This runs many times, with a crash, a power failure or a bad disk at each write and sync in turn.
test "whatever fails, a command happens whole or not at all, and a confirmed one is kept" {
  set_time_limit(120s)
  with_server(() => {
    set_up_sample(first_move)
    (sender, line, accepted) = each(
      ("sue", "MOVE ann bo a3 bo cy b1", "OK"),
      ("bo", "RESIGN", "OK"),
      ("cy", "VISIT c1 2", "OK"),
      ("sue", "BALANCE 5 all", "OK 1 1 15"),
      ("sue", "UNLINK a1 b1", "OK"),
    )
    reply = simulate(() => send(sender, line))

    var state = sample([first_move])
    without = view(state, "sue")
    expect send_as(edit state, sender, line) == accepted

    sign_in_supervisor("after")
    shown = send("after", "SHOW").trim_suffix("\nOK")
    was_saved = shown == view(state, "sue").join("\n")
    was_dropped = shown == without.join("\n")
    if reply.starts_with("OK") {
      expect was_saved
    } else if reply.starts_with("ERR unavailable") {
      expect was_dropped
    } else {
      expect was_saved or was_dropped
    }
  })
}

test "a shutdown doesn't wait for an idle client" {
  with_server(() => {
    since = checkpoint()
    send_sigterm()
    expect since.exit_codes() == [0]
    expect checkpoint().at - since.at < 1000
  })
}
