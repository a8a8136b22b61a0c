// Removing a border with UNLINK.
import server/scenarios
import ./maps { set_up_six_blocks }
import ./steps { expect_can_show, last_line, receive, restart_after_power_loss, send, with_server }

with scenarios

test "each mirror gets its own side of a removed border, and a later plan goes by the new map" {
  with_server(() => {
    set_up_six_blocks()
    (b, c) = ("block b ann ann 2 1-8 a,e", "block c bo bo 2 1-8 f")
    expect send("sue", "UNLINK b c") == "{b}\n{c}\nsync 10\nOK"
    expect receive("ann") == "{b}\nsync 10"
    expect receive("bo") == "{c}\nsync 10"
    expect send("sue", "BALANCE 5") == "proposal 1 ann bo e\nsync 11\nOK 1 1 30"
  })
}

test "a removed border is still gone after a crash" {
  with_server(() => {
    set_up_six_blocks()
    expect last_line("sue", "UNLINK b a") == "OK"
    expect last_line("ann", "VISIT a 1") == "OK"
    restart_after_power_loss()
    shown = send("sue", "SHOW").lines()
    expect shown.has("block a ann ann 2 2-8 d") and shown.has("block b ann ann 2 1-8 c,e")
    expect shown.has("territory ann working 4 31 8 39") and shown.has("sync 11")
  })
}

test "a block in the pool can lose its last neighbor" {
  with_server(() => {
    set_up_six_blocks()
    expect last_line("sue", "BLOCK g 2 1-8 f") == "OK"
    expect receive("ann").ends_with("sync 10")
    expect send("sue", "UNLINK g f")
      == "block f bo bo 2 1-8 c,e\nblock g pool - 2 1-8 -\nsync 11\nOK"
    expect receive("ann") == "sync 11"
    expect send("sue", "UNLINK f g") == "ERR no_border"
  })
}

test "both workers see a block lose a border during its handover, which still needs a release" {
  with_server(() => {
    set_up_six_blocks()
    expect last_line("sue", "MOVE ann bo b") == "OK"
    for name in ["ann", "bo"] { expect receive(name).ends_with("sync 10") }
    expect last_line("sue", "UNLINK b e") == "OK"
    expect receive("ann") == "block b bo ann 2 1-8 a,c\nblock e ann ann 2 1-8 d,f\nsync 11"
    expect receive("bo") == "block b bo ann 2 1-8 a,c\nsync 11"
    expect send("bo", "VISIT b 1") == "ERR not_held b"
    expect last_line("ann", "RELEASE b") == "OK"
    expect last_line("bo", "VISIT b 1") == "OK"
  })
}

test "a plan that doesn't need a border outlasts it" {
  with_server(() => {
    set_up_six_blocks()
    expect send("sue", "BALANCE 5") == "proposal 1 ann bo b\nsync 10\nOK 1 1 30"
    expect send("sue", "UNLINK e f")
      == "block e ann ann 2 1-8 b,d\nblock f bo bo 2 1-8 c\nsync 11\nOK"
    news = send("sue", "ACCEPT 1")
    expect news.starts_with("territory ann working 3 24 6 30\nterritory bo working 3 24 6 30\n")
    expect news.ends_with("\nOK")
  })
}

test "the server's own proposal outlasts a border that it can do without" {
  with_server(() => {
    set_up_six_blocks()
    expect send("sue", "DISMISS bo").ends_with("\nproposal 1 pool ann c,f\nsync 10\nOK")
    expect send("sue", "UNLINK b c")
      == "block b ann ann 2 1-8 a,e\nblock c pool bo 2 1-8 f\nsync 11\nOK"
    news = send("sue", "ACCEPT 1")
    expect news.starts_with("territory ann working 6 48 12 60\n") and news.ends_with("\nOK")
  })
}

test "a supervisor's mirror drops a plan in the same update as the border that it needed" {
  with_server(() => {
    set_up_six_blocks()
    expect last_line("sue", "BALANCE 5") == "OK 1 1 30"
    expect send("sue", "UNLINK b c") == """
      block b ann ann 2 1-8 a,e
      block c bo bo 2 1-8 f
      drop proposal 1
      sync 11
      OK
      """
    expect receive("bo") == "sync 10\nblock c bo bo 2 1-8 f\nsync 11"
  })
}

test "an UNLINK that's refused changes nothing, and leaves the connection open" {
  with_server(() => {
    set_up_six_blocks()
    for (sender, line, reply) in [
      ("sue", "UNLINK", "ERR usage"),
      ("sue", "UNLINK a", "ERR usage"),
      ("sue", "UNLINK a b c", "ERR usage"),
      ("sue", "UNLINK a B", "ERR usage block"),
      ("ann", "UNLINK a B", "ERR usage block"),
      ("ann", "UNLINK a b", "ERR forbidden"),
      ("ann", "UNLINK x y", "ERR forbidden"),
      ("sue", "UNLINK y x", "ERR no_block y"),
      ("sue", "UNLINK a y", "ERR no_block y"),
      ("sue", "UNLINK y y", "ERR no_block y"),
      ("sue", "UNLINK a a", "ERR twice a"),
      ("sue", "UNLINK a f", "ERR no_border"),
    ] {
      expect send(sender, line) == reply
    }

    expect_can_show(["sue", "ann"], 9)
  })
}

test "an UNLINK that would split a territory leaves the border where it was" {
  with_server(() => {
    set_up_six_blocks()
    before = send("sue", "SHOW")
    expect send("sue", "UNLINK c f") == "ERR split bo"
    expect receive("bo") == "" and send("sue", "SHOW") == before
  })
}
