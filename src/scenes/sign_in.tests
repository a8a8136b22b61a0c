// Who can sign in, and what a token lets them do.
import server/scenarios
import /src/main
import ./maps { set_up_sample }
import ./steps { expect_last_reply, hire, send, token_in, watch, with_server }

with scenarios

test "nothing runs without a valid token" {
  with_server(() => {
    expect_last_reply("stranger", "HIRE eve\nHIRE mal", "ERR token")
    expect_last_reply("guesser", "AUTH wrong\nHIRE eve", "ERR token")
    near_miss =
      each("AUTH", "AUTH ", "AUTHtoken-of-supervisor-sue", "AUTH token-of-supervisor-sue x")
    expect_last_reply("near miss", near_miss, "ERR token")
    _ = hire("eve")
  })
}

fn expect_supervisor_can_use(token: Str) {
  scenarios.run(
    main.main,
    settings: ["--listen", "127.0.0.1:8090", "SUPERVISORS=sue:{token}"],
    () => {
      expect_last_reply("guesser", "AUTH {token[..token.size - 1]}", "ERR token")
      expect send("sue", "AUTH {token}") == "OK supervisor sue"
    },
  )
}

test "a supervisor's token can be a phrase" {
  expect_supervisor_can_use("correct horse battery staple")
}

type TokenPiece = u8 where it < 8

test "a supervisor can sign in with any token that the server starts with" (
  pieces: List<TokenPiece>,
) {
  middle = pieces.map(piece => ["a", "Z9", " ", "  ", ":", "=/+", "é", "AUTH "][piece]).join("")
  token = "<{middle}>"

  // The setting allows 16,384 bytes, and no control characters.
  expect_supervisor_can_use(token + "x".repeat(each(0, 16_384 - token.size)))
}

test "a name is hired once, and only by a supervisor" {
  with_server(() => {
    _ = hire("ann")
    expect send("sam", "HIRE ann") == "ERR exists ann"
    expect send("sam", "HIRE pool") == "ERR usage worker"
    expect send("ann", "HIRE bo") == "ERR forbidden"
    expect send("ann", "TOKEN ann") == "ERR forbidden"
  })
}

test "a new token shuts out the old one, even on an open connection" {
  with_server(() => {
    old_token = hire("ann")
    new_token = token_in(send("sue", "TOKEN ann"))
    expect_last_reply("ann", "HIRE bo", "ERR token")
    expect_last_reply("lost phone", "AUTH {old_token}", "ERR token")
    expect send("new phone", "AUTH {new_token}") == "OK worker ann"
    expect send("sue", "TOKEN bo") == "ERR no_worker bo"
  })
}

test "a worker who isn't trusted is shut out by TOKEN, DISMISS and OVERRIDE" {
  with_server(() => {
    holds_blocks = each(true, false)
    set_up_sample(if holds_blocks { "MOVE pool ann a1" } else { "MOVE pool bo c3" })
    _ = token_in(send("sue", "TOKEN ann"))
    expect send("sue", "DISMISS ann") == "OK"
    expect_last_reply("ann", "VISIT a1 1", "ERR token")
    expect send("sue", "OVERRIDE ann *") == if holds_blocks { "OK" } else { "ERR no_worker ann" }
    shown = send("sue", "SHOW")
    expect shown.contains("block a1 pool - 2 1-3 ") and not shown.contains("ann")
  })
}

test "a worker who has left can't act for a new one with the same name" {
  with_server(() => {
    _ = hire("ann")
    expect send("sue", "DISMISS ann") == "OK"
    _ = token_in(send("sue", "HIRE ann"))
    expect_last_reply("ann", each("SHOW", "WATCH", "RESIGN"), "ERR token")
  })
}

test "a worker can share a supervisor's name and a block the pool's, and neither gains by it" {
  with_server(() => {
    expect send("sue", "BLOCK pool 007 01-02,3 -") == "OK"
    token = token_in(send("sue", "HIRE sue"))
    expect send("sue", "MOVE pool sue pool") == "OK"
    expect send("phone", "AUTH {token}") == "OK worker sue"
    expect send("phone", "HIRE bo") == "ERR forbidden"
    expect send("phone", "SHOW") == """
      reset
      territory pool unassigned 0 0 0 0
      territory sue working 1 3 7 10
      block pool sue sue 7 1-3 -
      sync 3
      OK
      """
  })
}

test "a malformed line on a replaced token gets its own reply, and then the BYE" {
  with_server(() => {
    _ = hire("ann")
    _ = token_in(send("sue", "TOKEN ann"))
    expect_last_reply("ann", "VISIT\nSHOW", "ERR usage\nBYE token")
  })
}

test "a watcher who resigns gets no last change, and their next request isn't run" {
  with_server(() => {
    set_up_sample("MOVE pool ann a1")
    watch("ann")
    expect_last_reply("ann", "RESIGN\nSHOW", "OK\nBYE token")
  })
}
