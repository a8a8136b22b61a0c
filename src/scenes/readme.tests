// The examples in README.md, line for line.
import server/scenarios
import ./steps { expect_last_reply, send, sign_in_ann, token_in, with_server }

with scenarios

fn expect_replies(exchanges: [(Str, Str, Str)]) {
  for (sender, line, reply) in exchanges { expect send(sender, line) == reply }
}

fn play_first_day() {
  for line in ["BLOCK elm 4 1-20 -", "BLOCK oak 2 1-12 elm", "BLOCK ash 6 1-30 oak"] {
    expect send("sue", line) == "OK"
  }

  (ann, bo) = (token_in(send("sue", "HIRE ann")), token_in(send("sue", "HIRE bo")))
  expect send("sue", "MOVE pool ann elm,oak,ash") == "OK"

  sign_in_ann(ann, ["ann"])
  expect_replies([
    ("ann", "VISIT elm 1", "OK"),
    ("sue", "MOVE ann bo oak", "ERR split ann"),
    ("sue", "MOVE ann bo ash", "OK"),
    ("bo", "AUTH {bo}", "OK worker bo"),
    ("bo", "VISIT ash 7", "ERR not_held ash"),
    ("ann", "RELEASE ash", "OK"),
    ("bo", "VISIT ash 7", "OK"),
  ])

  expect_last_reply("bo", "RESIGN", "OK\nBYE token")
  expect send("sue", "SHOW") == """
    reset
    territory pool unassigned 1 29 6 35
    territory ann working 2 31 6 37
    block ash pool - 6 1-6,8-30 oak
    block elm ann ann 4 2-20 oak
    block oak ann ann 2 1-12 ash,elm
    proposal 1 pool ann ash
    sync 11
    OK
    """
  expect send("sue", "ACCEPT 1") == "OK"
}

test "README.md's first day, and the plan that follows it" {
  with_server(() => {
    play_first_day()
    _ = token_in(send("sue", "HIRE cy"))
    expect send("sue", "BALANCE 10") == "OK 2 1 37"
    expect send("sue", "SHOW") == """
      reset
      territory pool unassigned 0 0 0 0
      territory ann working 3 60 12 72
      territory cy working 0 0 0 0
      block ash ann ann 6 1-6,8-30 oak
      block elm ann ann 4 2-20 oak
      block oak ann ann 2 1-12 ash,elm
      proposal 2 ann cy ash
      sync 14
      OK
      """
    expect_replies([
      ("sue", "ACCEPT 2", "OK"),
      ("sue", "BALANCE 10", "ERR nothing"),
      ("ann", "RELEASE ash", "OK"),
    ])
  })
}
