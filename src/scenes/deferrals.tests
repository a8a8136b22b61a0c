// Proposals that are deferred, because over 1,000 blocks are waiting.
import tasks
import server/scenarios { close, kill, start }
import /src/model { first_move }
import ./maps { add_row, part_of_row, set_up_long_row, set_up_sample }
import ./steps { proposal_news, proposals_shown, send, sign_in_supervisor, token_in, with_server }

with scenarios

test "supervisors who read a deferred proposal while others leave agree on what each number is" {
  set_time_limit(120s)
  with_server(() => {
    set_up_sample(first_move)
    row = List.filled_by(1_000, n => "z{n}")
    add_row(row, "0 1", "b3")
    for line in ["MOVE pool bo {row.join(",")}", "DISMISS bo"] { expect send("sue", line) == "OK" }
    requests = [("sue", "WATCH"), ("ann", "VISIT a1 1"), ("sam", "WATCH"), ("cy", "RESIGN")]
    news = tasks.map(requests, ((sender, request)) => send(sender, request))
    for received in [news[0], news[2]] {
      expect received.lines().filter(line => line.contains("proposal")).join("\n") == """
        proposal 1 pool ann b2,b3,{row.sorted().join(",")} pool cy b1
        drop proposal 1
        proposal 2 pool ann b1,b2,b3,c1,c2,{row.sorted().join(",")}
        """
    }

    // Nobody is left to take a block, so number 3 is skipped.
    expect proposal_news("DISMISS ann") == ["drop proposal 2", "OK"]
    expect send("sue", "ACCEPT 2\nACCEPT 3\nDECLINE 3").lines() == ["ERR stale proposal"; 3]
  })
}

// The long row's proposal, if Ann's share ends at this block.
fn split_after(last: Int) -> Text {
  "pool ann {part_of_row(1, last)} pool cy {part_of_row(last + 1, 1_001)}"
}

test "a deferred proposal outlasts visits, a release, a new block and a kill" {
  set_time_limit(120s)
  with_server(() => {
    set_up_long_row()
    for address in 1..=10 { expect send("bo", "VISIT r1001 {address}") == "OK" }
    expect send("bo", "RELEASE r1001") == "OK"
    expect send("sue", "BLOCK x 0 1-10 r500") == "OK"
    kill()
    start([])
    close("sue")
    sign_in_supervisor("sue")
    expect proposals_shown("sue") == ["1 {split_after(501)}"]

    // Each departure takes a number, and goes by the work that's left then.
    for number in [2, 3] {
      _ = token_in(send("sue", "HIRE di"))
      expect send("sue", "DISMISS di") == "OK"
      expect proposals_shown("sue") == ["{number} {split_after(500)}"]
    }
  })
}

test "a deferred proposal can be declined unread, and its blocks then stop waiting" {
  set_time_limit(120s)
  with_server(() => {
    set_up_long_row()
    expect send("sue", "DECLINE 1") == "OK"
    expect send("sue", "BALANCE 5") == "ERR nothing"
    shown = send("sue", "SHOW")
    expect shown.contains("\nterritory pool unassigned 1001 10010 0 10010\n")
    expect not shown.contains("proposal")
  })
}
