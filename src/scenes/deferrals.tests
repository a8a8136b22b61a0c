// Proposals that are deferred, because over 1,000 blocks are waiting.
import tasks
import server/scenarios
import /src/model { first_move }
import ./maps { add_row, set_up_sample }
import ./steps { proposal_news, send, with_server }

with scenarios

test "supervisors who read a deferred proposal while others leave agree on what each number is" {
  set_time_limit(120s)
  with_server(() => {
    set_up_sample(first_move)
    row = List.filled_by(1_000, n => "z{n}")
    add_row(row, "0 1", "b3")
    for line in ["MOVE pool bo {row.join(",")}", "DISMISS bo"] { expect send("sue", line) == "OK" }
    requests = [("sue", "WATCH"), ("ann", "VISIT a1 1"), ("sam", "WATCH"), ("cy", "RESIGN")]
    news = tasks.map(requests, ((sender, request)) => send(sender, request))
    for received in [news[0], news[2]] {
      expect received.lines().filter(line => line.contains("proposal")).join("\n") == """
        proposal 1 pool ann b2,b3,{row.sorted().join(",")} pool cy b1
        drop proposal 1
        proposal 2 pool ann b1,b2,b3,c1,c2,{row.sorted().join(",")}
        """
    }

    // Nobody is left to take a block, so number 3 is skipped.
    expect proposal_news("DISMISS ann") == ["drop proposal 2", "OK"]
    expect send("sue", "ACCEPT 2\nACCEPT 3\nDECLINE 3").lines() == ["ERR stale proposal"; 3]
  })
}
