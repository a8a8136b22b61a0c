// Correcting a leaver's block, by removing it and adding it again.
import server/scenarios
import ./maps { set_up_six_blocks }
import ./steps {
  last_line, proposal_news, proposals_shown, restart_after_power_loss, send, watch, with_server,
}

with scenarios

// Bo has left c and f, and Sue has removed f to correct it.
fn begin_correction() {
  set_up_six_blocks()
  for line in ["DISMISS bo", "OVERRIDE bo *"] { expect last_line("sue", line) == "OK" }
  expect proposal_news("REMOVE f") == ["drop proposal 1", "proposal 2 pool ann c", "OK"]
}

test "a leaver's block is proposed again once it's corrected" {
  with_server(() => {
    begin_correction()
    expect proposal_news("BLOCK f 2 1-9 c,e")
      == ["drop proposal 2", "proposal 3 pool ann c,f", "OK"]
    news = send("sue", "ACCEPT 3")
    expect news.starts_with("territory ann working 6 49 12 61\n") and news.ends_with("\nOK")
  })
}

test "a removed block waits through a decline and a crash, but not once it's declined itself" {
  with_server(() => {
    begin_correction()
    expect last_line("sue", "DECLINE 2") == "OK"
    restart_after_power_loss()
    watch("sue")
    expect proposal_news("BLOCK f 2 1-9 c,e") == ["proposal 3 pool ann f", "OK"]
    expect proposal_news("DECLINE 3") == ["drop proposal 3", "OK"]
    for line in ["REMOVE f", "BLOCK f 2 1-9 c,e"] { expect proposal_news(line) == ["OK"] }
  })
}

test "only the BLOCK that brings a waiting block back withdraws a plan" {
  with_server(() => {
    begin_correction()
    expect last_line("sue", "HIRE cy").starts_with("OK ")
    expect proposal_news("BALANCE 50") == ["drop proposal 2", "proposal 3 pool cy c", "OK 3 1 40"]
    expect proposal_news("BLOCK g 2 1-8 c") == ["OK"]
    expect proposal_news("BLOCK f 2 1-9 c,x") == ["ERR no_block x"]
    expect proposal_news("BLOCK f 2 1-9 c,e")
      == ["drop proposal 3", "proposal 4 pool ann c,f", "OK"]
    expect proposal_news("BALANCE 50") == ["drop proposal 4", "proposal 5 pool cy c,f", "OK 5 2 40"]
  })
}

test "a corrected block that no territory can reach is proposed once one can" {
  with_server(() => {
    begin_correction()
    for line in ["BLOCK g 2 1-9 c,e", "BLOCK f 2 1-9 g"] { expect proposal_news(line) == ["OK"] }
    expect proposals_shown("sue") == ["2 pool ann c"]
    expect proposal_news("MOVE pool ann g") == ["drop proposal 2", "proposal 3 pool ann c,f", "OK"]
  })
}
