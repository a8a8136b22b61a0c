// These tests run the real main on a simulated network, disk and clock.
import tasks
import server/scenarios {
  checkpoint, close, power_loss, send_sigterm, set_disk_fault, start, wait, write_bytes,
}

import ./helpers { line_about, sample, sample_lines, send_as, street_lines, uneven_start, view }
import ./limits { mirror_history }
import ./model { Exchange, first_move, Model, Step }
import ./scenes/maps {
  add_row, churn_blocks, set_up_elm_and_oak, set_up_sample, set_up_six_blocks, set_up_street,
}
import ./scenes/steps {
  Person, expect_can_show, expect_goodbye, expect_last_reply, hire, last_line, proposal_news,
  proposals_shown, receive, restart_after_power_loss, send, send_at_once, sign_in_ann,
  sign_in_supervisor, token_in, watch, with_server,
}

with scenarios

// ## Acting at the same time

test "when two supervisors give away the same block, only one succeeds" {
  with_server(() => {
    set_up_sample("MOVE pool ann a1 pool bo a3")
    replies = send_at_once([("sue", "MOVE pool ann a2"), ("sam", "MOVE pool bo a2")])
    expect replies.sorted() == ["ERR stale a2", "OK"]
  })
}

test "two moves that are each safe can't split a territory between them" {
  with_server(() => {
    set_up_sample("MOVE pool ann a1,a2,b1,b2")
    replies = send_at_once([("sue", "MOVE ann bo a2"), ("sam", "MOVE ann cy b1")])
    expect replies.sorted() == ["ERR split ann", "OK"]
  })
}

test "an UNLINK and another command that are each safe can't split a territory between them" {
  with_server(() => {
    set_up_sample("MOVE pool ann a1,a2,b1,b2")
    other = each("UNLINK b1 b2", "MOVE ann cy b1")
    replies = send_at_once([("sue", "UNLINK a1 a2"), ("sam", other)])
    expect replies.sorted() == ["ERR split ann", "OK"]
  })
}

test "when an ACCEPT crosses the UNLINK of a border that it needs, only one succeeds" {
  with_server(() => {
    set_up_sample("MOVE pool ann a1 pool bo a2")
    expect send("sue", "DISMISS bo") == "OK"
    replies = send_at_once([("sue", "ACCEPT 1"), ("sam", "UNLINK a1 a2")])
    expect replies == ["OK", "ERR split ann"] or replies == ["ERR stale proposal", "OK"]
  })
}

test "when a release and an override cross, the block is handed over once" {
  with_server(() => {
    set_up_sample("MOVE pool ann a1")
    expect send("sue", "MOVE ann bo a1") == "OK"
    replies = send_at_once([("ann", "RELEASE a1"), ("sam", "OVERRIDE ann a1")])
    expect replies.sorted() == ["ERR not_held a1", "OK"]
    expect send("bo", "SHOW").contains("block a1 bo bo ")
  })
}

test "a visit that crosses a move is counted once, in the territory that gets the block" {
  with_server(() => {
    set_up_sample("MOVE pool ann a1")
    expect send_at_once([("ann", "VISIT a1 2"), ("sam", "MOVE ann bo a1")]) == ["OK", "OK"]
    expect send("cy", "SHOW")
      .contains("territory ann working 0 0 0 0\nterritory bo working 1 2 2 4\n")
  })
}

test "a block that's moved to a worker as they resign ends up in the pool" {
  with_server(() => {
    set_up_sample("MOVE pool ann a1")
    replies = send_at_once([("ann", "RESIGN"), ("sam", "MOVE pool ann a2")])
    expect replies[0] == "OK\nBYE token" and replies[1] is "OK" | "ERR no_worker ann"
    expect send("sue", "SHOW").contains("block a1 pool - 2 1-3 a2,b1\nblock a2 pool - ")
  })
}

test "when one supervisor accepts a proposal as another overtakes it, only one succeeds" {
  with_server(() => {
    set_up_sample("MOVE pool ann a1 pool bo a2")
    expect send("sue", "DISMISS bo") == "OK"
    replies = send_at_once([("sue", "ACCEPT 1"), ("sam", "MOVE pool cy a2")])
    expect replies == ["OK", "ERR stale a2"] or replies == ["ERR stale proposal", "OK"]
  })
}

// ## Mirrors

test "a supervisor sees the blocks that another has added" {
  with_server(() => {
    for line in ["BLOCK a1 5 1-9 -", "BLOCK a2 0 - a1"] { expect send("sue", line) == "OK" }
    expect send("sam", "SHOW") == """
      reset
      territory pool unassigned 2 9 5 14
      block a1 pool - 5 1-9 a2
      block a2 pool - 0 - a1
      sync 2
      OK
      """
  })
}

test "a supervisor's mirror is sent what changes" {
  with_server(() => {
    expect send("sam", "WATCH") == "reset\nterritory pool unassigned 0 0 0 0\nsync 0\nOK"
    expect send("sue", "BLOCK a1 5 1-9 -") == "OK"
    expect receive("sam") == "territory pool unassigned 1 9 5 14\nblock a1 pool - 5 1-9 -\nsync 1"
    expect send("sam", "REMOVE a1")
      == "territory pool unassigned 0 0 0 0\ndrop block a1\nsync 2\nOK"
    _ = hire("ann")
    expect receive("sam") == "territory ann working 0 0 0 0\nsync 3"
    expect send("sam", "SHOW") == send("sue", "SHOW")
  })
}

test "workers see their own blocks through a handover, and only the workloads of the others" {
  with_server(() => {
    set_up_sample("MOVE pool ann a1,a2")
    for name in ["ann", "bo", "cy"] { watch(name) }

    expect send("sue", "MOVE ann bo a2") == "OK"
    workloads = "territory ann working 1 3 2 5\nterritory bo working 1 3 2 5"
    expect receive("ann") == "{workloads}\nblock a2 bo ann 2 1-3 a1,a3,b2\nsync 14"
    expect receive("bo") == "{workloads}\nblock a2 bo ann 2 1-3 a1,a3,b2\nsync 14"
    expect receive("cy") == "{workloads}\nsync 14"

    expect send("ann", "RELEASE a2").ends_with("drop block a2\nsync 15\nOK")
    expect receive("bo").ends_with("block a2 bo bo 2 1-3 a1,a3,b2\nsync 15")
    expect not receive("cy").contains("block")
  })
}

test "a worker gets only their own blocks from every SHOW and WATCH on a connection" {
  with_server(() => {
    (ann, bo) = set_up_elm_and_oak()
    expect send("sue", "DISMISS bo") == "OK"
    sign_in_ann(ann, ["ann"])
    for request in ["SHOW", "WATCH", "SHOW", "WATCH"] {
      expect send("ann", request) == """
        reset
        territory pool unassigned 1 12 2 14
        territory ann working 1 20 4 24
        territory bo leaving 0 0 0 0
        block elm ann ann 4 1-20 oak
        sync 6
        OK
        """
    }

    expect send("bo", "AUTH {bo}\nVISIT oak 1") == "OK worker bo\nOK"
    expect receive("ann") == "territory pool unassigned 1 11 2 13\nsync 7"
  })
}

table Ask   | line: Str {
  show      | "SHOW"
  watch     | "WATCH"
  visit_elm | "VISIT elm 1"
  visit_oak | "VISIT oak 1"
  hire      | "HIRE cy"
  malformed | "SHOW sue"
}

type Asks = List<(Person, Ask)> where it.size <= 12

// What each line is about, leaving out those that everyone is sent.
fn private_subjects(received: Str) -> List<Text> {
  received.lines().filter_map(line => match line.trim_prefix("drop ").words().list()[..] {
    [kind, name, ..] if kind is "block" | "proposal" => "{kind} {name}"
    else => none
  })
}

fn subjects_for(person: Person) -> List<Text> {
  match person {
    :ann => ["block elm"]
    :bo => ["block oak"]
    :sue => ["block elm", "block oak", "proposal 1"]
  }
}

test "a connection has the view of whoever signed in on it, whatever anyone sends" (asks: Asks) {
  set_time_limit(120s)
  with_server(() => {
    (ann, bo) = set_up_elm_and_oak()
    expect send("sue", "DISMISS bo") == "OK"
    sign_in_ann(ann, ["ann"])
    expect send("bo", "AUTH {bo}") == "OK worker bo"

    for (sender, ask) in asks {
      reply = send(sender.name, ask.line)
      if ask is :show | :watch { expect private_subjects(reply) == subjects_for(sender) }
      for person in Person.all {
        received = if person == sender { reply } else { receive(person.name) }
        expect private_subjects(received).all(subject => subjects_for(person).has(subject))
      }
    }

    expect_last_reply("ann", "AUTH token-of-supervisor-sue\nSHOW", "ERR unknown")
  })
}

// Each pair of choices has the same effect on the workloads, and differs only in what's hidden.
test "a worker's mirror is sent the same, whichever of the others' blocks change" {
  with_server(() => {
    set_up_sample("MOVE pool ann a1 pool bo b2,b3")
    watch("ann")
    expect send("bo", each("VISIT b2 1", "VISIT b3 3")) == "OK"
    expect receive("ann") == "territory bo working 2 5 4 9\nsync 14"
    expect send("sue", each("BLOCK d1 1 1-2 c1", "BLOCK d9 1 5,9 b2,c3")) == "OK"
    expect receive("ann") == "territory pool unassigned 7 20 13 33\nsync 15"
    expect send("sue", each("REMOVE c2", "REMOVE a3")) == "OK"
    expect receive("ann") == "territory pool unassigned 6 17 11 28\nsync 16"

    // Only the first of these borders Bo's blocks, and so leads to a proposal.
    expect send("sue", each("MOVE pool cy c3", "MOVE pool cy c1")) == "OK"
    expect send("sue", "DISMISS bo") == "OK"
    expect receive("ann") == """
      territory cy working 1 3 2 5
      territory pool unassigned 5 14 9 23
      sync 17
      territory bo leaving 0 0 0 0
      territory pool unassigned 7 19 13 32
      sync 18
      """
  })
}

test "a worker isn't told whose territory a hidden change was in" {
  with_server(() => {
    set_up_sample("MOVE pool ann a1 pool bo b2,b3 pool cy c3")
    expect send("sue", "MOVE bo cy b3") == "OK"
    watch("ann")
    (sender, line) =
      each(("bo", "RELEASE b3"), ("sue", "TOKEN cy"), ("sue", "MOVE bo cy b2 cy bo c3"))
    expect send(sender, line).starts_with("OK")
    expect receive("ann") == "sync 15"
  })
}

test "supervisors are sent a proposal when someone leaves, and told when it's gone" {
  with_server(() => {
    set_up_sample("MOVE pool ann a1 pool bo a2")
    watch("sam")
    expect send("bo", "RESIGN") == "OK\nBYE token"
    news = receive("sam")
    expect news.contains("drop territory bo\n")
      and news.ends_with("proposal 1 pool ann a2\nsync 14")
    expect send("sue", "ACCEPT 1") == "OK"
    expect receive("sam").ends_with("drop proposal 1\nsync 15")
  })
}

test "a mirror may stay silent, but it ends as soon as its token is replaced" {
  with_server(() => {
    _ = hire("ann")
    watch("ann")
    wait(11m)
    expect receive("sue") == "BYE idle"
    sign_in_supervisor("sue again")
    _ = token_in(send("sue again", "TOKEN ann"))
    expect receive("ann") == "BYE token"
  })
}

// A client that watches, and keeps its copy as README.md says to. `lines` is by kind and name.
data Client {
  name: Text,
  lines: Map<Text, Text> = Map(),
  is_open: Bool = true,
  last_territory: Text = "",  // in the update that's arriving
}

fn open_client(name: Str, token: Str) -> Client {
  close(name)
  var client = Client { name }
  _ = client.apply(send(name, "AUTH {token}\nWATCH"))
  client
}

// An update has to name just the territories that look different, in order, so that its lines say
// no more than the copies before and after it do.
fn Client.expect_only_news(edit self, line: Str) {
  match line.words().list()[..] {
    ["territory", name, ..] | ["drop", "territory", name] if @lines.has("sync") => {
      expect @lines.get("territory {name}") != line
      expect @last_territory < name
      @last_territory = name
    }
    ["sync", _] => @last_territory = ""
    else => {}
  }
}

// Returns the last reply among the lines.
fn Client.apply(edit self, received: Str) -> Text {
  var reply = ""
  for line in received.lines() {
    @expect_only_news(line)
    match line.words().list()[..] {
      ["OK" | "ERR", ..] => reply = line
      ["BYE", _] => @is_open = false
      ["reset"] => @lines.clear()
      ["sync", _] => @lines["sync"] = line
      ["drop", kind, name] => expect @lines.swap_remove("{kind} {name}") is not none
      [kind, name, ..] => @lines["{kind} {name}"] = line
      else => panic("{line} isn't in the protocol")
    }
  }

  reply
}

fn Client.blocks(self) -> List<Text> {
  @lines.keys().filter_map(key => key.strip_prefix("block ").map(name => copy name)).sorted()
}

fn outrun_history() { churn_blocks(2 * mirror_history) }

test "a worker who falls behind learns nothing from the changes that they skip" {
  with_server(() => {
    tokens = set_up_sample("MOVE pool ann a1 pool bo b2,b3 pool cy c3")
    var ann = open_client("ann", tokens["ann"])
    churn_blocks(2_000)
    for (sender, line) in [
      ("sue", "MOVE pool cy c2"),
      ("sue", "MOVE cy pool c2"),
      ("cy", each("RELEASE c2", "VISIT c3 1")),
      ("bo", "VISIT b2 1"),
    ] {
      expect send(sender, line) == "OK"
    }

    backlog = receive("ann")
    expect not backlog.contains("\nreset\n")
    _ = ann.apply(backlog)
    expect ann.lines == open_client("ann", tokens["ann"]).lines
  })
}

test "a worker's mirror that falls too far behind is reset, and goes on with its new blocks" {
  with_server(() => {
    tokens = set_up_sample("MOVE pool ann a1,a2,a3")
    var ann = open_client("ann", tokens["ann"])
    outrun_history()

    // While she isn't reading, Ann loses a3 and gains b1, and a2 is left for her to release.
    for line in ["MOVE ann bo a3 pool ann b1", "OVERRIDE ann a3", "MOVE ann bo a2"] {
      expect send("sue", line) == "OK"
    }

    backlog = receive("ann")
    expect backlog.contains("\nreset\n")
    _ = ann.apply(backlog)
    expect ann.blocks() == ["a1", "a2", "b1"]

    // She hears no more of the block that she lost, but is told when the other two go.
    expect send("bo", "VISIT a3 1") == "OK"
    news = receive("ann")
    expect not news.contains("a3")
    _ = ann.apply(news)
    for line in ["MOVE ann cy b1", "OVERRIDE ann *"] { expect send("sue", line) == "OK" }
    _ = ann.apply(receive("ann"))
    expect ann.blocks() == ["a1"]
    expect ann.lines == open_client("ann", tokens["ann"]).lines
  })
}

test "a supervisor's mirror that's reset keeps track of the proposal that came meanwhile" {
  with_server(() => {
    set_up_sample("MOVE pool ann a1 pool bo a2")
    var sam = open_client("sam", "token-of-supervisor-sam")
    outrun_history()
    expect send("sue", "DISMISS bo") == "OK"

    backlog = receive("sam")
    expect backlog.contains("\nreset\n")
    _ = sam.apply(backlog)
    expect sam.lines.has("proposal 1")
    expect sam.apply(send("sam", "ACCEPT 1")) == "OK"
    expect sam.lines == open_client("sam", "token-of-supervisor-sam").lines
  })
}

type Event = step(Step) | steps(Step, Step) | power_failure
type Events = List<Event> where it.size <= 10

test "every mirror keeps up with the district, through power failures" (events: Events) {
  set_time_limit(120s)
  with_server(() => {
    var tokens = set_up_sample(first_move), state = sample([first_move]), plain = Model.of_sample()
    tokens["sue"] = "token-of-supervisor-sue"
    var clients = Map<Text, Client>()
    for name, token in tokens { clients[name] = open_client(name, token) }

    for event in events {
      steps: List<Step> = match event {
        :step(step) => [step]
        :steps(first, second) => [first, second]
        :power_failure => {
          power_loss()
          start([])
          for name in clients.keys() { clients[name] = open_client(name, tokens[name]) }
          []
        }
      }

      for step in steps {
        Exchange { sender, line, reply: expected } = plain.step(edit state, step)
        if expected == "ERR token" { continue }  // The sender has left, and has no connection.

        reply = clients[sender].apply(send(sender, line))
        if step is :hire(member) | :replace_token(member) and expected == "OK" {
          tokens[member.name] = token_in(reply)
          clients[member.name] = open_client(member.name, token_in(reply))
        } else {
          expect reply == expected
        }
      }

      for name in clients.keys() {
        if clients[name].is_open { _ = clients[name].apply(receive(name)) }
        expect clients[name].is_open
          == (name == "sue" or line_about(state, "territory {name}") is not none)
        if clients[name].is_open {
          expect clients[name].lines.values().sorted() == view(state, name)[1..].sorted()
        } else {
          clients.swap_remove(name)
        }
      }
    }
  })
}

// With this many watching, the server pauses for 20 ms between updates.
fn open_many_watchers() -> List<Client> {
  var watchers = List.filled_by(200, n => Client { name: "desk {n}" })
  for edit client in watchers {
    _ = client.apply(send(client.name, "AUTH token-of-supervisor-sam\nWATCH"))
  }

  watchers
}

// Sixty commands of one kind, which are all accepted after `first_move`, and who sends them.
fn each_burst() -> (Text, List<Text>) {
  each(
    ("ann", List.filled_by(60, n => "VISIT elm {n + 1}")),
    ("sue", List.filled_by(60, n => "MOVE {["ann bo", "bo ann"][n % 2]} a3")),
    ("sue", List.filled_by(60, n => "BLOCK d{n} 1 1 -")),
    ("sue", List.filled_by(60, n => "{["HIRE", "DISMISS"][n % 2]} di")),
  )
}

test "a burst costs each of a crowd of watchers a few updates, and they catch up within a second" {
  set_time_limit(120s)
  with_server(() => {
    set_up_sample(first_move)
    expect send("sue", "BLOCK elm 0 1-60 a1\nMOVE pool ann elm") == "OK\nOK"
    var watchers = open_many_watchers()

    // Part of a line doesn't get a client any more updates, or any fewer.
    expect write_bytes("desk 1", "SH", 10ms).bytes().is_empty()
    (sender, burst) = each_burst()
    watch(sender)
    since = checkpoint()
    replies = send(sender, burst.join("\n"))
    burst_ms = checkpoint().at - since.at - 100  // A read ends after 100 ms of silence.
    for done in 1..=60 { expect replies.contains("sync {15 + done}\nOK") }

    wait(700ms)
    names = watchers.map(client => client.name)
    news = tasks.map(names, name => write_bytes(name, "", 10ms).bytes().utf8_lossy())
    expected = open_client("sam", "token-of-supervisor-sam").lines
    for at, received in news {
      // Between their first and last, the whole crowd gets at most ten updates a millisecond.
      expect (received.count("sync ") - 2) * watchers.size <= 10 * burst_ms
      _ = watchers[at].apply(received)
      expect watchers[at].lines == expected
    }
  })
}

test "a watcher whose token is replaced gets its BYE, even if it speaks during a pause" {
  with_server(() => {
    _ = hire("ann")
    watch("ann")
    _ = open_many_watchers()
    expect write_bytes("sue", "BLOCK a 0 1 -\nTOKEN ann\n", 1ms).bytes().is_empty()
    wait(15ms)
    expect_last_reply("ann", "SHOW", "territory pool unassigned 1 1 0 1\nsync 2\nBYE token")
  })
}

// ## Plans

test "a plan is hidden from workers, and its blocks are released as after any move" {
  with_server(() => {
    set_up_street()
    watch("ann")
    expect send("sue", "BALANCE 41") == "ERR nothing"
    expect send("sue", "BALANCE 40") == "proposal 1 ann bo d,e\nsync 10\nOK 1 2 30"
    expect receive("ann") == "sync 10"
    expect proposals_shown("ann").is_empty()

    expect send("sue", "ACCEPT 1") == """
      territory ann working 3 24 6 30
      territory bo working 3 24 6 30
      block d bo ann 2 1-8 c,e
      block e bo ann 2 1-8 d,f
      drop proposal 1
      sync 11
      OK
      """
    expect send("sue", "BALANCE 1") == "ERR nothing"
    expect send("bo", "VISIT d 1") == "ERR not_held d"
    expect last_line("ann", "RELEASE d") == "OK"
    expect send("bo", "VISIT d 1") == "OK"
  })
}

test "a plan outlasts other commands and a crash, and is still a plan afterward" {
  with_server(() => {
    set_up_street()
    expect last_line("sue", "BALANCE 5") == "OK 1 2 30"
    expect send("ann", "VISIT a 1") == "OK"
    expect last_line("sue", "BLOCK g 2 1-8 f") == "OK"
    expect last_line("sue", "HIRE cy").starts_with("OK ")
    expect send("sue", "MOVE ann bo c") == "ERR split ann"
    restart_after_power_loss()
    expect proposals_shown("sue") == ["1 ann bo d,e"]

    expect send("sue", "DISMISS bo") == "OK"
    expect proposals_shown("sue") == ["2 pool ann f"]
    expect send("sue", "BALANCE 5") == "OK 3 3 30"
    expect proposals_shown("sue") == ["3 ann cy d,e pool cy f"]
    restart_after_power_loss()
    expect send("sue", "DECLINE 3") == "OK"
    expect proposals_shown("sue") == ["4 pool ann f"]
  })
}

test "a BALANCE that's refused changes nothing, and leaves the connection open" {
  with_server(() => {
    set_up_street()
    for percent in ["0", "51", "x", "-5", "5.0", "all", "0 all", "99999999999999999999"] {
      expect send("sue", "BALANCE {percent}") == "ERR usage percent"
    }

    for line in ["BALANCE", "BALANCE 5 most", "BALANCE 5 all all"] {
      expect send("sue", line) == "ERR usage"
    }

    expect send("ann", "BALANCE 5") == "ERR forbidden"
    expect_can_show(["sue", "ann"], 9)
  })
}

test "when two supervisors ask for plans at once, each is told of their own" {
  with_server(() => {
    set_up_sample("MOVE pool ann a1,a2,a3 pool bo b1")
    replies = send_at_once([("sue", "BALANCE 30"), ("sam", "BALANCE 50 all")])

    // Sam's plan gives Cy the pool's five blocks, and no cut then saves anyone half.
    expect replies == ["OK 1 1 10", "OK 2 5 25"] or replies == ["OK 2 1 10", "OK 1 5 25"]
    expect send("sue", "ACCEPT 1") == "ERR stale proposal"
    expect send("sue", "ACCEPT 2") == "OK"
  })
}

test "a plan that crosses a resignation is either withdrawn by it or allows for it" {
  with_server(() => {
    set_up_sample("MOVE pool ann a1,a2,a3 pool bo b1")
    replies = send_at_once([("sue", "BALANCE 30"), ("cy", "RESIGN")])
    expect replies[1] == "OK\nBYE token" and replies[0] == "OK 1 1 10"
    match proposals_shown("sue")[..] {
      [] => expect send("sue", "ACCEPT 1") == "ERR stale proposal"
      [plan] => expect plan == "1 ann bo a1" and send("sue", "ACCEPT 1") == "OK"
      else => panic("there's one proposal at a time")
    }
  })
}

// ## Removing a border

test "each mirror gets its own side of a removed border, and a later plan goes by the new map" {
  with_server(() => {
    set_up_six_blocks()
    (b, c) = ("block b ann ann 2 1-8 a,e", "block c bo bo 2 1-8 f")
    expect send("sue", "UNLINK b c") == "{b}\n{c}\nsync 10\nOK"
    expect receive("ann") == "{b}\nsync 10"
    expect receive("bo") == "{c}\nsync 10"
    expect send("sue", "BALANCE 5") == "proposal 1 ann bo e\nsync 11\nOK 1 1 30"
  })
}

test "a removed border is still gone after a crash" {
  with_server(() => {
    set_up_six_blocks()
    expect last_line("sue", "UNLINK b a") == "OK"
    expect last_line("ann", "VISIT a 1") == "OK"
    restart_after_power_loss()
    shown = send("sue", "SHOW").lines()
    expect shown.has("block a ann ann 2 2-8 d") and shown.has("block b ann ann 2 1-8 c,e")
    expect shown.has("territory ann working 4 31 8 39") and shown.has("sync 11")
  })
}

test "a block in the pool can lose its last neighbor" {
  with_server(() => {
    set_up_six_blocks()
    expect last_line("sue", "BLOCK g 2 1-8 f") == "OK"
    expect receive("ann").ends_with("sync 10")
    expect send("sue", "UNLINK g f")
      == "block f bo bo 2 1-8 c,e\nblock g pool - 2 1-8 -\nsync 11\nOK"
    expect receive("ann") == "sync 11"
    expect send("sue", "UNLINK f g") == "ERR no_border"
  })
}

test "both workers see a block lose a border during its handover, which still needs a release" {
  with_server(() => {
    set_up_six_blocks()
    expect last_line("sue", "MOVE ann bo b") == "OK"
    for name in ["ann", "bo"] { expect receive(name).ends_with("sync 10") }
    expect last_line("sue", "UNLINK b e") == "OK"
    expect receive("ann") == "block b bo ann 2 1-8 a,c\nblock e ann ann 2 1-8 d,f\nsync 11"
    expect receive("bo") == "block b bo ann 2 1-8 a,c\nsync 11"
    expect send("bo", "VISIT b 1") == "ERR not_held b"
    expect last_line("ann", "RELEASE b") == "OK"
    expect last_line("bo", "VISIT b 1") == "OK"
  })
}

test "a plan that doesn't need a border outlasts it" {
  with_server(() => {
    set_up_six_blocks()
    expect send("sue", "BALANCE 5") == "proposal 1 ann bo b\nsync 10\nOK 1 1 30"
    expect send("sue", "UNLINK e f")
      == "block e ann ann 2 1-8 b,d\nblock f bo bo 2 1-8 c\nsync 11\nOK"
    news = send("sue", "ACCEPT 1")
    expect news.starts_with("territory ann working 3 24 6 30\nterritory bo working 3 24 6 30\n")
    expect news.ends_with("\nOK")
  })
}

test "the server's own proposal outlasts a border that it can do without" {
  with_server(() => {
    set_up_six_blocks()
    expect send("sue", "DISMISS bo").ends_with("\nproposal 1 pool ann c,f\nsync 10\nOK")
    expect send("sue", "UNLINK b c")
      == "block b ann ann 2 1-8 a,e\nblock c pool bo 2 1-8 f\nsync 11\nOK"
    news = send("sue", "ACCEPT 1")
    expect news.starts_with("territory ann working 6 48 12 60\n") and news.ends_with("\nOK")
  })
}

test "a supervisor's mirror drops a plan in the same update as the border that it needed" {
  with_server(() => {
    set_up_six_blocks()
    expect last_line("sue", "BALANCE 5") == "OK 1 1 30"
    expect send("sue", "UNLINK b c") == """
      block b ann ann 2 1-8 a,e
      block c bo bo 2 1-8 f
      drop proposal 1
      sync 11
      OK
      """
    expect receive("bo") == "sync 10\nblock c bo bo 2 1-8 f\nsync 11"
  })
}

test "an UNLINK that's refused changes nothing, and leaves the connection open" {
  with_server(() => {
    set_up_six_blocks()
    for (sender, line, reply) in [
      ("sue", "UNLINK", "ERR usage"),
      ("sue", "UNLINK a", "ERR usage"),
      ("sue", "UNLINK a b c", "ERR usage"),
      ("sue", "UNLINK a B", "ERR usage block"),
      ("ann", "UNLINK a B", "ERR usage block"),
      ("ann", "UNLINK a b", "ERR forbidden"),
      ("ann", "UNLINK x y", "ERR forbidden"),
      ("sue", "UNLINK y x", "ERR no_block y"),
      ("sue", "UNLINK a y", "ERR no_block y"),
      ("sue", "UNLINK y y", "ERR no_block y"),
      ("sue", "UNLINK a a", "ERR twice a"),
      ("sue", "UNLINK a f", "ERR no_border"),
    ] {
      expect send(sender, line) == reply
    }

    expect_can_show(["sue", "ann"], 9)
  })
}

test "an UNLINK that would split a territory leaves the border where it was" {
  with_server(() => {
    set_up_six_blocks()
    before = send("sue", "SHOW")
    expect send("sue", "UNLINK c f") == "ERR split bo"
    expect receive("bo") == "" and send("sue", "SHOW") == before
  })
}

// ## Correcting a leaver's block

// Bo has left c and f, and Sue has removed f to correct it.
fn begin_correction() {
  set_up_six_blocks()
  for line in ["DISMISS bo", "OVERRIDE bo *"] { expect last_line("sue", line) == "OK" }
  expect proposal_news("REMOVE f") == ["drop proposal 1", "proposal 2 pool ann c", "OK"]
}

test "a leaver's block is proposed again once it's corrected" {
  with_server(() => {
    begin_correction()
    expect proposal_news("BLOCK f 2 1-9 c,e")
      == ["drop proposal 2", "proposal 3 pool ann c,f", "OK"]
    news = send("sue", "ACCEPT 3")
    expect news.starts_with("territory ann working 6 49 12 61\n") and news.ends_with("\nOK")
  })
}

test "a removed block waits through a decline and a crash, but not once it's declined itself" {
  with_server(() => {
    begin_correction()
    expect last_line("sue", "DECLINE 2") == "OK"
    restart_after_power_loss()
    watch("sue")
    expect proposal_news("BLOCK f 2 1-9 c,e") == ["proposal 3 pool ann f", "OK"]
    expect proposal_news("DECLINE 3") == ["drop proposal 3", "OK"]
    for line in ["REMOVE f", "BLOCK f 2 1-9 c,e"] { expect proposal_news(line) == ["OK"] }
  })
}

test "only the BLOCK that brings a waiting block back withdraws a plan" {
  with_server(() => {
    begin_correction()
    expect last_line("sue", "HIRE cy").starts_with("OK ")
    expect proposal_news("BALANCE 50") == ["drop proposal 2", "proposal 3 pool cy c", "OK 3 1 40"]
    expect proposal_news("BLOCK g 2 1-8 c") == ["OK"]
    expect proposal_news("BLOCK f 2 1-9 c,x") == ["ERR no_block x"]
    expect proposal_news("BLOCK f 2 1-9 c,e")
      == ["drop proposal 3", "proposal 4 pool ann c,f", "OK"]
    expect proposal_news("BALANCE 50") == ["drop proposal 4", "proposal 5 pool cy c,f", "OK 5 2 40"]
  })
}

// ## With many blocks waiting

test "supervisors who read a deferred proposal while others leave agree on what each number is" {
  set_time_limit(120s)
  with_server(() => {
    set_up_sample(first_move)
    row = List.filled_by(1_000, n => "z{n}")
    add_row(row, "0 1", "b3")
    for line in ["MOVE pool bo {row.join(",")}", "DISMISS bo"] { expect send("sue", line) == "OK" }
    requests = [("sue", "WATCH"), ("ann", "VISIT a1 1"), ("sam", "WATCH"), ("cy", "RESIGN")]
    news = tasks.map(requests, ((sender, request)) => send(sender, request))
    for received in [news[0], news[2]] {
      expect received.lines().filter(line => line.contains("proposal")).join("\n") == """
        proposal 1 pool ann b2,b3,{row.sorted().join(",")} pool cy b1
        drop proposal 1
        proposal 2 pool ann b1,b2,b3,c1,c2,{row.sorted().join(",")}
        """
    }

    // Nobody is left to take a block, so number 3 is skipped.
    expect proposal_news("DISMISS ann") == ["drop proposal 2", "OK"]
    expect send("sue", "ACCEPT 2\nACCEPT 3\nDECLINE 3").lines() == ["ERR stale proposal"; 3]
  })
}

// ## Connections and failures

test "a line that isn't a command closes the connection, and the lines after it aren't run" {
  with_server(() => {
    expect send("sue", "HIRE") == "ERR usage"
    expect_last_reply("sam", "HELLO\nHIRE ann", "ERR unknown")
    _ = hire("ann")
    expect_last_reply("ann", "HIRE {"a".repeat(64 << 10)}", "BYE too_long")
  })
}

test "a line that's cut off by a lost connection isn't run" {
  with_server(() => {
    set_up_sample("MOVE pool ann a1")
    expect write_bytes("ann", "VISIT a1 1", 1s).bytes().is_empty()
    close("ann")
    wait(1s)
    expect send("sue", "SHOW").contains("block a1 ann ann 2 1-3 ")
  })
}

test "a worker's token survives a power failure" {
  with_server(() => {
    token = hire("ann")
    power_loss()
    start([])
    expect send("after", "AUTH {token}") == "OK worker ann"
  })
}

test "a command that can't be saved has no effect" {
  with_server(() => {
    set_disk_fault(:full)
    expect send("sue", "HIRE ann") == "ERR unavailable"
    set_disk_fault(:ok)
    _ = hire("ann")
  })
}

test "a move that's refused partway changes nothing" {
  with_server(() => {
    set_up_sample("MOVE pool ann a1,a2,a3")
    before = send("sue", "SHOW")
    expect send("sue", "MOVE pool bo b2 ann bo a2") == "ERR split ann"
    expect send("sue", "SHOW") == before
  })
}

// This runs many times, with a crash, a power failure or a bad disk at each write and sync in turn.
test "whatever fails, a command happens whole or not at all, and a confirmed one is kept" {
  set_time_limit(120s)
  with_server(() => {
    set_up_sample(first_move)
    (sender, line, accepted) = each(
      ("sue", "MOVE ann bo a3 bo cy b1", "OK"),
      ("bo", "RESIGN", "OK"),
      ("cy", "VISIT c1 2", "OK"),
      ("sue", "BALANCE 5 all", "OK 1 1 15"),
      ("sue", "UNLINK a1 b1", "OK"),
    )
    reply = simulate(() => send(sender, line))

    var state = sample([first_move])
    without = view(state, "sue")
    expect send_as(edit state, sender, line) == accepted

    sign_in_supervisor("after")
    shown = send("after", "SHOW").trim_suffix("\nOK")
    was_saved = shown == view(state, "sue").join("\n")
    was_dropped = shown == without.join("\n")
    if reply.starts_with("OK") {
      expect was_saved
    } else if reply.starts_with("ERR unavailable") {
      expect was_dropped
    } else {
      expect was_saved or was_dropped
    }
  })
}

test "a shutdown doesn't wait for an idle client" {
  with_server(() => {
    since = checkpoint()
    send_sigterm()
    expect since.exit_codes() == [0]
    expect checkpoint().at - since.at < 1000
  })
}
