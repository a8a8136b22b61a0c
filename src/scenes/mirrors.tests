// What SHOW and WATCH send, to whom and how soon.
import tasks
import server/scenarios { checkpoint, close, power_loss, start, wait, write_bytes }
import /src/helpers { line_about, sample, view }
import /src/limits { mirror_history }
import /src/model { Exchange, first_move, Model, Step }
import ./maps { churn_blocks, set_up_elm_and_oak, set_up_sample }
import ./steps {
  expect_last_reply, hire, Person, receive, send, sign_in_ann, sign_in_supervisor, token_in, watch,
  with_server,
}

with scenarios

test "a supervisor sees the blocks that another has added" {
  with_server(() => {
    for line in ["BLOCK a1 5 1-9 -", "BLOCK a2 0 - a1"] { expect send("sue", line) == "OK" }
    expect send("sam", "SHOW") == """
      reset
      territory pool unassigned 2 9 5 14
      block a1 pool - 5 1-9 a2
      block a2 pool - 0 - a1
      sync 2
      OK
      """
  })
}

test "a supervisor's mirror is sent what changes" {
  with_server(() => {
    expect send("sam", "WATCH") == "reset\nterritory pool unassigned 0 0 0 0\nsync 0\nOK"
    expect send("sue", "BLOCK a1 5 1-9 -") == "OK"
    expect receive("sam") == "territory pool unassigned 1 9 5 14\nblock a1 pool - 5 1-9 -\nsync 1"
    expect send("sam", "REMOVE a1")
      == "territory pool unassigned 0 0 0 0\ndrop block a1\nsync 2\nOK"
    _ = hire("ann")
    expect receive("sam") == "territory ann working 0 0 0 0\nsync 3"
    expect send("sam", "SHOW") == send("sue", "SHOW")
  })
}

test "workers see their own blocks through a handover, and only the workloads of the others" {
  with_server(() => {
    set_up_sample("MOVE pool ann a1,a2")
    for name in ["ann", "bo", "cy"] { watch(name) }

    expect send("sue", "MOVE ann bo a2") == "OK"
    workloads = "territory ann working 1 3 2 5\nterritory bo working 1 3 2 5"
    expect receive("ann") == "{workloads}\nblock a2 bo ann 2 1-3 a1,a3,b2\nsync 14"
    expect receive("bo") == "{workloads}\nblock a2 bo ann 2 1-3 a1,a3,b2\nsync 14"
    expect receive("cy") == "{workloads}\nsync 14"

    expect send("ann", "RELEASE a2").ends_with("drop block a2\nsync 15\nOK")
    expect receive("bo").ends_with("block a2 bo bo 2 1-3 a1,a3,b2\nsync 15")
    expect not receive("cy").contains("block")
  })
}

test "a worker gets only their own blocks from every SHOW and WATCH on a connection" {
  with_server(() => {
    (ann, bo) = set_up_elm_and_oak()
    expect send("sue", "DISMISS bo") == "OK"
    sign_in_ann(ann, ["ann"])
    for request in ["SHOW", "WATCH", "SHOW", "WATCH"] {
      expect send("ann", request) == """
        reset
        territory pool unassigned 1 12 2 14
        territory ann working 1 20 4 24
        territory bo leaving 0 0 0 0
        block elm ann ann 4 1-20 oak
        sync 6
        OK
        """
    }

    expect send("bo", "AUTH {bo}\nVISIT oak 1") == "OK worker bo\nOK"
    expect receive("ann") == "territory pool unassigned 1 11 2 13\nsync 7"
  })
}

table Ask   | line: Str {
  show      | "SHOW"
  watch     | "WATCH"
  visit_elm | "VISIT elm 1"
  visit_oak | "VISIT oak 1"
  hire      | "HIRE cy"
  malformed | "SHOW sue"
}

type Asks = List<(Person, Ask)> where it.size <= 12

// What each line is about, leaving out those that everyone is sent.
fn private_subjects(received: Str) -> List<Text> {
  received.lines().filter_map(line => match line.trim_prefix("drop ").words().list()[..] {
    [kind, name, ..] if kind is "block" | "proposal" => "{kind} {name}"
    else => none
  })
}

fn subjects_for(person: Person) -> List<Text> {
  match person {
    :ann => ["block elm"]
    :bo => ["block oak"]
    :sue => ["block elm", "block oak", "proposal 1"]
  }
}

test "a connection has the view of whoever signed in on it, whatever anyone sends" (asks: Asks) {
  set_time_limit(120s)
  with_server(() => {
    (ann, bo) = set_up_elm_and_oak()
    expect send("sue", "DISMISS bo") == "OK"
    sign_in_ann(ann, ["ann"])
    expect send("bo", "AUTH {bo}") == "OK worker bo"

    for (sender, ask) in asks {
      reply = send(sender.name, ask.line)
      if ask is :show | :watch { expect private_subjects(reply) == subjects_for(sender) }
      for person in Person.all {
        received = if person == sender { reply } else { receive(person.name) }
        expect private_subjects(received).all(subject => subjects_for(person).has(subject))
      }
    }

    expect_last_reply("ann", "AUTH token-of-supervisor-sue\nSHOW", "ERR unknown")
  })
}

// Each pair of choices has the same effect on the workloads, and differs only in what's hidden.
test "a worker's mirror is sent the same, whichever of the others' blocks change" {
  with_server(() => {
    set_up_sample("MOVE pool ann a1 pool bo b2,b3")
    watch("ann")
    expect send("bo", each("VISIT b2 1", "VISIT b3 3")) == "OK"
    expect receive("ann") == "territory bo working 2 5 4 9\nsync 14"
    expect send("sue", each("BLOCK d1 1 1-2 c1", "BLOCK d9 1 5,9 b2,c3")) == "OK"
    expect receive("ann") == "territory pool unassigned 7 20 13 33\nsync 15"
    expect send("sue", each("REMOVE c2", "REMOVE a3")) == "OK"
    expect receive("ann") == "territory pool unassigned 6 17 11 28\nsync 16"

    // Only the first of these borders Bo's blocks, and so leads to a proposal.
    expect send("sue", each("MOVE pool cy c3", "MOVE pool cy c1")) == "OK"
    expect send("sue", "DISMISS bo") == "OK"
    expect receive("ann") == """
      territory cy working 1 3 2 5
      territory pool unassigned 5 14 9 23
      sync 17
      territory bo leaving 0 0 0 0
      territory pool unassigned 7 19 13 32
      sync 18
      """
  })
}

test "a worker isn't told whose territory a hidden change was in" {
  with_server(() => {
    set_up_sample("MOVE pool ann a1 pool bo b2,b3 pool cy c3")
    expect send("sue", "MOVE bo cy b3") == "OK"
    watch("ann")
    (sender, line) =
      each(("bo", "RELEASE b3"), ("sue", "TOKEN cy"), ("sue", "MOVE bo cy b2 cy bo c3"))
    expect send(sender, line).starts_with("OK")
    expect receive("ann") == "sync 15"
  })
}

test "supervisors are sent a proposal when someone leaves, and told when it's gone" {
  with_server(() => {
    set_up_sample("MOVE pool ann a1 pool bo a2")
    watch("sam")
    expect send("bo", "RESIGN") == "OK\nBYE token"
    news = receive("sam")
    expect news.contains("drop territory bo\n")
      and news.ends_with("proposal 1 pool ann a2\nsync 14")
    expect send("sue", "ACCEPT 1") == "OK"
    expect receive("sam").ends_with("drop proposal 1\nsync 15")
  })
}

test "a mirror may stay silent, but it ends as soon as its token is replaced" {
  with_server(() => {
    _ = hire("ann")
    watch("ann")
    wait(11m)
    expect receive("sue") == "BYE idle"
    sign_in_supervisor("sue again")
    _ = token_in(send("sue again", "TOKEN ann"))
    expect receive("ann") == "BYE token"
  })
}

// A client that watches, and keeps its copy as README.md says to. `lines` is by kind and name.
data Client {
  name: Text,
  lines: Map<Text, Text> = Map(),
  is_open: Bool = true,
  last_territory: Text = "",  // in the update that's arriving
}

fn open_client(name: Str, token: Str) -> Client {
  close(name)
  var client = Client { name }
  _ = client.apply(send(name, "AUTH {token}\nWATCH"))
  client
}

// An update has to name just the territories that look different, in order, so that its lines say
// no more than the copies before and after it do.
fn Client.expect_only_news(edit self, line: Str) {
  match line.words().list()[..] {
    ["territory", name, ..] | ["drop", "territory", name] if @lines.has("sync") => {
      expect @lines.get("territory {name}") != line
      expect @last_territory < name
      @last_territory = name
    }
    ["sync", _] => @last_territory = ""
    else => {}
  }
}

// Returns the last reply among the lines.
fn Client.apply(edit self, received: Str) -> Text {
  var reply = ""
  for line in received.lines() {
    @expect_only_news(line)
    match line.words().list()[..] {
      ["OK" | "ERR", ..] => reply = line
      ["BYE", _] => @is_open = false
      ["reset"] => @lines.clear()
      ["sync", _] => @lines["sync"] = line
      ["drop", kind, name] => expect @lines.swap_remove("{kind} {name}") is not none
      [kind, name, ..] => @lines["{kind} {name}"] = line
      else => panic("{line} isn't in the protocol")
    }
  }

  reply
}

fn Client.blocks(self) -> List<Text> {
  @lines.keys().filter_map(key => key.strip_prefix("block ").map(name => copy name)).sorted()
}

fn outrun_history() { churn_blocks(2 * mirror_history) }

test "a worker who falls behind learns nothing from the changes that they skip" {
  with_server(() => {
    tokens = set_up_sample("MOVE pool ann a1 pool bo b2,b3 pool cy c3")
    var ann = open_client("ann", tokens["ann"])
    churn_blocks(2_000)
    for (sender, line) in [
      ("sue", "MOVE pool cy c2"),
      ("sue", "MOVE cy pool c2"),
      ("cy", each("RELEASE c2", "VISIT c3 1")),
      ("bo", "VISIT b2 1"),
    ] {
      expect send(sender, line) == "OK"
    }

    backlog = receive("ann")
    expect not backlog.contains("\nreset\n")
    _ = ann.apply(backlog)
    expect ann.lines == open_client("ann", tokens["ann"]).lines
  })
}

test "a worker's mirror that falls too far behind is reset, and goes on with its new blocks" {
  with_server(() => {
    tokens = set_up_sample("MOVE pool ann a1,a2,a3")
    var ann = open_client("ann", tokens["ann"])
    outrun_history()

    // While she isn't reading, Ann loses a3 and gains b1, and a2 is left for her to release.
    for line in ["MOVE ann bo a3 pool ann b1", "OVERRIDE ann a3", "MOVE ann bo a2"] {
      expect send("sue", line) == "OK"
    }

    backlog = receive("ann")
    expect backlog.contains("\nreset\n")
    _ = ann.apply(backlog)
    expect ann.blocks() == ["a1", "a2", "b1"]

    // She hears no more of the block that she lost, but is told when the other two go.
    expect send("bo", "VISIT a3 1") == "OK"
    news = receive("ann")
    expect not news.contains("a3")
    _ = ann.apply(news)
    for line in ["MOVE ann cy b1", "OVERRIDE ann *"] { expect send("sue", line) == "OK" }
    _ = ann.apply(receive("ann"))
    expect ann.blocks() == ["a1"]
    expect ann.lines == open_client("ann", tokens["ann"]).lines
  })
}

test "a supervisor's mirror that's reset keeps track of the proposal that came meanwhile" {
  with_server(() => {
    set_up_sample("MOVE pool ann a1 pool bo a2")
    var sam = open_client("sam", "token-of-supervisor-sam")
    outrun_history()
    expect send("sue", "DISMISS bo") == "OK"

    backlog = receive("sam")
    expect backlog.contains("\nreset\n")
    _ = sam.apply(backlog)
    expect sam.lines.has("proposal 1")
    expect sam.apply(send("sam", "ACCEPT 1")) == "OK"
    expect sam.lines == open_client("sam", "token-of-supervisor-sam").lines
  })
}

type Event = step(Step) | steps(Step, Step) | power_failure
type Events = List<Event> where it.size <= 10

test "every mirror keeps up with the district, through power failures" (events: Events) {
  set_time_limit(120s)
  with_server(() => {
    var tokens = set_up_sample(first_move), state = sample([first_move]), plain = Model.of_sample()
    tokens["sue"] = "token-of-supervisor-sue"
    var clients = Map<Text, Client>()
    for name, token in tokens { clients[name] = open_client(name, token) }

    for event in events {
      steps: List<Step> = match event {
        :step(step) => [step]
        :steps(first, second) => [first, second]
        :power_failure => {
          power_loss()
          start([])
          for name in clients.keys() { clients[name] = open_client(name, tokens[name]) }
          []
        }
      }

      for step in steps {
        Exchange { sender, line, reply: expected } = plain.step(edit state, step)
        if expected == "ERR token" { continue }  // The sender has left, and has no connection.

        reply = clients[sender].apply(send(sender, line))
        if step is :hire(member) | :replace_token(member) and expected == "OK" {
          tokens[member.name] = token_in(reply)
          clients[member.name] = open_client(member.name, token_in(reply))
        } else {
          expect reply == expected
        }
      }

      for name in clients.keys() {
        if clients[name].is_open { _ = clients[name].apply(receive(name)) }
        expect clients[name].is_open
          == (name == "sue" or line_about(state, "territory {name}") is not none)
        if clients[name].is_open {
          expect clients[name].lines.values().sorted() == view(state, name)[1..].sorted()
        } else {
          clients.swap_remove(name)
        }
      }
    }
  })
}

// With this many watching, the server pauses for 20 ms between updates.
fn open_many_watchers() -> List<Client> {
  var watchers = List.filled_by(200, n => Client { name: "desk {n}" })
  for edit client in watchers {
    _ = client.apply(send(client.name, "AUTH token-of-supervisor-sam\nWATCH"))
  }

  watchers
}

// Sixty commands of one kind, which are all accepted after `first_move`, and who sends them.
fn each_burst() -> (Text, List<Text>) {
  each(
    ("ann", List.filled_by(60, n => "VISIT elm {n + 1}")),
    ("sue", List.filled_by(60, n => "MOVE {["ann bo", "bo ann"][n % 2]} a3")),
    ("sue", List.filled_by(60, n => "BLOCK d{n} 1 1 -")),
    ("sue", List.filled_by(60, n => "{["HIRE", "DISMISS"][n % 2]} di")),
  )
}

test "a burst costs each of a crowd of watchers a few updates, and they catch up within a second" {
  set_time_limit(120s)
  with_server(() => {
    set_up_sample(first_move)
    expect send("sue", "BLOCK elm 0 1-60 a1\nMOVE pool ann elm") == "OK\nOK"
    var watchers = open_many_watchers()

    // Part of a line doesn't get a client any more updates, or any fewer.
    expect write_bytes("desk 1", "SH", 10ms).bytes().is_empty()
    (sender, burst) = each_burst()
    watch(sender)
    since = checkpoint()
    replies = send(sender, burst.join("\n"))
    burst_ms = checkpoint().at - since.at - 100  // A read ends after 100 ms of silence.
    for done in 1..=60 { expect replies.contains("sync {15 + done}\nOK") }

    wait(700ms)
    names = watchers.map(client => client.name)
    news = tasks.map(names, name => write_bytes(name, "", 10ms).bytes().utf8_lossy())
    expected = open_client("sam", "token-of-supervisor-sam").lines
    for at, received in news {
      // Between their first and last, the whole crowd gets at most ten updates a millisecond.
      expect (received.count("sync ") - 2) * watchers.size <= 10 * burst_ms
      _ = watchers[at].apply(received)
      expect watchers[at].lines == expected
    }
  })
}

test "a watcher whose token is replaced gets its BYE, even if it speaks during a pause" {
  with_server(() => {
    _ = hire("ann")
    watch("ann")
    _ = open_many_watchers()
    expect write_bytes("sue", "BLOCK a 0 1 -\nTOKEN ann\n", 1ms).bytes().is_empty()
    wait(15ms)
    expect_last_reply("ann", "SHOW", "territory pool unassigned 1 1 0 1\nsync 2\nBYE token")
  })
}
