// Lets a test run protocol lines on a plain State, with no server.
import server/saved_state
import ./access { Caller, hash_token }
import ./commands
import ./mirror
import ./names { WorkerName }
import ./protocol
import ./state { State }

// Sue is a supervisor, and anyone else is a worker.
pub fn caller_with(name: Str, token: Str) -> Caller {
  if name == "sue" { return :supervisor(name) }
  :worker(WorkerName.of(name) else panic("{name} isn't a name"), hash_token(token))
}

// A worker's first token is their name.
pub fn caller_named(name: Str) -> Caller { caller_with(name, name) }

pub fn keeps_rules(before: State, after: State) -> Bool {
  var tx = saved_state.fake_tx("", Moment.epoch())
  saved_state.run_rules(before, after, edit tx)
  tx.broken_rule is none
}

// Returns the reply. As in the server, a command that's refused leaves the state as it was.
// `new_token` is the one that HIRE or TOKEN gives out, if that isn't the worker's name.
pub fn send_by(edit state: State, caller: Caller, line: Str, new_token: Text? = none) -> Text {
  var draft = copy state
  outcome = {
    command: commands.Command = match protocol.parse(line) {
      :command(parsed) => parsed
      :hire(worker) => :by_supervisor(:hire(worker, hash_token(new_token else worker)))
      :replace_token(worker) =>
        :by_supervisor(:replace_token(worker, hash_token(new_token else worker)))
      else => panic("{line} needs a server")
    }

    commands.run(edit draft, caller, command)
  } catch rejection {
    return rejection.reply()
  }

  expect keeps_rules(state, draft)
  state = draft
  outcome.reply()
}

pub fn send_as(edit state: State, sender: Str, line: Str) -> Text {
  send_by(edit state, caller_named(sender), line)
}

pub fn supervise(edit state: State, line: Str) -> Text { send_as(edit state, "sue", line) }

pub fn view(state: State, viewer: Str) -> List<Text> {
  var lines = List<Text>()
  proposal = state.proposals.current(state.district).map(open => Frozen.of(open))
  mirror.snapshot(state, proposal, caller_named(viewer), line => lines.push(line))
  lines
}

// Returns the rest of the supervisors' line that begins with these words.
pub fn line_about(state: State, subject: Str) -> Text? {
  view(state, "sue")
    .filter_map(line => line.strip_prefix("{subject} ").map(rest => copy rest))
    .first()
}

// Three workers, and this map, where each block has three addresses and a travel cost of 2:
//
//     a1 a2 a3
//     b1 b2 b3
//     c1 c2 c3
pub const sample_lines: List<Text> = [
  "BLOCK a1 2 1-3 -",
  "BLOCK a2 2 1-3 a1",
  "BLOCK a3 2 1-3 a2",
  "BLOCK b1 2 1-3 a1",
  "BLOCK b2 2 1-3 a2,b1",
  "BLOCK b3 2 1-3 a3,b2",
  "BLOCK c1 2 1-3 b1",
  "BLOCK c2 2 1-3 b2,c1",
  "BLOCK c3 2 1-3 b3,c2",
]

// The sample map and the workers Ann, Bo and Cy, after a supervisor has sent these lines.
pub fn sample(lines: [Str] = []) -> State {
  var state = State.new()
  for line in sample_lines { expect supervise(edit state, line) == "OK" }
  for name in ["ann", "bo", "cy"] { expect supervise(edit state, "HIRE {name}") == "OK" }
  for line in lines { expect supervise(edit state, line) == "OK" }
  state
}

// Ann, Bo and a street of six blocks, a to f, that each have a workload of 10.
pub const street_lines: List<Text> = [
  "BLOCK a 2 1-8 -",
  "BLOCK b 2 1-8 a",
  "BLOCK c 2 1-8 b",
  "BLOCK d 2 1-8 c",
  "BLOCK e 2 1-8 d",
  "BLOCK f 2 1-8 e",
  "HIRE ann",
  "HIRE bo",
]

pub const uneven_start = "MOVE pool ann a,b,c,d,e pool bo f"

// The street, after a supervisor has sent these lines.
pub fn street(lines: [Str] = []) -> State {
  var state = State.new()
  for line in street_lines { expect supervise(edit state, line) == "OK" }
  for line in lines { expect supervise(edit state, line) == "OK" }
  state
}

// The names of the blocks in a worker's territory, or in the pool.
pub fn blocks_of(state: State, owner: Str) -> Text {
  var names = List<Text>()
  for line in view(state, "sue") {
    words = line.words().list()
    if words[0] == "block" and words[2] == owner { names.push(words[1]) }
  }

  names.join(",")
}
