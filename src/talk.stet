// Handles one connection. A write gets its reply only once it's safely on disk, and a read sees
// only what's on disk.
import error
import net
import server/config
import server/listener
import server/rules
import ./access { Caller }
import ./commands { Command }
import ./mirror
import ./protocol
import ./rejection { Rejection }
import ./state { database }

const max_sign_in_size = 512
const max_line_size = 64 << 10
const output_chunk_size = 32 << 10
const signed_in_idle_timeout = 10m

pub const options: listener.Options = listener.Options {
  idle_timeout: 30s,  // until the client has signed in
  request_read_timeout: 30s,
  shutdown_timeout: 4s,
  files_per_connection: 0,
  memory_per_connection: 2 * max_line_size,
}

pub fn handle_connection(edit connection: listener.Connection, supervisors: config.Tokens) {
  caller = sign_in(edit connection, supervisors) else return
  connection.idle_timeout = signed_in_idle_timeout
  loop {
    connection.mark_idle()  // A shutdown doesn't wait for a connection that is between requests.
    line = connection.read_line(max_line_size)
    reply = respond(edit connection, caller, line) catch e {
      match e {
        Rejection(rejection) => {
          // After a line that isn't a command, the client may be speaking some other protocol.
          if rejection.reason is :unknown | :token {
            return connection.send("{rejection.reply()}\n")
          }

          rejection.reply()
        }
        error.Error(failure) => {
          Log.line("can't save a change: {failure}")
          if failure.had_no_effect() { "ERR unavailable" } else { "ERR unsure" }
        }
        listener.EndReason(reason) => fail reason
      }
    }

    connection.send("{reply}\n")
  }
}

// Answers the first line, and returns none if the connection should be closed.
fn sign_in(edit connection: listener.Connection, supervisors: config.Tokens) -> Caller? {
  connection.mark_idle()
  outcome = match protocol.parse_sign_in(connection.read_line(max_sign_in_size)) {
    some(token) => access.identify(connection.socket, token, supervisors, database.state().crew)
    none => :invalid
  }

  connection.send(match outcome {
    :valid(:supervisor(name)) => "OK supervisor {name}\n"
    :valid(:worker(name, _)) => "OK worker {name}\n"
    :invalid => "ERR token\n"
    :try_later => "ERR unavailable\n"
  })

  :valid(caller) = outcome else return none
  caller
}

fn respond(edit connection: listener.Connection, caller: Caller, line: [u8]) -> Text {
  match protocol.parse(line) {
    :show => {
      state = database.state()
      caller.check_token(state.crew)
      var output = ""
      mirror.snapshot(state, caller, each => send_line(edit connection, edit output, each))
      connection.send(output)
      "OK"
    }
    :command(command) => {
      save(caller, command)
      "OK"
    }
    :hire(worker) => {
      token = access.new_token()
      save(caller, :by_supervisor(:hire(worker, access.hash_token(token))))
      "OK {token}"
    }
    :replace_token(worker) => {
      token = access.new_token()
      save(caller, :by_supervisor(:replace_token(worker, access.hash_token(token))))
      "OK {token}"
    }
  }
}

// Adds a line to `output`, and sends that once it's large, so a snapshot is never all in memory.
fn send_line(edit connection: listener.Connection, edit output: Text, line: Str) {
  output.add("{line}\n")
  if output.size >= output_chunk_size {
    connection.send(output)
    output.clear()
  }
}

// Checks and carries out a command in one change, so that no other can come between the two.
fn save(caller: Caller, command: Command) {
  database.change(rules.no_caller(), (state, _) => commands.run(edit state, caller, command))
}

pub fn send_goodbye(socket: net.Conn, reason: listener.EndReason) {
  match reason {
    :full => _ = Net.write(socket, "BYE full\n")
    :idle => _ = Net.write(socket, "BYE idle\n")
    :draining => _ = Net.write(socket, "BYE shutdown\n")
    :too_long => _ = Net.write(socket, "BYE too_long\n")
    :stopped(_) | :closed | :aborted => {}
  }
}
