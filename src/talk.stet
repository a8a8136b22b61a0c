// Handles one connection. A write gets its reply only once it's safely on disk, and a read sees
// only what's on disk.
import error
import net
import tasks
import server/config
import server/listener
import server/rules
import server/saved_state
import ./access { Caller }
import ./commands { Command, Outcome }
import ./mirror { Mirror }
import ./news { News, Subscription }
import ./proposal_cache
import ./proposals { Proposal }
import ./protocol
import ./rejection { Rejection }
import ./seats { Seat }
import ./state { State, database }

const max_sign_in_size = 17 << 10  // SUPERVISORS takes a token of up to 16 KB.
const max_line_size = 64 << 10
const output_chunk_size = 32 << 10
const signed_in_idle_timeout = 10m

// How long a replaced connection has to finish the request that's under way. The listener then
// takes up to half a second, and it has to be closed within five.
const replaced_timeout = 3s
const replaced_goodbye = "BYE replaced\n"

pub const options: listener.Options = listener.Options {
  idle_timeout: 30s,  // until the client has signed in
  read_timeout: 30s,
  request_read_timeout: 30s,
  shutdown_timeout: 4s,
  files_per_connection: 0,
  memory_per_connection: 2 * max_line_size,
}

type Session {
  caller: Caller,
  key: tasks.Notify,        // This is woken when there's news, or the seat is lost.
  seat: read Seat? = none,  // A supervisor needs none.

  // These are none until the client sends WATCH.
  mirror: Mirror? = none,
  subscription: Subscription? = none,
}
  claim if @mirror is some(watched) { watched.viewer == @caller }

pub fn handle_connection(edit connection: listener.Connection, supervisors: config.Tokens) {
  caller = sign_in(edit connection, supervisors) else return
  match caller {
    :supervisor(_) => {
      var session = Session { caller, key: tasks.Notify.new() }
      session.serve(edit connection)
    }
    :worker(_, token_hash) => {
      seat = Seat(token_hash, connection.socket)
      serve_until_replaced(edit connection, caller, seat)
    }
  }
}

fn serve_until_replaced(edit connection: listener.Connection, caller: Caller, seat: Seat) {
  var session = Session { caller, key: seat.key(), seat }
  socket = connection.socket
  tasks.cancel_when(
    () => {
      session.serve(edit connection)
      if seat.is_lost() { connection.send(replaced_goodbye) }
      connection.flush()  // If the listener did this, nothing could cut the wait short.
      connection.mark_idle()
    },
    () => cut_off_when_overdue(socket, seat),
  ) catch reason {
    if not seat.is_lost() { fail reason }
  }

  // After a plain return, the listener would wait 8 s for a client that keeps sending.
  if seat.is_lost() { fail listener.EndReason.closed }
}

// Ends a replaced connection whose own task is stuck, waiting for the client or for the disk.
fn cut_off_when_overdue(socket: net.Conn, seat: Seat) {
  was_lost = seat.key().wait_until(forever, () => seat.is_lost())
  if was_lost and tasks.sleep(replaced_timeout) is :woke {
    _ = Net.write_some(socket, replaced_goodbye)  // This sends nothing if another write is waiting.
    Net.shutdown(socket)
  }
}

// Answers requests until the connection should be closed.
fn Session.serve(edit self, edit connection: listener.Connection) {
  connection.send(match @caller {
    :supervisor(name) => "OK supervisor {name}\n"
    :worker(name, _) => "OK worker {name}\n"
  })

  connection.idle_timeout = signed_in_idle_timeout
  while not @was_replaced() {
    if not @caller.has_valid_token(database.state().crew) { return connection.send("BYE token\n") }

    request = @read_request(edit connection)
    if @was_replaced() { return }  // A line may have arrived just as the seat was lost.

    // A watcher whose token has gone gets its BYE, even if it spoke before the news reached it.
    if @mirror is not none and not @caller.has_valid_token(database.state().crew) { continue }

    line = request else {
      @update_mirror(edit connection)
      continue
    }

    reply = @respond(edit connection, line) catch e {
      match e {
        Rejection(rejection) => {
          // After a line that isn't a command, the client may be speaking some other protocol.
          if rejection.reason is :unknown | :token {
            return connection.send("{rejection.reply()}\n")
          }

          rejection.reply()
        }
        error.Error(failure) => {
          Log.line("can't save a change: {failure}")
          if failure.had_no_effect() { "ERR unavailable" } else { "ERR unsure" }
        }
        tasks.StopReport(report) => {
          Log.line("can't finish a change: {report}")
          if report.had_side_effect { "ERR unsure" } else { "ERR unavailable" }
        }
        listener.EndReason(reason) => fail reason
      }
    }

    // The mirror goes first, so that it shows the command's effect by the time the reply arrives.
    @update_mirror(edit connection)
    connection.send("{reply}\n")
  }
}

fn Session.was_replaced(self) -> Bool { @seat is some(seat) and seat.is_lost() }

// Reads the first line. If that doesn't sign anyone in, it says so and returns none.
fn sign_in(edit connection: listener.Connection, supervisors: config.Tokens) -> Caller? {
  connection.mark_idle()
  outcome = match protocol.parse_sign_in(connection.read_line(max_sign_in_size)) {
    some(token) => access.identify(connection.socket, token, supervisors, database.state().crew)
    none => :invalid
  }

  match outcome {
    :valid(caller) => return caller
    :invalid => connection.send("ERR token\n")
    :try_later => connection.send("ERR unavailable\n")
  }

  none
}

// Returns none if the mirror falls behind, or the seat is lost, before a whole line has arrived.
fn Session.read_request(self, edit connection: listener.Connection) -> List<u8>? {
  connection.mark_idle()  // A shutdown doesn't wait for a connection that is between requests.
  connection.read_line_or(max_line_size, @key, () => @has_news() or @was_replaced())
}

fn Session.has_news(self) -> Bool {
  @mirror is some(watched) and watched.revision() is some(revision) and revision < News.revision()
}

fn Session.update_mirror(edit self, edit connection: listener.Connection) {
  edit watched = @mirror else return
  state = database.state()
  if not @caller.has_valid_token(state.crew) { return }

  proposal = proposal_for(@caller, state)
  var output = ""
  watched.catch_up(state, proposal, line => send_line(edit connection, edit output, line))
  connection.send(output)
}

// A worker isn't shown the proposal, so they don't wait for it.
fn proposal_for(caller: Caller, state: Frozen<State>) -> Frozen<Proposal>? {
  if caller is :worker(_, _) { return none }
  proposal_cache.open_proposal(state) catch _ { fail listener.EndReason.aborted }
}

fn Session.respond(edit self, edit connection: listener.Connection, line: [u8]) -> Text {
  // A write gets its OK only once the store has confirmed that very command, from this caller.
  claim if succeeds and protocol.parse(line) returns :command(parsed) {
    any save(caller, command) returned _ { caller == old @caller and command == parsed }
  }

  claim if succeeds { save never failed }

  caller = @caller
  match protocol.parse(line) {
    :show if @mirror is none => {
      state = database.state()
      caller.check_token(state.crew)
      proposal = proposal_for(caller, state)
      var output = ""
      mirror.snapshot(
        state,
        proposal,
        caller,
        each => send_line(edit connection, edit output, each),
      )
      connection.send(output)
      "OK"
    }
    // A client that's watching replaces its copy with any snapshot, so the mirror has to send it.
    :show | :watch => {
      caller.check_token(database.state().crew)
      @mirror = Mirror(caller)
      @subscription = Subscription(@key)
      connection.idle_timeout = forever  // It may only listen. TCP keepalive drops a dead client.
      "OK"
    }
    :command(command) => save(caller, command).reply()
    :hire(worker) => {
      token = access.new_token()
      save(caller, :by_supervisor(:hire(worker, access.hash_token(token))))
      "OK {token}"
    }
    :replace_token(worker) => {
      token = access.new_token()
      save(caller, :by_supervisor(:replace_token(worker, access.hash_token(token))))
      "OK {token}"
    }
  }
}

// Adds a line to `output`, and sends that once it's large, so a snapshot is never all in memory.
fn send_line(edit connection: listener.Connection, edit output: Text, line: Str) {
  output.add("{line}\n")
  if output.size >= output_chunk_size {
    connection.send(output)
    output.clear()
  }
}

// Checks and carries out a command in one change, so that no other can come between the two.
fn save(caller: Caller, command: Command) -> ignorable Outcome {
  claim if succeeds { saved_state.Database.change returned _ }
  claim before commands.run(_, by, asked) { by == caller and asked == command }

  // Running out of memory then stops just the command, and not its connection.
  tasks.isolated(() => {
    database.change(rules.no_caller(), (state, _) => commands.run(edit state, caller, command))
  })
}

pub fn send_goodbye(socket: net.Conn, reason: listener.EndReason) {
  match reason {
    :full => _ = Net.write(socket, "BYE full\n")
    :idle => _ = Net.write(socket, "BYE idle\n")
    :draining => _ = Net.write(socket, "BYE shutdown\n")
    :too_long => _ = Net.write(socket, "BYE too_long\n")
    :stopped(_) | :closed | :aborted => {}
  }
}
