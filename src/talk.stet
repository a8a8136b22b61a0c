// Handles one connection. A write gets its reply only once it's safely on disk, and a read sees
// only what's on disk.
import error
import net
import tasks
import server/config
import server/listener
import server/rules
import server/saved_state
import ./access { Caller }
import ./commands { Command, Outcome, SupervisorCommand }
import ./crew { TokenHash }
import ./mirror { Mirror }
import ./news { News, Subscription }
import ./proposal_cache
import ./proposals { Proposal }
import ./protocol
import ./rejection { Rejection }
import ./seats { Seat }
import ./state { State, database }

const max_sign_in_size = 17 << 10  // SUPERVISORS takes a token of up to 16 KB.
const max_line_size = 64 << 10
const output_chunk_size = 32 << 10
const signed_in_idle_timeout = 10m

// How long a replaced connection has to finish the request that's under way. The listener then
// takes up to half a second, and it has to be closed within five.
const replaced_timeout = 3s
const replaced_goodbye = "BYE replaced\n"

pub const options: listener.Options = listener.Options {
  idle_timeout: 30s,  // until the client has signed in
  read_timeout: 30s,
  request_read_timeout: 30s,
  shutdown_timeout: 4s,
  files_per_connection: 0,
  memory_per_connection: 2 * max_line_size,
}

type Session {
  caller: Caller,
  key: tasks.Notify,        // This is woken when there's news, or the seat is lost.
  seat: read Seat? = none,  // A supervisor needs none.
  watch: Watch? = none,     // This is none until the client sends WATCH.
}
  claim if @watch is some(watching) { watching.mirror.viewer == @caller }

// What a watcher has been sent, and the subscription that wakes its session when there's more.
type Watch { mirror: Mirror, subscription: Subscription }

// Why a session ends between requests.
type Goodbye = replaced | token

// What a session has to deal with next.
type Event = request(List<u8>) | news | goodbye(Goodbye)

pub fn handle_connection(edit connection: listener.Connection, supervisors: config.Tokens) {
  caller = sign_in(edit connection, supervisors) else return
  match caller {
    :supervisor(_) => {
      var session = Session { caller, key: tasks.Notify.new() }
      session.serve(edit connection)
    }
    :worker(_, token_hash) => {
      seat = Seat(token_hash, connection.socket)
      serve_until_replaced(edit connection, caller, seat)
    }
  }
}

fn serve_until_replaced(edit connection: listener.Connection, caller: Caller, seat: Seat) {
  var session = Session { caller, key: seat.key(), seat }
  socket = connection.socket
  tasks.cancel_when(
    () => {
      session.serve(edit connection)
      if seat.is_lost() { connection.send(replaced_goodbye) }
      connection.flush()  // If the listener did this, nothing could cut the wait short.
      connection.mark_idle()
    },
    () => cut_off_when_overdue(socket, seat),
  ) catch reason {
    if not seat.is_lost() { fail reason }
  }

  // After a plain return, the listener would wait 8 s for a client that keeps sending.
  if seat.is_lost() { fail listener.EndReason.closed }
}

// Ends a replaced connection whose own task is stuck, waiting for the client or for the disk.
fn cut_off_when_overdue(socket: net.Conn, seat: Seat) {
  was_lost = seat.key().wait_until(forever, () => seat.is_lost())
  if was_lost and tasks.sleep(replaced_timeout) is :woke {
    _ = Net.write_some(socket, replaced_goodbye)  // This sends nothing if another write is waiting.
    Net.shutdown(socket)
  }
}

// Reads the first line. If that doesn't sign anyone in, it says so and returns none.
fn sign_in(edit connection: listener.Connection, supervisors: config.Tokens) -> Caller? {
  connection.mark_idle()
  outcome = match protocol.parse_sign_in(connection.read_line(max_sign_in_size)) {
    some(token) => access.identify(connection.socket, token, supervisors, database.state().crew)
    none => :invalid
  }

  match outcome {
    :valid(caller) => return caller
    :invalid => connection.send("ERR token\n")
    :try_later => connection.send("ERR unavailable\n")
  }

  none
}

pub fn send_goodbye(socket: net.Conn, reason: listener.EndReason) {
  match reason {
    :full => _ = Net.write(socket, "BYE full\n")
    :idle => _ = Net.write(socket, "BYE idle\n")
    :draining => _ = Net.write(socket, "BYE shutdown\n")
    :too_long => _ = Net.write(socket, "BYE too_long\n")
    :stopped(_) | :closed | :aborted => {}
  }
}

// ## A session's loop

// Answers requests until the connection should be closed.
fn Session.serve(edit self, edit connection: listener.Connection) {
  connection.send(match @caller {
    :supervisor(name) => "OK supervisor {name}\n"
    :worker(name, _) => "OK worker {name}\n"
  })

  connection.idle_timeout = signed_in_idle_timeout
  loop {
    match @next_event(edit connection) {
      :request(line) => {
        reply = @reply_to(edit connection, line)
        if reply.is_last { return connection.send("{reply.text}\n") }

        // The mirror goes first, so that it shows the command's effect when the reply arrives.
        @update_mirror(edit connection)
        connection.send("{reply.text}\n")
      }
      :news => @update_mirror(edit connection)
      :goodbye(:token) => return connection.send("BYE token\n")
      :goodbye(:replaced) => return  // `serve_until_replaced` says so, however the session ends.
    }
  }
}

fn Session.next_event(self, edit connection: listener.Connection) -> Event {
  if @goodbye() is some(goodbye) { return :goodbye(goodbye) }

  connection.mark_idle()  // A shutdown doesn't wait for a connection that is between requests.
  line = connection.read_line_or(max_line_size, @key, () => @has_news() or @was_replaced())

  // A line that arrives along with a goodbye isn't run. But a client that isn't watching is never
  // told of its token unasked, so it finds out from the reply.
  if @goodbye() is some(goodbye) and (goodbye is :replaced or @watch is not none) {
    return :goodbye(goodbye)
  }

  :request(line else return :news)
}

fn Session.goodbye(self) -> Goodbye? {
  if @was_replaced() { return :replaced }
  if @readable_state() is none { :token } else { none }
}

fn Session.was_replaced(self) -> Bool { @seat is some(seat) and seat.is_lost() }

fn Session.has_news(self) -> Bool {
  @watch is some(watching)
    and watching.mirror.revision() is some(revision)
    and revision < News.revision()
}

// The saved state, or none if the caller's token is no longer valid in it. A session reads the
// state only through this, and a command checks the token for itself.
fn Session.readable_state(self) -> Frozen<State>? {
  state = database.state()
  if @caller.has_valid_token(state.crew) { state } else { none }
}

// ## Requests

// After a reply that `is_last`, the connection is closed.
data Reply { text: Text, is_last: Bool = false }

// Carries out a request, or says why it couldn't be. This fails only if the connection does.
fn Session.reply_to(edit self, edit connection: listener.Connection, line: [u8]) -> Reply {
  Reply { text: @respond(edit connection, line) } catch e {
    match e {
      Rejection(rejection) => Reply { text: rejection.reply(), is_last: rejection.is_final() }
      error.Error(failure) => {
        Log.line("can't save a change: {failure}")
        failure_reply(not failure.had_no_effect())
      }
      tasks.StopReport(report) => {
        Log.line("can't finish a change: {report}")
        failure_reply(report.had_side_effect)
      }
      listener.EndReason(reason) => fail reason
    }
  }
}

fn failure_reply(may_be_saved: Bool) -> Reply {
  Reply { text: if may_be_saved { "ERR unsure" } else { "ERR unavailable" } }
}

fn Session.respond(edit self, edit connection: listener.Connection, line: [u8]) -> Text {
  // A write gets its OK only once the store has confirmed that very command, from this caller.
  claim if succeeds and protocol.parse(line) returns :command(parsed) {
    any save(caller, command) returned _ { caller == old @caller and command == parsed }
  }

  claim if succeeds { save never failed }

  match protocol.parse(line) {
    :show => @show(edit connection, false)
    :watch => @show(edit connection, true)
    :command(command) => save(@caller, command).reply()
    :hire(worker) => issue_token(@caller, hash => :hire(worker, hash))
    :replace_token(worker) => issue_token(@caller, hash => :replace_token(worker, hash))
  }
}

// Saves a command that gives a worker a new token, and returns the reply that has the token.
fn issue_token(caller: Caller, command: fn(TokenHash) -> SupervisorCommand) -> Text {
  token = access.new_token()
  save(caller, :by_supervisor(command(access.hash_token(token))))
  "OK {token}"
}

// Checks and carries out a command in one change, so that no other can come between the two.
fn save(caller: Caller, command: Command) -> ignorable Outcome {
  claim if succeeds { saved_state.Database.change returned _ }
  claim before commands.run(_, by, asked) { by == caller and asked == command }

  // Running out of memory then stops just the command, and not its connection.
  tasks.isolated(() => {
    database.change(rules.no_caller(), (state, _) => commands.run(edit state, caller, command))
  })
}

// ## Snapshots and updates

fn Session.show(edit self, edit connection: listener.Connection, starts_watch: Bool) -> Text {
  state = @readable_state() else fail Rejection(:token)
  if not starts_watch and @watch is none {
    @send_state(edit connection, state)
    return "OK"
  }

  // A client that's watching replaces its copy with any snapshot, so a new mirror has to send it.
  // That happens in the update that comes before every reply.
  @watch = Watch { mirror: Mirror(@caller), subscription: Subscription(@key) }
  connection.idle_timeout = forever  // It may only listen. TCP keepalive drops a dead client.
  "OK"
}

fn Session.update_mirror(edit self, edit connection: listener.Connection) {
  if @watch is not none and @readable_state() is some(state) { @send_state(edit connection, state) }
}

// Sends a watcher whatever its mirror lacks, and anyone else a snapshot.
fn Session.send_state(edit self, edit connection: listener.Connection, state: Frozen<State>) {
  proposal = proposal_for(@caller, state)
  var output = ""
  if edit @watch is some(watching) {
    watching.mirror.catch_up(state, proposal, line => send_line(edit connection, edit output, line))
  } else {
    mirror.snapshot(state, proposal, @caller, line => send_line(edit connection, edit output, line))
  }

  connection.send(output)
}

// A worker isn't shown the proposal, so they don't wait for it.
fn proposal_for(caller: Caller, state: Frozen<State>) -> Frozen<Proposal>? {
  if caller is :worker(_, _) { return none }
  proposal_cache.open_proposal(state) catch _ { fail listener.EndReason.aborted }
}

// Adds a line to `output`, and sends that once it's large, so a snapshot is never all in memory.
fn send_line(edit connection: listener.Connection, edit output: Text, line: Str) {
  output.add("{line}\n")
  if output.size >= output_chunk_size {
    connection.send(output)
    output.clear()
  }
}
