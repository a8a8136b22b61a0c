// SUPERVISORS=name:token,… census --listen HOST:PORT [--data DIR]
//
// A server where supervisors trade map blocks among census workers. README.md has the protocol.
import cli
import net
import semaphore { Semaphore }
import system
import tasks
import server/config
import server/listener
import server/saved_state
import ./access
import ./mirror
import ./news { Audience, News }
import ./proposal_cache { LastProposal, WorkingOut, ProposalCache }
import ./seats { Seating, Seats }
import ./state { database }
import ./talk

// Every write goes through `talk.save`, so the claims on `commands.run` cover them all.
claim never uses saved_state.Database.change except [talk.save]

// A connection signs in once, and every snapshot and update on it is for whoever that was.
claim before access.identify(_, _, _, _) inside talk.handle_connection {
  not access.identify called
}

claim before mirror.snapshot(_, _, viewer, _) inside talk.handle_connection {
  any access.identify returned outcome { outcome == :valid(viewer) }
}

claim before mirror.Mirror.catch_up(watched, _, _, _) inside talk.handle_connection {
  any access.identify returned outcome { outcome == :valid(watched.viewer) }
}

// A command is one change, and may rewrite every block. The district's own limits bound its size.
const store_options = saved_state.Options { max_change_bytes: system.no_limit }

data Options is cli.Cli {
  listen: net.Address,  // where clients connect
  data: cli.File?,      // the folder that holds the district (data by default)
}

fn run_listener(address: net.Address, supervisors: config.Tokens) {
  has_listened = listener.serve(
    address.host,
    address.port,
    talk.options,
    port => Console.line("listening on {address.line_with_port(port)}"),
    connection => talk.handle_connection(edit connection, supervisors),
    talk.send_goodbye,
    background: news.announce_changes,
  )
  if not has_listened { tasks.quit(1) }
}

// The exit code is 2 for a bad setting, 3 if the data is in use, 4 if it's damaged, and 1 for any
// other failure.
fn main() {
  system.private_file_modes()  // so that this machine's other users can't read what it saves
  options = cli.read<Options>("census")
  supervisors = config.tokens_from_env("SUPERVISORS")
  data: Path = options.data?.path() else "data"
  with saved_state.Store = database.open_in(data, store_options),
      Seats = Seating(),
      News = Audience(),
      LastProposal = ProposalCache(),
      WorkingOut = Semaphore(1) {
    database.upkeep().run(() => run_listener(options.listen, supervisors))
  }
}
