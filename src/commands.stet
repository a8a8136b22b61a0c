// The commands that write. Each one edits a draft of the State, which is discarded if the command
// is refused, so a command doesn't have to undo its earlier edits.
import ./access { Caller }
import ./crew { TokenHash }
import ./names { WorkerName }
import ./rejection { Rejection }
import ./state { State }

pub type Command = hire(WorkerName, TokenHash) | replace_token(WorkerName, TokenHash)

pub fn run(edit state: State, caller: Caller, command: Command) {
  caller.check_token(state.crew)
  if caller is not :supervisor(_) { fail Rejection(:forbidden) }

  match command {
    :hire(worker, token_hash) => state.crew.hire(worker, token_hash)
    :replace_token(worker, token_hash) => state.crew.replace_token(worker, token_hash)
  }
}
