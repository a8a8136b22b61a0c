// The commands that write. Each one edits a draft of the State, which is discarded if the command
// is refused, so a command doesn't have to undo its earlier edits.
import ./access { Caller }
import ./addresses { Addresses }
import ./block { TravelCost }
import ./crew { TokenHash }
import ./district { Transfer }
import ./names { BlockName, WorkerName }
import ./rejection { Rejection }
import ./state { State }

pub type Command =
  | hire(WorkerName, TokenHash)
  | replace_token(WorkerName, TokenHash)
  | add_block(name: BlockName, travel: TravelCost, unvisited: Addresses, neighbors: List<BlockName>)
  | remove_block(BlockName)
  | move(List<Transfer>)

pub fn run(edit state: State, caller: Caller, command: Command) {
  caller.check_token(state.crew)
  if caller is not :supervisor(_) { fail Rejection(:forbidden) }

  match command {
    :hire(worker, token_hash) => state.crew.hire(worker, token_hash)
    :replace_token(worker, token_hash) => state.crew.replace_token(worker, token_hash)
    :add_block(name, travel, unvisited, neighbors) =>
      state.district.add_block(name, travel, unvisited, neighbors)
    :remove_block(name) => state.district.remove_block(name)
    :move(transfers) => move(edit state, transfers)
  }

  state.revision += 1
}

fn move(edit state: State, transfers: [Transfer]) {
  for transfer in transfers {
    if transfer.to is some(worker) { state.crew.check_can_take_blocks(worker) }
  }

  state.district.move(transfers)
}
