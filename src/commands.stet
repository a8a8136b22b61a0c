// The commands that write. Each one edits a draft of the State, which is discarded if the command
// is refused, so a command doesn't have to undo its earlier edits.
import ./access { Caller }
import ./addresses { Address, Addresses }
import ./block { TravelCost }
import ./crew { TokenHash }
import ./district { Transfer }
import ./names { BlockName, WorkerName }
import ./rejection { Rejection }
import ./state { State }

pub type Command = by_supervisor(SupervisorCommand) | by_worker(WorkerCommand)

pub type SupervisorCommand =
  | hire(WorkerName, TokenHash)
  | replace_token(WorkerName, TokenHash)
  | add_block(name: BlockName, travel: TravelCost, unvisited: Addresses, neighbors: List<BlockName>)
  | remove_block(BlockName)
  | move(List<Transfer>)
  | override(old_worker: WorkerName, blocks: List<BlockName>)
  | override_all(old_worker: WorkerName)

pub type WorkerCommand = release(List<BlockName>) | visit(BlockName, Address)

pub fn run(edit state: State, caller: Caller, command: Command) {
  caller.check_token(state.crew)
  match (caller, command) {
    (:supervisor(_), :by_supervisor(action)) => run_for_supervisor(edit state, action)
    (:worker(worker, _), :by_worker(action)) => run_for_worker(edit state, worker, action)
    else => fail Rejection(:forbidden)
  }

  state.revision += 1
}

fn run_for_supervisor(edit state: State, command: SupervisorCommand) {
  match command {
    :hire(worker, token_hash) => state.crew.hire(worker, token_hash)
    :replace_token(worker, token_hash) => state.crew.replace_token(worker, token_hash)
    :add_block(name, travel, unvisited, neighbors) =>
      state.district.add_block(name, travel, unvisited, neighbors)
    :remove_block(name) => state.district.remove_block(name)
    :move(transfers) => move(edit state, transfers)
    :override(worker, blocks) => hand_over(edit state, worker, blocks)
    :override_all(worker) => hand_over(edit state, worker, state.district.awaiting_release(worker))
  }
}

fn run_for_worker(edit state: State, worker: WorkerName, command: WorkerCommand) {
  match command {
    :release(blocks) => hand_over(edit state, worker, blocks)
    :visit(name, address) => state.district.visit(worker, name, address)
  }
}

fn move(edit state: State, transfers: [Transfer]) {
  for transfer in transfers {
    if transfer.to is some(worker) { state.crew.check_exists(worker) }
  }

  state.district.move(transfers)
}

fn hand_over(edit state: State, worker: WorkerName, blocks: [BlockName]) {
  state.crew.check_exists(worker)
  for name in blocks { state.district.hand_over(worker, name) }
}
