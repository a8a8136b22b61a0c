// The terms that the claims about a command are written in. None of this runs.
part of commands

spec fn ends_hold(caller: Caller, command: Command, holder: WorkerName, name: BlockName) -> Bool {
  match (caller, command) {
    (:worker(worker, _), :by_worker(:release(blocks))) => worker == holder and blocks.has(name)
    (:worker(worker, _), :by_worker(:resign)) => worker == holder
    (:supervisor(_), :by_supervisor(:override(worker, blocks))) =>
      worker == holder and blocks.has(name)
    (:supervisor(_), :by_supervisor(:override_all(worker))) => worker == holder
    else => false
  }
}

spec fn changes_work(
  caller: Caller,
  command: Command,
  holder: WorkerName?,
  name: BlockName,
) -> Bool {
  match (caller, command) {
    (:worker(worker, _), :by_worker(:visit(visited, _))) => visited == name and holder == worker
    (:supervisor(_), :by_supervisor(:add_block(added, _, _, _))) => added == name and holder is none
    (:supervisor(_), :by_supervisor(:remove_block(removed))) => removed == name and holder is none
    else => false
  }
}
