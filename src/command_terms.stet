// The terms that the claims about a command are written in. None of this runs.
part of commands

spec fn ends_hold(caller: Caller, command: Command, holder: WorkerName, name: BlockName) -> Bool {
  match (caller, command) {
    (:worker(worker, _), :by_worker(:release(blocks))) => worker == holder and blocks.has(name)
    (:worker(worker, _), :by_worker(:resign)) => worker == holder
    (:supervisor(_), :by_supervisor(:override(worker, blocks))) =>
      worker == holder and blocks.has(name)
    (:supervisor(_), :by_supervisor(:override_all(worker))) => worker == holder
    else => false
  }
}

spec fn changes_work(
  caller: Caller,
  command: Command,
  holder: WorkerName?,
  name: BlockName,
) -> Bool {
  match (caller, command) {
    (:worker(worker, _), :by_worker(:visit(visited, _))) => visited == name and holder == worker
    (:supervisor(_), :by_supervisor(:add_block(added, _, _, _))) => added == name and holder is none
    (:supervisor(_), :by_supervisor(:remove_block(removed))) => removed == name and holder is none
    else => false
  }
}

spec fn has_recorded_work(was: District, now: District, command: Command) -> Bool {
  match command {
    :by_worker(:visit(name, address)) => district.has_visited(was, now, name, address)
    :by_supervisor(:add_block(name, travel, unvisited, _)) => was.unvisited(name) is none
      and now.unvisited(name) == unvisited
      and now.travel(name) == travel
    :by_supervisor(:remove_block(name)) => now.unvisited(name) is none
    else => true
  }
}

// Whether each block is named once, is where the move says, and goes to the pool or to someone who
// is working. It's proved that the borders of every saved district run both ways.
spec fn is_sensible(state: State, transfers: [Transfer]) -> Bool {
  state.district.has_two_way_borders()
    and state.district.fits(transfers)
    and every transfer in transfers {
      if transfer.to is some(worker) { state.crew.workers.row(worker)?.status == :working }
    }
}

spec fn can_leave(state: State, worker: WorkerName) -> Bool {
  state.district.has_two_way_borders() and state.crew.workers.row(worker) is not none
}

spec fn has_made_moves(was: State, now: District, caller: Caller, command: Command) -> Bool {
  match (caller, command) {
    (_, :by_supervisor(action)) => has_moved_as_asked(was, now, action)
    (:worker(worker, _), :by_worker(:resign)) => district.has_vacated(was.district, now, worker)
    else => district.has_same_owners(was.district, now)
  }
}

spec fn has_moved_as_asked(was: State, now: District, command: SupervisorCommand) -> Bool {
  match command {
    :move(transfers) => district.has_made_transfers(was.district, now, transfers)
    :accept(number) => number == was.proposals.slot.number
      and not was.proposals.proposed(was.district).is_empty()
      and district.has_made_transfers(was.district, now, was.proposals.proposed(was.district))
    :dismiss(worker) => district.has_vacated(was.district, now, worker)
    else => district.has_same_owners(was.district, now)
  }
}

spec fn has_drawn_borders(was: District, now: District, command: Command) -> Bool {
  match command {
    :by_supervisor(:add_block(name, _, _, neighbors)) =>
      district.has_set_borders(was, now, name, neighbors)
    :by_supervisor(:remove_block(name)) => district.has_set_borders(was, now, name, [])
    :by_supervisor(:unlink(first, second)) => district.has_removed_border(was, now, first, second)
    else => true
  }
}

spec fn has_updated_proposal(before: State, now: Proposals, command: Command) -> Bool {
  was = before.proposals
  match command {
    :by_supervisor(:balance(_, _)) => proposals.has_opened_plan(was, now)
    :by_supervisor(:accept(_) | :decline(_) | :move(_) | :dismiss(_) | :remove_block(_))
      | :by_worker(:resign) => proposals.has_withdrawn_plan(was, now)
    :by_supervisor(:add_block(name, _, _, _)) if was.awaits_return(name) =>
      proposals.has_withdrawn_plan(was, now)
    :by_supervisor(:unlink(_, _)) => proposals.has_kept_proposal(was, now, before.district)
      or proposals.has_withdrawn_plan(was, now)
    :by_worker(:visit(_, _)) => proposals.differs_only_in_baseline(was, now)
    else => identical(was, now)
  }
}

// Whether it's a visit, a handover, a hire, a new token or a BLOCK that brings no waiting block
// back.
spec fn is_routine(before: State, command: Command) -> Bool {
  match command {
    :by_worker(:visit(_, _) | :release(_)) => true
    :by_supervisor(:override(_, _) | :override_all(_) | :hire(_, _) | :replace_token(_, _)) => true
    :by_supervisor(:add_block(name, _, _, _)) => not before.proposals.awaits_return(name)
    else => false
  }
}

spec fn has_same_basis(was: State, now: State) -> Bool {
  proposals.has_same_basis(was.proposals, was.district, now.proposals, now.district)
}

spec fn has_same_proposal(was: State, now: State) -> Bool {
  proposals.has_same_proposal(was.proposals, was.district, now.proposals, now.district)
}

spec fn reuses_no_number(was: State, now: State) -> Bool {
  proposals.reuses_no_number(was.proposals, now.proposals, was.district)
}

spec fn keeps_slot_tidy(was: State, now: State) -> Bool {
  slot.stays_tidy(was.proposals.slot, now.proposals.slot)
}

spec fn is_authorized(crew: Crew, caller: Caller, command: Command) -> Bool {
  match (caller, command) {
    (:supervisor(_), :by_supervisor(_)) => true
    (:worker(worker, token_hash), :by_worker(_)) =>
      crew.workers.row(worker)?.token_hash == token_hash
    else => false
  }
}

// The one worker whose token, status or place on the crew a command may change.
spec fn subject(caller: Caller, command: Command) -> WorkerName? {
  match (caller, command) {
    (:worker(worker, _), :by_worker(:release(_) | :resign)) => worker
    (_, :by_supervisor(action)) => named_worker(action)
    else => none
  }
}

spec fn named_worker(command: SupervisorCommand) -> WorkerName? {
  match command {
    :hire(worker, _) | :replace_token(worker, _) | :dismiss(worker) => worker
    :override(worker, _) | :override_all(worker) => worker
    else => none
  }
}

spec fn changes_only(was: Crew, now: Crew, changed: WorkerName?) -> Bool {
  every worker: WorkerName {
    changed == worker or now.workers.row(worker) == was.workers.row(worker)
  }
}

// Whether the worker is as they were, or else is now leaving with the same token, or has gone.
spec fn stays_or_leaves(was: Crew, now: Crew, worker: WorkerName) -> Bool {
  later = now.workers.row(worker) else return true
  earlier = was.workers.row(worker) else return false
  later == earlier or (later.token_hash == earlier.token_hash and later.status is :leaving)
}

// Why a worker's command is refused, or none if it isn't. This reads only their own row of the
// crew, and the blocks that they hold.
spec fn refusal(
  state: State,
  worker: WorkerName,
  token_hash: TokenHash,
  command: Command,
) -> Rejection? {
  if state.crew.workers.row(worker)?.token_hash != token_hash {
    return Rejection { reason: :token, subject: "" }
  }

  match command {
    :by_worker(action) => action_refusal(state.district, worker, action)
    :by_supervisor(_) => Rejection { reason: :forbidden, subject: "" }
  }
}

spec fn action_refusal(was: District, worker: WorkerName, command: WorkerCommand) -> Rejection? {
  match command {
    :visit(name, address) => was.visit_refusal(worker, name, address)
    :release(blocks) => was.release_refusal(worker, blocks, 0)
    :resign => none
  }
}
