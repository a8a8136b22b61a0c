// The commands that write. Each one edits a draft of the State, which is discarded if the command
// is refused, so a command doesn't have to undo its earlier edits.
part command_terms

import ./access { Caller }
import ./addresses { Address, Addresses }
import ./balance { Plan }
import ./block { TravelCost }
import ./crew { Crew, TokenHash }
import ./district { District, Transfer }
import ./draft { Percent }
import ./names { BlockName, WorkerName }
import ./proposals { Proposals, Redrawing, Scope }
import ./rejection { Rejection }
import ./slot
import ./state { State }

pub type Command = by_supervisor(SupervisorCommand) | by_worker(WorkerCommand)

pub type SupervisorCommand =
  | hire(WorkerName, TokenHash)
  | replace_token(WorkerName, TokenHash)
  | dismiss(WorkerName)
  | add_block(name: BlockName, travel: TravelCost, unvisited: Addresses, neighbors: List<BlockName>)
  | remove_block(BlockName)
  | unlink(BlockName, BlockName)
  | move(List<Transfer>)
  | balance(Percent, Scope)
  | accept(proposal: Int)
  | decline(proposal: Int)
  | override(old_worker: WorkerName, blocks: List<BlockName>)
  | override_all(old_worker: WorkerName)

pub type WorkerCommand = release(List<BlockName>) | visit(BlockName, Address) | resign

// What the client is told of a command that was accepted.
pub type Outcome = done | planned(number: Int, blocks: Int, largest: Int)

pub fn Outcome.reply(self) -> Text {
  match self {
    :done => "OK"
    :planned(number, blocks, largest) => "OK {number} {blocks} {largest}"
  }
}

pub fn run(edit state: State, caller: Caller, command: Command) -> Outcome {
  // No accepted command splits a territory.
  claim if succeeds and (old state).district.has_no_split_territory() {
    state.district.has_no_split_territory()
  }

  // Each workload stays exactly the sum of its blocks' work.
  claim if succeeds {
    district.keeps_workloads((old state).district, state.district)
  }

  // A move that makes sense is refused only if making it leaves a territory in pieces.
  claim if fails and caller is :supervisor(_) and command is :by_supervisor(:move(transfers)) {
    if is_sensible(old state, transfers) {
      district.shows_split((old state).district, state.district, transfers)
    }
  }

  // An UNLINK of a border is refused only if removing it leaves its territory in pieces.
  claim if fails
      and caller is :supervisor(_)
      and command is :by_supervisor(:unlink(first, second)) {
    if (old state).district.are_neighbors(first, second) {
      district.shows_split_at((old state).district, state.district, first, second)
    }
  }

  // Whether a worker's command is refused, and why, depends only on their token and on the blocks
  // that they hold. So no refusal tells them of any other block.
  claim if caller is :worker(worker, token_hash) and (old state).district.has_two_way_borders() {
    if fails rejection {
      refusal(old state, worker, token_hash, command) == rejection
    } else {
      refusal(old state, worker, token_hash, command) is none
    }
  }

  // Nothing on the map stands in the way of a dismissal.
  claim if caller is :supervisor(_) and command is :by_supervisor(:dismiss(worker)) {
    if can_leave(old state, worker) { succeeds }
  }

  // A worker holds a block until they release it or a supervisor overrides their hold.
  claim if succeeds {
    every name: BlockName {
      if (old state).district.holder(name) is some(holder)
          and state.district.holder(name) != holder {
        ends_hold(caller, command, holder, name)
      }
    }
  }

  // A block only becomes active for its owner, and does so at once if nobody held it.
  claim if succeeds {
    district.activates_only_owners((old state).district, state.district)
  }

  // A release or an override that's accepted does hand the block to its owner.
  claim if succeeds {
    every name: BlockName {
      if (old state).district.holder(name) is some(holder)
          and ends_hold(caller, command, holder, name) {
        state.district.holder(name) == state.district.owner(name)
      }
    }
  }

  // A block leaves the map, or its addresses or travel cost change, only when that was asked.
  claim if succeeds {
    every name: BlockName {
      if not district.has_same_work_in((old state).district, state.district, name) {
        changes_work(caller, command, (old state).district.holder(name), name)
      }
    }
  }

  // A visit takes away just its address, and a new block has just the work that it was given.
  claim if succeeds {
    has_recorded_work((old state).district, state.district, command)
  }

  // A command moves all the blocks that it asks to, and no others.
  claim if succeeds { has_made_moves(old state, state.district, caller, command) }

  // Only BLOCK, REMOVE and UNLINK change any border.
  claim if succeeds
      and command is not :by_supervisor(:add_block(_, _, _, _) | :remove_block(_) | :unlink(_, _)) {
    identical(state.district.borders, (old state).district.borders)
  }

  // Those change just that block's borders, or just that border, and on both sides.
  claim if succeeds and (old state).district.has_two_way_borders() {
    state.district.has_two_way_borders()
      and has_drawn_borders((old state).district, state.district, command)
  }

  // BALANCE opens a plan under a new number. Answering it, a move, a departure, a removal or a
  // waiting block's return withdraws it, and an UNLINK may. Any other command changes nothing
  // that's saved of it, apart from a deferred one's baseline.
  claim if succeeds { has_updated_proposal(old state, state.proposals, command) }

  // A visit, a handover, a hire, a new token or an ordinary BLOCK leaves the open proposal as it
  // is, even one that's deferred.
  claim if succeeds
      and is_routine(old state, command)
      and (old state).district.has_two_way_borders() {
    has_same_proposal(old state, state)
  } by {
    proposals.same_basis_same_proposal(
      (old state).proposals,
      (old state).district,
      state.proposals,
      state.district,
    )
  }

  // An UNLINK leaves the open proposal too, unless accepting that would now split a territory.
  claim if succeeds
      and command is :by_supervisor(:unlink(_, _))
      and (old state).district.has_two_way_borders() {
    proposals.has_kept_proposal((old state).proposals, state.proposals, (old state).district)
      or (old state).proposals.would_split((old state).district, state.district)
  }

  // A number never stands for two different proposals.
  claim if succeeds { reuses_no_number(old state, state) }

  // The open proposal is saved as just one kind.
  claim if succeeds { keeps_slot_tidy(old state, state) }

  // Only a supervisor gives a supervisor's command, and a worker's needs their current token.
  claim if succeeds { is_authorized((old state).crew, caller, command) }

  // A command leaves every worker alone, apart from the one that it's by or about.
  claim if succeeds {
    changes_only((old state).crew, state.crew, subject(caller, command))
  }

  // A worker can't change their own token either, or take back a dismissal.
  claim if succeeds and caller is :worker(worker, _) {
    stays_or_leaves((old state).crew, state.crew, worker)
  }

  caller.check_token(state.crew)
  outcome: Outcome = match (caller, command) {
    (:supervisor(_), :by_supervisor(action)) => run_for_supervisor(edit state, action)
    (:worker(worker, _), :by_worker(action)) => {
      run_for_worker(edit state, worker, action)
      :done
    }
    else => fail Rejection(:forbidden)
  }

  state.revision += 1
  outcome
}

fn run_for_supervisor(edit state: State, command: SupervisorCommand) -> Outcome {
  claim if succeeds {
    reuses_no_number(old state, state) and keeps_slot_tidy(old state, state)
  }

  claim if succeeds and (old state).district.has_no_split_territory() {
    state.district.has_no_split_territory()
  }

  claim if succeeds {
    district.keeps_workloads((old state).district, state.district)
  }

  claim if succeeds {
    changes_only((old state).crew, state.crew, named_worker(command))
  }

  claim if succeeds and command is not :override(_, _) | :override_all(_) {
    district.has_same_holds((old state).district, state.district)
  }

  claim if succeeds and command is not :add_block(_, _, _, _) | :remove_block(_) {
    district.has_same_work((old state).district, state.district)
  }

  claim if succeeds and command is :add_block(name, _, _, _) | :remove_block(name) {
    (old state).district.holder(name) is none and every other: BlockName {
      other == name or district.has_same_work_in((old state).district, state.district, other)
    }
  }

  claim if succeeds {
    district.activates_only_owners((old state).district, state.district)
  }

  claim if succeeds { has_moved_as_asked(old state, state.district, command) }
  claim if succeeds {
    has_updated_proposal(old state, state.proposals, :by_supervisor(command))
  }

  claim if succeeds and is_routine(old state, :by_supervisor(command)) {
    has_same_basis(old state, state)
  }

  match command {
    :hire(worker, token_hash) => state.crew.hire(worker, token_hash)
    :replace_token(worker, token_hash) => state.crew.replace_token(worker, token_hash)
    :add_block(name, travel, unvisited, neighbors) =>
      redraw(edit state, :addition(name), map => map.add_block(name, travel, unvisited, neighbors))
    :remove_block(name) => redraw(edit state, :removal(name), map => map.remove_block(name))
    :unlink(first, second) =>
      redraw(edit state, :unlinking(first, second), map => map.unlink(first, second))
    :move(transfers) => move(edit state, transfers)
    :balance(percent, scope) => return propose_plan(edit state, percent, scope)
    :accept(number) => move(edit state, state.proposals.transfers(state.district, number))
    :decline(number) => state.proposals.decline(state.district, number)
    :override(worker, blocks) => {
      // A supervisor is told of a wrong name.
      for name in blocks { _ = state.district.block(name) }
      hand_over(edit state, worker, blocks)
    }
    :override_all(worker) => hand_over_all(edit state, worker)
    :dismiss(worker) => {
      leave(edit state, worker)
      remove_if_gone(edit state, worker)
    }
  }

  :done
}

fn run_for_worker(edit state: State, worker: WorkerName, command: WorkerCommand) {
  claim if succeeds {
    reuses_no_number(old state, state) and keeps_slot_tidy(old state, state)
  }

  claim if succeeds and (old state).district.has_no_split_territory() {
    state.district.has_no_split_territory()
  }

  claim if succeeds {
    district.keeps_workloads((old state).district, state.district)
  }

  claim if succeeds {
    district.activates_only_owners((old state).district, state.district)
  }

  claim if succeeds { stays_or_leaves((old state).crew, state.crew, worker) }
  claim if succeeds { changes_only((old state).crew, state.crew, worker) }
  claim if succeeds {
    action_refusal((old state).district, worker, command) is none
  }

  claim if fails rejection and can_leave(old state, worker) {
    action_refusal((old state).district, worker, command) == rejection
  }

  claim if succeeds {
    if command is :resign {
      district.has_vacated((old state).district, state.district, worker)
    } else {
      district.has_same_owners((old state).district, state.district)
    }
  }

  claim if succeeds {
    has_updated_proposal(old state, state.proposals, :by_worker(command))
  }

  claim if succeeds and command is not :resign { has_same_basis(old state, state) }

  claim if succeeds and command is :visit(name, address) {
    (old state).district.holder(name) == worker
      and district.has_visited((old state).district, state.district, name, address)
  }

  claim if command is :visit(_, _) { identical(state.crew, (old state).crew) }
  claim if succeeds and command is not :visit(_, _) {
    district.has_same_work((old state).district, state.district)
  }

  match command {
    :release(blocks) => hand_over(edit state, worker, blocks)
    :visit(name, address) => {
      state.proposals.before_visit(state.district, name)
      state.district.visit(worker, name, address)
    }
    :resign => {
      leave(edit state, worker)
      hand_over_all(edit state, worker)
    }
  }
}

// Every change to the map's blocks, borders or owners goes through here.
//
// A deferred proposal has to be worked out from the map as it was. Doing that first would slow down
// the commands that are then refused, so this keeps a copy, which shares the stored tables' rows.
inline fn redraw(edit state: State, change: Redrawing, make: fn(edit District) fails Rejection) {
  was = copy state.district
  make(edit state.district)
  state.proposals.follow(was, state.district, change)
}

fn move(edit state: State, transfers: [Transfer]) {
  claim if succeeds {
    reuses_no_number(old state, state) and keeps_slot_tidy(old state, state)
  }

  claim if succeeds {
    proposals.has_withdrawn_plan((old state).proposals, state.proposals)
  }

  claim if succeeds {
    district.has_made_transfers((old state).district, state.district, transfers)
  }

  claim district.has_same_work((old state).district, state.district)
  claim identical(state.crew, (old state).crew)
  claim district.keeps_workloads((old state).district, state.district)
  claim district.has_same_holds((old state).district, state.district)
  claim if succeeds and (old state).district.has_no_split_territory() {
    state.district.has_no_split_territory()
  }

  claim if fails and is_sensible(old state, transfers) {
    district.shows_split((old state).district, state.district, transfers)
  }

  for transfer in transfers {
    if transfer.to is some(worker) { state.crew.check_is_working(worker) }
  }

  redraw(edit state, :move, map => map.move(transfers))
}

fn propose_plan(edit state: State, percent: Percent, scope: Scope) -> Outcome {
  claim identical(state, State { ..old state, proposals: state.proposals })
  claim if succeeds {
    proposals.has_opened_plan((old state).proposals, state.proposals)
      and keeps_slot_tidy(old state, state)
  }

  spare = state.proposals.spare_blocks(state.district, scope)
  Plan { transfers, largest } = balance.plan(state.district, state.crew.working(), spare, percent)
  if transfers.is_empty() { fail Rejection(:nothing) }

  blocks = transfers.sum(transfer => transfer.blocks.size)
  :planned(state.proposals.open_plan(transfers), blocks, largest)
}

fn hand_over(edit state: State, worker: WorkerName, blocks: [BlockName]) {
  claim identical(state.proposals, (old state).proposals)
  claim district.keeps_totals((old state).district, state.district, none)
  claim stays_or_leaves((old state).crew, state.crew, worker)
  claim changes_only((old state).crew, state.crew, worker)
  claim district.has_same_territories((old state).district, state.district)
  claim district.has_same_work((old state).district, state.district)
  claim district.keeps_workloads((old state).district, state.district)
  claim if succeeds {
    district.has_handed_over((old state).district, state.district, worker, blocks)
  }

  claim if succeeds {
    (old state).district.release_refusal(worker, blocks, 0) is none
  }

  claim if fails rejection and (old state).crew.workers.row(worker) is not none {
    (old state).district.release_refusal(worker, blocks, 0) == rejection
  }

  for at, name in blocks {
    invariant district.has_handed_over((old state).district, state.district, worker, blocks[..at])
    invariant every each in blocks[..at] { state.district.owner(each) != worker }
    invariant (old state).district.release_refusal(worker, blocks, 0)
      == (old state).district.release_refusal(worker, blocks, at)

    state.district.hand_over(worker, name)
  }

  remove_if_gone(edit state, worker)
}

fn hand_over_all(edit state: State, worker: WorkerName) {
  claim identical(state.proposals, (old state).proposals)
  claim district.keeps_totals((old state).district, state.district, none)
  claim district.has_same_work((old state).district, state.district)
  claim district.has_same_territories((old state).district, state.district)
  claim stays_or_leaves((old state).crew, state.crew, worker)
  claim changes_only((old state).crew, state.crew, worker)
  claim district.keeps_workloads((old state).district, state.district)
  claim if succeeds {
    district.has_let_go((old state).district, state.district, worker)
  }

  claim if succeeds and (old state).district.has_no_split_territory() {
    state.district.has_no_split_territory()
  }

  claim if (old state).crew.workers.row(worker) is not none { succeeds }

  hand_over(edit state, worker, state.district.awaiting_release(worker))
}

// Moves a worker's territory to the pool. That doesn't end their hold on its blocks.
fn leave(edit state: State, worker: WorkerName) {
  claim if succeeds {
    reuses_no_number(old state, state) and keeps_slot_tidy(old state, state)
  }

  claim if succeeds {
    proposals.has_withdrawn_plan((old state).proposals, state.proposals)
  }

  claim district.has_same_work((old state).district, state.district)
  claim stays_or_leaves((old state).crew, state.crew, worker)
  claim if succeeds {
    district.has_vacated((old state).district, state.district, worker)
  }

  claim changes_only((old state).crew, state.crew, worker)
  claim district.keeps_workloads((old state).district, state.district)
  claim district.has_same_holds((old state).district, state.district)
  claim if succeeds and (old state).district.has_no_split_territory() {
    state.district.has_no_split_territory()
  }

  claim if can_leave(old state, worker) { succeeds }

  state.crew.begin_leaving(worker)
  blocks = state.district.territory(worker)
  transfers = [Transfer { from: worker, to: none, blocks }]
  redraw(edit state, :departure(blocks), map => map.move(transfers))
}

// A worker who is leaving stays on the crew until they hold no blocks.
fn remove_if_gone(edit state: State, worker: WorkerName) {
  if state.crew.status(worker) is :leaving and not state.district.holds_any(worker) {
    state.crew.remove(worker)
  }
}
