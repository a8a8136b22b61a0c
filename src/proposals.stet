// The open proposal. It's either the server's own, which covers the blocks of all who have left, or
// a plan that a supervisor asked for. src/slot.stet saves it.
//
// Working out the server's own takes longer the more blocks are waiting, which is too slow to do
// for each of a large crew. So a departure that leaves many waiting *defers* it: the proposal gets
// its number at once, and is worked out when it's needed, just as it would have been then.
part proposal_terms

import server/store
import ./district { District, Transfer }
import ./names { BlockName }
import ./sharing
import ./rejection { Rejection }
import ./slot { Slot }

// With up to this many blocks waiting, a proposal that says the same has to keep its number.
const max_waiting_without_deferring = 1_000

pub data Proposal { number: Int, transfers: List<Transfer> } where transfers.size > 0

pub type Proposals {
  // The blocks that went to the pool because their worker left, and that nobody has dealt with.
  waiting: store.Table<BlockName, ()> = store.Table(),

  // The blocks that were removed while they were waiting. Each is waiting again once it's added.
  removed: store.Table<BlockName, ()> = store.Table(),

  pub readonly slot: Slot = Slot(),
}

// Which of the pool's blocks a plan shares out.
pub type Scope = waiting | whole_pool

pub Proposals is store.Tables {
  waiting as "vacated"
  slot as store.flat
}

pub fn Proposals.new() -> Proposals { Proposals {} }

// This is slow for a deferred proposal, which may also turn out to be none.
pub fn Proposals.current(self, district: District) -> Proposal? {
  transfers = if @slot.kind() is :deferred { @work_out(district) } else { @slot.transfers() }
  if transfers.is_empty() { none } else { Proposal { number: @slot.number, transfers } }
}

fn Proposals.work_out(self, district: District) -> List<Transfer> {
  sharing.share_out(district, @waiting.all().keys(), @slot.baseline)
}

pub fn Proposals.transfers(self, district: District, number: Int) -> List<Transfer> {
  proposal = if number == @slot.number { @current(district) } else { none }
  (proposal else fail Rejection(:stale, "proposal")).transfers
}

// The blocks that a plan may share out, in order of name.
pub fn Proposals.spare_blocks(self, district: District, scope: Scope) -> List<BlockName> {
  names = match scope {
    :waiting => @waiting.all().keys()
    :whole_pool => district.blocks.all().keys()
  }

  names.filter(name => district.known_block(name).owner is none)
}

// Replaces any open proposal, even one that says the same, and returns the plan's number.
pub fn Proposals.open_plan(edit self, take transfers: List<Transfer>) -> Int {
  @slot.open_plan(transfers)
  @slot.number
}

// The blocks of the server's own proposal become ordinary blocks of the pool. A plan's go on
// waiting.
pub fn Proposals.decline(edit self, district: District, number: Int) {
  claim if succeeds {
    has_withdrawn_plan(old self, self) and reuses_no_number(old self, self, district)
  }

  transfers = @transfers(district, number)
  if @slot.kind() is not :plan {
    for transfer in transfers {
      for name in transfer.blocks { @waiting.remove(name) }
    }
  }

  @slot.close()
  @refresh(district)
}

// Stores a deferred proposal, so that it no longer depends on the map or on the waiting blocks.
fn Proposals.settle(edit self, district: District) {
  if @slot.kind() is :deferred { @slot.settle(@work_out(district)) }
}

// Works out the server's own proposal afresh, in place of any plan.
fn Proposals.refresh(edit self, district: District) {
  // Otherwise there would be nothing to compare the new one with.
  proved require @slot.kind() is not :deferred

  claim has_withdrawn_plan(old self, self) and reuses_no_number(old self, self, district)
  claim @slot.kind() is not :deferred
  claim @slot.number <= old @slot.number + 1

  if @slot.kind() is :plan { @slot.close() }
  for name in @waiting.all().keys() {
    is_in_pool = district.blocks.get(name) is some(block) and block.owner is none
    if not is_in_pool { @waiting.remove(name) }
  }

  transfers = @work_out(district)
  if transfers == @slot.transfers() { return }
  if transfers.is_empty() { @slot.close() } else { @slot.open_own(transfers) }
}

// ## Following the district
//
// These keep the open proposal one that can be accepted, and a deferred one as it would have been.
// `was` is the district before the command, and `now` is the district after it.

pub fn Proposals.before_visit(edit self, was: District, name: BlockName) {
  @slot.remember_work(was, name)
}

pub fn Proposals.after_departure(edit self, was: District, now: District, blocks: [BlockName]) {
  claim has_withdrawn_plan(old self, self) and reuses_no_number(old self, self, was)

  leaves_many = @waiting.size() + blocks.size > max_waiting_without_deferring
  if not leaves_many { @settle(was) }
  for name in blocks { @waiting.put(name, ()) }
  if leaves_many { @slot.open_deferred() } else { @refresh(now) }
}

pub fn Proposals.after_move(edit self, was: District, now: District) {
  claim has_withdrawn_plan(old self, self) and reuses_no_number(old self, self, was)

  @settle(was)
  @refresh(now)
}

pub fn Proposals.after_removal(edit self, was: District, now: District, name: BlockName) {
  claim has_withdrawn_plan(old self, self) and reuses_no_number(old self, self, was)

  @settle(was)
  if @waiting.has(name) { @removed.put(name, ()) }
  @refresh(now)
}

// A block that's neither waiting nor owned makes no difference to the sharing.
pub fn Proposals.after_addition(edit self, was: District, now: District, name: BlockName) {
  claim if (old self).awaits_return(name) {
    has_withdrawn_plan(old self, self) and reuses_no_number(old self, self, was)
  } else {
    identical(self, old self)
  }

  if not @removed.has(name) { return }

  @settle(was)
  @removed.remove(name)
  @waiting.put(name, ())
  @refresh(now)
}

// A supervisor may be reading the open proposal, so it stays as it is unless it can no longer be
// accepted.
pub fn Proposals.after_unlink(
  edit self,
  was: District,
  now: District,
  first: BlockName,
  second: BlockName,
) {
  claim reuses_no_number(old self, self, was)
  claim has_kept_proposal(old self, self, was) or has_withdrawn_plan(old self, self)
  claim if now.has_two_way_borders() and not (old self).would_split(was, now) {
    has_kept_proposal(old self, self, was)
  }

  @settle(was)
  if @slot.kind() is :empty { return }
  if now.would_split_at(@slot.transfers(), first, second) { @refresh(now) }
}
