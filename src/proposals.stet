// The open proposal. It's either the server's own, which covers the blocks of all who have left, or
// a plan that a supervisor asked for. There's one at a time, so that two can never conflict.
//
// Working out the server's own takes longer the more blocks are waiting, which is too slow to do
// for each of a large crew. So a departure that leaves many waiting *defers* it: the proposal gets
// its number at once, and is worked out when it's needed, just as it would have been then.
part proposal_terms

import server/store
import ./baseline { Baseline }
import ./district { District, Transfer }
import ./names { BlockName }
import ./sharing
import ./rejection { Rejection }

// With up to this many blocks waiting, a proposal that says the same has to keep its number.
const max_waiting_without_deferring = 1_000

pub data Proposal { number: Int, transfers: List<Transfer> } where transfers.size > 0

pub type Proposals {
  // The blocks that went to the pool because their worker left, and that nobody has dealt with.
  waiting: store.Table<BlockName, ()> = store.Table(),

  // The blocks that were removed while they were waiting. Each is waiting again once it's added.
  removed: store.Table<BlockName, ()> = store.Table(),

  // The open proposal, if there is one, under `number`. A table isn't copied by every change.
  open: store.Table<Int, List<Transfer>> = store.Table(),

  // This goes up whenever a different proposal is made, so a supervisor accepts only what they saw.
  pub readonly number: Int = 0,

  // Whether the open proposal is a plan.
  is_plan: Bool = false,

  // Whether `number` is that of a deferred proposal, which isn't in `open`.
  is_deferred: Bool = false,

  // The work as it was when the proposal was deferred. Otherwise it's empty.
  baseline: Baseline = Baseline(),
}

// Which of the pool's blocks a plan shares out.
pub type Scope = waiting | whole_pool

pub Proposals is store.Tables { waiting as "vacated" }

pub fn Proposals.new() -> Proposals { Proposals {} }

// Whether it's known, without working anything out, that no proposal is open.
pub fn Proposals.is_closed(self) -> Bool { not @is_deferred and not @open.has(@number) }

// This is slow for a deferred proposal, which may also turn out to be none.
pub fn Proposals.current(self, district: District) -> Proposal? {
  transfers = if @is_deferred { @work_out(district) } else { try @open.get(@number) }
  if transfers.is_empty() { none } else { Proposal { number: @number, transfers } }
}

fn Proposals.work_out(self, district: District) -> List<Transfer> {
  sharing.share_out(district, @waiting.all().keys(), @baseline)
}

pub fn Proposals.transfers(self, district: District, number: Int) -> List<Transfer> {
  proposal = if number == @number { @current(district) } else { none }
  (proposal else fail Rejection(:stale, "proposal")).transfers
}

// The blocks that a plan may share out, in order of name.
pub fn Proposals.spare_blocks(self, district: District, scope: Scope) -> List<BlockName> {
  names = match scope {
    :waiting => @waiting.all().keys()
    :whole_pool => district.blocks.all().keys()
  }

  names.filter(name => district.known_block(name).owner is none)
}

// Replaces any open proposal, even one that says the same, and returns the plan's number.
pub fn Proposals.open_plan(edit self, take transfers: List<Transfer>) -> Int {
  @withdraw()
  @number += 1
  @open.insert(@number, transfers)
  @is_plan = true
  @number
}

// The blocks of the server's own proposal become ordinary blocks of the pool. A plan's go on
// waiting.
pub fn Proposals.decline(edit self, district: District, number: Int) {
  claim if succeeds {
    has_withdrawn_plan(old self, self) and reuses_no_number(old self, self, district)
  }

  transfers = @transfers(district, number)
  if not @is_plan {
    for transfer in transfers {
      for name in transfer.blocks { @waiting.remove(name) }
    }
  }

  @withdraw()
  @refresh(district)
}

fn Proposals.withdraw(edit self) {
  @open.remove(@number)
  @is_plan = false
  @is_deferred = false
  @baseline.clear()
}

// Stores a deferred proposal, so that it no longer depends on the map or on the waiting blocks.
fn Proposals.settle(edit self, district: District) {
  if not @is_deferred { return }

  transfers = @work_out(district)
  if transfers.is_empty() { @open.remove(@number) } else { @open.put(@number, transfers) }
  @is_deferred = false
  @baseline.clear()
}

// Works out the server's own proposal afresh, in place of any plan.
fn Proposals.refresh(edit self, district: District) {
  // Otherwise there would be nothing to compare the new one with.
  proved require not @is_deferred

  claim has_withdrawn_plan(old self, self) and reuses_no_number(old self, self, district)
  claim not @is_deferred
  claim if @number != old @number {
    @number == old @number + 1 and @open.row(old @number) is none
  }

  if @is_plan { @withdraw() }
  for name in @waiting.all().keys() {
    is_in_pool = district.blocks.get(name) is some(block) and block.owner is none
    if not is_in_pool { @waiting.remove(name) }
  }

  transfers = @work_out(district)
  if transfers == (@open.get(@number) else []) { return }

  @withdraw()
  if not transfers.is_empty() {
    @number += 1
    @open.insert(@number, transfers)
  }
}

// ## Following the district
//
// These keep the open proposal one that can be accepted, and a deferred one as it would have been.
// `was` is the district before the command, and `now` is the district after it.

pub fn Proposals.before_visit(edit self, was: District, name: BlockName) {
  if @is_deferred { @baseline.remember(was, name) }
}

pub fn Proposals.after_departure(edit self, was: District, now: District, blocks: [BlockName]) {
  claim has_withdrawn_plan(old self, self) and reuses_no_number(old self, self, was)

  leaves_many = @waiting.size() + blocks.size > max_waiting_without_deferring
  if leaves_many { @withdraw() } else { @settle(was) }
  for name in blocks { @waiting.put(name, ()) }
  if not leaves_many { return @refresh(now) }

  @number += 1
  @is_deferred = true
}

pub fn Proposals.after_move(edit self, was: District, now: District) {
  claim has_withdrawn_plan(old self, self) and reuses_no_number(old self, self, was)

  @settle(was)
  @refresh(now)
}

pub fn Proposals.after_removal(edit self, was: District, now: District, name: BlockName) {
  claim has_withdrawn_plan(old self, self) and reuses_no_number(old self, self, was)

  @settle(was)
  if @waiting.has(name) { @removed.put(name, ()) }
  @refresh(now)
}

// A block that's neither waiting nor owned makes no difference to the sharing.
pub fn Proposals.after_addition(edit self, was: District, now: District, name: BlockName) {
  claim if (old self).awaits_return(name) {
    has_withdrawn_plan(old self, self) and reuses_no_number(old self, self, was)
  } else {
    identical(self, old self)
  }

  if not @removed.has(name) { return }

  @settle(was)
  @removed.remove(name)
  @waiting.put(name, ())
  @refresh(now)
}

// A supervisor may be reading the open proposal, so it stays as it is unless it can no longer be
// accepted.
pub fn Proposals.after_unlink(
  edit self,
  was: District,
  now: District,
  first: BlockName,
  second: BlockName,
) {
  claim reuses_no_number(old self, self, was)
  claim has_kept_proposal(old self, self, was) or has_withdrawn_plan(old self, self)
  claim if now.has_two_way_borders() and not (old self).would_split(was, now) {
    has_kept_proposal(old self, self, was)
  }

  @settle(was)
  transfers = @open.get(@number) else return
  if now.would_split_at(transfers, first, second) { @refresh(now) }
}
