// The open proposal. It's either the server's own, which covers the blocks of all who have left, or
// a plan that a supervisor asked for. src/slot.stet saves it.
//
// Working out the server's own takes longer the more blocks are waiting, which is too slow to do
// for each of a large crew. So a departure that leaves many waiting *defers* it: the proposal gets
// its number at once, and is worked out when it's needed, just as it would have been then.
part proposal_terms

import server/store
import ./district { District, Transfer }
import ./names { BlockName }
import ./rejection { Rejection }
import ./sharing
import ./slot { Slot }
import ./survey { Survey }

// With up to this many blocks waiting, a proposal that says the same has to keep its number.
const max_waiting_without_deferring = 1_000

pub data Proposal { number: Int, transfers: List<Transfer> } where transfers.size > 0

pub type Proposals {
  // The blocks that went to the pool because their worker left, and that nobody has dealt with.
  waiting: store.Table<BlockName, ()> = store.Table(),

  // The blocks that were removed while they were waiting. Each is waiting again once it's added.
  removed: store.Table<BlockName, ()> = store.Table(),

  pub readonly slot: Slot = Slot(),
}

// Which of the pool's blocks a plan shares out.
pub type Scope = waiting | whole_pool

pub Proposals is store.Tables {
  waiting as "vacated"
  slot as store.flat
}

pub fn Proposals.new() -> Proposals { Proposals {} }

// This is slow for a deferred proposal, which may also turn out to be none.
pub fn Proposals.current(self, district: District) -> Proposal? {
  transfers = if @slot.kind() is :deferred { @work_out(district) } else { @slot.transfers() }
  if transfers.is_empty() { none } else { Proposal { number: @slot.number, transfers } }
}

fn Proposals.work_out(self, district: District) -> List<Transfer> {
  sharing.share_out(district, @waiting.all().keys(), @slot.baseline)
}

pub fn Proposals.transfers(self, district: District, number: Int) -> List<Transfer> {
  proposal = if number == @slot.number { @current(district) } else { none }
  (proposal else fail Rejection(:stale, "proposal")).transfers
}

// The blocks that a plan may share out, in order of name.
pub fn Proposals.spare_blocks(self, district: District, scope: Scope) -> List<BlockName> {
  names = match scope {
    :waiting => @waiting.all().keys()
    :whole_pool => district.blocks.all().keys()
  }

  names.filter(name => district.known_block(name).owner is none)
}

// Replaces any open proposal, even one that says the same, and returns the plan's number.
pub fn Proposals.open_plan(edit self, take transfers: List<Transfer>) -> Int {
  @slot.open_plan(transfers)
  @slot.number
}

// The blocks of the server's own proposal become ordinary blocks of the pool. A plan's go on
// waiting.
pub fn Proposals.decline(edit self, district: District, number: Int) {
  claim if succeeds {
    has_withdrawn_plan(old self, self) and reuses_no_number(old self, self, district)
  }

  claim slot.stays_tidy(old @slot, @slot)

  transfers = @transfers(district, number)
  if @slot.kind() is not :plan {
    for transfer in transfers {
      for name in transfer.blocks { @waiting.remove(name) }
    }
  }

  @slot.close()
  @renew(district, district)
}

// ## Following the district

pub fn Proposals.before_visit(edit self, district: District, name: BlockName) {
  @slot.remember_work(district, name)
}

// A change to the map's blocks, borders or owners.
pub type Redrawing =
  | addition(BlockName)
  | removal(BlockName)
  | unlinking(BlockName, BlockName)
  | move
  | departure(vacated: [BlockName])

// Keeps the open proposal one that can be accepted. `was` is the district before the change, and
// `now` is the district after it.
pub fn Proposals.follow(edit self, was: District, now: District, change: Redrawing) {
  claim reuses_no_number(old self, self, was) and slot.stays_tidy(old @slot, @slot)
  claim match change {
    :addition(name) if not (old self).awaits_return(name) => identical(self, old self)
    :unlinking(_, _) => has_kept_proposal(old self, self, was) or has_withdrawn_plan(old self, self)
    else => has_withdrawn_plan(old self, self)
  }

  claim if change is :unlinking(_, _) and now.has_two_way_borders() {
    has_kept_proposal(old self, self, was) or (old self).would_split(was, now)
  }

  match change {
    :addition(name) => if @removed.has(name) {
      @removed.remove(name)
      @renew(was, now, [name])
    }
    :removal(name) => {
      if @waiting.has(name) { @removed.put(name, ()) }
      @renew(was, now)
    }
    // A supervisor may be reading the proposal, so it stays unless it can no longer be accepted.
    :unlinking(first, second) => {
      @settle(was)
      transfers = @slot.transfers()
      if not transfers.is_empty() and now.would_split_at(transfers, first, second) {
        @renew(was, now)
      }
    }
    :move => @renew(was, now)
    :departure(vacated) if @waiting.size() + vacated.size > max_waiting_without_deferring => {
      @add_waiting(vacated)
      @slot.open_deferred()
    }
    :departure(vacated) => @renew(was, now, vacated)
  }
}

// Works out the server's own proposal afresh, in place of any plan, once `newly_waiting` have
// joined the waiting blocks. If it says what it did in `was`, it keeps its number.
fn Proposals.renew(edit self, was: District, now: District, newly_waiting: [BlockName] = []) {
  claim has_withdrawn_plan(old self, self) and reuses_no_number(old self, self, was)
  claim @slot.kind() is not :deferred and @slot.number <= old @slot.number + 1
  claim slot.stays_tidy(old @slot, @slot)

  @settle(was)
  if @slot.kind() is :plan { @slot.close() }

  @add_waiting(newly_waiting)
  for name in @waiting.all().keys() {
    is_in_pool = now.blocks.read(name, block => block.owner is none) else false
    if not is_in_pool { @waiting.remove(name) }
  }

  transfers = @work_out(now)
  if transfers == @slot.transfers() { return }
  if transfers.is_empty() { @slot.close() } else { @slot.open_own(transfers) }
}

// Stores a deferred proposal, so that it no longer depends on the map or on the waiting blocks.
fn Proposals.settle(edit self, district: District) {
  if @slot.kind() is :deferred { @slot.settle(@work_out(district)) }
}

fn Proposals.add_waiting(edit self, blocks: [BlockName]) {
  for name in blocks { @waiting.put(name, ()) }
}
