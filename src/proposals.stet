// The open proposal. It's either the server's own, which covers the blocks of all who have left, or
// a plan that a supervisor asked for. There's one at a time, so that two can never conflict.
import server/store
import ./district { District, Transfer }
import ./names { BlockName }
import ./planner
import ./rejection { Rejection }

pub type Proposals {
  // The blocks that went to the pool because their worker left, and that nobody has dealt with.
  vacated: store.Table<BlockName, ()> = store.Table(),

  // The blocks that were removed while they were vacated. Each is vacated again once it's added.
  removed: store.Table<BlockName, ()> = store.Table(),

  // The open proposal, if there is one, under `number`. A table isn't copied by every change.
  open: store.Table<Int, List<Transfer>> = store.Table(),

  // This goes up whenever a different proposal is made, so a supervisor accepts only what they saw.
  number: Int = 0,

  // Whether the open proposal is a plan.
  is_plan: Bool = false,
}

// Which of the pool's blocks a plan shares out.
pub type Scope = vacated | all

pub Proposals is store.Tables

pub fn Proposals.new() -> Proposals { Proposals {} }

pub fn Proposals.open_number(self) -> Int? {
  if @open.has(@number) { @number } else { none }
}

pub spec fn Proposals.proposed(self, number: Int) -> List<Transfer>? { @open.row(number) }

// Whether the only change is that a plan has replaced any open proposal, under the next number.
pub spec fn has_opened_plan(was: Proposals, now: Proposals) -> Bool {
  now.is_plan
    and now.number == was.number + 1
    and now.proposed(now.number) is not none
    and now.proposed(was.number) is none
    and identical(now.vacated, was.vacated)
}

// Whether any plan has gone, and a proposal that took its place has the next number.
pub spec fn has_withdrawn_plan(was: Proposals, now: Proposals) -> Bool {
  not now.is_plan
    and if was.is_plan {
      now.proposed(was.number) is none and was.number <= now.number <= was.number + 1
    }
}

// Whether accepting the open proposal would leave a territory in pieces.
pub spec fn Proposals.would_split(self, district: District) -> Bool {
  @proposed(@number) is some(transfers) and district.would_split(transfers)
}

pub fn Proposals.transfers(self, number: Int) -> List<Transfer> {
  @open.get(number) else fail Rejection(:stale, "proposal")
}

pub fn Proposals.add_vacated(edit self, blocks: [BlockName]) {
  for name in blocks { @vacated.put(name, ()) }
}

pub spec fn Proposals.awaits_return(self, name: BlockName) -> Bool {
  @removed.row(name) is not none
}

// Call this once a block has been removed.
pub fn Proposals.note_removed(edit self, district: District, name: BlockName) {
  if @vacated.has(name) { @removed.put(name, ()) }
  @refresh(district)
}

// Call this once a block has been added.
pub fn Proposals.note_added(edit self, district: District, name: BlockName) {
  if not @removed.has(name) { return }

  @removed.remove(name)
  @vacated.put(name, ())
  @refresh(district)
}

// In order of name.
pub fn Proposals.waiting(self, district: District, scope: Scope) -> List<BlockName> {
  names = match scope {
    :vacated => @vacated.all().keys()
    :all => district.blocks.all().keys()
  }

  names.filter(name => district.known_block(name).owner is none)
}

// Replaces any open proposal, even one that says the same, and returns the plan's number.
pub fn Proposals.open_plan(edit self, take transfers: List<Transfer>) -> Int {
  @open.remove(@number)
  @number += 1
  @open.insert(@number, transfers)
  @is_plan = true
  @number
}

// The blocks of the server's own proposal become ordinary blocks of the pool. A plan's go on
// waiting.
pub fn Proposals.decline(edit self, number: Int) {
  transfers = @transfers(number)
  if @is_plan { return }
  for transfer in transfers {
    for name in transfer.blocks { @vacated.remove(name) }
  }
}

// Call this whenever a territory or the vacated blocks change, so that the open proposal is always
// one that can be accepted. It withdraws a plan.
pub fn Proposals.refresh(edit self, district: District) {
  claim has_withdrawn_plan(old self, self)

  if @is_plan {
    @open.remove(@number)
    @is_plan = false
  }

  var waiting = List<BlockName>()
  for name in @vacated.all().keys() {
    is_in_pool = district.blocks.get(name) is some(block) and block.owner is none
    if is_in_pool { waiting.push(name) } else { @vacated.remove(name) }
  }

  transfers = planner.plan(district, waiting)
  if transfers == (@open.get(@number) else []) { return }

  @open.remove(@number)
  if not transfers.is_empty() {
    @number += 1
    @open.insert(@number, transfers)
  }
}

// Call this once the border between two blocks has gone. A supervisor may be reading the open
// proposal, so it stays as it is unless it can no longer be accepted.
pub fn Proposals.refresh_if_split(
  edit self,
  district: District,
  first: BlockName,
  second: BlockName,
) {
  claim identical(self, old self) or has_withdrawn_plan(old self, self)
  claim if district.has_two_way_borders() and not (old self).would_split(district) {
    identical(self, old self)
  }

  transfers = @open.get(@number) else return
  if district.would_split_at(transfers, first, second) { @refresh(district) }
}
