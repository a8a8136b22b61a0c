// The server's proposal for the blocks that workers have left behind. There's one at a time, which
// covers all who have left, so that two proposals can never conflict.
import server/store
import ./district { District, Transfer }
import ./names { BlockName }
import ./planner
import ./rejection { Rejection }

pub type Proposals {
  // The blocks that went to the pool because their worker left, and that nobody has dealt with.
  vacated: store.Table<BlockName, ()> = store.Table(),

  // The open proposal, if there is one, under `number`. A table isn't copied by every change.
  open: store.Table<Int, List<Transfer>> = store.Table(),

  // This goes up whenever a different proposal is made, so a supervisor accepts only what they saw.
  number: Int = 0,
}

pub Proposals is store.Tables

pub fn Proposals.new() -> Proposals { Proposals {} }

pub fn Proposals.open_number(self) -> Int? {
  if @open.has(@number) { @number } else { none }
}

pub spec fn Proposals.proposed(self, number: Int) -> List<Transfer>? { @open.row(number) }

pub fn Proposals.transfers(self, number: Int) -> List<Transfer> {
  @open.get(number) else fail Rejection(:stale, "proposal")
}

pub fn Proposals.add_vacated(edit self, blocks: [BlockName]) {
  for name in blocks { @vacated.put(name, ()) }
}

// The proposal's blocks become ordinary blocks of the pool.
pub fn Proposals.decline(edit self, number: Int) {
  for transfer in @transfers(number) {
    for name in transfer.blocks { @vacated.remove(name) }
  }
}

// Call this whenever a territory or the vacated blocks change, so that the open proposal is always
// one that can be accepted.
pub fn Proposals.refresh(edit self, district: District) {
  var waiting = List<BlockName>()
  for name in @vacated.all().keys() {
    is_in_pool = district.blocks.get(name) is some(block) and block.owner is none
    if is_in_pool { waiting.push(name) } else { @vacated.remove(name) }
  }

  transfers = planner.plan(district, waiting)
  if transfers == (@open.get(@number) else []) { return }

  @open.remove(@number)
  if not transfers.is_empty() {
    @number += 1
    @open.insert(@number, transfers)
  }
}
