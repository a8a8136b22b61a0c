// One block of the map: the work that's left there, and whose it is.
import server/store
import ./addresses { Address, Addresses }
import ./names { WorkerName }
import ./workload { Workload }

// The effort of getting to a block and around it, counted in visits.
pub type TravelCost = Int where 0 <= it <= 1_000_000

// `owner` is the worker whose territory the block is in, or none for the pool. Nothing else records
// that, so a block can't be in two places, or in none.
//
// `holder` is the worker that the block is active for, who alone may visit it. After a move that's
// still the old worker, until they hand it over.
pub type Block {
  pub readonly travel: TravelCost,
  pub readonly unvisited: Addresses,
  pub readonly owner: WorkerName? = none,
  pub readonly holder: WorkerName? = none,
} where holder is not none or owner is none

pub Block is store.Row

pub fn Block.new(travel: TravelCost, take unvisited: Addresses) -> Block {
  Block { travel, unvisited }
}

// Nobody has to travel to a block that's finished.
pub fn Block.workload(self) -> Workload {
  addresses = @unvisited.count()
  Workload { blocks: 1, addresses, travel: if addresses > 0 { @travel } else { 0 } }
}

// Returns false, and changes nothing, unless the address was unvisited.
pub fn Block.visit(edit self, address: Address) -> Bool { @unvisited.remove(address) }

// Whether the block has been moved, and its old worker has yet to let go of it.
pub fn Block.awaits_release(self) -> Bool { @holder != @owner }

// A block that nobody holds is active for its new owner at once.
pub fn Block.assign(edit self, owner: WorkerName?) {
  if @holder is none { @holder = owner }
  @owner = owner
}

pub fn Block.hand_over(edit self) { @holder = @owner }
