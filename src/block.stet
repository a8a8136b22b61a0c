// One block of the map: the work that's left there, and whose it is.
import server/store
import ./addresses { Addresses }
import ./names { WorkerName }

// The effort of getting to a block and around it, counted in visits.
pub type TravelCost = Int where 0 <= it <= 1_000_000

// `owner` is the worker whose territory the block is in, or none for the pool. Nothing else records
// that, so a block can't be in two places, or in none.
pub type Block {
  pub readonly travel: TravelCost,
  pub readonly unvisited: Addresses,
  pub readonly owner: WorkerName? = none,
}

pub Block is store.Row

pub fn Block.new(travel: TravelCost, take unvisited: Addresses) -> Block {
  Block { travel, unvisited }
}

pub fn Block.assign(edit self, owner: WorkerName?) { @owner = owner }
