// All that's read of the district when blocks are shared out: the map as it is now, with the work
// that there was at the baseline.
part survey_terms

import ./baseline { Baseline }
import ./district { District }
import ./names { BlockName, WorkerName }

pub data Survey { district: read District, baseline: read Baseline }

pub fn Survey.block_work(self, name: BlockName) -> Int {
  claim result == @exact_block_work(name)

  @baseline.block_work(@district, name)
}

pub fn Survey.territory_work(self, worker: WorkerName) -> Int {
  claim result == @exact_territory_work(worker)

  @baseline.territory_work(@district, worker)
}

pub fn Survey.neighbors_among(self, name: BlockName, blocks: Set<BlockName>) -> List<BlockName> {
  claim @district.is_mapped(name) and identical(result, @exact_neighbors_among(name, blocks))

  @district.neighbors(name).into_filtered(neighbor => blocks.has(neighbor))
}

// The owner of each neighbor that has one. The blocks in `unowned` needn't be read.
pub fn Survey.workers_beside(self, name: BlockName, unowned: Set<BlockName>) -> List<WorkerName> {
  claim @district.is_mapped(name) and identical(result, @exact_workers_beside(name, unowned))

  var workers = List<WorkerName>()
  neighbors = @district.neighbors(name)
  for at, neighbor in neighbors {
    invariant identical(workers, owners_of(@district, neighbors[..at], unowned))

    if unowned.has(neighbor) { continue }
    if @district.known_block(neighbor).owner is some(worker) { workers.push(worker) }
  }

  workers
}
