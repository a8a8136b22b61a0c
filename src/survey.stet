// All that's read of the district when blocks are shared out: the map as it is now, with the work
// that there was at the baseline.
import ./baseline { Baseline }
import ./district { District }
import ./names { BlockName, WorkerName }

pub data Survey { district: read District, baseline: read Baseline }

pub fn Survey.block_work(self, name: BlockName) -> Int { @baseline.block_work(@district, name) }

pub fn Survey.territory_work(self, worker: WorkerName) -> Int {
  @baseline.territory_work(@district, worker)
}

pub fn Survey.neighbors_among(self, name: BlockName, blocks: Set<BlockName>) -> List<BlockName> {
  @district.neighbors(name).into_filtered(neighbor => blocks.has(neighbor))
}

// The owner of each neighbor that has one. The blocks in `unowned` needn't be read.
pub fn Survey.workers_beside(self, name: BlockName, unowned: Set<BlockName>) -> List<WorkerName> {
  var workers = List<WorkerName>()
  for neighbor in @district.neighbors(name) {
    if unowned.has(neighbor) { continue }
    if @district.known_block(neighbor).owner is some(worker) { workers.push(worker) }
  }

  workers
}
