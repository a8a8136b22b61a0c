// The work that there was at an earlier moment. It only lists the blocks and territories that have
// had a visit since, so an empty one stands for the present. No block may have moved since.
import server/store
import ./district { District }
import ./names { BlockName, WorkerName }

pub type Baseline {
  blocks: store.Table<BlockName, Int> = store.Table(),
  territories: store.Table<WorkerName, Int> = store.Table(),
}

pub Baseline is store.Tables

pub fn Baseline.new() -> Baseline { Baseline {} }

pub fn Baseline.block_work(self, district: District, name: BlockName) -> Int {
  @blocks.get(name)
    else district.blocks.read(name, block => block.workload().total())
    else panic("only blocks that are on the map are shared out")
}

pub fn Baseline.territory_work(self, district: District, worker: WorkerName) -> Int {
  @territories.get(worker) else district.workload(worker).total()
}

// Call this before a visit to the block.
pub fn Baseline.remember(edit self, district: District, name: BlockName) {
  block = district.blocks.get(name) else return
  if not @blocks.has(name) { @blocks.insert(name, block.workload().total()) }
  if block.owner is some(worker) and not @territories.has(worker) {
    @territories.insert(worker, district.workload(worker).total())
  }
}

pub fn Baseline.clear(edit self) {
  @blocks.clear()
  @territories.clear()
}

// ## Terms for claims

pub spec fn Baseline.exact_block_work(self, district: District, name: BlockName) -> Int {
  @blocks.row(name) else district.work_in(name)
}

pub spec fn Baseline.exact_territory_work(self, district: District, worker: WorkerName) -> Int {
  @territories.row(worker) else district.recorded_work(worker)
}

pub spec fn Baseline.is_empty(self) -> Bool { @blocks.size() == 0 and @territories.size() == 0 }
