// Shares out some of the pool's blocks among the territories that border them.
part sharing_proof

import ./baseline { Baseline }
import ./district { District, Transfer }
import ./names { BlockName, territory_label, WorkerName }
import ./survey { Survey }

// A territory as it grows. `frontier` has the blocks that it touches, nearest first, though another
// territory may since have taken some of them.
data Growth {
  worker: WorkerName,
  workload: Int = 0,
  frontier: Deque<BlockName> = Deque(),
  taken: List<BlockName> = [],
}

// `transfers` are for the territories that have stopped growing.
data Sharing { unclaimed: Set<BlockName>, growing: Heap<Growth>, transfers: List<Transfer> = [] }

// The territory with the least work takes the next block on its border, until none can take more.
// So each stays connected, and only a block that no territory can reach is left out.
pub fn share_out(
  district: District,
  blocks: [BlockName],
  baseline: Baseline = Baseline(),
) -> List<Transfer> {
  survey = Survey { district, baseline }
  unclaimed = Set.of(blocks)
  growths = weighed(survey, bordering(survey, blocks, unclaimed))
  grow(survey, Sharing(unclaimed, growths))
}

// The territories that border `blocks`, which `unclaimed` has too. They have no workloads yet.
fn bordering(survey: Survey, blocks: [BlockName], unclaimed: Set<BlockName>) -> List<Growth> {
  claim every name in blocks { survey.district.is_mapped(name) }

  var found = Map<WorkerName, Growth>()
  for name in blocks {
    add_to_frontiers(edit found, survey.workers_beside(name, unclaimed), name)
  }

  found.values()
}

fn add_to_frontiers(edit found: Map<WorkerName, Growth>, workers: [WorkerName], name: BlockName) {
  for worker in workers {
    found.get_or_insert_by(worker, () => Growth { worker }).frontier.push_back(name)
  }
}

fn weighed(survey: Survey, take growths: List<Growth>) -> List<Growth> {
  for at in 0..growths.size {
    growths[at].workload = survey.territory_work(growths[at].worker)
  }

  growths
}

fn grow(survey: Survey, take start: Sharing) -> List<Transfer> {
  var sharing = start
  while sharing.begin_turn() is some((growth, name)) {
    neighbors = survey.neighbors_among(name, sharing.unclaimed)
    work = survey.block_work(name)
    sharing.end_turn(growth, name, work, neighbors)
  }

  sharing.finish()
}

fn Sharing.new(take unclaimed: Set<BlockName>, take growths: List<Growth>) -> Sharing {
  Sharing { unclaimed, growing: Heap.of(growths, is_lighter) }
}

fn is_lighter(a: Growth, b: Growth) -> Bool {
  a.workload < b.workload or (a.workload == b.workload and a.worker < b.worker)
}

// Takes the lightest territory that can still grow off the heap, with the block that it claims.
fn Sharing.begin_turn(edit self) -> (Growth, BlockName)? {
  claim every name in @unclaimed { (old @unclaimed).has(name) }

  while @growing.pop(is_lighter) is some(lightest) {
    var growth = lightest
    if growth.claim_next(edit @unclaimed) is some(name) { return (growth, name) }
    if not growth.taken.is_empty() {
      @transfers.push(Transfer { from: none, to: growth.worker, blocks: growth.taken.sorted() })
    }
  }

  none
}

// Returns none if the territory touches no unclaimed block.
fn Growth.claim_next(edit self, edit unclaimed: Set<BlockName>) -> BlockName? {
  claim every name in unclaimed { (old unclaimed).has(name) }

  while @frontier.pop_front() is some(name) {
    if unclaimed.swap_remove(name) { return name }
  }

  none
}

// Puts the territory back, with its new block and that block's work and neighbors.
fn Sharing.end_turn(
  edit self,
  take growth: Growth,
  take name: BlockName,
  work: Int,
  take neighbors: List<BlockName>,
) {
  claim identical(@unclaimed, old @unclaimed)

  growth.taken.push(name)
  growth.workload += work
  for neighbor in take neighbors { growth.frontier.push_back(neighbor) }
  @growing.push(growth, is_lighter)
}

fn Sharing.finish(self) -> List<Transfer> {
  @transfers.sorted_by(transfer => territory_label(transfer.to))
}
