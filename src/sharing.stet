// Shares out waiting blocks among the territories that border them.
import ./baseline { Baseline }
import ./district { District, Transfer }
import ./names { BlockName, WorkerName }

// A territory as it grows. `frontier` has the waiting blocks that it touches, nearest first, though
// another territory may since have taken some of them.
data Growth {
  worker: WorkerName,
  workload: Int,
  frontier: Deque<BlockName> = Deque(),
  taken: List<BlockName> = [],
}

// The territory with the least work takes the next block on its border, until none can take more.
// So each stays connected, and only a block that no territory can reach is left out.
pub fn share_out(
  district: District,
  waiting: [BlockName],
  baseline: Baseline = Baseline(),
) -> List<Transfer> {
  var unclaimed = Set.of(waiting), transfers = List<Transfer>()
  var growing = Heap.of(bordering_territories(district, baseline, unclaimed), is_lighter)
  while growing.pop(is_lighter) is some(lightest) {
    var growth = lightest
    if growth.take_next(district, baseline, edit unclaimed) {
      growing.push(growth, is_lighter)
    } else if not growth.taken.is_empty() {
      transfers.push(Transfer { from: none, to: growth.worker, blocks: growth.taken.sorted() })
    }
  }

  transfers.sorted_by(transfer => names.territory_label(transfer.to))
}

fn is_lighter(a: Growth, b: Growth) -> Bool {
  a.workload < b.workload or (a.workload == b.workload and a.worker < b.worker)
}

fn bordering_territories(
  district: District,
  baseline: Baseline,
  waiting: Set<BlockName>,
) -> List<Growth> {
  var found = Map<WorkerName, Growth>()
  for name in waiting {
    for neighbor in district.neighbors(name) {
      if waiting.has(neighbor) { continue }  // It has no owner, so it needn't be read.
      worker = district.known_block(neighbor).owner else continue
      edit growth = found.get_or_insert_by(worker, () => {
        Growth { worker, workload: baseline.territory_work(district, worker) }
      })

      growth.frontier.push_back(name)
    }
  }

  found.values()
}

// Returns false if the territory touches no unclaimed block.
fn Growth.take_next(
  edit self,
  district: District,
  baseline: Baseline,
  edit unclaimed: Set<BlockName>,
) -> Bool {
  while @frontier.pop_front() is some(name) {
    if not unclaimed.swap_remove(name) { continue }

    @workload += baseline.block_work(district, name)
    for neighbor in district.neighbors(name) {
      if unclaimed.has(neighbor) { @frontier.push_back(neighbor) }
    }

    @taken.push(name)
    return true
  }

  false
}
