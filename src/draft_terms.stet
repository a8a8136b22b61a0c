// The terms that the claims about a draft are written in. None of this runs.
part of draft

spec fn Draft.blocks_of(self, worker: Int) -> [Int] {
  if 0 <= worker < @territories.size { @territories[worker].blocks } else { [] }
}

// This adds up the blocks, and doesn't trust the running total.
spec fn Draft.work_of(self, worker: Int) -> Int { @map.exact_work(@blocks_of(worker)) }

spec fn Draft.has_all_within(self, least: Int, most: Int) -> Bool {
  every worker in 0..@territories.size { least <= @work_of(worker) <= most }
}

// Whether any range that held everyone's workload still does.
spec fn widens_no_gap(was: Draft, now: Draft) -> Bool {
  identical(was.map, now.map)
    and was.territories.size == now.territories.size
    and every least: Int {
      every most: Int {
        if was.has_all_within(least, most) { now.has_all_within(least, most) }
      }
    }
}

spec fn empties_nobody(was: Draft, now: Draft) -> Bool {
  every worker: Int {
    was.blocks_of(worker).size == 0 or now.blocks_of(worker).size > 0
  }
}

spec fn has_relieved(was: Draft, now: Draft, giver: Int, percent: Int) -> Bool {
  now.work_of(giver) < was.work_of(giver) and every worker: Int {
    if now.work_of(worker) != was.work_of(worker) {
      100 * now.work_of(worker) <= (100 - percent) * was.work_of(giver)
    }
  }
}
