// What a survey finds, and when two find the same. None of this runs.
part of survey

pub spec fn Survey.exact_block_work(self, name: BlockName) -> Int {
  @baseline.exact_block_work(@district, name)
}

pub spec fn Survey.exact_territory_work(self, worker: WorkerName) -> Int {
  @baseline.exact_territory_work(@district, worker)
}

pub spec fn Survey.exact_neighbors_among(
  self,
  name: BlockName,
  blocks: Set<BlockName>,
) -> [BlockName] {
  opaque
  @district.listed_neighbors(name).filter(neighbor => blocks.has(neighbor))
}

pub spec fn Survey.exact_workers_beside(
  self,
  name: BlockName,
  unowned: Set<BlockName>,
) -> [WorkerName] {
  opaque
  owners_of(@district, @district.listed_neighbors(name), unowned)
}

spec fn owners_of(map: District, blocks: [BlockName], unowned: Set<BlockName>) -> [WorkerName] {
  last = blocks.last() else return []
  rest = owners_of(map, blocks[..blocks.size - 1], unowned)
  if not unowned.has(last) and map.owner(last) is some(worker) { rest + [worker] } else { rest }
}

pub spec fn Survey.covers(self, blocks: Set<BlockName>) -> Bool {
  opaque
  every name in blocks { @district.is_mapped(name) }
}

// Whether `now` has the owners, borders and work that `was` has. It may also have new blocks in the
// pool, with any borders.
pub spec fn look_alike(was: Survey, now: Survey) -> Bool {
  opaque
  district.has_same_owners(was.district, now.district)
    and district.keeps_borders(was.district, now.district)
    and counts_same_work(was, now)
}

pub spec fn counts_same_work(was: Survey, now: Survey) -> Bool {
  (every worker: WorkerName {
    was.exact_territory_work(worker) == now.exact_territory_work(worker)
  })
    and every name: BlockName {
      if was.district.is_mapped(name) { was.exact_block_work(name) == now.exact_block_work(name) }
    }
}

// Whether both give the same answer to every question about the blocks of `was`.
pub spec fn answer_alike(was: Survey, now: Survey) -> Bool {
  counts_same_work(was, now) and every name: BlockName {
    every blocks: Set<BlockName> {
      if was.district.is_mapped(name) {
        identical(was.exact_workers_beside(name, blocks), now.exact_workers_beside(name, blocks))
          and if was.covers(blocks) {
            identical(
              was.exact_neighbors_among(name, blocks),
              now.exact_neighbors_among(name, blocks),
            )
          }
      }
    }
  }
}

pub proof fn alike_surveys_answer_alike(was: Survey, now: Survey) {
  require was.district.has_two_way_borders() and look_alike(was, now)
  claim answer_alike(was, now)

  prove every name: BlockName {
    every blocks: Set<BlockName> {
      if was.district.is_mapped(name) {
        identical(was.exact_workers_beside(name, blocks), now.exact_workers_beside(name, blocks))
          and if was.covers(blocks) {
            identical(
              was.exact_neighbors_among(name, blocks),
              now.exact_neighbors_among(name, blocks),
            )
          }
      }
    }
  } by {
    same_neighbors(was, now, name, blocks)
  }
}

proof fn same_neighbors(was: Survey, now: Survey, name: BlockName, blocks: Set<BlockName>) {
  require was.district.has_two_way_borders() and look_alike(was, now)
  claim if was.district.is_mapped(name) {
    identical(was.exact_workers_beside(name, blocks), now.exact_workers_beside(name, blocks))
  }

  claim if was.district.is_mapped(name) and was.covers(blocks) {
    identical(was.exact_neighbors_among(name, blocks), now.exact_neighbors_among(name, blocks))
  }

  // Each list gives the same answers without its new blocks, and then the two lists are the same.
  new_blocks_have_no_owner(was.district, was.district, was.district.listed_neighbors(name), blocks)
  new_blocks_have_no_owner(was.district, now.district, now.district.listed_neighbors(name), blocks)
  if was.covers(blocks) {
    new_blocks_are_left_out(was.district, was.district.listed_neighbors(name), blocks)
    new_blocks_are_left_out(was.district, now.district.listed_neighbors(name), blocks)
  }
}

proof fn new_blocks_have_no_owner(
  was: District,
  now: District,
  names: [BlockName],
  unowned: Set<BlockName>,
) {
  require district.has_same_owners(was, now)
  require every name: BlockName { was.is_mapped(name) or was.owner(name) is none }
  claim identical(owners_of(now, names, unowned), owners_of(was, was.mapped_of(names), unowned))

  if names.size > 0 {
    new_blocks_have_no_owner(was, now, names[..names.size - 1], unowned)
  }
}

proof fn new_blocks_are_left_out(was: District, names: [BlockName], blocks: Set<BlockName>) {
  require every name in blocks { was.is_mapped(name) }
  claim identical(
    names.filter(name => blocks.has(name)),
    was.mapped_of(names).filter(name => blocks.has(name)),
  )

  if names.size > 0 {
    new_blocks_are_left_out(was, names[..names.size - 1], blocks)
  }
}
