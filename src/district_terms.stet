// The terms that the claims about a district are written in. None of this runs.
part of district

// None if the block is in the pool, or isn't on the map.
pub spec fn District.owner(self, name: BlockName) -> WorkerName? { @blocks.row(name)?.owner }

pub spec fn District.holder(self, name: BlockName) -> WorkerName? { @blocks.row(name)?.holder }

// None if the block isn't on the map.
pub spec fn District.unvisited(self, name: BlockName) -> Addresses? { @blocks.row(name)?.unvisited }

pub spec fn District.travel(self, name: BlockName) -> Int? { @blocks.row(name)?.travel }

pub spec fn District.is_due(self, name: BlockName, address: Address) -> Bool {
  @unvisited(name) is some(left) and left.has(address)
}

pub spec fn District.has_border(self, name: BlockName, other: BlockName) -> Bool {
  @borders.row(name) is some(neighbors) and neighbors.has(other)
}

spec fn District.is_inner_border(
  self,
  worker: WorkerName,
  name: BlockName,
  other: BlockName,
) -> Bool {
  @owner(name) == worker and @owner(other) == worker and @has_border(name, other)
}

// Whether a line around `side` divides a worker's territory without crossing a border inside it.
spec fn District.is_clean_cut(self, worker: WorkerName, side: Set<BlockName>) -> Bool {
  (any name: BlockName { @owner(name) == worker and side.has(name) })
    and (any name: BlockName { @owner(name) == worker and not side.has(name) })
    and (every name: BlockName {
      every other: BlockName {
        if @is_inner_border(worker, name, other) { side.has(name) == side.has(other) }
      }
    })
}

pub spec fn District.is_in_one_piece(self, worker: WorkerName) -> Bool {
  every side: Set<BlockName> { not @is_clean_cut(worker, side) }
}

pub spec fn District.has_no_split_territory(self) -> Bool {
  every worker: WorkerName { @is_in_one_piece(worker) }
}

spec fn District.is_shape_of(self, worker: WorkerName, shape: Shape) -> Bool {
  every name: BlockName {
    shape.has(name) == (@owner(name) == worker)
      and (if shape.has(name) { shape.get(name) == @borders.row(name) })
  }
}

proof fn shape_shows_pieces(district: District, worker: WorkerName, shape: Shape) {
  require district.is_shape_of(worker, shape)
  require every side: Set<BlockName> { not connectivity.is_clean_cut(shape, side) }
  claim district.is_in_one_piece(worker)
}

// Whether a territory has the same blocks in both districts, with the same borders between them.
spec fn has_same_shape(was: District, now: District, worker: WorkerName) -> Bool {
  (every name: BlockName { (was.owner(name) == worker) == (now.owner(name) == worker) })
    and (every name: BlockName {
      every other: BlockName {
        was.is_inner_border(worker, name, other) == now.is_inner_border(worker, name, other)
      }
    })
}

proof fn same_shape_stays_whole(was: District, now: District) {
  claim every worker: WorkerName {
    if has_same_shape(was, now, worker) and was.is_in_one_piece(worker) {
      now.is_in_one_piece(worker)
    }
  }
}

// Whether the block has kept its owner, or else both its old and its new one are in `affected`.
spec fn is_accounted_for(
  was: District,
  now: District,
  name: BlockName,
  affected: Set<WorkerName>,
) -> Bool {
  was.owner(name) == now.owner(name)
    or ((if was.owner(name) is some(worker) { affected.has(worker) })
      and (if now.owner(name) is some(worker) { affected.has(worker) }))
}

pub spec fn has_same_owners(was: District, now: District) -> Bool {
  every name: BlockName { was.owner(name) == now.owner(name) }
}

pub spec fn has_same_territories(was: District, now: District) -> Bool {
  identical(was.borders, now.borders) and has_same_owners(was, now)
}

pub proof fn same_territories_stay_whole(was: District, now: District) {
  about has_same_territories(was, now)
  claim if has_same_territories(was, now) and was.has_no_split_territory() {
    now.has_no_split_territory()
  }
}

spec fn has_same_borders_apart_from(was: District, now: District, changed: BlockName) -> Bool {
  every name: BlockName {
    every other: BlockName {
      name == changed
        or other == changed
        or was.has_border(name, other) == now.has_border(name, other)
    }
  }
}

proof fn pool_block_splits_nothing(was: District, now: District, changed: BlockName) {
  require has_same_borders_apart_from(was, now, changed) and was.owner(changed) is none
  require every name: BlockName { was.owner(name) == now.owner(name) }
  claim if was.has_no_split_territory() { now.has_no_split_territory() }

  same_shape_stays_whole(was, now)
}

// Whether the block is in both districts or in neither, with the same addresses and travel cost.
pub spec fn has_same_work_in(was: District, now: District, name: BlockName) -> Bool {
  was.unvisited(name) == now.unvisited(name) and was.travel(name) == now.travel(name)
}

pub spec fn has_same_work(was: District, now: District) -> Bool {
  every name: BlockName { has_same_work_in(was, now, name) }
}

// Whether the only change in the work is that this address, which was unvisited, has gone.
pub spec fn has_visited(was: District, now: District, name: BlockName, address: Address) -> Bool {
  was.is_due(name, address)
    and (every other: Address {
      now.is_due(name, other) == (was.is_due(name, other) and other != address)
    })
    and now.travel(name) == was.travel(name)
    and (every other: BlockName { other == name or has_same_work_in(was, now, other) })
}

spec fn has_moved(was: District, now: District, transfer: Transfer, name: BlockName) -> Bool {
  was.owner(name) == transfer.from and now.owner(name) == transfer.to
}

// Whether just the transfers' blocks have moved, each from and to where its transfer says.
pub spec fn has_made_transfers(was: District, now: District, transfers: [Transfer]) -> Bool {
  (every transfer in transfers {
    every name in transfer.blocks { has_moved(was, now, transfer, name) }
  })
    and (every name: BlockName {
      was.owner(name) == now.owner(name) or is_listed(transfers, name)
    })
}

spec fn is_listed(transfers: [Transfer], name: BlockName) -> Bool {
  any transfer in transfers { transfer.blocks.has(name) }
}

// Whether the transfers name each block just once, and it's on the map where they say that it is.
pub spec fn District.fits(self, transfers: [Transfer]) -> Bool {
  every done, transfer in transfers {
    every at, name in transfer.blocks {
      not is_listed(transfers[..done], name)
        and not transfer.blocks[..at].has(name)
        and @blocks.row(name) is not none
        and @owner(name) == transfer.from
    }
  }
}

// Whether `now` is what the transfers make of `was`, and a territory that they changed is in
// pieces.
pub spec fn shows_split(was: District, now: District, transfers: [Transfer]) -> Bool {
  has_made_transfers(was, now, transfers)
    and identical(was.borders, now.borders)
    and any worker: WorkerName {
      is_involved(transfers, worker) and not now.is_in_one_piece(worker)
    }
}

spec fn is_involved(transfers: [Transfer], worker: WorkerName) -> Bool {
  any transfer in transfers { transfer.from == worker or transfer.to == worker }
}

// Whether all of a worker's territory has gone to the pool, and no other block has moved.
pub spec fn has_vacated(was: District, now: District, worker: WorkerName) -> Bool {
  every name: BlockName {
    if was.owner(name) == worker {
      now.owner(name) is none
    } else {
      now.owner(name) == was.owner(name)
    }
  }
}

// Whether each block is active for its owner, unless a worker who held it before still does.
pub spec fn activates_only_owners(was: District, now: District) -> Bool {
  every name: BlockName {
    now.holder(name) == now.owner(name)
      or (was.holder(name) is not none and now.holder(name) == was.holder(name))
  }
}

// Whether each block that was held has kept its holder, and each other is active for its owner.
pub spec fn has_same_holds(was: District, now: District) -> Bool {
  every name: BlockName { now.holder(name) == (was.holder(name) else now.owner(name)) }
}

// Whether just these blocks have changed hands, each from `worker` to its owner.
pub spec fn has_handed_over(
  was: District,
  now: District,
  worker: WorkerName,
  blocks: [BlockName],
) -> Bool {
  every name: BlockName {
    if blocks.has(name) {
      was.holder(name) == worker and now.holder(name) == was.owner(name)
    } else {
      now.holder(name) == was.holder(name)
    }
  }
}

// Whether all that `worker` held is now active for its owner, and no other block has changed hands.
pub spec fn has_let_go(was: District, now: District, worker: WorkerName) -> Bool {
  every name: BlockName {
    now.holder(name) == if was.holder(name) == worker { was.owner(name) } else { was.holder(name) }
  }
}

// ## Workloads

// What one block adds to each part of a territory's workload. These don't use `Block.workload`.
spec fn blocks_in(block: Block, owner: WorkerName?) -> Int {
  if block.owner == owner { 1 } else { 0 }
}

spec fn addresses_in(block: Block, owner: WorkerName?) -> Int {
  if block.owner == owner { block.unvisited.size() } else { 0 }
}

spec fn travel_in(block: Block, owner: WorkerName?) -> Int {
  if addresses_in(block, owner) > 0 { block.travel } else { 0 }
}

pub spec fn District.is_work_of(self, owner: WorkerName?, load: Workload) -> Bool {
  load.blocks == @blocks.sum(block => blocks_in(block, owner))
    and load.addresses == @blocks.sum(block => addresses_in(block, owner))
    and load.travel == @blocks.sum(block => travel_in(block, owner))
}

// Whether the workload of the pool, and of every worker, is the sum of its blocks' work.
pub spec fn District.has_exact_workloads(self) -> Bool {
  opaque
  every owner: WorkerName? { @is_work_of(owner, @workload(owner)) }
}

pub spec fn keeps_workloads(was: District, now: District) -> Bool {
  if was.has_exact_workloads() { now.has_exact_workloads() }
}

// The effort that's left in one block.
pub spec fn District.work_in(self, name: BlockName) -> Int {
  addresses = @unvisited(name)?.size() else 0
  if addresses > 0 { addresses + (@travel(name) else 0) } else { 0 }
}

spec fn District.work_for(self, worker: WorkerName, name: BlockName) -> Int {
  if @owner(name) == worker { @work_in(name) } else { 0 }
}

// The effort that's left in a territory, by its running total.
pub spec fn District.recorded_work(self, worker: WorkerName) -> Int {
  load = @workloads.row(worker) else return 0
  load.addresses + load.travel
}

// Whether every worker has as much work as they had, except perhaps `changed`.
pub spec fn keeps_totals(was: District, now: District, changed: WorkerName?) -> Bool {
  every worker: WorkerName {
    changed == worker or now.recorded_work(worker) == was.recorded_work(worker)
  }
}

// ## Borders

pub spec fn District.is_mapped(self, name: BlockName) -> Bool { @borders.row(name) is not none }

pub spec fn District.mapped_of(self, names: [BlockName]) -> [BlockName] {
  names.filter(name => @is_mapped(name))
}

pub spec fn District.listed_neighbors(self, name: BlockName) -> [BlockName] {
  @borders.row(name) else []
}

// Whether the blocks of `was` still list each other as they did, and in the same order.
pub spec fn keeps_borders(was: District, now: District) -> Bool {
  every name: BlockName {
    if was.is_mapped(name) {
      identical(
        was.mapped_of(now.listed_neighbors(name)),
        was.mapped_of(was.listed_neighbors(name)),
      )
    }
  }
}

// Whether each border is listed on both of its sides, and just the map's blocks have such a list.
pub spec fn District.has_two_way_borders(self) -> Bool {
  (every name: BlockName { (@borders.row(name) is none) == (@blocks.row(name) is none) })
    and (every name: BlockName {
      every other: BlockName { @has_border(name, other) == @has_border(other, name) }
    })
}

// Whether the only change in the borders is that this block has just these neighbors.
pub spec fn has_set_borders(
  was: District,
  now: District,
  changed: BlockName,
  neighbors: [BlockName],
) -> Bool {
  (every other: BlockName {
    now.has_border(changed, other) == neighbors.has(other)
      and now.has_border(other, changed) == neighbors.has(other)
  }) and has_same_borders_apart_from(was, now, changed)
}

// Whether these are two blocks that border each other, on a map whose borders all run both ways.
pub spec fn District.are_neighbors(self, first: BlockName, second: BlockName) -> Bool {
  @has_two_way_borders() and first != second and @has_border(first, second)
}

// Whether the only change in the borders is that this one has gone, from both of its sides.
pub spec fn has_removed_border(
  was: District,
  now: District,
  first: BlockName,
  second: BlockName,
) -> Bool {
  was.has_border(first, second) and every name: BlockName {
    every other: BlockName {
      if (name == first and other == second) or (name == second and other == first) {
        not now.has_border(name, other)
      } else {
        now.has_border(name, other) == was.has_border(name, other)
      }
    }
  }
}

// Whether `now` is `was` without this border, and the territory that it was in is in pieces.
pub spec fn shows_split_at(
  was: District,
  now: District,
  first: BlockName,
  second: BlockName,
) -> Bool {
  has_removed_border(was, now, first, second)
    and has_same_owners(was, now)
    and was.owner(first) is some(worker)
    and not now.is_in_one_piece(worker)
}

// ## Looking ahead to a move

spec fn District.would_own(
  self,
  transfers: [Transfer],
  worker: WorkerName,
  name: BlockName,
) -> Bool {
  (@owner(name) == worker and not is_listed(transfers, name)) or is_given(transfers, worker, name)
}

spec fn is_given(transfers: [Transfer], worker: WorkerName, name: BlockName) -> Bool {
  any transfer in transfers { transfer.to == worker and transfer.blocks.has(name) }
}

// As `is_clean_cut`, of the territory that the worker would have after the transfers.
spec fn District.would_be_clean_cut(
  self,
  transfers: [Transfer],
  worker: WorkerName,
  side: Set<BlockName>,
) -> Bool {
  (any name: BlockName { @would_own(transfers, worker, name) and side.has(name) })
    and (any name: BlockName { @would_own(transfers, worker, name) and not side.has(name) })
    and (every name: BlockName {
      every other: BlockName {
        if @would_own(transfers, worker, name)
            and @would_own(transfers, worker, other)
            and @has_border(name, other) {
          side.has(name) == side.has(other)
        }
      }
    })
}

spec fn District.would_be_whole(self, transfers: [Transfer], worker: WorkerName) -> Bool {
  every side: Set<BlockName> { not @would_be_clean_cut(transfers, worker, side) }
}

// Whether the transfers would leave some territory in pieces.
pub spec fn District.would_split(self, transfers: [Transfer]) -> Bool {
  any worker: WorkerName { not @would_be_whole(transfers, worker) }
}

// ## What a worker is refused

// These read nothing of a block that the worker doesn't hold, not even whether it's on the map.
pub spec fn District.held_row(self, worker: WorkerName, name: BlockName) -> Block? {
  if @holder(name) == worker { @blocks.row(name) } else { none }
}

pub spec fn District.visit_refusal(
  self,
  worker: WorkerName,
  name: BlockName,
  address: Address,
) -> Rejection? {
  block = @held_row(worker, name) else return Rejection { reason: :not_held, subject: name }
  if block.unvisited.has(address) { none } else { Rejection { reason: :not_due, subject: name } }
}

// The first thing that's wrong with releasing `blocks[at..]`, once those before it have gone.
pub spec fn District.release_refusal(
  self,
  worker: WorkerName,
  blocks: [BlockName],
  at: Int,
) -> Rejection? {
  decreases blocks.size - at

  name = blocks.get(at) else return none
  if @held_row(worker, name) is none or blocks[..at].has(name) {
    Rejection { reason: :not_held, subject: name }
  } else if @held_row(worker, name)?.owner == worker {
    Rejection { reason: :not_moved, subject: name }
  } else {
    @release_refusal(worker, blocks, at + 1)
  }
}

pub spec fn has_no_repeats(names: [BlockName]) -> Bool {
  every at, name in names { not names[..at].has(name) }
}
