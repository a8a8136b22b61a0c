// The map: its blocks, their borders and the workloads. Only this module can edit those tables.
part district_terms

import server/store
import ./addresses { Address, Addresses }
import ./block { Block, TravelCost }
import ./connectivity { Shape }
import ./limits { max_key_size, mirror_history, max_blocks, max_neighbors }
import ./names { BlockName, territory_label, WorkerName }
import ./rejection { Rejection }
import ./workload { Workload }

// Blocks that go from one territory to another. None stands for the pool.
pub data Transfer { from: WorkerName?, to: WorkerName?, blocks: List<BlockName> }

pub data BlockIndexes { owner: store.Index<WorkerName>, holder: store.Index<WorkerName> }

pub BlockIndexes is store.Indexes<BlockName, Block> {
  fn add_keys(edit self, _name: BlockName, block: Block) {
    if block.owner is some(owner) { @owner.add(owner) }
    if block.holder is some(holder) { @holder.add(holder) }
  }
}

pub type District {
  pub readonly blocks: store.Table<BlockName, Block, store.InMemory, BlockIndexes> =
    store.Table(max_key_bytes: max_key_size, max_history: mirror_history),
  // Each block's neighbors, in order. A border is listed on both of its sides.
  pub readonly borders: store.Table<BlockName, List<BlockName>> =
    store.Table(max_key_bytes: max_key_size, max_history: mirror_history),
  // A running total for the pool and for each territory that has blocks, by its label.
  pub readonly workloads: store.Table<Text, Workload> =
    store.Table(max_key_bytes: max_key_size, max_history: mirror_history),
}

pub District is store.Tables

pub fn District.new() -> District { District {} }

pub fn District.block(self, name: BlockName) -> Block {
  @blocks.get(name) else fail Rejection(:no_block, name)
}

// For a name that came from the district itself, and not from a client.
pub fn District.known_block(self, name: BlockName) -> Block {
  @blocks.get(name) else panic("the district only names blocks that it has")
}

pub fn District.neighbors(self, name: BlockName) -> List<BlockName> {
  @borders.get(name) else panic("every block has a list of neighbors")
}

pub fn District.territory(self, worker: WorkerName) -> List<BlockName> {
  claim every name: BlockName { result.has(name) == (@owner(name) == worker) }
  claim has_no_repeats(result)

  @blocks.all_with_key(it => it.owner, worker).keys()
}

fn District.shape(self, worker: WorkerName) -> Shape {
  claim @is_shape_of(worker, result)

  @shape_of(@territory(worker))
}

fn District.shape_of(self, blocks: [BlockName]) -> Shape {
  claim every name: BlockName {
    result.has(name) == blocks.has(name)
      and (if result.has(name) { result.get(name) == @borders.row(name) })
  }

  var shape = Shape()
  for name in blocks { shape[name] = @neighbors(name) }
  shape
}

fn District.check_connected(self, worker: WorkerName) {
  claim if succeeds { @is_in_one_piece(worker) }
  claim if fails and @has_two_way_borders() { not @is_in_one_piece(worker) }

  shape = @shape(worker)
  if not connectivity.is_connected(shape) { fail Rejection(:split, worker) }
  proof shape_shows_pieces(self, worker, shape)
}

pub fn District.workload(self, owner: WorkerName?) -> Workload {
  @workloads.get(territory_label(owner)) else Workload {}
}

// Adds, replaces or removes a block. Every edit of one goes through here, to keep the totals right.
fn District.set_block(edit self, name: BlockName, take new_block: Block?) {
  claim @blocks.differs_only_at(old @blocks, name) and @blocks.row(name) == old new_block
  claim identical(@borders, old @borders)
  claim keeps_workloads(old self, self)
  claim every worker: WorkerName {
    @recorded_work(worker) - @work_for(worker, name)
      == (old self).recorded_work(worker) - (old self).work_for(worker, name)
  }

  if @blocks.get(name) is some(block) {
    @set_workload(block.owner, @workload(block.owner).minus(block.workload()))
  }

  block = new_block else return @blocks.remove(name)
  @set_workload(block.owner, @workload(block.owner).plus(block.workload()))
  @blocks.put(name, block)
}

fn District.set_workload(edit self, owner: WorkerName?, workload: Workload) {
  label = territory_label(owner)
  if workload == Workload {} { @workloads.remove(label) } else { @workloads.put(label, workload) }
}

// ## Drawing the map

// The neighbors have to be on the map already, and each gets the new block as a neighbor too.
pub fn District.add_block(
  edit self,
  name: BlockName,
  travel: TravelCost,
  unvisited: Addresses,
  neighbors: [BlockName],
) {
  claim if succeeds { (old @blocks).row(name) is none and @holder(name) is none }
  claim if succeeds { @travel(name) == travel and @unvisited(name) == unvisited }
  claim every other: BlockName {
    other == name or @blocks.row(other) == (old @blocks).row(other)
  }

  claim if succeeds and (old self).has_no_split_territory() { @has_no_split_territory() }
  claim keeps_workloads(old self, self)
  claim if succeeds and (old self).has_two_way_borders() {
    @has_two_way_borders() and has_set_borders(old self, self, name, neighbors)
  }

  claim if succeeds {
    keeps_borders(old self, self) and keeps_totals(old self, self, none)
  }

  claim if succeeds { not (old self).is_mapped(name) }

  if @blocks.has(name) { fail Rejection(:exists, name) }
  if @blocks.size() >= max_blocks { fail Rejection(:full, "blocks") }
  if neighbors.size > max_neighbors { fail Rejection(:crowded, name) }

  for at, neighbor in neighbors {
    invariant every each: BlockName {
      (@borders.row(each) is none) == ((old @borders).row(each) is none)
    }

    invariant every each in neighbors[..at] { @borders.row(each) is not none }
    invariant every each: BlockName {
      every other: BlockName {
        @has_border(each, other)
          == ((old self).has_border(each, other) or (other == name and neighbors[..at].has(each)))
      }
    }

    invariant if not (old self).is_mapped(name) { keeps_borders(old self, self) }

    var theirs = @borders.get(neighbor) else fail Rejection(:no_block, neighbor)
    if theirs.has(name) { fail Rejection(:twice, neighbor) }
    if theirs.size >= max_neighbors { fail Rejection(:crowded, neighbor) }
    theirs.insert(theirs.partition_point(other => other < name), name)
    @borders.put(neighbor, theirs)
  }

  @borders.insert(name, neighbors.sorted())
  @set_block(name, Block(travel, unvisited))
  proof pool_block_splits_nothing(old self, self, name)
}

// A block that nobody holds is in the pool, so removing it never splits a territory.
pub fn District.remove_block(edit self, name: BlockName) {
  claim if succeeds {
    (old self).holder(name) is none and @blocks.row(name) is none
  }

  claim every other: BlockName {
    other == name or @blocks.row(other) == (old @blocks).row(other)
  }

  claim if succeeds and (old self).has_no_split_territory() { @has_no_split_territory() }
  claim keeps_workloads(old self, self)
  claim if succeeds and (old self).has_two_way_borders() {
    @has_two_way_borders() and has_set_borders(old self, self, name, [])
  }

  if @block(name).holder is not none { fail Rejection(:in_use, name) }

  neighbors = @neighbors(name)
  for at, neighbor in neighbors {
    invariant every each: BlockName {
      (@borders.row(each) is none) == ((old @borders).row(each) is none)
    }

    invariant every each: BlockName {
      every other: BlockName {
        @has_border(each, other)
          == ((old self).has_border(each, other)
            and not (other == name and neighbors[..at].has(each)))
      }
    }

    @drop_neighbor(neighbor, name)
  }

  @borders.remove(name)
  @set_block(name, none)
  proof pool_block_splits_nothing(old self, self, name)
}

// Removes the border between two blocks. If this fails, discard the district, since the border may
// have gone.
pub fn District.unlink(edit self, first: BlockName, second: BlockName) {
  claim identical(self, District { ..old self, borders: @borders })
  claim keeps_workloads(old self, self)
  claim if succeeds { has_removed_border(old self, self, first, second) }
  claim if succeeds and (old self).has_two_way_borders() { @has_two_way_borders() }
  claim if succeeds and (old self).has_no_split_territory() { @has_no_split_territory() }
  claim if fails and (old self).are_neighbors(first, second) {
    shows_split_at(old self, self, first, second)
  }

  (first_owner, second_owner) = (@block(first).owner, @block(second).owner)
  if first == second { fail Rejection(:twice, first) }
  if not @neighbors(first).has(second) { fail Rejection(:no_border) }

  @drop_neighbor(first, second)
  @drop_neighbor(second, first)
  if first_owner is some(worker) and second_owner == worker { @check_connected(worker) }

  // Only a territory that has both blocks can have changed shape, and it has just been checked.
  proof same_shape_stays_whole(old self, self)
  prove every worker: WorkerName {
    (first_owner == worker and second_owner == worker) or has_same_shape(old self, self, worker)
  }
}

// Removes one side of a border.
fn District.drop_neighbor(edit self, name: BlockName, neighbor: BlockName) {
  @borders.put(name, @neighbors(name).filter(other => other != neighbor))
}

// ## Moving blocks

// Territories are checked only after the last transfer, so two workers can swap blocks that neither
// could give up first. If this fails, discard the district, since some blocks may have moved.
pub fn District.move(edit self, transfers: [Transfer]) {
  claim if fails and (old self).has_two_way_borders() and (old self).fits(transfers) {
    shows_split(old self, self, transfers)
  }

  claim if succeeds { has_made_transfers(old self, self, transfers) }
  claim has_same_work(old self, self) and has_same_holds(old self, self)
  claim identical(@borders, old @borders)
  claim keeps_workloads(old self, self)
  claim if succeeds and (old self).has_no_split_territory() { @has_no_split_territory() }

  affected = @reassign(transfers)
  for worker in affected { @check_connected(worker) }

  proof same_shape_stays_whole(old self, self)
  prove every worker: WorkerName {
    affected.has(worker) or has_same_shape(old self, self, worker)
  }
}

// Returns the workers whose territories have changed.
fn District.reassign(edit self, transfers: [Transfer]) -> Set<WorkerName> {
  claim if (old self).fits(transfers) { succeeds }
  claim if succeeds {
    every worker in result { is_involved(transfers, worker) }
  }

  claim if succeeds { has_made_transfers(old self, self, transfers) }
  claim has_same_work(old self, self) and has_same_holds(old self, self)
  claim identical(@borders, old @borders)
  claim keeps_workloads(old self, self)
  claim if succeeds {
    every name: BlockName { is_accounted_for(old self, self, name, result) }
  }

  var moved = Set<BlockName>(), affected = Set<WorkerName>()
  for done, transfer in transfers {
    if transfer.from is some(worker) { affected.add(worker) }
    if transfer.to is some(worker) { affected.add(worker) }

    for at, name in transfer.blocks {
      invariant has_same_holds(old self, self)
      invariant every each: BlockName {
        moved.has(each) == (is_listed(transfers[..done], each) or transfer.blocks[..at].has(each))
      }

      invariant every each: BlockName { moved.has(each) or @owner(each) == (old self).owner(each) }
      invariant every earlier in transfers[..done] {
        every each in earlier.blocks { has_moved(old self, self, earlier, each) }
      }

      invariant every each in transfer.blocks[..at] { has_moved(old self, self, transfer, each) }

      if not moved.add(name) { fail Rejection(:twice, name) }
      var block = @block(name)
      if block.owner != transfer.from { fail Rejection(:stale, name) }
      block.assign(transfer.to)
      @set_block(name, block)
    }
  }

  affected
}

// ## Looking ahead to a move

// Whether the transfers would leave both blocks in one territory, and that territory in pieces.
// Trying the move on a copy would also tell, but that rewrites every block that it lists.
pub fn District.would_split_at(
  self,
  transfers: [Transfer],
  first: BlockName,
  second: BlockName,
) -> Bool {
  claim if result and @has_two_way_borders() { @would_split(transfers) }

  worker = @owner_after(transfers, first) else return false
  @owner_after(transfers, second) == worker and not @is_connected_after(transfers, worker)
}

fn District.is_connected_after(self, transfers: [Transfer], worker: WorkerName) -> Bool {
  claim if @has_two_way_borders() { result == @would_be_whole(transfers, worker) }

  connectivity.is_connected(@shape_of(@territory_after(transfers, worker)))
}

fn District.owner_after(self, transfers: [Transfer], name: BlockName) -> WorkerName? {
  for transfer in transfers {
    if transfer.blocks.has(name) { return transfer.to }
  }

  @known_block(name).owner
}

fn District.territory_after(self, transfers: [Transfer], worker: WorkerName) -> List<BlockName> {
  claim every name: BlockName { result.has(name) == @would_own(transfers, worker, name) }

  var moved = Set<BlockName>(), gained = List<BlockName>()
  for done, transfer in transfers {
    invariant every name: BlockName { moved.has(name) == is_listed(transfers[..done], name) }
    invariant every name: BlockName {
      gained.has(name) == is_given(transfers[..done], worker, name)
    }

    moved.extend(transfer.blocks)
    if transfer.to == worker { gained.extend(transfer.blocks) }
  }

  @territory(worker).filter(name => not moved.has(name)) + gained
}

// ## Handing blocks over

// A block that isn't on the map gets the same refusal as someone else's, so that a worker can't
// find out which blocks there are.
fn District.held_block(self, worker: WorkerName, name: BlockName) -> Block {
  if @blocks.get(name) is some(block) and block.holder == worker { return block }
  fail Rejection(:not_held, name)
}

// Ends a worker's hold on a block that was moved away from them.
pub fn District.hand_over(edit self, worker: WorkerName, name: BlockName) {
  claim succeeds == ((old self).holder(name) == worker and (old self).owner(name) != worker)
  claim if fails rejection {
    rejection
      == Rejection(if (old self).holder(name) == worker { :not_moved } else { :not_held }, name)
  }

  claim if succeeds { @holder(name) == @owner(name) }
  claim every other: BlockName { other == name or @holder(other) == (old self).holder(other) }
  claim has_same_territories(old self, self) and has_same_work(old self, self)
  claim keeps_totals(old self, self, none)
  claim keeps_workloads(old self, self)

  var block = @held_block(worker, name)
  if not block.awaits_release() { fail Rejection(:not_moved, name) }
  block.hand_over()
  @set_block(name, block)
}

pub fn District.holds_any(self, worker: WorkerName) -> Bool {
  @blocks.count_by(it => it.holder, worker) > 0
}

// The blocks that a worker holds outside their own territory.
pub fn District.awaiting_release(self, worker: WorkerName) -> List<BlockName> {
  claim every name: BlockName {
    result.has(name) == (@holder(name) == worker and @owner(name) != worker)
  }

  claim has_no_repeats(result)

  var names = List<BlockName>()
  for row in @blocks.all_with_key(it => it.holder, worker) {
    invariant has_no_repeats(names) and every name in names { not _rest.rows_left().has(name) }
    invariant every name in names { @holder(name) == worker and @owner(name) != worker }
    invariant every name: BlockName {
      if @holder(name) == worker and @owner(name) != worker {
        names.has(name) or _rest.rows_left().has(name)
      }
    }

    if row.value().awaits_release() { names.push(row.key()) }
  }

  names
}

// ## Visits

pub fn District.visit(edit self, worker: WorkerName, name: BlockName, address: Address) {
  claim succeeds == ((old self).holder(name) == worker and (old self).is_due(name, address))
  claim if fails rejection { (old self).visit_refusal(worker, name, address) == rejection }
  claim if succeeds { has_visited(old self, self, name, address) }
  claim every other: BlockName { @holder(other) == (old self).holder(other) }
  claim has_same_territories(old self, self)
  claim keeps_totals(old self, self, (old self).owner(name))
  claim keeps_workloads(old self, self)

  var block = @held_block(worker, name)
  if not block.visit(address) { fail Rejection(:not_due, name) }
  @set_block(name, block)
}
