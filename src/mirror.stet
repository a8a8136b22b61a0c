// The lines that keep a client's copy of the district up to date. README.md describes them.
//
// A mirror has no queue of its own. It remembers how far it has got, and is sent the current state
// of whatever has changed since, so a slow client skips ahead and holds nobody else up.
import ./access { Caller }
import ./block { Block }
import ./names { BlockName, territory_label, WorkerName }
import ./state { State }

// How far a mirror has got in each table's history of edits.
data Position { revision: Int, blocks: Int, borders: Int, workloads: Int, workers: Int }

// None in `territories` stands for the pool.
data Changes { blocks: Set<BlockName> = Set(), territories: Set<WorkerName?> = Set() }

pub type Mirror {
  viewer: Caller,
  position: Position? = none,  // none until the first snapshot
  proposal: Int? = none,       // the number of the one that the client has

  // The blocks in a worker's mirror, so that they aren't told when anyone else's are dropped.
  own_blocks: Set<BlockName> = Set(),
}

pub fn Mirror.new(viewer: Caller) -> Mirror { Mirror { viewer } }

pub fn Mirror.revision(self) -> Int? { @position?.revision }

// Passes `emit` the lines that bring the client up to `state`, which has to come from the store.
pub fn Mirror.catch_up<E>(edit self, state: State, emit: fn(Str) fails E) {
  if @revision() == state.revision { return }

  proposal = visible_proposal(state, @viewer)
  if @position is some(position) and changes_since(state, position) is some(changes) {
    for owner in changes.territories { emit(territory_line(state, owner)) }
    for name in changes.blocks {
      if @update_block(state, name) is some(line) { emit(line) }
    }

    if proposal != @proposal {
      if @proposal is some(number) { emit("drop proposal {number}") }
      if proposal is some(number) { emit(proposal_line(state, number)) }
    }

    emit("sync {state.revision}")
  } else {
    snapshot(state, @viewer, emit)
    if @viewer is :worker(_, _) { @own_blocks = Set.of(visible_blocks(state, @viewer)) }
  }

  @position = position_of(state)
  @proposal = proposal
}

// Returns the line about a block that has changed, or none if it's nothing to do with the viewer.
fn Mirror.update_block(edit self, state: State, name: BlockName) -> Text? {
  is_worker = @viewer is :worker(_, _)
  if state.district.blocks.get(name) is some(block) and may_see(@viewer, block) {
    if is_worker { @own_blocks.add(name) }
    return block_line(state, name, block)
  }

  if not is_worker or @own_blocks.swap_remove(name) { "drop block {name}" } else { none }
}

fn position_of(state: State) -> Position {
  Position {
    revision: state.revision,
    blocks: state.district.blocks.watch_position(),
    borders: state.district.borders.watch_position(),
    workloads: state.district.workloads.watch_position(),
    workers: state.crew.workers.watch_position(),
  }
}

// Returns none if the store no longer remembers that far back.
fn changes_since(state: State, since: Position) -> Changes? {
  district = state.district
  var changes = Changes {}
  is_complete = district.blocks.edits_since(since.blocks, (name, _) => changes.blocks.add(name))
    and district.borders.edits_since(since.borders, (name, _) => changes.blocks.add(name))
    and district.workloads.edits_since(
      since.workloads,
      (label, _) => changes.territories.add(WorkerName.of(label)),
    )
    and state.crew.workers.edits_since(since.workers, (name, _) => changes.territories.add(name))

  if is_complete { changes } else { none }
}

// Passes each line of all that the viewer may see to `emit`.
pub fn snapshot<E>(state: State, viewer: Caller, emit: fn(Str) fails E) {
  emit("reset")
  emit(territory_line(state, none))
  for row in state.crew.workers.all() { emit(territory_line(state, row.key())) }
  for name in visible_blocks(state, viewer) {
    emit(block_line(state, name, state.district.known_block(name)))
  }

  if visible_proposal(state, viewer) is some(number) { emit(proposal_line(state, number)) }

  emit("sync {state.revision}")
}

fn may_see(viewer: Caller, block: Block) -> Bool {
  match viewer {
    :supervisor(_) => true
    :worker(name, _) => block.owner == name or block.holder == name
  }
}

// The blocks that pass `may_see`, found without reading the others.
fn visible_blocks(state: State, viewer: Caller) -> List<BlockName> {
  match viewer {
    :supervisor(_) => state.district.blocks.all().keys()
    :worker(name, _) => state.district.territory(name) + state.district.awaiting_release(name)
  }
}

fn visible_proposal(state: State, viewer: Caller) -> Int? {
  if viewer is :supervisor(_) { state.proposals.open_number() } else { none }
}

// The transfers are written as MOVE takes them, so a supervisor can send back just some of them.
fn proposal_line(state: State, number: Int) -> Text {
  transfers = state.proposals.transfers(number) catch _ { panic("the proposal is open") }
  parts = transfers.map(transfer => {
    "{territory_label(transfer.from)} {territory_label(transfer.to)} {list_text(transfer.blocks)}"
  })

  "proposal {number} {parts.join(" ")}"
}

fn territory_line(state: State, owner: WorkerName?) -> Text {
  label = territory_label(owner)
  status: Text = match owner {
    some(name) => state.crew.workers.get(name)?.status.name else return "drop territory {label}"
    none => "unassigned"
  }

  load = state.district.workload(owner)
  "territory {label} {status} {load.blocks} {load.addresses} {load.travel} {load.total()}"
}

fn block_line(state: State, name: BlockName, block: Block) -> Text {
  neighbors = list_text(state.district.neighbors(name))
  owner = territory_label(block.owner)
  holder: Text = block.holder else "-"
  "block {name} {owner} {holder} {block.travel} {block.unvisited.text()} {neighbors}"
}

fn list_text(blocks: [BlockName]) -> Text {
  if blocks.is_empty() { "-" } else { blocks.join(",") }
}
