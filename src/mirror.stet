// The lines that keep a client's copy of the district up to date. README.md describes them.
//
// A mirror has no queue of its own. It remembers how far it has got, and is sent the current state
// of whatever has changed since, so a slow client skips ahead and holds nobody else up.
part mirror_terms

import ./access { Caller }
import ./block { Block }
import ./names { BlockName, territory_label, WorkerName }
import ./proposals { Proposal }
import ./state { State }

// The state that a mirror was last sent, and how far that is in each table's history of edits.
// Mirrors share the state with the store, and let go of it at the next change.
data Position { state: Frozen<State>, blocks: Int, borders: Int, workloads: Int, workers: Int }

// None in `territories` stands for the pool.
data Changes { blocks: Set<BlockName> = Set(), territories: Set<WorkerName?> = Set() }

// What a line is about. The code that chooses lines can pass on nothing else, so a proof can check
// each one before it's written.
type Line =
  | reset
  | sync
  | territory(WorkerName?)
  | block(BlockName)
  | drop_block(BlockName)
  | proposal(Frozen<Proposal>)
  | drop_proposal(Int)

pub type Mirror {
  pub readonly viewer: Caller,
  position: Position? = none,  // none until the first snapshot
  proposal: Int? = none,       // the number of the one that the client has

  // The blocks in a worker's mirror, so that they aren't told when anyone else's are dropped.
  own_blocks: Set<BlockName> = Set(),
}
  claim @viewer is :supervisor(_) or @proposal is none

pub fn Mirror.new(viewer: Caller) -> Mirror {
  claim result.viewer == viewer and result.own_blocks.is_empty()

  Mirror { viewer }
}

pub fn Mirror.revision(self) -> Int? { @position?.state.revision }

// Passes `emit` the lines that bring the client up to `state`, which has to come from the store.
// `open` is that state's proposal.
pub fn Mirror.catch_up<E>(
  edit self,
  state: Frozen<State>,
  open: Frozen<Proposal>?,
  emit: fn(Str) fails E,
) {
  // A worker is sent no proposal, and no block but their own. They're only told to drop a block
  // that has been theirs.
  claim before Line.text(line, _) {
    may_be_sent(state, old @viewer, line)
      or (line is :drop_block(name) and (old @own_blocks).has(name))
  }

  claim @viewer == old @viewer
  claim every name in @own_blocks {
    (old @own_blocks).has(name) or is_shown_to(state, @viewer, name)
  }

  @each_new_line(state, open, line => emit(line.text(state)))
}

fn Mirror.each_new_line<E>(
  edit self,
  state: Frozen<State>,
  open: Frozen<Proposal>?,
  send: fn(Line) fails E,
) {
  if @revision() == state.revision { return }

  proposal = visible_proposal(open, @viewer)
  if @position is some(position) and changes_since(state, position) is some(changes) {
    for owner in changed_territories(position.state, state, changes) { send(:territory(owner)) }
    for name in changes.blocks {
      invariant every each in @own_blocks {
        (old @own_blocks).has(each) or is_shown_to(state, @viewer, each)
      }

      if @update_block(state, name) is some(line) { send(line) }
    }

    if proposal?.number != @proposal {
      if @proposal is some(number) { send(:drop_proposal(number)) }
      if proposal is some(shown) { send(:proposal(shown)) }
    }

    send(:sync)
  } else {
    each_line(state, open, @viewer, send)
    if @viewer is :worker(_, _) { @own_blocks = Set.of(visible_blocks(state, @viewer)) }
  }

  @position = position_of(state)
  @proposal = proposal?.number
}

// Returns the line about a block that has changed, or none if it's nothing to do with the viewer.
fn Mirror.update_block(edit self, state: State, name: BlockName) -> Line? {
  claim @viewer == old @viewer
  claim every each in @own_blocks {
    (old @own_blocks).has(each) or is_shown_to(state, @viewer, each)
  }

  claim if is_shown_to(state, @viewer, name) {
    result == :block(name)
  } else if @viewer is :supervisor(_) or (old @own_blocks).has(name) {
    result == :drop_block(name) and (@viewer is :supervisor(_) or not @own_blocks.has(name))
  } else {
    result is none
  }

  is_worker = @viewer is :worker(_, _)
  if state.district.blocks.get(name) is some(block) and may_see(@viewer, block) {
    if is_worker { @own_blocks.add(name) }
    return :block(name)
  }

  if not is_worker or @own_blocks.swap_remove(name) { :drop_block(name) } else { none }
}

// A handover or a new token edits a territory's rows without changing its line. So neither the
// edits nor their order may decide what's sent, or a worker could tell where those had happened.
fn changed_territories(was: State, now: State, changes: Changes) -> List<WorkerName?> {
  changes.territories.keys()
    .filter(owner => territory_line(was, owner) != territory_line(now, owner))
    .sorted_by(territory_label)
}

fn position_of(state: Frozen<State>) -> Position {
  Position {
    state,
    blocks: state.district.blocks.watch_position(),
    borders: state.district.borders.watch_position(),
    workloads: state.district.workloads.watch_position(),
    workers: state.crew.workers.watch_position(),
  }
}

// Returns none if the store no longer remembers that far back.
fn changes_since(state: State, since: Position) -> Changes? {
  district = state.district
  var changes = Changes {}
  is_complete = district.blocks.edits_since(since.blocks, (name, _) => changes.blocks.add(name))
    and district.borders.edits_since(since.borders, (name, _) => changes.blocks.add(name))
    and district.workloads.edits_since(
      since.workloads,
      (label, _) => changes.territories.add(WorkerName.of(label)),
    )
    and state.crew.workers.edits_since(since.workers, (name, _) => changes.territories.add(name))

  if is_complete { changes } else { none }
}

// Passes each line of all that the viewer may see to `emit`.
pub fn snapshot<E>(state: State, open: Frozen<Proposal>?, viewer: Caller, emit: fn(Str) fails E) {
  // A worker is sent no proposal, and no block but their own.
  claim before Line.text(line, _) { may_be_sent(state, viewer, line) }

  each_line(state, open, viewer, line => emit(line.text(state)))
}

fn each_line<E>(state: State, open: Frozen<Proposal>?, viewer: Caller, send: fn(Line) fails E) {
  send(:reset)
  send(:territory(none))
  for row in state.crew.workers.all() { send(:territory(row.key())) }
  for name in visible_blocks(state, viewer) { send(:block(name)) }
  if visible_proposal(open, viewer) is some(shown) { send(:proposal(shown)) }
  send(:sync)
}

fn may_see(viewer: Caller, block: Block) -> Bool {
  match viewer {
    :supervisor(_) => true
    :worker(name, _) => block.owner == name or block.holder == name
  }
}

// The blocks that pass `may_see`, found without reading the others.
fn visible_blocks(state: State, viewer: Caller) -> List<BlockName> {
  claim every name: BlockName { result.has(name) == is_shown_to(state, viewer, name) }

  match viewer {
    :supervisor(_) => state.district.blocks.all().keys()
    :worker(name, _) => state.district.territory(name) + state.district.awaiting_release(name)
  }
}

fn visible_proposal(open: Frozen<Proposal>?, viewer: Caller) -> Frozen<Proposal>? {
  if viewer is :supervisor(_) { open } else { none }
}

fn Line.text(self, state: State) -> Text {
  match self {
    :reset => "reset"
    :sync => "sync {state.revision}"
    :territory(owner) => territory_line(state, owner)
    :block(name) => block_line(state, name)
    :drop_block(name) => "drop block {name}"
    :proposal(proposal) => proposal_line(proposal)
    :drop_proposal(number) => "drop proposal {number}"
  }
}

// The transfers are written as MOVE takes them, so a supervisor can send back just some of them.
fn proposal_line(proposal: Proposal) -> Text {
  parts = proposal.transfers.map(transfer => {
    "{territory_label(transfer.from)} {territory_label(transfer.to)} {list_text(transfer.blocks)}"
  })

  "proposal {proposal.number} {parts.join(" ")}"
}

fn territory_line(state: State, owner: WorkerName?) -> Text {
  label = territory_label(owner)
  status: Text = match owner {
    some(name) => state.crew.workers.get(name)?.status.name else return "drop territory {label}"
    none => "unassigned"
  }

  load = state.district.workload(owner)
  "territory {label} {status} {load.blocks} {load.addresses} {load.travel} {load.total()}"
}

fn block_line(state: State, name: BlockName) -> Text {
  block = state.district.known_block(name)
  neighbors = list_text(state.district.neighbors(name))
  owner = territory_label(block.owner)
  holder: Text = block.holder else "-"
  "block {name} {owner} {holder} {block.travel} {block.unvisited.text()} {neighbors}"
}

fn list_text(blocks: [BlockName]) -> Text {
  if blocks.is_empty() { "-" } else { blocks.join(",") }
}
