// The lines that tell a client what the district looks like. README.md describes them.
import ./access { Caller }
import ./block { Block }
import ./names { BlockName, territory_label, WorkerName }
import ./state { State }

// Passes each line of all that the viewer may see to `emit`.
pub fn snapshot<E>(state: State, viewer: Caller, emit: fn(Str) fails E) {
  emit("reset")
  emit(territory_line(state, none))
  for row in state.crew.workers.all() { emit(territory_line(state, row.key())) }

  for row in state.district.blocks.all() {
    block = row.value()
    if may_see(viewer, block) { emit(block_line(state, row.key(), block)) }
  }

  emit("sync {state.revision}")
}

fn may_see(viewer: Caller, block: Block) -> Bool {
  match viewer {
    :supervisor(_) => true
    :worker(name, _) => block.owner == name or block.holder == name
  }
}

fn territory_line(state: State, owner: WorkerName?) -> Text {
  load = state.district.workload(owner)
  "territory {territory_label(owner)} {load.blocks} {load.addresses} {load.travel} {load.total()}"
}

fn block_line(state: State, name: BlockName, block: Block) -> Text {
  neighbors = list_text(state.district.neighbors(name))
  owner = territory_label(block.owner)
  holder: Text = block.holder else "-"
  "block {name} {owner} {holder} {block.travel} {block.unvisited.text()} {neighbors}"
}

fn list_text(blocks: [BlockName]) -> Text {
  if blocks.is_empty() { "-" } else { blocks.join(",") }
}
