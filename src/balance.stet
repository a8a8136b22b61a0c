// The plan that BALANCE proposes. README.md gives its steps.
import graph { Graph }
import ./area { Area }
import ./district { District, Transfer }
import ./draft { Draft, Percent }
import ./names { BlockName, territory_label, WorkerName }
import ./sharing

// `largest` is the largest workload that a worker would have after the transfers.
pub data Plan { transfers: List<Transfer>, largest: Int }

// Names, each with the number that a draft knows it by.
data Numbering<Name: Key> { names: List<Name>, numbers: Map<Name, Int> }

fn numbering<Name: Key + Copy + Owned>(take names: List<Name>) -> Numbering<Name> {
  var numbers = Map<Name, Int>()
  for number, name in names { numbers[name] = number }
  Numbering { names, numbers }
}

fn Numbering.number(self, name: Name) -> Int {
  @numbers.get(name) else panic("a plan only meets the map's blocks, and workers who are working")
}

// `working` are the workers who take part, and `spare` the pool's blocks that do. Both are in
// order of name.
pub fn plan(
  district: District,
  working: [WorkerName],
  spare: [BlockName],
  percent: Percent,
) -> Plan {
  workers = numbering(copy working)
  blocks = numbering(district.blocks.all().keys())
  var draft = Draft(area_of(district, blocks), working.size)
  for worker, name in working {
    draft.give(worker, district.territory(name).map(block => blocks.number(block)))
  }

  present = copy draft.owners
  give_patches(edit draft, spare.map(name => blocks.number(name)))

  // No patch borders another, so those that have just been given make no difference to the rest.
  rest = spare.filter(name => draft.owners[blocks.number(name)] is none)
  for transfer in sharing.share_out(district, rest) {
    worker = workers.number(transfer.to else panic("blocks are only shared out to workers"))
    draft.give(worker, transfer.blocks.map(name => blocks.number(name)))
  }

  draft.even_out(percent)
  transfers = transfers_between(present, draft.owners, blocks.names, working)
  Plan { transfers, largest: draft.largest_workload() }
}

fn area_of(district: District, blocks: Numbering<BlockName>) -> Area {
  work: List<Size> = blocks.names.map(name => district.known_block(name).workload().total())
  borders = Graph.of(blocks.names, (borders, name) => {
    for neighbor in district.neighbors(name) { borders.add(blocks.number(neighbor)) }
  })

  Area(work, borders)
}

// Each patch that has work left goes whole to an empty worker, heaviest first.
fn give_patches(edit draft: Draft, spare: [Int]) {
  for patch in draft.map.pieces(spare) {
    worker = draft.next_empty() else return
    if draft.map.work_in(patch) > 0 { draft.give(worker, patch) }
  }
}

// A block may have changed hands many times, but it's only moved from the first to the last.
fn transfers_between(
  present: [Int?],
  planned: [Int?],
  blocks: [BlockName],
  workers: [WorkerName],
) -> List<Transfer> {
  var transfers = Map<(Int?, Int?), Transfer>()
  for block, name in blocks {
    (from, to) = (present[block], planned[block])
    if from == to { continue }
    edit transfer = transfers.get_or_insert_by((from, to), () => {
      Transfer { from: from.map(at => workers[at]), to: to.map(at => workers[at]), blocks: [] }
    })

    transfer.blocks.push(name)
  }

  transfers.values().sorted_by(each => (territory_label(each.from), territory_label(each.to)))
}
