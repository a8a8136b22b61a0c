// Some blocks, with the work that's left in each and the borders between them. A plan goes over the
// map many times, so here a block is just a number. They're numbered from 0 in order of name, so
// the lower number wins a tie.
import graph { Graph }

pub type Area { pub readonly work: List<Size>, borders: Graph }

// Each border has to be listed on both of its sides.
pub fn Area.new(take work: List<Size>, take borders: Graph) -> Area {
  require borders.node_count == work.size

  Area { work, borders }
}

pub fn Area.neighbors(self, block: Int) -> [u32] { @borders.successors(block) }

pub spec fn Area.exact_work(self, blocks: [Int]) -> Int {
  claim result >= 0

  blocks.sum(block => @work.get(block) else 0)
}

pub fn Area.work_in(self, blocks: [Int]) -> Int {
  claim result == @exact_work(blocks)

  blocks.sum(block => @work[block])
}

// Just these blocks, which have to be in order. Each one's new number is its place in the list.
pub fn Area.part(self, blocks: [Int]) -> Area {
  var places = Map<Int, Int>()
  for place, block in blocks { places[block] = place }
  borders = Graph.of(blocks, (inner, block) => {
    for neighbor in @neighbors(block) {
      if places.get(neighbor) is some(place) { inner.add(place) }
    }
  })

  Area(blocks.map(block => @work[block]), borders)
}

// Splits blocks into the pieces that are connected among themselves, heaviest first. A tie goes to
// the piece with the first block.
pub fn Area.pieces(self, blocks: [Int]) -> List<List<Int>> {
  in_order = blocks.sorted()
  var pieces = @part(in_order).borders
    .connected_components()
    .to_lists()
    .map(places => places.map(place => in_order[place]))
  pieces.sort_by(piece => (-@work_in(piece), piece[0]))
  pieces
}

// The blocks by how many borders they are from the nearest of `starts`, and then by name.
pub fn Area.nearest_first(self, starts: [Int]) -> List<Int> {
  var order = starts.sorted(), is_reached = List.filled(@work.size, false)
  for block in starts { is_reached[block] = true }

  var done = 0
  while done < order.size {
    ring_end = order.size
    for at in done..ring_end {
      for neighbor in @neighbors(order[at]) {
        if not replace(edit is_reached[neighbor], true) { order.push(neighbor) }
      }
    }

    order[ring_end..].sort()
    done = ring_end
  }

  order
}
