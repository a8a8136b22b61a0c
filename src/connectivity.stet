// Whether a territory is in one piece.
import ./names { BlockName }

// A territory's blocks, each with all of its neighbors, including those in other territories.
pub type Shape = Map<BlockName, List<BlockName>>

// Whether a line drawn around `side` has some of the territory inside it and some outside, and yet
// crosses no border between two of its blocks. A territory with such a line is in pieces.
pub spec fn is_clean_cut(shape: Shape, side: Set<BlockName>) -> Bool {
  (any block, _ in shape { side.has(block) })
    and (any block, _ in shape { not side.has(block) })
    and crosses_no_border(shape, side)
}

spec fn crosses_no_border(shape: Shape, side: Set<BlockName>) -> Bool {
  every block: BlockName {
    every other: BlockName {
      if is_inner_border(shape, block, other) { side.has(block) == side.has(other) }
    }
  }
}

spec fn is_inner_border(shape: Shape, block: BlockName, other: BlockName) -> Bool {
  shape.has(other) and shape.get(block) is some(neighbors) and neighbors.has(other)
}

spec fn has_two_way_borders(shape: Shape) -> Bool {
  every block: BlockName {
    every other: BlockName {
      is_inner_border(shape, block, other) == is_inner_border(shape, other, block)
    }
  }
}

// Whether every block can be reached from the others without leaving the territory. An empty
// territory counts as connected.
pub fn is_connected(shape: Shape) -> Bool {
  // A territory that's in pieces never passes, and one that isn't always does.
  claim if result {
    every side: Set<BlockName> { not is_clean_cut(shape, side) }
  }

  claim if not result and has_two_way_borders(shape) {
    any side: Set<BlockName> { is_clean_cut(shape, side) }
  }

  blocks = shape.keys()
  start = blocks.first() else return true
  reached = reachable(shape, start)
  blocks.all(block => reached.has(block))
}

// Whether no line that crosses no border has `a` on one side and `b` on the other.
spec fn are_joined(shape: Shape, a: BlockName, b: BlockName) -> Bool {
  every side: Set<BlockName> {
    if crosses_no_border(shape, side) { side.has(a) == side.has(b) }
  }
}

spec fn is_explored(shape: Shape, reached: Set<BlockName>, block: BlockName) -> Bool {
  every other: BlockName {
    if is_inner_border(shape, block, other) { reached.has(other) }
  }
}

fn reachable(shape: Shape, start: BlockName) -> Set<BlockName> {
  claim result.has(start)
  claim every block in result {
    are_joined(shape, start, block) and is_explored(shape, result, block)
  }

  var reached = Set.of([start])
  var to_explore: List<BlockName> = [start]
  while to_explore.pop() is some(block) {
    invariant reached.has(start)
    invariant every each in to_explore { reached.has(each) }
    invariant every each in reached { are_joined(shape, start, each) }
    invariant every each in reached { to_explore.has(each) or is_explored(shape, reached, each) }

    neighbors = shape.get(block) else panic("only the territory's blocks are explored")
    for at, neighbor in neighbors {
      invariant reached.has(start) and reached.has(block)
      invariant every each in to_explore { reached.has(each) }
      invariant every each in reached { are_joined(shape, start, each) }
      invariant every each in reached {
        each == block or to_explore.has(each) or is_explored(shape, reached, each)
      }

      invariant every other in neighbors[..at] {
        if shape.has(other) { reached.has(other) }
      }

      if shape.has(neighbor) and reached.add(neighbor) {
        prove is_inner_border(shape, block, neighbor)
        prove are_joined(shape, start, neighbor)
        to_explore.push(neighbor)
      }
    }
  }

  reached
}
