// Whether a territory is in one piece.
import ./names { BlockName }

// A territory's blocks, each with all of its neighbors, including those in other territories.
pub type Shape = Map<BlockName, List<BlockName>>

// Whether every block can be reached from the others without leaving the territory. An empty
// territory counts as connected.
pub fn is_connected(shape: Shape) -> Bool {
  blocks = shape.keys()
  start = blocks.first() else return true
  var reached = Set.of([start])
  var to_explore: List<BlockName> = [start]
  while to_explore.pop() is some(block) {
    neighbors = shape.get(block) else panic("only the territory's blocks are explored")
    for neighbor in neighbors {
      if shape.has(neighbor) and reached.add(neighbor) { to_explore.push(neighbor) }
    }
  }

  blocks.all(block => reached.has(block))
}
