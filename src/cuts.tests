import graph { Graph }

fn area_of(work: [Size], borders: [(Int, Int)]) -> Area {
  both_ways = borders.flat_map(((a, b)) => [(a, b), (b, a)])
  Area(work, Graph.from_edges(work.size, both_ways) else panic("the borders are between blocks"))
}

fn street(work: [Size]) -> Area {
  area_of(work, List.filled_by(work.size - 1, at => (at, at + 1)))
}

test "the best cut makes the larger workload smallest, counting what the partner has" {
  expect kept_after_best(street([10, 10, 10, 10]), [0], 0) == [2, 3]
  expect kept_after_best(street([10, 10, 10, 10]), [3], 20) == [0, 1, 2]
}

test "of cuts that are as good, the shortest is made" {
  expect kept_after_best(street([10, 10, 10]), [0], 0) == [1, 2]
  expect kept_after_best(street([10, 0, 0, 10]), [0], 0) == [1, 2, 3]
}

test "a cut takes at least one block, and never all" {
  expect kept_after_best(street([1, 1]), [0], 99) == [1]
  expect kept_after_best(street([0, 0, 9]), [0], 0) == [1, 2]
}

test "blocks that are as near go by name, whichever was reached first" {
  // 0 leads to 3, and 1 leads to 2. Both of those border 4.
  ring = area_of([1, 1, 1, 1, 2], [(0, 3), (1, 2), (2, 4), (3, 4)])
  expect ring.nearest_first([1, 0]) == [0, 1, 2, 3, 4]
  expect kept_after_best(ring, [1, 0], 0) == [3, 4]
}

test "if the rest is in pieces, the giver keeps the heaviest, or the first of those that tie" {
  expect kept_after_best(street([3, 1, 4]), [1], 0) == [2]
  expect kept_after_best(street([4, 1, 4]), [1], 0) == [0]
}

test "a piece that's joined by two borders is counted once" {
  square = area_of([3, 3, 3, 3, 3, 3], [(0, 1), (1, 2), (2, 3), (2, 4), (3, 5), (4, 5)])
  expect work_kept(square, [0, 1, 2, 3, 4, 5]) == [18, 15, 12, 9, 6, 3]
}
