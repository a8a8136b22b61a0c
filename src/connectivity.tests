fn shape_of(blocks: [(BlockName, List<BlockName>)]) -> Shape { Map.of_pairs(blocks) }

expect is_connected(shape_of([]))
expect is_connected(shape_of([("a", ["outside"])]))
expect is_connected(shape_of([("a", ["c"]), ("b", ["c"]), ("c", ["a", "b"])]))

test "two blocks aren't joined by a neighbor in another territory" {
  expect not is_connected(shape_of([("a", ["outside"]), ("b", ["outside"])]))
}

test "two pieces aren't connected, though every block has a neighbor" {
  expect not is_connected(shape_of([("a", ["b"]), ("b", ["a"]), ("c", ["d"]), ("d", ["c"])]))
}
