import graph { Graph }

fn street(work: [Size]) -> Area {
  borders = Graph.filled_by(work.size, (street, block) => {
    if block > 0 { street.add(block - 1) }
    if block + 1 < work.size { street.add(block + 1) }
  })

  Area(work, borders)
}

// Evens out a street. Each digit of `owners` is a block's worker, and "-" is the pool.
fn evened(work: [Size], owners: Str, workers: Size, percent: Percent = 5) -> Text {
  var draft = Draft(street(work), workers)
  for block, digit in owners.bytes {
    if digit.to_digit(10) is some(worker) { draft.give(worker, [block]) }
  }

  draft.even_out(percent)
  draft.owners.map(owner => owner.map(worker => "{worker}") else "-").join("")
}

test "a cut is made only if it relieves the giver by the percent" {
  expect evened([10, 10, 10, 10, 10, 10], "000001", 2, 40) == "000111"
  expect evened([10, 10, 10, 10, 10, 10], "000001", 2, 41) == "000001"
}

test "workers with no work left keep their blocks" {
  expect evened([0, 0, 0, 0], "0001", each(2, 3)) == "0001"
}

test "a worker with no partner keeps their blocks" {
  expect evened([9, 9, 9, 1], "00-1", 2) == "00-1"
}

test "an empty worker starts from the giver's first block, and can give in the same round" {
  expect evened([10, 10, 10, 10, 10, 10], "000000", 3) == "211000"
}

test "an empty worker and a neighbor with no work left tie, so the first name is the partner" {
  expect evened([5, 5, 0], "001", 3) == "011"
  expect evened([5, 5, 0], "002", 3) == "102"
}

test "only the least busy partner is tried, even if another could take more" {
  expect evened([1, 9, 5, 2], "1002", 3, 30) == "1002"
}

// The first round leaves 5, 3, 2 and 2. After the second, no two neighbors can do better.
test "work spreads down a street, round after round" {
  expect evened(List.filled(12, 1), "000000000123", 4) == "000011122233"
}

// Neighbors differ by one block, apart from the last two. The busiest go first, so each round lets
// just one more worker give a block, starting from that end.
test "there are 20 rounds at most" {
  sizes = List.filled_by(23, worker => 25 - worker) + [1]
  var draft = Draft(street(List.filled(sizes.sum(), 1)), sizes.size)
  for worker, size in sizes {
    first = sizes[..worker].sum()
    draft.give(worker, List.filled_by(size, at => first + at))
  }

  draft.even_out(1)
  workloads = draft.territories.map(territory => territory.workload)
  expect workloads[..4] == [25, 24, 23, 21]
  expect workloads[4..] == List.filled_by(20, at => 21 - at)
}
