import ./helpers { line_about, sample, send_as, supervise, view }

// ## Drawing the map

test "a new block is in the pool, and its borders run both ways" {
  state = sample(["BLOCK a0 7 1-4,9 b1,a1"])
  expect line_about(state, "block a0") == "pool 7 1-4,9 a1,b1"
  expect line_about(state, "block a1") == "pool 2 1-3 a0,a2,b1"
}

test "a block needs a new name, and neighbors that are on the map" {
  var state = sample()
  expect supervise(edit state, "BLOCK a1 0 - -") == "ERR exists a1"
  expect supervise(edit state, "BLOCK d1 0 - c1,d2") == "ERR no_block d2"
  expect supervise(edit state, "BLOCK d1 0 - d1") == "ERR no_block d1"
  expect supervise(edit state, "BLOCK d1 0 - c1,c1") == "ERR twice c1"
  expect supervise(edit state, "BLOCK d1 1000001 - -") == "ERR usage travel"
  expect supervise(edit state, "BLOCK d1 0 0-5 -") == "ERR usage addresses"
  expect supervise(edit state, "BLOCK d1 0 - c1,") == "ERR usage block"
}

test "a block can't have more than 256 neighbors" {
  var state = sample(["BLOCK hub 0 - -"])
  spokes = List.filled_by(max_neighbors, i => "spoke-{i}")
  for spoke in spokes {
    expect supervise(edit state, "BLOCK {spoke} 0 - hub") == "OK"
  }

  expect supervise(edit state, "BLOCK extra 0 - hub") == "ERR crowded hub"
  expect supervise(edit state, "BLOCK rim 0 - a1,{spokes.join(",")}") == "ERR crowded rim"
  expect supervise(edit state, "BLOCK rim 0 - {spokes.join(",")}") == "OK"
}

test "removing a block removes its borders" {
  var state = sample(["REMOVE a2"])
  expect line_about(state, "block a2") is none
  expect line_about(state, "block a1") == "pool 2 1-3 b1"
  expect supervise(edit state, "REMOVE a2") == "ERR no_block a2"
}

test "a worker can't draw the map, or see the pool's blocks" {
  var state = sample()
  expect send_as(edit state, "ann", each("BLOCK d1 0 - -", "REMOVE a1")) == "ERR forbidden"
  expect not view(state, "ann").any(line => line.starts_with("block"))
}
