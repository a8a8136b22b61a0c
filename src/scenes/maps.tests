// The maps that scenes begin from. Sue draws each one.
import server/scenarios
import /src/helpers { sample_lines, street_lines, uneven_start }
import ./steps { hire, send, token_in, watch }

with scenarios

// Sets up the sample map and its three workers, makes a first move, and returns their tokens.
pub fn set_up_sample(move: Str) -> ignorable Map<Text, Text> {
  expect send("sue", sample_lines.join("\n")).lines() == sample_lines.map(_ => "OK")
  var tokens = Map<Text, Text>()
  for name in ["ann", "bo", "cy"] { tokens[name] = hire(name) }
  expect send("sue", move) == "OK"
  tokens
}

// Gives elm to Ann and oak to Bo, and returns their tokens. Neither has signed in.
pub fn set_up_elm_and_oak() -> (Text, Text) {
  expect send("sue", "BLOCK elm 4 1-20 -\nBLOCK oak 2 1-12 elm") == "OK\nOK"
  tokens = (token_in(send("sue", "HIRE ann")), token_in(send("sue", "HIRE bo")))
  expect send("sue", "MOVE pool ann elm pool bo oak") == "OK"
  tokens
}

// Sets up the street and the uneven start, with Sue watching.
pub fn set_up_street() {
  for line in street_lines.filter(line => line.starts_with("BLOCK")) {
    expect send("sue", line) == "OK"
  }

  for name in ["ann", "bo"] { _ = hire(name) }
  expect send("sue", uneven_start) == "OK"
  watch("sue")
}

// Sets up two rows of blocks, a b c above d e f, with Sue, Ann and Bo watching.
pub fn set_up_six_blocks() {
  for (name, neighbors) in [
    ("a", "-"),
    ("b", "a"),
    ("c", "b"),
    ("d", "a"),
    ("e", "b,d"),
    ("f", "c,e"),
  ] {
    expect send("sue", "BLOCK {name} 2 1-8 {neighbors}") == "OK"
  }

  for name in ["ann", "bo"] { _ = hire(name) }
  expect send("sue", "MOVE pool ann a,b,d,e pool bo c,f") == "OK"
  for name in ["sue", "ann", "bo"] { watch(name) }
}

// Sets up the row r0 to r1002. Ann has the first and Cy the last, and Bo has just been dismissed
// from the 1,001 between them. Nobody has asked to see the proposal.
pub fn set_up_long_row() {
  add_row(List.filled_by(1_003, n => "r{n}"), "0 1-10", "-")
  for name in ["ann", "bo", "cy"] { _ = hire(name) }
  expect send("sue", "MOVE pool ann r0 pool cy r1002 pool bo {part_of_row(1, 1_001)}") == "OK"
  expect send("sue", "DISMISS bo") == "OK"
}

// These blocks of the long row, listed as the server lists them.
pub fn part_of_row(first: Int, last: Int) -> Text {
  List.filled_by(last - first + 1, n => "r{first + n}").sorted().join(",")
}

// Adds blocks that each border the one before, and the first borders `start` unless that's "-".
// `work` is each one's travel cost and addresses.
pub fn add_row(row: [Text], work: Str, start: Str) {
  for at, name in row {
    expect send("sue", "BLOCK {name} {work} {if at == 0 { start } else { row[at - 1] }}") == "OK"
  }
}

// Adds a row to the sample map, and moves it between Ann and the pool, so that a client who isn't
// reading falls behind. It ends up in the pool, with nobody holding it.
pub fn churn_blocks(edits: Int) {
  row = List.filled_by(250, i => "block-{i}-with-a-long-name")
  add_row(row, "1 1", "a1")
  for _ in 0..edits / (2 * row.size) {
    expect send("sue", "MOVE pool ann {row.join(",")}") == "OK"
    expect send("sue", "MOVE ann pool {row.join(",")}") == "OK"
  }

  expect send("sue", "OVERRIDE ann *") == "OK"
}
