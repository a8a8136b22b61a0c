// A block's unvisited addresses. They're known by their line numbers in the block's address list,
// and are kept and written as runs, such as "1-3,7".
import bytes { Bytes }

pub const max_address = 10_000

pub type Address = Int where 1 <= it <= max_address
pub type AddressCount = Int where 0 <= it <= max_address

data Run { first: Address, last: Address } where first <= last

fn Run.has(self, address: Int) -> Bool { @first <= address <= @last }

fn are_in_order(runs: [Run]) -> Bool {
  every i in 1..runs.size { runs[i - 1].last < runs[i].first }
}

pub type Addresses { runs: List<Run> } where are_in_order(runs)

pub Addresses is Bytes

pub fn Addresses.has(self, address: Int) -> Bool { @runs.any(run => run.has(address)) }

pub fn Addresses.count(self) -> Int { @runs.sum(run => run.last - run.first + 1) }

// Returns false, and changes nothing, if the address isn't there.
pub fn Addresses.remove(edit self, address: Address) -> Bool {
  claim result == old @has(address)
  claim every other: Int { @has(other) == (old @has(other) and other != address) }
  claim @count() == old @count() - Int(result)

  at = @runs.find_where(run => run.has(address)) else return false
  Run { first, last } = @runs[at]
  var runs = copy @runs[..at]
  if first < address { runs.push(Run { first, last: address - 1 }) }
  if address < last { runs.push(Run { first: address + 1, last }) }
  runs.extend(@runs[at + 1..])

  // allow(slow-guard): the runs have just been copied, which costs more than checking their order.
  @runs = runs
  true
}

pub fn Addresses.text(self) -> Text {
  if @runs.is_empty() { return "-" }
  @runs
    .map(run => if run.first == run.last { "{run.first}" } else { "{run.first}-{run.last}" })
    .join(",")
}

// Reads what `text` writes. The runs have to be in rising order, and can't overlap.
pub fn parse(text: Str) -> Addresses? {
  var runs = List<Run>()
  if text != "-" {
    for part in text.split(',') { runs.push(try parse_run(part)) }
  }

  if are_in_order(runs) { Addresses { runs } } else { none }
}

fn parse_run(text: Str) -> Run? {
  (start, end) = text.cut('-')
  first = try parse_address(start)
  last = try parse_address(end else start)
  if first <= last { Run { first, last } } else { none }
}

pub fn parse_address(text: Str) -> Address? { Address.of(try text.parse_digits(10)) }
