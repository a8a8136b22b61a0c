// A block's unvisited addresses. They're known by their line numbers in the block's address list,
// and are kept and written as runs, such as "1-3,7".
import bytes { Bytes }

pub const max_address = 10_000

pub type Address = Int where 1 <= it <= max_address
pub type AddressCount = Int where 0 <= it <= max_address

data Run { first: Address, last: Address } where first <= last

fn Run.has(self, address: Int) -> Bool { @first <= address <= @last }

fn are_in_order(runs: [Run]) -> Bool {
  every i in 1..runs.size { runs[i - 1].last < runs[i].first }
}

pub type Addresses { runs: List<Run> } where are_in_order(runs)

pub Addresses is Bytes

pub fn Addresses.has(self, address: Int) -> Bool { @runs.any(run => run.has(address)) }

// How many addresses there are, found by trying each.
pub spec fn Addresses.size(self) -> Int {
  opaque
  range_list(1, max_address + 1).count(address => is_in_runs(@runs, address))
}

pub fn Addresses.count(self) -> Int {
  claim result == @size()

  proof runs_add_up(@runs, max_address)
  @runs.sum(run => run.last - run.first + 1)
}

spec fn is_in_runs(runs: [Run], address: Int) -> Bool {
  any run in runs { run.first <= address <= run.last }
}

// The runs' lengths add up to the number of addresses that are in any of them.
proof fn runs_add_up(runs: [Run], limit: Int) {
  require every i in 1..runs.size { runs[i - 1].last < runs[i].first }
  require limit >= 0 and every run in runs { run.last <= limit }
  claim runs.sum(run => run.last - run.first + 1)
    == range_list(1, limit + 1).count(address => is_in_runs(runs, address))

  if runs.last() is some(top) {
    lower = runs[..runs.size - 1]
    runs_add_up(lower, top.first - 1)
    prove range_list(1, top.first).count(address => is_in_runs(runs, address))
      == range_list(1, top.first).count(address => is_in_runs(lower, address))
    prove range_list(top.first, top.last + 1).count(address => is_in_runs(runs, address))
      == top.last - top.first + 1
    prove range_list(top.last + 1, limit + 1).count(address => is_in_runs(runs, address)) == 0
  }
}

// Whether every one of `other`'s addresses is here too. It passes over each list just once.
pub fn Addresses.has_all(self, other: Addresses) -> Bool {
  claim result == every address: Address { @has(address) or not other.has(address) }

  var at = 0
  for run in other.runs {
    var next: Int = run.first
    while next <= run.last {
      invariant at == 0 or @runs[at - 1].last < min(next, run.last)
      invariant every address: Address { @has(address) or not run.first <= address < next }

      mine = @runs.get(at) else return false
      if next < mine.first { return false }
      if mine.last < next { at += 1 } else { next = mine.last + 1 }
    }
  }

  true
}

// Returns false, and changes nothing, if the address isn't there.
pub fn Addresses.remove(edit self, address: Address) -> Bool {
  claim result == old @has(address)
  claim every other: Int { @has(other) == (old @has(other) and other != address) }
  claim @count() == old @count() - Int(result)

  at = @runs.find_where(run => run.has(address)) else return false
  Run { first, last } = @runs[at]
  var runs = copy @runs[..at]
  if first < address { runs.push(Run { first, last: address - 1 }) }
  if address < last { runs.push(Run { first: address + 1, last }) }
  runs.extend(@runs[at + 1..])

  // allow(slow-guard): the runs have just been copied, which costs more than checking their order.
  self = Addresses { runs }
  true
}

pub fn Addresses.text(self) -> Text {
  if @runs.is_empty() { return "-" }
  @runs
    .map(run => if run.first == run.last { "{run.first}" } else { "{run.first}-{run.last}" })
    .join(",")
}

// Reads what `text` writes. The runs have to be in rising order, and can't overlap. Those that
// touch are joined, so a list takes the same room however it was written.
pub fn parse(text: Str) -> Addresses? {
  var runs = List<Run>()
  if text != "-" {
    for part in text.split(',') {
      run = try parse_run(part)
      if runs.last() is some(previous) and previous.last + 1 == run.first {
        runs[runs.size - 1].last = run.last
      } else {
        runs.push(run)
      }
    }
  }

  if are_in_order(runs) { Addresses { runs } } else { none }
}

fn parse_run(text: Str) -> Run? {
  (start, end) = text.cut('-')
  first = try parse_address(start)
  last = try parse_address(end else start)
  if first <= last { Run { first, last } } else { none }
}

pub fn parse_address(text: Str) -> Address? { Address.of(try text.parse_digits(10)) }
