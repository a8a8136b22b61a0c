// The territories as a plan redraws them, and the rounds in which workers even out their work.
// Workers are numbered from 0 in order of name, as blocks are, so the lower number wins a tie.
part draft_terms

import ./area { Area }
import ./cuts

const max_rounds = 20

// The least relief that's worth a handover, as a percent of the giver's workload.
pub type Percent = Int where 1 <= it <= 50

data Territory { blocks: List<Int> = [], workload: Int = 0 }

pub type Draft {
  pub readonly map: Area,
  pub readonly owners: List<Int?>,  // Each block's worker, or none for the pool.
  territories: List<Territory>,
  first_empty: Size = 0,  // Nobody becomes empty, so this only goes up.
}
  claim every territory in @territories { territory.workload == @map.exact_work(territory.blocks) }
  claim @blocks_of(@first_empty).size == 0

// Every block starts in the pool.
pub fn Draft.new(take map: Area, workers: Size) -> Draft {
  owners = List<Int?>.filled(map.work.size, none)
  Draft { map, owners, territories: List.filled(workers, Territory {}) }
}

// The first worker who owns no block.
pub fn Draft.next_empty(self) -> Int? {
  if @first_empty < @territories.size { @first_empty } else { none }
}

pub fn Draft.largest_workload(self) -> Int {
  @territories.map(territory => territory.workload).max() else 0
}

// The blocks mustn't be in any territory.
pub fn Draft.give(edit self, worker: Int, blocks: [Int]) {
  claim identical(@map, old @map) and @territories.size == (old @territories).size
  claim 0 <= worker < @territories.size
  claim @territories[worker].blocks == (old @territories)[worker].blocks + blocks
  claim every other in 0..@territories.size {
    other == worker or @territories[other] == (old @territories)[other]
  }

  for block in blocks { @owners[block] = worker }
  @territories[worker].blocks.extend(blocks)
  @territories[worker].workload += @map.work_in(blocks)
  while @territories.get(@first_empty) is some(next) and not next.blocks.is_empty() {
    @first_empty += 1
  }
}

pub fn Draft.even_out(edit self, percent: Percent) {
  // Nobody ends with more work than the busiest had, or less than the least busy had.
  claim widens_no_gap(old self, self)

  // Nobody who had a territory ends without one.
  claim empties_nobody(old self, self)

  for _ in 0..max_rounds {
    var has_changed = false
    for giver in @busiest_first() {
      if @take_turn(giver, percent) { has_changed = true }
    }

    if not has_changed { return }
  }
}

fn Draft.busiest_first(self) -> List<Int> {
  List
    .filled_by(@territories.size, worker => worker)
    .sorted_by(worker => (-@territories[worker].workload, worker))
}

// Returns whether the giver gave anything away.
fn Draft.take_turn(edit self, giver: Int, percent: Percent) -> Bool {
  claim widens_no_gap(old self, self) and empties_nobody(old self, self)

  // A cut is made only if it leaves both workers at least the percent below what the giver had.
  claim if result {
    has_relieved(old self, self, giver, percent)
  } else {
    identical(self, old self)
  }

  if @territories[giver].blocks.size < 2 { return false }
  partner = @partner_of(giver) else return false

  kept = @kept_after_cut(giver, partner)
  Territory { blocks, workload } = @territories[giver]
  given = blocks.filter(block => not kept.has(block))
  handed_over = @map.work_in(given)
  larger = max(workload - handed_over, @territories[partner].workload + handed_over)
  if not is_worth_it(workload, larger, percent) { return false }

  rest = blocks.filter(block => kept.has(block))
  prove @map.exact_work(rest) == workload - handed_over
  @territories[giver] = Territory { blocks: rest, workload: workload - handed_over }
  @give(partner, given)

  // The two share the same work, and each has less than the giver had. So both end up between the
  // partner's old workload and the giver's, and the giver still has some work, and so a block.
  prove @work_of(partner) == (old self).work_of(partner) + handed_over
  prove (old self).work_of(partner) < @work_of(giver) < (old self).work_of(giver)
  prove (old self).work_of(partner) <= @work_of(partner) < (old self).work_of(giver)
  true
}

// Any percent of nothing is nothing, so the percent alone would have idle workers trade blocks.
fn is_worth_it(present: Int, larger: Int, percent: Percent) -> Bool {
  larger < present and 100 * (present - larger) >= percent * present
}

// The least busy of the other workers who border the giver or are empty.
fn Draft.partner_of(self, giver: Int) -> Int? {
  claim result != giver or @blocks_of(giver).size == 0

  var partner = @next_empty()
  for block in @territories[giver].blocks {
    for neighbor in @map.neighbors(block) {
      other = @owners[neighbor] else continue
      if other == giver { continue }
      if partner is some(best) and not @is_less_busy(other, best) { continue }
      partner = other
    }
  }

  partner
}

fn Draft.is_less_busy(self, a: Int, b: Int) -> Bool {
  (@territories[a].workload, a) < (@territories[b].workload, b)
}

fn Draft.kept_after_cut(self, giver: Int, partner: Int) -> Set<Int> {
  blocks = @territories[giver].blocks.sorted()
  var starts = List<Int>()
  if @territories[partner].blocks.is_empty() { starts.push(0) }
  for place, block in blocks {
    if @map.neighbors(block).any(neighbor => @owners[neighbor] == partner) { starts.push(place) }
  }

  places = cuts.kept_after_best(@map.part(blocks), starts, @territories[partner].workload)
  Set.of(places.map(place => blocks[place]))
}
