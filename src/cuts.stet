// Where to cut a territory, so that its worker and a partner have work that's as even as can be.
import graph { UnionFind }
import ./area { Area }

// Returns the blocks that the giver keeps after the best cut. `starts` are the blocks that are
// nearest to the partner.
pub fn kept_after_best(territory: Area, starts: [Int], partner_workload: Int) -> List<Int> {
  require territory.work.size >= 2

  order = territory.nearest_first(starts)
  both = territory.work_in(order) + partner_workload
  kept = work_kept(territory, order)

  // The first of equals is found, and that's the shortest.
  length = 1 + (kept[1..].find_min_by(work => max(work, both - work)) else panic("it has a cut"))
  territory.pieces(order[length..])[0]
}

// For each length of cut, the work in the heaviest piece of the rest. Finding the pieces anew for
// each would be quadratic, so this puts the blocks back from the far end, and joins pieces as they
// meet.
fn work_kept(territory: Area, order: [Int]) -> List<Int> {
  var pieces = UnionFind(), piece_work = List.filled(order.size, 0)
  var is_back = List.filled(order.size, false)
  var kept = List.filled(order.size, 0), heaviest = 0
  for length, block in reverse order {
    var work: Int = territory.work[block]
    for neighbor in territory.neighbors(block) {
      if not is_back[neighbor] { continue }
      theirs = piece_work[pieces.find(neighbor)]
      if pieces.union(block, neighbor) { work += theirs }
    }

    is_back[block] = true
    piece_work[pieces.find(block)] = work
    heaviest = max(heaviest, work)
    kept[length] = heaviest
  }

  kept
}
