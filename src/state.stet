// The stored data, and the rules that every change to it has to follow.
import server/saved_state
import server/store
import ./crew { Crew }
import ./district { District }
import ./names { territory_label }
import ./proposals { Proposals }
import ./slot
import ./workload { Workload }

pub type State {
  pub crew: Crew = Crew(),
  pub district: District = District(),
  pub proposals: Proposals = Proposals(),
  pub revision: Int = 0,  // How many commands have been accepted.
}

pub State is store.Tables

pub const database = saved_state.Database<State>.new()

pub fn State.new() -> State { State {} }

pub State is saved_state.Stored {
  // This runs after every change, and nothing is saved if a rule is broken.
  fn rules(before: State, after: State, edit tx: saved_state.Tx) {
    was = before.district
    now = after.district

    add_up = totals_match(was, now, load => load.blocks)
      and totals_match(was, now, load => load.addresses)
      and totals_match(was, now, load => load.travel)
    tx.guard_rule("each workload is the sum of its blocks' work", add_up)

    stay_done = now.blocks.all_changes(was.blocks, (_, old_block, new_block) => {
      earlier = old_block else return true
      later = new_block else return true
      earlier.unvisited.has_all(later.unvisited) and later.travel == earlier.travel
    })

    kept_stay_done =
      tx.keeps_rule("a block keeps its travel cost, and never gains an address", stay_done)
    proved require kept_stay_done

    have_workers = now.blocks.all_new_values(
      was.blocks,
      block => block.owner,
      owner => {
        name = owner else return true
        after.crew.workers.get(name)?.status == :working
      },
    )
      and after.crew.workers.all_changes(before.crew.workers, (name, _, worker) => {
        match worker?.status {
          some(:working) => true
          some(:leaving) => now.territory(name).is_empty()
          none => now.territory(name).is_empty() and not now.holds_any(name)
        }
      })

    tx.guard_rule("no block is left with a worker who has gone", have_workers)

    // These are proved of every change, including any that's added later.
    if not tx.skips_proof {
      proved require if was.has_no_split_territory() { now.has_no_split_territory() }
      proved require if was.has_exact_workloads() { now.has_exact_workloads() }
      proved require if was.has_two_way_borders() { now.has_two_way_borders() }
      proved require district.activates_only_owners(was, now)
      proved require slot.stays_tidy(before.proposals.slot, after.proposals.slot)
    }
  }
}

// The proofs above show that each change keeps these true, and this shows that they start out so.
pub proof fn new_state_is_sound() {
  claim State.new().district.has_no_split_territory()
  claim State.new().district.has_exact_workloads()
  claim State.new().district.has_two_way_borders()
  claim State.new().proposals.slot.is_tidy()
}

fn totals_match(was: District, now: District, part: readonly fn(Workload) -> Int) -> Bool {
  now.blocks.totals_match(
    was.blocks,
    key: block => territory_label(block.owner),
    amount: block => part(block.workload()),
    totals: now.workloads,
    totals_before: was.workloads,
    total: part,
  )
}
