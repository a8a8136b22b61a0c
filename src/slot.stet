// The place where the open proposal is saved. There's one, so that two can never conflict.
import server/store
import ./baseline { Baseline }
import ./district { District, Transfer }
import ./names { BlockName }

pub type Kind =
  | empty     // No proposal is open.
  | own       // The server's own proposal, which has been worked out.
  | deferred  // The server's own, which has a number but has yet to be worked out.
  | plan      // What BALANCE made.

// The store loads each field by itself, so data that's already on disk ties the kind to two flags
// and a row. Only `set` writes those, and only `kind` reads the flags.
pub type Slot {
  // The latest proposal's, even once that has closed.
  pub readonly number: Int = 0,

  // The work as it was when the proposal was deferred. For any other kind, it's empty.
  pub readonly baseline: Baseline = Baseline(),

  // The transfers, under `number`. A table isn't copied by every change.
  stored: store.Table<Int, List<Transfer>> = store.Table(),
  is_plan: Bool = false,
  is_deferred: Bool = false,
}

pub Slot is store.Tables { stored as "open" }

pub fn Slot.new() -> Slot { Slot {} }

pub fn Slot.kind(self) -> Kind {
  if @is_deferred { return :deferred }
  if @is_plan { return :plan }
  if @stored.has(@number) { :own } else { :empty }
}

// There are none if the slot is empty, or its proposal is deferred.
pub fn Slot.transfers(self) -> List<Transfer> { @stored.get(@number) else [] }

// ## Changing it
//
// A new proposal always takes the next number, so a supervisor accepts only what they saw.

pub fn Slot.open_own(edit self, take transfers: List<Transfer>) {
  @set(@number + 1, :own, transfers)
}

pub fn Slot.open_plan(edit self, take transfers: List<Transfer>) {
  @set(@number + 1, :plan, transfers)
}

pub fn Slot.open_deferred(edit self) { @set(@number + 1, :deferred, []) }

// Stores what the deferred proposal has turned out to be, which may be nothing.
pub fn Slot.settle(edit self, take transfers: List<Transfer>) {
  @set(@number, if transfers.is_empty() { :empty } else { :own }, transfers)
}

pub fn Slot.close(edit self) { @set(@number, :empty, []) }

fn Slot.set(edit self, number: Int, kind: Kind, take transfers: List<Transfer>) {
  require transfers.is_empty() == (kind is :empty | :deferred)
  claim @number == number and stays_tidy(old self, self)

  @stored.remove(@number)
  @baseline.clear()
  @number = number
  @is_plan = kind is :plan
  @is_deferred = kind is :deferred
  if not transfers.is_empty() { @stored.put(number, transfers) }
}

// Call this before a visit to the block.
pub fn Slot.remember_work(edit self, district: District, name: BlockName) {
  if @kind() is :deferred { @baseline.remember(district, name) }
}

// ## Terms for claims

// Whether the fields agree on one kind, and nothing is left over from an earlier proposal.
pub spec fn Slot.is_tidy(self) -> Bool {
  not (@is_plan and @is_deferred)
    and (if @is_plan { @stored.row(@number) is not none })
    and (if @is_deferred { @stored.row(@number) is none } else { @baseline.is_empty() })
    and every number: Int {
      if @stored.row(number) is some(transfers) { number == @number and transfers.size > 0 }
    }
}

pub spec fn stays_tidy(was: Slot, now: Slot) -> Bool {
  if was.is_tidy() { now.is_tidy() }
}

pub spec fn differs_only_in_baseline(was: Slot, now: Slot) -> Bool {
  identical(now, if was.is_deferred { Slot { ..was, baseline: now.baseline } } else { was })
}
