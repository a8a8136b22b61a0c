// The work that's left in a set of blocks.

// `travel` only counts the blocks that still have an address to visit.
pub data Workload { blocks: Int = 0, addresses: Int = 0, travel: Int = 0 }

// The effort that's left, counted in visits.
pub fn Workload.total(self) -> Int { @addresses + @travel }

pub fn Workload.plus(self, other: Workload) -> Workload {
  Workload {
    blocks: @blocks + other.blocks,
    addresses: @addresses + other.addresses,
    travel: @travel + other.travel,
  }
}

pub fn Workload.minus(self, other: Workload) -> Workload {
  Workload {
    blocks: @blocks - other.blocks,
    addresses: @addresses - other.addresses,
    travel: @travel - other.travel,
  }
}
