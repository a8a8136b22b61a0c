// The sizes of the stored tables. The spec gives none, so these are far above a real district's.

pub const max_blocks = 50_000
pub const max_neighbors = 256
pub const max_workers = 5_000

// How many of a table's edits the store remembers. A mirror that's further behind starts again.
pub const mirror_history = 10_000

// The store shortens a table's history unless it knows that the keys are short.
pub const max_key_size = 64
