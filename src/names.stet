// The names of blocks and workers. Each is checked once, where it's read from a line or the disk.

pub const max_name_size = 32

// What the protocol writes in place of a worker's name for the unassigned pool.
pub const pool_label = "pool"

pub type BlockName = Text where is_name(it)
pub type WorkerName = Text where is_name(it) and it != pool_label

// The name of a worker's territory, or of the pool.
pub fn territory_label(owner: WorkerName?) -> Text { owner else pool_label }

// A name can't begin with a dash, because the protocol writes "-" for nobody and for an empty list.
fn is_name(text: Str) -> Bool {
  1 <= text.size <= max_name_size
    and text[0] != '-'
    and text.bytes.all(byte => byte is 'a'..='z' | '0'..='9' | '-')
}
