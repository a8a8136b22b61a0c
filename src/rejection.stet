// Why a request was refused. The client gets "ERR", the reason's name and the subject, if any.
// README.md lists these for the authors of clients.

pub type Reason =
  | unknown    // There's no such command.
  | usage      // The arguments are malformed or out of range.
  | token      // The client hasn't signed in, or its token isn't valid.
  | forbidden  // The command isn't for this kind of caller.
  | exists     // The name is taken.
  | full       // One of the server's limits has been reached.
  | no_worker  // There's no such worker.
  | leaving    // The worker has been dismissed.
  | no_block   // There's no such block.
  | twice      // The command names the block twice.
  | no_border  // The two blocks don't border each other.
  | crowded    // The block would have too many neighbors.
  | in_use     // The block can't be removed, because it's someone's.
  | stale      // The command was based on something that has since changed.
  | split      // The command would leave the worker's territory in pieces.
  | not_held   // The worker isn't the one that the block is active for.
  | not_moved  // The block is still in the worker's territory, so there's nothing to hand over.
  | not_due    // The address isn't among the block's unvisited ones.
  | nothing    // The plan would leave every block with its present owner.

// `subject` is the block, the worker or the limit that's in the way.
pub data Rejection { reason: Reason, subject: Text }

pub fn Rejection.new(reason: Reason, subject: Str = "") -> Rejection {
  Rejection { reason, subject }
}

pub fn Rejection.reply(self) -> Text {
  if @subject.is_empty() { "ERR {@reason.name}" } else { "ERR {@reason.name} {@subject}" }
}

// Whether the connection is then closed. After a line that isn't a command, the client may be
// speaking some other protocol.
pub fn Rejection.is_final(self) -> Bool { @reason is :unknown | :token }
