# Notes

## Rules that must always hold
1. Every block is in exactly one territory, or in the unassigned pool.
2. No accepted command leaves a territory in pieces, even when supervisors act at once.
3. A block becomes active for its new worker only after the old one releases it or a supervisor
   overrides, so two workers never knock on the same doors.
4. A workload is exactly the work that is left. No visit is counted twice, and no move loses one.
5. A border is listed by both of its blocks or by neither, and UNLINK removes just the one that it
   names.
6. A mirror that has caught up shows what the server has, and a worker sees only their own blocks,
   whatever they send and in whatever order.
7. Only a supervisor redraws the map, and a worker acts only on the blocks that they hold.
8. A command happens whole or not at all. One that's confirmed survives a crash, and one that's
   refused or gets `ERR unavailable` has changed nothing.
9. No worker has more than four connections that can act for them, even when several sign in at
   once. Their earlier ones never keep them out, and their signing in never closes anyone else's.
10. The open proposal can always be accepted, and changes no block until it is. Its number never
    stands for a different one, so a supervisor accepts only what they read.
11. A plan never leaves empty a worker who had a territory. If it shares out none of the pool, it
    leaves nobody with more work than the busiest had, or less than the least busy had.
12. A leaver's block goes on waiting until it's given to a worker or declined, even if it's
    corrected meanwhile.

## Other rules that a user would notice
- A block that's being handed over counts toward its new territory's workload.
- A territory is connected by what it owns, whether or not those blocks have been released or are
  finished. It may be empty, and the pool may be in pieces.
- A move names each block once. Moving a block back to its holder cancels the handover, and passing
  it through the pool or another territory doesn't skip the release.
- A waiting block that no territory can reach is proposed once one can. In the server's own
  proposal, ties go to the first name.
- The server's own proposal goes by the workloads as of the last move, departure, removal, return of
  a waiting block or decline, or the last UNLINK that withdrew a proposal.
- To take part of a proposal, send that part as a MOVE. The rest of the server's own is proposed
  again, but the rest of a plan is withdrawn.
- In a plan, the shortest cut is the one that takes the fewest blocks from the front of the order.
  The pieces that it cuts off don't count toward that.
- A cut has to lower the giver's workload, so a worker with no work left gives nothing away.
- A plan's transfers are sorted with `pool` as a name like any other, after `ann` and before `zed`.
- BALANCE doesn't change which blocks are waiting, even with `all`.
- A dismissed worker can still sign in and release, until they hold nothing.
- A worker who names a block that isn't on the map gets `ERR not_held`, as for someone else's.
- Once a worker has gone, their name can be hired again, with a new token. No worker is named `pool`.
- An UNLINK gets `ERR split worker` only if there's no other reason to refuse it.
- Addresses in a row are shown as one run, so a block that's added with `1,2,3` shows `1-3`.
- A client has 30 seconds to begin signing in, and 30 to finish any line. Once signed in, it may be
  silent for 10 minutes, or indefinitely if it's watching. One that reads nothing for a minute while
  output waits is dropped.
- A replaced connection has three seconds to finish the request that's under way. If the disk or the
  client is slower than that, it's closed without the rest of its replies.
- If one of a worker's four clients has hung up with requests still unanswered, a new sign-in waits
  up to a second for those. After that it still counts, since it can still act.
