# Notes

## Open questions about the spec
None.

## Rules that must always hold
1. Every block is in exactly one territory, or in the unassigned pool.
2. No accepted move or UNLINK leaves a territory in pieces, even when supervisors act at once.
3. A block becomes active for its new worker only after the old one releases it or a supervisor
   overrides, so two workers never knock on the same doors.
4. A workload is exactly the work that is left. No visit is counted twice, and no move loses one.
5. A mirror that has caught up shows what the server has, and a worker sees only their own blocks,
   whatever they send and in whatever order.
6. Only a supervisor redraws the map, and a worker acts only on the blocks that they hold.
7. What the server has confirmed survives a crash, and a command happens whole or not at all.
8. No worker has more than four connections that can act for them, even when several sign in at
   once.
9. A worker's earlier connections never keep them out, and their signing in never closes anyone
   else's.
10. The open proposal can always be accepted, and changes no block until it is.
11. With no blocks waiting, a plan leaves nobody with more work than the busiest had, or less than
    the least busy had.
12. A plan never leaves empty a worker who had a territory.
13. A border is listed by both of its blocks, or by neither.
14. UNLINK removes just the border that it names, and changes no block's owner, holder or work.
15. A leaver's block goes on waiting until it's given to a worker or declined, even if it's
    corrected meanwhile.
16. A proposal's number never stands for two different proposals, so a supervisor accepts only what
    they read.
17. A command that gets `ERR unavailable` has changed nothing.

## Other rules that a user would notice
- Any supervisor draws the map, and may change any territory.
- Workers see every territory's totals.
- A travel cost is counted in visits, and a block with no addresses left costs nothing.
- A block that's being handed over counts toward its new territory's workload, although the old
  worker is still the one who may visit it.
- A territory is connected by what it owns, whether or not those blocks have been released yet. It
  may be empty, and the pool may be in pieces. Finished blocks still count toward it.
- A move names each block once. Moving a block back to its holder cancels the handover, and passing
  it through the pool or another territory doesn't skip the release.
- The server's own proposal covers only blocks that a leaver vacated, and offers them only to
  bordering territories. One that no territory can reach waits, and is proposed once one can. Ties
  go to the first name.
- Neither a visit nor adding a block that wasn't waiting changes the open proposal, and nor does an
  UNLINK after which it can still be accepted. Its balance is as of the last move, departure, removal,
  return of a waiting block, decline or BALANCE, or the last UNLINK that withdrew a proposal.
- To take part of a proposal, send that part as a MOVE. The rest of the server's own is proposed
  again, but the rest of a plan, which is what BALANCE proposes, is withdrawn.
- In a plan, the shortest cut is the one that takes the fewest blocks from the front of the order.
  The pieces that it cuts off don't count toward that.
- A cut has to lower the giver's workload, so a worker with no work left gives nothing away.
- A plan's transfers are sorted with `pool` as a name like any other, after `ann` and before `zed`.
- A waiting block that a plan gives to nobody stays as it was. `BALANCE percent all` doesn't make
  the rest of the pool wait for the server's own proposal.
- Dismissal isn't an override. A dismissed worker can still sign in, report visits and release,
  until they hold nothing. A worker who resigns releases their blocks.
- A worker who names a block that isn't on the map gets `ERR not_held`, as for someone else's.
- Once a worker has gone, their name can be hired again, with a new token. No worker is named `pool`.
- A block's travel cost, its addresses or a missing border is corrected by removing the block and
  adding it again. That's also the only way to undo an UNLINK.
- An UNLINK gets `ERR split worker` only if there's no other reason to refuse it.
- Addresses in a row are shown as one run, so a block that's added with `1,2,3` shows `1-3`.
- A client has 30 seconds to begin signing in, and 30 to finish any line. Once signed in, it may be
  silent for 10 minutes, or indefinitely if it's watching. One that reads nothing for a minute while
  output waits is dropped.
- A replaced connection has three seconds to finish the request that's under way. If the disk or the
  client is slower than that, it's closed without the rest of its replies.
- If one of a worker's four clients has hung up with requests still unanswered, a new sign-in waits
  up to a second for those. After that it still counts, since it can still act.
