# Reviews

## 2027-01-08, of 89725eb
**No bug was found.** All of this was tried on the built server:
- About 190,000 random commands, with odd names, ties and kills, against a separately written model.
  It agreed on which were accepted, and on every proposal, plan and mirror.
- Five supervisors and ten workers' connections at once, through six kills. No confirmed visit was
  lost or counted twice, no territory was split, and every proposal could be accepted.
- Malformed words, the longest line, a worker giving each supervisor's command, 900 strangers, the
  30-second and 10-minute limits, a slow watcher, and a fifth sign-in amid a burst of visits.
- Mirrors through changes of 9,999 to 10,001 blocks, which is where they begin to be reset.
- Plans for 50,000 blocks as a row, trees, mostly finished grids, and with 256 neighbors each. The
  largest dismissal that the limits allow, and a kill and restart after it.
- A write that the disk refuses, a second server on the same data, a folder that's linked or is
  replaced while in use, and a journal that's cut short. After a kill, cutting into its last entry
  loses that command, and the log says that it was torn. Any other cut that lost a command stopped
  the server from starting.

### For the owner to decide
README.md or NOTES.md names each of these gaps, and each could hurt a user. *The six blocks* are
a b c above d e f, each with a workload of 10. Ann has a, b, d and e, and Bo has c and f.

1. **When memory is short, a worker can't be dismissed, and the supervisor isn't told why.** With
   `STET_MEMORY=1G`, add a row of 4,000 blocks that have the odd addresses up to 9,999, and move them
   to Ann 50 at a time. All of that gets `OK`. But each `DISMISS ann`, and her `RESIGN`, has its
   connection reset with no reply, not even `ERR unavailable`. Only the log gives the reason. The
   server stays up, and smaller commands work.
2. **A border that can't be walked may have to stay for now.** On the six blocks, `UNLINK c f` gets
   `ERR split bo`, which the ticket doesn't list. This is the first open question in NOTES.md.
3. **UNLINK can withdraw a plan that someone is reading.** On the six blocks, send `BALANCE 5` and
   `UNLINK b c`. `ACCEPT 1` then gets `ERR stale proposal`, though the ticket says that the proposal
   stays. This is the second open question. Both decisions keep a rule that must always hold.
4. **A mistaken UNLINK is hard to undo.** If Ann has a, b and c, and Bo the rest, undoing
   `UNLINK b e` takes five commands. Both b and c have to leave her territory, and b's unvisited
   addresses have to be typed again, where a slip would lose some.
5. **A plan can leave workers idle when an even split exists.** Take a block a with ten others that
   border only it, each with a workload of 10, and eleven empty workers. `BALANCE 10 all` gives one
   worker all 110, and once that's accepted, `BALANCE 10` gets `ERR nothing`. `BALANCE 9` gives
   everyone 10. That follows the rule, since the percent applies to each cut and not to the plan.
6. **Some waits are longer than README.md's examples.** Accepting a plan of 8,724 blocks took 16 s to
   reach 5,000 watchers. With 256 neighbors for each of 50,000 blocks, nine tenths of them finished,
   a plan for 100 workers took 17 s. A restart after the largest dismissal and override took 33 s.

## 2027-01-08, of 8586d1b
**One bug was found,** and it's a matter of speed. No answer was wrong, and no data was lost.

### Bug: letting a large crew go takes minutes, and can hold up everyone's visits
- **Input.** Add a grid of 200 by 250 blocks, each with a travel cost of 3 and the addresses `1-60`.
  Hire 5,000 workers, and move ten blocks of a row to each. Then `DISMISS` each in turn, as at the end
  of a census, and answer no proposal. Nobody needs to watch.
- **The right answer** is that this takes seconds. It's within README.md's limits, and each command
  moves only ten blocks. The same dismissals take 7 s with a `DECLINE` after each, and README.md gives
  half a second for dismissing one worker who has all 50,000 blocks.
- **What it did.** It took 9 minutes 42 s, and got slower as it went: 7 s for the first 500, and 105 s
  for the last 500. When 1,500 of the workers, chosen at random, instead sent `RESIGN` at once,
  another worker's `VISIT` waited 81 s for its `OK`. Signing in and `SHOW` still took under a second.
  It takes a large crew: with 500 workers and 5,000 blocks, dismissing them all took 7 s.

### What else was tried
All of it was on the built server, and chosen because the last review doesn't list it:
- Over a million visits from 40 workers who don't wait for each reply, through 24 stops by SIGKILL,
  SIGTERM, SIGINT or SIGHUP. Every confirmed visit was kept, and none appeared that wasn't sent.
- A disk whose syncs fail or take 3 s, with a watcher and a repeated `VISIT`. Nothing was shown or
  confirmed before it was saved, and the server recovered by itself.
- About 400 single flipped bits in the data, and each of its files removed or emptied. The server
  either had all of the district or refused to start.
- Data from the first version, 6c9baaf, with a handover and a proposal open. It was all kept. Going
  back to that version is refused, and harms nothing.
- Adding blocks until memory is full, which gets `ERR unavailable`, and then a restart.
- A snapshot of 1.2 GB, commands from a watcher whose link can't keep up, and a worker who floods all
  four connections. None of them held up a command for more than 2 s.
- Odd values of `SUPERVISORS`, tokens that resemble HTTP, CRLF, and clients that close their half of
  the connection. Only a token that makes the line a real HTTP request, `/x HTTP/1.1`, can't sign in.

### For the owner to decide
These follow on from the six above.

7. **A mistaken visit is hard to undo.** On the six blocks, undoing Ann's `VISIT a 5` takes a
   supervisor five commands, with a's addresses and borders typed again. Until then, that household
   counts as visited. After a plain `DISMISS bo`, Bo can still report all 16 of his addresses as
   visited, so the order that README.md gives, with `TOKEN` first, matters.
8. **Correcting a leaver's block drops it from the proposal, with no warning.** On the six blocks, send
   `DISMISS bo` and `OVERRIDE bo *`, and correct f as NOTES.md says, by `REMOVE f` and
   `BLOCK f 2 1-9 c,e`. The proposal now has only c. Once that's accepted, f stays in the pool, and
   `BALANCE 5` gets `ERR nothing`.
9. **Small commands are slow too when the whole crew watches.** With 5,000 watchers, a phone's backlog
   of 200 visits took 37 s, against 0.3 s with none. When all 5,000 connect and send `WATCH` at once,
   as after a restart, the last has its snapshot after 34 s. README.md only gives such a cost for a
   large move.
