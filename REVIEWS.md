# Reviews

## 2027-01-08, of 89725eb
**No bug was found.** All of this was tried on the built server:
- About 190,000 random commands, with odd names, ties and kills, against a separately written model.
  It agreed on which were accepted, and on every proposal, plan and mirror.
- Five supervisors and ten workers' connections at once, through six kills. No confirmed visit was
  lost or counted twice, no territory was split, and every proposal could be accepted.
- Malformed words, the longest line, a worker giving each supervisor's command, 900 strangers, the
  30-second and 10-minute limits, a slow watcher, and a fifth sign-in amid a burst of visits.
- Mirrors through changes of 9,999 to 10,001 blocks, which is where they begin to be reset.
- Plans for 50,000 blocks as a row, trees, mostly finished grids, and with 256 neighbors each. The
  largest dismissal that the limits allow, and a kill and restart after it.
- A write that the disk refuses, a second server on the same data, a folder that's linked or is
  replaced while in use, and a journal that's cut short. After a kill, cutting into its last entry
  loses that command, and the log says that it was torn. Any other cut that lost a command stopped
  the server from starting.

### For the owner to decide
README.md or NOTES.md names each of these gaps, and each could hurt a user. *The six blocks* are
a b c above d e f, each with a workload of 10. Ann has a, b, d and e, and Bo has c and f.

1. **When memory is short, a worker can't be dismissed, and the supervisor isn't told why.** With
   `STET_MEMORY=1G`, add a row of 4,000 blocks that have the odd addresses up to 9,999, and move them
   to Ann 50 at a time. All of that gets `OK`. But each `DISMISS ann`, and her `RESIGN`, has its
   connection reset with no reply, not even `ERR unavailable`. Only the log gives the reason. The
   server stays up, and smaller commands work.
2. **A border that can't be walked may have to stay for now.** On the six blocks, `UNLINK c f` gets
   `ERR split bo`, which the ticket doesn't list. This is the first open question in NOTES.md.
3. **UNLINK can withdraw a plan that someone is reading.** On the six blocks, send `BALANCE 5` and
   `UNLINK b c`. `ACCEPT 1` then gets `ERR stale proposal`, though the ticket says that the proposal
   stays. This is the second open question. Both decisions keep a rule that must always hold.
4. **A mistaken UNLINK is hard to undo.** If Ann has a, b and c, and Bo the rest, undoing
   `UNLINK b e` takes five commands. Both b and c have to leave her territory, and b's unvisited
   addresses have to be typed again, where a slip would lose some.
5. **A plan can leave workers idle when an even split exists.** Take a block a with ten others that
   border only it, each with a workload of 10, and eleven empty workers. `BALANCE 10 all` gives one
   worker all 110, and once that's accepted, `BALANCE 10` gets `ERR nothing`. `BALANCE 9` gives
   everyone 10. That follows the rule, since the percent applies to each cut and not to the plan.
6. **Some waits are longer than README.md's examples.** Accepting a plan of 8,724 blocks took 16 s to
   reach 5,000 watchers. With 256 neighbors for each of 50,000 blocks, nine tenths of them finished,
   a plan for 100 workers took 17 s. A restart after the largest dismissal and override took 33 s.
