# Census Workload Map

A TCP server where field supervisors trade map blocks among temporary census workers. It keeps each
territory connected, shows everyone the work that's left, and proposes who should take over when a
worker leaves. Whatever it confirms is on disk.

## Running it

    stet build
    SUPERVISORS=sue:choose-a-long-random-token tmp/main --listen 127.0.0.1:7400 --data data

`SUPERVISORS` is a comma-separated list of `name:token` pairs. Nothing is encrypted, so clients on
other machines should connect through a VPN or a TLS tunnel.

Connect with `nc 127.0.0.1 7400`, and type the lines on the left:

    AUTH choose-a-long-random-token     OK supervisor sue
    BLOCK elm 4 1-20 -                  OK
    BLOCK oak 2 1-12 elm                OK
    BLOCK ash 6 1-30 oak                OK
    HIRE ann                            OK (Ann's token)
    HIRE bo                             OK (Bo's token)
    MOVE pool ann elm,oak,ash           OK
    MOVE ann bo oak                     ERR split ann
    MOVE ann bo ash                     OK
    OVERRIDE ann ash                    OK
    DISMISS bo                          OK
    SHOW                                reset
                                        territory pool unassigned 1 30 6 36
                                        territory ann working 2 32 6 38
                                        territory bo leaving 0 0 0 0
                                        block ash pool bo 6 1-30 oak
                                        block elm ann ann 4 1-20 oak
                                        block oak ann ann 2 1-12 ash,elm
                                        proposal 1 pool ann ash
                                        sync 9
                                        OK
    ACCEPT 1                            OK

## How blocks change hands
A block's *owner* is the worker whose territory it's in, or `pool`. Its *holder* is the one worker
that it's active for. A move changes the owner at once. The holder stays the same, and can go on
reporting visits, until they release the block or a supervisor overrides. Then the owner becomes the
holder. A block that nobody holds is active for its new owner right away.

When a worker leaves, their territory goes to the pool, and supervisors get a *proposal*. In it, the
bordering territory with the least work takes the next block, until none can reach another. There's
one proposal at a time. The server works it out again as territories change, and gives it a new
number if it differs, so the open one can always be accepted.

## The protocol
A request is one line of words, and its reply is a line that begins with `OK` or `ERR`. A name is 1
to 32 lower-case letters, digits and dashes, and doesn't begin with a dash. A list has commas and no
spaces. A block's addresses are numbered, as on its address list, and are written like `1-3,7`.

| Who | Request | What it does |
|-|-|-|
| anyone | `AUTH token` | Signs in. It has to be the first line |
| anyone | `SHOW` | Sends a snapshot |
| anyone | `WATCH` | Sends a snapshot, and from then on whatever changes |
| supervisor | `BLOCK name travel addresses neighbors` | Adds a block to the pool. List just the neighbors that are already on the map, or `-` for none, and each gets the border too |
| supervisor | `REMOVE block` | Removes a block that nobody holds, as when it was entered wrongly |
| supervisor | `HIRE worker` | Adds a worker, and replies with their token |
| supervisor | `TOKEN worker` | Replaces a worker's token, and replies with the new one |
| supervisor | `DISMISS worker` | Moves their territory to the pool. They're `leaving` until they hold no blocks |
| supervisor | `MOVE from to blocks …` | Moves blocks between workers or `pool`. Repeat the three words to make several transfers as one trade |
| supervisor | `OVERRIDE worker blocks` | Ends that worker's hold on blocks that were moved away from them. `*` is all such blocks |
| supervisor | `ACCEPT number`, `DECLINE number` | Makes the proposed move, or leaves its blocks in the pool |
| worker | `VISIT block address` | Records a finished visit in a block that they hold |
| worker | `RELEASE blocks` | Gives up blocks that were moved away from them |
| worker | `RESIGN` | Moves their territory to the pool, and releases all that they hold |

A refused request changes nothing. Its reply is `ERR reason`, often with the block or worker that's
in the way, and src/rejection.stet explains the reasons. For example, `ERR stale oak` means that oak
isn't where the move said, usually because another supervisor got there first. `ERR unavailable`
means that nothing was saved, so try later. After `ERR unsure` or no reply, look before you retry,
though a VISIT is always safe to repeat.

The server closes the connection after `ERR token`, `ERR unknown`, or a line `BYE reason`, where the
reason is `token`, `idle`, `too_long`, `full` or `shutdown`.

### Mirrors
Snapshots and changes are lines in lower case. Each of the first three replaces any earlier line
that began with the same two words.

| Line | Meaning |
|-|-|
| `territory name status blocks addresses travel workload` | The work that's left, for a worker or the pool. The status is `working`, `leaving` or `unassigned` |
| `block name owner holder travel addresses neighbors` | A block and its unvisited addresses. `-` is nobody, or an empty list |
| `proposal number from to blocks …` | The open proposal, written as MOVE takes it |
| `drop kind name` | Forget that line, if you have it |
| `reset` | Forget everything, since a snapshot follows |
| `sync revision` | Your copy is now the district as it was after that many commands |

Supervisors get every line. A worker gets every territory, but only the blocks that they own or
hold, and a block that they hold but don't own is one to release. A client that's watching gets its
own command's changes before the reply. One that falls behind skips ahead, and may get a `reset`.

### Limits
There can be 50,000 blocks and 5,000 workers. A block can have 256 neighbors, addresses up to 10,000
and a travel cost up to 1,000,000. A request can be 64 KB.

## What's proved
These are proved for all inputs, assuming that the store's tables work as documented.
- No saved change leaves a territory in pieces.
- An accepted move takes just the blocks that it names, from and to where it says, and changes no
  block's addresses.
- A worker holds a block until they release it or resign, or a supervisor overrides their hold.
- A visit is recorded exactly when the worker holds the block and the address is unvisited, and it
  removes just that address. Apart from a supervisor adding or removing a block that nobody holds,
  no other command changes the addresses or which blocks exist.
- No worker's command moves a block, except that resigning sends their own to the pool.

A block has one field for its owner, so it can't be in two territories, or in none and not the pool.

Three rules are checked on every change, and nothing is saved if one is broken. Each workload is the
sum of its blocks' work, a block's unvisited addresses never grow, and no block is left with a
worker who has gone.

The rest is only tested, much of it against a plain model (src/model.tests) or with simulated races
and crashes (src/main.tests). That includes parsing, signing in, that MOVE and VISIT hand their
arguments to the proved code, how a block's work is counted, that borders run both ways, that a fair
move isn't refused, proposals, mirrors and what they hide from workers, and that confirmed commands
survive a crash. test/largest.py runs the built server with the most blocks and workers.
