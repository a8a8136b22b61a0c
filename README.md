# Census Workload Map

This is a TCP server for the field supervisors of a census, whose temporary workers join and quit
every day. It keeps a map of *blocks*, each with its neighbors, its unvisited addresses and a travel
cost. Each block is in one worker's *territory*, or in the unassigned *pool*.

Any supervisor can draw the map and move blocks, and workers report their visits. The server keeps
each territory connected, and shows everyone the work that's left. It proposes who should take over
when a worker leaves, or how to even out the workloads. Whatever it confirms is on disk.

A block's *workload* is its unvisited addresses plus its travel cost, which is counted in visits
too. A block with no addresses left costs nothing.

## Running it

    stet build
    SUPERVISORS=sue:choose-a-long-random-token tmp/main --listen 127.0.0.1:7400 --data data

`SUPERVISORS` is a comma-separated list of `name:token` pairs. Nothing is encrypted, so clients on
other machines should connect through a VPN or a TLS tunnel. A token that would make the `AUTH` line
look like an HTTP request, such as `/x HTTP/1.1`, can't sign in.

SIGTERM shuts the server down, and it exits with 0. It exits with 2 for a bad setting, 3 if another
server is using the data, 4 if the data is damaged, and 1 for any other failure. If the data's
journal is cut short after a kill, its last command may be lost, and the log then says that it was
torn. An older build refuses data that it would lose any of, and leaves it unharmed.

### A first day
Start on an empty data folder, and open a terminal each for Sue, Ann and Bo. When it's first
someone's turn, run `nc 127.0.0.1 7400` in theirs, and sign in within 30 seconds. Type the lines in
the middle, and you'll get those on the right. `ANN-TOKEN` and `BO-TOKEN` stand for the tokens that
the server makes up.

Sue draws a street of three blocks, hires two workers, and gives the street to Ann:

    Sue  AUTH choose-a-long-random-token  OK supervisor sue
    Sue  BLOCK elm 4 1-20 -               OK
    Sue  BLOCK oak 2 1-12 elm             OK
    Sue  BLOCK ash 6 1-30 oak             OK
    Sue  HIRE ann                         OK ANN-TOKEN
    Sue  HIRE bo                          OK BO-TOKEN
    Sue  MOVE pool ann elm,oak,ash        OK

Ann visits an address. Sue can't give Bo the middle block, since that would split Ann's territory,
so she gives him the last one. He can start on it once Ann has released it:

    Ann  AUTH ANN-TOKEN                   OK worker ann
    Ann  VISIT elm 1                      OK
    Sue  MOVE ann bo oak                  ERR split ann
    Sue  MOVE ann bo ash                  OK
    Bo   AUTH BO-TOKEN                    OK worker bo
    Bo   VISIT ash 7                      ERR not_held ash
    Ann  RELEASE ash                      OK
    Bo   VISIT ash 7                      OK

Bo resigns. Sue looks at the district, and accepts the proposal that Ann take his block:

    Bo   RESIGN                           OK
                                          BYE token
    Sue  SHOW                             reset
                                          territory pool unassigned 1 29 6 35
                                          territory ann working 2 31 6 37
                                          block ash pool - 6 1-6,8-30 oak
                                          block elm ann ann 4 2-20 oak
                                          block oak ann ann 2 1-12 ash,elm
                                          proposal 1 pool ann ash
                                          sync 11
                                          OK
    Sue  ACCEPT 1                         OK

## How blocks change hands
A block's *owner* is the worker whose territory it's in, or `pool`. Its *holder* is the one worker
that it's active for. A move changes the owner at once. The holder stays the same, and can go on
reporting visits, until they release the block or a supervisor overrides. Then the owner becomes the
holder. A block that nobody holds is active for its new owner right away.

When a worker leaves, their blocks go to the pool, where they're *waiting* until they're given to a
worker or declined. Supervisors get a *proposal* for the waiting blocks. In it, the bordering
territory with the least work takes the next block, until none can reach another.

There's one proposal at a time. The server works it out again as territories change, and gives it a
new number if it differs, so the open one can always be accepted. A departure that leaves more than
1,000 blocks waiting always uses up a number, even if the proposal says the same or there is none.
That proposal is *deferred*: it's only worked out when a supervisor looks or a command needs it, but
from the work that there was at the departure.

### Evening out the workloads
`BALANCE percent` asks for a *plan*, which is a proposal that also gives work to new hires and
relieves the busiest. The percent, 1 to 50, is the least relief that's worth a handover.

This goes on from the first day, in the same terminals. Ann has all three blocks, and a workload of
72. Sue hires Cy, and asks for a plan:

    Sue  HIRE cy                          OK CY-TOKEN
    Sue  BALANCE 10                       OK 2 1 37
    Sue  SHOW                             reset
                                          territory pool unassigned 0 0 0 0
                                          territory ann working 3 60 12 72
                                          territory cy working 0 0 0 0
                                          block ash ann ann 6 1-6,8-30 oak
                                          block elm ann ann 4 2-20 oak
                                          block oak ann ann 2 1-12 ash,elm
                                          proposal 2 ann cy ash
                                          sync 14
                                          OK
    Sue  ACCEPT 2                         OK
    Sue  BALANCE 10                       ERR nothing
    Ann  RELEASE ash                      OK

`OK 2 1 37` says that plan 2 moves one block, and that the largest workload would then be 37.
`ERR nothing` means that every block would end with its present owner, and changes nothing.

A plan goes by owners, whoever holds the blocks, and only working workers take part. One who owns no
block is *empty*. The *spare* blocks are the waiting ones, or with `BALANCE percent all`, the whole
pool. Ties go to the first name, and a group of blocks goes by its first.

1. Each connected patch of spare blocks that has work left, heaviest first, goes whole to the next
   empty worker by name, while any remain.
2. The other spare blocks are shared out as in the server's own proposal.
3. Then come rounds, until one changes nothing, and 20 at most. In each, every worker has a turn to
   give, busiest first as the round began. Their partner is the least busy of those who border them
   or are empty.

In a turn, the giver's blocks are ordered by their distance from the partner, in borders crossed
within the giver's territory. For an empty partner, that's measured from the giver's first block. A
*cut* gives the partner the first one or more, but never all. If the rest is in pieces, the giver
keeps just the heaviest. The best cut makes the larger of the two workloads smallest, and on a tie
is the shortest. It's made only if that larger workload is below the giver's present one by at least
the percent.

A plan replaces any open proposal, always under a new number. `DECLINE` just withdraws it, and no
block stops waiting. An accepted `MOVE`, `DISMISS`, `RESIGN` or `REMOVE` withdraws it too, and so
does an `UNLINK` of a border that it needs, or a `BLOCK` that brings a waiting block back. It
outlasts any other command but `BALANCE`, and a crash. Once it has gone, the server works out its
own proposal afresh, under a new number.

A plan needn't end up even, since each worker only tries one partner. Sharing a whole grid of 50,000
blocks among 5,000 empty workers left the busiest with 13 times the average, and more plans only
brought that down to 7 times.

The percent applies to each cut and not to the plan, so a plan can leave workers idle when an even
split exists. Take a block with ten others that border only it, each with a workload of 10, and
eleven empty workers. `BALANCE 10 all` gives one worker all 110, and once that's accepted,
`BALANCE 10` gets `ERR nothing`. `BALANCE 9` gives everyone 10.

### Correcting a block
To correct a block's travel cost, its addresses or a missing border, `REMOVE` it and add it again.
That's also the only way to undo a mistaken `VISIT` or `UNLINK`, and it can take five commands:
`MOVE` the block to the pool with any that it would cut off, `OVERRIDE` the hold on it, `REMOVE` it,
add it with `BLOCK`, and `MOVE` it back. Its unvisited addresses and its borders have to be typed
again, and a slip there loses some.

If the block was waiting, it's waiting again as soon as its name is next added, whatever came
between, even a restart. That `BLOCK` withdraws a plan, as `REMOVE` does, and the server works out
its own proposal afresh.

A corrected block that's given a different name is a new block of the pool, and isn't waiting. The
server won't propose it, so `MOVE` it to a worker, or send `BALANCE percent all`.

### Removing a border that can't be walked
If a river or a railway runs between elm and oak, send `UNLINK elm oak`. The blocks can be anywhere,
even in a handover, and keep their owners, holders and work.

- If a territory would be in pieces without that border, the reply is `ERR split ann`, and the
  border stays. `MOVE` the blocks on one side to another worker or the pool, and send it again.
- The open proposal stays as it is, under the same number, as long as it can still be accepted. If
  accepting it would now split a territory, it's withdrawn, and the server works out its own afresh.

### Dismissing someone who isn't trusted
A dismissed worker can still report visits in the blocks that they hold, and no command undoes a
visit. So send these, in this order:

1. `TOKEN ann` shuts her out on every connection. Don't pass the new token on.
2. `DISMISS ann` moves her territory to the pool.
3. `OVERRIDE ann *` ends her hold on every block, and then she has gone. If she held none, she went
   at the last step, and this gets `ERR no_worker ann`.

## The protocol
A request is one line of words, and its reply is a line that begins with `OK` or `ERR`. A name is 1
to 32 lower-case letters, digits and dashes, and doesn't begin with a dash. A list has commas and no
spaces. A block's addresses are numbered, as on its address list, and are written in rising
order, like `1-3,7`.

| Who | Request | What it does |
|-|-|-|
| anyone | `AUTH token` | Signs in. It has to be the first line |
| anyone | `SHOW` | Sends a snapshot |
| anyone | `WATCH` | Sends a snapshot, and from then on whatever changes |
| supervisor | `BLOCK name travel addresses neighbors` | Adds a block to the pool. List just the neighbors that are already on the map, or `-` for none, and each gets the border too |
| supervisor | `REMOVE block` | Removes a block that nobody holds, as when it was entered wrongly |
| supervisor | `UNLINK block block` | Removes the border between two blocks, named in either order |
| supervisor | `HIRE worker` | Adds a worker, and replies with their token |
| supervisor | `TOKEN worker` | Replaces a worker's token, and replies with the new one |
| supervisor | `DISMISS worker` | Moves their territory to the pool. They're `leaving` until they hold no blocks |
| supervisor | `MOVE from to blocks …` | Moves blocks between workers or `pool`. Repeat the three words to make several transfers as one trade |
| supervisor | `OVERRIDE worker blocks` | Ends that worker's hold on blocks that were moved away from them. `*` is all such blocks |
| supervisor | `BALANCE percent`, `BALANCE percent all` | Proposes a plan to even out the workloads, and replies with its number, how many blocks it moves and the largest workload that it leaves |
| supervisor | `ACCEPT number`, `DECLINE number` | Makes the proposed move, or leaves its blocks where they are |
| worker | `VISIT block address` | Records a finished visit in a block that they hold |
| worker | `RELEASE blocks` | Gives up blocks that were moved away from them |
| worker | `RESIGN` | Moves their territory to the pool, and releases all that they hold |

### Errors
A refused request changes nothing. Its reply is one of these, with the block or worker that's in the
way.

| Reply | Meaning |
|-|-|
| `ERR token` | The first line isn't `AUTH` with a valid token, or the token is no longer valid. The connection is closed |
| `ERR unknown` | The line isn't a command, as when it's empty or in lower case. The connection is closed |
| `ERR usage`, `ERR usage what` | The command has the wrong words, or one is malformed or out of range. `what` is `block`, `worker`, `travel`, `addresses`, `address`, `percent` or `proposal`, or `territory` for a move to where the blocks come from |
| `ERR forbidden` | A worker gave a supervisor's command, or a supervisor gave a worker's |
| `ERR exists name` | A block or a worker already has that name |
| `ERR full blocks`, `ERR full workers` | There's no room for another |
| `ERR no_block block`, `ERR no_worker worker` | There's no such block or worker |
| `ERR leaving worker` | The worker has been dismissed, and can't be given blocks |
| `ERR twice block` | A `BLOCK`, `MOVE` or `UNLINK` names the block twice |
| `ERR no_border` | The two blocks don't border each other |
| `ERR crowded block` | The block would have too many neighbors |
| `ERR in_use block` | The block can't be removed, because someone holds it |
| `ERR stale block` | The block isn't where the move said, usually because another supervisor got there first |
| `ERR stale proposal` | No open proposal has that number |
| `ERR split worker` | The worker's territory would be in pieces |
| `ERR not_held block` | The worker doesn't hold the block |
| `ERR not_moved block` | The block is still in the worker's territory, so there's nothing to hand over |
| `ERR not_due block` | The address isn't among the block's unvisited ones |
| `ERR nothing` | The plan would leave every block with its present owner |
| `ERR unavailable` | Nothing was saved, as when disk or memory is short, so try later. After `AUTH`, it usually means that too many wrong tokens have come from that address, and the connection is closed |

`ERR unsure` isn't a refusal: the command may have been saved. After that or no reply, look before
you retry, though a `VISIT` is always safe to repeat.

The server also closes the connection after a line `BYE reason`, where the reason is `token`,
`replaced`, `idle`, `too_long`, `full` or `shutdown`.

### A worker's connections
A worker, whether working or leaving, has at most four signed-in connections. One that has ended
doesn't count, and nor does one whose token is no longer valid. Supervisors have no such limit.

A fifth sign-in gets its usual `OK`, and whichever of the other four signed in first gets
`BYE replaced` and is closed within five seconds. That one begins no further request. A command
that's under way happens whole or not at all, and any reply comes before the `BYE`. A client that
isn't reading may miss both. Nothing else changes, and no other client is told.

Clients that haven't signed in, or a burst of sign-ins that comes faster than connections close, may
still fill the server for a while. A new client then gets `BYE full`.

### Mirrors
Snapshots and changes are lines in lower case. Each of the first three replaces any earlier line
that began with the same two words.

| Line | Meaning |
|-|-|
| `territory name status blocks addresses travel workload` | The work that's left, for a worker or the pool. The status is `working`, `leaving` or `unassigned` |
| `block name owner holder travel addresses neighbors` | A block and its unvisited addresses. `-` is nobody, or an empty list |
| `proposal number from to blocks …` | The open proposal, written as MOVE takes it |
| `drop kind name` | Forget that line, if you have it |
| `reset` | Forget everything, since a snapshot follows |
| `sync revision` | Your copy is now the district as it was after that many commands |

Supervisors get every line. A worker gets every territory, but only the blocks that they own or
hold, and a block that they hold but don't own is one to release. A client that's watching gets its
own command's changes before the reply. When other people's commands come close together, it gets
them in one update, which waits up to 1 ms for every ten watchers, and 0.75 s at most. One that
falls behind skips ahead, and may get a `reset`.

A worker who has gone, or whose token is replaced, gets `BYE token` in place of that last change, so
their client should then forget its copy.

## Limits
There can be 50,000 blocks and 5,000 workers. A block can have 256 neighbors, addresses up to 10,000
and a travel cost up to 1,000,000. A request can be 64 KB.

### How long the largest jobs take
Every other command waits while one runs. These times are only a guide, and are for a map of 50,000
blocks. An *ordinary* block has up to four neighbors and a few runs of addresses, and a *crowded*
one has 256 neighbors. A *heavy* one had 10,000 addresses, and every other one has been visited.

| Job | Ordinary | Crowded | Heavy |
|-|-|-|-|
| Dismissing a worker who has them all | 0.5 s | | 25 s, 11 GB |
| Restarting after that, and an `OVERRIDE` | | | 33 s |
| Working out a deferred proposal | 0.1 s | 1.5 s | |
| `BALANCE 1 all`, for 5,000 empty workers | 1 s, under 100 MB | 12 s, 1 GB | 2.5 s |
| Accepting that plan | 1 s | | 34 s, 10 GB |
| A plan for 100 workers, with nine tenths finished | | 17 s | |
| `UNLINK` in a territory or a proposal that has them all | under 0.1 s | 1 s | |
| The same, if the proposal has to be worked out again | 0.3 s | 5 s | |

| With a crew of 5,000 | Time |
|-|-|
| Dismissing them in turn, with ten blocks each | 5 s |
| The same, on a connection that's watching | 5 to 6 minutes |
| A backlog of 200 visits, while all watch | under 0.5 s, and 1 s more to reach them all |
| Moving 8,000 blocks, or accepting a plan of that size, while all watch | 10 to 16 s |
| All sending `WATCH` at once, as after a restart | 34 s for the last snapshot |

A supervisor who watches while dismissing a crew gets every proposal, and waits for each. So send
those dismissals on a connection that isn't watching.

### When memory is short
A command that runs out of memory gets `ERR unavailable`, or `ERR unsure` if it may have been saved.
The connection stays open, and the server's log gives the reason. With `STET_MEMORY=1G`, that
happens to a `DISMISS`, `RESIGN` or `MOVE` of 4,000 blocks that each have 5,000 separate addresses.
Then either:

- Give the server more memory, by starting it again with a higher `STET_MEMORY` or on a larger
  machine.
- Move the territory to the pool in parts first, such as 50 blocks at a time, and then `DISMISS` the
  worker. `OVERRIDE` their hold in parts too. Blocks that were moved like this aren't waiting, so
  the server won't propose them, and you have to give them out yourself.

The server keeps the last 10,000 versions of blocks for its mirrors, so moving that many addresses
can itself fill its memory. A command that adds data then gets `ERR unavailable`, and a restart
clears it.

## What's proved, and what's only tested
Each rule below begins with how it's checked.
- **Proved** means for all inputs, in a district that began empty, assuming that the store's tables
  work as documented. A proof doesn't rule out a panic. One about a command starts once the command
  is parsed and its sender is known.
- **Checked** means that the server tests it on every change, and saves nothing if it's broken.
- **Tested** means that only tests show it.

### The map and its workloads
The claims are in src/state.stet and src/commands.stet. The first four rules are of every saved
change, including any that's added later.
- **Proved:** No territory is left in pieces, and every border runs both ways.
- **Proved and checked:** Each workload's blocks, addresses and travel are exactly the sums over its
  blocks, where a finished block has no travel.
- **Proved and checked:** A block that stays on the map keeps its travel cost, and never gains an
  address.
- **Checked:** No block is left with a worker who has gone.
- **Proved:** A visit removes just its address. BLOCK adds just its block, with the work and the
  borders that it was given, and REMOVE takes away just a block that nobody holds, with its borders.
  UNLINK takes away just its border. Nothing else changes any addresses, travel costs or borders, or
  which blocks exist.

A block has one field for its owner, so it can't be in two territories, or in none and not the pool.

### Moves and handovers
The claims are in the same two files.
- **Proved:** MOVE moves just the blocks that it lists, from and to where it says, and ACCEPT does
  the same for the proposal that now has its number. DISMISS and RESIGN send just that worker's
  territory to the pool. Nothing else changes a block's owner.
- **Proved:** A block only becomes active for its owner, and does so at once if nobody held it.
- **Proved:** A worker holds a block until they release it or resign, or a supervisor overrides
  their hold. Each of those hands it to its owner.

### Proposals
The claims are in src/commands.stet and src/state.stet.
- **Proved:** A visit, a release, an override, a hire, a new token or a BLOCK that brings no waiting
  block back leaves the open proposal as it is, even a deferred one.
- **Proved:** UNLINK leaves the open proposal as it is, unless accepting it would now split a
  territory.
- **Proved:** A proposal's number never goes down, and a different proposal always has a higher one.
- **Proved:** BALANCE opens a plan under the next number, in place of any open proposal. ACCEPT,
  DECLINE, MOVE, DISMISS, RESIGN, REMOVE and a BLOCK that brings a waiting block back each withdraw
  a plan.
- **Proved:** What's saved is never two kinds of proposal at once, or part of an earlier one.
- **Tested:** The open proposal can always be accepted, so UNLINK withdraws one that needed the
  border.
- **Tested:** The server's own proposal shares out the waiting blocks as described above.
- **Tested:** A leaver's block goes on waiting when it's corrected, or when a plan is declined.

### Plans
The claims are in src/draft.stet, and are about the rounds, which are a plan's third step.
- **Proved:** Nobody ends the rounds with more work than the busiest had before them, or less than
  the least busy had.
- **Proved:** The rounds leave nobody empty who had a territory.
- **Proved:** A cut is made only if it leaves both workers at least the percent below what the giver
  had.
- **Tested:** A plan reads the territories correctly, shares out the spare blocks as described, and
  finds and makes the best cuts.
- **Tested:** The proposed transfers, and the numbers in BALANCE's reply, match what the rounds
  worked out.

### Who may do what
The claims are in src/commands.stet, src/access.stet and src/main.stet.
- **Proved:** Only a supervisor gives a supervisor's command, and a worker's needs their current
  token.
- **Proved:** A command leaves every worker's token and status alone, apart from the one that it's
  by or about. A worker can't change their own token, or take back a dismissal.
- **Tested:** A command does the right thing to the token and status of the worker that it's about,
  and a release leaves a working worker on the crew.
- **Proved:** A token that's found to be a worker's signs in that worker, and only one that's found
  to be a supervisor's signs in a supervisor.
- **Tested:** The token is read and looked up correctly.
- **Proved:** A connection signs in once, and every snapshot and update that's made for it is for
  that person.

### Refusals
The claims are in src/commands.stet, and are about a sender who is allowed to give the command. Even
a fair one can fail for lack of disk or memory, or by a rule that's checked.
- **Proved:** An UNLINK of two blocks that border each other is refused only if it would split their
  territory.
- **Proved:** A MOVE that names each block once, where it is, and for the pool or someone who is
  working, is refused only if it would split a territory. Anyone on the crew can resign or be
  dismissed.
- **Proved:** A visit is accepted exactly when the worker holds the block and the address is
  unvisited, and a release when they hold each block, no longer own it and name it once.
- **Proved:** Whether a worker's command is refused, and why, depends on no block but those that
  they hold.
- **Tested:** Lines are parsed as described, and a supervisor's refusal gives the right reason.
- **Tested:** A refused command changes nothing.

### Mirrors and snapshots
The claims are in src/mirror.stet.
- **Proved:** A worker's has no proposal, and no line for a block that they neither own nor hold,
  except to drop one that has been theirs.
- **Proved:** No line's text in it depends on any other block, beyond the workloads, the revision
  and the names of their own blocks' neighbors.
- **Tested:** The order and number of its lines give nothing more away, and no other code tells a
  client about blocks. A `reset` does show that much has changed, and nothing checks what timing
  shows.
- **Tested:** A mirror misses nothing, and shows the right values, totals and proposal.
- **Tested:** Updates stop once a worker has gone or their token is replaced.

### A worker's four connections
The claims are in src/seats.stet.
- **Proved:** The server's list of connections never has more than four for one token. A new sign-in
  always gets on the list. It pushes off only that token's oldest, and only if there were four. A
  connection that leaves frees just its own place.
- **Tested:** The real connections follow the list, so one that's pushed off stops and closes.

### Saving
The claims are in src/main.stet and src/talk.stet.
- **Proved:** Only a command changes what's saved, and it succeeds only once the store has confirmed
  it.
- **Proved:** A request to write, other than HIRE or TOKEN, succeeds only if the command that it
  asked for was carried out in its sender's name.
- **Tested:** The same goes for HIRE and TOKEN, so a worker who sends either is refused.
- **Tested:** A fair command is saved, and survives a crash once it's confirmed.
- **Tested:** A command that fails gets `ERR` and never `OK`, even when memory runs out.
- **Tested:** Commands and updates stay quick with the largest map and crew.

## The tests
`stet prove` checks the proofs, and `stet test --scripts` runs these tests and the smaller ones
beside each module.
- src/model.tests compares every command that writes with a plain model, on maps of unequal blocks
  with any borders, and checks each proposal's balance.
- src/plan_model.tests compares plans with a slow model that tries every cut. It also accepts them,
  and checks who is left with what.
- The files in src/scenes/ run the server with simulated races, crashes, mirrors that fall behind,
  and connections that come and go in any order. One of them plays this page's examples.
- The scripts in test/ run the built server with the most blocks and workers, a crew that leaves or
  watches, a phone that keeps signing in, too little memory, and a second server on the same data.

The two scripts in slow/ are run by hand, and each says how.
