# Building Envelope Review

This is a TCP server for a meeting on whether a building may have consent. The architects and the
consent officers, who are called the team, move and resize blocks on a sloping plot. Each change
makes a numbered revision, and everyone gets a report on how it meets the office's limits for
height, floor area and distance from the boundary. Each neighbor also gets the shadow on their own
plot, and can agree to a closer wall. A change can be tried before it's made, and undone afterward.
The meeting is saved, so it can carry on after a restart.

## Running a meeting
Describe the plots, the limits and the people in a [site file](#the-site-file). Give each person a
token, which you make from 16 random bytes, and list those in `TOKENS` as `name:token` pairs. Then
start the server, with a data folder that's just for this meeting. This runs the example site:

    stet build
    TOKENS=ada:ada-0123456789abcdef,keller:keller-0123456789abcdef \
      tmp/main --listen 127.0.0.1:7400 --site example/site.json --data data

It prints some [warnings](#for-the-office), and then says that it's listening. Now paste this into
another bash. Ada is the architect, and Keller is a neighbor.

    exec 3<>/dev/tcp/127.0.0.1/7400 4<>/dev/tcp/127.0.0.1/7400
    ada() { echo "$1" >&3; sleep 0.2; }
    keller() { echo "$1" >&4; sleep 0.2; }
    ada '{"type":"join","token":"ada-0123456789abcdef"}'
    keller '{"type":"join","token":"keller-0123456789abcdef"}'
    ada '{"type":"add","name":"house","x":200,"y":500,"width":1000,"depth":800,"floors":2}'
    keller '{"type":"agree","seen":2}'
    ada '{"type":"reshape","seen":3,"name":"house","to":{"roof":50}}'
    timeout 1 cat <&4

It prints all that Keller was sent. Revision 1 is the empty plot. In revision 2, Ada's house is 2 m
from him, which is a breach. In revision 3 he has agreed to it, and there's none. In revision 4 she
has raised the roof, so his agreement has lapsed and the breach is back.

Stop the server with Ctrl-C. To run the example again, delete the folder `data` first.

## For the office
**Get the survey right.** Neighbors' plots aren't checked against each other, so they may overlap.
If one is drawn over another, the wrong person could be named on a side, and agree to a wall there.

**Use a tunnel on a network that you don't trust,** since connections aren't encrypted.

**A neighbor can hold up a trial.** Each time that they withdraw or promise afresh, it gets a new
number. So one who keeps doing both makes the team's `take` stale.

**Check the revision after you copy or restore the data folder.** Join, and see that the report is
the last one that the meeting had. A file that's cut short opens at an earlier revision, with only a
line in the log. A withdrawn agreement could then stand again, and revision numbers be used twice.

**Allow 1 GB of memory for a very large site.** The example needs less than 100 MB, but a long
meeting with 32 neighbors, 8 suns and 64 blocks reached 530 MB, and contrived plots took up to 5 GB.
The limit is the machine's or the container's, unless you set one, as in `STET_MEMORY=1G`. A server
that runs short refuses changes as `unavailable` and drops connections, until you restart it.

The server starts despite these warnings, which it writes to standard error:

| Warning | What to do |
|-|-|
| "otto has no token" | That person can't join. If they should, add them to `TOKENS` |
| `DATA_THERE` | The data folder had no meeting, so a new one has begun. From now on, set `DATA_THERE=1`, and the server will refuse to start if the folder is mistyped or lost |
| `BACKUP_SENT` | The server knows of no backup on another machine. If Stet's backup tool sends one, set this to the folder with its receipt. If you need none, or copy the data folder yourself while the server is stopped, set `BACKUP_SENT=none` |

| Exit code | What it means |
|-|-|
| 0 | The server was asked to stop, and did |
| 1 | It couldn't listen, which leaves the meeting as it was, or it failed in a way that isn't listed here |
| 2 | An option, a variable or the site file is wrong, or this release can't use the data |
| 3 | Another server has the data folder, or the folder is older than its last backup |
| 4 | The data is damaged |
| 101, 102, 143 | It hit a bug, ran out of memory, or was stopped partway through a write |

## If you're a neighbor
Your agreement is about the part of the building that's closer to your boundary than the office's
minimum distance. It lapses if that part comes closer, grows taller or slides along.

It also lapses as soon as a block covers any of your garden, which is the ground that's on your plot
and outside the one being built on. You can't agree again until the block is out of it. A block in
somebody else's garden only matters if it's too close to your boundary.

**Anything further back on the plot needs nobody's agreement, and doesn't end yours.** Say that the
minimum is 4 m, and you agree to a house of two floors that's 2 m from you. The architect may then
put an attic on that very house, or a tower behind it, as long as it starts at least 4 m from your
boundary. Your agreement still stands, and only the office's other limits apply. At 3.99 m, the
attic would end it.

Such an attic can still take your sun. Each report has the shadow on your plot, so watch that, and
if you no longer agree, send `{"type":"withdraw"}`. The close wall is then a breach again.

The team may show you a trial, which is a change that hasn't been made. It does nothing to your
agreement, and your name is in its `would_lapse` if making it would end that. To accept trial 1 in
advance, send `{"type":"promise","trial":1}`. If the team takes that trial, your promise becomes
your agreement at that moment, in place of any old one. If the trial ends in any other way, your
promise is void, even if the next trial is just the same. It does nothing for the present design.

**`withdraw` takes back both your promise and your agreement.** If you only meant the promise, send
`agree` again afterward.

The team may undo a change, which counts like any other: if it brings back a closer or taller wall,
your agreement lapses. One that has lapsed stays so until you agree again, even if the change that
ended it is undone. If they undo a trial that you promised on, you've still agreed to it.

## The site file
[example/site.json](example/site.json) is a whole one. Everywhere, lengths are whole centimeters and
areas are square centimeters. x runs east and y north, within 10 km of an origin that you choose.
Walls follow those axes, so for a building at an angle, turn the whole site and its suns.

| Field | |
|-|-|
| `architects`, `officers` | The names of the team, who may edit the building |
| `limits` | The greatest `height` and `floor_area`, and the least `distance` from the boundary |
| `storey_height` | From one floor to the next. The floor of level 0 is at height 0 |
| `ground` | A plane: its `height` at the origin, and its rise per thousand as `east_slope` and `north_slope` |
| `boundary` | The plot's 3 to 64 corners, in order. A corner's `neighbor` shares the side that starts there |
| `neighbors` | Up to 32, each with a `name` and the 3 to 64 corners of their `plot` |
| `suns` | Up to 8, each with a `name`, an `azimuth` clockwise from north and an `elevation`, in degrees |

A side that names a neighbor has to run along their plot, or the server exits with 2. Its ends have
to be within 5 cm of their outline, and so does every spot between that isn't on their plot.

To change the site, edit the file and restart the server. It takes effect once the server listens,
before anyone is sent anything.

## The protocol
Each message is one line of JSON, whose `type` says what it is. Begin with `join`. The server sends a
`welcome` with your `name`, your `role` and the `site`, then the latest `report`, and then one for
each new revision. It also sends each [trial](#trials).

A line that you send may have 32,768 bytes, not counting its ending. A longer one is refused as
`bad_request`, and then the connection closes.

| Request | Who | Fields |
|-|-|-|
| `join` | anyone | `token` |
| `add` | the team | `name`, the south-west corner's `x` and `y`, `width`, `depth` and `floors`. Optionally the `level` of the lowest floor, and what the `roof` adds to the height |
| `reshape` | the team | `seen`, `name` and `to`, which has any of `add`'s numbers |
| `remove` | the team | `seen`, `name` |
| `agree` | a neighbor | `seen` |
| `withdraw` | a neighbor | none |
| `try` | the team | `seen`, and `edits`, a list of one or more `add`, `reshape` and `remove` requests without their own `seen` |
| `promise` | a neighbor | `trial`, any number that the open trial has had |
| `take`, `drop` | the team | `trial`, the open trial's latest number |
| [`undo`](#undoing) | the team | `seen` |

`seen` is the revision that you were looking at. An edit is refused as `stale` if somebody else has
since changed that block, and an agreement is if a block that's now beside you has changed. A block
is beside you if it's too close to one of your sides, or in your garden.

Each later request gets one reply, in order, though reports may come between. It's `accepted` with
the new `revision`, or with `trial` if it made none, once that's on disk. Or it's `refused` with a
`reason` and a `detail`. If the connection ends with no reply, join again and read the report and
any trial.

| `reason` | |
|-|-|
| `bad_request` | The line isn't a request |
| `not_joined` | The first line isn't a `join` with the token of someone in the site file |
| `try_later`, `too_many_connections` | You've made too many requests, or have too many connections |
| `not_allowed` | Your role can't make that request |
| `no_such_revision`, `no_such_block` | There has been no revision `seen`, or no block has that `name` |
| `stale` | What you were looking at has changed |
| `name_taken`, `too_many_blocks` | The block can't be added |
| `nothing_close`, `outside_plot` | There's no wall to agree to, or a block beside you is outside the plot |
| `no_agreement`, `nothing_to_undo` | There's nothing to withdraw, or to undo |
| `unavailable` | The change couldn't be saved, and wasn't made |

A neighbor's repeat is refused just as a first request would be. Otherwise it's accepted, but it
changes nothing, and nobody is sent a report or a trial for it.
- An `agree` is a repeat if your agreement stands, and the blocks beside you have just the
  footprints and tops that you agreed to, in any order. Its reply has the latest `revision`.
- A `promise` is a repeat if yours is on the open trial already. Its reply has that trial's latest
  number.

| In a `report` | |
|-|-|
| `revision`, `blocks` | Exactly what was measured |
| `breaches` | How many there are |
| `heights` | For each `block`, from its top to the lowest ground under it, rounded up |
| `floor_area` | The total, and the `level` and `area` of each of the `storeys` |
| `distances` | For each `side`, counted from 0, its `neighbor`, the distance to the nearest block, rounded down, and the blocks that are `too_close` |
| `outside_plot` | The blocks that aren't wholly on the plot, each of which is a breach |
| `agreements` | Whether each `neighbor`'s `stands`, and the revisions that it was `agreed_at` and `lapsed_at` |
| `shadows` | For each `neighbor` and `sun`, the `area` on the plan, and `patches`, each a list of corners with `x` and `y` |

A height, floor area or distance has `measured`, `limit` and a `verdict`, which is `ok`, `breach` or,
for a distance, `agreed`. A field that has no value is left out. So a street has no `neighbor`, a
distance has no `measured` while there are no blocks, and an agreement that stands has no
`lapsed_at`.

Patches are convex and don't overlap, except that rounding their corners to whole centimeters can
dent one slightly. A neighbor is sent only their own shadows. The others aren't a secret, since
everyone gets the site and the blocks that they come from.

## Trials
A trial shows everyone what some edits would do, and changes nothing until it's taken.

    {"type":"try","seen":3,"edits":[{"type":"reshape","name":"house","to":{"floors":3}}]}

The edits apply in order to the latest design, and the first that would be refused refuses the whole
`try`. Agreements are judged only on the finished building. One trial is open at a time, and a new
one replaces it. Trials are numbered from 1, and no number is used twice.

Everyone is sent a `trial` message, including those who join later. It has all that their own report
would have if the trial were taken now, with these in place of `revision`:

| In a `trial` | |
|-|-|
| `trial`, `by` | Its number, and who tried it |
| `based_on` | The latest revision. The trial comes after that report, and before any later one |
| `would_lapse` | The neighbors whose agreements stand now and wouldn't then, in the site file's order |
| `promised` | The neighbors who have promised, in the same order |

A `promise` is refused as `nothing_close` or `outside_plot` just as `agree` would be on the trial's
blocks. After each accepted `promise`, `agree` or `withdraw` that isn't a repeat, the open trial is
measured again and sent under the next number. A `withdraw` makes no revision if there was only a
promise to take back.

- `take` makes the trial one revision, in which its promises become agreements. The blocks that its
  edits name count as changed by whoever takes it.
- `drop` ends it, and sends everyone `dropped` with that `trial`.
- An ordinary edit, an `undo` or a changed site file ends it too, and the report is the only notice
  of that. A plain restart keeps the trial and its promises.

So a client shows a trial until it gets a `report`, another `trial` or `dropped`. One that falls far
behind may miss trials that are over. A `promise`, `take` or `drop` with the wrong number is
`stale`, but the wrong role is `not_allowed` first.

## Undoing
Anyone in the team can put the building back just as it was before the last change, whoever made it.

    {"type":"undo","seen":4}

A change is an accepted `add`, `reshape`, `remove` or `take`, even one that altered nothing, and a
`take` is undone whole. The undo makes a new revision, whose report everyone gets, and ends any open
trial. It only puts back blocks, so the site stays as it is, and no agreement comes back.

Another `undo` goes one change further back. An `undo` can't itself be undone, and there's no redo.
After a new change, `undo` takes that one back, and then goes on with the earlier ones that haven't
been undone. Up to 20 changes are remembered, and one more forgets the oldest for good. A restart
forgets none, even after a crash or with a changed site file.

The first of these that applies refuses an `undo`, and nothing changes:

| Reason | |
|-|-|
| `not_allowed` | You aren't in the team |
| `no_such_revision` | There has been no revision `seen` |
| `stale` | There has been a change or an `undo` since `seen`, even your own. So a request that's sent twice only undoes once |
| `nothing_to_undo` | No change is remembered |

## What's proved
- **Floor area.** Each square centimeter of floor counts exactly once, however the blocks overlap.
- **Height and distance.** The height of a block's top is never understated, and its distance from a
  side is never overstated. Each is less than a centimeter out.
- **Verdicts.** A height, floor area or distance is a breach exactly if it's beyond its limit. The
  one exception is the distance to a side whose own neighbor has an agreement that stands.
- **Revisions.** Each saved change to the design takes the next number, and all of a report's
  findings are of the revision that it names.
- **Consent.** Only a neighbor's own `agree`, or their own promise on a trial that's taken, makes
  their agreement stand. An `agree` covers just the blocks beside them, as they saw them.
- **Lapsing.** An agreement only excuses a wall that's too close to a spot of the boundary if an
  agreed block was as tall, and as close to that spot. It lapses in any new revision in which a
  block is found in that garden. While the garden stays clear, it survives any edit that builds
  nothing new or taller too close to that neighbor.
- **Repeats.** A repeated `agree` or `promise` changes nothing in the meeting.
- **Editing.** Only the team can change the building.
- **Trials.** A trial changes neither the design nor any agreement until it's taken. Taking it gives
  just the blocks and findings that its number showed.
- **Undoing.** An `undo` gives back exactly the blocks from before the last remembered change, and
  only if there has been no change or `undo` since its `seen`.
- **Shadows.** Each report or trial that a neighbor is sent has their own, and nobody else's.
- **Starting.** No change is saved until the server listens.

The proofs trust the store, the listener and the JSON library, and they don't rule out a crash. They
follow a meeting from a new data folder on, so they also trust what's read from an existing one.

## What's only tested
Everything else is only tested, and these are the parts that matter most:
- Where a block's top is, given its floors and roof, and whether it's outside the plot or in a
  garden.
- That a wall may move back without ending an agreement, and that filling a gap ends one.
- The shape and area of a shadow.
- Which blocks a trial's edits give, that a promise covers no others, and that `drop` or another
  `try` voids it.
- Who counts as having changed a block after a `take` or an `undo`, which decides what's `stale`.
- Signing in, the limits on clients, and the order in which messages arrive.
- For most requests, that a good one is accepted, and that any other is refused for the right
  reason.
- Reading and checking the site file, putting it to use at a start, and what a restart keeps.

The geometry, and whole meetings with trials and undos, are compared with slow models. Races,
crashes and disk faults run in simulation.

## Speed
test/largest.py runs the largest site, on which a change, an undo, a trial or a promise takes up to
about half a second. So does a change in test/gardens.py, where 63 blocks each cross 32 jagged
plots. While a trial is open, `agree` and `withdraw` can take twice as long, since both the design
and the trial are measured. A contrived agreement is far slower: behind a staircase of 64 agreed
blocks that overlap by 1 cm, along a slanted side, each block adds about 0.1 s to every `add` and
`reshape` at a 4 m distance, and 1 s at 30 m. It adds as much to an undo, and each time that a trial
is measured or taken.

## The code
A request goes from talk to state, where meeting carries it out and report measures the result.

| In src/ | |
|-|-|
| main, talk, seats | Starting the server, handling a connection, and limiting a neighbor's connections |
| protocol, refusal | The messages |
| meeting | What each request does |
| state | What's saved, the rules for every save, and what each client is due |
| review | The design, and the rules that every change keeps. review/ has each kind of change |
| site, building, placed, names | The site file, the blocks, who last changed each, and valid names |
| agreement, envelope | A neighbor's agreement, and what it allows |
| trials, proposal, history | The open trial, its edits, and the changes that can be undone |
| report, trial_report | The findings on a revision or a trial, and who gets which shadows |
| floors, shadows, convex | Floor area, shadows, and the floating point that only shadows use |
| geometry | Exact shapes. geometry/ has distances, outlines, gardens and the check along a side |
| proofs/ | The longer proofs |

A file's tests are beside it, and samples.tests has what they share. src/main.tests and src/scenes/
run the whole server in simulation, and the scripts in test/ run the built one. `stet prove` keeps
its long searches in proofs/, and `stet accept` records the saved types in saved/. NOTES.md has the
rules that must always hold. Before a change lands, run these:

    stet prove --thorough
    stet test --thorough --scripts
