# Building Envelope Review

A TCP server for a consent meeting. An architect and the officers move and resize blocks on a
sloping plot. After each change, everyone gets a report on that revision's height, floor area and
boundary distances. Each neighbor also gets the shadow on their own plot, and can agree to a closer
wall. A change can be tried before it's made, and undone afterward. The design is saved, so a
meeting can carry on after a restart.

## Running it

    stet build
    TOKENS=ada:ada-0123456789abcdef,keller:keller-0123456789abcdef \
      tmp/main --listen 127.0.0.1:7400 --site example/site.json --data data

`TOKENS` has a `name:token` pair for each person in the site file. Make real tokens from 16 random
bytes. The server starts even if some are missing, but first writes a line such as "otto has no
token" to standard error for each. Connections aren't encrypted, so use a tunnel on a network that
you don't trust.

The site file takes effect once the server listens, before anyone is sent anything. A start that
can't listen exits with 1, and leaves the meeting as it was.

In another bash, Ada puts a house 2 m from Keller, which is a breach. Keller agrees to it. Then Ada
raises the roof, so the agreement lapses and the breach is back.

    exec 3<>/dev/tcp/127.0.0.1/7400 4<>/dev/tcp/127.0.0.1/7400
    ada() { echo "$1" >&3; sleep 0.2; }
    keller() { echo "$1" >&4; sleep 0.2; }
    ada '{"type":"join","token":"ada-0123456789abcdef"}'
    keller '{"type":"join","token":"keller-0123456789abcdef"}'
    ada '{"type":"add","name":"house","x":200,"y":500,"width":1000,"depth":800,"floors":2}'
    keller '{"type":"agree","seen":2}'
    ada '{"type":"reshape","seen":3,"name":"house","to":{"roof":50}}'
    timeout 1 cat <&4

## If you're a neighbor
Your agreement is about the part of the building that's closer to your boundary than the office's
minimum distance. It lapses if that part comes closer, grows taller or slides along.

It also lapses as soon as a block covers any of your garden, which is the ground that's on your plot
and outside the one being built on. You can't agree again until the block is out of it. A block in
somebody else's garden only matters if it's too close to your boundary.

**Anything further back on the plot needs nobody's agreement, and doesn't end yours.** Say that the
minimum is 4 m, and you agree to a house of two floors that's 2 m from you. The architect may then
put an attic on that very house, or a tower behind it, as long as it starts at least 4 m from your
boundary. Your agreement still stands, and only the office's other limits apply. At 3.99 m, the
attic would end it.

Such an attic can still take your sun. Each report has the shadow on your plot, so watch that, and
if you no longer agree, send `{"type":"withdraw"}`. The close wall is then a breach again.

The team may show you a trial, which is a change that hasn't been made. It does nothing to your
agreement, and your name is in its `would_lapse` if making it would end that. To accept trial 1 in
advance, send `{"type":"promise","trial":1}`. If the team takes that trial, your promise becomes
your agreement at that moment, in place of any old one. If the trial ends in any other way, your
promise is void, even if the next trial is just the same. It does nothing for the present design.

**`withdraw` takes back both your promise and your agreement.** If you only meant the promise, send
`agree` again afterward.

The team may undo a change, which counts like any other: if it brings back a closer or taller wall,
your agreement lapses. One that has lapsed stays so until you agree again, even if the change that
ended it is undone. If they undo a trial that you promised on, you've still agreed to it.

## The site file
[example/site.json](example/site.json) is a whole one. Everywhere, lengths are whole centimeters and
areas are square centimeters. x runs east and y north, within 10 km of an origin that you choose.
Walls follow those axes, so for a building at an angle, turn the whole site and its suns.

| Field | |
|-|-|
| `architects`, `officers` | The names of the team, who may edit the building |
| `limits` | The greatest `height` and `floor_area`, and the least `distance` from the boundary |
| `storey_height` | From one floor to the next. The floor of level 0 is at height 0 |
| `ground` | A plane: its `height` at the origin, and its rise per thousand as `east_slope` and `north_slope` |
| `boundary` | The plot's 3 to 64 corners, in order. A corner's `neighbor` shares the side that starts there |
| `neighbors` | Up to 32, each with a `name` and the 3 to 64 corners of their `plot` |
| `suns` | Up to 8, each with a `name`, an `azimuth` clockwise from north and an `elevation`, in degrees |

A side that names a neighbor has to run along their plot, or the server exits with 2. Its ends have
to be within 5 cm of their outline, and so does every spot between that isn't on their plot.

## The protocol
Each message is one line of JSON, whose `type` says what it is. Begin with `join`. The server sends a
`welcome` with your `name`, your `role` and the `site`, then the latest `report`, and then one for
each new revision. It also sends each [trial](#trials).

A line that you send may have 32,768 bytes, not counting its ending. A longer one is refused as
`bad_request`, and then the connection closes.

| Request | Who | Fields |
|-|-|-|
| `join` | anyone | `token` |
| `add` | the team | `name`, the south-west corner's `x` and `y`, `width`, `depth` and `floors`. Optionally the `level` of the lowest floor, and what the `roof` adds to the height |
| `reshape` | the team | `seen`, `name` and `to`, which has any of `add`'s numbers |
| `remove` | the team | `seen`, `name` |
| `agree` | a neighbor | `seen` |
| `withdraw` | a neighbor | none |
| `try` | the team | `seen`, and `edits`, a list of one or more `add`, `reshape` and `remove` requests without their own `seen` |
| `promise` | a neighbor | `trial`, any number that the open trial has had |
| `take`, `drop` | the team | `trial`, the open trial's latest number |
| [`undo`](#undoing) | the team | `seen` |

`seen` is the revision that you were looking at. An edit is refused as `stale` if somebody else has
since changed that block, and an agreement is if a block that's now beside you has changed. A block
is beside you if it's too close to one of your sides, or in your garden.

Each later request gets one reply, in order, though reports may come between. It's `accepted` with
the new `revision`, or with `trial` if it made none, once that's on disk. Or it's `refused` with a
`reason` and a `detail` (src/refusal.stet lists them). If the connection ends with no reply, join
again and read the report and any trial.

A neighbor's repeat is refused just as a first request would be. Otherwise it's accepted, but it
changes nothing, and nobody is sent a report or a trial for it.
- An `agree` is a repeat if your agreement stands, and the blocks beside you have just the
  footprints and tops that you agreed to, in any order. Its reply has the latest `revision`.
- A `promise` is a repeat if yours is on the open trial already. Its reply has that trial's latest
  number.

| In a `report` | |
|-|-|
| `revision`, `blocks` | Exactly what was measured |
| `breaches` | How many there are |
| `heights` | For each `block`, from its top to the lowest ground under it, rounded up |
| `floor_area` | The total, and the area of each of the `storeys` |
| `distances` | For each `side`, counted from 0, the distance to the nearest block, rounded down, and the blocks that are `too_close` |
| `outside_plot` | The blocks that aren't wholly on the plot, each of which is a breach |
| `agreements` | Whether each `neighbor`'s `stands`, and the revisions that it was `agreed_at` and `lapsed_at` |
| `shadows` | For each `neighbor` and `sun`, the `area` on the plan, and convex `patches` that don't overlap. A neighbor gets only their own |

A height, floor area or distance has `measured`, `limit` and a `verdict`, which is `ok`, `breach` or,
for a distance, `agreed`. While there are no blocks, a distance has no `measured`.

## Trials
A trial shows everyone what some edits would do, and changes nothing until it's taken.

    {"type":"try","seen":3,"edits":[{"type":"reshape","name":"house","to":{"floors":3}}]}

The edits apply in order to the latest design, and the first that would be refused refuses the whole
`try`. Agreements are judged only on the finished building. One trial is open at a time, and a new
one replaces it. Trials are numbered from 1, and no number is used twice.

Everyone is sent a `trial` message, including those who join later. It has all that their own report
would have if the trial were taken now, with these in place of `revision`:

| In a `trial` | |
|-|-|
| `trial`, `by` | Its number, and who tried it |
| `based_on` | The latest revision. The trial comes after that report, and before any later one |
| `would_lapse` | The neighbors whose agreements stand now and wouldn't then, in the site file's order |
| `promised` | The neighbors who have promised, in the same order |

A `promise` is refused as `nothing_close` or `outside_plot` just as `agree` would be on the trial's
blocks. After each accepted `promise`, `agree` or `withdraw` that isn't a repeat, the open trial is
measured again and sent under the next number. A `withdraw` makes no revision if there was only a
promise to take back.

- `take` makes the trial one revision, in which its promises become agreements. The blocks that its
  edits name count as changed by whoever takes it.
- `drop` ends it, and sends everyone `dropped` with that `trial`.
- An ordinary edit, an `undo` or a changed site file ends it too, and the report is the only notice
  of that. A plain restart keeps the trial and its promises.

So a client shows a trial until it gets a `report`, another `trial` or `dropped`. One that falls far
behind may miss trials that are over. A `promise`, `take` or `drop` with the wrong number is
`stale`, but the wrong role is `not_allowed` first.

## Undoing
Anyone in the team can put the building back just as it was before the last change, whoever made it.

    {"type":"undo","seen":4}

A change is an accepted `add`, `reshape`, `remove` or `take`, even one that altered nothing, and a
`take` is undone whole. The undo makes a new revision, whose report everyone gets, and ends any open
trial. It only puts back blocks, so the site stays as it is, and no agreement comes back.

Another `undo` goes one change further back. An `undo` can't itself be undone, and there's no redo.
After a new change, `undo` takes that one back, and then goes on with the earlier ones that haven't
been undone. Up to 20 changes are remembered, and one more forgets the oldest for good. A restart
forgets none, even after a crash or with a changed site file. A meeting that an earlier release
saved has nothing to undo yet.

The first of these that applies refuses an `undo`, and nothing changes:

| Reason | |
|-|-|
| `not_allowed` | You aren't in the team |
| `no_such_revision` | There has been no revision `seen` |
| `stale` | There has been a change or an `undo` since `seen`, even your own. So a request that's sent twice only undoes once |
| `nothing_to_undo` | No change is remembered |

## What's proved
**Measuring**
- A storey's floor area is the number of square centimeters on which any block has a floor there,
  however the blocks overlap. No storey is left out or listed twice, the total is their sum, and
  it's a breach exactly when that's over the limit.
- A height is never understated and is less than a centimeter over. It's a breach exactly when
  that's over the limit. Working out a block's top from its floors and roof is only tested.
- A distance is the true one from the nearest block to that side, rounded down. A side with a block
  too close to it is a breach exactly when its own neighbor has no agreement that stands.
- A report has the number and the blocks of one revision, a finding on each of its blocks, sides and
  agreements, and the count of all their breaches. Whether a block is outside the plot is only
  tested.

**Agreements**
- After an `add`, a `reshape` or an `undo`, an agreement stands exactly if it stood before, it
  allows every block, and no block is in that neighbor's garden. A `remove` leaves it alone.
- The same goes for a new site, if the ground, the minimum distance and that neighbor's sides are
  unchanged. The sides may be listed in any order or direction. Otherwise the agreement lapses.
- In no new revision does an agreement stand with a block in that neighbor's garden, and their
  `agree` is refused while one is there. Whether a block is in a garden is only tested. If an
  earlier release saved such an agreement, it opens as it was, and lapses in the next revision, even
  one that clears the garden.
- An agreement allows a block exactly if each square centimeter that's too close to one of that
  neighbor's sides is in or behind an agreed block that's at least as tall. So it allows any change
  that builds nothing new or taller there.
- It never allows a block too close to a spot on their boundary, unless an agreed one was as tall
  and as close to that very spot. The rest of what "behind" means is only tested: a wall may move
  back, and a gap mustn't be filled.
- After every change that's saved, each agreement that stands is about just its neighbor's sides,
  and allows the whole building. That's proved from a new data folder on, and isn't checked when one
  is read.
- Only a neighbor's own `agree`, or their promise on a trial that's taken, makes their agreement
  stand.
- `agree` covers just the blocks that are beside that neighbor, as they were in revision `seen`. An
  `add`, `reshape` or `remove` that isn't beside them doesn't get it refused.
- A repeated `agree` or `promise` leaves the design, the agreements, the trial, its number and what
  can be undone just as they were. Any other `agree` that's accepted makes a revision, and being a
  repeat makes no difference to whether one is accepted. A repeat's reply, that nobody else is sent
  anything for it, and when a repeated `promise` is accepted are only tested.

**Trials**
- `try`, `promise` and `drop` change neither the design nor any agreement. Nor does `withdraw`, if
  that neighbor has no agreement that stands.
- `take` needs the open trial's latest number. Whoever takes it, the new report has just the blocks
  and findings that were shown under that number. Working out those blocks from the edits is only
  tested.
- Whenever the open trial or the design changes and a trial is left open, it gets the next number.
  That's also checked at every save.
- A promise is only made by that neighbor's own request, naming a number that the open trial has
  had. The trial has the same blocks and site under all those numbers, and its promises never pass
  to a trial with other blocks. `withdraw` leaves that neighbor with no promise. That `drop` or
  another `try` always voids the promises is only tested.
- Taking a trial makes each promise an agreement to the trial's blocks beside that neighbor. That it
  covers nothing more, such as the blocks of their old agreement, is only tested.
- Anyone else's agreement is judged on the finished building, as after an `add`. A neighbor is in
  `would_lapse` exactly if theirs stands now and wouldn't then.

**Undoing**
- Each accepted `add`, `reshape`, `remove` and `take` is remembered, with the blocks from just
  before it. It only pushes out the oldest change, and only if 20 are remembered already. Apart from
  `undo`, no other request alters the blocks or what's remembered. That a restart leaves both alone,
  even with a changed site file, is only tested.
- An `undo` gives back exactly the blocks from before the last remembered change, in the same order.
  It forgets just that change, and ends any open trial.
- It's only accepted if there has been no change or `undo` since its `seen`.

**Revisions and people**
- Each saved change to the design takes the next revision number, which is also checked at every
  save. The only report that it publishes is the one on the design that it saves.
- No change is saved until the server has begun to listen. That the site file is then applied before
  anyone is let in is only tested.
- Only the team can change the building. That a neighbor can't `try` or `drop` is only tested.
- An `add`, `reshape` or `remove` touches just the block that it names. A `reshape` or `remove` is
  refused if somebody else has added or reshaped that block since its `seen`.
- A request acts in the name that its connection signed in with, but signing in is only tested.
- Each report or trial that's sent is a published one, filtered for that same name. A neighbor's has
  the shadow on their own plot for each sun, and nobody else's. The shape and area of a shadow are
  only tested. Shadows aren't a secret, since everyone gets the site and the blocks that they come
  from.

**Where the proofs stop**
- A `take` or an `undo` also records who changed each block, and when. That's only tested. So after
  either, it isn't proved that an old edit is `stale`, or that a change elsewhere won't get an
  `agree` refused.
- Unless a rule above says so, it's only tested that a good request is accepted, and that a refusal
  gives the right reason.
- Reading the site file, checking it and putting it to use at a start are only tested.
- The proofs are about calls that return, so they don't rule out a panic. They trust the store, the
  listener and the JSON library.

The rest is only tested. Shadows, gardens, blocks outside the plot, "behind", whether a side runs
along a neighbor's plot, and whole meetings with trials and undos are compared with slow models.
Delivery, including where a trial comes among the reports, races, crashes, disk faults, the limits
on clients and the warnings about tokens run in simulation. The other checks on a site file have
examples.

test/largest.py runs the largest site, on which a change, an undo, a trial or a promise takes up to
about half a second. So does a change in test/gardens.py, where 63 blocks each cross 32 jagged
plots. While a trial is open, `agree` and `withdraw` can take twice as long, since both the design
and the trial are measured. A contrived agreement is far slower: behind a staircase of 64 agreed
blocks that overlap by 1 cm, along a slanted side, each block adds about 0.1 s to every `add` and
`reshape` at a 4 m distance, and 1 s at 30 m. It adds as much to an undo, and each time that a trial
is measured or taken.

## The code
In src/, **main** starts the server, **talk** handles a connection, and **protocol** has its messages.
**seats** limits a neighbor's connections. **state** saves a **review**, which is the **site**, the
**building** and each **agreement**. **envelope** decides what an agreement allows. **report**
measures a revision, with **floors** and **shadows**. **geometry** is exact, and only shadows use
the floating point in **convex**. **trials** keeps the open trial, which is a **proposal** and its
promises, and **trial_report** measures it. **history** keeps the changes that can be undone.
The longer proofs are in src/proofs/, and `stet prove` saves its long searches in proofs/.
