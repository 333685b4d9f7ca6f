# Notes

## Open questions about the spec
None.

## Rules that must always hold
1. Where blocks overlap, no floor area is counted twice, and none is left out.
2. A breach is never reported as being within the limit, however small it is.
3. Every finding comes with the exact revision that it measured. No revision's or trial's number
   ever means two things, even after a crash.
4. As a neighbor I get the shadow on my own plot, and no other neighbor gets it.
5. Only I can agree or promise for myself, and only to a wall that I have seen, by a side that my
   plot runs along. That excuses nothing else, and a promise counts only for that very trial.
6. My agreement lapses as soon as the building comes closer or grows taller beside me, or covers any
   of my garden. It stays lapsed until I agree again, or a trial that I promised on is taken. It
   survives changes elsewhere, even in another neighbor's garden.
7. Repeating my promise or my agreement changes nothing for anyone.
8. A trial changes neither the design nor any agreement until it's taken. Taking it gives exactly
   the blocks and findings that its number showed.
9. A trial comes after the report that it's based on, and before any later one. Nobody is left
   showing a trial that's over.
10. An undo gives back exactly the blocks that were there before that change, in the same order, and
    nobody undoes a change that they haven't seen.
11. No restart forgets a change that could be undone, even after a crash or with a changed site
    file.
12. A start that can't listen changes nothing in the meeting.

## Other rules
**Measuring**
- A change that causes a breach is accepted, and reported.
- A building has up to 64 blocks, each with up to 100 floors, a level from -100 to 100, and up to
  10 m of roof. All of them share the site's storeys, so there are no split levels.
- A block is solid from its top down to the ground, so there are no overhangs. One that's wholly
  underground still has to keep its distance.
- Floor area is gross, and includes basements. Distance is horizontal.
- Only the proposed building casts shadows, and they fall on the bare ground. A shadow is never a
  breach. It's measured on a neighbor's plot as that's drawn, even on a sliver that's ours.

**Agreements**
- A neighbor has one agreement, for all the sides that they share. A new one replaces it.
- There's nothing to agree to unless a wall is too close. While a block beside a neighbor is outside
  the plot, as one in their garden is, their `agree` is refused as `outside_plot`, unless it's
  stale. A wall may stand right on the boundary.
- Any change to a block beside a neighbor makes their pending `agree` stale, even to its far wall.
- Each square centimeter of the building that's too close has to be in or behind an agreed block
  whose top was at least as high, as seen from each of their sides that it's too close to. So a
  longer wall, a slide along the boundary or a filled gap is "closer". A wall may retreat and
  return, unless that's a slide as seen from any one of those sides, even from beyond its end. That
  can happen near a bend, or to a narrow block by a slanted side.
- A block is in a garden if it covers any of it, however little, at any level, and however far from
  the shared sides. Touching isn't covering.
- A changed site file makes a new revision. An agreement then lapses if the ground, the minimum
  distance or that neighbor's sides changed, if the blocks beside them got taller than was agreed,
  or if a block is now in their garden. The corners' order and direction make no difference, but a
  corner added along a side is a change.
- Whether an `agree` is a repeat doesn't depend on the blocks' names or floors, or on how many of
  them share one footprint and top.

**Trials and undoing**
- A `try`'s `seen` is only checked for its `reshape` and `remove` edits, since an `add` has none.
- A `try` with no edits is `not_allowed` from a neighbor, and a `bad_request` from the team.
- A neighbor's `agree` leaves their promise as it is.
- In a report, the agreements that promises became come last, in the site file's order.
- Taking a trial changes each block that its edits name, even one that ends up as it was. An undo
  changes just the blocks that it alters or brings back, in its sender's name.
- A block that a trial removes and adds again, or that an undo brings back, is still the same block.
  So its earlier changes, including a removal that was undone, still make an old edit stale.

**Connections**
- A neighbor may make 60 requests a minute, counting repeats, and have 16 connections at once. The
  team has no limits.
- A bad first line closes the connection.
- Earlier revisions can't be fetched. A client that falls more than 64 revisions behind skips to the
  latest, and it only misses a trial's number if it's more than 64 numbers or revisions behind. It's
  only sent `dropped` for the trial that it was last sent.
- A client that leaves the server waiting a minute to send is disconnected.

**Starting**
- A site file is refused if a sun is behind the slope, or an outline crosses or touches itself.
- A shared side is checked at evenly spread spots, at most a centimeter apart. Their distances from
  the neighbor's outline are rounded down to whole centimeters.
- Those who have no token are named in the order architects, officers, neighbors. A name that's only
  in `TOKENS` isn't mentioned, since it might be a token, and no token is ever printed.

**Meetings that an earlier release saved**
- An agreement that was saved standing with a block in that neighbor's garden opens unchanged, and
  lapses in the next revision, even one that clears the garden.
- A release that had no `undo` remembered no changes, and didn't record when a block was removed. So
  if only such removals have come since its `seen`, an `undo` is refused as `nothing_to_undo`, and
  not as `stale`.
