# Notes

## Open questions about the spec
None.

## Rules that must always hold
1. Where blocks overlap, no floor area is counted twice, and none is left out.
2. My agreement lapses as soon as the building comes closer or grows taller beside me, and it stays
   lapsed until I agree again.
3. My agreement survives changes elsewhere, even in another neighbor's garden.
4. Only I can agree to a wall beside me, and only to one that I have seen. It excuses nothing else.
5. Every finding comes with the exact revision that it measured, and a revision's number always
   means the same design, even after a crash.
6. A breach is never reported as being within the limit, however small it is.
7. As a neighbor I get the shadow on my own plot, and no other neighbor gets it.
8. My agreement never stands while any of the building is in my garden, and it stays lapsed until I
   agree again. One that an earlier release saved so opens unchanged, and lapses in the next
   revision, whatever that changes.
9. A trial changes neither the design nor any agreement until it's taken. Taking it gives exactly
   the blocks and findings that its number showed.
10. Only I can promise for myself, and my promise counts only for the very trial that I saw. Once
    that's taken, I have agreed again.
11. No trial's number is used twice, even after a crash.
12. A trial comes after the report that it's based on, and before any later one. Nobody is left
    showing a trial that's over.
13. An undo gives back exactly the blocks that were there before that change, in the same order.
14. Nobody undoes a change that they haven't seen.
15. No restart forgets a change that could be undone, even after a crash or with a changed site
    file.
16. Nobody can agree to a wall along a side that their plot doesn't run along.
17. A start that can't listen changes nothing in the meeting.
18. Repeating my promise or my agreement changes nothing for anyone.

## Other rules
- On our own plot, "beside" a neighbor is the ground that's closer to the boundary they share than
  the office's minimum distance. Anything further back needs nobody's agreement, even an attic on an
  agreed block.
- A neighbor's garden is the ground that's on their plot and outside ours, so a sliver that a survey
  draws into ours is ours. All of it is beside them, however far it is from the sides they share.
  A block is in it if it covers any of it, however little and at any level. Touching isn't covering.
- A block in somebody else's garden, or on nobody's ground, only matters to an agreement if it's too
  close to one of that neighbor's sides.
- Each spot of the building that's too close has to be in or behind an agreed block that was at
  least as tall. So a longer wall, a slide along the boundary or a filled gap is "closer".
  Moving back is not, unless it's a slide as seen from any one of their sides, even from beyond its
  end, as near a bend. Asking them again is better than letting a gap be filled.
  Each square centimeter is judged by itself, from each of their sides that it's too close to.
- The comparison is with what was agreed, so a wall may retreat and return.
- "Taller" compares the tops of blocks, and not their heights above the ground.
- A neighbor has one agreement, for all the sides that they share. A new one replaces it.
- There's nothing to agree to unless a wall is too close. While a block beside a neighbor is outside
  the plot, as one in their garden is, their `agree` is refused as `outside_plot`, unless it's
  stale. A wall may stand right on the boundary.
- Any change to a block beside a neighbor makes their pending `agree` stale, even to its far wall.
- Officers may edit, just as architects may.
- A change that causes a breach is accepted, and reported.
- Height is from the roof to the lowest ground under a block. Floor area is gross, and includes
  basements. Distance is horizontal, and the same on every side.
- The plot and its neighbors lie on one tilted plane.
- A block is solid from its top down to the ground, so there are no overhangs. One that's wholly
  underground still has floor area and has to keep its distance.
- A building has up to 64 blocks, each with up to 100 floors, a level from -100 to 100, and up to
  10 m of roof. All of them share the site's storeys, so there are no split levels.
- Only the proposed building casts shadows, and they fall on the bare ground. A shadow is measured,
  and is never a breach. It's on a neighbor's plot as that's drawn, even on a sliver that's ours.
  A patch's corners are whole centimeters, which can dent it slightly.
- Shadows aren't secret. A neighbor is sent only their own, but gets the whole site and every block.
- A site file is refused if a sun is behind the slope, an outline crosses itself, or a shared side's
  ends are more than 5 cm from that neighbor's outline, in whole centimeters rounded down. So it is
  if any spot between those ends is that far from the outline, and off their plot. The spots are
  evenly spread, at most a centimeter apart. Two neighbors' plots may overlap.
- Restarting with a changed site file makes a new revision. An agreement then lapses if the ground,
  the minimum distance or that neighbor's sides changed, if the blocks beside them got taller, or if
  a block is now in their garden. The corners' order and direction make no difference, but a corner
  added along a side is a change.
- A `try`'s `seen` is only checked for its `reshape` and `remove` edits, since an `add` has none.
- A `try` with no edits is `not_allowed` from a neighbor. One that can't be read is a `bad_request`
  from anyone, like any other such line.
- Taking a trial changes each block that its edits name, even one that ends up as it was. A block
  that it removes and adds again is still the same block, so earlier changes to it still make an old
  edit stale.
- A neighbor's `agree` leaves their promise as it is.
- Whether an `agree` is a repeat doesn't depend on the blocks' names or floors, or on how many of
  them share one footprint and top. A repeat counts toward a neighbor's requests a minute.
- In a report, the agreements that promises became come last, in the site file's order.
- An undo only puts back blocks, and agreements are judged on them as after any edit. So it can end
  one, and revives none. A promise that became an agreement stays one when its `take` is undone, and
  the agreement that it replaced doesn't return.
- The blocks that an undo alters or brings back count as changed by its sender, and no others do,
  even if the undone change named them. One that's brought back is still the same block, so its
  removal and earlier changes to it still make an old edit stale.
- An earlier release didn't record when a block was removed. So if only such removals have come
  since its `seen`, an `undo` is refused as `nothing_to_undo`, and not as `stale`.
- A client is sent each number of each trial, unless it falls more than 64 numbers or revisions
  behind. It's only sent `dropped` for the trial that it was last sent.
- Earlier revisions can't be fetched. A client that falls more than 64 behind skips to the latest,
  and one that leaves the server waiting a minute to send is disconnected.
- Those who have no token are named in the order architects, officers, neighbors. A name that's only
  in `TOKENS` isn't mentioned, since it might be a token, and no token is ever printed.
- A bad first line closes the connection. One that's too long is a `bad_request`, like a later one.
- A neighbor may make 60 requests a minute, and have 16 connections at once. The team has no limits.
- The contrived staircase of agreed blocks that README.md describes may be slow.
