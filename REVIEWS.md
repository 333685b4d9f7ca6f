# Reviews
The owner has answered questions 1 to 10 below. 1, 3, 4, 8 and 9 were faults, and are fixed. For the
rest, the behavior stays.

## 2027-01-07, of d00d82e
**I found no bug.** All of this was run on the built server.

### What I tried
- 200 random meetings of 150 steps, against a model of my own. They had concave and slanted plots,
  origins 10 km out, trials, promises, undos, kills and changed site files. It checked the findings,
  spots in and out of shadows, and what each person was sent. No agreement outlasted a closer or
  taller wall, and none lapsed while all the close blocks were within earlier ones.
- Five clients at once, through 25 kills and stops and 10,000 revisions. No accepted revision was
  lost, and no revision's or trial's number ever meant two things.
- Broken and extreme requests and site files, half a line, 100 requests sent without reading, 1,100
  strangers, and a neighbor flooding 16 connections with bad lines.
- A write that fails, damaged and missing data files, a data folder removed or replaced in use, a
  second server on it (also through a link), and the last release's data with a trial open.
- Four buildings of 64 blocks on the largest site, on which a change took 0.3 s.

### For the owner to decide
Each of these follows the rules as they're written, but could hurt somebody. Unless it says
otherwise, it starts on the example site with README.md's house, to which Keller has agreed.

1. **One neighbor can keep a trial from being taken.** Ada tries a roof of 50, and Keller (who needs
   no agreement for this) repeats his `promise` once a second, which is within his limit. Each gives
   the trial a new number. Ada, who took 2 s to answer, had all 35 of her `take`s refused as
   `stale`. Should a promise that changes nothing keep the number?
2. **Undoing the wrong trial doesn't put the agreement back, either way.** Keller promises on 3
   floors, and Ada takes that and undoes it. She can later build the 3 floors without asking him,
   and no report shows that his agreement covers more than is there. Or he promises on moving the
   house back to x 300. Then the undo brings back the very wall that he first agreed to, as a
   breach. Should undoing a `take` restore the agreements that its promises replaced?
3. **A start that fails still applies its site file.** With a `distance` of 40 typed for 400 and the
   port in use, the server exits with 1. After a start with the right file, Keller's agreement has
   lapsed, in a revision that nobody was sent. Should it listen before it saves?
4. **The wrong neighbor can be named on a side, if their plot touches both of its ends.** I drew
   Rossi's plot around Keller's, and named Rossi on the west side. The file was accepted, Keller's
   `agree` was `nothing_close`, and Rossi's excused the wall 2 m from Keller. Should the whole side
   be checked?
5. **A data file that's cut short opens at an earlier revision.** Keller withdraws, the server is
   killed, and I cut that change off `state.1`. His agreement stands again, and the next change will
   reuse the revision's number. The only sign is a line in the log about incomplete bytes. That's
   the store's way, and it takes damage from outside. Should README.md tell the office to check the
   revision after copying or restoring the folder?

Two other named gaps are as README.md says. An attic 4 m back keeps the agreement, and one at 3.99 m
ends it. Behind the contrived staircase, a trial of 32 blocks took 12 s at a 30 m distance, while
ordinary terraces of up to 60 houses took 0.01 s.

### What's called proved
In scratch copies I made these slips, and all 168 claims were still proved. The program has none of
them. README.md now says that these parts are only tested.
- A promise's agreement also keeps the blocks of that neighbor's old one.
- A start with a changed site file is remembered as a change, which pushes out a real one.
- A start ignores a changed site file, unless its limits differ.
- An undo marks every block as changed, so one elsewhere makes an `agree` stale.
- A `take` forgets who else changed a block, so an old edit can overwrite that.
- A `try` that repeats the open trial keeps its promises.
- A neighbor can `drop` a trial.

## 2027-01-07, of 76e6102
**I found no bug.** This review looked where the one above didn't, again on the built server. I
didn't check README.md's "What's proved" again.

### What I tried
- 53,000 shadow areas, 13,000 of them not empty, against an exact model of my own. They had suns
  overhead, along an axis and just above the slope, half-buried blocks and a concave plot. None was
  off by more than its rounding.
- 70,000 trials that move or widen an agreed block away from a side, at many angles. Moving square
  away from it always kept the agreement. For moving along an axis, see 6 below.
- Data from three older releases, back to the first. Each opened with the same report, and then
  took edits, an undo and a trial. Each of those releases refused the newer data, and left it whole.
- Restarts with a plot sold, a neighbor made an officer, no architect, another storey height and
  odd angles. Site files with a byte order mark or a repeated or misspelled key, and bad `TOKENS`.
- A write that fails during `take`, `drop`, `undo` and `withdraw`. Each was `unavailable`, a watcher
  was sent nothing, and the trial and its promise were still there after a restart.
- Four clients that stall through 1,400 revisions, with trials and drops between. They skipped
  ahead, got each trial after its own report, and none was left showing one that was over.
- 800 watchers who were silent for 150 s, 2,000 reset connections, CRLF, a client that closes its
  sending half, and lines of 4,095 to 4,097 bytes.
- A neighbor joining 10,000 times in 25 s on the largest site, which slowed a change from 0.2 s to
  0.5 s.

### For the owner to decide
These go on from the five above, which are still open. None breaks a rule in NOTES.md.

6. **A narrow block that only moves back can lose its agreement.** On the example site, Ada adds a
   wall at x 3080, y 500, 20 wide, 500 deep and with 1 floor. It touches Meier's slanted side, and
   he agrees. She moves it 2 m west, to x 2880. No spot of his boundary within 4 m of it is any
   closer, but his agreement lapses and the wall is a breach. A block that's 100 wide, with the same
   east wall and the same move, keeps it. NOTES.md calls this a slide, and it errs on his side. It
   happened in about 1 of 500 random moves along an axis, once to a block of 2.7 by 3.9 m beside a
   side at 45 degrees. Should such a move keep the agreement?
7. **On a very large site, a long meeting can run out of memory and stay stuck.** With
   test/largest.py's site and walls, the server grew to 530 MB over 136 revisions and 70 trials.
   With `STET_MEMORY=512M`, trial 36 was `unavailable`. For the 90 s that I went on trying, the
   connection was reset for both Ada and a neighbor, so nobody could remove a block or withdraw. A
   restart cured it, and lost no revision. A contrived site, with 32 comb-shaped plots and 64 posts
   under low suns, had reports of 13 MB and reached 1.3 GB. With those plots overlapping, it was
   51 MB and 5 GB. Should README.md say how much memory to allow, or the server keep fewer reports
   when they're large?
8. **A long `try` closes the connection with no reason given.** A `try` of 47 ordinary `add`s is
   accepted, and one of 48 is over 4,096 bytes, though a building may have 64 blocks. Only NOTES.md
   has that limit. README.md says to join again after a missing reply, and sending the `try` again
   fails in the same way. Should it be refused with a reason, or the limit be raised?
9. **A slip in `TOKENS` only shows at the meeting.** With `kellr` typed for `keller`, the server
   starts with no warning about it. Keller's own token then gets "Begin by joining with your token."
   Should a start name anyone in the site file who has no token?
10. **Two small things about shadows, on which no verdict rests.** With Keller's plot drawn 5 cm
    into ours, a house on the boundary and the sun in the west, his shadow is 4,000 cm², all of it
    under the house. NOTES.md calls that sliver ours. And README.md calls the patches convex, but
    rounding their corners dented 35 of 30,000, as at (-1222, 1722), (-1244, 1644), (-1267, 1567).
    Should the sliver be left out, and README.md mention the rounding?
