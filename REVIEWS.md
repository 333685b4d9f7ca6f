# Reviews

## 2027-01-07, of d00d82e
**I found no bug.** All of this was run on the built server.

### What I tried
- 200 random meetings of 150 steps, against a model of my own. They had concave and slanted plots,
  origins 10 km out, trials, promises, undos, kills and changed site files. It checked the findings,
  spots in and out of shadows, and what each person was sent. No agreement outlasted a closer or
  taller wall, and none lapsed while all the close blocks were within earlier ones.
- Five clients at once, through 25 kills and stops and 10,000 revisions. No accepted revision was
  lost, and no revision's or trial's number ever meant two things.
- Broken and extreme requests and site files, half a line, 100 requests sent without reading, 1,100
  strangers, and a neighbor flooding 16 connections with bad lines.
- A write that fails, damaged and missing data files, a data folder removed or replaced in use, a
  second server on it (also through a link), and the last release's data with a trial open.
- Four buildings of 64 blocks on the largest site, on which a change took 0.3 s.

### For the owner to decide
Each of these follows the rules as they're written, but could hurt somebody. Unless it says
otherwise, it starts on the example site with README.md's house, to which Keller has agreed.

1. **One neighbor can keep a trial from being taken.** Ada tries a roof of 50, and Keller (who needs
   no agreement for this) repeats his `promise` once a second, which is within his limit. Each gives
   the trial a new number. Ada, who took 2 s to answer, had all 35 of her `take`s refused as
   `stale`. Should a promise that changes nothing keep the number?
2. **Undoing the wrong trial doesn't put the agreement back, either way.** Keller promises on 3
   floors, and Ada takes that and undoes it. She can later build the 3 floors without asking him,
   and no report shows that his agreement covers more than is there. Or he promises on moving the
   house back to x 300. Then the undo brings back the very wall that he first agreed to, as a
   breach. Should undoing a `take` restore the agreements that its promises replaced?
3. **A start that fails still applies its site file.** With a `distance` of 40 typed for 400 and the
   port in use, the server exits with 1. After a start with the right file, Keller's agreement has
   lapsed, in a revision that nobody was sent. Should it listen before it saves?
4. **The wrong neighbor can be named on a side, if their plot touches both of its ends.** I drew
   Rossi's plot around Keller's, and named Rossi on the west side. The file was accepted, Keller's
   `agree` was `nothing_close`, and Rossi's excused the wall 2 m from Keller. Should the whole side
   be checked?
5. **A data file that's cut short opens at an earlier revision.** Keller withdraws, the server is
   killed, and I cut that change off `state.1`. His agreement stands again, and the next change will
   reuse the revision's number. The only sign is a line in the log about incomplete bytes. That's
   the store's way, and it takes damage from outside. Should README.md tell the office to check the
   revision after copying or restoring the folder?

Two other named gaps are as README.md says. An attic 4 m back keeps the agreement, and one at 3.99 m
ends it. Behind the contrived staircase, a trial of 32 blocks took 12 s at a 30 m distance, while
ordinary terraces of up to 60 houses took 0.01 s.

### What's called proved
In scratch copies I made these slips, and all 168 claims were still proved. The program has none of
them. README.md now says that these parts are only tested.
- A promise's agreement also keeps the blocks of that neighbor's old one.
- A start with a changed site file is remembered as a change, which pushes out a real one.
- A start ignores a changed site file, unless its limits differ.
- An undo marks every block as changed, so one elsewhere makes an `agree` stale.
- A `take` forgets who else changed a block, so an old edit can overwrite that.
- A `try` that repeats the open trial keeps its promises.
- A neighbor can `drop` a trial.
