import ./proposal { RemoveBlock, ReshapeBlock }
import ./report
import ./samples { block, hillside }
import ./site { BoundaryCorner, Corner, Limits, Neighbor }

// Revision 2, with a house that's well inside the plot.
fn with_house() -> Review {
  var review = Review.new(hillside())
  review.add("ada", block("house", 500, 500, 1000, 800, 2))
  review
}

test "a reshaping changes only the fields that it names" {
  var review = with_house()
  review.reshape("otto", 2, "house", Reshaping { x: 600, width: 900 })
  expect review.blocks() == [block("house", 600, 500, 900, 800, 2)]
  review.reshape("otto", 3, "house", Reshaping { y: 1, depth: 2, level: 3, floors: 4, roof: 5 })
  expect review.blocks() == [Block { ..block("house", 600, 1, 900, 2, 4), level: 3, roof: 5 }]
  review.remove("ada", 4, "house")
  expect review.blocks().is_empty() and review.revision == 5
}

test "an edit can't overwrite somebody else's that it hasn't seen" {
  var review = with_house()
  review.add("otto", block("shed", 2000, 500, 200, 200, 1))
  review.reshape("ada", 2, "house", Reshaping { x: 510 })
  review.reshape("ada", 2, "house", Reshaping { x: 520 })
  expect review.reshape("otto", 4, "house", Reshaping { x: 900 }) fails :stale
  expect review.remove("otto", 4, "house") fails :stale
  expect review.remove("otto", each(0, 6), "house") fails :no_such_revision
  review.remove("otto", 5, "house")
}

test "nor can it once the editor has changed the block again, from another screen" {
  var review = with_house()
  review.reshape("otto", 2, "house", Reshaping { x: 900 })
  review.reshape("ada", 3, "house", Reshaping { roof: 50 })
  expect review.reshape("ada", 2, "house", Reshaping { x: 510 }) fails :stale
  expect review.remove("ada", 2, "house") fails :stale
  review.reshape("ada", 3, "house", Reshaping { x: 910 })
}

type Editor = Int where 0 <= it <= 2
type Lag = Int where 0 <= it <= 4

// The editor is looking at a revision that's `lag` behind the latest.
data Edit { editor: Editor, is_of_shed: Bool, lag: Lag }

test "an edit is stale exactly if anyone else changed that block after the revision that it names" (
  edits: List<Edit>,
) {
  team: List<Name> = ["ada", "otto", "olga"]
  var review = Review.new(Site { ..hillside(), officers: team[1..] })
  var history = List<(Name, Name, Int)>()
  for name in ["house", "shed"] {
    review.add("ada", block(name, 500, 500, 100, 100, 1))
    history.push((name, "ada", review.revision))
  }

  for it in edits {
    by = team[it.editor]
    name: Name = if it.is_of_shed { "shed" } else { "house" }
    seen = max(1, review.revision - it.lag)
    var removed = copy review
    if history.any(((changed, editor, at)) => changed == name and editor != by and at > seen) {
      expect removed.remove(by, seen, name) fails :stale
      expect review.reshape(by, seen, name, Reshaping { x: 600 }) fails :stale
    } else {
      removed.remove(by, seen, name)
      review.reshape(by, seen, name, Reshaping { x: 600 })
      history.push((name, by, review.revision))
    }
  }
}

test "an edit needs a member of the team, and a block to work on" {
  var review = with_house()
  expect review.reshape("keller", 2, "house", Reshaping { x: 900 }) fails :not_allowed
  expect review.remove("keller", 2, "house") fails :not_allowed
  expect review.remove("ada", 2, "barn") fails :no_such_block

  for i in 1..64 { review.add("ada", block("shed-{i}", 500, 500, 1, 1, 1)) }
  expect review.add("ada", block("barn", 500, 500, 1, 1, 1)) fails :too_many_blocks
}

// Revision 3, in which Keller has agreed to a house whose west wall is at `x`.
fn with_agreement(site: Site = hillside(), x: Int = 200) -> Review {
  var review = Review.new(site)
  review.add("ada", block("house", x, 500, 1000, 800, 2))
  review.agree("keller", 2)
  review
}

test "an agreement lapses when the building comes closer or grows taller, and stays lapsed" {
  var review = with_agreement()
  to = each(
    Reshaping { x: 199 },
    Reshaping { roof: 1 },
    Reshaping { level: 1 },
    Reshaping { y: 501 },
  )
  review.reshape("ada", 3, "house", to)
  expect review.agreements[0].lapsed_at == 4

  review.reshape("ada", 4, "house", Reshaping { x: 200, y: 500, level: 0, roof: 0 })
  expect review.agreements[0].lapsed_at == 4 and not review.is_agreed_by("keller")
  review.agree("keller", 5)
  expect review.agreements.size == 1 and review.is_agreed_by("keller")
}

test "a new block beside the neighbor makes it lapse too" {
  var review = with_agreement()
  review.add("ada", Block { ..block("attic", 399, 600, 300, 300, 1), level: 2 })
  expect not review.is_agreed_by("keller")
}

test "an agreement survives changes elsewhere, and a retreat and return" {
  var review = with_agreement()
  review.add("ada", block("tower", 400, 600, 300, 300, 9))
  review.add("ada", block("shed", 2000, 1700, 200, 200, 1))
  review.agree("rossi", 5)
  review.reshape("ada", 6, "shed", Reshaping { floors: 2 })
  review.reshape("ada", 6, "house", Reshaping { width: 1500 })
  review.reshape("ada", 6, "house", Reshaping { x: 900, floors: 1 })
  review.reshape("ada", 6, "house", Reshaping { x: 200, floors: 2 })
  review.remove("ada", 6, "tower")
  expect review.is_agreed_by("keller") and not review.is_agreed_by("rossi")
}

test "a neighbor can only agree to what they've seen, and changes elsewhere don't get in the way" {
  var review = with_house()
  review.reshape("ada", 2, "house", Reshaping { x: 300 })
  review.reshape("ada", 3, "house", Reshaping { x: 100 })
  review.add("ada", block("shed", 2000, 1700, 200, 200, 1))
  expect review.agree("keller", 3) fails :stale
  expect review.agree("keller", 6) fails :no_such_revision
  review.agree("keller", 4)
}

test "an agreement needs a neighbor with a close wall that's on the plot" {
  var review = with_agreement()
  expect review.agree(each("ada", "otto"), 3) fails :not_allowed
  expect review.agree("meier", 3) fails :nothing_close
  expect review.withdraw("meier") fails :no_agreement
  review.withdraw("keller")
  expect review.agreements.is_empty()

  review.reshape("ada", 4, "house", Reshaping { x: -1 })
  expect review.agree("keller", 5) fails :outside_plot
}

test "an agreement is a repeat if the footprints and tops beside the neighbor are the same" {
  var review = with_house()
  porch = block("porch", 300, 100, 200, 200, 1)
  review.add("ada", porch)
  review.reshape("ada", 3, "house", Reshaping { x: 200 })
  review.agree("keller", 4)

  // The house comes last now, with another name and other floors. The porch is there twice.
  review.remove("ada", 5, "house")
  review.add("ada", Block { ..porch, name: "twin" })
  review.add("ada", Block { ..block("hall", 200, 500, 1000, 800, 1), roof: 300 })
  review.add("ada", block("shed", 2000, 1700, 200, 200, 1))
  before = review
  review.agree("keller", 9)
  expect review == before

  match each(0..3) {
    0 => review.remove("ada", 9, "hall")
    1 => review.reshape("ada", 9, "hall", Reshaping { width: 999 })
    else => review.add("ada", block("closet", 200, 500, 100, 100, 1))
  }

  expect review.is_agreed_by("keller")
  review.agree("keller", 10)
  expect review.revision == 11 and review.agreements[0].agreed_at == 11
}

fn survives(amend: fn(edit Site)) -> Bool {
  var review = with_agreement(), site = hillside()
  amend(edit site)
  review.adopt(site)
  expect review.revision == 4
  expect review.agree("keller", 3) fails :stale
  review.is_agreed_by("keller")
}

test "an agreement survives a new site file, unless that changes what was agreed" {
  expect survives(site => site.limits.height = 500)
  expect survives(site => site.suns.clear())
  expect survives(site => site.boundary[1].x = 3001)
  expect survives(site => site.storey_height = 299)
  expect not survives(site => site.storey_height = 301)
  expect not survives(site => site.limits.distance = 500)
  expect not survives(site => site.ground.height = -150)
  expect not survives(site => site.boundary[0].x = 1)
  expect not survives(site => site.boundary[3].neighbor = none)
}

test "an agreement survives a site file that lists the same boundary the other way round" {
  expect survives(site => site.boundary = [
    BoundaryCorner { x: 0, y: 0, neighbor: "keller" },
    BoundaryCorner { x: 0, y: 2000, neighbor: "rossi" },
    BoundaryCorner { x: 3400, y: 2000, neighbor: "meier" },
    BoundaryCorner { x: 3000, y: 0, neighbor: none },
  ])
}

type CornerIndex = Int where 0 <= it <= 3
type Shift = Int where -2 <= it <= 2

// The same sides with the same neighbors, from another first corner, and perhaps backward.
fn relisted(site: Site, first: CornerIndex, is_backward: Bool) -> Site {
  sides = site.sides()
  var boundary = List<BoundaryCorner>()
  for side in sides[first..] + sides[..first] {
    start = if is_backward { side.line.to } else { side.line.from }
    boundary.push(BoundaryCorner { x: start.x, y: start.y, neighbor: side.neighbor })
  }

  if is_backward { boundary.reverse() }
  Site { ..site, boundary }
}

test "how a boundary is listed makes no difference to an agreement, then or after a move" (
  is_kellers: [Bool; 4],
  first: CornerIndex,
  is_backward: Bool,
  shift: (Shift, Shift),
) {
  var site = hillside()
  for i, edit corner in site.boundary {
    corner.neighbor = if is_kellers[i] { "keller" } else { none }
  }

  if not is_kellers.has(true) { return }
  var review = Review.new(site)
  review.add("ada", block("hall", 200, 200, 2600, 1600, 2))
  review.agree("keller", 2)

  var restarted = copy review
  restarted.adopt(relisted(site, first, is_backward))
  expect restarted.is_agreed_by("keller")

  moved = Reshaping { x: 200 + shift.0, y: 200 + shift.1 }
  review.reshape("ada", 3, "hall", moved)
  restarted.reshape("ada", 3, "hall", moved)
  expect restarted.is_agreed_by("keller") == review.is_agreed_by("keller")
}

test "a new site file doesn't revive an agreement that has lapsed, or move the time that it did" {
  var review = with_agreement(), wider = hillside()
  wider.limits.distance = 500
  review.adopt(wider)
  review.adopt(hillside())
  review.adopt(wider)
  expect review.revision == 6 and review.agreements[0].lapsed_at == 4
}

test "one agreement is for all of a neighbor's sides, and lapses beside any of them" {
  var site = hillside()
  site.boundary[0].neighbor = "keller"
  var review = Review.new(site)
  review.add("ada", block("house", 200, 500, 1000, 800, 2))
  review.add("ada", block("shed", 1500, 100, 200, 200, 1))
  review.agree("keller", 3)

  review.reshape("ada", 4, "house", Reshaping { x: 300, width: 1500 })
  review.reshape("ada", 4, "shed", Reshaping { y: 150, depth: 900 })
  expect review.is_agreed_by("keller")

  (name, to) = each(("shed", Reshaping { y: 99 }), ("house", Reshaping { y: 399, depth: 901 }))
  review.reshape("ada", 6, name, to)
  expect not review.is_agreed_by("keller")
}

// ## Several edits at once

fn reshaping(name: Name, to: Reshaping) -> BlockEdit { :reshape(ReshapeBlock { name, to }) }

fn removal(name: Name) -> BlockEdit { :remove(RemoveBlock { name }) }

fn shed_at(x: Int) -> BlockEdit { :add(block("shed", x, 600, 200, 200, 1)) }

// Ada proposes the edits, and Otto takes them.
fn Review.after(self, edits: [BlockEdit]) -> Review {
  var next = copy self
  next.take_proposal("otto", @propose("ada", @revision, edits), [])
  next
}

test "edits apply in order, in one revision, and only the finished building can end an agreement" {
  review = with_agreement()
  next = review.after([
    reshaping("house", Reshaping { x: 100 }),
    shed_at(-900),
    reshaping("shed", Reshaping { x: 1500 }),
    reshaping("house", Reshaping { x: 300 }),
  ])
  expect next.blocks()
    == [block("house", 300, 500, 1000, 800, 2), block("shed", 1500, 600, 200, 200, 1)]
  expect next.revision == 4 and next.agreements == review.agreements

  last = each(shed_at(-900), reshaping("house", Reshaping { x: 199 }))
  expect review.after([last]).agreements[0].lapsed_at == 4
}

test "the first edit that would be refused gives the reason" {
  var review = with_house()
  review.reshape("otto", 2, "house", Reshaping { x: 600 })
  shed = shed_at(1500)
  expect review.propose("keller", 3, []) fails :not_allowed
  expect review.propose("ada", 3, []) fails :bad_request
  expect review.propose("ada", 2, [shed, shed, removal("house")]) fails :name_taken
  expect review.propose("ada", 2, [shed, removal("house"), shed]) fails :stale
  expect review.propose("ada", 3, [removal("house"), removal("house")]) fails :no_such_block
  expect review.propose("ada", each(0, 4), [shed, removal("shed")]) fails :no_such_revision
  expect review.propose("ada", 2, [shed, removal("shed")]).blocks == review.blocks()
}

test "the building can't have too many blocks, even between two edits" {
  var review = with_house()
  for i in 1..64 { review.add("ada", block("shed-{i}", 500, 500, 1, 1, 1)) }
  expect review.after([shed_at(1500), removal("house")]) fails :too_many_blocks
  expect review.after([removal("house"), shed_at(1500)]).placed.size == 64
}

test "the blocks that the edits name count as changed by whoever takes them, and no others do" {
  var review = with_house()
  review.add("ada", block("barn", 2000, 500, 200, 200, 1))
  as_it_was: List<BlockEdit> =
    each([reshaping("house", Reshaping {})], [removal("house"), :add(review.blocks()[0])])
  var next = review.after(as_it_was + [shed_at(1500)])
  expect next.remove("ada", 3, each("house", "shed")) fails :stale
  next.remove("ada", 3, "barn")

  // Otto has to have seen Ada's change, but not his own.
  expect next.remove("otto", 1, "house") fails :stale
  next.remove("otto", 2, "house")
  next.remove("otto", 1, "shed")
}

// ## Taking a change back

test "reverting puts the blocks back in their order, and only those that differ count as changed" {
  var review = with_house()
  review.add("ada", block("barn", 2000, 500, 200, 200, 1))
  (blocks, change) = (review.blocks(), review.next_change("otto"))
  edits: List<BlockEdit> =
    each([removal("house"), shed_at(1500)], [reshaping("house", Reshaping { roof: 1 })])
  review = review.after(edits)

  review.revert("otto", change)
  expect review.revision == 5 and review.blocks() == blocks
  expect review.remove("ada", 4, "house") fails :stale
  review.remove("ada", 3, "barn")
  review.remove("otto", 2, "house")
}

test "a block that's brought back keeps its history, including its removal" {
  var review = with_house()
  review.reshape("otto", 2, "house", Reshaping { x: 600 })
  (remover, must_have_seen): (Name, Int) = each(("ada", 3), ("otto", 4))
  change = review.next_change(remover)
  review.remove(remover, 3, "house")

  review.revert("ada", change)
  expect review.remove("ada", must_have_seen - 1, "house") fails :stale
  review.remove("ada", must_have_seen, "house")
}

test "reverting doesn't revive the agreement that the change ended" {
  var review = with_agreement()
  change = review.next_change("ada")
  review.reshape("ada", 3, "house", Reshaping { roof: 1 })
  review.revert("ada", change)
  expect review.agreements[0].lapsed_at == 4
  expect review.agree("keller", each(3, 4)) fails :stale
  review.agree("keller", 5)
}

test "reverting ends an agreement just if it brings back something closer, or in the garden" {
  (x, lapsed_at): (Int, Int?) = each((199, some(7)), (-900, some(7)), (200, none), (4500, none))
  var review = with_house()
  review.reshape("ada", 2, "house", Reshaping { x: 200 })
  review.add_shed(x)
  change = review.next_change("ada")
  review.remove("ada", 4, "shed")
  review.agree("keller", 5)

  review.revert("ada", change)
  expect review.agreements[0].lapsed_at == lapsed_at
}

// ## Gardens
// Keller's plot runs from x -2000 to 0, and his side is side 3.

fn Review.add_shed(edit self, x: Int) { @add("ada", block("shed", x, 600, 200, 200, 1)) }

fn Review.move(edit self, name: Name, x: Int) { @reshape("ada", @revision, name, Reshaping { x }) }

// The report's revision, when Keller's agreement lapsed, and the number of breaches.
fn Review.outcome(self) -> (Int, Int?, Int) {
  found = report.measure(self)
  (found.revision, found.agreements[0].lapsed_at, found.breaches)
}

fn Review.kellers_side(self) -> (Int?, report.Verdict) {
  found = report.measure(self).distances[3]
  (found.measured, found.verdict)
}

test "an agreement lapses when the house moves deep into the garden, and stays lapsed" {
  var review = with_agreement()
  review.move("house", -1400)
  expect review.outcome() == (4, 4, 1) and review.kellers_side() == (400, :ok)
  expect report.measure(review).outside_plot == ["house"]
  expect review.agree("keller", 4) fails :outside_plot

  review.move("house", 200)
  expect review.outcome() == (5, 4, 1) and review.kellers_side() == (200, :breach)
}

test "a shed in the garden ends the agreement, and there's no new one until it's gone" {
  var review = with_agreement()
  review.add_shed(-900)
  expect review.outcome() == (4, 4, 2) and review.kellers_side() == (200, :breach)
  expect review.agree("keller", 3) fails :stale
  expect review.agree("keller", 4) fails :outside_plot

  review.remove("ada", 4, "shed")
  expect review.outcome() == (5, 4, 1)
  review.agree("keller", 5)
  expect review.outcome() == (6, none, 0)
}

test "a shed may be in another's garden or touch this one, but not cover a centimeter of it" {
  var review = with_agreement()
  review.add_shed(4500)
  expect review.outcome() == (4, none, 1)
  review.move("shed", -2200)
  expect review.outcome() == (5, none, 1)
  review.move("shed", -2199)
  expect review.outcome() == (6, 6, 2)
}

test "a sliver of the neighbor's plot that's drawn inside ours counts as ours" {
  var site = hillside()
  for i in [1, 2] { site.neighbors[0].plot[i].x = 3 }
  var review = with_agreement(site, x: 0)
  review.reshape("ada", 3, "house", Reshaping { width: 1200 })
  expect review.outcome() == (4, none, 0)

  // That's so even for a block that leaves our plot somewhere else.
  var into_meiers = copy review
  into_meiers.reshape("ada", 4, "house", Reshaping { width: 4000 })
  expect into_meiers.is_agreed_by("keller")

  review.move("house", -1)
  expect review.outcome() == (5, 5, 2)
}

test "two neighbors' plots may overlap, and a shed on both ends both agreements" {
  var site = hillside()
  site.neighbors[2].plot = samples.plot_of([
    (-2000, 1000),
    (0, 1000),
    (0, 2000),
    (5500, 2000),
    (5500, 4500),
    (-2000, 4500),
  ])
  expect site.problem() is none

  var review = Review.new(site)
  review.add("ada", block("house", 200, 1000, 1000, 800, 2))
  review.agree("keller", 2)
  review.agree("rossi", 2)
  expect review.outcome() == (4, none, 0)

  review.add("ada", block("shed", -900, 1200, 200, 200, 1))
  found = report.measure(review)
  expect review.outcome() == (5, 5, 3) and found.agreements[1].lapsed_at == 5
  expect found.distances.map(it => it.verdict) == [:ok, :ok, :breach, :breach]
  expect found.outside_plot == ["shed"]
}

test "an agreement lapses if a new site file puts the garden under a block" {
  var review = with_agreement(), site = hillside()
  review.add_shed(-2500)
  expect review.outcome() == (4, none, 1)

  for i in [0, 3] { site.neighbors[0].plot[i].x = -3000 }
  review.adopt(site)
  expect review.outcome() == (5, 5, 2)
}

test "on our own plot, an attic may rise on the agreed house from the minimum distance on" {
  var review = with_agreement()
  review.add("ada", Block { ..block("attic", 400, 500, 800, 800, 1), level: 2 })
  expect review.outcome() == (4, none, 0)
  review.move("attic", 399)
  expect review.outcome() == (5, 5, 1) and review.kellers_side() == (200, :breach)
}

test "a block in the garden is beside a neighbor who has no close wall, or shares no side" {
  var site = hillside()
  site.boundary[3].neighbor = each(some("keller"), none)
  var review = Review.new(site)
  review.add("ada", Block { ..block("cellar", -900, 600, 200, 200, 1), level: -9 })
  expect review.agree("keller", 1) fails :stale
  expect review.agree("keller", 2) fails :outside_plot
  expect review.agree("meier", 2) fails :nothing_close
}

test "an agreement that was saved standing over a shed opens so, and lapses with any change" {
  var review = with_agreement()
  review.add("ada", block("barn", 3000, 1700, 200, 200, 1))  // It's close to Meier too.
  review.agree("rossi", 4)
  review.add_shed(-900)
  review.agreements[0].lapsed_at = none

  review.adopt(hillside())
  expect review.agree("keller", 6) fails :outside_plot
  review.agree("rossi", 6)  // A repeat is no change.
  expect review.outcome() == (6, none, 2)

  match each(0..10) {
    0 => review.add("ada", block("tower", 1500, 500, 200, 200, 1))
    1 => review.move("house", 300)
    2 => review.remove("ada", 6, "barn")
    3 => review.agree("meier", 6)
    4 => review.withdraw("rossi")
    5 => review.remove("ada", 6, "shed")
    6 => review.move("shed", 1500)
    7 => review = review.after([removal("shed")])
    8 => review.revert("ada", Change { by: "ada", revision: 6, before: review.placed[..2] })
    else => review.adopt(Site { ..hillside(), suns: [] })
  }

  expect review.revision == 7 and review.agreements[0].lapsed_at == 7
}

// ## Gardens, against a model
// Our plot is 10 cm square, with Keller to the west, Meier to the east and a distance of 2 cm.

type Place = Int where -12 <= it <= 18
type Extent = Int where 1 <= it <= 12
type Overlap = Int where -1 <= it <= 2
type Depth = Int where 2 <= it <= 8
type Storey = Int where -2 <= it <= 3

// How far a neighbor's plot reaches into ours, away from it, and past each end of the shared side.
data Survey { overlap: Overlap, depth: Depth, beyond: Overlap }

fn Survey.plot(self, neighbor: Name) -> geometry.Rect {
  (west, east) = if neighbor == "keller" {
    (-@depth, @overlap)
  } else {
    (10 - @overlap, 10 + @depth)
  }

  geometry.Rect { west, south: -@beyond, east, north: 10 + @beyond }
}

const both_neighbors: List<Name> = ["keller", "meier"]

fn Survey.site(self) -> Site {
  Site {
    ..hillside(),
    limits: Limits { ..hillside().limits, distance: 2 },
    boundary: [
      BoundaryCorner { x: 0, y: 0, neighbor: none },
      BoundaryCorner { x: 10, y: 0, neighbor: "meier" },
      BoundaryCorner { x: 10, y: 10, neighbor: none },
      BoundaryCorner { x: 0, y: 10, neighbor: "keller" },
    ],
    neighbors: both_neighbors.map(name => Neighbor {
      name,
      plot: @plot(name).corners().map(it => Corner { x: it.x, y: it.y }),
    }),
  }
}

// Looks at each square centimeter under the block.
fn Survey.has_in_garden(self, neighbor: Name, built: Block) -> Bool {
  plot = @plot(neighbor)
  any x in built.x..built.x + built.width {
    any y in built.y..built.y + built.depth {
      plot.west <= x < plot.east
        and plot.south <= y < plot.north
        and not (0 <= x < 10 and 0 <= y < 10)
    }
  }
}

data Shed { is_first: Bool, x: Place, y: Place, width: Extent, depth: Extent, level: Storey }

// To build a shed that's there already is to reshape it.
type Event = build(Shed) | clear | resurvey(Survey) | answer(Lag)

fn Review.build(edit self, shed: Shed) {
  name: Name = if shed.is_first { "first" } else { "second" }
  Shed { x, y, width, depth, level, .. } = shed
  if @blocks().any(it => it.name == name) {
    @reshape("ada", @revision, name, Reshaping { x, y, width, depth, level })
  } else {
    @add("ada", Block { name, x, y, width, depth, level, floors: 1 })
  }
}

// The neighbor tries to agree, and gets the answer that the rules call for.
fn Review.answer(edit self, survey: Survey, neighbor: Name, seen: Int) {
  strip = strip_of(@site, neighbor)
  beside = @placed.filter(
    it => survey.has_in_garden(neighbor, it.block) or strip.reaches(it.block.footprint())
  )
  ours = geometry.Rect { west: 0, south: 0, east: 10, north: 10 }
  if @site_changed_at > seen or beside.any(it => it.changed_at > seen) {
    expect @agree(neighbor, seen) fails :stale
  } else if beside.all(it => ours.contains(it.block.footprint())) {
    @agree(neighbor, seen)
  } else {
    expect @agree(neighbor, seen) fails :outside_plot
  }
}

test "an agreement lapses just when a block first covers that garden, or breaks what was agreed" (
  first: Survey,
  events: List<Event>,
) {
  var survey = first, review = Review.new(first.site())
  review.add("ada", block("hall", 0, 2, 10, 6, 2))
  for neighbor in both_neighbors { review.agree(neighbor, 2) }

  for event in events {
    var expected = copy review.agreements
    match event {
      :build(shed) => review.build(shed)
      :clear => for it in review.blocks()[1..] { review.remove("ada", review.revision, it.name) }
      :resurvey(next) => {
        survey = next
        review.adopt(survey.site())
      }
      :answer(lag) => {
        seen = max(1, review.revision - lag)
        for neighbor in both_neighbors { review.answer(survey, neighbor, seen) }
        expected = copy review.agreements
      }
    }

    for edit it in expected {
      must_lapse = review.blocks().any(built => survey.has_in_garden(it.neighbor, built))
        or not it.envelope.allows_all(review.solids())
      if must_lapse and it.lapsed_at is none { it.lapsed_at = review.revision }
    }

    expect review.agreements == expected
  }
}
