// When an agreement lapses. Each part's own tests are beside it, and use the helpers here.
import ./proposal { RemoveBlock, ReshapeBlock }
import ./report
import ./samples { as_plot, block, hillside, points_at }
import ./site { BoundaryCorner, Corner, Limits, Neighbor }

// Revision 2, with a house that's well inside the plot.
fn with_house() -> Review {
  var review = Review.new(hillside())
  review.add("ada", block("house", 500, 500, 1000, 800, 2))
  review
}

// Revision 3, in which Keller has agreed to a house whose west wall is at `x`.
fn with_agreement(site: Site = hillside(), x: Int = 200) -> Review {
  var review = Review.new(site)
  review.add("ada", block("house", x, 500, 1000, 800, 2))
  review.agree("keller", 2)
  review
}

fn Review.add_shed(edit self, x: Int) { @add("ada", block("shed", x, 600, 200, 200, 1)) }

fn reshaping(name: Name, to: Reshaping) -> BlockEdit { :reshape(ReshapeBlock { name, to }) }

fn removal(name: Name) -> BlockEdit { :remove(RemoveBlock { name }) }

fn shed_at(x: Int) -> BlockEdit { :add(block("shed", x, 600, 200, 200, 1)) }

// Ada proposes the edits, and Otto takes them.
fn Review.after(self, edits: [BlockEdit]) -> Review {
  var next = copy self
  next.take_proposal("otto", @propose("ada", @revision, edits), [])
  next
}

// How far somebody is behind the latest revision.
type Lag = Int where 0 <= it <= 4

// ## Lapsing

test "an agreement lapses when the building comes closer or grows taller, and stays lapsed" {
  var review = with_agreement()
  to = each(
    Reshaping { x: 199 },
    Reshaping { roof: 1 },
    Reshaping { level: 1 },
    Reshaping { y: 501 },
  )
  review.reshape("ada", 3, "house", to)
  expect review.agreements[0].lapsed_at == 4

  review.reshape("ada", 4, "house", Reshaping { x: 200, y: 500, level: 0, roof: 0 })
  expect review.agreements[0].lapsed_at == 4 and not review.is_agreed_by("keller")
  review.agree("keller", 5)
  expect review.agreements.size == 1 and review.is_agreed_by("keller")
}

test "a new block beside the neighbor makes it lapse too" {
  var review = with_agreement()
  review.add("ada", Block { ..block("attic", 399, 600, 300, 300, 1), level: 2 })
  expect not review.is_agreed_by("keller")
}

test "an agreement survives changes elsewhere, and a retreat and return" {
  var review = with_agreement()
  review.add("ada", block("tower", 400, 600, 300, 300, 9))
  review.add("ada", block("shed", 2000, 1700, 200, 200, 1))
  review.agree("rossi", 5)
  review.reshape("ada", 6, "shed", Reshaping { floors: 2 })
  review.reshape("ada", 6, "house", Reshaping { width: 1500 })
  review.reshape("ada", 6, "house", Reshaping { x: 900, floors: 1 })
  review.reshape("ada", 6, "house", Reshaping { x: 200, floors: 2 })
  review.remove("ada", 6, "tower")
  expect review.is_agreed_by("keller") and not review.is_agreed_by("rossi")
}

test "one agreement is for all of a neighbor's sides, and lapses beside any of them" {
  var site = hillside()
  site.boundary[0].neighbor = "keller"
  var review = Review.new(site)
  review.add("ada", block("house", 200, 500, 1000, 800, 2))
  review.add("ada", block("shed", 1500, 100, 200, 200, 1))
  review.agree("keller", 3)

  review.reshape("ada", 4, "house", Reshaping { x: 300, width: 1500 })
  review.reshape("ada", 4, "shed", Reshaping { y: 150, depth: 900 })
  expect review.is_agreed_by("keller")

  (name, to) = each(("shed", Reshaping { y: 99 }), ("house", Reshaping { y: 399, depth: 901 }))
  review.reshape("ada", 6, name, to)
  expect not review.is_agreed_by("keller")
}

// ## Gardens
// Keller's plot runs from x -2000 to 0, and his side is side 3.

fn Review.move(edit self, name: Name, x: Int) { @reshape("ada", @revision, name, Reshaping { x }) }

// The report's revision, when Keller's agreement lapsed, and the number of breaches.
fn Review.outcome(self) -> (Int, Int?, Int) {
  measured = report.measure(self)
  found = measured.findings()
  (measured.revision, found.agreements[0].lapsed_at, found.breaches)
}

fn Review.kellers_side(self) -> (Int?, report.Verdict) {
  found = report.findings_on(self).distances[3]
  (found.measured, found.verdict)
}

test "an agreement lapses when the house moves deep into the garden, and stays lapsed" {
  var review = with_agreement()
  review.move("house", -1400)
  expect review.outcome() == (4, 4, 1) and review.kellers_side() == (400, :ok)
  expect report.findings_on(review).outside_plot == ["house"]
  expect review.agree("keller", 4) fails :outside_plot

  review.move("house", 200)
  expect review.outcome() == (5, 4, 1) and review.kellers_side() == (200, :breach)
}

test "a shed in the garden ends the agreement, and there's no new one until it's gone" {
  var review = with_agreement()
  review.add_shed(-900)
  expect review.outcome() == (4, 4, 2) and review.kellers_side() == (200, :breach)
  expect review.agree("keller", 3) fails :stale
  expect review.agree("keller", 4) fails :outside_plot

  review.remove("ada", 4, "shed")
  expect review.outcome() == (5, 4, 1)
  review.agree("keller", 5)
  expect review.outcome() == (6, none, 0)
}

test "a shed may be in another's garden or touch this one, but not cover a centimeter of it" {
  var review = with_agreement()
  review.add_shed(4500)
  expect review.outcome() == (4, none, 1)
  review.move("shed", -2200)
  expect review.outcome() == (5, none, 1)
  review.move("shed", -2199)
  expect review.outcome() == (6, 6, 2)
}

test "a sliver of the neighbor's plot that's drawn inside ours counts as ours" {
  var site = hillside()
  for i in [1, 2] { site.neighbors[0].plot[i].x = 3 }
  var review = with_agreement(site, x: 0)
  review.reshape("ada", 3, "house", Reshaping { width: 1200 })
  expect review.outcome() == (4, none, 0)

  // That's so even for a block that leaves our plot somewhere else.
  var into_meiers = copy review
  into_meiers.reshape("ada", 4, "house", Reshaping { width: 4000 })
  expect into_meiers.is_agreed_by("keller")

  review.move("house", -1)
  expect review.outcome() == (5, 5, 2)
}

test "two neighbors' plots may overlap, and a shed on both ends both agreements" {
  var site = hillside()
  site.neighbors[2].plot = as_plot(points_at([
    (-2000, 1000),
    (0, 1000),
    (0, 2000),
    (5500, 2000),
    (5500, 4500),
    (-2000, 4500),
  ]))
  expect site.problem() is none

  var review = Review.new(site)
  review.add("ada", block("house", 200, 1000, 1000, 800, 2))
  review.agree("keller", 2)
  review.agree("rossi", 2)
  expect review.outcome() == (4, none, 0)

  review.add("ada", block("shed", -900, 1200, 200, 200, 1))
  found = report.findings_on(review)
  expect review.outcome() == (5, 5, 3) and found.agreements[1].lapsed_at == 5
  expect found.distances.map(it => it.verdict) == [:ok, :ok, :breach, :breach]
  expect found.outside_plot == ["shed"]
}

test "an agreement lapses if a new site file puts the garden under a block" {
  var review = with_agreement(), site = hillside()
  review.add_shed(-2500)
  expect review.outcome() == (4, none, 1)

  for i in [0, 3] { site.neighbors[0].plot[i].x = -3000 }
  review.adopt(site)
  expect review.outcome() == (5, 5, 2)
}

test "on our own plot, an attic may rise on the agreed house from the minimum distance on" {
  var review = with_agreement()
  review.add("ada", Block { ..block("attic", 400, 500, 800, 800, 1), level: 2 })
  expect review.outcome() == (4, none, 0)
  review.move("attic", 399)
  expect review.outcome() == (5, 5, 1) and review.kellers_side() == (200, :breach)
}

test "a block in the garden is beside a neighbor who has no close wall, or shares no side" {
  var site = hillside()
  site.boundary[3].neighbor = each(some("keller"), none)
  var review = Review.new(site)
  review.add("ada", Block { ..block("cellar", -900, 600, 200, 200, 1), level: -9 })
  expect review.agree("keller", 1) fails :stale
  expect review.agree("keller", 2) fails :outside_plot
  expect review.agree("meier", 2) fails :nothing_close
}

test "an agreement that was saved standing over a shed opens so, and lapses with any change" {
  var review = with_agreement()
  review.add("ada", block("barn", 3000, 1700, 200, 200, 1))  // It's close to Meier too.
  review.agree("rossi", 4)
  review.add_shed(-900)
  review.agreements[0].lapsed_at = none

  review.adopt(hillside())
  expect review.agree("keller", 6) fails :outside_plot
  review.agree("rossi", 6)  // A repeat is no change.
  expect review.outcome() == (6, none, 2)

  match each(0..10) {
    0 => review.add("ada", block("tower", 1500, 500, 200, 200, 1))
    1 => review.move("house", 300)
    2 => review.remove("ada", 6, "barn")
    3 => review.agree("meier", 6)
    4 => review.withdraw("rossi")
    5 => review.remove("ada", 6, "shed")
    6 => review.move("shed", 1500)
    7 => review = review.after([removal("shed")])
    8 => review.revert("ada", Change { by: "ada", revision: 6, before: review.placed[..2] })
    else => review.adopt(Site { ..hillside(), suns: [] })
  }

  expect review.revision == 7 and review.agreements[0].lapsed_at == 7
}

// ## Gardens, against a model
// Our plot is 10 cm square, with Keller to the west, Meier to the east and a distance of 2 cm.

type Place = Int where -12 <= it <= 18
type Extent = Int where 1 <= it <= 12
type Overlap = Int where -1 <= it <= 2
type Depth = Int where 2 <= it <= 8
type Storey = Int where -2 <= it <= 3

// How far a neighbor's plot reaches into ours, away from it, and past each end of the shared side.
data Survey { overlap: Overlap, depth: Depth, beyond: Overlap }

fn Survey.plot(self, neighbor: Name) -> geometry.Rect {
  (west, east) = if neighbor == "keller" {
    (-@depth, @overlap)
  } else {
    (10 - @overlap, 10 + @depth)
  }

  geometry.Rect { west, south: -@beyond, east, north: 10 + @beyond }
}

const both_neighbors: List<Name> = ["keller", "meier"]

fn Survey.site(self) -> Site {
  Site {
    ..hillside(),
    limits: Limits { ..hillside().limits, distance: 2 },
    boundary: [
      BoundaryCorner { x: 0, y: 0, neighbor: none },
      BoundaryCorner { x: 10, y: 0, neighbor: "meier" },
      BoundaryCorner { x: 10, y: 10, neighbor: none },
      BoundaryCorner { x: 0, y: 10, neighbor: "keller" },
    ],
    neighbors: both_neighbors.map(name => Neighbor {
      name,
      plot: @plot(name).corners().map(it => Corner { x: it.x, y: it.y }),
    }),
  }
}

// Looks at each square centimeter under the block.
fn Survey.has_in_garden(self, neighbor: Name, built: Block) -> Bool {
  plot = @plot(neighbor)
  any x in built.x..built.x + built.width {
    any y in built.y..built.y + built.depth {
      plot.west <= x < plot.east
        and plot.south <= y < plot.north
        and not (0 <= x < 10 and 0 <= y < 10)
    }
  }
}

data Shed { is_first: Bool, x: Place, y: Place, width: Extent, depth: Extent, level: Storey }

// To build a shed that's there already is to reshape it.
type Event = build(Shed) | clear | resurvey(Survey) | answer(Lag)

fn Review.build(edit self, shed: Shed) {
  name: Name = if shed.is_first { "first" } else { "second" }
  Shed { x, y, width, depth, level, .. } = shed
  if @blocks().any(it => it.name == name) {
    @reshape("ada", @revision, name, Reshaping { x, y, width, depth, level })
  } else {
    @add("ada", Block { name, x, y, width, depth, level, floors: 1 })
  }
}

// The neighbor tries to agree, and gets the answer that the rules call for.
fn Review.answer(edit self, survey: Survey, neighbor: Name, seen: Int) {
  strip = strip_of(@site, neighbor)
  beside = @placed.filter(
    it => survey.has_in_garden(neighbor, it.block) or strip.reaches(it.block.footprint())
  )
  ours = geometry.Rect { west: 0, south: 0, east: 10, north: 10 }
  if @site_changed_at > seen or beside.any(it => it.changed_at > seen) {
    expect @agree(neighbor, seen) fails :stale
  } else if beside.all(it => ours.contains(it.block.footprint())) {
    @agree(neighbor, seen)
  } else {
    expect @agree(neighbor, seen) fails :outside_plot
  }
}

test "an agreement lapses just when a block first covers that garden, or breaks what was agreed" (
  first: Survey,
  events: List<Event>,
) {
  var survey = first, review = Review.new(first.site())
  review.add("ada", block("hall", 0, 2, 10, 6, 2))
  for neighbor in both_neighbors { review.agree(neighbor, 2) }

  for event in events {
    var expected = copy review.agreements
    match event {
      :build(shed) => review.build(shed)
      :clear => for it in review.blocks()[1..] { review.remove("ada", review.revision, it.name) }
      :resurvey(next) => {
        survey = next
        review.adopt(survey.site())
      }
      :answer(lag) => {
        seen = max(1, review.revision - lag)
        for neighbor in both_neighbors { review.answer(survey, neighbor, seen) }
        expected = copy review.agreements
      }
    }

    for edit it in expected {
      must_lapse = review.blocks().any(built => survey.has_in_garden(it.neighbor, built))
        or not it.envelope.allows_all(review.solids())
      if must_lapse and it.lapsed_at is none { it.lapsed_at = review.revision }
    }

    expect review.agreements == expected
  }
}
