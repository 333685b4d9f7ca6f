// Measures one revision against the office's limits. A report is the only way that a finding is
// sent, and it has the revision's number and blocks.
import format { Flat }
import ./agreement { Agreement }
import ./building { Block }
import ./envelope
import ./floors { Storey }
import ./geometry { Point, spot_on, squared, squared_gap }
import ./names { Name }
import ./placed { Placed }
import ./review { Review }
import ./shadows
import ./site { Neighbor, Side, Site, Sun }

// A wall that's too close is `agreed` while that side's neighbor has an agreement that stands.
pub type Verdict = ok | agreed | breach

pub data HeightFinding { block: Name, measured: Int, limit: Int, verdict: Verdict }
pub data FloorAreaFinding { measured: Int, limit: Int, verdict: Verdict, storeys: List<Storey> }

pub data DistanceFinding {
  side: Int,  // Side 0 runs from the boundary's first corner to its second.
  neighbor: Name?,
  measured: Int?,  // To the nearest block, if there's any.
  limit: Int,
  verdict: Verdict,
  too_close: List<Name>,
}

pub data AgreementStatus { neighbor: Name, stands: Bool, agreed_at: Int, lapsed_at: Int? }

pub data ShadowFinding { neighbor: Name, sun: Name, area: Int, patches: List<List<Point>> }

// A building, and all that was measured on it. A report and a trial each have one.
pub data Findings {
  breaches: Int,
  blocks: List<Block>,
  heights: List<HeightFinding>,
  floor_area: FloorAreaFinding,
  distances: List<DistanceFinding>,
  outside_plot: List<Name>,  // Each of these blocks is a breach.
  agreements: List<AgreementStatus>,
  shadows: List<ShadowFinding>,
}

// `Flat` has JSON write the findings' members beside `revision`.
pub data Report { revision: Int, flat: Flat<Findings> }

pub fn Report.findings(self) -> read Findings { @flat.value }

// ## What each finding has to say

spec fn HeightFinding.is_of(self, site: Site, block: Block) -> Bool {
  @block == block.name
    and @measured == block.solid(site.storey_height).height_above(site.ground)
    and @limit == site.limits.height
    and @verdict == if @measured > @limit { Verdict.breach } else { :ok }
}

spec fn FloorAreaFinding.is_of(self, site: Site, blocks: [Block]) -> Bool {
  floors.are_storeys_of(@storeys, blocks)
    and @measured == floors.total_area(blocks)
    and @limit == site.limits.floor_area
    and @verdict == if @measured > @limit { Verdict.breach } else { :ok }
}

spec fn is_excused(review: Review, neighbor: Name?) -> Bool {
  any it in review.agreements { neighbor == it.neighbor and it.lapsed_at is none }
}

// A wall that's too close is a breach, unless this side's own neighbor has agreed.
spec fn DistanceFinding.is_of(self, review: Review, index: Int, side: Side) -> Bool {
  blocks = review.blocks()
  is_too_close = any block in blocks { block.footprint().distance_to(side.line) < @limit }
  @side == index
    and @neighbor == side.neighbor
    and @limit == review.site.limits.distance
    and @measured == blocks.map(it => it.footprint().distance_to(side.line)).min()
    and @too_close
      == blocks.filter(it => it.footprint().distance_to(side.line) < @limit).map(it => it.name)
    and (@verdict is :ok) == not is_too_close
    and (@verdict is :breach) == (is_too_close and not is_excused(review, side.neighbor))
}

spec fn AgreementStatus.is_of(self, it: Agreement) -> Bool {
  @neighbor == it.neighbor
    and @stands == (it.lapsed_at is none)
    and @agreed_at == it.agreed_at
    and @lapsed_at == it.lapsed_at
}

spec fn ShadowFinding.is_of(self, review: Review, neighbor: Neighbor, sun: Sun) -> Bool {
  shade = shadows.cast(review.solids(), review.site.ground, sun, neighbor.outline())
  @neighbor == neighbor.name
    and @sun == sun.name
    and @area == shade.area
    and @patches == shade.patches
}

// Each neighbor has one for each sun, and what's under their name was cast on their own plot.
spec fn are_shadows_of(found: [ShadowFinding], review: Review) -> Bool {
  site = review.site
  (every neighbor in site.neighbors {
    every sun in site.suns {
      any it in found { it.is_of(review, neighbor, sun) }
    }
  })
    and every it in found {
      any neighbor in site.neighbors {
        any sun in site.suns { it.is_of(review, neighbor, sun) }
      }
    }
}

spec fn keeps_limits(review: Review) -> Bool {
  site = review.site
  floors.total_area(review.blocks()) <= site.limits.floor_area and every block in review.blocks() {
    block.solid(site.storey_height).height_above(site.ground) <= site.limits.height
      and every i, corner in site.boundary {
        block.footprint().distance_to(site.line_from(i)) >= site.limits.distance
          or is_excused(review, corner.neighbor)
      }
  }
}

// **Agreed.** A wall is only excused where that side's own neighbor agreed to a block that was at
// least as tall, and at least as close to each spot of the side.
pub proof fn excused_wall_was_agreed(
  review: Review,
  side: Int,
  placed: Placed,
  along: Int,
  steps: Int,
) {
  require review.honors_agreements(), review.placed.has(placed)
  require 0 <= side < review.site.boundary.size, 0 <= along <= steps <= Int.max_value()
  require is_excused(review, review.site.boundary[side].neighbor)

  spec line = review.site.line_from(side)
  spec wall = placed.block.solid(review.site.storey_height)
  spec gap = squared_gap(wall.footprint, line, along, steps)
  claim if gap < squared(steps * review.site.limits.distance) {
    any it in review.agreements {
      review.site.boundary[side].neighbor == it.neighbor and any agreed in it.envelope.solids {
        agreed.top >= wall.top and squared_gap(agreed.footprint, line, along, steps) <= gap
      }
    }
  }

  standing = review.agreements.first_where(
    it => review.site.boundary[side].neighbor == it.neighbor and it.stands()
  )
  if standing is some(it) and gap < squared(steps * review.site.limits.distance) {
    if it.envelope.strip.lines.has(line) {
      envelope.comes_no_closer(it.envelope, wall, line, along, steps)
    } else {
      // It's the same spot, counted from the other end.
      prove spot_on(line.reversed(), steps - along, steps) == spot_on(line, along, steps)
      envelope.comes_no_closer(it.envelope, wall, line.reversed(), steps - along, steps)
    }
  }
}

// ## Measuring

pub fn measure(review: Review) -> Report {
  claim result.revision == review.revision and result.findings() == findings_on(review)

  Report { revision: review.revision, flat: Flat(findings_on(review)) }
}

pub fn findings_on(review: Review) -> Findings {
  claim result.blocks == review.blocks()

  // **Findings.** Each block, side and agreement has one, and all of them are of this revision.
  claim result.heights.size == result.blocks.size
  claim every i, it in result.heights { it.is_of(review.site, result.blocks[i]) }
  claim result.floor_area.is_of(review.site, result.blocks)
  claim result.distances.size == review.site.boundary.size
  claim every i, it in result.distances { it.is_of(review, i, review.site.sides()[i]) }
  claim result.outside_plot
    == result.blocks
      .filter(it => not geometry.encloses(review.site.outline(), it.footprint()))
      .map(it => it.name)
  claim result.agreements.size == review.agreements.size
  claim every i, it in result.agreements { it.is_of(review.agreements[i]) }
  claim are_shadows_of(result.shadows, review)
  claim result.breaches
    == result.heights.count(it => it.measured > it.limit)
      + Int(result.floor_area.measured > result.floor_area.limit)
      + result.distances.count(it => it.verdict is :breach)
      + result.outside_plot.size

  // **No hidden breach.** If it counts none, nothing is too high or too large, and nothing is too
  // close to anyone who hasn't agreed.
  claim if result.breaches == 0 { keeps_limits(review) }

  site = review.site
  blocks = review.blocks()
  heights = blocks.map(block => check_height(site, block))
  floor_area = check_floor_area(site, blocks)
  sides = site.sides()
  distances = List.filled_by(sides.size, i => check_distance(review, i, sides[i]))
  outline = site.outline()
  outside_plot =
    blocks.filter(it => not geometry.encloses(outline, it.footprint())).map(it => it.name)
  breaches = heights.count(it => it.verdict is :breach)
    + Int(floor_area.verdict is :breach)
    + distances.count(it => it.verdict is :breach)
    + outside_plot.size
  prove if breaches == 0 {
    every i, corner in site.boundary {
      distances[i].verdict is not :breach
        and sides[i].line == site.line_from(i)
        and sides[i].neighbor == corner.neighbor
        and distances[i].is_of(review, i, sides[i])
    }
  }

  Findings {
    breaches,
    blocks,
    heights,
    floor_area,
    distances,
    outside_plot,
    agreements: review.agreements.map(it => AgreementStatus {
      neighbor: it.neighbor,
      stands: it.stands(),
      agreed_at: it.agreed_at,
      lapsed_at: it.lapsed_at,
    }),
    shadows: measure_shadows(review),
  }
}

// A report doesn't depend on who changed a block, or when.
pub proof fn ignores_editors(one: Review, other: Review) {
  require identical(one.site, other.site), one.revision == other.revision
  require one.blocks() == other.blocks(), one.agreements == other.agreements
  claim if measure(one) returns first and measure(other) returns second { first == second }

  prove one.solids() == other.solids()

  if findings_on(one) returns first and findings_on(other) returns second {
    prove first.heights == second.heights
    prove first.distances == second.distances
  }
}

// The findings as one person may see them.
pub fn Findings.shown_to(take self, site: Site, person: Name) -> Findings {
  // **Shadows.** A neighbor gets all of their own, and nobody else's. All else is the same for
  // everyone.
  claim result.shadows
    == if site.is_in_team(person) { @shadows } else { @shadows.filter(it => it.neighbor == person) }
  claim result == Findings { ..self, shadows: result.shadows }

  if site.is_in_team(person) { return self }
  Findings { ..self, shadows: @shadows.filter(it => it.neighbor == person) }
}

fn check_height(site: Site, block: Block) -> HeightFinding {
  claim result.is_of(site, block)

  measured = block.solid(site.storey_height).height_above(site.ground)
  limit = site.limits.height
  HeightFinding { block: block.name, measured, limit, verdict: at_most(limit, measured) }
}

fn check_floor_area(site: Site, blocks: [Block]) -> FloorAreaFinding {
  claim result.is_of(site, blocks)

  storeys = floors.storeys(blocks)
  measured = storeys.sum(storey => storey.area)
  limit = site.limits.floor_area
  FloorAreaFinding { measured, limit, verdict: at_most(limit, measured), storeys }
}

fn check_distance(review: Review, index: Int, side: Side) -> DistanceFinding {
  claim result.is_of(review, index, side)

  blocks = review.blocks()
  limit = review.site.limits.distance
  measured = blocks.map(it => it.footprint().distance_to(side.line)).min()
  too_close = blocks.filter(it => it.footprint().distance_to(side.line) < limit).map(it => it.name)
  is_agreed = side.neighbor is some(name) and review.is_agreed_by(name)
  verdict: Verdict = if too_close.is_empty() { :ok } else if is_agreed { :agreed } else { :breach }
  DistanceFinding { side: index, neighbor: side.neighbor, measured, limit, verdict, too_close }
}

fn measure_shadows(review: Review) -> List<ShadowFinding> {
  claim are_shadows_of(result, review)

  site = review.site
  solids = review.solids()
  site.neighbors.flat_map(neighbor => site.suns.map(sun => {
    shade = shadows.cast(solids, site.ground, sun, neighbor.outline())
    ShadowFinding {
      neighbor: neighbor.name,
      sun: sun.name,
      area: shade.area,
      patches: shade.patches,
    }
  }))
}

fn at_most(limit: Int, measured: Int) -> Verdict {
  if measured <= limit { :ok } else { :breach }
}
