// Measures one revision against the office's limits. A report is the only way that a finding is
// sent, and it has the revision's number and blocks.
import ./building { Block }
import ./floors { Storey }
import ./geometry { Point }
import ./names { Name }
import ./review { Review }
import ./shadows
import ./site { Side, Site }

// A wall that's too close is `agreed` while that side's neighbor has an agreement that stands.
pub type Verdict = ok | agreed | breach

pub data HeightFinding { block: Name, measured: Int, limit: Int, verdict: Verdict }
pub data FloorAreaFinding { measured: Int, limit: Int, verdict: Verdict, storeys: List<Storey> }

pub data DistanceFinding {
  side: Int,  // Side 0 runs from the boundary's first corner to its second.
  neighbor: Name?,
  measured: Int?,  // To the nearest block, if there's any.
  limit: Int,
  verdict: Verdict,
  too_close: List<Name>,
}

pub data AgreementStatus { neighbor: Name, stands: Bool, agreed_at: Int, lapsed_at: Int? }

pub data ShadowFinding { neighbor: Name, sun: Name, area: Int, patches: List<List<Point>> }

pub data Report {
  revision: Int,
  breaches: Int,
  blocks: List<Block>,
  heights: List<HeightFinding>,
  floor_area: FloorAreaFinding,
  distances: List<DistanceFinding>,
  outside_plot: List<Name>,  // Each of these blocks is a breach.
  agreements: List<AgreementStatus>,
  shadows: List<ShadowFinding>,
}

pub fn measure(review: Review) -> Report {
  claim result.revision == review.revision and result.blocks == review.blocks()

  site = review.site
  blocks = review.blocks()
  heights = blocks.map(block => check_height(site, block))
  floor_area = check_floor_area(site, blocks)
  sides = site.sides()
  distances = List.filled_by(sides.size, i => check_distance(review, i, sides[i]))
  outline = site.outline()
  outside_plot =
    blocks.filter(it => not geometry.encloses(outline, it.footprint())).map(it => it.name)
  breaches = heights.count(it => it.verdict is :breach)
    + Int(floor_area.verdict is :breach)
    + distances.count(it => it.verdict is :breach)
    + outside_plot.size
  Report {
    revision: review.revision,
    breaches,
    blocks,
    heights,
    floor_area,
    distances,
    outside_plot,
    agreements: review.agreements.map(it => AgreementStatus {
      neighbor: it.neighbor,
      stands: it.stands(),
      agreed_at: it.agreed_at,
      lapsed_at: it.lapsed_at,
    }),
    shadows: measure_shadows(review),
  }
}

// The report as one person may see it.
pub fn Report.shown_to(take self, site: Site, person: Name) -> Report {
  // **Shadows.** A neighbor gets all of their own, and nobody else's. All else is the same for
  // everyone.
  claim result.shadows
    == if site.is_in_team(person) { @shadows } else { @shadows.filter(it => it.neighbor == person) }
  claim result == Report { ..self, shadows: result.shadows }

  if site.is_in_team(person) { return self }
  Report { ..self, shadows: @shadows.filter(it => it.neighbor == person) }
}

fn check_height(site: Site, block: Block) -> HeightFinding {
  claim result.measured == block.solid(site.storey_height).height_above(site.ground)
  claim (result.verdict is :breach) == (result.measured > site.limits.height)

  measured = block.solid(site.storey_height).height_above(site.ground)
  limit = site.limits.height
  HeightFinding { block: block.name, measured, limit, verdict: at_most(limit, measured) }
}

fn check_floor_area(site: Site, blocks: [Block]) -> FloorAreaFinding {
  claim result.measured == floors.total_area(blocks)
  claim (result.verdict is :breach) == (floors.total_area(blocks) > site.limits.floor_area)

  storeys = floors.storeys(blocks)
  measured = storeys.sum(storey => storey.area)
  limit = site.limits.floor_area
  FloorAreaFinding { measured, limit, verdict: at_most(limit, measured), storeys }
}

fn check_distance(review: Review, index: Int, side: Side) -> DistanceFinding {
  // A wall that's too close is a breach, unless this side's own neighbor has agreed.
  spec is_too_close = any block in review.blocks() {
    block.footprint().distance_to(side.line) < review.site.limits.distance
  }

  spec is_excused = any it in review.agreements {
    side.neighbor == it.neighbor and it.lapsed_at is none
  }

  claim (result.verdict is :ok) == not is_too_close
  claim (result.verdict is :breach) == (is_too_close and not is_excused)

  blocks = review.blocks()
  limit = review.site.limits.distance
  measured = blocks.map(it => it.footprint().distance_to(side.line)).min()
  too_close = blocks.filter(it => it.footprint().distance_to(side.line) < limit).map(it => it.name)
  is_agreed = side.neighbor is some(name) and review.is_agreed_by(name)
  verdict: Verdict = if too_close.is_empty() { :ok } else if is_agreed { :agreed } else { :breach }
  DistanceFinding { side: index, neighbor: side.neighbor, measured, limit, verdict, too_close }
}

fn measure_shadows(review: Review) -> List<ShadowFinding> {
  site = review.site
  solids = review.solids()
  site.neighbors.flat_map(neighbor => site.suns.map(sun => {
    shade = shadows.cast(solids, site.ground, sun, neighbor.outline())
    ShadowFinding {
      neighbor: neighbor.name,
      sun: sun.name,
      area: shade.area,
      patches: shade.patches,
    }
  }))
}

fn at_most(limit: Int, measured: Int) -> Verdict {
  if measured <= limit { :ok } else { :breach }
}
