// Measures one revision against the office's limits. A report is the only way that a finding is
// sent, and it has the revision's number and blocks.
import ./building { Block }
import ./floors { Storey }
import ./names { Name }
import ./review { Review }
import ./site { Site }

pub type Verdict = ok | breach

pub data HeightFinding { block: Name, measured: Int, limit: Int, verdict: Verdict }
pub data FloorAreaFinding { measured: Int, limit: Int, verdict: Verdict, storeys: List<Storey> }

pub data Report {
  revision: Int,
  breaches: Int,
  blocks: List<Block>,
  heights: List<HeightFinding>,
  floor_area: FloorAreaFinding,
}

pub fn measure(review: Review) -> Report {
  claim result.revision == review.revision and result.blocks == review.blocks()

  site = review.site
  blocks = review.blocks()
  heights = blocks.map(block => check_height(site, block))
  floor_area = check_floor_area(site, blocks)
  breaches = heights.count(it => it.verdict is :breach) + Int(floor_area.verdict is :breach)
  Report { revision: review.revision, breaches, blocks, heights, floor_area }
}

fn check_height(site: Site, block: Block) -> HeightFinding {
  measured = block.solid(site.storey_height).height_above(site.ground)
  limit = site.limits.height
  HeightFinding { block: block.name, measured, limit, verdict: at_most(limit, measured) }
}

fn check_floor_area(site: Site, blocks: [Block]) -> FloorAreaFinding {
  storeys = floors.storeys(blocks)
  measured = storeys.sum(storey => storey.area)
  limit = site.limits.floor_area
  FloorAreaFinding { measured, limit, verdict: at_most(limit, measured), storeys }
}

fn at_most(limit: Int, measured: Int) -> Verdict {
  if measured <= limit { :ok } else { :breach }
}
