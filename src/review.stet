// The design under review, and the ways in which it may change. Each change makes a new revision.
import server/store
import ./building { Block }
import ./names { Name }
import ./refusal { Refusal }
import ./site { Site }

pub const max_blocks = 64

pub type Review {
  pub readonly revision: Int = 1,
  pub readonly site: Site,
  pub readonly blocks: List<Block> = [],
}

pub Review is store.Row

pub fn Review.new(site: Site) -> Review { Review { site } }

// Another site gives other findings, so it makes a new revision.
pub fn Review.adopt(edit self, site: Site) {
  if site == @site { return }
  @revision += 1
  @site = site
}

pub fn Review.add(edit self, by: Name, block: Block) {
  if not @site.is_in_team(by) { fail Refusal.not_allowed }
  if @blocks.any(other => other.name == block.name) { fail Refusal.name_taken }
  if @blocks.size >= max_blocks { fail Refusal.too_many_blocks }
  @revision += 1
  @blocks.push(block)
}
