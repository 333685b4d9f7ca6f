// The design under review, and the ways in which it may change. Each change makes a new revision.
import server/store
import ./building { Block, Reshaping }
import ./names { Name }
import ./refusal { Refusal }
import ./site { Site }

pub const max_blocks = 64

// A block, with the revision that last changed it and the person who did.
pub data Placed { block: Block, changed_at: Int, changed_by: Name }

pub type Review {
  pub readonly revision: Int = 1,
  pub readonly site: Site,
  pub readonly placed: List<Placed> = [],
}

pub Review is store.Row

pub fn Review.new(site: Site) -> Review { Review { site } }

pub fn Review.blocks(self) -> List<Block> { @placed.map(it => it.block) }

// Another site gives other findings, so it makes a new revision.
pub fn Review.adopt(edit self, site: Site) {
  if site == @site { return }
  @revision += 1
  @site = site
}

// ## Editing the building

pub fn Review.add(edit self, by: Name, block: Block) {
  if not @site.is_in_team(by) { fail Refusal.not_allowed }
  if @placed.any(it => it.block.name == block.name) { fail Refusal.name_taken }
  if @placed.size >= max_blocks { fail Refusal.too_many_blocks }
  @revision += 1
  @placed.push(Placed { block, changed_at: @revision, changed_by: by })
}

pub fn Review.reshape(edit self, by: Name, seen: Int, name: Name, to: Reshaping) {
  index = @find_to_edit(by, seen, name)
  block = @placed[index].block.reshaped(to)
  @revision += 1
  @placed[index] = Placed { block, changed_at: @revision, changed_by: by }
}

pub fn Review.remove(edit self, by: Name, seen: Int, name: Name) {
  index = @find_to_edit(by, seen, name)
  @revision += 1
  _ = @placed.remove(index)
}

// `seen` is the revision that the editor was looking at. Nobody may overwrite a change that they
// haven't seen, unless it's their own, as it is while they drag a block.
fn Review.find_to_edit(self, by: Name, seen: Int, name: Name) -> Size {
  if not @site.is_in_team(by) { fail Refusal.not_allowed }
  @check_exists(seen)
  index = @placed.find_where(it => it.block.name == name) else fail Refusal.no_such_block
  if @placed[index].changed_at > seen and @placed[index].changed_by != by { fail Refusal.stale }
  index
}

fn Review.check_exists(self, revision: Int) {
  if not 1 <= revision <= @revision { fail Refusal.no_such_revision }
}
