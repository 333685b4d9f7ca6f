// The design under review, and the ways in which it may change. Each change makes a new revision.
import server/store
import ./building { Block }
import ./refusal { Refusal }

pub const max_blocks = 64

pub type Review { pub readonly revision: Int = 1, pub readonly blocks: List<Block> = [] }

pub Review is store.Row

pub fn Review.new() -> Review { Review {} }

pub fn Review.add(edit self, block: Block) {
  if @blocks.any(other => other.name == block.name) { fail Refusal.name_taken }
  if @blocks.size >= max_blocks { fail Refusal.too_many_blocks }
  @revision += 1
  @blocks.push(block)
}
