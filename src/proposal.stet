// Several edits that are made together, in one revision, or not at all.
import json { Json }
import ./building { Block, Reshaping }
import ./names { Name }

pub type BlockEdit = add(Block) | reshape(ReshapeBlock) | remove(RemoveBlock)
pub BlockEdit is Json { tag = :member("type") }

pub data ReshapeBlock { name: Name, to: Reshaping }
pub data RemoveBlock { name: Name }

pub fn BlockEdit.block_name(self) -> Name {
  match self {
    :add(block) => block.name
    :reshape(it) => it.name
    :remove(it) => it.name
  }
}

// `blocks` is the whole building once the edits are made, and `named` has the blocks that they
// name.
pub data Proposal { by: Name, blocks: List<Block>, named: List<Name> }
