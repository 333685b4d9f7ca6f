// Who last changed a block, and when. That decides whether a request is stale.
import ./building { Block, Reshaping }
import ./names { Name }

// A block, with the revision that last changed it and the person who did.
pub data Placed {
  block: Block,
  changed_at: Int,
  changed_by: Name,
  others_changed_at: Int = 0,  // The last revision in which anyone else changed it, or 0.
}

pub fn Placed.new(block: Block, by: Name, revision: Int) -> Placed {
  Placed { block, changed_at: revision, changed_by: by }
}

// The last revision in which anyone but that person changed the block, or 0.
pub fn Placed.changed_by_others_at(self, person: Name) -> Int {
  if person == @changed_by { @others_changed_at } else { @changed_at }
}

pub fn Placed.reshaped(self, to: Reshaping, by: Name, revision: Int) -> Placed {
  claim result.block == @block.reshaped(to)

  // It's news to everyone else, and doesn't hide their changes from the editor.
  claim every person: Name {
    result.changed_by_others_at(person)
      == if person == by { @changed_by_others_at(by) } else { revision }
  }

  @changed_to(@block.reshaped(to), by, revision)
}

pub fn Placed.changed_to(self, block: Block, by: Name, revision: Int) -> Placed {
  Placed {
    block,
    changed_at: revision,
    changed_by: by,
    others_changed_at: @changed_by_others_at(by),
  }
}

// It's the block that the editor named, and nobody else has changed it since they looked.
pub spec fn Placed.is_editable(self, by: Name, seen: Int, name: Name) -> Bool {
  @block.name == name and @changed_by_others_at(by) <= seen
}
