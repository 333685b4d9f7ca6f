// Adding, reshaping and removing one block.
part of review

pub const max_blocks = 64

pub fn Review.add(edit self, by: Name, block: Block) {
  claim if succeeds { @site.is_in_team(by) and agreements_follow(old self, self) }
  claim if succeeds {
    @placed == old @placed + [Placed { block, changed_at: @revision, changed_by: by }]
  }

  if not @site.is_in_team(by) { fail Refusal.not_allowed }
  if @placed.any(it => it.block.name == block.name) { fail Refusal.name_taken }
  if @placed.size >= max_blocks { fail Refusal.too_many_blocks }
  @start_revision()
  @placed.push(Placed.new(block, by, @revision))
  @check_agreements()
}

pub fn Review.reshape(edit self, by: Name, seen: Int, name: Name, to: Reshaping) {
  claim if succeeds { @site.is_in_team(by) and agreements_follow(old self, self) }
  claim if succeeds {
    any i, was in old @placed {
      was.is_editable(by, seen, name)
        and @placed == (old @placed).with_item_at(i, was.reshaped(to, by, @revision))
    }
  }

  index = @find_to_edit(by, seen, name)
  @start_revision()
  @placed[index] = @placed[index].reshaped(to, by, @revision)
  @check_agreements()
}

pub fn Review.remove(edit self, by: Name, seen: Int, name: Name) {
  claim if succeeds { @site.is_in_team(by) }
  claim if succeeds {
    any i, was in old @placed {
      was.is_editable(by, seen, name) and @placed == (old @placed).without(i)
    }
  }

  claim if succeeds {
    @agreements == (old self).agreements_after_gardens(@revision)
  } else {
    self == old self
  }

  claim if (old self).respects_gardens() { @agreements == old @agreements }

  index = @find_to_edit(by, seen, name)
  @start_revision()
  _ = @placed.remove(index)
}

// `seen` is the revision that the editor was looking at. Nobody may overwrite a change that they
// haven't seen, unless it's their own, as it is while they drag a block.
fn Review.find_to_edit(self, by: Name, seen: Int, name: Name) -> Size {
  if not @site.is_in_team(by) { fail Refusal.not_allowed }
  @check_exists(seen)
  index = @placed.find_where(it => it.block.name == name) else fail Refusal.no_such_block
  if @placed[index].changed_by_others_at(by) > seen { fail Refusal.stale }
  index
}
