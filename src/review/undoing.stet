// Taking a change back. A History decides which one.
part of review

// An edit or a taken trial, with the whole building as it was just before.
pub data Change { by: Name, revision: Int, before: List<Placed> }

// The change that the person is about to make.
pub fn Review.next_change(self, by: Name) -> Change {
  Change { by, revision: @revision + 1, before: @placed }
}

// Puts the blocks back as they were before the change. Like any edit, that's a new revision, which
// can end an agreement and revives none.
pub fn Review.revert(edit self, by: Name, change: Change) {
  claim @blocks() == change.before.map(it => it.block) and identical(@site, old @site)
  claim @revision == old @revision + 1 and agreements_follow(old self, self)
  claim every it in @placed {
    (it.changed_at == @revision and it.changed_by == by) or (old @placed).has(it)
  }

  restored = change.before.map(was => {
    if @replacement(was.block, by) is some(replaced) { return replaced }

    // The block is gone, so this change removed it, and that's part of its history.
    removed = was.changed_to(was.block, change.by, change.revision)
    removed.changed_to(was.block, by, @revision + 1)
  })

  @start_revision()
  @placed = restored
  @check_agreements()
}
