// The latest changes to the building, which the team can undo one by one.
import server/store
import ./names { Name }
import ./refusal { Refusal }
import ./review { Change, Review }

const changes_kept = 20

// A stack. Each change has a row of its own, so that an edit doesn't save all the others again.
pub type History {
  pub readonly changes: store.Table<Int, Change> = store.Table(),  // By depth.
  pub readonly depth: Int = 0,  // Of the last change that hasn't been undone, counted from 1.
  pub readonly changed_at: Int = 0,  // The revision of the last change or undo, or 0.
}

pub History is store.Tables

pub fn History.new() -> History { History {} }

pub fn History.remember(edit self, take change: Change) {
  @changed_at = change.revision
  @depth += 1
  @changes.insert(@depth, change)
  @changes.remove(@depth - changes_kept)
}

// `seen` is the revision that the sender was looking at. Unlike an edit, an undo is stale after
// their own change too, so one that's sent twice only undoes once.
pub fn History.undo(edit self, edit review: Review, by: Name, seen: Int) {
  if not review.site.is_in_team(by) { fail Refusal.not_allowed }
  review.check_exists(seen)

  // Only the blocks tell of the changes that an earlier release saved.
  if @changed_at > seen or review.placed.any(it => it.changed_at > seen) { fail Refusal.stale }
  last = @changes.get(@depth) else fail Refusal.nothing_to_undo
  review.revert(by, last)
  @changes.remove(@depth)
  @depth -= 1
  @changed_at = review.revision
}
