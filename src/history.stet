// The latest changes to the building, which the team can undo one by one.
import server/store
import ./names { Name }
import ./refusal { Refusal }
import ./review { Change, Review }

const changes_kept = 20

// A stack. Each change has a row of its own, so that an edit doesn't save all the others again.
pub type History {
  pub readonly changes: store.Table<Int, Change> = store.Table(),  // By depth.
  pub readonly depth: Int = 0,  // Of the last change that hasn't been undone, counted from 1.
  pub readonly changed_at: Int = 0,  // The revision of the last change or undo, or 0.
}

pub History is store.Tables

// The change is on top, and the 19 below it are as they were. Only the one below those is
// forgotten.
pub spec fn History.has_pushed(self, earlier: History, change: Change) -> Bool {
  @depth == earlier.depth + 1
    and @changed_at == change.revision
    and @changes.row(@depth) == change
    and @changes.row(@depth - 20) is none
    and every depth: Int {
      depth == @depth or depth == @depth - 20 or @changes.row(depth) == earlier.changes.row(depth)
    }
}

// The last change is gone, and the review has just the blocks from before it, in their order.
pub spec fn History.has_undone(self, earlier: History, review: Review) -> Bool {
  earlier.changes.row(earlier.depth) is some(last)
    and review.blocks() == last.before.map(it => it.block)
    and @depth == earlier.depth - 1
    and @changed_at == review.revision
    and @changes.row(earlier.depth) is none
    and every depth: Int {
      depth == earlier.depth or @changes.row(depth) == earlier.changes.row(depth)
    }
}

pub fn History.new() -> History { History {} }

pub fn History.remember(edit self, take change: Change) {
  claim @has_pushed(old self, change)

  @changed_at = change.revision
  @depth += 1
  @changes.insert(@depth, change)
  @changes.remove(@depth - changes_kept)
}

// `seen` is the revision that the sender was looking at. Unlike an edit, an undo is stale after
// their own change too, so one that's sent twice only undoes once.
pub fn History.undo(edit self, edit review: Review, by: Name, seen: Int) {
  claim if succeeds { @has_undone(old self, review) }
  claim if fails { identical(self, old self) and identical(review, old review) }

  // It needs just a member of the team who has seen the last change or undo, and a change to undo.
  claim succeeds
    == ((old review).site.is_in_team(by)
      and max(1, old @changed_at) <= seen <= (old review).revision
      and (every it in (old review).placed { it.changed_at <= seen })
      and (old self).changes.row(old @depth) is not none)

  if not review.site.is_in_team(by) { fail Refusal.not_allowed }
  review.check_exists(seen)

  // Only the blocks tell of the changes that an earlier release saved.
  if @changed_at > seen or review.placed.any(it => it.changed_at > seen) { fail Refusal.stale }
  last = @changes.get(@depth) else fail Refusal.nothing_to_undo
  review.revert(by, last)
  @changes.remove(@depth)
  @depth -= 1
  @changed_at = review.revision
}
