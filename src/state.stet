// The stored data, and the rules that every change to it has to follow.
import server/saved_state
import server/store
import ./refusal { Refusal }
import ./review { Review }
import ./site { Site }

// There's no review until the first start has read a site file.
pub type State { latest: Review? = none }

pub State is store.Tables

pub const database = saved_state.Database<State>.new()

pub State is saved_state.Stored {
  fn rules(before: State, after: State, edit tx: saved_state.Tx) {
    earlier = before.latest else return
    is_numbered = after.latest == before.latest or after.latest?.revision == earlier.revision + 1
    tx.guard_rule("each change to the design has the next revision number", is_numbered)
  }
}

// Begins the review, or carries on with the saved one. This runs at each start.
pub fn State.open(edit self, site: Site) {
  var review = @latest else Review.new(site)
  review.adopt(site)
  @latest = review
}

pub fn State.review(self) -> read Review {
  if @latest is some(review) { review } else { panic("the review is opened at the start") }
}

// Returns the number of the new revision.
pub fn State.revise(edit self, change: fn(edit Review) fails Refusal) -> Int {
  edit review = @latest else panic("the review is opened at the start")
  change(edit review)
  review.revision
}
