// The stored data, and the rules that every change to it has to follow.
import server/saved_state
import server/store
import ./review { Review }

pub type State { pub review: Review = Review.new() }

pub State is store.Tables

pub const database = saved_state.Database<State>.new()

pub State is saved_state.Stored {
  fn rules(before: State, after: State, edit tx: saved_state.Tx) {
    is_numbered =
      after.review == before.review or after.review.revision == before.review.revision + 1
    tx.guard_rule("each change to the design has the next revision number", is_numbered)
  }
}
