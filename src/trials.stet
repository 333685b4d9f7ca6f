// Changes that everyone can see before they're made. One trial is open at a time.
import server/store
import ./names { Name }
import ./proposal { BlockEdit, Proposal }
import ./refusal { Refusal }
import ./review { Review }

pub data Trial { by: Name, proposal: Proposal }

pub type Trials {
  pub readonly number: Int = 0,  // The last that was given out, so the open trial's latest.
  pub readonly open: Trial? = none,
}

pub Trials is store.Row

pub fn Trials.new() -> Trials { Trials {} }

// It replaces any that's open.
pub fn Trials.begin(edit self, review: Review, by: Name, seen: Int, edits: [BlockEdit]) {
  proposal = review.propose(by, seen, edits)
  @number += 1
  @open = Trial { by, proposal }
}

pub fn Trials.take_open(edit self, edit review: Review, by: Name, number: Int) {
  trial = @find_to_end(review, by, number)
  review = review.if_taken(by, trial.proposal)
  @end()
}

pub fn Trials.drop_open(edit self, review: Review, by: Name, number: Int) {
  _ = @find_to_end(review, by, number)
  @end()
}

fn Trials.find_to_end(self, review: Review, by: Name, number: Int) -> Trial {
  if not review.site.is_in_team(by) { fail Refusal.not_allowed }
  if number != @number { fail Refusal.stale }
  @open else fail Refusal.stale
}

pub fn Trials.end(edit self) { @open = none }

// The open trial's findings may have changed, so nobody may take it by a number from before.
pub fn Trials.renumber(edit self) {
  if @open is not none { @number += 1 }
}
