// Changes that everyone can see before they're made. One trial is open at a time.
import server/store
import ./names { Name }
import ./proposal { Proposal }
import ./refusal { Refusal }
import ./report
import ./review { Review }
import ./trial_report

pub data Trial {
  first_number: Int,  // It has had each number from this one on.
  proposal: Proposal,
  promised: List<Name> = [],  // In the site file's order.
}

pub type Trials {
  pub readonly number: Int = 0,  // The last that was given out, so the open trial's latest.
  pub readonly open: Trial? = none,
}

pub Trials is store.Row

pub fn Trials.new() -> Trials { Trials {} }

// It replaces any that's open.
pub fn Trials.begin(edit self, take proposal: Proposal) {
  @number += 1
  @open = Trial { first_number: @number, proposal }
}

// A trial's blocks and site never change, so any of its numbers showed what's being promised.
// Returns false for a repeat, which changes nothing.
pub fn Trials.promise(edit self, review: Review, neighbor: Name, number: Int) -> Bool {
  if review.site.role_of(neighbor) != :neighbor { fail Refusal.not_allowed }
  edit trial = @open else fail Refusal.stale
  if not trial.first_number <= number <= @number { fail Refusal.stale }
  review.check_promise(neighbor, trial.proposal)
  if trial.promised.has(neighbor) { return false }
  trial.promised =
    review.site.neighbor_names().filter(it => it == neighbor or trial.promised.has(it))
  true
}

pub fn Trials.withdraw_promise(edit self, neighbor: Name) {
  if edit @open is some(trial) { trial.promised.retain(it => it != neighbor) }
}

pub fn Trials.is_promised_by(self, neighbor: Name) -> Bool {
  @open is some(trial) and trial.promised.has(neighbor)
}

pub fn Trials.take_open(edit self, edit review: Review, by: Name, number: Int) {
  // **Taking.** Whoever takes a trial, the report is the one that its number showed.
  claim if succeeds { old @open is not none and number == old @number }
  claim if succeeds and old @open is some(trial) {
    if trial_report.measure(old review, trial, number) returns shown
        and report.measure(review) returns made {
      made == shown.as_report()
    }
  }

  trial = @find_to_end(review, by, number)
  review.take_proposal(by, trial.proposal, trial.promised)
  proof report.ignores_editors(review, (old review).if_taken(trial.proposal, trial.promised))
  @end()
}

pub fn Trials.drop_open(edit self, review: Review, by: Name, number: Int) {
  _ = @find_to_end(review, by, number)
  @end()
}

fn Trials.find_to_end(self, review: Review, by: Name, number: Int) -> Trial {
  if not review.site.is_in_team(by) { fail Refusal.not_allowed }
  if number != @number { fail Refusal.stale }
  @open else fail Refusal.stale
}

pub fn Trials.end(edit self) { @open = none }

// The open trial's findings may have changed, so nobody may take it by a number from before.
pub fn Trials.renumber(edit self) {
  if @open is not none { @number += 1 }
}
