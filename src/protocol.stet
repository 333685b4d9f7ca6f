// The messages on the wire. Each is one line of JSON, whose "type" says what it is.
import json { Json }
import ./building { Block, Reshaping }
import ./history { History }
import ./names { Name }
import ./proposal { BlockEdit, RemoveBlock, ReshapeBlock }
import ./refusal { Refusal }
import ./report { Report }
import ./review { Change, Review }
import ./site { Role, Site }
import ./trial_report { TrialReport }
import ./trials { Trials }

// A connection's first line.
pub type Greeting = join(Join)
pub Greeting is Json { tag = :member("type") }

pub data Join { token: Text }

pub type Request =
  | add(Block)
  | reshape(Reshape)
  | remove(Remove)
  | agree(Agree)
  | withdraw
  | try_edits(TryEdits)
  | promise(OnTrial)
  | take_trial(OnTrial)
  | drop_trial(OnTrial)
  | undo(Undo)

pub Request is Json {
  tag = :member("type")
  try_edits as "try"
  take_trial as "take"
  drop_trial as "drop"
}

// `seen` is the revision that the sender was looking at.
pub data Reshape { seen: Int, name: Name, to: Reshaping }
pub data Remove { seen: Int, name: Name }
pub data Agree { seen: Int }
pub data TryEdits { seen: Int, edits: List<BlockEdit> }
pub data Undo { seen: Int }
pub data OnTrial { trial: Int }

pub fn Request.apply(
  self,
  edit review: Review,
  edit trials: Trials,
  edit history: History,
  by: Name,
) -> Accepted {
  // Only the team changes the building, and only a neighbor's own `agree`, or the taking of a trial
  // that they've promised on, makes an agreement of theirs stand.
  claim (old review).site.is_in_team(by) or review.placed == (old review).placed
  claim every it in review.agreements {
    not it.stands()
      or (old review).agreements.has(it)
      or (it.neighbor == by and self is :agree(_))
      or (self is :take_trial(_) and (old trials).is_promised_by(it.neighbor))
  }

  // **Trials.** One changes nothing until it's taken, which needs its latest number.
  claim if self is :try_edits(_) | :promise(_) | :drop_trial(_) { identical(review, old review) }
  claim if self is :withdraw { review.placed == (old review).placed }
  claim if self is :withdraw and not (old review).is_agreed_by(by) { identical(review, old review) }
  claim if succeeds and self is :take_trial(named) {
    named.trial == (old trials).number
      and (old trials).open is some(trial)
      and trials.open is none
      and if trial_report.measure(old review, trial, named.trial) returns shown
          and report.measure(review) returns made {
            made == shown.as_report()
          }
  }

  // **Promises.** Each is that neighbor's own, made by a number that this very trial has had.
  claim if succeeds and trials.open is some(now) {
    every neighbor in now.promised {
      (old trials).open is some(was)
        and was.first_number == now.first_number
        and was.proposal == now.proposal
        and (was.promised.has(neighbor)
          or (neighbor == by
            and self is :promise(named)
            and was.first_number <= named.trial <= (old trials).number))
    }
  }

  claim if succeeds and self is :promise(_) { trials.is_promised_by(by) }
  claim if succeeds and self is :withdraw {
    not trials.is_promised_by(by) and not review.is_agreed_by(by)
  }

  // **Repeats.** Promising or agreeing again changes nothing.
  claim if (self is :promise(_) and (old trials).is_promised_by(by))
      or (self is :agree(_) and (old review).is_just_as_agreed(by)) {
    identical(review, old review)
      and identical(trials, old trials)
      and identical(history, old history)
  }

  // **Undo.** Each edit or take is remembered, even if it altered nothing, and nothing else is.
  claim if succeeds {
    match self {
      :add(_) | :reshape(_) | :remove(_) | :take_trial(_) => history.has_pushed(
        old history,
        Change { by, revision: review.revision, before: (old review).placed },
      )
      :undo(it) => history.has_undone(old history, review)
        and (old history).changed_at <= it.seen
        and trials.open is none
      else => identical(history, old history)
    }
  }

  // Each change is made in the sender's name, on the block and the revision that they named.
  claim before Review.add(_, editor, block) {
    editor == by and (self == :add(block) or (self is :try_edits(it) and it.edits.has(:add(block))))
  }

  claim before Review.reshape(_, editor, seen, name, to) {
    editor == by
      and (self == :reshape(Reshape { seen, name, to })
        or (self is :try_edits(it)
          and it.seen == seen
          and it.edits.has(:reshape(ReshapeBlock { name, to }))))
  }

  claim before Review.remove(_, editor, seen, name) {
    editor == by
      and (self == :remove(Remove { seen, name })
        or (self is :try_edits(it)
          and it.seen == seen
          and it.edits.has(:remove(RemoveBlock { name }))))
  }

  claim before Review.take_proposal(_, taker, _, _) { taker == by and self is :take_trial(_) }
  claim before Review.revert(_, undoer, _) { undoer == by and self is :undo(_) }
  claim before Review.agree(_, neighbor, seen) { neighbor == by and self == :agree(Agree { seen }) }
  claim before Review.withdraw(_, neighbor) { neighbor == by and self is :withdraw }

  (before, earlier) = (review.placed, review.revision)
  match self {
    :add(block) => review.add(by, block)
    :reshape(it) => review.reshape(by, it.seen, it.name, it.to)
    :remove(it) => review.remove(by, it.seen, it.name)
    :agree(it) => review.agree(by, it.seen)
    :withdraw => trials.withdraw(edit review, by)
    :try_edits(it) => trials.begin(review, by, it.seen, it.edits)
    :promise(it) => trials.promise(review, by, it.trial)
    :take_trial(it) => trials.take_open(edit review, by, it.trial)
    :drop_trial(it) => trials.drop_open(review, by, it.trial)
    :undo(it) => history.undo(edit review, by, it.seen)
  }

  if self is :add(_) | :reshape(_) | :remove(_) | :take_trial(_) {
    history.remember(Change { by, revision: review.revision, before })
  }

  if self is :add(_) | :reshape(_) | :remove(_) | :undo(_) { trials.end() }

  is_revised = review.revision != earlier
  if self is :withdraw or (self is :agree(_) and is_revised) { trials.renumber() }
  if is_revised or self is :agree(_) {
    Accepted { revision: review.revision }
  } else {
    Accepted { trial: trials.number }
  }
}

pub type Message =
  | welcome(Welcome)
  | report(Report)
  | trial(TrialReport)
  | dropped(OnTrial)
  | accepted(Accepted)
  | refused(Refused)

pub Message is Json { tag = :member("type") }

pub data Welcome { name: Name, role: Role, site: Site }

// It has the new revision, or if the request made none, the trial's number. A repeated `agree` gets
// the latest revision.
pub data Accepted { revision: Int? = none, trial: Int? = none }

pub data Refused { reason: Refusal, detail: Text }

pub fn refused(reason: Refusal) -> Message {
  :refused(Refused { reason, detail: reason.explanation })
}
