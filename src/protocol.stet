// The messages on the wire. Each is one line of JSON, whose "type" says what it is.
import json { Json }
import ./building { Block, Reshaping }
import ./names { Name }
import ./proposal { BlockEdit }
import ./refusal { Refusal }
import ./report { Report }
import ./review { Review }
import ./site { Role, Site }
import ./trial_report { TrialReport }
import ./trials { Trials }

// A connection's first line.
pub type Greeting = join(Join)
pub Greeting is Json { tag = :member("type") }

pub data Join { token: Text }

pub type Request =
  | add(Block)
  | reshape(Reshape)
  | remove(Remove)
  | agree(Agree)
  | withdraw
  | try_edits(TryEdits)
  | promise(OnTrial)
  | take_trial(OnTrial)
  | drop_trial(OnTrial)

pub Request is Json {
  tag = :member("type")
  try_edits as "try"
  take_trial as "take"
  drop_trial as "drop"
}

// `seen` is the revision that the sender was looking at.
pub data Reshape { seen: Int, name: Name, to: Reshaping }
pub data Remove { seen: Int, name: Name }
pub data Agree { seen: Int }
pub data TryEdits { seen: Int, edits: List<BlockEdit> }
pub data OnTrial { trial: Int }

pub fn Request.apply(self, edit review: Review, edit trials: Trials, by: Name) {
  // Only the team changes the building, and only a neighbor's own request makes an agreement of
  // theirs stand.
  claim (old review).site.is_in_team(by) or review.placed == (old review).placed
  claim every it in review.agreements {
    not it.stands() or (old review).agreements.has(it) or (it.neighbor == by and self is :agree(_))
  }

  // Each change is made in the sender's name, on the block and the revision that they named.
  claim before Review.add(_, editor, block) { editor == by and self == :add(block) }
  claim before Review.reshape(_, editor, seen, name, to) {
    editor == by and self == :reshape(Reshape { seen, name, to })
  }

  claim before Review.remove(_, editor, seen, name) {
    editor == by and self == :remove(Remove { seen, name })
  }

  claim before Review.agree(_, neighbor, seen) { neighbor == by and self == :agree(Agree { seen }) }
  claim before Review.withdraw(_, neighbor) { neighbor == by and self is :withdraw }

  match self {
    :add(block) => review.add(by, block)
    :reshape(it) => review.reshape(by, it.seen, it.name, it.to)
    :remove(it) => review.remove(by, it.seen, it.name)
    :agree(it) => review.agree(by, it.seen)
    :withdraw => trials.withdraw(edit review, by)
    :try_edits(it) => trials.begin(review, by, it.seen, it.edits)
    :promise(it) => trials.promise(review, by, it.trial)
    :take_trial(it) => trials.take_open(edit review, by, it.trial)
    :drop_trial(it) => trials.drop_open(review, by, it.trial)
  }

  if self is :add(_) | :reshape(_) | :remove(_) { trials.end() }
  if self is :promise(_) | :agree(_) | :withdraw { trials.renumber() }
}

pub type Message =
  | welcome(Welcome)
  | report(Report)
  | trial(TrialReport)
  | dropped(OnTrial)
  | accepted(Accepted)
  | refused(Refused)

pub Message is Json { tag = :member("type") }

pub data Welcome { name: Name, role: Role, site: Site }

// It has the new revision, or if the request made none, the trial's number.
pub data Accepted { revision: Int? = none, trial: Int? = none }

pub data Refused { reason: Refusal, detail: Text }

pub fn refused(reason: Refusal) -> Message {
  :refused(Refused { reason, detail: reason.explanation })
}
