// The messages on the wire. Each is one line of JSON, whose "type" says what it is.
import json { Json }
import ./building { Block, Reshaping }
import ./names { Name }
import ./proposal { BlockEdit }
import ./refusal { Refusal }
import ./report { Report }
import ./site { Role, Site }
import ./trial_report { TrialReport }

// A connection's first line.
pub type Greeting = join(Join)
pub Greeting is Json { tag = :member("type") }

pub data Join { token: Text }

pub type Request =
  | add(Block)
  | reshape(Reshape)
  | remove(Remove)
  | agree(Agree)
  | withdraw
  | try_edits(TryEdits)
  | promise(OnTrial)
  | take_trial(OnTrial)
  | drop_trial(OnTrial)
  | undo(Undo)

pub Request is Json {
  tag = :member("type")
  try_edits as "try"
  take_trial as "take"
  drop_trial as "drop"
}

// `seen` is the revision that the sender was looking at.
pub data Reshape { seen: Int, name: Name, to: Reshaping }
pub data Remove { seen: Int, name: Name }
pub data Agree { seen: Int }
pub data TryEdits { seen: Int, edits: List<BlockEdit> }
pub data Undo { seen: Int }
pub data OnTrial { trial: Int }

pub type Message =
  | welcome(Welcome)
  | report(Report)
  | trial(TrialReport)
  | dropped(OnTrial)
  | accepted(Accepted)
  | refused(Refused)

pub Message is Json { tag = :member("type") }

pub data Welcome { name: Name, role: Role, site: Site }

// It has the new revision, or if the request made none, the trial's number. A repeated `agree` gets
// the latest revision.
pub data Accepted { revision: Int? = none, trial: Int? = none }

pub data Refused { reason: Refusal, detail: Text }

pub fn refused(reason: Refusal) -> Message {
  :refused(Refused { reason, detail: reason.explanation })
}
