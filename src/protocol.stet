// The messages on the wire. Each is one line of JSON, whose "type" says what it is.
import json { Json }
import ./building { Block }
import ./refusal { Refusal }

pub type Request = add(Block)
pub Request is Json { tag = :member("type") }

pub type Message = accepted(Accepted) | refused(Refused)
pub Message is Json { tag = :member("type") }

pub data Accepted { revision: Int }
pub data Refused { reason: Refusal, detail: Text }

pub fn refused(reason: Refusal) -> Message {
  :refused(Refused { reason, detail: reason.explanation })
}
