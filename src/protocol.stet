// The messages on the wire. Each is one line of JSON, whose "type" says what it is.
import json { Json }
import ./building { Block }
import ./names { Name }
import ./refusal { Refusal }
import ./site { Role, Site }

// A connection's first line.
pub type Greeting = join(Join)
pub Greeting is Json { tag = :member("type") }

pub data Join { token: Text }

pub type Request = add(Block)
pub Request is Json { tag = :member("type") }

pub type Message = welcome(Welcome) | accepted(Accepted) | refused(Refused)
pub Message is Json { tag = :member("type") }

pub data Welcome { name: Name, role: Role, site: Site }
pub data Accepted { revision: Int }
pub data Refused { reason: Refusal, detail: Text }

pub fn refused(reason: Refusal) -> Message {
  :refused(Refused { reason, detail: reason.explanation })
}
