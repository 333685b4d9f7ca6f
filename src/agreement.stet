// A neighbor's agreement to a closer wall.
import ./building { Solid }
import ./envelope { Envelope }
import ./names { Name }

// Both times are revisions.
pub data Agreement { neighbor: Name, envelope: Envelope, agreed_at: Int, lapsed_at: Int? = none }

pub fn Agreement.stands(self) -> Bool { @lapsed_at is none }

// The agreement as it is once `revision` has made the building into `solids`.
pub fn Agreement.after(self, solids: [Solid], revision: Int) -> Agreement {
  if not @stands() or @envelope.allows_all(solids) { self } else { @lapsed(revision) }
}

pub fn Agreement.lapsed(self, revision: Int) -> Agreement {
  Agreement { ..self, lapsed_at: @lapsed_at else revision }
}
