// A neighbor's agreement to a closer wall.
import ./building { Solid }
import ./envelope { Envelope }
import ./names { Name }

// Both times are revisions.
pub data Agreement { neighbor: Name, envelope: Envelope, agreed_at: Int, lapsed_at: Int? = none }

pub fn Agreement.stands(self) -> Bool { @lapsed_at is none }

// Their order makes no difference, and nor does having the same one twice.
pub fn Agreement.is_to_just(self, solids: [Solid]) -> Bool {
  solids.all(it => @envelope.solids.has(it)) and @envelope.solids.all(it => solids.has(it))
}

// `revision` has just made the building into `solids`.
pub fn Agreement.check(edit self, solids: [Solid], revision: Int) {
  claim @stands() == ((old self).stands() and @envelope.allows_all(solids))
  claim self == Agreement { ..old self, lapsed_at: @lapsed_at }

  if @stands() and not @envelope.allows_all(solids) { @lapse(revision) }
}

pub fn Agreement.lapse(edit self, revision: Int) { @lapsed_at = @lapsed_at else revision }
