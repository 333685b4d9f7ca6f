// The design under review, and the rules that every change to it keeps. Each kind of change has a
// part of its own, and makes a new revision.
part review/agreeing, review/edits, review/new_site, review/proposals, review/undoing

import server/store
import ./agreement { Agreement }
import ./building { Block, Reshaping, Solid }
import ./envelope { Envelope, Strip }
import ./geometry
import ./names { Name }
import ./placed { Placed }
import ./proposal { BlockEdit, Proposal }
import ./refusal { Refusal }
import ./site { Site }

pub type Review {
  pub readonly revision: Int = 1,
  pub readonly site: Site,
  site_changed_at: Int = 1,
  pub readonly placed: List<Placed> = [],
  pub readonly agreements: List<Agreement> = [],  // Each neighbor's latest.
}
  // **Revisions.** A method leaves the review as it was, or gives it the next number.
  claim every method except [check_agreements, check_gardens] {
    self == old self or @revision == old @revision + 1
  }

  // **Consent.** Only `agree` or a promise makes an agreement stand, so one that has lapsed stays
  // lapsed.
  claim every method except [agree, take_proposal] {
    every it in @agreements { not it.stands() or (old @agreements).has(it) }
  }

  // **Lapsing.** After any change, each agreement that stands allows the whole building.
  claim every method {
    if (old self).honors_agreements() { @honors_agreements() }
  }

  // **Gardens.** No change leaves an agreement standing with a block in that neighbor's garden.
  claim every method { identical(self, old self) or @respects_gardens() }

  // **Seen.** Whatever a method changes is marked with a later revision.
  claim every method { @follows(old self) }

// The strip is as wide as the office's limit, and runs along all the neighbor's sides and no
// others, in either direction.
spec fn is_strip_of(strip: Strip, site: Site, neighbor: Name) -> Bool {
  strip.width == site.limits.distance
    and (every i, corner in site.boundary {
      corner.neighbor != neighbor or strip.runs_along(site.line_from(i))
    })
    and every line in strip.lines {
      any i, corner in site.boundary {
        corner.neighbor == neighbor
          and (line == site.line_from(i) or line == site.line_from(i).reversed())
      }
    }
}

pub spec fn Review.honors_agreements(self) -> Bool {
  every it in @agreements {
    if it.stands() {
      is_strip_of(it.envelope.strip, @site, it.neighbor)
        and every placed in @placed { it.envelope.covers(placed.block.solid(@site.storey_height)) }
    }
  }
}

pub spec fn Review.respects_gardens(self) -> Bool {
  every it in @agreements {
    if it.stands() {
      every placed in @placed {
        not @site.is_in_garden_of(it.neighbor, placed.block.footprint())
      }
    }
  }
}

// Each block, and the site, is either marked as changed since `earlier` or is just as it was then.
pub spec fn Review.follows(self, earlier: Review) -> Bool {
  @revision >= earlier.revision
    and (@site_changed_at > earlier.revision
      or (identical(@site, earlier.site) and @site_changed_at == earlier.site_changed_at))
    and every it in @placed { it.changed_at > earlier.revision or earlier.placed.has(it) }
}

// So a review follows each of its earlier revisions, however many changes ago.
pub proof fn follows_all_the_way(first: Review, second: Review, third: Review) {
  require second.follows(first), third.follows(second)
  claim third.follows(first)
}

// Each agreement still stands exactly if it did before, allows every block, and has none in that
// neighbor's garden, before or after.
spec fn agreements_follow(before: Review, after: Review) -> Bool {
  after.agreements.size == before.agreements.size and every i, was in before.agreements {
    now = after.agreements[i]
    now.neighbor == was.neighbor
      and now.envelope == was.envelope
      and now.stands()
        == (was.stands()
          and was.envelope.allows_all(after.solids())
          and not before.builds_in_garden_of(was.neighbor)
          and not after.builds_in_garden_of(was.neighbor))
  }
}

// The agreements, once each that has a block in that neighbor's garden has lapsed in `revision`.
spec fn Review.agreements_after_gardens(self, revision: Int) -> [Agreement] {
  @agreements.map(it => {
    if it.stands() and @builds_in_garden_of(it.neighbor) {
      Agreement { ..it, lapsed_at: revision }
    } else {
      it
    }
  })
}

pub Review is store.Row

pub fn Review.new(site: Site) -> Review {
  claim result.honors_agreements() and result.respects_gardens()

  Review { site }
}

pub fn Review.blocks(self) -> List<Block> { @placed.map(it => it.block) }

pub fn Review.solids(self) -> List<Solid> { @placed.map(it => it.block.solid(@site.storey_height)) }

fn Review.builds_in_garden_of(self, neighbor: Name) -> Bool {
  @placed.any(it => @site.is_in_garden_of(neighbor, it.block.footprint()))
}

pub fn Review.is_agreed_by(self, neighbor: Name) -> Bool {
  @agreements.any(it => it.neighbor == neighbor and it.stands())
}

pub fn Review.check_exists(self, revision: Int) {
  if not 1 <= revision <= @revision { fail Refusal.no_such_revision }
}

// What the block of that name becomes if the next revision has `block` in its place, or none if
// there's no such block. It counts as changed if it differs, or if an edit named it.
fn Review.replacement(self, block: Block, by: Name, is_named: Bool = false) -> Placed? {
  now = try @placed.first_where(it => it.block.name == block.name)
  if now.block == block and not is_named { now } else { now.changed_to(block, by, @revision + 1) }
}

fn strip_of(site: Site, neighbor: Name) -> Strip {
  claim is_strip_of(result, site, neighbor)

  lines = site.sides().filter(side => side.neighbor == neighbor).map(side => side.line)
  Strip { lines, width: site.limits.distance }
}

// ## Lapsing

// An earlier release could save an agreement that stands with a block in the garden. That lapses
// now, even if this change clears the garden.
fn Review.start_revision(edit self) {
  claim @agreements == (old self).agreements_after_gardens(@revision) and @respects_gardens()
  claim identical(self, Review { ..old self, revision: old @revision + 1, agreements: @agreements })

  @revision += 1
  @check_gardens()
}

fn Review.check_agreements(edit self) {
  claim agreements_follow(old self, self)
  claim every it in @agreements {
    if it.stands() {
      (old @agreements).has(it)
        and every placed in @placed { it.envelope.covers(placed.block.solid(@site.storey_height)) }
    }
  }

  claim identical(self, Review { ..old self, agreements: @agreements })

  solids = @solids()
  for edit it in @agreements { it.check(solids, @revision) }
  @check_gardens()
}

fn Review.check_gardens(edit self) {
  claim @agreements == (old self).agreements_after_gardens(@revision) and @respects_gardens()
  claim identical(self, Review { ..old self, agreements: @agreements })

  for at in 0..@agreements.size {
    if @agreements[at].stands() and @builds_in_garden_of(@agreements[at].neighbor) {
      @agreements[at].lapse(@revision)
    }
  }
}
