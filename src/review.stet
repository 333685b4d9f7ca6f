// The design under review, and the ways in which it may change. Each change makes a new revision.
import server/store
import ./agreement { Agreement }
import ./building { Block, Reshaping, Solid }
import ./envelope { Envelope, Strip }
import ./geometry
import ./names { Name }
import ./placed { Placed }
import ./proposal { BlockEdit, Proposal }
import ./refusal { Refusal }
import ./site { Site }

pub const max_blocks = 64

// An edit or a taken trial, with the whole building as it was just before.
pub data Change { by: Name, revision: Int, before: List<Placed> }

pub type Review {
  pub readonly revision: Int = 1,
  pub readonly site: Site,
  site_changed_at: Int = 1,
  pub readonly placed: List<Placed> = [],
  pub readonly agreements: List<Agreement> = [],  // Each neighbor's latest.
}
  // **Revisions.** A method leaves the review as it was, or gives it the next number.
  claim every method except [check_agreements, check_gardens] {
    self == old self or @revision == old @revision + 1
  }

  // **Consent.** Only `agree` or a promise makes an agreement stand, so one that has lapsed stays
  // lapsed.
  claim every method except [agree, take_proposal] {
    every it in @agreements { not it.stands() or (old @agreements).has(it) }
  }

  // **Lapsing.** After any change, each agreement that stands allows the whole building.
  claim every method {
    if (old self).honors_agreements() { @honors_agreements() }
  }

  // **Gardens.** No change leaves an agreement standing with a block in that neighbor's garden.
  claim every method { identical(self, old self) or @respects_gardens() }

  // **Seen.** Whatever a method changes is marked with a later revision.
  claim every method { @follows(old self) }

// The strip is as wide as the office's limit, and runs along all the neighbor's sides and no
// others, in either direction.
spec fn is_strip_of(strip: Strip, site: Site, neighbor: Name) -> Bool {
  strip.width == site.limits.distance
    and (every i, corner in site.boundary {
      corner.neighbor != neighbor or strip.runs_along(site.line_from(i))
    })
    and every line in strip.lines {
      any i, corner in site.boundary {
        corner.neighbor == neighbor
          and (line == site.line_from(i) or line == site.line_from(i).reversed())
      }
    }
}

pub spec fn Review.honors_agreements(self) -> Bool {
  every it in @agreements {
    if it.stands() {
      is_strip_of(it.envelope.strip, @site, it.neighbor)
        and every placed in @placed { it.envelope.covers(placed.block.solid(@site.storey_height)) }
    }
  }
}

pub spec fn Review.respects_gardens(self) -> Bool {
  every it in @agreements {
    if it.stands() {
      every placed in @placed {
        not @site.is_in_garden_of(it.neighbor, placed.block.footprint())
      }
    }
  }
}

// Each block, and the site, is either marked as changed since `earlier` or is just as it was then.
pub spec fn Review.follows(self, earlier: Review) -> Bool {
  @revision >= earlier.revision
    and (@site_changed_at > earlier.revision
      or (identical(@site, earlier.site) and @site_changed_at == earlier.site_changed_at))
    and every it in @placed { it.changed_at > earlier.revision or earlier.placed.has(it) }
}

// So a review follows each of its earlier revisions, however many changes ago.
pub proof fn follows_all_the_way(first: Review, second: Review, third: Review) {
  require second.follows(first), third.follows(second)
  claim third.follows(first)
}

// Each agreement still stands exactly if it did before, allows every block, and has none in that
// neighbor's garden, before or after.
spec fn agreements_follow(before: Review, after: Review) -> Bool {
  after.agreements.size == before.agreements.size and every i, was in before.agreements {
    now = after.agreements[i]
    now.neighbor == was.neighbor
      and now.envelope == was.envelope
      and now.stands()
        == (was.stands()
          and was.envelope.allows_all(after.solids())
          and not before.builds_in_garden_of(was.neighbor)
          and not after.builds_in_garden_of(was.neighbor))
  }
}

// The agreements, once each that has a block in that neighbor's garden has lapsed in `revision`.
spec fn Review.agreements_after_gardens(self, revision: Int) -> [Agreement] {
  @agreements.map(it => {
    if it.stands() and @builds_in_garden_of(it.neighbor) {
      Agreement { ..it, lapsed_at: revision }
    } else {
      it
    }
  })
}

pub Review is store.Row

pub fn Review.new(site: Site) -> Review {
  claim result.honors_agreements() and result.respects_gardens()

  Review { site }
}

pub fn Review.blocks(self) -> List<Block> { @placed.map(it => it.block) }

pub fn Review.solids(self) -> List<Solid> { @placed.map(it => it.block.solid(@site.storey_height)) }

fn Review.builds_in_garden_of(self, neighbor: Name) -> Bool {
  @placed.any(it => @site.is_in_garden_of(neighbor, it.block.footprint()))
}

// Another site gives other findings, so it makes a new revision. An agreement lapses if it was
// about other ground, another boundary or another distance, or if a block is now in that garden.
pub fn Review.adopt(edit self, site: Site) {
  claim @placed == old @placed and @agreements.size == (old @agreements).size
  claim if site != old @site {
    identical(@site, site) and every i, was in old @agreements {
      now = @agreements[i]
      now.neighbor == was.neighbor
        and now.envelope == was.envelope
        and now.stands()
          == (was.stands()
            and site.ground == (old @site).ground
            and is_strip_of(was.envelope.strip, site, was.neighbor)
            and was.envelope.allows_all(@solids())
            and not (old self).builds_in_garden_of(was.neighbor)
            and not @builds_in_garden_of(was.neighbor))
    }
  }

  claim if site == old @site { identical(self, old self) }

  if site == @site { return }
  @start_revision()
  for at, edit it in @agreements {
    invariant every i, was in old @agreements {
      now = @agreements[i]
      now == Agreement { ..was, lapsed_at: now.lapsed_at }
        and now.stands()
          == (was.stands()
            and not (old self).builds_in_garden_of(was.neighbor)
            and (i >= at
              or (site.ground == @site.ground
                and is_strip_of(was.envelope.strip, site, was.neighbor))))
    }

    is_on_same_terms = site.ground == @site.ground and has_same_strip(it, site)
    if not is_on_same_terms { it.lapse(@revision) }
  }

  @site = site
  @site_changed_at = @revision
  @check_agreements()
}

// ## Editing the building

pub fn Review.add(edit self, by: Name, block: Block) {
  claim if succeeds { @site.is_in_team(by) and agreements_follow(old self, self) }
  claim if succeeds {
    @placed == old @placed + [Placed { block, changed_at: @revision, changed_by: by }]
  }

  if not @site.is_in_team(by) { fail Refusal.not_allowed }
  if @placed.any(it => it.block.name == block.name) { fail Refusal.name_taken }
  if @placed.size >= max_blocks { fail Refusal.too_many_blocks }
  @start_revision()
  @placed.push(Placed.new(block, by, @revision))
  @check_agreements()
}

pub fn Review.reshape(edit self, by: Name, seen: Int, name: Name, to: Reshaping) {
  claim if succeeds { @site.is_in_team(by) and agreements_follow(old self, self) }
  claim if succeeds {
    any i, was in old @placed {
      was.is_editable(by, seen, name)
        and @placed == (old @placed).with_item_at(i, was.reshaped(to, by, @revision))
    }
  }

  index = @find_to_edit(by, seen, name)
  @start_revision()
  @placed[index] = @placed[index].reshaped(to, by, @revision)
  @check_agreements()
}

pub fn Review.remove(edit self, by: Name, seen: Int, name: Name) {
  claim if succeeds { @site.is_in_team(by) }
  claim if succeeds {
    any i, was in old @placed {
      was.is_editable(by, seen, name) and @placed == (old @placed).without(i)
    }
  }

  claim if succeeds {
    @agreements == (old self).agreements_after_gardens(@revision)
  } else {
    self == old self
  }

  claim if (old self).respects_gardens() { @agreements == old @agreements }

  index = @find_to_edit(by, seen, name)
  @start_revision()
  _ = @placed.remove(index)
}

// `seen` is the revision that the editor was looking at. Nobody may overwrite a change that they
// haven't seen, unless it's their own, as it is while they drag a block.
fn Review.find_to_edit(self, by: Name, seen: Int, name: Name) -> Size {
  if not @site.is_in_team(by) { fail Refusal.not_allowed }
  @check_exists(seen)
  index = @placed.find_where(it => it.block.name == name) else fail Refusal.no_such_block
  if @placed[index].changed_by_others_at(by) > seen { fail Refusal.stale }
  index
}

pub fn Review.check_exists(self, revision: Int) {
  if not 1 <= revision <= @revision { fail Refusal.no_such_revision }
}

// What the block of that name becomes if the next revision has `block` in its place, or none if
// there's no such block. It counts as changed if it differs, or if an edit named it.
fn Review.replacement(self, block: Block, by: Name, is_named: Bool = false) -> Placed? {
  now = try @placed.first_where(it => it.block.name == block.name)
  if now.block == block and not is_named { now } else { now.changed_to(block, by, @revision + 1) }
}

// ## Several edits at once

// Works out the building that the edits would leave, or fails as the first that would be refused.
pub fn Review.propose(self, by: Name, seen: Int, edits: [BlockEdit]) -> Proposal {
  if not @site.is_in_team(by) { fail Refusal.not_allowed }
  if edits.is_empty() { fail Refusal.bad_request }

  // Agreements are only judged on the finished building, so the draft has none.
  var draft = Review { ..self, agreements: [] }
  for step in edits {
    // Nobody can have seen the revisions that the draft goes through.
    if step is not :add(_) { @check_exists(seen) }
    match step {
      :add(block) => draft.add(by, block)
      :reshape(it) => draft.reshape(by, seen, it.name, it.to)
      :remove(it) => draft.remove(by, seen, it.name)
    }
  }

  Proposal { by, blocks: draft.blocks(), named: edits.map(it => it.block_name()) }
}

// Who takes a proposal makes no difference, except that its edits count as theirs.
pub fn Review.take_proposal(edit self, by: Name, proposed: Proposal, promised: [Name]) {
  claim identical(self, Review { ..(old self).if_taken(proposed, promised), placed: @placed })
  claim @placed == (old self).placed_after(by, proposed) and @blocks() == proposed.blocks

  self = Review { ..@if_taken(proposed, promised), placed: @placed_after(by, proposed) }
}

// The next revision, if the proposal were taken now. Each promise has to have been checked.
pub fn Review.if_taken(self, proposed: Proposal, promised: [Name]) -> Review {
  claim result.revision == @revision + 1 and identical(result.site, @site)
  claim result.blocks() == proposed.blocks
  claim result.follows(self) and result.respects_gardens()
  claim if @honors_agreements() { result.honors_agreements() }

  // Each promise becomes that neighbor's only agreement, and no other comes to stand.
  claim every neighbor in promised { result.is_agreed_by(neighbor) }
  claim every it in result.agreements {
    if promised.has(it.neighbor) {
      it.agreed_at == result.revision and result.is_offered(it.envelope, it.neighbor)
    } else {
      not it.stands() or @agreements.has(it)
    }
  }

  // Anyone else's is judged on the finished building.
  claim every was in @agreements {
    if was.stands() and not promised.has(was.neighbor) {
      result.agreements.has(was)
        == (was.envelope.allows_all(result.solids())
          and not @builds_in_garden_of(was.neighbor)
          and not result.builds_in_garden_of(was.neighbor))
    }
  }

  var next = copy self
  next.start_revision()
  next.placed = @placed_after(proposed.by, proposed)
  next.check_agreements()
  spec judged = next
  for at, neighbor in promised {
    invariant next.respects_gardens()
    invariant every done in promised[..at] { next.is_agreed_by(done) }
    invariant every it in next.agreements {
      if promised[..at].has(it.neighbor) {
        it.agreed_at == next.revision and judged.is_offered(it.envelope, it.neighbor)
      } else {
        judged.agreements.has(it)
      }
    }

    invariant every it in judged.agreements { promised.has(it.neighbor) or next.agreements.has(it) }

    offered = next.envelope_for(neighbor, next.revision) catch _ {
      panic("a promise was checked on these blocks and this site")
    }

    record(edit next.agreements, Agreement {
      neighbor,
      envelope: offered,
      agreed_at: next.revision,
    })
  }

  next
}

// Fails as the neighbor's `agree` would on the proposal's blocks.
pub fn Review.check_promise(self, neighbor: Name, proposed: Proposal) {
  draft = Review { ..self, revision: @revision + 1, placed: @placed_after(proposed.by, proposed) }
  _ = draft.envelope_for(neighbor, draft.revision)
}

fn Review.placed_after(self, by: Name, proposed: Proposal) -> List<Placed> {
  claim result.map(it => it.block) == proposed.blocks
  claim every it in result {
    (it.changed_at == @revision + 1 and it.changed_by == by)
      or (@placed.has(it) and not proposed.named.has(it.block.name))
  }

  proposed.blocks.map(block => {
    @replacement(block, by, is_named: proposed.named.has(block.name))
      else Placed.new(block, by, @revision + 1)
  })
}

// ## Taking a change back

// The change that the person is about to make.
pub fn Review.next_change(self, by: Name) -> Change {
  Change { by, revision: @revision + 1, before: @placed }
}

// Puts the blocks back as they were before the change. Like any edit, that's a new revision, which
// can end an agreement and revives none.
pub fn Review.revert(edit self, by: Name, change: Change) {
  claim @blocks() == change.before.map(it => it.block) and identical(@site, old @site)
  claim @revision == old @revision + 1 and agreements_follow(old self, self)
  claim every it in @placed {
    (it.changed_at == @revision and it.changed_by == by) or (old @placed).has(it)
  }

  restored = change.before.map(was => {
    if @replacement(was.block, by) is some(replaced) { return replaced }

    // The block is gone, so this change removed it, and that's part of its history.
    removed = was.changed_to(was.block, change.by, change.revision)
    removed.changed_to(was.block, by, @revision + 1)
  })

  @start_revision()
  @placed = restored
  @check_agreements()
}

// ## Agreements

spec fn Review.is_ready_for(self, neighbor: Name, seen: Int) -> Bool {
  strip = strip_of(@site, neighbor)
  @site.role_of(neighbor) == :neighbor
    and max(1, @site_changed_at) <= seen <= @revision
    and (every it in @placed { not @site.is_in_garden_of(neighbor, it.block.footprint()) })
    and (any it in @placed { strip.reaches(it.block.footprint()) })
    and every it in @placed {
      if strip.reaches(it.block.footprint()) {
        it.changed_at <= seen and geometry.encloses(@site.outline(), it.block.footprint())
      }
    }
}

// It's about that neighbor's own sides, and just the blocks that are beside those.
spec fn Review.is_offered(self, offered: Envelope, neighbor: Name) -> Bool {
  is_strip_of(offered.strip, @site, neighbor) and every placed in @placed {
    offered.solids.has(placed.block.solid(@site.storey_height))
      == offered.strip.reaches(placed.block.footprint())
  }
}

// Their agreement stands, and is to just the footprints and tops that are beside them now.
pub spec fn Review.is_just_as_agreed(self, neighbor: Name) -> Bool {
  strip = strip_of(@site, neighbor)
  any it in @agreements {
    it.neighbor == neighbor and it.stands() and every solid: Solid {
      it.envelope.solids.has(solid) == (@solids().has(solid) and strip.reaches(solid.footprint))
    }
  }
}

// It's the next revision, with a new agreement in place of any that the neighbor had.
spec fn Review.adds_agreement_to(self, earlier: Review, neighbor: Name) -> Bool {
  made = @agreements.last() else return false
  @revision == earlier.revision + 1
    and @placed == earlier.placed
    and identical(@site, earlier.site)
    and @agreements
      == earlier.agreements_after_gardens(@revision).filter(it => it.neighbor != neighbor) + [made]
    and made == Agreement { neighbor, envelope: made.envelope, agreed_at: @revision }
    and @is_offered(made.envelope, neighbor)
}

// Agrees to the blocks that are beside the neighbor, provided that they were so in revision `seen`.
// The rest of the building may have changed meanwhile. Returns false for a repeat, which makes no
// revision.
pub fn Review.agree(edit self, neighbor: Name, seen: Int) -> ignorable Bool {
  // Changes elsewhere don't get in the way, and a repeat is refused just as a first one would be.
  claim succeeds == (old self).is_ready_for(neighbor, seen)

  // It's refused while a block is in their garden, and not for having nothing to agree to.
  claim if @builds_in_garden_of(neighbor)
      and @site.role_of(neighbor) == :neighbor
      and 1 <= seen <= old @revision {
    fails Refusal.stale or fails Refusal.outside_plot
  }

  // They end up agreeing to just what's beside them, and it's a repeat if they already did.
  spec is_new = not (old self).is_just_as_agreed(neighbor)
  claim if succeeds { @is_just_as_agreed(neighbor) and result == is_new }

  // It speaks for that neighbor alone, and leaves the building and the site as they are.
  claim if succeeds and is_new {
    @adds_agreement_to(old self, neighbor)
  } else {
    identical(self, old self)
  }

  // All that they agree to was there in the revision that they saw, and on the same site.
  claim if succeeds and is_new {
    every shown: Review {
      if shown.revision == seen and (old self).follows(shown) {
        identical(shown.site, @site) and every it in @agreements {
          it.neighbor != neighbor or every solid in it.envelope.solids { shown.solids().has(solid) }
        }
      }
    }
  }

  offered = @envelope_for(neighbor, seen)
  is_repeat =
    @agreements.any(it => it.neighbor == neighbor and it.stands() and it.is_to_just(offered.solids))
  if is_repeat { return false }

  @start_revision()
  record(edit @agreements, Agreement { neighbor, envelope: offered, agreed_at: @revision })

  // This makes the proof quicker.
  prove @agreements.last() is some(made) and every solid: Solid {
    made.envelope.solids.has(solid)
      == (@solids().has(solid) and strip_of(@site, neighbor).reaches(solid.footprint))
  }

  true
}

// What the neighbor would be agreeing to, if they may.
fn Review.envelope_for(self, neighbor: Name, seen: Int) -> Envelope {
  claim if succeeds {
    @is_offered(result, neighbor) and not @builds_in_garden_of(neighbor)
  }

  claim if succeeds {
    every it in @placed { result.covers(it.block.solid(@site.storey_height)) }
  }

  claim if succeeds {
    every solid: Solid {
      result.solids.has(solid)
        == (@solids().has(solid) and strip_of(@site, neighbor).reaches(solid.footprint))
    }
  }

  if @site.role_of(neighbor) != :neighbor { fail Refusal.not_allowed }
  @check_exists(seen)

  strip = strip_of(@site, neighbor)
  beside = @placed.filter(it => {
    strip.reaches(it.block.footprint()) or @site.is_in_garden_of(neighbor, it.block.footprint())
  })

  if @site_changed_at > seen or beside.any(it => it.changed_at > seen) { fail Refusal.stale }
  if beside.is_empty() { fail Refusal.nothing_close }
  if not beside.all(it => geometry.encloses(@site.outline(), it.block.footprint())) {
    fail Refusal.outside_plot
  }

  prove every it in @placed { not @site.is_in_garden_of(neighbor, it.block.footprint()) }
  solids = beside.map(it => it.block.solid(@site.storey_height))
  prove every shown: Review {
    if shown.revision == seen and @follows(shown) {
      identical(shown.site, @site) and every it in beside {
        shown.placed.has(it) and shown.solids().has(it.block.solid(@site.storey_height))
      }
    }
  }

  prove every it in @placed {
    Envelope { strip, solids }.covers(it.block.solid(@site.storey_height))
  } by {
    envelope.covers_what_was_agreed(Envelope { strip, solids }, it.block.solid(@site.storey_height))
  }

  Envelope { strip, solids }
}

// It replaces any that the neighbor had.
fn record(edit agreements: List<Agreement>, take agreed: Agreement) {
  agreements.retain(it => it.neighbor != agreed.neighbor)
  agreements.push(agreed)
}

pub fn Review.withdraw(edit self, neighbor: Name) {
  claim succeeds == (old self).is_agreed_by(neighbor)
  claim if succeeds {
    @agreements
      == (old self).agreements_after_gardens(@revision).filter(it => it.neighbor != neighbor)
  }

  if not @is_agreed_by(neighbor) { fail Refusal.no_agreement }
  @start_revision()
  @agreements.retain(it => it.neighbor != neighbor)
}

pub fn Review.is_agreed_by(self, neighbor: Name) -> Bool {
  @agreements.any(it => it.neighbor == neighbor and it.stands())
}

// An earlier release could save an agreement that stands with a block in the garden. That lapses
// now, even if this change clears the garden.
fn Review.start_revision(edit self) {
  claim @agreements == (old self).agreements_after_gardens(@revision) and @respects_gardens()
  claim identical(self, Review { ..old self, revision: old @revision + 1, agreements: @agreements })

  @revision += 1
  @check_gardens()
}

fn Review.check_agreements(edit self) {
  claim agreements_follow(old self, self)
  claim every it in @agreements {
    if it.stands() {
      (old @agreements).has(it)
        and every placed in @placed { it.envelope.covers(placed.block.solid(@site.storey_height)) }
    }
  }

  claim identical(self, Review { ..old self, agreements: @agreements })

  solids = @solids()
  for edit it in @agreements { it.check(solids, @revision) }
  @check_gardens()
}

fn Review.check_gardens(edit self) {
  claim @agreements == (old self).agreements_after_gardens(@revision) and @respects_gardens()
  claim identical(self, Review { ..old self, agreements: @agreements })

  for at in 0..@agreements.size {
    if @agreements[at].stands() and @builds_in_garden_of(@agreements[at].neighbor) {
      @agreements[at].lapse(@revision)
    }
  }
}

fn has_same_strip(agreed: Agreement, site: Site) -> Bool {
  claim result == is_strip_of(agreed.envelope.strip, site, agreed.neighbor)

  agreed.envelope.strip.is_same_as(strip_of(site, agreed.neighbor))
}

fn strip_of(site: Site, neighbor: Name) -> Strip {
  claim is_strip_of(result, site, neighbor)

  lines = site.sides().filter(side => side.neighbor == neighbor).map(side => side.line)
  Strip { lines, width: site.limits.distance }
}
