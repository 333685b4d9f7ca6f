// Making an agreement, and withdrawing it.
part of review

spec fn Review.is_ready_for(self, neighbor: Name, seen: Int) -> Bool {
  strip = strip_of(@site, neighbor)
  @site.role_of(neighbor) == :neighbor
    and max(1, @site_changed_at) <= seen <= @revision
    and (every it in @placed { not @site.is_in_garden_of(neighbor, it.block.footprint()) })
    and (any it in @placed { strip.reaches(it.block.footprint()) })
    and every it in @placed {
      if strip.reaches(it.block.footprint()) {
        it.changed_at <= seen and geometry.encloses(@site.outline(), it.block.footprint())
      }
    }
}

// It's about that neighbor's own sides, and just the blocks that are beside those.
spec fn Review.is_offered(self, offered: Envelope, neighbor: Name) -> Bool {
  is_strip_of(offered.strip, @site, neighbor) and every placed in @placed {
    offered.solids.has(placed.block.solid(@site.storey_height))
      == offered.strip.reaches(placed.block.footprint())
  }
}

// Their agreement stands, and is to just the footprints and tops that are beside them now.
pub spec fn Review.is_just_as_agreed(self, neighbor: Name) -> Bool {
  strip = strip_of(@site, neighbor)
  any it in @agreements {
    it.neighbor == neighbor and it.stands() and every solid: Solid {
      it.envelope.solids.has(solid) == (@solids().has(solid) and strip.reaches(solid.footprint))
    }
  }
}

// It's the next revision, with a new agreement in place of any that the neighbor had.
spec fn Review.adds_agreement_to(self, earlier: Review, neighbor: Name) -> Bool {
  made = @agreements.last() else return false
  @revision == earlier.revision + 1
    and @placed == earlier.placed
    and identical(@site, earlier.site)
    and @agreements
      == earlier.agreements_after_gardens(@revision).filter(it => it.neighbor != neighbor) + [made]
    and made == Agreement { neighbor, envelope: made.envelope, agreed_at: @revision }
    and @is_offered(made.envelope, neighbor)
}

// Agrees to the blocks that are beside the neighbor, provided that they were so in revision `seen`.
// The rest of the building may have changed meanwhile. Returns false for a repeat, which makes no
// revision.
pub fn Review.agree(edit self, neighbor: Name, seen: Int) -> ignorable Bool {
  // Changes elsewhere don't get in the way, and a repeat is refused just as a first one would be.
  claim succeeds == (old self).is_ready_for(neighbor, seen)

  // It's refused while a block is in their garden, and not for having nothing to agree to.
  claim if @builds_in_garden_of(neighbor)
      and @site.role_of(neighbor) == :neighbor
      and 1 <= seen <= old @revision {
    fails Refusal.stale or fails Refusal.outside_plot
  }

  // They end up agreeing to just what's beside them, and it's a repeat if they already did.
  spec is_new = not (old self).is_just_as_agreed(neighbor)
  claim if succeeds { @is_just_as_agreed(neighbor) and result == is_new }

  // It speaks for that neighbor alone, and leaves the building and the site as they are.
  claim if succeeds and is_new {
    @adds_agreement_to(old self, neighbor)
  } else {
    identical(self, old self)
  }

  // All that they agree to was there in the revision that they saw, and on the same site.
  claim if succeeds and is_new {
    every shown: Review {
      if shown.revision == seen and (old self).follows(shown) {
        identical(shown.site, @site) and every it in @agreements {
          it.neighbor != neighbor or every solid in it.envelope.solids { shown.solids().has(solid) }
        }
      }
    }
  }

  offered = @envelope_for(neighbor, seen)
  is_repeat =
    @agreements.any(it => it.neighbor == neighbor and it.stands() and it.is_to_just(offered.solids))
  if is_repeat { return false }

  @start_revision()
  record(edit @agreements, Agreement { neighbor, envelope: offered, agreed_at: @revision })

  // This makes the proof quicker.
  prove @agreements.last() is some(made) and every solid: Solid {
    made.envelope.solids.has(solid)
      == (@solids().has(solid) and strip_of(@site, neighbor).reaches(solid.footprint))
  }

  true
}

// What the neighbor would be agreeing to, if they may.
fn Review.envelope_for(self, neighbor: Name, seen: Int) -> Envelope {
  claim if succeeds {
    @is_offered(result, neighbor) and not @builds_in_garden_of(neighbor)
  }

  claim if succeeds {
    every it in @placed { result.covers(it.block.solid(@site.storey_height)) }
  }

  claim if succeeds {
    every solid: Solid {
      result.solids.has(solid)
        == (@solids().has(solid) and strip_of(@site, neighbor).reaches(solid.footprint))
    }
  }

  if @site.role_of(neighbor) != :neighbor { fail Refusal.not_allowed }
  @check_exists(seen)

  strip = strip_of(@site, neighbor)
  beside = @placed.filter(it => {
    strip.reaches(it.block.footprint()) or @site.is_in_garden_of(neighbor, it.block.footprint())
  })

  if @site_changed_at > seen or beside.any(it => it.changed_at > seen) { fail Refusal.stale }
  if beside.is_empty() { fail Refusal.nothing_close }
  if not beside.all(it => geometry.encloses(@site.outline(), it.block.footprint())) {
    fail Refusal.outside_plot
  }

  prove every it in @placed { not @site.is_in_garden_of(neighbor, it.block.footprint()) }
  solids = beside.map(it => it.block.solid(@site.storey_height))
  prove every shown: Review {
    if shown.revision == seen and @follows(shown) {
      identical(shown.site, @site) and every it in beside {
        shown.placed.has(it) and shown.solids().has(it.block.solid(@site.storey_height))
      }
    }
  }

  prove every it in @placed {
    Envelope { strip, solids }.covers(it.block.solid(@site.storey_height))
  } by {
    envelope.covers_what_was_agreed(Envelope { strip, solids }, it.block.solid(@site.storey_height))
  }

  Envelope { strip, solids }
}

// It replaces any that the neighbor had.
fn record(edit agreements: List<Agreement>, take agreed: Agreement) {
  agreements.retain(it => it.neighbor != agreed.neighbor)
  agreements.push(agreed)
}

pub fn Review.withdraw(edit self, neighbor: Name) {
  claim succeeds == (old self).is_agreed_by(neighbor)
  claim if succeeds {
    @agreements
      == (old self).agreements_after_gardens(@revision).filter(it => it.neighbor != neighbor)
  }

  if not @is_agreed_by(neighbor) { fail Refusal.no_agreement }
  @start_revision()
  @agreements.retain(it => it.neighbor != neighbor)
}
