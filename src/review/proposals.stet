// Making several edits at once, together with the agreements that were promised on them.
part of review

// Works out the building that the edits would leave, or fails as the first that would be refused.
pub fn Review.propose(self, by: Name, seen: Int, edits: [BlockEdit]) -> Proposal {
  if not @site.is_in_team(by) { fail Refusal.not_allowed }
  if edits.is_empty() { fail Refusal.bad_request }

  // Agreements are only judged on the finished building, so the draft has none.
  var draft = Review { ..self, agreements: [] }
  for step in edits {
    // Nobody can have seen the revisions that the draft goes through.
    if step is not :add(_) { @check_exists(seen) }
    match step {
      :add(block) => draft.add(by, block)
      :reshape(it) => draft.reshape(by, seen, it.name, it.to)
      :remove(it) => draft.remove(by, seen, it.name)
    }
  }

  Proposal { by, blocks: draft.blocks(), named: edits.map(it => it.block_name()) }
}

// Who takes a proposal makes no difference, except that its edits count as theirs.
pub fn Review.take_proposal(edit self, by: Name, proposed: Proposal, promised: [Name]) {
  claim identical(self, Review { ..(old self).if_taken(proposed, promised), placed: @placed })
  claim @placed == (old self).placed_after(by, proposed) and @blocks() == proposed.blocks

  self = Review { ..@if_taken(proposed, promised), placed: @placed_after(by, proposed) }
}

// The next revision, if the proposal were taken now. Each promise has to have been checked.
pub fn Review.if_taken(self, proposed: Proposal, promised: [Name]) -> Review {
  claim result.revision == @revision + 1 and identical(result.site, @site)
  claim result.blocks() == proposed.blocks
  claim result.follows(self) and result.respects_gardens()
  claim if @honors_agreements() { result.honors_agreements() }

  // Each promise becomes that neighbor's only agreement, and no other comes to stand.
  claim every neighbor in promised { result.is_agreed_by(neighbor) }
  claim every it in result.agreements {
    if promised.has(it.neighbor) {
      it.agreed_at == result.revision and result.is_offered(it.envelope, it.neighbor)
    } else {
      not it.stands() or @agreements.has(it)
    }
  }

  // Anyone else's is judged on the finished building.
  claim every was in @agreements {
    if was.stands() and not promised.has(was.neighbor) {
      result.agreements.has(was)
        == (was.envelope.allows_all(result.solids())
          and not @builds_in_garden_of(was.neighbor)
          and not result.builds_in_garden_of(was.neighbor))
    }
  }

  var next = copy self
  next.start_revision()
  next.placed = @placed_after(proposed.by, proposed)
  next.check_agreements()
  spec judged = next
  for at, neighbor in promised {
    invariant next.respects_gardens()
    invariant every done in promised[..at] { next.is_agreed_by(done) }
    invariant every it in next.agreements {
      if promised[..at].has(it.neighbor) {
        it.agreed_at == next.revision and judged.is_offered(it.envelope, it.neighbor)
      } else {
        judged.agreements.has(it)
      }
    }

    invariant every it in judged.agreements { promised.has(it.neighbor) or next.agreements.has(it) }

    offered = next.envelope_for(neighbor, next.revision) catch _ {
      panic("a promise was checked on these blocks and this site")
    }

    record(edit next.agreements, Agreement {
      neighbor,
      envelope: offered,
      agreed_at: next.revision,
    })
  }

  next
}

// Fails as the neighbor's `agree` would on the proposal's blocks.
pub fn Review.check_promise(self, neighbor: Name, proposed: Proposal) {
  draft = Review { ..self, revision: @revision + 1, placed: @placed_after(proposed.by, proposed) }
  _ = draft.envelope_for(neighbor, draft.revision)
}

fn Review.placed_after(self, by: Name, proposed: Proposal) -> List<Placed> {
  claim result.map(it => it.block) == proposed.blocks
  claim every it in result {
    (it.changed_at == @revision + 1 and it.changed_by == by)
      or (@placed.has(it) and not proposed.named.has(it.block.name))
  }

  proposed.blocks.map(block => {
    @replacement(block, by, is_named: proposed.named.has(block.name))
      else Placed.new(block, by, @revision + 1)
  })
}
