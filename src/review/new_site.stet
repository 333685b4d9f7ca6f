// Carrying on with a changed site file.
part of review

// Another site gives other findings, so it makes a new revision. An agreement lapses if it was
// about other ground, another boundary or another distance, or if a block is now in that garden.
pub fn Review.adopt(edit self, site: Site) {
  claim @placed == old @placed and @agreements.size == (old @agreements).size
  claim if site != old @site {
    identical(@site, site) and every i, was in old @agreements {
      now = @agreements[i]
      now.neighbor == was.neighbor
        and now.envelope == was.envelope
        and now.stands()
          == (was.stands()
            and site.ground == (old @site).ground
            and is_strip_of(was.envelope.strip, site, was.neighbor)
            and was.envelope.allows_all(@solids())
            and not (old self).builds_in_garden_of(was.neighbor)
            and not @builds_in_garden_of(was.neighbor))
    }
  }

  claim if site == old @site { identical(self, old self) }

  if site == @site { return }
  @start_revision()
  for at, edit it in @agreements {
    invariant every i, was in old @agreements {
      now = @agreements[i]
      now == Agreement { ..was, lapsed_at: now.lapsed_at }
        and now.stands()
          == (was.stands()
            and not (old self).builds_in_garden_of(was.neighbor)
            and (i >= at
              or (site.ground == @site.ground
                and is_strip_of(was.envelope.strip, site, was.neighbor))))
    }

    is_on_same_terms = site.ground == @site.ground and has_same_strip(it, site)
    if not is_on_same_terms { it.lapse(@revision) }
  }

  @site = site
  @site_changed_at = @revision
  @check_agreements()
}

fn has_same_strip(agreed: Agreement, site: Site) -> Bool {
  claim result == is_strip_of(agreed.envelope.strip, site, agreed.neighbor)

  agreed.envelope.strip.is_same_as(strip_of(site, agreed.neighbor))
}
