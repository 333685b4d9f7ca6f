// What everyone is shown of a trial: the report that taking it would make, without a revision.
import ./building { Block }
import ./names { Name }
import ./report {
  AgreementStatus, DistanceFinding, FloorAreaFinding, HeightFinding, Report, ShadowFinding,
}
import ./review { Review }
import ./site { Site }
import ./trials { Trial }

pub data TrialReport {
  trial: Int,
  based_on: Int,
  by: Name,
  would_lapse: List<Name>,
  promised: List<Name>,
  breaches: Int,
  blocks: List<Block>,
  heights: List<HeightFinding>,
  floor_area: FloorAreaFinding,
  distances: List<DistanceFinding>,
  outside_plot: List<Name>,
  agreements: List<AgreementStatus>,
  shadows: List<ShadowFinding>,
}

// The report on the revision that it would become.
pub fn TrialReport.as_report(self) -> Report {
  Report {
    revision: @based_on + 1,
    breaches: @breaches,
    blocks: @blocks,
    heights: @heights,
    floor_area: @floor_area,
    distances: @distances,
    outside_plot: @outside_plot,
    agreements: @agreements,
    shadows: @shadows,
  }
}

pub fn measure(review: Review, trial: Trial, number: Int) -> TrialReport {
  claim result.as_report() == report.measure(review.if_taken(trial.proposal, trial.promised))
  claim result.trial == number and result.promised == trial.promised

  // A neighbor is warned exactly if their agreement stands now, and wouldn't then.
  claim every neighbor in review.site.neighbors {
    result.would_lapse.has(neighbor.name)
      == (review.is_agreed_by(neighbor.name)
        and not any it in result.agreements { it.neighbor == neighbor.name and it.stands })
  }

  taken = review.if_taken(trial.proposal, trial.promised)
  would_lapse = review.site.neighbor_names()
    .filter(name => review.is_agreed_by(name) and not taken.is_agreed_by(name))

  // This names every field, so that one that's added to a report can't be left out here.
  Report {
    revision: _,
    breaches,
    blocks,
    heights,
    floor_area,
    distances,
    outside_plot,
    agreements,
    shadows,
  } = report.measure(taken)

  TrialReport {
    trial: number,
    based_on: review.revision,
    by: trial.proposal.by,
    would_lapse,
    promised: trial.promised,
    breaches,
    blocks,
    heights,
    floor_area,
    distances,
    outside_plot,
    agreements,
    shadows,
  }
}

pub fn TrialReport.shown_to(take self, site: Site, person: Name) -> TrialReport {
  // **Shadows.** As in a report, a neighbor gets all of their own, and nobody else's.
  claim result.shadows
    == if site.is_in_team(person) { @shadows } else { @shadows.filter(it => it.neighbor == person) }
  claim result == TrialReport { ..self, shadows: result.shadows }

  if site.is_in_team(person) { return self }
  TrialReport { ..self, shadows: @shadows.filter(it => it.neighbor == person) }
}
