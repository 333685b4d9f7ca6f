// What everyone is shown of a trial: the report that taking it would make, without a revision.
import format { Flat }
import ./names { Name }
import ./report { Findings, Report }
import ./review { Review }
import ./site { Site }
import ./trials { Trial }

pub data TrialReport {
  trial: Int,
  based_on: Int,
  by: Name,
  would_lapse: List<Name>,
  promised: List<Name>,
  flat: Flat<Findings>,
}

pub fn TrialReport.findings(self) -> read Findings { @flat.value }

// The report on the revision that it would become.
pub fn TrialReport.as_report(self) -> Report { Report { revision: @based_on + 1, flat: @flat } }

pub fn measure(review: Review, trial: Trial, number: Int) -> TrialReport {
  claim result.as_report() == report.measure(review.if_taken(trial.proposal, trial.promised))
  claim result.trial == number and result.promised == trial.promised

  // A neighbor is warned exactly if their agreement stands now, and wouldn't then.
  claim every neighbor in review.site.neighbors {
    result.would_lapse.has(neighbor.name)
      == (review.is_agreed_by(neighbor.name) and not any it in result.findings().agreements {
        it.neighbor == neighbor.name and it.stands
      })
  }

  taken = review.if_taken(trial.proposal, trial.promised)
  would_lapse = review.site.neighbor_names()
    .filter(name => review.is_agreed_by(name) and not taken.is_agreed_by(name))

  TrialReport {
    trial: number,
    based_on: review.revision,
    by: trial.proposal.by,
    would_lapse,
    promised: trial.promised,
    flat: Flat(report.findings_on(taken)),
  }
}
