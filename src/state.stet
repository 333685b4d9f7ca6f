// The stored data, and the rules that every change to it has to follow.
import format { Flat }
import server/saved_state
import server/store
import ./history { History }
import ./meeting
import ./names { Name }
import ./protocol { Accepted, Request }
import ./report { Report }
import ./review { Review }
import ./site { Site }
import ./trial_report { TrialReport }
import ./trials { Trial, Trials }

// A client that falls further behind than this skips to the latest revision, or misses trials.
const reports_kept = 64

data PublishedTrial { report: TrialReport, is_dropped: Bool = false }

pub type State {
  latest: Review? = none,  // There's none until the first start has read a site file.
  trials: Trials = Trials.new(),
  history: History = History.new(),
  reports: store.Table<Int, Report, store.Unsaved> = store.Table(),                // By revision.
  trial_reports: store.Table<Int, PublishedTrial, store.Unsaved> = store.Table(),  // By number.
}

pub State is store.Tables

pub const database = saved_state.Database<State>.new()

pub State is saved_state.Stored {
  fn rules(before: State, after: State, edit tx: saved_state.Tx) {
    // These are proved of every change that's saved, whichever code makes it.
    if not tx.skips_proof {
      proved require if before.honors_agreements() { after.honors_agreements() }
      proved require after.latest == before.latest or after.respects_gardens()
      proved require after.keeps_design(before) or after.publishes_latest(before)
      proved require identical(after, before) or after.publishes_open_trial()
      proved require after.keeps_trial_as_seen(before)
      proved require after.keeps_history(before)
    }

    is_anew = after.trials != before.trials or after.latest != before.latest
    next_number = before.trials.number + Int(is_anew and after.trials.open is not none)
    kept_numbers =
      tx.keeps_rule("each trial has the next number", after.trials.number == next_number)
    proved require kept_numbers

    earlier = before.latest else return
    is_numbered = after.latest == before.latest or after.latest?.revision == earlier.revision + 1
    kept = tx.keeps_rule("each change to the design has the next revision number", is_numbered)
    proved require kept
    if not tx.skips_proof {
      proved require after.latest is some(now) and now.follows(earlier)
    }
  }
}

// **Findings.** The only report that a change publishes is the one on the design that it leaves.
spec fn State.publishes_latest(self, before: State) -> Bool {
  @latest is some(review)
    and @reports.row(review.revision) == report.measure(review)
    and every revision: Int {
      revision == review.revision
        or @reports.row(revision) is none
        or identical(@reports.row(revision), before.reports.row(revision))
    }
}

// Only a change that leaves the design alone may publish no report.
spec fn State.keeps_design(self, before: State) -> Bool {
  identical(@latest, before.latest) and every revision: Int {
    identical(@reports.row(revision), before.reports.row(revision))
  }
}

// **Trials.** Under its latest number, the open trial is published as measured on the latest
// design. Each start makes that so, and only a save that changes nothing at all needn't.
spec fn State.publishes_open_trial(self) -> Bool {
  trial = @trials.open else return true
  @latest is some(review)
    and @trial_reports.row(@trials.number) is some(published)
    and not published.is_dropped
    and published.report == trial_report.measure(review, trial, @trials.number)
}

// An open trial is either new, with a new number and no promises, or has the same blocks as before,
// over the same building and site.
spec fn State.keeps_trial_as_seen(self, before: State) -> Bool {
  now = @trials.open else return true
  if now.first_number == before.trials.number + 1 and now.promised.is_empty() { return true }
  before.trials.open is some(was)
    and now == Trial { ..was, promised: now.promised }
    and @latest is some(review)
    and before.latest is some(earlier)
    and review.placed == earlier.placed
    and identical(review.site, earlier.site)
}

// **Undo.** A save leaves both the blocks and the history alone, as every start does. Or else it
// makes a revision that's remembered with the blocks from before it, or that undoes the last such.
spec fn State.keeps_history(self, before: State) -> Bool {
  earlier = before.latest else return identical(@history, before.history)
  review = @latest else return false
  if identical(@history, before.history) { return review.placed == earlier.placed }
  if review.revision != earlier.revision + 1 { return false }
  @history.has_undone(before.history, review)
    or (@history.changes.row(@history.depth) is some(change)
      and change.revision == review.revision
      and change.before == earlier.placed
      and @history.has_pushed(before.history, change))
}

// A new server starts out so, and the rules above keep it so.
spec fn State.honors_agreements(self) -> Bool {
  if @latest is some(review) { review.honors_agreements() } else { true }
}

spec fn State.respects_gardens(self) -> Bool {
  @latest is some(review) and review.respects_gardens()
}

pub fn State.new() -> State { State {} }

// Begins the review, or carries on with the saved one. This runs at each start.
pub fn State.open(edit self, site: Site) {
  claim @publishes_open_trial()

  if @latest?.site != site { @trials.end() }
  var review = @latest else Review.new(site)
  review.adopt(site)
  @publish(report.measure(review))
  @latest = review
  @publish_trial()
}

pub fn State.review(self) -> read Review {
  if @latest is some(review) { review } else { panic("the review is opened at the start") }
}

// Carries out the request, and publishes what came of it.
pub fn State.answer(edit self, request: Request, by: Name) -> Accepted {
  // The reply is just one of the latest numbers, so it can't quote anyone's shadow.
  claim if succeeds {
    result == Accepted { revision: @latest?.revision }
      or result == Accepted { trial: @trials.number }
  }

  edit review = @latest else panic("the review is opened at the start")
  outcome = meeting.apply(request, edit review, edit @trials, edit @history, by)
  reply = outcome.reply(review.revision, @trials.number)
  match outcome {
    :new_revision => {
      @publish(report.measure(review))
      @publish_trial()
    }
    :new_trial_number => @publish_trial()
    :dropped => _ = @trial_reports.update(@trials.number, it => it.is_dropped = true)
    :repeated_agreement | :repeated_promise => {}
  }

  reply
}

// A report is published in the change that makes its revision, so nobody sees it before that's
// saved, and no other change can come between the two.
fn State.publish(edit self, take measured: Report) {
  @reports.remove(measured.revision - reports_kept)
  @reports.insert(measured.revision, measured)
}

fn State.publish_trial(edit self) {
  trial = @trials.open else return
  measured = trial_report.measure(@review(), trial, @trials.number)
  @trial_reports.remove(measured.trial - reports_kept)
  @trial_reports.insert(measured.trial, PublishedTrial { report: measured })
}

// ## What a client is sent

// The last revision and trial that a client has been sent, or doesn't need. It shows a trial until
// it gets a report, another trial or `dropped`.
pub data Progress { revision: Int, trial: Int, shows_trial: Bool = false }

pub type News = report | trial(Int) | dropped

pub fn State.latest_progress(self) -> Progress {
  Progress { revision: @review().revision, trial: @trials.number }
}

// Someone who has just joined needs the latest report, and any open trial.
pub fn State.progress_at_joining(self) -> Progress {
  Progress {
    revision: @review().revision - 1,
    trial: @trials.number - Int(@trials.open is not none),
  }
}

// What a client is due next. Each trial comes between the report that it's based on and the next.
pub fn State.news_after(self, sent: Progress) -> News? {
  if sent.shows_trial and @trial_reports.read(sent.trial, it => it.is_dropped) == true {
    return :dropped
  }

  for number in max(sent.trial, @trials.number - reports_kept) + 1..=@trials.number {
    if @trial_reports.read(number, it => it.report.based_on) == sent.revision {
      return :trial(number)
    }
  }

  if sent.revision < @review().revision { :report } else { none }
}

pub fn State.trial_report_for(self, number: Int, person: Name) -> TrialReport {
  // It's a published one, as that person may see it.
  claim @trial_reports.row(number) is some(published)
    and result == TrialReport { ..published.report, flat: result.flat }
    and result.findings() == published.report.findings().shown_to(@review().site, person)
  claim @review().site.is_in_team(person)
    or every it in result.findings().shadows { it.neighbor == person }

  published = @trial_reports.get(number) else panic("only a trial that's kept is news")
  var shown = take published.report
  shown.flat = Flat(shown.flat.value.shown_to(@review().site, person))
  shown
}

// The next report for a person who has had the one on `revision`.
pub fn State.report_after(self, revision: Int, person: Name) -> Report {
  // It's a published one, as that person may see it.
  claim (@reports.row(revision + 1) else @reports.row(@review().revision)) is some(published)
    and result.revision == published.revision
    and result.findings() == published.findings().shown_to(@review().site, person)
  claim @review().site.is_in_team(person)
    or every it in result.findings().shadows { it.neighbor == person }

  next = @reports.get(revision + 1)
    else @reports.get(@review().revision)
    else panic("the latest revision has a report")
  Report { ..next, flat: Flat(next.flat.value.shown_to(@review().site, person)) }
}
