// What each request does to the meeting: to the design, the open trial and what can be undone.
import ./history { History }
import ./names { Name }
import ./proposal { RemoveBlock, ReshapeBlock }
import ./protocol { Accepted, Agree, Remove, Request, Reshape }
import ./report
import ./review { Change, Review }
import ./trial_report
import ./trials { Trials }

// What came of an accepted request. That decides its reply, and what everyone is sent.
pub type Outcome = new_revision | new_trial_number | dropped | repeated_agreement | repeated_promise

pub fn Outcome.reply(self, revision: Int, trial: Int) -> Accepted {
  match self {
    :new_revision | :repeated_agreement => Accepted { revision }
    :new_trial_number | :dropped | :repeated_promise => Accepted { trial }
  }
}

pub fn apply(
  request: Request,
  edit review: Review,
  edit trials: Trials,
  edit history: History,
  by: Name,
) -> Outcome {
  // Only the team changes the building, and only a neighbor's own `agree`, or the taking of a trial
  // that they've promised on, makes an agreement of theirs stand.
  claim (old review).site.is_in_team(by) or review.placed == (old review).placed
  claim every it in review.agreements {
    not it.stands()
      or (old review).agreements.has(it)
      or (it.neighbor == by and request is :agree(_))
      or (request is :take_trial(_) and (old trials).is_promised_by(it.neighbor))
  }

  // **Trials.** One changes nothing until it's taken, which needs its latest number.
  claim if request is :try_edits(_) | :promise(_) | :drop_trial(_) { identical(review, old review) }
  claim if request is :withdraw { review.placed == (old review).placed }
  claim if request is :withdraw and not (old review).is_agreed_by(by) {
    identical(review, old review)
  }

  claim if succeeds and request is :take_trial(named) {
    named.trial == (old trials).number
      and (old trials).open is some(trial)
      and trials.open is none
      and if trial_report.measure(old review, trial, named.trial) returns shown
          and report.measure(review) returns made {
            made == shown.as_report()
          }
  }

  // **Promises.** Each is that neighbor's own, made by a number that this very trial has had.
  claim if succeeds and trials.open is some(now) {
    every neighbor in now.promised {
      (old trials).open is some(was)
        and was.first_number == now.first_number
        and was.proposal == now.proposal
        and (was.promised.has(neighbor)
          or (neighbor == by
            and request is :promise(named)
            and was.first_number <= named.trial <= (old trials).number))
    }
  }

  claim if succeeds and request is :promise(_) { trials.is_promised_by(by) }
  claim if succeeds and request is :withdraw {
    not trials.is_promised_by(by) and not review.is_agreed_by(by)
  }

  // **Repeats.** Promising or agreeing again changes nothing.
  claim if (request is :promise(_) and (old trials).is_promised_by(by))
      or (request is :agree(_) and (old review).is_just_as_agreed(by)) {
    identical(review, old review)
      and identical(trials, old trials)
      and identical(history, old history)
  }

  // **Undo.** Each edit or take is remembered, even if it altered nothing, and nothing else is.
  claim if succeeds {
    match request {
      :add(_) | :reshape(_) | :remove(_) | :take_trial(_) => history.has_pushed(
        old history,
        Change { by, revision: review.revision, before: (old review).placed },
      )
      :undo(it) => history.has_undone(old history, review)
        and (old history).changed_at <= it.seen
        and trials.open is none
      else => identical(history, old history)
    }
  }

  // Each change is made in the sender's name, on the block and the revision that they named.
  claim before Review.add(_, editor, block) {
    editor == by
      and (request == :add(block) or (request is :try_edits(it) and it.edits.has(:add(block))))
  }

  claim before Review.reshape(_, editor, seen, name, to) {
    editor == by
      and (request == :reshape(Reshape { seen, name, to })
        or (request is :try_edits(it)
          and it.seen == seen
          and it.edits.has(:reshape(ReshapeBlock { name, to }))))
  }

  claim before Review.remove(_, editor, seen, name) {
    editor == by
      and (request == :remove(Remove { seen, name })
        or (request is :try_edits(it)
          and it.seen == seen
          and it.edits.has(:remove(RemoveBlock { name }))))
  }

  claim before Review.take_proposal(_, taker, _, _) { taker == by and request is :take_trial(_) }
  claim before Review.revert(_, undoer, _) { undoer == by and request is :undo(_) }
  claim before Review.agree(_, neighbor, seen) {
    neighbor == by and request == :agree(Agree { seen })
  }

  claim before Review.withdraw(_, neighbor) { neighbor == by and request is :withdraw }

  change = review.next_change(by)
  match request {
    :add(block) => {
      review.add(by, block)
      finish_edit(change, edit trials, edit history)
    }
    :reshape(it) => {
      review.reshape(by, it.seen, it.name, it.to)
      finish_edit(change, edit trials, edit history)
    }
    :remove(it) => {
      review.remove(by, it.seen, it.name)
      finish_edit(change, edit trials, edit history)
    }
    :agree(it) => {
      is_new = review.agree(by, it.seen)
      if not is_new { return :repeated_agreement }
      trials.renumber()
      :new_revision
    }
    :withdraw => {
      has_only_promised = trials.is_promised_by(by) and not review.is_agreed_by(by)
      if not has_only_promised { review.withdraw(by) }
      trials.withdraw_promise(by)
      trials.renumber()
      if has_only_promised { :new_trial_number } else { :new_revision }
    }
    :try_edits(it) => {
      trials.begin(review.propose(by, it.seen, it.edits))
      :new_trial_number
    }
    :promise(it) => {
      is_new = trials.promise(review, by, it.trial)
      if not is_new { return :repeated_promise }
      trials.renumber()
      :new_trial_number
    }
    :take_trial(it) => {
      trials.take_open(edit review, by, it.trial)
      history.remember(change)
      :new_revision
    }
    :drop_trial(it) => {
      trials.drop_open(review, by, it.trial)
      :dropped
    }
    :undo(it) => {
      history.undo(edit review, by, it.seen)
      trials.end()
      :new_revision
    }
  }
}

fn finish_edit(take change: Change, edit trials: Trials, edit history: History) -> Outcome {
  history.remember(change)
  trials.end()
  :new_revision
}
