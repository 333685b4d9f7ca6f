import ./building { Reshaping }
import ./protocol { Agree, Reshape, TryEdits, Undo }
import ./proposal { ReshapeBlock }
import ./samples { block, hillside }
import ./site { Site }

type Action = reshape | agree | withdraw | try_out | promise | take_it | drop_it | undo

// Refusals don't matter here, since they change nothing.
fn act(edit state: State, action: Action) {
  (seen, to) = (state.review().revision, Reshaping { floors: 2 })
  open = OnTrial { trial: state.latest_progress().trial }
  asked: (Name, Request) = match action {
    :reshape => ("ada", :reshape(Reshape { seen, name: "house", to }))
    :agree => ("keller", :agree(Agree { seen }))
    :withdraw => ("keller", :withdraw)
    :try_out =>
      ("ada", :try_edits(TryEdits { seen, edits: [:reshape(ReshapeBlock { name: "house", to })] }))
    :promise => ("keller", :promise(open))
    :take_it => ("ada", :take_trial(open))
    :drop_it => ("ada", :drop_trial(open))
    :undo => ("ada", :undo(Undo { seen }))
  }

  (by, request) = asked
  _ = state.answer(request, by) catch _ { return }
}

fn with_trial() -> State {
  var state = State.new()
  state.open(Site { ..hillside(), suns: [] })
  _ = state.answer(:add(block("house", 200, 500, 1000, 800, 2)), "ada")
  act(edit state, :try_out)
  state
}

// What a client shows, going only by the messages that it gets.
data Screen { sent: Progress, revision: Int = 0, trial: Int? = none, last_trial: Int = 0 }

// Returns false if there's nothing to get.
fn Screen.get_one(edit self, state: State) -> Bool {
  match next_message(state, edit @sent, "rossi") else return false {
    :report(it) => {
      expect it.revision > @revision
      @revision = it.revision
      @trial = none
    }
    :trial(it) => {
      expect it.based_on == @revision and it.trial > @last_trial
      @trial = it.trial
      @last_trial = it.trial
    }
    :dropped(it) => expect @trial.take() == it.trial
    else => panic("that isn't news")
  }

  true
}

fn Screen.catch_up(edit self, state: State) {
  while @get_one(state) {}

  // Keller can promise afresh exactly if a trial is open.
  var probed = copy state
  act(edit probed, :withdraw)
  act(edit probed, :promise)
  number = state.latest_progress().trial
  expect @trial == if probed.latest_progress().trial > number { some(number) } else { none }
  expect @revision == state.review().revision
}

// A flood is more than the server keeps. Keller has to withdraw in between to make one.
type Happening = once(Action) | flood(Action) | get_one | catch_up | rejoin

test "however a client lags, it gets trials in their place, and ends up showing just the open one" (
  happenings: [Happening; 12],
) {
  var state = with_trial()
  var screen = Screen { sent: state.progress_at_joining() }
  screen.catch_up(state)

  for it in happenings {
    match it {
      :once(action) => act(edit state, action)
      :flood(action) => for _ in 0..66 {
        if action is :agree | :promise { act(edit state, :withdraw) }
        act(edit state, action)
      }
      :get_one => _ = screen.get_one(state)
      :catch_up => screen.catch_up(state)
      :rejoin => screen = Screen { sent: state.progress_at_joining() }
    }
  }

  screen.catch_up(state)
}

fn messages_after(state: State, progress: Progress) -> List<Message> {
  var sent = progress, messages = List<Message>()
  while next_message(state, edit sent, "rossi") is some(message) { messages.push(message) }
  messages
}

test "whatever came before, a repeat changes nothing that anyone is sent, however far they lag" (
  actions: [Action; 8],
) {
  var state = with_trial()
  start = state.progress_at_joining()
  for action in actions {
    act(edit state, action)
    for repeated in [Action.agree, Action.promise] {
      var again = copy state
      act(edit again, repeated)
      due = messages_after(again, start)
      act(edit again, repeated)
      expect messages_after(again, start) == due
    }
  }
}
