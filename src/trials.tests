// Compares a meeting with a model that's written from the rules for trials and undo. The model
// knows nothing of proposals: it edits a plain list of blocks, and keeps the whole history of each.
import ./agreement { Agreement }
import ./building { Block, Reshaping }
import ./proposal { BlockEdit, RemoveBlock, ReshapeBlock }
import ./protocol { Accepted, Agree, OnTrial, Remove, Request, Reshape, TryEdits, Undo }
import ./samples { block, hillside }
import ./site { Site }
import ./state { State }

// ## What people may do

type Editor = ada | otto
type Nextdoor = keller | rossi
type Part = house | shed
type Lag = Int where 0 <= it <= 2
type Height = Int where 1 <= it <= 2

table Spot      | x: Int | y: Int {
  by_keller     | 200    | 500
  behind_that   | 300    | 500
  by_both       | 200    | 1500
  in_the_middle | 1000   | 600
  in_the_garden | -900   | 600
}

type Work = build(Part, Spot) | move(Part, Spot, Height) | pull_down(Part)

// A `Lag` says how far behind the latest revision or trial the sender is.
type Step =
  | work(Editor, Lag, Work)
  | try_out(Editor, Lag, Work, Work?, Work?)
  | promise(Nextdoor, Lag)
  | agree(Nextdoor)
  | withdraw(Nextdoor)
  | take_it(Editor, Lag)
  | drop_it(Lag)
  | undo(Editor, Lag)
  | change_site

fn Work.as_edit(self) -> BlockEdit {
  match self {
    :build(what, spot) => :add(block(what.name, spot.x, spot.y, 400, 400, 1))
    :move(what, spot, floors) =>
      :reshape(ReshapeBlock { name: what.name, to: Reshaping { x: spot.x, y: spot.y, floors } })
    :pull_down(what) => :remove(RemoveBlock { name: what.name })
  }
}

fn as_request(step: BlockEdit, seen: Int) -> Request {
  match step {
    :add(it) => :add(it)
    :reshape(it) => :reshape(Reshape { seen, name: it.name, to: it.to })
    :remove(it) => :remove(Remove { seen, name: it.name })
  }
}

// ## The model

// Blocks that have had the same name are told apart by the revision that added them.
data Design {
  blocks: List<Block> = [],
  added_at: Map<Name, Int> = Map(),
  history: List<Change> = [],
}

data Change { name: Name, added_at: Int, by: Name, revision: Int }
data ModelTrial { numbers: List<Int>, blocks: List<Block>, named: Set<Name>, promised: Set<Name> }

data Model {
  site: Site,
  revision: Int = 1,
  design: Design = Design {},
  agreements: List<Agreement> = [],
  last_number: Int = 0,
  trial: ModelTrial? = none,
  past: List<Design> = [],            // From before each change that can be undone.
  changes_and_undos: List<Int> = [],  // Their revisions.
}

fn Design.note_change(edit self, name: Name, by: Name, revision: Int) {
  @history.push(Change { name, added_at: @added_at[name], by, revision })
}

fn Design.is_stale(self, name: Name, by: Name, seen: Int) -> Bool {
  @history.any(
    it => it.name == name and it.added_at == @added_at[name] and it.by != by and it.revision > seen
  )
}

fn Design.apply(edit self, step: BlockEdit, by: Name, seen: Int, revision: Int) {
  name = step.block_name()
  found = @blocks.find_where(it => it.name == name)
  if step is :add(added) {
    if found is not none { fail Refusal.name_taken }
    @blocks.push(added)
    @added_at[name] = revision
  } else {
    at = found else fail Refusal.no_such_block
    if @is_stale(name, by, seen) { fail Refusal.stale }
    if step is :reshape(it) {
      @blocks[at] = @blocks[at].reshaped(it.to)
    } else {
      _ = @blocks.remove(at)
    }
  }

  @note_change(name, by, revision)
}

// What an ordinary `agree` would make of those blocks, in the next revision.
fn Model.agreement_to(self, blocks: [Block], neighbor: Name) -> Agreement {
  var review = Review.new(@site)
  for it in blocks { review.add("ada", it) }
  review.agree(neighbor, review.revision)
  Agreement { ..review.agreements[0], agreed_at: @revision + 1 }
}

fn Model.stands(self, neighbor: Name) -> Bool {
  @agreements.any(it => it.neighbor == neighbor and it.lapsed_at is none)
}

fn Model.repeats(self, offered: Agreement) -> Bool {
  @stands(offered.neighbor) and @agreements.any(it => {
    it.neighbor == offered.neighbor
      and Set.of(it.envelope.solids) == Set.of(offered.envelope.solids)
  })
}

fn Model.record(edit self, agreement: Agreement) {
  @agreements.retain(it => it.neighbor != agreement.neighbor)
  @agreements.push(agreement)
}

fn Model.revise(edit self) -> Accepted {
  @revision += 1
  for edit it in @agreements {
    is_kept = @design.blocks.all(built => {
      it.envelope.allows(built.solid(@site.storey_height))
        and not @site.is_in_garden_of(it.neighbor, built.footprint())
    })

    if not is_kept and it.lapsed_at is none { it.lapsed_at = @revision }
  }

  Accepted { revision: @revision }
}

fn Model.next_number(edit self) -> Accepted {
  if edit @trial is some(trial) {
    @last_number += 1
    trial.numbers.push(@last_number)
  }

  Accepted { trial: @last_number }
}

fn Model.end_trial(edit self, number: Int) -> ModelTrial {
  if @trial?.numbers.last() != number { fail Refusal.stale }
  @trial.take() else panic("it has that number")
}

fn Model.remember(edit self, before: Design) {
  @past.push(before)
  @past = copy @past.last_items(20)
  @changes_and_undos.push(@revision + 1)
}

fn Model.take_trial(edit self, by: Name, number: Int) -> Accepted {
  trial = @end_trial(number)
  @remember(@design)
  for name in trial.named {
    if not @design.blocks.any(it => it.name == name) { @design.added_at[name] = @revision + 1 }
    @design.note_change(name, by, @revision + 1)
  }

  @design.blocks = trial.blocks
  for neighbor in in_order(trial.promised) { @record(@agreement_to(trial.blocks, neighbor)) }
  @revise()
}

fn in_order(promised: Set<Name>) -> List<Name> {
  hillside().neighbors.map(it => it.name).filter(it => promised.has(it))
}

fn Model.work(edit self, step: BlockEdit, by: Name, seen: Int) -> Accepted {
  before = @design
  @design.apply(step, by, seen, @revision + 1)
  @remember(before)
  @trial = none
  @revise()
}

fn Model.undo(edit self, by: Name, seen: Int) -> Accepted {
  if @changes_and_undos.any(it => it > seen) { fail Refusal.stale }
  before = @past.pop() else fail Refusal.nothing_to_undo
  altered = before.blocks.filter(it => not @design.blocks.has(it))
  @design = Design { ..before, history: @design.history }
  for it in altered { @design.note_change(it.name, by, @revision + 1) }
  @changes_and_undos.push(@revision + 1)
  @trial = none
  @revise()
}

fn Model.answer(edit self, request: Request, by: Name) -> Accepted {
  match request {
    :add(it) => @work(:add(it), by, @revision)
    :reshape(it) => @work(:reshape(ReshapeBlock { name: it.name, to: it.to }), by, it.seen)
    :remove(it) => @work(:remove(RemoveBlock { name: it.name }), by, it.seen)
    :agree(_) => {
      offered = @agreement_to(@design.blocks, by)
      if @repeats(offered) { return Accepted { revision: @revision } }
      @record(offered)
      _ = @next_number()
      @revise()
    }
    :withdraw => {
      had_promised = edit @trial is some(trial) and trial.promised.swap_remove(by)
      if not had_promised and not @stands(by) { fail Refusal.no_agreement }
      renumbered = @next_number()
      if not @stands(by) { return renumbered }
      @agreements.retain(it => it.neighbor != by)
      @revise()
    }
    :try_edits(it) => {
      var draft = copy @design
      for step in it.edits { draft.apply(step, by, it.seen, @revision + 1) }
      named = Set.of(it.edits.map(step => step.block_name()))
      @trial = ModelTrial { numbers: [], blocks: draft.blocks, named, promised: Set() }
      @next_number()
    }
    :promise(it) => {
      var trial = @trial else fail Refusal.stale
      if not trial.numbers.has(it.trial) { fail Refusal.stale }
      _ = @agreement_to(trial.blocks, by)
      if not trial.promised.add(by) { return Accepted { trial: @last_number } }
      @trial = trial
      @next_number()
    }
    :take_trial(it) => @take_trial(by, it.trial)
    :drop_trial(it) => {
      _ = @end_trial(it.trial)
      Accepted { trial: it.trial }
    }
    :undo(it) => @undo(by, it.seen)
  }
}

// ## Comparing them

type Reply = accepted(Accepted) | refused(Refusal)

fn reply_of(answer: fn() -> Accepted fails Refusal) -> Reply {
  :accepted(answer() catch reason { return :refused(reason) })
}

// The open trial shows just the report that taking it would publish.
fn expect_shown(state: State, model: Model) {
  trial = model.trial else return
  var after = copy model, taken = copy state
  _ = after.take_trial("otto", model.last_number)
  _ = taken.answer(:take_trial(OnTrial { trial: model.last_number }), "otto")
  expect taken.review().agreements == after.agreements

  shown = state.trial_report_for(model.last_number, "ada")
  expect shown.as_report() == taken.report_after(model.revision, "ada")
  expect shown.findings().blocks == trial.blocks and shown.promised == in_order(trial.promised)
  expect shown.would_lapse == model.site.neighbors
    .map(it => it.name)
    .filter(it => model.stands(it) and not after.stands(it))
}

fn Model.seen(self, lag: Lag) -> Int { max(1, @revision - lag) }

fn Model.naming(self, lag: Lag) -> OnTrial { OnTrial { trial: @last_number - lag } }

fn take_step(edit state: State, edit model: Model, step: Step) {
  asked: (Name, Request) = match step {
    :work(by, lag, work) => (by.name, as_request(work.as_edit(), model.seen(lag)))
    :try_out(by, lag, first, second, third) => {
      edits = [some(first), second, third].filter_map(work => work?.as_edit())
      (by.name, :try_edits(TryEdits { seen: model.seen(lag), edits }))
    }
    :promise(by, lag) => (by.name, :promise(model.naming(lag)))
    :agree(by) => (by.name, :agree(Agree { seen: model.revision }))
    :withdraw(by) => (by.name, :withdraw)
    :take_it(by, lag) => (by.name, :take_trial(model.naming(lag)))
    :drop_it(lag) => ("otto", :drop_trial(model.naming(lag)))
    :undo(by, lag) => (by.name, :undo(Undo { seen: model.seen(lag) }))
    :change_site => {
      model.site.limits.height += 1
      model.trial = none
      _ = model.revise()
      return state.open(model.site)
    }
  }

  (by, request) = asked
  reply = reply_of(() => state.answer(request, by))
  expect reply == reply_of(() => model.answer(request, by))
}

// Keller has agreed to the house, and it's being tried where it's close to Rossi too.
const opening: List<Step> = [
  :work(:ada, 0, :build(:house, :by_keller)),
  :agree(:keller),
  :try_out(:ada, 0, :move(:house, :by_both, 1), none, none),
]

// Whichever revision an editor names, their edit is stale just when the model's is.
fn expect_same_staleness(review: Review, model: Model) {
  for it in model.design.blocks {
    for by in Editor.all {
      for seen in 1..=model.revision {
        removal = BlockEdit.remove(RemoveBlock { name: it.name })
        if model.design.is_stale(it.name, by.name, seen) {
          expect review.propose(by.name, seen, [removal]) fails :stale
        } else {
          _ = review.propose(by.name, seen, [removal])
        }
      }
    }
  }
}

fn compare(steps: [Step]) {
  var model = Model { site: hillside() }, state = State.new()
  state.open(model.site)
  for step in opening + steps {
    take_step(edit state, edit model, step)
    review = state.review()
    expect review.revision == model.revision and review.blocks() == model.design.blocks
    expect review.agreements == model.agreements
    expect_shown(state, model)
    expect_same_staleness(review, model)
  }
}

test "a meeting with trials does what the model does" (steps: List<Step>) { compare(steps) }

test "so does one that goes on to undo all that it can" (steps: List<Step>, undoers: [Editor; 22]) {
  compare(steps + undoers.map(by => Step.undo(by, 0)))
}
