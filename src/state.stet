// The state that the journal's entries build. The running controller and the replay after a crash
// both go through `State.apply`, so they can't come to disagree.
part older_journals, replay_spec

import bytes
import ./entry { Entry }
import ./interlock { Hazard, is_approved, is_safe }
import ./panel { Panel }
import ./recipe { Ending, Obstacle, Recipe, Step, are_conditions_met, ending_from, interlock_holds }
import ./valve { Move, Valve }

pub type Refusal =
  | hazard(Hazard)
  | blocked(index: Size, obstacle: Obstacle)
  | no_recipe
  | underway
  | not_underway
  | out_of_turn

// Whether a recipe that's underway is running or stopped isn't journaled. After a restart it's
// always stopped.
pub type Stage = ready | underway(next: Size) | finished

pub data Job { recipe: Recipe, stage: Stage }
  where if stage is :underway(next) { next < recipe.steps.size } else { true }

pub type State {
  pub readonly panel: Panel = Panel(),
  pub readonly job: Job? = none,
  pub readonly entries: ProofOnly<List<Entry>> = proof_only([]),  // Every entry so far, in order.
}
  // **Safe states.** Neither a command nor a replay can lead to an unsafe panel.
  claim is_safe(@panel)

  // **Exact replay.** Each valve is as the moves so far, made in order, would leave it.
  claim every valve: Valve { @panel.is_open(valve) == is_left_open(@entries, valve) }

  // So are the regulators and the manifold's pressure and blend, which a step's interlock also
  // reads.
  claim every valve: Valve { @panel.setpoint(valve) == last_setting(@entries, valve) }
  claim identical(@panel, panel_after(@entries))

  // The recipe is the last one that was loaded, and it has got as far as the entries say.
  claim @job?.recipe == last_loaded(@entries)
  claim if @job is some(job) { is_stage_after(@entries, job) }

pub fn State.new() -> State {
  claim result.entries.is_empty()

  State {}
}

// Returns the position of the first unfinished step, if a recipe is underway.
pub fn State.next_index(self) -> Size? {
  if @job is some(job) and job.stage is :underway(next) { next } else { none }
}

pub fn State.next_step(self) -> read Step? {
  claim if @job is some(job) and job.stage is :underway(next) {
    @next_index() == next and result == job.recipe.steps[next]
  } else {
    @next_index() is none and result is none
  }

  (try @job).recipe.steps[try @next_index()]
}

pub spec fn can_take_next_step(state: State) -> Bool {
  state.job is some(job)
    and job.stage is :underway(next)
    and interlock_holds(job.recipe.steps[next], state.panel)
}

pub spec fn can_start(state: State) -> Bool {
  state.job is some(job)
    and job.stage is not :underway(_)
    and interlock_holds(job.recipe.steps[0], state.panel)
}

// What `preview` says, if a recipe is loaded.
pub spec fn preview_of(state: State) -> Ending? {
  job = try state.job
  ending_from(job.recipe.steps, state.next_index() else 0, state.panel)
}

// Works through the recipe from its first unfinished step if it's underway, and else from the top.
pub fn State.preview(self) -> Ending? {
  claim identical(result, preview_of(self))

  (try @job).recipe.preview(@next_index() else 0, @panel)
}

// Returns why the first unfinished step can't be taken now, or none if it can.
pub fn State.next_step_refusal(self) -> Refusal? {
  claim (result is none) == can_take_next_step(self)

  index = @next_index() else return :not_underway
  @step_refusal(index)
}

fn State.step_refusal(self, index: Size) -> Refusal? {
  proved require if @job is some(job) { index < job.recipe.steps.size }

  job = @job else return :no_recipe
  :blocked(index, try job.recipe.steps[index].obstacle(@panel))
}

// Returns why an entry can't come next, or none if it can.
pub fn State.refusal(self, entry: Entry) -> Refusal? {
  claim if entry is :by_hand(move) { (result is none) == is_approved(@panel, move) }

  // **Steps in order.** Only the first unfinished step can be taken, and only if its interlock
  // holds.
  claim if entry is :step(index, action) {
    (result is none)
      == (can_take_next_step(self) and @next_index() == index and @next_step()?.action == action)
  }

  // A recipe that's underway is never replaced, or started over. It can always be aborted.
  claim if entry is :load(_) { (result is none) == (@next_index() is none) }
  claim if entry is :start { (result is none) == can_start(self) }
  claim if entry is :older_abort | :abort_and_shut_off {
    (result is none) == (@next_index() is not none)
  }

  is_underway = @next_index() is not none
  match entry {
    :by_hand(move) => :hazard(try interlock.hazard_of(@panel, move))
    :load(_) => if is_underway { :underway } else { none }
    :start => if is_underway { :underway } else { @step_refusal(0) }
    :step(index, action) => {
      is_next = @next_index() == index and @next_step()?.action == action
      if is_next { @step_refusal(index) } else { :out_of_turn }
    }
    :older_abort | :abort_and_shut_off => if is_underway { none } else { :not_underway }
  }
}

pub fn State.apply(edit self, entry: Entry) {
  proved require @can_replay(entry)
  claim @entries == old @entries + [entry]

  // A step finishes just itself, and a hand move leaves the recipe where it was.
  claim if entry is :step(index, _) and old @job is some(before) {
    @job is some(job)
      and job.recipe == before.recipe
      and if index + 1 < job.recipe.steps.size {
        @next_index() == index + 1
      } else {
        job.stage is :finished
      }
  }

  claim if entry is :by_hand(_) { @job == old @job }
  claim if entry is :start { @next_index() == 0 }

  proof effect_of_moves(@panel, entry)
  @entries = proof_only(@entries + [entry])
  make_moves(edit @panel, entry)
  match entry {
    :by_hand(_) => {}
    :load(recipe) => @job = Job { recipe, stage: :ready }
    :start => if edit @job is some(job) { job.go_to_step(0) }
    :step(index, _) => if edit @job is some(job) { job.go_to_step(index + 1) }
    :older_abort | :abort_and_shut_off => if edit @job is some(job) { job.stage = :ready }
  }
}

fn make_moves(edit panel: Panel, entry: Entry) {
  claim identical(panel, after_moves(old panel, moves_in(entry)))

  spec var made = 0
  entry.for_each_move(move => {
    invariant identical(panel, after_moves(old panel, moves_in(entry)[..made]))

    panel = panel.after(move)
    spec made += 1
  })
}

fn Job.go_to_step(edit self, index: Size) {
  @stage = if index < @recipe.steps.size { :underway(index) } else { :finished }
}

// Applies the journal's next record. Returns false for one that no controller could have
// written at this point, which means that the journal is damaged.
pub fn State.replay(edit self, record: [u8]) -> Bool {
  // Whatever a controller was allowed to write is replayed, as the same entry.
  claim every entry: Entry {
    if bytes.spells(record, entry) and (old self).can_replay(entry) {
      result and @entries == old @entries + [entry]
    }
  }

  // Nothing else is: a record is applied as an entry that was allowed next, or else refused.
  claim if result {
    bytes.try_decode<Entry>(record) is some(entry)
      and (old self).can_replay(entry)
      and @entries == old @entries + [entry]
  } else {
    identical(self, old self)
  }

  entry = bytes.try_decode<Entry>(record) else return false
  if not @can_replay(entry) { return false }
  @apply(entry)
  true
}
