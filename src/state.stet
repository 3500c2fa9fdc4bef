// What the journal records, and the state that its entries build. The running controller and the
// replay after a crash both go through `State.apply`, so they can't come to disagree.
import bytes { Bytes }
import ./interlock { Hazard, is_safe }
import ./panel { Move, Panel, Valve }
import ./recipe { Action, Obstacle, Recipe, Step, interlock_holds }

// One record of the journal.
pub type Entry =
  | by_hand(Move)
  | load(Recipe)  // The whole recipe is kept, so editing its file can't change a run.
  | start
  | step(index: Size, action: Action)  // A move and the progress that it makes are saved as one.
  | abort

pub Entry is Bytes

pub fn Entry.move(self) -> Move? {
  match self {
    :by_hand(move) | :step(_, :move(move)) => move
    :load(_) | :start | :step(_, :wait(_)) | :abort => none
  }
}

pub fn Entry.to_record(self) -> List<u8> {
  claim bytes.spells(result, self)

  bytes.encode(self)
}

pub type Refusal =
  | hazard(Hazard)
  | blocked(index: Size, obstacle: Obstacle)
  | no_recipe
  | underway
  | not_underway
  | out_of_turn

// Whether a recipe that's underway is running or stopped isn't journaled. After a restart it's
// always stopped.
pub type Stage = ready | underway(next: Size) | finished

pub data Job { recipe: Recipe, stage: Stage }
  where if stage is :underway(next) { next < recipe.steps.size } else { true }

pub type State {
  pub readonly panel: Panel = Panel(),
  pub readonly job: Job? = none,
  pub readonly moves: ProofOnly<List<Move>> = proof_only([]),  // Every move so far, in order.
}
  // **Safe states.** Neither a command nor a replay can lead to an unsafe panel.
  claim is_safe(@panel)

  // **Exact replay.** Each valve is as the moves so far, made in order, would leave it.
  claim every valve: Valve { @panel.is_open(valve) == is_left_open(@moves, valve) }

  // So are the regulators and the manifold's pressure, which a step's interlock also reads.
  claim every valve: Valve { @panel.setpoint(valve) == last_setting(@moves, valve) }
  claim identical(@panel, panel_after(@moves))

spec fn is_left_open(moves: [Move], valve: Valve) -> Bool {
  last = moves.last() else return false
  if last == :open(valve) { return true }
  if last == :close(valve) { return false }
  is_left_open(moves[..moves.size - 1], valve)
}

spec fn last_setting(moves: [Move], valve: Valve) -> Int {
  last = moves.last() else return 0
  if last is :set(line, kpa) and line == valve { return kpa }
  last_setting(moves[..moves.size - 1], valve)
}

// A new panel, once the moves have been made on it in order.
spec fn panel_after(moves: [Move]) -> Panel {
  last = moves.last() else return Panel()
  panel_after(moves[..moves.size - 1]).after(last)
}

pub spec fn moves_in(entry: Entry) -> [Move] {
  match entry {
    :by_hand(move) | :step(_, :move(move)) => [move]
    else => []
  }
}

pub fn State.new() -> State {
  claim result.moves.is_empty()

  State {}
}

// Returns the position of the first unfinished step, if a recipe is underway.
pub fn State.next_index(self) -> Size? {
  if @job is some(job) and job.stage is :underway(next) { next } else { none }
}

pub fn State.next_step(self) -> read Step? { (try @job).recipe.steps[try @next_index()] }

pub spec fn can_take_next_step(state: State) -> Bool {
  state.job is some(job)
    and job.stage is :underway(next)
    and interlock_holds(job.recipe.steps[next], state.panel)
}

// Returns why the first unfinished step can't be taken now, or none if it can.
pub fn State.next_step_refusal(self) -> Refusal? {
  claim (result is none) == can_take_next_step(self)

  index = @next_index() else return :not_underway
  @step_refusal(index)
}

fn State.step_refusal(self, index: Size) -> Refusal? {
  proved require if @job is some(job) { index < job.recipe.steps.size }

  job = @job else return :no_recipe
  :blocked(index, try job.recipe.steps[index].obstacle(@panel))
}

// Returns why an entry can't come next, or none if it can.
pub fn State.refusal(self, entry: Entry) -> Refusal? {
  claim if entry is :by_hand(move) { (result is none) == is_safe(@panel.after(move)) }

  // **Steps in order.** Only the first unfinished step can be taken, and only if its interlock
  // holds.
  claim if entry is :step(index, action) {
    (result is none)
      == (can_take_next_step(self) and @next_index() == index and @next_step()?.action == action)
  }

  // A recipe that's underway is never replaced, or started over.
  claim if entry is :load(_) | :start and @next_index() is not none { result is not none }

  is_underway = @next_index() is not none
  match entry {
    :by_hand(move) => :hazard(try interlock.hazard_of(@panel, move))
    :load(_) => if is_underway { :underway } else { none }
    :start => if is_underway { :underway } else { @step_refusal(0) }
    :step(index, action) => {
      is_next = @next_index() == index and @next_step()?.action == action
      if is_next { @step_refusal(index) } else { :out_of_turn }
    }
    :abort => if is_underway { none } else { :not_underway }
  }
}

pub fn State.apply(edit self, entry: Entry) {
  proved require @refusal(entry) is none
  claim @moves == old @moves + moves_in(entry)

  // A step finishes just itself, and a hand move leaves the recipe where it was.
  claim if entry is :step(index, _) and old @job is some(before) {
    @job is some(job)
      and job.recipe == before.recipe
      and if index + 1 < job.recipe.steps.size {
        @next_index() == index + 1
      } else {
        job.stage is :finished
      }
  }

  claim if entry is :by_hand(_) { @job == old @job }
  claim if entry is :start { @next_index() == 0 }

  if entry.move() is some(move) {
    @panel = @panel.after(move)
    @moves = proof_only(@moves + [move])
  }

  match entry {
    :by_hand(_) => {}
    :load(recipe) => @job = Job { recipe, stage: :ready }
    :start => if edit @job is some(job) { job.go_to_step(0) }
    :step(index, _) => if edit @job is some(job) { job.go_to_step(index + 1) }
    :abort => if edit @job is some(job) { job.stage = :ready }
  }
}

fn Job.go_to_step(edit self, index: Size) {
  @stage = if index < @recipe.steps.size { :underway(index) } else { :finished }
}

// Applies the journal's next record. Returns false for one that the controller couldn't have
// written at this point, which means that the journal is damaged.
pub fn State.replay(edit self, record: [u8]) -> Bool {
  // Whatever the controller was allowed to write is replayed, with the same move.
  claim every entry: Entry {
    if bytes.spells(record, entry) and (old self).refusal(entry) is none {
      result and @moves == old @moves + moves_in(entry)
    }
  }

  entry = bytes.try_decode<Entry>(record) else return false
  if @refusal(entry) is not none { return false }
  @apply(entry)
  true
}
