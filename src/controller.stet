// Runs the loaded recipe a step at a time, and decides when it has to stop.
import bytes
import server/wal
import ./entry { Entry }
import ./hardware { Hardware }
import ./interlock { is_approved }
import ./journal { Journal }
import ./recipe { Action, Ending, Recipe }
import ./state { Refusal, State, can_start, can_take_next_step, preview_of }
import ./valve { Line, Move }

// The time that a recipe allows before each move, for the panel to settle after the last one.
const settling_time = 500ms
const repair_interval = 1s

pub type Mode =
  | idle                         // No recipe is underway.
  | running(due: MonotonicTime)  // The next step finishes at this time.
  | paused
  | held         // The next step's interlock failed.
  | stalled      // The next step couldn't be journaled.
  | interrupted  // The recipe was underway when the controller last stopped.

pub type Controller { pub readonly journal: Journal, pub readonly mode: Mode }
  // **Interlocked steps.** A recipe is never running at a step whose interlock fails.
  claim if @mode is :running(_) { can_take_next_step(@journal.state) }

  // A recipe that's underway is either running or reported as waiting.
  claim (@mode is :idle) == (@journal.state.next_index() is none)

  // **No restarts by itself.** Nothing else sets a recipe running.
  claim every method except [start, resume] {
    if not (old self).is_running() { not @is_running() }
  }

// True if a call journaled `entry` and nothing else, and that's what took the state from `before`
// to `after`.
spec fn was_journaled(entry: Entry, before: State, after: State) -> Bool {
  after.entries == before.entries + [entry]
    and wal.BlockingLog.append.calls.size == 1
    and any wal.BlockingLog.append(_, record) returned _ { bytes.spells(record, entry) }
}

spec fn was_left_alone(before: State, after: State) -> Bool {
  identical(after, before) and wal.BlockingLog.append never returned _
}

// True if a run has ended just as `ending` says, or isn't over and still has that preview.
spec fn keeps_to(ending: Ending?, controller: Controller) -> Bool {
  current = controller.journal.state
  match controller.mode {
    :idle => current.job?.stage == :finished
      and ending is some(:finishes(panel))
      and identical(panel, current.panel)
    :held => ending is some(:holds(index, obstacle, panel))
      and current.next_step_refusal() == :blocked(index, obstacle)
      and identical(panel, current.panel)
    :running(_) | :paused | :stalled | :interrupted => identical(preview_of(current), ending)
  }
}

pub fn Controller.new(take journal: Journal) -> Controller {
  claim not result.is_running()
  claim (result.mode is :interrupted) == (journal.state.next_index() is not none)
  claim identical(result.journal.state, journal.state)

  mode: Mode = if journal.state.next_index() is none { :idle } else { :interrupted }
  Controller { journal, mode }
}

pub fn Controller.state(self) -> read State { @journal.state }

pub fn Controller.is_running(self) -> Bool { @mode is :running(_) }

// True while a recipe is stopped partway, until it's resumed or aborted.
pub fn Controller.is_waiting_for_technician(self) -> Bool { @mode is not :idle | :running(_) }

// A hand move pauses a running recipe, which could otherwise undo it a moment later.
pub fn Controller.move_by_hand(edit self, move: Move) {
  claim if succeeds { not @is_running() } else { @mode == old @mode }
  claim wal.BlockingLog.append called == is_approved(old @journal.state.panel, move)
  claim succeeds == was_journaled(:by_hand(move), old @journal.state, @journal.state)
  claim fails == was_left_alone(old @journal.state, @journal.state)

  @journal.commit(:by_hand(move))
  if @mode is :running(_) { @mode = :paused }
}

pub fn Controller.load(edit self, recipe: Recipe) {
  claim @mode == old @mode
  claim wal.BlockingLog.append called == (old @mode is :idle)
  claim succeeds == was_journaled(:load(recipe), old @journal.state, @journal.state)
  claim fails == was_left_alone(old @journal.state, @journal.state)

  @journal.commit(:load(recipe))
}

pub fn Controller.start(edit self) {
  claim if succeeds { @is_running() } else { @mode == old @mode }
  claim if succeeds { keeps_to(preview_of(old @journal.state), self) }
  claim wal.BlockingLog.append called == can_start(old @journal.state)
  claim succeeds == was_journaled(:start, old @journal.state, @journal.state)
  claim fails == was_left_alone(old @journal.state, @journal.state)

  @journal.commit(:start)
  @mode = mode_for_next_step(@journal.state, Clock.monotonic())
}

// A pause isn't journaled, so it works even when the disk doesn't.
pub fn Controller.pause(edit self) {
  claim not @is_running()
  claim succeeds == (old @mode is not :idle)
  claim @mode == if old @mode is :running(_) { :paused } else { old @mode }
  claim was_left_alone(old @journal.state, @journal.state)

  if @journal.state.next_index() is none { fail Refusal.not_underway }
  if @mode is :running(_) { @mode = :paused }
}

// Picks up at the first unfinished step. A wait that was cut short starts over.
pub fn Controller.resume(edit self) {
  // **Resuming.** A recipe resumes exactly when its first unfinished step's interlock holds.
  claim succeeds == can_take_next_step(old @journal.state)
  claim @is_running() == succeeds
  claim was_left_alone(old @journal.state, @journal.state)

  if @journal.state.next_step_refusal() is some(refusal) { fail refusal }
  if @mode is not :running(_) {
    @mode = mode_for_next_step(@journal.state, Clock.monotonic())
  }
}

// Gives up the recipe, and closes every supply line. If that can't be journaled, nothing moves, but
// the recipe still stops.
pub fn Controller.abort(edit self) {
  claim not @is_running()
  claim wal.BlockingLog.append called == (old @mode is not :idle)
  claim succeeds == was_journaled(:abort_and_shut_off, old @journal.state, @journal.state)
  claim fails == was_left_alone(old @journal.state, @journal.state)

  // **Gas off.** No supply line is left open.
  spec earlier = old @journal.state.panel
  claim if succeeds {
    every line: Line { not @journal.state.panel.is_open(line) }
  }

  // Nothing is opened, and the outlets and the regulators are left alone.
  claim before Hardware.carry_out(move) { move is :close(valve) and valve is not :vent | :vacuum }
  claim @journal.state.panel.is_open(:vent) == earlier.is_open(:vent)
  claim @journal.state.panel.is_open(:vacuum) == earlier.is_open(:vacuum)
  claim every line: Line {
    @journal.state.panel.setpoint(line) == earlier.setpoint(line)
  }

  @pause()
  @journal.commit(:abort_and_shut_off)
  @mode = :idle
}

// Does whatever is due. The event loop calls this in every round.
pub fn Controller.tick(edit self) {
  // A recipe that has stopped stays stopped, and moves nothing.
  claim if not (old self).is_running() { @mode == old @mode and Journal.commit never called }

  // A running one takes its next step once that's due, and no sooner. It stalls if the write fails.
  claim if old @mode is :running(_) { Clock.monotonic returned _ }
  claim wal.BlockingLog.append called
    == (old @mode is :running(due) and any Clock.monotonic() returned now { now >= due })

  claim if wal.BlockingLog.append returned _ {
    (old @journal.state).next_index() is some(index)
      and (old @journal.state).next_step() is some(step)
      and was_journaled(:step(index, step.action), old @journal.state, @journal.state)
      and @is_running() == can_take_next_step(@journal.state)
  } else {
    identical(@journal.state, old @journal.state)
      and @mode == if wal.BlockingLog.append called { :stalled } else { old @mode }
  }

  // **As previewed.** No step changes the preview, until the run ends just as that said.
  claim if (old self).is_running() { keeps_to(preview_of(old @journal.state), self) }

  // **Repair.** Whatever the recipe is doing, the log is asked to remove any failed write's record,
  // which a restart would otherwise carry out.
  claim wal.BlockingLog.repair called

  @journal.repair()
  :running(due) = @mode else return
  if Clock.monotonic() < due { return }

  index = @journal.state.next_index() else panic("a running recipe is underway")
  action = @journal.state.next_step()?.action else panic("a running recipe has a next step")
  @journal.commit(:step(index, action)) catch e {
    match e {
      journal.WriteFailed(_) => @mode = :stalled
      state.Refusal(_) => panic("a running step's interlock holds")
    }

    return
  }

  @mode = mode_for_next_step(@journal.state, Clock.monotonic())
}

pub fn Controller.time_until_tick(self) -> Duration {
  // The repair doesn't wait for a technician's next command.
  claim if @journal.is_unsure() { result <= 1s }

  until_step = if @mode is :running(due) { max(due - Clock.monotonic(), 0s) } else { forever }
  if @journal.is_unsure() { min(until_step, repair_interval) } else { until_step }
}

fn mode_for_next_step(current: State, now: MonotonicTime) -> Mode {
  claim (result is :running(_)) == can_take_next_step(current)

  step = current.next_step() else return :idle
  if current.next_step_refusal() is none { :running(now + duration_of(step.action)) } else { :held }
}

fn duration_of(action: Action) -> Duration {
  match action {
    :move(_) => settling_time
    :wait(seconds) => Duration.from_seconds(seconds)
  }
}
