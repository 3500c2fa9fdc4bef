// Recipes, and the interlock of each step.
must not panic

import ./blend { Ppm }
import ./interlock { Hazard, is_approved }
import ./panel { Panel }
import ./valve { Kpa, Line, Move, Valve }

pub const max_steps = 1000

// A name is also part of a file's name, and one word of a reply.
pub type RecipeName = Text
  where 1 <= it.size <= 64 and it.bytes.all(byte => byte is 'a'..='z' | '0'..='9' | '-' | '_')

pub type Steps = List<Step> where 1 <= it.size <= max_steps

pub data Recipe { name: RecipeName, steps: Steps }

// The conditions are about the panel as it is before the action.
pub data Step { action: Action, conditions: List<Condition> = [] }

pub type Action = move(Move) | wait(seconds: u32)

pub type Gauge = manifold | regulator(Line)

pub type Condition =
  | open(Valve)
  | closed(Valve)
  | at_most(Gauge, Kpa)
  | at_least(Gauge, Kpa)
  | share_at_most(Line, Ppm)
  | share_at_least(Line, Ppm)

// Why a step can't be taken.
pub type Obstacle = unmet(Condition) | hazard(Hazard)

pub fn Step.move(self) -> Move? {
  if @action is :move(move) { move } else { none }
}

pub fn Gauge.reading(self, panel: Panel) -> Kpa {
  match self {
    :manifold => panel.manifold()
    :regulator(line) => panel.setpoint(line)
  }
}

fn Condition.is_met(self, panel: Panel) -> Bool {
  match self {
    :open(valve) => panel.is_open(valve)
    :closed(valve) => not panel.is_open(valve)
    :at_most(gauge, kpa) => gauge.reading(panel) <= kpa
    :at_least(gauge, kpa) => gauge.reading(panel) >= kpa
    :share_at_most(gas, ppm) => panel.blend.share(gas) <= ppm
    :share_at_least(gas, ppm) => panel.blend.share(gas) >= ppm
  }
}

// What a condition means. It's kept apart from `is_met`, so that one slip can't change both.
spec fn is_true_of(panel: Panel, condition: Condition) -> Bool {
  match condition {
    :open(valve) => panel.is_open(valve)
    :closed(valve) => not panel.is_open(valve)
    :at_most(:manifold, kpa) => panel.manifold() <= kpa
    :at_least(:manifold, kpa) => panel.manifold() >= kpa
    :at_most(:regulator(line), kpa) => panel.setpoint(line) <= kpa
    :at_least(:regulator(line), kpa) => panel.setpoint(line) >= kpa
    :share_at_most(gas, ppm) => panel.blend.share(gas) <= ppm
    :share_at_least(gas, ppm) => panel.blend.share(gas) >= ppm
  }
}

pub spec fn are_conditions_met(step: Step, panel: Panel) -> Bool {
  every condition in step.conditions { is_true_of(panel, condition) }
}

// A step's interlock is its own conditions, and the step check for its move.
pub spec fn interlock_holds(step: Step, panel: Panel) -> Bool {
  are_conditions_met(step, panel)
    and if step.action is :move(move) { is_approved(panel, move) } else { true }
}

// Returns the first part of the step's interlock that fails, if any does.
pub fn Step.obstacle(self, panel: Panel) -> Obstacle? {
  claim (result is none) == interlock_holds(self, panel)

  // A hazard is named only if every condition is met, and it's the one that the step check gives.
  claim if result is some(:hazard(hazard)) {
    are_conditions_met(self, panel)
      and @action is :move(move)
      and interlock.hazard_of(panel, move) == hazard
  }

  // The condition that's named is one of this step's, and really does fail.
  claim if result is some(:unmet(condition)) {
    @conditions.has(condition) and not is_true_of(panel, condition)
  }

  if @conditions.first_where(condition => not condition.is_met(panel)) is some(condition) {
    return :unmet(condition)
  }

  :hazard(try interlock.hazard_of(panel, try @move()))
}

// How a run ends, and the panel as it is then.
pub type Ending = finishes(Panel) | holds(index: Size, obstacle: Obstacle, panel: Panel)

// How a run from the step at `index` ends, if nothing else moves the panel.
pub spec fn ending_from(steps: [Step], index: Size, panel: Panel) -> Ending {
  if index >= steps.size { return :finishes(panel) }
  if steps[index].obstacle(panel) is some(found) { return :holds(index, found, panel) }
  later = if steps[index].action is :move(move) { panel.after(move) } else { panel }
  ending_from(steps, index + 1, later)
}

pub fn Recipe.preview(self, first: Size, start: Panel) -> Ending {
  proved require first < @steps.size
  claim identical(result, ending_from(@steps, first, start))

  var panel = start
  for index in first..@steps.size {
    invariant identical(ending_from(@steps, index, panel), ending_from(@steps, first, start))

    step = @steps[index]
    if step.obstacle(panel) is some(found) { return :holds(index, found, panel) }
    if step.move() is some(move) { panel = panel.after(move) }
  }

  :finishes(panel)
}
