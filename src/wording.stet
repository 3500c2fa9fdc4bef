// How the panel, a recipe's steps and the reasons for a refusal are put to a technician.
import ./controller { Controller, Mode }
import ./interlock { Hazard, fuel_limit, oxidizer_limit, rated_limit }
import ./panel { Panel }
import ./recipe { Action, Condition, Ending, Gauge, Obstacle, Recipe }
import ./state { Refusal }
import ./valve { Valve, supply_lines }

pub fn valves(panel: Panel) -> Text {
  Valve.all.map(valve => "{valve.name}={position(panel.is_open(valve))}").join(" ")
}

fn position(is_open: Bool) -> Str {
  if is_open { "open" } else { "closed" }
}

pub fn pressures(panel: Panel) -> Text {
  setpoints = supply_lines.map(line => "{line.name}={panel.setpoint(line)}").join(" ")
  "manifold={panel.manifold()} {setpoints}"
}

pub fn shares(panel: Panel) -> Text {
  each_share = supply_lines.map(gas => "{gas.name}={panel.blend.share(gas)}").join(" ")
  "manifold={panel.manifold()} {each_share}"
}

// A failed step has no reply, and a failed command's reaches only its sender, so the status is what
// warns everyone else.
pub fn status(controller: Controller) -> Text {
  if not controller.journal.is_unsure() { return progress(controller) }
  "{progress(controller)}; a restart before the disk recovers may carry out what failed"
}

// For a recipe that has stopped, this names the condition that fails now, so that a technician can
// see when a correction has worked.
fn progress(controller: Controller) -> Text {
  current = controller.state()
  job = current.job else return "empty"
  name = job.recipe.name
  match job.stage {
    :ready => "ready {name}"
    :finished => "finished {name}"
    :underway(index) => {
      summary = "{mode_name(controller.mode)} {place(job.recipe, index)}"
      found = job.recipe.steps[index].obstacle(current.panel) else return summary
      "{summary}: {obstacle(found, current.panel)}"
    }
  }
}

pub fn preview(loaded: Recipe, ending: Ending) -> Text {
  match ending {
    :finishes(panel) => "finishes {loaded.name} {shares(panel)}"
    :holds(index, found, panel) => "holds {place(loaded, index)}: {obstacle(found, panel)}"
  }
}

fn place(loaded: Recipe, index: Size) -> Text {
  step = loaded.steps.get(index) else panic("a recipe stops at one of its steps")
  "{loaded.name} step {index + 1}/{loaded.steps.size} ({action(step.action)})"
}

table mode_name(mode: Mode) -> Str {
  :idle        => "idle"
  :running(_)  => "running"
  :paused      => "paused"
  :held        => "held"
  :stalled     => "stalled"
  :interrupted => "interrupted"
}

// An action or a condition is worded as it's written in a recipe.
pub fn action(step_action: Action) -> Text {
  match step_action {
    :move(:open(valve)) => "open {valve.name}"
    :move(:close(valve)) => "close {valve.name}"
    :move(:set(line, kpa)) => "set {line.name} {kpa}"
    :wait(seconds) => "wait {seconds}"
  }
}

pub fn condition(wanted: Condition) -> Text {
  match wanted {
    :open(valve) => "{valve.name} open"
    :closed(valve) => "{valve.name} closed"
    :at_most(gauge, kpa) => "{gauge_name(gauge)} <= {kpa}"
    :at_least(gauge, kpa) => "{gauge_name(gauge)} >= {kpa}"
    :share_at_most(gas, ppm) => "blend {gas.name} <= {ppm}"
    :share_at_least(gas, ppm) => "blend {gas.name} >= {ppm}"
  }
}

fn gauge_name(gauge: Gauge) -> Text {
  match gauge {
    :manifold => "manifold"
    :regulator(line) => line.name
  }
}

pub fn obstacle(found: Obstacle, panel: Panel) -> Text {
  match found {
    :hazard(danger) => hazard(danger)
    :unmet(wanted) => {
      actual: Text = match wanted {
        :open(valve) | :closed(valve) => position(panel.is_open(valve))
        :at_most(gauge, _) | :at_least(gauge, _) => "{gauge.reading(panel)}"
        :share_at_most(gas, _) | :share_at_least(gas, _) => "{panel.blend.share(gas)}"
      }

      "needs {condition(wanted)}, but it is {actual}"
    }
  }
}

// The text begins with a code that a script can match on.
pub fn refusal(reason: Refusal, panel: Panel) -> Text {
  match reason {
    :hazard(found) => "interlock: {hazard(found)}"
    :blocked(index, found) => "interlock: step {index + 1}: {obstacle(found, panel)}"
    :no_recipe => "no-recipe: load one first"
    :underway => "underway: finish or abort the recipe first"
    :not_underway => "not-underway: no recipe is underway"
    :out_of_turn => "out-of-turn: that isn't the recipe's next step"
  }
}

fn hazard(found: Hazard) -> Text {
  match found {
    :mixing(oxidizer, fuel) =>
      "oxidizer {oxidizer.name} and fuel {fuel.name} would be open together"
    :overpressure(predicted) =>
      "the manifold would reach {predicted} kPa, over its limit of {rated_limit}"
    :meets_fuel(oxidizer, ppm) =>
      "{oxidizer.name} would meet {ppm} ppm of fuel, over its limit of {fuel_limit}"
    :meets_oxidizer(fuel, ppm) =>
      "{fuel.name} would meet {ppm} ppm of oxidizer, over its limit of {oxidizer_limit}"
  }
}
