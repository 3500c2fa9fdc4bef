// The gas-handling panel: its valves, its regulators and the manifold that they share.
must not panic

import ./blend { Blend, differs_only_in, is_in_proportion, is_pure, is_scarce }
import ./controls { Controls, Inflow }
import ./valve { Kpa, Line, Move, Valve, supply_lines }

const atmosphere: Kpa = 101

// A new panel has every valve closed, every regulator at zero and its manifold vented.
pub type Panel {
  controls: Controls = Controls(),
  pub readonly blend: Blend = Blend.pure(:nitrogen, atmosphere),
}
  // The manifold's pressure is never taken to be below what an open line delivers.
  claim every valve: Valve {
    if @is_open(valve) { @manifold() >= @setpoint(valve) }
  }

  // The pressure and the blend have settled.
  claim @manifold() == settled_pressure(self, @manifold())
  claim every line: Line {
    if is_sweeping(self, line) { is_pure(@blend, line) }
  }

pub fn Panel.new() -> Panel {
  claim result.manifold() == 101 and is_pure(result.blend, :nitrogen)
  claim every valve: Valve { not result.is_open(valve) and result.setpoint(valve) == 0 }

  Panel {}
}

pub fn Panel.is_open(self, valve: Valve) -> Bool { @controls.is_open(valve) }

pub fn Panel.setpoint(self, valve: Valve) -> Kpa { @controls.setpoint(valve) }

// The manifold's pressure, which is what its gases add up to.
pub fn Panel.manifold(self) -> Kpa { @blend.kpa }

// What an open valve raises the manifold to.
spec fn supply(panel: Panel, valve: Valve) -> Int {
  if panel.is_open(valve) { panel.setpoint(valve) } else { 0 }
}

// The manifold's pressure by README.md's rules, once the valves and regulators are as in `panel`.
// It's kept apart from `Panel.after`, so that one slip can't change both.
spec fn settled_pressure(panel: Panel, earlier: Int) -> Int {
  oxidizer = max(supply(panel, :oxygen), supply(panel, :nitrous))
  fuel = max(supply(panel, :methane), supply(panel, :hydrogen))
  inert = max(supply(panel, :nitrogen), supply(panel, :argon))
  highest_supply = max(oxidizer, max(fuel, inert))
  if panel.is_open(:vacuum) { return highest_supply }
  max(highest_supply, if panel.is_open(:vent) { min(earlier, 101) } else { earlier })
}

// True if a line is the one that sweeps the manifold, by README.md's first rule for the blend.
spec fn is_sweeping(panel: Panel, line: Line) -> Bool {
  kpa = supply(panel, line)
  is_flowing = (panel.is_open(:vacuum) and kpa > 0) or (panel.is_open(:vent) and kpa > 101)
  is_flowing and every other: Line {
    supply(panel, other) < kpa or (supply(panel, other) == kpa and Int(line) <= Int(other))
  }
}

// True if `move` took the blend from `earlier` to the one in `panel` by README.md's rules.
spec fn is_blend_after(panel: Panel, earlier: Blend, move: Move) -> Bool {
  if supply_lines.any(line => is_sweeping(panel, line)) {
    every line: Line {
      if is_sweeping(panel, line) { is_pure(panel.blend, line) }
    }
  } else if panel.manifold() > earlier.kpa {
    supply_lines.any(line => {
      (move == :open(line) or move == :set(line, panel.manifold()))
        and differs_only_in(panel.blend, earlier, line)
    })
  } else if panel.manifold() < earlier.kpa {
    is_in_proportion(panel.blend, earlier)
  } else {
    identical(panel.blend, earlier)
  }
}

// Predicts the panel once a move has been made and the pressure has settled. It doesn't ask whether
// the move is safe.
pub fn Panel.after(self, move: Move) -> Panel {
  // A move changes just the valve or the regulator that it names.
  claim every valve: Valve {
    result.is_open(valve) == match move {
      :open(moved) => moved == valve or @is_open(valve)
      :close(moved) => moved != valve and @is_open(valve)
      :set(_, _) => @is_open(valve)
    }
  }

  claim every valve: Valve {
    result.setpoint(valve)
      == if move is :set(line, kpa) and line == valve { kpa } else { @setpoint(valve) }
  }

  // **Exact pressure.** Too high a prediction would meet `manifold >= KPA`, or refuse a good move.
  claim result.manifold() == settled_pressure(result, @manifold())

  // **Exact blend.**
  claim is_blend_after(result, @blend, move)

  controls = @controls.after(move)
  inflow = controls.inflow()
  kpa = next_pressure(@manifold(), controls, inflow)
  Panel { controls, blend: next_blend(@blend, kpa, controls, inflow) }
}

fn next_pressure(earlier: Kpa, controls: Controls, inflow: Inflow) -> Kpa {
  var kpa = earlier

  // The vent has a check valve, so it lets no air into an evacuated manifold.
  if controls.is_open(:vent) { kpa = min(kpa, atmosphere) }
  if controls.is_open(:vacuum) { kpa = 0 }

  // An outlet isn't trusted to keep up with an open line, which errs toward a higher pressure.
  max(kpa, inflow.kpa)
}

fn next_blend(earlier: Blend, kpa: Kpa, controls: Controls, inflow: Inflow) -> Blend {
  is_swept = (controls.is_open(:vacuum) and inflow.kpa > 0)
    or (controls.is_open(:vent) and inflow.kpa > atmosphere)
  if is_swept {
    Blend.pure(inflow.line, kpa)
  } else if kpa < earlier.kpa {
    earlier.lowered_to(kpa)
  } else {
    earlier.raised_to(kpa, inflow.line)
  }
}

// An abort closes every line. This shows that that's the same as closing just the open ones.
pub proof fn closing_again_changes_nothing(panel: Panel, valve: Valve) {
  require not panel.is_open(valve)
  claim identical(panel.after(:close(valve)), panel)
}

// Two gases that are scarce stay so while their lines are closed.
pub proof fn closed_lines_keep_scarce(
  panel: Panel,
  move: Move,
  first: Line,
  second: Line,
  ppm: Int,
) {
  require 0 <= ppm <= 100_000, is_scarce(panel.blend, first, second, ppm)
  require not panel.after(move).is_open(first), not panel.after(move).is_open(second)
  claim is_scarce(panel.after(move).blend, first, second, ppm)

  next = panel.after(move)
  if next.manifold() < panel.manifold() and not supply_lines.any(line => is_sweeping(next, line)) {
    blend.a_fall_keeps_scarce(next.blend, panel.blend, first, second, ppm)
  }
}
