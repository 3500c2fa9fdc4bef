// The step check, which every move has to pass, whether it's made by hand or by a recipe.
must not panic

import ./panel { Kpa, Move, Panel, Role, Valve }

pub const rated_limit: Kpa = 1000

pub type Hazard = mixing(oxidizer: Valve, fuel: Valve) | overpressure(predicted: Kpa)

// This is written apart from the check below, and from the table of roles, so that one slip can't
// change both.
pub spec fn is_safe(panel: Panel) -> Bool {
  has_oxidizer = panel.is_open(:oxygen) or panel.is_open(:nitrous)
  has_fuel = panel.is_open(:methane) or panel.is_open(:hydrogen)
  not (has_oxidizer and has_fuel) and panel.manifold <= 1000
}

// Returns why a move mustn't be made, or none if it's approved.
pub fn hazard_of(panel: Panel, move: Move) -> Hazard? {
  // **The step check.** A move is approved exactly when it leaves the panel safe.
  claim (result is none) == is_safe(panel.after(move))

  // A technician can always shut off a gas, or let the pressure out.
  claim if is_safe(panel) and move is :close(_) | :open(:vent) | :open(:vacuum) { result is none }

  // A refusal is never a false alarm: the gases that it names would be open, or a line that would
  // be open is set to the pressure that it names, which is over the limit.
  spec moved = panel.after(move)
  claim if result is some(:mixing(oxidizer, fuel)) {
    oxidizer is :oxygen | :nitrous
      and fuel is :methane | :hydrogen
      and moved.is_open(oxidizer)
      and moved.is_open(fuel)
  }

  claim if is_safe(panel) and result is some(:overpressure(kpa)) {
    kpa > 1000 and Valve.all.any(line => moved.is_open(line) and moved.setpoint(line) == kpa)
  }

  next = panel.after(move)
  if first_open(next, :oxidizer) is some(oxidizer) and first_open(next, :fuel) is some(fuel) {
    return :mixing(oxidizer, fuel)
  }

  if next.manifold > rated_limit { :overpressure(next.manifold) } else { none }
}

fn first_open(panel: Panel, role: Role) -> Valve? {
  Valve.all.first_where(valve => valve.role == role and panel.is_open(valve))
}
