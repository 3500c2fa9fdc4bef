// The step check, which every move has to pass, whether it's made by hand or by a recipe.
must not panic

import ./blend { Blend, Ppm, is_scarce }
import ./panel { Panel }
import ./valve { Kpa, Move, Role, Valve, supply_lines }

pub const rated_limit: Kpa = 1000

// The most fuel that an oxidizer may be let into, and the most oxidizer that a fuel may.
pub const fuel_limit: Ppm = 40_000
pub const oxidizer_limit: Ppm = 10_000

pub type Hazard =
  | mixing(oxidizer: Valve, fuel: Valve)
  | overpressure(predicted: Kpa)
  | meets_fuel(oxidizer: Valve, ppm: Int)
  | meets_oxidizer(fuel: Valve, ppm: Int)

// This is written apart from the check below, and from the table of roles, so that one slip can't
// change both.
pub spec fn is_safe(panel: Panel) -> Bool {
  has_oxidizer = panel.is_open(:oxygen) or panel.is_open(:nitrous)
  has_fuel = panel.is_open(:methane) or panel.is_open(:hydrogen)
  not (has_oxidizer and has_fuel) and panel.manifold() <= 1000
}

spec fn opens_or_turns_up(panel: Panel, move: Move, line: Valve) -> Bool {
  match move {
    :open(valve) => valve == line
    :close(_) => false
    :set(valve, kpa) => valve == line and panel.is_open(line) and kpa > panel.setpoint(line)
  }
}

spec fn fuel_ppm(panel: Panel) -> Int { panel.blend.share(:methane) + panel.blend.share(:hydrogen) }

spec fn oxidizer_ppm(panel: Panel) -> Int {
  panel.blend.share(:oxygen) + panel.blend.share(:nitrous)
}

// The blend interlock, which like `is_safe` is written apart from the check.
spec fn suits_blend(panel: Panel, move: Move) -> Bool {
  adds_oxidizer =
    opens_or_turns_up(panel, move, :oxygen) or opens_or_turns_up(panel, move, :nitrous)
  adds_fuel = opens_or_turns_up(panel, move, :methane) or opens_or_turns_up(panel, move, :hydrogen)
  not (adds_oxidizer and fuel_ppm(panel) > 40_000)
    and not (adds_fuel and oxidizer_ppm(panel) > 10_000)
}

pub spec fn is_approved(panel: Panel, move: Move) -> Bool {
  is_safe(panel.after(move)) and suits_blend(panel, move)
}

// Returns why a move mustn't be made, or none if it's approved.
pub fn hazard_of(panel: Panel, move: Move) -> Hazard? {
  // **The step check.** A move is approved exactly when it leaves the panel safe, and suits the
  // blend.
  claim (result is none) == is_approved(panel, move)

  // The blend is named only if nothing else is wrong.
  claim if result is some(hazard) {
    (hazard is :meets_fuel(_, _) | :meets_oxidizer(_, _)) == is_safe(panel.after(move))
  }

  // A technician can always shut off a gas, or let the pressure out.
  claim if is_safe(panel) and move is :close(_) | :open(:vent) | :open(:vacuum) { result is none }

  // A refusal is never a false alarm: the gases that it names would be open, or a line that would
  // be open is set to the pressure that it names, which is over the limit.
  spec moved = panel.after(move)
  claim if result is some(:mixing(oxidizer, fuel)) {
    oxidizer is :oxygen | :nitrous
      and fuel is :methane | :hydrogen
      and moved.is_open(oxidizer)
      and moved.is_open(fuel)
  }

  claim if is_safe(panel) and result is some(:overpressure(kpa)) {
    kpa > 1000 and Valve.all.any(line => moved.is_open(line) and moved.setpoint(line) == kpa)
  }

  // Or else it names the line that was to be let in, and the share that's over the limit.
  claim if result is some(:meets_fuel(line, ppm)) {
    line is :oxygen | :nitrous
      and opens_or_turns_up(panel, move, line)
      and ppm == fuel_ppm(panel)
      and ppm > 40_000
  }

  claim if result is some(:meets_oxidizer(line, ppm)) {
    line is :methane | :hydrogen
      and opens_or_turns_up(panel, move, line)
      and ppm == oxidizer_ppm(panel)
      and ppm > 10_000
  }

  next = panel.after(move)
  if first_open(next, :oxidizer) is some(oxidizer) and first_open(next, :fuel) is some(fuel) {
    return :mixing(oxidizer, fuel)
  }

  if next.manifold() > rated_limit { return :overpressure(next.manifold()) }
  blend_hazard(panel.blend, try valve_let_in(panel, move))
}

// Returns the valve that a move opens, or the open line that it turns up, even if no gas would
// flow.
fn valve_let_in(panel: Panel, move: Move) -> Valve? {
  match move {
    :open(valve) => valve
    :set(line, kpa) if panel.is_open(line) and kpa > panel.setpoint(line) => line
    :set(_, _) | :close(_) => none
  }
}

fn blend_hazard(contents: Blend, valve: Valve) -> Hazard? {
  match valve.role {
    :oxidizer => {
      ppm = share_of(contents, :fuel)
      if ppm > fuel_limit { :meets_fuel(valve, ppm) } else { none }
    }
    :fuel => {
      ppm = share_of(contents, :oxidizer)
      if ppm > oxidizer_limit { :meets_oxidizer(valve, ppm) } else { none }
    }
    :inert | :outlet => none
  }
}

fn share_of(contents: Blend, role: Role) -> Int {
  supply_lines.sum(gas => if gas.role == role { Int(contents.share(gas)) } else { 0 })
}

fn first_open(panel: Panel, role: Role) -> Valve? {
  Valve.all.first_where(valve => valve.role == role and panel.is_open(valve))
}

// These go by the partial pressures, so they allow for the 1 ppm that rounding two shares can hide.
spec fn has_little_fuel(panel: Panel) -> Bool {
  is_scarce(panel.blend, :methane, :hydrogen, 40_001)
}

spec fn has_little_oxidizer(panel: Panel) -> Bool {
  is_scarce(panel.blend, :oxygen, :nitrous, 10_001)
}

// The manifold is short of fuel or of oxidizer, and no open line could make up for that.
spec fn is_starved(panel: Panel) -> Bool {
  has_oxidizer = panel.is_open(:oxygen) or panel.is_open(:nitrous)
  has_fuel = panel.is_open(:methane) or panel.is_open(:hydrogen)
  (has_little_fuel(panel) or has_little_oxidizer(panel))
    and (has_little_fuel(panel) or not has_oxidizer)
    and (has_little_oxidizer(panel) or not has_fuel)
}

// **No rich blends.** The interlock only looks at the blend before a move. This shows that that's
// enough: from a new panel, no approved moves lead to over 4% fuel together with over 1% oxidizer.
pub proof fn approved_moves_keep_it_starved(before: Panel, move: Move) {
  claim is_starved(Panel())
  claim if is_starved(before) and is_approved(before, move) { is_starved(before.after(move)) }

  // A line opens only while the other kind of gas is scarce. That kind's lines are then kept
  // closed, so it stays scarce.
  next = before.after(move)

  // The shares that the interlock reads are within rounding of the partial pressures.
  prove if fuel_ppm(before) <= 40_000 { has_little_fuel(before) }
  prove if oxidizer_ppm(before) <= 10_000 { has_little_oxidizer(before) }
  if has_little_fuel(before) and not next.is_open(:methane) and not next.is_open(:hydrogen) {
    panel.closed_lines_keep_scarce(before, move, :methane, :hydrogen, 40_001)
  }

  if has_little_oxidizer(before) and not next.is_open(:oxygen) and not next.is_open(:nitrous) {
    // The same goes for the oxidizers.
    panel.closed_lines_keep_scarce(before, move, :oxygen, :nitrous, 10_001)
  }
}
