// The panel's valves and regulators, and the moves that can be made on them.
must not panic

// A supply line feeds the manifold through a regulator, and an outlet empties it.
pub type Role = oxidizer | fuel | inert | outlet

pub table Valve | role: Role {
  oxygen        | :oxidizer
  nitrous       | :oxidizer
  methane       | :fuel
  hydrogen      | :fuel
  nitrogen      | :inert
  argon         | :inert
  vent          | :outlet
  vacuum        | :outlet
}

pub type Line = Valve where it.role is not :outlet

// This is what README.md calls "in order", which settles any tie. A gas is known by its line.
pub const supply_lines: [Line; 6] = [:oxygen, :nitrous, :methane, :hydrogen, :nitrogen, :argon]

// An absolute pressure, up to the most that a regulator can deliver.
pub type Kpa = Int where 0 <= it <= max_setpoint

pub const max_setpoint = 20_000

pub type Move = open(Valve) | close(Valve) | set(Line, Kpa)
