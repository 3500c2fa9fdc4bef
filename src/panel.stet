// The gas-handling panel: its valves, its regulators and the manifold that they share.
must not panic

// A supply line feeds the manifold through a regulator, and an outlet empties it.
pub type Role = oxidizer | fuel | inert | outlet

pub table Valve | role: Role {
  oxygen        | :oxidizer
  nitrous       | :oxidizer
  methane       | :fuel
  hydrogen      | :fuel
  nitrogen      | :inert
  argon         | :inert
  vent          | :outlet
  vacuum        | :outlet
}

const valve_count = Valve.all.size

// A new panel has every valve closed.
pub type Panel { open: [Bool; valve_count] = [false; valve_count] }

pub fn Panel.new() -> Panel { Panel {} }

pub fn Panel.is_open(self, valve: Valve) -> Bool { @open[Int(valve)] }
