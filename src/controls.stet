// How each valve and regulator is set, apart from what that does to the manifold.
must not panic

import ./valve { Kpa, Line, Move, Valve, supply_lines }

const valve_count = Valve.all.size

pub type Controls {
  open: [Bool; valve_count] = [false; valve_count],
  setpoints: [Kpa; valve_count] = [0; valve_count],
}
  // An outlet has no regulator.
  claim @setpoints[Int(Valve.vent)] == 0 and @setpoints[Int(Valve.vacuum)] == 0

pub fn Controls.new() -> Controls { Controls {} }

pub fn Controls.is_open(self, valve: Valve) -> Bool { @open[Int(valve)] }

pub fn Controls.setpoint(self, valve: Valve) -> Kpa { @setpoints[Int(valve)] }

pub fn Controls.after(self, move: Move) -> Controls {
  var open = @open, setpoints = @setpoints
  match move {
    :open(valve) => open[Int(valve)] = true
    :close(valve) => open[Int(valve)] = false
    :set(line, kpa) => setpoints[Int(line)] = kpa
  }

  Controls { open, setpoints }
}

// The line that delivers gas, and at what pressure. That's 0 if no line does.
pub data Inflow { line: Line, kpa: Kpa }

// Of the open lines, only the one that's set highest delivers any gas.
pub fn Controls.inflow(self) -> Inflow {
  var highest = Inflow { line: supply_lines[0], kpa: 0 }
  for line in supply_lines {
    if @is_open(line) and @setpoint(line) > highest.kpa {
      highest = Inflow { line, kpa: @setpoint(line) }
    }
  }

  highest
}
