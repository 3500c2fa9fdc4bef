// How the panel, and the reasons for a refusal, are put to a technician.
import ./interlock { Hazard, rated_limit }
import ./panel { Panel, Valve }
import ./state { Refusal }

pub fn valves(panel: Panel) -> Text {
  Valve.all.map(valve => "{valve.name}={position(panel.is_open(valve))}").join(" ")
}

fn position(is_open: Bool) -> Str {
  if is_open { "open" } else { "closed" }
}

pub fn pressures(panel: Panel) -> Text {
  lines = Valve.all.filter(valve => valve.role is not :outlet)
  setpoints = lines.map(line => "{line.name}={panel.setpoint(line)}").join(" ")
  "manifold={panel.manifold} {setpoints}"
}

// The text begins with a code that a script can match on.
pub fn refusal(reason: Refusal) -> Text {
  match reason {
    :hazard(found) => "interlock: {hazard(found)}"
  }
}

fn hazard(found: Hazard) -> Text {
  match found {
    :mixing(oxidizer, fuel) =>
      "oxidizer {oxidizer.name} and fuel {fuel.name} would be open together"
    :overpressure(predicted) =>
      "the manifold would reach {predicted} kPa, over its limit of {rated_limit}"
  }
}
