import ./syntax
import ./wording

// Words what stops a step while oxygen is open at 200 kPa.
fn obstacle_to(step_text: Str) -> Text {
  panel = Panel().after(:set(:oxygen, 200)).after(:open(:oxygen))
  step = syntax.parse_recipe("test", step_text).steps[0]
  wording.obstacle(step.obstacle(panel) else return "none", panel)
}

test obstacle_to {
  "wait 1 when oxygen open and vent closed"         => "none"
  "wait 1 when manifold <= 200 and manifold >= 200" => "none"
  "wait 1 when manifold <= 199"                     => "needs manifold <= 199, but it is 200"
  "wait 1 when argon >= 1"                          => "needs argon >= 1, but it is 0"
  "wait 1 when vent open and oxygen closed"         => "needs vent open, but it is closed"
  "open argon when oxygen closed"                   => "needs oxygen closed, but it is open"
  "open methane"                                    => "oxidizer oxygen and fuel methane would be open together"
}

test "a condition on the blend is about one gas's share, and allows equality" {
  expect obstacle_to("wait 1 when blend oxygen <= 495000 and blend oxygen >= 495000") == "none"
  expect obstacle_to("wait 1 when blend oxygen >= 495001")
    == "needs blend oxygen >= 495001, but it is 495000"
  expect obstacle_to("open methane when blend nitrogen <= 504999")
    == "needs blend nitrogen <= 504999, but it is 505000"
}

const purge: [u8] = embed "../recipes/purge.recipe"
const methane_in_air: [u8] = embed "../recipes/methane-in-air.recipe"

// Returns the panel as a recipe leaves it, or none if an interlock holds the recipe.
fn finish(text: [u8], start: Panel) -> Panel? {
  var panel = start
  for step in syntax.parse_recipe("sample", text.utf8_lossy()).steps {
    if step.obstacle(panel) is not none { return none }
    if step.move() is some(move) { panel = panel.after(move) }
  }

  panel
}

test "whichever valves are open at its start, a sample is held or ends sealed at its pressure" {
  for (text, pressure) in [(purge, 101), (methane_in_air, 1000)] {
    for open_bits in 0..1 << Valve.all.size {
      var start = Panel()
      for i, valve in Valve.all {
        if (open_bits >> i) & 1 == 1 { start = start.after(:open(valve)) }
      }

      if finish(text, start) is some(panel) {
        expect Valve.all.filter(valve => panel.is_open(valve)) == []
        expect panel.manifold == pressure
      } else {
        expect open_bits != 0
      }
    }
  }
}

const promised_blend =
  "manifold=1000 oxygen=210000 nitrous=0 methane=20000 hydrogen=0 nitrogen=770000 argon=0"

// Runs methane-in-air, making those of the hand moves that are approved before the step at `index`.
// Returns the blend, or none if the recipe is held.
fn blend_with_meddling(index: Int, meddling: [Move]) -> Text? {
  var panel = Panel()
  for i, step in syntax.parse_recipe("sample", methane_in_air.utf8_lossy()).steps {
    for move in meddling {
      if i == index and interlock.hazard_of(panel, move) is none { panel = panel.after(move) }
    }

    if step.obstacle(panel) is not none { return none }
    if step.move() is some(move) { panel = panel.after(move) }
  }

  wording.shares(panel)
}

// A technician lets the manifold out or not, lets one gas in, and puts its regulator back.
test "whichever gas is let in by hand partway, methane-in-air is held or makes its blend" {
  expect blend_with_meddling(0, []) == promised_blend
  settings = Map.of_pairs([(Valve.methane, 20), (Valve.nitrogen, 790), (Valve.oxygen, 1000)])
  releases: [List<Move>] = [[], [:open(:vent), :close(:vent)], [:open(:vacuum), :close(:vacuum)]]
  for index in 0..13 {
    for release in releases {
      for gas in blend.gases {
        setting = Kpa(settings.get(gas) else 0)
        for kpa in [Kpa(20), 790, 1000] {
          fill: List<Move> = [:set(gas, kpa), :open(gas), :close(gas), :set(gas, setting)]
          if blend_with_meddling(index, release + fill) is some(made) {
            expect made == promised_blend
          }
        }
      }
    }
  }
}

// Nothing can come between the last step and the finish, so this covers any hand moves at all.
test "methane-in-air's last step moves nothing, and allows just the blend that it promises" {
  last =
    syntax.parse_recipe("sample", methane_in_air.utf8_lossy()).steps.last() else panic("no steps")
  expect last.move() is none and last.conditions.has(:at_least(:manifold, interlock.rated_limit))
  shares: [Ppm] = [210_000, 0, 20_000, 0, 770_000, 0]
  for i, gas in blend.gases {
    expect last.conditions.has(:share_at_most(gas, shares[i]))
    expect shares[i] == 0 or last.conditions.has(:share_at_least(gas, shares[i]))
  }
}
