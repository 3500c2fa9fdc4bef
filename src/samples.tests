// The sample recipes and what they promise, tried on a panel alone, with no controller.
import ./blend { Ppm }
import ./interlock
import ./panel { Panel }
import ./recipe { Condition, Step, Steps }
import ./syntax
import ./valve { Kpa, Move, Valve, supply_lines }
import ./wording

pub const purge: [u8] = embed "../recipes/purge.recipe"
pub const methane_in_air: [u8] = embed "../recipes/methane-in-air.recipe"

// What each sample leaves, as `blend` words it. A new panel holds the same as a purged one.
pub const pure_nitrogen =
  "manifold=101 oxygen=0 nitrous=0 methane=0 hydrogen=0 nitrogen=1000000 argon=0"

pub const methane_in_air_blend =
  "manifold=1000 oxygen=210000 nitrous=0 methane=20000 hydrogen=0 nitrogen=770000 argon=0"

fn steps_of(text: [u8]) -> Steps { syntax.parse_recipe("sample", text.utf8_lossy()).steps }

// Makes those of the hand moves that are approved.
fn meddled(start: Panel, meddling: [Move]) -> Panel {
  var panel = start
  for move in meddling {
    if interlock.hazard_of(panel, move) is none { panel = panel.after(move) }
  }

  panel
}

// Runs a recipe on a new panel, with hand moves before the step at `index`. Returns the panel as
// the recipe leaves it, or none if it's held.
fn finish(steps: [Step], index: Int, meddling: [Move]) -> Panel? {
  var panel = Panel()
  for i, step in steps {
    if i == index { panel = meddled(panel, meddling) }
    if step.obstacle(panel) is not none { return none }
    if step.move() is some(move) { panel = panel.after(move) }
  }

  panel
}

// A technician opens any set of valves. Or else they let the manifold out or not, let one gas in,
// and put its regulator back as methane-in-air has it.
fn meddlings() -> List<List<Move>> {
  var all = List.filled_by(1 << Valve.all.size, open_bits => {
    Valve.all.filter(valve => (open_bits >> Int(valve)) & 1 == 1).map(valve => Move.open(valve))
  })

  settings = Map.of_pairs([(Valve.methane, 20), (Valve.nitrogen, 790), (Valve.oxygen, 1000)])
  releases: [List<Move>] = [[], [:open(:vent), :close(:vent)], [:open(:vacuum), :close(:vacuum)]]
  for release in releases {
    for gas in supply_lines {
      setting = Kpa(settings.get(gas) else 0)
      for kpa in [Kpa(20), 101, 790, 1000] {
        all.push(release + [:set(gas, kpa), :open(gas), :close(gas), :set(gas, setting)])
      }
    }
  }

  all
}

test "whatever is done by hand at any step, a sample is held, or ends sealed on its blend" {
  (text, promised) = each((purge, pure_nitrogen), (methane_in_air, methane_in_air_blend))
  steps = steps_of(text)
  for meddling in meddlings() {
    for index in 0..steps.size {
      if finish(steps, index, meddling) is some(panel) {
        expect Valve.all.filter(valve => panel.is_open(valve)) == []
        expect wording.shares(panel) == promised
      } else {
        expect not meddling.is_empty()
      }
    }
  }
}

test "methane-in-air never turns up an open line, nor starts or opens the vacuum while one is open" {
  steps = steps_of(methane_in_air)
  for index, step in steps {
    undisturbed = finish(steps[..index], 0, []) else panic("an undisturbed sample isn't held")
    for meddling in meddlings() {
      before = meddled(undisturbed, meddling)
      if step.obstacle(before) is not none { continue }

      after = before.after(step.move() else continue)
      open_lines = supply_lines.filter(line => before.is_open(line))
      expect open_lines.filter(line => after.setpoint(line) > before.setpoint(line)) == []
      if index == 0 or step.move() == :open(:vacuum) { expect open_lines == [] }
    }
  }
}

// Nothing can come between the last step and the finish, so these three cover any hand moves at
// all.
fn last_step(text: [u8]) -> Step { steps_of(text).last() else panic("no steps") }

test "a sample's last step moves nothing, and needs every valve closed" {
  last = last_step(each(purge, methane_in_air))
  expect last.move() is none and Valve.all.all(valve => last.conditions.has(:closed(valve)))
}

test "purge's last step allows just nitrogen at 101 kPa" {
  needed: [Condition] = [
    :at_least(:manifold, 101),
    :at_most(:manifold, 101),
    :share_at_least(:nitrogen, 1_000_000),
  ]
  expect needed.all(condition => last_step(purge).conditions.has(condition))
}

test "methane-in-air's last step allows just the blend that it promises" {
  last = last_step(methane_in_air)
  expect last.conditions.has(:at_least(:manifold, interlock.rated_limit))
  shares: [Ppm] = [210_000, 0, 20_000, 0, 770_000, 0]
  for i, gas in supply_lines {
    expect last.conditions.has(:share_at_most(gas, shares[i]))
    expect shares[i] == 0 or last.conditions.has(:share_at_least(gas, shares[i]))
  }
}
