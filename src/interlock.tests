import ./panel { panel_after }
import ./valve { Line }

test "no oxidizer opens beside a fuel, whichever comes first" {
  oxidizer = each(Valve.oxygen, Valve.nitrous)
  fuel = each(Valve.methane, Valve.hydrogen)
  expect hazard_of(panel_after([:open(oxidizer)]), :open(fuel)) == :mixing(oxidizer, fuel)
  expect hazard_of(panel_after([:open(fuel)]), :open(oxidizer)) == :mixing(oxidizer, fuel)
  expect hazard_of(panel_after([:open(fuel), :close(fuel)]), :open(oxidizer)) is none
  expect hazard_of(panel_after([:open(fuel)]), :open(:nitrogen)) is none
}

test "a line may open at the rated limit, but not above it" {
  expect hazard_of(panel_after([:set(:argon, 1000)]), :open(:argon)) is none
  expect hazard_of(panel_after([:set(:argon, 1001)]), :open(:argon)) == :overpressure(1001)
}

test "a regulator may go past the limit only while its line is closed" {
  expect hazard_of(Panel(), :set(:argon, 20_000)) is none
  expect hazard_of(panel_after([:open(:argon)]), :set(:argon, 1001)) == :overpressure(1001)
}

test "an open outlet is no excuse for too high a supply" {
  panel = panel_after([:set(:argon, 1500), :open(each(Valve.vent, Valve.vacuum))])
  expect hazard_of(panel, :open(:argon)) == :overpressure(1500)
}

// Pumps the manifold out, and lets each gas in until the pressure is as given.
fn filled(fills: [(Line, Kpa)]) -> Panel {
  var moves: List<Move> = [:open(:vacuum), :close(:vacuum)]
  for (line, kpa) in fills { moves += [:set(line, kpa), :open(line), :close(line)] }

  panel_after(moves)
}

test "an oxidizer may meet 4% of the two fuels together, and no more" {
  line = each(Valve.oxygen, Valve.nitrous)
  expect hazard_of(filled([(:methane, 10), (:hydrogen, 20), (:argon, 500)]), :open(line)) is none
  expect hazard_of(filled([(:methane, 10), (:hydrogen, 20), (:argon, 499)]), :open(line))
    == :meets_fuel(line, 40_080)
}

test "a fuel may meet 1% of the two oxidizers together, and no more" {
  line = each(Valve.methane, Valve.hydrogen)
  expect hazard_of(filled([(:oxygen, 4), (:nitrous, 5), (:argon, 500)]), :open(line)) is none
  expect hazard_of(filled([(:oxygen, 4), (:nitrous, 5), (:argon, 499)]), :open(line))
    == :meets_oxidizer(line, 10_020)
}

test "an open line can't be turned up or opened again, even if no gas would flow" {
  rich = filled([(:methane, 500)]).after(:set(:oxygen, 200))
  expect hazard_of(rich, :set(:oxygen, 900)) is none

  open = rich.after(:open(:oxygen))
  expect hazard_of(open, :set(:oxygen, 201)) == :meets_fuel(:oxygen, 1_000_000)
  expect hazard_of(open, :open(:oxygen)) == :meets_fuel(:oxygen, 1_000_000)
  allowed: [Move] = [
    :set(:oxygen, 200),
    :set(:oxygen, 199),
    :close(:oxygen),
    :open(:vent),
    :open(:vacuum),
  ]
  for move in allowed { expect hazard_of(open, move) is none }
}

test "the other refusals are named before the blend" {
  rich = filled([(:methane, 500)])
  expect hazard_of(rich.after(:open(:methane)), :open(:oxygen)) == :mixing(:oxygen, :methane)
  expect hazard_of(rich.after(:set(:oxygen, 1001)), :open(:oxygen)) == :overpressure(1001)
}
