fn panel_after(moves: [Move]) -> Panel {
  var panel = Panel()
  for move in moves { panel = panel.after(move) }

  panel
}

test "no oxidizer opens beside a fuel, whichever comes first" {
  oxidizer = each(Valve.oxygen, Valve.nitrous)
  fuel = each(Valve.methane, Valve.hydrogen)
  expect hazard_of(panel_after([:open(oxidizer)]), :open(fuel)) == :mixing(oxidizer, fuel)
  expect hazard_of(panel_after([:open(fuel)]), :open(oxidizer)) == :mixing(oxidizer, fuel)
  expect hazard_of(panel_after([:open(fuel), :close(fuel)]), :open(oxidizer)) is none
  expect hazard_of(panel_after([:open(fuel)]), :open(:nitrogen)) is none
}

test "a line may open at the rated limit, but not above it" {
  expect hazard_of(panel_after([:set(:argon, 1000)]), :open(:argon)) is none
  expect hazard_of(panel_after([:set(:argon, 1001)]), :open(:argon)) == :overpressure(1001)
}

test "a regulator may go past the limit only while its line is closed" {
  expect hazard_of(Panel(), :set(:argon, 20_000)) is none
  expect hazard_of(panel_after([:open(:argon)]), :set(:argon, 1001)) == :overpressure(1001)
}

test "an open outlet is no excuse for too high a supply" {
  panel = panel_after([:set(:argon, 1500), :open(each(Valve.vent, Valve.vacuum))])
  expect hazard_of(panel, :open(:argon)) == :overpressure(1500)
}
