// A new panel once the moves have been made, whether or not they're safe.
pub fn panel_after(moves: [Move]) -> Panel {
  var panel = Panel()
  for move in moves { panel = panel.after(move) }

  panel
}

fn pressure_after(moves: [Move]) -> Kpa { panel_after(moves).manifold() }

test pressure_after {
  []                                 => 101
  [:set(:argon, 300)]                => 101
  [:set(:argon, 300), :open(:argon)] => 300
  [:set(:argon, 300), :open(:argon), :set(:argon, 200)] => 300
  [:set(:argon, 300), :open(:argon), :close(:argon)] => 300
  [:set(:argon, 300), :open(:argon), :open(:vent)] => 300
  [:set(:argon, 300), :open(:argon), :open(:vent), :close(:argon)] => 101
  [:set(:argon, 300), :set(:oxygen, 200), :open(:argon), :open(:oxygen)] => 300
  [:set(:argon, 300), :open(:argon), :open(:vacuum)] => 300
  [:set(:argon, 50), :open(:argon), :open(:vent)] => 101
  [:set(:argon, 50), :open(:argon), :open(:vent), :open(:vacuum)] => 50
  [:open(:vacuum)]                   => 0
  [:open(:vacuum), :close(:vacuum), :open(:vent)] => 0
}

// Lists the gases that the moves leave, each with its share.
fn blend_after(moves: [Move]) -> Text {
  panel = panel_after(moves)
  present = supply_lines.filter(gas => panel.blend.partial(gas) > 0)
  present.map(gas => "{gas.name}={panel.blend.share(gas)}").join(" ")
}

test "a rise is all the gas of the line that raised it" {
  argon: List<Move> = [:set(:argon, 202), :open(:argon)]
  expect blend_after(argon) == "nitrogen=500000 argon=500000"
  expect blend_after(argon + [:set(:oxygen, 202), :open(:oxygen)]) == "nitrogen=500000 argon=500000"
  expect blend_after(argon + [:open(:oxygen), :set(:oxygen, 404)])
    == "oxygen=500000 nitrogen=250000 argon=250000"
}

test "a line sweeps through the vent from 102 kPa, and through the vacuum from 1" {
  expect blend_after([:open(:argon), :open(:vent), :set(:argon, 101)]) == "nitrogen=1000000"
  expect blend_after([:open(:argon), :open(:vent), :set(:argon, 102)]) == "argon=1000000"
  expect blend_after([:open(:argon), :open(:vacuum)]) == ""
  expect blend_after([:open(:argon), :set(:argon, 1), :open(:vacuum)]) == "argon=1000000"
}

test "of the lines that could sweep, the highest set wins, and then the first in order" {
  both: List<Move> = [:open(:vent), :open(:argon), :open(:nitrous), :set(:nitrous, 300)]
  expect blend_after(both + [:set(:argon, 301)]) == "argon=1000000"
  expect blend_after(both + [:set(:argon, 301), :set(:argon, 300)]) == "nitrous=1000000"
  expect blend_after(both + [:set(:argon, 200), :close(:nitrous)]) == "argon=1000000"
}
