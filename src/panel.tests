fn pressure_after(moves: [Move]) -> Kpa {
  var panel = Panel()
  for move in moves { panel = panel.after(move) }

  panel.manifold
}

test pressure_after {
  []                                 => 101
  [:set(:argon, 300)]                => 101
  [:set(:argon, 300), :open(:argon)] => 300
  [:set(:argon, 300), :open(:argon), :set(:argon, 200)] => 300
  [:set(:argon, 300), :open(:argon), :close(:argon)] => 300
  [:set(:argon, 300), :open(:argon), :open(:vent)] => 300
  [:set(:argon, 300), :open(:argon), :open(:vent), :close(:argon)] => 101
  [:set(:argon, 300), :set(:oxygen, 200), :open(:argon), :open(:oxygen)] => 300
  [:set(:argon, 300), :open(:argon), :open(:vacuum)] => 300
  [:set(:argon, 50), :open(:argon), :open(:vent)] => 101
  [:set(:argon, 50), :open(:argon), :open(:vent), :open(:vacuum)] => 50
  [:open(:vacuum)]                   => 0
  [:open(:vacuum), :close(:vacuum), :open(:vent)] => 0
}
