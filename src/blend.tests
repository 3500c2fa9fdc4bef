// Each gas is let in until the pressure is as given.
fn filled(fills: [(Line, Kpa)]) -> Blend {
  var blend = Blend.pure(:nitrogen, 0)
  for (gas, kpa) in fills { blend = blend.raised_to(kpa, gas) }

  blend
}

test "in a fall, the most plentiful gas takes what's left over" {
  blend = filled([(:oxygen, 1), (:methane, 2), (:argon, 7)]).lowered_to(1)
  expect blend.partials == [142_857, 0, 142_857, 0, 0, 714_286]
}

test "of gases that are equally plentiful, the first in order takes what's left over" {
  blend = filled([(:argon, 100), (:hydrogen, 200), (:nitrous, 300)]).lowered_to(101)
  expect blend.partials == [0, 33_666_668, 0, 33_666_666, 0, 33_666_666]
}

test "a share is to the nearest ppm, with halves rounded up" {
  thirds = filled([(:oxygen, 1), (:argon, 3)])
  expect thirds.share(:oxygen) == 333_333 and thirds.share(:argon) == 666_667

  halves = filled([(:oxygen, 1), (:argon, 128)])  // These are 7812.5 and 992187.5 ppm.
  expect halves.share(:oxygen) == 7813 and halves.share(:argon) == 992_188
}

test "in an empty manifold every share is 0" {
  empty = filled([(:oxygen, 1), (:argon, max_setpoint)]).lowered_to(0)
  expect supply_lines.all(gas => empty.share(gas) == 0)
}
