// What's in the manifold: each gas's partial pressure, and how it changes as gas goes in or out.
must not panic

import ./valve { Kpa, Line, max_setpoint, supply_lines }

const million = 1_000_000

// A partial pressure, in millionths of a kPa.
type Partial = Int where 0 <= it <= max_setpoint * million

pub type Ppm = Int where 0 <= it <= million

pub type Blend { pub readonly kpa: Kpa, partials: [Partial; supply_lines.size] }
  // **Nothing unaccounted for.** The gases add up to the pressure.
  claim total(self) == @kpa * 1_000_000

pub spec fn total(blend: Blend) -> Int {
  oxidizer = blend.partial(:oxygen) + blend.partial(:nitrous)
  fuel = blend.partial(:methane) + blend.partial(:hydrogen)
  oxidizer + fuel + blend.partial(:nitrogen) + blend.partial(:argon)
}

pub fn Blend.partial(self, gas: Line) -> Partial { @partials[Int(gas)] }

pub fn Blend.share(self, gas: Line) -> Ppm {
  // A share is to the nearest ppm, with halves rounded up.
  claim if @kpa == 0 {
    result == 0
  } else {
    (2 * result - 1) * @kpa <= 2 * @partial(gas) < (2 * result + 1) * @kpa
  }

  if @kpa == 0 { 0 } else { (2 * @partial(gas) + @kpa) / (2 * @kpa) }
}

pub spec fn is_pure(blend: Blend, gas: Line) -> Bool {
  every other: Line { other == gas or blend.partial(other) == 0 }
}

pub fn Blend.pure(gas: Line, kpa: Kpa) -> Blend {
  claim result.kpa == kpa and is_pure(result, gas)

  var partials: [Partial; supply_lines.size] = [0; supply_lines.size]
  partials[Int(gas)] = kpa * million
  Blend { kpa, partials }
}

// True if `later` has just as much as `earlier` of every gas but one.
pub spec fn differs_only_in(later: Blend, earlier: Blend, gas: Line) -> Bool {
  every other: Line {
    other == gas or later.partial(other) == earlier.partial(other)
  }
}

// Adds one gas until the pressure is `kpa`.
pub fn Blend.raised_to(self, kpa: Kpa, gas: Line) -> Blend {
  proved require kpa >= @kpa
  claim result.kpa == kpa and differs_only_in(result, self, gas)

  var partials = @partials
  partials[Int(gas)] += (kpa - @kpa) * million
  Blend { kpa, partials }
}

spec fn is_most_plentiful(blend: Blend, gas: Line) -> Bool {
  every other: Line {
    blend.partial(other) < blend.partial(gas)
      or (blend.partial(other) == blend.partial(gas) and Int(gas) <= Int(other))
  }
}

// True if every gas fell in proportion, rounded down, but for the one that was most plentiful.
// Since the gases add up, that one has what's left over.
pub spec fn is_in_proportion(later: Blend, earlier: Blend) -> Bool {
  earlier.kpa > 0 and every gas: Line {
    is_most_plentiful(earlier, gas)
      or later.partial(gas) == earlier.partial(gas) * later.kpa / earlier.kpa
  }
}

// Lets the gases out together until the pressure is `kpa`.
pub fn Blend.lowered_to(self, kpa: Kpa) -> Blend {
  proved require kpa < @kpa
  claim result.kpa == kpa and is_in_proportion(result, self)

  var partials = @partials, most_plentiful = 0
  for i in 0..supply_lines.size {
    partials[i] = @partials[i] * kpa / @kpa
    if @partials[i] > @partials[most_plentiful] { most_plentiful = i }
  }

  // Rounding down never leaves too much, so what's left over isn't negative.
  prove every i in 0..supply_lines.size { partials[i] * @kpa <= @partials[i] * kpa }
  partials[most_plentiful] += kpa * million - partials.sum()
  Blend { kpa, partials }
}

// True if two gases together are at most `ppm` of a blend, with no rounding.
pub spec fn is_scarce(blend: Blend, first: Line, second: Line, ppm: Int) -> Bool {
  blend.partial(first) + blend.partial(second) <= ppm * blend.kpa
}

// A gas that's under a sixth of the blend isn't the most plentiful, so it's only rounded down.
pub proof fn a_fall_keeps_scarce(
  later: Blend,
  earlier: Blend,
  first: Line,
  second: Line,
  ppm: Int,
) {
  require 0 <= ppm <= 100_000,
    is_in_proportion(later, earlier),
    is_scarce(earlier, first, second, ppm)
  claim is_scarce(later, first, second, ppm)

  prove earlier.partial(first) + earlier.partial(second) <= 100_000 * earlier.kpa
  prove later.partial(first) * earlier.kpa <= earlier.partial(first) * later.kpa
  prove later.partial(second) * earlier.kpa <= earlier.partial(second) * later.kpa
  prove (earlier.partial(first) + earlier.partial(second)) * later.kpa
    <= ppm * earlier.kpa * later.kpa
}
