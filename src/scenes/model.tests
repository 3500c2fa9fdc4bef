// A plain version of README.md's panel. It imports nothing, so it shares no code with the
// controller that it checks.

pub type Valve = oxygen | nitrous | methane | hydrogen | nitrogen | argon | vent | vacuum
pub type Gas = Valve where it is not :vent | :vacuum

pub const gases: List<Gas> = [:oxygen, :nitrous, :methane, :hydrogen, :nitrogen, :argon]

pub table Setting | kpa: Int {
  off             | 0
  trace           | 4
  low             | 50
  vented          | 101
  sweeping        | 102
  middle          | 400
  rated           | 1000
  over            | 1001
  highest         | 20_000
}

pub type Move = open(Valve) | close(Valve) | set(Gas, Setting)

pub fn Move.command(self) -> Text {
  match self {
    :open(valve) => "open {valve.name}"
    :close(valve) => "close {valve.name}"
    :set(gas, setting) => "set {gas.name} {setting.kpa}"
  }
}

fn Move.valve(self) -> Valve {
  match self {
    :open(valve) | :close(valve) => valve
    :set(gas, _) => gas
  }
}

pub data Model {
  open: Set<Valve> = Set(),
  settings: Map<Valve, Int> = Map(),
  manifold: Int = 101,
  partials: Map<Valve, Int> = Map.of_pairs([(Valve.nitrogen, 101_000_000)]),
}

fn Model.setting(self, gas: Valve) -> Int { @settings.get(gas) else 0 }

fn Model.partial(self, gas: Valve) -> Int { @partials.get(gas) else 0 }

fn Model.share(self, gas: Valve) -> Int {
  if @manifold == 0 { return 0 }
  @partial(gas) / @manifold + if 2 * (@partial(gas) % @manifold) >= @manifold { 1 } else { 0 }
}

fn Model.can_sweep(self, gas: Valve) -> Bool {
  is_pumped = @open.has(:vacuum) and @setting(gas) > 0
  is_vented = @open.has(:vent) and @setting(gas) > 101
  @open.has(gas) and (is_pumped or is_vented)
}

fn Model.settle_pressure(edit self) {
  if @open.has(:vent) and @manifold > 101 { @manifold = 101 }
  if @open.has(:vacuum) { @manifold = 0 }
  for gas in gases {
    if @open.has(gas) and @setting(gas) > @manifold { @manifold = @setting(gas) }
  }
}

// `moved` is the valve or the regulator that was just moved.
fn Model.settle(edit self, moved: Valve) {
  earlier = @manifold
  @settle_pressure()
  sweepers = gases.filter(gas => @can_sweep(gas)).sorted_by(gas => -@setting(gas))
  if sweepers.first() is some(gas) {
    @partials.clear()
    @partials[gas] = @manifold * 1_000_000
  } else if @manifold > earlier {
    @partials[moved] = @partial(moved) + (@manifold - earlier) * 1_000_000
  } else if @manifold < earlier {
    by_plenty = gases.sorted_by(gas => -@partial(gas))
    var left = @manifold * 1_000_000
    for gas in by_plenty[1..] {
      @partials[gas] = @partial(gas) * @manifold / earlier
      left -= @partial(gas)
    }

    @partials[by_plenty[0]] = left
  }
}

fn Model.is_safe(self) -> Bool {
  has_oxidizer = @open.has(:oxygen) or @open.has(:nitrous)
  has_fuel = @open.has(:methane) or @open.has(:hydrogen)
  not (has_oxidizer and has_fuel) and @manifold <= 1000
}

fn Model.can_let_in(self, valve: Valve) -> Bool {
  match valve {
    :oxygen | :nitrous => @share(:methane) + @share(:hydrogen) <= 40_000
    :methane | :hydrogen => @share(:oxygen) + @share(:nitrous) <= 10_000
    :nitrogen | :argon | :vent | :vacuum => true
  }
}

// Makes a move, or returns false and changes nothing if an interlock refuses it.
pub fn Model.make(edit self, move: Move) -> Bool {
  var next = copy self
  match move {
    :open(valve) => _ = next.open.add(valve)
    :close(valve) => _ = next.open.swap_remove(valve)
    :set(gas, setting) => next.settings[gas] = setting.kpa
  }

  moved = move.valve()
  next.settle(moved)
  is_turned_up = @open.has(moved) and next.setting(moved) > @setting(moved)
  is_let_in = move is :open(_) or is_turned_up
  if not next.is_safe() or (is_let_in and not @can_let_in(moved)) { return false }
  self = next
  true
}

pub fn Model.abort(edit self) {
  for gas in gases {
    if @open.swap_remove(gas) { @settle(gas) }
  }
}

// The replies to `valves`, `pressures` and `blend`.
pub fn Model.readings(self) -> Text {
  positions = Valve.all.map(valve => {
    "{valve.name}={if @open.has(valve) { "open" } else { "closed" }}"
  })

  settings = gases.map(gas => "{gas.name}={@setting(gas)}")
  shares = gases.map(gas => "{gas.name}={@share(gas)}")
  "ok {positions.join(" ")}\nok manifold={@manifold} {settings.join(" ")}\n"
    + "ok manifold={@manifold} {shares.join(" ")}\n"
}
