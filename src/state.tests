import ./syntax

test "a replay leaves each valve as its last journaled move did" (moves: List<Move>) {
  var live = State(), replayed = State(), open = Set<Valve>()
  for move in moves {
    entry = Entry.by_hand(move)
    if live.refusal(entry) is not none { continue }
    live.apply(entry)
    expect replayed.replay(entry.to_record())
    match move {
      :open(valve) => _ = open.add(valve)
      :close(valve) => _ = open.swap_remove(valve)
      :set(_, _) => {}
    }
  }

  expect replayed.panel == live.panel
  expect Valve.all.all(valve => replayed.panel.is_open(valve) == open.has(valve))
}

test "a record that the controller couldn't have written isn't replayed" {
  var state = State()
  expect not state.replay("nonsense")
  expect state.replay(Entry.by_hand(:open(:oxygen)).to_record())
  expect not state.replay(Entry.by_hand(:open(:methane)).to_record())
  expect not state.panel.is_open(:methane)
}

const open_argon = Entry.step(0, :move(:open(:argon)))
const close_argon = Entry.step(1, :move(:close(:argon)))

// Loads a recipe of the two steps above, and replays more entries after it.
fn loaded_then(entries: [Entry]) -> State {
  var state = State()
  recipe = syntax.parse_recipe("puff", "open argon when vent closed\nclose argon")
  expect state.replay(Entry.load(recipe).to_record())
  for entry in entries { expect state.replay(entry.to_record()) }

  state
}

test "a replay finds the first unfinished step" {
  expect loaded_then([]).job?.stage == :ready
  expect loaded_then([:start]).next_index() == 0
  expect loaded_then([:start, open_argon, :by_hand(:open(:vent))]).next_index() == 1
  expect loaded_then([:start, open_argon, close_argon]).job?.stage == :finished
  expect loaded_then([:start, open_argon, close_argon, :start]).next_index() == 0
}

test "an older controller's abort leaves the valves as they are" {
  state = loaded_then([:start, open_argon, :older_abort])
  expect state.job?.stage == :ready and state.panel.is_open(:argon)
}

test "an abort shuts the gas off, and is replayed only while a recipe is underway" {
  var state = loaded_then([:start, open_argon, :abort_and_shut_off])
  expect state.job?.stage == :ready and not state.panel.is_open(:argon)
  expect not state.replay(Entry.abort_and_shut_off.to_record())
}

test "a step can't be skipped, repeated or swapped for another" {
  expect loaded_then([]).refusal(open_argon) == :out_of_turn
  expect loaded_then([:start]).refusal(close_argon) == :out_of_turn
  expect loaded_then([:start, open_argon]).refusal(open_argon) == :out_of_turn
  expect loaded_then([:start]).refusal(:step(0, :move(:open(:oxygen)))) == :out_of_turn
}

test "a failing interlock stops a start, and a step" {
  blocked = Refusal.blocked(0, :unmet(:closed(:vent)))
  expect loaded_then([:by_hand(:open(:vent))]).refusal(:start) == blocked
  expect loaded_then([:start, :by_hand(:open(:vent))]).refusal(open_argon) == blocked
}

test "a replay waives the blend interlock, and nothing else" {
  var state = State()
  rich: [Move] = [:set(:methane, 500), :open(:methane), :close(:methane)]
  for move in rich { expect state.replay(Entry.by_hand(move).to_record()) }

  open_oxygen = Entry.step(0, :move(:open(:oxygen)))
  recipe = syntax.parse_recipe("rich", "open oxygen when vent closed")
  expect state.replay(Entry.load(recipe).to_record())
  for entry in [Entry.start, open_oxygen] {
    expect state.refusal(entry) == :blocked(0, :hazard(:meets_fuel(:oxygen, 798_000)))
    faults: [Move] = [:open(:vent), :open(:hydrogen), :set(:oxygen, 1001)]
    for fault in faults {
      var faulty = copy state
      expect faulty.replay(Entry.by_hand(fault).to_record())
      expect not faulty.replay(entry.to_record())
    }

    expect state.replay(entry.to_record())
  }
}
