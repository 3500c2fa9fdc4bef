test "a replay leaves each valve as its last journaled move did" (moves: List<Move>) {
  var live = State(), replayed = State(), open = Set<Valve>()
  for move in moves {
    entry = Entry.by_hand(move)
    if live.refusal(entry) is not none { continue }
    live.apply(entry)
    expect replayed.replay(entry.to_record())
    match move {
      :open(valve) => _ = open.add(valve)
      :close(valve) => _ = open.swap_remove(valve)
      :set(_, _) => {}
    }
  }

  expect replayed.panel == live.panel
  expect Valve.all.all(valve => replayed.panel.is_open(valve) == open.has(valve))
}

test "a record that the controller couldn't have written isn't replayed" {
  var state = State()
  expect not state.replay("nonsense")
  expect state.replay(Entry.by_hand(:open(:oxygen)).to_record())
  expect not state.replay(Entry.by_hand(:open(:methane)).to_record())
  expect not state.panel.is_open(:methane)
}
