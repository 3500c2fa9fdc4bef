// What a journal's entries should come to, for the claims on State. None of this is run. The lemmas
// at the end help to prove that `State.apply` keeps to it.
part of state

// This is kept apart from `Entry.for_each_move`, so that one slip can't change both.
pub spec fn moves_in(entry: Entry) -> [Move] {
  match entry {
    :by_hand(move) | :step(_, :move(move)) => [move]
    :abort_and_shut_off => [
      :close(:oxygen),
      :close(:nitrous),
      :close(:methane),
      :close(:hydrogen),
      :close(:nitrogen),
      :close(:argon),
    ]
    else => []
  }
}

spec fn is_left_open(entries: [Entry], valve: Valve) -> Bool {
  last = entries.last() else return false
  if moves_in(last).has(:open(valve)) { return true }
  if moves_in(last).has(:close(valve)) { return false }
  is_left_open(entries[..entries.size - 1], valve)
}

spec fn last_setting(entries: [Entry], valve: Valve) -> Int {
  last = entries.last() else return 0
  if moves_in(last) is [:set(line, kpa)] and line == valve { return kpa }
  last_setting(entries[..entries.size - 1], valve)
}

// A new panel, once the entries' moves have been made on it in order.
spec fn panel_after(entries: [Entry]) -> Panel {
  last = entries.last() else return Panel()
  after_moves(panel_after(entries[..entries.size - 1]), moves_in(last))
}

spec fn after_moves(panel: Panel, moves: [Move]) -> Panel {
  last = moves.last() else return panel
  after_moves(panel, moves[..moves.size - 1]).after(last)
}

spec fn last_loaded(entries: [Entry]) -> Recipe? {
  last = try entries.last()
  if last is :load(recipe) { recipe } else { last_loaded(entries[..entries.size - 1]) }
}

spec fn is_stage_after(entries: [Entry], job: Job) -> Bool {
  last = entries.last() else return false
  match last {
    :by_hand(_) => is_stage_after(entries[..entries.size - 1], job)
    :load(_) | :older_abort | :abort_and_shut_off => job.stage is :ready
    :start => job.stage is :underway(0)
    :step(index, _) => match job.stage {
      :ready => false
      :underway(next) => next == index + 1
      :finished => job.recipe.steps.size == index + 1
    }
  }
}

// What an entry's moves come to.
proof fn effect_of_moves(before: Panel, entry: Entry) {
  spec after = after_moves(before, moves_in(entry))
  claim match entry {
    :by_hand(move) | :step(_, :move(move)) => identical(after, before.after(move))
    :abort_and_shut_off => is_shut_off(before, after)
    else => identical(after, before)
  }

  if entry is :abort_and_shut_off { closes_only_close(before, moves_in(entry)) }
}

spec fn is_shut_off(before: Panel, after: Panel) -> Bool {
  after.manifold() <= before.manifold() and every valve: Valve {
    after.is_open(valve) == (valve is :vent | :vacuum and before.is_open(valve))
      and after.setpoint(valve) == before.setpoint(valve)
  }
}

proof fn closes_only_close(before: Panel, moves: [Move]) {
  require every move in moves { move is :close(_) }

  spec after = after_moves(before, moves)
  claim after.manifold() <= before.manifold()
  claim every valve: Valve {
    after.is_open(valve) == (before.is_open(valve) and not moves.has(:close(valve)))
      and after.setpoint(valve) == before.setpoint(valve)
  }

  if not moves.is_empty() { closes_only_close(before, moves[..moves.size - 1]) }
}
