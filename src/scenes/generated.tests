// Generated moves, which check the controller against the plain model, and a run against its
// preview.
import server/scenarios { close, wait, write_file }
import ../main { Stop, ask, restart_after, run_recipe, send, with_server }
import ./model { Gas, Model, Move, Setting, Valve }

with scenarios

fn check_readings(model: Model) {
  expect send("gauges", "valves\npressures\nblend\n") == model.readings()
  close("gauges")
}

fn check_move(edit model: Model, move: Move) {
  reply = ask(move.command())
  if model.make(move) {
    expect reply == "ok manifold={model.manifold}"
  } else {
    expect reply.starts_with("error interlock: ")
  }

  check_readings(model)
}

fn check_restart(model: Model, stop: Stop) {
  restart_after(stop)
  check_readings(model)
}

fn check_abort(edit model: Model) {
  run_recipe("idle", "wait 600")
  expect ask("abort") == "ok ready idle"
  model.abort()
  check_readings(model)
}

// Each kind of move is a case of its own, so that most generated acts are moves.
type Act = open(Valve) | close(Valve) | set(Gas, Setting) | restart(Stop) | abort
type Acts = List<Act> where it.size <= 30

fn check_acts(acts: [Act]) {
  with_server(() => {
    var model = Model {}
    for act in acts {
      match act {
        :open(valve) => check_move(edit model, :open(valve))
        :close(valve) => check_move(edit model, :close(valve))
        :set(gas, setting) => check_move(edit model, :set(gas, setting))
        :restart(stop) => check_restart(model, stop)
        :abort => check_abort(edit model)
      }
    }
  })
}

test "through moves and restarts, the replies agree with a plain model" (acts: Acts) {
  check_acts(acts)
}

test "every line is read back as it was left, after a restart" {
  line = each(model.gases)
  check_acts([
    :set(line, :highest),
    :open(line),
    :restart(:kill),
    :set(line, :rated),
    :open(line),
    :set(line, :low),
    :restart(:power_loss),
    :open(:vent),
    :open(:vacuum),
    :restart(:shutdown),
    :abort,
    :restart(:kill),
  ])
}

// Generated moves seldom leave much gas in the manifold, so these are made of whole fills.
type Fills = List<(Valve, Setting, Bool)> where it.size <= 12

fn moves_for(fills: Fills) -> List<Move> {
  var moves = List<Move>()
  for (valve, setting, is_left_open) in fills {
    if Gas.of(valve) is some(gas) { moves.push(:set(gas, setting)) }
    moves.push(:open(valve))
    if not is_left_open { moves.push(:close(valve)) }
  }

  moves
}

test "through fills and ventings, the replies agree with a plain model" (fills: Fills) {
  with_server(() => {
    var model = Model {}
    for move in moves_for(fills) { check_move(edit model, move) }

    check_move(edit model, :open(:vent))
    check_restart(model, :kill)
  })
}

test "whatever is open, an abort ends as closing each open line by hand would" (fills: Fills) {
  with_server(() => {
    var model = Model {}
    for move in moves_for(fills) {
      if move is not :close(_) { check_move(edit model, move) }
    }

    check_abort(edit model)
    check_restart(model, :kill)
  })
}

test "whatever the recipe and the panel, an undisturbed run ends as its preview said" (
  by_hand: Fills,
  steps: Fills,
) {
  with_server(() => {
    for move in moves_for(by_hand) { _ = ask(move.command()) }

    var text = "wait 1\n"
    for move in moves_for(steps) { text.add("{move.command()}\n") }

    write_file("recipes/any.recipe", text)
    _ = ask("load any")
    preview = ask("preview")
    _ = ask("start")
    wait(30s)
    status = ask("status")
    if status == "ok finished any" {
      expect preview == ask("blend").replace("ok ", "ok finishes any ")
    } else {
      expect preview == status.replace("ok held ", "ok holds ")
    }
  })
}
