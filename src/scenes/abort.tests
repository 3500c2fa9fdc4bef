// What `abort` closes, and what it leaves alone.
import tasks
import server/scenarios
import ../main {
  Stop, all_closed, ask, flow, make_moves, no_blend, open_valves, restart_after, run_recipe,
  run_until, send, top_up_wait, with_server,
}

with scenarios

test "an aborted recipe stays aborted after a crash" {
  with_server(() => {
    run_until("top-up", top_up_wait)
    expect ask("abort") == "ok ready top-up"
    restart_after(:power_loss)
    for command in ["pause", "resume", "abort"] {
      expect ask(command) == "error not-underway: no recipe is underway"
    }

    expect open_valves() == []
  })
}

test "an abort shuts off a flush, and it stays off after a restart" {
  with_server(() => {
    run_recipe("flow", flow)
    expect send("ann", "abort\n") == "ok ready flow\nevent ready flow\n"
    for is_restarted in [false, true] {
      if is_restarted { restart_after(each(Stop.all)) }
      expect open_valves() == ["vent"]
      expect ask("pressures")
        == "ok manifold=101 oxygen=0 nitrous=0 methane=0 hydrogen=300 nitrogen=0 argon=0"
      expect ask("blend")
        == "ok manifold=101 oxygen=0 nitrous=0 methane=0 hydrogen=1000000 nitrogen=0 argon=0"
      expect ask("status") == "ok ready flow"
    }
  })
}

test "a pause closes nothing, and an abort also closes a line that a technician opened" {
  with_server(() => {
    run_recipe("fill", "set argon 202\nopen argon\nwait 600")
    expect ask("pause") == "ok paused fill step 3/3 (wait 600)"
    expect open_valves() == ["argon"]

    make_moves(["set methane 404", "open methane"])
    expect ask("abort") == "ok ready fill"
    expect open_valves() == []
    expect ask("blend")
      == "ok manifold=404 oxygen=0 nitrous=0 methane=500000 hydrogen=0 nitrogen=250000 argon=250000"
  })
}

test "an abort closes the lines in order, so an inert gas flushes last" {
  with_server(() => {
    make_moves(["open vent", "set argon 200", "set nitrogen 300", "set methane 500"])
    make_moves(["open argon", "open nitrogen", "open methane"])
    expect ask("blend")
      == "ok manifold=500 oxygen=0 nitrous=0 methane=1000000 hydrogen=0 nitrogen=0 argon=0"

    run_recipe("idle", "wait 600")
    expect ask("abort") == "ok ready idle"
    expect open_valves() == ["vent"]
    expect ask("blend")
      == "ok manifold=101 oxygen=0 nitrous=0 methane=0 hydrogen=0 nitrogen=0 argon=1000000"
  })
}

test "an abort shuts off an interrupted recipe's gas, and leaves the outlets open" {
  with_server(() => {
    run_recipe("flow", flow)
    restart_after(:kill)
    expect ask("status") == "ok interrupted flow step 4/5 (wait 600)"
    expect open_valves() == ["hydrogen", "vent"]

    make_moves(["open vacuum"])
    expect ask("abort") == "ok ready flow"
    expect open_valves() == ["vent", "vacuum"]
    expect ask("blend") == "ok {no_blend}"
  })
}

test "an abort shuts off a held recipe's gas, and the recipe can be started again" {
  with_server(() => {
    run_recipe("stuck", "set oxygen 300\nopen oxygen\nopen methane")
    expect ask("status").starts_with("ok held stuck step 3/3 ")
    expect open_valves() == ["oxygen"]

    expect ask("abort") == "ok ready stuck"
    expect open_valves() == []
    expect ask("blend")
      == "ok manifold=300 oxygen=663333 nitrous=0 methane=0 hydrogen=0 nitrogen=336667 argon=0"
    expect ask("start") == "ok running stuck step 1/3 (set oxygen 300)"
  })
}

test "finishing closes nothing, and nor does an abort with no recipe underway" {
  with_server(() => {
    run_recipe("leave", "set argon 202\nopen argon")
    expect ask("status") == "ok finished leave"
    expect open_valves() == ["argon"]
    expect ask("abort") == "error not-underway: no recipe is underway"
    expect open_valves() == ["argon"]
  })
}

test "of two technicians who abort at once, just one does, and both then find the gas off" {
  with_server(() => {
    run_recipe("flow", flow)
    names = ["ann", "bo"]
    heard = simulate(only: [], () => tasks.map(names, name => send(name, "abort\nvalves\n")))
    expect heard.count(lines => lines.contains("ok ready flow")) == 1
    expect heard.count(lines => lines.contains("error not-underway")) == 1
    expect heard.all(lines => lines.contains(all_closed.replace("vent=closed", "vent=open")))
  })
}
