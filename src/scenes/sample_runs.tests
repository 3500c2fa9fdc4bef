// The sample recipes, as the controller runs them.
import server/scenarios { wait }
import ../main {
  Stop, ask, make_moves, no_blend, open_valves, restart_after, run_until, send, start_recipe,
  with_server,
}
import ../samples { methane_in_air_blend, pure_nitrogen }

with scenarios

// Resumes the recipe, and returns the status once it has had time to end.
fn status_after_resume() -> Text {
  expect ask("resume").starts_with("ok running")
  wait(20s)
  ask("status")
}

test "the sample recipes run to their ends" {
  with_server(() => {
    for (name, pressure) in [("methane-in-air", 1000), ("purge", 101)] {
      start_recipe(name)
      wait(20s)
      expect ask("status") == "ok finished {name}"
      expect ask("pressures").starts_with("ok manifold={pressure} ")
      expect open_valves() == []
    }
  })
}

test "README.md's example runs as shown" {
  with_server(() => {
    expect send("ann", "load methane-in-air\n") == "ok ready methane-in-air\n"
    expect send("ann", "preview\n") == "ok finishes methane-in-air {methane_in_air_blend}\n"
    expect send("ann", "start\n") == "ok running methane-in-air step 1/13 (set methane 20)\n"
    wait(each(2200ms, 6700ms))

    restart_after(:kill)
    expect send("bo", "") == "event interrupted methane-in-air step 5/13 (wait 5)\n"
    expect open_valves() == ["vacuum"]
    expect send("bo", "resume\n") == "ok running methane-in-air step 5/13 (wait 5)\n"
    wait(9s)
    expect send("bo", "") == "event finished methane-in-air\n"
    expect send("bo", "blend\n") == "ok {methane_in_air_blend}\n"
  })
}

test "the blend follows a recipe, a venting and a top-up, and comes back after a restart" {
  with_server(() => {
    expect ask("blend") == "ok {pure_nitrogen}"
    start_recipe("methane-in-air")
    wait(20s)
    expect ask("blend") == "ok {methane_in_air_blend}"
    expect ask("open methane")
      == "error interlock: methane would meet 210000 ppm of oxidizer, over its limit of 10000"

    make_moves(["open vent", "close vent"])
    expect ask("blend") == "ok {methane_in_air_blend.replace("manifold=1000", "manifold=101")}"

    make_moves(["open nitrogen", "close nitrogen"])
    diluted =
      "ok manifold=790 oxygen=26848 nitrous=0 methane=2557 hydrogen=0 nitrogen=970595 argon=0"
    expect ask("blend") == diluted
    restart_after(each(Stop.all))
    expect ask("blend") == diluted

    make_moves(["open vacuum", "close vacuum"])
    expect ask("blend") == "ok {no_blend}"
  })
}

// Kills the controller once methane-in-air has let its methane in, and swaps that for hydrogen.
fn swap_methane_for_hydrogen() {
  start_recipe("methane-in-air")
  wait(8700ms)
  restart_after(:kill)
  expect ask("status") == "ok interrupted methane-in-air step 9/13 (open nitrogen)"
  make_moves(["open vacuum", "close vacuum", "set hydrogen 20", "open hydrogen", "close hydrogen"])
}

const needs_methane = "needs blend methane >= 1000000, but it is 0"

test "methane-in-air doesn't go on with hydrogen in place of its methane" {
  with_server(() => {
    swap_methane_for_hydrogen()
    expect ask("preview") == "ok holds methane-in-air step 9/13 (open nitrogen): {needs_methane}"
    for _ in 0..3 {
      expect ask("resume") == "error interlock: step 9: {needs_methane}"
      wait(20s)
      expect open_valves() == []
      expect ask("blend").starts_with("ok manifold=20 oxygen=0 ")
    }
  })
}

test "methane-in-air doesn't start with a line left open" {
  with_server(() => {
    (gas, settings) = each(
      ("oxygen", "oxygen=150 nitrous=0 methane=0 hydrogen=0 nitrogen=0 argon=0"),
      ("methane", "oxygen=0 nitrous=0 methane=150 hydrogen=0 nitrogen=0 argon=0"),
      ("nitrogen", "oxygen=0 nitrous=0 methane=0 hydrogen=0 nitrogen=150 argon=0"),
    )
    make_moves(["set {gas} 150", "open {gas}"])
    _ = ask("load methane-in-air")
    expect ask("start") == "error interlock: step 1: needs {gas} closed, but it is open"

    wait(20s)
    expect ask("pressures") == "ok manifold=150 {settings}"
    expect open_valves() == [gas]

    make_moves(["close {gas}"])
    expect ask("preview") == "ok finishes methane-in-air {methane_in_air_blend}"
  })
}

test "methane-in-air waits for a line that was opened partway to be closed" {
  with_server(() => {
    start_recipe("methane-in-air")
    wait(400ms)
    make_moves(["open oxygen"])
    expect status_after_resume()
      == "ok held methane-in-air step 3/13 (set oxygen 1000): needs oxygen closed, but it is open"
    expect ask("pressures").starts_with("ok manifold=101 oxygen=0 ")
    expect open_valves() == ["oxygen"]

    make_moves(["close oxygen"])
    expect status_after_resume() == "ok finished methane-in-air"
    expect ask("blend") == "ok {methane_in_air_blend}"
  })
}

test "a purge may start with the nitrogen open, and once it has finished a restart doesn't report it" {
  with_server(() => {
    make_moves(["open nitrogen"])
    _ = ask("load purge")
    expect send("ann", "start\n") == "ok running purge step 1/7 (set nitrogen 300)\n"
    wait(20s)
    expect send("ann", "") == "event finished purge\n"
    expect open_valves() == []
    expect ask("blend") == "ok {pure_nitrogen}"

    restart_after(:kill)
    expect send("bo", "status\n") == "ok finished purge\n"
  })
}

test "a purge doesn't run with the vacuum open" {
  with_server(() => {
    _ = ask("open vacuum")
    start_recipe("purge")
    wait(20s)
    expect ask("status")
      == "ok held purge step 2/7 (open vent): needs vacuum closed, but it is open"
  })
}

const purge_wait = "step 4/7 (wait 10)"

test "a purge doesn't finish on hydrogen that was let in during its wait" {
  with_server(() => {
    run_until("purge", purge_wait)
    restart_after(:kill)
    make_moves(["set hydrogen 400", "open hydrogen"])
    expect status_after_resume().starts_with("ok held purge ")

    make_moves(["close hydrogen"])
    expect status_after_resume()
      == "ok held purge step 7/7 (wait 0): needs blend nitrogen >= 1000000, but it is 0"
    expect open_valves() == []

    make_moves(["open vent", "open nitrogen", "close nitrogen", "close vent"])
    expect status_after_resume() == "ok finished purge"
    expect ask("blend") == "ok {pure_nitrogen}"
  })
}

test "a purge doesn't finish with the vacuum open" {
  with_server(() => {
    run_until("purge", purge_wait)
    make_moves(["open vacuum"])
    expect status_after_resume()
      == "ok held purge step 7/7 (wait 0): needs vacuum closed, but it is open"
    expect open_valves() == ["vacuum"]
  })
}

test "a purge flushes hydrogen out, unless its nitrogen has been turned off" {
  with_server(() => {
    make_moves(["set hydrogen 400", "open hydrogen", "close hydrogen"])
    _ = ask("load purge")
    expect ask("preview") == "ok finishes purge {pure_nitrogen}"

    _ = ask("start")
    wait(500ms)
    if each(false, true) {
      expect ask("pause").ends_with("(open vent)")
      make_moves(["set nitrogen 0"])
      expect status_after_resume()
        == "ok held purge step 3/7 (open nitrogen): needs nitrogen >= 102, but it is 0"
      make_moves(["set nitrogen 102"])
    }

    expect status_after_resume() == "ok finished purge"
    expect ask("blend") == "ok {pure_nitrogen}"
  })
}
