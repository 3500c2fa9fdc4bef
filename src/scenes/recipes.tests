// Loading a recipe, and running, pausing and resuming it.
import server/scenarios { checkpoint, wait, write_file }
import ../main {
  Stop, ask, make_moves, open_valves, restart_after, run_until, send, start_recipe, top_up_wait,
  with_server,
}

with scenarios

test "a recipe that can't be loaded says why, and can't be started" {
  with_server(() => {
    write_file("recipes/typo.recipe", "\u{feff}open argon\nset vent 3\n")
    write_file("recipes/huge.recipe", "#".repeat((1 << 20) + 1))
    expect ask("load typo") == "error recipe: typo.recipe: line 2: vent has no regulator"
    expect ask("load absent") == "error recipe: absent.recipe: no such file or folder"
    expect ask("load huge").starts_with("error recipe: huge.recipe: ")
    expect ask("load ../data/journal").starts_with("error syntax: a recipe's name is")
    expect ask("status") == "ok empty"
    expect ask("start") == "error no-recipe: load one first"
  })
}

test "a load that fails keeps the recipe that was loaded before" {
  with_server(() => {
    expect ask("LOAD Purge") == "ok ready purge"
    expect ask("load absent") == "error recipe: absent.recipe: no such file or folder"
    expect ask("load purge now")
      == "error syntax: a recipe's name is up to 64 letters, digits, dashes and underscores"
    expect ask("status") == "ok ready purge"
    restart_after(:kill)
    expect ask("status") == "ok ready purge"
  })
}

test "a bad condition on the blend makes a recipe unloadable" {
  with_server(() => {
    for condition in ["vent <= 5", "manifold <= 5", "argon <= 1000001"] {
      write_file("recipes/bad.recipe", "wait 1 when blend {condition}")
      expect ask("load bad").starts_with("error recipe: bad.recipe: line 1: ")
    }
  })
}

test "the longest name and the largest file make a recipe, and a longer name doesn't" {
  with_server(() => {
    name = "a".repeat(64)
    write_file("recipes/{name}.recipe", "wait 1 #".pad_end(1 << 20))
    expect ask("load {name}") == "ok ready {name}"
    expect ask("load {name}a").starts_with("error syntax: a recipe's name is")
  })
}

test "a wait takes its whole time, and nothing replaces the recipe meanwhile" {
  with_server(() => {
    start_recipe("top-up")
    expect ask("load purge") == "error underway: finish or abort the recipe first"
    expect ask("start") == "error underway: finish or abort the recipe first"
    wait(60s)
    expect ask("status") == "ok running top-up step 3/4 (wait 60)"
    wait(2s)
    expect ask("status") == "ok finished top-up"
  })
}

test "a recipe holds at a step whose interlock fails" {
  with_server(() => {
    _ = ask("open vent")
    start_recipe("top-up")
    wait(5s)
    expect ask("status")
      == "ok held top-up step 2/4 (open argon): needs vent closed, but it is open"
    expect open_valves() == ["vent"]
  })
}

test "a held recipe stays held after a correction or a pause, until it's resumed" {
  with_server(() => {
    write_file("recipes/gate.recipe", "wait 0\nwait 4294967295 when vent open")
    place = "gate step 2/2 (wait 4294967295)"
    expect send("ann", "load gate\nstart\n")
      .ends_with("\nevent held {place}: needs vent open, but it is closed\n")
    expect send("ann", "open vent\nstatus\npause\n")
      == "ok manifold=101\nok held {place}\nok held {place}\n"
    wait(5s)
    expect send("ann", "resume\n") == "ok running {place}\n"
  })
}

const top = "set argon 202\nopen argon\nclose argon\nwait 1 when blend argon >= 600000"

test "a recipe holds for a blend, across a restart, until it's corrected" {
  with_server(() => {
    write_file("recipes/top.recipe", top)
    _ = send("ann", "load top\nstart\n")
    wait(2s)
    place = "top step 4/4 (wait 1): needs blend argon >= 600000, but it is 500000"
    expect send("ann", "") == "event held {place}\n"

    restart_after(:kill)
    expect ask("status") == "ok interrupted {place}"
    make_moves(["set argon 303", "open argon", "close argon"])
    expect ask("preview")
      == "ok finishes top manifold=303 oxygen=0 nitrous=0 methane=0 hydrogen=0 nitrogen=333333 argon=666667"
    expect ask("resume") == "ok running top step 4/4 (wait 1)"
  })
}

test "a paused recipe moves nothing, and its wait starts over when it's resumed" {
  with_server(() => {
    run_until("top-up", top_up_wait)
    wait(50s)
    expect ask("pause") == "ok paused top-up step 3/4 (wait 60)"
    wait(5m)
    expect open_valves() == ["argon"]

    expect ask("resume") == "ok running top-up step 3/4 (wait 60)"
    wait(59s)
    expect ask("resume") == "ok running top-up step 3/4 (wait 60)"  // This changes nothing.
    wait(2s)
    expect ask("status") == "ok finished top-up"
  })
}

test "a hand move pauses a running recipe, unless the move is refused" {
  with_server(() => {
    run_until("top-up", top_up_wait)
    expect ask("set argon 5000").starts_with("error interlock")
    expect ask("status").starts_with("ok running")
    expect ask("close argon") == "ok manifold=300"
    expect ask("status")
      == "ok paused top-up step 3/4 (wait 60): needs argon open, but it is closed"
  })
}

test "an interrupted recipe is reported, and waits to be resumed" {
  with_server(() => {
    run_until("top-up", top_up_wait)
    write_file("recipes/top-up.recipe", "open oxygen")  // The run keeps the steps that it loaded.
    since = checkpoint()
    restart_after(each(Stop.all))
    expect since.was_logged("interrupted top-up step 3/4 (wait 60)")

    wait(5m)
    expect ask("status") == "ok interrupted top-up step 3/4 (wait 60)"
    expect open_valves() == ["argon"]

    expect ask("resume") == "ok running top-up step 3/4 (wait 60)"
    wait(61s)
    expect ask("status") == "ok finished top-up"
    expect open_valves() == []
  })
}

test "a resume names the failing condition, and works after a hand correction" {
  with_server(() => {
    run_until("top-up", top_up_wait)
    _ = ask("close argon")
    restart_after(:power_loss)
    expect ask("resume") == "error interlock: step 3: needs argon open, but it is closed"

    _ = ask("open argon")
    wait(5m)
    expect ask("status") == "ok interrupted top-up step 3/4 (wait 60)"
    expect ask("resume") == "ok running top-up step 3/4 (wait 60)"
  })
}

test "a resume checks the regulators and the pressure that were rebuilt" {
  with_server(() => {
    write_file("recipes/hold.recipe", "wait 60 when manifold >= 400 and argon <= 50")
    _ = send("ann", "set argon 400\nopen argon\nclose argon\nset argon 50\n")
    start_recipe("hold")
    _ = ask("set argon 51")
    restart_after(:power_loss)
    expect ask("resume") == "error interlock: step 1: needs argon <= 50, but it is 51"

    _ = ask("set argon 50")
    restart_after(:power_loss)
    expect ask("resume") == "ok running hold step 1/1 (wait 60)"

    _ = send("bo", "open vent\nclose vent\n")
    restart_after(:power_loss)
    expect ask("resume") == "error interlock: step 1: needs manifold >= 400, but it is 101"
  })
}
