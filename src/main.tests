// These tests run the real main on a simulated network, disk and clock.
import server/scenarios {
  checkpoint, close, kill, main_host, power_loss, send_sigterm, set_disk_fault, start, wait,
  write_bytes, write_file,
}
import ./samples { methane_in_air, methane_in_air_blend, pure_nitrogen, purge }

with scenarios

const all_closed = "ok oxygen=closed nitrous=closed methane=closed hydrogen=closed "
  + "nitrogen=closed argon=closed vent=closed vacuum=closed"

const no_blend = "manifold=0 oxygen=0 nitrous=0 methane=0 hydrogen=0 nitrogen=0 argon=0"

const top_up = """
  set argon 300
  open argon when vent closed
  wait 60 when argon open
  close argon
  """

pub const top_up_wait = "step 3/4 (wait 60)"  // The argon is open by then.

pub const flow = "set hydrogen 300\nopen vent\nopen hydrogen\nwait 600\nclose hydrogen"

pub fn with_server(scene: fn()) {
  files: [(Str, [u8])] = [
    ("recipes/methane-in-air.recipe", methane_in_air),
    ("recipes/purge.recipe", purge),
    ("recipes/top-up.recipe", top_up.bytes),
  ]
  scenarios.run(main, settings: ["--listen", "127.0.0.1:8090"], files: files, scene)
}

// Sends text on the named connection, which stays open, and returns what arrives within a second.
pub fn send(connection: Str, text: Str) -> Text {
  write_bytes(connection, text, 1s).bytes().utf8_lossy()
}

// Sends one command on a connection of its own, and returns the reply without any events.
pub fn ask(command: Str) -> Text {
  received = send(command, "{command}\n")
  close(command)
  received.lines().filter(line => not line.starts_with("event ")).join("\n")
}

pub fn open_valves() -> List<Text> {
  ask("valves").words().filter_map(word => copy (try word.strip_suffix("=open")))
}

pub fn make_moves(commands: [Str]) {
  for command in commands { expect ask(command).starts_with("ok manifold=") }
}

pub type Stop = kill | power_loss | shutdown

pub fn restart_after(stop: Stop) {
  match stop {
    :kill => kill()
    :power_loss => power_loss()
    :shutdown => send_sigterm()
  }

  start([])
}

pub fn start_recipe(name: Str) {
  expect ask("load {name}") == "ok ready {name}"
  expect ask("start").starts_with("ok running {name} step 1/")
}

// Starts a recipe, and returns 2 s later, when it has to be running this step.
pub fn run_until(name: Str, step: Str) {
  start_recipe(name)
  wait(2s)
  expect ask("status") == "ok running {name} {step}"
}

// Starts a recipe with these steps, and gives it time to reach its wait or its end.
pub fn run_recipe(name: Str, steps: Str) {
  write_file("recipes/{name}.recipe", steps)
  start_recipe(name)
  wait(2s)
}

pub fn too_much_fuel(ppm: Int) -> Text {
  "oxygen would meet {ppm} ppm of fuel, over its limit of 40000"
}

test "a command may come in pieces, in any case, and among blank lines" {
  with_server(() => {
    expect send("ann", "val") == ""
    expect send("ann", "ves\n\n  VALVES \r\n") == "{all_closed}\n{all_closed}\n"
  })
}

test "a line that isn't a command closes the connection" {
  with_server(() => {
    reply = write_bytes("page", "POST / HTTP/1.1\r\n\r\nvalves\n", 1s)
    expect reply.bytes() == "error unknown-command\n"
    expect reply.is_closed()
    expect write_bytes("binary", [0xff, 0xfe, '\n'], 1s).is_closed()
  })
}

test "a line that's too long closes the connection" {
  with_server(() => {
    expect send("ann", "{"valves".pad_end(255)}\n") == "{all_closed}\n"
    reply = write_bytes("ann", "valves".pad_end(256) + "\n", 1s)
    expect reply.bytes() == "error too-long: a line can have 256 bytes\n"
    expect reply.is_closed()
  })
}

test "a shutdown doesn't wait long for an idle technician" {
  with_server(() => {
    expect send("ann", "valves\n") == "{all_closed}\n"
    since = checkpoint()
    send_sigterm()
    expect since.exit_codes() == [0]
    expect checkpoint().at - since.at < 1000
  })
}

test "technicians move valves by hand, within the interlocks" {
  with_server(() => {
    expect ask("set methane 150") == "ok manifold=101"
    expect ask("open methane") == "ok manifold=150"
    expect ask("open oxygen")
      == "error interlock: oxidizer oxygen and fuel methane would be open together"
    expect ask("set methane 1001")
      == "error interlock: the manifold would reach 1001 kPa, over its limit of 1000"
    expect open_valves() == ["methane"]
    expect ask("pressures")
      == "ok manifold=150 oxygen=0 nitrous=0 methane=150 hydrogen=0 nitrogen=0 argon=0"
  })
}

test "oxygen is refused until the fuel has been diluted to 4%" {
  with_server(() => {
    make_moves([
      "open vacuum", "close vacuum", "set hydrogen 20", "open hydrogen", "close hydrogen",
    ])
    make_moves(["set oxygen 1000", "set argon 499", "open argon"])
    expect ask("open oxygen") == "error interlock: {too_much_fuel(40_080)}"

    make_moves(["set argon 500", "open oxygen"])
    expect ask("blend")
      == "ok manifold=1000 oxygen=500000 nitrous=0 methane=0 hydrogen=20000 nitrogen=0 argon=480000"
  })
}

test "oxygen can't sweep fuel out, but an inert gas can" {
  with_server(() => {
    make_moves(["set methane 500", "open methane", "close methane", "open vent", "set oxygen 300"])
    expect ask("open oxygen") == "error interlock: {too_much_fuel(798_000)}"

    swept = no_blend.replace("manifold=0", "manifold=300")
    for gas in ["argon", "nitrogen", "oxygen"] {
      make_moves(["set {gas} 300", "open {gas}"])
      expect ask("blend") == "ok {swept.replace("{gas}=0", "{gas}=1000000")}"
    }
  })
}

test "a mistake in a move is explained" {
  with_server(() => {
    expect ask("open").starts_with("error syntax: a move is")
    expect send("ann", "open\nvalves\n").ends_with("\n{all_closed}\n")  // It stays connected.
    expect ask("open helium").starts_with("error syntax: the valves are oxygen, nitrous,")
    expect ask("set vent 5") == "error syntax: vent has no regulator"
    for kpa in ["-1", "20001", "1.5", "99999999999999999999"] {
      expect ask("set argon {kpa}").starts_with("error syntax: a pressure is")
    }
  })
}

test "the panel is rebuilt after a kill, a power loss or a shutdown" {
  with_server(() => {
    _ = send("ann", "set argon 400\nopen argon\nclose argon\nopen oxygen\n")
    restart_after(each(Stop.all))
    expect open_valves() == ["oxygen"]
    expect ask("pressures").starts_with("ok manifold=400 ")
    expect ask("open hydrogen").starts_with("error interlock")
  })
}

test "a journal that has lost its end doesn't reopen a valve that was closed" {
  with_server(() => {
    _ = send("ann", "set methane 500\nopen methane\n")
    paths = ["data/journal.0", "data/journal.1"]
    earlier = paths.map(path => scenarios.read_file_bytes(path) else [])
    _ = send("ann", "close methane\nopen vent\nclose vent\n")
    send_sigterm()
    for i, path in paths { write_file(path, earlier[i]) }

    since = checkpoint()
    start([])
    expect since.exit_codes() == [4]
    expect since.was_logged("the journal has only 2 of its 5 records")

    // A technician can accept the loss.
    scenarios.remove_file("data/journal.count")
    start([])
    expect open_valves() == ["methane"]
  })
}

test "of an oxidizer and a fuel that are asked for at once, just one opens" {
  with_server(() => {
    valves = ["oxygen", "methane"]
    replies = simulate(only: [], () => tasks.map(valves, valve => ask("open {valve}")))
    expect replies.count(reply => reply.starts_with("error interlock")) == 1
    expect open_valves() == [if replies[0].starts_with("ok") { "oxygen" } else { "methane" }]
  })
}

// Resumes the recipe, and returns the status once it has had time to end.
fn status_after_resume() -> Text {
  expect ask("resume").starts_with("ok running")
  wait(20s)
  ask("status")
}

test "the sample recipes run to their ends" {
  with_server(() => {
    for (name, pressure) in [("methane-in-air", 1000), ("purge", 101)] {
      start_recipe(name)
      wait(20s)
      expect ask("status") == "ok finished {name}"
      expect ask("pressures").starts_with("ok manifold={pressure} ")
      expect open_valves() == []
    }
  })
}

test "the blend follows a recipe, a venting and a top-up, and comes back after a restart" {
  with_server(() => {
    expect ask("blend") == "ok {pure_nitrogen}"
    start_recipe("methane-in-air")
    wait(20s)
    expect ask("blend") == "ok {methane_in_air_blend}"
    expect ask("open methane")
      == "error interlock: methane would meet 210000 ppm of oxidizer, over its limit of 10000"

    make_moves(["open vent", "close vent"])
    expect ask("blend") == "ok {methane_in_air_blend.replace("manifold=1000", "manifold=101")}"

    make_moves(["open nitrogen", "close nitrogen"])
    diluted =
      "ok manifold=790 oxygen=26848 nitrous=0 methane=2557 hydrogen=0 nitrogen=970595 argon=0"
    expect ask("blend") == diluted
    restart_after(each(Stop.all))
    expect ask("blend") == diluted

    make_moves(["open vacuum", "close vacuum"])
    expect ask("blend") == "ok {no_blend}"
  })
}

// Kills the controller once methane-in-air has let its methane in, and swaps that for hydrogen.
fn swap_methane_for_hydrogen() {
  start_recipe("methane-in-air")
  wait(8700ms)
  restart_after(:kill)
  expect ask("status") == "ok interrupted methane-in-air step 9/13 (open nitrogen)"
  make_moves(["open vacuum", "close vacuum", "set hydrogen 20", "open hydrogen", "close hydrogen"])
}

const needs_methane = "needs blend methane >= 1000000, but it is 0"

test "methane-in-air doesn't go on with hydrogen in place of its methane" {
  with_server(() => {
    swap_methane_for_hydrogen()
    expect ask("preview") == "ok holds methane-in-air step 9/13 (open nitrogen): {needs_methane}"
    for _ in 0..3 {
      expect ask("resume") == "error interlock: step 9: {needs_methane}"
      wait(20s)
      expect open_valves() == []
      expect ask("blend").starts_with("ok manifold=20 oxygen=0 ")
    }
  })
}

test "methane-in-air doesn't start with a line left open" {
  with_server(() => {
    (gas, settings) = each(
      ("oxygen", "oxygen=150 nitrous=0 methane=0 hydrogen=0 nitrogen=0 argon=0"),
      ("methane", "oxygen=0 nitrous=0 methane=150 hydrogen=0 nitrogen=0 argon=0"),
      ("nitrogen", "oxygen=0 nitrous=0 methane=0 hydrogen=0 nitrogen=150 argon=0"),
    )
    make_moves(["set {gas} 150", "open {gas}"])
    _ = ask("load methane-in-air")
    expect ask("start") == "error interlock: step 1: needs {gas} closed, but it is open"

    wait(20s)
    expect ask("pressures") == "ok manifold=150 {settings}"
    expect open_valves() == [gas]

    make_moves(["close {gas}"])
    expect ask("preview") == "ok finishes methane-in-air {methane_in_air_blend}"
  })
}

test "methane-in-air waits for a line that was opened partway to be closed" {
  with_server(() => {
    start_recipe("methane-in-air")
    wait(400ms)
    make_moves(["open oxygen"])
    expect status_after_resume()
      == "ok held methane-in-air step 3/13 (set oxygen 1000): needs oxygen closed, but it is open"
    expect ask("pressures").starts_with("ok manifold=101 oxygen=0 ")
    expect open_valves() == ["oxygen"]

    make_moves(["close oxygen"])
    expect status_after_resume() == "ok finished methane-in-air"
    expect ask("blend") == "ok {methane_in_air_blend}"
  })
}

test "a purge doesn't run with the vacuum open" {
  with_server(() => {
    _ = ask("open vacuum")
    start_recipe("purge")
    wait(20s)
    expect ask("status")
      == "ok held purge step 2/7 (open vent): needs vacuum closed, but it is open"
  })
}

const purge_wait = "step 4/7 (wait 10)"

test "a purge doesn't finish on hydrogen that was let in during its wait" {
  with_server(() => {
    run_until("purge", purge_wait)
    restart_after(:kill)
    make_moves(["set hydrogen 400", "open hydrogen"])
    expect status_after_resume().starts_with("ok held purge ")

    make_moves(["close hydrogen"])
    expect status_after_resume()
      == "ok held purge step 7/7 (wait 0): needs blend nitrogen >= 1000000, but it is 0"
    expect open_valves() == []

    make_moves(["open vent", "open nitrogen", "close nitrogen", "close vent"])
    expect status_after_resume() == "ok finished purge"
    expect ask("blend") == "ok {pure_nitrogen}"
  })
}

test "a purge doesn't finish with the vacuum open" {
  with_server(() => {
    run_until("purge", purge_wait)
    make_moves(["open vacuum"])
    expect status_after_resume()
      == "ok held purge step 7/7 (wait 0): needs vacuum closed, but it is open"
    expect open_valves() == ["vacuum"]
  })
}

test "a purge flushes hydrogen out, unless its nitrogen has been turned off" {
  with_server(() => {
    make_moves(["set hydrogen 400", "open hydrogen", "close hydrogen"])
    _ = ask("load purge")
    expect ask("preview") == "ok finishes purge {pure_nitrogen}"

    _ = ask("start")
    wait(500ms)
    if each(false, true) {
      expect ask("pause").ends_with("(open vent)")
      make_moves(["set nitrogen 0"])
      expect status_after_resume()
        == "ok held purge step 3/7 (open nitrogen): needs nitrogen >= 102, but it is 0"
      make_moves(["set nitrogen 102"])
    }

    expect status_after_resume() == "ok finished purge"
    expect ask("blend") == "ok {pure_nitrogen}"
  })
}

test "a wait takes its whole time, and nothing replaces the recipe meanwhile" {
  with_server(() => {
    start_recipe("top-up")
    expect ask("load purge") == "error underway: finish or abort the recipe first"
    expect ask("start") == "error underway: finish or abort the recipe first"
    wait(60s)
    expect ask("status") == "ok running top-up step 3/4 (wait 60)"
    wait(2s)
    expect ask("status") == "ok finished top-up"
  })
}

test "a recipe holds at a step whose interlock fails" {
  with_server(() => {
    _ = ask("open vent")
    start_recipe("top-up")
    wait(5s)
    expect ask("status")
      == "ok held top-up step 2/4 (open argon): needs vent closed, but it is open"
    expect open_valves() == ["vent"]
  })
}

const top = "set argon 202\nopen argon\nclose argon\nwait 1 when blend argon >= 600000"

test "a recipe holds for a blend, across a restart, until it's corrected" {
  with_server(() => {
    write_file("recipes/top.recipe", top)
    _ = send("ann", "load top\nstart\n")
    wait(2s)
    place = "top step 4/4 (wait 1): needs blend argon >= 600000, but it is 500000"
    expect send("ann", "") == "event held {place}\n"

    restart_after(:kill)
    expect ask("status") == "ok interrupted {place}"
    make_moves(["set argon 303", "open argon", "close argon"])
    expect ask("preview")
      == "ok finishes top manifold=303 oxygen=0 nitrous=0 methane=0 hydrogen=0 nitrogen=333333 argon=666667"
    expect ask("resume") == "ok running top step 4/4 (wait 1)"
  })
}

test "a bad condition on the blend makes a recipe unloadable" {
  with_server(() => {
    for condition in ["vent <= 5", "manifold <= 5", "argon <= 1000001"] {
      write_file("recipes/bad.recipe", "wait 1 when blend {condition}")
      expect ask("load bad").starts_with("error recipe: bad.recipe: line 1: ")
    }
  })
}

test "a preview gives the final blend, and changes nothing" {
  with_server(() => {
    expect ask("preview") == "error no-recipe: load one first"
    expect ask("load methane-in-air") == "ok ready methane-in-air"
    expect ask("preview") == "ok finishes methane-in-air {methane_in_air_blend}"
    expect ask("blend") == "ok {pure_nitrogen}"
    expect ask("status") == "ok ready methane-in-air"
  })
}

test "a preview names the step that would hold, with the reason that the status then gives" {
  with_server(() => {
    write_file(
      "recipes/rich.recipe",
      "set hydrogen 200\nopen hydrogen\nclose hydrogen\nopen oxygen",
    )
    _ = ask("load rich")
    place = "rich step 4/4 (open oxygen): {too_much_fuel(495_000)}"
    expect ask("preview") == "ok holds {place}"

    _ = ask("start")
    wait(3s)
    expect ask("status") == "ok held {place}"
    expect ask("resume") == "error interlock: step 4: {too_much_fuel(495_000)}"

    make_moves(["open vacuum"])
    expect ask("preview") == "ok finishes rich {no_blend}"
    expect ask("resume") == "ok running rich step 4/4 (open oxygen)"
    wait(1s)
    expect ask("status") == "ok finished rich"

    // Once it has finished, the preview is from the top again.
    expect ask("preview")
      == "ok holds rich step 2/4 (open hydrogen): oxidizer oxygen and fuel hydrogen would be open together"
  })
}

test "`blend` and `preview` don't disturb a running recipe, and work while the disk is failing" {
  with_server(() => {
    run_until("top-up", top_up_wait)
    wait(50s)
    if each(false, true) {
      set_disk_fault(each(:full, :error))
      expect ask("open vacuum").starts_with("error journal")
    }

    topped_up = "manifold=300 oxygen=0 nitrous=0 methane=0 hydrogen=0 nitrogen=336667 argon=663333"
    expect ask("blend") == "ok {topped_up}"
    expect ask("preview") == "ok finishes top-up {topped_up}"

    set_disk_fault(:ok)
    wait(10s)
    expect ask("status") == "ok finished top-up"
  })
}

test "a recipe that can't be loaded says why, and can't be started" {
  with_server(() => {
    write_file("recipes/typo.recipe", "\u{feff}open argon\nset vent 3\n")
    write_file("recipes/huge.recipe", "#".repeat((1 << 20) + 1))
    expect ask("load typo") == "error recipe: typo.recipe: line 2: vent has no regulator"
    expect ask("load absent") == "error recipe: absent.recipe: no such file or folder"
    expect ask("load huge").starts_with("error recipe: huge.recipe: ")
    expect ask("load ../data/journal").starts_with("error syntax: a recipe's name is")
    expect ask("status") == "ok empty"
    expect ask("start") == "error no-recipe: load one first"
  })
}

test "a paused recipe moves nothing, and its wait starts over when it's resumed" {
  with_server(() => {
    run_until("top-up", top_up_wait)
    wait(50s)
    expect ask("pause") == "ok paused top-up step 3/4 (wait 60)"
    wait(5m)
    expect open_valves() == ["argon"]

    expect ask("resume") == "ok running top-up step 3/4 (wait 60)"
    wait(59s)
    expect ask("resume") == "ok running top-up step 3/4 (wait 60)"  // This changes nothing.
    wait(2s)
    expect ask("status") == "ok finished top-up"
  })
}

test "a hand move pauses a running recipe, unless the move is refused" {
  with_server(() => {
    run_until("top-up", top_up_wait)
    expect ask("set argon 5000").starts_with("error interlock")
    expect ask("status").starts_with("ok running")
    expect ask("close argon") == "ok manifold=300"
    expect ask("status")
      == "ok paused top-up step 3/4 (wait 60): needs argon open, but it is closed"
  })
}

test "an interrupted recipe is reported, and waits to be resumed" {
  with_server(() => {
    run_until("top-up", top_up_wait)
    write_file("recipes/top-up.recipe", "open oxygen")  // The run keeps the steps that it loaded.
    since = checkpoint()
    restart_after(each(Stop.all))
    expect since.was_logged("interrupted top-up step 3/4 (wait 60)")

    wait(5m)
    expect ask("status") == "ok interrupted top-up step 3/4 (wait 60)"
    expect open_valves() == ["argon"]

    expect ask("resume") == "ok running top-up step 3/4 (wait 60)"
    wait(61s)
    expect ask("status") == "ok finished top-up"
    expect open_valves() == []
  })
}

test "a resume names the failing condition, and works after a hand correction" {
  with_server(() => {
    run_until("top-up", top_up_wait)
    _ = ask("close argon")
    restart_after(:power_loss)
    expect ask("resume") == "error interlock: step 3: needs argon open, but it is closed"

    _ = ask("open argon")
    wait(5m)
    expect ask("status") == "ok interrupted top-up step 3/4 (wait 60)"
    expect ask("resume") == "ok running top-up step 3/4 (wait 60)"
  })
}

test "a resume checks the regulators and the pressure that were rebuilt" {
  with_server(() => {
    write_file("recipes/hold.recipe", "wait 60 when manifold >= 400 and argon <= 50")
    _ = send("ann", "set argon 400\nopen argon\nclose argon\nset argon 50\n")
    start_recipe("hold")
    _ = ask("set argon 51")
    restart_after(:power_loss)
    expect ask("resume") == "error interlock: step 1: needs argon <= 50, but it is 51"

    _ = ask("set argon 50")
    restart_after(:power_loss)
    expect ask("resume") == "ok running hold step 1/1 (wait 60)"

    _ = send("bo", "open vent\nclose vent\n")
    restart_after(:power_loss)
    expect ask("resume") == "error interlock: step 1: needs manifold >= 400, but it is 101"
  })
}

test "an aborted recipe stays aborted after a crash" {
  with_server(() => {
    run_until("top-up", top_up_wait)
    expect ask("abort") == "ok ready top-up"
    restart_after(:power_loss)
    for command in ["pause", "resume", "abort"] {
      expect ask(command) == "error not-underway: no recipe is underway"
    }

    expect open_valves() == []
  })
}

test "an abort shuts off a flush, and it stays off after a restart" {
  with_server(() => {
    run_recipe("flow", flow)
    expect send("ann", "abort\n") == "ok ready flow\nevent ready flow\n"
    for is_restarted in [false, true] {
      if is_restarted { restart_after(each(Stop.all)) }
      expect open_valves() == ["vent"]
      expect ask("pressures")
        == "ok manifold=101 oxygen=0 nitrous=0 methane=0 hydrogen=300 nitrogen=0 argon=0"
      expect ask("blend")
        == "ok manifold=101 oxygen=0 nitrous=0 methane=0 hydrogen=1000000 nitrogen=0 argon=0"
      expect ask("status") == "ok ready flow"
    }
  })
}

test "a word too many is explained, does nothing, and doesn't close the connection" {
  with_server(() => {
    run_recipe("flow", "set hydrogen 300\nopen hydrogen\nwait 600\nclose hydrogen")
    for line in ["abort flow", "pause flow", "start flow", "status x", "valves all"] {
      (command, _) = line.cut(' ')
      expect send("ann", "{line}\n") == "error syntax: {command} takes no arguments\n"
      expect send("ann", "status\n") == "ok running flow step 3/4 (wait 600)\n"
    }

    expect send("ann", "abort\n") == "ok ready flow\nevent ready flow\n"
    reply = write_bytes("ann", "GET / HTTP/1.1\n", 1s)
    expect reply.bytes() == "error unknown-command\n" and reply.is_closed()
  })
}

test "a pause closes nothing, and an abort also closes a line that a technician opened" {
  with_server(() => {
    run_recipe("fill", "set argon 202\nopen argon\nwait 600")
    expect ask("pause") == "ok paused fill step 3/3 (wait 600)"
    expect open_valves() == ["argon"]

    make_moves(["set methane 404", "open methane"])
    expect ask("abort") == "ok ready fill"
    expect open_valves() == []
    expect ask("blend")
      == "ok manifold=404 oxygen=0 nitrous=0 methane=500000 hydrogen=0 nitrogen=250000 argon=250000"
  })
}

test "an abort closes the lines in order, so an inert gas flushes last" {
  with_server(() => {
    make_moves(["open vent", "set argon 200", "set nitrogen 300", "set methane 500"])
    make_moves(["open argon", "open nitrogen", "open methane"])
    expect ask("blend")
      == "ok manifold=500 oxygen=0 nitrous=0 methane=1000000 hydrogen=0 nitrogen=0 argon=0"

    run_recipe("idle", "wait 600")
    expect ask("abort") == "ok ready idle"
    expect open_valves() == ["vent"]
    expect ask("blend")
      == "ok manifold=101 oxygen=0 nitrous=0 methane=0 hydrogen=0 nitrogen=0 argon=1000000"
  })
}

test "an abort shuts off an interrupted recipe's gas, and leaves the outlets open" {
  with_server(() => {
    run_recipe("flow", flow)
    restart_after(:kill)
    expect ask("status") == "ok interrupted flow step 4/5 (wait 600)"
    expect open_valves() == ["hydrogen", "vent"]

    make_moves(["open vacuum"])
    expect ask("abort") == "ok ready flow"
    expect open_valves() == ["vent", "vacuum"]
    expect ask("blend") == "ok {no_blend}"
  })
}

test "an abort shuts off a held recipe's gas, and the recipe can be started again" {
  with_server(() => {
    run_recipe("stuck", "set oxygen 300\nopen oxygen\nopen methane")
    expect ask("status").starts_with("ok held stuck step 3/3 ")
    expect open_valves() == ["oxygen"]

    expect ask("abort") == "ok ready stuck"
    expect open_valves() == []
    expect ask("blend")
      == "ok manifold=300 oxygen=663333 nitrous=0 methane=0 hydrogen=0 nitrogen=336667 argon=0"
    expect ask("start") == "ok running stuck step 1/3 (set oxygen 300)"
  })
}

test "finishing closes nothing, and nor does an abort with no recipe underway" {
  with_server(() => {
    run_recipe("leave", "set argon 202\nopen argon")
    expect ask("status") == "ok finished leave"
    expect open_valves() == ["argon"]
    expect ask("abort") == "error not-underway: no recipe is underway"
    expect open_valves() == ["argon"]
  })
}

test "of two technicians who abort at once, just one does, and both then find the gas off" {
  with_server(() => {
    run_recipe("flow", flow)
    names = ["ann", "bo"]
    heard = simulate(only: [], () => tasks.map(names, name => send(name, "abort\nvalves\n")))
    expect heard.count(lines => lines.contains("ok ready flow")) == 1
    expect heard.count(lines => lines.contains("error not-underway")) == 1
    expect heard.all(lines => lines.contains(all_closed.replace("vent=closed", "vent=open")))
  })
}

test "every technician hears when a running recipe stops" {
  with_server(() => {
    expect send("watcher", "load top-up\nstart\n")
      == "ok ready top-up\nok running top-up step 1/4 (set argon 300)\n"
    wait(2s)
    paused = "paused top-up step 3/4 (wait 60)\n"
    expect send("ann", "pause\nresume\n")
      == "ok {paused}event {paused}ok running top-up step 3/4 (wait 60)\n"
    wait(62s)
    expect send("watcher", "") == "event {paused}event finished top-up\n"
    expect send("newcomer", "") == ""
  })
}

test "a technician who connects after a crash is told of the interrupted recipe" {
  with_server(() => {
    run_until("top-up", top_up_wait)
    restart_after(:kill)
    expect send("ann", "") == "event interrupted top-up step 3/4 (wait 60)\n"
  })
}

test "a technician who connects is told of a recipe that's paused, held or stalled" {
  with_server(() => {
    _ = ask("open vent")
    start_recipe("top-up")
    expect send("ann", "pause\n").starts_with("ok paused")
    expect send("bo", "") == "event paused top-up step 1/4 (set argon 300)\n"

    set_disk_fault(:full)
    _ = ask("resume")
    wait(1s)
    expect send("cy", "") == "event stalled top-up step 1/4 (set argon 300)\n"

    set_disk_fault(:ok)
    _ = ask("resume")
    wait(1s)
    expect send("di", "").starts_with("event held top-up step 2/4 (open argon): ")
  })
}

test "a technician may stay silent for a day" {
  with_server(() => {
    expect send("ann", "status\n") == "ok empty\n"
    wait(24h, jumps: 10)
    expect send("ann", "status\n") == "ok empty\n"
  })
}

test "the longest name and the largest file make a recipe, and a longer name doesn't" {
  with_server(() => {
    name = "a".repeat(64)
    write_file("recipes/{name}.recipe", "wait 1 #".pad_end(1 << 20))
    expect ask("load {name}") == "ok ready {name}"
    expect ask("load {name}a").starts_with("error syntax: a recipe's name is")
  })
}
