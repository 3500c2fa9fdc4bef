// These tests run the real main on a simulated network, disk and clock.
import server/scenarios {
  checkpoint, close, kill, main_host, power_loss, send_sigterm, set_disk_fault, start, wait,
  write_bytes, write_file,
}
import ./samples { methane_in_air, methane_in_air_blend, pure_nitrogen, purge }

with scenarios

const all_closed = "ok oxygen=closed nitrous=closed methane=closed hydrogen=closed "
  + "nitrogen=closed argon=closed vent=closed vacuum=closed"

pub const no_blend = "manifold=0 oxygen=0 nitrous=0 methane=0 hydrogen=0 nitrogen=0 argon=0"

const top_up = """
  set argon 300
  open argon when vent closed
  wait 60 when argon open
  close argon
  """

pub const top_up_wait = "step 3/4 (wait 60)"  // The argon is open by then.

pub const flow = "set hydrogen 300\nopen vent\nopen hydrogen\nwait 600\nclose hydrogen"

pub fn with_server(scene: fn()) {
  files: [(Str, [u8])] = [
    ("recipes/methane-in-air.recipe", methane_in_air),
    ("recipes/purge.recipe", purge),
    ("recipes/top-up.recipe", top_up.bytes),
  ]
  scenarios.run(main, settings: ["--listen", "127.0.0.1:8090"], files: files, scene)
}

// Sends text on the named connection, which stays open, and returns what arrives within a second.
pub fn send(connection: Str, text: Str) -> Text {
  write_bytes(connection, text, 1s).bytes().utf8_lossy()
}

// Sends one command on a connection of its own, and returns the reply without any events.
pub fn ask(command: Str) -> Text {
  received = send(command, "{command}\n")
  close(command)
  received.lines().filter(line => not line.starts_with("event ")).join("\n")
}

pub fn open_valves() -> List<Text> {
  ask("valves").words().filter_map(word => copy (try word.strip_suffix("=open")))
}

pub fn make_moves(commands: [Str]) {
  for command in commands { expect ask(command).starts_with("ok manifold=") }
}

pub type Stop = kill | power_loss | shutdown

pub fn restart_after(stop: Stop) {
  match stop {
    :kill => kill()
    :power_loss => power_loss()
    :shutdown => send_sigterm()
  }

  start([])
}

pub fn start_recipe(name: Str) {
  expect ask("load {name}") == "ok ready {name}"
  expect ask("start").starts_with("ok running {name} step 1/")
}

// Starts a recipe, and returns 2 s later, when it has to be running this step.
pub fn run_until(name: Str, step: Str) {
  start_recipe(name)
  wait(2s)
  expect ask("status") == "ok running {name} {step}"
}

// Starts a recipe with these steps, and gives it time to reach its wait or its end.
pub fn run_recipe(name: Str, steps: Str) {
  write_file("recipes/{name}.recipe", steps)
  start_recipe(name)
  wait(2s)
}

pub fn too_much_fuel(ppm: Int) -> Text {
  "oxygen would meet {ppm} ppm of fuel, over its limit of 40000"
}

test "a command may come in pieces, in any case, and among blank lines" {
  with_server(() => {
    expect send("ann", "val") == ""
    expect send("ann", "ves\n\n  VALVES \r\n") == "{all_closed}\n{all_closed}\n"
  })
}

test "a line that isn't a command closes the connection" {
  with_server(() => {
    reply = write_bytes("page", "POST / HTTP/1.1\r\n\r\nvalves\n", 1s)
    expect reply.bytes() == "error unknown-command\n"
    expect reply.is_closed()
    expect write_bytes("binary", [0xff, 0xfe, '\n'], 1s).is_closed()
  })
}

test "a line that's too long closes the connection" {
  with_server(() => {
    expect send("ann", "{"valves".pad_end(255)}\n") == "{all_closed}\n"
    reply = write_bytes("ann", "valves".pad_end(256) + "\n", 1s)
    expect reply.bytes() == "error too-long: a line can have 256 bytes\n"
    expect reply.is_closed()
  })
}

test "a shutdown doesn't wait long for an idle technician" {
  with_server(() => {
    expect send("ann", "valves\n") == "{all_closed}\n"
    since = checkpoint()
    send_sigterm()
    expect since.exit_codes() == [0]
    expect checkpoint().at - since.at < 1000
  })
}

test "technicians move valves by hand, within the interlocks" {
  with_server(() => {
    expect ask("set methane 150") == "ok manifold=101"
    expect ask("open methane") == "ok manifold=150"
    expect ask("open oxygen")
      == "error interlock: oxidizer oxygen and fuel methane would be open together"
    expect ask("set methane 1001")
      == "error interlock: the manifold would reach 1001 kPa, over its limit of 1000"
    expect open_valves() == ["methane"]
    expect ask("pressures")
      == "ok manifold=150 oxygen=0 nitrous=0 methane=150 hydrogen=0 nitrogen=0 argon=0"
  })
}

test "oxygen is refused until the fuel has been diluted to 4%" {
  with_server(() => {
    make_moves([
      "open vacuum", "close vacuum", "set hydrogen 20", "open hydrogen", "close hydrogen",
    ])
    make_moves(["set oxygen 1000", "set argon 499", "open argon"])
    expect ask("open oxygen") == "error interlock: {too_much_fuel(40_080)}"

    make_moves(["set argon 500", "open oxygen"])
    expect ask("blend")
      == "ok manifold=1000 oxygen=500000 nitrous=0 methane=0 hydrogen=20000 nitrogen=0 argon=480000"
  })
}

test "oxygen can't sweep fuel out, but an inert gas can" {
  with_server(() => {
    make_moves(["set methane 500", "open methane", "close methane", "open vent", "set oxygen 300"])
    expect ask("open oxygen") == "error interlock: {too_much_fuel(798_000)}"

    swept = no_blend.replace("manifold=0", "manifold=300")
    for gas in ["argon", "nitrogen", "oxygen"] {
      make_moves(["set {gas} 300", "open {gas}"])
      expect ask("blend") == "ok {swept.replace("{gas}=0", "{gas}=1000000")}"
    }
  })
}

test "a mistake in a move is explained" {
  with_server(() => {
    expect ask("open").starts_with("error syntax: a move is")
    expect send("ann", "open\nvalves\n").ends_with("\n{all_closed}\n")  // It stays connected.
    expect ask("open helium").starts_with("error syntax: the valves are oxygen, nitrous,")
    expect ask("set vent 5") == "error syntax: vent has no regulator"
    for kpa in ["-1", "20001", "1.5", "99999999999999999999"] {
      expect ask("set argon {kpa}").starts_with("error syntax: a pressure is")
    }
  })
}

test "the panel is rebuilt after a kill, a power loss or a shutdown" {
  with_server(() => {
    _ = send("ann", "set argon 400\nopen argon\nclose argon\nopen oxygen\n")
    restart_after(each(Stop.all))
    expect open_valves() == ["oxygen"]
    expect ask("pressures").starts_with("ok manifold=400 ")
    expect ask("open hydrogen").starts_with("error interlock")
  })
}

test "a journal that has lost its end doesn't reopen a valve that was closed" {
  with_server(() => {
    _ = send("ann", "set methane 500\nopen methane\n")
    paths = ["data/journal.0", "data/journal.1"]
    earlier = paths.map(path => scenarios.read_file_bytes(path) else [])
    _ = send("ann", "close methane\nopen vent\nclose vent\n")
    send_sigterm()
    for i, path in paths { write_file(path, earlier[i]) }

    since = checkpoint()
    start([])
    expect since.exit_codes() == [4]
    expect since.was_logged("the journal has only 2 of its 5 records")

    // A technician can accept the loss.
    scenarios.remove_file("data/journal.count")
    start([])
    expect open_valves() == ["methane"]
  })
}

test "of an oxidizer and a fuel that are asked for at once, just one opens" {
  with_server(() => {
    valves = ["oxygen", "methane"]
    replies = simulate(only: [], () => tasks.map(valves, valve => ask("open {valve}")))
    expect replies.count(reply => reply.starts_with("error interlock")) == 1
    expect open_valves() == [if replies[0].starts_with("ok") { "oxygen" } else { "methane" }]
  })
}

test "an aborted recipe stays aborted after a crash" {
  with_server(() => {
    run_until("top-up", top_up_wait)
    expect ask("abort") == "ok ready top-up"
    restart_after(:power_loss)
    for command in ["pause", "resume", "abort"] {
      expect ask(command) == "error not-underway: no recipe is underway"
    }

    expect open_valves() == []
  })
}

test "an abort shuts off a flush, and it stays off after a restart" {
  with_server(() => {
    run_recipe("flow", flow)
    expect send("ann", "abort\n") == "ok ready flow\nevent ready flow\n"
    for is_restarted in [false, true] {
      if is_restarted { restart_after(each(Stop.all)) }
      expect open_valves() == ["vent"]
      expect ask("pressures")
        == "ok manifold=101 oxygen=0 nitrous=0 methane=0 hydrogen=300 nitrogen=0 argon=0"
      expect ask("blend")
        == "ok manifold=101 oxygen=0 nitrous=0 methane=0 hydrogen=1000000 nitrogen=0 argon=0"
      expect ask("status") == "ok ready flow"
    }
  })
}

test "a word too many is explained, does nothing, and doesn't close the connection" {
  with_server(() => {
    run_recipe("flow", "set hydrogen 300\nopen hydrogen\nwait 600\nclose hydrogen")
    for line in ["abort flow", "pause flow", "start flow", "status x", "valves all"] {
      (command, _) = line.cut(' ')
      expect send("ann", "{line}\n") == "error syntax: {command} takes no arguments\n"
      expect send("ann", "status\n") == "ok running flow step 3/4 (wait 600)\n"
    }

    expect send("ann", "abort\n") == "ok ready flow\nevent ready flow\n"
    reply = write_bytes("ann", "GET / HTTP/1.1\n", 1s)
    expect reply.bytes() == "error unknown-command\n" and reply.is_closed()
  })
}

test "a pause closes nothing, and an abort also closes a line that a technician opened" {
  with_server(() => {
    run_recipe("fill", "set argon 202\nopen argon\nwait 600")
    expect ask("pause") == "ok paused fill step 3/3 (wait 600)"
    expect open_valves() == ["argon"]

    make_moves(["set methane 404", "open methane"])
    expect ask("abort") == "ok ready fill"
    expect open_valves() == []
    expect ask("blend")
      == "ok manifold=404 oxygen=0 nitrous=0 methane=500000 hydrogen=0 nitrogen=250000 argon=250000"
  })
}

test "an abort closes the lines in order, so an inert gas flushes last" {
  with_server(() => {
    make_moves(["open vent", "set argon 200", "set nitrogen 300", "set methane 500"])
    make_moves(["open argon", "open nitrogen", "open methane"])
    expect ask("blend")
      == "ok manifold=500 oxygen=0 nitrous=0 methane=1000000 hydrogen=0 nitrogen=0 argon=0"

    run_recipe("idle", "wait 600")
    expect ask("abort") == "ok ready idle"
    expect open_valves() == ["vent"]
    expect ask("blend")
      == "ok manifold=101 oxygen=0 nitrous=0 methane=0 hydrogen=0 nitrogen=0 argon=1000000"
  })
}

test "an abort shuts off an interrupted recipe's gas, and leaves the outlets open" {
  with_server(() => {
    run_recipe("flow", flow)
    restart_after(:kill)
    expect ask("status") == "ok interrupted flow step 4/5 (wait 600)"
    expect open_valves() == ["hydrogen", "vent"]

    make_moves(["open vacuum"])
    expect ask("abort") == "ok ready flow"
    expect open_valves() == ["vent", "vacuum"]
    expect ask("blend") == "ok {no_blend}"
  })
}

test "an abort shuts off a held recipe's gas, and the recipe can be started again" {
  with_server(() => {
    run_recipe("stuck", "set oxygen 300\nopen oxygen\nopen methane")
    expect ask("status").starts_with("ok held stuck step 3/3 ")
    expect open_valves() == ["oxygen"]

    expect ask("abort") == "ok ready stuck"
    expect open_valves() == []
    expect ask("blend")
      == "ok manifold=300 oxygen=663333 nitrous=0 methane=0 hydrogen=0 nitrogen=336667 argon=0"
    expect ask("start") == "ok running stuck step 1/3 (set oxygen 300)"
  })
}

test "finishing closes nothing, and nor does an abort with no recipe underway" {
  with_server(() => {
    run_recipe("leave", "set argon 202\nopen argon")
    expect ask("status") == "ok finished leave"
    expect open_valves() == ["argon"]
    expect ask("abort") == "error not-underway: no recipe is underway"
    expect open_valves() == ["argon"]
  })
}

test "of two technicians who abort at once, just one does, and both then find the gas off" {
  with_server(() => {
    run_recipe("flow", flow)
    names = ["ann", "bo"]
    heard = simulate(only: [], () => tasks.map(names, name => send(name, "abort\nvalves\n")))
    expect heard.count(lines => lines.contains("ok ready flow")) == 1
    expect heard.count(lines => lines.contains("error not-underway")) == 1
    expect heard.all(lines => lines.contains(all_closed.replace("vent=closed", "vent=open")))
  })
}

test "every technician hears when a running recipe stops" {
  with_server(() => {
    expect send("watcher", "load top-up\nstart\n")
      == "ok ready top-up\nok running top-up step 1/4 (set argon 300)\n"
    wait(2s)
    paused = "paused top-up step 3/4 (wait 60)\n"
    expect send("ann", "pause\nresume\n")
      == "ok {paused}event {paused}ok running top-up step 3/4 (wait 60)\n"
    wait(62s)
    expect send("watcher", "") == "event {paused}event finished top-up\n"
    expect send("newcomer", "") == ""
  })
}

test "a technician who connects after a crash is told of the interrupted recipe" {
  with_server(() => {
    run_until("top-up", top_up_wait)
    restart_after(:kill)
    expect send("ann", "") == "event interrupted top-up step 3/4 (wait 60)\n"
  })
}

test "a technician who connects is told of a recipe that's paused, held or stalled" {
  with_server(() => {
    _ = ask("open vent")
    start_recipe("top-up")
    expect send("ann", "pause\n").starts_with("ok paused")
    expect send("bo", "") == "event paused top-up step 1/4 (set argon 300)\n"

    set_disk_fault(:full)
    _ = ask("resume")
    wait(1s)
    expect send("cy", "") == "event stalled top-up step 1/4 (set argon 300)\n"

    set_disk_fault(:ok)
    _ = ask("resume")
    wait(1s)
    expect send("di", "").starts_with("event held top-up step 2/4 (open argon): ")
  })
}

test "a technician may stay silent for a day" {
  with_server(() => {
    expect send("ann", "status\n") == "ok empty\n"
    wait(24h, jumps: 10)
    expect send("ann", "status\n") == "ok empty\n"
  })
}
