// The scenes in scenes/ run the real main on a simulated network, disk and clock. This file starts
// it for them, and has the recipes and the steps that several of them use.
import server/scenarios {
  close, kill, power_loss, send_sigterm, start, wait, write_bytes, write_file,
}
import ./samples { methane_in_air, purge }

pub const all_closed = "ok oxygen=closed nitrous=closed methane=closed hydrogen=closed "
  + "nitrogen=closed argon=closed vent=closed vacuum=closed"

pub const no_blend = "manifold=0 oxygen=0 nitrous=0 methane=0 hydrogen=0 nitrogen=0 argon=0"

const top_up = """
  set argon 300
  open argon when vent closed
  wait 60 when argon open
  close argon
  """

pub const top_up_wait = "step 3/4 (wait 60)"  // The argon is open by then.

pub const flow = "set hydrogen 300\nopen vent\nopen hydrogen\nwait 600\nclose hydrogen"

pub fn with_server(scene: fn()) {
  files: [(Str, [u8])] = [
    ("recipes/methane-in-air.recipe", methane_in_air),
    ("recipes/purge.recipe", purge),
    ("recipes/top-up.recipe", top_up.bytes),
  ]
  scenarios.run(main, settings: ["--listen", "127.0.0.1:8090"], files: files, scene)
}

// Sends text on the named connection, which stays open, and returns what arrives within a second.
pub fn send(connection: Str, text: Str) -> Text {
  write_bytes(connection, text, 1s).bytes().utf8_lossy()
}

// Sends one command on a connection of its own, and returns the reply without any events.
pub fn ask(command: Str) -> Text {
  received = send(command, "{command}\n")
  close(command)
  received.lines().filter(line => not line.starts_with("event ")).join("\n")
}

pub fn open_valves() -> List<Text> {
  ask("valves").words().filter_map(word => copy (try word.strip_suffix("=open")))
}

pub fn make_moves(commands: [Str]) {
  for command in commands { expect ask(command).starts_with("ok manifold=") }
}

pub type Stop = kill | power_loss | shutdown

pub fn restart_after(stop: Stop) {
  match stop {
    :kill => kill()
    :power_loss => power_loss()
    :shutdown => send_sigterm()
  }

  start([])
}

pub fn start_recipe(name: Str) {
  expect ask("load {name}") == "ok ready {name}"
  expect ask("start").starts_with("ok running {name} step 1/")
}

// Starts a recipe, and returns 2 s later, when it has to be running this step.
pub fn run_until(name: Str, step: Str) {
  start_recipe(name)
  wait(2s)
  expect ask("status") == "ok running {name} {step}"
}

// Starts a recipe with these steps, and gives it time to reach its wait or its end.
pub fn run_recipe(name: Str, steps: Str) {
  write_file("recipes/{name}.recipe", steps)
  start_recipe(name)
  wait(2s)
}

pub fn too_much_fuel(ppm: Int) -> Text {
  "oxygen would meet {ppm} ppm of fuel, over its limit of 40000"
}
