// Runs the built controller, for what a simulation can't show: real sockets, a real disk and speed.
// It starts in an empty folder, with the program's path in PROGRAM and a free port in PORT.
import exec
import io
import net
import settings
import streams { LineReader }
import tasks

type Client { socket: net.Conn, lines: LineReader = LineReader.new(4096) }

fn Client.new(port: net.Port) -> Client { Client { socket: net.connect("127.0.0.1", port) } }

fn Client.read_line(edit self) -> Text {
  if not tasks.limit_waits(30s, () => @socket.next_line(edit @lines)) { panic("it hung up") }
  @lines.line().utf8_lossy()
}

fn Client.expect_line(edit self, expected_start: Str) {
  line = @read_line()
  if not line.starts_with(expected_start) { panic("expected {expected_start}, but got {line}") }
}

fn Client.ask(edit self, command: Str, expected_start: Str) {
  @socket.add("{command}\n")
  @expect_line(expected_start)
}

fn spawn_controller(port: net.Port) -> exec.Child {
  program = Env.get("PROGRAM") else panic("PROGRAM isn't set")
  arguments: [Text] = ["--listen", "127.0.0.1:{port}", "--data", "saved", "--recipes", "."]
  command = exec.any_program(program, arguments)
  :started(child) = exec.start(command, exec.Start { output: :pipe, error: :inherit })
    else panic("the controller didn't start")
  child
}

fn start_controller(port: net.Port) -> exec.Child {
  child = spawn_controller(port)
  if Exec.stream(child, :output)?.next() is none { panic("the controller didn't listen") }
  child
}

fn served_client(port: net.Port) -> Client {
  var client = Client(port)
  client.ask("valves", "ok oxygen=closed")
  client
}

fn serves_a_newcomer_when_full(port: net.Port) {
  var clients = List<Client>()
  for _ in 0..300 { clients.push(served_client(port)) }

  for edit client in clients[300 - 256..] { client.ask("valves", "ok oxygen=closed") }
}

// Only a real socket shows how soon a reply bounces off a client that left without waiting for it.
fn keeps_everyone_if_a_place_is_given_up(port: net.Port, last_words: Str) {
  var clients = List<Client>()
  for _ in 0..256 { clients.push(served_client(port)) }

  var flood = clients.remove(100)
  flood.socket.add("set argon 1\n".repeat(500))
  flood.expect_line("ok")
  leaver = clients.pop() else panic("there are clients")
  leaver.socket.add(last_words)
  Net.close(leaver.socket)
  clients.push(served_client(port))
  for edit client in clients { client.ask("status", "ok") }

  // This time nobody has left, and the flood's sender has been silent longest.
  for _ in 1..500 { flood.expect_line("ok") }
  clients.push(served_client(port))
  for edit client in clients { client.ask("status", "ok") }
  if Net.peek(flood.socket) is not :broken { panic("nobody was displaced") }
}

// The recipe has the most steps allowed, in a file of nearly the largest size.
fn start_largest_recipe(port: net.Port) {
  long_step = "wait 0 when vent closed{" and vent closed".repeat(63)}\n"
  io.save("big.recipe", "{long_step.repeat(997)}open methane\nwait 1\nopen oxygen\n")

  var client = Client(port)
  client.ask("load big", "ok ready big")
  client.ask("preview", "ok holds big step 1000/1000 (open oxygen): oxidizer oxygen and fuel")
  client.ask("start", "ok running big")
  client.expect_line("event held big step 1000/1000 (open oxygen): oxidizer oxygen and fuel")
}

// This one is as large, with conditions on the blend and a rise or a fall in every few steps.
fn preview_largest_blend_recipe(port: net.Port) {
  conditions = "when blend oxygen <= 0{" and blend oxygen <= 0".repeat(45)}"
  moves = ["set argon 202", "open argon", "close argon", "open vent", "close vent"]
  cycle = moves.map(move => "{move} {conditions}\n").join("")
  io.save("rinse.recipe", cycle.repeat(200))

  var client = Client(port)
  client.ask("load rinse", "ok ready rinse")
  absent = "manifold=101 oxygen=0 nitrous=0 methane=0 hydrogen=0"
  client.ask("preview", "ok finishes rinse {absent} nitrogen=0 argon=1000000")
  client.ask("blend", "ok {absent} nitrogen=1000000 argon=0")
}

fn resume_after_correction(port: net.Port) {
  var client = Client(port)
  client.expect_line("event interrupted big step 1000/1000 (open oxygen): oxidizer oxygen and fuel")
  client.ask("resume", "error interlock: step 1000: oxidizer oxygen and fuel methane")
  client.ask("close methane", "ok")
  client.ask("resume", "ok running big step 1000/1000")
  client.expect_line("event finished big")
  client.ask("valves", "ok oxygen=open nitrous=closed methane=closed")
}

// As many lines are open as can be, and the largest recipe is underway.
fn abort_largest_recipe(port: net.Port) {
  io.save("long.recipe", "wait 600 when vent closed{" and vent closed".repeat(63)}\n".repeat(1000))

  var client = Client(port)
  client.ask("load long", "ok ready long")
  client.ask("start", "ok running long")
  client.ask("pause", "ok paused long")
  client.expect_line("event paused long")
  for valve in ["oxygen", "nitrous", "nitrogen", "argon", "vent"] {
    client.ask("open {valve}", "ok")
  }

  client.ask("abort", "ok ready long")
  lines = "oxygen=closed nitrous=closed methane=closed hydrogen=closed nitrogen=closed argon=closed"
  client.ask("valves", "ok {lines} vent=open vacuum=closed")
}

// Only a real socket shows how the system reports a reset, which may come after a half close.
fn drops_a_killed_script(port: net.Port, has_finished_sending: Bool) {
  var technician = Client(port), script = Client(port)
  script.socket.add("set nitrous 1\nset nitrous 2\n".repeat(500) + "open nitrous\n")
  if has_finished_sending { Net.shutdown(script.socket) }
  script.expect_line("ok")
  net.reset(script.socket)

  // Any command that was already being run is over by the time this is answered.
  technician.ask("status", "ok")
  records = io.read("saved/journal.count")
  _ = tasks.sleep(500ms)
  if io.read("saved/journal.count") != records { panic("a killed script's commands were run") }
}

fn answers_a_script_that_has_finished_sending(port: net.Port) {
  var script = Client(port)
  script.socket.add("set argon 1\n".repeat(4000) + "open argon\n")
  Net.shutdown(script.socket)
  for _ in 0..4001 { script.expect_line("ok manifold=101") }

  var technician = Client(port)
  lines = "oxygen=closed nitrous=closed methane=closed hydrogen=closed nitrogen=closed argon=open"
  technician.ask("valves", "ok {lines}")
}

fn answers_and_stops_despite_a_backlog(port: net.Port, controller: exec.Child) {
  flood = Client(port)
  flood.socket.add("set argon 1\n".repeat(5000))
  var other = Client(port)
  other.ask("close oxygen", "ok")
  if exec.stop(controller, :term, 10s) is not :exited(0) { panic("it didn't stop cleanly") }
}

fn expect_refusal_to_start(port: net.Port, code: Int) {
  ended = tasks.limit_waits(30s, () => exec.wait_for_end(spawn_controller(port)))
  if ended != :exited(code) { panic("expected exit code {code}") }
}

fn damage_journal() {
  for name in ["journal.0", "journal.1"] {
    var contents = io.read("saved/{name}")
    if contents.size > 10_000 { contents[10_000] ^= 1 }
    io.save("saved/{name}", contents)
  }
}

fn main() {
  port = settings.port("PORT") else panic("PORT isn't set")
  first = start_controller(port)
  serves_a_newcomer_when_full(port)
  for last_words in ["", "status\n".repeat(50)] {
    keeps_everyone_if_a_place_is_given_up(port, last_words)
  }

  preview_largest_blend_recipe(port)
  start_largest_recipe(port)
  _ = exec.stop(first, :kill, 10s)

  second = start_controller(port)
  resume_after_correction(port)
  abort_largest_recipe(port)
  for has_finished_sending in [false, true] { drops_a_killed_script(port, has_finished_sending) }
  answers_a_script_that_has_finished_sending(port)
  expect_refusal_to_start(net.Port.of(Int(port) + 1) else panic("PORT is too high"), 3)
  answers_and_stops_despite_a_backlog(port, second)

  damage_journal()
  expect_refusal_to_start(port, 4)
}
