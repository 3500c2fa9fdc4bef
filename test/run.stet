// Runs the built controller, for what a simulation can't show: real sockets, a real disk and speed.
// It starts in an empty folder, with the program's path in PROGRAM and a free port in PORT.
import exec
import net
import settings
import streams { LineReader }
import tasks

type Client { socket: net.Conn, lines: LineReader = LineReader.new(4096) }

fn Client.new(port: net.Port) -> Client { Client { socket: net.connect("127.0.0.1", port) } }

fn Client.read_line(edit self) -> Text {
  if not tasks.limit_waits(30s, () => @socket.next_line(edit @lines)) { panic("it hung up") }
  @lines.line().utf8_lossy()
}

fn Client.ask(edit self, command: Str, expected_start: Str) {
  @socket.add("{command}\n")
  reply = @read_line()
  if not reply.starts_with(expected_start) { panic("{command} got {reply}") }
}

fn start_controller(port: net.Port) -> exec.Child {
  program = Env.get("PROGRAM") else panic("PROGRAM isn't set")
  command = exec.any_program(program, ["--listen", "127.0.0.1:{port}"])
  :started(child) = exec.start(command, exec.Start { output: :pipe, error: :inherit })
    else panic("the controller didn't start")
  if Exec.stream(child, :output)?.next() is none { panic("the controller didn't listen") }
  child
}

fn serves_a_newcomer_when_full(port: net.Port) {
  var clients = List<Client>()
  for _ in 0..300 {
    var client = Client(port)
    client.ask("valves", "ok oxygen=closed")
    clients.push(take client)
  }

  for edit client in clients[300 - 256..] { client.ask("valves", "ok oxygen=closed") }
}

fn main() {
  port = settings.port("PORT") else panic("PORT isn't set")
  controller = start_controller(port)
  serves_a_newcomer_when_full(port)
  if exec.stop(controller, :term, 10s) is not :exited(0) { panic("it didn't stop cleanly") }
}
