// gas-journal --listen HOST:PORT
//
// Controls a simulated gas-handling panel. README.md lists the commands.
import cli
import net
import serving
import tasks
import ./panel { Panel }
import ./server

data Options is cli.Cli {
  listen: net.Address,  // where technicians connect
}

// The exit code is 2 for a bad option, and 1 for any other failure.
fn main() {
  Options { listen: address } = cli.read<Options>("gas-journal")

  _serving = serving.begin()
  listener = net.listen(address.host, address.port)
  port = LocalPort.of_conn(listener) else Int(address.port)
  Console.line("listening on {address.line_with_port(port)}")
  tasks.cancel_when(() => server.serve(listener, Panel()), () => { _ = Signal.wait_for_term() })
}
