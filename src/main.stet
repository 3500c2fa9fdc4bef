// gas-journal --listen HOST:PORT [--data DIR] [--recipes DIR]
//
// Controls a simulated gas-handling panel. README.md lists the commands.
must only panic explicitly

import cli
import net
import serving
import system
import tasks
import server/config
import server/wal
import ./controller { Controller }
import ./hardware { Hardware, SimulatedPanel }
import ./journal { Journal }
import ./protocol
import ./server { Server }
import ./wording

data Options is cli.Cli {
  listen: net.Address,  // where technicians connect
  data: cli.File?,      // the folder that holds the journal (data by default)
  recipes: cli.File?,   // the folder that holds the recipes (recipes by default)
}

// Nothing but the journal drives the panel.
claim never uses Hardware.carry_out except [Journal.commit]
claim never uses Hardware.restore except [Journal.open]

// Nothing but a checked entry is added to the journal, and nothing is trimmed from it.
claim never uses wal.BlockingLog.append except [Journal.commit]
claim never uses wal.BlockingLog.checkpoint_if_due

// Only a technician's command starts or resumes a recipe.
claim never uses Controller.start except [protocol.run]
claim never uses Controller.resume except [protocol.run]

// The exit code is 2 for a bad option, 3 if another controller has the journal open, 4 if the
// journal is damaged, and 1 for any other failure.
fn main() {
  system.private_file_modes()
  Options { listen: address, data, recipes } = cli.read<Options>("gas-journal")
  config.reserve_port(address.host, address.port)
  with Hardware = SimulatedPanel() {
    controller = Controller(Journal.open(data?.path() else "data"))
    if controller.mode is :interrupted { Log.line("recipe: {wording.status(controller)}") }

    _serving = serving.begin()
    listener = net.listen(address.host, address.port)
    port = LocalPort.of_conn(listener) else Int(address.port)
    Console.line("listening on {address.line_with_port(port)}")
    var server = Server(take controller, recipes?.path() else "recipes")
    tasks.cancel_when(() => server.serve(listener), () => { _ = Signal.wait_for_term() })
  }
}
