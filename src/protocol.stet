// The line protocol: what a technician may send, and the reply to each command.
import ./panel { Panel, Valve }

pub type Command = valves

// The line doesn't begin with a command, so its sender may be speaking some other protocol.
pub data UnknownCommand {}

pub fn parse_command(line: [u8]) -> Command {
  text = (line.utf8() else fail UnknownCommand {}).lower_ascii()
  match text.words().list() {
    ["valves"] => :valves
    else => fail UnknownCommand {}
  }
}

// Carries out a command, and returns its one line of reply.
pub fn respond(panel: Panel, command: Command) -> Text {
  match command {
    :valves => "ok {valves_text(panel)}"
  }
}

fn valves_text(panel: Panel) -> Text {
  Valve.all
    .map(valve => "{valve.name}={if panel.is_open(valve) { "open" } else { "closed" }}")
    .join(" ")
}
