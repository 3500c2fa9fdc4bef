// The line protocol: what a technician may send, and the reply to each command.
import ./hardware { Hardware }
import ./journal { Journal, WriteFailed }
import ./panel { Move }
import ./state { Refusal }
import ./syntax { BadSyntax }
import ./wording

type Command = valves | pressures | move(Move)

// The line doesn't begin with a command, so its sender may be speaking some other protocol.
pub data UnknownCommand {}

fn parse_command(line: [u8]) -> Command {
  text = (line.utf8() else fail UnknownCommand {}).lower_ascii()
  words = text.words().list()
  match words {
    ["valves"] => :valves
    ["pressures"] => :pressures
    ["open" | "close" | "set", ..] => :move(syntax.parse_move(words))
    else => fail UnknownCommand {}
  }
}

// Carries out the command on a line, and returns its one line of reply.
pub fn respond(edit journal: Journal, line: [u8]) -> Text fails UnknownCommand {
  run(edit journal, parse_command(line)) catch e {
    match e {
      UnknownCommand(unknown) => fail unknown
      BadSyntax(bad) => "error syntax: {bad.reason}"
      Refusal(reason) => "error {wording.refusal(reason, journal.state.panel)}"
      WriteFailed(failure) => if failure.may_remain {
        "error journal-unsure: nothing was done, but a restart before the disk recovers may do it"
      } else {
        "error journal: it couldn't be written, so nothing was done"
      }
    }
  }
}

fn run(edit journal: Journal, command: Command) -> Text {
  match command {
    :valves => "ok {wording.valves(Hardware.read())}"
    :pressures => "ok {wording.pressures(Hardware.read())}"
    :move(move) => {
      journal.commit(:by_hand(move))
      "ok manifold={Hardware.read().manifold}"
    }
  }
}
