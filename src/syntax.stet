// Reads the words of a command.
import ./panel { Kpa, Line, Move, Valve, max_setpoint }

pub data BadSyntax { reason: Text }

pub fn parse_move(words: [Str]) -> Move {
  match words {
    ["open", valve] => :open(parse_valve(valve))
    ["close", valve] => :close(parse_valve(valve))
    ["set", line, kpa] => :set(parse_line(line), parse_kpa(kpa))
    else => fail BadSyntax { reason: "a move is `open VALVE`, `close VALVE` or `set LINE KPA`" }
  }
}

fn parse_valve(word: Str) -> Valve {
  Valve.from_name(word) else {
    names = Valve.all.map(valve => valve.name).join(", ")
    fail BadSyntax { reason: "the valves are {names}" }
  }
}

fn parse_line(word: Str) -> Line {
  valve = parse_valve(word)
  Line.of(valve) else fail BadSyntax { reason: "{valve.name} has no regulator" }
}

fn parse_kpa(word: Str) -> Kpa {
  if word.parse_digits(10) is some(number) and Kpa.of(number) is some(kpa) { return kpa }
  fail BadSyntax { reason: "a pressure is a whole number of kPa, from 0 to {max_setpoint}" }
}
