// Reads the words of a command, and the text of a recipe. A move is written the same way in both.
import ./blend { Ppm }
import ./recipe { Action, Condition, Gauge, Recipe, RecipeName, Step, Steps, max_steps }
import ./valve { Kpa, Line, Move, Valve, max_setpoint, supply_lines }

pub data BadSyntax { reason: Text }

pub fn parse_recipe_name(words: [Str]) -> RecipeName {
  if words is [word] and RecipeName.of(word) is some(name) { return name }
  fail BadSyntax { reason: "a recipe's name is up to 64 letters, digits, dashes and underscores" }
}

pub fn parse_recipe(name: RecipeName, text: Str) -> Recipe {
  var steps = List<Step>()
  for index, line in text.lines() {
    if has_line_break(line.trim()) {
      fail BadSyntax { reason: "line {index + 1}: a line has to end with LF or CR LF" }
    }

    (code, _) = line.cut('#')
    if code.is_blank() { continue }
    step = parse_step(code.lower_ascii().words().list()) catch bad {
      fail BadSyntax { reason: "line {index + 1}: {bad.reason}" }
    }

    steps.push(step)
  }

  Recipe {
    name,
    steps: Steps.of(steps) else fail BadSyntax { reason: "a recipe has 1 to {max_steps} steps" },
  }
}

// An editor may show what follows one of these as a new line, where a comment would swallow it.
fn has_line_break(text: Str) -> Bool {
  ["\r", "\u{b}", "\u{c}", "\u{85}", "\u{2028}", "\u{2029}"].any(mark => text.contains(mark))
}

fn parse_step(words: [Str]) -> Step {
  when_at = words.find("when") else return Step { action: parse_action(words) }
  action = parse_action(words[..when_at])
  var conditions = List<Condition>()
  for clause in words[when_at + 1..].split_where(word => word == "and") {
    conditions.push(parse_condition(clause))
  }

  Step { action, conditions }
}

fn parse_action(words: [Str]) -> Action {
  if words is not ["wait", ..] { return :move(parse_move(words)) }
  if words is [_, word] and word.parse_digits(10) is some(n) and u32.of(n) is some(seconds) {
    return :wait(seconds)
  }

  fail BadSyntax { reason: "a wait is `wait SECONDS`, with a whole number" }
}

fn parse_condition(words: [Str]) -> Condition {
  match words {
    ["blend", gas, "<=", ppm] => :share_at_most(parse_gas(gas), parse_ppm(ppm))
    ["blend", gas, ">=", ppm] => :share_at_least(parse_gas(gas), parse_ppm(ppm))
    ["blend", ..] => fail BadSyntax {
      reason: "a condition on the blend is `blend GAS <= PPM` or `blend GAS >= PPM`",
    }
    [valve, "open"] => :open(parse_valve(valve))
    [valve, "closed"] => :closed(parse_valve(valve))
    [gauge, "<=", kpa] => :at_most(parse_gauge(gauge), parse_kpa(kpa))
    [gauge, ">=", kpa] => :at_least(parse_gauge(gauge), parse_kpa(kpa))
    else => fail BadSyntax {
      reason: "a condition is `VALVE open`, `VALVE closed`, `GAUGE <= KPA`, `GAUGE >= KPA`, "
        + "`blend GAS <= PPM` or `blend GAS >= PPM`",
    }
  }
}

fn parse_gauge(word: Str) -> Gauge {
  if word == "manifold" { :manifold } else { :regulator(parse_line(word)) }
}

pub fn parse_move(words: [Str]) -> Move {
  match words {
    ["open", valve] => :open(parse_valve(valve))
    ["close", valve] => :close(parse_valve(valve))
    ["set", line, kpa] => :set(parse_line(line), parse_kpa(kpa))
    else => fail BadSyntax { reason: "a move is `open VALVE`, `close VALVE` or `set LINE KPA`" }
  }
}

fn parse_valve(word: Str) -> Valve {
  Valve.from_name(word) else {
    names = Valve.all.map(valve => valve.name).join(", ")
    fail BadSyntax { reason: "the valves are {names}" }
  }
}

fn parse_line(word: Str) -> Line {
  valve = parse_valve(word)
  Line.of(valve) else fail BadSyntax { reason: "{valve.name} has no regulator" }
}

fn parse_kpa(word: Str) -> Kpa {
  if word.parse_digits(10) is some(number) and Kpa.of(number) is some(kpa) { return kpa }
  fail BadSyntax { reason: "a pressure is a whole number of kPa, from 0 to {max_setpoint}" }
}

fn parse_gas(word: Str) -> Line {
  supply_lines.first_where(gas => gas.name == word) else {
    names = supply_lines.map(gas => gas.name).join(", ")
    fail BadSyntax { reason: "the gases are {names}" }
  }
}

fn parse_ppm(word: Str) -> Ppm {
  if word.parse_digits(10) is some(number) and Ppm.of(number) is some(ppm) { return ppm }
  fail BadSyntax { reason: "a share is a whole number of ppm, from 0 to 1000000" }
}
