import ./wording

fn problem_in(text: Str) -> Text {
  _ = parse_recipe("test", text) catch bad { return bad.reason }
  "none"
}

test "a recipe may have comments, blank lines, capitals and CR LF" {
  text = "# Purge\r\n\r\nOpen Vent  # first\r\nwait 5 when vent open and manifold <= 101"
  expect parse_recipe("purge", text).steps == [
    Step { action: :move(:open(:vent)) },
    Step { action: :wait(5), conditions: [:open(:vent), :at_most(:manifold, 101)] },
  ]
}

test "a comment doesn't hide the steps after a lone CR" {
  expect problem_in("open methane # fill\rwait 5\rclose methane\r").starts_with("line 1: ")
}

test "a step reads back from the way it's worded" (step: Step) {
  var text = wording.action(step.action)
  for i, condition in step.conditions {
    text.add(" {if i == 0 { "when" } else { "and" }} {wording.condition(condition)}")
  }

  expect parse_recipe("test", text).steps == [step]
}

// Everything that Unicode takes for the end of a line.
table Ending          | text: Str {
  lf                  | "\n"
  cr_lf               | "\r\n"
  cr                  | "\r"
  vertical_tab        | "\u{b}"
  form_feed           | "\u{c}"
  next_line           | "\u{85}"
  line_separator      | "\u{2028}"
  paragraph_separator | "\u{2029}"
}

table Comment | text: Str {
  absent      | ""
  empty       | "#"
  words       | "\t# 20 °C"
}

data WrittenStep { action: Action, comment: Comment, ending: Ending }

test "a recipe is read with every step that an editor shows, or else refused" (
  first: WrittenStep,
  rest: List<WrittenStep>,
) {
  lines = [first] + rest.first_items(max_steps - 1)
  text = lines.map(line => "{wording.action(line.action)}{line.comment.text}{line.ending.text}")
  recipe = parse_recipe("test", text.join("")) catch _ {
    expect lines.any(line => line.ending is not :lf | :cr_lf)
    return
  }

  expect recipe.steps.map(step => step.action) == lines.map(line => line.action)
}

test "a condition that can't be read is never skipped" {
  conditions = each("", "vent", "vent shut", "vent open and", "and vent open", "manifold < 5")
  expect problem_in("wait 1\n\nopen argon when {conditions}").starts_with("line 3: a condition is")
}

test "a strict comparison isn't taken for one that allows equality" {
  problem = problem_in("wait 1 when {each("manifold", "argon")} {each("<", ">", "=")} 5")
  expect problem.starts_with("line 1: a condition is")
}

test "`blend` is followed by a gas, a comparison and a share, and nothing else" {
  expect problem_in("wait 1 when blend argon >= 0 and Blend Argon <= 1000000") == "none"
  for gas in ["vent", "vacuum", "manifold", "fuel"] {
    expect problem_in("wait 1 when blend {gas} <= 5").starts_with("line 1: the gases are oxygen, ")
  }

  for ppm in ["1000001", "-1", "+1", "0.5", "4%", "99999999999999999999"] {
    expect problem_in("wait 1 when blend argon <= {ppm}").starts_with("line 1: a share is")
  }

  for rest in [
    "", "open", "<= 5", "argon", "argon open", "argon < 5", "argon = 5", "argon <= 5 ppm",
  ] {
    expect problem_in("wait 1 when blend {rest}").starts_with("line 1: a condition on the blend is")
  }
}

test "a bad action or gauge is reported with its line" {
  expect problem_in("open argon if vent closed").starts_with("line 1: a move is")
  expect problem_in("when vent closed").starts_with("line 1: a move is")
  expect problem_in("wait {each("", "-1", "5s", "4294967296")}").starts_with("line 1: a wait is")
  expect problem_in("wait 1 when vent <= 5") == "line 1: vent has no regulator"
}

test "a recipe has from one to a thousand steps" {
  expect problem_in("# nothing") == "a recipe has 1 to 1000 steps"
  expect problem_in("wait 1\n".repeat(1000)) == "none"
  expect problem_in("wait 1\n".repeat(1001)) == "a recipe has 1 to 1000 steps"
}
