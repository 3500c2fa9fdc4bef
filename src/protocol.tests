// The commands in README.md, each as it might be typed.
const examples: List<Text> = [
  "valves", "pressures", "blend", "open vent", "close vent", "set argon 1", "load purge", "preview",
  "start", "pause", "resume", "abort", "status",
]

type Reading = command | bad_syntax | unknown

fn reading_of(line: [u8]) -> Reading {
  _ = parse_command(line) catch e {
    return match e {
      UnknownCommand(_) => :unknown
      BadSyntax(_) => :bad_syntax
    }
  }

  :command
}

test "whatever follows a whole command is a mistake in it, and not an unknown command" (
  extra: List<u8>,
) {
  for example in examples {
    expected: Reading = if extra.trim().is_empty() { :command } else { :bad_syntax }
    expect reading_of(concat([example, " ", extra])) == expected
  }
}

test "only its first word makes a line an unknown command" (suffix: List<u8>, rest: List<u8>) {
  names = examples.map(example => copy example.cut(' ').0)
  for start in names + ["", "get"] {
    line = concat([start, suffix, " ", rest]).lower_ascii()
    is_known = line.words().first() is some(word) and names.any(name => name.bytes == word)
    expect (reading_of(line) is not :unknown) == is_known
  }
}
