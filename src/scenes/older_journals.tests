// Journals that older controllers wrote, kept byte for byte. Each is its journal.0, in base64.
import codec
import server/scenarios { kill, start, wait, write_file }
import ../main { ask, make_moves, open_valves, restart_after, too_much_fuel, with_server }

with scenarios

fn start_from_old_journal(encoded: Str, records: Int) {
  kill()
  contents = codec.from_base64(encoded.replace("\n", "")) else panic("it's base64")
  write_file("data/journal.0", contents + List.filled(69_632 - contents.size, u8(0)))
  write_file("data/journal.1", "\n{"-".repeat(62)}\n")
  write_file("data/journal.count", "{records}\n")
  start([])
}

// This one and the next are from before the controller knew the blend.
// Here `open vacuum`, `close vacuum`, `set hydrogen 660`, `open hydrogen`, `close hydrogen`,
// `set oxygen 900` and `open oxygen` were made by hand.
const old_hand_moves = """
  CjIxODQyMTM0OTYgMSAKCjE0NTUxMDYwMzEgMTUgwXnWwZcXwPgBCgo5Njk4ODEzNjggNDAgwXnWwegcwPgBCgo0MDkxMTAy
  NDAyIDY0IMF51sIkwcAQpBmUAgoKMTEyODg2MjAwNyA5MiDBedbBlxfAEKQKCjQwOTc0MDAxNTIgMTE3IMF51sHoHMAQpAoK
  MjQxNTQxMDgxNyAxNDMgwXnWwiTBwJ/hGYQDCgoyNzAwMDY4OTU1IDE3MiDBedbBlxfAn+EKCjE3MTc1OTA1NDIgPTE5OAo=
  """

test "an old journal that put oxygen on hydrogen opens, with the blend that its moves left" {
  with_server(() => {
    start_from_old_journal(old_hand_moves, 7)
    expect open_valves() == ["oxygen"]
    expect ask("blend")
      == "ok manifold=900 oxygen=266667 nitrous=0 methane=0 hydrogen=733333 nitrogen=0 argon=0"

    refused = "error interlock: {too_much_fuel(733_333)}"
    expect ask("set oxygen 1000") == refused
    make_moves(["set oxygen 800", "close oxygen"])
    expect ask("open oxygen") == refused

    restart_after(:kill)
    expect open_valves() == []
    expect ask("open oxygen") == refused
  })
}

// Here a recipe was started on 660 kPa of hydrogen and nitrogen. Its first and third steps opened
// the oxygen, and it was killed in its fifth. It has a condition of each kind that there was.
const old_recipe_run = """
  CjIxODQyMTM0OTYgMSAKCjI0OTMxNTg1MTQgMTUgwXnWwiTBwBCkGZQCCgoyOTM0NzQ4NTM1IDQzIMF51sGXF8AQpAoKMjI2
  MzA0MTg2NSA2OCDBedbB6BzAEKQKCjI1NjY1MjMwNTEgOTMgwXnWwiTBwJ/hGYQDCgoxMDgzNzg4OTYyIDEyMSDB7r+C3zAB
  nUNvbGSmAldQm+pjwgzLwBfdGZQCwpk5wV22wJ/hGYQDwSu7wEnHwV8YwZcXwJ/hYcGXF8Cf4cFfGMHoHMCf4WDBXxjBlxfA
  n+FgwV8YwegcwJ/hYMGOxQFgwV8YwZcXwJ/hCgoxMjYwNDI0NjQ0IDI0NCDA9GEKCjQyNjkxMDA0NDAgMjY0IMJL3QDBXxjB
  lxfAn+EKCjg2NTUwMjI0MiAyOTQgwkvdAcFfGMHoHMCf4QoKMzM0ODE4MzM5MyAzMjMgwkvdAsFfGMGXF8Cf4QoKMjIwNzc2
  ODU3MiAzNTMgwkvdA8FfGMHoHMCf4QoKMjczNzA2MDY4NyA9MzgzCg==
  """

test "an old journal whose recipe put oxygen on hydrogen opens, at the same step" {
  with_server(() => {
    start_from_old_journal(old_recipe_run, 10)
    expect ask("status") == "ok interrupted old step 5/6 (wait 1)"
    expect open_valves() == []
    expect ask("pressures")
      == "ok manifold=900 oxygen=900 nitrous=0 methane=0 hydrogen=660 nitrogen=0 argon=0"

    expect ask("resume").starts_with("ok running")
    wait(2s)
    expect ask("status") == "ok held old step 6/6 (open oxygen): {too_much_fuel(621_111)}"
  })
}

// This one is from before `abort` shut the gas off. A recipe opened the vent and 300 kPa of
// hydrogen, and was aborted. After `close vent` and `set hydrogen 500`, another was started and
// aborted. Its one step is `wait 600 when hydrogen open`.
const old_aborts = """
  CjIxODQyMTM0OTYgMSAKCjgyMzk5MTIwOCAxNSDB7r+C3zABnURmbG93pQJXUJvqYMFfGMIkwcAQpBksAWDBXxjBlxfAScdg
  wV8YwZcXwBCkYMGOxRlYAmDBXxjB6BzAEKQKCjQxMzk5MTg2NzYgOTkgwPRhCgoxMTA3ODQwNTIyIDExOCDCS90AwV8YwiTB
  wBCkGSwBCgoxODUyNjg0NDUxIDE1MSDCS90BwV8YwZcXwEnHCgozMDc2ODMzMzYzIDE4MSDCS90CwV8YwZcXwBCkCgoxOTU1
  NDAxMTIxIDIxMSDA0m8KCjIyNTMyNjU2MzAgMjMxIMF51sHoHMBJxwoKNDI2ODY5OTg1NSAyNTcgwXnWwiTBwBCkGfQBCgo5
  MTkwMTE2MTUgMjg2IMHuv4LfMAGdRHNvYWuhAldQm+phwZcXwBCkwY7FGVgCCgoyNzc1MjExNDI1IDMzNCDA9GEKCjE5ODI4
  NDI2MjYgMzU0IMDSbwoKMjQyNTgzNjg4OSA9Mzc0Cg==
  """

test "an old journal's aborts close nothing, so what followed them is replayed as it happened" {
  with_server(() => {
    start_from_old_journal(old_aborts, 11)
    expect ask("status") == "ok ready soak"
    expect open_valves() == ["hydrogen"]
    expect ask("blend")
      == "ok manifold=500 oxygen=0 nitrous=0 methane=0 hydrogen=1000000 nitrogen=0 argon=0"
  })
}
