// Moves by hand, their interlocks, and how a restart brings them back.
import tasks
import server/scenarios { checkpoint, send_sigterm, start, write_file }
import ../main {
  Stop, ask, make_moves, no_blend, open_valves, restart_after, send, too_much_fuel, with_server,
}

with scenarios

test "technicians move valves by hand, within the interlocks" {
  with_server(() => {
    expect ask("set methane 150") == "ok manifold=101"
    expect ask("open methane") == "ok manifold=150"
    expect ask("open oxygen")
      == "error interlock: oxidizer oxygen and fuel methane would be open together"
    expect ask("set methane 1001")
      == "error interlock: the manifold would reach 1001 kPa, over its limit of 1000"
    expect open_valves() == ["methane"]
    expect ask("pressures")
      == "ok manifold=150 oxygen=0 nitrous=0 methane=150 hydrogen=0 nitrogen=0 argon=0"
  })
}

test "a refusal names the first oxidizer that's open, and the pressure only once none is" {
  with_server(() => {
    make_moves(["open nitrous", "open oxygen", "set hydrogen 2000"])
    for oxidizer in ["oxygen", "nitrous"] {
      expect ask("open hydrogen")
        == "error interlock: oxidizer {oxidizer} and fuel hydrogen would be open together"
      make_moves(["close {oxidizer}"])
    }

    expect ask("open hydrogen")
      == "error interlock: the manifold would reach 2000 kPa, over its limit of 1000"
  })
}

test "each share is rounded by itself, and the vent lets no air in" {
  with_server(() => {
    make_moves(["open vacuum", "close vacuum"])
    for (gas, kpa) in [("nitrogen", 1), ("argon", 2), ("oxygen", 3)] {
      make_moves(["set {gas} {kpa}", "open {gas}", "close {gas}"])
    }

    thirds =
      "ok manifold=3 oxygen=333333 nitrous=0 methane=0 hydrogen=0 nitrogen=333333 argon=333333"
    expect ask("blend") == thirds
    expect ask("open vent") == "ok manifold=3"
    expect ask("blend") == thirds
  })
}

test "oxygen is refused until the fuel has been diluted to 4%" {
  with_server(() => {
    make_moves([
      "open vacuum", "close vacuum", "set hydrogen 20", "open hydrogen", "close hydrogen",
    ])
    make_moves(["set oxygen 1000", "set argon 499", "open argon"])
    expect ask("open oxygen") == "error interlock: {too_much_fuel(40_080)}"

    make_moves(["set argon 500", "open oxygen"])
    expect ask("blend")
      == "ok manifold=1000 oxygen=500000 nitrous=0 methane=0 hydrogen=20000 nitrogen=0 argon=480000"
  })
}

test "oxygen can't sweep fuel out, but an inert gas can" {
  with_server(() => {
    make_moves(["set methane 500", "open methane", "close methane", "open vent", "set oxygen 300"])
    expect ask("open oxygen") == "error interlock: {too_much_fuel(798_000)}"

    swept = no_blend.replace("manifold=0", "manifold=300")
    for gas in ["argon", "nitrogen", "oxygen"] {
      make_moves(["set {gas} 300", "open {gas}"])
      expect ask("blend") == "ok {swept.replace("{gas}=0", "{gas}=1000000")}"
    }
  })
}

test "of an oxidizer and a fuel that are asked for at once, just one opens" {
  with_server(() => {
    valves = ["oxygen", "methane"]
    replies = simulate(only: [], () => tasks.map(valves, valve => ask("open {valve}")))
    expect replies.count(reply => reply.starts_with("error interlock")) == 1
    expect open_valves() == [if replies[0].starts_with("ok") { "oxygen" } else { "methane" }]
  })
}

test "the panel is rebuilt after a kill, a power loss or a shutdown" {
  with_server(() => {
    _ = send("ann", "set argon 400\nopen argon\nclose argon\nopen oxygen\n")
    restart_after(each(Stop.all))
    expect open_valves() == ["oxygen"]
    expect ask("pressures").starts_with("ok manifold=400 ")
    expect ask("open hydrogen").starts_with("error interlock")
  })
}

test "a journal that has lost its end doesn't reopen a valve that was closed" {
  with_server(() => {
    _ = send("ann", "set methane 500\nopen methane\n")
    paths = ["data/journal.0", "data/journal.1"]
    earlier = paths.map(path => scenarios.read_file_bytes(path) else [])
    _ = send("ann", "close methane\nopen vent\nclose vent\n")
    send_sigterm()
    for i, path in paths { write_file(path, earlier[i]) }

    since = checkpoint()
    start([])
    expect since.exit_codes() == [4]
    expect since.was_logged("the journal has only 2 of its 5 records")

    // A technician can accept the loss.
    scenarios.remove_file("data/journal.count")
    start([])
    expect open_valves() == ["methane"]
  })
}

test "a damaged count stops the start until it's removed, and is then written afresh" {
  with_server(() => {
    make_moves(["open argon"])
    send_sigterm()
    write_file("data/journal.count", "many\n")

    since = checkpoint()
    start([])
    expect since.exit_codes() == [4]
    expect since.was_logged("journal.count is damaged. Remove it to start without it")

    scenarios.remove_file("data/journal.count")
    start([])
    expect open_valves() == ["argon"]
    expect scenarios.read_file_bytes("data/journal.count")?.utf8_lossy() == "1\n"
  })
}
