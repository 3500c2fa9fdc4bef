// How lines are read and mistakes are answered, and who hears of what.
import server/scenarios { checkpoint, send_sigterm, set_disk_fault, wait, write_bytes }
import ../main {
  all_closed, ask, restart_after, run_recipe, run_until, send, start_recipe, top_up_wait,
  with_server,
}

with scenarios

test "a command may come in pieces, in any case, and among blank lines" {
  with_server(() => {
    expect send("ann", "val") == ""
    expect send("ann", "ves\n\n  VALVES \r\n") == "{all_closed}\n{all_closed}\n"
  })
}

test "a line that isn't a command closes the connection" {
  with_server(() => {
    reply = write_bytes("page", "POST / HTTP/1.1\r\n\r\nvalves\n", 1s)
    expect reply.bytes() == "error unknown-command\n"
    expect reply.is_closed()
    expect write_bytes("binary", [0xff, 0xfe, '\n'], 1s).is_closed()
  })
}

test "a line that's too long closes the connection" {
  with_server(() => {
    expect send("ann", "{"valves".pad_end(255)}\n") == "{all_closed}\n"
    reply = write_bytes("ann", "valves".pad_end(256) + "\n", 1s)
    expect reply.bytes() == "error too-long: a line can have 256 bytes\n"
    expect reply.is_closed()
  })
}

test "a mistake in a move is explained" {
  with_server(() => {
    expect ask("open").starts_with("error syntax: a move is")
    expect send("ann", "open\nvalves\n").ends_with("\n{all_closed}\n")  // It stays connected.
    expect ask("open helium").starts_with("error syntax: the valves are oxygen, nitrous,")
    expect ask("set vent 5") == "error syntax: vent has no regulator"
    for kpa in ["-1", "20001", "1.5", "99999999999999999999"] {
      expect ask("set argon {kpa}").starts_with("error syntax: a pressure is")
    }
  })
}

test "a word too many is explained, does nothing, and doesn't close the connection" {
  with_server(() => {
    run_recipe("flow", "set hydrogen 300\nopen hydrogen\nwait 600\nclose hydrogen")
    for line in ["abort flow", "pause flow", "start flow", "status x", "valves all"] {
      (command, _) = line.cut(' ')
      expect send("ann", "{line}\n") == "error syntax: {command} takes no arguments\n"
      expect send("ann", "status\n") == "ok running flow step 3/4 (wait 600)\n"
    }

    expect send("ann", "abort\n") == "ok ready flow\nevent ready flow\n"
    reply = write_bytes("ann", "GET / HTTP/1.1\n", 1s)
    expect reply.bytes() == "error unknown-command\n" and reply.is_closed()
  })
}

test "every technician hears when a running recipe stops" {
  with_server(() => {
    expect send("watcher", "load top-up\nstart\n")
      == "ok ready top-up\nok running top-up step 1/4 (set argon 300)\n"
    wait(2s)
    paused = "paused top-up step 3/4 (wait 60)\n"
    expect send("ann", "pause\nresume\n")
      == "ok {paused}event {paused}ok running top-up step 3/4 (wait 60)\n"
    wait(62s)
    expect send("watcher", "") == "event {paused}event finished top-up\n"
    expect send("newcomer", "") == ""
  })
}

test "a technician who connects after a crash is told of the interrupted recipe" {
  with_server(() => {
    run_until("top-up", top_up_wait)
    restart_after(:kill)
    expect send("ann", "") == "event interrupted top-up step 3/4 (wait 60)\n"
  })
}

test "a technician who connects is told of a recipe that's paused, held or stalled" {
  with_server(() => {
    _ = ask("open vent")
    start_recipe("top-up")
    expect send("ann", "pause\n").starts_with("ok paused")
    expect send("bo", "") == "event paused top-up step 1/4 (set argon 300)\n"

    set_disk_fault(:full)
    _ = ask("resume")
    wait(1s)
    expect send("cy", "") == "event stalled top-up step 1/4 (set argon 300)\n"

    set_disk_fault(:ok)
    _ = ask("resume")
    wait(1s)
    expect send("di", "").starts_with("event held top-up step 2/4 (open argon): ")
  })
}

test "a technician may stay silent for a day" {
  with_server(() => {
    expect send("ann", "status\n") == "ok empty\n"
    wait(24h, jumps: 10)
    expect send("ann", "status\n") == "ok empty\n"
  })
}

test "a shutdown doesn't wait long for an idle technician" {
  with_server(() => {
    expect send("ann", "valves\n") == "{all_closed}\n"
    since = checkpoint()
    send_sigterm()
    expect since.exit_codes() == [0]
    expect checkpoint().at - since.at < 1000
  })
}
