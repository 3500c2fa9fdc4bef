// These tests run the real main on a simulated network, disk and clock.
import server/scenarios { checkpoint, send_sigterm, write_bytes }

with scenarios

const all_closed = "ok oxygen=closed nitrous=closed methane=closed hydrogen=closed "
  + "nitrogen=closed argon=closed vent=closed vacuum=closed"

fn with_server(scene: fn()) {
  scenarios.run(main, settings: ["--listen", "127.0.0.1:8090"], scene)
}

// Sends text on the named connection, which stays open, and returns what arrives within a second.
fn send(connection: Str, text: Str) -> Text {
  write_bytes(connection, text, 1s).bytes().utf8_lossy()
}

test "a command may come in pieces, in any case, and among blank lines" {
  with_server(() => {
    expect send("ann", "val") == ""
    expect send("ann", "ves\n\n  VALVES \r\n") == "{all_closed}\n{all_closed}\n"
  })
}

test "a line that isn't a command closes the connection" {
  with_server(() => {
    reply = write_bytes("page", "POST / HTTP/1.1\r\n\r\nvalves\n", 1s)
    expect reply.bytes() == "error unknown-command\n"
    expect reply.is_closed()
  })
}

test "a line that's too long closes the connection" {
  with_server(() => {
    expect send("ann", "{"valves".pad_end(255)}\n") == "{all_closed}\n"
    reply = write_bytes("ann", "valves".pad_end(256) + "\n", 1s)
    expect reply.bytes() == "error too-long: a line can have 256 bytes\n"
    expect reply.is_closed()
  })
}

test "a shutdown doesn't wait long for an idle technician" {
  with_server(() => {
    expect send("ann", "valves\n") == "{all_closed}\n"
    since = checkpoint()
    send_sigterm()
    expect since.exit_codes() == [0]
    expect checkpoint().at - since.at < 1000
  })
}
