// These tests run the real main on a simulated network and clock.
import server/scenarios { checkpoint, send_sigterm, write_bytes }

fn with_server(scenario: fn()) {
  scenarios.run(main, settings: ["--listen", "127.0.0.1:8090"], scenario)
}

// Sends text on the named connection, which stays open, and returns what arrives within a second.
fn send(connection: Str, text: Str) -> Text {
  write_bytes(connection, text, 1s).bytes().utf8_lossy()
}

fn receive(connection: Str) -> Text { send(connection, "") }

fn join(connections: [Str]) {
  for connection in connections { _ = receive(connection) }
}

test "a latecomer receives the whole board" with scenarios {
  with_server(() => {
    expect receive("ann") == "board\n"
    expect send("ann", "box 00FF00 1.50 30 40 -10.25 20\n") == "ok 1\n"
    expect receive("bob") == "board\nbox 1 1 00ff00 1.5 -10.25 20 30 40\n"
  })
}

test "a refusal keeps the connection, and a line that isn't a command closes it" with scenarios {
  with_server(() => {
    join(["ann"])
    expect send("ann", "box 000000 1 0 0 0.5 10\n") == "error too_small\n"

    reply = write_bytes("ann", "paint\nbox 000000 1 0 0 10 10\n", 1s)
    expect reply.bytes() == "error bad_command\n" and reply.is_closed()
  })
}

test "a line that's too long closes the connection" with scenarios {
  with_server(() => {
    join(["ann"])
    reply = write_bytes("ann", "box 000000 1 0 0 10 10{" ".repeat(20_000)}\n", 1s)
    expect reply.bytes() == "error bad_command\n" and reply.is_closed()
  })
}

test "a shutdown doesn't wait for an idle client" with scenarios {
  with_server(() => {
    join(["ann"])
    since = checkpoint()
    send_sigterm()
    expect since.exit_codes() == [0]
    expect checkpoint().at - since.at < 1000
  })
}
