// These tests run the real main on a simulated network and clock.
import tasks
import server/scenarios { checkpoint, close, send_sigterm, wait, write_bytes }
import ./client { BoardCopy }
import ./commands
import ./helpers { Team, ann, begin_red_line, red_line }

fn with_server(scenario: fn()) {
  scenarios.run(main, settings: ["--listen", "127.0.0.1:8090"], scenario)
}

// Sends text on the named connection, which stays open, and returns what arrives within a second.
fn send(connection: Str, text: Str) -> Text {
  write_bytes(connection, text, 1s).bytes().utf8_lossy()
}

fn receive(connection: Str) -> Text { send(connection, "") }

fn join(connections: [Str]) {
  for connection in connections { _ = receive(connection) }
}

test "a latecomer receives the whole board" with scenarios {
  with_server(() => {
    expect receive("ann") == "board\nrevision 0\n"
    _ = send("ann", "box 00FF00 1.50 30 40 -10.25 20\n")
    expect receive("bob") == "board\nbox 1 1 - 00ff00 1.5 -10.25 20 30 40\nrevision 1\n"
  })
}

test "a change goes to everyone, however long they've only watched" with scenarios {
  with_server(() => {
    join(["ann", "bob"])
    wait(5m)
    change = "box 1 1 - 000000 1 0 0 10 10\nrevision 1\n"
    expect send("ann", "box 000000 1 0 0 10 10\n") == "{change}ok 1\n"
    expect receive("bob") == change
  })
}

test "a latecomer follows a stroke from the middle, until its pen disconnects" with scenarios {
  with_server(() => {
    _ = send("ann", "down 000000 2 0 0\ndraw 10 0\n")
    expect receive("bob") == "board\nstroke 1 1 - 000000 2 open 0 0 10 0 0 0 10 0\nrevision 2\n"

    _ = send("ann", "draw 20 0\n")
    expect receive("bob") == "ink 1 20 0\nrevision 3\n"

    close("ann")
    expect receive("bob") == "done 1\nrevision 4\n"
  })
}

// `simulate` runs this many times, with the server's tasks in different orders.
test "clients that draw at once are all sent the same changes" with scenarios {
  with_server(() => {
    names = ["ann", "bob", "cy"]
    join(names)
    received = simulate(only: [], () => tasks.map_index(3, i => {
      send(names[i], "box 00000{i} 1 0 0 10 10\n") + receive(names[i])
    }))

    changes =
      received.map(text => text.lines().filter(line => not line.starts_with("ok")).join(";"))
    expect changes[0].ends_with("revision 3")
    expect changes[1] == changes[0] and changes[2] == changes[0]
  })
}

test "a pen, an eraser, a move and a latecomer race, and all end with the same board"
    with scenarios {
  with_server(() => {
    _ = send("ann", "box 000000 1 0 0 10 10\narrow 1 000000 1 5 5 50 5\ndown ff0000 2 0 20 10 20\n")
    gestures = [
      ("ann", "draw 20 20\ndraw 30 20\nup\n"),
      ("bob", "erase 3 1000 0 0\n"),
      ("cy", "pick 3 2 2\nmove 100 0\n"),
      ("dee", ""),
    ]
    received = simulate(
      only: [],
      () => tasks.map(gestures, ((name, lines)) => send(name, lines) + receive(name)),
    )

    // Ann's first lines were read above, so her copy isn't rebuilt.
    for text in received[1..] {
      var screen = BoardCopy()
      screen.receive(text)
      expect screen.lines() == [
        "box 1 1 - 000000 1 100 0 110 10",
        "arrow 2 2 - 000000 1 100 5 1 50 5 -",
        "stroke 3 3 - ff0000 2 done 10 20 30 20 10 20 20 20 30 20",
      ]
    }
  })
}

test "two wipes and a pen race, and the ink that they both touched goes and returns once"
    with scenarios {
  with_server(() => {
    _ = send("ann", "{begin_red_line}\n")
    var screen = BoardCopy()
    screen.receive(receive("dee"))
    gestures = [("ann", "draw 100 80\n"), ("bob", "wipe 1 4 30 50\n"), ("cy", "wipe 1 4 70 50\n")]
    _ = simulate(only: [], () => tasks.map(gestures, ((name, line)) => send(name, line)))
    screen.receive(receive("dee"))
    expect screen.lines() == ["stroke 1 1 - ff0000 2 open 100 50 100 80 100 50 100 80"]

    // The later wipe found nothing left, so it's no step.
    replies = ["bob", "cy"].map(name => send(name, "undo\n"))
    expect replies.count(text => text.lines().has("error nothing_to_undo")) == 1
    screen.receive(receive("dee"))
    expect screen.lines() == ["stroke 1 1 - ff0000 2 open 0 50 100 80 0 50 100 50 100 80"]
  })
}

test "two users undo their erases of one stroke at once, and all its ink returns once"
    with scenarios {
  with_server(() => {
    _ = send("ann", "{begin_red_line}\nup\nerase 2 4 30 50\n")
    _ = send("bob", "erase 3 4 70 50\n")
    var screen = BoardCopy()
    screen.receive(receive("cy"))
    replies = simulate(only: [], () => tasks.map(["ann", "bob"], name => send(name, "undo\n")))
    expect replies.all(text => text.lines().has("ok"))

    // The stroke is whole only if the later erase was undone first.
    screen.receive(receive("cy"))
    expect screen.lines() == [red_line]
      or screen.lines() == [
        "stroke 1 1 - ff0000 2 done 35 50 100 50 35 50 100 50",
        "stroke 2 1 - ff0000 2 done 0 50 25 50 0 50 25 50",
        "stroke 4 1 - ff0000 2 done 25 50 35 50 25 50 35 50",
      ]
  })
}

test "a stroke whose pen has disconnected returns finished, and that pen's steps are gone"
    with scenarios {
  with_server(() => {
    _ = send("ann", "{begin_red_line}\n")
    _ = send("bob", "erase 1 500 0 0\n")
    close("ann")
    expect send("ann again", "undo\n") == "board\nrevision 2\nerror nothing_to_undo\n"
    expect send("bob", "undo\n") == "{red_line}\nrevision 3\nok\n"
  })
}

test "until a command has been accepted, only a line that isn't a command closes the connection"
    with scenarios {
  with_server(() => {
    join(["ann"])
    expect send("ann", "box 000000 1 0 0 0.5 10\n") == "error too_small\n"

    reply = write_bytes("ann", "paint\nbox 000000 1 0 0 10 10\n", 1s)
    expect reply.bytes() == "error bad_command\n" and reply.is_closed()
  })
}

test "a pick that finds nothing counts as accepted, and spaces and a carriage return are ignored"
    with scenarios {
  with_server(() => {
    join(["ann", "bob"])
    expect send("ann", "pick 0 5 5\n") == "ok\n"
    expect send("ann", "paint\n") == "error bad_command\n"
    expect send("ann", "  box  000000 1   0 0 20  20  \r\n")
      == "box 1 1 - 000000 1 0 0 20 20\nrevision 1\nok 1\n"
  })
}

test "a mistyped line doesn't make a delete permanent" with scenarios {
  with_server(() => {
    _ = send("ann", "box 000000 1 0 0 20 20\n")
    _ = send("bob", "pick 1 5 5\ndelete\n")
    expect send("bob", "move 0.0001 0\n") == "error bad_command\n"
    expect send("bob", "\n") == "error bad_command\n"
    expect send("bob", "undo\n") == "box 1 1 - 000000 1 0 0 20 20\nrevision 3\nok\n"

    join(["cy"])
    reply = write_bytes("cy", "paint\n", 1s)
    expect reply.bytes() == "error bad_command\n" and reply.is_closed()
  })
}

// Each line depends on something that the connection holds: its pen, selection, run or steps.
const session: List<Text> = [
  "down ff0000 2 0 50",
  "draw 100 50",
  "up",
  "pick 3 10 50",
  "move 0 5",
  "move 0 5",
  "undo",
  "redo",
  "erase 7 4 30 0 30 100",
  "erase 8 4 30 100 70 100 70 0",
  "undo",
  "delete",
  "undo",
]

type Slip = blank | cut_short(u8) | wrong_byte(u8, u8) | extra_word(Text) | noise(List<u8>)

fn Slip.made_in(self, line: Str) -> List<u8> {
  var bytes = copy line.bytes
  match self {
    :blank => bytes.clear()
    :cut_short(size) => bytes.truncate(Int(size) % bytes.size)
    :wrong_byte(at, byte) => bytes[Int(at) % bytes.size] = byte
    :extra_word(word) => bytes.extend(" {word}")
    :noise(other) => bytes = other
  }

  bytes.filter(byte => byte != '\n')
}

test "once a command has been accepted, a line that's refused costs its user nothing" (slip: Slip)
    with scenarios {
  with_server(() => {
    join(["ann"])

    // These are the answers for a user who makes no slips.
    var careful = Team()
    for line in session {
      seen = careful.room.revision()
      reply = careful.say(ann, line)
      expect send("ann", "{line}\n") == "{careful.update_after(seen)}{reply}\n"

      mistyped = slip.made_in(line)
      _ = commands.parse(mistyped) catch refusal {
        answer = write_bytes("ann", concat([mistyped, "\n"]), 1s)
        expect answer.bytes() == "error {refusal.name}\n" and not answer.is_closed()
      }
    }
  })
}

test "a refused command is sent to nobody, and uses up no id" with scenarios {
  with_server(() => {
    join(["ann", "bob"])
    expect send("ann", "group\n") == "error nothing_selected\n"
    expect receive("bob") == ""

    _ = send("ann", "box 000000 1 0 0 10 10\n")
    expect receive("bob") == "box 1 1 - 000000 1 0 0 10 10\nrevision 1\n"
  })
}

test "a client can't say that it saw more than it has been sent" with scenarios {
  with_server(() => {
    join(["ann"])
    expect send("ann", "select 1 0 0 10 10\n") == "error not_sent\n"
    expect send("ann", "select 0 0 0 10 10\n") == "ok\n"
  })
}

test "a line that's too long closes the connection" with scenarios {
  with_server(() => {
    _ = send("ann", each("", "box 000000 1 0 0 10 10\n"))
    reply = write_bytes("ann", "box 000000 1 0 0 10 10{" ".repeat(20_000)}\n", 1s)
    expect reply.bytes() == "error bad_command\n" and reply.is_closed()
  })
}

// Bob's pen is down, and Ann draws far more than his connection can hold unread.
fn flood_bob() {
  join(["ann"])
  _ = send("bob", "down 000000 1 0 0\n")
  stroke = "down 000000 1{" -999999.999 -999999.999".repeat(600)}\nup\n"
  for _ in 0..12 { expect send("ann", stroke).ends_with("ok\n") }
}

test "a client that reads nothing for 60 seconds is disconnected, and its stroke is finished"
    with scenarios {
  with_server(() => {
    flood_bob()
    wait(57s)
    expect receive("ann") == ""

    wait(3s)
    expect receive("ann") == "done 1\nrevision 26\n"
    expect write_bytes("bob", "", 1s).is_closed()
  })
}

test "a client that reads again within 60 seconds stays, and misses nothing" with scenarios {
  with_server(() => {
    flood_bob()
    wait(57s)
    missed = receive("bob")
    expect missed.count("stroke") == 12 and missed.ends_with("revision 25\n")

    wait(5m)
    expect send("bob", "up\n") == "done 1\nrevision 26\nok\n"
  })
}

test "a client that stops for 60 seconds in a line is disconnected, and that part is ignored"
    with scenarios {
  with_server(() => {
    join(["ann", "bob"])
    _ = send("ann", "{begin_red_line}\n")
    _ = receive("bob")
    expect send("ann", "draw 100 8") == ""
    wait(57s)
    expect receive("bob") == ""

    wait(2s)
    expect receive("bob") == "done 1\nrevision 2\n"
    expect write_bytes("ann", "", 1s).is_closed()
  })
}

test "a shutdown doesn't wait for an idle client" with scenarios {
  with_server(() => {
    join(["ann"])
    since = checkpoint()
    send_sigterm()
    expect since.exit_codes() == [0]
    expect checkpoint().at - since.at < 1000
  })
}
