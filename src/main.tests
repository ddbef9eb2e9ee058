// These tests run the real main on a simulated network and clock.
import server/scenarios { checkpoint, send_sigterm, write_bytes }
import ./model { indexes }
import ./transcript { Transcript }

const extents: List<Int> = [20, 30, 10]

fn with_server(settings: [Str], scenario: fn()) {
  usual: List<Str> = ["--listen", "127.0.0.1:8090", "--array", "heat:20x30x10:4x8x5"]
  scenarios.run(main, settings: usual + settings, scenario)
}

// Sends text on the named connection, which stays open, and returns what arrives within a second.
fn send(connection: Str, text: Str) -> Text {
  write_bytes(connection, text, 1s).bytes().utf8_lossy()
}

fn call(connection: Str, text: Str) -> Transcript {
  transcript.parse(write_bytes(connection, text, 1s).bytes())
}

test "a slice and a sum run on one connection" with scenarios {
  with_server([], () => {
    sent = call("a", "slice 1 9999 heat 3:19:5 ::9 4\nsum 2 9999 heat 1 :6 2: 1::4\n")
    expect sent.lines[..2] == ["open 1 3:19:5 0:28:9 4:5:1", "open 2 0:6:1 1:10:4"]
    expect sent.lines[2..].sorted() == ["done 1", "done 2"]
    expect sent.of(1) == model.slice("heat", extents, [[3, 8, 13, 18], [0, 9, 18, 27], [4]])
    expect sent.of(2) == model.sum("heat", extents, [indexes(0, 6), indexes(2, 30), [1, 5, 9]], 1)
  })
}

test "a client lists the arrays" with scenarios {
  with_server(["--array", "line:100:7"], () => {
    expect send("a", "list\n") == "arrays heat:20x30x10:4x8x5 line:100:7\n"
  })
}

test "a bad line closes the connection" with scenarios {
  with_server([], () => {
    reply = write_bytes("a", "eat pears\nlist\n", 1s)
    expect reply.bytes() == "bye bad_command\n" and reply.is_closed()
    expect send("b", "list{" ".repeat(2000)}\n") == "bye line_too_long\n"
  })
}

test "a shutdown doesn't wait for an idle client" with scenarios {
  with_server([], () => {
    _ = send("a", "list\n")
    since = checkpoint()
    send_sigterm()
    expect since.exit_codes() == [0]
    expect checkpoint().at - since.at < 1000
    expect send("a", "") == "bye shutting_down\n"
  })
}
