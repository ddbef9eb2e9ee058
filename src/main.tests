// These tests run the real main on a simulated network and clock.
import server/scenarios { checkpoint, send_sigterm, write_bytes }

fn with_server(settings: [Str], scenario: fn()) {
  usual: List<Str> = ["--listen", "127.0.0.1:8090", "--array", "heat:20x30x10:4x8x5"]
  scenarios.run(main, settings: usual + settings, scenario)
}

// Sends text on the named connection, which stays open, and returns what arrives within a second.
fn send(connection: Str, text: Str) -> Text {
  write_bytes(connection, text, 1s).bytes().utf8_lossy()
}

test "a client lists the arrays" with scenarios {
  with_server(["--array", "line:100:7"], () => {
    expect send("a", "list\n") == "arrays heat:20x30x10:4x8x5 line:100:7\n"
  })
}

test "a bad line closes the connection" with scenarios {
  with_server([], () => {
    reply = write_bytes("a", "eat pears\nlist\n", 1s)
    expect reply.bytes() == "bye bad_command\n" and reply.is_closed()
    expect send("b", "list{" ".repeat(2000)}\n") == "bye line_too_long\n"
  })
}

test "a shutdown doesn't wait for an idle client" with scenarios {
  with_server([], () => {
    _ = send("a", "list\n")
    since = checkpoint()
    send_sigterm()
    expect since.exit_codes() == [0]
    expect checkpoint().at - since.at < 1000
    expect send("a", "") == "bye shutting_down\n"
  })
}
