// A call's life on the real main, from its opening to its end or the server's. The other subjects
// have a file each in scenes/.
import server/scenarios { checkpoint, close, send_sigterm, wait }
import ./model { indexes }
import ./scenes/stage { call, counter, extents, send, with_server }

test "a slice and a sum run on one connection" with scenarios {
  with_server(:small, [], () => {
    sent = call("a", "slice 1 9999 heat 3:19:5 ::9 4\nsum 2 9999 heat 1 :6 2: 1::4\n")
    expect sent.lines[..2] == ["open 1 3:19:5 0:28:9 4:5:1", "open 2 0:6:1 1:10:4"]
    expect sent.lines[2..].sorted() == ["done 1", "done 2"]
    expect sent.of(1) == model.slice("heat", extents, [[3, 8, 13, 18], [0, 9, 18, 27], [4]])
    expect sent.of(2) == model.sum("heat", extents, [indexes(0, 6), indexes(2, 30), [1, 5, 9]], [1])
  })
}

test "each call keeps its own credit" with scenarios {
  with_server(:small, [], () => {
    first = call("a", "slice 1 7 heat : 0 0\nsum 2 0 heat 0 : : 0\nslice 3 30 heat 0 : 0\n")
    expect first.of(1).size == 7 and first.of(2).size == 0 and first.lines.last() == "done 3"
    expect counter("calls") == 2 and counter("held") == 0

    wait(2h)
    second = call("a", "credit 1 13\ncredit 2 29\n")
    expect second.lines == ["done 1"] and second.of(2).size == 29
    expect (first.of(1) + second.of(1)).sorted()
      == model.slice("heat", extents, [indexes(0, 20), [0], [0]])
    expect call("a", "credit 2 1\n").lines == ["done 2"]
  })
}

test "a canceled call ends once, and its id can be used again" with scenarios {
  with_server(:small, ["--read-delay", "1m"], () => {
    expect send("a", "sum 1 9 heat 0 : 0 0\n") == "open 1 0:1:1 0:1:1\n"
    expect send("a", "cancel 1\ncancel 1\ncredit 1 5\n") == "error 1 canceled\n"
    _ = send("a", "slice 1 9 heat 19 29 9\n")
    wait(3m)
    sent = call("a", "")
    expect sent.lines == ["done 1"]
      and sent.of(1) == model.slice("heat", extents, [[19], [29], [9]])
  })
}

test "a client that leaves takes its calls with it" with scenarios {
  with_server(:small, ["--array", "long:2000000000:4", "--read-delay", "100ms"], () => {
    expect send("a", "sum 1 1 long 0 :\n") == "open 1\n"
    expect counter("held") > 0
    close("a")
    wait(1s)
    reads = counter("reads")
    wait(5s)
    expect counter("calls") == 0 and counter("held") == 0 and counter("reads") == reads
  })
}

test "a shutdown tells a client that its calls won't finish" with scenarios {
  with_server(:small, ["--read-delay", "1h"], () => {
    _ = send("a", "slice 1 9 heat : : :\n")
    since = checkpoint()
    send_sigterm()
    expect since.exit_codes() == [0] and checkpoint().at - since.at < 3000
    expect send("a", "") == "bye shutting_down\n"
  })
}

test "a shutdown doesn't wait for an idle client" with scenarios {
  with_server(:small, [], () => {
    _ = send("a", "list\n")
    since = checkpoint()
    send_sigterm()
    expect since.exit_codes() == [0]
    expect checkpoint().at - since.at < 1000
    expect send("a", "") == "bye shutting_down\n"
  })
}
