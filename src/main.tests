// These tests run the real main on a simulated network and clock.
import tasks
import server/scenarios { checkpoint, close, send_sigterm, wait, write_bytes }
import ./model { indexes }
import ./notebook { Notebook }
import ./plan
import ./scenes/stage {
  call, call_until_done, counter, extents, lists, long_array, send, small_sum, small_sum_cells,
  values_of, with_server,
}

test "a slice and a sum run on one connection" with scenarios {
  with_server(:small, [], () => {
    sent = call("a", "slice 1 9999 heat 3:19:5 ::9 4\nsum 2 9999 heat 1 :6 2: 1::4\n")
    expect sent.lines[..2] == ["open 1 3:19:5 0:28:9 4:5:1", "open 2 0:6:1 1:10:4"]
    expect sent.lines[2..].sorted() == ["done 1", "done 2"]
    expect sent.of(1) == model.slice("heat", extents, [[3, 8, 13, 18], [0, 9, 18, 27], [4]])
    expect sent.of(2) == model.sum("heat", extents, [indexes(0, 6), indexes(2, 30), [1, 5, 9]], [1])
  })
}

test "each call keeps its own credit" with scenarios {
  with_server(:small, [], () => {
    first = call("a", "slice 1 7 heat : 0 0\nsum 2 0 heat 0 : : 0\nslice 3 30 heat 0 : 0\n")
    expect first.of(1).size == 7 and first.of(2).size == 0 and first.lines.last() == "done 3"
    expect counter("calls") == 2 and counter("held") == 0

    wait(2h)
    second = call("a", "credit 1 13\ncredit 2 29\n")
    expect second.lines == ["done 1"] and second.of(2).size == 29
    expect (first.of(1) + second.of(1)).sorted()
      == model.slice("heat", extents, [indexes(0, 20), [0], [0]])
    expect call("a", "credit 2 1\n").lines == ["done 2"]
  })
}

test "a canceled call ends once, and its id can be used again" with scenarios {
  with_server(:small, ["--read-delay", "1m"], () => {
    expect send("a", "sum 1 9 heat 0 : 0 0\n") == "open 1 0:1:1 0:1:1\n"
    expect send("a", "cancel 1\ncancel 1\ncredit 1 5\n") == "error 1 canceled\n"
    _ = send("a", "slice 1 9 heat 19 29 9\n")
    wait(3m)
    sent = call("a", "")
    expect sent.lines == ["done 1"]
      and sent.of(1) == model.slice("heat", extents, [[19], [29], [9]])
  })
}

test "a client that leaves takes its calls with it" with scenarios {
  with_server(:small, ["--array", "long:2000000000:4", "--read-delay", "100ms"], () => {
    expect send("a", "sum 1 1 long 0 :\n") == "open 1\n"
    expect counter("held") > 0
    close("a")
    wait(1s)
    reads = counter("reads")
    wait(5s)
    expect counter("calls") == 0 and counter("held") == 0 and counter("reads") == reads
  })
}

test "a bad call costs only that call" with scenarios {
  with_server(:small, [], () => {
    expect send("a", "slice 1 0 cold : : :\n") == "error 1 no_such_array\n"
    expect send("a", "slice 1 0 heat : :\n") == "error 1 wrong_rank\n"
    expect send("a", "slice 1 0 heat :21 : :\n") == "error 1 bad_range\n"
    expect send("a", "slice 1 0 heat -1 : :\n") == "error 1 bad_range\n"
    expect send("a", "sum 1 0 heat 3 : : :\n") == "error 1 no_such_axis\n"

    greedy = call("a", "slice 1 1 heat : : :\ncredit 1 {1 << 60}\n")
    expect greedy.lines[1..] == ["error 1 too_much_credit"]

    many = call("a", List.filled_by(257, id => "slice {id} 0 heat 0 0 0\n").join(""))
    expect many.lines.size == 257 and many.lines[256] == "error 256 too_many_calls"
  })
}

test "a notebook that gives Python's sys.maxsize as credit keeps its other calls" with scenarios {
  with_server(:small, [], () => {
    _ = send("a", "slice 1 0 heat 0 0 0\n")
    expect send("a", "slice 2 9223372036854775807 heat 0 0 0\n") == "error 2 too_much_credit\n"
    expect call("a", "credit 1 1\n").lines == ["done 1"]
  })
}

test "a number of any size is judged by its value, and costs at most its own call" with scenarios {
  n = (i128(1) << each(1..=70)) + each(-1, 0, 1)
  with_server(:small, [], () => {
    _ = send("a", "slice 1 0 heat 0 0 0\n")
    var tries: List<(Text, Bool, Text)> = [
      ("slice 2 {n} heat 0 0 0", n <= 1 << 60, "too_much_credit"),
      ("sum 2 {n} heat 0 0 0 0", n <= 1 << 60, "too_much_credit"),
      ("slice 2 0 heat 0 0 0\ncredit 2 {n}", n <= 1 << 60, "too_much_credit"),
    ]

    for k in [n, -n] {
      tries.push(("slice 2 99 heat {k} 0 0", 0 <= k < 20, "bad_range"))
      tries.push(("slice 2 99 heat {k}: 0 0", 0 <= k < 20, "bad_range"))
      tries.push(("slice 2 99 heat :{k} 0 0", 1 <= k <= 20, "bad_range"))
      tries.push(("slice 2 99 heat ::{k} 0 0", 1 <= k, "bad_range"))
      tries.push(("sum 2 99 heat {k} 0 0 0", 0 <= k < 3, "no_such_axis"))
    }

    for (commands, is_allowed, reason) in tries {
      end = if is_allowed { "done 2" } else { "error 2 {reason}" }
      expect call("a", "{commands}\n").lines.last() == end
    }

    expect call("a", "credit 2 {n}\ncredit 1 1\n").lines == ["done 1"]
  })
}

test "an id that's in use closes the connection" with scenarios {
  with_server(:small, [], () => {
    _ = send("a", "slice 1 0 heat : : :\n")
    reply = write_bytes("a", "slice 1 0 {each("heat", "cold")} : : :\n", 1s)
    expect reply.bytes() == "bye id_in_use\n" and reply.is_closed()
  })
}

test "a shutdown tells a client that its calls won't finish" with scenarios {
  with_server(:small, ["--read-delay", "1h"], () => {
    _ = send("a", "slice 1 9 heat : : :\n")
    since = checkpoint()
    send_sigterm()
    expect since.exit_codes() == [0] and checkpoint().at - since.at < 3000
    expect send("a", "") == "bye shutting_down\n"
  })
}

test "a client lists the arrays" with scenarios {
  with_server(:small, ["--array", "line:100:7"], () => {
    expect send("a", "list\n") == "arrays heat:20x30x10:4x8x5 line:100:7\n"
  })
}

test "a bad line closes the connection" with scenarios {
  with_server(:small, [], () => {
    reply = write_bytes("a", "eat pears\nlist\n", 1s)
    expect reply.bytes() == "bye bad_command\n" and reply.is_closed()
    expect send("b", "list{" ".repeat(2000)}\n") == "bye line_too_long\n"
  })
}

test "a shutdown doesn't wait for an idle client" with scenarios {
  with_server(:small, [], () => {
    _ = send("a", "list\n")
    since = checkpoint()
    send_sigterm()
    expect since.exit_codes() == [0]
    expect checkpoint().at - since.at < 1000
    expect send("a", "") == "bye shutting_down\n"
  })
}

test "a pause is answered without waiting for a read, and credit resumes the call" with scenarios {
  with_server(:huge, ["--read-delay", "2s"], () => {
    expect send("a", "slice 1 100 heat 0:100000:50000 5 0:2\npause 1\n")
      == "open 1 0:50001:50000 5:6:1 0:2:1\npaused 1 100\n"
    wait(5s)
    expect send("a", "") == ""
    expect call_until_done("a", "credit 1 4\n") == [
      ([0, 5, 0], -648851351),
      ([0, 5, 1], 659779799),
      ([50000, 5, 0], -2131754403),
      ([50000, 5, 1], 2051349105),
    ]
    expect counter("calls") == 0
  })
}

test "a call that's out of credit can be paused, again and again" with scenarios {
  with_server(:huge, [], () => {
    expect values_of(call("a", "slice 1 3 heat 0 0 :10\n")) == [1832589508, 1095986668, -1156696544]
    for _ in 0..2 { expect send("a", "pause 1\n") == "paused 1 0\n" }
    rest = call("a", "credit 1 7\n")
    values = values_of(rest)
    expect values.size == 7 and values[0] == -1076168443 and values[6] == 903340974
    expect rest.lines == ["done 1"]
  })
}

const probe = "slice 1 1000000 heat :20000 100 100\n"

// Adds the values that come to `values`, and returns the next line other than an `open`.
fn collect(edit notebook: Notebook, edit values: List<Int>) -> Text {
  loop {
    match notebook.next_message() else panic("nothing came for ten seconds") {
      :line(line) => if not line.starts_with("open") { return line }
      :piece(piece) => values.extend(piece.values)
    }
  }
}

// Pauses `probe` after its first piece, and returns the values that came before `paused`.
fn pause_probe(edit notebook: Notebook) -> List<Int> {
  notebook.read_through("open 1")
  some(:piece(first)) = notebook.next_message() else panic("no piece came")
  var values = copy first.values
  notebook.send("pause 1\n")
  answer = collect(edit notebook, edit values)
  expect answer == "paused 1 {1000000 - values.size}"
  values
}

test "a call that's paused in full flow causes no more reads, and loses nothing" with scenarios {
  with_server(:huge, ["--read-delay", "5ms"], () => {
    var notebook = Notebook(probe)
    var values = pause_probe(edit notebook)
    reads = notebook.count_reads()
    wait(1s)
    expect counter("calls") == 1 and counter("held") == 0
    wait(2s)
    expect notebook.count_reads() == reads

    notebook.send("credit 1 20000\n")
    expect collect(edit notebook, edit values) == "done 1"
    expect values.size == 20_000 and values.sum() == 166523611095
  })
}

test "a pause leaves another connection's call with the same id alone" with scenarios {
  with_server(:huge, ["--read-delay", "5ms"], () => {
    var pausing = Notebook(probe), other = Notebook(probe), values = List<Int>()
    _ = pause_probe(edit pausing)
    expect collect(edit other, edit values) == "done 1"
    expect values.size == 20_000 and values.sum() == 166523611095
    expect pausing.next_message() is none and other.next_message() is none
  })
}

test "a paused call can be canceled, and a pause for one that isn't open is ignored"
    with scenarios {
  with_server(:huge, [], () => {
    expect send("a", "sum 1 0 heat 0 :1000 5 0:2\npause 1\n") == "open 1 5:6:1 0:2:1\npaused 1 0\n"
    expect send("a", "cancel 1\n") == "error 1 canceled\n"
    expect send("a", "pause 1\nlist\n") == "arrays heat:100000x4096x4096:16x64x64\n"
    for i, line in ["pause", "pause x", "pause 4294967296", "pause 1 2"] {
      expect send("bad-{i}", "{line}\n") == "bye bad_command\n"
    }
  })
}

test "the most credit that a call can have is handed back, and can be given again" with scenarios {
  with_server(:huge, ["--read-delay", "2s"], () => {
    expect send("a", "slice 1 1152921504606846976 heat 0 0 0\npause 1\n")
      == "open 1 0:1:1 0:1:1 0:1:1\npaused 1 1152921504606846976\n"
    expect call_until_done("a", "credit 1 1152921504606846976\n") == [([0, 0, 0], 1832589508)]
    expect counter("calls") == 0
  })
}

test "a sum that's paused partway along a line holds nothing, and takes less credit"
    with scenarios {
  with_server(:huge, ["--read-delay", "100ms"], () => {
    _ = send("a", small_sum.replace("sum 2", "sum 1"))
    expect counter("held") > 0
    expect send("a", "pause 1\n") == "paused 1 2\n" and counter("held") == 0
    reads = counter("reads")
    wait(1m)
    expect counter("reads") == reads and reads < 63

    _ = send("a", "credit 1 1\n")
    wait(1m)
    expect call("a", "").of(1) == small_sum_cells[..1]
    expect call_until_done("a", "credit 1 1\n") == small_sum_cells[1..]
  })
}

test "pieces that were made while a write was waiting come before `paused`, or end with `done`"
    with scenarios {
  (credit, end) = each((2, "paused 1 0"), (9, "done 1"))
  with_server(:small, long_array + ["--read-delay", "1s"], () => {
    // The pause is behind more replies than the sockets hold, and the chunk comes meanwhile.
    var away = Notebook("slice 1 {credit} long :3\n")
    wait(100ms)
    away.send("{lists(70)}pause 1\n")
    wait(1m)
    expect counter("held") > 0

    var values = List<Int>(), line = "arrays"
    while line.starts_with("arrays") { line = collect(edit away, edit values) }
    expect line == end and away.next_message() is none
    expect values == model.slice("long", [100000], [indexes(0, min(credit, 3))]).map(cell => cell.1)
  })
}

type Bursts = List<(u8, u8)> where it.size <= 6

// Gives call 1 each burst of credit, and pauses it a little later. Returns all of its values.
fn run_in_bursts(command: Str, bursts: Bursts) -> List<Int> {
  var notebook = Notebook(command), values = List<Int>(), kept = 0
  for (credit, ms) in bursts {
    notebook.send("credit 1 {credit}\n")
    _ = tasks.sleep(Duration.from_ms(ms % 40))
    notebook.send("pause 1\n")
    answer = collect(edit notebook, edit values)
    if answer == "done 1" { return values }
    expect answer == "paused 1 {kept + credit - values.size}"
    kept = values.size

    // Nothing may come before this answer, though the other notebooks' reads go on.
    _ = tasks.sleep(20ms)
    _ = notebook.count_reads()
  }

  notebook.send("credit 1 9999\n")
  expect collect(edit notebook, edit values) == "done 1"
  values
}

test "notebooks that share reads pause at any time, and their credit always adds up" (
  first: Bursts,
  second: Bursts,
  third: Bursts,
  kind: plan.Kind,
) with scenarios {
  selection: model.Selection = [indexes(0, 20), indexes(0, 30), [4]]
  commands = ["slice 1 0 heat : : 4\n", "sum 1 0 heat 0 : : 4\n", "{kind.name} 1 0 heat 1 : : 4\n"]
  expected = [
    model.slice("heat", extents, selection),
    model.sum("heat", extents, selection, [0]),
    model.summary(kind.name, "heat", extents, selection, [1]),
  ]

  with_server(:small, ["--read-delay", "10ms", "--readers", "2"], () => {
    sent = tasks.map_index(3, i => run_in_bursts(commands[i], [first, second, third][i]))
    for i in 0..3 {
      expect sent[i].sorted() == expected[i].map(cell => cell.1).sorted()
    }
  })
}

test "a step over 2^31 selects just its start, and is labeled as 2^31" with scenarios {
  with_server(:huge, [], () => {
    ranges = "5:6:2147483648 0:1:1 0:1:1"
    expect write_bytes("a", "slice 1 1 heat 5::99999999999 0 0\n", 1s).bytes() == concat([
      "open 1 {ranges}\npiece 1 i32 1 0 {ranges}\n",
      u32(158406468).le_bytes(),
      "done 1\n",
    ])
  })
}

test "a call is refused for its ranges, then its credit, and only then for lack of a place"
    with scenarios {
  with_server(:huge, [], () => {
    _ = send("a", List.filled_by(256, id => "slice {id} 0 heat 0 0 0\n").join(""))
    expect send("a", "slice 256 1152921504606846977 heat 0 0 4096\n") == "error 256 bad_range\n"
    expect send("a", "slice 256 1152921504606846977 heat 0 0 0\n") == "error 256 too_much_credit\n"
    expect send("a", "slice 256 1 heat 0 0 0\n") == "error 256 too_many_calls\n"

    expect call("a", "credit 0 1\n").lines == ["done 0"]
    sent = call("a", "slice 256 1 heat 0 0 0\n")
    expect sent.of(256) == [([0, 0, 0], 1832589508)] and sent.lines.last() == "done 256"
  })
}

test "a line may have tabs, extra spaces and a carriage return, and up to 1024 bytes"
    with scenarios {
  with_server(:huge, [], () => {
    sent = call("a", "slice\t1  2 heat 0 0 :2\r\n")
    expect values_of(sent) == [1832589508, 1095986668] and sent.lines.last() == "done 1"
    expect send("a", "{"list".pad_end(1024)}\n") == "arrays heat:100000x4096x4096:16x64x64\n"
    expect send("a", "{"list".pad_end(1025)}\n") == "bye line_too_long\n"
  })
}
