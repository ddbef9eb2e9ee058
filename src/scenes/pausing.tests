// Pausing calls, and resuming them.
import tasks
import server/scenarios { wait }
import ../model { indexes }
import ../notebook { Notebook }
import ../plan
import ./stage {
  call, call_until_done, counter, extents, lists, long_array, send, small_sum, small_sum_cells,
  values_of, with_server,
}

test "a pause is answered without waiting for a read, and credit resumes the call" with scenarios {
  with_server(:huge, ["--read-delay", "2s"], () => {
    expect send("a", "slice 1 100 heat 0:100000:50000 5 0:2\npause 1\n")
      == "open 1 0:50001:50000 5:6:1 0:2:1\npaused 1 100\n"
    wait(5s)
    expect send("a", "") == ""
    expect call_until_done("a", "credit 1 4\n") == [
      ([0, 5, 0], -648851351),
      ([0, 5, 1], 659779799),
      ([50000, 5, 0], -2131754403),
      ([50000, 5, 1], 2051349105),
    ]
    expect counter("calls") == 0
  })
}

test "a call that's out of credit can be paused, again and again" with scenarios {
  with_server(:huge, [], () => {
    expect values_of(call("a", "slice 1 3 heat 0 0 :10\n")) == [1832589508, 1095986668, -1156696544]
    for _ in 0..2 { expect send("a", "pause 1\n") == "paused 1 0\n" }
    rest = call("a", "credit 1 7\n")
    values = values_of(rest)
    expect values.size == 7 and values[0] == -1076168443 and values[6] == 903340974
    expect rest.lines == ["done 1"]
  })
}

test "a paused call can be canceled, and a pause for one that isn't open is ignored"
    with scenarios {
  with_server(:huge, [], () => {
    expect send("a", "sum 1 0 heat 0 :1000 5 0:2\npause 1\n") == "open 1 5:6:1 0:2:1\npaused 1 0\n"
    expect send("a", "cancel 1\n") == "error 1 canceled\n"
    expect send("a", "pause 1\nlist\n") == "arrays heat:100000x4096x4096:16x64x64\n"
    for i, line in ["pause", "pause x", "pause 4294967296", "pause 1 2"] {
      expect send("bad-{i}", "{line}\n") == "bye bad_command\n"
    }
  })
}

test "the most credit that a call can have is handed back, and can be given again" with scenarios {
  with_server(:huge, ["--read-delay", "2s"], () => {
    expect send("a", "slice 1 1152921504606846976 heat 0 0 0\npause 1\n")
      == "open 1 0:1:1 0:1:1 0:1:1\npaused 1 1152921504606846976\n"
    expect call_until_done("a", "credit 1 1152921504606846976\n") == [([0, 0, 0], 1832589508)]
    expect counter("calls") == 0
  })
}

test "a sum that's paused partway along a line holds nothing, and takes less credit"
    with scenarios {
  with_server(:huge, ["--read-delay", "100ms"], () => {
    _ = send("a", small_sum.replace("sum 2", "sum 1"))
    expect counter("held") > 0
    expect send("a", "pause 1\n") == "paused 1 2\n" and counter("held") == 0
    reads = counter("reads")
    wait(1m)
    expect counter("reads") == reads and reads < 63

    _ = send("a", "credit 1 1\n")
    wait(1m)
    expect call("a", "").of(1) == small_sum_cells[..1]
    expect call_until_done("a", "credit 1 1\n") == small_sum_cells[1..]
  })
}

const probe = "slice 1 1000000 heat :20000 100 100\n"

// Adds the values that come to `values`, and returns the next line other than an `open`.
fn collect(edit notebook: Notebook, edit values: List<Int>) -> Text {
  loop {
    match notebook.next_message() else panic("nothing came for ten seconds") {
      :line(line) => if not line.starts_with("open") { return line }
      :piece(piece) => values.extend(piece.values)
    }
  }
}

// Pauses `probe` after its first piece, and returns the values that came before `paused`.
fn pause_probe(edit notebook: Notebook) -> List<Int> {
  notebook.read_through("open 1")
  some(:piece(first)) = notebook.next_message() else panic("no piece came")
  var values = copy first.values
  notebook.send("pause 1\n")
  answer = collect(edit notebook, edit values)
  expect answer == "paused 1 {1000000 - values.size}"
  values
}

test "a call that's paused in full flow causes no more reads, and loses nothing" with scenarios {
  with_server(:huge, ["--read-delay", "5ms"], () => {
    var notebook = Notebook(probe)
    var values = pause_probe(edit notebook)
    reads = notebook.count_reads()
    wait(1s)
    expect counter("calls") == 1 and counter("held") == 0
    wait(2s)
    expect notebook.count_reads() == reads

    notebook.send("credit 1 20000\n")
    expect collect(edit notebook, edit values) == "done 1"
    expect values.size == 20_000 and values.sum() == 166523611095
  })
}

test "a pause leaves another connection's call with the same id alone" with scenarios {
  with_server(:huge, ["--read-delay", "5ms"], () => {
    var pausing = Notebook(probe), other = Notebook(probe), values = List<Int>()
    _ = pause_probe(edit pausing)
    expect collect(edit other, edit values) == "done 1"
    expect values.size == 20_000 and values.sum() == 166523611095
    expect pausing.next_message() is none and other.next_message() is none
  })
}

test "pieces that were made while a write was waiting come before `paused`, or end with `done`"
    with scenarios {
  (credit, end) = each((2, "paused 1 0"), (9, "done 1"))
  with_server(:small, long_array + ["--read-delay", "1s"], () => {
    // The pause is behind more replies than the sockets hold, and the chunk comes meanwhile.
    var away = Notebook("slice 1 {credit} long :3\n")
    wait(100ms)
    away.send("{lists(70)}pause 1\n")
    wait(1m)
    expect counter("held") > 0

    var values = List<Int>(), line = "arrays"
    while line.starts_with("arrays") { line = collect(edit away, edit values) }
    expect line == end and away.next_message() is none
    expect values == model.slice("long", [100000], [indexes(0, min(credit, 3))]).map(cell => cell.1)
  })
}

type Bursts = List<(u8, u8)> where it.size <= 6

// Gives call 1 each burst of credit, and pauses it a little later. Returns all of its values.
fn run_in_bursts(command: Str, bursts: Bursts) -> List<Int> {
  var notebook = Notebook(command), values = List<Int>(), kept = 0
  for (credit, ms) in bursts {
    notebook.send("credit 1 {credit}\n")
    _ = tasks.sleep(Duration.from_ms(ms % 40))
    notebook.send("pause 1\n")
    answer = collect(edit notebook, edit values)
    if answer == "done 1" { return values }
    expect answer == "paused 1 {kept + credit - values.size}"
    kept = values.size

    // Nothing may come before this answer, though the other notebooks' reads go on.
    _ = tasks.sleep(20ms)
    _ = notebook.count_reads()
  }

  notebook.send("credit 1 9999\n")
  expect collect(edit notebook, edit values) == "done 1"
  values
}

test "notebooks that share reads pause at any time, and their credit always adds up" (
  first: Bursts,
  second: Bursts,
  third: Bursts,
  kind: plan.Kind,
) with scenarios {
  selection: model.Selection = [indexes(0, 20), indexes(0, 30), [4]]
  commands = ["slice 1 0 heat : : 4\n", "sum 1 0 heat 0 : : 4\n", "{kind.name} 1 0 heat 1 : : 4\n"]
  expected = [
    model.slice("heat", extents, selection),
    model.sum("heat", extents, selection, [0]),
    model.summary(kind.name, "heat", extents, selection, [1]),
  ]

  with_server(:small, ["--read-delay", "10ms", "--readers", "2"], () => {
    sent = tasks.map_index(3, i => run_in_bursts(commands[i], [first, second, third][i]))
    for i in 0..3 {
      expect sent[i].sorted() == expected[i].map(cell => cell.1).sorted()
    }
  })
}
