// Clients that stop reading, and who keeps a place in a full server.
import server/scenarios { checkpoint, close, send_sigterm, wait, write_bytes }
import ../model { indexes }
import ../notebook { Notebook }
import ./stage { call, counter, lists, long_array, send, small_sum, small_sum_cells, with_server }

test "a client that stops reading holds up nobody, and causes no more reads" with scenarios {
  small: List<Str> = ["--connections", "3", "--memory", "45", "--read-delay", "200ms"]
  with_server(:small, small + ["--array", "wide:100000x8192:1x8192"], () => {
    // The delay lets this return before the first piece, and it reads nothing afterward.
    expect send("slow", "slice 1 999999999 wide : :\n").starts_with("open 1")
    wait(5s)
    reads = counter("reads")
    wait(10s)
    expect counter("reads") == reads and reads < 100

    _ = send("a", "slice 1 9 wide 5000 :9\n")
    expect call("a", "").of(1) == model.slice("wide", [100000, 8192], [[5000], indexes(0, 9)])

    // Its call lasts until it closes.
    wait(2m)
    expect counter("calls") == 1
    close("slow")
    wait(1s)
    expect counter("calls") == 0 and counter("held") == 0
  })
}

const side = 4096
const whole_plane = "slice 1 16777216 heat 0 : :\n"

// Reads call 1, which is part of heat[0], and checks that each value is right and comes only once.
// Returns how many came, and the line that followed them.
fn read_plane(edit notebook: Notebook) -> (Int, Text) {
  var seen = List.filled(side * side, false), count = 0
  while notebook.next_message() is some(message) {
    match message {
      :line(line) => if not line.starts_with("open 1 ") { return (count, line) }
      :piece(piece) => for i, value in piece.values {
        (at, width) = (piece.offset + i, piece.label[2].size)
        (y, x) = (piece.label[1][at / width], piece.label[2][at % width])
        if value != model.element("heat", [100000, side, side], [0, y, x]) {
          panic("a wrong value")
        }

        if replace(edit seen[y * side + x], true) { panic("a value came twice") }
        count += 1
      }
    }
  }

  (count, "")
}

test "a notebook that's away for 70 seconds gets its slice" with scenarios {
  with_server(:huge, [], () => {
    var away = Notebook("slice 1 1048576 heat 0 :512 :512\n")
    wait(70s)
    sent = away.catch_up()
    expect sent.lines.last() == "done 1"
    values = sent.of(1).map(cell => cell.1)
    expect values.size == 262_144 and values.sum() == 24385898969
    expect values.first() == 1832589508 and values.last() == -1277985456
  })
}

test "a slice that's forgotten while away doesn't cost a later sum" with scenarios {
  with_server(:huge, [], () => {
    var away = Notebook("slice 1 1048576 heat 0 : :\n")
    wait(70s)
    away.send(small_sum)
    expect away.catch_up().of(2) == small_sum_cells
  })
}

test "a notebook that's away for hours holds up nobody, and then gets everything" with scenarios {
  with_server(:huge, [], () => {
    var away = Notebook(whole_plane)
    wait(1m)
    expect call("other", small_sum).of(2) == small_sum_cells
    reads = counter("reads")
    wait(2h)
    expect counter("reads") == reads
    expect read_plane(edit away) == (side * side, "done 1")
  })
}

test "a notebook that's away keeps its place in a full server" with scenarios {
  with_server(:huge, ["--connections", "2"], () => {
    var away = Notebook(whole_plane)
    _ = send("paused", "slice 1 0 heat 0 0 0\n")
    wait(5m)
    expect write_bytes("late", "list\n", 10s).bytes() == "bye full\n"
    expect read_plane(edit away) == (side * side, "done 1")
  })
}

test "commands that were sent while away are carried out in order" with scenarios {
  with_server(:huge, [], () => {
    var away = Notebook(whole_plane)
    wait(5m)
    away.send("cancel 1\n{small_sum}")
    wait(5m)
    expect read_plane(edit away).1 == "error 1 canceled"
    rest = away.catch_up()
    expect rest.lines == ["open 2 5:6:1 0:2:1", "done 2"]
    expect rest.of(1).is_empty() and rest.of(2) == small_sum_cells
  })
}

test "a notebook that closes while away frees its calls, memory and place" with scenarios {
  is_half_close = each(false, true)
  with_server(:huge, ["--connections", "2"], () => {
    away = Notebook(whole_plane)
    wait(5m)
    expect counter("calls") == 1
    if is_half_close { Net.shutdown(away.socket) } else { Net.close(away.socket) }
    wait(2s)
    expect counter("calls") == 0 and counter("held") == 0
    expect send("new", "list\n").starts_with("arrays") and send("watcher", "") == ""
  })
}

test "a shutdown doesn't wait long for a notebook that's away" with scenarios {
  with_server(:huge, [], () => {
    _away = Notebook(whole_plane)
    wait(5m)
    expect counter("calls") == 1
    since = checkpoint()
    send_sigterm()
    expect since.exit_codes() == [0] and checkpoint().at - since.at < 3000
  })
}

test "a notebook that's away soon causes no more reads, whatever its calls are" with scenarios {
  // Each of these takes many reads for few values, so it's slow to run out of room.
  command = each("sum 1 1 fine 0 :", "sum 1 9999 tall 0 : :", "slice 1 9999 fine :")
  backlog = if each(true, false) { "slice 2 20000 long :20000\n" } else { lists(70) }
  arrays: List<Str> = ["--array", "fine:1000:1", "--array", "tall:250x4:1x1"]
  with_server(:small, long_array + arrays + ["--read-delay", "200ms"], () => {
    var away = Notebook("{command}\n{backlog}")
    wait(10s)
    reads = counter("reads")
    wait(2m)
    expect counter("reads") == reads

    // Reading is enough to make them go on.
    _ = away.catch_up()
    wait(1m)
    expect away.catch_up().lines.has("done 1")
  })
}

test "a notebook's return wakes readers that went idle while it was away" with scenarios {
  with_server(:small, long_array + ["--readers", "1", "--read-delay", "20s"], () => {
    // This keeps the reader from starting on the notebook's call before it's seen to be away.
    _ = send("other", "slice 1 1 heat 0 0 0\n")
    var away = Notebook("slice 1 3 long :3\n")
    wait(1s)
    away.send(lists(70))
    wait(5m)
    expect counter("reads") == 1

    _ = away.catch_up()
    wait(1m)
    expect away.catch_up().of(1) == model.slice("long", [100000], [[0, 1, 2]])
  })
}

test "a full server gives up a connection only if it has no calls" with scenarios {
  with_server(:small, ["--connections", "2"], () => {
    _ = send("paused", "slice 1 0 heat 0 0 0\n")
    _ = send("idle", "list\n")
    wait(1m)
    expect send("new", "slice 1 0 heat 0 0 0\n").starts_with("open 1")
    expect send("idle", "") == "bye timed_out\n"

    wait(1m)
    expect write_bytes("late", "list\n", 10s).bytes() == "bye full\n"
    expect call("paused", "credit 1 1\n").lines == ["done 1"]
  })
}

// On the simulated network a client's system takes 32 KiB, and the server's holds 32 KiB more. So
// the end of a backlog may be in the server's system, in a write that's waiting, or not made yet.
type Kibibytes = Int where 33 <= it <= 100

// What a notebook leaves unread. Call 1 has no credit, and call 2 has plenty.
type Backlog = pieces | pieces_beside_paused_call | replies_beside_paused_call

type Meanwhile = nothing | grants | cancels | asks | sends_half_a_line | newcomer_knocks
type Absence = List<Meanwhile> where it.size <= 4

fn knock() -> Text { write_bytes("newcomer", "list\n", 10s).bytes().utf8_lossy() }

fn check_absence(backlog: Backlog, size: Kibibytes, absence: Absence) {
  with_server(:small, long_array + ["--connections", "1"], () => {
    (paused, flowing) = ("slice 1 0 long :3\n", "slice 2 999999 long :{size * 256}\n")
    var away = Notebook(match backlog {
      :pieces => flowing
      :pieces_beside_paused_call => paused + flowing
      :replies_beside_paused_call => paused + lists(size)
    })

    var unsent = ""
    for event in absence + [:newcomer_knocks] {
      wait(70s)
      match event {
        :nothing => {}
        :grants => away.send(replace(edit unsent, "") + "credit 1 3\n")
        :cancels => away.send(replace(edit unsent, "") + "cancel 1\n")
        :asks => away.send(replace(edit unsent, "") + lists(40))
        :sends_half_a_line => away.send(replace(edit unsent, "st\n") + "li")
        :newcomer_knocks => expect knock() == "bye full\n"
      }
    }

    away.send(unsent + "credit 1 3\n")
    sent = away.catch_up()
    if backlog is not :replies_beside_paused_call {
      expect sent.lines.count(line => line == "done 2") == 1
      expect sent.of(2) == model.slice("long", [100000], [indexes(0, size * 256)])
    }

    if backlog is not :pieces {
      ends = sent.lines.filter(line => line == "done 1" or line.starts_with("error"))
      expect (ends == ["error 1 canceled"] and absence.has(:cancels))
        or (ends == ["done 1"] and sent.of(1) == model.slice("long", [100000], [[0, 1, 2]]))
    }
  })
}

test "a notebook that's owed anything gets it, whatever happens while it's away" (
  backlog: Backlog,
  size: Kibibytes,
  absence: Absence,
) with scenarios {
  check_absence(backlog, size, absence)
}

test "a call's end is kept wherever it's waiting" with scenarios {
  check_absence(each(Backlog.all), each(48, 70), [each(Meanwhile.all)])
}

type Past = no_calls | read_at_once | read_late | canceled
type Present = silent | half_a_line | ignores_replies | ignores_refusals

test "a connection that's owed nothing can't keep a newcomer out" with scenarios {
  (past, present) = (each(Past.all), each(Present.all))
  with_server(:small, long_array + ["--connections", "1"], () => {
    (commands, end) = match past {
      :no_calls => ("stats\n", "stats")
      :read_at_once | :read_late => ("slice 1 12000 long :12000\n", "done 1")
      :canceled => ("slice 1 0 long :\ncancel 1\n", "error 1 canceled")
    }

    var idler = Notebook(commands)
    if past is :read_late { wait(5m) } else { idler.read_through(end) }
    idler.send(match present {
      :silent => ""
      :half_a_line => "li"
      :ignores_replies => lists(200)
      :ignores_refusals => "slice 1 0 x\n".repeat(5000)
    })

    if past is :read_late {
      wait(5m)
      idler.read_through(end)
    }

    wait(70s)
    expect knock().starts_with("arrays")
  })
}

test "a client that reads its results late, and ignores the replies after them, makes way"
    with scenarios {
  (count, replies) = (each(8300, 12000), each(0..16) * 2 + 1)
  with_server(:small, long_array + ["--connections", "1"], () => {
    var idler = Notebook("slice 1 {count} long :{count}\n")
    for commands in [lists(replies), lists(200)] {
      wait(1s)
      idler.send(commands)
    }

    wait(2m)
    expect knock() == "bye full\n"
    expect idler.receive(4 * count + 100)
    idler.read_through("done 1")
    wait(70s)
    expect knock().starts_with("arrays")
  })
}
