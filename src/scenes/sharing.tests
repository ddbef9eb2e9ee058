// How reads are shared among calls, readers and notebooks.
import tasks
import server/scenarios { wait }
import ../model { indexes }
import ../notebook { Notebook }
import ./stage { call, call_until_done, counter, extents, send, with_server }

test "arrays of the same shape don't share chunks, even in the cache" with scenarios {
  with_server(:small, ["--array", "cold:20x30x10:4x8x5"], () => {
    selection: model.Selection = [indexes(0, 20), [3], [4]]
    for _ in 0..2 {
      sent = call("a", "slice 1 99 heat : 3 4\nslice 2 99 cold : 3 4\nsum 3 1 cold 0 : 3 4\n")
      expect sent.of(1) == model.slice("heat", extents, selection)
      expect sent.of(2) == model.slice("cold", extents, selection)
      expect sent.of(3) == model.sum("cold", extents, selection, [0])
      expect counter("reads") == 10
    }
  })
}

test "clients that ask at once share reads, and each gets the right answer" with scenarios {
  with_server(:small, ["--read-delay", "10ms"], () => {
    commands = [
      "slice 1 999 heat :8 :16 2\n",
      "sum 1 999 heat 0 :8 :16 :5\n",
      "slice 1 999 heat 1:8:3 5:11 4\n",
    ]
    sent =
      simulate(only: [], () => tasks.map_index(3, i => call_until_done("client-{i}", commands[i])))

    expect sent[0] == model.slice("heat", extents, [indexes(0, 8), indexes(0, 16), [2]])
    expect sent[1]
      == model.sum("heat", extents, [indexes(0, 8), indexes(0, 16), indexes(0, 5)], [0])
    expect sent[2] == model.slice("heat", extents, [[1, 4, 7], indexes(5, 11), [4]])
    expect counter("reads") == 4
  })
}

test "just as many chunks are read at once as there are readers" with scenarios {
  readers = each(1, 2, 5)
  with_server(:small, ["--read-delay", "1h", "--readers", "{readers}"], () => {
    _ = send("a", "slice 1 9999 heat : : :\n")
    expect counter("reads") == readers
  })
}

test "one call keeps four readers busy, each with a different chunk" with scenarios {
  with_server(:huge, ["--read-delay", "1h"], () => {
    _ = send("a", "slice 1 1000000 heat : 0 0\n")
    expect counter("reads") == 4 and counter("cached") == 0
    wait(1h)
    expect counter("reads") == 8 and counter("cached") == 4
  })
}

test "a chunk that the cache can't hold is read again until its calls have all of it"
    with scenarios {
  tight: List<Str> = ["--connections", "2", "--readers", "2", "--memory", "73"]
  with_server(:small, tight + ["--array", "one:262144:262144"], () => {
    sent = call_until_done("a", "slice 1 20000 one :20000\n")
    expect sent == model.slice("one", [262144], [indexes(0, 20000)])
    expect counter("cached") == 0 and counter("reads") > 1
  })
}

test "lone calls finish beside popular ones that never end, with any number of readers"
    with scenarios {
  readers = "{each(1, 3, 8)}"
  with_server(
    :small,
    ["--array", "long:8x2000000000:1x4", "--read-delay", "1s", "--readers", readers],
    () => {
      // Together these always want more chunks than there are readers.
      for crowd in ["a", "b"] {
        _ = send(crowd, List.filled_by(3, row => "sum {row} 1 long 1 {row} :\n").join(""))
      }

      commands = ["slice 1 9 heat 3:5 0 0\n", "sum 1 9 heat 2 19 29 :\n"]
      sent =
        simulate(only: [], () => tasks.map_index(2, i => call_until_done("lone-{i}", commands[i])))
      expect sent[0] == model.slice("heat", extents, [[3, 4], [0], [0]])
      expect sent[1] == model.sum("heat", extents, [[19], [29], indexes(0, 10)], [2])
      expect counter("calls") == 6
    },
  )
}

// The first `count` long calls of crowd `number`. They share chunks in pairs.
fn crowd(number: Int, count: Int = 256) -> Notebook {
  commands = List.filled_by(count, i => {
    k = 128 * number + i / 2
    "sum {i} 1 heat 0 : {64 * (k / 64) + i % 2} {64 * (k % 64)}\n"
  })

  var notebook = Notebook(commands.join(""))
  notebook.read_through("open {count - 1} ")
  notebook
}

// Returns the first total of call 999, and how many reads the server began before it was done.
fn total_and_reads(edit notebook: Notebook, command: Str) -> (Int, Int) {
  before = notebook.count_reads()
  notebook.send(command)
  notebook.read_through("open 999 ")
  some(:piece(piece)) = notebook.next_message() else panic("no total came for ten seconds")
  notebook.read_through("done 999")
  (piece.values[0], notebook.count_reads() - before)
}

test "a notebook gets its turns beside others that have 256 calls each" with scenarios {
  set_time_limit(120s)
  (count, max_reads) = each((1, 700), (8, 2700))
  with_server(:huge, ["--read-delay", "5ms"], () => {
    _crowds = List.filled_by(count, number => crowd(number))
    var mine = Notebook("")
    (total, reads) = total_and_reads(edit mine, "sum 999 1 heat 0 :1024 4095 4095\n")
    expect total == 28073762747 and reads <= max_reads
  })
}

test "a notebook gets its turns even while popular reads serve its other calls" with scenarios {
  set_time_limit(120s)
  with_server(:huge, ["--read-delay", "5ms"], () => {
    _other = crowd(1)
    var mine = crowd(0, 254)
    (total, reads) = total_and_reads(edit mine, "sum 999 1 heat 0 :32 4095 4095\n")
    expect total == 3648343308 and reads <= 5000
  })
}
