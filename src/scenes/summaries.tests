// The kinds of summary, their axes, and the memory that they take.
import tasks
import server/scenarios { wait, write_bytes }
import ../model { indexes }
import ../notebook { Notebook }
import ../plan
import ../transcript
import ./stage { call, counter, send, with_server }

test "a sum takes several axes, in any order" with scenarios {
  with_server(:huge, [], () => {
    frames = call("a", "sum 1 2 heat {each("1,2", "2,1")} 15:17 :100 :100\n")
    expect frames.lines == ["open 1 15:17:1", "done 1"]
    expect frames.of(1) == [([15], -54714018809), ([16], 88724073662)]

    strided = "5:200:7 63:65 1000:1300:3"
    expect call("a", "sum 1 2 heat 2,0 {strided}\n").of(1)
      == [([63], 40754035329), ([64], -18793823436)]
    expect write_bytes("a", "sum 1 2 heat 0,1,2 {strided}\n", 1s).bytes()
      == concat(["open 1\npiece 1 i64 1 0\n", u64(21960211893).le_bytes(), "done 1\n"])
  })
}

test "each extreme is found along several axes, with its place in the whole array" with scenarios {
  (frames, strided) = ("{each("1,2", "2,1")} 15:17 :100 :100", "5:200:7 63:65 1000:1300:3")
  tries: List<(Str, Text, Str, List<model.Cell>)> = [
    ("min", frames, "i32", [([15], -2147328406), ([16], -2147271297)]),
    ("max", frames, "i32", [([15], 2147266682), ([16], 2146418777)]),
    ("argmin", frames, "i64", [([15], 251674633), ([16], 268836944)]),
    ("argmax", frames, "i64", [([15], 251969606), ([16], 268763231)]),
    ("argmin", "2,0 {strided}", "i64", [([63], 2198074383), ([64], 1023673569)]),
    ("min", "0,1,2 {strided}", "i32", [([], -2146592421)]),
    ("argmin", "0,1,2 {strided}", "i64", [([], 1023673569)]),
  ]

  with_server(
    :huge,
    [],
    () => for (kind, query, value_type, expected) in tries {
      reply = write_bytes("a", "{kind} 1 2 heat {query}\n", 1s).bytes()
      sent = transcript.parse(reply)
      expect sent.of(1) == expected and sent.lines.last() == "done 1"
      expect reply.contains("\npiece 1 {value_type} ")
      expect (sent.lines[0] == "open 1") == (expected.size == 1)
    },
  )
}

test "of two equal peaks the lower position wins, with any chunk shape" with scenarios {
  with_server(:small, ["--array", "t:1000x1000:{each("1000x1", "1x1000", "1000x1000")}"], () => {
    expect call("a", "argmax 1 1 t 0,1 85:110:24 236:586:349\n").of(1) == [([], 85585)]
    expect call("a", "argmin 2 1 t 1,0 69:118:48 668:741:72\n").of(2) == [([], 69740)]
  })
}

test "a bad list of axes is refused" with scenarios {
  kind = each(plan.Kind.all).name
  with_server(:huge, [], () => {
    expect send("a", "{kind} 1 1 heat 1,1 : : :\n") == "error 1 repeated_axis\n"
    expect send("a", "{kind} 1 1 heat 1,1 : : 9999\n") == "error 1 repeated_axis\n"
    expect send("a", "{kind} 1 1 heat 1,1,3 : : :\n") == "error 1 no_such_axis\n"
    expect send("a", "{kind} 1 1 heat 0,-1 : : :\n") == "error 1 no_such_axis\n"
    expect send("a", "{kind} 1 1 heat 1,1 : :\n") == "error 1 wrong_rank\n"
    expect send("a", "{kind} 1 1 heat 1, : : :\n") == "bye bad_command\n"
  })
}

test "a running result that covers over 2^32 elements counts as 16 bytes" with scenarios {
  kind = each(plan.Kind.all).name
  (rows, bytes) = each((65536, 8), (65537, 16))
  with_server(:small, ["--array", "deep:70000x65536x100:1x1x100", "--read-delay", "100ms"], () => {
    expect send("a", "{kind} 1 70 deep 0,1 :{rows} : :\n") == "open 1 0:100:1\n"
    expect counter("held") == 512 + 70 * bytes
  })
}

test "notebooks that each open several wide sums at once get all of their totals" with scenarios {
  tight: List<Str> = ["--connections", "2", "--memory", "39", "--read-delay", "1ms"]
  expected =
    List.filled_by(3, i => model.sum("f", [11, 8192], [indexes(i, i + 9), indexes(0, 8192)], [0]))
  with_server(:small, tight + ["--array", "f:11x8192:1x8192"], () => {
    wait(1s)  // The scene's own probes have only just closed, and may still have their places.
    commands = List.filled_by(3, i => "sum {i} 8192 f 0 {i}:{i + 9} :\n").join("")
    sent = simulate(only: [], () => tasks.map_index(2, _ => {
      var notebook = Notebook(commands)
      notebook.catch_up()
    }))

    for each in sent {
      for i in 0..3 {
        expect each.of(i) == expected[i] and each.lines.has("done {i}")
      }
    }
  })
}

// test/wide_summaries_wait.py compares this with the same sums at once. Its counts vary with the
// machine's load.
test "sums of whole frames take at most 2,600 reads one after another" with scenarios {
  with_server(
    :small,
    ["--array", "f:1000000x256x256:1x256x256", "--memory", "64", "--connections", "4"],
    () => {
      var notebook = Notebook("")
      for i in 0..16 {
        notebook.send("sum {i} 65536 f 0 {20 * i}:{20 * i + 20} : :\n")
        notebook.read_through("done")
      }

      expect notebook.count_reads() <= 2600
    },
  )
}
