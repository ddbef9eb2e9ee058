// What the server makes of a line, and what a bad one costs.
import server/scenarios { write_bytes }
import ./stage { call, send, values_of, with_server }

test "a client lists the arrays" with scenarios {
  with_server(:small, ["--array", "line:100:7"], () => {
    expect send("a", "list\n") == "arrays heat:20x30x10:4x8x5 line:100:7\n"
  })
}

test "a line may have tabs, extra spaces and a carriage return, and up to 1024 bytes"
    with scenarios {
  with_server(:huge, [], () => {
    sent = call("a", "slice\t1  2 heat 0 0 :2\r\n")
    expect values_of(sent) == [1832589508, 1095986668] and sent.lines.last() == "done 1"
    expect send("a", "{"list".pad_end(1024)}\n") == "arrays heat:100000x4096x4096:16x64x64\n"
    expect send("a", "{"list".pad_end(1025)}\n") == "bye line_too_long\n"
  })
}

test "a step over 2^31 selects just its start, and is labeled as 2^31" with scenarios {
  with_server(:huge, [], () => {
    ranges = "5:6:2147483648 0:1:1 0:1:1"
    expect write_bytes("a", "slice 1 1 heat 5::99999999999 0 0\n", 1s).bytes() == concat([
      "open 1 {ranges}\npiece 1 i32 1 0 {ranges}\n",
      u32(158406468).le_bytes(),
      "done 1\n",
    ])
  })
}

test "a bad call costs only that call" with scenarios {
  with_server(:small, [], () => {
    expect send("a", "slice 1 0 cold : : :\n") == "error 1 no_such_array\n"
    expect send("a", "slice 1 0 heat : :\n") == "error 1 wrong_rank\n"
    expect send("a", "slice 1 0 heat :21 : :\n") == "error 1 bad_range\n"
    expect send("a", "slice 1 0 heat -1 : :\n") == "error 1 bad_range\n"
    expect send("a", "sum 1 0 heat 3 : : :\n") == "error 1 no_such_axis\n"

    greedy = call("a", "slice 1 1 heat : : :\ncredit 1 {1 << 60}\n")
    expect greedy.lines[1..] == ["error 1 too_much_credit"]

    many = call("a", List.filled_by(257, id => "slice {id} 0 heat 0 0 0\n").join(""))
    expect many.lines.size == 257 and many.lines[256] == "error 256 too_many_calls"
  })
}

test "a call is refused for its ranges, then its credit, and only then for lack of a place"
    with scenarios {
  with_server(:huge, [], () => {
    _ = send("a", List.filled_by(256, id => "slice {id} 0 heat 0 0 0\n").join(""))
    expect send("a", "slice 256 1152921504606846977 heat 0 0 4096\n") == "error 256 bad_range\n"
    expect send("a", "slice 256 1152921504606846977 heat 0 0 0\n") == "error 256 too_much_credit\n"
    expect send("a", "slice 256 1 heat 0 0 0\n") == "error 256 too_many_calls\n"

    expect call("a", "credit 0 1\n").lines == ["done 0"]
    sent = call("a", "slice 256 1 heat 0 0 0\n")
    expect sent.of(256) == [([0, 0, 0], 1832589508)] and sent.lines.last() == "done 256"
  })
}

test "a notebook that gives Python's sys.maxsize as credit keeps its other calls" with scenarios {
  with_server(:small, [], () => {
    _ = send("a", "slice 1 0 heat 0 0 0\n")
    expect send("a", "slice 2 9223372036854775807 heat 0 0 0\n") == "error 2 too_much_credit\n"
    expect call("a", "credit 1 1\n").lines == ["done 1"]
  })
}

test "a number of any size is judged by its value, and costs at most its own call" with scenarios {
  n = (i128(1) << each(1..=70)) + each(-1, 0, 1)
  with_server(:small, [], () => {
    _ = send("a", "slice 1 0 heat 0 0 0\n")
    var tries: List<(Text, Bool, Text)> = [
      ("slice 2 {n} heat 0 0 0", n <= 1 << 60, "too_much_credit"),
      ("sum 2 {n} heat 0 0 0 0", n <= 1 << 60, "too_much_credit"),
      ("slice 2 0 heat 0 0 0\ncredit 2 {n}", n <= 1 << 60, "too_much_credit"),
    ]

    for k in [n, -n] {
      tries.push(("slice 2 99 heat {k} 0 0", 0 <= k < 20, "bad_range"))
      tries.push(("slice 2 99 heat {k}: 0 0", 0 <= k < 20, "bad_range"))
      tries.push(("slice 2 99 heat :{k} 0 0", 1 <= k <= 20, "bad_range"))
      tries.push(("slice 2 99 heat ::{k} 0 0", 1 <= k, "bad_range"))
      tries.push(("sum 2 99 heat {k} 0 0 0", 0 <= k < 3, "no_such_axis"))
    }

    for (commands, is_allowed, reason) in tries {
      end = if is_allowed { "done 2" } else { "error 2 {reason}" }
      expect call("a", "{commands}\n").lines.last() == end
    }

    expect call("a", "credit 2 {n}\ncredit 1 1\n").lines == ["done 1"]
  })
}

test "an id that's in use closes the connection" with scenarios {
  with_server(:small, [], () => {
    _ = send("a", "slice 1 0 heat : : :\n")
    reply = write_bytes("a", "slice 1 0 {each("heat", "cold")} : : :\n", 1s)
    expect reply.bytes() == "bye id_in_use\n" and reply.is_closed()
  })
}

test "a bad line closes the connection" with scenarios {
  with_server(:small, [], () => {
    reply = write_bytes("a", "eat pears\nlist\n", 1s)
    expect reply.bytes() == "bye bad_command\n" and reply.is_closed()
    expect send("b", "list{" ".repeat(2000)}\n") == "bye line_too_long\n"
  })
}
