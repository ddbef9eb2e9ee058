import ./call

expect parse_selector(each(":", "::")) == Selector {}
expect parse_selector("5") == Selector { start: 5, stop: 6 }
expect parse_selector("2:9:3") == Selector { start: 2, stop: 9, step: 3 }
expect parse_selector("::4") == Selector { step: 4 }
expect parse_selector(each("a", "1:2:3:4", "1.5", "-", "99999999999999999999x")) is none

expect parse_command("sum 1 50 heat 2 :") == :open(1, 50, Query {
  array: "heat",
  selectors: [Selector {}],
  summary: Summary { kind: :sum, axes: [2] },
})

expect parse_axes(each("1,", ",1", "1,,2", "1,x", "1;2", ",")) is none

expect parse_command("credit 4294967295 1152921504606846976") == :grant(4294967295, 1 << 60)

expect parse_command(each("", "cancel 4294967296", "credit 1 -1", "credit 1 +1", "slice 1 heat :"))
  is none

expect has_pause(each("pause 1\n", "list\n  pause 1\r\ncredit"))
expect not has_pause(each("", "pause 1", "list\npause 1", "slice 1 1 pause :\n"))

// Each part of a range may be left out.
data Typed { start: Int?, stop: Int?, step: Int? }

fn Typed.text(self) -> Text {
  [@start, @stop, @step].map(part => if part is some(n) { "{n}" } else { "" }).join(":")
}

test "a command means what was typed" (
  id: CallId,
  credit: call.Credit,
  summary: Summary?,
  ranges: List<Typed>,
) {
  words = ranges.map(range => " {range.text()}").join("")
  line = if summary is some(Summary { kind, axes }) {
    "{kind.name} {id} {credit} heat {axes.map(d => "{d}").join(",")}{words}"
  } else {
    "slice {id} {credit} heat{words}"
  }

  selectors = ranges.map(range => Selector {
    start: range.start else 0,
    stop: range.stop,
    step: range.step else 1,
  })

  // An empty list of axes can't be typed.
  if summary?.axes.is_empty() != true {
    expect parse_command(line) == :open(id, credit, Query { array: "heat", selectors, summary })
  }

  expect parse_command("credit {id} {credit}") == :grant(id, credit)
  expect parse_command("pause {id}") == :pause(id)
  expect parse_command("cancel {id}") == :cancel(id)
}

test "a piece is a line and then little-endian values" {
  label: List<Range> = [Range.between(4, 12, 3), Range.between(0, 2, 1)]
  elements = Piece { label, offset: 3, values: :of_i32([1, -2]) }
  expect encode([Delivery { id: 7, pieces: [elements], is_last: false }])
    == concat(["piece 7 i32 2 3 4:11:3 0:2:1\n", [1, 0, 0, 0, 254, 255, 255, 255]])

  total = Piece { label: [], offset: 0, values: :of_i64([-(1 << 40)]) }
  expect encode([Delivery { id: 8, pieces: [total], is_last: true }])
    == concat(["piece 8 i64 1 0\n", [0, 0, 0, 0, 0, 255, 255, 255], "done 8\n"])

  huge = Piece { label: [], offset: 0, values: :of_i128([-(1 << 72) + 5]) }
  expect encode([Delivery { id: 9, pieces: [huge], is_last: false }]) == concat([
    "piece 9 i128 1 0\n",
    [5, 0, 0, 0, 0, 0, 0, 0],
    [0, 255, 255, 255, 255, 255, 255, 255],
  ])
}

test "a pause is answered by its call's pieces, and then `paused` or `done`" {
  (is_last, end) = each((false, "paused 7 12\n"), (true, "done 7\n"))
  pieces: List<Piece> = [Piece { label: [], offset: 0, values: :of_i32([1]) }]
  expect encode_pause(Pause { delivery: Delivery { id: 7, pieces, is_last }, unspent: 12 })
    == concat(["piece 7 i32 1 0\n", [1, 0, 0, 0], end])
}

test "the longest lines fit in what the budget allows a piece" {
  label = List.filled(8, Range { start: 1_000_000_000, step: 1_000_000_000, count: 2 })
  longest = Piece {
    label,
    offset: 1 << 20,
    values: each(piece.Values.of_i64([0]), piece.Values.of_i128([0])),
  }

  expect encode([Delivery { id: 4294967295, pieces: [longest], is_last: true }]).size
    <= longest.bytes()

  delivery = Delivery { id: 4294967295, pieces: [longest], is_last: false }
  expect encode_pause(Pause { delivery, unspent: call.max_credit }).size <= longest.bytes()
}
