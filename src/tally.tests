import ./catalog
import ./plan { Kind, Query, Selector, Summary }

const side = 1 << 19

// Two results, which each cover `side` elements in each of their layers.
fn plan_over(kind: Kind, layer_count: Int) -> Plan {
  arrays = catalog.parse(["long:9000x524288x2:1x524288x2"])
  selectors: List<Selector> = [Selector { stop: layer_count }, Selector {}, Selector {}]
  Plan(arrays, Query { array: "long", selectors, summary: Summary { kind, axes: [0, 1] } })
}

test "the most negative sum fits, and takes 128 bits only past 2^32 elements" {
  (count, expected) = each(
    (4096, Values.of_i64([-(1 << 62), (1 << 62) - (1 << 31)])),
    (8192, Values.of_i64([-(1 << 63), (1 << 63) - (1 << 32)])),
    (8193, Values.of_i128([-8193 << 50, (8193 << 50) - (8193 << 19)])),
  )

  planned = plan_over(:sum, count)
  var tally = Tally(planned, 0, Span { from: 0, to: 2 })
  for layer in reverse 0..count {
    tally.layers.remove(layer)
    tally.scores.add([-side << 31, side * ((1 << 31) - 1)])
  }

  expect tally.layers.is_empty() and tally.into_values(planned) == expected
}

test "the first and last of about 2^32 elements can be the extreme, with any value" {
  (kind, count) = (each(Kind.min, Kind.max, Kind.argmin, Kind.argmax), each(8192, 8193))
  value = each(i32.min_value(), i32.max_value())
  planned = plan_over(kind, count)
  scoring = planned.scoring()
  last = count * side - 1

  // The two results are offered the same value in every layer, but only the first one at its start.
  var tally = Tally(planned, 0, Span { from: 0, to: 2 })
  for layer in reverse 0..count {
    tally.layers.remove(layer)
    tally.scores.lower([scoring.score(value, layer * side), scoring.score(value, last)])
  }

  expected: Values = if kind is :min | :max {
    :of_i32([value, value])
  } else {
    :of_i64([0, 2 * last + 1])
  }

  expect tally.into_values(planned) == expected
}
