import ./catalog
import ./plan { Query, Selector, Summary }

const side = 1 << 20

// Two totals, which each cover `side` elements in each of their layers.
fn tally_over(layer_count: Int) -> Tally {
  arrays = catalog.parse(["long:5000x1048576x2:1x1048576x1"])
  selectors: List<Selector> = [Selector { stop: layer_count }, Selector {}, Selector {}]
  query = Query { array: "long", selectors, summary: Summary { kind: :sum, axes: [0, 1] } }
  Tally(Plan(arrays, query), 0, Span { from: 0, to: 2 })
}

test "the most negative sum fits, and takes 128 bits only past 2^32 elements" {
  (count, expected) = each(
    (2048, Values.of_i64([-(1 << 62), (1 << 62) - (1 << 31)])),
    (4096, Values.of_i64([-(1 << 63), (1 << 63) - (1 << 32)])),
    (4097, Values.of_i128([-4097 << 51, (4097 << 51) - (4097 << 20)])),
  )

  var tally = tally_over(count)
  for layer in reverse 0..count { tally.add(layer, [-side << 31, side * ((1 << 31) - 1)]) }
  expect tally.layers.is_empty() and tally.results() == expected
}
