// Running sums for a span of one block, to which each layer is added once, in any order.
import ./axis { Axis }
import ./chunk { max_magnitude }
import ./pending { Pending }
import ./region { Span }

pub type Tally {
  pub readonly block: Int,
  pub readonly span: Span,
  pub readonly axis: Axis,  // the one that's summed, which has a layer for each run
  pub readonly layers: Pending,
  pub readonly sums: List<Int>,
} where sums.size == span.size()
  claim every layer: Int {
    if @layers.has(layer) { 0 <= layer < @axis.run_count() }
  }
  claim 0 <= @layers.count() <= @axis.run_count()

  // This is why no order of layers can overflow.
  claim every sum in @sums {
    sum.abs() <= (@axis.run_count() - @layers.count()) * @axis.side * max_magnitude
  }

pub fn Tally.new(block: Int, span: Span, axis: Axis) -> Tally {
  require span.size() <= 1 << 40
  claim result.block == block and result.span == span and result.axis == axis
  claim result.layers.count() == axis.run_count()
  claim every sum in result.sums { sum == 0 }
  claim every layer: Int { result.layers.has(layer) == (0 <= layer < axis.run_count()) }

  Tally {
    block,
    span,
    axis,
    layers: Pending.below(axis.run_count()),
    sums: List.filled(span.size(), 0),
  }
}

pub fn Tally.add(edit self, layer: Int, sums: [Int]) {
  require sums.size == @sums.size
  proved require @layers.can_remove(layer)
  proved require every sum in sums { sum.abs() <= @axis.side * max_magnitude }
  claim @block == old @block and @span == old @span and @axis == old @axis
  claim @layers.count() == (old @layers).count() - 1
  claim every i, sum in @sums { sum == (old @sums)[i] + sums[i] }
  claim every other: Int {
    @layers.has(other) == ((old @layers).has(other) and other != layer)
  }

  @layers.remove(layer)

  // All the layers together are shorter than this, so no total can overflow.
  prove @axis.run_count() * @axis.side < 1 << 32
  for i, sum in sums { @sums[i] += sum }
}

// Swapping two layers changes nothing, and any order can be reached by such swaps.
pub fn order_is_irrelevant(tally: Tally, a: Int, a_sums: [Int], b: Int, b_sums: [Int]) -> Bool {
  require a_sums.size == tally.sums.size, b_sums.size == tally.sums.size
  proved require every sum in a_sums + b_sums { sum.abs() <= tally.axis.side * max_magnitude }
  claim result

  var one = copy tally, other = copy tally
  if not tally.layers.can_remove(a) or not tally.layers.can_remove(b) { return true }
  one.add(a, a_sums)
  other.add(b, b_sums)
  if not one.layers.can_remove(b) or not other.layers.can_remove(a) { return true }
  one.add(b, b_sums)
  other.add(a, a_sums)
  one.sums == other.sums
}

test "the most negative sum fits" {
  side = 1 << 20
  whole = Axis { range: axis.Range.between(0, 1 << 31, 1), side }
  var tally = Tally.new(0, Span { from: 0, to: 2 }, whole)
  for layer in reverse 0..2048 {
    tally.add(layer, [-side * max_magnitude, side * (max_magnitude - 1)])
  }

  expect tally.layers.is_empty() and tally.sums == [-(1 << 62), (1 << 62) - (1 << 31)]
}
