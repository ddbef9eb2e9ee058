// Running sums for a span of one block, to which each layer is added once, in any order.
import ./pending { Pending }
import ./region { Span }
import ./shape { max_volume }

pub type Tally {
  pub readonly block: Int,
  pub readonly span: Span,
  pub readonly layers: Pending,
  pub readonly sums: List<Int>,
} where sums.size == span.size()

pub fn Tally.new(block: Int, span: Span, layer_count: Int) -> Tally {
  require span.size() <= 1 << 40, 1 <= layer_count <= max_volume
  claim result.block == block and result.span == span
  claim result.layers.count() == layer_count
  claim every sum in result.sums { sum == 0 }
  claim every layer: Int { result.layers.has(layer) == (0 <= layer < layer_count) }

  Tally { block, span, layers: Pending.below(layer_count), sums: List.filled(span.size(), 0) }
}

pub fn Tally.add(edit self, layer: Int, sums: [Int]) {
  require sums.size == @sums.size
  proved require @layers.can_remove(layer)
  claim @block == old @block and @span == old @span
  claim @layers.count() == (old @layers).count() - 1
  claim every i, sum in @sums { sum == (old @sums)[i] + sums[i] }
  claim every other: Int {
    @layers.has(other) == ((old @layers).has(other) and other != layer)
  }

  @layers.remove(layer)
  for i, sum in sums { @sums[i] += sum }
}

// Swapping two layers changes nothing, and any order can be reached by such swaps.
pub fn order_is_irrelevant(tally: Tally, a: Int, a_sums: [Int], b: Int, b_sums: [Int]) -> Bool {
  require a_sums.size == tally.sums.size, b_sums.size == tally.sums.size
  claim result

  var one = copy tally, other = copy tally
  if not tally.layers.can_remove(a) or not tally.layers.can_remove(b) { return true }
  one.add(a, a_sums)
  other.add(b, b_sums)
  if not one.layers.can_remove(b) or not other.layers.can_remove(a) { return true }
  one.add(b, b_sums)
  other.add(a, a_sums)
  one.sums == other.sums
}

test "the most negative sum fits" {
  side = 1 << 20
  var tally = Tally.new(0, Span { from: 0, to: 2 }, 4096)
  for layer in reverse 0..4096 { tally.add(layer, [-side << 31, side * ((1 << 31) - 1)]) }
  expect tally.layers.is_empty() and tally.sums == [Int.min_value(), (1 << 63) - (1 << 32)]
}
