// Running results for a span of one block, which take in each layer once, in any order. Each is
// kept as a *score*: a sum's total so far, or else the least score of any element so far.
import ./chunk { Chunk, Portion }
import ./pending { Pending }
import ./piece { Values }
import ./plan { Plan }
import ./region { Region, Span }

// A score is at most 2^31 for each element that it covers, so 2^32 of those just fit in 64 bits.
pub fn bytes_per_score(cover_size: Int) -> Int {
  if cover_size <= 1 << 32 { 8 } else { 16 }
}

// A running result for each of the span's places.
pub type Scores = of_i64(List<Int>) | of_i128(List<i128>)

pub fn Scores.size(self) -> Size {
  match self {
    :of_i64(scores) => scores.size
    :of_i128(scores) => scores.size
  }
}

pub fn Scores.at(self, i: Int) -> i128 {
  require 0 <= i < @size()

  match self {
    :of_i64(scores) => scores[i]
    :of_i128(scores) => scores[i]
  }
}

pub fn Scores.bytes(self) -> Int {
  @size() * if self is :of_i64(_) { 8 } else { 16 }
}

pub type Tally {
  pub readonly block: Int,
  pub readonly span: Span,
  pub readonly layers: Pending,
  pub readonly scores: Scores,
} where scores.size() == span.size()

pub fn Tally.new(plan: Plan, block: Int, span: Span) -> Tally {
  require span.size() <= 1 << 40
  claim result.block == block and result.span == span
  claim result.layers.count() == plan.layer_count()
  claim every layer: Int {
    result.layers.has(layer) == (0 <= layer < plan.layer_count())
  }

  claim result.scores.bytes() == span.size() * bytes_per_score(plan.cover_size())

  start = if plan.kind is some(:sum) { 0 } else { plan.scoring().worst() }
  scores: Scores = if bytes_per_score(plan.cover_size()) == 8 {
    :of_i64(List.filled(span.size(), Int(start)))
  } else {
    :of_i128(List.filled(span.size(), start))
  }

  Tally { block, span, layers: Pending.below(plan.layer_count()), scores }
}

pub fn Tally.take_in(edit self, plan: Plan, layer: Int, chunk: Chunk) {
  claim @is_after_layer(old self, layer)

  (kept, across) = (plan.label(@block), plan.layers.tile(layer))
  portion = Portion { listed: plan.listed, kept, across, span: @span }
  if plan.kind is some(:sum) {
    @add(layer, chunk.sums(portion))
  } else {
    @lower(layer, chunk.least_scores(portion, plan.scoring(), plan.layers.numbers_in(layer)))
  }
}

fn Tally.add(edit self, layer: Int, sums: [Int]) {
  require sums.size == @scores.size()
  proved require @layers.can_remove(layer)
  claim @is_after_layer(old self, layer)
  claim every i, sum in sums { @scores.at(i) == (old @scores).at(i) + sum }

  @layers.remove(layer)
  match edit @scores {
    :of_i64(scores) => for i, sum in sums { scores[i] += sum }
    :of_i128(scores) => for i, sum in sums { scores[i] += sum }
  }
}

fn Tally.lower(edit self, layer: Int, least: [i128]) {
  require least.size == @scores.size()
  proved require @layers.can_remove(layer)
  claim @is_after_layer(old self, layer)
  claim every i, score in least { @scores.at(i) == min((old @scores).at(i), score) }

  @layers.remove(layer)
  match edit @scores {
    :of_i64(scores) => for i, score in least { scores[i] = min(scores[i], Int(score)) }
    :of_i128(scores) => for i, score in least { scores[i] = min(scores[i], score) }
  }
}

// Whether this layer is no longer pending, and only the scores have changed otherwise.
pub spec fn Tally.is_after_layer(self, before: Tally, layer: Int) -> Bool {
  (@block, @span, @scores.bytes()) == (before.block, before.span, before.scores.bytes())
    and @layers.count() == before.layers.count() - 1
    and every other: Int {
      @layers.has(other) == (before.layers.has(other) and other != layer)
    }
}

// The results, once every layer is in.
pub fn Tally.results(take self, plan: Plan) -> Values {
  match plan.kind else never {
    :sum => match take @scores {
      :of_i64(sums) => :of_i64(sums)
      :of_i128(sums) => :of_i128(sums)
    }
    :min | :max =>
      :of_i32(List.filled_by(@span.size(), i => plan.scoring().value_in(@scores.at(i))))
    :argmin | :argmax => :of_i64(@places(plan))
  }
}

// Where in the whole array each extreme is.
fn Tally.places(self, plan: Plan) -> List<Int> {
  whole = Region.whole(plan.array.shape).ranges
  across = plan.layers.axes.map(axis => axis.range)
  starts = region.positions(whole, plan.label(@block).ranges, @span)
  List.filled_by(starts.size, i => {
    starts[i] + region.find(whole, across, plan.scoring().number_in(@scores.at(i)))
  })
}

// Swapping two layers changes nothing, and any order can be reached by such swaps.
pub fn order_is_irrelevant(tally: Tally, a: Int, a_sums: [Int], b: Int, b_sums: [Int]) -> Bool {
  require a_sums.size == tally.scores.size(), b_sums.size == tally.scores.size()
  claim result

  var one = copy tally, other = copy tally
  if not tally.layers.can_remove(a) or not tally.layers.can_remove(b) { return true }
  one.add(a, a_sums)
  other.add(b, b_sums)
  if not one.layers.can_remove(b) or not other.layers.can_remove(a) { return true }
  one.add(b, b_sums)
  other.add(a, a_sums)
  one.scores == other.scores
}
