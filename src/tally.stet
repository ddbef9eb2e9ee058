// Running results for a span of one block, which take in each layer once, in any order. Each is
// kept as a *score*: a sum's total so far, or else the least score of any element so far.
import ./answer { bits_for, cover_of, is_answer }
import ./chunk { Chunk, Portion }
import ./pending { Pending }
import ./piece { Piece, Values, piece_overhead }
import ./plan { Plan, Spot, box_is_thin, chunk_covers_part, part_is_block_and_layer }
import ./points { point_of }
import ./region { Region, Span, size_of }
import ./totals { cover_at, is_on_track }

// A score is at most 2^31 for each element that it covers, so 2^32 of those just fit in 64 bits.
pub fn bytes_per_score(cover_size: Int) -> Int {
  if cover_size <= 1 << 32 { 8 } else { 16 }
}

// A running result for each of the span's places.
pub type Scores = of_i64(List<Int>) | of_i128(List<i128>)

pub fn Scores.size(self) -> Size {
  match self {
    :of_i64(scores) => scores.size
    :of_i128(scores) => scores.size
  }
}

pub fn Scores.at(self, i: Int) -> i128 {
  require 0 <= i < @size()

  match self {
    :of_i64(scores) => scores[i]
    :of_i128(scores) => scores[i]
  }
}

pub fn Scores.bytes(self) -> Int {
  @size() * if self is :of_i64(_) { 8 } else { 16 }
}

pub spec fn Scores.can_hold(self, score: Int) -> Bool {
  if self is :of_i64(_) { -(1 << 63) <= score < 1 << 63 } else { -(1 << 127) <= score < 1 << 127 }
}

spec fn Scores.is_like(self, other: Scores) -> Bool {
  @size() == other.size() and (self is :of_i64(_)) == (other is :of_i64(_))
}

fn Scores.add(edit self, sums: [Int]) {
  proved require sums.size == @size(), every i, sum in sums { @can_hold(@at(i) + sum) }
  claim @is_like(old self) and every i, sum in sums { @at(i) == (old self).at(i) + sum }

  match edit self {
    :of_i64(scores) => for i, sum in sums { scores[i] += sum }
    :of_i128(scores) => for i, sum in sums { scores[i] += sum }
  }
}

fn Scores.lower(edit self, least: [i128]) {
  proved require least.size == @size(), every score in least { @can_hold(score) }
  claim @is_like(old self) and every i, score in least { @at(i) == min((old self).at(i), score) }

  match edit self {
    :of_i64(scores) => for i, score in least { scores[i] = min(scores[i], Int(score)) }
    :of_i128(scores) => for i, score in least { scores[i] = min(scores[i], score) }
  }
}

pub type Tally {
  pub readonly block: Int,
  pub readonly span: Span,
  pub readonly layers: Pending,
  pub readonly scores: Scores,
}
  claim @scores.size() == @span.size()

// Whether its block, span and layers are ones that the plan has, and its scores are the right size.
pub spec fn Tally.fits(self, plan: Plan) -> Bool {
  plan.kind is not none
    and 0 <= @block < plan.block_count()
    and @span.to <= size_of(plan.box(@block))
    and (@scores is :of_i64(_)) == (plan.cover_size() <= 1 << 32)
    and every layer: Int {
      if @layers.has(layer) { 0 <= layer < plan.layer_count() }
    }
}

pub fn Tally.new(plan: Plan, block: Int, span: Span) -> Tally {
  proved require plan.kind is not none, 0 <= block < plan.block_count()
  proved require span.to <= size_of(plan.box(block))
  claim result.block == block and result.span == span
  claim result.layers.count() == plan.layer_count()
  claim every layer: Int {
    result.layers.has(layer) == (0 <= layer < plan.layer_count())
  }

  claim result.fits(plan) and is_on_track(plan, result)

  start = if plan.kind is some(:sum) { 0 } else { plan.scoring().worst() }
  scores: Scores = if bytes_per_score(plan.cover_size()) == 8 {
    :of_i64(List.filled(span.size(), Int(start)))
  } else {
    :of_i128(List.filled(span.size(), start))
  }

  fresh = Tally { block, span, layers: Pending.below(plan.layer_count()), scores }
  proof totals.starts_on_track(plan, fresh)
  fresh
}

pub fn Tally.take_in(edit self, plan: Plan, layer: Int, chunk: Chunk) {
  proved require @fits(plan), is_on_track(plan, self), @layers.can_remove(layer)
  proved require plan.locate(chunk.id) == Spot { block: @block, layer }
  claim @fits(plan) and is_on_track(plan, self)
  claim @block == old @block and @span == old @span
  claim @layers.count() == (old @layers).count() - 1
  claim every other: Int {
    @layers.has(other) == ((old @layers).has(other) and other != layer)
  }

  spec spot = Spot { block: @block, layer }

  // The chunk has all of the spot's part, and that's the portion.
  proof chunk_covers_part(plan, chunk, spot)
  proof part_is_block_and_layer(plan, spot)
  (kept, across) = (plan.label(@block), plan.layers.tile(layer))
  portion = Portion { listed: plan.listed, kept, across, span: @span }

  @layers.remove(layer)
  if plan.kind is some(:sum) {
    sums = chunk.sums(portion)
    prove every i, sum in sums {
      totals.is_right_so_far(
        plan,
        cover_at(plan, @block, @span.from + i),
        @layers,
        @scores.at(i) + sum,
      ) and @scores.can_hold(@scores.at(i) + sum)
    } by {
      cover = cover_at(plan, @block, @span.from + i)
      totals.sum_stays_right(plan, cover, old @layers, @layers, layer, @scores.at(i))
    }

    @scores.add(sums)
  } else {
    numbers = plan.layers.numbers_in(layer)
    least = chunk.least_scores(portion, plan.scoring(), numbers)
    prove every i, score in least {
      totals.is_right_so_far(
        plan,
        cover_at(plan, @block, @span.from + i),
        @layers,
        min(@scores.at(i), score),
      ) and @scores.can_hold(score)
    } by {
      cover = cover_at(plan, @block, @span.from + i)
      totals.least_stays_right(
        plan,
        cover,
        old @layers,
        @layers,
        layer,
        @scores.at(i),
        numbers,
        score,
      )
    }

    @scores.lower(least)
  }
}

// The results, once every layer is in.
pub fn Tally.into_piece(take self, plan: Plan) -> Piece {
  proved require @fits(plan), is_on_track(plan, self), @layers.is_empty()
  claim result.is_right(plan) and result.label == plan.shown(plan.box(old @block))
  claim result.offset == old @span.from and result.end() == old @span.to
  claim result.bytes() <= piece_overhead + old @scores.bytes()
  claim if plan.kind is some(:sum) { result.bytes() == piece_overhead + old @scores.bytes() }

  (block, span) = (@block, @span)
  label = plan.show(plan.label(block).ranges)
  proof box_is_thin(plan, block)
  proof points.thin_axes_keep_order(plan.box(block), plan.listed, 0)
  values = @into_values(plan)
  prove every i, value in values.numbers() {
    is_answer(plan, point_of(label, span.from + i), value)
  } by {
    points.thin_axes_keep_order(plan.box(block), plan.listed, span.from + i)
  }

  Piece { label, offset: span.from, values }
}

fn Tally.into_values(take self, plan: Plan) -> Values {
  spec block = old @block
  spec span = old @span

  proved require @fits(plan), is_on_track(plan, self), @layers.is_empty()
  claim result.size() == span.size() and result.bits() == bits_for(plan)
  claim every i, value in result.numbers() {
    plan.kind is some(kind) and cover_at(plan, block, span.from + i).comes_to(kind, value)
  }

  prove every i in 0..span.size() {
    totals.is_final(plan, cover_at(plan, block, span.from + i), @scores.at(i))
  } by {
    totals.ends_final(plan, block, span.from + i, @layers, @scores.at(i))
  }

  match plan.kind else never {
    :sum => match take @scores {
      :of_i64(sums) => :of_i64(sums)
      :of_i128(sums) => :of_i128(sums)
    }
    :min | :max =>
      :of_i32(List.filled_by(@span.size(), i => plan.scoring().value_in(@scores.at(i))))
    :argmin | :argmax => :of_i64(@places(plan))
  }
}

// Where in the whole array each extreme is.
fn Tally.places(self, plan: Plan) -> List<Int> {
  proved require @fits(plan)
  claim result.size == @span.size()
  claim every i, place in result {
    place
      == cover_at(plan, @block, @span.from + i).place_of(plan.scoring().number_in(@scores.at(i)))
  }

  whole = Region.whole(plan.array.shape).ranges
  across = plan.layers.axes.map(axis => axis.range)
  proof totals.array_encloses(plan, @block)
  starts = region.positions(whole, plan.label(@block).ranges, @span)
  List.filled_by(starts.size, i => {
    number = plan.scoring().number_in(@scores.at(i))
    proof totals.place_is_a_sum(plan, @block, @span.from + i, number)
    starts[i] + region.find(whole, across, number)
  })
}
