// Why a summary's layers come to its answer, in whatever order they come. Only claims use this.
//
// A result's elements are numbered as the points of the plan's grid of layers are. Each is in just
// one layer, and a layer has its own in rising order.
import ./answer { Cover }
import ./chunk { is_least_of }
import ./grid { Grid, number_is_in_a_tile, numbers_agree, numbers_rise }
import ./pending { Pending }
import ./plan { Plan, box_is_thin }
import ./points { point_of }
import ./region { all_of, encloses, position, size_of }
import ./scoring { scores_are_ordered }
import ./tally { Tally }

// What a block's result number `element` covers.
pub spec fn cover_at(plan: Plan, block: Int, element: Int) -> Cover {
  Cover {
    array: plan.array.value,
    listed: plan.listed,
    point: point_of(plan.box(block), element),
    across: plan.layers.ranges(),
  }
}

pub spec fn in_layer(cover: Cover, layers: Grid, layer: Int) -> Cover {
  Cover { ..cover, across: layers.box(layer) }
}

// Whether the layer that has this element has been taken in.
spec fn is_in(layers: Grid, pending: Pending, number: Int) -> Bool {
  not pending.has(layers.tile_numbered(number))
}

// The sum of those of the first `count` elements that are in.
spec fn sum_so_far(cover: Cover, layers: Grid, pending: Pending, count: Int) -> Int {
  // This is why no order of layers can overflow.
  claim if count >= 0 { -(1 << 31) * count <= result <= ((1 << 31) - 1) * count }

  if count <= 0 { return 0 }
  sum_so_far(cover, layers, pending, count - 1)
    + if is_in(layers, pending, count - 1) { cover.value_at(count - 1) } else { 0 }
}

spec fn score_of(plan: Plan, cover: Cover, number: Int) -> Int {
  opaque

  plan.scoring().exact_score(cover.value_at(number), number)
}

// Whether a score has just the layers that are no longer pending. An extreme's is no more than any
// element's that's in, and no less than some element's.
pub spec fn is_right_so_far(plan: Plan, cover: Cover, pending: Pending, score: Int) -> Bool {
  opaque

  count = plan.cover_size()
  if plan.kind is some(:sum) {
    return score == sum_so_far(cover, plan.layers, pending, count)
  }

  (every n in 0..count {
    if is_in(plan.layers, pending, n) { score <= score_of(plan, cover, n) }
  }) and any n in 0..count { score_of(plan, cover, n) <= score }
}

pub spec fn is_on_track(plan: Plan, tally: Tally) -> Bool {
  opaque

  every i in 0..tally.scores.size() {
    cover = cover_at(plan, tally.block, tally.span.from + i)
    is_right_so_far(plan, cover, tally.layers, tally.scores.at(i))
  }
}

pub proof fn starts_on_track(plan: Plan, tally: Tally) {
  spec start = if plan.kind is some(:sum) { 0 } else { plan.scoring().worst() }

  require every i in 0..tally.scores.size() { tally.scores.at(i) == start }
  require every layer in 0..plan.layer_count() { tally.layers.has(layer) }

  claim is_on_track(plan, tally)

  prove every n in 0..plan.cover_size() { not is_in(plan.layers, tally.layers, n) } by {
    number_is_in_a_tile(plan.layers, n)
  }

  prove every i in 0..tally.scores.size() {
    is_right_so_far(plan, cover_at(plan, tally.block, tally.span.from + i), tally.layers, start)
  } by {
    cover = cover_at(plan, tally.block, tally.span.from + i)
    sum_starts_at_zero(cover, plan.layers, tally.layers, plan.cover_size())
    score_is_bounded(plan, cover, 0)
  }
}

proof fn sum_starts_at_zero(cover: Cover, layers: Grid, pending: Pending, count: Int) {
  require every n in 0..count { not is_in(layers, pending, n) }
  claim sum_so_far(cover, layers, pending, count) == 0

  if count > 0 { sum_starts_at_zero(cover, layers, pending, count - 1) }
}

proof fn score_is_bounded(plan: Plan, cover: Cover, number: Int) {
  require 0 <= number < plan.cover_size()
  claim -(1 << 31) * plan.cover_size() <= score_of(plan, cover, number) <= plan.scoring().worst()
}

// Whether `layer` is all that was pending before and isn't after.
spec fn is_step(layers: Grid, before: Pending, after: Pending, layer: Int) -> Bool {
  0 <= layer < layers.tiles.volume
    and before.has(layer)
    and every other: Int { after.has(other) == (before.has(other) and other != layer) }
}

proof fn layer_has_the_element(cover: Cover, layers: Grid, layer: Int, j: Int) {
  spec number = layers.number_in(layer, j)

  require cover.across == layers.ranges()
  require 0 <= layer < layers.tiles.volume, 0 <= j < size_of(layers.box(layer))

  claim 0 <= number < layers.points.volume and layers.tile_numbered(number) == layer
  claim in_layer(cover, layers, layer).value_at(j) == cover.value_at(number)

  numbers_agree(layers, layer, j)
}

pub proof fn sum_stays_right(
  plan: Plan,
  cover: Cover,
  before: Pending,
  after: Pending,
  layer: Int,
  score: Int,
) {
  spec size = size_of(plan.layers.box(layer))
  spec sum = score + in_layer(cover, plan.layers, layer).total(size)

  require plan.kind is some(:sum), cover.across == plan.layers.ranges()
  require is_step(plan.layers, before, after, layer), is_right_so_far(plan, cover, before, score)

  claim is_right_so_far(plan, cover, after, sum)
  claim -(1 << 31) * plan.cover_size() <= sum < (1 << 31) * plan.cover_size()

  numbers_agree(plan.layers, layer, size - 1)
  sum_grows_by_layer(cover, plan.layers, before, after, layer, plan.cover_size(), size)
}

// Just `taken` of the layer's elements are among the first `count`.
proof fn sum_grows_by_layer(
  cover: Cover,
  layers: Grid,
  before: Pending,
  after: Pending,
  layer: Int,
  count: Int,
  taken: Int,
) {
  spec size = size_of(layers.box(layer))

  require cover.across == layers.ranges(), is_step(layers, before, after, layer)
  require 0 <= count <= layers.points.volume, 0 <= taken <= size
  require taken == 0 or layers.number_in(layer, taken - 1) < count
  require taken == size or layers.number_in(layer, taken) >= count

  claim sum_so_far(cover, layers, after, count)
    == sum_so_far(cover, layers, before, count) + in_layer(cover, layers, layer).total(taken)

  if taken > 0 { layer_has_the_element(cover, layers, layer, taken - 1) }
  if taken > 0 and layers.number_in(layer, taken - 1) == count - 1 {
    if taken > 1 { numbers_rise(layers, layer, taken - 2, taken - 1) }
    sum_grows_by_layer(cover, layers, before, after, layer, count - 1, taken - 1)
  } else if count > 0 {
    number_is_in_a_tile(layers, count - 1)
    if layers.tile_numbered(count - 1) == layer {
      j = layers.within_tile(count - 1)
      if j < taken - 1 { numbers_rise(layers, layer, j, taken - 1) }
      if j > taken { numbers_rise(layers, layer, taken, j) }
    }

    sum_grows_by_layer(cover, layers, before, after, layer, count - 1, taken)
  }
}

pub proof fn least_stays_right(
  plan: Plan,
  cover: Cover,
  before: Pending,
  after: Pending,
  layer: Int,
  score: Int,
  numbers: [Int],
  least: Int,
) {
  spec layers = plan.layers
  spec part = in_layer(cover, layers, layer)

  require plan.kind is not some(:sum), cover.across == layers.ranges()
  require is_step(layers, before, after, layer), is_right_so_far(plan, cover, before, score)
  require numbers.size == size_of(layers.box(layer))
  require every j, number in numbers { number == layers.number_in(layer, j) }
  require is_least_of(least, part, plan.scoring(), numbers, numbers.size)

  claim is_right_so_far(plan, cover, after, min(score, least))
  claim -(1 << 31) * plan.cover_size() <= least < (1 << 31) * plan.cover_size()

  prove every j, number in numbers {
    0 <= number < plan.cover_size()
      and plan.scoring().exact_score(part.value_at(j), number) == score_of(plan, cover, number)
  } by {
    layer_has_the_element(cover, layers, layer, j)
  }

  prove every n in 0..plan.cover_size() {
    if layers.tile_numbered(n) == layer { least <= score_of(plan, cover, n) }
  } by {
    number_is_in_a_tile(layers, n)
  }

  prove every n in 0..plan.cover_size() {
    -(1 << 31) * plan.cover_size() <= score_of(plan, cover, n)
  } by {
    score_is_bounded(plan, cover, n)
  }
}

// Whether a score is the whole sum, or else is that of the extreme with the lowest position.
pub spec fn is_final(plan: Plan, cover: Cover, score: i128) -> Bool {
  if plan.kind is some(:sum) { return score == cover.total(cover.size()) }
  scoring = plan.scoring()
  number = scoring.number_in(score)
  -(1 << 31) * scoring.count <= score <= scoring.worst()
    and scoring.value_in(score) == cover.value_at(number)
    and if scoring.seeks_greatest { cover.is_greatest(number) } else { cover.is_least(number) }
}

pub proof fn ends_final(plan: Plan, block: Int, element: Int, pending: Pending, score: i128) {
  spec cover = cover_at(plan, block, element)

  require 0 <= block < plan.block_count(), element >= 0
  require pending.is_empty(), is_right_so_far(plan, cover, pending, score)

  claim is_final(plan, cover, score)

  if plan.kind is not some(:sum) {
    prove every n in 0..plan.cover_size() {
      if score_of(plan, cover, n) <= score { is_final(plan, cover, score) }
    } by {
      least_score_is_final(plan, block, element, n, score)
    }
  }
}

proof fn least_score_is_final(plan: Plan, block: Int, element: Int, best: Int, score: i128) {
  spec cover = cover_at(plan, block, element)
  spec scoring = plan.scoring()
  spec value = cover.value_at(best)

  require plan.kind is not some(:sum), 0 <= block < plan.block_count(), element >= 0
  require 0 <= best < plan.cover_size(), score == score_of(plan, cover, best)
  require every n in 0..plan.cover_size() { score <= score_of(plan, cover, n) }

  claim is_final(plan, cover, score)

  score_is_bounded(plan, cover, best)
  scores_are_ordered(scoring, value, best, scoring.value_in(score), scoring.number_in(score))
  prove every n in 0..cover.size() {
    if value == cover.value_at(n) {
      cover.place_of(best) <= cover.place_of(n)
    } else {
      (value > cover.value_at(n)) == scoring.seeks_greatest
    }
  } by {
    prove score <= score_of(plan, cover, n)
    scores_are_ordered(scoring, value, best, cover.value_at(n), n)
    if best < n { places_rise(plan, block, element, best, n) }
  }
}

// Of a result's elements, a later one has a higher position in the whole array.
proof fn places_rise(plan: Plan, block: Int, element: Int, a: Int, b: Int) {
  spec cover = cover_at(plan, block, element)

  require 0 <= block < plan.block_count(), element >= 0, 0 <= a < b < plan.cover_size()

  claim cover.place_of(a) < cover.place_of(b)

  array_encloses(plan, block)
  place_is_a_sum(plan, block, element, a)
  place_is_a_sum(plan, block, element, b)
  region.positions_rise(all_of(plan.array.shape), plan.layers.ranges(), a, b)
}

pub proof fn array_encloses(plan: Plan, block: Int) {
  spec whole = all_of(plan.array.shape)

  require 0 <= block < plan.block_count()

  claim encloses(whole, plan.box(block)) and encloses(whole, plan.layers.ranges())
}

pub proof fn place_is_a_sum(plan: Plan, block: Int, element: Int, number: Int) {
  spec whole = all_of(plan.array.shape)
  spec kept = plan.box(block)
  spec across = plan.layers.ranges()
  spec place = position(whole, kept, element) + position(whole, across, number)

  require 0 <= block < plan.block_count(), element >= 0, number >= 0

  claim cover_at(plan, block, element).place_of(number) == place and place < size_of(whole)

  box_is_thin(plan, block)
  points.positions_add_up(whole, plan.listed, kept, across, kept, across, element, number)
  points.whole_is_row_major(whole, plan.array.shape.sides, place)
}
