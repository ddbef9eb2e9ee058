// Why a sum's layers add up to its answer, in whatever order they come. Only claims use this.
import ./answer { answer_at, total_of }
import ./axis { Axis, Range, runs_follow_on }
import ./catalog { Array }
import ./chunk { sum_of }
import ./pending { Pending }
import ./plan { Plan }
import ./points { point_of }
import ./region { plane }
import ./tally { Tally }

// One total: the sum along `axis`, which is the array's axis `d`, at this point of the others.
spec data Total { array: Array, point: List<Int>, d: Int, axis: Axis }

// The sum over the first `count` selected indexes.
spec fn Total.up_to(self, count: Int) -> Int { total_of(@array, @point, @d, @axis.range, count) }

// What one layer adds.
spec fn Total.share(self, layer: Int) -> Int {
  @up_to(@axis.count_before(layer + 1)) - @up_to(@axis.count_before(layer))
}

// What has been added by those of the first `count` layers that are no longer pending.
spec fn Total.so_far(self, layers: Pending, count: Int) -> Int {
  if count <= 0 { return 0 }
  @so_far(layers, count - 1) + if layers.has(count - 1) { 0 } else { @share(count - 1) }
}

spec fn total_at(plan: Plan, tally: Tally, i: Int) -> Total {
  point = point_of(plan.shown(plan.box(tally.block)), tally.span.from + i)
  Total { array: plan.array.value, point, d: plan.summed else 0, axis: tally.axis }
}

// Whether each running sum has the shares of just the layers that are no longer pending.
pub spec fn is_on_track(plan: Plan, tally: Tally) -> Bool {
  opaque

  every i, sum in tally.sums {
    sum == total_at(plan, tally, i).so_far(tally.layers, tally.axis.run_count())
  }
}

pub proof fn starts_on_track(plan: Plan, tally: Tally) {
  require every sum in tally.sums { sum == 0 }
  require every layer in 0..tally.axis.run_count() { tally.layers.has(layer) }
  claim is_on_track(plan, tally)
}

pub proof fn stays_on_track(plan: Plan, before: Tally, after: Tally, layer: Int, part: [Range]) {
  spec d = plan.summed else 0

  require plan.summed is not none, part.size == plan.axes.size, is_on_track(plan, before)
  require before.layers.has(layer), 0 <= layer < before.axis.run_count()
  require part[d] == before.axis.run(layer), plane(part, d, 0) == plan.box(before.block)
  require after.block == before.block, after.span == before.span, after.axis == before.axis
  require every other: Int {
    after.layers.has(other) == (before.layers.has(other) and other != layer)
  }

  require every i, sum in after.sums {
    sum == before.sums[i] + sum_of(plan.array.value, part, d, before.span.from + i, part[d].count)
  }

  claim is_on_track(plan, after)

  spec count = before.axis.run_count()
  prove plan.shown(plan.box(before.block)) == part.without(d)
  prove every i, sum in after.sums {
    sum == total_at(plan, after, i).so_far(after.layers, count)
  } by {
    chunk_gives_share(total_at(plan, before, i), part, layer, before.span.from + i)
    grows_by_share(total_at(plan, before, i), before.layers, after.layers, layer, count)
  }
}

pub proof fn ends_with_answers(plan: Plan, tally: Tally) {
  spec label = plan.shown(plan.box(tally.block))

  require plan.summed is some(d) and tally.axis == plan.axes[d]
  require is_on_track(plan, tally), tally.layers.is_empty()

  claim every i, sum in tally.sums {
    sum == answer_at(plan, point_of(label, tally.span.from + i))
  } by {
    ends_complete(total_at(plan, tally, i), tally.layers, tally.axis.run_count())
  }
}

proof fn grows_by_share(total: Total, before: Pending, after: Pending, layer: Int, count: Int) {
  require layer >= 0, before.has(layer)
  require every other in 0..count { after.has(other) == (before.has(other) and other != layer) }
  claim total.so_far(after, count)
    == total.so_far(before, count) + if layer < count { total.share(layer) } else { 0 }

  if count > 0 { grows_by_share(total, before, after, layer, count - 1) }
}

proof fn ends_complete(total: Total, layers: Pending, count: Int) {
  require layers.is_empty(), count >= 0
  claim total.so_far(layers, count) == total.up_to(total.axis.count_before(count))

  if count > 0 { ends_complete(total, layers, count - 1) }
}

// What `Chunk.sums` returns for a layer's part is that layer's share.
proof fn chunk_gives_share(total: Total, part: [Range], layer: Int, element: Int) {
  require part.size == total.array.shape.sides.size, 0 <= total.d < part.size
  require 0 <= layer < total.axis.run_count(), part[total.d] == total.axis.run(layer)
  require total.point == point_of(part.without(total.d), element)
  claim sum_of(total.array, part, total.d, element, part[total.d].count) == total.share(layer)

  runs_follow_on(total.axis, layer)
  sum_continues(total, part, element, total.axis.count_before(layer), part[total.d].count)
}

proof fn sum_continues(total: Total, part: [Range], element: Int, skipped: Int, count: Int) {
  spec d = total.d
  spec range = total.axis.range

  require part.size == total.array.shape.sides.size, 0 <= d < part.size
  require skipped >= 0, 0 <= count <= part[d].count
  require part[d].start == range.start + skipped * range.step, part[d].step == range.step
  require total.point == point_of(part.without(d), element)

  claim sum_of(total.array, part, d, element, count)
    == total.up_to(skipped + count) - total.up_to(skipped)

  if count > 0 {
    sum_continues(total, part, element, skipped, count - 1)
    across = plane(part, d, part[d].start + (count - 1) * range.step)
    answer.element_is_value(total.array, across, element)
    points.thin_axis_keeps_order(across, d, element)
    prove across.without(d) == part.without(d)
  }
}
