// Why a sum's layers add up to its answer, in whatever order they come. Only claims use this.
import ./answer { Cover }
import ./grid { Grid }
import ./pending { Pending }
import ./plan { Plan }
import ./points { point_of }
import ./tally { Tally }

// Whether the layer that has this element has been added.
spec fn is_in(grid: Grid, pending: Pending, number: Int) -> Bool {
  not pending.has(grid.tile_of(point_of(grid.ranges(), number)))
}

// The sum of those of the first `count` elements that are in.
spec fn so_far(cover: Cover, grid: Grid, pending: Pending, count: Int) -> Int {
  if count <= 0 { return 0 }
  so_far(cover, grid, pending, count - 1)
    + if is_in(grid, pending, count - 1) { cover.value_at(count - 1) } else { 0 }
}

spec fn cover_at(plan: Plan, tally: Tally, i: Int) -> Cover {
  Cover {
    array: plan.array.value,
    listed: plan.listed,
    point: point_of(plan.box(tally.block), tally.span.from + i),
    across: plan.layers.ranges(),
  }
}

// Whether each running sum has just the layers that are no longer pending.
pub spec fn is_on_track(plan: Plan, tally: Tally) -> Bool {
  opaque

  every i in 0..tally.scores.size() {
    tally.scores.at(i)
      == so_far(cover_at(plan, tally, i), plan.layers, tally.layers, plan.cover_size())
  }
}
