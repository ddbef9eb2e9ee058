// Why a call's pieces have each result exactly once. Only claims use this.
//
// A call keeps track of its results by block and number, but a client knows them by coordinates.
// The two agree because the blocks' labels tile the whole result.
import ./axis { Index, Range, index_is_in_one_run }
import ./catalog { max_chunk_volume }
import ./piece { Piece, times_in }
import ./plan { Plan }
import ./points { number_of }
import ./progress { Progress }
import ./region { contains, size_of }
import ./shape { is_inside, point_numbered, row_major }
import ./tally { Tally }

spec fn label_of(plan: Plan, block: Int) -> [Range] { plan.shown(plan.box(block)) }

// The run along the array's axis `d` that a result's point is in.
spec fn run_of(plan: Plan, point: [Int], d: Int) -> Int {
  if plan.summed == d { return 0 }
  axis = plan.axes.get(d) else return 0
  coordinate = point.get(shown_axis(plan, d)) else return 0
  index = Index.of(coordinate) else return 0
  axis.run_in(index / axis.side) else 0
}

spec fn shown_axis(plan: Plan, d: Int) -> Int {
  if plan.summed is some(summed) and summed < d { d - 1 } else { d }
}

spec fn runs_of(plan: Plan, point: [Int]) -> [Int] {
  range_list(0, plan.axes.size).map(d => run_of(plan, point, d))
}

spec fn block_of(plan: Plan, point: [Int]) -> Int {
  opaque

  row_major(plan.blocks.sides, runs_of(plan, point))
}

// A result is still owed while it's a running sum.
spec fn is_owed(progress: Progress, tally: Tally?, block: Int, element: Int) -> Bool {
  progress.owes(block, element)
    or (tally is some(running)
      and running.block == block
      and running.span.from <= element < running.span.to)
}

spec fn times_due(plan: Plan, progress: Progress, tally: Tally?, point: [Int]) -> Int {
  block = block_of(plan, point)
  element = number_of(label_of(plan, block), point)
  if contains(plan.result_ranges(), point) and not is_owed(progress, tally, block, element) {
    1
  } else {
    0
  }
}

pub spec fn is_balanced(plan: Plan, progress: Progress, tally: Tally?, made: [Piece]) -> Bool {
  opaque

  every point: List<Int> {
    times_in(made, point) == times_due(plan, progress, tally, point)
  }
}

pub proof fn starts_balanced(plan: Plan, progress: Progress) {
  require every block: Int, element: Int {
    progress.owes(block, element) == (0 <= block < plan.blocks.volume)
  }

  claim is_balanced(plan, progress, none, [])

  prove every point: List<Int> { times_due(plan, progress, none, point) == 0 } by {
    result_is_in_a_block(plan, point)
  }
}

pub proof fn piece_is_entered(
  plan: Plan,
  before: Progress,
  tally: Tally?,
  after: Progress,
  made: [Piece],
  piece: Piece,
  block: Int,
) {
  require is_balanced(plan, before, tally, made)
  require 0 <= block < plan.blocks.volume, piece.label == label_of(plan, block)
  require every other: Int, element: Int {
    if other == block and piece.offset <= element < piece.end() {
      is_owed(before, tally, other, element) and not after.owes(other, element)
    } else if 0 <= element < size_of(plan.box(other)) {
      is_owed(before, tally, other, element) == after.owes(other, element)
    }
  }

  claim is_balanced(plan, after, none, made + [piece])

  prove every point: List<Int> {
    times_in(made + [piece], point) == times_due(plan, after, none, point)
  } by {
    result_is_in_a_block(plan, point)
    block_has_only_its_results(plan, block, point)
  }
}

pub proof fn nothing_is_entered(
  plan: Plan,
  before: Progress,
  tally: Tally?,
  after: Progress,
  running: Tally,
  made: [Piece],
) {
  require is_balanced(plan, before, tally, made)
  require every block: Int, element: Int {
    if 0 <= element < size_of(plan.box(block)) {
      is_owed(before, tally, block, element) == is_owed(after, running, block, element)
    }
  }

  claim is_balanced(plan, after, running, made)

  prove every point: List<Int> {
    times_in(made, point) == times_due(plan, after, running, point)
  } by {
    result_is_in_a_block(plan, point)
  }
}

pub proof fn ends_with_each_once(plan: Plan, progress: Progress, made: [Piece]) {
  require is_balanced(plan, progress, none, made), progress.next_block() is none
  claim every point: List<Int> {
    times_in(made, point) == if contains(plan.result_ranges(), point) { 1 } else { 0 }
  }
}

proof fn result_is_in_a_block(plan: Plan, point: [Int]) {
  spec block = block_of(plan, point)
  claim if contains(plan.result_ranges(), point) {
    0 <= block < plan.blocks.volume
      and contains(label_of(plan, block), point)
      and 0
        <= number_of(label_of(plan, block), point)
        < size_of(plan.box(block))
        <= max_chunk_volume
  }

  if contains(plan.result_ranges(), point) {
    runs = runs_of(plan, point)
    shown_by_axis(plan, plan.axes.map(axis => axis.range), point)
    prove every d, axis in plan.axes {
      if plan.summed != d {
        0 <= runs[d] < axis.run_count() and axis.run(runs[d]).has(point[shown_axis(plan, d)])
      }
    } by {
      index_is_in_one_run(axis, point[shown_axis(plan, d)])
    }

    prove is_inside(plan.blocks.sides, runs)
    shape.numbers_differ(plan.blocks.sides, runs, point_numbered(plan.blocks.sides, block))
    box_by_axis(plan, block)
    shown_by_axis(plan, plan.box(block), point)
    points.each_point_has_a_number(label_of(plan, block), point)
    region.size_by_sides(plan.box(block), plan.array.chunk.sides)
    if plan.summed is some(d) { points.thin_axis_keeps_size(plan.box(block), d) }
  }
}

proof fn block_has_only_its_results(plan: Plan, block: Int, point: [Int]) {
  require 0 <= block < plan.blocks.volume
  claim if contains(label_of(plan, block), point) {
    contains(plan.result_ranges(), point) and block_of(plan, point) == block
  }

  if contains(label_of(plan, block), point) {
    runs = point_numbered(plan.blocks.sides, block)
    box_by_axis(plan, block)
    shown_by_axis(plan, plan.box(block), point)
    prove every d, axis in plan.axes {
      if plan.summed != d {
        axis.range.has(point[shown_axis(plan, d)]) and run_of(plan, point, d) == runs[d]
      }
    } by {
      index_is_in_one_run(axis, point[shown_axis(plan, d)])
    }

    shown_by_axis(plan, plan.axes.map(axis => axis.range), point)
    prove runs_of(plan, point) == runs
  }
}

proof fn box_by_axis(plan: Plan, block: Int) {
  require 0 <= block < plan.blocks.volume
  claim every d, range in plan.box(block) {
    if plan.summed == d {
      range.count == 1
    } else {
      range == plan.axes[d].run(point_numbered(plan.blocks.sides, block)[d])
    }
  }
}

proof fn shown_by_axis(plan: Plan, ranges: [Range], point: [Int]) {
  require ranges.size == plan.axes.size
  claim contains(plan.shown(ranges), point)
    == (point.size == plan.shown(ranges).size
      and every d, range in ranges { plan.summed == d or range.has(point[shown_axis(plan, d)]) })
}
