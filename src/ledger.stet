// Why a call's pieces have each result exactly once. Only claims use this.
//
// A call keeps track of its results by block and number, but a client knows them by coordinates.
// The two agree because the blocks' labels tile the whole result.
import ./axis { Range }
import ./catalog { max_chunk_volume }
import ./grid
import ./piece { Piece, times_in }
import ./plan { Plan, box_is_thin, results_are_blocks }
import ./points { number_of, spread }
import ./progress { Progress }
import ./region { contains, size_of }
import ./tally { Tally }

spec fn label_of(plan: Plan, block: Int) -> [Range] { plan.shown(plan.box(block)) }

spec fn block_of(plan: Plan, point: [Int]) -> Int {
  opaque

  plan.blocks.tile_of(spread(point, plan.listed))
}

// A result is still owed while it's running.
spec fn is_owed(progress: Progress, tally: Tally?, block: Int, element: Int) -> Bool {
  progress.owes(block, element)
    or (tally is some(running)
      and running.block == block
      and running.span.from <= element < running.span.to)
}

spec fn times_due(plan: Plan, progress: Progress, tally: Tally?, point: [Int]) -> Int {
  block = block_of(plan, point)
  element = number_of(label_of(plan, block), point)
  if contains(plan.result_ranges(), point) and not is_owed(progress, tally, block, element) {
    1
  } else {
    0
  }
}

pub spec fn is_balanced(plan: Plan, progress: Progress, tally: Tally?, made: [Piece]) -> Bool {
  opaque

  every point: List<Int> {
    times_in(made, point) == times_due(plan, progress, tally, point)
  }
}

pub proof fn starts_balanced(plan: Plan, progress: Progress) {
  require every block: Int, element: Int {
    progress.owes(block, element) == (0 <= block < plan.block_count())
  }

  claim is_balanced(plan, progress, none, [])

  prove every point: List<Int> { times_due(plan, progress, none, point) == 0 } by {
    result_is_in_a_block(plan, point)
  }
}

pub proof fn piece_is_entered(
  plan: Plan,
  before: Progress,
  tally: Tally?,
  after: Progress,
  made: [Piece],
  piece: Piece,
  block: Int,
) {
  require is_balanced(plan, before, tally, made)
  require 0 <= block < plan.block_count(), piece.label == label_of(plan, block)
  require every other: Int, element: Int {
    if other == block and piece.offset <= element < piece.end() {
      is_owed(before, tally, other, element) and not after.owes(other, element)
    } else if 0 <= element < size_of(plan.box(other)) {
      is_owed(before, tally, other, element) == after.owes(other, element)
    }
  }

  claim is_balanced(plan, after, none, made + [piece])

  prove every point: List<Int> {
    times_in(made + [piece], point) == times_due(plan, after, none, point)
  } by {
    result_is_in_a_block(plan, point)
    block_has_only_its_results(plan, block, point)
  }
}

pub proof fn nothing_is_entered(
  plan: Plan,
  before: Progress,
  tally: Tally?,
  after: Progress,
  running: Tally?,
  made: [Piece],
) {
  require is_balanced(plan, before, tally, made)
  require every block: Int, element: Int {
    if 0 <= element < size_of(plan.box(block)) {
      is_owed(before, tally, block, element) == is_owed(after, running, block, element)
    }
  }

  claim is_balanced(plan, after, running, made)

  prove every point: List<Int> {
    times_in(made, point) == times_due(plan, after, running, point)
  } by {
    result_is_in_a_block(plan, point)
  }
}

pub proof fn ends_with_each_once(plan: Plan, progress: Progress, made: [Piece]) {
  require is_balanced(plan, progress, none, made), progress.next_block() is none
  claim every point: List<Int> {
    times_in(made, point) == if contains(plan.result_ranges(), point) { 1 } else { 0 }
  }
}

proof fn result_is_in_a_block(plan: Plan, point: [Int]) {
  spec block = block_of(plan, point)
  claim if contains(plan.result_ranges(), point) {
    0 <= block < plan.block_count()
      and contains(label_of(plan, block), point)
      and 0
        <= number_of(label_of(plan, block), point)
        < size_of(plan.box(block))
        <= max_chunk_volume
  }

  if contains(plan.result_ranges(), point) {
    results_are_blocks(plan)
    points.thin_axes_keep_points(plan.blocks.ranges(), plan.listed, point)
    grid.point_is_in_its_tile(plan.blocks, spread(point, plan.listed))
    box_is_thin(plan, block)
    points.thin_axes_keep_order(plan.box(block), plan.listed, 0)
    points.each_point_has_a_number(label_of(plan, block), point)
  }
}

proof fn block_has_only_its_results(plan: Plan, block: Int, point: [Int]) {
  require 0 <= block < plan.block_count()
  claim if contains(label_of(plan, block), point) {
    contains(plan.result_ranges(), point) and block_of(plan, point) == block
  }

  if contains(label_of(plan, block), point) {
    points.thin_axes_keep_points(plan.box(block), plan.listed, point)
    grid.tile_has_only_its_points(plan.blocks, block, spread(point, plan.listed))
    results_are_blocks(plan)
  }
}
