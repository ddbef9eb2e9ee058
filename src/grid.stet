// A box that chunks cut into *tiles*. A tile has one run of each axis, and they're numbered from 0
// in row-major order.
import ./axis { Axis, Index, Range, index_is_in_one_run, runs_follow_on }
import ./points { number_of, point_of }
import ./region { Region, Span, all_of, contains, encloses, position, size_of }
import ./shape { Extent, Shape, is_inside, point_numbered, row_major }

// `points` has the number of indexes along each axis, and `tiles` the number of runs.
pub type Grid {
  pub readonly axes: List<Axis>,
  pub readonly points: Shape,
  pub readonly tiles: Shape,
} where points.sides.size == axes.size, tiles.sides.size == axes.size
  claim every d, axis in @axes {
    @points.sides[d] == axis.range.count and @tiles.sides[d] == axis.run_count()
  }

pub fn Grid.new(take axes: List<Axis>, within: Shape) -> Grid {
  proved require axes.size == within.sides.size
  proved require every d, axis in axes { axis.range.last() < within.sides[d] }
  claim result.axes == old axes

  counts: List<Extent> = axes.map(axis => axis.range.count)
  runs: List<Extent> = axes.map(axis => axis.run_count())
  Grid { axes, points: within.shrunk_to(counts), tiles: within.shrunk_to(runs) }
}

pub spec fn Grid.ranges(self) -> [Range] {
  claim size_of(result) == @points.volume

  ranges = @axes.map(axis => axis.range)
  proof region.size_by_sides(ranges, @points.sides)
  ranges
}

pub spec fn Grid.box(self, tile: Int) -> [Range] {
  opaque

  claim result.size == @axes.size
  claim every d, range in result { range.start >= @axes[d].range.start }

  runs = point_numbered(@tiles.sides, tile)
  range_list(0, @axes.size).map(d => {
    if 0 <= runs[d] < @axes[d].run_count() { @axes[d].run(runs[d]) } else { @axes[d].range }
  })
}

pub fn Grid.tile(self, tile: Int) -> Region {
  proved require 0 <= tile < @tiles.volume
  claim result.ranges == @box(tile)
  claim every d, axis in @axes {
    result.ranges[d] == axis.run(point_numbered(@tiles.sides, tile)[d])
  }

  runs = @tiles.point_at(tile)
  ranges = List.filled_by(@axes.size, d => @axes[d].run(runs[d]))
  proof region.size_by_sides(ranges, @points.sides)
  Region.new(ranges)
}

// Where a tile is among the grid's indexes, if those are counted from 0 along each axis.
spec fn Grid.indexes_in(self, tile: Int) -> [Range] {
  range_list(0, @axes.size).map(d => indexes_of(@box(tile)[d], @axes[d].range))
}

fn indexes_of(run: Range, range: Range) -> Range {
  require run.start >= range.start

  Range { start: (run.start - range.start) / range.step, step: 1, count: run.count }
}

// The number among all of the grid's points of the tile's point number `j`.
pub spec fn Grid.number_in(self, tile: Int, j: Int) -> Int {
  opaque

  position(all_of(@points), @indexes_in(tile), j)
}

pub fn Grid.numbers_in(self, tile: Int) -> List<Int> {
  proved require 0 <= tile < @tiles.volume
  claim result.size == size_of(@box(tile))
  claim every j, number in result { number == @number_in(tile, j) }

  box = @tile(tile)
  indexes = List.filled_by(@axes.size, d => indexes_of(box.ranges[d], @axes[d].range))
  proof indexes_fit(self, tile)
  prove indexes == @indexes_in(tile)
  region.positions(Region.whole(@points).ranges, indexes, Span { from: 0, to: box.size })
}

spec fn Grid.runs_of(self, point: [Int]) -> [Int] {
  range_list(0, @axes.size).map(d => run_of(@axes[d], point.get(d) else 0))
}

spec fn run_of(axis: Axis, coordinate: Int) -> Int {
  index = Index.of(coordinate) else return 0
  axis.run_in(index / axis.side) else 0
}

// The tile that one of the grid's points is in.
pub spec fn Grid.tile_of(self, point: [Int]) -> Int {
  opaque

  row_major(@tiles.sides, @runs_of(point))
}

pub proof fn box_by_axis(grid: Grid, tile: Int) {
  require 0 <= tile < grid.tiles.volume
  claim every d, range in grid.box(tile) {
    range == grid.axes[d].run(point_numbered(grid.tiles.sides, tile)[d])
  }
}

pub proof fn point_is_in_its_tile(grid: Grid, point: [Int]) {
  spec tile = grid.tile_of(point)

  require contains(grid.ranges(), point)

  claim 0 <= tile < grid.tiles.volume and contains(grid.box(tile), point)

  runs = grid.runs_of(point)
  prove every d, axis in grid.axes {
    0 <= runs[d] < axis.run_count() and axis.run(runs[d]).has(point[d])
  } by {
    index_is_in_one_run(axis, point[d])
  }

  shape.numbers_differ(grid.tiles.sides, runs, point_numbered(grid.tiles.sides, tile))
}

pub proof fn tile_has_only_its_points(grid: Grid, tile: Int, point: [Int]) {
  require 0 <= tile < grid.tiles.volume, contains(grid.box(tile), point)
  claim contains(grid.ranges(), point) and grid.tile_of(point) == tile

  runs = point_numbered(grid.tiles.sides, tile)
  box_by_axis(grid, tile)

  prove grid.runs_of(point) == runs
}

proof fn indexes_fit(grid: Grid, tile: Int) {
  spec box = grid.box(tile)
  spec indexes = grid.indexes_in(tile)

  require 0 <= tile < grid.tiles.volume

  claim encloses(all_of(grid.points), indexes) and size_of(indexes) == size_of(box)
  claim every d, axis in grid.axes {
    box[d].step == axis.range.step
      and box[d].start == axis.range.start + indexes[d].start * box[d].step
  }

  box_by_axis(grid, tile)
  prove every d, axis in grid.axes {
    box[d].step == axis.range.step
      and box[d].start == axis.range.start + indexes[d].start * box[d].step
      and indexes[d].last() < axis.range.count
  } by {
    run = point_numbered(grid.tiles.sides, tile)[d]
    runs_follow_on(axis, run)
    prove indexes[d].start == axis.count_before(run)
  }

  region.size_by_counts(indexes, box)
}

// A point has the same coordinates under either of its numbers.
pub proof fn numbers_agree(grid: Grid, tile: Int, j: Int) {
  spec number = grid.number_in(tile, j)

  require 0 <= tile < grid.tiles.volume, 0 <= j < size_of(grid.box(tile))

  claim 0 <= number < grid.points.volume and grid.tile_numbered(number) == tile
  claim point_of(grid.ranges(), number) == point_of(grid.box(tile), j)

  all = all_of(grid.points)
  indexes_fit(grid, tile)
  region.size_by_sides(all, grid.points.sides)
  points.position_numbers_the_point(grid.ranges(), grid.box(tile), all, grid.indexes_in(tile), j)
  points.each_number_has_a_point(grid.box(tile), j)
  tile_has_only_its_points(grid, tile, point_of(grid.box(tile), j))
}

pub proof fn numbers_rise(grid: Grid, tile: Int, a: Int, b: Int) {
  require 0 <= tile < grid.tiles.volume, 0 <= a < b < size_of(grid.box(tile))
  claim grid.number_in(tile, a) < grid.number_in(tile, b)

  indexes_fit(grid, tile)
  region.positions_rise(all_of(grid.points), grid.indexes_in(tile), a, b)
}

// The tile that has the grid's point with this number, and the point's number there.
pub spec fn Grid.tile_numbered(self, number: Int) -> Int { @tile_of(point_of(@ranges(), number)) }

pub spec fn Grid.within_tile(self, number: Int) -> Int {
  number_of(@box(@tile_numbered(number)), point_of(@ranges(), number))
}

// No point is left out.
pub proof fn number_is_in_a_tile(grid: Grid, number: Int) {
  spec tile = grid.tile_numbered(number)
  spec j = grid.within_tile(number)

  require 0 <= number < grid.points.volume

  claim 0 <= tile < grid.tiles.volume and 0 <= j < size_of(grid.box(tile))
  claim grid.number_in(tile, j) == number

  point = point_of(grid.ranges(), number)
  points.each_number_has_a_point(grid.ranges(), number)
  point_is_in_its_tile(grid, point)
  points.each_point_has_a_number(grid.box(tile), point)
  numbers_agree(grid, tile, j)
  points.each_number_has_a_point(grid.ranges(), grid.number_in(tile, j))
}
