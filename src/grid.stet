// A box that chunks cut into *tiles*. A tile has one run of each axis, and they're numbered from 0
// in row-major order.
import ./axis { Axis, Index, Range }
import ./region { Region, Span }
import ./shape { Extent, Shape, point_numbered, row_major }

// `points` has the number of indexes along each axis, and `tiles` the number of runs.
pub type Grid {
  pub readonly axes: List<Axis>,
  pub readonly points: Shape,
  pub readonly tiles: Shape,
} where points.sides.size == axes.size, tiles.sides.size == axes.size
  claim every d, axis in @axes {
    @points.sides[d] == axis.range.count and @tiles.sides[d] == axis.run_count()
  }

pub fn Grid.new(take axes: List<Axis>, within: Shape) -> Grid {
  proved require axes.size == within.sides.size
  proved require every d, axis in axes { axis.range.last() < within.sides[d] }
  claim result.axes == old axes

  counts: List<Extent> = axes.map(axis => axis.range.count)
  runs: List<Extent> = axes.map(axis => axis.run_count())
  Grid { axes, points: within.shrunk_to(counts), tiles: within.shrunk_to(runs) }
}

pub spec fn Grid.ranges(self) -> [Range] { @axes.map(axis => axis.range) }

pub spec fn Grid.box(self, tile: Int) -> [Range] {
  opaque

  claim result.size == @axes.size

  runs = point_numbered(@tiles.sides, tile)
  range_list(0, @axes.size).map(d => {
    if 0 <= runs[d] < @axes[d].run_count() { @axes[d].run(runs[d]) } else { @axes[d].range }
  })
}

pub fn Grid.tile(self, tile: Int) -> Region {
  proved require 0 <= tile < @tiles.volume
  claim result.ranges == @box(tile)
  claim every d, axis in @axes {
    result.ranges[d] == axis.run(point_numbered(@tiles.sides, tile)[d])
  }

  runs = @tiles.point_at(tile)
  ranges = List.filled_by(@axes.size, d => @axes[d].run(runs[d]))
  proof region.size_by_sides(ranges, @points.sides)
  Region.new(ranges)
}

// The number that each of a tile's points has among all of the grid's, in row-major order.
pub fn Grid.numbers_in(self, tile: Int) -> List<Int> {
  proved require 0 <= tile < @tiles.volume

  box = @tile(tile)
  indexes = List.filled_by(@axes.size, d => {
    (run, range) = (box.ranges[d], @axes[d].range)
    Range { start: (run.start - range.start) / range.step, step: 1, count: run.count }
  })

  region.positions(Region.whole(@points).ranges, indexes, Span { from: 0, to: box.size })
}

spec fn Grid.runs_of(self, point: [Int]) -> [Int] {
  range_list(0, @axes.size).map(d => run_of(@axes[d], point.get(d) else 0))
}

spec fn run_of(axis: Axis, coordinate: Int) -> Int {
  index = Index.of(coordinate) else return 0
  axis.run_in(index / axis.side) else 0
}

// The tile that one of the grid's points is in.
pub spec fn Grid.tile_of(self, point: [Int]) -> Int {
  opaque

  row_major(@tiles.sides, @runs_of(point))
}
