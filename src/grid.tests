import ./model

fn points_of(ranges: [Range]) -> List<List<Int>> {
  model.points(ranges.map(range => model.indexes(range.start, range.last() + 1, range.step)))
}

fn strided_grid(step: Extent, side: Extent) -> Grid {
  axes: List<Axis> = [
    Axis { range: Range.between(1, 9, step), side },
    Axis { range: Range.between(3, 8, 1), side: 2 },
    Axis { range: Range.between(0, 10, 3), side: 7 },
  ]

  Grid(axes, Shape.of([9, 8, 10]) else panic("it's small"))
}

test "the tiles have each of a grid's points once" {
  grid = strided_grid(each(1..5), each(1..5))
  found = List.filled_by(grid.tiles.volume, tile => points_of(grid.tile(tile).ranges)).join([])
  expect found.sorted() == points_of(grid.axes.map(axis => axis.range))
  expect found.size == grid.points.volume
}

test "a tile's points are numbered as they are in the whole grid" {
  grid = strided_grid(each(1..5), each(1..5))
  all = points_of(grid.axes.map(axis => axis.range))
  for tile in 0..grid.tiles.volume {
    expect grid.numbers_in(tile).map(number => all[number]) == points_of(grid.tile(tile).ranges)
  }
}

test "the last of 2^60 tiles" {
  whole = Shape.of([1 << 31, 1 << 29]) else panic("it just fits")
  grid = Grid(whole.sides.map(side => Axis { range: Range.between(0, side, 1), side: 1 }), whole)
  expect grid.tiles.volume == 1 << 60
  expect grid.tile((1 << 60) - 1).ranges.map(range => range.start) == [(1 << 31) - 1, (1 << 29) - 1]
}
