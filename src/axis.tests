fn indexes(range: Range) -> List<Int> {
  List.filled_by(range.count, i => range.start + i * range.step)
}

test "the runs hold the selected indexes, in order, each in its own chunk" {
  start = each(0..7)
  stop = each(start + 1..14)
  step = each(1..7)
  side = each(1..6)
  axis = Axis { range: Range.between(start, stop, step), side }

  var wanted = List<Int>(), found = List<Int>()
  for index in start..stop {
    if (index - start) % step == 0 { wanted.push(index) }
  }

  for run in 0..axis.run_count() {
    expect indexes(axis.run(run)).all(index => index / side == axis.chunk_of(run))
    expect axis.run_in(axis.chunk_of(run)) == run
    found.append(indexes(axis.run(run)))
  }

  expect found == wanted
  for chunk in 0..16 {
    expect (axis.run_in(chunk) is not none) == wanted.any(index => index / side == chunk)
  }
}

test "the longest axis with the longest step" {
  axis = Axis { range: Range.between(0, max_extent, max_extent - 1), side: 1000 }
  expect axis.run_count() == 2 and indexes(axis.run(1)) == [max_extent - 1]
  expect axis.run_in(1) is none and axis.run_in(max_extent - 1) is none
}
