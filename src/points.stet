// The coordinates that a client gives to the values under a label. Only claims use this.
import ./axis { Range }
import ./region { contains, encloses, position, size_of }
import ./shape { Extent, row_major }

// The point that has this number in a box, in row-major order.
pub spec fn point_of(ranges: [Range], element: Int) -> [Int] {
  claim result.size == ranges.size

  last = ranges.last() else return []
  point_of(ranges[..ranges.size - 1], element / last.count)
    + [last.start + element % last.count * last.step]
}

pub spec fn number_of(ranges: [Range], point: [Int]) -> Int {
  if ranges.size == 0 or point.size != ranges.size { return 0 }
  d = ranges.size - 1
  number_of(ranges[..d], point[..d]) * ranges[d].count
    + (point[d] - ranges[d].start) / ranges[d].step
}

// Each of a box's numbers is for a point of its own.
pub proof fn each_number_has_a_point(ranges: [Range], element: Int) {
  require 0 <= element < size_of(ranges)
  claim contains(ranges, point_of(ranges, element))
  claim number_of(ranges, point_of(ranges, element)) == element

  if ranges.last() is some(last) {
    each_number_has_a_point(ranges[..ranges.size - 1], element / last.count)
  }
}

// No point of a box is left without a number.
pub proof fn each_point_has_a_number(ranges: [Range], point: [Int]) {
  require contains(ranges, point)
  claim 0 <= number_of(ranges, point) < size_of(ranges)
  claim point_of(ranges, number_of(ranges, point)) == point

  if ranges.last() is some(last) {
    d = ranges.size - 1
    each_point_has_a_number(ranges[..d], point[..d])
  }
}

pub proof fn position_is_row_major(whole: [Range], sides: [Extent], part: [Range], element: Int) {
  require whole.size == sides.size, part.size == sides.size
  require every d, range in whole { range.start == 0 and range.count == sides[d] }
  claim position(whole, part, element) == row_major(sides, point_of(part, element))

  if part.last() is some(last) {
    d = part.size - 1
    position_is_row_major(whole[..d], sides[..d], part[..d], element / last.count)
  }
}

pub proof fn whole_is_row_major(whole: [Range], sides: [Extent], element: Int) {
  require whole.size == sides.size, 0 <= element < size_of(whole)
  require every d, range in whole { range == Range { start: 0, step: 1, count: sides[d] } }
  claim row_major(sides, point_of(whole, element)) == element

  if whole.last() is some(last) {
    d = whole.size - 1
    whole_is_row_major(whole[..d], sides[..d], element / last.count)
  }
}

// The ranges of the axes that aren't listed.
pub spec fn kept_of(ranges: [Range], listed: [Bool]) -> [Range] {
  claim if listed.size == ranges.size { result.size == listed.count(is_listed => not is_listed) }

  if ranges.size == 0 or listed.size != ranges.size { return [] }
  d = ranges.size - 1
  kept_of(ranges[..d], listed[..d]) + if listed[d] { [] } else { [ranges[d]] }
}

// Puts the listed axes back into a point that leaves them out, each with the index 0.
pub spec fn spread(point: [Int], listed: [Bool]) -> [Int] {
  claim result.size == listed.size

  is_listed = listed.last() else return []
  earlier = listed[..listed.size - 1]
  if is_listed or point.size == 0 { return spread(point, earlier) + [0] }
  spread(point[..point.size - 1], earlier) + [point[point.size - 1]]
}

pub spec fn is_thin_where(ranges: [Range], listed: [Bool]) -> Bool {
  ranges.size == listed.size and every d, range in ranges {
    if listed[d] { range == Range.single(0) }
  }
}

// Leaving out axes that have just one index doesn't change the order of a box's points.
pub proof fn thin_axes_keep_order(ranges: [Range], listed: [Bool], element: Int) {
  require is_thin_where(ranges, listed)
  claim size_of(kept_of(ranges, listed)) == size_of(ranges)
  claim spread(point_of(kept_of(ranges, listed), element), listed) == point_of(ranges, element)

  if ranges.last() is some(last) {
    d = ranges.size - 1
    thin_axes_keep_order(ranges[..d], listed[..d], element / last.count)
  }
}

pub proof fn thin_axes_keep_points(ranges: [Range], listed: [Bool], point: [Int]) {
  require is_thin_where(ranges, listed), point.size == kept_of(ranges, listed).size
  claim contains(kept_of(ranges, listed), point) == contains(ranges, spread(point, listed))

  if ranges.size > 0 {
    d = ranges.size - 1
    thin_axes_keep_points(
      ranges[..d],
      listed[..d],
      if listed[d] { point } else { point[..point.size - 1] },
    )
  }
}

pub proof fn all_are_kept(ranges: [Range], listed: [Bool]) {
  require ranges.size == listed.size, every is_listed in listed { not is_listed }
  claim kept_of(ranges, listed) == ranges

  if ranges.size > 0 {
    all_are_kept(ranges[..ranges.size - 1], listed[..ranges.size - 1])
  }
}

pub proof fn listed_ranges_are_ignored(a: [Range], b: [Range], listed: [Bool]) {
  require a.size == listed.size, b.size == listed.size
  require every d, is_listed in listed { is_listed or a[d] == b[d] }
  claim kept_of(a, listed) == kept_of(b, listed)

  if listed.size > 0 {
    d = listed.size - 1
    listed_ranges_are_ignored(a[..d], b[..d], listed[..d])
  }
}

// The point that's at `across` along the listed axes, and at `kept` along the others.
pub spec fn merged(listed: [Bool], kept: [Int], across: [Int]) -> [Int] {
  claim result.size == listed.size

  if listed.size == 0 or kept.size != listed.size or across.size != listed.size {
    return listed.map(_ => 0)
  }

  d = listed.size - 1
  merged(listed[..d], kept[..d], across[..d]) + [if listed[d] { across[d] } else { kept[d] }]
}

// A merged point's position is the sum of two: one in `face`, and one in `line`. Those are `kept`
// and `across`, moved to the edge of `outer`.
pub proof fn positions_add_up(
  outer: [Range],
  listed: [Bool],
  kept: [Range],
  across: [Range],
  face: [Range],
  line: [Range],
  i: Int,
  j: Int,
) {
  spec at = position(outer, face, i) + position(outer, line, j)

  require encloses(outer, face), encloses(outer, line), i >= 0, j >= 0
  require listed.size == outer.size, kept.size == outer.size, across.size == outer.size
  require every d, around in outer {
    edge = Range.single(around.start)
    if listed[d] {
      face[d] == edge and kept[d].count == 1 and line[d] == across[d]
    } else {
      line[d] == edge and across[d].count == 1 and face[d] == kept[d]
    }
  }

  claim 0 <= at < size_of(outer)
  claim point_of(outer, at) == merged(listed, point_of(kept, i), point_of(across, j))

  if outer.last() is some(around) {
    d = outer.size - 1
    (row_i, row_j) = (i / face[d].count, j / line[d].count)
    positions_add_up(
      outer[..d],
      listed[..d],
      kept[..d],
      across[..d],
      face[..d],
      line[..d],
      row_i,
      row_j,
    )
    index = if listed[d] { point_of(across, j)[d] } else { point_of(kept, i)[d] }
    row = position(outer[..d], face[..d], row_i) + position(outer[..d], line[..d], row_j)
    prove around.start <= index <= around.last()
    prove at == row * around.count + (index - around.start)
    index_splits(row, index - around.start, around.count)
  }
}

// `indexes` says where `box` is among the indexes of `ranges`, and `all` has all of those.
pub proof fn position_numbers_the_point(
  ranges: [Range],
  box: [Range],
  all: [Range],
  indexes: [Range],
  element: Int,
) {
  require encloses(all, indexes), ranges.size == all.size, box.size == all.size, element >= 0
  require every d, range in ranges {
    all[d].start == 0
      and all[d].count == range.count
      and indexes[d].step == 1
      and indexes[d].count == box[d].count
      and box[d].step == range.step
      and box[d].start == range.start + indexes[d].start * range.step
  }

  claim point_of(ranges, position(all, indexes, element)) == point_of(box, element)

  if box.last() is some(last) {
    d = box.size - 1
    position_numbers_the_point(ranges[..d], box[..d], all[..d], indexes[..d], element / last.count)
    index_splits(
      position(all[..d], indexes[..d], element / last.count),
      indexes[d].start + element % last.count,
      all[d].count,
    )
  }
}
