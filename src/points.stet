// The coordinates that a client gives to the values under a label. Only claims use this.
import ./axis { Index, Range }
import ./region { contains, position, size_of }
import ./shape { Extent, row_major }

// The point that has this number in a box, in row-major order.
pub spec fn point_of(ranges: [Range], element: Int) -> [Int] {
  claim result.size == ranges.size

  last = ranges.last() else return []
  point_of(ranges[..ranges.size - 1], element / last.count)
    + [last.start + element % last.count * last.step]
}

pub spec fn number_of(ranges: [Range], point: [Int]) -> Int {
  if ranges.size == 0 or point.size != ranges.size { return 0 }
  d = ranges.size - 1
  number_of(ranges[..d], point[..d]) * ranges[d].count
    + (point[d] - ranges[d].start) / ranges[d].step
}

// Each of a box's numbers is for a point of its own.
pub proof fn each_number_has_a_point(ranges: [Range], element: Int) {
  require 0 <= element < size_of(ranges)
  claim contains(ranges, point_of(ranges, element))
  claim number_of(ranges, point_of(ranges, element)) == element

  if ranges.last() is some(last) {
    each_number_has_a_point(ranges[..ranges.size - 1], element / last.count)
  }
}

// No point of a box is left without a number.
pub proof fn each_point_has_a_number(ranges: [Range], point: [Int]) {
  require contains(ranges, point)
  claim 0 <= number_of(ranges, point) < size_of(ranges)
  claim point_of(ranges, number_of(ranges, point)) == point

  if ranges.last() is some(last) {
    d = ranges.size - 1
    each_point_has_a_number(ranges[..d], point[..d])
  }
}

pub proof fn position_is_row_major(whole: [Range], sides: [Extent], part: [Range], element: Int) {
  require whole.size == sides.size, part.size == sides.size
  require every d, range in whole { range.start == 0 and range.count == sides[d] }
  claim position(whole, part, element) == row_major(sides, point_of(part, element))

  if part.last() is some(last) {
    d = part.size - 1
    position_is_row_major(whole[..d], sides[..d], part[..d], element / last.count)
  }
}

// The ranges of the axes that aren't listed.
pub spec fn kept_of(ranges: [Range], listed: [Bool]) -> [Range] {
  if ranges.size == 0 or listed.size != ranges.size { return [] }
  d = ranges.size - 1
  kept_of(ranges[..d], listed[..d]) + if listed[d] { [] } else { [ranges[d]] }
}

// Puts the listed axes back into a point that leaves them out, each with the index 0.
pub spec fn spread(point: [Int], listed: [Bool]) -> [Int] {
  claim result.size == listed.size

  is_listed = listed.last() else return []
  earlier = listed[..listed.size - 1]
  if is_listed or point.size == 0 { return spread(point, earlier) + [0] }
  spread(point[..point.size - 1], earlier) + [point[point.size - 1]]
}
