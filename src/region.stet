// A strided box of an array. Its elements are numbered from 0 in row-major order.
import ./axis { Index, Range }
import ./shape { Shape, max_rank, max_volume }

pub spec fn size_of(ranges: [Range]) -> Int {
  claim result >= 1

  last = ranges.last() else return 1
  size_of(ranges[..ranges.size - 1]) * last.count
}

pub type Region { pub readonly ranges: List<Range>, pub readonly size: Int }
  where ranges.size <= max_rank, 1 <= size <= max_volume
  claim @size == size_of(@ranges)

pub fn Region.new(take ranges: List<Range>) -> Region {
  require ranges.size <= max_rank
  proved require size_of(ranges) <= max_volume
  claim result.ranges == old ranges

  var size = 1
  for axis, range in ranges {
    invariant size == size_of(ranges[..axis])

    proof prefix_is_smaller(ranges, axis + 1)
    size *= range.count
  }

  Region { ranges, size }
}

// All of an array that has this shape.
pub spec fn all_of(shape: Shape) -> [Range] {
  shape.sides.map(side => Range { start: 0, step: 1, count: side })
}

pub fn Region.whole(shape: Shape) -> Region {
  claim result.size == shape.volume and result.ranges == all_of(shape)

  ranges = shape.sides.map(side => Range { start: 0, step: 1, count: side })
  proof size_by_sides(ranges, shape.sides)
  Region.new(ranges)
}

pub spec fn contains(ranges: [Range], point: [Int]) -> Bool {
  point.size == ranges.size and every axis, range in ranges { range.has(point[axis]) }
}

// The numbers from `from` up to but not including `to`.
pub data Span { from: Int, to: Int } where 0 <= from < to <= max_volume

pub fn Span.size(self) -> Int { @to - @from }

// Whether `outer` has no gaps, and has every element of `inner`.
pub spec fn encloses(outer: [Range], inner: [Range]) -> Bool {
  outer.size == inner.size and every axis in 0..outer.size {
    outer[axis].step == 1
      and outer[axis].start <= inner[axis].start
      and inner[axis].last() <= outer[axis].last()
  }
}

// The number in `outer` of the element whose number in `inner` is `element`.
pub spec fn position(outer: [Range], inner: [Range], element: Int) -> Int {
  claim if encloses(outer, inner) and element >= 0 { 0 <= result < size_of(outer) }

  if outer.size == 0 or inner.size == 0 { return 0 }
  around = outer[outer.size - 1]
  range = inner[inner.size - 1]
  row = position(outer[..outer.size - 1], inner[..inner.size - 1], element / range.count)
  row * around.count + range.start + element % range.count * range.step - around.start
}

// Finds a span of `inner`'s elements in `outer`. The work depends only on the span's size, so a
// small piece of a large chunk is cheap.
// allow(deep-input): it recurses once for each axis, and there are at most `max_rank`.
pub fn positions(outer: [Range], inner: [Range], span: Span) -> List<Int> {
  proved require encloses(outer, inner), size_of(outer) <= max_volume, span.to <= size_of(inner)
  claim result.size == span.size()
  claim every i, at in result {
    at == position(outer, inner, span.from + i) and 0 <= at < size_of(outer)
  }

  claim terminates

  if inner.is_empty() { return [0] }
  axis = inner.size - 1
  around = outer[axis]
  range = inner[axis]
  first_row = span.from / range.count
  row_span = Span { from: first_row, to: (span.to - 1) / range.count + 1 }
  rows = positions(outer[..axis], inner[..axis], row_span)

  var found = List<Int>(), row = 0, column = span.from % range.count
  found.reserve(span.size())
  for element in span.from..span.to {
    invariant row == element / range.count - first_row and column == element % range.count
    invariant found.size == element - span.from

    found.push(rows[row] * around.count + (range.start + column * range.step - around.start))
    column += 1
    if column == range.count {
      row += 1
      column = 0
    }
  }

  found
}

// Finds just one of `inner`'s elements in `outer`.
// allow(deep-input): it recurses once for each axis, and there are at most `max_rank`.
pub fn find(outer: [Range], inner: [Range], element: Int) -> Int {
  proved require encloses(outer, inner), size_of(outer) <= max_volume, element >= 0
  claim result == position(outer, inner, element) and 0 <= result < size_of(outer)
  claim terminates

  if inner.is_empty() { return 0 }
  axis = inner.size - 1
  around = outer[axis]
  range = inner[axis]
  row = find(outer[..axis], inner[..axis], element / range.count)
  prove 0 <= row * around.count <= max_volume - around.count
  row * around.count + (range.start + element % range.count * range.step - around.start)
}

// Positions in rows. Each row has `length` of them, which begin at one of `firsts` and go up by
// `step`.
pub data Rows { firsts: List<Int>, length: Int, step: Int } where length >= 1, step >= 0

pub spec fn Rows.size(self) -> Int { @firsts.size * @length }

pub spec fn Rows.at(self, element: Int) -> Int {
  opaque

  (@firsts.get(element / @length) else 0) + element % @length * @step
}

pub proof fn place_in_rows(rows: Rows, row: Int, k: Int) {
  require 0 <= row < rows.firsts.size, 0 <= k < rows.length
  claim 0 <= row * rows.length + k < rows.size()
  claim rows.at(row * rows.length + k) == rows.firsts[row] + k * rows.step
  claim 0 <= row * rows.length < rows.size() and rows.at(row * rows.length) == rows.firsts[row]
}

// Finds all `size` of `inner`'s elements in `outer`, without listing those of each row.
// allow(deep-input): it recurses once for each axis, and there are at most `max_rank`.
pub fn rows(outer: [Range], inner: [Range], size: Int) -> Rows {
  proved require encloses(outer, inner), size_of(outer) <= max_volume
  proved require size == size_of(inner), size <= max_volume
  claim result.size() == size and result.step < size_of(outer)
  claim every first in result.firsts { 0 <= first < size_of(outer) }
  claim every element in 0..size { result.at(element) == position(outer, inner, element) }
  claim terminates

  if inner.is_empty() { return Rows { firsts: [0], length: 1, step: 0 } }
  axis = inner.size - 1
  around = outer[axis]
  range = inner[axis]
  offset = range.start - around.start
  prove every row in 0..size_of(outer[..axis]) { 0 <= row * around.count + offset < size_of(outer) }
  if range.count > 1 {
    prove size / range.count == size_of(inner[..axis])
    above = positions(outer[..axis], inner[..axis], Span { from: 0, to: size / range.count })
    firsts = above.map(row => row * around.count + offset)
    return Rows { firsts, length: range.count, step: range.step }
  }

  above = rows(outer[..axis], inner[..axis], size)
  firsts = above.firsts.map(row => row * around.count + offset)
  found = Rows { firsts, length: above.length, step: above.step * around.count }
  prove every element in 0..size {
    found.at(element) == above.at(element) * around.count + offset
  }

  found
}

// Finding an element in a region, and then finding that place in a larger one, finds the element.
pub proof fn positions_compose(outer: [Range], middle: [Range], inner: [Range], element: Int) {
  require encloses(outer, middle), encloses(middle, inner), element >= 0
  claim position(middle, inner, element) >= 0
  claim position(outer, middle, position(middle, inner, element)) == position(outer, inner, element)

  if inner.size > 0 {
    axis = inner.size - 1
    range = inner[axis]
    positions_compose(outer[..axis], middle[..axis], inner[..axis], element / range.count)
    index_splits(
      position(middle[..axis], inner[..axis], element / range.count),
      range.start + element % range.count * range.step - middle[axis].start,
      middle[axis].count,
    )
  }
}

// A later element is at a later position.
pub proof fn positions_rise(outer: [Range], inner: [Range], a: Int, b: Int) {
  require encloses(outer, inner), 0 <= a < b < size_of(inner)
  claim position(outer, inner, a) < position(outer, inner, b)

  axis = inner.size - 1
  count = inner[axis].count
  if a / count < b / count {
    positions_rise(outer[..axis], inner[..axis], a / count, b / count)
  }
}

pub proof fn size_by_counts(a: [Range], b: [Range]) {
  require a.size == b.size, every axis, range in a { range.count == b[axis].count }
  claim size_of(a) == size_of(b)

  if a.size > 0 { size_by_counts(a[..a.size - 1], b[..a.size - 1]) }
}

pub proof fn size_by_sides(ranges: [Range], sides: [shape.Extent]) {
  require ranges.size == sides.size, every axis, range in ranges { range.count <= sides[axis] }
  claim size_of(ranges) <= shape.product(sides)
  claim if every axis, range in ranges { range.count == sides[axis] } {
    size_of(ranges) == shape.product(sides)
  }

  if ranges.size > 0 {
    size_by_sides(ranges[..ranges.size - 1], sides[..sides.size - 1])
  }
}

proof fn prefix_is_smaller(ranges: [Range], rank: Int) {
  require 0 <= rank <= ranges.size
  claim size_of(ranges[..rank]) <= size_of(ranges)

  if rank < ranges.size { prefix_is_smaller(ranges[..ranges.size - 1], rank) }
}
