// The chunks of a generated array, and the values in them.
import fnv
import splitmix
import ./axis { Index, Range }
import ./catalog { Array, max_chunk_volume }
import ./region { Region, Span, encloses, plane, position, positions, size_of }
import ./shape { max_volume }

// The value at a row-major position of the array whose name has the hash `seed`.
pub fn value_at(seed: u64, at: Int) -> i32 { i32.wrap(splitmix.mix(seed +% u64.wrap(at))) }

// The array's value at the coordinates of one element of `part`.
pub spec fn element_of(seed: u64, whole: [Range], part: [Range], element: Int) -> Int {
  at = position(whole, part, element)
  if 0 <= at < max_volume { value_at(seed, at) } else { 0 }
}

// A chunk at the array's edge is cut short there.
pub type Chunk {
  pub readonly seed: u64,
  pub readonly whole: Region,
  pub readonly region: Region,
  values: List<i32>,
} where values.size == region.size, region.size <= max_chunk_volume
  claim encloses(@whole.ranges, @region.ranges)
  claim every i, value in @values { value == element_of(@seed, @whole.ranges, @region.ranges, i) }

// Generates the chunk whose number along each axis is in `place`.
pub fn read(array: Array, place: [Index]) -> Chunk {
  sides = array.chunk.sides
  extents = array.shape.sides
  if place.size != sides.size { panic("a place has a number for each axis") }
  ranges = List.filled_by(sides.size, axis => {
    start = place[axis] * sides[axis]
    if start >= extents[axis] { panic("only chunks inside the array are read") }
    Range { start, step: 1, count: min(sides[axis], extents[axis] - start) }
  })

  proof region.size_by_sides(ranges, sides)
  part = Region.new(ranges)
  whole = Region.whole(array.shape)
  seed = fnv.hash_64(array.name)
  found = positions(whole.ranges, part.ranges, Span { from: 0, to: part.size })
  Chunk { seed, whole, region: part, values: found.map(at => value_at(seed, at)) }
}

pub fn Chunk.covers(self, part: [Range]) -> Bool {
  claim result == encloses(@region.ranges, part)

  if part.size != @region.ranges.size { return false }
  for d, range in part {
    around = @region.ranges[d]
    if around.step != 1 or range.start < around.start or range.last() > around.last() {
      return false
    }
  }

  true
}

// Returns a span of the elements of `part`.
pub fn Chunk.pick(self, part: Region, span: Span) -> List<i32> {
  proved require encloses(@region.ranges, part.ranges), span.to <= part.size

  // They're the array's values at those coordinates, however the array is divided into chunks.
  claim result.size == span.size()
  claim every i, value in result {
    value == element_of(@seed, @whole.ranges, part.ranges, span.from + i)
  }

  prove every element in span.from..span.to {
    position(@whole.ranges, @region.ranges, position(@region.ranges, part.ranges, element))
      == position(@whole.ranges, part.ranges, element)
  } by {
    region.positions_compose(@whole.ranges, @region.ranges, part.ranges, element)
  }

  positions(@region.ranges, part.ranges, span).map(at => @values[at])
}

// The size of the largest value, which is a negative one.
pub const max_magnitude = 1 << 31

// The sum of the first `count` values along `axis`, for one element of the planes across it.
pub spec fn sum_of(
  seed: u64,
  whole: [Range],
  part: [Range],
  axis: Int,
  element: Int,
  count: Int,
) -> Int {
  if count <= 0 or not 0 <= axis < part.size { return 0 }
  index = Index.of(part[axis].start + (count - 1) * part[axis].step) else return 0
  sum_of(seed, whole, part, axis, element, count - 1)
    + element_of(seed, whole, plane(part, axis, index), element)
}

// Adds up `part` along one axis, and returns a span of those sums, in row-major order.
pub fn Chunk.sums(self, part: [Range], axis: Int, span: Span) -> List<Int> {
  require 0 <= axis < part.size
  proved require encloses(@region.ranges, part), span.to <= size_of(plane(part, axis, 0))
  claim result.size == span.size()
  claim every i, sum in result {
    sum == sum_of(@seed, @whole.ranges, part, axis, span.from + i, part[axis].count)
      and sum.abs() <= part[axis].count * max_magnitude
  }

  along = part[axis]
  var first = copy part
  first[axis] = Range { start: along.start, step: 1, count: 1 }
  proof region.planes_are_parallel(@region.ranges, part, axis, 0, along.start, 0)
  starts = positions(@region.ranges, first, span)
  stride = @region.stride(axis)

  var sums = List.filled(starts.size, 0)
  for k in 0..along.count {
    invariant sums.size == starts.size
    invariant every i, sum in sums {
      sum == sum_of(@seed, @whole.ranges, part, axis, span.from + i, k)
        and sum.abs() <= k * max_magnitude
    }

    index: Index = along.start + k * along.step
    shift = (index - along.start) * stride
    prove every i, start in starts {
      0 <= start + shift < @values.size
        and @values[start + shift]
          == element_of(@seed, @whole.ranges, plane(part, axis, index), span.from + i)
    } by {
      region.planes_are_parallel(@region.ranges, part, axis, along.start, index, span.from + i)
      region.positions_compose(
        @whole.ranges,
        @region.ranges,
        plane(part, axis, index),
        span.from + i,
      )
    }

    add_plane(edit sums, @values, starts, shift)
  }

  sums
}

fn add_plane(edit sums: [Int], values: [i32], starts: [Int], shift: Int) {
  require sums.size == starts.size
  proved require every start in starts { 0 <= start + shift < values.size }
  proved require every sum in sums { sum.abs() <= 1 << 62 }
  claim every i, sum in sums { sum == (old sums)[i] + values[starts[i] + shift] }

  for i, start in starts { sums[i] += values[start + shift] }
}
