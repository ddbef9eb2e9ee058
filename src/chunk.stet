// The chunks of a generated array, and the values in them.
import fnv
import splitmix
import ./axis { Index, Range }
import ./catalog { Array, max_chunk_volume }
import ./region { Region, Span, all_of, encloses, plane, position, positions, size_of }
import ./shape { max_volume }

// The value at a row-major position of the array whose name has the hash `seed`.
pub fn value_at(seed: u64, at: Int) -> i32 { i32.wrap(splitmix.mix(seed +% u64.wrap(at))) }

// The array's value at the coordinates of one element of `part`.
pub spec fn element_of(array: Array, part: [Range], element: Int) -> Int {
  at = position(all_of(array.shape), part, element)
  if 0 <= at < max_volume { value_at(fnv.hash_64(array.name), at) } else { 0 }
}

// `place` has the chunk's number along each axis. An id holds its array, and not a position in the
// catalog, so that a reader and a call can't disagree about what it names.
pub type ChunkId { pub readonly place: List<Index>, pub readonly array: Frozen<Array> }
  claim has_place(@array.value, @place)

pub spec fn has_place(array: Array, place: [Index]) -> Bool {
  place.size == array.shape.sides.size
    and every d, number in place { number * array.chunk.sides[d] < array.shape.sides[d] }
}

pub fn ChunkId.new(take array: Frozen<Array>, take place: List<Index>) -> ChunkId {
  proved require has_place(array.value, place)

  ChunkId { array, place }
}

// Whether these are just the chunk's elements. A chunk at the array's edge is cut short there.
pub spec fn ChunkId.spans(self, ranges: [Range]) -> Bool {
  ranges.size == @place.size and every d, range in ranges {
    side = @array.chunk.sides[d]
    range.start == @place[d] * side
      and range.step == 1
      and range.count == min(side, @array.shape.sides[d] - range.start)
  }
}

pub type Chunk { pub readonly id: ChunkId, pub readonly region: Region, values: List<i32> }
  where values.size == region.size, region.size <= max_chunk_volume
  claim @id.spans(@region.ranges)
  claim encloses(all_of(@id.array.shape), @region.ranges)
  claim every i, value in @values { value == element_of(@id.array.value, @region.ranges, i) }

// Generates a chunk.
pub fn read(id: ChunkId) -> Chunk {
  claim result.id == id

  sides = id.array.chunk.sides
  extents = id.array.shape.sides
  ranges = List.filled_by(sides.size, axis => {
    start = id.place[axis] * sides[axis]
    Range { start, step: 1, count: min(sides[axis], extents[axis] - start) }
  })

  proof region.size_by_sides(ranges, sides)
  part = Region.new(ranges)
  whole = Region.whole(id.array.shape)
  seed = fnv.hash_64(id.array.name)
  found = positions(whole.ranges, part.ranges, Span { from: 0, to: part.size })
  Chunk { id, region: part, values: found.map(at => value_at(seed, at)) }
}

// Returns a span of the elements of `part`.
pub fn Chunk.pick(self, part: Region, span: Span) -> List<i32> {
  proved require encloses(@region.ranges, part.ranges), span.to <= part.size

  // They're the array's values at those coordinates, however the array is divided into chunks.
  claim result.size == span.size()
  claim every i, value in result {
    value == element_of(@id.array.value, part.ranges, span.from + i)
  }

  spec whole = all_of(@id.array.shape)
  prove every element in span.from..span.to {
    position(whole, @region.ranges, position(@region.ranges, part.ranges, element))
      == position(whole, part.ranges, element)
  } by {
    region.positions_compose(whole, @region.ranges, part.ranges, element)
  }

  positions(@region.ranges, part.ranges, span).map(at => @values[at])
}

// The size of the largest value, which is a negative one.
pub const max_magnitude = 1 << 31

// The sum of the first `count` values along `axis`, for one element of the planes across it.
pub spec fn sum_of(array: Array, part: [Range], axis: Int, element: Int, count: Int) -> Int {
  if count <= 0 or not 0 <= axis < part.size { return 0 }
  index = Index.of(part[axis].start + (count - 1) * part[axis].step) else return 0
  sum_of(array, part, axis, element, count - 1)
    + element_of(array, plane(part, axis, index), element)
}

// Adds up `part` along one axis, and returns a span of those sums, in row-major order.
pub fn Chunk.sums(self, part: [Range], axis: Int, span: Span) -> List<Int> {
  require 0 <= axis < part.size
  proved require encloses(@region.ranges, part), span.to <= size_of(plane(part, axis, 0))
  claim result.size == span.size()
  claim every i, sum in result {
    sum == sum_of(@id.array.value, part, axis, span.from + i, part[axis].count)
      and sum.abs() <= part[axis].count * max_magnitude
  }

  spec whole = all_of(@id.array.shape)
  along = part[axis]
  var first = copy part
  first[axis] = Range { start: along.start, step: 1, count: 1 }
  proof region.planes_are_parallel(@region.ranges, part, axis, 0, along.start, 0)
  starts = positions(@region.ranges, first, span)
  stride = @region.stride(axis)

  var sums = List.filled(starts.size, 0)
  for k in 0..along.count {
    invariant sums.size == starts.size
    invariant every i, sum in sums {
      sum == sum_of(@id.array.value, part, axis, span.from + i, k)
        and sum.abs() <= k * max_magnitude
    }

    index: Index = along.start + k * along.step
    shift = (index - along.start) * stride
    prove every i, start in starts {
      0 <= start + shift < @values.size
        and @values[start + shift]
          == element_of(@id.array.value, plane(part, axis, index), span.from + i)
    } by {
      region.planes_are_parallel(@region.ranges, part, axis, along.start, index, span.from + i)
      region.positions_compose(whole, @region.ranges, plane(part, axis, index), span.from + i)
    }

    add_plane(edit sums, @values, starts, shift)
  }

  sums
}

fn add_plane(edit sums: [Int], values: [i32], starts: [Int], shift: Int) {
  require sums.size == starts.size
  proved require every start in starts { 0 <= start + shift < values.size }
  proved require every sum in sums { sum.abs() <= 1 << 62 }
  claim every i, sum in sums { sum == (old sums)[i] + values[starts[i] + shift] }

  for i, start in starts { sums[i] += values[start + shift] }
}
