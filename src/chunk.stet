// The chunks of a generated array, and the values in them.
import fnv
import splitmix
import ./axis { Index, Range }
import ./catalog { Array, max_chunk_volume }
import ./region { Region, Span, encloses, position, positions }
import ./shape { max_volume }

// The value at a row-major position of the array whose name has the hash `seed`.
pub fn value_at(seed: u64, at: Int) -> i32 { i32.wrap(splitmix.mix(seed +% u64.wrap(at))) }

// The array's value at the coordinates of one element of `part`.
pub spec fn element_of(seed: u64, whole: [Range], part: [Range], element: Int) -> Int {
  at = position(whole, part, element)
  if 0 <= at < max_volume { value_at(seed, at) } else { 0 }
}

// A chunk at the array's edge is cut short there.
pub type Chunk {
  pub readonly seed: u64,
  pub readonly whole: Region,
  pub readonly region: Region,
  values: List<i32>,
} where values.size == region.size, region.size <= max_chunk_volume
  claim encloses(@whole.ranges, @region.ranges)
  claim every i, value in @values { value == element_of(@seed, @whole.ranges, @region.ranges, i) }

// Generates the chunk whose number along each axis is in `place`.
pub fn read(array: Array, place: [Index]) -> Chunk {
  sides = array.chunk.sides
  extents = array.shape.sides
  if place.size != sides.size { panic("a place has a number for each axis") }
  ranges = List.filled_by(sides.size, axis => {
    start = place[axis] * sides[axis]
    if start >= extents[axis] { panic("only chunks inside the array are read") }
    Range { start, step: 1, count: min(sides[axis], extents[axis] - start) }
  })

  proof region.size_by_sides(ranges, sides)
  part = Region.new(ranges)
  whole = Region.whole(array.shape)
  seed = fnv.hash_64(array.name)
  found = positions(whole.ranges, part.ranges, Span { from: 0, to: part.size })
  Chunk { seed, whole, region: part, values: found.map(at => value_at(seed, at)) }
}

pub fn Chunk.covers(self, part: Region) -> Bool {
  claim result == encloses(@region.ranges, part.ranges)

  if part.ranges.size != @region.ranges.size { return false }
  for d, range in part.ranges {
    around = @region.ranges[d]
    if around.step != 1 or range.start < around.start or range.last() > around.last() {
      return false
    }
  }

  true
}

// Returns a span of the elements of `part`.
pub fn Chunk.pick(self, part: Region, span: Span) -> List<i32> {
  proved require encloses(@region.ranges, part.ranges), span.to <= part.size

  // They're the array's values at those coordinates, however the array is divided into chunks.
  claim result.size == span.size()
  claim every i, value in result {
    value == element_of(@seed, @whole.ranges, part.ranges, span.from + i)
  }

  prove every element in span.from..span.to {
    position(@whole.ranges, @region.ranges, position(@region.ranges, part.ranges, element))
      == position(@whole.ranges, part.ranges, element)
  } by {
    region.positions_compose(@whole.ranges, @region.ranges, part.ranges, element)
  }

  positions(@region.ranges, part.ranges, span).map(at => @values[at])
}
