// The chunks of a generated array, and the values in them.
import fnv
import splitmix
import ./answer { Cover }
import ./axis { Index, Range }
import ./catalog { Array, max_chunk_volume }
import ./points { point_of }
import ./region { Region, Rows, Span, all_of, encloses, position, positions, size_of }
import ./scoring { Scoring }
import ./shape { max_volume }

// The value at a row-major position of the array whose name has the hash `seed`.
pub fn value_at(seed: u64, at: Int) -> i32 { i32.wrap(splitmix.mix(seed +% u64.wrap(at))) }

// The array's value at the coordinates of one element of `part`.
pub spec fn element_of(array: Array, part: [Range], element: Int) -> Int {
  at = position(all_of(array.shape), part, element)
  if 0 <= at < max_volume { value_at(fnv.hash_64(array.name), at) } else { 0 }
}

// `place` has the chunk's number along each axis. An id holds its array, and not a position in the
// catalog, so that a reader and a call can't disagree about what it names.
pub type ChunkId { pub readonly place: List<Index>, pub readonly array: Frozen<Array> }
  claim has_place(@array.value, @place)

pub spec fn has_place(array: Array, place: [Index]) -> Bool {
  place.size == array.shape.sides.size
    and every d, number in place { number * array.chunk.sides[d] < array.shape.sides[d] }
}

pub fn ChunkId.new(take array: Frozen<Array>, take place: List<Index>) -> ChunkId {
  proved require has_place(array.value, place)

  ChunkId { array, place }
}

// Whether these are just the chunk's elements. A chunk at the array's edge is cut short there.
pub spec fn ChunkId.spans(self, ranges: [Range]) -> Bool {
  ranges.size == @place.size and every d, range in ranges {
    side = @array.chunk.sides[d]
    range.start == @place[d] * side
      and range.step == 1
      and range.count == min(side, @array.shape.sides[d] - range.start)
  }
}

pub type Chunk { pub readonly id: ChunkId, pub readonly region: Region, values: List<i32> }
  where values.size == region.size, region.size <= max_chunk_volume
  claim @id.spans(@region.ranges)
  claim encloses(all_of(@id.array.shape), @region.ranges)
  claim every i, value in @values { value == element_of(@id.array.value, @region.ranges, i) }

// What a cached chunk costs beside its values.
pub const chunk_overhead = 1 << 10

pub fn cached_bytes(volume: Size) -> Int { chunk_overhead + 4 * volume }

// Generates a chunk.
pub fn read(id: ChunkId) -> Chunk {
  claim result.id == id

  sides = id.array.chunk.sides
  extents = id.array.shape.sides
  ranges = List.filled_by(sides.size, axis => {
    start = id.place[axis] * sides[axis]
    Range { start, step: 1, count: min(sides[axis], extents[axis] - start) }
  })

  proof region.size_by_sides(ranges, sides)
  part = Region.new(ranges)
  whole = Region.whole(id.array.shape)
  seed = fnv.hash_64(id.array.name)
  found = positions(whole.ranges, part.ranges, Span { from: 0, to: part.size })
  Chunk { id, region: part, values: found.map(at => value_at(seed, at)) }
}

// Returns a span of the elements of `part`.
pub fn Chunk.pick(self, part: Region, span: Span) -> List<i32> {
  proved require encloses(@region.ranges, part.ranges), span.to <= part.size

  // They're the array's values at those coordinates, however the array is divided into chunks.
  claim result.size == span.size()
  claim every i, value in result {
    value == element_of(@id.array.value, part.ranges, span.from + i)
  }

  spec whole = all_of(@id.array.shape)
  prove every element in span.from..span.to {
    position(whole, @region.ranges, position(@region.ranges, part.ranges, element))
      == position(whole, part.ranges, element)
  } by {
    region.positions_compose(whole, @region.ranges, part.ranges, element)
  }

  positions(@region.ranges, part.ranges, span).map(at => @values[at])
}

// What a summary takes from one chunk: for each result in a span of `kept`, the elements `across`
// the listed axes. Each of the two has a single index along the other's axes, which is ignored.
pub data Portion { listed: [Bool], kept: Region, across: Region, span: Span }
  where kept.ranges.size == listed.size, across.ranges.size == listed.size, span.to <= kept.size

pub spec fn Chunk.has(self, portion: Portion) -> Bool {
  portion.listed.size == @region.ranges.size and every d, around in @region.ranges {
    (kept, across) = (portion.kept.ranges[d], portion.across.ranges[d])
    (taken, ignored) = if portion.listed[d] { (across, kept) } else { (kept, across) }
    around.start <= taken.start and taken.last() <= around.last() and ignored.count == 1
  }
}

// What this chunk has of the portion's result number `i`.
pub spec fn Chunk.cover(self, portion: Portion, i: Int) -> Cover {
  Cover {
    array: @id.array.value,
    listed: portion.listed,
    point: point_of(portion.kept.ranges, portion.span.from + i),
    across: portion.across.ranges,
  }
}

fn Chunk.cover_for_proof(self, portion: Portion, i: Size) -> ProofOnly<Cover> {
  proof_only(@cover(portion, i))
}

// Each result's elements are at its own start, plus each of the shifts.
fn Chunk.starts_and_shifts(self, portion: Portion) -> (List<Int>, Rows) {
  proved require @has(portion)
  claim result.0.size == portion.span.size() and result.1.size() == portion.across.size
  claim every i, start in result.0 { is_laid_out(@values, start, result.1, @cover(portion, i)) }

  Portion { listed, kept, across, span } = portion
  whole = @region.ranges
  var face = copy kept.ranges, line = copy across.ranges
  for d, around in whole {
    invariant face.size == whole.size and line.size == whole.size
    invariant every e, range in whole {
      edge = Range.single(range.start)
      face[e] == (if e < d and listed[e] { edge } else { kept.ranges[e] })
        and line[e] == (if e < d and not listed[e] { edge } else { across.ranges[e] })
    }

    edge = Range.single(around.start)
    if listed[d] { face[d] = edge } else { line[d] = edge }
  }

  proof region.size_by_counts(face, kept.ranges)
  proof region.size_by_counts(line, across.ranges)
  starts = positions(whole, face, span)
  shifts = region.rows(whole, line, across.size)
  prove every i, start in starts { is_laid_out(@values, start, shifts, @cover(portion, i)) } by {
    prove every j in 0..across.size {
      0 <= start + shifts.at(j) < @values.size
        and @values[start + shifts.at(j)] == @cover(portion, i).value_at(j)
    } by {
      points.positions_add_up(
        whole,
        listed,
        kept.ranges,
        across.ranges,
        face,
        line,
        span.from + i,
        j,
      )
      answer.element_is_value(@id.array.value, whole, start + shifts.at(j))
    }
  }

  (starts, shifts)
}

spec fn is_laid_out(values: [i32], start: Int, shifts: Rows, cover: Cover) -> Bool {
  0 <= start < values.size and every j in 0..shifts.size() {
    0 <= start + shifts.at(j) < values.size and values[start + shifts.at(j)] == cover.value_at(j)
  }
}

// Adds up what the portion has for each of its results.
pub fn Chunk.sums(self, portion: Portion) -> List<Int> {
  proved require @has(portion), portion.across.size <= max_chunk_volume
  claim result.size == portion.span.size()
  claim every i, sum in result { sum == @cover(portion, i).total(portion.across.size) }

  (starts, shifts) = @starts_and_shifts(portion)

  // It's quicker to have the longer loop inside.
  if starts.size < shifts.length {
    return List.filled_by(starts.size, i => {
      add_rows(@values, starts[i], shifts, @cover_for_proof(portion, i))
    })
  }

  var sums = List.filled(starts.size, 0)
  for row, first in shifts.firsts {
    for k in 0..shifts.length {
      invariant every i, sum in sums { sum == @cover(portion, i).total(row * shifts.length + k) }

      proof region.place_in_rows(shifts, row, k)
      add_plane(edit sums, @values, starts, first + k * shifts.step)
    }
  }

  sums
}

fn add_rows(values: [i32], start: Int, shifts: Rows, cover: ProofOnly<Cover>) -> Int {
  proved require is_laid_out(values, start, shifts, cover), shifts.size() <= max_chunk_volume
  claim result == cover.total(shifts.size())

  var sum = 0
  for row, first in shifts.firsts {
    invariant sum == cover.total(row * shifts.length)

    for k in 0..shifts.length {
      invariant sum == cover.total(row * shifts.length + k)

      proof region.place_in_rows(shifts, row, k)
      sum += values[start + (first + k * shifts.step)]
    }
  }

  sum
}

fn add_plane(edit sums: [Int], values: [i32], starts: [Int], shift: Int) {
  require sums.size == starts.size
  proved require every start in starts { 0 <= start + shift < values.size }
  proved require every sum in sums { sum.abs() <= 1 << 62 }
  claim every i, sum in sums { sum == (old sums)[i] + values[starts[i] + shift] }

  for i, start in starts { sums[i] += values[start + shift] }
}

// Whether `least` is the least score of the first `count` elements, or the worst if that's less.
pub spec fn is_least_of(
  least: Int,
  cover: Cover,
  scoring: Scoring,
  numbers: [Int],
  count: Int,
) -> Bool {
  0 <= count <= numbers.size
    and least <= scoring.worst()
    and (every j in 0..count { least <= scoring.exact_score(cover.value_at(j), numbers[j]) })
    and (least == scoring.worst()
      or any j in 0..count { least == scoring.exact_score(cover.value_at(j), numbers[j]) })
}

// The least score that the portion has for each of its results. `numbers` has each element's number
// among all that a result covers.
pub fn Chunk.least_scores(self, portion: Portion, scoring: Scoring, numbers: [Int]) -> List<i128> {
  proved require @has(portion), numbers.size == portion.across.size
  claim result.size == portion.span.size()
  claim every i, least in result {
    is_least_of(least, @cover(portion, i), scoring, numbers, numbers.size)
  }

  (starts, shifts) = @starts_and_shifts(portion)
  List.filled_by(starts.size, i => {
    least_in_rows(@values, starts[i], shifts, scoring, numbers, @cover_for_proof(portion, i))
  })
}

fn least_in_rows(
  values: [i32],
  start: Int,
  shifts: Rows,
  scoring: Scoring,
  numbers: [Int],
  cover: ProofOnly<Cover>,
) -> i128 {
  proved require is_laid_out(values, start, shifts, cover), numbers.size == shifts.size()
  claim is_least_of(result, cover, scoring, numbers, numbers.size)

  var least = scoring.worst()
  for row, first in shifts.firsts {
    for k in 0..shifts.length {
      invariant is_least_of(least, cover, scoring, numbers, row * shifts.length + k)

      proof region.place_in_rows(shifts, row, k)
      value = values[start + (first + k * shifts.step)]
      least = min(least, scoring.score(value, numbers[row * shifts.length + k]))
    }
  }

  least
}
