import ./catalog

const seed = fnv.hash_64("heat")

fn read_from(description: Str, place: [Index]) -> Chunk {
  read(ChunkId(Frozen.of(catalog.parse_array(description)), place))
}

// These come from the formula in README.md, worked out in Python.
expect value_at(seed, 0) == 1832589508 and value_at(seed, (1 << 60) - 1) == -1456907135

test "any span of a strided part has the array's values" {
  edge = read_from("heat:20x30x10:8x8x6", [2, 1, 1])
  expect edge.region.size == 4 * 8 * 4

  var wanted = List<i32>()
  for x in [17, 19] {
    for y in [9, 12, 15] {
      for z in [7, 8] { wanted.push(value_at(seed, x * 300 + y * 10 + z)) }
    }
  }

  part = Region.new([Range.between(17, 20, 2), Range.between(9, 16, 3), Range.between(7, 9, 1)])
  from = each(0..12)
  to = each(from + 1..=12)
  expect edge.pick(part, Span { from, to }) == wanted[from..to]
}

test "the last element of the largest array" {
  last = read_from("heat:2147483648x536870912:2x2", [(1 << 30) - 1, (1 << 28) - 1])
  expect last.pick(last.region, Span { from: 3, to: 4 }) == [value_at(seed, (1 << 60) - 1)]
}

// The whole of `part`, or its results from number `from` on.
fn portion_of(part: [Range], listed: [Bool], from: Int = 0) -> Portion {
  kept =
    Region.new(List.filled_by(part.size, d => if listed[d] { Range.single(0) } else { part[d] }))
  across =
    Region.new(List.filled_by(part.size, d => if listed[d] { part[d] } else { Range.single(0) }))
  Portion { listed, span: Span { from, to: kept.size }, kept, across }
}

test "a chunk adds up a strided part along each axis, and along both" {
  chunk = read_from("heat:4x6:4x6", [0, 0])
  part: List<Range> = [Range.between(1, 4, 2), Range.between(0, 6, 2)]
  at = List.filled_by(24, i => Int(value_at(seed, i)))
  rows = [at[6] + at[8] + at[10], at[18] + at[20] + at[22]]
  expect chunk.sums(portion_of(part, [true, false], from: 1)) == [at[8] + at[20], at[10] + at[22]]
  expect chunk.sums(portion_of(part, [false, true])) == rows
  expect chunk.sums(portion_of(part, [true, true])) == [rows[0] + rows[1]]
}
