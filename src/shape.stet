// The sizes of a box with any number of axes, and the row-major numbering of its points.

pub const max_rank = 8

// With this limit, a sum of 32-bit values along a whole axis fits in 64 bits.
pub const max_extent = 1 << 31
pub const max_volume = 1 << 60

pub type Extent = Int where 1 <= it <= max_extent

pub spec fn product(sides: [Extent]) -> Int {
  claim result >= 1

  last = sides.last() else return 1
  product(sides[..sides.size - 1]) * last
}

pub type Shape { pub readonly sides: List<Extent>, pub readonly volume: Int }
  where sides.size <= max_rank, 1 <= volume <= max_volume
  claim @volume == product(@sides)

// Returns none if there are too many axes or too many points.
pub fn Shape.of(sides: [Extent]) -> Shape? {
  claim if result is some(shape) { shape.sides == sides }

  if sides.size > max_rank { return none }
  var volume = 1
  for axis, side in sides {
    invariant 1 <= volume <= max_volume and volume == product(sides[..axis])

    volume = try volume.checked_mul(side)
    if volume > max_volume { return none }
  }

  Shape { sides, volume }
}

// Reads a shape such as "100x64x64".
pub fn Shape.parse(text: Str) -> Shape? {
  var sides = List<Extent>()
  for side in text.split('x') { sides.push(try Extent.of(try side.parse_digits(10))) }
  Shape.of(sides)
}

pub fn Shape.text(self) -> Text { @sides.map(side => "{side}").join("x") }

expect Shape.parse("2x3x4")?.volume == 24
expect Shape.parse(each("", "2x", "0x3", "-1", "2147483649", "1x1x1x1x1x1x1x1x1")) is none
expect Shape.parse("2147483648x536870912")?.volume == max_volume
expect Shape.parse(each("2147483648x536870913", "2147483648x2147483648x2147483648")) is none
