// The sizes of a box with any number of axes, and the row-major numbering of its points.

pub const max_rank = 8
pub const max_extent = 1 << 31
pub const max_volume = 1 << 60

pub type Extent = Int where 1 <= it <= max_extent

pub spec fn product(sides: [Extent]) -> Int {
  claim result >= 1

  last = sides.last() else return 1
  product(sides[..sides.size - 1]) * last
}

pub type Shape { pub readonly sides: List<Extent>, pub readonly volume: Int }
  where sides.size <= max_rank, 1 <= volume <= max_volume
  claim @volume == product(@sides)

// Returns none if there are too many axes or too many points.
pub fn Shape.of(sides: [Extent]) -> Shape? {
  claim (result is not none) == (sides.size <= max_rank and product(sides) <= max_volume)
  claim if result is some(shape) { shape.sides == sides }

  if sides.size > max_rank { return none }
  var volume = 1
  for axis, side in sides {
    proof prefix_is_smaller(sides, axis + 1)
    volume = try volume.checked_mul(side)
    if volume > max_volume { return none }
  }

  Shape { sides, volume }
}

pub fn Shape.shrunk_to(self, sides: [Extent]) -> Shape {
  proved require sides.size == @sides.size, every axis, side in sides { side <= @sides[axis] }
  claim result.sides == sides

  proof product_grows(sides, @sides)
  Shape.of(sides) else never
}

proof fn product_grows(small: [Extent], large: [Extent]) {
  require small.size == large.size, every axis, side in small { side <= large[axis] }
  claim product(small) <= product(large)

  if small.size > 0 {
    product_grows(small[..small.size - 1], large[..large.size - 1])
  }
}

pub spec fn is_inside(sides: [Extent], point: [Int]) -> Bool {
  point.size == sides.size and every axis in 0..sides.size { 0 <= point[axis] < sides[axis] }
}

pub spec fn row_major(sides: [Extent], point: [Int]) -> Int {
  claim if is_inside(sides, point) { 0 <= result < product(sides) }

  if sides.size == 0 or point.size != sides.size { return 0 }
  axis = sides.size - 1
  row_major(sides[..axis], point[..axis]) * sides[axis] + point[axis]
}

pub fn Shape.number_of(self, point: [Int]) -> Int {
  proved require is_inside(@sides, point)
  claim result == row_major(@sides, point)

  var number = 0
  for axis, side in @sides {
    invariant number == row_major(@sides[..axis], point[..axis])

    proof prefix_is_smaller(@sides, axis + 1)
    number = number * side + point[axis]
  }

  number
}

pub spec fn point_numbered(sides: [Extent], number: Int) -> [Int] {
  claim result.size == sides.size
  claim if 0 <= number < product(sides) {
    is_inside(sides, result) and row_major(sides, result) == number
  }

  last = sides.last() else return []
  point_numbered(sides[..sides.size - 1], number / last) + [number % last]
}

pub fn Shape.point_at(self, number: Int) -> List<Int> {
  require 0 <= number < @volume
  claim is_inside(@sides, result) and row_major(@sides, result) == number
  claim result == point_numbered(@sides, number)

  var point = List<Int>(), rest = number
  for axis in reverse 0..@sides.size {
    invariant point_numbered(@sides[..axis], rest) + point == point_numbered(@sides, number)

    point.insert(0, rest % @sides[axis])
    rest /= @sides[axis]
  }

  point
}

// No two points have the same number.
pub proof fn numbers_differ(sides: [Extent], a: [Int], b: [Int]) {
  require is_inside(sides, a), is_inside(sides, b), row_major(sides, a) == row_major(sides, b)
  claim a == b

  if sides.size > 0 {
    axis = sides.size - 1
    numbers_differ(sides[..axis], a[..axis], b[..axis])
  }
}

proof fn prefix_is_smaller(sides: [Extent], rank: Int) {
  require 0 <= rank <= sides.size
  claim product(sides[..rank]) <= product(sides)

  if rank < sides.size { prefix_is_smaller(sides[..sides.size - 1], rank) }
}

// Reads a shape such as "100x64x64".
pub fn Shape.parse(text: Str) -> Shape? {
  var sides = List<Extent>()
  for side in text.split('x') { sides.push(try Extent.of(try side.parse_digits(10))) }
  Shape.of(sides)
}

pub fn Shape.text(self) -> Text { @sides.map(side => "{side}").join("x") }

expect Shape.parse("2x3x4")?.volume == 24
expect Shape.parse(each("", "2x", "0x3", "-1", "2147483649", "1x1x1x1x1x1x1x1x1")) is none
expect Shape.parse("2147483648x536870912")?.volume == max_volume
expect Shape.parse(each("2147483648x536870913", "2147483648x2147483648x2147483648")) is none
expect Shape.parse("2x3x4")?.point_at(23) == [1, 2, 3]
expect Shape.parse("2x3x4")?.number_of([1, 0, 2]) == 14
