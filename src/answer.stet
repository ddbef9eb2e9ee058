// What a call should be sent, as README.md puts it, with no thought of chunks. It's only for
// claims.
import fnv
import splitmix
import ./axis { Range }
import ./catalog { Array }
import ./chunk { element_of }
import ./plan { Kind, Plan }
import ./points { merged, point_of, spread }
import ./region { all_of, size_of }
import ./shape { max_volume, row_major }

pub spec fn value_of(array: Array, point: [Int]) -> Int {
  opaque

  claim -(1 << 31) <= result < 1 << 31

  at = row_major(array.shape.sides, point)
  if not 0 <= at < max_volume { return 0 }  // No point of an array is here.
  i32.wrap(splitmix.mix(fnv.hash_64(array.name) +% u64(at)))
}

// The elements that one result covers. They're at `point` along the axes that aren't listed, and
// anywhere in `across` along those that are. They're numbered from 0 in row-major order.
pub spec data Cover { array: Array, listed: List<Bool>, point: List<Int>, across: List<Range> }

pub spec fn Cover.size(self) -> Int { size_of(@across) }

pub spec fn Cover.point_at(self, number: Int) -> [Int] {
  merged(@listed, @point, point_of(@across, number))
}

pub spec fn Cover.value_at(self, number: Int) -> Int {
  opaque

  claim -(1 << 31) <= result < 1 << 31

  value_of(@array, @point_at(number))
}

// The sum of the first `count` elements.
pub spec fn Cover.total(self, count: Int) -> Int {
  claim if count >= 0 { -(1 << 31) * count <= result <= ((1 << 31) - 1) * count }

  if count <= 0 { 0 } else { @total(count - 1) + @value_at(count - 1) }
}

pub spec fn Cover.place_of(self, number: Int) -> Int {
  row_major(@array.shape.sides, @point_at(number))
}

// Whether no element is less than this one, and none that's equal has a lower position.
pub spec fn Cover.is_least(self, number: Int) -> Bool {
  every other in 0..@size() {
    @value_at(number) < @value_at(other)
      or (@value_at(number) == @value_at(other) and @place_of(number) <= @place_of(other))
  }
}

// Whether no element is greater than this one, and none that's equal has a lower position.
pub spec fn Cover.is_greatest(self, number: Int) -> Bool {
  every other in 0..@size() {
    @value_at(number) > @value_at(other)
      or (@value_at(number) == @value_at(other) and @place_of(number) <= @place_of(other))
  }
}

// Whether a summary of this kind gives this answer.
pub spec fn Cover.comes_to(self, kind: Kind, answer: Int) -> Bool {
  match kind {
    :sum => answer == @total(@size())
    :min => any n in 0..@size() { @is_least(n) and answer == @value_at(n) }
    :max => any n in 0..@size() { @is_greatest(n) and answer == @value_at(n) }
    :argmin => any n in 0..@size() { @is_least(n) and answer == @place_of(n) }
    :argmax => any n in 0..@size() { @is_greatest(n) and answer == @place_of(n) }
  }
}

// What the result at these coordinates covers.
pub spec fn cover_of(plan: Plan, point: [Int]) -> Cover {
  Cover {
    array: plan.array.value,
    listed: plan.listed,
    point: spread(point, plan.listed),
    across: plan.layers.ranges(),
  }
}

// Whether this is the right result at these coordinates.
pub spec fn is_answer(plan: Plan, point: [Int], answer: Int) -> Bool {
  kind = plan.kind else return answer == value_of(plan.array.value, point)
  cover_of(plan, point).comes_to(kind, answer)
}

// The size of each value that a call is sent.
pub spec fn bits_for(plan: Plan) -> Int {
  match plan.kind {
    none | some(:min | :max) => 32
    some(:argmin | :argmax) => 64
    some(:sum) => if size_of(plan.layers.ranges()) <= 1 << 32 { 64 } else { 128 }
  }
}

pub proof fn element_is_value(array: Array, part: [Range], element: Int) {
  require part.size == array.shape.sides.size
  claim element_of(array, part, element) == value_of(array, point_of(part, element))

  points.position_is_row_major(all_of(array.shape), array.shape.sides, part, element)
}
