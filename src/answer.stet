// What a call should be sent, as README.md puts it, with no thought of chunks. It's only for
// claims.
import fnv
import splitmix
import ./axis { Range }
import ./catalog { Array }
import ./chunk { element_of }
import ./plan { Plan }
import ./points { point_of, with_index }
import ./region { all_of }
import ./shape { max_volume, row_major }

pub spec fn value_of(array: Array, point: [Int]) -> Int {
  opaque

  at = row_major(array.shape.sides, point)
  if not 0 <= at < max_volume { return 0 }  // No point of an array is here.
  i32.wrap(splitmix.mix(fnv.hash_64(array.name) +% u64(at)))
}

// The sum along axis `d`, over the first `count` indexes of `range`. `point` has the other axes.
pub spec fn total_of(array: Array, point: [Int], d: Int, range: Range, count: Int) -> Int {
  if count <= 0 { return 0 }
  total_of(array, point, d, range, count - 1)
    + value_of(array, with_index(point, d, range.start + (count - 1) * range.step))
}

// The right result at these coordinates.
pub spec fn answer_at(plan: Plan, point: [Int]) -> Int {
  d = plan.summed else return value_of(plan.array.value, point)
  range = plan.axes[d].range
  total_of(plan.array.value, point, d, range, range.count)
}

pub proof fn element_is_value(array: Array, part: [Range], element: Int) {
  require part.size == array.shape.sides.size
  claim element_of(array, part, element) == value_of(array, point_of(part, element))

  points.position_is_row_major(all_of(array.shape), array.shape.sides, part, element)
}
