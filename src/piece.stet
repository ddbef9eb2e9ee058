// Some of a call's results, with the label that gives their coordinates.
import ./answer { is_answer }
import ./axis { Range }
import ./plan { Plan }
import ./points { number_of, point_of }
import ./region { contains, size_of }

// What a piece costs beside its values, whether it's in a queue or has been encoded.
pub const piece_overhead = 512

pub type Values = elements(List<i32>) | sums(List<Int>)

pub fn Values.size(self) -> Size {
  match self {
    :elements(elements) => elements.size
    :sums(sums) => sums.size
  }
}

// The values are a run of `label`'s elements, in row-major order from `offset`.
pub data Piece { label: List<Range>, offset: Int, values: Values }

pub fn Piece.bytes(self) -> Int {
  piece_overhead + @values.size() * if @values is :sums(_) { 8 } else { 4 }
}

pub spec fn Piece.end(self) -> Int { @offset + @values.size() }

// Whether each value is the right result for the coordinates that a client will give it.
pub spec fn Piece.is_right(self, plan: Plan) -> Bool {
  opaque

  0 <= @offset < @end() <= size_of(@label) and match @values {
    :elements(elements) => plan.kind is none
      and every i, element in elements { is_answer(plan, point_of(@label, @offset + i), element) }
    :sums(sums) => plan.kind is not none
      and every i, sum in sums { is_answer(plan, point_of(@label, @offset + i), sum) }
  }
}

pub spec fn Piece.has(self, point: [Int]) -> Bool {
  contains(@label, point) and @offset <= number_of(@label, point) < @end()
}

// How many values these pieces have for one point.
pub spec fn times_in(pieces: [Piece], point: [Int]) -> Int {
  pieces.count(piece => piece.has(point))
}
