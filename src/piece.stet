// Some of a call's results, with the label that gives their coordinates.
import ./answer { bits_for, is_answer }
import ./axis { Range }
import ./plan { Plan }
import ./points { number_of, point_of }
import ./region { contains, size_of }

// What a piece costs beside its values, whether it's in a queue or has been encoded.
pub const piece_overhead = 512

pub type Values = of_i32(List<i32>) | of_i64(List<Int>) | of_i128(List<i128>)

pub fn Values.size(self) -> Size {
  match self {
    :of_i32(values) => values.size
    :of_i64(values) => values.size
    :of_i128(values) => values.size
  }
}

pub table Values.bits(self) -> Int {
  :of_i32(_)  => 32
  :of_i64(_)  => 64
  :of_i128(_) => 128
}

pub spec fn Values.numbers(self) -> [Int] {
  claim result.size == @size()

  match self {
    :of_i32(values) => values.map(value => Int(value))
    :of_i64(values) => values
    :of_i128(values) => values.map(value => Int(value))
  }
}

// The values are a run of `label`'s elements, in row-major order from `offset`.
pub data Piece { label: List<Range>, offset: Int, values: Values }

pub fn Piece.bytes(self) -> Int { piece_overhead + @values.size() * (@values.bits() / 8) }

pub spec fn Piece.end(self) -> Int { @offset + @values.size() }

// Whether each value is the right result for the coordinates that a client will give it.
pub spec fn Piece.is_right(self, plan: Plan) -> Bool {
  opaque

  0 <= @offset < @end() <= size_of(@label)
    and @values.bits() == bits_for(plan)
    and every i, value in @values.numbers() {
      is_answer(plan, point_of(@label, @offset + i), value)
    }
}

pub spec fn Piece.has(self, point: [Int]) -> Bool {
  contains(@label, point) and @offset <= number_of(@label, point) < @end()
}

// How many values these pieces have for one point.
pub spec fn times_in(pieces: [Piece], point: [Int]) -> Int {
  pieces.count(piece => piece.has(point))
}
