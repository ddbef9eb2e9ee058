// Turns the search for an extreme, and for its place, into taking the least of some numbers. That
// comes out the same in any order, even when two elements are equal.
import ./shape { max_volume }

// For a result that covers `count` elements, which are numbered from 0 in row-major order.
pub data Scoring { seeks_greatest: Bool, count: Int } where 1 <= count <= max_volume

// The element that's nearer the extreme scores less, and so does the earlier of two equal ones.
pub fn Scoring.score(self, value: i32, number: Int) -> i128 {
  claim result == @exact_score(value, number)

  i128(@flip(value)) * @count + number
}

pub spec fn Scoring.exact_score(self, value: Int, number: Int) -> Int {
  (if @seeks_greatest { -1 - value } else { value }) * @count + number
}

// No element scores more than this.
pub fn Scoring.worst(self) -> i128 { i128(1 << 31) * @count - 1 }

pub fn Scoring.value_in(self, score: i128) -> i32 {
  proved require -(1 << 31) * @count <= score <= @worst()
  claim score == @exact_score(result, @number_in(score))

  @flip(i32(score.floor_div(@count)))
}

pub fn Scoring.number_in(self, score: i128) -> Int {
  claim 0 <= result < @count

  Int(score.floor_mod(@count))
}

// Unlike a minus sign, this reverses the order of all the i32s.
fn Scoring.flip(self, value: i32) -> i32 {
  if @seeks_greatest { -1 - value } else { value }
}

pub proof fn scores_are_ordered(scoring: Scoring, a: Int, at_a: Int, b: Int, at_b: Int) {
  require 0 <= at_a < scoring.count, 0 <= at_b < scoring.count
  claim (scoring.exact_score(a, at_a) <= scoring.exact_score(b, at_b))
    == if a == b { at_a <= at_b } else { (a > b) == scoring.seeks_greatest }
}
