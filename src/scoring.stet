// Turns the search for an extreme, and for its place, into taking the least of some numbers. That
// comes out the same in any order, even when two elements are equal.
import ./shape { max_volume }

// For a result that covers `count` elements, which are numbered from 0 in row-major order.
pub data Scoring { seeks_greatest: Bool, count: Int } where 1 <= count <= max_volume

// The element that's nearer the extreme scores less, and so does the earlier of two equal ones.
pub fn Scoring.score(self, value: i32, number: Int) -> i128 { i128(@flip(value)) * @count + number }

// No element scores more than this.
pub fn Scoring.worst(self) -> i128 { i128(1 << 31) * @count - 1 }

pub fn Scoring.value_in(self, score: i128) -> i32 {
  proved require -(1 << 31) * @count <= score <= @worst()

  @flip(i32(score.floor_div(@count)))
}

pub fn Scoring.number_in(self, score: i128) -> Int {
  claim 0 <= result < @count

  Int(score.floor_mod(@count))
}

// Unlike a minus sign, this reverses the order of all the i32s.
fn Scoring.flip(self, value: i32) -> i32 {
  if @seeks_greatest { -1 - value } else { value }
}
