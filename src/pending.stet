// The numbers that are still to be done, out of 0..n. They can be done out of order, yet the set
// stays small when n is huge, because it refuses to split into more than a few spans.
import ./region { Span }
import ./shape { max_volume }

pub const max_spans = 32

pub type Pending { spans: List<Span> } where spans.size <= max_spans
  claim every i in 0..@spans.size {
    every j in i + 1..@spans.size { @spans[i].to <= @spans[j].from }
  }

pub spec fn Pending.has(self, number: Int) -> Bool {
  any span in @spans { span.from <= number < span.to }
}

pub spec fn Pending.count(self) -> Int {
  claim result >= 0

  @spans.sum(span => span.to - span.from)
}

pub fn Pending.below(limit: Int) -> Pending {
  require 1 <= limit <= max_volume
  claim every number: Int { result.has(number) == (0 <= number < limit) }
  claim result.count() == limit

  Pending { spans: [Span { from: 0, to: limit }] }
}

pub fn Pending.first(self) -> Int? {
  claim if result is none {
    every number: Int { not @has(number) }
  }

  // So the limit on spans can never stop all progress.
  claim if result is some(number) { @has(number) and @can_remove(number) }

  @spans.first()?.from
}

pub fn Pending.is_empty(self) -> Bool { @spans.is_empty() }

// The lowest numbers, at most `limit` of them.
pub fn Pending.first_few(self, limit: Size) -> List<Int> {
  claim every number in result { @has(number) }

  var numbers = List<Int>()
  for span in @spans {
    for number in span.from..span.to {
      if numbers.size >= limit { return numbers }
      numbers.push(number)
    }
  }

  numbers
}

// Whether the number is pending, and taking it out now would leave few enough spans.
pub fn Pending.can_remove(self, number: Int) -> Bool {
  claim if result { @has(number) }

  span = @spans[@find(number) else return false]
  @spans.size < max_spans or number == span.from or number == span.to - 1
}

pub fn Pending.remove(edit self, number: Int) {
  proved require @can_remove(number)
  claim every other: Int { @has(other) == ((old self).has(other) and other != number) }
  claim @count() == (old self).count() - 1

  at = @find(number) else never
  Span { from, to } = @spans[at]
  if to - from == 1 {
    _ = @spans.remove(at)
  } else if number == from {
    @spans[at] = Span { from: from + 1, to }
  } else {
    @spans[at] = Span { from, to: number }
    if number + 1 < to { @spans.insert(at + 1, Span { from: number + 1, to }) }
  }
}

fn Pending.find(self, number: Int) -> Int? {
  @spans.find_where(span => span.from <= number < span.to)
}
