test "scores sort by value and then by number, and give both back" {
  scoring = Scoring { seeks_greatest: each(false, true), count: each(2, 1 << 32, max_volume) }
  ascending: List<i32> = [i32.min_value(), -1, 0, 1, i32.max_value()]
  values = if scoring.seeks_greatest { ascending.reversed() } else { ascending }
  elements = values.flat_map(value => [(value, 0), (value, scoring.count - 1)])
  scores = elements.map(((value, number)) => scoring.score(value, number))
  expect scores.is_sorted() and scores.last() == scoring.worst()
  expect scores.map(score => (scoring.value_in(score), scoring.number_in(score))) == elements
}
