import ./read_ahead { lone_horizon }
import ./samples { Cut, Sample }

// A call for these rows of the first line of chunks. Chunk x has rows 2x and 2x + 1.
fn rows(first: Int, last: Int, credit: Int = 1000) -> Call {
  corner = Cut { a: 0, b: 0, step: 0 }
  Call.new(Sample { x: Cut { a: first, b: last, step: 0 }, y: corner, z: corner }.plan(), credit)
}

// The calls are in order, with the longest waiting first.
fn chosen(calls: [Call], priority: Priority = :most_wanted, on_hand: [Int] = []) -> Int? {
  var ready = List<Ready>()
  for i, call in calls {
    ready.push(Ready { call, horizon: lone_horizon, waiting_since: i })
  }

  choose(ready, priority, chunk => on_hand.has(chunk.place[0])).map(chunk => chunk.place[0])
}

test "the chunk that serves the most calls is read first" {
  expect chosen([rows(0, 1), rows(4, 5), rows(5, 5)]) == 2

  // Only the last call is at chunk 3 yet, but two others will need it.
  expect chosen([rows(0, 0), rows(1, 1), rows(2, 8), rows(4, 8), rows(6, 6)]) == 3
}

test "a tie goes to the call that has waited longest" {
  expect chosen([rows(8, 8), rows(0, 0), rows(4, 4)]) == 4
}

test "a lone call gets its turn" {
  expect chosen([rows(0, 1), rows(4, 5), rows(5, 5)], :longest_waiting) == 0
}

test "reading ahead stops where the credit does" {
  expect chosen([rows(0, 8, credit: 5)], on_hand: [0, 1]) == 2
  expect chosen([rows(0, 8, credit: 4)], on_hand: [0, 1]) is none
  expect chosen([]) is none
}

test "a popular chunk is found among many lone calls that have waited longer" {
  var calls = List<Call>()
  for y in [0, 3, 6] {
    for z in [0, 4, 8] {
      for x in [0, 2, 4, 6] {
        [a, b, c] = [x, y, z].map(index => Cut { a: index, b: index, step: 0 }) else never
        calls.push(Call.new(Sample { x: a, y: b, z: c }.plan(), 1))
      }
    }
  }

  expect calls.size > max_finalists and chosen(calls + [rows(8, 8), rows(8, 8)]) == 4
}

type FewCalls = List<Sample> where 1 <= it.size <= 16

test "among up to 16 calls, none asks for a chunk that more of them need than the chosen one" (
  drawn: FewCalls,
) {
  calls = drawn.map(sample => Call.new(sample.plan(), 1000))
  var ready = List<Ready>()
  for i, call in calls {
    ready.push(Ready { call, horizon: lone_horizon, waiting_since: i })
  }

  best = choose(ready, :most_wanted, _ => false) else panic("every call lacks a chunk")
  for next in calls.filter_map(call => call.next_chunk()) {
    expect drawn.count(sample => sample.touches(next))
      <= drawn.count(sample => sample.touches(best))
  }
}
