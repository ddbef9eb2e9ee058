import ./catalog
import ./chunk
import ./plan { Query, Selector }

// Its one chunk is much larger than a call's own room.
fn big() -> Frozen<catalog.Array> {
  Frozen.of(catalog.parse_array("big:2x20000:1x20000")) catch _ { panic("it's valid") }
}

fn Session.open_all(edit self, id: CallId, credit: Credit, summed: Int? = none) {
  query = Query { array: "big", selectors: [Selector {}, Selector {}], summed }
  @open(id, Plan.new([big()], query), credit, 0)
}

fn Session.offer(edit self, id: CallId, row: Int) -> Bool {
  @serve(id, chunk.read(ChunkId(big(), [row, 0])), 1)
}

test "a call goes on in small pieces while sums have emptied the pool" {
  var session = Session.new(64 << 10)
  for id in 1..=20 {
    session.open_all(u32(id), 20_000, summed: 0)
    expect session.offer(u32(id), 0)
  }

  expect session.borrowed >= session.pool - 32
  session.open_all(0, 40_000)
  expect session.offer(0, 0) and not session.offer(0, 0)
  expect session.drain().map(delivery => delivery.id) == [0]
  expect session.offer(0, 0)

  for id in 0..=20 { expect session.cancel(u32(id)) }
  expect session.borrowed == 0 and session.held_bytes() == 0
}

test "a call is closed with its last piece" {
  var session = Session.new(max_pool)
  session.open_all(7, 40_000)
  expect session.offer(7, 1)
  expect session.drain().map(delivery => delivery.is_last) == [false]
  expect session.offer(7, 0)
  expect session.drain().map(delivery => delivery.is_last) == [true]
  expect session.grant(7, 1) and not session.cancel(7)
}

test "ids are distinct, and calls are limited" {
  var session = Session.new(0)
  for id in 0..max_calls { session.open_all(u32(id), 0) }
  expect session.open_all(0, 0) fails OpenError.id_in_use
  expect session.open_all(max_calls, 0) fails OpenError.too_many_calls
}

test "each call takes a turn at borrowing first" {
  var session = Session.new(0)
  for id in 0..3 { session.open_all(u32(id), 0) }
  expect session.turn_order() == [0, 1, 2]
  _ = session.drain()
  expect session.turn_order() == [1, 2, 0]
}
