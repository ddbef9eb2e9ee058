import ./catalog
import ./chunk
import ./plan { Query, Selector, Summary }
import ./pool { max_pool }
import ./read_ahead { distance_for }
import ./samples { Band }

// Its one chunk is much larger than a call's own room.
fn big() -> Frozen<catalog.Array> {
  Frozen.of(catalog.parse_array("big:2x20000:1x20000")) catch _ { panic("it's valid") }
}

fn Session.open_all(edit self, id: CallId, credit: Credit) {
  query = Query { array: "big", selectors: [Selector {}, Selector {}] }
  @open(id, Plan.new([big()], query), credit, 0)
}

fn Session.offer(edit self, id: CallId, row: Int) -> Bool {
  @serve(id, chunk.read(ChunkId(big(), [row, 0])), 1)
}

// Begins a sum that's as large as one can be and never wait. It borrows up to 512 bytes.
fn Session.begin_small_sum(edit self, id: CallId) {
  @open_band(id, Band { rows: 2, columns: 512 })
  @take_next_chunk(id)
}

fn Session.take_next_chunk(edit self, id: CallId) {
  expect @serve(id, chunk.read(@next_chunk(id) else panic("it isn't ready")), 1)
}

test "a call goes on in small pieces while sums have emptied the pool" {
  var session = Session.new(64 << 10)
  for id in 1..=140 { session.begin_small_sum(u32(id)) }
  expect session.pool.free() <= 32
  session.open_all(0, 40_000)
  expect session.offer(0, 0) and not session.offer(0, 0)
  expect session.drain().map(delivery => delivery.id) == [0]
  expect session.offer(0, 0)

  for id in 0..=140 { expect session.cancel(u32(id)) }
  expect session.pool.lent == 0 and session.held_bytes() == 0
}

test "a call is closed with its last piece" {
  var session = Session.new(max_pool)
  session.open_all(7, 40_000)
  expect session.offer(7, 1)
  expect session.drain().map(delivery => delivery.is_last) == [false]
  expect session.offer(7, 0)
  expect session.drain().map(delivery => delivery.is_last) == [true]
  expect session.grant(7, 1) and not session.cancel(7)
}

test "ids are distinct, and calls are limited" {
  var session = Session.new(0)
  for id in 0..max_calls { session.open_all(u32(id), 0) }
  expect session.open_all(0, 0) fails OpenError.id_in_use
  expect session.open_all(max_calls, 0) fails OpenError.too_many_calls
}

test "each call gets to borrow first" {
  var session = Session.new(0)
  for id in 0..3 { session.open_all(u32(id), 0) }
  expect session.borrowing_order() == [0, 1, 2]
  _ = session.drain()
  expect session.borrowing_order() == [1, 2, 0]
}

// These have two blocks of 2,000 totals, and half of `crowded_pool` gives one room for 1,000.
const wide = Band { rows: 9, columns: 4000 }
const short = Band { ..wide, rows: 8 }
const crowded_pool = 2 * (512 + 8 * 1000 - min_room)

fn Session.open_band(edit self, id: CallId, band: Band, credit: Credit = 1 << 20) {
  @open(id, band.plan(), credit, 0)
}

fn Session.ready_ids(self) -> List<CallId> {
  @streams.keys().filter(id => @next_chunk(id) is not none).sorted()
}

// Serves a call until it has made a piece, and takes that for sending.
fn Session.make_piece(edit self, id: CallId) {
  while @drain().is_empty() { @take_next_chunk(id) }
}

test "only a summary with over 512 results and over 8 layers waits for a wide one" {
  band = Band { rows: each(8, 9), columns: each(512, 513), kind: each(samples.every_kind) }
  var session = Session.new(1000)
  session.open_band(1, wide)
  session.open_band(2, band)
  expect session.ready_ids().has(2) == (band.kind is none or (band.rows, band.columns) != (9, 513))
}

test "only a summary with over 512 results and at most 8 layers waits for a short one" {
  band = Band { rows: each(1, 8, 9), columns: each(512, 513), kind: each(samples.every_kind) }
  var session = Session.new(1000)
  session.open_band(1, short)
  session.open_band(2, band)
  expect session.ready_ids().has(2) == (band.kind is none or band.rows == 9 or band.columns == 512)
}

test "short summaries go in order past the wide ones, and leave some of the pool for slices" {
  var session = Session.new(crowded_pool)
  for id in 1..=4 {
    session.open_band(u32(id), if id <= 2 { wide } else { short })
  }

  for id in [u32(3), 4, 3, 4] {
    expect session.ready_ids() == [1, id] and session.pool.lent <= session.pool.size * 3 / 4
    session.make_piece(id)
    while session.streams.get(id)?.call.progress.partial is not none { session.make_piece(id) }
  }

  expect session.streams.keys().sorted() == [1, 2] and session.ready_ids() == [1]
}

test "the chunks that make a summary wide are counted over all its listed axes" {
  (x, y) = each((2, 4), (4, 2), (3, 3), (1, 9))
  array = Frozen.of(catalog.parse_array("cube:20x20x513:2x2x513"))
  selectors: List<Selector> = [Selector { stop: 2 * x }, Selector { stop: 2 * y }, Selector {}]
  query = Query { array: "cube", selectors, summary: Summary { kind: :sum, axes: [1, 0] } }
  var session = Session.new(1000)
  session.open_band(1, wide)
  session.open(2, Plan.new([array], query), 513, 0)
  expect session.ready_ids().has(2) == (x * y == 8)
}

test "wide sums that fit in the pool together don't wait" {
  var session = Session.new(1 << 20)
  for id in 0..64 { session.open_band(u32(id), wide) }
  expect session.ready_ids().size == 64
}

test "summaries of all kinds get memory in the order that they began to wait, a block at a time" {
  var session = Session.new(crowded_pool)
  session.open_band(4, wide, credit: 0)
  kinds: List<plan.Kind> = each([:sum, :sum, :sum], [:argmax, :min, :argmin])
  for i, kind in kinds { session.open_band(u32(i + 1), Band { ..wide, kind }) }
  expect session.grant(4, 4000) and session.grant(2, 1)

  for pass in 0..16 {
    id = u32(pass / 2 % 4 + 1)
    expect session.ready_ids() == [id]
    session.make_piece(id)
  }

  expect session.streams.is_empty() and session.pool.lent == 0
}

test "a sum doesn't read ahead into a block that it will have to wait for" {
  var session = Session.new(crowded_pool)
  session.open_band(1, wide)
  session.make_piece(1)
  expect session.serve(1, chunk.read(session.next_chunk(1) else panic("it's ready")), 1)
  expect distance_for(session, 1, 0) > 0
  session.open_band(2, wide)
  expect distance_for(session, 1, 0) == 0 and session.ready_ids() == [1]
}

test "a sum that runs out of credit gives way, even before its piece has been sent" {
  var session = Session.new(crowded_pool)
  session.open_band(1, wide, credit: 1000)
  session.open_band(2, wide)
  expect session.ready_ids() == [1]
  while session.next_chunk(1) is some(next) { _ = session.serve(1, chunk.read(next), 1) }
  expect session.ready_ids() == [2]
}

test "small calls that have emptied the pool can't keep a wide sum waiting" {
  var session = Session.new(crowded_pool)
  session.open_band(1, wide)
  session.open_band(2, wide)
  for id in 3..=20 { session.begin_small_sum(u32(id)) }
  expect session.pool.free() <= 32
  expect not session.ready_ids().has(2)
  expect session.cancel(1) and session.ready_ids().has(2)
}

test "a pause takes only its own call's pieces, and closes the call if they finish it" {
  var session = Session.new(max_pool)
  for id in 1..=3 {
    session.open_all(u32(id), 50_000)
    expect session.offer(u32(id), 0)
  }

  expect session.offer(2, 1)
  (first, second) =
    (session.pause(1) else panic("it's open"), session.pause(2) else panic("it's open"))
  expect first.unspent == 30_000 and first.delivery.pieces.size == 1 and not first.delivery.is_last
  expect second.delivery.pieces.size == 2 and second.delivery.is_last
  expect session.pause(1)?.unspent == 0 and session.pause(2) is none
  expect not session.offer(1, 1) and session.drain().map(delivery => delivery.id) == [3]
}

test "a paused summary gives up its share or its place, and is resumed at the back of the queue" {
  var session = Session.new(crowded_pool)
  for id in 1..=4 { session.open_band(u32(id), wide) }
  if each(false, true) {
    expect session.serve(1, chunk.read(session.next_chunk(1) else panic("it's ready")), 1)
  }

  expect session.pause(2)?.unspent == 1 << 20 and session.ready_ids() == [1]
  expect session.pause(1)?.unspent == 1 << 20 and session.ready_ids() == [3]
  expect session.held_bytes() == 0
  expect session.grant(2, 4000)
    and session.grant(1, 4000)
    and session.pool.queue(:wide) == [4, 2, 1]
}
