// The calls of one connection, and the memory that they hold.
//
// Each call has `min_room` bytes of its own, and borrows anything more from the connection's pool.
// So a call never waits for another's memory: an empty pool only makes its pieces smaller. Nothing
// here is shared between connections.
import ./call { Call, Credit, min_room }
import ./chunk { Chunk, ChunkId }
import ./piece { Piece }
import ./plan { Plan }

pub const max_calls = 256
pub const max_pool = 16 << 20

pub type CallId = u32
pub type PoolSize = Int where 0 <= it <= max_pool

// `waiting_since` is when it was opened or last served, by the hub's count of events.
pub data Stream { call: Call, waiting_since: Int }

// Pieces to send. If `is_last` is set, the call is over.
pub data Delivery { id: CallId, pieces: List<Piece>, is_last: Bool }

pub type OpenError = id_in_use | too_many_calls

fn borrowed_by(call: Call) -> Size { max(call.held_bytes() - min_room, 0) }

pub type Session {
  pub readonly pool: PoolSize,
  pub readonly streams: Map<CallId, Stream> = Map(),
  borrowed: PoolSize = 0,
  turn: Size = 0,
} where streams.size <= max_calls, borrowed <= pool
  claim @borrowed == @streams.values().sum(stream => borrowed_by(stream.call))

pub fn Session.new(pool: PoolSize) -> Session { Session { pool } }

pub fn Session.held_bytes(self) -> Int {
  claim result <= @pool + max_calls * min_room

  @streams.values().sum(stream => stream.call.held_bytes())
}

// How many more bytes this call may hold. It's offered half of what's left in the pool, so that a
// long sum can't keep all of it.
pub fn Session.room_for(self, call: Call) -> Size {
  max(min_room - call.held_bytes(), 0) + (@pool - @borrowed) / 2
}

// Whatever the other calls hold, one that has credit can go on once its own pieces have been sent.
pub proof fn nobody_waits_for_memory(session: Session, call: Call) {
  require call.credit > 0, not call.is_finished(), call.pieces.is_empty()
  claim call.is_ready(session.room_for(call))
}

pub fn Session.open(edit self, id: CallId, take plan: Plan, credit: Credit, now: Int)
    fails OpenError {
  if @streams.has(id) { fail :id_in_use }
  if @streams.size >= max_calls { fail :too_many_calls }
  @streams[id] = Stream { call: Call.new(plan, credit), waiting_since: now }
}

// Returns false if the call would have too much credit. Credit for a call that isn't open is
// ignored, because it may have crossed with that call's last piece.
pub fn Session.grant(edit self, id: CallId, more: Credit) -> Bool {
  edit stream = @streams.get(id) else return true
  stream.call.grant(more)
}

// Returns whether the call was open.
pub fn Session.cancel(edit self, id: CallId) -> Bool {
  stream = @streams.swap_remove(id) else return false
  @borrowed -= borrowed_by(stream.call)
  true
}

// The order in which calls get to borrow. It rotates, so that each takes its turn at being first.
pub fn Session.turn_order(self) -> List<CallId> {
  count = @streams.size
  List.filled_by(count, i => @streams.key_at((@turn + i) % count))
}

// The chunk that this call would use next, if it's ready for one.
pub fn Session.next_chunk(self, id: CallId) -> ChunkId? {
  call = (try @streams.get(id)).call
  if call.is_ready(@room_for(call)) { call.next_chunk() } else { none }
}

// Offers a chunk to one call, and returns whether it used any.
pub fn Session.serve(edit self, id: CallId, chunk: Chunk, now: Int) -> Bool {
  claim every other: CallId {
    other == id or identical(@streams.get(other), (old @streams).get(other))
  }

  room = @room_for((@streams.get(id) else return false).call)
  edit stream = @streams[id]
  others = @borrowed - borrowed_by(stream.call)
  is_served = stream.call.serve(chunk, room)
  if is_served { stream.waiting_since = now }
  @borrowed = others + borrowed_by(stream.call)
  is_served
}

// Takes every queued piece, whatever credit is left, and closes the calls that have finished.
pub fn Session.drain(edit self) -> List<Delivery> {
  var deliveries = List<Delivery>()
  for id in @streams.keys() {
    if @drain_call(id) is some(delivery) { deliveries.push(delivery) }
  }

  @turn = (@turn + 1) % max(@streams.size, 1)
  deliveries
}

fn Session.drain_call(edit self, id: CallId) -> Delivery? {
  edit stream = try @streams.get(id)
  if stream.call.pieces.is_empty() { return none }
  others = @borrowed - borrowed_by(stream.call)
  delivery = Delivery { id, pieces: stream.call.take_pieces(), is_last: stream.call.is_finished() }
  @borrowed = others + borrowed_by(stream.call)
  if delivery.is_last { _ = @cancel(id) }
  delivery
}
