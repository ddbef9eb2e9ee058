// The calls of one connection, and the memory that they hold.
//
// Each call has `min_room` bytes of its own, and borrows anything more from the connection's pool.
// So a call never waits for another's memory: an empty pool only makes its pieces smaller. Nothing
// here is shared between connections.
import ./call { Call, Credit, min_room }
import ./chunk { Chunk, ChunkId }
import ./piece { Piece }
import ./plan { Plan }

pub const max_calls = 256
pub const max_pool = 16 << 20

pub type CallId = u32
pub type PoolSize = Int where 0 <= it <= max_pool

// `waiting_since` is when it was opened or last served, by the hub's count of events.
pub data Stream { call: Call, waiting_since: Int }

// Pieces to send. If `is_last` is set, the call is over.
pub data Delivery { id: CallId, pieces: List<Piece>, is_last: Bool }

pub type OpenError = id_in_use | too_many_calls

fn borrowed_by(call: Call) -> Size { max(call.held_bytes() - min_room, 0) }

pub type Session {
  pub readonly pool: PoolSize,
  pub readonly streams: Map<CallId, Stream> = Map(),
  borrowed: PoolSize = 0,
  turn: Size = 0,
} where streams.size <= max_calls, borrowed <= pool
  claim @borrowed == @streams.values().sum(stream => borrowed_by(stream.call))

  // So a call that has finished can't be left without its `done`.
  claim every _, stream in @streams {
    if stream.call.is_finished() { stream.call.pieces.size > 0 }
  }

pub spec fn Session.call(self, id: CallId) -> Call? { @streams.get(id)?.call }

pub spec fn Session.differs_only_in(self, before: Session, id: CallId) -> Bool {
  @pool == before.pool and every other: CallId {
    other == id or identical(@streams.get(other), before.streams.get(other))
  }
}

pub fn Session.new(pool: PoolSize) -> Session { Session { pool } }

pub fn Session.held_bytes(self) -> Int {
  claim result <= @pool + max_calls * min_room

  var total = 0
  for at in 0..@streams.size {
    invariant total == @streams.values()[..at].sum(stream => stream.call.held_bytes())

    total += @streams.value_at(at).call.held_bytes()
  }

  total
}

// How many more bytes this call may hold. It's offered half of what's left in the pool, so that a
// long sum can't keep all of it.
pub fn Session.room_for(self, call: Call) -> Size {
  max(min_room - call.held_bytes(), 0) + (@pool - @borrowed) / 2
}

// Whatever the other calls hold, one that has credit can go on once its own pieces have been sent.
pub proof fn nobody_waits_for_memory(session: Session, call: Call) {
  require call.credit > 0, not call.is_finished(), call.pieces.is_empty()
  claim call.is_ready(session.room_for(call))
}

pub fn Session.open(edit self, id: CallId, take plan: Plan, credit: Credit, now: Int)
    fails OpenError {
  claim @differs_only_in(old self, id)
  claim if (old @streams).has(id) {
    fails :id_in_use
  } else if old @streams.size == 256 {
    fails :too_many_calls
  } else {
    succeeds
  }

  claim if fails {
    identical(self, old self)
  } else {
    @streams.get(id) == Stream { call: Call.new(old plan, credit), waiting_since: now }
  }

  if @streams.has(id) { fail :id_in_use }
  if @streams.size >= max_calls { fail :too_many_calls }
  @streams[id] = Stream { call: Call.new(plan, credit), waiting_since: now }
}

// Returns false if the call would have too much credit. Credit for a call that isn't open is
// ignored, because it may have crossed with that call's last piece.
pub fn Session.grant(edit self, id: CallId, more: Credit) -> Bool {
  claim result == (old self).can_grant(id, more) and @is_after_grant(old self, id, more)

  edit stream = @streams.get(id) else return true
  stream.call.grant(more)
}

pub spec fn Session.can_grant(self, id: CallId, more: Int) -> Bool {
  @call(id) is not some(call) or call.credit + more <= 1 << 60
}

pub spec fn Session.is_after_grant(self, before: Session, id: CallId, more: Int) -> Bool {
  if before.can_grant(id, more) and before.streams.get(id) is some(was) {
    @differs_only_in(before, id)
      and @streams.get(id) is some(stream)
      and stream.call.is_after_grant(was.call, more)
      and stream.waiting_since == was.waiting_since
  } else {
    identical(self, before)
  }
}

// Returns whether the call was open.
pub fn Session.cancel(edit self, id: CallId) -> Bool {
  claim result == (old @streams).has(id) and not @streams.has(id) and @differs_only_in(old self, id)

  stream = @streams.swap_remove(id) else return false
  @borrowed -= borrowed_by(stream.call)
  true
}

// The order in which calls get to borrow. It rotates, so that each takes its turn at being first.
pub fn Session.turn_order(self) -> List<CallId> {
  claim result.size == @streams.size and every id, _ in @streams { result.has(id) }

  count = @streams.size
  order = List.filled_by(count, i => @streams.key_at((@turn + i) % count))
  prove every at in 0..count {
    order[(at + count - @turn % count) % count] == @streams.key_at(at)
  }

  order
}

// The chunk that this call would use next, if it's ready for one.
pub fn Session.next_chunk(self, id: CallId) -> ChunkId? {
  claim (result is not none) == (@call(id) is some(call) and call.is_ready(@room_for(call)))
  claim if result is some(chunk) { @wants(id, chunk) }

  call = (try @streams.get(id)).call
  if call.is_ready(@room_for(call)) { call.next_chunk() } else { none }
}

// Whether this call is ready, and could use the chunk now.
pub spec fn Session.wants(self, id: CallId, chunk: ChunkId) -> Bool {
  @call(id) is some(call) and call.is_ready(@room_for(call)) and call.spot_for(chunk) is not none
}

// The calls to offer this chunk to.
pub fn Session.takers(self, chunk: ChunkId) -> List<CallId> {
  claim every id, _ in @streams {
    if @wants(id, chunk) { result.has(id) }
  }

  @turn_order().filter(id => @streams.get(id)?.call.spot_for(chunk) is not none)
}

// Offers a chunk to one call, and returns whether it used any.
pub fn Session.serve(edit self, id: CallId, chunk: Chunk, now: Int) -> Bool {
  claim result == (old self).wants(id, chunk.id) and @is_after_offer(old self, id, chunk.id, now)

  room = @room_for((@streams.get(id) else return false).call)
  edit stream = @streams[id]
  others = @borrowed - borrowed_by(stream.call)
  is_served = stream.call.serve(chunk, room)
  if is_served { stream.waiting_since = now }
  @borrowed = others + borrowed_by(stream.call)
  is_served
}

pub spec fn Session.is_after_offer(
  self,
  before: Session,
  id: CallId,
  chunk: ChunkId,
  now: Int,
) -> Bool {
  if before.wants(id, chunk) and before.call(id) is some(was) {
    @differs_only_in(before, id)
      and @streams.get(id) is some(stream)
      and stream.call.is_after_serving(was)
      and stream.waiting_since == now
  } else {
    identical(self, before)
  }
}

// What there is to send for this call, if anything.
pub spec fn Session.delivery_for(self, id: CallId) -> Delivery? {
  call = @call(id) else return none
  if call.pieces.is_empty() { return none }
  Delivery { id, pieces: call.pieces, is_last: call.is_finished() }
}

// Whether these are all that there is to send, each once and under its own call's id.
pub spec fn Session.is_delivered_by(self, deliveries: [Delivery]) -> Bool {
  (every delivery in deliveries { @delivery_for(delivery.id) == delivery }) and every id: CallId {
    deliveries.count(delivery => delivery.id == id) == if @delivery_for(id) is none { 0 } else { 1 }
  }
}

// Whether this call was closed if it had finished, and otherwise only gave up its pieces.
pub spec fn Session.is_drained(self, before: Session, id: CallId) -> Bool {
  if before.streams.get(id) is some(was) and not was.call.is_finished() {
    @streams.get(id) is some(stream)
      and stream.call.is_after_sending(was.call)
      and stream.waiting_since == was.waiting_since
  } else {
    not @streams.has(id)
  }
}

// Takes every queued piece, whatever credit is left, and closes the calls that have finished.
pub fn Session.drain(edit self) -> List<Delivery> {
  claim (old self).is_delivered_by(result) and @pool == old @pool
  claim every id: CallId { @is_drained(old self, id) }

  var deliveries = List<Delivery>()
  ids = @streams.keys()
  for at, id in ids {
    invariant @pool == old @pool
    invariant every delivery in deliveries { (old self).delivery_for(delivery.id) == delivery }
    invariant every other: CallId {
      is_due = ids[..at].has(other) and (old self).delivery_for(other) is not none
      deliveries.count(delivery => delivery.id == other) == if is_due { 1 } else { 0 }
    }

    invariant every other: CallId {
      if ids[..at].has(other) {
        @is_drained(old self, other)
      } else {
        identical(@streams.get(other), (old @streams).get(other))
      }
    }

    prove not ids[..at].has(id)
    if @drain_call(id) is some(delivery) { deliveries.push(delivery) }
  }

  @turn = (@turn + 1) % max(@streams.size, 1)
  deliveries
}

fn Session.drain_call(edit self, id: CallId) -> Delivery? {
  claim result == (old self).delivery_for(id)
  claim @is_drained(old self, id) and @differs_only_in(old self, id)

  edit stream = try @streams.get(id)
  if stream.call.pieces.is_empty() { return none }
  others = @borrowed - borrowed_by(stream.call)
  delivery = Delivery { id, pieces: stream.call.take_pieces(), is_last: stream.call.is_finished() }
  @borrowed = others + borrowed_by(stream.call)
  if delivery.is_last { _ = @streams.swap_remove(id) }
  delivery
}
