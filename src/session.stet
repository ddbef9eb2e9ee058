// The calls of one connection, and what each command and each chunk does to them. Nothing here is
// shared between connections.
//
// The pool keeps count of what the calls borrow, and shares.stet decides which summaries wait.
part shares

import ./call { Call, Credit, min_room }
import ./chunk { Chunk, ChunkId }
import ./piece { Piece }
import ./plan { Lane, Plan }
import ./pool { Pool, PoolSize }
import ./stream { CallId, Share, Stream }

pub const max_calls = 256

// Pieces to send. If `is_last` is set, the call is over.
pub data Delivery { id: CallId, pieces: List<Piece>, is_last: Bool }

// The pieces that a call had made when it was paused, and the credit that it hadn't spent.
pub data Pause { delivery: Delivery, unspent: Credit }

pub type OpenError = id_in_use | too_many_calls

pub type Session {
  pub readonly pool: Pool,
  pub readonly streams: Map<CallId, Stream> = Map(),
  first_borrower: Size = 0,  // a position in `streams`
} where streams.size <= max_calls
  claim @pool.lent == @streams.values().sum(stream => stream.borrowed())

  // So a call that has finished can't be left without its `done`.
  claim every _, stream in @streams {
    if stream.call.is_finished() { stream.call.pieces.size > 0 }
  }

  // A call that's small, or out of credit, has neither a share nor a place in a queue.
  claim every _, stream in @streams { stream.share is :unneeded or can_use_share(stream.call) }
  claim every lane: Lane, id: CallId {
    @pool.queue(lane).count(each => each == id)
      == if @is_waiting(id) and @is_in(lane, id) { 1 } else { 0 }
  }
  claim every _, stream in @streams {
    if stream.share is :awaited(_) { stream.call.tally is none }
  }

  // A call's wait begins when it's opened or served, and nothing else changes it.
  claim every pub method except [open, serve] { @keeps_waits(old self, none) }

  // Whatever frees memory also hands it on.
  claim every method except [set_share, admit_from, drain_call] {
    if (old self).waits_only_if_crowded() { @waits_only_if_crowded() }
  }

  // No call jumps its queue.
  claim every method except [set_share] {
    every id, stream in @streams {
      if @has_share(id) and stream.lane() is some(lane) and not @pool.queue(lane).is_empty() {
        (old self).has_share(id) or (old self).is_waiting(id)
      }
    }
  }

spec fn Session.waiting_since(self, id: CallId) -> Int? { @streams.get(id)?.waiting_since }

// Whether each call has been waiting since the same time as before, or else since `now`.
pub spec fn Session.keeps_waits(self, before: Session, now: Int?) -> Bool {
  every id, stream in @streams {
    stream.waiting_since == before.waiting_since(id) or stream.waiting_since == now
  }
}

pub spec fn Session.call(self, id: CallId) -> Call? { @streams.get(id)?.call }

// Whether this call is as it was, but for its share.
spec fn Session.keeps(self, before: Session, id: CallId) -> Bool {
  if before.streams.get(id) is some(was) {
    @streams.get(id) is some(stream)
      and identical(stream.call, was.call)
      and stream.waiting_since == was.waiting_since
  } else {
    not @streams.has(id)
  }
}

spec fn Session.keeps_calls(self, before: Session) -> Bool {
  @pool.size == before.pool.size and every id: CallId { @keeps(before, id) }
}

pub spec fn Session.differs_only_in(self, before: Session, id: CallId) -> Bool {
  @pool.size == before.pool.size and every other: CallId { other == id or @keeps(before, other) }
}

pub fn Session.new(size: PoolSize) -> Session { Session { pool: Pool.new(size) } }

pub fn Session.held_bytes(self) -> Int {
  claim result <= @pool.size + max_calls * min_room

  var total = 0
  for at in 0..@streams.size {
    invariant total == @streams.values()[..at].sum(stream => stream.call.held_bytes())

    total += @streams.value_at(at).call.held_bytes()
  }

  total
}

pub fn Session.open(edit self, id: CallId, take plan: Plan, credit: Credit, now: Int)
    fails OpenError {
  claim @differs_only_in(old self, id) and @keeps_order(old self, id)
  claim @keeps_waits(old self, now)
  claim if (old @streams).has(id) {
    fails :id_in_use
  } else if old @streams.size == 256 {
    fails :too_many_calls
  } else {
    succeeds
  }

  claim if fails {
    identical(self, old self)
  } else {
    @call(id) == Call.new(old plan, credit) and @streams.get(id)?.waiting_since == now
  }

  if @streams.has(id) { fail :id_in_use }
  if @streams.size >= max_calls { fail :too_many_calls }
  @streams[id] = Stream { call: Call.new(plan, credit), waiting_since: now }
  @ask_for_share(id)
}

// Returns false if the call would have too much credit. Credit for a call that isn't open is
// ignored, because it may have crossed with that call's last piece.
pub fn Session.grant(edit self, id: CallId, more: Credit) -> Bool {
  claim result == (old self).can_grant(id, more) and @is_after_grant(old self, id, more)
  claim @keeps_order(old self, id)

  edit stream = @streams.get(id) else return true
  if not stream.call.grant(more) { return false }
  if stream.call.tally is none and stream.share is not :reserved(_) { @ask_for_share(id) }
  true
}

pub spec fn Session.can_grant(self, id: CallId, more: Int) -> Bool {
  @call(id) is not some(call) or call.credit + more <= 1 << 60
}

pub spec fn Session.is_after_grant(self, before: Session, id: CallId, more: Int) -> Bool {
  if before.can_grant(id, more) and before.streams.get(id) is some(was) {
    @differs_only_in(before, id)
      and @streams.get(id) is some(stream)
      and stream.call.is_after_grant(was.call, more)
      and stream.waiting_since == was.waiting_since
  } else {
    identical(self, before)
  }
}

// Takes a call's credit and its queued pieces, and closes it if those finish it. Returns none if it
// isn't open.
pub fn Session.pause(edit self, id: CallId) -> Pause? {
  claim @is_after_pause(old self, id, result)
  claim @moves_up_without(old self, id)

  // What has been sent and handed back is then all that it was given, and it pins nothing.
  claim if @streams.get(id) is some(stream) {
    history = stream.call.history
    history.sent.sum(piece => piece.values.size()) + history.handed_back == history.granted
      and stream.call.held_bytes() == 0
      and stream.share is :unneeded
      and not stream.call.is_ready(@pool.room_for(stream))
  }

  edit paused = try @streams.get(id)
  unspent = @pool.track(id, edit paused, stream => stream.pause())
  prove every each: Lane {
    @pool.queue(each) == (old @pool).queue(each).filter(other => other != id)
  }

  prove every each: Lane, other: CallId { @is_in(each, other) == (old self).is_in(each, other) }
  prove every other: CallId {
    @is_waiting(other) == (other != id and (old self).is_waiting(other))
  }

  delivery = @drain_call(id) else Delivery { id, pieces: [], is_last: false }
  @admit()
  Pause { delivery, unspent }
}

pub spec fn Session.is_after_pause(self, before: Session, id: CallId, pause: Pause?) -> Bool {
  was = before.streams.get(id) else return pause is none and identical(self, before)
  pause is some(Pause { delivery, unspent })
    and delivery == Delivery { id, pieces: was.call.pieces, is_last: was.call.is_finished() }
    and unspent == was.call.credit
    and @differs_only_in(before, id)
    and if delivery.is_last {
      not @streams.has(id)
    } else {
      @streams.get(id) is some(stream)
        and stream.call.is_after_pause(was.call)
        and stream.waiting_since == was.waiting_since
    }
}

// Returns whether the call was open.
pub fn Session.cancel(edit self, id: CallId) -> Bool {
  claim result == (old @streams).has(id) and not @streams.has(id) and @differs_only_in(old self, id)
  claim @moves_up_without(old self, id)

  stream = @streams.swap_remove(id) else return false
  @pool.release(id, stream)
  @admit()
  true
}

// The order in which calls get to borrow. It rotates, so that each is first as often.
pub fn Session.borrowing_order(self) -> List<CallId> {
  claim result.size == @streams.size and every id, _ in @streams { result.has(id) }

  count = @streams.size
  order = List.filled_by(count, i => @streams.key_at((@first_borrower + i) % count))
  prove every at in 0..count {
    order[(at + count - @first_borrower % count) % count] == @streams.key_at(at)
  }

  order
}

// The chunk that this call would use next, if it's ready for one.
pub fn Session.next_chunk(self, id: CallId) -> ChunkId? {
  claim (result is not none)
    == (@streams.get(id) is some(stream) and stream.call.is_ready(@pool.room_for(stream)))
  claim if result is some(chunk) { @wants(id, chunk) }

  stream = try @streams.get(id)
  if stream.call.is_ready(@pool.room_for(stream)) { stream.call.next_chunk() } else { none }
}

// Whether this call is ready, and could use the chunk now.
pub spec fn Session.wants(self, id: CallId, chunk: ChunkId) -> Bool {
  @streams.get(id) is some(stream)
    and stream.call.is_ready(@pool.room_for(stream))
    and stream.call.spot_for(chunk) is not none
}

// The calls to offer this chunk to. The longest waiting are first, since a reader may not get to
// them all, and one that was always first would run ahead of the cache.
pub fn Session.takers(self, chunk: ChunkId) -> List<CallId> {
  claim every id, _ in @streams {
    if @wants(id, chunk) { result.has(id) }
  }

  takers = @streams.keys().filter(id => @streams[id].call.spot_for(chunk) is not none)
  takers.sorted_by(id => @streams[id].waiting_since)
}

// Offers a chunk to one call, and returns whether it used any.
pub fn Session.serve(edit self, id: CallId, chunk: Chunk, now: Int) -> Bool {
  claim result == (old self).wants(id, chunk.id) and @is_after_offer(old self, id, chunk.id, now)
  claim @keeps_order(old self, id) and @keeps_waits(old self, now)

  // A summary that has ended a block has a share for the next only if nobody is left waiting.
  claim if result
      and @call(id) is some(call)
      and call.tally is none
      and call.progress.partial is none {
    not @has_share(id) or (call.plan.lane() is some(lane) and @pool.queue(lane).is_empty())
  }

  edit offered = @streams.get(id) else return false
  room = @pool.room_for(offered)
  if not @pool.track(id, edit offered, stream => stream.serve(chunk, room, now)) { return false }
  if offered.call.tally is none { @ask_for_share(id) }
  true
}

pub spec fn Session.is_after_offer(
  self,
  before: Session,
  id: CallId,
  chunk: ChunkId,
  now: Int,
) -> Bool {
  if before.wants(id, chunk) and before.call(id) is some(was) {
    @differs_only_in(before, id)
      and @streams.get(id) is some(stream)
      and stream.call.is_after_serving(was)
      and stream.waiting_since == now
  } else {
    identical(self, before)
  }
}

// What there is to send for this call, if anything.
pub spec fn Session.delivery_for(self, id: CallId) -> Delivery? {
  call = @call(id) else return none
  if call.pieces.is_empty() { return none }
  Delivery { id, pieces: call.pieces, is_last: call.is_finished() }
}

// Whether these are all that there is to send, each once and under its own call's id.
pub spec fn Session.is_delivered_by(self, deliveries: [Delivery]) -> Bool {
  (every delivery in deliveries { @delivery_for(delivery.id) == delivery }) and every id: CallId {
    deliveries.count(delivery => delivery.id == id) == if @delivery_for(id) is none { 0 } else { 1 }
  }
}

// Whether this call was closed if it had finished, and otherwise only gave up its pieces.
pub spec fn Session.is_drained(self, before: Session, id: CallId) -> Bool {
  if before.streams.get(id) is some(was) and not was.call.is_finished() {
    @streams.get(id) is some(stream)
      and stream.call.is_after_sending(was.call)
      and stream.waiting_since == was.waiting_since
  } else {
    not @streams.has(id)
  }
}

// Takes every queued piece, whatever credit is left, and closes the calls that have finished.
pub fn Session.drain(edit self) -> List<Delivery> {
  claim (old self).is_delivered_by(result) and @pool.size == old @pool.size
  claim every id: CallId { @is_drained(old self, id) }
  claim @only_moves_up(old self)

  var deliveries = List<Delivery>()
  ids = @streams.keys()
  for at, id in ids {
    invariant if deliveries.is_empty() { identical(self, old self) }
    invariant every other, stream in @streams { stream.share == (old @streams).get(other)?.share }
    invariant every other: CallId {
      is_due = ids[..at].has(other) and (old self).delivery_for(other) is not none
      deliveries.count(delivery => delivery.id == other) == if is_due { 1 } else { 0 }
    }

    invariant every other: CallId {
      if ids[..at].has(other) { @is_drained(old self, other) } else { @keeps(old self, other) }
    }

    prove not ids[..at].has(id)
    if @drain_call(id) is some(delivery) { deliveries.push(delivery) }
  }

  if not deliveries.is_empty() { @admit() }
  @first_borrower = (@first_borrower + 1) % max(@streams.size, 1)
  deliveries
}

fn Session.drain_call(edit self, id: CallId) -> Delivery? {
  claim result == (old self).delivery_for(id)
  claim if result is none { identical(self, old self) }
  claim @is_drained(old self, id) and @differs_only_in(old self, id)
  claim @pool.queues == old @pool.queues
  claim every other: CallId {
    @streams.get(other)?.share == (old @streams).get(other)?.share or not @streams.has(other)
  }

  edit drained = try @streams.get(id)
  if drained.call.pieces.is_empty() { return none }
  pieces = @pool.track(id, edit drained, stream => stream.call.take_pieces())
  delivery = Delivery { id, pieces, is_last: drained.call.is_finished() }
  if delivery.is_last { _ = @streams.swap_remove(id) }
  delivery
}
