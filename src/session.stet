// The calls of one connection, and the memory that they hold.
//
// Each call has `min_room` bytes of its own, and borrows anything more from the connection's pool.
// For most calls, an empty pool only makes their pieces smaller. But a large summary reads a whole
// line of chunks for each piece, so it reserves its share first, and may queue for that behind the
// others in its lane. Nothing here is shared between connections.
import ./call { Call, Credit, max_read_ahead, min_room }
import ./chunk { Chunk, ChunkId, cached_bytes }
import ./piece { Piece }
import ./plan { Lane, Plan }
import ./pool { Pool, PoolSize }
import ./stream { CallId, Share, Stream }

pub const max_calls = 256

// Pieces to send. If `is_last` is set, the call is over.
pub data Delivery { id: CallId, pieces: List<Piece>, is_last: Bool }

// The pieces that a call had made when it was paused, and the credit that it hadn't spent.
pub data Pause { delivery: Delivery, unspent: Credit }

pub type OpenError = id_in_use | too_many_calls

spec fn can_use_share(call: Call) -> Bool {
  call.plan.is_large_summary() and call.credit > 0 and not call.is_finished()
}

pub type Session {
  pub readonly pool: Pool,
  pub readonly streams: Map<CallId, Stream> = Map(),
  first_borrower: Size = 0,  // a position in `streams`
} where streams.size <= max_calls
  claim @pool.lent == @streams.values().sum(stream => stream.borrowed())

  // So a call that has finished can't be left without its `done`.
  claim every _, stream in @streams {
    if stream.call.is_finished() { stream.call.pieces.size > 0 }
  }

  // A call that's small, or out of credit, has neither a share nor a place in a queue.
  claim every _, stream in @streams { stream.share is :unneeded or can_use_share(stream.call) }
  claim every lane: Lane, id: CallId {
    @pool.queue(lane).count(each => each == id)
      == if @is_waiting(id) and @is_in(lane, id) { 1 } else { 0 }
  }
  claim every _, stream in @streams {
    if stream.share is :awaited(_) { stream.call.tally is none }
  }

  // Whatever frees memory also hands it on.
  claim every method except [set_share, admit_from, drain_call] {
    if (old self).waits_only_if_crowded() { @waits_only_if_crowded() }
  }

  // No call jumps its queue.
  claim every method except [set_share] {
    every id, stream in @streams {
      if @has_share(id) and stream.lane() is some(lane) and not @pool.queue(lane).is_empty() {
        (old self).has_share(id) or (old self).is_waiting(id)
      }
    }
  }

spec fn Session.is_in(self, lane: Lane, id: CallId) -> Bool { @streams.get(id)?.lane() == lane }

pub spec fn Session.call(self, id: CallId) -> Call? { @streams.get(id)?.call }

spec fn Session.is_waiting(self, id: CallId) -> Bool {
  @streams.get(id)?.share is some(:awaited(_))
}

spec fn Session.has_share(self, id: CallId) -> Bool {
  @streams.get(id)?.share is some(:reserved(_))
}

// Whether this call is as it was, but for its share.
spec fn Session.keeps(self, before: Session, id: CallId) -> Bool {
  if before.streams.get(id) is some(was) {
    @streams.get(id) is some(stream)
      and identical(stream.call, was.call)
      and stream.waiting_since == was.waiting_since
  } else {
    not @streams.has(id)
  }
}

spec fn Session.keeps_calls(self, before: Session) -> Bool {
  @pool.size == before.pool.size and every id: CallId { @keeps(before, id) }
}

pub spec fn Session.differs_only_in(self, before: Session, id: CallId) -> Bool {
  @pool.size == before.pool.size and every other: CallId { other == id or @keeps(before, other) }
}

// Whether the lane's first waiting summary, if there is one, would take over half of what the
// others leave, and is behind one in the same lane that has a share.
spec fn Session.is_empty_or_crowded(self, lane: Lane) -> Bool {
  first = @pool.queue(lane).first() else return true
  @streams.get(first)?.share is some(:awaited(wanted))
    and 2 * wanted > @left_for(first)
    and any id, _ in @streams { @has_share(id) and @is_in(lane, id) }
}

pub spec fn Session.waits_only_if_crowded(self) -> Bool {
  @is_empty_or_crowded(:short) and @is_empty_or_crowded(:wide)
}

// Whether the lane's queue is `order`, less some from its front.
spec fn Session.follows(self, lane: Lane, order: [CallId]) -> Bool {
  queue = @pool.queue(lane)
  queue.size <= order.size and queue == order[order.size - queue.size..]
}

// Whether the queues kept their order, and were joined by nobody.
spec fn Session.only_moves_up(self, before: Session) -> Bool {
  @follows(:short, before.pool.queue(:short)) and @follows(:wide, before.pool.queue(:wide))
}

// The same, but this call may have joined one.
spec fn Session.keeps_order(self, before: Session, id: CallId) -> Bool {
  every lane: Lane {
    @follows(lane, before.pool.queue(lane)) or @follows(lane, before.pool.queue(lane) + [id])
  }
}

// The same, but this call has left.
spec fn Session.moves_up_without(self, before: Session, id: CallId) -> Bool {
  every lane: Lane {
    @follows(lane, before.pool.queue(lane).filter(other => other != id))
  }
}

pub fn Session.new(size: PoolSize) -> Session { Session { pool: Pool.new(size) } }

pub fn Session.held_bytes(self) -> Int {
  claim result <= @pool.size + max_calls * min_room

  var total = 0
  for at in 0..@streams.size {
    invariant total == @streams.values()[..at].sum(stream => stream.call.held_bytes())

    total += @streams.value_at(at).call.held_bytes()
  }

  total
}

// How many chunks ahead a call may look into its later blocks. The cache has to keep those until
// they're used, and as many again may go by meanwhile. So a call gets half of the cache, and short
// summaries divide that. One whose next block will have to wait for a share gets none.
pub fn Session.lookahead_for(
  self,
  stream: Stream,
  cache_bytes: Size,
  short_summaries: Size,
) -> Size {
  if stream.share is not :unneeded and @pool.has_queue_for(stream) { return 0 }
  fitting = cache_bytes / cached_bytes(stream.call.plan.array.chunk.volume)
  chunks = max(fitting / 2, max_read_ahead)
  if stream.call.plan.is_short_summary() { chunks / max(short_summaries, 1) } else { chunks }
}

// How many of the calls are short summaries that have credit.
pub fn Session.short_summaries(self) -> Size {
  @streams.count((_, stream) => stream.call.plan.is_short_summary() and stream.call.credit > 0)
}

// Whatever the other calls hold, one that has credit can go on once its own pieces have been sent,
// unless it's a large summary in a queue.
pub proof fn only_large_summaries_wait(session: Session, id: CallId, stream: Stream) {
  require session.streams.get(id) == stream
  require stream.call.credit > 0, not stream.call.is_finished(), stream.call.pieces.is_empty()
  claim stream.call.is_ready(session.pool.room_for(stream))
    or (stream.call.plan.is_large_summary() and session.is_waiting(id))
}

// A waiting summary has no running results, and is ready for no chunk. It's behind a summary in
// its own lane that has credit and isn't waiting, so that one can go on.
pub proof fn waiting_is_harmless(session: Session, id: CallId, stream: Stream) {
  require session.waits_only_if_crowded(), session.streams.get(id) == stream, session.is_waiting(id)
  claim stream.call.tally is none and not stream.call.is_ready(session.pool.room_for(stream))
  claim any _, ahead in session.streams {
    ahead.share is :reserved(_) and can_use_share(ahead.call) and ahead.lane() == stream.lane()
  }
}

// Works out what share a call needs for its next results, and has it queue for that, unless it
// already has one that can be made that size.
fn Session.ask_for_share(edit self, id: CallId) {
  proved require @streams.has(id) and @streams[id].call.tally is none
  claim @keeps_calls(old self) and @waits_only_if_crowded() and @keeps_order(old self, id)

  stream = @streams[id]
  needed = if stream.lane() is none { 0 } else { stream.call.next_tally_bytes() }
  wanted = min(needed - min_room, @pool.size / 2)
  share: Share = match stream.share {
    :awaited(before) => :awaited(max(wanted, before))  // More credit doesn't cost it its place.

    // If it gave some back for its last pass, the next summary's chunks would push out its own.
    :reserved(bytes) if stream.lane() is some(:short) and wanted <= bytes => :reserved(bytes)
    _ if wanted <= 0 => :unneeded
    :reserved(_) if @reservable(id, wanted) is some(bytes) => :reserved(bytes)
    else => :awaited(wanted)
  }

  @set_share(id, share)
  spec lane = @streams[id].lane() else :short
  spec order = @pool.queue(lane)
  @admit()
  prove @pool.queue(lane).is_empty() or @pool.queue(lane).last() == order.last()
}

// What the other calls leave of the pool.
fn Session.left_for(self, id: CallId) -> Int {
  proved require @streams.has(id)

  @pool.free() + @streams[id].borrowed()
}

// How much this summary may reserve now, or none if it has to wait. It has to leave as much again,
// or a quarter of the pool, for calls that don't wait. But those could keep the pool low forever,
// so if no other summary in its lane has a share, it takes what there is. A short one takes half of
// that beside a wide one, or the two would leave nothing for slices.
fn Session.reservable(self, id: CallId, wanted: PoolSize) -> PoolSize? {
  proved require @streams.has(id)
  claim if result is some(bytes) {
    bytes <= @left_for(id)
  } else {
    2 * wanted > @left_for(id) and any other, stream in @streams {
      @has_share(other) and stream.lane() == @streams[id].lane()
    }
  }

  left = @left_for(id)
  if wanted <= @streams[id].borrowed() or wanted + min(wanted, @pool.size / 4) <= left {
    return wanted
  }

  if @has_other_share(@streams[id].lane(), id) { return none }
  min(wanted, if @has_other_share(:wide, id) { left / 2 } else { left })
}

// Whether any call in the lane has a share, apart from this one.
fn Session.has_other_share(self, lane: Lane?, id: CallId) -> Bool {
  @streams.any(
    (other, stream) => other != id and stream.share is :reserved(_) and stream.lane() == lane
  )
}

// Gives shares to the waiting summaries. The wide ones go first, since their passes cost the most.
fn Session.admit(edit self) {
  claim @keeps_calls(old self) and @waits_only_if_crowded() and @only_moves_up(old self)
  claim every id: CallId {
    @has_share(id) == (old self).has_share(id) or (old self).is_waiting(id)
  }

  @admit_from(:wide)
  @admit_from(:short)
}

// Goes through one queue in order, until a summary doesn't fit.
fn Session.admit_from(edit self, lane: Lane) {
  spec other = if lane is :short { Lane.wide } else { Lane.short }

  claim @keeps_calls(old self)
    and @is_empty_or_crowded(lane)
    and @follows(lane, (old @pool).queue(lane))
  claim @pool.queue(other) == (old @pool).queue(other) and @pool.lent >= old @pool.lent
  claim every id: CallId {
    @streams.get(id)?.share == (old @streams).get(id)?.share
      or ((old self).is_waiting(id) and @is_in(lane, id))
  }

  while @pool.queue(lane).first() is some(id) {
    invariant @keeps_calls(old self) and @follows(lane, (old @pool).queue(lane))
    invariant @pool.queue(other) == (old @pool).queue(other) and @pool.lent >= old @pool.lent
    invariant every each: CallId {
      @streams.get(each)?.share == (old @streams).get(each)?.share
        or ((old self).is_waiting(each) and @is_in(lane, each))
    }

    prove @is_waiting(id) and @is_in(lane, id)

    :awaited(wanted) = @streams[id].share else never
    @set_share(id, :reserved(@reservable(id, wanted) else return))
  }
}

fn Session.set_share(edit self, id: CallId, share: Share) {
  proved require @call(id) is some(call)
    and call.tally is none
    and (share is :unneeded or can_use_share(call))
  proved require share is not :reserved(bytes) or bytes <= @left_for(id)
  claim @keeps_calls(old self)
  claim every lane: Lane {
    before = (old @pool).queue(lane)
    if not @is_in(lane, id) or (share is :awaited(_)) == (old self).is_waiting(id) {
      @pool.queue(lane) == before
    } else if share is :awaited(_) {
      @pool.queue(lane) == before + [id]
    } else {
      before.first() != id or @pool.queue(lane) == before[1..]
    }
  }

  claim @left_for(id) == (old self).left_for(id)
  claim every other: CallId {
    @streams.get(other)?.share
      == if other == id { some(share) } else { (old @streams).get(other)?.share }
  }

  prove every lane: Lane {
    if @pool.queue(lane).first() == id {
      @pool.queue(lane).filter(other => other != id) == @pool.queue(lane)[1..]
    }
  } by {
    if @pool.queue(lane).first() == id { only_the_first_goes(@pool.queue(lane), id) }
  }

  @pool.track(id, edit @streams[id], stream => { stream.share = share })
}

proof fn only_the_first_goes(queue: [CallId], id: CallId) {
  require queue.first() == id, queue.count(each => each == id) <= 1
  claim queue.filter(other => other != id) == queue[1..]

  prove queue == [id] + queue[1..]
  prove not queue[1..].has(id)
}

pub fn Session.open(edit self, id: CallId, take plan: Plan, credit: Credit, now: Int)
    fails OpenError {
  claim @differs_only_in(old self, id) and @keeps_order(old self, id)
  claim if (old @streams).has(id) {
    fails :id_in_use
  } else if old @streams.size == 256 {
    fails :too_many_calls
  } else {
    succeeds
  }

  claim if fails {
    identical(self, old self)
  } else {
    @call(id) == Call.new(old plan, credit) and @streams.get(id)?.waiting_since == now
  }

  if @streams.has(id) { fail :id_in_use }
  if @streams.size >= max_calls { fail :too_many_calls }
  @streams[id] = Stream { call: Call.new(plan, credit), waiting_since: now }
  @ask_for_share(id)
}

// Returns false if the call would have too much credit. Credit for a call that isn't open is
// ignored, because it may have crossed with that call's last piece.
pub fn Session.grant(edit self, id: CallId, more: Credit) -> Bool {
  claim result == (old self).can_grant(id, more) and @is_after_grant(old self, id, more)
  claim @keeps_order(old self, id)

  edit stream = @streams.get(id) else return true
  if not stream.call.grant(more) { return false }
  if stream.call.tally is none and stream.share is not :reserved(_) { @ask_for_share(id) }
  true
}

pub spec fn Session.can_grant(self, id: CallId, more: Int) -> Bool {
  @call(id) is not some(call) or call.credit + more <= 1 << 60
}

pub spec fn Session.is_after_grant(self, before: Session, id: CallId, more: Int) -> Bool {
  if before.can_grant(id, more) and before.streams.get(id) is some(was) {
    @differs_only_in(before, id)
      and @streams.get(id) is some(stream)
      and stream.call.is_after_grant(was.call, more)
      and stream.waiting_since == was.waiting_since
  } else {
    identical(self, before)
  }
}

// Takes a call's credit and its queued pieces, and closes it if those finish it. Returns none if it
// isn't open.
pub fn Session.pause(edit self, id: CallId) -> Pause? {
  claim @is_after_pause(old self, id, result)
  claim @moves_up_without(old self, id)

  // What has been sent and handed back is then all that it was given, and it pins nothing.
  claim if @streams.get(id) is some(stream) {
    history = stream.call.history
    history.sent.sum(piece => piece.values.size()) + history.handed_back == history.granted
      and stream.call.held_bytes() == 0
      and stream.share is :unneeded
      and not stream.call.is_ready(@pool.room_for(stream))
  }

  edit paused = try @streams.get(id)
  unspent = @pool.track(id, edit paused, stream => stream.pause())
  prove every each: Lane {
    @pool.queue(each) == (old @pool).queue(each).filter(other => other != id)
  }

  prove every each: Lane, other: CallId { @is_in(each, other) == (old self).is_in(each, other) }
  prove every other: CallId {
    @is_waiting(other) == (other != id and (old self).is_waiting(other))
  }

  delivery = @drain_call(id) else Delivery { id, pieces: [], is_last: false }
  @admit()
  Pause { delivery, unspent }
}

pub spec fn Session.is_after_pause(self, before: Session, id: CallId, pause: Pause?) -> Bool {
  was = before.streams.get(id) else return pause is none and identical(self, before)
  pause is some(Pause { delivery, unspent })
    and delivery == Delivery { id, pieces: was.call.pieces, is_last: was.call.is_finished() }
    and unspent == was.call.credit
    and @differs_only_in(before, id)
    and if delivery.is_last {
      not @streams.has(id)
    } else {
      @streams.get(id) is some(stream)
        and stream.call.is_after_pause(was.call)
        and stream.waiting_since == was.waiting_since
    }
}

// Returns whether the call was open.
pub fn Session.cancel(edit self, id: CallId) -> Bool {
  claim result == (old @streams).has(id) and not @streams.has(id) and @differs_only_in(old self, id)
  claim @moves_up_without(old self, id)

  stream = @streams.swap_remove(id) else return false
  @pool.release(id, stream)
  @admit()
  true
}

// The order in which calls get to borrow. It rotates, so that each is first as often.
pub fn Session.borrowing_order(self) -> List<CallId> {
  claim result.size == @streams.size and every id, _ in @streams { result.has(id) }

  count = @streams.size
  order = List.filled_by(count, i => @streams.key_at((@first_borrower + i) % count))
  prove every at in 0..count {
    order[(at + count - @first_borrower % count) % count] == @streams.key_at(at)
  }

  order
}

// The chunk that this call would use next, if it's ready for one.
pub fn Session.next_chunk(self, id: CallId) -> ChunkId? {
  claim (result is not none)
    == (@streams.get(id) is some(stream) and stream.call.is_ready(@pool.room_for(stream)))
  claim if result is some(chunk) { @wants(id, chunk) }

  stream = try @streams.get(id)
  if stream.call.is_ready(@pool.room_for(stream)) { stream.call.next_chunk() } else { none }
}

// Whether this call is ready, and could use the chunk now.
pub spec fn Session.wants(self, id: CallId, chunk: ChunkId) -> Bool {
  @streams.get(id) is some(stream)
    and stream.call.is_ready(@pool.room_for(stream))
    and stream.call.spot_for(chunk) is not none
}

// The calls to offer this chunk to. The longest waiting are first, since a reader may not get to
// them all, and one that was always first would run ahead of the cache.
pub fn Session.takers(self, chunk: ChunkId) -> List<CallId> {
  claim every id, _ in @streams {
    if @wants(id, chunk) { result.has(id) }
  }

  takers = @streams.keys().filter(id => @streams[id].call.spot_for(chunk) is not none)
  takers.sorted_by(id => @streams[id].waiting_since)
}

// Offers a chunk to one call, and returns whether it used any.
pub fn Session.serve(edit self, id: CallId, chunk: Chunk, now: Int) -> Bool {
  claim result == (old self).wants(id, chunk.id) and @is_after_offer(old self, id, chunk.id, now)
  claim @keeps_order(old self, id)

  // A summary that has ended a block has a share for the next only if nobody is left waiting.
  claim if result
      and @call(id) is some(call)
      and call.tally is none
      and call.progress.partial is none {
    not @has_share(id) or (call.plan.lane() is some(lane) and @pool.queue(lane).is_empty())
  }

  edit offered = @streams.get(id) else return false
  room = @pool.room_for(offered)
  if not @pool.track(id, edit offered, stream => stream.serve(chunk, room, now)) { return false }
  if offered.call.tally is none { @ask_for_share(id) }
  true
}

pub spec fn Session.is_after_offer(
  self,
  before: Session,
  id: CallId,
  chunk: ChunkId,
  now: Int,
) -> Bool {
  if before.wants(id, chunk) and before.call(id) is some(was) {
    @differs_only_in(before, id)
      and @streams.get(id) is some(stream)
      and stream.call.is_after_serving(was)
      and stream.waiting_since == now
  } else {
    identical(self, before)
  }
}

// What there is to send for this call, if anything.
pub spec fn Session.delivery_for(self, id: CallId) -> Delivery? {
  call = @call(id) else return none
  if call.pieces.is_empty() { return none }
  Delivery { id, pieces: call.pieces, is_last: call.is_finished() }
}

// Whether these are all that there is to send, each once and under its own call's id.
pub spec fn Session.is_delivered_by(self, deliveries: [Delivery]) -> Bool {
  (every delivery in deliveries { @delivery_for(delivery.id) == delivery }) and every id: CallId {
    deliveries.count(delivery => delivery.id == id) == if @delivery_for(id) is none { 0 } else { 1 }
  }
}

// Whether this call was closed if it had finished, and otherwise only gave up its pieces.
pub spec fn Session.is_drained(self, before: Session, id: CallId) -> Bool {
  if before.streams.get(id) is some(was) and not was.call.is_finished() {
    @streams.get(id) is some(stream)
      and stream.call.is_after_sending(was.call)
      and stream.waiting_since == was.waiting_since
  } else {
    not @streams.has(id)
  }
}

// Takes every queued piece, whatever credit is left, and closes the calls that have finished.
pub fn Session.drain(edit self) -> List<Delivery> {
  claim (old self).is_delivered_by(result) and @pool.size == old @pool.size
  claim every id: CallId { @is_drained(old self, id) }
  claim @only_moves_up(old self)

  var deliveries = List<Delivery>()
  ids = @streams.keys()
  for at, id in ids {
    invariant if deliveries.is_empty() { identical(self, old self) }
    invariant @pool.queues == old @pool.queues
    invariant every other, stream in @streams { stream.share == (old @streams).get(other)?.share }
    invariant every other: CallId {
      is_due = ids[..at].has(other) and (old self).delivery_for(other) is not none
      deliveries.count(delivery => delivery.id == other) == if is_due { 1 } else { 0 }
    }

    invariant every other: CallId {
      if ids[..at].has(other) { @is_drained(old self, other) } else { @keeps(old self, other) }
    }

    prove not ids[..at].has(id)
    if @drain_call(id) is some(delivery) { deliveries.push(delivery) }
  }

  if not deliveries.is_empty() { @admit() }
  @first_borrower = (@first_borrower + 1) % max(@streams.size, 1)
  deliveries
}

fn Session.drain_call(edit self, id: CallId) -> Delivery? {
  claim result == (old self).delivery_for(id)
  claim if result is none { identical(self, old self) }
  claim @is_drained(old self, id) and @differs_only_in(old self, id)
  claim @pool.queues == old @pool.queues
  claim every other: CallId {
    @streams.get(other)?.share == (old @streams).get(other)?.share or not @streams.has(other)
  }

  edit drained = try @streams.get(id)
  if drained.call.pieces.is_empty() { return none }
  pieces = @pool.track(id, edit drained, stream => stream.call.take_pieces())
  delivery = Delivery { id, pieces, is_last: drained.call.is_finished() }
  if delivery.is_last { _ = @streams.swap_remove(id) }
  delivery
}
