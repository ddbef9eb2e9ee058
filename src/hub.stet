// The state that connections and readers share: every session, and a cache of chunks.
//
// No call keeps a chunk, so the cache may drop any chunk at any time. It only saves reads, and
// every call would finish without it.
//
// Everyone else waits while a method runs, so none serves more than one call from one chunk. A
// panic in a method that edits would end the server, so each of those claims that it has none.
// Those that answer a connection's questions never allocate, so they can't copy what the calls
// hold.
import lru { Lru }
import tasks
import ./call { Call, Credit }
import ./chunk { Chunk, ChunkId, cached_bytes, chunk_overhead }
import ./plan { Plan }
import ./read_ahead { Allowance }
import ./schedule { Ready }
import ./pool { PoolSize }
import ./session { Delivery, OpenError, Pause, Session }
import ./stream { CallId, Stream }

// Readers wait on this for a chunk to be wanted.
pub const demand_changed = tasks.Notify.new()
const news = tasks.Notify.new()

// A connection waits on this for `has_news`.
pub fn news_for(seat: SeatId) -> tasks.Notify { news.derive(seat) }

pub shared port Shared = Hub {
  join,
  leave,
  set_away,
  open,
  grant,
  pause,
  cancel,
  is_open,
  has_calls,
  has_news,
  start_round,
  serve_from_memory,
  end_round,
  start_read,
  store,
  takers,
  offer,
  is_another_stuck,
  end_read,
  stats,
}

pub type SeatId = Int

type Seat {
  session: Session,
  last_turn: Size,         // when it last had a turn, or else when it joined
  has_news: Bool = false,  // set whenever a round might have something to do
  is_away: Bool = false,
}

// Reads are numbered from 0, in the order that they start.
pub data Read { number: Size, chunk: ChunkId }

// A read that's under way. Once it's `loaded`, its reader is offering the chunk to calls, and the
// cache may not have kept it.
data Reading { started: Read, loaded: Frozen<Chunk>? = none }

pub data Stats { reads: Int, calls: Int, held_bytes: Int, cached_chunks: Int }

pub type Hub {
  pool: PoolSize,
  cache_bytes: Size,
  cache: Lru<ChunkId, Frozen<Chunk>>,
  seated: Map<SeatId, Seat> = Map(),
  reading: List<Reading> = [],
  read_count: Size = 0,
  now: Size = 0,  // counts events, to tell who has waited longest
}
  // So a new seat never replaces one, and a call that's opened or served goes behind all the
  // others. So does a connection that joins or has a turn.
  claim every seat, found in @seated {
    seat <= @now
      and found.last_turn <= @now
      and every _, stream in found.session.streams { stream.waiting_since <= @now }
  }
  claim every _, found in @seated {
    found.session.pool.size == @pool and found.session.waits_only_if_crowded()
  }

  // So nothing else can skip a turn, or forget a read.
  claim every method except [start_read] { @read_count == old @read_count }
  claim every method except [start_read, end_read] { @reads() == (old self).reads() }

  // Only a turn moves a connection, whatever it does with its calls and however they're served.
  claim every method except [start_read, give_turn] {
    every seat, found in @seated {
      found.last_turn == ((old @seated).get(seat)?.last_turn else (old @now + 1))
    }
  }

spec fn Hub.reads(self) -> [Read] { @reading.map(each => each.started) }

spec fn Hub.differs_only_in(self, before: Hub, seat: SeatId) -> Bool {
  every other: SeatId {
    other == seat or identical(@seated.get(other), before.seated.get(other))
  }
}

// Whether nobody came or went, and only this seat's calls and news may have changed.
spec fn Hub.keeps_seats(self, before: Hub, seat: SeatId) -> Bool {
  @differs_only_in(before, seat) and @seated.get(seat)?.is_away == before.seated.get(seat)?.is_away
}

pub fn Hub.new(pool: PoolSize, cache_bytes: Size) -> Hub {
  Hub { pool, cache_bytes, cache: Lru.new(cache_bytes / chunk_overhead, cache_bytes) }
}

pub fn Hub.join(edit self) -> SeatId {
  claim not (old @seated).has(result) and @differs_only_in(old self, result)
  claim @seated.get(result) is some(found)
    and found.session.streams.is_empty()
    and not found.is_away
  claim never panics except [next]

  @now = next(@now)
  @seated[@now] = Seat { session: Session.new(@pool), last_turn: @now }
  @now
}

// Drops all of a connection's calls. After this, its seat is ignored.
pub fn Hub.leave(edit self, seat: SeatId) {
  claim not @seated.has(seat) and @differs_only_in(old self, seat)
  claim never panics

  @seated.swap_remove(seat)
}

// Nothing is read for a client that's away, though its calls may use what's read for others.
pub fn Hub.set_away(edit self, seat: SeatId, is_away: Bool) {
  claim @differs_only_in(old self, seat)

  // An absence costs a client none of its calls, pieces or news.
  claim if (old @seated).get(seat) is some(was) {
    @seated.get(seat) is some(found) and identical(found, Seat { ..was, is_away })
  }

  claim never panics

  edit found = @seated.get(seat) else return
  found.is_away = is_away
  demand_changed.wake_all()
}

pub fn Hub.open(edit self, seat: SeatId, id: CallId, take plan: Plan, credit: Credit)
    fails OpenError {
  claim @keeps_seats(old self, seat)
  claim if (old @seated).get(seat) is some(was) and @seated.get(seat) is some(found) {
    found.session.differs_only_in(was.session, id)
      and if succeeds {
        found.session.call(id) == Call.new(old plan, credit)
          and found.session.streams.get(id)?.waiting_since == old @now + 1
          and found.has_news
      } else {
        identical(found, was)
      }
  }

  claim never panics except [next]

  @now = next(@now)
  edit found = @seated.get(seat) else return
  found.session.open(id, plan, credit, @now)
  found.has_news = true
}

// Returns false if the call would have too much credit.
pub fn Hub.grant(edit self, seat: SeatId, id: CallId, more: Credit) -> Bool {
  claim @keeps_seats(old self, seat)
  claim if (old @seated).get(seat) is some(was) and @seated.get(seat) is some(found) {
    result == was.session.can_grant(id, more)
      and found.session.is_after_grant(was.session, id, more)
      and found.has_news
  }

  claim never panics

  edit found = @seated.get(seat) else return true
  found.has_news = true
  found.session.grant(id, more)
}

// Returns none if the call isn't open.
pub fn Hub.pause(edit self, seat: SeatId, id: CallId) -> Pause? {
  claim @keeps_seats(old self, seat)
  claim if (old @seated).get(seat) is some(was) and @seated.get(seat) is some(found) {
    found.session.is_after_pause(was.session, id, result) and found.has_news
  }

  claim never panics

  edit found = try @seated.get(seat)
  found.has_news = true  // Other calls may have room again.
  found.session.pause(id)
}

// Returns whether the call was open.
pub fn Hub.cancel(edit self, seat: SeatId, id: CallId) -> Bool {
  claim @keeps_seats(old self, seat)
  claim if (old @seated).get(seat) is some(was) and @seated.get(seat) is some(found) {
    result == was.session.streams.has(id)
      and not found.session.streams.has(id)
      and found.session.differs_only_in(was.session, id)
      and found.has_news
  }

  claim never panics

  edit found = @seated.get(seat) else return false
  found.has_news = true
  found.session.cancel(id)
}

pub fn Hub.is_open(self, seat: SeatId, id: CallId) -> Bool {
  claim never allocates

  @seated.get(seat) is some(found) and found.session.streams.has(id)
}

pub fn Hub.has_calls(self, seat: SeatId) -> Bool {
  claim result or every id: CallId { not @is_open(seat, id) }
  claim never allocates

  @seated.get(seat) is some(found) and not found.session.streams.is_empty()
}

pub fn Hub.has_news(self, seat: SeatId) -> Bool {
  claim never allocates

  @seated.get(seat)?.has_news == true
}

// Begins a connection's round, and returns its ready calls whose next chunk is in memory.
pub fn Hub.start_round(edit self, seat: SeatId) -> List<CallId> {
  claim @keeps_seats(old self, seat)
  claim if (old @seated).get(seat) is some(was) and @seated.get(seat) is some(found) {
    identical(found.session, was.session)
  }

  claim never panics

  edit found = @seated.get(seat) else return []
  found.has_news = false
  session = @seated[seat].session
  session.borrowing_order().filter(id => {
    session.next_chunk(id) is some(chunk_id)
      and @in_memory(chunk_id, @cache.peek_index(chunk_id)) is not none
  })
}

pub fn Hub.serve_from_memory(edit self, seat: SeatId, id: CallId) {
  claim @keeps_seats(old self, seat)
  claim if (old @seated).get(seat) is some(was) and @seated.get(seat) is some(found) {
    identical(found, was)
      or (found.has_news and any chunk: ChunkId {
        found.session.is_after_offer(was.session, id, chunk, old @now + 1)
      })
  }

  claim never panics except [next, "deep recursion"]

  chunk_id = @seated.get(seat)?.session.next_chunk(id) else return
  cached_at = @cache.find_index(chunk_id)
  chunk = copy (@in_memory(chunk_id, cached_at) else return)
  _ = @offer(seat, id, chunk)
}

// Ends a round, and takes all that's ready to send.
pub fn Hub.end_round(edit self, seat: SeatId) -> List<Delivery> {
  claim @keeps_seats(old self, seat)
  claim if (old @seated).get(seat) is some(was) and @seated.get(seat) is some(found) {
    was.session.is_delivered_by(result)
      and (every id: CallId { found.session.is_drained(was.session, id) })
      and found.has_news == (was.has_news or not result.is_empty())
  }

  claim never panics

  edit found = @seated.get(seat) else return []
  deliveries = found.session.drain()
  if not deliveries.is_empty() { found.has_news = true }  // Calls may have room again.
  demand_changed.wake_all()
  deliveries
}

// The chunk, if it's in the cache or a reader has loaded it. The caller searches the cache, since
// only one that's going to use the chunk should mark it as recently used.
fn Hub.in_memory(self, id: ChunkId, cached_at: Int?) -> read Frozen<Chunk>? {
  proved require cached_at is not some(at) or 0 <= at < @cache.size()

  if cached_at is some(at) { return @cache.value(at) }
  (try @reading.first_where(each => each.started.chunk == id)).loaded
}

// Whether the chunk is in the cache or is being read.
fn Hub.is_on_hand(self, id: ChunkId) -> Bool {
  claim result == not @lacks(id)

  @reading.any(each => each.started.chunk == id) or @cache.peek_index(id) is not none
}

// Claims use this in place of `is_on_hand`, so that a slip there can't change what they say.
spec fn Hub.lacks(self, id: ChunkId) -> Bool {
  @cache.peek_index(id) is none and every each in @reading { each.started.chunk != id }
}

spec fn Seat.can_cause_reads(self, stream: Stream) -> Bool {
  not @is_away and stream.call.is_ready(@session.pool.room_for(stream))
}

// Whether the call can't go on until its next chunk is chosen.
spec fn Hub.is_stuck(self, seat: Seat, stream: Stream) -> Bool {
  seat.can_cause_reads(stream) and stream.call.next_chunk() is some(id) and @lacks(id)
}

spec fn Hub.has_stuck_call(self, seat: Seat) -> Bool {
  any _, stream in seat.session.streams { @is_stuck(seat, stream) }
}

fn Hub.needs_turn(self, seat: Seat) -> Bool {
  claim result == @has_stuck_call(seat)

  not seat.is_away and seat.session.streams.any((_, stream) => {
    stream.call.is_ready(seat.session.pool.room_for(stream))
      and stream.call.next_chunk() is some(id)
      and not @is_on_hand(id)
  })
}

pub fn Hub.is_another_stuck(self, seat: SeatId) -> Bool {
  claim result == any other, found in @seated { other != seat and @has_stuck_call(found) }

  @seated.any((other, found) => other != seat and @needs_turn(found))
}

// Whether it has a stuck call, and no other that has one has gone longer without a turn.
spec fn Hub.is_due(self, seat: Seat) -> Bool {
  @has_stuck_call(seat) and every _, other in @seated {
    if @has_stuck_call(other) { seat.last_turn <= other.last_turn }
  }
}

fn Hub.due_seat(self) -> SeatId? {
  claim if result is some(seat) {
    @seated.get(seat) is some(found) and @is_due(found)
  } else {
    every _, found in @seated { not @has_stuck_call(found) }
  }

  stuck = @seated.keys().filter(seat => @needs_turn(@seated[seat]))
  stuck.min_by(seat => @seated[seat].last_turn)
}

fn Hub.ready_calls(self) -> List<Ready> {
  claim every each in result {
    any _, seat in @seated { seat.has_ready(each) }
  }

  claim every _, seat in @seated { seat.is_covered_by(result) }

  var ready = List<Ready>()
  for _, seat in @seated { ready.append(seat.ready_calls(@cache_bytes)) }
  ready
}

fn Seat.ready_calls(self, cache_bytes: Size) -> List<Ready> {
  claim (every each in result { @has_ready(each) }) and @is_covered_by(result)

  if @is_away { return [] }
  allowance = Allowance.new(@session, cache_bytes)
  var ready = List<Ready>()
  for _, stream in @session.streams {
    room = @session.pool.room_for(stream)
    if stream.call.is_ready(room) {
      horizon = allowance.horizon(@session.pool, stream, room)
      ready.push(Ready { call: stream.call, horizon, waiting_since: stream.waiting_since })
    }
  }

  ready
}

spec fn stands_for(ready: Ready, stream: Stream) -> Bool {
  ready.call == stream.call and ready.waiting_since == stream.waiting_since
}

spec fn Seat.has_ready(self, ready: Ready) -> Bool {
  any _, stream in @session.streams { @can_cause_reads(stream) and stands_for(ready, stream) }
}

spec fn Seat.is_covered_by(self, ready: [Ready]) -> Bool {
  every _, stream in @session.streams {
    if @can_cause_reads(stream) {
      any each in ready { stands_for(each, stream) }
    }
  }
}

// Whether a ready call needs this chunk. It's the call's next one, unless that's on hand.
spec fn Hub.may_read_for(self, seat: Seat, stream: Stream, chunk: ChunkId) -> Bool {
  seat.can_cause_reads(stream)
    and stream.call.needs(chunk)
    and stream.call.next_chunk() is some(id)
    and (chunk == id or not @lacks(id))
}

// Whether the chunk is for a call that has waited at least as long as any of the seat's stuck ones.
spec fn Hub.is_for_longest_waiting(self, seat: Seat, chunk: ChunkId) -> Bool {
  any _, stream in seat.session.streams {
    @may_read_for(seat, stream, chunk) and every _, other in seat.session.streams {
      if @is_stuck(seat, other) { stream.waiting_since <= other.waiting_since }
    }
  }
}

// Whether this seat was due, had the chunk chosen for it, and went to the back.
spec fn Hub.is_after_turn(self, before: Hub, seat: SeatId, chunk: ChunkId) -> Bool {
  was = before.seated.get(seat) else return false
  before.is_due(was)
    and before.is_for_longest_waiting(was, chunk)
    and @differs_only_in(before, seat)
    and @seated.get(seat) is some(found)
    and identical(found, Seat { ..was, last_turn: @now })
    and @now > before.now
}

// Chooses a chunk for the connection that's due, if any has a stuck call.
fn Hub.give_turn(edit self) -> ChunkId? {
  claim if result is some(id) {
    (old self).lacks(id) and any seat: SeatId { @is_after_turn(old self, seat, id) }
  } else {
    identical(self, old self) and every _, seat in @seated { not @has_stuck_call(seat) }
  }

  seat = try @due_seat()
  ready = @seated[seat].ready_calls(@cache_bytes)
  id = schedule.choose(ready, :longest_waiting, id => @is_on_hand(id)) else never
  prove @is_for_longest_waiting(@seated[seat], id)
  @now = next(@now)
  @seated[seat].last_turn = @now
  id
}

// Chooses a chunk to read, if any is wanted. It isn't chosen again before `end_read`.
pub fn Hub.start_read(edit self) -> Read? {
  claim if result is some(started) {
    (old self).lacks(started.chunk)
      and @reads() == (old self).reads() + [started]
      and started.number == old @read_count
      and @read_count == started.number + 1
  } else {
    identical(self, old self) and every _, seat in @seated { not @has_stuck_call(seat) }
  }

  // Every read is one that a ready call needs, on a connection that isn't away.
  claim if result is some(started) {
    any _, seat in old @seated {
      any _, stream in seat.session.streams { (old self).may_read_for(seat, stream, started.chunk) }
    }
  }

  // While any call is stuck, every fourth read is a turn. No other read moves a connection.
  claim if old @read_count % 4 == 3
      and any _, seat in old @seated { (old self).has_stuck_call(seat) } {
    result is some(started) and any seat: SeatId { @is_after_turn(old self, seat, started.chunk) }
  } else {
    identical(@seated, old @seated)
  }

  claim never panics except [next]

  priority = schedule.priority_of(@read_count)
  turn = if priority is :longest_waiting { @give_turn() } else { none }
  id = turn else try schedule.choose(@ready_calls(), priority, id => @is_on_hand(id))
  started = Read { number: @read_count, chunk: id }
  @reading.push(Reading { started })
  @read_count = next(@read_count)
  started
}

pub fn Hub.store(edit self, chunk: Frozen<Chunk>) {
  claim identical(@seated, old @seated)
  claim never panics

  weight = cached_bytes(chunk.region.size)
  _ = @cache.put(chunk.id, copy chunk, weight)
  if edit @reading.first_where(each => each.started.chunk == chunk.id) is some(found) {
    found.loaded = chunk
  }
}

// The calls to offer this chunk to, by connection.
pub fn Hub.takers(self, chunk_id: ChunkId) -> List<(SeatId, List<CallId>)> {
  // Every call that's ready for it is listed, on every connection.
  claim every seat, found in @seated {
    every id, _ in found.session.streams {
      if found.session.wants(id, chunk_id) {
        any each in result { each.0 == seat and each.1.has(id) }
      }
    }
  }

  @seated
    .map((seat, found) => (seat, found.session.takers(chunk_id)))
    .filter(each => not each.1.is_empty())
}

// Returns whether the call used any of the chunk.
pub fn Hub.offer(edit self, seat: SeatId, id: CallId, chunk: Frozen<Chunk>) -> Bool {
  claim @keeps_seats(old self, seat)
  claim if (old @seated).get(seat) is some(was) and @seated.get(seat) is some(found) {
    found.session.is_after_offer(was.session, id, chunk.id, old @now + 1)
      and result == was.session.wants(id, chunk.id)
      and found.has_news == (was.has_news or result)
  }

  claim never panics except [next, "deep recursion"]

  @now = next(@now)
  edit found = @seated.get(seat) else return false
  if not found.session.serve(id, chunk.value, @now) { return false }
  found.has_news = true
  news_for(seat).wake_all()
  true
}

pub fn Hub.end_read(edit self, number: Size) {
  claim @reading == (old @reading).filter(each => each.started.number != number)
  claim identical(@seated, old @seated)
  claim never panics

  @reading.retain(each => each.started.number != number)
  demand_changed.wake_all()
}

pub fn Hub.stats(self) -> Stats {
  claim never allocates

  var calls = 0, held_bytes = 0
  for _, seat in @seated {
    calls += seat.session.streams.size
    held_bytes += seat.session.held_bytes()
  }

  Stats { reads: @read_count, calls, held_bytes, cached_chunks: @cache.size() }
}

fn next(count: Size) -> Size { Size.of(count + 1) else panic("nothing happens 2^56 times") }
