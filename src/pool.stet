// The books of one connection's memory: how much of its pool is lent, and who is waiting for some.
// Who gets a share is up to the session.
import ./call { min_room }
import ./plan { Lane }
import ./stream { CallId, Stream }

pub const max_pool = 16 << 20

pub type PoolSize = Int where 0 <= it <= max_pool

// What one call has of the pool: the bytes that it has borrowed, and any place in a queue.
pub data Loan { bytes: Size = 0, place_in: Lane? = none }

pub type Pool {
  pub readonly size: PoolSize,
  pub readonly lent: PoolSize = 0,
  pub readonly queues: [List<CallId>; 2] = [[], []],
} where lent <= size

pub fn Pool.new(size: PoolSize) -> Pool { Pool { size } }

pub fn Pool.free(self) -> PoolSize { @size - @lent }

// The summaries that await a share, in the order that they began to.
pub fn Pool.queue(self, lane: Lane) -> [CallId] { @queues[Int(lane)] }

// How many more bytes this call may hold. It's offered half of what's left in the pool, so that it
// can't keep all of it, or its share if that's more.
pub fn Pool.room_for(self, stream: Stream) -> Size {
  claim stream.call.held_bytes() + result <= min_room + stream.borrowed() + @size - @lent

  call = stream.call
  room = max(min_room - call.held_bytes(), 0) + @free() / 2
  match stream.share {
    :unneeded => room
    :awaited(_) => 0
    :reserved(_) if call.tally is not none => room
    :reserved(bytes) if call.pieces.is_empty() => max(room, min_room + bytes)

    // Its unsent pieces are in its share. It waits until they're taken, or it would begin too few.
    :reserved(bytes) => if room >= min_room + bytes { room } else { 0 }
  }
}

// Makes a change to a call, and enters whatever that does to its loan. Any change to what a call
// holds, or to its share, has to go through here.
pub inline fn Pool.track<R>(
  edit self,
  id: CallId,
  edit stream: Stream,
  change: fn(edit Stream) -> R,
) -> R {
  before = stream.loan()
  outcome = change(edit stream)
  @amend(id, before, stream.loan())
  outcome
}

// Takes back all that a call had, once it has been closed.
pub inline fn Pool.release(edit self, id: CallId, stream: Stream) {
  @amend(id, stream.loan(), Loan {})
}

fn Pool.amend(edit self, id: CallId, before: Loan, after: Loan) {
  proved require 0 <= @lent - before.bytes + after.bytes <= @size
  claim @size == old @size and @lent == old @lent - before.bytes + after.bytes
  claim if before == after { identical(self, old self) }
  claim every lane: Lane {
    was = (old self).queue(lane)
    if (before.place_in == lane) == (after.place_in == lane) {
      @queue(lane) == was
    } else if after.place_in == lane {
      @queue(lane) == was + [id]
    } else {
      @queue(lane) == was.filter(other => other != id)
    }
  }

  @lent = @lent - before.bytes + after.bytes
  if before.place_in == after.place_in { return }
  if before.place_in is some(lane) { @queues[Int(lane)].retain(other => other != id) }
  if after.place_in is some(lane) { @queues[Int(lane)].push(id) }
}
