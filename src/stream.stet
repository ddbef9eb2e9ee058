// A call as its connection keeps it: with how long it has waited, and its share of the pool.
import ./call { Call, Credit, min_room }
import ./chunk { Chunk }
import ./plan { Lane }
import ./pool { Loan, PoolSize }

pub type CallId = u32

// The part of the pool that a summary is waiting for, or that has been set aside for it.
pub type Share = unneeded | awaited(PoolSize) | reserved(PoolSize)

// `waiting_since` is when it was opened or last served, by the hub's count of events.
pub data Stream { call: Call, waiting_since: Int, share: Share = :unneeded }

pub fn Stream.lane(self) -> Lane? { @call.plan.lane() }

// Each call has `min_room` bytes of its own, and borrows anything more.
pub fn Stream.borrowed(self) -> Size {
  max(@call.held_bytes() - min_room, if @share is :reserved(bytes) { bytes } else { 0 })
}

pub fn Stream.loan(self) -> Loan {
  Loan { bytes: @borrowed(), place_in: if @share is :awaited(_) { @lane() } else { none } }
}

// Returns whether it used any of the chunk.
pub inline fn Stream.serve(edit self, chunk: Chunk, room: Size, now: Int) -> Bool {
  if not @call.serve(chunk, room) { return false }
  @waiting_since = now

  // A summary keeps its share for the rest of a block, whose chunks may still be in the cache.
  has_made_piece = @call.tally is none
  if has_made_piece and (@call.progress.partial is none or @call.credit == 0) { @share = :unneeded }
  true
}

// Gives up its share or its place, and returns the credit that it hadn't spent.
pub inline fn Stream.pause(edit self) -> Credit {
  @share = :unneeded
  @call.take_credit()
}
