// One call: its credit, what it's still owed, and the pieces that are waiting to be sent.
//
// A call never keeps a chunk. It copies out what its credit and its room allow, and remembers only
// how far it got, so the chunk can be dropped and read again later.
import ./axis { Range }
import ./chunk { Chunk }
import ./plan { ChunkId, Plan, Spot }
import ./progress { Progress }

pub const max_credit = 1 << 60

// How many more values the client will accept.
pub type Credit = Int where 0 <= it <= max_credit

// A call needs this many bytes of room to start a piece.
pub const min_room = 4 << 10
pub const max_held = 1 << 30

// What a piece costs beside its values, whether it's in a queue or has been encoded.
pub const piece_overhead = 512

// The values are a run of `label`'s elements, in row-major order from `offset`.
pub data Piece { label: List<Range>, offset: Int, values: List<i32> }

pub spec fn Piece.bytes(self) -> Int { piece_overhead + 4 * @values.size }

pub type Call {
  pub readonly plan: Plan,
  pub readonly credit: Credit,
  pub readonly progress: Progress,
  pub readonly pieces: List<Piece> = [],
  pub readonly queued_bytes: Int = 0,
} where 0 <= queued_bytes <= max_held
  claim @queued_bytes == @pieces.sum(piece => piece.bytes())
  claim every block: Int {
    if @progress.has_block(block) { 0 <= block < @plan.blocks.volume }
  }
  claim if @progress.partial is some(partial) {
    partial.taken < @plan.part(Spot { block: partial.block, layer: 0 }).size
  }

pub fn Call.new(take plan: Plan, credit: Credit) -> Call {
  claim result.held_bytes() == 0 and result.credit == credit

  Call { progress: Progress.new(plan.blocks.volume), plan, credit }
}

pub fn Call.held_bytes(self) -> Int { @queued_bytes }

// Whether the last piece has been made.
pub fn Call.is_finished(self) -> Bool { @progress.next_block() is none }

// Whether it could use a chunk now, if it may hold `room` more bytes.
pub fn Call.is_ready(self, room: Int) -> Bool {
  @credit > 0 and room >= min_room and not @is_finished()
}

// Returns false, and changes nothing, if the total would be over `max_credit`.
pub fn Call.grant(edit self, more: Credit) -> Bool {
  claim identical(
    self,
    if result { Call { ..old self, credit: old @credit + more } } else { old self },
  )

  @credit = Credit.of(@credit + more) else return false
  true
}

// Returns the chunk's spot if a ready call would use it now.
pub fn Call.spot_for(self, chunk: ChunkId) -> Spot? {
  spot = try @plan.locate(chunk)
  if @progress.can_take_from(spot.block) { spot } else { none }
}

// The chunk that it's sure to use next.
pub fn Call.next_chunk(self) -> ChunkId? {
  @plan.chunk_at(Spot { block: try @progress.next_block(), layer: 0 })
}

// Uses what it can of a chunk, and returns whether that was anything.
pub fn Call.serve(edit self, id: ChunkId, chunk: Chunk, room: Int) -> Bool {
  require 0 <= room <= max_held - @held_bytes()
  claim result == ((old self).is_ready(room) and (old self).spot_for(id) is not none)
  claim (old self).held_bytes() <= @held_bytes() <= (old self).held_bytes() + room

  // Every value that's queued is paid for with credit.
  claim @credit + @pieces.sum(piece => piece.values.size)
    == old @credit + (old @pieces).sum(piece => piece.values.size)

  if not @is_ready(room) { return false }
  spot = @spot_for(id) else return false
  part = @plan.part(spot)
  if not chunk.covers(part.ranges) {
    panic("a chunk and a plan with the same id are for the same array")
  }

  span = @progress.take_from(spot.block, part.size, min(@credit, (room - piece_overhead) / 4))
  @credit -= span.size()
  @queued_bytes += piece_overhead + 4 * span.size()
  @pieces.push(Piece { label: part.ranges, offset: span.from, values: chunk.pick(part, span) })
  true
}

pub fn Call.take_pieces(edit self) -> List<Piece> {
  claim result == old @pieces and identical(self, Call { ..old self, pieces: [], queued_bytes: 0 })

  @queued_bytes = 0
  replace(edit @pieces, [])
}
