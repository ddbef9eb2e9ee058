// One call: its credit, what it's still owed, and the pieces that are waiting to be sent.
//
// A call never keeps a chunk. It copies out what its credit and its room allow, and remembers only
// how far it got, so the chunk can be dropped and read again later. Running results have to be kept
// from one chunk to the next, so a call only starts as many as it already has credit to send, and
// drops them if that credit is taken back.
import ./answer { is_answer }
import ./chunk { Chunk, ChunkId }
import ./ledger
import ./piece { Piece, piece_overhead, times_in }
import ./plan { Plan, Spot }
import ./points { point_of }
import ./progress { Progress }
import ./region { contains, size_of }
import ./tally { Tally, bytes_per_score }
import ./totals

pub const max_credit = 1 << 60

// How many more values the client will accept.
pub type Credit = Int where 0 <= it <= max_credit

// A call needs this many bytes of room to start a piece.
pub const min_room = 4 << 10
pub const max_held = 1 << 30

// All the credit that a call has been given and has handed back, and all the pieces that have been
// taken for sending.
pub spec data History { granted: Int, handed_back: Int, sent: List<Piece> }

pub type Call {
  pub readonly plan: Plan,
  pub readonly credit: Credit,
  pub readonly progress: Progress,
  pub readonly tally: Tally? = none,
  pub readonly pieces: List<Piece> = [],
  pub readonly queued_bytes: Int = 0,
  pub readonly history: ProofOnly<History>,
} where 0 <= queued_bytes <= max_held
  claim @queued_bytes == @pieces.sum(piece => piece.bytes())
  claim @held_bytes() <= max_held
  claim every block: Int {
    if @progress.has_block(block) { 0 <= block < @plan.block_count() }
  }
  claim if @progress.partial is some(partial) { partial.taken < size_of(@plan.box(partial.block)) }
  claim if @tally is some(tally) {
    tally.fits(@plan)
      and not tally.layers.is_empty()
      and totals.is_on_track(@plan, tally)
      and every element in tally.span.from..tally.span.to {
        not @progress.owes(tally.block, element)
      }
  }

  // Running results are the last that were taken, so they can be put back.
  claim if @tally is some(tally) {
    @progress.ends_at(tally.block, tally.span.to)
      and (@progress.partial is not none or tally.span.to == size_of(@plan.box(tally.block)))
  }

  // Every element and every summary is right, whichever chunks it was offered, and in whatever
  // order.
  claim every piece in @history.sent + @pieces { piece.is_right(@plan) }

  // Each result that was asked for is either still owed or in just one piece. No other is in any.
  claim ledger.is_balanced(@plan, @progress, @tally, @history.sent + @pieces)

  // It has never made more values than it was given credit for, less what it has handed back.
  claim (@history.sent + @pieces).sum(piece => piece.values.size()) + @credit + @history.handed_back
    == @history.granted
  claim @history.handed_back >= 0

  // Running results never have to wait for credit.
  claim if @tally is some(tally) { tally.scores.size() <= @credit }

pub fn Call.new(take plan: Plan, credit: Credit) -> Call {
  claim result.held_bytes() == 0 and result.credit == credit and result.plan == old plan
  claim result.history == History { granted: credit, handed_back: 0, sent: [] }
    and not result.is_finished()
  claim every block: Int, element: Int {
    result.progress.owes(block, element) == (0 <= block < result.plan.block_count())
  }

  progress = Progress.new(plan.block_count())
  proof ledger.starts_balanced(plan, progress)
  Call {
    progress,
    plan,
    credit,
    history: proof_only(History { granted: credit, handed_back: 0, sent: [] }),
  }
}

pub fn Call.held_bytes(self) -> Size {
  @queued_bytes + if @tally is some(tally) { piece_overhead + tally.scores.bytes() } else { 0 }
}

// Whether the last piece has been made.
pub fn Call.is_finished(self) -> Bool {
  claim if result {
    every block: Int, element: Int { not @progress.owes(block, element) }
  }

  @tally is none and @progress.next_block() is none
}

// Whether it could use a chunk now, if it may hold `room` more bytes.
pub fn Call.is_ready(self, room: Int) -> Bool {
  @tally is not none or (@credit > 0 and room >= min_room and not @is_finished())
}

// The room that a summary needs to begin all that its credit allows of its next block.
pub fn Call.next_tally_bytes(self) -> Size {
  claim (result == 0) == (@credit == 0 or @progress.next_block() is none)
  claim result <= piece_overhead + bytes_per_score(@plan.cover_size()) * @credit

  block = @progress.next_block() else return 0
  if @credit == 0 { return 0 }
  count = min(@credit, @plan.label(block).size - (@progress.partial?.taken else 0))
  piece_overhead + bytes_per_score(@plan.cover_size()) * count
}

// Returns false, and changes nothing, if the total would be over `max_credit`.
pub fn Call.grant(edit self, more: Credit) -> Bool {
  claim result == (old @credit + more <= 1 << 60)
  claim if result { @is_after_grant(old self, more) } else { identical(self, old self) }

  @credit = Credit.of(@credit + more) else return false
  @history = proof_only(History { ..@history, granted: @history.granted + more })
  true
}

pub spec fn Call.is_after_grant(self, before: Call, more: Int) -> Bool {
  @credit == before.credit + more
    and @history == History { ..before.history, granted: before.history.granted + more }
    and (@plan, @progress, @tally, @pieces)
      == (before.plan, before.progress, before.tally, before.pieces)
}

// Takes back the credit that hasn't been spent on values. Any running results are owed again.
pub fn Call.take_credit(edit self) -> Credit {
  claim result == old @credit and @credit == 0 and @tally is none
  claim @history == History { ..old @history, handed_back: old @history.handed_back + result }
  claim @plan == old @plan and @pieces == old @pieces and @is_finished() == (old self).is_finished()

  if @tally.take() is some(tally) { @progress.put_back(tally.block, tally.span) }
  proof ledger.nothing_is_entered(
    @plan,
    old @progress,
    old @tally,
    @progress,
    none,
    @history.sent + @pieces,
  )
  @history = proof_only(History { ..@history, handed_back: @history.handed_back + @credit })
  replace(edit @credit, 0)
}

// Returns the chunk's spot if a ready call would use it now.
pub fn Call.spot_for(self, chunk: ChunkId) -> Spot? {
  claim if result is some(spot) { @plan.has(spot) and @can_use(spot) }

  spot = try @plan.locate(chunk)
  if @can_use(spot) { spot } else { none }
}

fn Call.can_use(self, spot: Spot) -> Bool {
  tally = @tally else return @progress.can_take_from(spot.block)
  tally.block == spot.block and tally.layers.can_remove(spot.layer)
}

// The chunk that it's sure to use next.
pub fn Call.next_chunk(self) -> ChunkId? {
  claim (result is none) == @is_finished()
  claim if result is some(chunk) { @spot_for(chunk) is not none and @needs(chunk) }

  spot = if @tally is some(tally) {
    Spot { block: tally.block, layer: try tally.layers.first() }
  } else {
    Spot { block: try @progress.next_block(), layer: 0 }
  }

  proof plan.chunk_is_recognized(@plan, spot)
  @plan.chunk_at(spot)
}

// Whether the chunk has something that this call hasn't taken yet.
pub spec fn Call.needs(self, chunk: ChunkId) -> Bool {
  spot = @plan.locate(chunk) else return false
  @progress.has_block(spot.block)
    or (@tally is some(tally) and tally.block == spot.block and tally.layers.has(spot.layer))
}

// Uses what it can of a chunk, and returns whether that was anything.
pub fn Call.serve(edit self, chunk: Chunk, room: Int) -> Bool {
  require 0 <= room <= max_held - @held_bytes()
  claim result == ((old self).is_ready(room) and (old self).spot_for(chunk.id) is not none)
  claim @held_bytes() <= (old self).held_bytes() + room

  // It holds less only when running results become a piece, whose values may be smaller.
  claim (old self).held_bytes() <= @held_bytes()
    or (old @tally is not none and @tally is none and @plan.kind is not some(:sum))

  // Every value that's queued is paid for with credit.
  claim @credit + @pieces.sum(piece => piece.values.size())
    == old @credit + (old @pieces).sum(piece => piece.values.size())

  claim if not result { identical(self, old self) }
  claim if result { @is_after_serving(old self) }

  // A slice's new piece is of this chunk. The type's claims would allow any that was still owed.
  claim if result and @plan.kind is none {
    (old self).spot_for(chunk.id) is some(spot) and @pieces.last()?.label == @plan.part(spot).ranges
  }

  if not @is_ready(room) { return false }
  spot = @spot_for(chunk.id) else return false
  spec made = @history.sent + @pieces

  if @plan.kind is none {
    label = @plan.label(spot.block)
    spec part = @plan.part(spot).ranges
    proof plan.chunk_covers_part(@plan, chunk, spot)
    proof plan.part_is_block_and_layer(@plan, spot)
    prove label.ranges == part
    span = @progress.take_from(spot.block, label.size, min(@credit, (room - piece_overhead) / 4))
    values = chunk.pick(label, span)
    prove every i, value in values { is_answer(@plan, point_of(part, span.from + i), value) } by {
      answer.element_is_value(@plan.array.value, part, span.from + i)
    }

    piece = Piece { label: label.ranges, offset: span.from, values: :of_i32(values) }
    proof plan.slice_shows_all(@plan, part)
    proof ledger.piece_is_entered(@plan, old @progress, none, @progress, made, piece, spot.block)
    queue(piece, edit @pieces, edit @queued_bytes, edit @credit)
    return true
  }

  var tally = @tally.take() else {
    fitting = (room - piece_overhead) / bytes_per_score(@plan.cover_size())
    span = @progress.take_from(spot.block, @plan.label(spot.block).size, min(@credit, fitting))
    Tally.new(@plan, spot.block, span)
  }

  tally.take_in(@plan, spot.layer, chunk)
  if tally.layers.is_empty() {
    piece = tally.into_piece(@plan)
    proof ledger.piece_is_entered(
      @plan,
      old @progress,
      old @tally,
      @progress,
      made,
      piece,
      spot.block,
    )
    queue(piece, edit @pieces, edit @queued_bytes, edit @credit)
  } else {
    proof ledger.nothing_is_entered(@plan, old @progress, old @tally, @progress, tally, made)
    @tally = tally
  }

  true
}

// The earlier pieces are kept, and there's either one more or a layer less to go. With the type's
// claims, that settles what the piece can hold, and what happens to the credit.
pub spec fn Call.is_after_serving(self, before: Call) -> Bool {
  @plan == before.plan
    and @history == before.history
    and if @tally is some(tally) {
      @pieces == before.pieces and tally.layers.count() == before.layers_to_go() - 1
    } else {
      @pieces.last() is some(piece) and @pieces == before.pieces + [piece]
    }
}

spec fn Call.layers_to_go(self) -> Int {
  if @tally is some(tally) { tally.layers.count() } else { @plan.layer_count() }
}

inline fn queue(take piece: Piece, edit pieces: List<Piece>, edit bytes: Int, edit credit: Credit) {
  proved require piece.values.size() <= credit, bytes + piece.bytes() <= max_held

  credit -= piece.values.size()
  bytes += piece.bytes()
  pieces.push(piece)
}

pub fn Call.take_pieces(edit self) -> List<Piece> {
  claim result == old @pieces and @is_after_sending(old self)

  @history = proof_only(History { ..@history, sent: @history.sent + @pieces })
  @queued_bytes = 0
  replace(edit @pieces, [])
}

pub spec fn Call.is_after_sending(self, before: Call) -> Bool {
  @pieces.is_empty()
    and @history == History { ..before.history, sent: before.history.sent + before.pieces }
    and (@plan, @progress, @tally, @credit)
      == (before.plan, before.progress, before.tally, before.credit)
}

// Whether all of its credit was handed back, and all of its pieces were taken for sending.
pub spec fn Call.is_after_pause(self, before: Call) -> Bool {
  @credit == 0
    and @pieces.is_empty()
    and @plan == before.plan
    and @history == History {
      granted: before.history.granted,
      handed_back: before.history.handed_back + before.credit,
      sent: before.history.sent + before.pieces,
    }
}

// Over its whole life, a call that has finished made each result once, and made nothing else.
pub proof fn finished_call_made_each_result_once(call: Call) {
  require call.is_finished()
  claim every point: List<Int> {
    times_in(call.history.sent + call.pieces, point)
      == if contains(call.plan.result_ranges(), point) { 1 } else { 0 }
  }

  ledger.ends_with_each_once(call.plan, call.progress, call.history.sent + call.pieces)
}

// Once its last pieces have been taken for sending, a call with no credit holds nothing. Nor does
// it cause any reads, however much room there is.
pub proof fn no_credit_pins_nothing(call: Call, room: Int) {
  require call.credit == 0
  claim not call.is_ready(room)
  claim if call.pieces.is_empty() { call.held_bytes() == 0 }
}
