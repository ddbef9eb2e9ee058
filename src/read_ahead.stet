// Which chunks may be read for a call beyond its next one, so that it can keep several readers
// busy.
//
// A call has a few chunks read ahead, in the order that it needs them. Two things cut that short.
// It has to have the credit and the room to use them. And those in its later blocks have to be near
// enough that the cache will still have them when it gets there.
import ./call { Call }
import ./chunk { ChunkId, cached_bytes }
import ./plan { Spot }
import ./pool { Pool }
import ./session { Session }
import ./stream { Stream }

// How many chunks one call can have read ahead at a time.
const max_chunks = 8

// How far a call that's alone may look, in chunks, however small the cache is.
const min_distance = 8

// While a call needs one chunk, it may use those up to `min_distance` on each side of it. So the
// cache has to hold this many, or even a lone call may read a chunk twice.
pub const lone_call_chunks = 2 * min_distance

// A slice's values are the smallest, so no call fits more in its room than a slice would.
const min_value_bytes = 4

// How far one call may look. It has room for at most `values` more results. Outside its current
// block, a chunk has to be within `distance` chunks of the first that it needs, counting any that
// it has had. Or it could run on out of order until the cache had dropped that one.
pub data Horizon { values: Size, distance: Size }

// The cache, and how many of one connection's calls divide their part of it.
pub type Allowance { cache_bytes: Size, short_summaries: Size }

pub fn Allowance.new(session: Session, cache_bytes: Size) -> Allowance {
  short_summaries = session.streams.count(
    (_, stream) => stream.call.plan.is_short_summary() and stream.call.credit > 0
  )
  Allowance { cache_bytes, short_summaries }
}

// The horizon of a call that may hold `room` more bytes.
pub fn Allowance.horizon(self, pool: Pool, stream: Stream, room: Size) -> Horizon {
  distance = if waits_for_next_block(pool, stream) { 0 } else { @distance(stream.call) }
  Horizon { values: room / min_value_bytes, distance }
}

// A summary gives up its share with its block, and then goes behind any that are waiting.
fn waits_for_next_block(pool: Pool, stream: Stream) -> Bool {
  stream.share is not :unneeded and stream.lane() is some(lane) and not pool.queue(lane).is_empty()
}

// The cache has to keep the chunks until they're used, and as many again may go by meanwhile. So a
// call gets half of the cache, and short summaries divide that.
fn Allowance.distance(self, call: Call) -> Size {
  fitting = @cache_bytes / cached_bytes(call.plan.array.chunk.volume)
  chunks = max(fitting / 2, min_distance)
  if call.plan.is_short_summary() { chunks / max(@short_summaries, 1) } else { chunks }
}

// The first few chunks that the call will need, as far as its credit and this horizon reach.
pub fn Horizon.chunks_for(self, call: Call) -> List<ChunkId> {
  claim every chunk in result { call.needs(chunk) }

  var chunks = List<ChunkId>(), credit: Int = call.credit
  if call.tally is some(tally) {
    for layer in tally.layers.first_few(max_chunks) {
      proof plan.chunk_is_recognized(call.plan, Spot { block: tally.block, layer })
      chunks.push(call.plan.chunk_at(Spot { block: tally.block, layer }))
    }

    credit -= tally.scores.size()
  }

  var values = min(credit, @values)
  blocks = call.progress.next_blocks(max_chunks)
  for block in blocks {
    count = min(@layers_in_sight(call, block, blocks), max_chunks - chunks.size)
    if values <= 0 or count <= 0 { break }
    for layer in 0..count {
      proof plan.chunk_is_recognized(call.plan, Spot { block, layer })
      chunks.push(call.plan.chunk_at(Spot { block, layer }))
    }

    taken = if call.progress.partial is some(partial) and partial.block == block {
      partial.taken
    } else {
      0
    }

    values -= call.plan.label(block).size - taken
  }

  chunks
}

// How many layers of one of the call's next blocks are near enough.
fn Horizon.layers_in_sight(self, call: Call, block: Int, next_blocks: [Int]) -> Int {
  claim result <= call.plan.layer_count()

  length = call.plan.layer_count()
  if block == (call.tally?.block else next_blocks.first()) { return length }

  // Chunks are numbered here a line at a time.
  var first_needed = i128(next_blocks.min() else block) * length
  if call.tally is some(tally) and tally.layers.first() is some(layer) {
    first_needed = min(first_needed, i128(tally.block) * length + layer)
  }

  in_sight = first_needed + @distance - i128(block) * length
  if in_sight >= length { return length }

  // Any block but the next may be begun out of order, and then has to be finished.
  is_next = block == next_blocks.first_where(each => call.progress.partial?.block != each)
  if is_next and in_sight > 0 { Int(in_sight) } else { 0 }
}
