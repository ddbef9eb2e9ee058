import ./samples { Band }

// The horizon of a call that's alone with plenty of room, and with no cache.
pub const lone_horizon = Horizon { values: 1 << 18, distance: min_distance }

test "the distance counts from the first chunk that's needed, though later ones have been had" {
  var call = Call.new(samples.everything.plan(), 1000)
  for id in lone_horizon.chunks_for(call)[1..] { expect call.serve(chunk.read(id), 1 << 20) }
  expect lone_horizon.chunks_for(call) == [samples.chunk_at([0, 0, 0])]
}

pub fn distance_for(session: Session, id: u32, cached_chunks: Size) -> Size {
  allowance = Allowance.new(session, cached_chunks * samples.band_chunk_bytes)
  allowance.horizon(session.pool, session.streams[id], 0).distance
}

test "a call looks half a cache ahead, or 8 chunks, and short summaries with credit divide that" {
  var session = Session.new(1 << 20)
  session.open(0, Band { rows: 8, columns: 10, kind: none }.plan(), 10, 0)
  session.open(1, Band { rows: 9, columns: 10 }.plan(), 10, 0)
  for i, credit in [10, 10, 0] {
    session.open(u32(i + 2), Band { rows: 8, columns: 10 }.plan(), credit, 0)
  }

  (cached_chunks, whole) = each((0, 8), (40, 20))
  expect List.filled_by(3, id => distance_for(session, u32(id), cached_chunks))
    == [whole, whole, whole / 2]
}
