import ./catalog
import ./model { Cell }
import ./plan { Kind, Query, Selector, Summary }
import ./read_ahead { lone_horizon }
import ./samples { Sample }

type Step = grant(u8) | take_credit | offer(x: u8, y: u8, z: u8) | offer_next

fn Call.offer(edit self, id: ChunkId) -> Bool { @serve(chunk.read(id), min_room) }

test "any order of chunks and credit gives each result once" (sample: Sample, steps: List<Step>) {
  var call = Call.new(sample.plan(), 0), granted = 0, received = List<Cell>()
  for step in steps {
    match step {
      :grant(amount) => {
        expect call.grant(amount % 30)
        granted += amount % 30
      }
      :take_credit => {
        granted -= call.take_credit()
        expect granted == received.size and call.held_bytes() == 0 and not call.is_ready(max_held)
      }
      :offer(x, y, z) => _ = call.offer(samples.chunk_at([x % 5, y % 3, z % 3]))
      :offer_next => if call.next_chunk() is some(id) { _ = call.offer(id) }
    }

    received.append(samples.cells(call.take_pieces()))
    expect received.size <= granted
  }

  // Exactly enough credit is enough.
  expect call.grant(max(sample.expected().size - granted, 0))
  while call.next_chunk() is some(id) { expect call.offer(id) }
  received.append(samples.cells(call.take_pieces()))
  expect call.is_finished() and received.sorted() == sample.expected()
}

test "a call stops partway through a chunk when its credit runs out" {
  var call = Call.new(samples.everything.plan(), 5)
  first = samples.chunk_at([0, 0, 0])
  expect call.offer(first) and not call.offer(first)
  expect call.take_pieces().map(piece => (piece.offset, piece.values.size())) == [(0, 5)]
  expect call.held_bytes() == 0 and not call.is_ready(max_held)

  expect call.grant(100) and call.offer(first) and not call.offer(first)
  expect call.take_pieces().map(piece => (piece.offset, piece.values.size())) == [(5, 19)]
}

test "credit can't pass its limit" {
  var call = Call.new(samples.everything.plan(), max_credit - 1)
  expect call.grant(1) and not call.grant(1) and call.credit == max_credit
}

test "a sum starts only as many totals as it has credit for, and then holds nothing" {
  sample = Sample { ..samples.everything, along: samples.sum_along(0) }
  var call = Call.new(sample.plan(), 5)
  for x in [3, 0, 4, 2] { expect call.offer(samples.chunk_at([x, 1, 2])) }
  expect call.held_bytes() == piece_overhead + 5 * 8 and call.pieces.is_empty()

  // Neither a layer that it has had nor another block is of use.
  expect not call.offer(samples.chunk_at([3, 1, 2]))
  expect not call.offer(samples.chunk_at([1, 0, 0]))

  expect call.offer(samples.chunk_at([1, 1, 2]))
  cells = samples.cells(call.take_pieces())
  expect cells.size == 5 and cells.all(cell => sample.expected().has(cell))
  expect call.held_bytes() == 0 and not call.is_ready(max_held)
}

test "a summary whose credit is taken back partway along a line goes on with any amount" {
  sample = Sample { ..samples.everything, along: samples.Along { kind: each(Kind.all), first: 0 } }
  (made_before, credit, more) = (each(0, 2), each(3, 1000), each(1, 1000))
  var call = Call.new(sample.plan(), made_before)
  for x in 0..5 { _ = call.offer(samples.chunk_at([x, 1, 1])) }
  expect call.grant(credit)
  for x in [3, 0] { expect call.offer(samples.chunk_at([x, 1, 1])) }
  expect call.take_credit() == credit and call.tally is none

  while call.next_chunk() is some(id) {
    if call.credit == 0 { expect call.grant(more) }
    expect call.offer(id)
  }

  expect samples.cells(call.take_pieces()).sorted() == sample.expected()
}

test "of two equal peaks the lower position wins, whichever chunk comes first" {
  (kind, rows, columns, place) =
    each((Kind.argmax, (85, 109), (236, 585), 85585), (Kind.argmin, (69, 117), (668, 740), 69740))

  selectors = [rows, columns].map(((a, b)) => Selector { start: a, stop: b + 1, step: b - a })
  query = Query { array: "t", selectors, summary: Summary { kind, axes: [0, 1] } }
  var call =
    Call.new(Plan(catalog.parse(["t:1000x1000:{each("1000x1", "1x1000", "1x1")}"]), query), 1)
  chunks = lone_horizon.chunks_for(call)
  for id in if each(false, true) { chunks.reversed() } else { chunks } { expect call.offer(id) }
  expect samples.cells(call.take_pieces()) == [([], place)]
}
