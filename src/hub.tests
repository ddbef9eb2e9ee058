// How the hub shares reads, uses its cache and gives turns.
import sim
import ./bench { Bench, FewReaders, Pace }
import ./catalog
import ./model
import ./pool { max_pool }
import ./samples { Along, Band, Cut, Sample, heat_chunk_bytes, sum_along }

const chunk_count = 5 * 3 * 3

test "calls on different connections share each read, even with no cache" {
  var bench = Bench.new(0, 0)
  along =
    each(none, sum_along(0), sum_along(2), some(Along { kind: :argmax, first: 2, others: [0] }))
  for seat in 0..3 {
    bench.open(seat, Sample { ..samples.everything, along }, 1000)
  }

  bench.run()
  expect bench.clients.all(client => client.is_complete())
    and bench.hub.stats().reads == chunk_count
}

test "a summary that's alone reads each of its chunks once, even with no cache" (sample: Sample) {
  var bench = Bench.new(1 << 20, 0)
  bench.open(0, sample, 1000)
  bench.run()
  places = model.points([5, 3, 3].map(count => model.indexes(0, count)))
  touched = places.count(place => sample.touches(samples.chunk_at(place.map(index => index))))
  expect bench.clients[0].is_complete() and bench.hub.stats().reads == touched
}

test "a slice and summaries of every kind share each read, whatever their axes" (
  alongs: List<Along>,
) {
  var bench = Bench.new(0, 1 << 20)
  bench.open(0, samples.everything, 1000)
  for i, along in alongs.first_items(8) {
    bench.open(i % 3, Sample { ..samples.everything, along }, 1000)
  }

  bench.run()
  expect bench.clients.all(client => client.is_complete())
    and bench.hub.stats().reads == chunk_count
}

test "a newcomer joins a scan that's under way, and then goes back for what it missed" {
  var bench = Bench.new(0, 0)
  bench.open(0, samples.everything, 1000)
  for _ in 0..10 { expect bench.step(Pace { habit: :steady }) }
  expect bench.hub.stats().reads == 10

  bench.open(1, samples.everything, 1000)
  bench.run()
  expect bench.clients.all(client => client.is_complete())
  expect bench.hub.stats().reads == chunk_count + 10
}

test "credit that comes one value at a time is served from the cache" {
  var bench = Bench.new(0, 1 << 20)
  bench.open(0, Sample { ..samples.everything, along: each(none, sum_along(1)) }, 0)
  while not bench.clients[0].is_over {
    bench.grant(0, 1)
    bench.run()
  }

  expect bench.clients[0].is_complete() and bench.hub.stats().reads == chunk_count
}

test "a paused call takes nothing from the reads that had begun, and causes no more" {
  var bench = Bench.new(1 << 20, 1 << 20)
  bench.open(0, Sample { ..samples.everything, along: each(none, sum_along(0)) }, 1000)
  for _ in 0..4 { expect bench.start_read() }
  bench.finish_read(0)
  bench.pause(0)
  bench.run()
  expect bench.hub.stats().reads == 4 and bench.hub.stats().held_bytes == 0

  bench.grant(0, bench.clients[0].lacking())
  bench.run()
  expect bench.clients[0].is_complete() and bench.hub.stats().reads == chunk_count
}

test "the cached values fit in the cache's share of the budget" {
  array = Frozen.of(catalog.parse_array("wide:40x10000:1x10000"))
  fitting = each(0, 1, 7)
  var hub = Hub.new(0, (fitting + 1) * 40_000 - 1)
  for row in 0..40 { hub.store(Frozen.of(chunk.read(ChunkId(array, [row, 0])))) }
  expect hub.stats().cached_chunks == fitting
}

test "stats takes no memory for the values that it counts" {
  array = Frozen.of(catalog.parse_array("one:1000000:1000000"))
  var hub = Hub.new(max_pool, 0)
  seat = hub.join()
  query = plan.Query { array: "one", selectors: [plan.Selector {}] }
  hub.open(seat, 1, Plan.new([array], query), 1_000_000)
  expect hub.offer(seat, 1, Frozen.of(chunk.read(ChunkId(array, [0]))))

  stats = tasks.isolated(limits: tasks.Limits { memory: 1 << 20 }, () => hub.stats())
  expect stats.held_bytes == 4_000_512
}

test "a read that ends without serving a call wakes an idle reader" with Shared = Hub.new(0, 0) {
  corner = Cut { a: 0, b: 0, step: 0 }
  Shared.open(Shared.join(), 1, Sample { x: corner, y: corner, z: corner }.plan(), 1)
  first = Shared.start_read() else panic("the call is ready")
  (second, _) = tasks.all(
    () => tasks.limit_waits(1m, () => demand_changed.wait_for_item(() => Shared.start_read())),
    () => {
      _ = tasks.sleep(1s)
      Shared.end_read(first.number)
    },
  )
  expect second is :ok(again) and again.chunk == first.chunk
}

test "a call needn't wait for a reader that's offering its chunk to others, even with no cache" {
  var bench = Bench.new(0, 0)
  corner = Cut { a: 0, b: 0, step: 0 }
  bench.open(0, Sample { x: corner, y: corner, z: corner }, 1)
  expect bench.start_read()
  bench.hub.store(Frozen.of(chunk.read(bench.reads[0].chunk)))
  bench.open(1, Sample { x: corner, y: corner, z: corner }, 1)
  expect bench.collect(1) and bench.clients[1].is_complete()

  bench.hub.end_read(0)
  expect bench.hub.reading.is_empty()
}

test "piled calls all finish though every reader gives way, and share their reads by the cache" (
  first: Sample,
  second: Sample,
  readers: FewReaders,
  has_cache: Bool,
) {
  var bench = Bench.new(0, if has_cache { 1 << 20 } else { 0 })
  for _ in 0..3 {
    for seat, sample in [first, second] { bench.open(seat, sample, 1000) }
  }

  bench.run(Pace { readers, ending: :any_one, is_hasty: true, habit: :steady })
  expect bench.clients.all(client => client.is_complete())
  expect not has_cache or bench.hub.stats().reads <= chunk_count
}

test "a lone call isn't kept waiting by popular ones" {
  var bench = Bench.new(0, 0)
  for _ in 0..5 { bench.open(0, samples.everything, 1000) }
  last = Cut { a: 8, b: 8, step: 0 }
  bench.open(1, Sample { x: last, y: last, z: last }, 1)
  for _ in 0..4 { expect bench.step(Pace { habit: :steady }) }
  expect bench.clients[5].is_complete() and bench.hub.stats().reads == 4
}

type LoneCalls = List<Sample> where 1 <= it.size <= 3

// The crowd keeps to rows 0 to 3 and the lone calls to rows 4 to 8, so they share no chunk.
const crowd_size = 4
const popular = Sample { ..samples.everything, x: Cut { a: 0, b: 3, step: 0 } }

fn apart_from_crowd(sample: Sample) -> Sample {
  Sample { ..sample, x: Cut { ..sample.x, a: 4 + sample.x.a % 5, b: 4 + sample.x.b % 5 } }
}

// What a call has been sent, and how many layers its running sums lack.
fn Bench.progress_of(self, id: Int) -> (Int, Int?) {
  tally = @hub.seated[@clients[id].seat].session.streams.get(u32(id))?.call.tally
  (@clients[id].cells.size, tally?.layers.first_few(99).size)
}

test "a crowd that never leaves keeps no call waiting long, however many readers there are" (
  lone: LoneCalls,
  readers: FewReaders,
  cached: u8,
  crowd_sums: Bool,
) {
  var bench = Bench.new(0, Int(cached % 8) * heat_chunk_bytes)

  // This one waits longest of all, but mustn't take the turns.
  bench.open(2, samples.everything, 1000)
  bench.hub.set_away(bench.seats[2], true)
  for sample in lone { bench.open(1, apart_from_crowd(sample), 1000) }

  // Each call that's ahead takes one turn in four, and keeps its place until that read has ended.
  patience = (crowd_size + lone.size) * (4 + readers)
  var last_served = Map<Int, ((Int, Int?), Int)>()
  while bench.clients[1..=lone.size].any(client => not client.is_over) {
    while bench.hub.seated[bench.seats[0]].session.streams.size < crowd_size {
      bench.open(0, Sample { ..popular, along: if crowd_sums { sum_along(1) } else { none } }, 1000)
    }

    expect bench.step(Pace { readers, ending: :all_in_any_order, habit: :steady, deaf: [2] })
    reads = bench.hub.stats().reads
    for id in 1..bench.clients.size {
      if bench.clients[id].is_over { continue }
      progress = bench.progress_of(id)
      if last_served.get(id)?.0 != progress { last_served[id] = (progress, reads) }
      expect reads - last_served[id].1 <= patience
    }
  }

  expect bench.clients[1..=lone.size].all(client => client.is_complete())
}

type SeatNumber = Int where 0 <= it < 3

// What a notebook may do to get ahead of the others.
type Move = open(sample: Sample, copies: u8, credit: u8) | grant(more: u8) | cancel_all | reconnect
type Moves = List<(SeatNumber, Move, u8)> where it.size <= 16

// Each notebook keeps to its own chunks along y, so that a read shows whose turn it was.
fn Bench.make_move(edit self, seat: SeatNumber, move: Move) {
  own = List
    .filled_by(@clients.size, id => id)
    .filter(id => @clients[id].seat == @seats[seat] and not @clients[id].is_over)
  match move {
    :open(sample, copies, credit) => for _ in 0..=copies % 6 {
      @open(seat, Sample { ..sample, y: Cut { a: 3 * seat, b: 3 * seat, step: 0 } }, credit)
    }
    :grant(more) => for id in own { @grant(id, more) }
    :cancel_all => for id in own { @cancel(id) }
    :reconnect => {
      @hub.leave(@seats[seat])
      @seats[seat] = @hub.join()
    }
  }
}

// This is for a bench with no cache.
fn Bench.has_stuck_call(self, seat: Int) -> Bool {
  calls = @hub.seated[@seats[seat]].session
  calls.streams.any((id, _) => {
    calls.next_chunk(id) is some(next) and @reads.all(started => started.chunk != next)
  })
}

test "every fourth read goes round the notebooks that are stuck, whatever they do" (
  moves: Moves,
  readers: FewReaders,
) {
  var bench = Bench.new(0, 0), round: List<Int> = [0, 1, 2]
  for seat in reverse 0..3 {
    bench.make_move(seat, :open(samples.everything, u8(seat), 40))
  }

  for (mover, move, pause) in moves {
    bench.make_move(mover, move)
    if move is :reconnect { round = round.filter(seat => seat != mover) + [mover] }

    // This looks at each read as it begins, so it can't take whole steps.
    for _ in 0..pause % 16 {
      if bench.reads.size == readers { bench.finish_read(Sim.below(readers)) }
      _ = bench.collect_all()
      due = round.first_where(seat => bench.has_stuck_call(seat))
      if not bench.start_read() {
        expect due is none
        continue
      }

      started = bench.reads[bench.reads.size - 1]
      if started.number % 4 == 3 and due is some(first) {
        expect started.chunk.place[1] == first
        round = round.filter(seat => seat != first) + [first]
      }
    }
  }
}

test "later calls of any kind can't keep a sum waiting, even if they never stop coming" {
  rows = each(8, 9)
  later = Band {
    first_row: 50,
    rows: each(2, 9),
    columns: each(512, 600, 2000),
    kind: each(samples.every_kind),
  }

  var bench = Bench.new(16 << 10, 0)
  for first_row in [0, 9] {
    bench.open_band(Band { first_row, rows, columns: 2000 }, 2000)
  }

  expected = later.expected()
  while not bench.clients[1].is_over {
    if bench.hub.stats().calls < 6 { bench.open_plan(0, later.plan(), expected, expected.size) }
    reads = bench.hub.stats().reads
    expect bench.step(Pace { habit: :steady }) and bench.hub.stats().reads == reads + 1

    // At worst the two sums take five passes each, and only get every sixth turn.
    expect bench.hub.stats().reads <= 2 * 5 * 9 * 6 * 4
  }

  expect bench.clients[1].is_complete()
}
