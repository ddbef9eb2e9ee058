import sim
import ./budget { ConnectionCount, Load }
import ./catalog
import ./model { Cell }
import ./plan { Kind }
import ./pool { max_pool }
import ./samples { Along, Band, Cut, Sample, band_chunk_bytes, heat_chunk_bytes, sum_along }

// A hub, with clients and readers that only act when a test tells them to.
type Bench { hub: Hub, seats: List<SeatId>, clients: List<Client> = [], reads: List<Read> = [] }

// One call. Its id is its position in `clients`, and `granted` leaves out what was handed back.
data Client {
  seat: SeatId,
  expected: List<Cell>,
  granted: Int,
  cells: List<Cell> = [],
  is_over: Bool = false,
  is_canceled: Bool = false,
}

fn Bench.new(pool: PoolSize, cache_bytes: Size, connections: Int = 3) -> Bench {
  var hub = Hub.new(pool, cache_bytes)
  seats = List.filled_by(connections, _ => hub.join())
  Bench { hub, seats }
}

fn Bench.open(edit self, seat: Int, sample: Sample, credit: Credit) {
  @open_plan(seat, sample.plan(), sample.expected(), credit)
}

fn Bench.open_plan(edit self, seat: Int, plan: Plan, expected: [Cell], credit: Credit) {
  @hub.open(@seats[seat], u32(@clients.size), plan, credit)
  @clients.push(Client { seat: @seats[seat], expected, granted: credit })
}

fn Bench.grant(edit self, id: Int, more: Credit) {
  @clients[id].granted += more
  if not @hub.grant(@clients[id].seat, u32(id), more) { panic("too much credit") }
}

// As a connection does, this only collects when it's told that there's news.
fn Bench.collect(edit self, seat: Int) -> Bool {
  if not @hub.has_news(@seats[seat]) { return false }
  for id in @hub.start_round(@seats[seat]) { @hub.serve_from_memory(@seats[seat], id) }
  for delivery in @hub.end_round(@seats[seat]) { @receive(@seats[seat], delivery) }
  true
}

fn Bench.receive(edit self, seat: SeatId, delivery: Delivery) {
  edit client = @clients[delivery.id]
  if client.is_over or client.seat != seat { panic("a stray delivery") }
  client.cells.append(samples.cells(delivery.pieces))
  client.is_over = delivery.is_last
  if client.cells.size > client.granted { panic("more was sent than was granted") }
}

fn Bench.pause(edit self, id: Int) {
  seat = @clients[id].seat
  Pause { delivery, unspent } = @hub.pause(seat, u32(id)) else return
  @receive(seat, delivery)
  edit client = @clients[id]
  client.granted -= unspent
  if client.granted != client.cells.size { panic("the credit doesn't add up") }
}

fn Bench.cancel(edit self, id: Int) {
  edit client = @clients[id]
  if @hub.cancel(client.seat, u32(id)) == client.is_over {
    panic("the hub has lost track of a call")
  }

  if not client.is_over { client.is_canceled = true }
  client.is_over = true
}

fn Bench.start_read(edit self) -> Bool {
  @reads.push(@hub.start_read() else return false)
  true
}

// A hasty reader gives way as soon as it may.
fn Bench.finish_read(edit self, at: Int, is_hasty: Bool = false) {
  Read { number, chunk: id } = @reads.remove(at)
  loaded = Frozen.of(chunk.read(id))
  @hub.store(loaded)
  for (seat, calls) in @hub.takers(id) {
    for call_id in calls {
      if @hub.offer(seat, call_id, loaded) and is_hasty and @hub.is_another_stuck(seat) { break }
    }
  }

  @hub.end_read(number)
}

// The server allows more, but one call can keep only this many busy.
type FewReaders = Int where 1 <= it <= 8

// Which of the reads that are under way end in a step.
type Ending = oldest | any_one | all_in_any_order

// How many other things may happen for each time that a client reads.
type Slowness = Int where 1 <= it <= 40

// When the clients collect what there is to send.
type Habit =
  | eager              // all of it, before any read begins
  | steady             // one round, after the reads have ended
  | slow               // only when the readers have nothing left to do
  | erratic(Slowness)  // then, and also at random

// How the readers and the clients go about their work. The clients at the `deaf` seats never
// collect.
data Pace {
  readers: FewReaders = 1,
  ending: Ending = :oldest,
  is_hasty: Bool = false,
  habit: Habit = :eager,
  deaf: List<Int> = [],
}

// Runs until nothing is left to do.
fn Bench.run(edit self, pace: Pace = Pace {}) {
  while @step(pace) {}
}

// Begins all the reads that it can, and then lets the readers and the clients act. Returns false if
// none had anything to do.
fn Bench.step(edit self, pace: Pace) -> Bool {
  while pace.habit is :eager and @collect_all(pace.deaf) {}
  while @reads.size < pace.readers and @start_read() {}
  match pace.habit {
    :eager => @finish_reads(pace)
    :steady => {
      has_read = @finish_reads(pace)
      @collect_all(pace.deaf) or has_read
    }
    :erratic(slowness) if Sim.below(slowness + 1) == slowness =>
      @collect_all(pace.deaf) or not @reads.is_empty()
    :slow | :erratic(_) => @finish_reads(pace) or @collect_all(pace.deaf)
  }
}

// Returns false if none was under way.
fn Bench.finish_reads(edit self, pace: Pace) -> Bool {
  if @reads.is_empty() { return false }
  for _ in 0..if pace.ending is :all_in_any_order { @reads.size } else { 1 } {
    @finish_read(if pace.ending is :oldest { 0 } else { Sim.below(@reads.size) }, pace.is_hasty)
  }

  true
}

// Gives each connection that isn't deaf a round, and returns whether any had news.
fn Bench.collect_all(edit self, deaf: [Int] = []) -> Bool {
  var had_news = false
  for seat in 0..@seats.size {
    if not deaf.has(seat) and @collect(seat) { had_news = true }
  }

  had_news
}

fn Client.is_complete(self) -> Bool { @is_over and @cells.sorted() == @expected }

// What may happen next, among calls that are drawn as a T. A number picks a call, a seat or a read.
type Step<T> =
  | open(T)
  | grant(call: u8, more: u16)
  | pause(call: u8)
  | cancel(call: u8)
  | collect(seat: u8)
  | set_away(seat: u8, is_away: Bool)
  | start_read
  | finish_read(at: u8, is_hasty: Bool)
  | keep_reading(times: u8)

// Each grant is below `credit_limit`, so that calls often run out.
fn Bench.play<T>(
  edit self,
  step: Step<T>,
  open: fn(edit Bench, T) fails OpenError,
  credit_limit: Int,
  readers: FewReaders,
) {
  count = @clients.size
  match step {
    :open(call) => open(edit self, call)
    :grant(call, more) => if count > 0 { @grant(Int(call) % count, Int(more) % credit_limit) }
    :pause(call) => if count > 0 { @pause(Int(call) % count) }
    :cancel(call) => if count > 0 { @cancel(Int(call) % count) }
    :collect(seat) => _ = @collect(Int(seat) % @seats.size)
    :set_away(seat, is_away) => @hub.set_away(@seats[Int(seat) % @seats.size], is_away)
    :start_read => _ = @start_read()
    :finish_read(at, is_hasty) => if not @reads.is_empty() {
      @finish_read(Int(at) % @reads.size, is_hasty)
    }
    :keep_reading(times) => for _ in 0..times % 32 {
      _ = @step(Pace { readers, ending: :any_one, deaf: [0, 1, 2] })
    }
  }
}

fn Bench.wanted(self) -> List<Int> {
  List.filled_by(@clients.size, id => id).filter(id => not @clients[id].is_canceled)
}

fn Bench.check_all_can_finish(edit self, readers: FewReaders) {
  // The calls that stall have used all of their credit, hold nothing, and have held up nobody.
  for seat in @seats { @hub.set_away(seat, false) }
  @run(Pace { readers })
  expect @hub.stats().held_bytes == 0
  expect @clients.all(client => client.is_over or client.cells.size == client.granted)

  for id in @wanted() { @grant(id, @clients[id].lacking()) }
  @run(Pace { readers })
  expect @wanted().all(id => @clients[id].is_complete()) and @hub.stats().calls == 0
}

data SampleCall { seat: u8, sample: Sample, credit: u8 }

fn open_sample_call(edit bench: Bench, call: SampleCall) {
  bench.open(call.seat % 3, call.sample, call.credit % 40)
}

test "whatever happens, a call with enough credit finishes, and is right" (
  steps: List<Step<SampleCall>>,
  has_pool: Bool,
  cached: u8,
  readers: FewReaders,
) {
  pool = if has_pool { 16 << 10 } else { 0 }
  var bench = Bench.new(pool, Int(cached % 8) * heat_chunk_bytes)
  for step in steps { bench.play(step, open_sample_call, 40, readers) }

  // Every other call gets just the credit that it lacks. The rest stall, and so does connection 2.
  favored = bench.wanted().filter(id => id % 2 == 0)
  for id in favored { bench.grant(id, bench.clients[id].lacking()) }
  for seat in 0..2 { bench.hub.set_away(bench.seats[seat], false) }
  bench.run(Pace { readers, deaf: [2] })
  for id in favored {
    expect bench.clients[id].is_complete() or bench.clients[id].seat == bench.seats[2]
  }

  bench.check_all_can_finish(readers)
}

type BandCall =
  | wide(kind: Kind, rows: Layers, columns: Width, credit: u16)
  | small(is_slice: Bool, kind: Kind, columns: Width, credit: u16)

type BandCalls = List<BandCall> where 1 <= it.size <= 3
type BandSteps = List<Step<BandCalls>> where it.size <= 26

fn open_band_calls(edit bench: Bench, calls: BandCalls) {
  for call in calls {
    count = bench.clients.size
    match call {
      // The array has 100 rows.
      :wide(kind, rows, columns, credit) =>
        bench.open_band(Band { first_row: 3 * count % 88, rows, columns, kind }, credit % 5000)
      :small(is_slice, kind, columns, credit) => bench.open_band(
        Band { first_row: count, rows: 2, columns, kind: if is_slice { none } else { kind } },
        credit,
      )
    }
  }
}

test "whatever happens among summaries that wait, each call gets all that it has credit for" (
  second: Kind,
  steps: BandSteps,
  pool: PoolKibibytes,
  cached: CachedChunks,
  readers: FewReaders,
) {
  var bench = Bench.new(pool << 10, cached * band_chunk_bytes, connections: 1)
  bench.open_band(Band { rows: 9, columns: 2000 }, 1500)
  bench.open_band(Band { first_row: 3, rows: 9, columns: 2500, kind: second }, 2500)
  for step in steps { bench.play(step, open_band_calls, 5000, readers) }
  bench.check_all_can_finish(readers)
}

fn Client.lacking(self) -> Int { max(@expected.size - @granted, 0) }

const chunk_count = 5 * 3 * 3

test "calls on different connections share each read, even with no cache" {
  var bench = Bench.new(0, 0)
  along =
    each(none, sum_along(0), sum_along(2), some(Along { kind: :argmax, first: 2, others: [0] }))
  for seat in 0..3 {
    bench.open(seat, Sample { ..samples.everything, along }, 1000)
  }

  bench.run()
  expect bench.clients.all(client => client.is_complete())
    and bench.hub.stats().reads == chunk_count
}

test "a summary that's alone reads each of its chunks once, even with no cache" (sample: Sample) {
  var bench = Bench.new(1 << 20, 0)
  bench.open(0, sample, 1000)
  bench.run()
  places = model.points([5, 3, 3].map(count => model.indexes(0, count)))
  touched = places.count(place => sample.touches(samples.chunk_at(place.map(index => index))))
  expect bench.clients[0].is_complete() and bench.hub.stats().reads == touched
}

test "a slice and summaries of every kind share each read, whatever their axes" (
  alongs: List<Along>,
) {
  var bench = Bench.new(0, 1 << 20)
  bench.open(0, samples.everything, 1000)
  for i, along in alongs.first_items(8) {
    bench.open(i % 3, Sample { ..samples.everything, along }, 1000)
  }

  bench.run()
  expect bench.clients.all(client => client.is_complete())
    and bench.hub.stats().reads == chunk_count
}

test "a newcomer joins a scan that's under way, and then goes back for what it missed" {
  var bench = Bench.new(0, 0)
  bench.open(0, samples.everything, 1000)
  for _ in 0..10 { expect bench.step(Pace { habit: :steady }) }
  expect bench.hub.stats().reads == 10

  bench.open(1, samples.everything, 1000)
  bench.run()
  expect bench.clients.all(client => client.is_complete())
  expect bench.hub.stats().reads == chunk_count + 10
}

test "credit that comes one value at a time is served from the cache" {
  var bench = Bench.new(0, 1 << 20)
  bench.open(0, Sample { ..samples.everything, along: each(none, sum_along(1)) }, 0)
  while not bench.clients[0].is_over {
    bench.grant(0, 1)
    bench.run()
  }

  expect bench.clients[0].is_complete() and bench.hub.stats().reads == chunk_count
}

test "a paused call takes nothing from the reads that had begun, and causes no more" {
  var bench = Bench.new(1 << 20, 1 << 20)
  bench.open(0, Sample { ..samples.everything, along: each(none, sum_along(0)) }, 1000)
  for _ in 0..4 { expect bench.start_read() }
  bench.finish_read(0)
  bench.pause(0)
  bench.run()
  expect bench.hub.stats().reads == 4 and bench.hub.stats().held_bytes == 0

  bench.grant(0, bench.clients[0].lacking())
  bench.run()
  expect bench.clients[0].is_complete() and bench.hub.stats().reads == chunk_count
}

test "the cached values fit in the cache's share of the budget" {
  array = Frozen.of(catalog.parse_array("wide:40x10000:1x10000"))
  fitting = each(0, 1, 7)
  var hub = Hub.new(0, (fitting + 1) * 40_000 - 1)
  for row in 0..40 { hub.store(Frozen.of(chunk.read(ChunkId(array, [row, 0])))) }
  expect hub.stats().cached_chunks == fitting
}

test "stats takes no memory for the values that it counts" {
  array = Frozen.of(catalog.parse_array("one:1000000:1000000"))
  var hub = Hub.new(max_pool, 0)
  seat = hub.join()
  query = plan.Query { array: "one", selectors: [plan.Selector {}] }
  hub.open(seat, 1, Plan.new([array], query), 1_000_000)
  expect hub.offer(seat, 1, Frozen.of(chunk.read(ChunkId(array, [0]))))

  stats = tasks.isolated(limits: tasks.Limits { memory: 1 << 20 }, () => hub.stats())
  expect stats.held_bytes == 4_000_512
}

test "a read that ends without serving a call wakes an idle reader" with Shared = Hub.new(0, 0) {
  corner = Cut { a: 0, b: 0, step: 0 }
  Shared.open(Shared.join(), 1, Sample { x: corner, y: corner, z: corner }.plan(), 1)
  first = Shared.start_read() else panic("the call is ready")
  (second, _) = tasks.all(
    () => tasks.limit_waits(1m, () => demand_changed.wait_for_item(() => Shared.start_read())),
    () => {
      _ = tasks.sleep(1s)
      Shared.end_read(first.number)
    },
  )
  expect second is :ok(again) and again.chunk == first.chunk
}

test "a call needn't wait for a reader that's offering its chunk to others, even with no cache" {
  var bench = Bench.new(0, 0)
  corner = Cut { a: 0, b: 0, step: 0 }
  bench.open(0, Sample { x: corner, y: corner, z: corner }, 1)
  expect bench.start_read()
  bench.hub.store(Frozen.of(chunk.read(bench.reads[0].chunk)))
  bench.open(1, Sample { x: corner, y: corner, z: corner }, 1)
  expect bench.collect(1) and bench.clients[1].is_complete()

  bench.hub.end_read(0)
  expect bench.hub.reading.is_empty()
}

test "piled calls all finish though every reader gives way, and share their reads by the cache" (
  first: Sample,
  second: Sample,
  readers: FewReaders,
  has_cache: Bool,
) {
  var bench = Bench.new(0, if has_cache { 1 << 20 } else { 0 })
  for _ in 0..3 {
    for seat, sample in [first, second] { bench.open(seat, sample, 1000) }
  }

  bench.run(Pace { readers, ending: :any_one, is_hasty: true, habit: :steady })
  expect bench.clients.all(client => client.is_complete())
  expect not has_cache or bench.hub.stats().reads <= chunk_count
}

test "a lone call isn't kept waiting by popular ones" {
  var bench = Bench.new(0, 0)
  for _ in 0..5 { bench.open(0, samples.everything, 1000) }
  last = Cut { a: 8, b: 8, step: 0 }
  bench.open(1, Sample { x: last, y: last, z: last }, 1)
  for _ in 0..4 { expect bench.step(Pace { habit: :steady }) }
  expect bench.clients[5].is_complete() and bench.hub.stats().reads == 4
}

type LoneCalls = List<Sample> where 1 <= it.size <= 3

// The crowd keeps to rows 0 to 3 and the lone calls to rows 4 to 8, so they share no chunk.
const crowd_size = 4
const popular = Sample { ..samples.everything, x: Cut { a: 0, b: 3, step: 0 } }

fn apart_from_crowd(sample: Sample) -> Sample {
  Sample { ..sample, x: Cut { ..sample.x, a: 4 + sample.x.a % 5, b: 4 + sample.x.b % 5 } }
}

// What a call has been sent, and how many layers its running sums lack.
fn Bench.progress_of(self, id: Int) -> (Int, Int?) {
  tally = @hub.seated[@clients[id].seat].session.streams.get(u32(id))?.call.tally
  (@clients[id].cells.size, tally?.layers.first_few(99).size)
}

test "a crowd that never leaves keeps no call waiting long, however many readers there are" (
  lone: LoneCalls,
  readers: FewReaders,
  cached: u8,
  crowd_sums: Bool,
) {
  var bench = Bench.new(0, Int(cached % 8) * heat_chunk_bytes)

  // This one waits longest of all, but mustn't take the turns.
  bench.open(2, samples.everything, 1000)
  bench.hub.set_away(bench.seats[2], true)
  for sample in lone { bench.open(1, apart_from_crowd(sample), 1000) }

  // Each call that's ahead takes one turn in four, and keeps its place until that read has ended.
  patience = (crowd_size + lone.size) * (4 + readers)
  var last_served = Map<Int, ((Int, Int?), Int)>()
  while bench.clients[1..=lone.size].any(client => not client.is_over) {
    while bench.hub.seated[bench.seats[0]].session.streams.size < crowd_size {
      bench.open(0, Sample { ..popular, along: if crowd_sums { sum_along(1) } else { none } }, 1000)
    }

    expect bench.step(Pace { readers, ending: :all_in_any_order, habit: :steady, deaf: [2] })
    reads = bench.hub.stats().reads
    for id in 1..bench.clients.size {
      if bench.clients[id].is_over { continue }
      progress = bench.progress_of(id)
      if last_served.get(id)?.0 != progress { last_served[id] = (progress, reads) }
      expect reads - last_served[id].1 <= patience
    }
  }

  expect bench.clients[1..=lone.size].all(client => client.is_complete())
}

type SeatNumber = Int where 0 <= it < 3

// What a notebook may do to get ahead of the others.
type Move = open(sample: Sample, copies: u8, credit: u8) | grant(more: u8) | cancel_all | reconnect
type Moves = List<(SeatNumber, Move, u8)> where it.size <= 16

// Each notebook keeps to its own chunks along y, so that a read shows whose turn it was.
fn Bench.make_move(edit self, seat: SeatNumber, move: Move) {
  own = List
    .filled_by(@clients.size, id => id)
    .filter(id => @clients[id].seat == @seats[seat] and not @clients[id].is_over)
  match move {
    :open(sample, copies, credit) => for _ in 0..=copies % 6 {
      @open(seat, Sample { ..sample, y: Cut { a: 3 * seat, b: 3 * seat, step: 0 } }, credit)
    }
    :grant(more) => for id in own { @grant(id, more) }
    :cancel_all => for id in own { @cancel(id) }
    :reconnect => {
      @hub.leave(@seats[seat])
      @seats[seat] = @hub.join()
    }
  }
}

// This is for a bench with no cache.
fn Bench.has_stuck_call(self, seat: Int) -> Bool {
  calls = @hub.seated[@seats[seat]].session
  calls.streams.any((id, _) => {
    calls.next_chunk(id) is some(next) and @reads.all(started => started.chunk != next)
  })
}

test "every fourth read goes round the notebooks that are stuck, whatever they do" (
  moves: Moves,
  readers: FewReaders,
) {
  var bench = Bench.new(0, 0), round: List<Int> = [0, 1, 2]
  for seat in reverse 0..3 {
    bench.make_move(seat, :open(samples.everything, u8(seat), 40))
  }

  for (mover, move, pause) in moves {
    bench.make_move(mover, move)
    if move is :reconnect { round = round.filter(seat => seat != mover) + [mover] }

    // This looks at each read as it begins, so it can't take whole steps.
    for _ in 0..pause % 16 {
      if bench.reads.size == readers { bench.finish_read(Sim.below(readers)) }
      _ = bench.collect_all()
      due = round.first_where(seat => bench.has_stuck_call(seat))
      if not bench.start_read() {
        expect due is none
        continue
      }

      started = bench.reads[bench.reads.size - 1]
      if started.number % 4 == 3 and due is some(first) {
        expect started.chunk.place[1] == first
        round = round.filter(seat => seat != first) + [first]
      }
    }
  }
}

// A budget that leaves no pool leaves no cache either, and then sums have nothing to compete for.
type PoolKibibytes = Int where 1 <= it <= 48
type CachedChunks = Int where 0 <= it <= 24
type Layers = Int where 9 <= it <= 12
type Width = Int where 513 <= it <= 4000
type Copies = Int where 2 <= it <= 6
type ShortLayers = Int where 1 <= it <= 8
type ManyCopies = Int where 2 <= it <= 12

// Runs `count` summaries like this one, each on rows of its own, both together and in turn.
fn check_reads_together(band: Band, count: Int, pool: Int, cached: CachedChunks, pace: Pace) {
  // A wide sum's narrow second block needs little memory, so it runs beside the next sum, and may
  // push that one's line out of the cache. So those are compared with ones whose lines don't fit in
  // it.
  has_narrow_block = band.rows > 8 and 2000 < band.columns < 4000
  cached_in_turn = if has_narrow_block { min(cached, band.rows - 1) } else { cached }
  var in_turn = Bench.new(pool << 10, cached_in_turn * band_chunk_bytes)
  var together = Bench.new(pool << 10, cached * band_chunk_bytes)
  for i in 0..count {
    own = Band { ..band, first_row: i * band.rows }
    expected = own.expected()
    together.open_plan(0, own.plan(), expected, band.columns)
    in_turn.open_plan(0, own.plan(), expected, band.columns)
    in_turn.run(pace)
  }

  together.run(pace)
  expect (together.clients + in_turn.clients).all(client => client.is_complete())
  expect 2 * together.hub.stats().reads <= 3 * in_turn.hub.stats().reads
}

test "wide sums take at most half as many reads again together as in turn" (
  rows: Layers,
  columns: Width,
  count: Copies,
  pool: PoolKibibytes,
  cached: CachedChunks,
  readers: FewReaders,
) {
  check_reads_together(Band { rows, columns }, count, pool, cached, Pace { readers })
}

test "a narrow block that runs beside a wide one costs it no more than the cache" {
  band = Band { rows: 11, columns: 2001 }
  check_reads_together(band, count: 3, pool: 5, cached: 12, pace: Pace { readers: 3 })
}

test "short summaries take at most half as many reads again together as in turn" (
  kind: Kind,
  rows: ShortLayers,
  columns: Width,
  count: ManyCopies,
  pool: PoolKibibytes,
  cached: CachedChunks,
  readers: FewReaders,
  is_slow: Bool,
) {
  pace = Pace { readers, habit: if is_slow { :slow } else { :eager } }
  check_reads_together(Band { rows, columns, kind }, count, pool, cached, pace)
}

test "a short summary's last pass isn't pushed out of the cache by the next one" {
  band = Band { rows: 1, columns: 513 }
  check_reads_together(band, count: 2, pool: 1, cached: 1, pace: Pace { habit: :slow })
}

test "short summaries of many blocks don't fill the cache by reading ahead" {
  band = Band { rows: 2, columns: 11828 }
  check_reads_together(band, count: 7, pool: 101, cached: 17, pace: Pace {
    readers: 8,
    habit: :slow,
  })
}

// How many of the largest chunks fit in the cache, at the budget that the server advises.
fn advised_chunks(connections: ConnectionCount, readers: FewReaders) -> Int {
  load = Load { connections, readers, largest_chunk: 1 << 20 }
  _ = budget.divide(1, load) catch short {
    return budget.divide(short.advised, load).cache_bytes / cached_bytes(1 << 20)
  }

  panic("no server starts with 1 MiB")
}

test "from the advised budget up, a lone slice or short summary reads each chunk once" (
  kind: Kind?,
  rows: ShortLayers,
  connections: ConnectionCount,
  pool: PoolKibibytes,
  readers: FewReaders,
  slowness: Slowness,
  more_chunks: u8,
) {
  array = Frozen.of(catalog.parse_array("lone:8x18000:1x600"))
  selectors: List<plan.Selector> = [plan.Selector { stop: rows }, plan.Selector {}]
  summary = kind.map(each => plan.Summary { kind: each, axes: [0] })
  cache_bytes = (advised_chunks(connections, readers) + more_chunks % 32) * cached_bytes(600)
  var bench = Bench.new(pool << 10, cache_bytes)
  bench.open_plan(
    0,
    Plan.new([array], plan.Query { array: "lone", selectors, summary }),
    [],
    1 << 20,
  )

  bench.run(Pace { readers, ending: :any_one, habit: :erratic(slowness) })
  expect bench.clients[0].is_over and bench.hub.stats().reads == 30 * rows
}

fn Bench.open_band(edit self, band: Band, credit: Credit) {
  @open_plan(0, band.plan(), band.expected(), credit)
}

test "later calls of any kind can't keep a sum waiting, even if they never stop coming" {
  rows = each(8, 9)
  later = Band {
    first_row: 50,
    rows: each(2, 9),
    columns: each(512, 600, 2000),
    kind: each(samples.every_kind),
  }

  var bench = Bench.new(16 << 10, 0)
  for first_row in [0, 9] {
    bench.open_band(Band { first_row, rows, columns: 2000 }, 2000)
  }

  expected = later.expected()
  while not bench.clients[1].is_over {
    if bench.hub.stats().calls < 6 { bench.open_plan(0, later.plan(), expected, expected.size) }
    reads = bench.hub.stats().reads
    expect bench.step(Pace { habit: :steady }) and bench.hub.stats().reads == reads + 1

    // At worst the two sums take five passes each, and only get every sixth turn.
    expect bench.hub.stats().reads <= 2 * 5 * 9 * 6 * 4
  }

  expect bench.clients[1].is_complete()
}
