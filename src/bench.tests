// A hub, with clients and readers that only act when a test tells them to.
import sim
import ./call { Credit }
import ./chunk
import ./hub { Hub, Read, SeatId }
import ./model { Cell }
import ./plan { Plan }
import ./pool { PoolSize }
import ./samples { Band, Sample }
import ./session { Delivery, Pause }

// A budget that leaves no pool leaves no cache either, and then sums have nothing to compete for.
pub type PoolKibibytes = Int where 1 <= it <= 48
pub type CachedChunks = Int where 0 <= it <= 24

pub data Bench { hub: Hub, seats: List<SeatId>, clients: List<Client> = [], reads: List<Read> = [] }

// One call. Its id is its position in `clients`, and `granted` leaves out what was handed back.
pub data Client {
  seat: SeatId,
  expected: List<Cell>,
  granted: Int,
  cells: List<Cell> = [],
  is_over: Bool = false,
  is_canceled: Bool = false,
}

pub fn Bench.new(pool: PoolSize, cache_bytes: Size, connections: Int = 3) -> Bench {
  var hub = Hub.new(pool, cache_bytes)
  seats = List.filled_by(connections, _ => hub.join())
  Bench { hub, seats }
}

pub fn Bench.open(edit self, seat: Int, sample: Sample, credit: Credit) {
  @open_plan(seat, sample.plan(), sample.expected(), credit)
}

pub fn Bench.open_plan(edit self, seat: Int, plan: Plan, expected: [Cell], credit: Credit) {
  @hub.open(@seats[seat], u32(@clients.size), plan, credit)
  @clients.push(Client { seat: @seats[seat], expected, granted: credit })
}

pub fn Bench.open_band(edit self, band: Band, credit: Credit) {
  @open_plan(0, band.plan(), band.expected(), credit)
}

pub fn Bench.grant(edit self, id: Int, more: Credit) {
  @clients[id].granted += more
  if not @hub.grant(@clients[id].seat, u32(id), more) { panic("too much credit") }
}

// As a connection does, this only collects when it's told that there's news.
pub fn Bench.collect(edit self, seat: Int) -> Bool {
  if not @hub.has_news(@seats[seat]) { return false }
  for id in @hub.start_round(@seats[seat]) { @hub.serve_from_memory(@seats[seat], id) }
  for delivery in @hub.end_round(@seats[seat]) { @receive(@seats[seat], delivery) }
  true
}

fn Bench.receive(edit self, seat: SeatId, delivery: Delivery) {
  edit client = @clients[delivery.id]
  if client.is_over or client.seat != seat { panic("a stray delivery") }
  client.cells.append(samples.cells(delivery.pieces))
  client.is_over = delivery.is_last
  if client.cells.size > client.granted { panic("more was sent than was granted") }
}

pub fn Bench.pause(edit self, id: Int) {
  seat = @clients[id].seat
  Pause { delivery, unspent } = @hub.pause(seat, u32(id)) else return
  @receive(seat, delivery)
  edit client = @clients[id]
  client.granted -= unspent
  if client.granted != client.cells.size { panic("the credit doesn't add up") }
}

pub fn Bench.cancel(edit self, id: Int) {
  edit client = @clients[id]
  if @hub.cancel(client.seat, u32(id)) == client.is_over {
    panic("the hub has lost track of a call")
  }

  if not client.is_over { client.is_canceled = true }
  client.is_over = true
}

pub fn Bench.start_read(edit self) -> Bool {
  @reads.push(@hub.start_read() else return false)
  true
}

// A hasty reader gives way as soon as it may.
pub fn Bench.finish_read(edit self, at: Int, is_hasty: Bool = false) {
  Read { number, chunk: id } = @reads.remove(at)
  loaded = Frozen.of(chunk.read(id))
  @hub.store(loaded)
  for (seat, calls) in @hub.takers(id) {
    for call_id in calls {
      if @hub.offer(seat, call_id, loaded) and is_hasty and @hub.is_another_stuck(seat) { break }
    }
  }

  @hub.end_read(number)
}

// The server allows more, but one call can keep only this many busy.
pub type FewReaders = Int where 1 <= it <= 8

// Which of the reads that are under way end in a step.
pub type Ending = oldest | any_one | all_in_any_order

// How many other things may happen for each time that a client reads.
pub type Slowness = Int where 1 <= it <= 40

// When the clients collect what there is to send.
pub type Habit =
  | eager              // all of it, before any read begins
  | steady             // one round, after the reads have ended
  | slow               // only when the readers have nothing left to do
  | erratic(Slowness)  // then, and also at random

// How the readers and the clients go about their work. The clients at the `deaf` seats never
// collect.
pub data Pace {
  readers: FewReaders = 1,
  ending: Ending = :oldest,
  is_hasty: Bool = false,
  habit: Habit = :eager,
  deaf: List<Int> = [],
}

// Runs until nothing is left to do.
pub fn Bench.run(edit self, pace: Pace = Pace {}) {
  while @step(pace) {}
}

// Begins all the reads that it can, and then lets the readers and the clients act. Returns false if
// none had anything to do.
pub fn Bench.step(edit self, pace: Pace) -> Bool {
  while pace.habit is :eager and @collect_all(pace.deaf) {}
  while @reads.size < pace.readers and @start_read() {}
  match pace.habit {
    :eager => @finish_reads(pace)
    :steady => {
      has_read = @finish_reads(pace)
      @collect_all(pace.deaf) or has_read
    }
    :erratic(slowness) if Sim.below(slowness + 1) == slowness =>
      @collect_all(pace.deaf) or not @reads.is_empty()
    :slow | :erratic(_) => @finish_reads(pace) or @collect_all(pace.deaf)
  }
}

// Returns false if none was under way.
fn Bench.finish_reads(edit self, pace: Pace) -> Bool {
  if @reads.is_empty() { return false }
  for _ in 0..if pace.ending is :all_in_any_order { @reads.size } else { 1 } {
    @finish_read(if pace.ending is :oldest { 0 } else { Sim.below(@reads.size) }, pace.is_hasty)
  }

  true
}

// Gives each connection that isn't deaf a round, and returns whether any had news.
pub fn Bench.collect_all(edit self, deaf: [Int] = []) -> Bool {
  var had_news = false
  for seat in 0..@seats.size {
    if not deaf.has(seat) and @collect(seat) { had_news = true }
  }

  had_news
}

pub fn Client.is_complete(self) -> Bool { @is_over and @cells.sorted() == @expected }

pub fn Client.lacking(self) -> Int { max(@expected.size - @granted, 0) }
