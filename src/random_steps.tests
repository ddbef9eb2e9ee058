// Whatever the clients and the readers do to a hub, in whatever order, its calls can still finish.
import ./bench { Bench, CachedChunks, FewReaders, Pace, PoolKibibytes }
import ./plan { Kind }
import ./samples { Band, Sample, WideLayers, Width, band_chunk_bytes, heat_chunk_bytes }
import ./session { OpenError }

// What may happen next, among calls that are drawn as a T. A number picks a call, a seat or a read.
type Step<T> =
  | open(T)
  | grant(call: u8, more: u16)
  | pause(call: u8)
  | cancel(call: u8)
  | collect(seat: u8)
  | set_away(seat: u8, is_away: Bool)
  | start_read
  | finish_read(at: u8, is_hasty: Bool)
  | keep_reading(times: u8)

// Each grant is below `credit_limit`, so that calls often run out.
fn Bench.play<T>(
  edit self,
  step: Step<T>,
  open: fn(edit Bench, T) fails OpenError,
  credit_limit: Int,
  readers: FewReaders,
) {
  count = @clients.size
  match step {
    :open(call) => open(edit self, call)
    :grant(call, more) => if count > 0 { @grant(Int(call) % count, Int(more) % credit_limit) }
    :pause(call) => if count > 0 { @pause(Int(call) % count) }
    :cancel(call) => if count > 0 { @cancel(Int(call) % count) }
    :collect(seat) => _ = @collect(Int(seat) % @seats.size)
    :set_away(seat, is_away) => @hub.set_away(@seats[Int(seat) % @seats.size], is_away)
    :start_read => _ = @start_read()
    :finish_read(at, is_hasty) => if not @reads.is_empty() {
      @finish_read(Int(at) % @reads.size, is_hasty)
    }
    :keep_reading(times) => for _ in 0..times % 32 {
      _ = @step(Pace { readers, ending: :any_one, deaf: [0, 1, 2] })
    }
  }
}

fn Bench.wanted(self) -> List<Int> {
  List.filled_by(@clients.size, id => id).filter(id => not @clients[id].is_canceled)
}

fn Bench.check_all_can_finish(edit self, readers: FewReaders) {
  // The calls that stall have used all of their credit, hold nothing, and have held up nobody.
  for seat in @seats { @hub.set_away(seat, false) }
  @run(Pace { readers })
  expect @hub.stats().held_bytes == 0
  expect @clients.all(client => client.is_over or client.cells.size == client.granted)

  for id in @wanted() { @grant(id, @clients[id].lacking()) }
  @run(Pace { readers })
  expect @wanted().all(id => @clients[id].is_complete()) and @hub.stats().calls == 0
}

data SampleCall { seat: u8, sample: Sample, credit: u8 }

fn open_sample_call(edit bench: Bench, call: SampleCall) {
  bench.open(call.seat % 3, call.sample, call.credit % 40)
}

test "whatever happens, a call with enough credit finishes, and is right" (
  steps: List<Step<SampleCall>>,
  has_pool: Bool,
  cached: u8,
  readers: FewReaders,
) {
  pool = if has_pool { 16 << 10 } else { 0 }
  var bench = Bench.new(pool, Int(cached % 8) * heat_chunk_bytes)
  for step in steps { bench.play(step, open_sample_call, 40, readers) }

  // Every other call gets just the credit that it lacks. The rest stall, and so does connection 2.
  favored = bench.wanted().filter(id => id % 2 == 0)
  for id in favored { bench.grant(id, bench.clients[id].lacking()) }
  for seat in 0..2 { bench.hub.set_away(bench.seats[seat], false) }
  bench.run(Pace { readers, deaf: [2] })
  for id in favored {
    expect bench.clients[id].is_complete() or bench.clients[id].seat == bench.seats[2]
  }

  bench.check_all_can_finish(readers)
}

type BandCall =
  | wide(kind: Kind, rows: WideLayers, columns: Width, credit: u16)
  | small(is_slice: Bool, kind: Kind, columns: Width, credit: u16)

type BandCalls = List<BandCall> where 1 <= it.size <= 3
type BandSteps = List<Step<BandCalls>> where it.size <= 26

fn open_band_calls(edit bench: Bench, calls: BandCalls) {
  for call in calls {
    count = bench.clients.size
    match call {
      // The array has 100 rows.
      :wide(kind, rows, columns, credit) =>
        bench.open_band(Band { first_row: 3 * count % 88, rows, columns, kind }, credit % 5000)
      :small(is_slice, kind, columns, credit) => bench.open_band(
        Band { first_row: count, rows: 2, columns, kind: if is_slice { none } else { kind } },
        credit,
      )
    }
  }
}

test "whatever happens among summaries that wait, each call gets all that it has credit for" (
  second: Kind,
  steps: BandSteps,
  pool: PoolKibibytes,
  cached: CachedChunks,
  readers: FewReaders,
) {
  var bench = Bench.new(pool << 10, cached * band_chunk_bytes, connections: 1)
  bench.open_band(Band { rows: 9, columns: 2000 }, 1500)
  bench.open_band(Band { first_row: 3, rows: 9, columns: 2500, kind: second }, 2500)
  for step in steps { bench.play(step, open_band_calls, 5000, readers) }
  bench.check_all_can_finish(readers)
}
