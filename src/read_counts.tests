// How many reads calls take when memory is short: together and in turn, and at the advised budget.
import ./bench { Bench, CachedChunks, FewReaders, Pace, PoolKibibytes, Slowness }
import ./budget { ConnectionCount, Load }
import ./catalog
import ./chunk { cached_bytes }
import ./plan { Kind, Plan }
import ./samples { Band, ShortLayers, WideLayers, Width, band_chunk_bytes }

type Copies = Int where 2 <= it <= 6
type ManyCopies = Int where 2 <= it <= 12

// Runs `count` summaries like this one, each on rows of its own, both together and in turn.
fn check_reads_together(band: Band, count: Int, pool: Int, cached: CachedChunks, pace: Pace) {
  // A wide sum's narrow second block needs little memory, so it runs beside the next sum, and may
  // push that one's line out of the cache. So those are compared with ones whose lines don't fit in
  // it.
  has_narrow_block = band.rows > 8 and 2000 < band.columns < 4000
  cached_in_turn = if has_narrow_block { min(cached, band.rows - 1) } else { cached }
  var in_turn = Bench.new(pool << 10, cached_in_turn * band_chunk_bytes)
  var together = Bench.new(pool << 10, cached * band_chunk_bytes)
  for i in 0..count {
    own = Band { ..band, first_row: i * band.rows }
    expected = own.expected()
    together.open_plan(0, own.plan(), expected, band.columns)
    in_turn.open_plan(0, own.plan(), expected, band.columns)
    in_turn.run(pace)
  }

  together.run(pace)
  expect (together.clients + in_turn.clients).all(client => client.is_complete())
  expect 2 * together.hub.stats().reads <= 3 * in_turn.hub.stats().reads
}

test "wide sums take at most half as many reads again together as in turn" (
  rows: WideLayers,
  columns: Width,
  count: Copies,
  pool: PoolKibibytes,
  cached: CachedChunks,
  readers: FewReaders,
) {
  check_reads_together(Band { rows, columns }, count, pool, cached, Pace { readers })
}

test "a narrow block that runs beside a wide one costs it no more than the cache" {
  band = Band { rows: 11, columns: 2001 }
  check_reads_together(band, count: 3, pool: 5, cached: 12, pace: Pace { readers: 3 })
}

test "short summaries take at most half as many reads again together as in turn" (
  kind: Kind,
  rows: ShortLayers,
  columns: Width,
  count: ManyCopies,
  pool: PoolKibibytes,
  cached: CachedChunks,
  readers: FewReaders,
  is_slow: Bool,
) {
  pace = Pace { readers, habit: if is_slow { :slow } else { :eager } }
  check_reads_together(Band { rows, columns, kind }, count, pool, cached, pace)
}

test "a short summary's last pass isn't pushed out of the cache by the next one" {
  band = Band { rows: 1, columns: 513 }
  check_reads_together(band, count: 2, pool: 1, cached: 1, pace: Pace { habit: :slow })
}

test "short summaries of many blocks don't fill the cache by reading ahead" {
  band = Band { rows: 2, columns: 11828 }
  check_reads_together(band, count: 7, pool: 101, cached: 17, pace: Pace {
    readers: 8,
    habit: :slow,
  })
}

// How many of the largest chunks fit in the cache, at the budget that the server advises.
fn advised_chunks(connections: ConnectionCount, readers: FewReaders) -> Int {
  load = Load { connections, readers, largest_chunk: 1 << 20 }
  _ = budget.divide(1, load) catch short {
    return budget.divide(short.advised, load).cache_bytes / cached_bytes(1 << 20)
  }

  panic("no server starts with 1 MiB")
}

test "from the advised budget up, a lone slice or short summary reads each chunk once" (
  kind: Kind?,
  rows: ShortLayers,
  connections: ConnectionCount,
  pool: PoolKibibytes,
  readers: FewReaders,
  slowness: Slowness,
  more_chunks: u8,
) {
  array = Frozen.of(catalog.parse_array("lone:8x18000:1x600"))
  selectors: List<plan.Selector> = [plan.Selector { stop: rows }, plan.Selector {}]
  summary = kind.map(each => plan.Summary { kind: each, axes: [0] })
  cache_bytes = (advised_chunks(connections, readers) + more_chunks % 32) * cached_bytes(600)
  var bench = Bench.new(pool << 10, cache_bytes)
  bench.open_plan(
    0,
    Plan.new([array], plan.Query { array: "lone", selectors, summary }),
    [],
    1 << 20,
  )

  bench.run(Pace { readers, ending: :any_one, habit: :erratic(slowness) })
  expect bench.clients[0].is_over and bench.hub.stats().reads == 30 * rows
}
