// Divides the memory budget once, at the start, so that no part can grow at another's expense.
import ./call { min_room }
import ./catalog { max_chunk_volume }
import ./chunk
import ./pool { PoolSize, max_pool }
import ./read_ahead { lone_call_chunks }
import ./session { max_calls }

pub type Mebibytes = Int where 1 <= it <= 1 << 20
pub type ConnectionCount = Int where 1 <= it <= 1024
pub type ReaderCount = Int where 1 <= it <= 64
pub type ChunkVolume = Int where 1 <= it <= max_chunk_volume

// These four are generous estimates, which test/load.py checks against the real process.
const runtime_bytes = 16 << 20
const bookkeeping_per_call = 2 << 10
const buffers_per_connection = 256 << 10
const working_bytes_per_element = 32  // to generate a chunk, or to pick from one

pub data Load { connections: ConnectionCount, readers: ReaderCount, largest_chunk: ChunkVolume }

// Each connection gets a `pool` of its own.
pub data Budget { pool: PoolSize, cache_bytes: Size }

pub data TooSmall { advised: Int }  // in mebibytes

// The most that one connection can hold. While one batch of pieces is being written, its calls may
// fill their room again.
pub fn bytes_per_connection(pool: PoolSize) -> Size {
  2 * (pool + max_calls * min_room) + max_calls * bookkeeping_per_call + buffers_per_connection
}

// All but the cache. One connection at a time needs its share again, to encode a batch.
fn Load.bytes(self, pool: PoolSize) -> Size {
  runtime_bytes
    + (@readers + 1) * @largest_chunk * working_bytes_per_element
    + (@connections + 1) * bytes_per_connection(pool)
}

// The allocator rounds sizes up, and keeps blocks that have been freed. A third is left for that.
fn usable_bytes(memory: Mebibytes) -> Size { (memory << 20) * 2 / 3 }

// A budget, in mebibytes, at which a lone slice or short summary reads each chunk once.
pub fn Load.advised(self) -> Int {
  spare = 2 * lone_call_chunks * chunk.cached_bytes(@largest_chunk)
  ((@bytes(0) + spare) * 3).ceil_div(2 << 20)
}

// After the fixed costs, up to half goes to the pools, and the rest to the cache.
pub fn divide(memory: Mebibytes, load: Load) -> Budget fails TooSmall {
  claim fails == (load.bytes(0) > usable_bytes(memory))
  claim if succeeds {
    load.bytes(result.pool) + result.cache_bytes <= (memory << 20) * 2 / 3
  }

  // The advised budget starts, and its cache has room for 16 of the largest chunks.
  claim if memory >= load.advised() {
    succeeds and result.cache_bytes >= 16 * (1024 + 4 * load.largest_chunk)
  }

  spare = usable_bytes(memory) - load.bytes(0)
  if spare < 0 { fail TooSmall { advised: load.advised() } }

  pool = min(spare / 2 / (2 * (load.connections + 1)), max_pool)
  Budget { pool, cache_bytes: usable_bytes(memory) - load.bytes(pool) }
}

const usual = Load { connections: 32, readers: 4, largest_chunk: 1 << 16 }

test "the usual budget leaves room for many chunks in each pool" {
  budget = divide(1024, usual)
  expect budget.pool >= 4 << 20 and budget.cache_bytes >= 280 << 20
}

test "a budget that's too small says what would do" {
  expect divide(175, usual) fails TooSmall { advised: 188 }
  expect divide(176, usual).pool == 4633
}
