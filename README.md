# Slices of Huge Arrays

A TCP server that streams strided slices and sums of arrays that are too large to download. A
notebook opens many calls on one connection, and each has its own credit. Calls share chunk reads,
across connections too, and the server stays within a fixed memory budget.

## Run it

    stet build
    tmp/main --listen 127.0.0.1:7400 --array heat:100000x4096x4096:16x64x64

That serves a generated array of 6.7 TB, in chunks of 16x64x64. There's no sign-in, so listen only
where you trust everyone. Then, from the folder client/:

```python
from slices import Client

client = Client("127.0.0.1", 7400)
corner = client.slice("heat", "0:100000:50000", "5", "0:2")  # heat[0:100000:50000, 5:6, 0:2]
totals = client.sum("heat", 0, ":1000", "5", "0:2")          # heat[:1000, 5:6, 0:2].sum(axis=0)
print(corner.result())  # [-648851351, 659779799, -2131754403, 2051349105]
print(totals.result())  # [-12345415964, -5548273331]
```

For a large result, loop over `call.pieces()`. With NumPy, a piece goes into its box as
`box.flat[piece.offset:piece.offset + len(piece.values)] = piece.values`.

| Option | Default | Meaning |
|-|-|-|
| `--listen HOST:PORT` | | Where clients connect |
| `--array NAME:SHAPE:CHUNK` | | An array to serve, and may be repeated. Up to 8 axes, with 2^31 elements on each and 2^60 in all. A chunk has up to 2^20 |
| `--memory MIB` | 1024 | The budget. If it's too small, the server says what would do, and exits with 2 |
| `--connections N` | 32 | How many clients at once. Each may have 256 calls open |
| `--readers N` | 4 | How many chunks are read at once |
| `--read-delay TIME` | 0s | Extra time for each read, such as `5ms`, to stand in for slow storage |

**Paused clients can fill the server.** A client whose calls are out of credit, or that isn't reading
its results, keeps its place until it closes, and newcomers are told `bye full`. So set
`--connections` for all the notebooks that may be left open.

An element is the low 32 bits, signed, of `mix(seed + position)`. There `seed` is the 64-bit FNV-1a
hash of the array's name, `position` is the element's row-major number, and `mix` is SplitMix64's
output function. test/answers.py has that in Python.

## Protocol

A client sends lines of up to 1024 bytes.

| Command | Meaning |
|-|-|
| `slice ID CREDIT NAME RANGE…` | Opens a call for the elements, with a range for each axis |
| `sum ID CREDIT NAME AXIS RANGE…` | Opens a call for their sums along `AXIS`, which counts from 0 |
| `credit ID N` | Lets the call send `N` more values |
| `cancel ID` | Ends the call early |
| `list` | Is answered by `arrays NAME:SHAPE:CHUNK…` |
| `stats` | Is answered by `stats reads=N calls=N held=BYTES cached=CHUNKS`, for the whole server |

- `ID` is a number below 2^32 that the client chooses. It's free again once its call has ended.
- `CREDIT` counts values, and may be 0. A call can have up to 2^60 unspent.
- `RANGE` is `START:STOP:STEP` as in Python, where any part can be left out, or a single index. It
  has to be inside the array and select something, and nothing in it can be negative.

The server sends lines too, and a piece's line is followed by its values.

| Message | Meaning |
|-|-|
| `open ID RANGE…` | The call has begun, and these are the coordinates of its whole result |
| `piece ID TYPE COUNT OFFSET RANGE…` | `COUNT` little-endian values follow, `i32` for a slice and `i64` for a sum. The ranges are a box, in the array's coordinates. The values are that box's, in row-major order, starting from its element number `OFFSET` |
| `done ID` | Every result has been sent |
| `error ID REASON` | The call has ended early, or never began: `no_such_array`, `wrong_rank`, `bad_range`, `no_such_axis`, `too_many_calls`, `too_much_credit` or `canceled` |
| `bye REASON` | The connection is closing: `bad_command`, `line_too_long`, `id_in_use`, `full`, `timed_out` or `shutting_down` |

Pieces come in any order, and those of different calls are mixed. A sum's ranges leave out the summed
axis, and each of its values is a finished total.

### A client that's away

A client is *owed* something while it has a call open, and then until its own system has received
that call's last piece and its `done` or `error`. Such a client may stop reading for any length of
time, and keeps its place. When it reads again its calls go on, and the commands that it sent
meanwhile are carried out in order. If it closes, its calls end within seconds.

The server sees that a client is away when both systems' socket buffers are full, and a write of up
to 256 KiB has waited for 5 s. Until it reads again, its calls don't count as ready, so no chunk is
read for them, even for a sum that has begun.

A client that's owed nothing is cut off if it leaves a line unfinished, or keeps a reply from being
written, for 60 s. If it's idle, it also makes way for a newcomer to a full server.

## How it works

- **Chunks** (axis, plan). A call's chunks are worked out by arithmetic and never listed, so a call
  for all of an array starts at once. A chunk that a stride jumps over isn't read.
- **Sharing** (schedule, hub, readers). Each ready call nominates the next chunk that it lacks. Of
  the 16 most nominated, the one that the most ready calls can use is read, and offered to all. A
  call can take chunks out of order, so it can join another's scan partway.
- **Credit** (call, progress, tally). A call copies what its credit allows out of a chunk, and keeps
  only its place. A sum starts only as many totals as it has credit to send. With less credit than
  one line of chunks adds up to, it goes along that line several times, so give sums plenty.
- **Memory** (budget, session). The budget is divided at the start among the readers, a cache and
  the connections. Each call has 4 KiB of its own, and borrows more from its connection's pool. An
  empty pool makes pieces smaller, but never makes a call wait for another.

On four cores, the array above gives about 4,000 chunks a second, which is 1 GB/s of sums, or 0.5
GB/s of slices to the Python client. Choosing a chunk takes a pass over the ready calls, so with
8,000 of them on different chunks that falls to about 500 a second.

## What's proved

These hold for every input, in calls that return.

- **Exactly once.** Every selected element is in the part of exactly one chunk, and the parts have
  nothing else. A slice's piece has the array's values at its label's coordinates. Those results
  were owed and no longer are, nothing else that's owed changes, and a call finishes only when
  nothing is owed.
- **Sums.** One chunk's sums are exact. Running totals take each chunk at most once and can't
  overflow, and swapping two chunks doesn't change them. That a call puts these together into the
  right totals, under the right labels, is only tested.
- **Credit.** Serving a call takes one credit for each value that it queues, and credit never goes
  below zero.
- **No pinning.** A call with no credit isn't ready for any chunk, and holds no values once its
  queued pieces have been taken for sending. An unfinished call that has credit and nothing queued
  is ready whatever the others hold, and can use the chunk that it asks for.
- **Memory.** The values that a connection's calls hold fit in its pool and their own 4 KiB each,
  and the budget's shares add up to no more than two thirds of `--memory`.
- **Choice.** Outside the turn of the longest waiting call, none of the 16 finalists would have
  served more ready calls than the one that's picked. Finding the ready calls and the finalists is
  only tested.
- **No overflow or bad index** in this program's code, apart from counters that go up by one.

## What's only tested, or checked as it runs

- The protocol's parsing and encoding, that a call is given chunks of the array that it named, and
  that queued pieces reach the right client.
- That calls do finish: the hub, the cache, the wake-ups and the longest waiting call's turn. They're
  run against a plain model with random orders of reads, credit, cancels and stalls, and as a whole
  server on a simulated network.
- That a client that's away keeps its calls and its place and stops causing reads, and that one
  that's owed nothing makes way. Absences are drawn at random on the simulated network, and
  test/away.py and slow/lunch.py try real sockets.
- The process's real memory. test/load.py fills every connection with stalled calls, and compares
  the peak with `--memory`. The kernel's socket buffers aren't counted.
- That a chunk covers the part that a call takes from it is checked each time. Only a bug could
  break that, and it would end the server.
