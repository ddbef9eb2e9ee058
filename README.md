# Slices of Huge Arrays

This is a server for researchers whose arrays are too large to download. From a notebook, you ask it
for a thin slice of an array, or for a summary such as a sum along an axis, and the results stream back
over TCP. The server reads only the parts that you need, shares those reads among everyone who needs
them, and stays within a fixed memory budget. Its arrays are generated by a formula, which stands in for
real storage.

It's proved that the values that the server works out are right, and that it makes each just once.
Speed, the reading of commands and the Python client are only tested. [What's proved](#whats-proved) and
[What's only tested](#whats-only-tested) say exactly where that line falls.

## Run it

Build the server and start it. There's no sign-in, so listen only where you trust everyone.

    stet build
    tmp/main --listen 127.0.0.1:7400 --array heat:100000x4096x4096:16x64x64

That serves an array of 6.7 TB named `heat`. Leave it running, and run this Python in the folder client/.
It needs nothing but the standard library.

```python
from slices import Client

client = Client("127.0.0.1", 7400)
corner = client.slice("heat", "0:100000:50000", "5", "0:2")  # heat[0:100000:50000, 5:6, 0:2]
totals = client.sum("heat", 0, ":1000", "5", "0:2")          # heat[:1000, 5:6, 0:2].sum(axis=0)
print(corner.result())  # [-648851351, 659779799, -2131754403, 2051349105]
print(totals.result())  # [-12345415964, -5548273331]
```

## The main ideas

- An array is kept in *chunks*, and the server always reads a whole one. Those of `heat` are 16x64x64.
  It keeps the ones that it used last in a *cache*.
- A *call* is one request for a slice or a summary. A notebook can have 256 open at once on its
  connection. Each call's results come in *pieces*, which are labeled with their coordinates.
- A *summary* is a `sum`, `min`, `max`, `argmin` or `argmax` along one axis or several. It's *short* if
  each of its results draws on at most 8 chunks, counted over all those axes. It's *wide* if each draws on
  more, and it has over 512 results.
- A call's *credit* is how many more values the server may send for it. A call that runs out simply
  stops until it's given more, and it holds up no other.
- The Python client gives credit for you. A call starts with one *window* of it, which is 2^20 values
  unless you pass `window=`. The client gives more as you take the results.

## Using the Python client

In a notebook, `help(Client)` describes each method, and so does `help(call)` for a call.

### Summaries along several axes

This gets the total, and the peak's place, for each of two time steps:

```python
from slices import Client

client = Client("127.0.0.1", 7400)
totals = client.sum("heat", (1, 2), "15:17", ":100", ":100")
peaks = client.argmax("heat", (1, 2), "15:17", ":100", ":100")
print(totals.result())  # [-54714018809, 88724073662]
print(peaks.result())   # [(15, 76, 70), (16, 80, 95)]
```

Of two equal peaks, you get the one that's first in row-major order. `result()` gives its place as
coordinates, while a piece gives it as a row-major position in the whole array.

### Large results

For a result that's too large to keep as a list, loop over `call.pieces()`. With NumPy, a piece goes into
the box that its label names as `box.flat[piece.offset:piece.offset + len(piece.values)] = piece.values`.
You can ask for `result()` again and again, but it raises `ValueError` once a piece has been taken.

### Pausing and interrupting

To take a quick look at something else, `pause()` your long calls. Each stays paused while you wait for
others, and goes on with its usual window when you next ask for its results:

```python
from slices import Client

client = Client("127.0.0.1", 7400)
probe = client.slice("heat", ":20000", "100", "100")
probe.pause()
print(client.slice("heat", "0", "0", ":2").result())  # [1832589508, 1095986668]
print(sum(probe.result()))                            # 166523611095
```

You can interrupt a cell that's waiting, by hand or by SIGALRM, and go on with any call afterward. As
with any iterator, `pieces()` doesn't repeat the piece that your loop had just taken.

### Errors

- A malformed argument raises `ValueError` as you open the call, and nothing is sent. That's one that
  holds a line break, or for which the server would close the connection, such as a window of `1e6`.
- The server's other refusals raise `CallError` when you ask for the results. The client doesn't hold
  back calls past 256, so that's when you see those refused with `too_many_calls`.
- If the connection ends, a call that hadn't finished raises `ConnectionError` with the reason. One that
  had finished still gives its results.
- A window of 0 opens a call with no credit, so a wait on it lasts until the timeout of `client.socket`,
  if that has one.
- A client belongs to the process that made it, and to one thread at a time. Any other use of it or its
  calls raises `SharingError` at once, and disturbs nothing. So give each worker its own. Closing the
  parent's client in a forked worker is harmless.

## Running the server

| Option | Default | Meaning |
|-|-|-|
| `--listen HOST:PORT` | | Where clients connect |
| `--array NAME:SHAPE:CHUNK` | | An array to serve, and may be repeated. Up to 8 axes, with 2^31 elements on each and 2^60 in all. A chunk has up to 2^20 |
| `--memory MIB` | 1024 | The budget. If it's too small to start, the server gives the advised budget, and exits with 2 |
| `--connections N` | 32 | How many clients at once. Each may have 256 calls open. The log says if the system's limits allow fewer |
| `--readers N` | 4 | How many chunks are read at once |
| `--read-delay TIME` | 0s | Extra time for each read, such as `5ms`, to stand in for slow storage |

The server exits with 2 for a bad option, and says why on standard error. It exits with 1 for any other
failure, such as a port that's in use, and with 0 after SIGTERM.

**The advised budget** is one at which a lone slice or short summary, with credit for all its results,
reads each chunk once. It leaves room in the cache for 16 of the largest chunks. The server may start with
less, but then prints a warning on standard error that gives the advised number. More connections or
readers raise it.

**Paused clients can fill the server.** A client whose calls are out of credit, or that isn't reading
its results, keeps its place until it closes, and newcomers are told `bye full`. So set
`--connections` for all the notebooks that may be left open. One public address may be held to half
of `--connections`, so double it if all the notebooks run on one such machine. A private address may take
every place.

### The formula for the arrays

An element is the low 32 bits, signed, of `mix(seed + position)`. There `seed` is the 64-bit FNV-1a
hash of the array's name, `position` is the element's row-major number, and `mix` is SplitMix64's
output function. test/answers.py has that in Python.

## Protocol

A client sends lines of up to 1024 bytes.

| Command | Meaning |
|-|-|
| `slice ID CREDIT NAME RANGE…` | Opens a call for the elements, with a range for each axis |
| `KIND ID CREDIT NAME AXES RANGE…` | Opens a call for a summary of them, of one of the kinds below |
| `credit ID N` | Lets the call send `N` more values |
| `pause ID` | Takes back all the credit that the call hasn't spent on values |
| `cancel ID` | Ends the call early |
| `list` | Is answered by `arrays NAME:SHAPE:CHUNK…` |
| `stats` | Is answered by `stats reads=N calls=N held=BYTES cached=CHUNKS`, for the whole server |

- `ID` is a number below 2^32 that the client chooses. It's free again once its call has ended. A
  `credit`, `pause` or `cancel` for a call that isn't open is ignored, since it may have crossed with `done`.
- `CREDIT` counts values of any type, and may be 0. A call can have up to 2^60 unspent.
- `RANGE` is `START:STOP:STEP` as in Python, where any part can be left out, or a single index. It
  has to be inside the array and select something, and nothing in it can be negative.
- `AXES` is one axis, counted from 0, or several joined by commas in any order. Each result *covers*
  the selected elements along all of them.

| `KIND` | Each result | Its type |
|-|-|-|
| `sum` | The exact total | `i64` if it covers at most 2^32 elements, and otherwise `i128` |
| `min`, `max` | The least or greatest element | `i32` |
| `argmin`, `argmax` | That element's row-major position in the whole array. Of equal ones, the lowest | `i64` |

The server sends lines too, and a piece's line is followed by its values.

| Message | Meaning |
|-|-|
| `open ID RANGE…` | The call has begun, and these are the coordinates of its whole result |
| `piece ID TYPE COUNT OFFSET RANGE…` | `COUNT` signed little-endian values follow, of 4, 8 or 16 bytes. A slice's are `i32`. The ranges are a box, in the array's coordinates. The values are that box's, in row-major order, starting from its element number `OFFSET` |
| `paused ID N` | The answer to `pause`. The call now has no credit, and `N`, which may be 0, is what it had |
| `done ID` | Every result has been sent |
| `error ID REASON` | The call has ended early, or never began: `no_such_array`, `wrong_rank`, `bad_range`, `no_such_axis`, `repeated_axis`, `too_many_calls`, `too_much_credit` or `canceled` |
| `bye REASON` | The connection is closing: `bad_command`, `line_too_long`, `id_in_use`, `full`, `timed_out` or `shutting_down` |

Pieces come in any order, and those of different calls are mixed. A summary's ranges leave out the
listed axes, so with all of them it has one result and no ranges. Each of its values is final.

### Pausing a call

The pieces that the call has already made come before `paused`. If they finish it, it gets `done` and
no `paused`. Neither answer waits for a read, or for another call's work. But it follows any bytes that
are already on their way, including other calls'. At each `paused`, the values that you've been sent and
the credit that you've been handed back add up to the credit that you gave before that `pause`.

The call stays open, but makes no values, causes no more reads and holds no memory. `credit` resumes it,
by any amount, and `cancel` ends it. **A summary drops its running results,** and their credit is handed
back too. So when it's resumed, it first does its current pass again. If it has just one result, that's all
of its work, and it won't finish if you always pause it sooner than that takes.

### A client that's away

A client is *owed* something while it has a call open, and then until its own system has received
that call's last piece and its `done` or `error`. Such a client may stop reading for any length of
time, and keeps its place. When it reads again its calls go on, and the commands that it sent
meanwhile are carried out in order. If it closes either side of its connection, its calls end within
seconds, so keep it open until `done`. The exception is a close of only its sending side, behind more
commands than the sockets hold. A machine that stops answering, such as a sleeping laptop, loses its
connection and its calls after some minutes.

The server sees that a client is away when both systems' socket buffers are full, and a write of up
to 256 KiB has waited for 5 s. Until it reads again, its calls don't count as ready, so no chunk is
read for them, even for a summary that has begun.

A client that's owed nothing is cut off if it leaves a line unfinished, or keeps a reply from being
written, for 60 s. If it's idle, it also makes way for a newcomer to a full server.

## How it works

The names in brackets are files in src/.

- **Chunks** (axis, grid, plan). A call's chunks are worked out by arithmetic and never listed, so a call
  for all of an array starts at once. A chunk that a stride jumps over isn't read.
- **Sharing** (schedule, hub, readers). A call is *ready* when it has the credit and the memory to use a
  chunk now. Each ready call nominates the next chunk that it lacks. Of the 16 most nominated, the one
  that the most ready calls can use is read, and offered to all. A call can take chunks out of order, so
  it can join another's scan partway.
- **Giving way** (readers). A reader offers its chunk to all the connections side by side, and on each
  to the longest waiting call first. After each 2 ms of work for one, it stops if another has a stuck
  call. So your wait doesn't grow with how many of another notebook's calls use a chunk. The calls that
  were left find it in the cache when it's their next, or else have it read again. A notebook that's
  alone always shares its reads.
- **Turns** (hub). A call is *stuck* if it's ready, its client isn't away, and its next chunk is
  neither in the cache nor being read. Every fourth read is a *turn*, and those go round the
  connections that have a stuck call, one each. There it goes to the call that has waited longest,
  of those that lack a chunk. A new connection joins at the back, and only a turn moves one.
- **Credit** (session, call, progress). A call copies what its credit allows out of a chunk, and keeps
  only its place. A summary starts only as many results as it has credit to send. A *line* is all the
  chunks that one result draws on, and a *block* is all the results of one line. With less credit than
  that, it makes several *passes* along the line, so give summaries plenty.
- **Running results** (tally, scoring). Each takes 8 bytes, or 16 if it covers over 2^32 elements. An
  extreme is kept as one number, made of its value and its place, so ties go the same way in any order.
- **Memory** (budget, pool, shares). The budget is divided at the start among the readers, a cache and
  the connections. Each call has 4 KiB of its own, and borrows more from its connection's *pool*, which
  by default is 3 or 4 MiB. For a slice, or a summary with at most 512 results, an empty pool only
  makes its pieces smaller.
- **Reading ahead** (read_ahead). A call has up to 8 chunks read ahead. Past its current block, they
  have to be within half a cache of the first that it still needs, or within 8 if that's more. A
  connection's short summaries divide that distance among them.

### Summaries that wait for memory

**Only a summary with over 512 results can wait for memory.** For each block it needs a *share* of the
pool, to hold its running results, up to half of the pool. If that doesn't fit, it waits in a queue. Each
connection has one for short summaries and one for wide ones, and **a short one never waits for a wide
one,** or a wide one for a short one. So open as many as you like at once. With credit for all their
results, they take about as many passes as they would one after another.

A waiting summary gets its `open` at once, and takes credit and a cancel like any call. It holds no
running results and causes no reads. A summary gives up its share when it ends a block or runs out of
credit, and its share or its place when it's paused. It joins the back of its queue when it needs one
again.

**Chunks are still read again,** unless they're in the cache, when a summary takes several passes along
a line because:

- its block's results need more than half of the pool. By default, a frame of 1024x1024 in one chunk
  takes six passes. Raise `--memory` or lower `--connections`, for a pool of up to 16 MiB.
- it has less credit than its block has results.
- other calls, or pieces that you haven't read, were filling the pool as it began.

A summary that waited also reads for itself any chunks that went by meanwhile, even if the one ahead of
it used the same ones. And all calls share the cache, so a line that stays there when its summary runs
alone may be pushed out by the calls that run beside it, including wide ones with narrower blocks.

**Short summaries of several blocks that use each other's chunks can take over one and a half times the
reads together** that they take in turn. Each gives up its share after each block, and by the time that it
has one again, the chunks that the others read may have left the cache. For example, with
`g:100000x2x1024x1024:1x1x1024x1024`, 40 sums along axis 1 of the frames `i:i+4` take 320 reads together,
and 86 in turn.

**Many slices at once may read chunks again too,** most of all on a slow link. Each takes only what fits
in the pool, and its chunk may have left the cache before it can take more.

### Speed

On four cores, the array above gives about 4,000 chunks a second, which is 1 GB/s of sums, or 0.5
GB/s of slices to the Python client. Choosing a chunk takes a pass over the ready calls, so with
8,000 of them on different chunks that falls to about 500 a second. The client collects a result of
2048x2048 values in under a second and about 220 MiB, unless they're places.

## What's proved

These hold for every input, one step of the server at a time. **That a call does finish, and how many
reads or how long it takes, isn't proved.** Nor is reading your command, or writing to the socket. The
next section says how those are tested.

The *hub* is the part of the server that holds all the calls and the cache. The first three promises
rest on the claims below the type `Call`, in src/call.stet.

- **Right results.** Every value in a piece is the element, or the summary of all that it covers,
  that the formula above gives at the coordinates in its label, for the array that the call named. It
  has the type in the table above, and of equal extremes it gives the lowest position. That holds for
  any chunk shape, with chunks in any order, and however the credit comes.
- **Exactly once.** Over a call's life no result is in two pieces, and none that it didn't ask for is
  in any. A call is `done` only when every result has been in one.
- **Credit.** The values that a call has made, the credit that it has left and the credit that it has
  handed back always add up to the credit that it was given. A command gives only the credit that it
  names.
- **Pausing.** The answer to a pause is all the pieces that its call has queued, and then `done` if
  those finish it, or else `paused` with all its unspent credit. The call then holds nothing, and can't
  make a value or cause a read until it has credit. No other call's credit, pieces or running results
  change.
- **Checking a query.** The check finds the first of these that applies, and no other fault:
  `no_such_array`, `wrong_rank`, `no_such_axis`, `repeated_axis`, `bad_range`. A call that opens has
  just the kind, the axes and the indexes that were asked for. That you're then sent the `error` or the
  `open` is only tested.
- **Sending.** Each queued piece is taken for sending once, on its own connection, unless its call is
  canceled or the connection ends first. The bytes of pieces, `done`, `paused` and `open` are as the
  protocol says.
- **No pinning.** A call with no credit causes no reads, and has no share of the pool and no place in
  a queue for one. It holds no values once its queued pieces have been taken for sending. An
  unfinished call that has credit and nothing queued is ready whatever the others hold, unless it's a
  summary with over 512 results that's waiting. Its next chunk then takes it a step on, though that may
  be a small one. Nothing that the hub does for one connection changes another's calls.
- **Waiting for memory.** A waiting summary has no running results, and causes no reads. Short summaries
  wait only while the first of them asks for over half of what the other calls leave of the pool, and an
  unfinished short one on the same connection has both a share and credit. They join their queue at the
  back, and leave it from the front unless they're canceled or paused. None gets a new share, or keeps
  one past the end of its block, ahead of a short one that's waiting. The same holds among wide ones.
  That a summary asks for the right amount isn't proved.
- **Memory.** A connection's queued pieces and running results fit in its pool, plus 4 KiB for each of
  its 256 places. Counting them for `stats` allocates nothing. The parts of the budget add up to at
  most two thirds of `--memory`, but some are estimates, so the server's real memory is only tested.
  The advised budget, or any larger one, is accepted and leaves the cache room for 16 of the largest chunks.
- **Sharing.** No read of a chunk begins while it's in the cache or being read. The list of calls to
  offer a chunk to has every ready call whose next chunk it is. **That proof rests on an assumed
  claim about sorting,** which Stet's library makes without proving it, since the list is sorted by how
  long each call has waited. That a reader goes through the list unless it gives way, and that a call also
  takes chunks out of order, to join another's scan, are only tested.
- **Choice.** Of the chunks that it compares, the scheduler picks the one that the most ready calls say
  they can use. That it compares the 16 most nominated, and that three reads in four go to its pick,
  are only tested.
- **Turns.** A reader that asks for work is never turned away while a call is stuck, and every fourth
  read is then a turn. While one of your calls is stuck, no other connection gets two turns before you
  get one. Your turn is for a call that has waited at least as long as any of your stuck ones, counted
  from when each was opened or last served.
- **Absence.** Every read is of a chunk that's needed by a ready call whose client isn't marked as
  away, and that mark changes no call. Pieces, `paused` and `done` count as owed until the system
  reports that they've arrived. If a client is owed something as a write begins, the server waits until
  the client reads, closes or is owed nothing, or the server stops. Nor is such a client timed out, or
  dropped for a newcomer, while the server waits for its next line.
- **Panics.** No change to the hub can panic, which would end the server. That leaves out a count that
  reaches 2^56, and running out of memory or stack. The code recurses only once for each axis.
- **Arithmetic.** This program's code has no overflow or bad index, apart from counters that go up by one.

The modules answer, points, totals and ledger have only the terms and the reasoning for these proofs,
and none of their code runs.

## What's only tested

`stet prove --thorough` checks the proofs, and `stet test --thorough --scripts` runs the tests. The two
scripts in slow/ are run by hand.

- **The protocol.** Tests cover reading commands and options, the messages that aren't named above, and
  that the bytes taken for sending reach the socket. src/main.tests and src/scenes/ run the whole server on
  a simulated network. test/startup.py checks how it ends when it can't start, and test/answers.py compares
  its answers with the formula.
- **The Python client.** It has no proofs, so turning positions into coordinates is only tested too.
  test/client.py interrupts a short session at each line that it runs. test/owner.py tries each of its
  methods from a worker and a second thread, and test/slips.py compares the arguments that it refuses with
  the server's answers. test/client_time_and_memory.py collects large results, and test/readme.py runs the
  examples above.
- **Finishing.** That calls do finish depends on the readers, the cache and the wake-ups. Those are run
  against a plain model with random orders of reads, credit, pauses, cancels and stalls, and beside a crowd
  of popular calls with up to 8 readers.
- **Pausing.** test/pause.py checks that the answer to a `pause` doesn't wait for a read or another call,
  beside 255 calls that have seconds of work in the cache. It also checks the client's window across pauses.
- **Crowds.** test/crowds.py checks that a wait doesn't grow with another notebook's calls on the same
  chunks. It compares 8 of them with 256, with and without a cache.
- **Waiting for memory.** Tests check that a summary asks for a share that's large enough, and that it does
  get one in the end. They check that wide ones, or short ones, take at most one and a half times the reads
  together that they take in turn, if they have no chunks in common. Sizes, pools and caches are drawn at
  random. For wide sums whose blocks differ in size, the count in turn is one in which a line doesn't fit
  in the cache. test/wide_summaries_wait.py and test/short_summaries_wait.py try the real server, and
  test/overlapping_summaries.py holds the 40 sums above that do share chunks to 400 reads.
- **Reading ahead.** Tests check how far a call reads ahead. They check that at the advised budget a lone
  slice or short summary reads each chunk once, with reads that end in any order and a client of any speed.
  test/advice.py tries the real server, and its warning.
- **Large summaries.** Tests check that a summary starts at once, and that with enough credit and pool it
  reads each of its chunks once. test/summaries.py and slow/peaks.py also run summaries of over 2^32
  elements to their end.
- **Absence.** Tests check that a client is marked as away in time and unmarked when it reads, that an
  `error` which ends a call stays owed, that held-back bytes are written before a wait, and that a client
  that's owed nothing makes way. They also cover what the listener and the system do with the limits that
  they're given. Absences are drawn at random on the simulated network, and test/away.py and slow/lunch.py
  try real sockets.
- **Real memory.** Tests check that the cache and the readers keep to their parts of the budget.
  test/load.py fills every connection with stalled calls, and compares the process's peak with `--memory`.
  The kernel's socket buffers aren't counted.

One rule is checked as the server runs. A connection's count of bytes, and a batch's, have to stay below
2^63, and a failure would end only that connection.
