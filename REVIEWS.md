# Reviews

## 2027-01-08, at ef7168c (after "Pause a call")

One bug was found, in speed. No wrong, lost or repeated value was seen, and no panic.

### Bug: many short summaries take minutes together, and seconds in turn

Serve `--array f:100000x1024x1024:1x1024x1024 --read-delay 5ms`, with the other options at their
defaults. Ask for two years of weekly totals, through the supplied client:

    calls = [client.sum("f", 0, f"{7 * i}:{7 * i + 7}", ":", ":") for i in range(104)]
    for call in calls:
        call.result()

**The right answer** is the totals in about the time that they take one after another: 9 s, and 728
reads for 728 chunks. Each call has credit for all its results, and SPEC.md has notebooks open many
calls at once. README.md says that for a call that isn't wide, "an empty pool only makes its pieces
smaller", and it warns of repeated reads only under "Wide summaries". These aren't wide. The owner
has already called a smaller slowdown of wide sums a fault (abbcbc7, fault 2).

**The program took 321 s and 134,321 reads,** which is 185 for each chunk. It grows with about the
square of the number of calls. The totals were the same either way, where they were compared.

| Calls | In turn | At once |
|-|-|-|
| 16 sums of 7 frames | 112 reads, 1.8 s | 447 reads, 2.1 s |
| 52 sums of 7 frames | 364 reads, 6 s | 34,920 reads, 74 s |
| 104 sums of 7 frames | 728 reads, 9 s | 134,321 reads, 321 s |
| 52 sums of 9 frames, which are wide | 468 reads, 6 s | 468 reads, 5 s |

It doesn't need slow storage or the Python client. With no delay, and a raw socket that reads at once,
the 52 weekly sums took 22 s and 34,475 reads, against 1.2 s. The same ticket says that a sum over at
most 8 chunks never waits for memory, so the owner may have to weigh that rule against this.

### For the owner to decide

Each of these was seen, and could hurt a user, but is documented or could be meant.

- **A pause throws away a summary's work** (NOTES.md's open question). A total of 16,384 chunks takes
  2.4 s. Paused every 1.2 s, it was unfinished after ten pauses and 81,358 reads. The ticket's purpose
  is to pause long calls, and the client gives no sign of the loss.
- **`paused` comes behind other calls' bytes.** For a client that read 1 MB/s beside one large slice of
  its own, it took 3.3 s. README.md says that the answer doesn't wait for another call.
- **Only a `pause` cuts a long round short.** Beside 255 `argmax` calls on a cached chunk of 1024x1024,
  `paused` took under 10 ms, `stats` and `cancel` 0.35 s, and a slice of one element 0.65 s. A `pause`
  behind 6,000 other commands waited for the round too, though one behind 1,000 didn't.
- **A slip in a client argument ends all of that client's calls.** `window=1e6`, the range `":1e3"` and
  `slice(0, 2)` are each sent as they are, and get `bye bad_command`. A paused probe was lost with them.
- **A short wide sum waits for a long one's whole block.** A sum of 9 frames of the array above took
  43 s behind one of 5,000. The owner has already accepted this.
- **Paused calls can fill the server.** With `--connections 2` and two paused calls, a third client got
  `bye full`. The owner has accepted this too.

### What else was tried

- About 23,000 random calls of all six kinds, on 1,400 servers, against a separate model in Python. They
  had 1 to 8 axes, odd chunk shapes, 1 to 16 readers, budgets down to the least allowed, and three
  connections at once with the same ids. Credit, pauses and cancels came at random, and some calls were
  finished with exact credit while the rest stayed paused. Every value was right and came once, the
  credit added up at all 66,000 `paused`, and `stats` ended at `calls=0 held=0`.
- Odd commands: CRLF, tabs, signs, huge numbers, lines of 1024 and 1025 bytes, binary, HTTP, a repeated
  pause, an id used again, and 2^60 of credit across a pause. All were answered as documented.
- A `pause` beside 31 busy connections, and beside 256 summaries with 64 readers: under 30 ms. The
  ticket's patch took 0.4 s once 16 probes were paused.
- 31 connections of 256 endless calls, paused and resumed for 25 s: a peak of 161 MiB with
  `--memory 512`. 256 slices of whole frames were no slower at once than in turn.
- A call resumed after a pause of 70 s finished. A shutdown beside a paused call said
  `bye shutting_down`, and exited with 0.

## 2027-01-08, at b52551e (a second look at the same code)

Two more bugs were found, both in speed. The server sent no wrong value, and didn't panic. The bug above
is still open.

### Bug 1: one notebook's overlapping summaries stall the other notebooks

Serve `--array heat:100000x4096x4096:16x64x64 --read-delay 5ms`. One notebook asks for a region's peak
so far, at 256 times. A second later, another asks for a small sum somewhere else:

    calls = [busy.max("heat", (0, 1, 2), f":{300 * (i + 1)}", ":1024", ":1024") for i in range(256)]
    other.sum("heat", 0, ":1024", "4000", "4000").result()

**The right answer** is that sum in about a second. It takes 0.1 s alone, and 1 s beside 256 such calls
whose time ranges don't overlap. The owner has already called it a fault that a sum over 64 chunks took
45 s beside one notebook's 256 calls (abbcbc7, fault 1, "one busy notebook stalls the others").
README.md gives no warning that calls which share reads can do this.

**The program took 57 s,** with one of four cores busy. That was 504 reads, so the ticket's limit of 700
is met, and so is rule 9, which counts turns. But the wait grows with the other notebook's calls again.

| The busy notebook's calls | The other's sum |
|-|-|
| 256 of `max`, over `300 * i` to `300 * (i + 1)` | 1.0 s |
| 16 of `max`, as above | 2.6 s |
| 64 of them | 14 s |
| 256 of them | 57 s, or 55 s with no read delay, or 53 s with `--readers 16` |
| 256 of `argmax` | 55 s |
| 256 of `sum` | 6 s |

With `--array f:100000x1024x1024:1x1024x1024` and the same 256 calls over whole frames, another
notebook's `sum("f", 0, "90000:90064", "5", "5")` was **unfinished after 280 s**. Such a sum takes 0.4 s
alone.

### Bug 2: with the `--memory` that the server advises, a plain slice takes minutes

Start it with `--array f:100000x1024x1024:1x1024x1024 --read-delay 5ms --memory 256`. It says
`--memory has to be at least 401`. Start it with 401, and have its only client ask for 16 frames:

    client.slice("f", ":16", ":", ":").result()

**The right answer** is the frames in about 2 s and 16 reads, as with `--memory 416`. README.md says that
if the budget is too small "the server says what would do", and that for a slice "an empty pool only
makes its pieces smaller".

**The program took 155 s and 11,380 reads,** which is 711 for each chunk, and printed no warning. `stats`
showed `cached=0`, and the process's peak was 27 MiB of its 401. With 410 it took 32 s and 2,277 reads.
The default budget does the same with `--connections 183`, an option that README.md tells the operator
to raise: 4 frames took 57 s, against 0.1 s with 180. With the chunks of `heat`, a lone slice at the
advised budget read each chunk once.

### For the owner to decide

- **Forked workers that share a `Client` can get each other's values, with no error.** A client was made
  before `multiprocessing.Pool(2)`, whose jobs each asked it for one element. Most of 150 runs raised
  errors, but 4 had wrong values. In one, all eight jobs succeeded, with steps 0 and 1 swapped. Sharing a
  socket is the user's slip, but nothing warns of it or refuses it.
- **Threads can't share a `Client` either,** and nothing says so. With two threads that each waited for
  their own call, 55 of 200 calls raised `TimeoutError`, `UnicodeDecodeError` or `IndexError`. With four,
  some hung past the socket's timeout.
- **Many slices on a slow link read their chunks many times.** At 20 MB/s, 128 frames of `f` took 128
  reads as one call, and 6,167 as 128 calls with full credit. Both took 27 s, so the cost falls on the
  shared storage. README.md warns of repeated reads only for summaries.
- **The client doesn't hold back calls past 256.** Of 365 sums opened in one loop, the last 109 raised
  `too_many_calls`, but only when their results were asked for. The limit is documented.
- **`result()` with `window=0` spins at a full core,** and the socket's timeout doesn't end it.

### What else was tried

- 240 shutdowns by SIGTERM or SIGINT, beside slow or absent readers, with pieces of many sizes. A piece
  that was cut short was never followed by a `bye` that could pass for its values. All exited with 0.
- A kill, and a restart on the same port, during a large slice. The client raised `ConnectionError` for
  that call, and still gave the result of one that had finished.
- Up to ten arrays with different chunk sizes, each filling the cache in turn. The peak was at most
  700 MiB with `--memory 1024`, and 1,734 MiB with 4096.
- Floods of `stats`, `list`, `credit` and `pause` beside 5,120 open calls. Another client's sum took 0.03 s.
- A wide sum beside up to 64 endless slices on its own connection: 5 s, against 2.7 s alone.
- Odd options, the largest `--memory`, a port in use, a command followed by a half close, and odd text in
  the client's ranges. Each was accepted or refused as documented.
