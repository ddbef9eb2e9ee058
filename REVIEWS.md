# Reviews

## 2027-01-08, at ef7168c (after "Pause a call")

One bug was found, in speed. No wrong, lost or repeated value was seen, and no panic.

### Bug: many short summaries take minutes together, and seconds in turn

Serve `--array f:100000x1024x1024:1x1024x1024 --read-delay 5ms`, with the other options at their
defaults. Ask for two years of weekly totals, through the supplied client:

    calls = [client.sum("f", 0, f"{7 * i}:{7 * i + 7}", ":", ":") for i in range(104)]
    for call in calls:
        call.result()

**The right answer** is the totals in about the time that they take one after another: 9 s, and 728
reads for 728 chunks. Each call has credit for all its results, and SPEC.md has notebooks open many
calls at once. README.md says that for a call that isn't wide, "an empty pool only makes its pieces
smaller", and it warns of repeated reads only under "Wide summaries". These aren't wide. The owner
has already called a smaller slowdown of wide sums a fault (abbcbc7, fault 2).

**The program took 321 s and 134,321 reads,** which is 185 for each chunk. It grows with about the
square of the number of calls. The totals were the same either way, where they were compared.

| Calls | In turn | At once |
|-|-|-|
| 16 sums of 7 frames | 112 reads, 1.8 s | 447 reads, 2.1 s |
| 52 sums of 7 frames | 364 reads, 6 s | 34,920 reads, 74 s |
| 104 sums of 7 frames | 728 reads, 9 s | 134,321 reads, 321 s |
| 52 sums of 9 frames, which are wide | 468 reads, 6 s | 468 reads, 5 s |

It doesn't need slow storage or the Python client. With no delay, and a raw socket that reads at once,
the 52 weekly sums took 22 s and 34,475 reads, against 1.2 s. The same ticket says that a sum over at
most 8 chunks never waits for memory, so the owner may have to weigh that rule against this.

### For the owner to decide

Each of these was seen, and could hurt a user, but is documented or could be meant.

- **A pause throws away a summary's work** (NOTES.md's open question). A total of 16,384 chunks takes
  2.4 s. Paused every 1.2 s, it was unfinished after ten pauses and 81,358 reads. The ticket's purpose
  is to pause long calls, and the client gives no sign of the loss.
- **`paused` comes behind other calls' bytes.** For a client that read 1 MB/s beside one large slice of
  its own, it took 3.3 s. README.md says that the answer doesn't wait for another call.
- **Only a `pause` cuts a long round short.** Beside 255 `argmax` calls on a cached chunk of 1024x1024,
  `paused` took under 10 ms, `stats` and `cancel` 0.35 s, and a slice of one element 0.65 s. A `pause`
  behind 6,000 other commands waited for the round too, though one behind 1,000 didn't.
- **A slip in a client argument ends all of that client's calls.** `window=1e6`, the range `":1e3"` and
  `slice(0, 2)` are each sent as they are, and get `bye bad_command`. A paused probe was lost with them.
- **A short wide sum waits for a long one's whole block.** A sum of 9 frames of the array above took
  43 s behind one of 5,000. The owner has already accepted this.
- **Paused calls can fill the server.** With `--connections 2` and two paused calls, a third client got
  `bye full`. The owner has accepted this too.

### What else was tried

- About 23,000 random calls of all six kinds, on 1,400 servers, against a separate model in Python. They
  had 1 to 8 axes, odd chunk shapes, 1 to 16 readers, budgets down to the least allowed, and three
  connections at once with the same ids. Credit, pauses and cancels came at random, and some calls were
  finished with exact credit while the rest stayed paused. Every value was right and came once, the
  credit added up at all 66,000 `paused`, and `stats` ended at `calls=0 held=0`.
- Odd commands: CRLF, tabs, signs, huge numbers, lines of 1024 and 1025 bytes, binary, HTTP, a repeated
  pause, an id used again, and 2^60 of credit across a pause. All were answered as documented.
- A `pause` beside 31 busy connections, and beside 256 summaries with 64 readers: under 30 ms. The
  ticket's patch took 0.4 s once 16 probes were paused.
- 31 connections of 256 endless calls, paused and resumed for 25 s: a peak of 161 MiB with
  `--memory 512`. 256 slices of whole frames were no slower at once than in turn.
- A call resumed after a pause of 70 s finished. A shutdown beside a paused call said
  `bye shutting_down`, and exited with 0.
