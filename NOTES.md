# Notes

README.md explains the words that are used here, such as credit, block, turn, short and wide.

## Rules that must always hold
1. I get every result that I asked for exactly once, labeled with its right coordinates.
2. My summaries are exact, and the same in any order of reads, with any credit and any chunk shape.
   Of two equal peaks, I'm pointed to the one with the lower position. A summary starts at once and is
   never refused for its size, and each of its results is sent only once it's final.
3. Each value costs one credit, and I'm never sent more values than I've given credit for.
4. A call that's out of credit, or a notebook that has stopped reading, never holds memory, or a
   place in a queue, that my call needs in order to go on. A notebook that's away holds up no other
   connection's calls, and soon causes no more reads.
5. The server stays within its memory budget, however large or many the calls are. All that a
   running result needs counts against it.
6. Calls that are ready for the same chunk share one read of it, unless that would break rule 8 and
   the cache doesn't keep it for them. The most wanted chunk is read first, but no ready call waits
   forever.
7. Every call that I give its credit and read does finish. However long I'm away, I get every piece
   and the end of every call, while the server and my connection stay up.
8. Another notebook can't stall mine, however many calls it has, and even if it piles them onto the same
   chunks, cached or not. While one of my calls is stuck, it doesn't get two turns before I get one.
9. Only summaries with over 512 results wait for memory, and only for calls on their own connection
   that will give it back with no more credit. Short ones wait only for short ones, and wide ones for
   wide ones. In each queue they get it in the order that they began to wait, whatever their kinds.
10. The answer to a `pause` waits for no read and no other call, though it follows any bytes that are
    already on their way. The pieces that its call has already made come first, and if they finish it, it
    gets `done` and no `paused`. At each `paused`, the values that I've been sent and the credit that I've
    been handed back add up to the credit that I gave before that `pause`. I then get no values of that
    call, and no read begins for it, until I give it credit.
11. The client gives me my own call's values or an error, and a slip in one call costs me no other.
12. At the budget that the server advises, my lone slice or short summary reads each chunk once, if it has
    credit for all its results. Below that budget, the server warns.

## Other rules that a user would notice

### Commands
- A single index keeps its axis, with a length of 1. Only a summary drops axes.
- A step over 2^31 selects just its start, and labels give it as 2^31.
- A credit, index, step or axis that's too large costs at most its call. A signed credit, or an id
  of 2^32 or more, is a `bad_command`.
- A new call is refused with `too_much_credit` only if its query is good, and with `too_many_calls` only
  if its credit is good too.
- Words may be separated by tabs or by several spaces, and a line may end with a carriage return before
  its line feed.
- A read that began before a pause still ends, and its chunk goes to the cache and to other calls.
- A canceled call's pieces that haven't been taken for sending are dropped.
- `held` in `stats` counts values, and not a share that has been set aside but not yet used.

### Connections
- The server takes no commands from a client while it waits to write to it. So one that sends more
  than the sockets hold, without reading, waits until it reads. The Python client reads for you.
- A refusal is a reply, and isn't owed, so a client that ignores those can't keep a newcomer out.
- A shutdown doesn't wait for calls. One that hasn't had `done` is incomplete.

### The Python client
- `pause()` doesn't wait for its answer. Taking even a piece that had already come resumes the call.
- A thread has the client only while it's inside one of its methods, so not between two pieces of a
  loop. `close()` is refused too while another thread has it.
- The client judges the whole command, as the server does. So `"0 0"` still passes for two ranges.
  A line break is a line feed or a carriage return.

### The order of reads
- A call *lacks a chunk* if it's stuck, or could use one read ahead. So a notebook's turn may be a
  read ahead for a call that has waited longer than its stuck ones. If no call is stuck, a fourth read is
  nobody's turn, and reads ahead for the longest waiting call.
- A call takes a chunk out of order only if it's not partway through another block, and if that
  leaves what it's owed in at most 32 spans. Otherwise it gets that chunk later.

### Shares of the pool
- A summary's share is what its credit allows of the rest of its next block, less its own 4 KiB.
  So with credit for at most 448 results, or blocks that small, it never waits. That's 224 if each
  result covers over 2^32 elements. A short one's share doesn't shrink for its last pass.
- A share has to leave as much again in the pool, or a quarter of the pool. But if no other short
  summary has one, the first short one takes what there is, so other calls can't keep it waiting. So does
  the first wide one. Beside a wide one's share, a short one takes half of what there is.
- A wide summary of 9 chunks may wait for all of a long one's block on the same connection, unless that
  one is paused.
- A summary that's given more credit partway through a block goes to the back of its queue after its
  current pass, if it then needs a larger share and that doesn't fit.
