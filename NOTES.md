# Notes

## Open questions
SPEC.md is a brief, so these are decisions that the owner may want to change.

- **What's in a generated array?** Signed 32-bit integers that depend only on the array's name and
  the coordinates, so a client can check any answer. There are no floats, and the only summary is
  the sum along one axis.
- **Is "the most ready calls" absolute?** No. Taken literally, it would let popular slices hold up
  a lone call forever. So one read in four goes to the call that has waited longest.
- **Who may connect?** Anyone who can reach the port. The brief names no accounts, and the data is
  generated, so there's no sign-in and no TLS.

## Rules that must always hold
1. I get every element that I asked for exactly once, labeled with its right coordinates.
2. My sums are exact, whatever order the chunks were read in.
3. I'm never sent more values than I've given credit for.
4. A stream that's out of credit, or a notebook that has stopped reading, never holds memory that
   my call needs in order to go on.
5. The server stays within its memory budget, however large or many the calls are.
6. Calls that are ready for the same chunk share one read of it, and the most wanted chunk is read
   first, but no ready call waits forever.

## Other rules that a user would notice
- A single index keeps its axis, with a length of 1. Only a sum drops an axis.
- Credit or a cancel for a call that isn't open is ignored, since it may have crossed with `done`.
- A canceled call's pieces that haven't been taken for sending are dropped.
- Closing either side of a connection ends its calls, so keep it open until `done`.
- The server takes no commands from a client while it waits to write to it. A client that reads
  nothing for 60 s while there's something to write is disconnected, so pause by withholding credit.
- A call may be out of credit for any length of time. It keeps one of its connection's 256 places,
  and its connection keeps one of the server's.
- When the server is full, a new client takes the place of an idle one that has no calls open.
  If there's none, it's told `bye full`.
- A shutdown doesn't wait for calls. One that hasn't had `done` is incomplete.
- A call takes a chunk out of order only if it's not partway through another block, and if that
  leaves what it's owed in at most 32 spans. Otherwise it gets that chunk later.
