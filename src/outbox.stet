// Writes to one client, and knows whether that client is still owed anything for a call.
//
// One that is may stop reading for as long as it likes. Any other gets `patience`.
import net
import tasks
import server/listener { Connection, EndReason }
import ./hub { SeatId, Shared }

// How long a client that's owed nothing may leave a reply unread, or a line unfinished.
pub const patience = 60s

// Nothing wakes a task when its bytes reach the client, so it has to look this often.
pub const poll_interval = 1s

// A client is away once a write of at most `max_write_size` has waited for `away_after`.
const away_after = 5s
const max_write_size = 256 << 10

// Pieces, `paused` and the ends of calls are owed. Any other message is a reply.
pub type Kind = owed | reply

// `sent` counts bytes, and the last one that's owed is among the first `owed_until`.
pub type Outbox {
  pub readonly seat: SeatId,
  socket: net.ConnId,
  pub readonly sent: Int = 0,
  pub readonly owed_until: Int = 0,
}
  claim 0 <= @owed_until <= @sent

pub fn Outbox.new(seat: SeatId, socket: net.ConnId) -> Outbox { Outbox { seat, socket } }

pub fn Outbox.owes(self) -> Bool {
  claim last Net.bytes_written returned written
    and Outbox.owes_after(written: written) returned result

  @owes_after(Net.bytes_written(@socket))
}

// The hub forgets a call when its end is taken for sending, but that end is owed until the client's
// system has it. A close could still lose it after it's among the `written` bytes.
fn Outbox.owes_after(self, written: Int) -> Bool {
  require written >= 0
  claim last Shared.has_calls(@seat) returned has_calls
    and if has_calls {
      result
    } else {
      last Net.unacked_bytes returned unacked
        and result == (@owed_until > 0 and written - unacked < @owed_until)
    }

  Shared.has_calls(@seat) or max(written - Net.unacked_bytes(@socket), 0) < @owed_until
}

// As with `Connection.send`, some of the bytes may be held back until `flush`.
pub fn Outbox.send(edit self, edit connection: Connection, kind: Kind, bytes: [u8]) {
  claim @seat == old @seat

  // Every byte that's owed is counted. A reply neither adds to that nor clears it.
  claim if succeeds {
    @sent == old @sent + bytes.size
      and @owed_until == if kind is :owed and bytes.size > 0 { @sent } else { old @owed_until }
  }

  claim before Connection.send(open, _) { waits_if_owed(open) }

  for part in bytes.chunks(max_write_size) {
    @sent = @sent.checked_add(part.size) else panic("no connection is sent 2^63 bytes")
    if kind is :owed { @owed_until = @sent }
    @wait_for_client(edit connection, open => open.send(part))
  }

  // A large write of held-back replies would hide from `watch` that the last end has arrived.
  if not Shared.has_calls(@seat) and @owes() { @flush(edit connection) }
}

// Call this before a read that may wait. That would flush too, but whatever is owed, it would give
// up after `patience`.
pub fn Outbox.flush(self, edit connection: Connection) {
  claim before Connection.flush(open) { waits_if_owed(open) }

  if Net.bytes_written(@socket) == @sent { return }
  @wait_for_client(edit connection, open => open.flush())
}

spec fn waits_if_owed(connection: Connection) -> Bool {
  last Outbox.owes returned false or connection.write_timeout == forever
}

fn Outbox.wait_for_client(
  self,
  edit connection: Connection,
  write: fn(edit Connection) fails EndReason,
) {
  if not @owes() { return write(edit connection) }
  written = Net.bytes_written(@socket)  // Later, this would count bytes that are still waiting.
  connection.write_timeout = forever
  tasks.cancel_when(() => write(edit connection), () => @watch(written))
  connection.write_timeout = patience
}

// However the write ends, its client's calls can cause reads again.
unique type Absence { seat: SeatId } cleanup Shared.set_away(seat, false)

// Runs beside a write that has no time limit, and returns if it should be given up.
fn Outbox.watch(self, written: Int) {
  require written >= 0

  // It gives up only if it's canceled, or the client has closed or is owed nothing.
  claim has_slept(5s) returned false
    or last Outbox.owes_after returned false
    or (last Net.wait_for_close returned event and event is not :timed_out)

  // For as long as it waits after the first 5 s, the hub knows that the client is away.
  claim before Net.wait_for_close(_) {
    last Shared.set_away(seat, is_away) returned _ and seat == @seat and is_away
  }

  if not has_slept(away_after) { return }
  _absence = Absence { seat: @seat }
  Shared.set_away(@seat, true)

  // The write itself wouldn't notice a client that has closed only its sending side.
  while @owes_after(written) {
    if tasks.limit_waits(poll_interval, () => Net.wait_for_close(@socket)) is not :timed_out {
      return
    }
  }

  _ = tasks.sleep(patience)
}

// Returns false if it was canceled. A claim can ask about this, though not about `tasks.sleep`.
fn has_slept(time: Duration) -> Bool { tasks.sleep(time) is :woke }
