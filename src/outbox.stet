// Writes to one client, and knows whether that client is still owed anything for a call.
//
// One that is may stop reading for as long as it likes. Any other gets `patience`.
import net
import tasks
import server/listener { Connection, EndReason }
import ./hub { SeatId, Shared }

// How long a client that's owed nothing may leave a reply unread, or a line unfinished.
pub const patience = 60s

// Nothing wakes a task when its bytes reach the client, so it has to look this often.
pub const poll_interval = 1s

// A client is away once a write of at most `max_write_size` has waited for `away_after`.
const away_after = 5s
const max_write_size = 256 << 10

// Pieces and the ends of calls are owed. Any other message is a reply.
pub type Kind = owed | reply

// `sent` counts bytes, and the last one that's owed is among the first `owed_until`.
pub type Outbox {
  pub readonly seat: SeatId,
  socket: net.ConnId,
  sent: Int = 0,
  owed_until: Int = 0,
}

pub fn Outbox.new(seat: SeatId, socket: net.ConnId) -> Outbox { Outbox { seat, socket } }

pub fn Outbox.owes(self) -> Bool { @owes_after(Net.bytes_written(@socket)) }

// The hub forgets a call when its end is taken for sending, but that end is owed until the client's
// system has it. A close could still lose it after it's among the `written` bytes.
fn Outbox.owes_after(self, written: Int) -> Bool {
  require written >= 0

  Shared.has_calls(@seat) or max(written - Net.unacked_bytes(@socket), 0) < @owed_until
}

// As with `Connection.send`, some of the bytes may be held back until `flush`.
pub fn Outbox.send(edit self, edit connection: Connection, kind: Kind, bytes: [u8]) {
  for part in bytes.chunks(max_write_size) {
    @sent = @sent.checked_add(part.size) else panic("no connection is sent 2^63 bytes")
    if kind is :owed { @owed_until = @sent }
    @wait_for_client(edit connection, open => open.send(part))
  }

  // A large write of held-back replies would hide from `watch` that the last end has arrived.
  if not Shared.has_calls(@seat) and @owes() { @flush(edit connection) }
}

// Call this before a read that may wait. That would flush too, but whatever is owed, it would give
// up after `patience`.
pub fn Outbox.flush(self, edit connection: Connection) {
  if Net.bytes_written(@socket) == @sent { return }
  @wait_for_client(edit connection, open => open.flush())
}

fn Outbox.wait_for_client(
  self,
  edit connection: Connection,
  write: fn(edit Connection) fails EndReason,
) {
  if not @owes() { return write(edit connection) }
  written = Net.bytes_written(@socket)  // Later, this would count bytes that are still waiting.
  connection.write_timeout = forever
  tasks.cancel_when(() => write(edit connection), () => @watch(written))
  connection.write_timeout = patience
}

// However the write ends, its client's calls can cause reads again.
unique type Absence { seat: SeatId } cleanup Shared.set_away(seat, false)

// Runs beside a write that has no time limit, and returns if it should be given up.
fn Outbox.watch(self, written: Int) {
  require written >= 0

  if tasks.sleep(away_after) is not :woke { return }
  _absence = Absence { seat: @seat }
  Shared.set_away(@seat, true)

  // The write itself wouldn't notice a client that has closed only its sending side.
  while @owes_after(written) {
    if tasks.limit_waits(poll_interval, () => Net.wait_for_close(@socket)) is not :timed_out {
      return
    }
  }

  _ = tasks.sleep(patience)
}
