// Handles one connection: it carries out commands, and writes its calls' pieces as they're made.
import net
import tasks
import server/listener
import ./budget { ConnectionCount }
import ./call { Credit }
import ./catalog { Array }
import ./hub { SeatId, Shared }
import ./outbox { Kind, Outbox }
import ./plan { Plan, Query }
import ./pool { PoolSize }
import ./stream { CallId }
import ./wire { Command }

// A round over cached chunks can take seconds, so it looks this often for a `pause`.
const look_interval = 10ms

pub fn options(connections: ConnectionCount, pool: PoolSize) -> listener.Options {
  listener.Options {
    max_connections: connections,
    files_per_connection: 0,
    memory_per_connection: budget.bytes_per_connection(pool),
    read_timeout: outbox.patience,
    write_timeout: outbox.patience,

    // By default, new connections with heavy work run one after another, and not side by side.
    queues_new_callers: false,
  }
}

// However the connection ends, its calls are dropped.
unique type Member { seat: SeatId } cleanup Shared.leave(seat)

pub fn handle_connection(edit connection: listener.Connection, arrays: [Frozen<Array>]) {
  // A connection acts only on its own seat, and has just two ways to take pieces from the hub.
  claim before run_command(_, seat, _) { Shared.join returned seat }
  claim before send_pieces(_, used) { Shared.join returned used.seat }
  claim never uses Shared.end_round except [send_pieces]
  claim never uses Shared.pause except [run_command]

  // So the pieces that a pause takes aren't lost.
  claim after run_command(_, _, _) returned (kind, answer) {
    Outbox.send(_, _, kind, answer) called
  }

  member = Member { seat: Shared.join() }
  var output = Outbox(member.seat, connection.socket)
  loop {
    // Commands that arrived together are all taken first, so that their calls can share reads.
    if not connection.buffered().has('\n') {
      send_pieces(edit connection, edit output)
      output.flush(edit connection)
    }

    connection.mark_idle()
    line = next_line(edit connection, output) else continue

    // A bad line closes the connection, since the client may be speaking some other protocol.
    command = wire.parse_command(line) else return connection.send("bye bad_command\n")
    (kind, answer) = run_command(command, member.seat, arrays) catch _ {
      return connection.send("bye id_in_use\n")
    }

    output.send(edit connection, kind, answer)
  }
}

// While this waits for a slow client, it holds only that client's own bytes, and no chunk.
fn send_pieces(edit connection: listener.Connection, edit output: Outbox) {
  // What's taken from the hub for this client is what's sent to it, once, and it counts as owed.
  claim before Shared.end_round(asked) { asked == old output.seat }
  claim before Outbox.send(_, _, kind, bytes) {
    kind is :owed and last Shared.end_round returned taken and bytes == wire.spelled(taken)
  }

  claim Shared.end_round.calls.size <= 1
  claim if succeeds { Outbox.send.calls.size == Shared.end_round.calls.size }

  seat = output.seat
  if not Shared.has_news(seat) { return }
  var looked_at = Clock.monotonic()
  for id in Shared.start_round(seat) {
    Shared.serve_from_memory(seat, id)
    if not tasks.yield_now() { fail listener.EndReason.draining }
    if Clock.monotonic() - looked_at >= look_interval {
      output.flush(edit connection)  // An earlier `paused` may have been held back.
      take_in_commands(edit connection, seat)

      // The pause will be news, so the other calls go on in the next round.
      if wire.has_pause(connection.buffered()) { break }
      looked_at = Clock.monotonic()
    }
  }

  batch = wire.encode(Shared.end_round(seat))
  output.send(edit connection, :owed, batch)
}

// Buffers what the client has sent, without waiting. Call `Outbox.flush` first.
fn take_in_commands(edit connection: listener.Connection, seat: SeatId) {
  event = connection.wait_for(hub.news_for(seat), 0s, () => false)
  if event is :peer_closed { fail listener.EndReason.closed }
}

// Returns none if there's news first, or if the client stops being owed anything.
fn next_line(edit connection: listener.Connection, output: Outbox) -> List<u8>? {
  claim before listener.Connection.read_line_or(open, _, _, _) {
    last Outbox.owes returned is_owed
      and open.idle_timeout == forever
      and if is_owed {
        open.evict_when_full is :never and open.read_timeout == forever
      } else {
        open.evict_when_full is :any_idle and open.read_timeout == 60s
      }
  }

  seat = output.seat
  news = hub.news_for(seat)
  is_owed = output.owes()

  // A notebook may be silent for hours, while it waits for a sum or its owner thinks. It only loses
  // its place if it's owed nothing, and another needs it.
  connection.idle_timeout = forever
  connection.evict_when_full = if is_owed { :never } else { :any_idle }
  connection.read_timeout = if is_owed { forever } else { outbox.patience }

  // While there's news, `read_line_or` returns without looking at the socket. Sums over cached
  // chunks can keep that up for minutes, so this takes in any commands that have arrived.
  if Shared.has_news(seat) and not connection.buffered().has('\n') {
    take_in_commands(edit connection, seat)
  }

  if Shared.has_calls(seat) or not is_owed {
    return connection.read_line_or(wire.max_line_size, news, () => Shared.has_news(seat))
  }

  // All that's owed is on its way, and nothing else would say when it has arrived.
  tasks.cancel_when(
    () => connection.read_line_or(wire.max_line_size, news, () => not output.owes()),
    () => {
      while tasks.sleep(outbox.poll_interval) is :woke { news.wake_all() }
    },
  )
}

// An error for such an id would read as the end of the call that's using it.
data IdInUse {}

// Returns the answer, which is empty if there's none.
fn run_command(command: Command, seat: SeatId, arrays: [Frozen<Array>]) -> (Kind, List<u8>)
    fails IdInUse {
  // A call gets the plan and the credit that its client asked for.
  claim before Shared.grant(used, id, more) { used == seat and command == :grant(id, more) }
  claim before Shared.open(used, id, planned, credit) {
    used == seat
      and any Plan.new(_, query) returned made {
        planned == made and command == :open(id, credit, query)
      }
  }

  claim Shared.grant.calls.size <= 1

  // Only `pause` pauses a call, and its answer has just what the hub gave up.
  claim before Shared.pause(used, id) { used == seat and command == :pause(id) }
  claim Shared.pause.calls.size <= 1
  claim if succeeds and command is :pause(_) {
    result.0 is :owed
      and last Shared.pause returned taken
      and if taken is some(pause) {
        result.1 == wire.spelled_pause(pause)
      } else {
        result.1.is_empty()
      }
  }

  (kind, text): (Kind, Text) = match command {
    :list => (:reply, wire.arrays_message(arrays))
    :stats => (:reply, wire.stats_message(Shared.stats()))
    :open(id, credit, query) => (:reply, open(seat, id, credit, query, arrays))
    :grant(id, more) => if Credit.of(more) is some(credit) and Shared.grant(seat, id, credit) {
      (:reply, "")
    } else {
      stop(seat, id, "too_much_credit")
    }
    :pause(id) => return (:owed, wire.encode_pause(Shared.pause(seat, id) else return (:owed, [])))
    :cancel(id) => stop(seat, id, "canceled")
  }

  (kind, text.into_bytes())
}

fn open(seat: SeatId, id: CallId, offered: Int, query: Query, arrays: [Frozen<Array>]) -> Text
    fails IdInUse {
  if Shared.is_open(seat, id) { fail IdInUse {} }
  planned = Plan.new(arrays, query) catch problem { return wire.error_message(id, problem.name) }
  credit = Credit.of(offered) else return wire.error_message(id, "too_much_credit")
  reply = wire.open_message(id, planned)
  Shared.open(seat, id, planned, credit) catch problem {
    return wire.error_message(id, problem.name)
  }

  reply
}

// A call that has already ended isn't ended again.
fn stop(seat: SeatId, id: CallId, reason: Str) -> (Kind, Text) {
  claim last Shared.cancel(seat, id) returned was_open
    and if was_open {
      result.0 is :owed and result.1 == "error {id} {reason}\n"
    } else {
      result.1 == ""
    }

  if Shared.cancel(seat, id) { (:owed, wire.error_message(id, reason)) } else { (:reply, "") }
}

// The listener calls this whenever a connection ends, unless handle_connection returned normally.
pub fn send_goodbye(socket: net.Conn, reason: listener.EndReason) {
  word = match reason {
    :full => "full"
    :draining => "shutting_down"
    :idle => "timed_out"
    :too_long => "line_too_long"
    :stopped(_) | :closed | :aborted => return
  }

  _ = Net.write(socket, "bye {word}\n")
}
