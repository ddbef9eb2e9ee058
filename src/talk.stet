// Handles one connection.
import net
import server/listener
import ./catalog { Array }
import ./wire

pub const options: listener.Options = listener.Options { files_per_connection: 0 }

pub fn handle_connection(edit connection: listener.Connection, arrays: [Array]) {
  loop {
    connection.mark_idle()
    line = connection.read_line(wire.max_line_size)

    // A bad line closes the connection, since the client may be speaking some other protocol.
    command = wire.parse_command(line) else return connection.send("bye bad_command\n")
    match command {
      :list => connection.send(wire.arrays_message(arrays))
    }
  }
}

// The listener calls this whenever a connection ends, unless handle_connection returned normally.
pub fn send_goodbye(socket: net.Conn, reason: listener.EndReason) {
  word = match reason {
    :full => "full"
    :draining => "shutting_down"
    :idle => "timed_out"
    :too_long => "line_too_long"
    :stopped(_) | :closed | :aborted => return
  }

  _ = Net.write(socket, "bye {word}\n")
}
