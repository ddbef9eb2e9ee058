import cli
import net
import tasks
import server/listener
import ./catalog
import ./talk

// Streams slices and sums of large generated arrays.
data Options is cli.Cli {
  listen: net.Address,  // where clients connect
  array: List<Text>,  // an array to serve, as NAME:SHAPE:CHUNK, such as heat:1000x512x512:16x64x64
}

// The exit code is 2 for a bad option, and 1 for any other failure.
fn main() {
  options = cli.read<Options>("slices")
  if options.array.is_empty() { fail cli.invalid("slices", "--array is needed") }
  arrays = catalog.parse(options.array) catch problem {
    fail cli.invalid("slices", "{problem.explanation()}")
  }

  address = options.listen
  has_listened = listener.serve(
    address.host,
    address.port,
    talk.options,
    port => Console.line("listening on {address.line_with_port(port)}"),
    connection => talk.handle_connection(edit connection, arrays),
    talk.send_goodbye,
  )
  if not has_listened { tasks.quit(1) }
}
