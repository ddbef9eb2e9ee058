must only panic explicitly

import cli
import net
import tasks
import server/listener
import ./budget { Budget, ConnectionCount, Load, Mebibytes, ReaderCount }
import ./catalog { Array }
import ./hub { Hub, Shared }
import ./readers
import ./talk

// Streams slices and summaries of large generated arrays.
data Options is cli.Cli {
  listen: net.Address,  // where clients connect
  array: List<Text>,  // an array to serve, as NAME:SHAPE:CHUNK, such as heat:1000x512x512:16x64x64
  memory: Mebibytes = 1024,  // the memory budget, in MiB
  connections: ConnectionCount = 32,  // how many clients may be connected at once
  readers: ReaderCount = 4,  // how many chunks may be read at once
  read_delay: Duration = 0s,  // extra time for each read, to stand in for slow storage
}

fn Options.arrays(self) -> List<Frozen<Array>> {
  catalog.parse(@array) catch problem { fail cli.invalid("slices", "{problem.explanation()}") }
}

fn Options.budget(self, arrays: [Frozen<Array>]) -> Budget {
  largest =
    arrays.max_by(array => array.chunk.volume) else fail cli.invalid("slices", "--array is needed")
  load = Load { connections: @connections, readers: @readers, largest_chunk: largest.chunk.volume }
  divided = budget.divide(@memory, load) catch short {
    fail cli.invalid("slices", advice(short.advised))
  }

  if @memory < load.advised() { Log.line("warning: {advice(load.advised())}") }
  divided
}

fn advice(mebibytes: Int) -> LogLine {
  "--memory has to be at least {mebibytes} for these connections, readers and chunks, or even a lone call may read its chunks many times"
}

// The exit code is 2 for a bad option, and 1 for any other failure.
fn main() {
  options = cli.read<Options>("slices")
  arrays = options.arrays()
  Budget { pool, cache_bytes } = options.budget(arrays)
  address = options.listen
  with Shared = Hub.new(pool, cache_bytes) {
    has_listened = listener.serve(
      address.host,
      address.port,
      talk.options(options.connections, pool),
      port => Console.line("listening on {address.line_with_port(port)}"),
      connection => talk.handle_connection(edit connection, arrays),
      talk.send_goodbye,
      background: () => readers.run(options.readers, options.read_delay),
    )
    if not has_listened { tasks.quit(1) }
  }
}
