// What all the scenes share. A scene runs the real main on a simulated network and clock.
import server/scenarios { write_bytes, write_bytes_until }
import ../main
import ../model
import ../transcript { Transcript }

// Every scene's server has an array named heat. The huge one is README.md's.
pub table Heat | description: Str {
  small        | "heat:20x30x10:4x8x5"
  huge         | "heat:100000x4096x4096:16x64x64"
}

// The small one's, for the model.
pub const extents: List<Int> = [20, 30, 10]

// A call on the huge one, and its results.
pub const small_sum = "sum 2 2 heat 0 :1000 5 0:2\n"
pub const small_sum_cells: List<model.Cell> = [([5, 0], -12345415964), ([5, 1], -5548273331)]

pub const long_array: List<Str> = ["--array", "long:100000:8192"]

// Commands whose replies come to about this size, since each is 44 bytes beside `long_array`.
pub fn lists(kibibytes: Int) -> Text { "list\n".repeat(kibibytes * 24) }

pub fn with_server(heat: Heat, settings: [Str], scene: fn()) {
  usual: List<Str> = ["--listen", "127.0.0.1:8090", "--array", heat.description]
  scenarios.run(main.main, settings: usual + settings, scene)
}

// Sends text on the named connection, which stays open, and returns what arrives within a second.
pub fn send(connection: Str, text: Str) -> Text {
  write_bytes(connection, text, 1s).bytes().utf8_lossy()
}

pub fn call(connection: Str, text: Str) -> Transcript {
  transcript.parse(write_bytes(connection, text, 1s).bytes())
}

// Returns what call 1 was sent, once it's done or a minute has passed.
pub fn call_until_done(connection: Str, text: Str) -> List<model.Cell> {
  reply = write_bytes_until(connection, text, 1m, so_far => so_far.bytes().ends_with("done 1\n"))
  transcript.parse(reply.bytes()).of(1)
}

// One of the numbers in `stats`.
pub fn counter(name: Str) -> Int {
  words = send("watcher", "stats\n").words().map(word => copy word)
  words.filter_map(word => word.strip_prefix("{name}=")?.to_int()).first() else panic("no {name}")
}

// Call 1's values, in order of coordinates.
pub fn values_of(sent: Transcript) -> List<Int> { sent.of(1).map(cell => cell.1) }
