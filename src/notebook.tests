// A client for scenes. Unlike `scenarios.write_bytes`, it can send without reading anything.
import net
import tasks
import ./transcript { Message, Transcript }

pub type Notebook { pub socket: net.Conn, received: List<u8> = [] }

pub fn Notebook.new(commands: Str) -> Notebook {
  notebook = Notebook { socket: net.connect("127.0.0.1", 8090) catch _ { panic("it's listening") } }
  notebook.send(commands)
  notebook
}

// If the server has closed the connection, that shows in what's read.
pub fn Notebook.send(self, commands: Str) { _ = Net.write(@socket, commands) }

// Returns false if the connection has ended, or nothing came for ten seconds.
pub fn Notebook.receive(edit self, max_bytes: Int = 1 << 16) -> Bool {
  tasks.limit_waits(10s, () => Net.read(@socket, edit @received, max_bytes)) is :ok(_)
}

pub fn Notebook.next_message(edit self) -> Message? {
  loop {
    if transcript.first_message(@received) is some((message, size)) {
      @received.remove_range(0, size)
      return message
    }

    if not @receive() { return none }
  }
}

// Reads until nothing more comes.
pub fn Notebook.catch_up(edit self) -> Transcript {
  while @receive() {}
  transcript.parse(@received)
}

// Reads until a line that begins with `start` has come.
pub fn Notebook.read_through(edit self, start: Str) {
  loop {
    message = @next_message() else panic("the line never came")
    if message is :line(line) and line.starts_with(start) { return }
  }
}

// Asks for `stats`, whose answer has to be the next message.
pub fn Notebook.count_reads(edit self) -> Int {
  @send("stats\n")
  some(:line(line)) = @next_message() else panic("no answer came")
  line.words().get(1)?.strip_prefix("reads=")?.to_int() else panic("that isn't the answer")
}
