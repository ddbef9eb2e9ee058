// Reads what a server sent, as README.md tells a client to.
import ./model { Cell, Selection }

pub data Piece { id: Int, label: Selection, offset: Int, values: List<Int> }

pub type Message = line(Text) | piece(Piece)

// Returns the first message and its size in bytes, if all of it has arrived.
pub fn first_message(bytes: [u8]) -> (Message, Int)? {
  (head, after) = bytes.cut('\n')
  rest = try after
  line = head.utf8_lossy()
  words = line.words().list()
  ["piece", id, kind, count, offset, ..] = words else return (:line(line), head.size + 1)
  width = if kind == "i64" { 8 } else { 4 }
  size = number(count) * width
  if rest.size < size { return none }
  values =
    rest[..size].chunks(width).map(value => value.le_i64(0) else Int(i32.wrap(value.load_le32(0))))
  label = words[5..].map(range => {
    ends = range.split(':').map(number)
    model.indexes(ends[0], ends[1], ends[2])
  })

  (:piece(Piece { id: number(id), label, offset: number(offset), values }), head.size + 1 + size)
}

fn number(word: Str) -> Int { word.to_int() else panic("not a number") }

pub data Transcript { lines: List<Text> = [], cells: Map<Int, List<Cell>> = Map() }

// `lines` has all but the pieces. A piece that has only partly arrived is left out.
pub fn parse(bytes: [u8]) -> Transcript {
  var transcript = Transcript {}, rest = bytes
  while first_message(rest) is some((message, size)) {
    rest = rest[size..]
    match message {
      :line(line) => transcript.lines.push(line)
      :piece(Piece { id, label, offset, values }) => {
        if transcript.lines.has("done {id}") { panic("a piece came after its call's end") }
        transcript.cells.get_or_insert(id, []).append(model.cells(label, offset, values))
      }
    }
  }

  transcript
}

// What one call was sent, in order of coordinates.
pub fn Transcript.of(self, id: Int) -> List<Cell> { (@cells.get(id) else return []).sorted() }
