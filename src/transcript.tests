// Reads what a server sent, as README.md tells a client to.
import ./model { Cell }

pub data Transcript { lines: List<Text> = [], cells: Map<Int, List<Cell>> = Map() }

// `lines` has all but the pieces. A piece that has only partly arrived is left out.
pub fn parse(bytes: [u8]) -> Transcript {
  var transcript = Transcript {}, rest = bytes
  while rest.cut('\n') is (head, some(after)) {
    line = head.utf8_lossy()
    words = line.words().list()
    rest = after
    ["piece", id, kind, count, offset, ..] = words else {
      transcript.lines.push(line)
      continue
    }

    if transcript.lines.has("done {id}") { panic("a piece came after its call's end") }
    width = if kind == "i64" { 8 } else { 4 }
    size = number(count) * width
    if rest.size < size { break }
    values = rest[..size].chunks(width)
      .map(value => value.le_i64(0) else Int(i32.wrap(value.load_le32(0))))
    label = words[5..].map(range => {
      ends = range.split(':').map(number)
      model.indexes(ends[0], ends[1], ends[2])
    })

    transcript.cells.get_or_insert(number(id), [])
      .append(model.cells(label, number(offset), values))
    rest = rest[size..]
  }

  transcript
}

fn number(word: Str) -> Int { word.to_int() else panic("not a number") }

// What one call was sent, in order of coordinates.
pub fn Transcript.of(self, id: Int) -> List<Cell> { (@cells.get(id) else return []).sorted() }
