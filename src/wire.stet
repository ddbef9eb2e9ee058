// The protocol's commands and messages, which README.md describes.
import ./axis { Range }
import ./catalog { Array }
import ./hub { Stats }
import ./piece { Piece }
import ./plan { Kind, Plan, Query, Selector, Summary }
import ./session { Delivery, Pause }
import ./stream { CallId }

pub const max_line_size = 1024

pub type Command =
  | list
  | stats
  | open(id: CallId, credit: Int, query: Query)
  | grant(id: CallId, more: Int)
  | pause(id: CallId)
  | cancel(id: CallId)

pub fn parse_command(line: [u8]) -> Command? {
  words = (try line.utf8()).words().list()
  match words {
    ["list"] => :list
    ["stats"] => :stats
    ["slice", id, credit, array, ..] => {
      query = Query { array, selectors: try parse_selectors(words[4..]) }
      :open(try parse_id(id), try parse_credit(credit), query)
    }
    ["credit", id, more] => :grant(try parse_id(id), try parse_credit(more))
    ["pause", id] => :pause(try parse_id(id))
    ["cancel", id] => :cancel(try parse_id(id))
    [kind, id, credit, array, axes, ..] => {
      summary = Summary { kind: try Kind.from_name(kind), axes: try parse_axes(axes) }
      query = Query { array, selectors: try parse_selectors(words[5..]), summary }
      :open(try parse_id(id), try parse_credit(credit), query)
    }
    else => none
  }
}

// Whether any whole line of this input begins with the word `pause`.
pub fn has_pause(input: [u8]) -> Bool {
  end = input.find_last('\n') else return false
  input[..end].split('\n').any(line => line.words().first() is some(word) and word == "pause")
}

fn parse_id(word: Str) -> CallId? { u32.of(try word.parse_digits(10)) }

fn parse_credit(word: Str) -> Int? {
  if word.bytes.all(byte => byte.is_digit()) { parse_number(word) } else { none }
}

// Reads any whole number, so that a bad one costs the client only its call, and not its connection.
// One that doesn't fit becomes the nearest Int, which is past every limit too.
fn parse_number(word: Str) -> Int? {
  word.parse_int() catch problem {
    if problem is :malformed { return none }
    if word.starts_with("-") { Int.min_value() } else { Int.max_value() }
  }
}

fn parse_axes(word: Str) -> List<Int>? {
  var axes = List<Int>()
  for part in word.split(',') { axes.push(try parse_number(part)) }
  axes
}

fn parse_selectors(words: [Str]) -> List<Selector>? {
  var selectors = List<Selector>()
  for word in words { selectors.push(try parse_selector(word)) }
  selectors
}

fn parse_selector(word: Str) -> Selector? {
  (start, stop, step) = match word.split(':').list() {
    [index] => {
      start = try parse_number(index)
      return Selector { start, stop: start.saturating_add(1) }
    }
    [start, stop] => (start, stop, "")
    [start, stop, step] => (start, stop, step)
    else => return none
  }

  var selector = Selector {}
  if start != "" { selector.start = try parse_number(start) }
  if stop != "" { selector.stop = try parse_number(stop) }
  if step != "" { selector.step = try parse_number(step) }
  selector
}

pub fn arrays_message(arrays: [Frozen<Array>]) -> Text {
  var line = "arrays"
  for array in arrays {
    line.add(" {array.name}:{array.shape.text()}:{array.chunk.text()}")
  }

  line + "\n"
}

pub fn stats_message(stats: Stats) -> Text {
  "stats reads={stats.reads} calls={stats.calls} held={stats.held_bytes} cached={stats.cached_chunks}\n"
}

// Gives the coordinates of the whole result.
pub fn open_message(id: CallId, plan: Plan) -> Text {
  claim result == "open {id}" + spelled_ranges(plan.result_ranges()) + "\n"

  ranges = plan.show(plan.axes.map(axis => axis.range))
  "open {id}{ranges_text(ranges)}\n"
}

pub fn error_message(id: CallId, reason: Str) -> Text { "error {id} {reason}\n" }

// These say what README.md's messages are, byte by byte.
spec fn spelled_ranges(ranges: [Range]) -> [u8] {
  ranges.flat_map(range => " {range.start}:{stop_of(range)}:{range.step}".bytes)
}

// With this stop, Python's start:stop:step has just the range's indexes.
spec fn stop_of(range: Range) -> Int {
  claim Range.between(range.start, result, range.step) == range

  range.last() + 1
}

spec fn spelled_i32(value: i32) -> [u8] {
  claim result.size == 4 and i32.wrap(result.load_le32(0)) == value

  u32.wrap(value).le_bytes()
}

spec fn spelled_i64(value: Int) -> [u8] {
  claim result.size == 8 and if -(1 << 63) <= value < 1 << 63 { result.le_i64(0) == value }

  u64.wrap(value).le_bytes()
}

spec fn spelled_i128(value: i128) -> [u8] {
  claim result.size == 16
    and result.le_i64(8) is some(high)
    and high * (1 << 64) + result.load_le64(0) == value

  u64.wrap(value).le_bytes() + u64.wrap(value >> 64).le_bytes()
}

spec fn spelled_piece(id: CallId, piece: Piece) -> [u8] {
  place = " {piece.values.size()} {piece.offset}".bytes + spelled_ranges(piece.label) + "\n".bytes
  match piece.values {
    :of_i32(values) => "piece {id} i32".bytes + place + values.flat_map(value => spelled_i32(value))
    :of_i64(values) => "piece {id} i64".bytes + place + values.flat_map(value => spelled_i64(value))
    :of_i128(values) =>
      "piece {id} i128".bytes + place + values.flat_map(value => spelled_i128(value))
  }
}

spec fn spelled_delivery(delivery: Delivery) -> [u8] {
  pieces = delivery.pieces.flat_map(piece => spelled_piece(delivery.id, piece))
  if delivery.is_last { pieces + "done {delivery.id}\n".bytes } else { pieces }
}

pub spec fn spelled(deliveries: [Delivery]) -> [u8] {
  deliveries.flat_map(delivery => spelled_delivery(delivery))
}

pub spec fn spelled_pause(pause: Pause) -> [u8] {
  made = spelled_delivery(pause.delivery)
  if pause.delivery.is_last {
    made
  } else {
    made + "paused {pause.delivery.id} {pause.unspent}\n".bytes
  }
}

// The call's pieces, and then `done` or `paused`.
pub fn encode_pause(take pause: Pause) -> List<u8> {
  claim result == spelled_pause(old pause)

  (id, is_last) = (pause.delivery.id, pause.delivery.is_last)
  var out = encode([take pause.delivery])
  if not is_last { out.extend("paused {id} {pause.unspent}\n") }
  out
}

pub fn encode(deliveries: [Delivery]) -> List<u8> {
  claim result == spelled(deliveries)

  var size = 0
  for delivery in deliveries {
    for piece in delivery.pieces {
      size = size.checked_add(piece.bytes()) else panic("a batch fits in memory")
    }
  }

  // Growing by steps could take twice what the budget allows for.
  var out = List<u8>()
  out.reserve(size)
  for delivery in deliveries { put_delivery(edit out, delivery) }
  out
}

fn put_delivery(edit out: List<u8>, delivery: Delivery) {
  claim out == old out + spelled_delivery(delivery)

  for piece in delivery.pieces { put_piece(edit out, delivery.id, piece) }
  if delivery.is_last { out.extend("done {delivery.id}\n") }
}

fn put_piece(edit out: List<u8>, id: CallId, piece: Piece) {
  claim out == old out + spelled_piece(id, piece)

  kind = match piece.values {
    :of_i32(_) => "i32"
    :of_i64(_) => "i64"
    :of_i128(_) => "i128"
  }

  out.extend("piece {id} {kind} {piece.values.size()} {piece.offset}{ranges_text(piece.label)}\n")
  match piece.values {
    :of_i32(values) => put_i32s(edit out, values)
    :of_i64(values) => put_i64s(edit out, values)
    :of_i128(values) => put_i128s(edit out, values)
  }
}

fn put_i32s(edit out: List<u8>, values: [i32]) {
  claim out == old out + values.flat_map(value => spelled_i32(value))

  for value in values { out.put_le32(u32.wrap(value)) }
}

fn put_i64s(edit out: List<u8>, values: [Int]) {
  claim out == old out + values.flat_map(value => spelled_i64(value))

  for value in values { out.put_le64(u64.wrap(value)) }
}

fn put_i128s(edit out: List<u8>, values: [i128]) {
  claim out == old out + values.flat_map(value => spelled_i128(value))

  for value in values {
    out.put_le64(u64.wrap(value))
    out.put_le64(u64.wrap(value >> 64))
  }
}

fn ranges_text(ranges: [Range]) -> Text {
  claim result == spelled_ranges(ranges)

  var text = ""
  for range in ranges { text.add(" {range.start}:{range.last() + 1}:{range.step}") }
  text
}
