// The arrays that the server offers, as the operator describes them.
import ./shape { Shape }

pub const max_chunk_volume = 1 << 20
const max_name_size = 64

pub data Array { name: Text, shape: Shape, chunk: Shape }
  where shape.sides.size == chunk.sides.size, chunk.volume <= max_chunk_volume

pub type Problem = malformed | different_ranks | chunk_too_large | repeated_name

pub table Problem.explanation(self) -> Literal {
  :malformed       => "--array takes NAME:SHAPE:CHUNK, with up to 8 axes, 2^31 elements on each and 2^60 in all"
  :different_ranks => "an array and its chunks must have the same number of axes"
  :chunk_too_large => "a chunk can have at most 2^20 elements"
  :repeated_name   => "two arrays have the same name"
}

// Reads descriptions such as "heat:1000x512x512:16x64x64".
pub fn parse(descriptions: [Text]) -> List<Frozen<Array>> fails Problem {
  var arrays = List<Frozen<Array>>()
  for description in descriptions {
    array = parse_array(description)
    if arrays.any(other => other.name == array.name) { fail :repeated_name }
    arrays.push(Frozen.of(array))
  }

  arrays
}

pub fn parse_array(description: Str) -> Array fails Problem {
  [name, shape_text, chunk_text] = description.split(':').list() else fail :malformed
  shape = Shape.parse(shape_text) else fail :malformed
  chunk = Shape.parse(chunk_text) else fail :malformed
  if not is_name(name) { fail :malformed }
  if shape.sides.size != chunk.sides.size { fail :different_ranks }
  if chunk.volume > max_chunk_volume { fail :chunk_too_large }
  Array { name, shape, chunk }
}

fn is_name(text: Str) -> Bool {
  1 <= text.size <= max_name_size
    and text.bytes.all(byte => byte.is_letter() or byte.is_digit() or byte is '_' | '-' | '.')
}

expect parse(["a:10x10:4x4", "b.2:7:9"]).map(array => array.shape.volume) == [100, 7]
expect parse([each("a:10", ":1:1", "a b:1:1", "a:1:0", "a:1:1:1")]) fails :malformed
expect parse(["a:10x10:4"]) fails :different_ranks
expect parse(["a:5000x5000:1025x1024"]) fails :chunk_too_large
expect parse(["a:1:1", "a:2:2"]) fails :repeated_name
