// The protocol's commands and messages, which README.md describes.
import ./catalog { Array }

pub const max_line_size = 1024

pub type Command = list

pub fn parse_command(line: [u8]) -> Command? {
  match (try line.utf8()).words().list() {
    ["list"] => :list
    else => none
  }
}

pub fn arrays_message(arrays: [Array]) -> Text {
  var line = "arrays"
  for array in arrays {
    line.add(" {array.name}:{array.shape.text()}:{array.chunk.text()}")
  }

  line + "\n"
}
