// Collects whole lines of output, wrapped to fit a terminal.
import unicode/wrapping

pub const width = 78

pub type Page { pub readonly lines: List<Text> = [] }

pub fn Page.new() -> Page { Page {} }

// Adds a paragraph. One that fits on a line keeps its spacing, so it can be a row of a table.
pub fn Page.say(edit self, text: Str) { @item("", text) }

// Adds a paragraph after a prefix, and indents the rest of its lines to match.
pub fn Page.item(edit self, prefix: Str, text: Str) {
  room = width - prefix.size
  if text.size <= room {
    @lines.push("{prefix}{text}")
    return
  }

  indent = " ".repeat(prefix.size)
  for index, row in wrapping.at_spaces(text, F64(room), word => F64(word.size)) {
    @lines.push(if index == 0 { "{prefix}{row}" } else { "{indent}{row}" })
  }
}

pub fn Page.gap(edit self) { @lines.push("") }
