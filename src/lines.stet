// Cuts a text for `show --line`. Only a line feed ends a line.

// Returns the text from the start of this line on, counting from 1, or none if there's no such
// line.
pub fn from_line(text: Str, line: Int) -> Str? {
  require line >= 1

  // What's left out is whole lines, and just those before this one.
  claim if result is some(rest) {
    rest.size <= text.size
      and text.bytes[text.size - rest.size..] == rest.bytes
      and line_starts_at(text.bytes, line, text.size - rest.size)
  }

  // Every line that has something on it can be opened.
  claim every at in 0..text.size {
    if line_at(text.bytes, at) == line { result is some(rest) and rest.size >= text.size - at }
  }

  var rest = text
  for reached in 1..line {
    invariant rest.size <= text.size and text.bytes[text.size - rest.size..] == rest.bytes
    invariant line_starts_at(text.bytes, reached, text.size - rest.size)

    rest = try rest.cut('\n').1
  }

  if rest.is_empty() and line > 1 { none } else { rest }
}

spec fn line_at(text: [u8], at: Int) -> Int {
  require 0 <= at <= text.size

  1 + text[..at].count(byte => byte == '\n')
}

spec fn line_starts_at(text: [u8], line: Int, at: Int) -> Bool {
  0 <= at <= text.size and line_at(text, at) == line and (at == 0 or text[at - 1] == '\n')
}
