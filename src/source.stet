// A program's text, in the one form that the tokenizer and the counting of lines understand.

// It has no byte order mark, and only a line feed ends a line. Every offset is into this text.
pub type Source { pub readonly text: Text }

pub fn Source.new(contents: Str) -> Source {
  Source { text: contents.trim_prefix("\u{feff}").replace("\r\n", "\n").replace("\r", "\n") }
}

expect Source("\u{feff}a\r\nb\r\rc\n\r").text == "a\nb\n\nc\n\n"
