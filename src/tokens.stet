// Splits a program's text into tokens.
import scan
import ./source { Source }

pub type Kind = name | keyword | number | message | symbol | end

// A message's text includes its quotes, so it's never mistaken for a keyword or a symbol.
pub data Token { kind: Kind, text: Text, offset: Size }

// A mistake in a program's text, at a byte offset.
pub data SyntaxError { offset: Size, message: Text }

const keywords: List<Text> = [
  "fun", "if", "then", "else", "let", "in", "case", "of", "and", "or", "not", "true", "false",
  "error", "delay", "force",
]

// A symbol comes before any shorter one that it starts with.
const symbols: List<Text> = [
  "->", "::", "==", "!=", "<=", ">=", "<", ">", "=", "+", "-", "*", "/", "%", "(", ")", "[", "]",
  ",", "|", "!",
]

const word_bytes = ascii_set_where(c => c is 'a'..='z' | 'A'..='Z' | '0'..='9' | '_')

// The last token is always the end.
pub fn split(source: Source) -> List<Token> {
  var input = scan.new(source.text, scan.Comments { line: "#" }), tokens = List<Token>()
  while input.skip_to_token() is not none {
    offset = input.offset()
    kind = eat_token(edit input) catch Unreadable(problem) {
      fail SyntaxError { offset, message: problem.message }
    }

    tokens.push(Token { kind, text: input.text_since(offset), offset })
  }

  tokens.push(Token { kind: :end, text: "", offset: source.text.trim_end().size })
  tokens
}

table Unreadable | message: Str {
  bad_number     | "a name can't start with a digit"
  open_message   | "a message needs a closing quote on its line, and can't hold a control character"
  bad_character  | "this character isn't part of the language"
}

fn eat_token(edit input: scan.Scanner) -> Kind {
  word = input.eat_while(word_bytes)
  if not word.is_empty() { return word_kind(word) }
  if input.eat("\"") {
    _ = input.eat_chars_while(c => c != '"' and c >= ' ' and not c.is_unsafe_to_print())
    if not input.eat("\"") { fail Unreadable.open_message }
    return :message
  }

  for symbol in symbols {
    if input.eat(symbol) { return :symbol }
  }

  fail Unreadable.bad_character
}

fn word_kind(word: Str) -> Kind {
  if word.bytes.all(byte => byte.is_digit()) { return :number }
  if word[0].is_digit() { fail Unreadable.bad_number }
  if keywords.any(keyword => keyword == word) { :keyword } else { :name }
}

pub fn Token.description(self) -> Text {
  if @kind is :end { "the end of the file" } else { "`{@text}`" }
}

test "tokens are split without spaces, and comments are skipped" {
  found = split(Source("if x1<=-20#no\n::\"a # b\""))
  expect found.map(token => token.text) == ["if", "x1", "<=", "-", "20", "::", "\"a # b\"", ""]
  expect found.map(token => token.kind)
    == [:keyword, :name, :symbol, :symbol, :number, :symbol, :message, :end]
}

expect split(Source("1 2x")) fails SyntaxError { offset: 2, .. }
expect split(Source("a \"b\nc\"")) fails SyntaxError { offset: 2, .. }
expect split(Source("a é")) fails SyntaxError { offset: 2, .. }
