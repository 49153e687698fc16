// Parses JSON that people write, with comments and trailing commas. Unlike std's parser, it keeps
// the position of every token, so that text can be inserted between them.
import json
import scan

pub type Shape = scalar | list | object

// A value, which takes up the bytes from `start` to `end` of the text.
pub data Node { shape: Shape, start: Size, end: Size, items: List<Item> = [] }

// An object's member, or a list's item. `comma` is the offset of the comma that follows it.
pub data Item { label: Label?, value: Node, comma: Size? }

// The `"name":` of a member. The name takes up the bytes from `start` to `end`, with its quotes.
pub data Label { name: Text, start: Size, end: Size, colon: Size }

pub fn Item.start(self) -> Size { @label?.start else @value.start }

// Returns a member's name. Don't call it on a list's item.
pub fn Item.name(self) -> Str {
  some(label) = @label else panic("an object's member has a name")
  label.name
}

const comments = scan.Comments { line: "//", open: "/*", close: "*/" }
const word_bytes = ascii_set_where(c => c is 'a'..='z' | 'A'..='Z' | '0'..='9' | '+' | '-' | '.')
const quote_or_escape = ascii_set("\"\\\n")

pub fn parse(text: Str) -> Node fails scan.ParseError {
  var input = scan.new(text, comments)
  _ = input.eat("\u{feff}")
  root = parse_value(edit input) catch TooDeep {} { fail input.error("it's nested too deeply") }
  input.expect_end()
  root
}

fn parse_value(edit input: scan.Scanner) -> Node {
  max_depth 1000

  _ = input.skip_to_token()
  start = input.offset()
  shape: Shape = if input.eat("[") { :list } else if input.eat("\{") { :object } else { :scalar }
  if shape == :scalar {
    skip_scalar(edit input)
    return Node { shape, start, end: input.offset() }
  }

  closer = if shape == :list { "]" } else { "}" }
  var items = List<Item>()
  while not input.eat_token(closer) {
    if items.last() is some(last) and last.comma is none {
      fail input.error("expected a comma or {closer}")
    }

    label: Label? = if shape == :object { parse_label(edit input) } else { none }
    value = parse_value(edit input)
    comma: Size? = if input.eat_token(",") { input.offset() - 1 } else { none }
    items.push(Item { label, value, comma })
  }

  Node { shape, start, end: input.offset(), items }
}

fn parse_label(edit input: scan.Scanner) -> Label {
  if input.skip_to_token() != '"' { fail input.error("expected a name in double quotes") }
  start = input.offset()
  name = parse_string(edit input)
  end = input.offset()
  input.expect_token(":")
  Label { name, start, end, colon: input.offset() - 1 }
}

fn skip_scalar(edit input: scan.Scanner) {
  if input.peek_byte() == '"' {
    _ = parse_string(edit input)
    return
  }

  start = input.offset()
  word = input.eat_while(word_bytes)
  if word is not "true" | "false" | "null" and json.Number.of(word) is none {
    fail input.error_at(start, "expected a value")
  }
}

fn parse_string(edit input: scan.Scanner) -> Text {
  start = input.offset()
  _ = input.eat("\"")
  loop {
    _ = input.eat_until_one_of(quote_or_escape)
    if input.eat("\"") { break }
    if not input.eat("\\") { fail input.error_at(start, "this string isn't closed") }
    _ = input.next()
  }

  json.unquote(input.text_since(start))
    else fail input.error_at(start, "this string has a bad escape or a control character")
}
