// How an object or a list is laid out, and how to add to it in the same way.
import json
import ./splice { Insertion }
import ./syntax { Item, Node }

// The whitespace around a comma or a colon. A line break comes with the indentation after it.
pub data Spaces { before: Text = "", after: Text = " " }

pub data Style {
  open: Text = " ",   // after the opening bracket
  close: Text = " ",  // before the closing one
  comma: Spaces = Spaces {},
  colon: Spaces = Spaces {},
  has_trailing_comma: Bool = false,
  label_width: Int = 0,  // what `"name": ` is padded to, where values are lined up
}

// Returns the node's own style. What it has too few items to show is taken from `neighbor`.
pub fn of(text: Str, node: Node, neighbor: Style = Style {}) -> Style {
  first = node.items.first() else return neighbor
  last = node.items[node.items.size - 1]
  last_end = if last.comma is some(comma) { comma + 1 } else { last.value.end }
  colons = node.items.filter_map(item => {
    label = try item.label
    spaces_around(text, label.end, label.colon, item.value.start)
  })

  var style = Style {
    open: without_comments(text[node.start + 1..first.start()]),
    close: without_comments(text[last_end..node.end - 1]),
    colon: usual(colons) else neighbor.colon,
    has_trailing_comma: last.comma is not none,
  }

  commas = List.filled_by(node.items.size - 1, i => {
    comma = node.items[i].comma else panic("items have commas between them")
    spaces_around(text, node.items[i].value.end, comma, node.items[i + 1].start())
  })

  style.comma = usual(commas) else style.likely_comma(neighbor)
  if style.comma.has_break() and shared_label_width(text, node.items) is some(width) {
    style.label_width = width
    style.colon = colons.min_by(colon => colon.size()) else style.colon
  }

  style
}

fn spaces_around(text: Str, start: Size, mark: Size, end: Size) -> Spaces {
  Spaces {
    before: without_comments(text[start..mark]),
    after: without_comments(text[mark + 1..end]),
  }
}

// Returns the whitespace that a gap between two tokens would have without its comments.
fn without_comments(gap: Str) -> Text {
  (earlier, some(last_line)) = gap.cut_last('\n') else return gap[gap.trim_end().size..]
  line_break = if earlier.ends_with("\r") { "\r\n" } else { "\n" }
  has_blank_line = earlier.split('\n').list()[1..].any(line => line.is_blank())
  indentation = last_line[..last_line.size - last_line.trim_start().size]
  line_break.repeat(if has_blank_line { 2 } else { 1 }) + indentation
}

fn breaks(gap: Str) -> Bool { gap.has('\n') }
fn Spaces.has_break(self) -> Bool { breaks(@before) or breaks(@after) }
fn Spaces.size(self) -> Int { @before.size + @after.size }
fn Spaces.around(self, mark: Str) -> Text { "{@before}{mark}{@after}" }

// Returns the commonest, or of those that are equally common, the shortest.
fn usual(all: [Spaces]) -> Spaces? {
  var counts = Map<Spaces, Int>()
  for spaces in all { counts.increment(spaces) }
  (try counts.entry_list().min_by(entry => (-entry.value, entry.key.size()))).key
}

// Guesses the spaces around a comma, for a node that has only one item.
fn Style.likely_comma(self, neighbor: Style) -> Spaces {
  if breaks(@open) { return Spaces { after: @open } }
  is_alike = not breaks(neighbor.open)
    and breaks(neighbor.close) == breaks(@close)
    and neighbor.colon == @colon
  if is_alike {
    neighbor.comma
  } else {
    Spaces { after: if @colon.after == "" { "" } else { " " } }
  }
}

// Returns the width of each `"name": `, if names of different lengths are all padded to it.
fn shared_label_width(text: Str, items: [Item]) -> Int? {
  var widths = Set<Int>(), name_widths = Set<Int>()
  for item in items {
    label = try item.label
    widths.add(text[label.start..item.value.start].char_count())
    name_widths.add(text[label.start..label.end].char_count())
  }

  if widths.size == 1 and name_widths.size > 1 { widths.keys()[0] } else { none }
}

// Writes an object's member.
pub fn Style.member(self, name: Str, value: Str) -> Text {
  quoted = json.quote(name)
  padding = " ".repeat(max(@label_width - quoted.char_count() - @colon.around(":").size, 0))
  if @colon.before.is_empty() { return "{quoted}{@colon.around(":")}{padding}{value}" }
  "{quoted}{padding}{@colon.around(":")}{value}"
}

// Writes all that goes between the brackets of a new object or list.
pub fn Style.contents(self, items: [Text]) -> Text { "{@open}{@joined(items)}{@close}" }

fn Style.joined(self, items: [Text]) -> Text {
  items.join(@comma.around(",")) + if @has_trailing_comma { "," } else { "" }
}

// Adds items to a node, after the first `position` of those that it has. A comment stays with the
// item that it follows on a line, or else with the item below it.
pub fn Style.insert(self, text: Str, node: Node, position: Size, items: [Text]) -> List<Insertion> {
  require not items.is_empty(), position <= node.items.size

  if node.items.is_empty() { return [@fill(text, node, items)] }
  added = items.join(@comma.around(","))
  if position == 0 { return [@prepend(text, node, added)] }

  previous = node.items[position - 1]
  if previous.comma is some(comma) {
    at = if breaks(@comma.after) { past_comments(text, comma + 1) } else { comma + 1 }
    return [Insertion { at, text: "{@comma.after}{added}{@comma.before}," }]
  }

  end = previous.value.end
  at = if @comma.has_break() { past_comments(text, end) } else { past_block_comments(text, end) }
  is_comma_at_line_end = breaks(@comma.after) and not breaks(@comma.before)
  [
    Insertion { at: if is_comma_at_line_end { end } else { at }, text: "{@comma.before}," },
    Insertion { at, text: "{@comma.after}{added}" },
  ]
}

fn Style.prepend(self, text: Str, node: Node, added: Str) -> Insertion {
  if not breaks(@open) or breaks(@comma.before) {
    return Insertion { at: node.items[0].start(), text: "{added}{@comma.around(",")}" }
  }

  blank_line = @comma.after.strip_suffix(@open) else ""
  Insertion {
    at: past_comments(text, node.start + 1),
    text: "{@open}{added}{@comma.before},{blank_line}",
  }
}

// Puts the first items in an empty node, which may have whitespace and comments in it.
fn Style.fill(self, text: Str, node: Node, items: [Text]) -> Insertion {
  inside = text[node.start + 1..node.end - 1]
  comments_end = node.start + 1 + inside.trim_end().size
  tail = text[comments_end..node.end - 1]
  if not breaks(tail) {
    return Insertion { at: comments_end, text: @contents(items).trim_suffix(tail) }
  }

  // The closing bracket has its own line, and the items need one too, in case of a // comment.
  open = if breaks(@open) { @open } else { "{without_comments(tail)}  " }
  Insertion { at: past_comments(text, comments_end), text: "{open}{@joined(items)}" }
}

const blanks = ascii_set(" \t")

// Returns the end of the line, if it has only comments after `start`, or else of those comments.
fn past_comments(text: Str, start: Size) -> Size {
  comments_end = past_block_comments(text, start)
  rest = text[comments_end..].cut('\n').0.trim_suffix("\r")
  if rest.is_blank() or rest.trim_start().starts_with("//") { return comments_end + rest.size }
  comments_end
}

fn past_block_comments(text: Str, start: Size) -> Size {
  var end = start
  while text[text.skip(end, blanks)..].strip_prefix("/*") is some(comment) {
    after = comment.cut_text("*/").1 else panic("the parser found every comment's end")
    end = text.size - after.size
  }

  end
}
