// The promises about where text may be added to a file, and a check of them that runs before any
// file is saved. It compares the two texts, and knows nothing of how they were laid out.
import ../fixture { Fixture, Record }
import ../schema { Schema }
import ../syntax { Item }

// A file's text, and what was read from it.
pub data Version { text: Str, file: read Fixture }

pub spec fn keeps_promises(schema: Schema, before: Version, after: Version) -> Bool {
  opaque

  comments(after.text) == comments(before.text)
    and after.foreign_members(schema) == before.foreign_members(schema)
    and (after.file.tables != before.file.tables or after.text == before.text)
    and every name, _ in schema.tables { table_is_kept(name, before, after) }
}

// A table that gains no value gains no text, and if it wasn't there then it still isn't.
spec fn table_is_kept(name: Text, before: Version, after: Version) -> Bool {
  was = before.file.tables.get(name) else return false
  now = after.file.tables.get(name) else return false
  if now == was { return after.table_text(name) == before.table_text(name) }
  written = before.records_in(name)
  mended = after.records_in(name)
  every i in 0..was.size {
    i < min(now.size, min(written.size, mended.size))
      and if now[i] == was[i] {
        after.text_of(mended[i]) == before.text_of(written[i])
      } else {
        after.fields_in(mended[i], was[i]) == before.fields_in(written[i], was[i])
      }
  }
}

pub fn passes(schema: Schema, before: Version, after: Version) -> Bool {
  claim if result { keeps_promises(schema, before, after) }

  if comments(after.text) != comments(before.text) { return false }
  if after.foreign_members(schema) != before.foreign_members(schema) { return false }
  if after.file.tables == before.file.tables and after.text != before.text { return false }
  for name, _ in schema.tables {
    if not check_table(name, before, after) { return false }
  }

  true
}

fn check_table(name: Text, before: Version, after: Version) -> Bool {
  claim if result { table_is_kept(name, before, after) }

  was = before.file.tables.get(name) else return false
  now = after.file.tables.get(name) else return false
  if now == was { return after.table_text(name) == before.table_text(name) }
  written = before.records_in(name)
  mended = after.records_in(name)
  if now.size < was.size or written.size < was.size or mended.size < was.size { return false }
  for i, record in was {
    if now[i] == record {
      if after.text_of(mended[i]) != before.text_of(written[i]) { return false }
    } else if after.fields_in(mended[i], record) != before.fields_in(written[i], record) {
      return false
    }
  }

  true
}

// An item as it's written, from its name if it has one to the end of its value.
fn Version.text_of(self, item: Item) -> Str { @text[item.start()..item.value.end] }

// The members of the file that aren't tables of the schema.
fn Version.foreign_members(self, schema: Schema) -> List<Str> {
  @file.root.items.filter_map(member => {
    if schema.tables.has(member.name()) { none } else { @text_of(member) }
  })
}

fn Version.table_text(self, name: Str) -> Str? {
  @text_of(try @file.root.items.first_where(member => member.name() == name))
}

fn Version.records_in(self, name: Str) -> [Item] {
  table = @file.root.items.first_where(member => member.name() == name) else return []
  table.value.items
}

// Those of a record's fields that `written` has too, in their order.
fn Version.fields_in(self, record: Item, written: Record) -> List<Str> {
  record.value.items.filter_map(member => {
    if written.cells.has(member.name()) { @text_of(member) } else { none }
  })
}

// Returns the comments of a text that parses, without their line breaks.
fn comments(text: Str) -> List<Str> {
  var found = List<Str>(), at = 0, is_in_string = false
  while at < text.size {
    if not is_in_string and text[at] == '/' {
      comment = comment_that_starts(text[at..])
      found.push(comment)
      at += comment.size
    } else {
      if text[at] == '"' { is_in_string = not is_in_string }
      at += if is_in_string and text[at] == '\\' { 2 } else { 1 }
    }
  }

  found
}

fn comment_that_starts(text: Str) -> Str {
  if text.strip_prefix("/*") is some(rest) { return text[..rest.cut_text("*/").0.size + 4] }
  var line = text.cut('\n').0
  while line.strip_suffix("\r") is some(shorter) { line = shorter }
  line
}
