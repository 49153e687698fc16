// Reads the records in a fixture file, which is an object with a list of records for each table.
import scan
import ./schema { Column, Field, Schema, Table }
import ./syntax { Node }
import ./values { Value }

pub data Record { cells: Map<Text, Value> }

// A file's records, by table. Every table of the schema has an entry, even if the file lacks it.
pub type Tables = Map<Text, List<Record>>

// Where a record is.
pub data Place { table: Text, index: Size }

pub fn Place.column(self, field: Field) -> Column { Column { table: @table, field: field.name } }

// One field of one record, whether or not it has a value.
pub data Cell { place: Place, field: Text }

pub fn Cell.new(column: Column, index: Size) -> Cell {
  Cell { place: Place { table: column.table, index }, field: column.field }
}

pub fn Cell.value_in(self, tables: Tables) -> read Value? {
  tables[@place.table][@place.index].cells.get(@field)
}

pub fn Cell.column(self) -> Column { Column { table: @place.table, field: @field } }

pub fn Cell.identity_in(self, tables: Tables, schema: Schema) -> Text? {
  schema.field(@column()).kind.identity(try @value_in(tables))
}

// Which of other records' values can bar a parent. The given ones are those that the person wrote,
// their copies, and references to records that the person wrote or named. The rest are invented.
pub type Counting = all_values | given_values

pub data Fixture { root: Node, tables: Tables }

// Whether the record is marked as deliberately invalid.
pub fn Record.is_marked(self, schema: Schema) -> Bool {
  @cells.get(schema.marker) is some(mark) and mark.json is not "false" | "null"
}

// Returns what the field's value is compared by, or none if it's missing or null.
pub fn Record.identity(self, field: Field) -> Text? {
  field.kind.identity(try @cells.get(field.name))
}

// Returns the identity of a value that fits its type. No tie applies to any other.
pub fn Record.sound_identity(self, field: Field) -> Text? {
  value = try @cells.get(field.name)
  if field.kind.accepts(value) { field.kind.identity(value) } else { none }
}

// Returns the identity by which the reference `field`, which leads to `key`, would name a parent.
pub fn key_of(parent: Record, field: Field, key: Column) -> Text? {
  field.kind.identity(try parent.cells.get(key.field))
}

// Returns what a unique rule compares. As in SQL, the rule doesn't apply to a record in which one
// of its fields is missing or null, and then this is none.
pub fn Record.combination(self, table: Table, rule: [Text]) -> List<Text>? {
  claim if result is some(identities) {
    identities.size == rule.size
      and every i in 0..rule.size { @identity(table.fields[rule[i]]) == identities[i] }
  } else {
    any name in rule {
      table.fields.get(name) is some(field) and @identity(field) is none
    }
  }

  var identities = List<Text>()
  for name in rule { identities.push(try @identity(table.fields[name])) }
  identities
}

pub fn identities_in(column: Column, schema: Schema, tables: Tables) -> Set<Text> {
  field = schema.field(column)
  Set.of(tables[column.table].filter_map(record => record.identity(field)))
}

// Names a record in a message, as in users[0].
pub fn Place.label(self) -> Text { "{@table}[{@index}]" }

// Names a record in a message about a file that's left as it was written.
pub fn Place.name(self, written: Tables) -> Text {
  if @index < written[@table].size { @label() } else { "a new record in {@table}" }
}

// Whatever isn't one of the schema's tables is passed over.
pub fn parse(text: Str, schema: Schema) -> Fixture fails scan.ParseError {
  root = syntax.parse(text)
  var tables = Tables(), seen = Set<Text>()
  for name, _ in schema.tables { tables[name] = [] }
  if root.shape != :object { return Fixture { root, tables } }

  for member in root.items {
    name = member.name()
    if not tables.has(name) { continue }
    if seen.has(name) {
      fail mistake(text, member.start(), "the table {name} appears twice")
    }

    if member.value.shape != :list {
      fail mistake(text, member.value.start, "expected a list of records")
    }

    seen.add(name)
    for item in member.value.items { tables[name].push(read_record(text, item.value, schema)) }
  }

  Fixture { root, tables }
}

pub fn Fixture.has_tables(self) -> Bool {
  @root.shape == :object and @root.items.any(member => @tables.has(member.name()))
}

fn read_record(text: Str, node: Node, schema: Schema) -> Record {
  if node.shape != :object { fail mistake(text, node.start, "expected a record") }
  var record = Record { cells: Map() }
  for member in node.items {
    record.cells[member.name()] = Value { json: text[member.value.start..member.value.end] }
  }

  // Loaders disagree on which of the two counts, so no invented value would be safe beside them.
  if record.cells.size < node.items.size and not record.is_marked(schema) {
    fail mistake(text, node.start, "this record has two fields with the same name")
  }

  record
}

fn mistake(text: Str, offset: Size, message: Str) -> scan.ParseError {
  scan.new(text).error_at(offset, message)
}
