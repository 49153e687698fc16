// Works out what a file's records lack. It deals only in values, and leaves the text to layout.
import ./fixture { Record, Tables, record_name }
import ./schema { Column, Field, Schema }
import ./sheet { Exhausted, Sheet }
import ./values { Value }

data Place { table: Text, index: Size }

type Draft { schema: read Schema, sheets: Map<Text, Sheet> }

// A field of a record for which nothing could be found, so that the file can't be mended.
pub data Stuck { table: Text, index: Size, field: Text }

pub fn Stuck.message(self) -> Text {
  "{record_name(@table, @index)}: found no value for {@field} that keeps the unique rules"
}

// Returns the records with all that they lack.
pub fn complete(schema: Schema, written: Tables) -> Tables fails Stuck {
  var draft = Draft { schema, sheets: Map() }
  for name, table in schema.tables { draft.sheets[name] = Sheet(table, written[name]) }

  // A parent's key may be a reference too, so the keys that lead furthest go first.
  for key in schema.columns().sorted_by(column => -schema.depth(column)) {
    draft.supply_named_parents(key)
  }

  // Ids come next, so that they count up through the file.
  for place in draft.unmarked() { draft.fill_ids(place) }

  // Records with the least freedom go first, before others take the few values that suit them.
  for place in draft.unmarked().sorted_by(place => draft.freedom(place)) {
    draft.fill(place, draft.missing(place).filter(field => field.parent is none))
  }

  var tables = Tables()
  for name, sheet in draft.sheets { tables[name] = sheet.records }
  tables
}

fn Draft.record(self, place: Place) -> read Record { @sheets[place.table].records[place.index] }

fn Draft.unmarked(self) -> List<Place> {
  var places = List<Place>()
  for table, sheet in @sheets {
    for index, record in sheet.records {
      if not record.is_marked(@schema) { places.push(Place { table, index }) }
    }
  }

  places
}

fn Draft.missing(self, place: Place) -> List<Field> {
  @schema.tables[place.table].fields.filter_map((name, field) => {
    if field.is_required and not @record(place).cells.has(name) { field } else { none }
  })
}

// How many of the record's fields under a unique rule are still open.
fn Draft.freedom(self, place: Place) -> Int {
  rules = @schema.tables[place.table].unique
  @missing(place).count(field => rules.any(rule => rule.has(field.name)))
}

// Makes the references to this key resolve, where the records that have them aren't marked.
fn Draft.supply_named_parents(edit self, key: Column) {
  field = @schema.field(key)
  var wanted = Map<Text, Value>()
  for column in @schema.columns().filter(column => @schema.field(column).parent == key) {
    for record in copy @sheets[column.table].records {
      identity = record.identity(@schema.field(column)) else continue
      if @sheets[key.table].is_used(key.field, identity) { continue }

      // A test may rely on a marked record's reference leading nowhere.
      @sheets[key.table].reserve(key.field, identity)
      value = record.cells[column.field]
      if not record.is_marked(@schema) and field.kind.accepts(value) and not wanted.has(identity) {
        wanted[identity] = value
      }
    }
  }

  if wanted.is_empty() { return }
  keyless = @unmarked().filter(place => place.table == key.table and @missing(place).has(field))
  if keyless is [parent] and wanted.values() is [value] {
    return @sheets[key.table].add(parent.index, key.field, value)
  }

  for _, value in wanted {
    _ = @sheets[key.table].push(Record { cells: Map.of_pairs([(key.field, value)]) })
  }
}

// Invents the fields that are unique by themselves, apart from references.
fn Draft.fill_ids(edit self, place: Place) {
  table = @schema.tables[place.table]
  @fill(place, @missing(place).filter(field => field.parent is none and table.is_unique(field)))
}

fn Draft.fill(edit self, place: Place, fields: [Field]) {
  @sheets[place.table].fill(place.index, fields) catch Exhausted { field } {
    fail Stuck { table: place.table, index: place.index, field }
  }
}
