// A file's records while they're being mended. It says what they lack and what would fit, and keeps
// tied fields in agreement as values are put in. What to put in is for other modules to choose.
import ../fixture { Cell, Counting, Place, Record, Tables }
import ../schema { Column, Field, Schema }
import ../values { Value }
import ./agenda { Agenda }
import ./sheet { Sheet }
import ./survey { Survey }
import ./ties { Clash, Entry, Sheets, Ties }

// A stand-in is a parent that's created for a reference that was missing. Each table has its
// `given` records first, which are those that the person wrote or named, and then its stand-ins.
pub type Draft {
  pub readonly schema: read Schema,
  pub readonly survey: read Survey,
  pub readonly sheets: Sheets,
  pub readonly ties: Ties,
  pub readonly given: Map<Text, Size> = Map(),
  pub agenda: Agenda,
  created_for: Map<Place, Place> = Map(),  // for a new parent, the record that needed it
}

pub fn Draft.new(survey: Survey) -> Draft {
  Survey { schema, written, .. } = survey
  var sheets = Sheets()
  for name, table in schema.tables {
    followed = schema.ties.filter(tie => tie.key.table == name).map(tie => tie.key.field)
    sheets[name] = Sheet(table, written[name], followed)
  }

  Draft { schema, survey, sheets, ties: Ties(schema, written), agenda: Agenda() }
}

// A field of a record for which nothing could be found, so that the file can't be mended. For a
// reference, `cause` is what was wrong with a new parent's ties.
pub data Stuck { cell: Cell, cause: Clash? = none }

pub fn Stuck.message(self, written: Tables) -> Text {
  record = @cell.place.name(written)
  if @cause is some(clash) {
    return "{record}: found no parent for {@cell.field} ({clash.message(written)})"
  }

  "{record}: found no value for {@cell.field} that keeps the unique rules"
}

// A reference that a record lacks. `others` are the fields that have yet to be invented for it.
pub data Need { child: Place, field: Field, key: Column, others: List<Field> }

pub fn Need.cell(self) -> Cell { Cell { place: @child, field: @field.name } }

pub fn Need.stuck(self, cause: Clash? = none) -> Stuck { Stuck { cell: @cell(), cause } }

pub fn Draft.need(self, child: Place, field: Field) -> Need {
  key = field.parent else panic("only a reference needs a parent")
  Need { child, field, key, others: @to_invent(child) }
}

pub fn Draft.record(self, place: Place) -> read Record { @sheets[place.table].records[place.index] }

pub fn Draft.unmarked(self) -> List<Place> {
  var places = List<Place>()
  for table, sheet in @sheets {
    for index, record in sheet.records {
      if not record.is_marked(@schema) { places.push(Place { table, index }) }
    }
  }

  places
}

pub fn Draft.missing(self, place: Place) -> List<Field> {
  record = @record(place)
  @schema.tables[place.table].fields.filter_map((name, field) => {
    if field.is_required and not record.cells.has(name) { field } else { none }
  })
}

pub fn Draft.lacks(self, place: Place, field: Field) -> Bool {
  not @record(place).cells.has(field.name)
}

// The missing fields that aren't references.
pub fn Draft.to_invent(self, place: Place) -> List<Field> {
  @missing(place).filter(field => field.parent is none)
}

// How many of the record's fields under a unique rule are still open.
pub fn Draft.freedom(self, place: Place) -> Int {
  table = @schema.tables[place.table]
  @missing(place).count(field => table.has_rule_on(field))
}

pub fn Draft.is_stand_in(self, place: Place) -> Bool { place.index >= @given[place.table] }

pub fn Draft.count_open(self) -> Int {
  @unmarked().filter(place => not @is_stand_in(place)).sum(place => @freedom(place))
}

// The record that a new parent was created for, the one that that was created for, and so on.
pub fn Draft.waiting_for(self, parent: Place) -> List<Place> {
  var waiting = List<Place>()
  while @created_for.get(waiting.last() else parent) is some(place) { waiting.push(place) }
  waiting
}

pub fn Draft.has_room(self, need: Need, value: Value, counting: Counting = :all_values) -> Bool {
  @sheets[need.child.table].has_room_for(need.child.index, need.field, value, need.others, counting)
}

// Whether all the ties can still hold if a reference gets this value.
pub fn Draft.keeps_ties(self, need: Need, value: Value, counting: Counting) -> Bool {
  if not @schema.has_tied_field(need.child.table) { return true }
  entry = Entry { value, source: need.cell(), is_invented: false }
  _ = @ties.try_value(@sheets, entry, counting) catch _ { return false }
  true
}

pub fn Draft.is_tied(self, place: Place, field: Field) -> Bool {
  @schema.is_tied(place.column(field))
}

// The record that's stuck, and those that it was created for.
pub fn Draft.involved(self, stuck: Stuck) -> List<Place> {
  [stuck.cell.place] + @waiting_for(stuck.cell.place)
}

// Whether the person wrote the record.
pub fn Draft.is_written(self, place: Place) -> Bool {
  place.index < @survey.written[place.table].size
}

// Whether a circle could close on a record that named a parent.
pub fn Draft.has_namers(self) -> Bool { @created_for.any((parent, _) => not @is_stand_in(parent)) }

pub fn Draft.tables(self) -> Tables {
  var tables = Tables()
  for name, sheet in @sheets { tables[name] = sheet.records }
  tables
}

// `child` is the record that it's created for, if a circle may close on that.
pub fn Draft.create(edit self, table: Text, record: Record, child: Place?) -> Place {
  parent = Place { table, index: @sheets[table].push(record) }
  if child is some(place) { @created_for[parent] = place }
  parent
}

// Any record that's created after this is a stand-in.
pub fn Draft.count_given(edit self) {
  for name, sheet in @sheets { @given[name] = sheet.records.size }
}

// Keeps a value from being invented for this column.
pub fn Draft.reserve(edit self, column: Column, identity: Text) {
  @sheets[column.table].reserve(column.field, identity)
}

// Gives a record a field that it lacks, without regard to ties.
pub fn Draft.add(edit self, place: Place, field: Text, value: Value, is_invented: Bool) {
  @sheets[place.table].add(place.index, field, value, is_invented)
}

// Copies the person's values along all the references that the records have.
pub fn Draft.copy_tied_values(edit self) fails Clash {
  @ties.apply(@ties.try_copies(@sheets), edit @sheets)
}

// Gives an open field an invented value, along with all that are tied to it. Returns false, and
// changes nothing, if that would break a tie or a unique rule.
pub fn Draft.put_if_it_fits(edit self, cell: Cell, value: Value) -> Bool {
  step = @ties.try_value(@sheets, Entry { value, source: cell, is_invented: true }) catch _ {
    return false
  }

  @ties.apply(step, edit @sheets)
  true
}

// Adds a reference, and whatever follows from it by ties.
pub fn Draft.put(edit self, need: Need, value: Value, is_invented: Bool) fails Stuck {
  if not @schema.has_tied_field(need.child.table) {
    return @add(need.child, need.field.name, value, is_invented)
  }

  // Ties may have given the reference a value while its new parent was getting a key.
  if @record(need.child).identity(need.field) is some(own) {
    if need.field.kind.identity(value) == own { return }
    fail need.stuck()
  }

  entry = Entry { value, source: need.cell(), is_invented }
  step = @ties.try_value(@sheets, entry) catch clash { fail need.stuck(clash) }
  @ties.apply(step, edit @sheets)
}

// A stand-in copies its children's values before it gets its key, which may be one of them.
pub fn Draft.tie_stand_in(edit self, need: Need, parent: Place) fails Stuck {
  @ties.owe(Cell(need.key, parent.index))
  step = @ties.try_parent(@sheets, @ties.group(need.cell()), parent.index) catch clash {
    fail need.stuck(clash)
  }

  @ties.apply(step, edit @sheets)
}
