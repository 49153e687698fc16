// A file's records before and after mending, and the terms in which the audits speak of them.
import ../fixture { Cell, Place, Record, Tables }
import ../schema { Column, Default, Field, Schema, Table, Target }
import ../tie_pairs { TiedParents }
import ./named_keys { NamedKeys }
import ./tie_groups { Groups, looped_columns, tangled_columns }

pub data Change {
  schema: read Schema,
  before: read Tables,
  after: read Tables,
  defaults: List<Default>,
  named: NamedKeys,
  groups: Groups,
  tangled: Set<Column>,
  looped: Set<Column>,
  tied_parents: TiedParents,
  stand_in_keys: Set<Target> = Set(),
  namers: Namers,
}

// For a target that's wanted, the records that name it under a unique rule.
pub type Namers = Map<Target, Set<Place>>

pub fn Change.new(schema: Schema, before: Tables, after: Tables) -> Change {
  defaults = schema.defaults()
  taken = defaults.filter(default => {
    any index in 0..after[default.column.table].size {
      has_default(Cell(default.column, index), schema, before, after)
    }
  })

  named = NamedKeys(schema, before, taken)
  var change = Change {
    schema,
    before,
    after,
    defaults,
    named,
    groups: find_groups(schema, before, after, named),
    tangled: tangled_columns(schema),
    looped: looped_columns(schema),
    tied_parents: TiedParents(schema, after),
    namers: find_namers(schema, before, after, named),
  }

  for key in schema.keys() {
    for index, record in after[key.table] {
      if not change.is_given(key.table, index) and record.identity(schema.field(key)) is some(own) {
        change.stand_in_keys.add((key, own))
      }
    }
  }

  change
}

fn find_namers(schema: Schema, before: Tables, after: Tables, named: NamedKeys) -> Namers {
  var namers = Namers()
  for column in schema.columns() {
    field = schema.field(column)
    key = field.parent else continue
    is_under_rule = schema.tables[column.table].has_rule_on(field)
    if not is_under_rule or named.count_wanted(key) == 0 { continue }
    for index, record in after[column.table] {
      identity = record.sound_identity(field) else continue
      cell = Cell(column, index)
      if not record.is_marked(schema)
          and named.is_wanted(key, identity)
          and is_own(cell, schema, before, after, named) {
        namers.get_or_insert((key, identity), Set()).add(cell.place)
      }
    }
  }

  namers
}

// Whether the person wrote this value, or named it as a key.
fn is_own(cell: Cell, schema: Schema, before: Tables, after: Tables, named: NamedKeys) -> Bool {
  before[cell.place.table].get(cell.place.index)?.cells.has(cell.field) == true
    or (cell.identity_in(after, schema) is some(own) and named.is_wanted(cell.column(), own))
}

fn find_groups(schema: Schema, before: Tables, after: Tables, named: NamedKeys) -> Groups {
  Groups(schema, after, cell => is_own(cell, schema, before, after, named))
}

// Whether this record names a missing parent's key under a unique rule, and no other does.
pub fn Change.is_only_namer(self, place: Place, key: Column, identity: Text) -> Bool {
  @namers.get((key, identity)) is some(namers) and namers.size == 1 and namers.has(place)
}

pub fn Change.was(self, table: Str) -> [Record] { @before.get(table) else [] }

pub fn Change.now(self, table: Str) -> [Record] { @after.get(table) else [] }

pub fn Change.is_created(self, place: Place) -> Bool { place.index >= @was(place.table).size }

pub fn Change.is_written(self, table: Str, index: Size, field: Str) -> Bool {
  @was(table).get(index) is some(record) and record.cells.has(field)
}

// Whether the person wrote the record or named it. Any other is a stand-in.
pub fn Change.is_given(self, table: Text, index: Size) -> Bool {
  index < @was(table).size or @schema.tables[table].fields.any((name, field) => {
    @now(table)[index].identity(field) is some(identity)
      and @named.is_wanted(Column { table, field: name }, identity)
  })
}

// Whether this is a reference that was added, and has the same value as its default.
pub fn Change.has_default(self, cell: Cell) -> Bool { has_default(cell, @schema, @before, @after) }

fn has_default(cell: Cell, schema: Schema, before: Tables, after: Tables) -> Bool {
  Place { table, index } = cell.place
  field = schema.tables.get(table)?.fields.get(cell.field) else return false
  default = field.default else return false
  record = after.get(table)?.get(index) else return false
  field.parent is not none
    and before.get(table)?.get(index)?.cells.has(cell.field) != true
    and record.identity(field) == field.kind.identity(default)
}

// Whether the value was added, and is neither a copy nor a pick of one of the person's records.
pub fn Change.is_invented(self, table: Table, index: Size, field: Field) -> Bool {
  if @is_written(table.name, index, field.name) { return false }
  cell = Cell { place: Place { table: table.name, index }, field: field.name }
  if @groups.is_copy(cell) { return false }
  key = field.parent else return true
  identity = @now(table.name)[index].identity(field) else return false

  // A tied reference may be a copy of a pick that happens to be its default.
  @stand_in_keys.has((key, identity))
    or (@has_default(cell)
      and not @schema.is_tied(cell.column())
      and not @named.is_wanted(cell.column(), identity))
}
