// Writes what was added to a file's records into its text, laid out like the neighboring records.
import ./field_order { FieldOrder, position_as_in }
import ./fixture { Fixture, Record, Tables }
import ./schema { Schema, Table }
import ./splice { Insertion }
import ./style { Style }
import ./syntax { Node }

// `mended` has the file's records in their order, and then any new ones.
pub fn write(text: Str, schema: Schema, file: Fixture, mended: Tables) -> Text {
  claim splice.only_adds(text, result)

  var insertions = new_tables(text, schema, file, mended)
  for position, member in file.root.items {
    table = schema.tables.get(member.name()) else continue
    records = mended[table.name]
    model = Model(text, file, position, table, records)
    list = member.value
    for index, item in list.items {
      insertions.append(model.new_fields(table, index, item.value, records[index]))
    }

    added = model.new_records(table, records[list.items.size..])
    if not added.is_empty() {
      own = style.of(text, list, model.list_style)
      insertions.append(own.insert(text, list, list.items.size, added))
    }
  }

  insertions.sort_by(insertion => insertion.at)
  splice.apply(text, insertions).into_text() else panic("insertions go between tokens")
}

fn new_tables(text: Str, schema: Schema, file: Fixture, mended: Tables) -> List<Insertion> {
  written = names_in(file.root)
  var names = List<Text>(), seen = Set.of(written)
  for name in written {
    push_after_parents(name, schema, mended, edit seen, edit names)
  }

  root_style = style.of(text, file.root)
  runs(names, written).flat_map(run => {
    members = run.names.map(name => {
      table = schema.tables[name]
      model = Model(text, file, run.position, table, mended[name])
      contents = model.list_style.contents(model.new_records(table, mended[name]))
      root_style.member(name, "[{contents}]")
    })

    root_style.insert(text, file.root, run.position, members)
  })
}

// A new table goes before the first that refers to it, for loaders that insert in the file's order.
fn push_after_parents(
  name: Str,
  schema: Schema,
  mended: Tables,
  edit seen: Set<Text>,
  edit names: List<Text>,
) {
  if schema.tables.get(name) is some(table) {
    for _, field in table.fields {
      parent = field.parent else continue
      if seen.has(parent.table) or mended[parent.table].is_empty() { continue }
      seen.add(parent.table)
      push_after_parents(parent.table, schema, mended, edit seen, edit names)
    }
  }

  names.push(name)
}

// Returns the position of the table whose layout to copy, which is the nearest that shows one.
fn model_position(file: Fixture, position: Size) -> Size {
  members = file.root.items
  tables = positions_where(members, member => file.tables.has(member.name()))
  shows_record = tables.filter(at => members[at].value.items.any(item => item.value.items.size > 0))
  shows_list = tables.filter(at => members[at].value.items.size > 0)
  nearest(shows_record, position) else nearest(shows_list, position) else position
}

fn positions_where<T>(items: [T], is_wanted: fn(T) -> Bool) -> List<Size> {
  var positions = List<Size>()
  for at, item in items {
    if is_wanted(item) { positions.push(at) }
  }

  positions
}

// Returns the nearest of these sorted positions, or the earlier of two that are equally near.
fn nearest(positions: [Size], wanted: Size) -> Size? {
  after = positions.partition_point(at => at < wanted)
  positions[max(after - 1, 0)..min(after + 1, positions.size)].min_by(at => (at - wanted).abs())
}

// A list of written records to copy the layout of.
type Model {
  text: Str,
  list: read Node,
  list_style: Style,
  examples: List<Size>,                 // the records that show the most about their style
  records_with: Map<Text, List<Size>>,  // the records that have each field
  order: FieldOrder,
}

// Finds the model for a table that's at this position in the file, or is about to be.
fn Model.new(text: Str, file: Fixture, position: Size, table: Table, mended: [Record]) -> Model {
  chosen = file.root.items[model_position(file, position)]
  list = chosen.value
  var examples = positions_where(list.items, item => item.value.items.size > 1)
  if examples.is_empty() {
    examples = positions_where(list.items, item => item.value.items.size > 0)
  }

  var records_with = Map<Text, List<Size>>()
  if chosen.name() == table.name {  // Another table says nothing about the order of these fields.
    for index, item in list.items {
      for member in item.value.items { records_with.get_or_insert(member.name(), []).push(index) }
    }
  }

  Model {
    text,
    list,
    list_style: style.of(text, list, style.of(text, file.root)),
    examples,
    records_with,
    order: FieldOrder(table, file.tables[table.name], mended),
  }
}

fn Model.style_near(self, index: Size) -> Style {
  example = nearest(@examples, index) else return Style {}
  style.of(@text, @list.items[example].value)
}

fn names_in(record: Node) -> List<Text> { record.items.map(member => copy member.name()) }

// Orders a record's fields. As far as the table's order allows, each new one follows the field that
// it follows in the nearest record that has it, or else in the schema.
fn Model.arrange(self, table: Table, index: Size, written: [Text], record: Record) -> List<Text> {
  var added = table.fields.keys()
    .filter(name => record.cells.has(name) and not written.has(name))
    .map(name => (name, nearest(@records_with.get(name) else [], index)))

  // A nearer record's fields are placed first, so that the others can be placed by them.
  added.sort_by(((_, neighbor)) => neighbor.map(at => (at - index).abs()) else Int.max_value())
  var names = copy written
  for (name, neighbor) in added {
    example = if neighbor is some(at) {
      names_in(@list.items[at].value)
    } else {
      table.fields.keys()
    }

    names.insert(@order.fit(name, names, position_as_in(example, name, names)), name)
  }

  names
}

fn Model.new_fields(
  self,
  table: Table,
  index: Size,
  node: Node,
  record: Record,
) -> List<Insertion> {
  written = names_in(node)
  if record.cells.all((name, _) => written.has(name)) { return [] }
  own = style.of(@text, node, @style_near(index))
  runs(@arrange(table, index, written, record), written).flat_map(run => {
    members = run.names.map(name => own.member(name, record.cells[name].json))
    own.insert(@text, node, run.position, members)
  })
}

// Writes records that go at the end of a table.
fn Model.new_records(self, table: Table, records: [Record]) -> List<Text> {
  end = @list.items.size
  last = @style_near(end)
  records.map(record => {
    names = @arrange(table, end, [], record)
    "\{{last.contents(names.map(name => last.member(name, record.cells[name].json)))}}"
  })
}

// New names that go together, after the first `position` of those that were written.
data Run { position: Size, names: List<Text> }

fn runs(names: [Text], written: [Text]) -> List<Run> {
  var by_position = Map<Size, List<Text>>(), position = 0
  for name in names {
    if written.has(name) {
      position += 1
    } else {
      by_position.get_or_insert(position, []).push(name)
    }
  }

  by_position.map((at, run) => Run { position: at, names: run })
}
