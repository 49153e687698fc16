// Reads a schema: its tables, their fields' types, their unique rules, references and ties.
import json
import ./values { Kind, Lengths, Numbers, Value }

// `marker` is the name of the member that marks a record as deliberately invalid.
pub data Schema { tables: Map<Text, Table>, marker: Text, ties: List<Tie> = [] }

// Each of `unique` names fields that no two records may have all in common.
pub data Table { name: Text, fields: Map<Text, Field>, unique: List<List<Text>> }

// A reference has a `parent`, and the same kind as that.
pub data Field { name: Text, kind: Kind, is_required: Bool, default: Value?, parent: Column? }

pub data Column { table: Text, field: Text }

// A record's `child` field has to agree with the `parent` field of the record that its `reference`
// names by `key`.
pub data Tie { child: Column, reference: Column, key: Column, parent: Column }

// The default of the reference at `column`, and the identity that it names in `key`.
pub data Default { column: Column, key: Column, value: Value, identity: Text }

// A key, and an identity there. References that have the same target name the same parent.
pub type Target = (Column, Text)

pub fn Default.target(self) -> Target { (@key, @identity) }

pub fn Schema.field(self, column: Column) -> read Field {
  @tables[column.table].fields[column.field]
}

pub fn Schema.reference_of(self, tie: Tie) -> read Field { @field(tie.reference) }

// How many references lead from this field to one that has a type of its own.
pub fn Schema.depth(self, column: Column) -> Int {
  if @field(column).parent is some(parent) { 1 + @depth(parent) } else { 0 }
}

pub fn Schema.columns(self) -> List<Column> {
  @tables.values()
    .flat_map(table => table.fields.map((field, _) => Column { table: table.name, field }))
}

// The columns that some reference leads to.
pub fn Schema.keys(self) -> Set<Column> {
  Set.of(@columns().filter_map(column => @field(column).parent))
}

// The references' defaults, in the schema's order.
pub fn Schema.defaults(self) -> List<Default> {
  @columns().filter_map(column => {
    field = @field(column)
    key = try field.parent
    value = try field.default
    Default { column, key, value, identity: field.kind.identity(value) else panic("no null fits") }
  })
}

// Whether the field is at either end of a tie.
pub fn Schema.is_tied(self, column: Column) -> Bool {
  @ties.any(tie => tie.child == column or tie.parent == column)
}

pub fn Schema.has_tied_field(self, table: Str) -> Bool {
  @ties.any(tie => tie.child.table == table or tie.parent.table == table)
}

pub fn Schema.ties_through(self, reference: Column) -> List<Tie> {
  @ties.filter(tie => tie.reference == reference)
}

pub fn Schema.carries_tie(self, reference: Column) -> Bool {
  @ties.any(tie => tie.reference == reference)
}

// This column, and all that ties lead to from it in either direction.
pub fn Schema.tied_with(self, first: Column) -> List<Column> {
  var columns: List<Column> = [first], next = 0
  while next < columns.size {
    for tie in @ties {
      if tie.child == columns[next] { columns.push_unique(tie.parent) }
      if tie.parent == columns[next] { columns.push_unique(tie.child) }
    }

    next += 1
  }

  columns
}

pub fn Table.column(self, field: Field) -> Column { Column { table: @name, field: field.name } }

// Whether the field is unique by itself.
pub fn Table.is_unique(self, field: Field) -> Bool { @unique.has([field.name]) }

pub fn Table.has_rule_on(self, field: Field) -> Bool { @unique.any(rule => rule.has(field.name)) }

pub fn Table.has_rule_on_both(self, one: Field, other: Field) -> Bool {
  @unique.any(rule => rule.has(one.name) and rule.has(other.name))
}

pub fn parse(source: [u8]) -> Schema fails json.Error {
  document = json.parse_with(source, json.Options { allow_comments: true })
  document.root().deny_unknown_names(["tables", "invalid_marker"])
  marker = document.at("invalid_marker").opt_text(1) else "_invalid"
  all_tables = document.at("tables")

  var tables = Map<Text, Table>()
  for member in all_tables.entries() {
    declared = member.value
    declared.deny_unknown_names(["fields", "unique"])
    var table = Table { name: member.name, fields: Map(), unique: [] }
    for field in declared.at("fields").entries() {
      if field.name == marker { fail field.value.error("has the name of the invalid marker") }
      table.fields[field.name] = read_field(field.name, field.value, all_tables)
      if is_set(field.value.at("unique")) { table.unique.push([field.name]) }
    }

    rules = declared.at("unique").opt_list(f: rule => read_rule(rule, declared.at("fields")))
    for rule in rules else [] { table.unique.push_unique(rule) }
    tables[member.name] = table
  }

  var schema = Schema { tables, marker }
  for column in schema.columns() {
    same_as = declaration_of(column, all_tables).get("same_as") else continue
    ties = if same_as.as_list() is none {
      [read_tie(same_as, column, schema, all_tables)]
    } else {
      same_as.list(f: target => read_tie(target, column, schema, all_tables))
    }

    for tie in ties { schema.ties.push_unique(tie) }
  }

  schema
}

fn declaration_of(column: Column, tables: json.Node) -> json.Node {
  tables.at(column.table).at("fields").at(column.field)
}

// Reads "owner_id.org_id". Either name may have dots of its own.
fn read_tie(target: json.Node, child: Column, schema: Schema, tables: json.Node) -> Tie {
  text = target.text()
  for reference, field in schema.tables[child.table].fields {
    key = field.parent else continue
    name = text.strip_prefix("{reference}.") else continue
    if reference == child.field or not schema.tables[key.table].fields.has(name) { continue }
    parent = Column { table: key.table, field: name }
    if not are_alike(child, parent, schema, tables) {
      fail target.error("must name a field with the same type and limits, or the same parent key")
    }

    return Tie { child, reference: Column { ..child, field: reference }, key, parent }
  }

  fail target.error("must be REFERENCE.FIELD: another field of this table, and one of its parent's")
}

fn are_alike(one: Column, other: Column, schema: Schema, tables: json.Node) -> Bool {
  schema.field(one).parent == schema.field(other).parent
    and schema.field(one).kind.has_same_values(schema.field(other).kind)
    and declaration_of(one, tables).at("type").as_text()
      == declaration_of(other, tables).at("type").as_text()
}

fn is_set(flag: json.Node) -> Bool { flag.opt_bool() else false }

fn read_rule(rule: json.Node, fields: json.Node) -> List<Text> {
  names = rule.list(min_items: 1, f: name => {
    if fields.get(name.text()) is none { fail name.error("isn't a field of this table") }
    name.text()
  })

  if Set.of(names).size < names.size { fail rule.error("names a field twice") }
  names
}

fn read_field(name: Str, declared: json.Node, tables: json.Node) -> Field {
  is_required = not is_set(declared.at("optional"))
  if declared.get("references") is some(target) {
    declared.deny_unknown_names(["references", "optional", "unique", "default", "same_as"])
    parent = read_key(target, tables)
    kind = kind_of_key(parent, tables)
    return Field { name, kind, is_required, default: read_default(declared, kind), parent }
  }

  kind = read_kind(declared)
  Field { name, kind, is_required, default: read_default(declared, kind), parent: none }
}

fn read_default(declared: json.Node, kind: Kind) -> Value? {
  default = try declared.get("default")
  value = Value { json: default.json() }
  if not kind.accepts(value) { fail default.error("doesn't fit the field's type") }
  value
}

// Reads "users.id". The field has to be unique by itself, so that a value names one parent.
fn read_key(target: json.Node, tables: json.Node) -> Column {
  text = target.text()
  (table, some(field)) = text.cut_last('.') else fail target.error("must be TABLE.FIELD")
  key = tables.at(table).at("fields").get(field)
    else fail target.error("names a field that isn't in the schema")
  rules = tables.at(table).at("unique").opt_list(f: rule => rule.list(f: name => name.text()))
  if not is_set(key.at("unique")) and not (rules else []).has([field]) {
    fail target.error("names a field that isn't unique by itself")
  }

  Column { table, field }
}

// A key may be a reference too, so this follows them until one has a type.
fn kind_of_key(first: Column, tables: json.Node) -> Kind {
  var key = first, seen = Set<Column>()
  loop {
    declared = declaration_of(key, tables)
    target = declared.get("references") else return read_kind(declared)
    if seen.has(key) {
      fail target.error("leads in a circle, so the field has no type")
    }

    seen.add(key)
    key = read_key(target, tables)
  }
}

const common_options: List<Str> = ["type", "optional", "unique", "default", "same_as"]

fn read_kind(declared: json.Node) -> Kind {
  (kind, options): (Kind, List<Str>) = match declared.at("type").text() {
    "integer" => (:number(read_numbers(declared, 0)), ["min", "max"])
    "decimal" => {
      places = declared.at("places").opt_int(0, 18) else 2
      (:number(read_numbers(declared, places)), ["min", "max", "places"])
    }
    "text" => (:text(read_lengths(declared)), ["min_length", "max_length"])
    "choice" => (:choice(declared.at("of").list(min_items: 1, f: read_choice)), ["of"])
    "boolean" => (:boolean, [])
    "date" => (:date, [])
    "timestamp" => (:timestamp, [])
    "email" => (:email, [])
    "uuid" => (:uuid, [])
    else => fail declared.at("type")
      .error("must be integer, decimal, text, choice, boolean, date, timestamp, email or uuid")
  }

  declared.deny_unknown_names(common_options + options)
  kind
}

fn read_numbers(declared: json.Node, places: values.Places) -> Numbers {
  top = Int.max_value()
  low = declared.get("min").map(bound => bound.decimal(Int.min_value(), top, places))
  high = declared.get("max").map(bound => bound.decimal(low else Int.min_value(), top, places))
  Numbers { places, min: low, max: high }
}

fn read_lengths(declared: json.Node) -> Lengths {
  shortest = u16(declared.at("min_length").opt_int(0, 65_535) else 0)
  longest = declared.at("max_length").opt_int(max(shortest, 1)) else Int.max_value()
  Lengths { shortest, longest }
}

fn read_choice(choice: json.Node) -> Value {
  if choice.value() is not :text(_) | :number(_) { fail choice.error("must be a text or a number") }
  Value { json: choice.json() }
}
