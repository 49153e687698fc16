// A test's schema, whose fields can be changed by name before the program reads it.
import json
import ./schema { Schema }

// A JSON object's members, each as its own JSON.
type Members = Map<Text, Text>

type TableSketch { fields: Map<Text, Members>, unique: List<Text> }

pub type Sketch { tables: Map<Text, TableSketch> }

pub fn Sketch.new(source: Str) -> Sketch {
  var tables = Map<Text, TableSketch>()
  for name, text in members_of(members_of(source)["tables"]) {
    declared = members_of(text)
    var fields = Map<Text, Members>()
    for field, options in members_of(declared["fields"]) { fields[field] = members_of(options) }
    tables[name] = TableSketch { fields, unique: items_of(declared.get("unique") else "[]") }
  }

  Sketch { tables }
}

// `path` is TABLE.FIELD, and `options` are JSON members, such as `"max": 2`. Each takes the place
// of any with the same name, and a null just removes that.
pub fn Sketch.with_options(take self, path: Str, options: Str) -> Sketch {
  (table, some(field)) = path.cut('.') else panic("a path is TABLE.FIELD")
  var sketch = self
  edit declared = sketch.tables[table].fields[field]
  for name, value in members_of("\{{options}}") {
    if value == "null" { _ = declared.swap_remove(name) } else { declared[name] = value }
  }

  sketch
}

// `default` is JSON, and none leaves the field without one.
pub fn Sketch.with_default(take self, path: Str, default: Str?) -> Sketch {
  @with_options(path, "\"default\": {default else "null"}")
}

// `rules` are lists of fields, such as `["org_id", "slug"]`, with commas between them.
pub fn Sketch.with_unique(take self, table: Str, rules: Str) -> Sketch {
  var sketch = self
  sketch.tables[table].unique.append(items_of("[{rules}]"))
  sketch
}

pub fn Sketch.source(self) -> Text {
  tables = @tables.map((name, table) => {
    fields = table.fields.map((field, options) => {
      member(field, object(options.map((option, value) => member(option, value))))
    })

    member(name, "\{\"fields\": {object(fields)}, \"unique\": [{table.unique.join(", ")}]}")
  })

  object([member("tables", object(tables))])
}

pub fn Sketch.schema(self) -> Schema {
  schema.parse(@source()) catch e { panic("{e}") }
}

fn member(name: Str, value: Str) -> Text { "{json.quote(name)}: {value}" }

fn object(members: [Text]) -> Text { "\{{members.join(", ")}}" }

fn members_of(text: Str) -> Members {
  var members = Members()
  document = parse(text)
  for entry in document.root().as_object() else panic("it's an object") {
    members[entry.name] = entry.value.json()
  }

  members
}

fn items_of(text: Str) -> List<Text> {
  document = parse(text)
  (document.root().as_list() else panic("it's a list")).map(item => item.json())
}

fn parse(text: Str) -> json.Doc {
  json.parse_with(text, json.Options { allow_comments: true }) catch e { panic("{e}") }
}

test "a sketch changes just the field or the table that's named" {
  sketch = Sketch(`{"tables": {"t": {"fields": {"a": {"min": 1}, "b": {"min": 1, "default": 2}}}}}`)
    .with_options("t.a", `"min": 2, "max": 3`)
    .with_default("t.b", none)
    .with_unique("t", `["a","b"]`)
  expect sketch.source()
    == `{"tables": {"t": {"fields": {"a": {"min": 2, "max": 3}, "b": {"min": 1}}, `
      + `"unique": [["a","b"]]}}}`
}
