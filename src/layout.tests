import ./draft
import ./samples { one_table }

fn mended(schema: Schema, text: Str) -> Text {
  file = fixture.parse(text, schema)
  write(text, schema, file, draft.complete(schema, file.tables))
}

const flags = `"a": {"type": "boolean"}, "b": {"type": "boolean"}, "c": {"type": "boolean"}`

test "a field goes where the schema has it" {
  expect mended(one_table(flags), `{"t": [{"b": 1, "x": 2}]}`)
    == `{"t": [{"a": false, "b": 1, "c": false, "x": 2}]}`
}

test "a field goes where the nearest record has it" {
  expect mended(one_table(flags), `{"t": [{"c": 1, "b": 1, "a": 1}, {"c": 2}]}`)
    == `{"t": [{"c": 1, "b": 1, "a": 1}, {"c": 2, "b": false, "a": false}]}`
}

test "each record keeps its own style, and an empty one takes its neighbor's" {
  text = `
    { "t": [
      {"a":1, "b":1,"c":1},
      {"a":1},
      {
        "a": 1, // first
        "b": 1 // last
      },
      {}
    ] }
    `
  expect mended(one_table(flags), text) == `
    { "t": [
      {"a":1, "b":1,"c":1},
      {"a":1,"b":false,"c":false},
      {
        "a": 1, // first
        "b": 1, // last
        "c": false
      },
      {
        "a": false,
        "b": false,
        "c": false
      }
    ] }
    `
}

test nearest {
  [], 3     => none
  [0, 4], 2 => 0
  [0, 4], 3 => 4
  [0, 4], 9 => 4
}
