import ./draft
import ./samples { one_table, shop }

fn mended(schema: Schema, text: Str) -> Text {
  file = fixture.parse(text, schema)
  write(text, schema, file, draft.complete(schema, file.tables))
}

const flags = `"a": {"type": "boolean"}, "b": {"type": "boolean"}, "c": {"type": "boolean"}`

test "a field goes where the schema has it" {
  expect mended(one_table(flags), `{"t": [{"b": 1, "x": 2}]}`)
    == `{"t": [{"a": false, "b": 1, "c": false, "x": 2}]}`
}

test "a field goes where the nearest record has it" {
  expect mended(one_table(flags), `{"t": [{"c": 1, "b": 1, "a": 1}, {"c": 2}]}`)
    == `{"t": [{"c": 1, "b": 1, "a": 1}, {"c": 2, "b": false, "a": false}]}`
}

test "each record keeps its own style, and an empty one takes its neighbor's" {
  text = `
    { "t": [
      {"a":1, "b":1,"c":1},
      {"a":1},
      {
        "a": 1, // first
        "b": 1 // last
      },
      {}
    ] }
    `
  expect mended(one_table(flags), text) == `
    { "t": [
      {"a":1, "b":1,"c":1},
      {"a":1,"b":false,"c":false},
      {
        "a": 1, // first
        "b": 1, // last
        "c": false
      },
      {
        "a": false,
        "b": false,
        "c": false
      }
    ] }
    `
}

// Adds the records of `extra` to the ends of the text's tables.
fn with_records(text: Str, extra: Str) -> Text {
  file = fixture.parse(text, shop())
  var tables = copy file.tables
  for name, records in fixture.parse(extra, shop()).tables { tables[name].append(records) }
  write(text, shop(), file, tables)
}

const new_team = `{"teams": [{"id": 2, "name": "B"}]}`

test "a new record looks like the last one" {
  expect with_records(`{"teams":[{"name":"A","id":1}]}`, new_team)
    == `{"teams":[{"name":"A","id":1},{"name":"B","id":2}]}`

  text = `
    {
      "teams": [{
        "id":   1,
        "name": "A",
      }]
    }
    `
  expect with_records(text, new_team) == `
    {
      "teams": [{
        "id":   1,
        "name": "A",
      }, {
        "id":   2,
        "name": "B",
      }]
    }
    `
}

test "an empty table takes the layout of the nearest one with records" {
  text = `
    {
      "teams": [],
      "users": [
        { "id": 1, "team": 2 },
      ]
    }
    `
  expect with_records(text, new_team) == `
    {
      "teams": [
        { "id": 2, "name": "B" },
      ],
      "users": [
        { "id": 1, "team": 2 },
      ]
    }
    `
}

test "new tables go before those that refer to them" {
  text = `
    {
      "about": "one order",

      // The order.
      "orders": [
        {"user": 1, "number": 1}
      ]
    }
    `
  expect with_records(text, `{"teams": [{"id": 2}], "users": [{"id": 1}, {"id": 3}]}`) == `
    {
      "about": "one order",

      "teams": [
        {"id": 2}
      ],

      "users": [
        {"id": 1},
        {"id": 3}
      ],

      // The order.
      "orders": [
        {"user": 1, "number": 1}
      ]
    }
    `
}

test nearest {
  [], 3     => none
  [0, 4], 2 => 0
  [0, 4], 3 => 4
  [0, 4], 9 => 4
}
