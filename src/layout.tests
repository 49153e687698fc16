import ./mending/retries
import ./samples { accounts_source, one_table, shop, valid }

fn mended(schema: Schema, text: Str) -> Text {
  file = fixture.parse(text, schema)
  write(text, schema, file, retries.complete(schema, file.tables))
}

const flags = `"a": {"type": "boolean"}, "b": {"type": "boolean"}, "c": {"type": "boolean"}`

test "a field goes where the schema has it" {
  expect mended(one_table(flags), `{"t": [{"b": 1, "x": 2}]}`)
    == `{"t": [{"a": false, "b": 1, "c": false, "x": 2}]}`
}

test "a field goes where the nearest record has it" {
  expect mended(one_table(flags), `{"t": [{"c": 1, "b": 1, "a": 1}, {"c": 2}]}`)
    == `{"t": [{"c": 1, "b": 1, "a": 1}, {"c": 2, "b": false, "a": false}]}`
}

// Mends these users and orders, and returns the users.
fn mended_users(users: Str, orders: Str = "") -> Text {
  text = mended(valid(accounts_source), `{"orders": [` + orders + `], "users": [` + users + "]}")
  list = text.cut_text(`"users": [`).1 else panic("the file has users")
  list.trim_suffix("]}")
}

const order_for_7 = `{"id": 1, "user_id": 7}`

test "a created record has a new column where its neighbor gets it" {
  expect mended_users(`{"id": 1, "name": "Ann"}`, order_for_7)
    == `{"id": 1, "locale": "en", "name": "Ann"}, {"id": 7, "locale": "en", "name": "name-2"}`
}

test "records that share no field end up in the schema's order" {
  expect mended_users(`{"name": "Ann"}, {"id": 2}`)
    == `{"id": 3, "locale": "en", "name": "Ann"}, {"id": 2, "locale": "en", "name": "name-2"}`
}

test "a created record keeps an order that only a farther record shows in full" {
  users = `{"id": 1, "locale": "de", "name": "Ann"}, {"id": 2, "name": "Bob"}`
  expect mended_users(users, `{"id": 1}`)
    == `{"id": 1, "locale": "de", "name": "Ann"}, `
      + `{"id": 2, "locale": "en", "name": "Bob"}, {"id": 3, "locale": "en", "name": "name-3"}`
}

test "an order that the records agree on outranks the schema's" {
  users = `{"locale": "de", "name": "Ann", "id": 1}, {"name": "Bob", "id": 2}`
  expect mended_users(users, order_for_7)
    == `{"locale": "de", "name": "Ann", "id": 1}, `
      + `{"locale": "en", "name": "Bob", "id": 2}, {"locale": "en", "name": "name-3", "id": 7}`
}

test "where records contradict each other, a record ends up like the nearest" {
  users = `{"name": "Ann", "id": 1}, {"id": 2, "name": "Bob"}`
  expect mended_users(users, order_for_7)
    == `{"name": "Ann", "id": 1, "locale": "en"}, `
      + `{"id": 2, "locale": "en", "name": "Bob"}, {"id": 7, "locale": "en", "name": "name-3"}`
}

test "each record keeps its own style, and an empty one takes its neighbor's" {
  text = `
    { "t": [
      {"a":1, "b":1,"c":1},
      {"a":1},
      {
        "a": 1, // first
        "b": 1 // last
      },
      {}
    ] }
    `
  expect mended(one_table(flags), text) == `
    { "t": [
      {"a":1, "b":1,"c":1},
      {"a":1,"b":false,"c":false},
      {
        "a": 1, // first
        "b": 1, // last
        "c": false
      },
      {
        "a": false,
        "b": false,
        "c": false
      }
    ] }
    `
}

// Adds the records of `extra` to the ends of the text's tables.
fn with_records(text: Str, extra: Str) -> Text {
  file = fixture.parse(text, shop())
  var tables = copy file.tables
  for name, records in fixture.parse(extra, shop()).tables { tables[name].append(records) }
  write(text, shop(), file, tables)
}

const new_team = `{"teams": [{"id": 2, "name": "B"}]}`

test "a new record looks like the last one" {
  expect with_records(`{"teams":[{"name":"A","id":1}]}`, new_team)
    == `{"teams":[{"name":"A","id":1},{"name":"B","id":2}]}`

  text = `
    {
      "teams": [{
        "id":   1,
        "name": "A",
      }]
    }
    `
  expect with_records(text, new_team) == `
    {
      "teams": [{
        "id":   1,
        "name": "A",
      }, {
        "id":   2,
        "name": "B",
      }]
    }
    `
}

test "an empty table takes the layout of the nearest one with records" {
  text = `
    {
      "teams": [],
      "users": [
        { "id": 1, "team": 2 },
      ]
    }
    `
  expect with_records(text, new_team) == `
    {
      "teams": [
        { "id": 2, "name": "B" },
      ],
      "users": [
        { "id": 1, "team": 2 },
      ]
    }
    `
}

test "new tables go before those that refer to them" {
  text = `
    {
      "about": "one order",

      // The order.
      "orders": [
        {"user": 1, "number": 1}
      ]
    }
    `
  expect with_records(text, `{"teams": [{"id": 2}], "users": [{"id": 1}, {"id": 3}]}`) == `
    {
      "about": "one order",

      "teams": [
        {"id": 2}
      ],

      "users": [
        {"id": 1},
        {"id": 3}
      ],

      // The order.
      "orders": [
        {"user": 1, "number": 1}
      ]
    }
    `
}

test nearest {
  [], 3     => none
  [0, 4], 2 => 0
  [0, 4], 3 => 4
  [0, 4], 9 => 4
}
