import ./samples { one_table }

// Returns the completed records in short, as in "t: a=1 b=2, a=2 b=2", or why that failed.
fn completed(schema: Schema, text: Str) -> Text {
  written = fixture.parse(text, schema).tables
  tables = complete(schema, written) catch stuck { return stuck.message() }
  tables
    .filter_map((name, records) => {
      if records.is_empty() { none } else { "{name}: {records.map(in_short).join(", ")}" }
    })
    .join("; ")
}

fn in_short(record: Record) -> Text {
  record.cells.map((name, value) => "{name}={value.json.trim_chars("\"")}").join(" ")
}

const two_flags = `"a": {"type": "boolean"}, "b": {"type": "boolean"}`

test "only required fields that are missing are added" {
  schema = one_table(`"a": {"type": "text"}, "b": {"type": "text", "optional": true}`)
  expect completed(schema, `{"t": [{"x": 1}, {"a": null}, {"_invalid": true}]}`)
    == "t: x=1 a=a-1, a=null, _invalid=true"
}

test "an id avoids later records, marked ones and other spellings" {
  schema = one_table(`"id": {"type": "integer", "unique": true}`)
  expect completed(schema, `{"t": [{}, {"id": 2.0}, {"id": "4"}, {}, {"id": 5, "_invalid": 1}]}`)
    == "t: id=6, id=2.0, id=4, id=7, id=5 _invalid=1"
  expect completed(schema, `{"t": [{"id": "1"}, {}]}`) == "t: id=1, id=2"
}

test "a default is used until a unique rule forbids it" {
  schema = one_table(`"a": {"type": "date"}, "b": {"type": "text", "default": "x"}`, `["a", "b"]`)
  expect completed(schema, `{"t": [{"a": 1}, {"a": 2}, {"a": 1}]}`)
    == "t: a=1 b=x, a=2 b=x, a=1 b=b-3"
}

test "every combination of a rule's fields is used before it gives up" {
  schema = one_table(two_flags, `["a", "b"]`)
  expect completed(schema, `{"t": [{}, {}, {}, {}]}`)
    == "t: a=false b=false, a=false b=true, a=true b=false, a=true b=true"
  expect completed(schema, `{"t": [{}, {}, {}, {}, {}]}`)
    == "t[4]: found no value for b that keeps the unique rules"
}

test "a record with a free choice leaves the others what they need" {
  expect completed(one_table(two_flags, `["a", "b"]`), `{"t": [{}, {"a": false}, {"a": false}]}`)
    == "t: a=true b=false, a=false b=false, a=false b=true"
}

test "a hopeless field isn't tried with every value of the others" {
  schema = one_table(
    `"n": {"type": "integer"}, "m": {"type": "text"}, ` + two_flags,
    `["n", "m"], ["a", "b"]`,
  )
  expect completed(schema, `{"t": [{"a": true}, {"a": true}, {"a": true}]}`)
    == "t[2]: found no value for b that keeps the unique rules"
}

test "a rule doesn't apply to a record with a null in it" {
  expect completed(one_table(two_flags, `["a", "b"]`), `{"t": [{"a": null}, {"a": null}]}`)
    == "t: a=null b=false, a=null b=false"
}
