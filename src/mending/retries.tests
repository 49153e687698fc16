import ../samples { completed, id_field, one_table, outcome, two_flags, valid }
import ../schema { Schema }

test "a record whose only value was taken gets to go first" {
  records = `{"t": [{"a": false}, {"b": false}, {"a": true, "b": false}]}`
  expect completed(one_table(two_flags, `["a", "b"]`), records)
    == "t: a=false b=true, b=false a=false, a=true b=false"
}

fn grouped_flags() -> Schema {
  one_table(`"g": {"type": "integer"}, ` + two_flags, `["g", "a", "b"]`)
}

// Repeats the records for g = 0, 1 and so on. Each is given without its braces.
fn in_groups(records: [Str], count: Size) -> Text {
  List.filled_by(count, g => records.map(cells => "\{\"g\": {g}, {cells}}, ").join("")).join("")
}

const tight_group: List<Str> = [`"a": false`, `"b": false`, `"a": true, "b": false`]

test "in each of many groups, a record whose only value was taken gets to go first" {
  expect completed(grouped_flags(), `{"t": [` + in_groups(tight_group, 11) + "]}")
    .ends_with("g=10 a=false b=true, g=10 b=false a=false, g=10 a=true b=false")
}

test "a refusal names the record that has no value, and not one that found it by going first" {
  hopeless = `{"g": 9, "a": true}, `.repeat(3)
  expect completed(grouped_flags(), `{"t": [` + in_groups(tight_group, 1) + hopeless + "]}")
    == "t[5]: found no value for b that keeps the unique rules"
}

table Flag | json: Str {
  open     | ""
  off      | "false"
  on       | "true"
}

test "groups that share no value are mended together exactly if one is alone" {
  shapes = Flag.all.flat_map(a => Flag.all.map(b => {
    [("a", a), ("b", b)]
      .filter_map(((name, flag)) => if flag == :open { none } else { "\"{name}\": {flag.json}" })
      .join(", ")
  }))

  group: List<Str> = [shapes[each(0..9)], shapes[each(0..9)], shapes[each(0..9)]]
  outcomes = [1, 12].map(count => {
    completed(grouped_flags(), `{"t": [` + in_groups(group, count) + "]}").starts_with("t: ")
  })

  expect outcomes[1] == outcomes[0]
}

test "a circle doesn't close on the record that named its parent, if another circle needs that" {
  schema = one_table(
    id_field + `"boss": {"references": "t.id"}, "mate": {"references": "t.id", "unique": true}`,
    `["id", "boss"]`,
  )
  expect completed(schema, `{"t": [{"id": 1, "boss": 3}, {"id": 2, "boss": 4}]}`)
    .starts_with("t: id=1 boss=3 mate=5, id=2 boss=4 mate=6, id=3 mate=7 ")
}

// A schema with these tables, and a table t whose references are unique together.
fn with_references(tables: Str, references: [Str]) -> Schema {
  fields = references.map(name => "\"{name}\": \{\"references\": \"{name}.id\"}").join(", ")
  rule = references.map(name => "\"{name}\"").join(", ")
  valid(
    "\{\"tables\": \{{tables}\"t\": \{\"fields\": \{{id_field}{fields}}, \"unique\": [[{rule}]]}}}"
  )
}

fn plain_table(name: Str) -> Text { "\"{name}\": \{\"fields\": \{{id_field}}}, " }

// Returns what's added, with each record's fields in one order.
fn additions(schema: Schema, tables: Str) -> List<Text> {
  outcome(schema, tables).map(line => {
    (start, some(cells)) = line.replace("created with", "added").cut_text("added ") else return line
    start + cells.split_text(", ").sorted().join(", ")
  })
}

// The reference t is a person's mentor.
test "a circle closes under a rule that has another reference, whichever is listed first" {
  schema = with_references(
    plain_table("team"),
    if each(false, true) { ["t", "team"] } else { ["team", "t"] },
  )
  expect additions(schema, `'t': [{'id': 1, 't': 2}, {'id': 2}]`) == [
    "team[0]: id = 1",
    "team[1]: id = 2",
    "t[0]: team = 1",
    "t[1]: t = 3, team = 1",
    "t[2]: id = 3, t = 2, team = 2",
  ]
}

test "a reference with just one key to be had leaves the other to differ, whichever is listed first" {
  currency = `"currency": {"fields": {"id": {"type": "choice", "of": ["EUR"], "unique": true}}}, `
  references: List<Str> = if each(false, true) {
    ["currency", "good"]
  } else {
    ["good", "currency"]
  }

  expect additions(with_references(plain_table("good") + currency, references), `'t': [{}, {}]`)
    == [
      "good[0]: id = 1",
      "good[1]: id = 2",
      "currency[0]: id = 'EUR'",
      "t[0]: currency = 'EUR', good = 1, id = 1",
      "t[1]: currency = 'EUR', good = 2, id = 2",
    ]
}
