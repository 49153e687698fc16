import tasks
import ../samples { completed, id_field, one_table, two_flags }

test "an id avoids later records, marked ones and other spellings" {
  schema = one_table(`"id": {"type": "integer", "unique": true}`)
  expect completed(schema, `{"t": [{}, {"id": 2.0}, {"id": "4"}, {}, {"id": 5, "_invalid": 1}]}`)
    == "t: id=6, id=2.0, id=4, id=7, id=5 _invalid=1"
  expect completed(schema, `{"t": [{"id": "1"}, {}]}`) == "t: id=1, id=2"
}

test "a default is used until a unique rule forbids it" {
  schema = one_table(`"a": {"type": "date"}, "b": {"type": "text", "default": "x"}`, `["a", "b"]`)
  expect completed(schema, `{"t": [{"a": 1}, {"a": 2}, {"a": 1}]}`)
    == "t: a=1 b=x, a=2 b=x, a=1 b=b-3"
}

test "every combination of a rule's fields is used before it gives up" {
  schema = one_table(two_flags, `["a", "b"]`)
  expect completed(schema, `{"t": [{}, {}, {}, {}]}`)
    == "t: a=false b=false, a=false b=true, a=true b=false, a=true b=true"
  expect completed(schema, `{"t": [{}, {}, {}, {}, {}]}`)
    == "t[4]: found no value for b that keeps the unique rules"
}

test "a hopeless field isn't tried with every value of the others" {
  schema = one_table(
    `"n": {"type": "integer"}, "m": {"type": "text"}, ` + two_flags,
    `["n", "m"], ["a", "b"]`,
  )
  expect completed(schema, `{"t": [{"a": true}, {"a": true}, {"a": true}]}`)
    == "t[2]: found no value for b that keeps the unique rules"
}

test "a hopeless field isn't tried with every value of narrower ones that have no part in the clash" {
  flags = List.filled_by(40, i => "\"f{i}\": \{\"type\": \"boolean\"}, ").join("")
  schema =
    one_table(flags + `"a": {"type": "date"}, "b": {"type": "choice", "of": [1, 2]}`, `["a", "b"]`)
  expect completed(schema, `{"t": [{"a": 1}, {"a": 1}, {"a": 1}]}`)
    == "t[2]: found no value for b that keeps the unique rules"
}

// The flags f0 to f39 are under these rules. The last record lacks them all, and no z is left for
// it, whatever they are.
fn expect_quick_refusal(rules: [Text]) {
  flags = List.filled_by(40, i => "\"f{i}\": \{\"type\": \"boolean\"}, ").join("")
  schema = one_table(
    id_field + flags + `"g": {"type": "integer"}, "z": {"type": "choice", "of": [1, 2]}`,
    rules.join("") + `["g", "z"]`,
  )

  records = [1, 2].map(z => {
    cells = List.filled_by(40, i => "\"f{i}\": {z == 1}, ").join("")
    "\{{cells}\"g\": 1, \"z\": {z}}, "
  })

  outcome = tasks.isolated(limits: tasks.Limits { cpu: :total(5s) }, () => {
    completed(schema, `{"t": [` + records.join("") + `{"g": 1}]}`)
  })

  expect outcome == "t[2]: found no value for z that keeps the unique rules"
}

test "a hopeless field isn't tried with every value of fields that are under other rules" {
  expect_quick_refusal(List.filled_by(40, i => "[\"id\", \"f{i}\"], "))
}

type Partner = id | next_flag | z | g_and_z

test "a hopeless field is given up quickly, whatever rules join the other fields" (
  partners: [Partner; 39],
) {
  expect_quick_refusal(List.filled_by(39, i => {
    others = match partners[i] {
      :id => `"id"`
      :next_flag => "\"f{i + 1}\""
      :z => `"z"`
      :g_and_z => `"g", "z"`
    }

    "[\"f{i}\", {others}], "
  }))
}

type FlagSet = Int where 0 <= it <= 15  // It has a bit for each of the flags f0 to f3.

fn flags_in(set: FlagSet) -> List<Int> { [0, 1, 2, 3].filter(i => (set >> i) & 1 == 1) }

test "a record is refused only if no values at all would do" (
  rules: [FlagSet; 3],
  taken: List<FlagSet>,
) {
  masks = rules.filter(mask => mask != 0)
  schema = one_table(
    flags_in(15).map(i => "\"f{i}\": \{\"type\": \"boolean\"}").join(", "),
    masks.map(mask => "[{flags_in(mask).map(i => "\"f{i}\"").join(", ")}]").join(", "),
  )

  rows = taken.first_items(6)
  records = rows.map(row => {
    "\{{flags_in(15).map(i => "\"f{i}\": {flags_in(row).has(i)}").join(", ")}}, "
  })

  has_room = List
    .filled_by(16, i => i)
    .any(new => masks.all(mask => rows.all(row => (row & mask) != (new & mask))))
  expect completed(schema, `{"t": [` + records.join("") + `{}]}`).starts_with("t: ") == has_room
}

test "a rule doesn't apply to a record with a null in it" {
  expect completed(one_table(two_flags, `["a", "b"]`), `{"t": [{"a": null}, {"a": null}]}`)
    == "t: a=null b=false, a=null b=false"
}
