import ./samples { chain_source, one_table, shop, valid }

fn grounds(rules: Schema, text: Str) -> Text {
  written = fixture.parse(text, rules).tables
  if is_in_doubt(rules, written) { return "doubt" }
  if may_run_short(rules, written) { "shortage" } else { "none" }
}

fn in_shop(text: Str) -> Text { grounds(shop(), text) }

test in_shop {
  `{"teams": [{}, {}], "users": [{}, {}], "orders": [{}, {}]}` => "none"
  `{"teams": [{}], "users": [{"team": 7}, {"team": 7.0}]}`     => "none"
  `{"teams": [{}, {}], "users": [{"team": 7}]}`                => "doubt"
  `{"teams": [{}], "users": [{"team": 7}, {"team": 8}]}`       => "doubt"
  `{"teams": [{"id": 7}, {}, {}], "users": [{"team": 7}]}`     => "none"
  `{"teams": [{}, {"_invalid": 1}], "users": [{"team": 7}]}`   => "none"
  `{"teams": [{}, {}], "users": [{"team": 7, "_invalid": 1}]}` => "none"
}

test "a key that's a reference passes the doubt on" {
  expect grounds(valid(chain_source), `{"a": [{}, {}], "c": [{"id": 7}]}`) == "doubt"
}

// The grounds for refusing a table t with these records, whose other field is the key id.
fn with_field(field: Str, records: Str) -> Text {
  rules = one_table(`"id": {"type": "integer", "unique": true}, "a": ` + field)
  grounds(rules, "\{\"t\": [{records}]}")
}

test with_field {
  `{"type": "boolean"}`, `{}, {}, {}`                                     => "none"
  `{"type": "boolean", "unique": true}`, `{}, {}, {}`                     => "shortage"
  `{"type": "boolean", "unique": true}`, `{"id": 1, "a": 1}, {"id": 2, "a": 1}` => "none"
  `{"type": "integer", "min": 1, "max": 4, "unique": true}`, `{}, {}, {}` => "none"
  `{"references": "t.id"}`, `{}, {}`                                      => "none"
  `{"references": "t.id", "unique": true}`, `{}, {}`                      => "shortage"
}

test "parents that may have to be created count toward a shortage" {
  rules = valid(chain_source.replace(`"integer"`, `"integer", "min": 1, "max": 3`))
  expect grounds(rules, `{"c": [{}, {}]}`) == "none"
  expect grounds(rules, `{"c": [{}, {}, {}, {}]}`) == "shortage"
}
