import ../samples { completed, id_field, one_table, outcome, profiles_source, two_flags, valid }

test "only required fields that are missing are added" {
  schema = one_table(`"a": {"type": "text"}, "b": {"type": "text", "optional": true}`)
  expect completed(schema, `{"t": [{"x": 1}, {"a": null}, {"_invalid": true}]}`)
    == "t: x=1 a=a-1, a=null, _invalid=true"
}

test "each type has its first invented value" {
  schema = one_table(`
    "n": {"type": "integer", "min": 5},
    "price": {"type": "decimal"},
    "title": {"type": "text"},
    "code": {"type": "text", "min_length": 3, "max_length": 3},
    "size": {"type": "choice", "of": ["S", "M"]},
    "on": {"type": "boolean"},
    "day": {"type": "date"},
    "at": {"type": "timestamp"},
    "mail": {"type": "email"},
    "key": {"type": "uuid"},
    "note": {"type": "text", "optional": true}
    `)
  expect outcome(schema, `'t': [{}]`) == [
    "t[0]: added n = 5, price = 1.00, title = 'title-1', code = '001', size = 'S', on = false, "
      + "day = '2000-01-01', at = '2000-01-01T00:00:00Z', mail = 'sample-1@example.com', "
      + "key = '00000000-0000-4000-8000-000000000001'",
  ]
}

test "a record with a free choice leaves the others what they need" {
  expect completed(one_table(two_flags, `["a", "b"]`), `{"t": [{}, {"a": false}, {"a": false}]}`)
    == "t: a=true b=false, a=false b=false, a=false b=true"
}

test "a stand-in whose key is a reference gets that first" {
  expect completed(valid(profiles_source), `{"themes": [{}], "users": [{}]}`)
    == "themes: profile=1; profiles: user=1; users: id=1"
  expect completed(
    valid(profiles_source),
    `{"themes": [{}, {"profile": 1, "_invalid": 1}], "users": [{}]}`,
  ) == "themes: profile=2, profile=1 _invalid=1; profiles: user=2; users: id=1, id=2"
}

test "a stand-in's key doesn't give a parent to a reference that has to lead nowhere" {
  expect completed(valid(profiles_source), `{"themes": [{}, {"profile": 1, "_invalid": 1}]}`)
    == "themes: profile=2, profile=1 _invalid=1; profiles: user=2; users: id=2"
  expect completed(
    valid(profiles_source),
    `{"themes": [{}, {"profile": "3"}], "profiles": [{}, {}]}`,
  ) == "themes: profile=4, profile=3; profiles: user=1, user=2, user=4; users: id=1, id=2, id=4"
}

test "a table that refers to itself gets a root" {
  schema = one_table(id_field + `"boss": {"references": "t.id"}`)
  expect completed(schema, `{"t": [{}]}`) == "t: id=1 boss=1"
  expect completed(schema, `{"t": [{}, {}]}`) == "t: id=1 boss=3, id=2 boss=3, id=3 boss=3"
}

test "unique references in a circle pair up" {
  schema = one_table(id_field + `"mate": {"references": "t.id", "unique": true}`)
  expect completed(schema, `{"t": [{}, {}]}`)
    == "t: id=1 mate=3, id=2 mate=4, id=3 mate=1, id=4 mate=2"
}

test "a circle closes on the record that named the new parent" {
  schema = valid(`
    { "tables": {
      "users": { "fields": {
        "id": { "type": "integer", "unique": true },
        "card": { "references": "cards.id", "unique": true },
      } },
      "cards": { "fields": {
        "id": { "type": "integer", "unique": true },
        "user": { "references": "users.id", "unique": true },
      } },
    } }
    `)
  expect completed(schema, `{"users": [{"id": 1, "card": 8}, {"id": 2, "card": 7}]}`)
    == "users: id=1 card=8, id=2 card=7; cards: id=8 user=1, id=7 user=2"
  expect outcome(schema, `'users': [{'id': 1, 'card': 8}, {'id': 2, 'card': 7}]`)
    == ["cards[0]: created with id = 8, user = 1", "cards[1]: created with id = 7, user = 2"]
}

test "a circle that can't close is given up" {
  schema = one_table(id_field + `"mate": {"references": "t.id", "unique": true}`)
  expect completed(schema, `{"t": [{"id": 1}, {"mate": 1, "_invalid": 1}]}`)
    == "a new record in t: found no value for mate that keeps the unique rules"
}

test "an optional key is given only to a stand-in" {
  schema = one_table(
    `"key": {"type": "uuid", "optional": true, "unique": true}, "p": {"references": "t.key"}`
  )
  key = "00000000-0000-4000-8000-000000000002"
  expect completed(schema, `{"t": [{}]}`) == "t: p={key}, key={key} p={key}"
}
