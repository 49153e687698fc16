import ../samples { one_table }

// The audit's verdict on a change to a table whose records can refer to each other in two ways.
fn allows(was: Str, now: Str) -> Bool {
  rules = one_table(`
    "id": {"type": "integer", "unique": true},
    "code": {"type": "integer", "unique": true, "optional": true},
    "note": {"type": "text", "optional": true},
    "boss": {"references": "t.id"},
    "mate": {"references": "t.code", "optional": true}
    `)
  before = fixture.parse("\{\"t\": [{was}]}", rules).tables
  after = fixture.parse("\{\"t\": [{now}]}", rules).tables
  change = Change(rules, before, after)
  passes(change, Trails(change))
}

test allows {
  // A parent is needed, and so is its own.
  `{}`, `{"id": 1, "boss": 2}, {"id": 2, "boss": 3}, {"id": 3, "boss": 3}` => true
  `{"boss": 3}`, `{"boss": 3}, {"id": 2, "boss": 2}, {"id": 3, "boss": 2}` => true

  // Nothing that was written leads to these, or only something that's marked.
  `{}`, `{"id": 1, "boss": 1}, {"id": 2, "boss": 1}`   => false
  `{}`, `{"id": 1, "boss": 1}, {"id": 2, "boss": 2}`   => false
  `{}`, `{"id": 1, "boss": 1}, {"id": 2, "boss": 3}, {"id": 3, "boss": 2}` => false
  `{"boss": 2, "_invalid": 1}`, `{"boss": 2, "_invalid": 1}, {"id": 2}` => false
  `{}`, `{}, {}`                                       => false

  // A field that isn't required is added only as the key by which a new parent is found.
  `{"mate": 5}`, `{"mate": 5}, {"id": 2, "code": 5}`   => true
  `{"boss": 2}`, `{"boss": 2}, {"id": 2, "code": 5}`   => false
  `{"mate": 5}`, `{"mate": 5, "code": 5}`              => false
  `{"boss": 2}`, `{"boss": 2}, {"id": 2, "note": "x"}` => false
  `{}`, `{"note": "x"}`                                => false
  `{}`, `{"unknown": 1}`                               => false
  `{"unknown": 1}`, `{"unknown": 1, "id": 1}`          => true
}
