test "types, unique rules and references are read" {
  schema = parse(`
    { "tables": {
      // A table may refer to a later one, and to a key that's a reference itself.
      "themes": { "fields": { "profile": { "references": "profiles.user", "optional": true } } },
      "profiles": { "fields": { "user": { "references": "users.id" } }, "unique": [["user"]] },
      "users": {
        "fields": {
          "id": { "type": "integer", "min": 1, "unique": true },
          "fee": { "type": "decimal", "max": 9.5, "default": 1.50 },
        },
        "unique": [["fee", "id"]],
      },
    } }
    `)

  profile = schema.tables["themes"].fields["profile"]
  expect profile.parent == Column { table: "profiles", field: "user" } and not profile.is_required
  expect profile.kind == :number(Numbers { places: 0, min: 1 })

  users = schema.tables["users"]
  expect users.unique == [["id"], ["fee", "id"]]
  expect users.fields["fee"].kind == :number(Numbers { places: 2, max: 950 })
  expect users.fields["fee"].default == Value { json: "1.50" }
  expect schema.marker == "_invalid"
}

// Returns the path of the mistake in a schema whose one table, t, has these fields and rules.
fn mistake_in(fields: Str, unique: Str = "") -> Text {
  source = `{"tables": {"t": {"fields": {` + fields + `}, "unique": [` + unique + "]}}}"
  _ = parse(source) catch e { return e.path.trim_prefix("tables.t.") }
  "none"
}

test mistake_in {
  `"a": {"type": "date"}`                        => "none"
  `"a": {"type": "day"}`                         => "fields.a.type"
  `"a": {}`                                      => "fields.a.type"
  `"a": {"type": "date", "uniqe": true}`         => "fields.a.uniqe"
  `"a": {"type": "date", "max": 3}`              => "fields.a.max"
  `"a": {"type": "date", "default": "soon"}`     => "fields.a.default"
  `"a": {"type": "integer", "min": 2, "max": 1}` => "fields.a.max"
  `"a": {"type": "text", "max_length": 0}`       => "fields.a.max_length"
  `"a": {"type": "choice", "of": []}`            => "fields.a.of"
  `"a": {"type": "choice", "of": [null]}`        => "fields.a.of[0]"
  `"_invalid": {"type": "date"}`                 => "fields._invalid"
  `"a": {"references": "t"}`                     => "fields.a.references"
  `"a": {"references": "u.id"}`                  => "fields.a.references"
  `"a": {"references": "t.b"}, "b": {"type": "date"}` => "fields.a.references"
  `"a": {"references": "t.a", "unique": true}`   => "fields.a.references"
  `"a": {"type": "date"}`, `["a", "b"]`          => "unique[0][1]"
  `"a": {"type": "date"}`, `["a", "a"]`          => "unique[0]"
  `"a": {"type": "date"}`, `[]`                  => "unique[0]"
}
