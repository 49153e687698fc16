test "types, unique rules and references are read" {
  schema = parse(`
    { "tables": {
      // A table may refer to a later one, and to a key that's a reference itself.
      "themes": { "fields": { "profile": { "references": "profiles.user", "optional": true } } },
      "profiles": { "fields": { "user": { "references": "users.id" } }, "unique": [["user"]] },
      "users": {
        "fields": {
          "id": { "type": "integer", "min": 1, "unique": true },
          "fee": { "type": "decimal", "max": 9.5, "default": 1.50 },
        },
        "unique": [["fee", "id"]],
      },
    } }
    `)

  profile = schema.tables["themes"].fields["profile"]
  expect profile.parent == Column { table: "profiles", field: "user" } and not profile.is_required
  expect profile.kind == :number(Numbers { places: 0, min: 1 })

  users = schema.tables["users"]
  expect users.unique == [["id"], ["fee", "id"]]
  expect users.fields["fee"].kind == :number(Numbers { places: 2, max: 950 })
  expect users.fields["fee"].default == Value { json: "1.50" }
  expect schema.marker == "_invalid"
}

// Returns the path of the mistake in a schema whose one table, t, has these fields and rules.
fn mistake_in(fields: Str, unique: Str = "") -> Text {
  source = `{"tables": {"t": {"fields": {` + fields + `}, "unique": [` + unique + "]}}}"
  _ = parse(source) catch e { return e.path.trim_prefix("tables.t.") }
  "none"
}

test mistake_in {
  `"a": {"type": "date"}`                        => "none"
  `"a": {"type": "day"}`                         => "fields.a.type"
  `"a": {}`                                      => "fields.a.type"
  `"a": {"type": "date", "uniqe": true}`         => "fields.a.uniqe"
  `"a": {"type": "date", "max": 3}`              => "fields.a.max"
  `"a": {"type": "date", "default": "soon"}`     => "fields.a.default"
  `"a": {"type": "integer", "min": 2, "max": 1}` => "fields.a.max"
  `"a": {"type": "text", "max_length": 0}`       => "fields.a.max_length"
  `"a": {"type": "choice", "of": []}`            => "fields.a.of"
  `"a": {"type": "choice", "of": [null]}`        => "fields.a.of[0]"
  `"_invalid": {"type": "date"}`                 => "fields._invalid"
  `"a": {"references": "t"}`                     => "fields.a.references"
  `"a": {"references": "u.id"}`                  => "fields.a.references"
  `"a": {"references": "t.b"}, "b": {"type": "date"}` => "fields.a.references"
  `"a": {"references": "t.a", "unique": true}`   => "fields.a.references"
  `"a": {"type": "date"}`, `["a", "b"]`          => "unique[0][1]"
  `"a": {"type": "date"}`, `["a", "a"]`          => "unique[0]"
  `"a": {"type": "date"}`, `[]`                  => "unique[0]"
}

const keys = `
  "id": {"type": "integer", "unique": true},
  "code": {"type": "integer", "unique": true},
  "up": {"references": "t.id"},
  "up.by": {"references": "t.code"},
  "size.max": {"type": "choice", "of": [1, "big"]},
  `

test "a reference's default has to fit its key" {
  key = `"id": {"type": "integer", "min": 1, "unique": true}, `
  reference = key
    + `"b": {"references": "t.id", "unique": true}, "a": {"references": "t.`
    + each("id", "b")
    + `", "default": `
  expect mistake_in(reference + "1.0}") == "none"
  expect mistake_in(reference + each("0", "1.5", `"1"`, "null", "[1]") + "}") == "fields.a.default"
}

test "ties are read" {
  field = `"a": {"type": "integer", "same_as": ["up.a", "up.by.id", "up.a"]}`
  column = Column { table: "t", field: "a" }
  id = Column { table: "t", field: "id" }
  expect parse(`{"tables": {"t": {"fields": {` + keys + field + "}}}}").ties == [
    Tie { child: column, reference: Column { ..id, field: "up" }, key: id, parent: column },
    Tie {
      child: column,
      reference: Column { ..id, field: "up.by" },
      key: Column { ..id, field: "code" },
      parent: id,
    },
  ]
}

// Whether a field `a` with these options may have this `same_as`.
fn may_tie(options: Str, same_as: Str) -> Bool {
  path = mistake_in("{keys}\"a\": \{{options}, \"same_as\": {same_as}}")
  expect path == "none" or path.starts_with("fields.a.same_as")
  path == "none"
}

test may_tie {
  `"type": "integer"`, `"up.id"`                                   => true
  `"type": "integer", "optional": true, "default": 5`, `["up.id"]` => true
  `"type": "integer"`, `[]`                                        => true
  `"references": "t.id"`, `"up.up"`                                => true
  `"type": "choice", "of": ["big", 1.0]`, `"up.size.max"`          => true
  `"type": "choice", "of": ["big"]`, `"up.size.max"`               => false
  `"type": "choice", "of": [1, 2, "big"]`, `"up.size.max"`         => false
  `"type": "text"`, `"up.id"`                                      => false
  `"type": "integer", "min": 1`, `"up.id"`                         => false
  `"type": "decimal", "places": 0`, `"up.id"`                      => false
  `"type": "integer"`, `"up.up"`                                   => false
  `"references": "t.id"`, `"up.id"`                                => false
  `"references": "t.code"`, `"up.up"`                              => false
  `"references": "t.id"`, `"a.up"`                                 => false
  `"type": "integer"`, `"id.id"`                                   => false
  `"type": "integer"`, `"down.id"`                                 => false
  `"type": "integer"`, `"up.none"`                                 => false
  `"type": "integer"`, `"up"`                                      => false
  `"type": "integer"`, `["up.id", 1]`                              => false
  `"type": "integer"`, `null`                                      => false
}
