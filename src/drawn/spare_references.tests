// One table whose unique rules all have a reference that can get a new parent.
import json
import ../samples { id_field }
import ../schema { Schema }
import ../sketch { Sketch }
import ./common { Small, member, refusal_of, table_of }

// The fields of a table t. Its rules all have `free`, whose parents are unlimited. The others lead
// in a circle, to a table with few keys, or to that through a tie, or have few values of their own.
table Part | declared: Str {
  free     | `{"references": "frees.id"}`
  up       | `{"references": "t.id"}`
  few      | `{"references": "fews.id"}`
  tied     | `{"references": "fews.id", "same_as": "owner.few"}`
  owner    | `{"references": "owners.id"}`
  flag     | `{"type": "boolean"}`
}

type PartAt = Int where 0 <= it <= 5

// A rule and a record have a bit for each part. No record has `free`, and any other that it has
// is 1.
data Crowd {
  swaps: [PartAt; 6],
  rules: [u8; 2],
  keys: Small,
  frees: Small,
  has_default: Bool,
  rows: List<u8>,
}

fn parts_in(bits: u8) -> List<Part> { Part.all[1..].filter(part => (bits >> Int(part)) & 1 == 1) }

fn Crowd.schema(self) -> Schema {
  var parts = Part.all.map(part => "\"{part}\": {part.declared}")
  for at, other in @swaps { parts.swap(at, other) }
  rules = @rules.map(bits => json.encode((parts_in(bits) + [Part.free]).map(part => "{part}")))
  tables = [
    table_source("frees", id_field),
    table_source("fews", id_field),
    table_source("owners", id_field + `"few": {"references": "fews.id"}`),
    table_source("t", id_field + parts.join(", ")),
  ]

  Sketch("\{\"tables\": \{{tables.join(", ")}}}")
    .with_options("fews.id", "\"min\": 1, \"max\": {@keys}")
    .with_default("t.free", if @has_default { "1" } else { none })
    .with_unique("t", rules.join(", "))
    .schema()
}

fn table_source(name: Str, fields: Str) -> Text { "\"{name}\": \{\"fields\": \{{fields}}}" }

fn Crowd.json(self) -> Text {
  records = @rows.first_items(14).map(bits => {
    parts_in(bits)
      .map(part => if part == :flag { `"flag": true, ` } else { member(part.name, 1) })
      .join("")
  })

  "\{" + table_of("frees", List.filled(@frees - 1, "")) + table_of("t", records) + "}"
}

test "no rule has a file refused, where its records lack a reference that can have a new parent" (
  crowd: Crowd,
) {
  expect refusal_of(crowd.schema(), crowd.json()) is none
}
