import ../samples { one_table }

fn field_of(declaration: Str) -> Field {
  one_table(`"code": {` + declaration + "}").tables["t"].fields["code"]
}

// The first three values for the second record.
fn first_values(declaration: Str, highest: Int? = none) -> Text {
  field = field_of(declaration)
  [0, 1, 2]
    .filter_map(attempt => candidate(field, Start { serial: 2, highest }, attempt))
    .map(value => value.json)
    .join(" ")
}

test first_values {
  `"type": "integer"`                                => "1 2 3"
  `"type": "integer"`, 7                             => "8 9 10"
  `"type": "integer"`, -7                            => "1 2 3"
  `"type": "integer", "max": 8`, 7                   => "8 7 6"
  `"type": "integer", "min": -5, "max": -4`          => "-4 -5"
  `"type": "integer", "default": 0`                  => "0 1 2"
  `"type": "decimal"`                                => "1.00 1.01 1.02"
  `"type": "decimal", "max": 0.01`                   => "0.01 0.00 -0.01"
  `"type": "text"`                                   => `"code-2" "code-3" "code-4"`
  `"type": "text", "min_length": 7`                  => `"code-2x" "code-3x" "code-4x"`
  `"type": "text", "min_length": 2, "max_length": 2` => `"02" "03" "04"`
  `"type": "boolean"`                                => "false true"
  `"type": "choice", "of": ["new", 5]`               => `"new" 5`
  `"type": "date"`                                   => `"2000-01-02" "2000-01-03" "2000-01-04"`
}

test "counting turns round at the largest integer" {
  expect first_values(`"type": "integer"`, Int.max_value())
    == "9223372036854775807 9223372036854775806 9223372036854775805"
}

test "every code of one character is offered, and no more" {
  field = field_of(`"type": "text", "max_length": 1`)
  var offered = Set<Value>()
  for attempt in 0..36 {
    offered.add(candidate(field, Start { serial: 30 }, attempt) else break)
  }

  expect offered.size == 36 and candidate(field, Start { serial: 30 }, 36) is none
}

test "every value fits its type" (numbers: Numbers, highest: Int?, index: u32, attempt: u16) {
  kinds: List<Kind> = [:number(numbers), :boolean, :date, :timestamp, :email, :uuid]
  for kind in kinds {
    field = Field { name: "code", kind, is_required: true, default: none, parent: none }
    if candidate(field, Start { serial: Int(index) + 1, highest }, attempt) is some(value) {
      expect kind.accepts(value)
    }
  }
}

test "every text fits its lengths" (name: Text, shortest: u8, spare: u8, serial: u32, attempt: u8) {
  kind: Kind = :text(Lengths { shortest, longest: max(Int(shortest) + spare, 1) })
  field = Field { name, kind, is_required: true, default: none, parent: none }
  if candidate(field, Start { serial }, attempt) is some(value) { expect kind.accepts(value) }
}
