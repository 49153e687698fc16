// Three fields with few values, against a search for values that would have kept a default.
import json
import ../mend { Refusal, mend }
import ../samples { one_table }
import ../sketch { Sketch }
import ./common { ReadRow, Small, rows_in }

type Letter = a | b | c

// The table t has the fields a, b and c, which are numbers from 1 to their `highest`. A rule has a
// bit for each field, and a record lacks a field about half the time.
data Choices { highest: [Small; 3], defaults: [Small?; 3], rules: [u8; 2], rows: [[u8; 3]; 5] }

fn Choices.default(self, name: Letter) -> Int? {
  @defaults[Int(name)].map(default => min(default, @highest[Int(name)]))
}

fn Choices.unique(self) -> List<List<Text>> {
  @rules.map(bits => Letter.all.filter_map(name => {
    if (bits % 7 + 1) & (1 << Int(name)) == 0 { none } else { "{name}" }
  }))
}

fn Choices.fields(self) -> Text {
  fields = Letter.all.map(name => {
    default = @default(name).map(value => ", \"default\": {value}") else ""
    "\"{name}\": \{\"type\": \"integer\", \"min\": 1, \"max\": {@highest[Int(name)]}{default}}"
  })

  fields.join(", ")
}

fn Choices.records(self, count: Size) -> Text {
  records = @rows[..count].map(row => {
    cells = Letter.all.filter_map(name => {
      draw = row[Int(name)]
      if draw % 2 == 0 { none } else { "\"{name}\": {draw / 2 % @highest[Int(name)] + 1}" }
    })

    "\{{cells.join(", ")}}"
  })

  "\"t\": [{records.join(", ")}]"
}

// Whether any values for the `open` fields would let `row` stand beside the others.
fn Choices.has_place_for(self, row: ReadRow, open: [Letter], others: [ReadRow]) -> Bool {
  name = open.first() else return @unique().all(rule => {
    others.all(other => rule.any(field => other[field] != row[field]))
  })

  any value in 1..=@highest[Int(name)] {
    @has_place_for(with_cell(row, name.name, value), open[1..], others)
  }
}

fn with_cell(take row: ReadRow, name: Str, value: Int) -> ReadRow {
  var changed = row
  changed[name] = "{value}"
  changed
}

// Tries every other value for those that were made up for a record which lost a default.
fn Choices.expect_no_needless_loss(self, was: [ReadRow], now: [ReadRow]) {
  for i, row in now {
    made_up = Letter.all.filter(name => {
      not was[i].has(name.name) and row[name.name].to_int() != @default(name)
    })

    for lost in made_up {
      default = @default(lost) else continue
      open = made_up.filter(name => name != lost)
      others = now[..i] + now[i + 1..]
      expect not @has_place_for(with_cell(row, lost.name, default), open, others)
    }
  }
}

test "a record never loses a default to its own invented values, if others would have done" (
  tables: [Choices; 8],
) {
  for choices in tables {
    rules =
      one_table(choices.fields(), json.encode(choices.unique()).trim_prefix("[").trim_suffix("]"))
    for count in 2..=5 {
      before = "\{{choices.records(count)}}"
      outcome = mend(rules, before) catch Refusal { .. } { continue }
      after = outcome?.text else panic("the file has tables")
      choices.expect_no_needless_loss(rows_in(before, "t"), rows_in(after, "t"))
    }
  }
}

// Here a is a reference, and is under every rule. The file has all the parents that it names.
test "a record never loses a default to an invented parent, where a new one would have done" (
  tables: [Choices; 8],
) {
  for drawn in tables {
    choices = Choices { ..drawn, defaults: [none, drawn.defaults[1], drawn.defaults[2] else 1] }
    rules = choices.unique().map(rule => Set.of(rule + ["a"]).keys())
    source = `{"tables": {"parents": {"fields": {"id": {"type": "integer", "unique": true}}}, `
      + "\"t\": \{\"fields\": \{{choices.fields()}}, \"unique\": {json.encode(rules)}}}}"
    as_reference = `"references": "parents.id", "type": null, "min": null, "max": null`
    sketch = Sketch(source).with_options("t.a", as_reference)
    before = `{"parents": [{"id": 1}, {"id": 2}, {"id": 3}], ` + choices.records(5) + "}"
    outcome = mend(sketch.schema(), before) catch Refusal { .. } { continue }
    was = rows_in(before, "t")
    for i, row in rows_in(outcome?.text else panic("the file has tables"), "t") {
      if row["a"] is "1" | "2" | "3" { continue }
      for name in [Letter.b, Letter.c] {
        if was[i].has(name.name) or choices.default(name) is none { continue }
        expect row[name.name].to_int() == choices.default(name)
      }
    }
  }
}
