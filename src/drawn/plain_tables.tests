// Three tables that have an id, two numbers and two references each, under drawn unique rules.
import json
import ../mend { Refusal, mend }
import ../samples { valid }
import ../schema { Schema }
import ../sketch { Sketch }
import ./common { FieldName, Look, ReadRow, Rules, Small, TableName, refusal_of, rows_in }

type Rows = List<Row> where it.size <= 5

data Row { cells: [Small?; 5], mark: Small }
data Plan { p: TableName, q: TableName, is_narrow: Bool, rules: Rules, rows: Rows? }

fn Plan.unique(self) -> List<List<Text>> {
  @rules.map(rule => Set.of(rule.map(column => "{column}")).keys()) + [["id"]]
}

fn schema_for(plans: [Plan; 3]) -> Schema { valid(source_for(plans)) }

fn source_for(plans: [Plan; 3]) -> Text {
  tables = TableName.all.map(name => {
    plan = plans[Int(name)]
    number = if plan.is_narrow {
      `{"type":"integer","min":1,"max":3}`
    } else {
      `{"type":"integer"}`
    }

    references = "\"p\":\{\"references\":\"{plan.p}.id\"},\"q\":\{\"references\":\"{plan.q}.id\"}"
    fields = "\"id\":\{\"type\":\"integer\"},\"x\":{number},\"y\":{number},{references}"
    "\"{name}\":\{\"fields\":\{{fields}},\"unique\":{json.encode(plan.unique())}}"
  })

  "\{\"tables\":\{{tables.join(",")}}}"
}

fn file_for(plans: [Plan; 3], look: Look) -> Text {
  tables = TableName.all.filter_map(name => {
    records = (try plans[Int(name)].rows).map(row => {
      var members = FieldName.all.filter_map(column => "\"{column}\":{try row.cells[Int(column)]}")
      if row.mark == 3 { members.push(`"_invalid":true`) }
      look.wrap("\{", members, "}")
    })

    "\"{name}\":{look.wrap("[", records, "]")}"
  })

  look.wrap("\{", tables, "}")
}

fn judge(plan: Plan, name: TableName, before: Str, after: Str) {
  was = rows_in(before, name.name)
  now = rows_in(after, name.name)
  for i, row in was {
    expect row.all((column, value) => now[i].get(column) == value)
    if row.has("_invalid") { expect now[i] == row }
  }

  for i, row in now {
    if row.has("_invalid") { continue }
    expect row.size == 5
    added = row.keys().filter(column => i >= was.size or not was[i].has(column))
    for rule in plan.unique().filter(rule => rule.any(column => added.has(column))) {
      expect now.count(other => rule.all(column => other.get(column) == row.get(column))) == 1
    }

    for (column, target) in [("p", plan.p), ("q", plan.q)] {
      parents = rows_in(after, target.name)
      at = parents.find_where(
        parent => parent.get("id") == row[column] and not parent.has("_invalid")
      )
      written = rows_in(before, target.name)
      if not added.has(column) {
        has_keyless = written.any(parent => not parent.has("id") and not parent.has("_invalid"))
        owners = if has_keyless { parents[..written.size] } else { parents[..] }
        expect owners.any(parent => parent.get("id") == row[column])
        continue
      }

      found = at else panic("an added reference has no unmarked parent")
      if found < written.size and not plan.unique().any(rule => rule.has(column)) {
        expect written.count(parent => not parent.has("_invalid")) == 1
      }
    }
  }
}

fn Plan.unmarked(self) -> List<Row> { (@rows else []).filter(row => row.mark != 3) }

// Whether the table lacks a parent that's named, and a record with no id could be the one meant.
fn is_in_doubt(plans: [Plan; 3], name: TableName) -> Bool {
  var wanted = Set<Small>()
  for plan in plans {
    for row in plan.unmarked() {
      for (column, target) in [(FieldName.p, plan.p), (FieldName.q, plan.q)] {
        id = row.cells[Int(column)] else continue
        is_there = (plans[Int(name)].rows else []).any(parent => parent.cells[0] == id)
        if target == name and not is_there { wanted.add(id) }
      }
    }
  }

  keyless = plans[Int(name)].unmarked().count(row => row.cells[0] is none)
  keyless > 0 and wanted.size > 0 and (keyless, wanted.size) != (1, 1)
}

// Expects a file with a table in doubt to be refused, and then writes in that table's keys.
fn with_doubts_settled(drawn: [Plan; 3], look: Look) -> [Plan; 3] {
  in_doubt = TableName.all.filter(name => is_in_doubt(drawn, name))
  if in_doubt.is_empty() { return drawn }
  refusal = refusal_of(schema_for(drawn), file_for(drawn, look)) else ""
  expect in_doubt.any(name => refusal.starts_with("can't tell which record of {name} has id = "))

  var plans = drawn
  for name in in_doubt {
    edit rows = plans[Int(name)].rows else panic("a table in doubt has records")
    for i, edit row in rows { row.cells[0] = row.cells[0] else i % 3 + 1 }
  }

  plans
}

test "a mended file keeps every promise" (drawn: [Plan; 3], look: Look) {
  plans = with_doubts_settled(drawn, look)
  rules = schema_for(plans)
  before = file_for(plans, look)
  outcome = mend(rules, before) catch Refusal { reason } {
    // Only a shortage of values, or of parents in a circle, is another reason to give up.
    expect plans.any(plan => {
      plan.rules.any(
        rule => rule.any(column => column is :p | :q or (plan.is_narrow and column is :x | :y))
      )
    })

    expect reason.contains("found no value")
    return
  }

  mended = outcome else {
    expect plans.all(plan => plan.rows is none)
    return
  }

  for name in TableName.all { judge(plans[Int(name)], name, before, mended.text) }
  expect mend(rules, mended.text)?.text == mended.text
  expect mended.additions.is_empty() == (mended.text == before)
}

test "with enough values and no circle, every file is mended" (rules: [Rules; 2], rows: [Rows; 2]) {
  drawn = [
    Plan { p: :b, q: :c, is_narrow: false, rules: rules[0], rows: rows[0] },
    Plan { p: :c, q: :c, is_narrow: false, rules: rules[1], rows: rows[1] },
    Plan { p: :c, q: :c, is_narrow: true, rules: [], rows: none },
  ]

  plans = with_doubts_settled(drawn, :compact)
  before = file_for(plans, :compact)
  mended = mend(schema_for(plans), before) else panic("the file has tables")
  for name in TableName.all { judge(plans[Int(name)], name, before, mended.text) }
}

// The table a has the defaults, and nothing refers to it, so that none of its records is created.
test "a default does just what writing it in would do" (
  rows: [Rows; 3],
  defaults: [Small; 2],
  is_q_to_b: Bool,
) {
  plans = [
    Plan { p: :b, q: if is_q_to_b { :b } else { :c }, is_narrow: false, rules: [], rows: rows[0] },
    Plan { p: :c, q: :c, is_narrow: false, rules: [], rows: rows[1] },
    Plan { p: :c, q: :c, is_narrow: false, rules: [], rows: rows[2] },
  ]

  var written_in = copy plans, sketch = Sketch(source_for(plans))
  for i, column in [FieldName.p, FieldName.q] {
    // A default gives way to a marked parent, where a written reference doesn't.
    parents = plans[Int([plans[0].p, plans[0].q][i])].rows else []
    with_key = parents.filter(row => row.cells[0] == defaults[i])
    if not with_key.is_empty() and with_key.all(row => row.mark == 3) { continue }

    sketch = sketch.with_default("a.{column}", "{defaults[i]}")
    edit children = written_in[0].rows else panic("it has rows")
    for edit row in children {
      if row.mark != 3 {
        row.cells[Int(column)] = row.cells[Int(column)] else defaults[i]
      }
    }
  }

  expect mended_rows(sketch.schema(), file_for(plans, :compact))
    == mended_rows(schema_for(plans), file_for(written_in, :compact))
}

// Each table's records in order of id, or none if the file is in doubt.
fn mended_rows(rules: Schema, text: Str) -> List<List<ReadRow>>? {
  outcome = mend(rules, text) catch Refusal { reason } {
    expect reason.starts_with("can't tell which record")
    return none
  }

  mended = outcome else panic("the file has tables")
  TableName.all.map(name => rows_in(mended.text, name.name).sorted_by(row => row.get("id") else ""))
}
