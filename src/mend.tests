// Mends generated files under generated schemas. The results are read by std's JSON parser and
// judged by plain loops, so that these tests share nothing with the code or its audit.
import json
import tasks
import ./samples { shop, valid }

type Name = a | b | c
type Column = id | x | y | p | q  // x and y are numbers, and p and q are references.
type Small = Int where 1 <= it <= 3
type Rule = List<Column> where 1 <= it.size <= 3
type Rules = List<Rule> where it.size <= 2
type Rows = List<Row> where it.size <= 5

data Row { cells: [Small?; 5], mark: Small }
data Plan { p: Name, q: Name, is_narrow: Bool, rules: Rules, rows: Rows? }

table Look | gap: Str           | last_comma: Str {
  compact  | ""                 | ""
  lines    | "\r\n\t"           | ","
  comments | " // ] \n /* , */" | ""
}

fn Plan.unique(self) -> List<List<Text>> {
  @rules.map(rule => Set.of(rule.map(column => "{column}")).keys()) + [["id"]]
}

fn schema_for(plans: [Plan; 3]) -> Schema {
  tables = Name.all.map(name => {
    plan = plans[Int(name)]
    number = if plan.is_narrow {
      `{"type":"integer","min":1,"max":3}`
    } else {
      `{"type":"integer"}`
    }

    references = "\"p\":\{\"references\":\"{plan.p}.id\"},\"q\":\{\"references\":\"{plan.q}.id\"}"
    fields = "\"id\":\{\"type\":\"integer\"},\"x\":{number},\"y\":{number},{references}"
    "\"{name}\":\{\"fields\":\{{fields}},\"unique\":{json.encode(plan.unique())}}"
  })

  valid("\{\"tables\":\{{tables.join(",")}}}")
}

fn Look.wrap(self, open: Str, items: [Text], close: Str) -> Text {
  last_comma = if items.is_empty() { "" } else { @last_comma }
  "{open}{@gap}{items.join(",{@gap}")}{last_comma}{@gap}{close}"
}

fn file_for(plans: [Plan; 3], look: Look) -> Text {
  tables = Name.all.filter_map(name => {
    records = (try plans[Int(name)].rows).map(row => {
      var members = Column.all.filter_map(column => "\"{column}\":{try row.cells[Int(column)]}")
      if row.mark == 3 { members.push(`"_invalid":true`) }
      look.wrap("\{", members, "}")
    })

    "\"{name}\":{look.wrap("[", records, "]")}"
  })

  look.wrap("\{", tables, "}")
}

type Cells = Map<Text, Text>

fn rows_in(text: Str, name: Name) -> List<Cells> {
  document = json.parse_with(text, json.Options { allow_comments: true })
  rows = document.at(name.name).opt_list(f: row => {
    var cells = Cells()
    for member in row.entries() { cells[member.name] = member.value.json() }
    cells
  })

  rows else []
}

fn judge(plan: Plan, name: Name, before: Str, after: Str) {
  was = rows_in(before, name)
  now = rows_in(after, name)
  for i, row in was {
    expect row.all((column, value) => now[i].get(column) == value)
    if row.has("_invalid") { expect now[i] == row }
  }

  for i, row in now {
    if row.has("_invalid") { continue }
    expect row.size == 5
    added = row.keys().filter(column => i >= was.size or not was[i].has(column))
    for rule in plan.unique().filter(rule => rule.any(column => added.has(column))) {
      expect now.count(other => rule.all(column => other.get(column) == row.get(column))) == 1
    }

    for (column, target) in [("p", plan.p), ("q", plan.q)] {
      parents = rows_in(after, target)
      at = parents.find_where(
        parent => parent.get("id") == row[column] and not parent.has("_invalid")
      )
      if not added.has(column) {
        expect parents.any(parent => parent.get("id") == row[column])
        continue
      }

      found = at else panic("an added reference has no unmarked parent")
      written = rows_in(before, target)
      if found < written.size and not plan.unique().any(rule => rule.has(column)) {
        expect written.count(parent => not parent.has("_invalid")) == 1
      }
    }
  }
}

test "a mended file keeps every promise" (plans: [Plan; 3], look: Look) {
  rules = schema_for(plans)
  before = file_for(plans, look)
  outcome = mend(rules, before) catch Refusal { reason } {
    // Only a shortage of values, or of parents in a circle, is a reason to give up.
    expect plans.any(plan => {
      plan.rules.any(
        rule => rule.any(column => column is :p | :q or (plan.is_narrow and column is :x | :y))
      )
    })

    expect reason.contains("found no value")
    return
  }

  mended = outcome else {
    expect plans.all(plan => plan.rows is none)
    return
  }

  for name in Name.all { judge(plans[Int(name)], name, before, mended.text) }
  expect mend(rules, mended.text)?.text == mended.text
  expect mended.additions.is_empty() == (mended.text == before)
}

test "with enough values and no circle, every file is mended" (rules: [Rules; 2], rows: [Rows; 2]) {
  plans = [
    Plan { p: :b, q: :c, is_narrow: false, rules: rules[0], rows: rows[0] },
    Plan { p: :c, q: :c, is_narrow: false, rules: rules[1], rows: rows[1] },
    Plan { p: :c, q: :c, is_narrow: true, rules: [], rows: none },
  ]

  before = file_for(plans, :compact)
  mended = mend(schema_for(plans), before) else panic("the file has tables")
  for name in Name.all { judge(plans[Int(name)], name, before, mended.text) }
}

test "damaged input is mended or refused, and never crashes" (position: u16, new_byte: u8?) {
  var input = concat([
    "\u{feff}\{ // é\n",
    `"users": [{"id": 1, "nick": "\"é", "x": [{}]}, /* b */ {"team": 2.0e0, "_invalid": true},],`,
    "\r\n\"orders\": [\{ }]}",
  ])

  index = Int(position) % input.size
  if new_byte is some(byte) { input[index] = byte } else { input.truncate(index) }
  rules = shop()
  tasks.isolated(limits: tasks.Limits { cpu: :total(5s) }, () => {
    _ = mend(rules, input) catch _ {}
  })
}
