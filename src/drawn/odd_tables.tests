// Three tables whose keys may be optional or references, with drawn ties and defaults. There's no
// model for these, so it's the audits that judge them.
import json
import ../fixture { Place }
import ../mend { Refusal, mend }
import ../samples { valid }
import ../schema { Schema }
import ../sketch { Sketch }
import ./common { FieldName, Look, Rules, Small, TableName }

// Tables with two keys, id and x, which may be optional or references, and the references p and q.
type KeyKind = wide | narrow | optional | chained
type OddValue = missing | named(Small) | misfit(Small)
data OddKey { table: TableName, is_second_key: Bool }
data OddRow { cells: [OddValue; 5], mark: Small }
type OddRows = List<OddRow> where it.size <= 3
data OddPlan { id: KeyKind, x: KeyKind, p: OddKey, q: OddKey, rules: Rules, rows: OddRows }

fn KeyKind.json(self, table: TableName) -> Text {
  match self {
    :chained if table != :a => "\{\"references\":\"{TableName.all[Int(table) - 1]}.id\"}"
    :wide | :chained => `{"type":"integer"}`
    :narrow => `{"type":"integer","min":1,"max":6}`
    :optional => `{"type":"integer","optional":true}`
  }
}

fn OddKey.json(self) -> Text {
  "\{\"references\":\"{@table}.{if @is_second_key { "x" } else { "id" }}\"}"
}

fn OddPlan.table_json(self, name: TableName) -> Text {
  keys = "\"id\":{@id.json(name)},\"x\":{@x.json(name)}"
  fields = "{keys},\"y\":{KeyKind.narrow.json(name)},\"p\":{@p.json()},\"q\":{@q.json()}"
  unique = @rules.map(rule => Set.of(rule.map(column => "{column}")).keys()) + [["id"], ["x"]]
  "\"{name}\":\{\"fields\":\{{fields}},\"unique\":{json.encode(unique)}}"
}

fn source_for(plans: [OddPlan; 3]) -> Text {
  tables = TableName.all.map(name => plans[Int(name)].table_json(name))
  "\{\"tables\":\{{tables.join(",")}}}"
}

fn OddRow.json(self, look: Look) -> Text {
  var members = FieldName.all.filter_map(column => match @cells[Int(column)] {
    :missing => none
    :named(id) => "\"{column}\":{id}"
    :misfit(id) => "\"{column}\":\"{id}\""
  })

  if @mark == 3 { members.push(`"_invalid":true`) }
  look.wrap("\{", members, "}")
}

// A panic here means that the mending and an audit disagree.
test "odd keys trip no audit, and leave nothing for a second run" (
  plans: [OddPlan; 3],
  look: Look,
) {
  rules = valid(source_for(plans))
  lists = TableName.all.map(name => {
    "\"{name}\":{look.wrap("[", plans[Int(name)].rows.map(row => row.json(look)), "]")}"
  })

  outcome = mend(rules, look.wrap("\{", lists, "}")) catch Refusal { reason } {
    expect reason.starts_with("can't tell which record") or reason.contains("found no value")
    return
  }

  mended = outcome else panic("the file has tables")
  expect mend(rules, mended.text)?.text == mended.text

  // What's left to report is in values that were written.
  written = fixture.parse(mended.original, rules).tables
  for flaw in mended.flaws {
    fields = match flaw.fault {
      :missing(field) | :misfit(field, _) | :dangling(field, _) => [field]
      :repeated(rule, _) => rule
      :at_odds(field, _, _, _) => [field]
    }

    expect flaw.fault is :misfit(_, _) | :repeated(_, _)
    Place { table, index } = flaw.place
    expect fields.all(field => written[table].get(index)?.cells.has(field) == true)
  }
}

// Ties between the fields of generated tables. Those that the schema refuses are left out.
data DrawnTie { table: TableName, field: FieldName, is_by_q: Bool, other: FieldName }
type DrawnTies = List<DrawnTie> where 1 <= it.size <= 6

fn valid_ties(plans: [OddPlan; 3], drawn: [DrawnTie]) -> List<DrawnTie> {
  // A field can nearly always be tied to its namesake, so each tie is tried that way too.
  var kept = List<DrawnTie>()
  for tie in drawn + drawn.map(tie => DrawnTie { ..tie, other: tie.field }) {
    _ = schema.parse(with_ties(plans, kept + [tie]).source()) catch _ { continue }
    kept.push(tie)
  }

  kept
}

fn with_ties(plans: [OddPlan; 3], drawn: [DrawnTie]) -> Sketch {
  var sketch = Sketch(source_for(plans))
  for name in TableName.all {
    for field in FieldName.all {
      targets = drawn
        .filter(tie => tie.table == name and tie.field == field)
        .map(tie => "{if tie.is_by_q { "q" } else { "p" }}.{tie.other}")
      sketch = sketch.with_options("{name}.{field}", "\"same_as\": {json.encode(targets)}")
    }
  }

  sketch
}

// A panic here means that the mending and an audit disagree, over a mended file or a refusal.
test "odd ties trip no audit, and leave nothing for a second run" (
  plans: [OddPlan; 3],
  drawn: DrawnTies,
) {
  expect_settled(with_ties(plans, valid_ties(plans, drawn)).schema(), plans)
}

// Expects the plans' file to be refused, or else to need nothing more once it's mended.
fn expect_settled(rules: Schema, plans: [OddPlan; 3]) {
  // The keys are written in, or most files would be in doubt.
  lists = TableName.all.map(name => {
    var rows = plans[Int(name)].rows
    for i, edit row in rows {
      if row.mark == 1 { continue }
      for key in [FieldName.id, FieldName.x] { row.cells[Int(key)] = :named(i % 3 + 1) }
    }

    "\"{name}\":[{rows.map(row => row.json(:compact)).join(",")}]"
  })

  outcome = mend(rules, "\{{lists.join(",")}}") catch Refusal { .. } { return }
  mended = outcome else panic("the file has tables")
  expect mend(rules, mended.text)?.text == mended.text
}

// A panic here means that the mending and an audit disagree, over a mended file or a refusal.
test "odd defaults trip no audit, and leave nothing for a second run" (
  plans: [OddPlan; 3],
  drawn: DrawnTies?,
  defaults: [[Small?; 5]; 3],
) {
  var sketch = with_ties(plans, valid_ties(plans, drawn else []))
  for name in TableName.all {
    for column in FieldName.all {
      default = defaults[Int(name)][Int(column)] else continue
      sketch = sketch.with_default("{name}.{column}", "{default}")
    }
  }

  expect_settled(sketch.schema(), plans)
}
