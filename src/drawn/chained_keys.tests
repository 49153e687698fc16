// Three tables in which each key is a reference to the one before.
import ../mend { Refusal, mend }
import ../samples { chain_source, valid }
import ./common { Small, TableName, rows_in }

type ChainRow = keyless | named(Small) | misfit(Small) | marked(Small)
type ChainRows = List<ChainRow> where it.size <= 3

fn ChainRow.json(self) -> Text {
  match self {
    :keyless => "\{}"
    :named(id) => "\{\"id\": {id}}"
    :misfit(id) => "\{\"id\": \"{id}\"}"
    :marked(id) => "\{\"id\": {id}, \"_invalid\": true}"
  }
}

test "no invented key is one that a written reference names" (tables: [ChainRows; 3]) {
  lists =
    TableName.all.map(name => "\"{name}\": [{tables[Int(name)].map(row => row.json()).join(", ")}]")
  before = "\{{lists.join(", ")}}"
  outcome = mend(valid(chain_source), before) catch Refusal { reason } {
    expect reason.starts_with("can't tell which record")
    return
  }

  after = outcome?.text else panic("the file has tables")
  for (parent, child) in [(TableName.a, TableName.b), (TableName.b, TableName.c)] {
    was = rows_in(before, parent.name)
    for child_row in tables[Int(child)] {
      (:misfit(id) | :marked(id)) = child_row else continue
      if tables[Int(child)..].any(rows => rows.has(:named(id))) { continue }
      for i, row in rows_in(after, parent.name) {
        if i >= was.size or not was[i].has("id") { expect row["id"] != "{id}" }
      }
    }
  }
}
