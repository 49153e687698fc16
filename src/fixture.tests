import ./samples { shop }

test "records keep their values as they're spelled" {
  file = parse(`{"about": 1, "users": [{"id": 1.0, "tags": [1, /* two */ 2]}]}`, shop())
  expect file.tables.keys() == ["teams", "users", "orders"] and file.tables["teams"].is_empty()
  expect file.tables["users"][0].cells.values().map(value => value.json)
    == ["1.0", "[1, /* two */ 2]"]
}

fn is_marked(record: Str) -> Bool {
  parse(`{"users": [` + record + "]}", shop()).tables["users"][0].is_marked(shop())
}

test is_marked {
  `{}`                                   => false
  `{"_invalid": false}`                  => false
  `{"_invalid": null}`                   => false
  `{"_invalid": true}`                   => true
  `{"_invalid": "no id"}`                => true
  `{"_invalid": true, "id": 1, "id": 2}` => true
}

fn outcome(text: Str) -> Text {
  file = parse(text, shop()) catch e { return "{e.column}: {e.message}" }
  if file.has_tables() { "a fixture" } else { "something else" }
}

test outcome {
  `{"users": []}`                   => "a fixture"
  `{"status": 200}`                 => "something else"
  `[{"users": []}]`                 => "something else"
  `{"users": {}}`                   => "11: expected a list of records"
  `{"users": [7]}`                  => "12: expected a record"
  `{"users": [], "users": []}`      => "15: the table users appears twice"
  `{"users": [{"id": 1, "id": 2}]}` => "12: this record has two fields with the same name"
}
