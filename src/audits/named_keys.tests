import ../samples { chain_source, valid }

// Says how the file's references name the key 7 in the tables a and b.
fn naming(text: Str) -> Text {
  rules = valid(chain_source)
  named = NamedKeys(rules, fixture.parse(text, rules).tables)
  words = ["a", "b"].map(table => {
    key = Column { table, field: "id" }
    if named.is_wanted(key, "7") {
      "wanted"
    } else if named.is_mentioned(key, "7") {
      "mentioned"
    } else {
      "free"
    }
  })

  words.join(" ")
}

test naming {
  `{"a": [{"id": 7}], "c": [{"id": 8}]}`                => "free free"
  `{"b": [{"id": 7.0}]}`                                => "wanted free"
  `{"c": [{"id": 7}]}`                                  => "wanted wanted"
  `{"c": [{"id": 7}], "a": [{"id": 7}]}`                => "mentioned wanted"
  `{"c": [{"id": 7}], "b": [{"id": 7, "_invalid": 1}]}` => "mentioned mentioned"
  `{"c": [{"id": 7, "_invalid": 1}]}`                   => "mentioned mentioned"
  `{"c": [{"id": "7"}]}`                                => "mentioned mentioned"
}
