import ./samples { one_table, shop }

fn messages(text: Str) -> List<Text> {
  find(shop(), fixture.parse(text, shop()).tables).map(flaw => flaw.message())
}

test "each kind of flaw is found" {
  text = `
    {
      "teams": [{"id": 1, "name": null}, {"id": 0}],
      "users": [{"id": 1, "team": 1, "nick": null}, {"id": 2, "team": 9, "nick": null}],
      "orders": [{"user": 1, "number": 1}, {"user": 2, "number": 1}, {"user": 1, "number": 1.0}],
    }
    `
  expect messages(text) == [
    "orders[2]: has the same user and number as orders[0]",
    "teams[0]: name is null, which the schema doesn't allow",
    "teams[1]: id is 0, which the schema doesn't allow",
    "teams[1]: name is missing",
    "users[1]: team is 9, which no parent has",
  ]
}

test "a marked record has no flaws, and causes none" {
  text = `
    {
      "teams": [{"id": 1, "_invalid": true}],
      "users": [{"id": 1, "team": 9, "_invalid": true}, {"id": 1, "team": 1}],
    }
    `
  expect messages(text).is_empty()
}

// What's reported of a tie between two records with these fields, where the second names the first.
fn tie_flaws(parent: Str, child: Str) -> Text {
  rules = one_table(`
    "id": {"type": "integer", "unique": true, "optional": true},
    "up": {"references": "t.id", "optional": true},
    "a": {"type": "integer", "optional": true},
    "b": {"type": "integer", "optional": true, "same_as": "up.a"}
    `)
  text = "\{\"t\": [\{\"id\": 1, {parent}}, \{{child}}]}"
  find(rules, fixture.parse(text, rules).tables)
    .filter(flaw => flaw.fault is :at_odds(_, _, _, _))
    .map(flaw => flaw.message())
    .join("; ")
}

test tie_flaws {
  `"a": 5`, `"up": 1.0, "b": 6`              => "t[1]: b is 6, but is tied to a of t[0], which is 5"
  `"a": 5`, `"up": 1, "b": 5.0`              => ""
  `"a": 5, "_invalid": 1`, `"up": 1, "b": 6` => ""
  `"a": 5`, `"up": 1, "b": 6, "_invalid": 1` => ""
  `"a": null`, `"up": 1, "b": 6`             => ""
  `"a": "5"`, `"up": 1, "b": 6`              => ""
  "", `"up": 1, "b": 6`                      => ""
  `"a": 5`, `"up": 1, "b": null`             => ""
  `"a": 5`, `"up": 1, "b": 6.5`              => ""
  `"a": 5`, `"up": 1`                        => ""
  `"a": 5`, `"up": null, "b": 6`             => ""
  `"a": 5`, `"up": "1", "b": 6`              => ""
  `"a": 5`, `"b": 6`                         => ""
}
