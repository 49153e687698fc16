import ./samples { shop }

fn messages(text: Str) -> List<Text> {
  find(shop(), fixture.parse(text, shop()).tables).map(flaw => flaw.message())
}

test "each kind of flaw is found" {
  text = `
    {
      "teams": [{"id": 1, "name": null}, {"id": 0}],
      "users": [{"id": 1, "team": 1, "nick": null}, {"id": 2, "team": 9, "nick": null}],
      "orders": [{"user": 1, "number": 1}, {"user": 2, "number": 1}, {"user": 1, "number": 1.0}],
    }
    `
  expect messages(text) == [
    "orders[2]: has the same user and number as orders[0]",
    "teams[0]: name is null, which the schema doesn't allow",
    "teams[1]: id is 0, which the schema doesn't allow",
    "teams[1]: name is missing",
    "users[1]: team is 9, which no parent has",
  ]
}

test "a marked record has no flaws, and causes none" {
  text = `
    {
      "teams": [{"id": 1, "_invalid": true}],
      "users": [{"id": 1, "team": 9, "_invalid": true}, {"id": 1, "team": 1}],
    }
    `
  expect messages(text).is_empty()
}
