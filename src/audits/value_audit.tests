import ../samples { shop }
import ../values

// The audit's verdict on a change to the users of a file whose one team has the id 1.
fn allows(before: Str, after: Str) -> Bool { passes(shop(), with_users(before), with_users(after)) }

fn with_users(users: Str) -> Tables {
  fixture.parse(`{"teams": [{"id": 1, "name": "A"}], "users": [` + users + "]}", shop()).tables
}

const ann = `{"id": 1, "team": 1}`

test "fair changes pass" {
  expect allows("\{}", ann) and allows("", ann)
  expect allows("{ann}, {ann}", "{ann}, {ann}")
  expect allows(`{"team": 9}`, `{"id": 1, "team": 9}`)
}

test "a changed or lost value is caught" {
  expect not allows(ann, `{"id": 1.0, "team": 1}`)
  expect not allows(`{"x": 1}`, ann)
  expect not allows(ann, "")
}

test "an addition to a marked record is caught" {
  expect not allows(`{"_invalid": true}`, `{"_invalid": true, "id": 1}`)
}

test "a missing field or a bad value is caught" {
  expect not allows("\{}", `{"id": 1}`)
  expect not allows("\{}", `{"_invalid": true}`)
  expect not allows("\{}", `{"id": 0, "team": 1}`)
}

test "an added reference that leads nowhere is caught" {
  expect not allows("\{}", `{"id": 1, "team": 2}`)
}

test "a clash is caught, whichever record comes first" {
  expect not allows("{ann}, \{}", "{ann}, {ann}")
  expect not allows("\{}, {ann}", "{ann}, {ann}")
}

test "a clash over several fields is caught" {
  before = fixture.parse(`{"orders": [{"user": 1, "number": 1}, {"user": 1}]}`, shop()).tables
  for number in ["1", "2"] {
    var after = copy before
    after["orders"][1].cells["number"] = values.Value { json: number }
    expect passes(shop(), before, after) == (number == "2")
  }
}
