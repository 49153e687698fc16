import ../samples { shop }

// The audit's verdict on a change to the teams of a file with these users.
fn allows(users: Str, was: Str, now: Str) -> Bool {
  before = fixture.parse("\{\"teams\": [{was}], \"users\": [{users}]}", shop()).tables
  after = fixture.parse("\{\"teams\": [{now}], \"users\": [{users}]}", shop()).tables
  passes(Change(shop(), before, after))
}

const team_7 = `{"id": 7}`
const marked_user = `{"team": 7, "_invalid": 1}`

test "a written reference that's left without its parent is caught" {
  expect allows(`{"team": 7.0}`, "", team_7)
  expect not allows(`{"team": 7}`, "", "")
  expect not allows(`{"team": 7}`, "\{}", `{"id": 1}`)
}

test "a reference needs no parent if it's marked, null or of the wrong type" {
  expect allows(each(marked_user, `{"team": null}`, `{"team": "7"}`, `{"team": 0}`), "", "")
}

test "a parent that's gained by a marked or mistyped reference is caught" {
  expect not allows(each(marked_user, `{"team": "7"}`), each("", "\{}"), team_7)
}

test "a marked reference may have a parent that was there already, or that a sound one wants" {
  expect allows(marked_user, team_7, team_7)
  expect allows(marked_user + `, {"team": 7}`, "", team_7)
}
