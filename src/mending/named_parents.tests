import ../samples { accounts_source, completed, one_table, profiles_source, shop, valid }

test "a parent that a record names is created once, with that key" {
  expect completed(shop(), `{"users": [{"id": 1, "team": 7}, {"id": 2, "team": 7.0}]}`)
    == "teams: id=7 name=name-1; users: id=1 team=7, id=2 team=7.0"
}

test "no parent is created for a key of the wrong type, or one that a marked parent has" {
  expect completed(shop(), `{"users": [{"id": 1, "team": 0}]}`) == "users: id=1 team=0"
  expect completed(shop(), `{"teams": [{"id": 7, "_invalid": 1}], "users": [{"id": 1, "team": 7}]}`)
    == "teams: id=7 _invalid=1; users: id=1 team=7"
}

test "a marked record's reference is left leading nowhere" {
  expect completed(shop(), `{"teams": [{}], "users": [{"team": 1, "_invalid": 1}]}`)
    == "teams: id=2 name=name-1; users: team=1 _invalid=1"
}

test "the only parent with no key gets the only key that's wanted" {
  user = `"users": [{"id": 1, "team": 7}]}`
  expect completed(shop(), `{"teams": [{"name": "A"}], ` + user)
    == "teams: name=A id=7; users: id=1 team=7"
  expect completed(shop(), `{"teams": [{"name": "A"}, {"name": "B"}], ` + user)
    == "can't tell which record of teams has id = 7, as teams[0] has no id: write the keys in"
}

test "records with no key leave no doubt if they're marked, or if no parent is missing" {
  accounts = valid(accounts_source)
  order = `"orders": [{"id": 1, "user_id": 7}]}`
  expect completed(accounts, `{"users": [{"name": "Ann", "_invalid": "no id"}], ` + order)
    == "users: name=Ann _invalid=no id, id=7 locale=en name=name-2; orders: id=1 user_id=7"
  users = `{"users": [{"id": 7, "locale": "de", "name": "Ann"}, {"name": "Bob"}, {"name": "Cy"}], `
  expect completed(accounts, users + order).contains("name=Bob id=8 locale=en, name=Cy id=9 ")
}

test "records with no key leave no doubt if the key is optional" {
  schema = one_table(
    `"key": {"type": "integer", "optional": true, "unique": true}, "p": {"references": "t.key"}`
  )
  expect completed(schema, `{"t": [{"p": 7}, {"p": 7}]}`) == "t: p=7, p=7, key=7 p=7"
}

// Users have two keys.
const logins = `
  { "tables": {
    "users": { "fields": {
      "id": { "type": "integer", "unique": true },
      "login": { "type": "text", "unique": true },
    } },
    "posts": { "fields": {
      "by": { "references": "users.id" },
      "to": { "references": "users.login" },
    } },
  } }
  `

test "a parent that was created for another key leaves no doubt, and takes no key of mine" {
  schema = valid(logins)
  post = `"posts": [{"by": 7, "to": "bo"}]}`
  expect completed(schema, `{"users": [{"login": "ann"}], ` + post)
    .starts_with("users: login=ann id=7, login=bo id=8;")
  expect completed(schema, "\{" + post).starts_with("users: login=bo id=7;")
  expect completed(schema, `{"posts": [{"by": 7, "to": "bo"}, {"by": 8, "to": "bo"}]}`)
    .starts_with("users: login=bo id=9, id=7 login=login-2, id=8 login=login-3;")
}

test "a key that's a reference gets its parent too" {
  expect completed(valid(profiles_source), `{"themes": [{"profile": 7}]}`)
    == "themes: profile=7; profiles: user=7; users: id=7"
}

test "a key that's a reference can leave its own parent in doubt" {
  expect completed(valid(profiles_source), `{"themes": [{"profile": 7}], "users": [{}, {}]}`)
    == "can't tell which record of users has id = 7, as users[0] has no id: write the keys in"
}
