// These go through the whole mending, so that the audits judge each case too.
import ./samples { currencies_source, outcome, valid }

fn in_euros(tables: Str) -> List<Text> { outcome(valid(currencies_source()), tables) }

const usd = `{'code': 'USD', 'digits': 2}, `
const usd_and_eur = `'currencies': [` + usd + `{'code': 'EUR', 'digits': 2}], `

test "a record that lacks a reference gets its default, of several parents" {
  expect in_euros(usd_and_eur + `'orders': [{'id': 1}, {'id': 2, 'currency': 'USD'}, {'id': 3}]`)
    == ["orders[0]: added currency = 'EUR'", "orders[2]: added currency = 'EUR'"]
}

test "so does a created one" {
  expect in_euros(usd_and_eur + `'refunds': [{'id': 1, 'order_id': 7}]`)
    == ["orders[0]: created with id = 7, currency = 'EUR'"]
  expect in_euros(usd_and_eur + `'refunds': [{'id': 1}]`)
    == ["orders[0]: created with id = 1, currency = 'EUR'", "refunds[0]: added order_id = 1"]
}

test "an optional reference is still left out" {
  rules = valid(currencies_source(`"default": "EUR", "optional": true`))
  currencies = each(usd_and_eur, "'currencies': [{usd}], ")
  expect outcome(rules, currencies + `'orders': [{'id': 1}]`) == []
}

fn help_desk() -> Schema {
  valid(`
    { "tables": {
      "teams": { "fields": { "id": { "type": "integer", "min": 1, "unique": true } } },
      "agents": { "fields": {
        "email": { "type": "email", "unique": true },
        "team_id": { "references": "teams.id", "default": 9 },
      } },
      "tickets": { "fields": {
        "id": { "type": "integer", "min": 1, "unique": true },
        "agent": { "references": "agents.email", "default": "Help@Example.com" },
      } },
    } }
    `)
}

test "a default is compared by meaning, and spelled as in the schema" {
  expect outcome(help_desk(), `
    'teams': [{'id': 1}],
    'agents': [
      {'email': 'ann@example.com', 'team_id': 1}, {'email': 'help@example.com', 'team_id': 1},
    ],
    'tickets': [{'id': 1}]
    `)
    == ["tickets[0]: added agent = 'Help@Example.com'"]
}

test "a default doesn't lead to a marked record" {
  marked = `{'code': 'EUR', '_invalid': 1}, `
  expect in_euros("'currencies': [{usd}{marked}], 'orders': [\{'id': 1}]")
    == ["orders[0]: added currency = 'USD'"]
  expect in_euros(
    "'currencies': [{marked}\{'code': 'EUR', 'digits': 2}, {usd}], 'orders': [\{'id': 1}]"
  ) == ["orders[0]: added currency = 'EUR'"]
}

// Seats are in hall 1 unless they say otherwise, and `rule` is their unique one.
fn seats(rule: Str, tables: Str) -> List<Text> {
  source = `
    { "tables": {
      "halls": { "fields": { "id": { "type": "integer", "unique": true } } },
      "users": { "fields": { "id": { "type": "integer", "unique": true } } },
      "seats": {
        "fields": {
          "user": { "references": "users.id" },
          "hall": { "references": "halls.id", "default": 1 },
          "left": { "type": "boolean" },
        },
        "unique": [RULE],
      },
    } }
    `
  outcome(valid(source.replace("RULE", rule)), `'halls': [{'id': 1}, {'id': 2}], ` + tables)
}

const one_user = `'users': [{'id': 1}], `

test "a default is used until a unique rule forbids it" {
  expect seats(`["hall"]`, one_user + `'seats': [{'user': 1, 'hall': 1, 'left': true}, {}]`)
    == ["seats[1]: added user = 1, hall = 2, left = false"]
  expect seats(`["hall", "left"]`, one_user + `'seats': [{}, {}, {}]`) == [
    "halls[2]: created with id = 3",
    "seats[0]: added user = 1, hall = 1, left = false",
    "seats[1]: added user = 1, hall = 1, left = true",
    "seats[2]: added user = 1, hall = 3, left = false",
  ]
}

test "it comes ahead of the record's other parents, and of values invented for others" {
  taken = `{'user': 1, 'hall': 1, 'left': true}, `
  expect seats(`["user", "hall"]`, one_user + `'seats': [` + taken + `{'left': true}]`)
    == ["users[1]: created with id = 2", "seats[1]: added user = 2, hall = 1"]
  expect seats(`["hall", "left"]`, one_user + `'seats': [{'hall': 1}, {'left': false}]`)
    == ["seats[0]: added user = 1, left = true", "seats[1]: added user = 1, hall = 1"]
}

test "but gives way to a record that has no other choice" {
  records = `{'hall': 1, 'left': true}, {'left': false}, {'hall': 1}`
  expect seats(`["hall", "left"]`, one_user + "'seats': [{records}]")
    .has("seats[2]: added user = 1, left = false")
}

test "a default doesn't single out one of two parents" {
  users = `'users': [{'id': 1}, {'id': 2}], `
  records = `{'user': 1, 'left': true}, {'hall': 1, 'left': true}`
  expect seats(`["user", "hall"]`, users + "'seats': [{records}]")
    == ["users[2]: created with id = 3", "seats[0]: added hall = 1", "seats[1]: added user = 3"]
}
