// These go through the whole mending, so that the audits judge each case too.
import ../samples {
  a_user_each, chain_source, currencies_source, lacking_orgs, one_table, outcome, slug_rule,
  tenancy, two_orgs, valid,
}
import ../schema { Schema }
import ../sketch { Sketch }

fn in_euros(tables: Str) -> List<Text> { outcome(valid(currencies_source), tables) }

const usd = `{'code': 'USD', 'digits': 2}, `
const usd_and_eur = `'currencies': [` + usd + `{'code': 'EUR', 'digits': 2}], `

test "a record that lacks a reference gets its default, of several parents" {
  expect in_euros(usd_and_eur + `'orders': [{'id': 1}, {'id': 2, 'currency': 'USD'}, {'id': 3}]`)
    == ["orders[0]: added currency = 'EUR'", "orders[2]: added currency = 'EUR'"]
}

test "a created record gets its reference's default" {
  expect in_euros(usd_and_eur + `'refunds': [{'id': 1, 'order_id': 7}]`)
    == ["orders[0]: created with id = 7, currency = 'EUR'"]
  expect in_euros(usd_and_eur + `'refunds': [{'id': 1}]`)
    == ["orders[0]: created with id = 1, currency = 'EUR'", "refunds[0]: added order_id = 1"]
}

test "an optional reference is left out, though it has a default" {
  rules = Sketch(currencies_source).with_options("orders.currency", `"optional": true`).schema()
  currencies = each(usd_and_eur, "'currencies': [{usd}], ")
  expect outcome(rules, currencies + `'orders': [{'id': 1}]`) == []
}

fn help_desk() -> Schema {
  valid(`
    { "tables": {
      "teams": { "fields": { "id": { "type": "integer", "min": 1, "unique": true } } },
      "agents": { "fields": {
        "email": { "type": "email", "unique": true },
        "team_id": { "references": "teams.id", "default": 9 },
      } },
      "tickets": { "fields": {
        "id": { "type": "integer", "min": 1, "unique": true },
        "agent": { "references": "agents.email", "default": "Help@Example.com" },
      } },
    } }
    `)
}

test "a default is compared by meaning, and spelled as in the schema" {
  expect outcome(help_desk(), `
    'teams': [{'id': 1}],
    'agents': [
      {'email': 'ann@example.com', 'team_id': 1}, {'email': 'help@example.com', 'team_id': 1},
    ],
    'tickets': [{'id': 1}]
    `)
    == ["tickets[0]: added agent = 'Help@Example.com'"]
}

test "a default's parent is created, even if the file has just one other" {
  expect in_euros("'currencies': [{usd}], 'orders': [\{'id': 1}, \{'id': 2}]") == [
    "currencies[1]: created with code = 'EUR', digits = 2",
    "orders[0]: added currency = 'EUR'",
    "orders[1]: added currency = 'EUR'",
  ]
}

test "a default's parent is created for a created record too, along with whatever it needs" {
  expect in_euros(`'refunds': [{'id': 1, 'order_id': 7}]`) == [
    "currencies[0]: created with code = 'EUR', digits = 2",
    "orders[0]: created with id = 7, currency = 'EUR'",
  ]

  expect outcome(help_desk(), `'tickets': [{'id': 1}]`) == [
    "teams[0]: created with id = 9",
    "agents[0]: created with email = 'Help@Example.com', team_id = 9",
    "tickets[0]: added agent = 'Help@Example.com'",
  ]
}

test "the one record that lacks a key gets the default's" {
  expect in_euros("'currencies': [{usd}\{'digits': 2}], 'orders': [\{'id': 1}]")
    == ["currencies[1]: added code = 'EUR'", "orders[0]: added currency = 'EUR'"]
  expect in_euros(`'currencies': [{'digits': 2}], 'refunds': [{'id': 1}]`)[0]
    == "currencies[0]: added code = 'EUR'"
}

test "a file is refused if it's in doubt which record has a default's key" {
  tables = each(
    `'currencies': [{}, {}], 'orders': [{}]`,
    `'currencies': [{}, {}], 'refunds': [{}]`,
    `'currencies': [{}], 'orders': [{}, {'currency': 'USD'}]`,
  )

  expect in_euros(tables) == [
    "refused: can't tell which record of currencies has code = 'EUR', "
      + "as currencies[0] has no code: write the keys in",
  ]
}

test "a key that would have been invented anyway doesn't settle which record a default means" {
  expect outcome(help_desk(), `'teams': [{'id': 8}, {}, {}], 'agents': [{}]`)[0]
    .starts_with("refused: can't tell which record of teams has id = 9")
}

test "a default that no record takes gets no parent, and leaves nothing in doubt" {
  orders = `'orders': [{'id': 1, 'currency': 'USD'}, {'id': 2, '_invalid': 1}], `
  expect in_euros("'currencies': [{usd}], {orders}") == []
  expect in_euros(
    "'currencies': [{usd}\{'digits': 2}, \{'digits': 2}], {orders}'refunds': [\{'id': 1}]"
  )
    == [
      "currencies[1]: added code = '002'",
      "currencies[2]: added code = '003'",
      "refunds[0]: added order_id = 1",
    ]
}

test "a default's parent is created though a marked record names it too" {
  expect in_euros(`'orders': [{'id': 1, 'currency': 'EUR', '_invalid': 1}, {'id': 2}]`)
    == ["currencies[0]: created with code = 'EUR', digits = 2", "orders[1]: added currency = 'EUR'"]
}

test "a default's parent counts as one of mine when another reference looks for its only parent" {
  rules = one_table(`
    "id": {"type": "integer", "unique": true},
    "a": {"references": "t.id"},
    "b": {"references": "t.id", "default": 7}
    `)
  expect outcome(rules, `'t': [{'id': 1}]`) == [
    "t[0]: added a = 8, b = 7",
    "t[1]: created with id = 7, a = 8, b = 7",
    "t[2]: created with id = 8, a = 8, b = 7",
  ]
}

test "a default that leads to a key that's a reference gets a parent in each table" {
  rules = Sketch(chain_source).with_default("c.id", "7").schema()
  expect outcome(rules, `'a': [{}], 'c': [{}]`)
    == ["a[0]: added id = 7", "b[0]: created with id = 7", "c[0]: added id = 7"]
  expect outcome(rules, `'a': [{}, {}], 'c': [{}]`)[0].starts_with("refused: can't tell")
}

test "a default doesn't lead to a marked record" {
  marked = `{'code': 'EUR', '_invalid': 1}, `
  expect in_euros("'currencies': [{usd}{marked}], 'orders': [\{'id': 1}]")
    == ["orders[0]: added currency = 'USD'"]
  expect in_euros(
    "'currencies': [{marked}\{'code': 'EUR', 'digits': 2}, {usd}], 'orders': [\{'id': 1}]"
  ) == ["orders[0]: added currency = 'EUR'"]
}

// This is among the README's limits.
test "a default's new parent may lead to a marked record by its key, as a written one's does" {
  rules = valid(`
    { "tables": {
      "users": { "fields": { "id": { "type": "integer", "unique": true } } },
      "profiles": { "fields": { "user": { "references": "users.id", "unique": true } } },
      "posts": { "fields": { "profile": { "references": "profiles.user", "default": 3 } } },
    } }
    `)
  marked = `'users': [{'id': 3, '_invalid': true}], `
  expect outcome(rules, marked + `'posts': [{}]`)
    == ["profiles[0]: created with user = 3", "posts[0]: added profile = 3"]
  expect outcome(rules, marked + `'posts': [{'profile': 3}]`)
    == ["profiles[0]: created with user = 3"]
}

// Seats are in hall 1 unless they say otherwise, and `rule` is their unique one.
fn seats(rule: Str, tables: Str) -> List<Text> {
  source = `
    { "tables": {
      "halls": { "fields": { "id": { "type": "integer", "unique": true } } },
      "users": { "fields": { "id": { "type": "integer", "unique": true } } },
      "seats": {
        "fields": {
          "user": { "references": "users.id" },
          "hall": { "references": "halls.id", "default": 1 },
          "left": { "type": "boolean" },
        },
      },
    } }
    `
  rules = Sketch(source).with_unique("seats", rule).schema()
  outcome(rules, `'halls': [{'id': 1}, {'id': 2}], ` + tables)
}

const one_user = `'users': [{'id': 1}], `

test "a reference's default is used until a unique rule forbids it" {
  expect seats(`["hall"]`, one_user + `'seats': [{'user': 1, 'hall': 1, 'left': true}, {}]`)
    == ["seats[1]: added user = 1, hall = 2, left = false"]
  expect seats(`["hall", "left"]`, one_user + `'seats': [{}, {}, {}]`) == [
    "halls[2]: created with id = 3",
    "seats[0]: added user = 1, hall = 1, left = false",
    "seats[1]: added user = 1, hall = 1, left = true",
    "seats[2]: added user = 1, hall = 3, left = false",
  ]
}

test "a reference's default comes ahead of its record's other parents, and of others' invented values" {
  taken = `{'user': 1, 'hall': 1, 'left': true}, `
  expect seats(`["user", "hall"]`, one_user + `'seats': [` + taken + `{'left': true}]`)
    == ["users[1]: created with id = 2", "seats[1]: added user = 2, hall = 1"]
  expect seats(`["hall", "left"]`, one_user + `'seats': [{'hall': 1}, {'left': false}]`)
    == ["seats[0]: added user = 1, left = true", "seats[1]: added user = 1, hall = 1"]
}

test "a reference's default gives way to a record that has no other choice" {
  records = `{'hall': 1, 'left': true}, {'left': false}, {'hall': 1}`
  expect seats(`["hall", "left"]`, one_user + "'seats': [{records}]")
    .has("seats[2]: added user = 1, left = false")
}

test "a default doesn't single out one of two parents" {
  users = `'users': [{'id': 1}, {'id': 2}], `
  records = `{'user': 1, 'left': true}, {'hall': 1, 'left': true}`
  expect seats(`["user", "hall"]`, users + "'seats': [{records}]")
    == ["users[2]: created with id = 3", "seats[0]: added hall = 1", "seats[1]: added user = 3"]
}

// Gives the tenants' schema defaults, each for the field that it's paired with.
fn tenants(defaults: [(Str, Int)], tables: Str) -> List<Text> {
  var sketch = tenancy(each("", slug_rule))
  for (path, default) in defaults { sketch = sketch.with_default(path, "{default}") }
  outcome(sketch.schema(), tables)
}

test "a tied reference copies my value ahead of its default" {
  user = two_orgs + `'users': [{'id': 1, 'org_id': 2}], `
  expect tenants(
    [("projects.org_id", 9)],
    user + `'projects': [{'id': 1, 'owner_id': 1}, {'id': 2}]`,
  ) == ["projects[0]: added org_id = 2", "projects[1]: added org_id = 2, owner_id = 1"]
}

test "with nothing to copy, tied references get the first default in the schema" {
  tables = `'orgs': [{'id': 1}], ` + lacking_orgs
  both = [("users.org_id", 8), ("projects.org_id", 9)]
  expect tenants(both[..each(1, 2)], tables) == [
    "orgs[1]: created with id = 8",
    "users[0]: added org_id = 8",
    "projects[0]: added org_id = 8",
  ]
  expect tenants(both[1..], tables) == [
    "orgs[1]: created with id = 9",
    "users[0]: added org_id = 9",
    "projects[0]: added org_id = 9",
  ]
}

test "tied references get the next default in the schema, if the first gives way" {
  tables = `'orgs': [{'id': 8, '_invalid': 1}, {'id': 1}], ` + lacking_orgs
  expect tenants([("users.org_id", 8), ("projects.org_id", 9)], tables)[1..]
    == ["users[0]: added org_id = 9", "projects[0]: added org_id = 9"]
}

test "a tied reference may get the default of a parent that has yet to be created" {
  expect tenants([("users.org_id", 8)], `'orgs': [{'id': 1}], 'projects': [{'id': 1}]`) == [
    "orgs[1]: created with id = 8",
    "users[0]: created with id = 1, org_id = 8",
    "projects[0]: added org_id = 8, owner_id = 1",
  ]
}

test "a tied reference's default doesn't single out a parent" {
  expect tenants([("projects.org_id", 1)], a_user_each + `'projects': [{'id': 1}]`)
    == ["users[2]: created with id = 3, org_id = 1", "projects[0]: added org_id = 1, owner_id = 3"]
}

test "a child with no value shares a new parent only in the org that's its default" {
  org = each(1, 2)
  lines = tenants(
    [("projects.org_id", 1)],
    "'orgs': [\{'id': {org}}], 'projects': [\{'org_id': {org}}, \{}]",
  )
  expect lines.last() == "projects[1]: added id = 2, org_id = 1, owner_id = {org}"
}

test "a default carries its ties, and gives way if one can't hold" {
  expect tenants(
    [("projects.owner_id", 2)],
    a_user_each + `'projects': [{'id': 1}, {'id': 2, 'org_id': 1}]`,
  ) == ["projects[0]: added org_id = 2, owner_id = 2", "projects[1]: added owner_id = 1"]
}

test "a default's new parent has its first child's value" {
  projects = `'projects': [{'id': 1, 'org_id': 2}, {'id': 2, 'org_id': 1}, {'id': 3}]`
  expect tenants([("projects.owner_id", 9)], two_orgs + projects) == [
    "users[0]: created with id = 9, org_id = 2",
    "users[1]: created with id = 10, org_id = 1",
    "projects[0]: added owner_id = 9",
    "projects[1]: added owner_id = 10",
    "projects[2]: added org_id = 2, owner_id = 9",
  ]
}

test "a record isn't given the key of a default that then gives way" {
  tables = two_orgs + `'users': [{'org_id': 1}], 'projects': [{'id': 1, 'org_id': 2}]`
  expect tenants([("projects.owner_id", 1)], tables) == [
    "users[0]: added id = 2",
    "users[1]: created with id = 3, org_id = 2",
    "projects[0]: added owner_id = 3",
  ]
}

test "a default's parent isn't created if only that parent would take the default" {
  rules = one_table(`
    "id": {"type": "integer", "unique": true},
    "up": {"references": "t.id", "default": 9},
    "zone": {"type": "integer", "unique": true, "same_as": "up.zone"}
    `)
  expect outcome(rules, `'t': [{'id': 1, 'zone': 5}]`) == ["t[0]: added up = 1"]
}

test "a copy that happens to be the default counts as that" {
  rules = valid(`
    { "tables": {
      "users": { "fields": {
        "id": { "type": "integer", "unique": true },
        "org": { "references": "orgs.id" },
      } },
      "orgs": { "fields": {
        "id": { "type": "integer", "unique": true },
        "admin": { "references": "users.id" },
        "payer": { "references": "orgs.id", "same_as": "admin.org", "default": 1 },
      } },
    } }
    `)
  expect outcome(rules, `'users': [{'id': 5}]`)
    == ["users[0]: added org = 1", "orgs[0]: created with id = 1, admin = 5, payer = 1"]
}

const plan = `"plan": {"type": "choice", "of": ["basic", "pro"]}, `

const text_currency =
  `"currency": {"type": "text", "min_length": 3, "max_length": 3, "default": "EUR"}`

const choice_currency =
  `"currency": {"type": "choice", "of": ["USD", "EUR", "GBP"], "default": "EUR"}`

// The table t has prices, which are unique by plan and currency.
fn prices(currency: Str, records: Str) -> List<Text> {
  outcome(one_table(plan + currency, `["plan", "currency"]`), "'t': [{records}]")
}

const basic_euros = `{'plan': 'basic', 'currency': 'EUR'}, `
const pro_euros = `{'plan': 'pro', 'currency': 'EUR'}, `

test "a record's other values are invented around its default" {
  currency = each(text_currency, choice_currency)
  expect prices(currency, `{}, {}`) == [
    "t[0]: added plan = 'basic', currency = 'EUR'",
    "t[1]: added plan = 'pro', currency = 'EUR'",
  ]
  expect prices(currency, `{}, {'plan': 'basic'}`)
    == ["t[0]: added plan = 'pro', currency = 'EUR'", "t[1]: added currency = 'EUR'"]
  expect prices(currency, basic_euros + `{}`) == ["t[1]: added plan = 'pro', currency = 'EUR'"]
}

test "a default gives way when no values go with it, and those are then the first that fit" {
  expect prices(choice_currency, basic_euros + pro_euros + `{}`)
    == ["t[2]: added plan = 'basic', currency = 'USD'"]
  expect prices(
    choice_currency,
    basic_euros + pro_euros + `{'plan': 'basic', 'currency': 'USD'}, {}`,
  ) == ["t[3]: added plan = 'basic', currency = 'GBP'"]
}

test "a file isn't refused because a default that was kept took another record's values" {
  rules = one_table(
    `
      "a": {"type": "integer", "min": 1, "default": 3},
      "b": {"type": "integer", "min": 1, "default": 3},
      "c": {"type": "integer", "min": 1, "max": 3, "default": 1}
      `,
    `["a", "c"], ["c", "b"]`,
  )

  records = `{'a': 3, 'c': 3}, {'a': 3}, {}, {}, {'c': 1}, {'b': 3}, {'a': 3}, {'a': 1, 'b': 3}`
  expect outcome(rules, "'t': [{records}]").has("t[6]: added b = 4, c = 1")
}
