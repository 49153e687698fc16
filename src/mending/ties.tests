// These go through the whole mending, so that the audits judge each case too.
import ../samples {
  a_user_each, id_field, lacking_orgs, one_table, orders_source, outcome, slug_rule, tenancy,
  two_orgs, valid,
}
import ../sketch { Sketch }

fn tenants(tables: Str, project_rules: Str = "") -> List<Text> {
  outcome(tenancy(project_rules).schema(), tables)
}

const up = `"up": {"references": "t.id", "optional": true}, `

test "values travel from parent to child" {
  expect tenants(
    a_user_each + `
      'projects': [{'id': 1, 'owner_id': 2}, {'id': 2, 'owner_id': 1}],
      'tasks': [{'id': 1, 'project_id': 1}, {'id': 2, 'project_id': 2, 'assignee_id': 1}]
      `
  )
    == [
      "projects[0]: added org_id = 2",
      "projects[1]: added org_id = 1",
      "tasks[0]: added org_id = 2",
      "tasks[1]: added org_id = 1",
    ]
}

test "values travel from child to parent, through records that lack them and into created ones" {
  expect tenants(
    two_orgs + `
      'users': [{'id': 1}],
      'projects': [
        {'id': 1, 'owner_id': 1}, {'id': 2, 'owner_id': 1}, {'id': 3, 'org_id': 1, 'owner_id': 7},
      ],
      'tasks': [{'id': 1, 'org_id': 2, 'project_id': 2}]
      `
  )
    == [
      "users[0]: added org_id = 2",
      "users[1]: created with id = 7, org_id = 1",
      "projects[0]: added org_id = 2",
      "projects[1]: added org_id = 2",
    ]
}

test "a copy comes ahead of a default" {
  expect outcome(valid(orders_source), `
    'orders': [{'id': 1, 'currency': 'GBP'}], 'lines': [{'id': 1, 'order_id': 1}]
    `)
    == ["lines[0]: added currency = 'GBP'"]
}

test "values are compared by meaning, and copied as they're spelled" {
  rules = one_table(id_field + up + `"mail": {"type": "email", "same_as": "up.mail"}`)
  expect outcome(rules, `
    't': [{'id': 1}, {'id': 2, 'up': 1.0, 'mail': 'A@b'}, {'id': 3, 'up': 1, 'mail': 'a@B'}]
    `)
    == ["t[0]: added mail = 'A@b'"]
}

test "nothing is copied from a marked record, a null or a misfit, or through an optional field" {
  rules = one_table(
    id_field + up + `
      "a": {"type": "integer", "same_as": "up.b"},
      "b": {"type": "integer", "optional": true}
      `
  )
  parent = each(`'b': 5, '_invalid': 1`, `'b': null`, `'b': '5'`, "")
  records = "\{'id': 1, 'a': 0, {parent}}, \{'id': 2, 'up': 1}, \{'id': 3, 'up': 1, 'a': 5}"
  expect outcome(rules, "'t': [{records}]").filter(line => line.contains("added"))
    == ["t[1]: added a = 1"]
}

test "a copy may lead to a marked parent" {
  expect tenants(`
    'orgs': [{'id': 1}, {'id': 2, '_invalid': 1}],
    'users': [{'id': 1, 'org_id': 2}], 'projects': [{'id': 1, 'owner_id': 1}]
    `)
    == ["projects[0]: added org_id = 2"]
}

// A record is in the same team as the one above it, and has that team's zone.
fn teams() -> Schema {
  one_table(
    id_field + up + `
      "team": {"references": "t.id", "same_as": "up.team"},
      "zone": {"type": "integer", "same_as": "team.zone"}
      `
  )
}

const two_teams = `'t': [{'id': 1, 'team': 1, 'zone': 7}, {'id': 2, 'team': 2, 'zone': 8}, `

test "a copied reference carries its own ties" {
  expect outcome(teams(), two_teams + `{'id': 3, 'up': 2}]`) == ["t[2]: added team = 2, zone = 8"]
  expect outcome(teams(), two_teams + `{'id': 3, 'up': 2, 'zone': 7}]`)
    == ["refused: t[2]: team would lead to t[1], against the tie on zone"]
}

test "a field that would need two values of mine has the file refused" {
  expect tenants(
    a_user_each + `
      'projects': [{'id': 1, 'org_id': 1, 'owner_id': 1}],
      'tasks': [{'id': 1, 'project_id': 1, 'assignee_id': 2}]
      `
  )
    == [
      "refused: tasks[0]: org_id would have to be both 1 (as in projects[0]) and 2 (as in users[1])",
    ]

  expect tenants(`'projects': [{'org_id': 1, 'owner_id': 7}, {'org_id': 2, 'owner_id': 7}]`) == [
    "refused: a new record in users: org_id would have to be both 1 (as in projects[0]) "
      + "and 2 (as in projects[1])",
  ]
}

test "a copy that breaks a unique rule, by itself or with another, has the file refused" {
  first = each(`'org_id': 1`, "")
  projects = "\{'owner_id': 1, 'slug': 'site', {first}}, \{'owner_id': 1, 'slug': 'site'}"
  expect tenants("{a_user_each}'projects': [{projects}]", slug_rule) == [
    "refused: projects[1]: org_id would have to be 1 (as in users[0]), which breaks a unique rule",
  ]
}

test "values of mine that disagree are reported, and the rest is mended" {
  expect tenants(
    a_user_each + `
      'projects': [{'id': 1, 'org_id': 2, 'owner_id': 1}, {'id': 2, 'owner_id': 1}]
      `
  )
    == [
      "projects[1]: added org_id = 1",
      "projects[0]: org_id is 2, but is tied to org_id of users[0], which is 1",
    ]
}

test "a marked child has no say in its parent's tied value" {
  expect tenants(
    two_orgs + `
      'users': [{'id': 1}],
      'projects': [
        {'id': 1, 'org_id': 2, 'owner_id': 1, '_invalid': 'owner is in another org'},
        {'id': 2, 'org_id': 1, 'owner_id': 1},
      ]
      `
  ) == ["users[0]: added org_id = 1"]
}

test "parents that are named by different keys aren't made one, if they have a tied field" {
  rules = one_table(
    id_field + up + `
      "code": {"type": "integer", "unique": true},
      "by": {"references": "t.code", "optional": true},
      "zone": {"type": "integer", "same_as": ["up.zone", "by.zone"]}
      `
  )
  expect outcome(rules, `
    't': [{'id': 1, 'code': 1, 'up': 7, 'zone': 1}, {'id': 2, 'code': 2, 'by': 7, 'zone': 2}]
    `)
    == [
      "t[2]: created with id = 8, code = 7, zone = 2",
      "t[3]: created with id = 7, code = 8, zone = 1",
    ]
}

test "fields with nothing to copy get the first default in the schema" {
  expect outcome(valid(orders_source), `
    'orders': [{'id': 1, 'currency': 'GBP'}, {'id': 2}, {'id': 3}],
    'lines': [
      {'id': 1, 'order_id': 1}, {'id': 2, 'order_id': 2, 'currency': 'GBP'},
      {'id': 3, 'order_id': 2}, {'id': 4, 'order_id': 3},
    ]
    `)
    == [
      "orders[1]: added currency = 'GBP'",
      "orders[2]: added currency = 'EUR'",
      "lines[0]: added currency = 'GBP'",
      "lines[2]: added currency = 'GBP'",
      "lines[3]: added currency = 'EUR'",
    ]
}

test "tied fields with nothing to copy get the only default, whichever of them has it" {
  rules = Sketch(orders_source)
    .with_default("orders.currency", none)
    .with_default("lines.currency", `"GBP"`)
    .schema()
  expect outcome(rules, `'orders': [{'id': 1}], 'lines': [{'id': 1, 'order_id': 1}]`)
    == ["orders[0]: added currency = 'GBP'", "lines[0]: added currency = 'GBP'"]
}

test "references with nothing to copy get the only parent, or else one new one" {
  expect tenants(`'orgs': [{'id': 5}], ` + lacking_orgs)
    == ["users[0]: added org_id = 5", "projects[0]: added org_id = 5"]
  expect tenants(two_orgs + lacking_orgs) == [
    "orgs[2]: created with id = 3",
    "users[0]: added org_id = 3",
    "projects[0]: added org_id = 3",
  ]
}

test "the parent of tied references has to suit them all" {
  expect tenants(
    two_orgs + `
      'users': [{'id': 1}, {'id': 2, 'org_id': 1}],
      'projects': [
        {'id': 1, 'owner_id': 1, 'slug': 'site'},
        {'id': 2, 'owner_id': 2, 'slug': 'site', 'org_id': 1},
      ]
      `,
    slug_rule,
  ) == ["users[0]: added org_id = 2", "projects[0]: added org_id = 2"]
}

// A record's `seat` is the `number` of the one above it.
fn seats(options: Str) -> Schema {
  number = "\"number\": \{\"type\": \"integer\"{options}}"
  one_table(
    id_field + up + `"seat": {"type": "integer", "unique": true, "same_as": "up.number"}, ` + number
  )
}

test "a value that's invented for tied fields has to suit them all" {
  expect outcome(seats(`, "default": 4`), `
    't': [{'id': 1, 'seat': 4}, {'id': 2, 'up': 1, 'number': 0}]
    `)
    == ["t[0]: added number = 5", "t[1]: added seat = 5"]
}

test "the search for a tied value ends if one of the fields has no room, whatever the value" {
  rules = one_table(
    id_field + up + `
      "zone": {"type": "integer", "same_as": "up.zone"},
      "a": {"type": "boolean"},
      "b": {"type": "boolean"}
      `,
    `["zone", "a"], ["a", "b"]`,
  )

  taken = `{'zone': 1, 'a': true, 'b': true}, {'zone': 2, 'a': false, 'b': true}, `
  expect outcome(rules, `'t': [` + taken + `{'b': true}]`)
    == ["refused: t[2]: found no value for zone that keeps the unique rules"]
}

test "a file is refused if tied fields can't have one value" {
  expect outcome(seats(""), `'t': [{'id': 1}, {'id': 2, 'up': 1}, {'id': 3, 'up': 1}]`)
    == ["refused: t[2]: seat would have to equal another record's, which breaks a unique rule"]
}

test "a tied default doesn't single out a parent" {
  rules = one_table(
    id_field + up + `
      "kind": {"type": "choice", "of": ["home", "work"], "default": "home", "same_as": "up.kind"},
      "of": {"references": "t.id"}
      `,
    `["of", "kind"]`,
  )

  lines = outcome(rules, `
    't': [{'id': 1, 'of': null}, {'id': 2, 'up': 1}, {'of': 1, 'kind': 'home', '_invalid': 1}]
    `)
  expect lines.has("t[1]: added of = 3, kind = 'home'")
}

test "a project gets its org's only user, or else a new one that's shared within the org" {
  expect tenants(`
    'orgs': [{'id': 1}, {'id': 2}, {'id': 3}],
    'users': [{'id': 1, 'org_id': 1}, {'id': 2, 'org_id': 2}, {'id': 3, 'org_id': 2}],
    'projects': [
      {'id': 1, 'org_id': 1}, {'id': 2, 'org_id': 2}, {'id': 3, 'org_id': 3}, {'id': 4, 'org_id': 2},
    ]
    `)
    == [
      "users[3]: created with id = 4, org_id = 2",
      "users[4]: created with id = 5, org_id = 3",
      "projects[0]: added owner_id = 1",
      "projects[1]: added owner_id = 4",
      "projects[2]: added owner_id = 5",
      "projects[3]: added owner_id = 4",
    ]
}

const user_in_2 = two_orgs + `'users': [{'id': 1, 'org_id': 2}], `

test "a record that lacks a tied value and its reference takes its only parent, and copies from it" {
  expect tenants(user_in_2 + `'projects': [{'id': 1}]`, each("", slug_rule))
    == ["projects[0]: added org_id = 2, owner_id = 1"]
}

test "a created record takes its only parent, and passes the tied value on" {
  expect tenants(user_in_2 + `'tasks': [{'id': 1}]`) == [
    "projects[0]: created with id = 1, org_id = 2, owner_id = 1",
    "tasks[0]: added org_id = 2, project_id = 1",
  ]
}

test "of children that disagree, the first gets a parent that lacks the value" {
  expect tenants(
    two_orgs + `
      'users': [{'id': 1}], 'projects': [{'id': 1, 'org_id': 2}, {'id': 2, 'org_id': 1}]
      `
  )
    == [
      "users[0]: added org_id = 2",
      "users[1]: created with id = 2, org_id = 1",
      "projects[0]: added owner_id = 1",
      "projects[1]: added owner_id = 2",
    ]
}

test "a copy counts when parents are judged, even for an earlier record" {
  expect tenants(
    two_orgs + `
      'users': [{'id': 1}, {'id': 2, 'org_id': 2}],
      'projects': [{'id': 1, 'org_id': 2}, {'id': 2, 'org_id': 1}]
      `
  )
    == [
      "users[0]: added org_id = 1",
      "projects[0]: added owner_id = 2",
      "projects[1]: added owner_id = 1",
    ]
}

test "a parent isn't suitable if the copy would break a unique rule" {
  expect tenants(
    a_user_each + `
      'projects': [{'id': 1, 'org_id': 1, 'owner_id': 1, 'slug': 'site'}, {'id': 2, 'slug': 'site'}]
      `,
    slug_rule,
  ) == ["projects[1]: added org_id = 2, owner_id = 2"]
}

test "a parent isn't suitable if it would tie together two records that can't have one value" {
  expect tenants(`'users': [{'id': 1}], 'projects': [{'slug': 'a'}, {'slug': 'a'}]`, slug_rule)[4..]
    == [
      "projects[0]: added id = 1, org_id = 1, owner_id = 1",
      "projects[1]: added id = 2, org_id = 2, owner_id = 2",
    ]
}

test "a default doesn't single out a parent, whether it's the child's or another parent's" {
  rules = valid(orders_source)
  expect outcome(rules, `
    'orders': [{'id': 1, 'currency': 'USD'}, {'id': 2, 'currency': 'GBP'}], 'lines': [{'id': 1}]
    `)
    == [
      "orders[2]: created with id = 3, currency = 'EUR'",
      "lines[0]: added order_id = 3, currency = 'EUR'",
    ]

  expect outcome(rules, `
    'orders': [{'id': 1, 'currency': 'GBP'}, {'id': 2}], 'lines': [{'id': 1, 'currency': 'GBP'}]
    `)
    == [
      "orders[1]: added currency = 'EUR'",
      "orders[2]: created with id = 3, currency = 'GBP'",
      "lines[0]: added order_id = 3",
    ]
}

test "the only parent is taken before a value is invented that would bar it" {
  rules = tenancy(slug_rule).with_options("projects.slug", `"optional": false`).schema()
  expect outcome(rules, `
    'orgs': [{'id': 1}], 'users': [{'id': 1, 'org_id': null}],
    'projects': [{'id': 1, 'org_id': 1, 'owner_id': 1}, {'id': 2, 'owner_id': 1, 'slug': 'slug-1'}]
    `)[..2]
    == ["projects[0]: added slug = 'slug-2'", "projects[1]: added org_id = 1"]
}

test "children with nothing to copy share a new parent" {
  expect tenants(a_user_each + `'projects': [{'id': 1}, {'id': 2}]`) == [
    "orgs[2]: created with id = 3",
    "users[2]: created with id = 3, org_id = 3",
    "projects[0]: added org_id = 3, owner_id = 3",
    "projects[1]: added org_id = 3, owner_id = 3",
  ]
}

const either_way: List<Str> = [`{'org_id': 2}, {}`, `{}, {'org_id': 2}`]

test "sharing a parent doesn't put a record in one of my orgs" {
  lines = tenants("{two_orgs}'projects': [{either_way[each(0, 1)]}]")
  expect lines.count(line => line.starts_with("users")) == 2
  expect lines.count(line => line.starts_with("projects") and line.contains("org_id = 3")) == 1
}

test "sharing a parent may put a record in the org that it would have got anyway" {
  lines = tenants("'orgs': [\{'id': 2}], 'projects': [{either_way[each(0, 1)]}]")
  expect lines.filter(line => line.contains("created"))
    == ["users[0]: created with id = 1, org_id = 2"]
}

test "sharing a parent gives a record a value of mine only if that's its default" {
  currency = each("EUR", "USD", "GBP")
  lines = outcome(valid(orders_source), "'lines': [\{'currency': '{currency}'}, \{}]")
  order = if currency == "EUR" { 1 } else { 2 }
  expect lines.last() == "lines[1]: added id = 2, order_id = {order}, currency = 'EUR'"
}

test "a table that refers to itself gets a root for each value" {
  rules = one_table(
    id_field + `"up": {"references": "t.id"}, "zone": {"type": "integer", "same_as": "up.zone"}`
  )
  expect outcome(rules, `'t': [{'id': 1, 'zone': 7}, {'id': 2, 'zone': 7}, {'id': 3, 'zone': 8}]`)
    == [
      "t[0]: added up = 4",
      "t[1]: added up = 4",
      "t[2]: added up = 3",
      "t[3]: created with id = 4, up = 4, zone = 7",
    ]
}

// A profile has its user's number, and is known by it.
fn profiles() -> Schema {
  valid(`
    { "tables": {
      "posts": { "fields": { "profile": { "references": "profiles.number" } } },
      "profiles": { "fields": {
        "number": { "type": "integer", "unique": true, "same_as": "user.id" },
        "user": { "references": "users.id" },
      } },
      "users": { "fields": { "id": { "type": "integer", "unique": true } } },
    } }
    `)
}

test "a key is copied from the only parent, before anything looks for it" {
  expect outcome(profiles(), `'posts': [{}], 'profiles': [{}], 'users': [{'id': 5}]`)
    == ["posts[0]: added profile = 5", "profiles[0]: added number = 5, user = 5"]
  expect outcome(profiles(), `'posts': [{}], 'users': [{'id': 5}]`)
    == ["posts[0]: added profile = 5", "profiles[0]: created with number = 5, user = 5"]
}

test "a key is copied from a new parent, where there are several of mine" {
  expect outcome(profiles(), `'profiles': [{}], 'users': [{'id': 1}, {'id': 2}]`)
    == ["profiles[0]: added number = 3, user = 3", "users[2]: created with id = 3"]
}

test "a new parent's key may be the copy" {
  expect outcome(profiles(), `'posts': [{'profile': 7}], 'users': [{'id': 1}]`)
    == ["profiles[0]: created with number = 7, user = 7", "users[1]: created with id = 7"]
}

test "a key that my references name counts as my value" {
  expect outcome(profiles(), `'posts': [{'profile': 7}], 'profiles': [{'user': 5}]`)
    == ["refused: profiles[0]: number would have to be both 7 and 5 (as in a new record in users)"]
}

test "a file is refused if a new parent can't have its child's value" {
  expect outcome(profiles(), `'profiles': [{'number': 5}], 'users': [{'id': 5, '_invalid': 1}]`)
    == [
      "refused: profiles[0]: found no parent for user (a new record in users: "
        + "id would have to be 5 (as in profiles[0]), which breaks a unique rule)",
    ]
}

test "a tie may lead back to its own reference" {
  rules = one_table(
    id_field + `"up": {"references": "t.id"}, "over": {"references": "t.id", "same_as": "up.up"}`
  )
  expect outcome(rules, `'t': [{'id': 1, 'over': 2}]`)
    == ["t[0]: added up = 2", "t[1]: created with id = 2, up = 2, over = 2"]
}

test "a parent isn't suitable if its own copy would clash with the child" {
  rules = one_table(
    id_field
      + `"up": {"references": "t.id"}, "zone": {"type": "integer", "default": 3, "same_as": "up.zone"}`,
    `["zone", "up"]`,
  )

  expect outcome(rules, `'t': [{'id': 1, 'up': 1}, {'id': 2, 'zone': 3}]`)
    == ["t[0]: added zone = 3", "t[1]: added up = 2"]
}

test "two tied references under one rule take their parent together" {
  rules = one_table(
    id_field + up + `"a": {"references": "t.id"}, "b": {"references": "t.id", "same_as": "up.a"}`,
    `["a", "b"]`,
  )

  expect outcome(rules, `'t': [{'id': 1, 'up': 1}, {'a': 1, 'b': 1, '_invalid': 1}]`)
    == ["t[0]: added a = 2, b = 2", "t[2]: created with id = 2, a = 1, b = 2"]
}

test "two tied references under one rule take their parent together, even in different records" {
  rules = one_table(
    id_field + `
      "up": {"references": "t.id", "unique": true},
      "a": {"references": "t.id", "same_as": "up.b"},
      "b": {"references": "t.id"}
      `,
    `["a", "b"]`,
  )

  expect outcome(rules, `'t': [{'id': 1, 'b': 2}, {'up': 1}]`)
    == ["t[0]: added up = 2, a = 1", "t[1]: added id = 2, a = 2, b = 1"]
}
