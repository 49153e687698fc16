import json
import tasks
import ../samples {
  chain_source, currencies_source, id_field, one_table, outcome, positive_id_field, shop, slug_rule,
  tenancy, tenants_source, valid,
}
import ../sketch { Sketch }
import ./doubt_audit { is_in_doubt }

fn grounds(rules: Schema, text: Str) -> Text {
  written = fixture.parse(text, rules).tables
  if is_in_doubt(rules, written) { return "doubt" }
  if may_be_in_doubt(rules, written) { return "doubt by a default" }
  if has_contradiction(rules, written) { return "contradiction" }
  if may_run_short(rules, written) { "shortage" } else { "none" }
}

fn in_shop(text: Str) -> Text { grounds(shop(), text) }

test in_shop {
  `{"teams": [{}, {}], "users": [{}, {}], "orders": [{}, {}]}` => "none"
  `{"teams": [{}], "users": [{"team": 7}, {"team": 7.0}]}`     => "none"
  `{"teams": [{}, {}], "users": [{"team": 7}]}`                => "doubt"
  `{"teams": [{}], "users": [{"team": 7}, {"team": 8}]}`       => "doubt"
  `{"teams": [{"id": 7}, {}, {}], "users": [{"team": 7}]}`     => "none"
  `{"teams": [{}, {"_invalid": 1}], "users": [{"team": 7}]}`   => "none"
  `{"teams": [{}, {}], "users": [{"team": 7, "_invalid": 1}]}` => "none"
}

test "a key that's a reference passes the doubt on" {
  expect grounds(valid(chain_source), `{"a": [{}, {}], "c": [{"id": 7}]}`) == "doubt"
}

fn in_euros(currencies: Str, rest: Str) -> Text {
  grounds(valid(currencies_source), "\{\"currencies\": [{currencies}], {rest}}")
}

test in_euros {
  `{}, {}`, `"orders": [{}]`                                  => "doubt by a default"
  `{}, {}`, `"refunds": [{}]`                                 => "doubt by a default"
  `{}, {}`, `"refunds": [{"order_id": 7}]`                    => "doubt by a default"
  `{}`, `"orders": [{}, {"currency": "USD"}]`                 => "doubt by a default"
  `{}`, `"orders": [{}, {"currency": "EUR"}]`                 => "none"
  `{}, {}, {"code": "EUR"}`, `"orders": [{}]`                 => "none"
  `{}, {}`, `"orders": [{"currency": null}, {"_invalid": 1}]` => "none"
}

// The grounds for refusing a table t with these records, whose other field is the key id.
fn with_field(field: Str, records: Str) -> Text {
  rules = one_table(id_field + `"a": ` + field)
  grounds(rules, "\{\"t\": [{records}]}")
}

test with_field {
  `{"type": "boolean"}`, `{}, {}, {}`                                     => "none"
  `{"type": "boolean", "unique": true}`, `{}, {}, {}`                     => "shortage"
  `{"type": "boolean", "unique": true}`, `{"id": 1, "a": 1}, {"id": 2, "a": 1}` => "none"
  `{"type": "integer", "min": 1, "max": 4, "unique": true}`, `{}, {}, {}` => "none"
  `{"references": "t.id"}`, `{}, {}`                                      => "none"
  `{"references": "t.id", "unique": true}`, `{}, {}`                      => "shortage"
}

test "parents that may have to be created count toward a shortage" {
  rules = Sketch(chain_source).with_options("a.id", `"min": 1, "max": 3`).schema()
  expect grounds(rules, `{"c": [{}, {}]}`) == "none"
  expect grounds(rules, `{"c": [{}, {}, {}, {}]}`) == "shortage"
}

fn with_owners(users: Str, projects: Str) -> Text {
  grounds(valid(tenants_source), "\{\"users\": [{users}], \"projects\": [{projects}]}")
}

const in_two_orgs = `{"owner_id": 1, "org_id": 1}, {"owner_id": 1, "org_id": 2}`

test with_owners {
  `{"id": 1}`, in_two_orgs                => "contradiction"
  `{}`, in_two_orgs                       => "contradiction"
  "", in_two_orgs                         => "contradiction"
  `{"id": 1, "org_id": 1}`, in_two_orgs + `, {"owner_id": 1}` => "none"
  `{"id": 1, "_invalid": 1}`, in_two_orgs => "none"
  "", `{"owner_id": 1, "org_id": 1}, {"owner_id": 2, "org_id": 2}` => "none"
  "", `{"owner_id": 1, "org_id": 1}, {"owner_id": 1, "org_id": 1.0}` => "none"
}

// The grounds where projects are unique by org and slug. User 1 is in org 1, and user 2 in none.
fn with_slugs(projects: Str) -> Text {
  users = `{"users": [{"id": 1, "org_id": 1}, {"id": 2}], `
  rules = tenancy(slug_rule).schema()
  grounds(rules, users + "\"projects\": [{projects.replace("'", "\"")}]}")
}

test with_slugs {
  `{}, {}`                           => "none"
  `{'slug': 'a'}, {'slug': 'a'}`     => "none"
  `{'owner_id': 1}, {'owner_id': 1}` => "none"
  `{'owner_id': 1, 'slug': 'a'}, {'owner_id': 1, 'slug': 'b'}` => "none"
  `{'owner_id': 1, 'slug': 'a'}, {'owner_id': 2, 'slug': 'a'}` => "none"
  `{'owner_id': 1, 'slug': null}, {'owner_id': 1, 'slug': null}` => "none"
  `{'org_id': 1, 'slug': 'a'}, {'org_id': 1, 'slug': 'a'}` => "none"
  `{'owner_id': 1, 'slug': 'a'}, {'org_id': 2, 'slug': 'a'}` => "none"
  `{'owner_id': 1, 'slug': 'a'}, {'org_id': 1, 'slug': 'a'}` => "contradiction"
  `{'org_id': 1, 'slug': 'a', '_invalid': 1}, {'owner_id': 1, 'slug': 'a'}` => "contradiction"
  `{'owner_id': 2, 'slug': 'a'}, {'owner_id': 2, 'slug': 'a'}` => "contradiction"
  `{'owner_id': 7, 'slug': 'a'}, {'owner_id': 7, 'slug': 'a'}` => "contradiction"
}

test "a unique rule may run short if all its fields are tied" {
  expect grounds(tenancy(`["org_id"]`).schema(), `{"projects": [{}]}`) == "shortage"
}

test "a tied value may run short of those that its fields have between them" {
  number = `{"type": "integer", "min": 1, "max": 5`
  rules = one_table(
    id_field
      + `"up": {"references": "t.id", "optional": true}, `
      + `"name": {"type": "text"}, "a": `
      + number
      + `}, "b": `
      + number
      + `, "same_as": "up.a"}`,
    `["name", "a"], ["name", "b"]`,
  )

  expect grounds(rules, `{"t": [{}]}`) == "shortage"
  expect grounds(rules, `{"t": []}`) == "none"
}

// How a table refers to an earlier one.
type Bond = plain | tied | unique | under_rule

// The table t{number}, which is in an org and refers to the `parents` that come before it.
fn bonded_table(number: Int, parents: [(Int, Bond)]) -> Text {
  var references = "", ties = List<Text>(), rules = List<List<Text>>()
  for at, (parent, bond) in parents {
    references += "\"p{at}\": \{\"references\": \"t{parent}.id\"}, "
    match bond {
      :plain => {}
      :tied => ties.push("p{at}.org")
      :unique => rules.push(["p{at}"])
      :under_rule => rules.push(["org", "p{at}"])
    }
  }

  org = "\"org\": \{\"references\": \"orgs.id\", \"same_as\": {json.encode(ties)}}"
  "\"t{number}\": \{\"fields\": \{{positive_id_field}{references}{org}}, \"unique\": {json.encode(rules)}}, "
}

// Expects three unique flags to be refused within the time, in a schema that has these tables too.
fn expect_quick_refusal(tables: [Text]) {
  flags = `"flags": {"fields": {"on": {"type": "boolean", "unique": true}}}`
  rules = valid(
    "\{\"tables\": \{\"orgs\": \{\"fields\": \{{positive_id_field}}}, {tables.join("")}{flags}}}"
  )
  lines = tasks.isolated(limits: tasks.Limits { cpu: :total(1s) }, () => {
    outcome(rules, `'flags': [{}, {}, {}]`)
  })

  expect lines == ["refused: flags[2]: found no value for on that keeps the unique rules"]
}

test "a refusal is quick where each of 100 tables refers to the two before" {
  bond = each(Bond.tied, Bond.unique)
  expect_quick_refusal(List.filled_by(100, number => {
    bonded_table(number, [number - 1, number - 2].filter(it => it >= 0).map(it => (it, bond)))
  }))
}

test "a refusal is quick however 40 tables refer to earlier ones" (bonds: [[(u8, Bond); 3]; 40]) {
  expect_quick_refusal(List.filled_by(40, number => {
    parents = bonds[number].map(((back, bond)) => (number - 1 - Int(back) % 4, bond))
    bonded_table(number, parents.filter(parent => parent.0 >= 0))
  }))
}
