// These go through the whole mending, so that the audits judge each case too.
import ../samples {
  a_user_each, one_table, outcome, positive_id_field, shop, slug_rule, tenancy, valid,
}
import ../sketch { Sketch }

const typed = `"type": "choice", "of": ["USD", "EUR", "GBP"], "default": "EUR"`
const referred = `"references": "currencies.code", "default": "EUR"`

// Returns what's added to prices, which are unique by good and currency. `limit` is for the key of
// goods.
fn prices(currency: Str, tables: Str, limit: Str = "") -> List<Text> {
  source = `
    { "tables": {
      "goods": { "fields": { "id": { "type": "integer", "min": 1, "unique": true } } },
      "currencies": { "fields": {
        "code": { "type": "choice", "of": ["USD", "EUR", "GBP"], "unique": true },
      } },
      "prices": {
        "fields": { "good": { "references": "goods.id" }, "currency": {} },
        "unique": [["good", "currency"]],
      },
    } }
    `
  sketch = Sketch(source).with_options("goods.id", limit).with_options("prices.currency", currency)
  lines = outcome(sketch.schema(), tables)
  lines.filter_map(line => line.strip_prefix("prices")?.cut_text("added ").1)
}

test "a record gets a new parent, where sharing one would cost it its default" {
  count = each(2, 4)
  expect prices(each(typed, referred), "'prices': [{`{}, `.repeat(count)}]")
    == List.filled_by(count, i => "good = {i + 1}, currency = 'EUR'")
}

test "a record shares a parent and loses its default, once no key is left for a new one" {
  expect prices(each(typed, referred), `'prices': [{}, {}, {}]`, `"max": 2`)
    == ["good = 1, currency = 'EUR'", "good = 2, currency = 'EUR'", "good = 1, currency = 'USD'"]
}

test "in each of many groups, records keep their default for as long as keys last" {
  rules = valid(`
    { "tables": {
      "plans": { "fields": { "code": { "type": "choice", "of": ["basic", "pro"], "unique": true } } },
      "prices": {
        "fields": {
          "shop": { "type": "integer" },
          "plan": { "references": "plans.code" },
          "currency": { "type": "text", "default": "EUR" },
        },
        "unique": [["shop", "plan", "currency"]],
      },
    } }
    `)
  records = List.filled_by(3 * 15, i => "\{'shop': {i / 3}}").join(", ")
  expect outcome(rules, "'prices': [{records}]").count(line => line.ends_with("'EUR'")) == 2 * 15
}

test "a parent isn't shared if that would bar a default by way of another field" {
  rules = valid(`
    { "tables": {
      "rooms": { "fields": { "id": { "type": "integer", "unique": true } } },
      "talks": {
        "fields": {
          "room": { "references": "rooms.id" },
          "slot": { "type": "choice", "of": [1, 2] },
          "host": { "type": "text", "default": "Ann" },
        },
        "unique": [["room", "slot"], ["host", "slot"]],
      },
    } }
    `)
  talks = `{'slot': 1, 'host': 'Bo'}, {'room': null, 'slot': 2, 'host': 'Ann'}, {}`
  expect outcome(rules, "'talks': [{talks}]")
    .has("talks[2]: added room = 2, slot = 1, host = 'Ann'")
}

test "a parent isn't shared at the cost of a default, in a file where a record has to go first" {
  source = `
    { "tables": {
      "users": { "fields": { "id": { "type": "integer", "unique": true } } },
      "seats": {
        "fields": { "user": { "references": "users.id" }, "left": { "type": "boolean", "default": true } },
        "unique": [["left", "user"]],
      },
    } }
    `
  seats = `'seats': [{'left': true}, {'user': 3}, {'left': false}, {}]`
  expect outcome(valid(source), seats).last() == "seats[3]: added user = 5, left = true"
}

test "a record's only parent comes ahead of a default that has a type" {
  expect prices(typed, `'goods': [{'id': 1}], 'prices': [{}, {}]`)
    == ["good = 1, currency = 'EUR'", "good = 1, currency = 'USD'"]
}

test "a default comes ahead of a value that's invented for another record" {
  rules = one_table(
    `"plan": {"type": "choice", "of": ["basic", "pro"]}, "currency": {` + typed + "}",
    `["plan", "currency"]`,
  )

  expect outcome(rules, `'t': [{'currency': 'EUR'}, {'plan': 'basic'}]`)
    == ["t[0]: added plan = 'pro'", "t[1]: added currency = 'EUR'"]

  // Here the first has no other choice.
  expect outcome(rules, `
    't': [{'currency': 'EUR'}, {'plan': 'basic'}, {'plan': 'pro', 'currency': 'EUR'}]
    `)
    == ["t[0]: added plan = 'basic'", "t[1]: added currency = 'USD'"]
}

test "a tied value is invented around a default too" {
  sketch = tenancy(slug_rule).with_options("projects.slug", `"optional": false, "default": "main"`)
  expect outcome(sketch.schema(), `'projects': [{'id': 1}, {'id': 2}]`)[4..] == [
    "projects[0]: added org_id = 1, owner_id = 1, slug = 'main'",
    "projects[1]: added org_id = 2, owner_id = 2, slug = 'main'",
  ]
}

// Projects are unique by org and slug, and the org at `path` defaults to 1.
fn in_first_org(path: Str, tables: Str) -> List<Text> {
  outcome(tenancy(slug_rule).with_default(path, "1").schema(), tables)
}

test "where one record can't have a tied default, the others still do" {
  expect in_first_org(each("projects.org_id", "users.org_id"), `
    'orgs': [{'id': 1}],
    'projects': [
      {'id': 1, 'slug': 'a', 'org_id': 1},
      {'id': 2, 'slug': 'a'}, {'id': 3, 'slug': 'b'}, {'id': 4, 'slug': 'c'},
    ]
    `)
    == [
      "orgs[1]: created with id = 2",
      "users[0]: created with id = 1, org_id = 1",
      "users[1]: created with id = 2, org_id = 2",
      "projects[0]: added owner_id = 1",
      "projects[1]: added org_id = 2, owner_id = 2",
      "projects[2]: added org_id = 1, owner_id = 1",
      "projects[3]: added org_id = 1, owner_id = 1",
    ]
}

// Lines are unique by currency and SKU, and are in their order's currency. Each has these options.
fn lines(of_order: Str, of_line: Str, records: Str) -> List<Text> {
  source = `
    { "tables": {
      "orders": { "fields": {
        "id": { "type": "integer", "min": 1, "unique": true },
        "cur": { "type": "choice", "of": ["USD", "EUR", "GBP"] },
      } },
      "lines": {
        "fields": {
          "sku": { "type": "text" },
          "cur": { "type": "choice", "of": ["USD", "EUR", "GBP"], "same_as": "order_id.cur" },
          "order_id": { "references": "orders.id" },
        },
        "unique": [["cur", "sku"]],
      },
    } }
    `
  sketch = Sketch(source).with_options("orders.cur", of_order).with_options("lines.cur", of_line)
  outcome(sketch.schema(), "'lines': [{records}]")
}

const euros = `"default": "EUR"`
const three_lines = `{'sku': 'a', 'cur': 'EUR'}, {'sku': 'a'}, {'sku': 'b'}`

test "where one record can't have a tied default that has a type, the others still do" {
  (of_order, of_line) = each(("", euros), (euros, ""), (euros, `"default": "USD"`))
  expect lines(of_order, of_line, three_lines) == [
    "orders[0]: created with id = 1, cur = 'EUR'",
    "orders[1]: created with id = 2, cur = 'USD'",
    "lines[0]: added order_id = 1",
    "lines[1]: added cur = 'USD', order_id = 2",
    "lines[2]: added cur = 'EUR', order_id = 1",
  ]
}

test "a record that can't have one tied default gets the next, ahead of a made-up value" {
  expect lines(euros, `"default": "GBP"`, three_lines)[3..]
    == ["lines[1]: added cur = 'GBP', order_id = 2", "lines[2]: added cur = 'EUR', order_id = 1"]
}

// A table whose `field` refers to `parent`, and that's in the same org. `options` are the field's.
fn child_table(name: Str, field: Str, parent: Str, options: Str) -> Text {
  org = "\"org_id\": \{\"references\": \"orgs.id\", \"same_as\": \"{field}.org_id\"}"
  "\"{name}\": \{\"fields\": \{{positive_id_field}{org}, \"{field}\": \{\"references\": \"{parent}.id\", {options}}}}"
}

// A task's project defaults to 9, and a project's owner to user 1. `task` has the options of a
// note's task.
fn workplace(task: Str = "") -> List<Text> {
  [
    "\"orgs\": \{\"fields\": \{{positive_id_field}}}",
    "\"users\": \{\"fields\": \{{positive_id_field}\"org_id\": \{\"references\": \"orgs.id\"}}}",
    child_table("projects", "owner_id", "users", `"default": 1`),
    child_table("tasks", "project_id", "projects", `"default": 9`),
    child_table("notes", "task_id", "tasks", task),
  ]
}

// User 1 is in org 1, and user 2 in org 2. The lines are sorted, as their order is the tables'.
fn at_work(tables: [Text], records: Str) -> List<Text> {
  outcome(valid("\{\"tables\": \{{tables.join(", ")}}}"), a_user_each + records).sorted()
}

test "a default's new parent takes its own default after its child has" {
  tables = if each(false, true) { workplace().reversed() } else { workplace() }
  expect at_work(tables, `'tasks': [{'id': 1, 'org_id': 2}]`) == [
    "projects[0]: created with id = 9, org_id = 2, owner_id = 2",
    "tasks[0]: added project_id = 9",
  ]
}

type TableAt = Int where 0 <= it <= 4
type Orgs = List<Bool> where 1 <= it.size <= 3

// The records are in org 2 or in none, so that they can all have one project. They're tasks, or
// notes whose task has to be created, and may be a default too.
test "in any order of the tables, all the tasks get the default project" (
  swaps: [TableAt; 5],
  is_in_org: Orgs,
  are_notes: Bool,
  has_default_task: Bool,
  has_other_project: Bool,
) {
  var tables = workplace(if has_default_task { `"default": 7` } else { "" })
  for at, other in swaps { tables.swap(at, other) }
  records = is_in_org.map(is_in => if is_in { `{'org_id': 2}` } else { "\{}" }).join(", ")
  projects = if has_other_project { `{'id': 1, 'org_id': 2, 'owner_id': 2}` } else { "" }
  lines = at_work(
    tables,
    "'projects': [{projects}], '{if are_notes { "notes" } else { "tasks" }}': [{records}]",
  )
  expect lines.any(line => line.contains("created with id = 9,"))
  for line in lines {
    if line.starts_with("tasks") { expect line.ends_with("project_id = 9") }
    if line.starts_with("notes") and has_default_task { expect line.ends_with("task_id = 7") }
  }
}

// Letting a task's org go ahead would cost more than it saves, so only the project's rank does.
test "a default is kept though another that was lost can't be" {
  rules = valid(`
    { "tables": {
      "orgs": { "fields": { "id": { "type": "integer", "min": 1, "unique": true } } },
      "projects": {
        "fields": {
          "id": { "type": "integer", "min": 1, "unique": true },
          "payer": { "references": "orgs.id" },
          "org": { "references": "orgs.id" },
          "rank": { "type": "integer", "min": 1, "max": 3, "default": 1 },
        },
        "unique": [["rank", "payer"]],
      },
      "tasks": {
        "fields": {
          "client": { "references": "orgs.id", "default": 1 },
          "org": { "references": "orgs.id", "same_as": "project.org", "default": 2 },
          "project": { "references": "projects.id" },
        },
        "unique": [["org", "client"]],
      },
    } }
    `)
  lines = outcome(rules, `
    'orgs': [{'id': 1}, {'id': 2}], 'projects': [{'id': 1, 'payer': 1, 'rank': 2}],
    'tasks': [{'project': 1}, {}, {'client': 1, 'project': 1}, {'project': 3}]
    `)
  expect lines.count(line => line.starts_with("projects") and line.ends_with("rank = 1")) == 2
}
