// These go through the whole mending, so that the audits judge each case too.
import ./samples { one_table, outcome, tenants_source, valid }

const typed = `{"type": "choice", "of": ["USD", "EUR", "GBP"], "default": "EUR"}`
const referred = `{"references": "currencies.code", "default": "EUR"}`

// Returns what's added to prices, which are unique by good and currency. `limit` is for the key of
// goods.
fn prices(currency: Str, tables: Str, limit: Str = "") -> List<Text> {
  source = `
    { "tables": {
      "goods": { "fields": { "id": { "type": "integer", "min": 1, "unique": true, LIMIT } } },
      "currencies": { "fields": {
        "code": { "type": "choice", "of": ["USD", "EUR", "GBP"], "unique": true },
      } },
      "prices": {
        "fields": { "good": { "references": "goods.id" }, "currency": CURRENCY },
        "unique": [["good", "currency"]],
      },
    } }
    `
  lines = outcome(valid(source.replace("LIMIT", limit).replace("CURRENCY", currency)), tables)
  lines.filter_map(line => line.strip_prefix("prices")?.cut_text("added ").1)
}

test "a record gets a new parent, where sharing one would cost it its default" {
  count = each(2, 4)
  expect prices(each(typed, referred), "'prices': [{`{}, `.repeat(count)}]")
    == List.filled_by(count, i => "good = {i + 1}, currency = 'EUR'")
}

test "it shares one after all, once no key is left" {
  expect prices(each(typed, referred), `'prices': [{}, {}, {}]`, `"max": 2`)
    == ["good = 1, currency = 'EUR'", "good = 2, currency = 'EUR'", "good = 1, currency = 'USD'"]
}

test "a record's only parent still comes ahead of a default that has a type" {
  expect prices(typed, `'goods': [{'id': 1}], 'prices': [{}, {}]`)
    == ["good = 1, currency = 'EUR'", "good = 1, currency = 'USD'"]
}

test "a default comes ahead of a value that's invented for another record" {
  rules = one_table(
    `"plan": {"type": "choice", "of": ["basic", "pro"]}, "currency": ` + typed,
    `["plan", "currency"]`,
  )

  expect outcome(rules, `'t': [{'currency': 'EUR'}, {'plan': 'basic'}]`)
    == ["t[0]: added plan = 'pro'", "t[1]: added currency = 'EUR'"]

  // Here the first has no other choice.
  expect outcome(rules, `
    't': [{'currency': 'EUR'}, {'plan': 'basic'}, {'plan': 'pro', 'currency': 'EUR'}]
    `)
    == ["t[0]: added plan = 'basic'", "t[1]: added currency = 'USD'"]
}

test "a tied value is invented around a default too" {
  source = tenants_source(`["org_id", "slug"]`)
    .replace(`"text", "optional": true`, `"text", "default": "main"`)
  expect outcome(valid(source), `'projects': [{'id': 1}, {'id': 2}]`)[4..] == [
    "projects[0]: added org_id = 1, owner_id = 1, slug = 'main'",
    "projects[1]: added org_id = 2, owner_id = 2, slug = 'main'",
  ]
}
