import ../fixture
import ../samples { currencies_source, id_field, one_table, valid }
import ../schema { Schema }
import ./doubt_audit
import ./parent_audit
import ./trails { Trails }

// The verdict of all the audits that have a say in a default. In these cases ' stands for a quote.
fn allows(rules: Schema, before: Str, after: Str) -> Bool {
  was = fixture.parse(before.replace("'", "\""), rules).tables
  now = fixture.parse(after.replace("'", "\""), rules).tables
  change = Change(rules, was, now)
  passes(change) and parent_audit.passes(change, Trails(change)) and doubt_audit.passes(change)
}

// The verdict on giving an order this currency, where the default is EUR.
fn allows_currency(was: Str, now: Str, currency: Str) -> Bool {
  allows(
    valid(currencies_source),
    "\{'currencies': [{was}], 'orders': [\{}]}",
    "\{'currencies': [{now}], 'orders': [\{'currency': '{currency}'}]}",
  )
}

const usd = `{'code': 'USD'}, `
const eur = `{'code': 'EUR'}, `
const marked_eur = `{'code': 'EUR', '_invalid': 1}, `

test allows_currency {
  usd + eur, usd + eur, "EUR"                     => true
  usd + eur, usd + eur, `\u0045UR`                => false  // It isn't spelled as in the schema.
  usd + eur, usd + eur + `{'code': '003'}`, "003" => false
  usd, usd, "USD"                                 => false
  usd, usd, "EUR"                                 => false
  usd, usd + eur, "EUR"                           => true
  usd + marked_eur, usd + marked_eur, "EUR"       => false
  usd + marked_eur, usd + marked_eur, "USD"       => true
  `{}`, eur, "EUR"                                => true
}

test "a default is passed over only if it's barred, and bars no parent itself" {
  rules = one_table(id_field + `"m": {"references": "t.id", "default": 1}`, `["m"]`)

  for (first, is_fair) in [("1", true), ("null", false)] {
    start = "\{'t': [\{'id': 1, 'm': {first}}, \{'id': 2, 'm': null}, \{'id': 3, "
    expect allows(rules, start + "}]}", start + `'m': 4}, {'id': 4, 'm': 3}]}`) == is_fair
  }

  after = `{'t': [{'id': 1, 'm': 1}, {'id': 2, 'm': 2}]}`
  expect allows(rules, `{'t': [{'id': 1, 'm': 1}, {'id': 2}]}`, after)
  expect not allows(rules, `{'t': [{'id': 1}, {'id': 2}]}`, after)
}
