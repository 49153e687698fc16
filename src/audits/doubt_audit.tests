// refusal_audit.tests has the files that are in doubt, beside the other grounds for a refusal.
import ../fixture
import ../samples { currencies_source, shop, valid }
import ./value_audit

const ann = `{"id": 1, "team": 1}`

test "a written reference that's handed to a new parent is caught, if a record lacked the key" {
  order = `"orders": [{"user": 1, "number": 1}]}`
  teams = `{"teams": [{"id": 1, "name": "A"}], `
  (was, now, is_fair) = each(
    (`{"team": 1}`, `{"id": 2, "team": 1}, ` + ann, false),
    (`{"team": 1}`, ann + `, {"id": 2, "team": 1}`, true),
    (`{"id": 2, "team": 1}`, `{"id": 2, "team": 1}, ` + ann, true),
    (`{"_invalid": 1}`, `{"_invalid": 1}, ` + ann, true),
  )

  before = fixture.parse("{teams}\"users\": [{was}], {order}", shop()).tables
  after = fixture.parse("{teams}\"users\": [{now}], {order}", shop()).tables
  expect passes(Change(shop(), before, after)) == is_fair
  expect value_audit.passes(shop(), before, after)
}

// The verdict on these currencies, in a file whose order takes the default EUR.
fn allows_currencies(was: Str, now: Str) -> Bool {
  rules = valid(currencies_source)
  before = fixture.parse("\{\"currencies\": [{was}], \"orders\": [\{}]}", rules).tables
  order = `{"currency": "EUR"}`
  after = fixture.parse("\{\"currencies\": [{now}], \"orders\": [{order}]}", rules).tables
  passes(Change(rules, before, after))
}

const usd = `{"code": "USD"}, `
const eur = `{"code": "EUR"}, `

test allows_currencies {
  usd, usd + eur      => true
  `{}`, eur           => true
  `{}`, usd + eur     => false  // The record that lacked a key was meant.
  `{}, {}`, eur + usd => false
}
