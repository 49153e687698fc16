import ../samples { address_book, chain_source, id_field, one_table, orders_source, shop, valid }
import ../schema { Schema }

// The audit's verdict on a change. In these cases ' stands for a quote.
fn allows(rules: Schema, before: Str, after: Str) -> Bool {
  was = fixture.parse(before.replace("'", "\""), rules).tables
  now = fixture.parse(after.replace("'", "\""), rules).tables
  change = Change(rules, was, now)
  passes(change, Trails(change))
}

// The verdict on giving the last of a file's users this team, and perhaps creating the team 9.
fn allows_team(teams: Str, users: Str, team: Int) -> Bool {
  created = if team == 9 { `{'id': 9}` } else { "" }
  allows(
    shop(),
    "\{'teams': [{teams}], 'users': [{users} \{}]}",
    "\{'teams': [{teams} {created}], 'users': [{users} \{'team': {team}}]}",
  )
}

test allows_team {
  "", "", 9                                     => true
  `{'id': 1},`, "", 1                           => true
  `{'id': 1},`, "", 9                           => false  // The only one has to be reused.
  `{'id': 1}, {'id': 2},`, "", 1                => false
  `{'id': 1}, {'id': 1},`, "", 1                => false
  `{'id': 1}, {'id': 2},`, "", 9                => true
  `{'id': 1, '_invalid': 1},`, "", 1            => false
  `{'id': 1, '_invalid': 1},`, "", 9            => true
  `{'id': 1}, {'id': 1, '_invalid': 1},`, "", 1 => true
  `{'id': 1}, {'id': 0}, {'id': null},`, "", 1  => true
  `{'id': '1'},`, "", 1                         => false
  `{'id': 1},`, `{'team': 9},`, 9               => false  // A named parent counts as a written one.
  "", `{'team': 9},`, 9                         => true
}

test "a second stand-in is caught, where the first could be shared" {
  for team in [1, 2] {
    after = "\{'teams': [\{'id': 1}, \{'id': 2}], 'users': [\{'team': 1}, \{'team': {team}}]}"
    expect allows(shop(), `{'users': [{}, {}]}`, after) == (team == 1)
  }
}

test "a parent that a unique rule bars doesn't count, unless there was a way out" {
  file = `{'users': [{'id': 1}, {'id': 2}], 'orders': [{'user': 2, 'number': 5}, `
  after = file + `{'user': 1, 'number': 5}]}`
  expect allows(shop(), file + `{'number': 5}]}`, after)
  expect not allows(shop(), file + `{}]}`, after)
  expect not allows(shop(), file + `{'number': 6}]}`, file + `{'user': 1, 'number': 6}]}`)
}

test "a rival is barred only by values that weren't invented" {
  users = `{'users': [{'id': 1}, {'id': 2}], `
  addresses = users + `'addresses': [{'user': 2, 'kind': 'home'}, {'user': 1, 'kind': 'home'}]}`
  for (kind, is_fair) in [("", false), (`, 'kind': 'home'`, true)] {
    before = "{users}'addresses': [\{'kind': 'home'}, \{'user': 1{kind}}]}"
    expect allows(address_book(), before, addresses) == is_fair
  }

  members =
    users + `'teams': [{'id': 1}], 'members': [{'team': 1, 'user': 1}, {'team': 1, 'user': 2}]}`
  for (team, is_fair) in [("", false), (`{'id': 1}`, true)] {
    before = "{users}'teams': [{team}], 'members': [\{'user': 1}, \{}]}"
    expect allows(address_book(), before, members) == is_fair
  }
}

test "a key that a written reference names may lead to any parent, even a marked one" {
  file = `{'a': [{'id': 7, '_invalid': 1}, {'id': 8}, {'id': 9}], 'c': [{'id': 7}]`
  expect allows(valid(chain_source), file + "}", file + `, 'b': [{'id': 7}]}`)
}

fn mates(is_unique: Bool) -> Schema {
  one_table(id_field + `"m": {"references": "t.id"}`, if is_unique { `["m"]` } else { "" })
}

fn allows_mates(was: Str, now: Str, is_unique: Bool) -> Bool {
  // The last record is a candidate that nothing bars.
  allows(mates(is_unique), "\{'t': [{was}, \{'id': 5, 'm': null}]}", "\{'t': [{now}]}")
}

test "one of several parents may be picked only to close a circle of unique references" {
  circle = `{'id': 1, 'm': 6}, {'id': 5, 'm': null}, {'id': 6, 'm': 1}`
  expect allows_mates(`{'id': 1}`, circle, true)
  expect not allows_mates(`{'id': 1}`, circle, false)
  expect allows_mates(`{'id': 1, 'm': 6}`, circle, true)
  expect not allows_mates(`{'id': 1, 'm': 6}`, circle.replace("'m': 1", "'m': 5"), true)
  expect not allows(
    mates(true),
    `{'t': [{'id': 1, 'm': 6}, {'id': 5, 'm': null}, {'id': 6}]}`,
    "\{'t': [{circle}]}",
  )
  expect not allows_mates(`{'id': 1}`, circle.replace("'m': 1", "'m': 5"), true)
}

test "a circle may close on a record whose key was written twice" {
  twins = `{'id': 1, 'm': 6}, {'id': 1, 'm': null}, {'id': 5, 'm': null}, {'id': 6, 'm': 1}`
  expect allows_mates(`{'id': 1}, {'id': 1, 'm': null}`, twins, true)
}

// The verdict on a circle that closes on record 1, where these two records name the missing 6. The
// reference `a` is under a unique rule and `b` isn't.
fn allows_closing(first: Str, second: Str, is_direct: Bool) -> Bool {
  rules = one_table(
    `
      "id": {"type": "integer", "unique": true},
      "m": {"references": "t.id", "unique": true},
      "a": {"references": "t.id", "optional": true},
      "b": {"references": "t.id", "optional": true}
      `,
    `["id", "a"]`,
  )

  written = "\{'id': 1, 'm': null, {first}}, \{'id': 2, 'm': null, {second}}"
  created = if is_direct { `{'id': 6, 'm': 1}` } else { `{'id': 6, 'm': 7}, {'id': 7, 'm': 1}` }

  allows(rules, "\{'t': [{written}]}", "\{'t': [{written}, {created}]}")
}

test "a named parent closes a circle only on the one record that names it under a unique rule" {
  is_direct = each(true, false)
  expect allows_closing(`'a': 6`, "", is_direct)
  expect allows_closing(`'a': 6`, each(`'b': 6`, `'a': '6'`, `'a': 6, '_invalid': 1`), is_direct)
  expect not allows_closing(`'a': 6`, `'a': 6`, is_direct)
  expect not allows_closing(`'b': 6`, each("", `'a': 6`), is_direct)
}

// The verdict on giving a line the order 1, in euros, where the order 2 ends up in `currency`.
fn allows_order(line: Str, other_order: Str, currency: Str) -> Bool {
  first = `{'id': 1, 'currency': 'EUR'}`
  allows(
    valid(orders_source),
    "\{'orders': [{first}, \{'id': 2, {other_order}}], 'lines': [\{{line}}]}",
    "\{'orders': [{first}, \{'id': 2, 'currency': '{currency}'}], "
      + `'lines': [{'order_id': 1, 'currency': 'EUR'}]}`,
  )
}

test allows_order {
  `'currency': 'EUR'`, `'currency': 'GBP'`, "GBP" => true
  `'currency': 'EUR'`, `'currency': 'EUR'`, "EUR" => false
  `'currency': 'EUR'`, "", "GBP"                  => false  // An invented value bars nothing.
  "", `'currency': 'GBP'`, "GBP"                  => false  // Nor does a copy from the pick itself.
}
