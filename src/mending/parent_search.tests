import ../fixture
import ../samples { address_book, completed, id_field, one_table, shop, valid }
import ./retries { complete }

test "the only parent is reused, even if its key has just been invented" {
  expect completed(shop(), `{"teams": [{"name": "A"}], "users": [{}, {}]}`)
    == "teams: name=A id=1; users: id=1 team=1, id=2 team=1"
}

test "with no parent, one is created along with its own needs" {
  expect completed(shop(), `{"orders": [{}, {}]}`)
    == "teams: id=1 name=name-1; users: id=1 team=1; orders: user=1 number=1, user=1 number=2"
}

test "with several parents, none of them is picked" {
  expect completed(shop(), `{"teams": [{"name": "A"}, {"name": "B"}], "users": [{}, {}]}`)
    == "teams: name=A id=1, name=B id=2, id=3 name=name-3; users: id=1 team=3, id=2 team=3"
}

test "a parent isn't suitable if it's marked, or its key doesn't fit" {
  teams = `{"teams": [{"id": 1, "_invalid": 1}, {"id": null, "name": "B"}, {"id": 3, "name": "C"}]`
  expect completed(shop(), teams + `, "users": [{}]}`).ends_with("id=3 name=C; users: id=1 team=3")
}

test "a parent isn't suitable if it would break a unique rule" {
  users = `{"teams": [{}], "users": [{"id": 1, "team": 1}], `
  expect completed(shop(), users + `"orders": [{"number": 5}, {"user": 1, "number": 5}]}`)
    .ends_with("users: id=1 team=1, id=2 team=1; orders: number=5 user=2, user=1 number=5")
}

const two_users = `{"users": [{"id": 1}, {"id": 2}], `

test "an invented value doesn't single out one of two parents" {
  expect completed(address_book(), two_users + `"addresses": [{"user": 1}, {"kind": "home"}]}`)
    == "users: id=1, id=2, id=3; addresses: user=1 kind=home, kind=home user=3"
}

test "a stand-in that two records share doesn't single out one of two parents" {
  expect completed(address_book(), two_users + `"members": [{"user": 1}, {}]}`)
    == "users: id=1, id=2, id=3; teams: id=1; members: user=1 team=1, team=1 user=3"
}

test "the only parent is reused, where an invented value might have been in the way" {
  user = `{"users": [{"id": 1}], `
  expect completed(address_book(), user + `"addresses": [{"user": 1}, {"kind": "home"}]}`)
    == "users: id=1; addresses: user=1 kind=work, kind=home user=1"
  expect completed(address_book(), user + `"members": [{"user": 1}, {}]}`)
    == "users: id=1; teams: id=1, id=2; members: user=1 team=1, user=1 team=2"
}

test "the only parent isn't overbooked, where the other of a pair has few keys" {
  schema = valid(`
    { "tables": {
      "goods": { "fields": { "id": { "type": "integer", "unique": true } } },
      "zones": { "fields": { "id": { "type": "integer", "min": 1, "max": 2, "unique": true } } },
      "prices": {
        "fields": { "zone": { "references": "zones.id" }, "good": { "references": "goods.id" } },
        "unique": [["zone", "good"]],
      },
    } }
    `)
  prices = `{}, `.repeat(each(1..=12))
  expect completed(schema, `{"goods": [{"id": 1}], "prices": [` + prices + "]}")
    .contains("prices: ")
}

test "a parent isn't suitable if it leaves no value for another field of a rule" {
  schema =
    one_table(id_field + `"p": {"references": "t.id"}, "a": {"type": "boolean"}`, `["p", "a"]`)
  marked = `{"p": 1, "a": true, "_invalid": 1}, {"p": 1, "a": false, "_invalid": 1}`
  expect completed(schema, `{"t": [{"id": 1}, ` + marked + "]}")
    == "t: id=1 p=2 a=false, p=1 a=true _invalid=1, p=1 a=false _invalid=1, id=2 p=2 a=true"
}

type Candidate = absent | marked | taken | free

// The audit accepts a stand-in wherever there are several candidates, so this settles those cases.
test "a parent is reused exactly if it's the only one that's unmarked and not taken" {
  schema = valid(`
    { "tables": {
      "desks": { "fields": { "id": { "type": "integer", "unique": true } } },
      "staff": { "fields": { "desk": { "references": "desks.id", "unique": true } } },
    } }
    `)
  candidates = [each(Candidate.all), each(Candidate.all), each(Candidate.all)]
  var desks = "", staff = "", free = List<Int>()
  for id, candidate in candidates {
    if candidate != :absent {
      desks += "\{\"id\": {id}, \"_invalid\": {candidate == :marked}},"
    }

    if candidate == :taken { staff += "\{\"desk\": {id}}," }
    if candidate == :free { free.push(id) }
  }

  written = fixture.parse("\{\"desks\": [{desks}], \"staff\": [{staff} \{}]}", schema).tables
  tables = complete(schema, written)
  picked = tables["staff"].last()?.cells.get("desk")
  created = tables["desks"][written["desks"].size..].map(desk => desk.cells["id"])
  if free is [only] {
    expect picked?.json == "{only}" and created.is_empty()
  } else {
    expect created is [stand_in] and picked == stand_in
  }
}

// Nor does the audit count the stand-ins for a reference that's under a unique rule.
test "there are just as many stand-ins as a unique rule calls for" (numbers: List<Bool>) {
  orders = numbers.first_items(12).map(is_one => if is_one { 1 } else { 2 })
  text = "\{\"orders\": [{orders.map(number => "\{\"number\": {number}}").join(", ")}]}"
  tables = complete(shop(), fixture.parse(text, shop()).tables)
  expect tables["users"].size == max(orders.count(n => n == 1), orders.count(n => n == 2))
  expect tables["teams"].size == min(orders.size, 1)
}
