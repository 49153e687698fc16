import tasks
import ../schema { Schema }
import ./retries { complete }
import ../samples { accounts_source, address_book, id_field, one_table, outcome, shop, valid }

// Returns the completed records in short, as in "t: a=1 b=2, a=2 b=2", or why that failed.
fn completed(schema: Schema, text: Str) -> Text {
  written = fixture.parse(text, schema).tables
  tables = complete(schema, written) catch e {
    return match e {
      Stuck(stuck) => stuck.message(written)
      InDoubt(doubt) => doubt.message()
      Clash(clash) => clash.message(written)
    }
  }

  tables
    .filter_map((name, records) => {
      if records.is_empty() { none } else { "{name}: {records.map(in_short).join(", ")}" }
    })
    .join("; ")
}

fn in_short(record: Record) -> Text {
  record.cells.map((name, value) => "{name}={value.json.trim_chars("\"")}").join(" ")
}

const two_flags = `"a": {"type": "boolean"}, "b": {"type": "boolean"}`

test "only required fields that are missing are added" {
  schema = one_table(`"a": {"type": "text"}, "b": {"type": "text", "optional": true}`)
  expect completed(schema, `{"t": [{"x": 1}, {"a": null}, {"_invalid": true}]}`)
    == "t: x=1 a=a-1, a=null, _invalid=true"
}

test "each type has its first invented value" {
  schema = one_table(`
    "n": {"type": "integer", "min": 5},
    "price": {"type": "decimal"},
    "title": {"type": "text"},
    "code": {"type": "text", "min_length": 3, "max_length": 3},
    "size": {"type": "choice", "of": ["S", "M"]},
    "on": {"type": "boolean"},
    "day": {"type": "date"},
    "at": {"type": "timestamp"},
    "mail": {"type": "email"},
    "key": {"type": "uuid"},
    "note": {"type": "text", "optional": true}
    `)
  expect outcome(schema, `'t': [{}]`) == [
    "t[0]: added n = 5, price = 1.00, title = 'title-1', code = '001', size = 'S', on = false, "
      + "day = '2000-01-01', at = '2000-01-01T00:00:00Z', mail = 'sample-1@example.com', "
      + "key = '00000000-0000-4000-8000-000000000001'",
  ]
}

test "an id avoids later records, marked ones and other spellings" {
  schema = one_table(`"id": {"type": "integer", "unique": true}`)
  expect completed(schema, `{"t": [{}, {"id": 2.0}, {"id": "4"}, {}, {"id": 5, "_invalid": 1}]}`)
    == "t: id=6, id=2.0, id=4, id=7, id=5 _invalid=1"
  expect completed(schema, `{"t": [{"id": "1"}, {}]}`) == "t: id=1, id=2"
}

test "a default is used until a unique rule forbids it" {
  schema = one_table(`"a": {"type": "date"}, "b": {"type": "text", "default": "x"}`, `["a", "b"]`)
  expect completed(schema, `{"t": [{"a": 1}, {"a": 2}, {"a": 1}]}`)
    == "t: a=1 b=x, a=2 b=x, a=1 b=b-3"
}

test "every combination of a rule's fields is used before it gives up" {
  schema = one_table(two_flags, `["a", "b"]`)
  expect completed(schema, `{"t": [{}, {}, {}, {}]}`)
    == "t: a=false b=false, a=false b=true, a=true b=false, a=true b=true"
  expect completed(schema, `{"t": [{}, {}, {}, {}, {}]}`)
    == "t[4]: found no value for b that keeps the unique rules"
}

test "a record with a free choice leaves the others what they need" {
  expect completed(one_table(two_flags, `["a", "b"]`), `{"t": [{}, {"a": false}, {"a": false}]}`)
    == "t: a=true b=false, a=false b=false, a=false b=true"
}

test "a record whose only value was taken gets to go first" {
  records = `{"t": [{"a": false}, {"b": false}, {"a": true, "b": false}]}`
  expect completed(one_table(two_flags, `["a", "b"]`), records)
    == "t: a=false b=true, b=false a=false, a=true b=false"
}

fn grouped_flags() -> Schema {
  one_table(`"g": {"type": "integer"}, ` + two_flags, `["g", "a", "b"]`)
}

// Repeats the records for g = 0, 1 and so on. Each is given without its braces.
fn in_groups(records: [Str], count: Size) -> Text {
  List.filled_by(count, g => records.map(cells => "\{\"g\": {g}, {cells}}, ").join("")).join("")
}

const tight_group: List<Str> = [`"a": false`, `"b": false`, `"a": true, "b": false`]

test "in each of many groups, a record whose only value was taken gets to go first" {
  expect completed(grouped_flags(), `{"t": [` + in_groups(tight_group, 11) + "]}")
    .ends_with("g=10 a=false b=true, g=10 b=false a=false, g=10 a=true b=false")
}

test "a refusal names the record that has no value, and not one that found it by going first" {
  hopeless = `{"g": 9, "a": true}, `.repeat(3)
  expect completed(grouped_flags(), `{"t": [` + in_groups(tight_group, 1) + hopeless + "]}")
    == "t[5]: found no value for b that keeps the unique rules"
}

table Flag | json: Str {
  open     | ""
  off      | "false"
  on       | "true"
}

test "groups that share no value are mended together exactly if one is alone" {
  shapes = Flag.all.flat_map(a => Flag.all.map(b => {
    [("a", a), ("b", b)]
      .filter_map(((name, flag)) => if flag == :open { none } else { "\"{name}\": {flag.json}" })
      .join(", ")
  }))

  group: List<Str> = [shapes[each(0..9)], shapes[each(0..9)], shapes[each(0..9)]]
  outcomes = [1, 12].map(count => {
    completed(grouped_flags(), `{"t": [` + in_groups(group, count) + "]}").starts_with("t: ")
  })

  expect outcomes[1] == outcomes[0]
}

test "a hopeless field isn't tried with every value of the others" {
  schema = one_table(
    `"n": {"type": "integer"}, "m": {"type": "text"}, ` + two_flags,
    `["n", "m"], ["a", "b"]`,
  )
  expect completed(schema, `{"t": [{"a": true}, {"a": true}, {"a": true}]}`)
    == "t[2]: found no value for b that keeps the unique rules"
}

test "a hopeless field isn't tried with every value of narrower ones that have no part in the clash" {
  flags = List.filled_by(40, i => "\"f{i}\": \{\"type\": \"boolean\"}, ").join("")
  schema =
    one_table(flags + `"a": {"type": "date"}, "b": {"type": "choice", "of": [1, 2]}`, `["a", "b"]`)
  expect completed(schema, `{"t": [{"a": 1}, {"a": 1}, {"a": 1}]}`)
    == "t[2]: found no value for b that keeps the unique rules"
}

// The flags f0 to f39 are under these rules. The last record lacks them all, and no z is left for
// it, whatever they are.
fn expect_quick_refusal(rules: [Text]) {
  flags = List.filled_by(40, i => "\"f{i}\": \{\"type\": \"boolean\"}, ").join("")
  schema = one_table(
    id_field + flags + `"g": {"type": "integer"}, "z": {"type": "choice", "of": [1, 2]}`,
    rules.join("") + `["g", "z"]`,
  )

  records = [1, 2].map(z => {
    cells = List.filled_by(40, i => "\"f{i}\": {z == 1}, ").join("")
    "\{{cells}\"g\": 1, \"z\": {z}}, "
  })

  outcome = tasks.isolated(limits: tasks.Limits { cpu: :total(5s) }, () => {
    completed(schema, `{"t": [` + records.join("") + `{"g": 1}]}`)
  })

  expect outcome == "t[2]: found no value for z that keeps the unique rules"
}

test "a hopeless field isn't tried with every value of fields that are under other rules" {
  expect_quick_refusal(List.filled_by(40, i => "[\"id\", \"f{i}\"], "))
}

type Partner = id | next_flag | z | g_and_z

test "a hopeless field is given up quickly, whatever rules join the other fields" (
  partners: [Partner; 39],
) {
  expect_quick_refusal(List.filled_by(39, i => {
    others = match partners[i] {
      :id => `"id"`
      :next_flag => "\"f{i + 1}\""
      :z => `"z"`
      :g_and_z => `"g", "z"`
    }

    "[\"f{i}\", {others}], "
  }))
}

type FlagSet = Int where 0 <= it <= 15  // It has a bit for each of the flags f0 to f3.

fn flags_in(set: FlagSet) -> List<Int> { [0, 1, 2, 3].filter(i => (set >> i) & 1 == 1) }

test "a record is refused only if no values at all would do" (
  rules: [FlagSet; 3],
  taken: List<FlagSet>,
) {
  masks = rules.filter(mask => mask != 0)
  schema = one_table(
    flags_in(15).map(i => "\"f{i}\": \{\"type\": \"boolean\"}").join(", "),
    masks.map(mask => "[{flags_in(mask).map(i => "\"f{i}\"").join(", ")}]").join(", "),
  )

  rows = taken.first_items(6)
  records = rows.map(row => {
    "\{{flags_in(15).map(i => "\"f{i}\": {flags_in(row).has(i)}").join(", ")}}, "
  })

  has_room = List
    .filled_by(16, i => i)
    .any(new => masks.all(mask => rows.all(row => (row & mask) != (new & mask))))
  expect completed(schema, `{"t": [` + records.join("") + `{}]}`).starts_with("t: ") == has_room
}

test "a rule doesn't apply to a record with a null in it" {
  expect completed(one_table(two_flags, `["a", "b"]`), `{"t": [{"a": null}, {"a": null}]}`)
    == "t: a=null b=false, a=null b=false"
}

test "a parent that a record names is created once, with that key" {
  expect completed(shop(), `{"users": [{"id": 1, "team": 7}, {"id": 2, "team": 7.0}]}`)
    == "teams: id=7 name=name-1; users: id=1 team=7, id=2 team=7.0"
}

test "no parent is created for a key of the wrong type, or one that a marked parent has" {
  expect completed(shop(), `{"users": [{"id": 1, "team": 0}]}`) == "users: id=1 team=0"
  expect completed(shop(), `{"teams": [{"id": 7, "_invalid": 1}], "users": [{"id": 1, "team": 7}]}`)
    == "teams: id=7 _invalid=1; users: id=1 team=7"
}

test "a marked record's reference is left leading nowhere" {
  expect completed(shop(), `{"teams": [{}], "users": [{"team": 1, "_invalid": 1}]}`)
    == "teams: id=2 name=name-1; users: team=1 _invalid=1"
}

test "the only parent with no key gets the only key that's wanted" {
  user = `"users": [{"id": 1, "team": 7}]}`
  expect completed(shop(), `{"teams": [{"name": "A"}], ` + user)
    == "teams: name=A id=7; users: id=1 team=7"
  expect completed(shop(), `{"teams": [{"name": "A"}, {"name": "B"}], ` + user)
    == "can't tell which record of teams has id = 7, as teams[0] has no id: write the keys in"
}

test "records with no key leave no doubt if they're marked, or if no parent is missing" {
  accounts = valid(accounts_source)
  order = `"orders": [{"id": 1, "user_id": 7}]}`
  expect completed(accounts, `{"users": [{"name": "Ann", "_invalid": "no id"}], ` + order)
    == "users: name=Ann _invalid=no id, id=7 locale=en name=name-2; orders: id=1 user_id=7"
  users = `{"users": [{"id": 7, "locale": "de", "name": "Ann"}, {"name": "Bob"}, {"name": "Cy"}], `
  expect completed(accounts, users + order).contains("name=Bob id=8 locale=en, name=Cy id=9 ")
}

test "records with no key leave no doubt if the key is optional" {
  schema = one_table(
    `"key": {"type": "integer", "optional": true, "unique": true}, "p": {"references": "t.key"}`
  )
  expect completed(schema, `{"t": [{"p": 7}, {"p": 7}]}`) == "t: p=7, p=7, key=7 p=7"
}

// Users have two keys.
const logins = `
  { "tables": {
    "users": { "fields": {
      "id": { "type": "integer", "unique": true },
      "login": { "type": "text", "unique": true },
    } },
    "posts": { "fields": {
      "by": { "references": "users.id" },
      "to": { "references": "users.login" },
    } },
  } }
  `

test "a parent that was created for another key leaves no doubt, and takes no key of mine" {
  schema = valid(logins)
  post = `"posts": [{"by": 7, "to": "bo"}]}`
  expect completed(schema, `{"users": [{"login": "ann"}], ` + post)
    .starts_with("users: login=ann id=7, login=bo id=8;")
  expect completed(schema, "\{" + post).starts_with("users: login=bo id=7;")
  expect completed(schema, `{"posts": [{"by": 7, "to": "bo"}, {"by": 8, "to": "bo"}]}`)
    .starts_with("users: login=bo id=9, id=7 login=login-2, id=8 login=login-3;")
}

// A profile's key is the reference to its user.
const profiles = `
  { "tables": {
    "themes": { "fields": { "profile": { "references": "profiles.user" } } },
    "profiles": { "fields": { "user": { "references": "users.id", "unique": true } } },
    "users": { "fields": { "id": { "type": "integer", "unique": true } } },
  } }
  `

test "a key that's a reference gets its parent too" {
  expect completed(valid(profiles), `{"themes": [{"profile": 7}]}`)
    == "themes: profile=7; profiles: user=7; users: id=7"
}

test "a key that's a reference can leave its own parent in doubt" {
  expect completed(valid(profiles), `{"themes": [{"profile": 7}], "users": [{}, {}]}`)
    == "can't tell which record of users has id = 7, as users[0] has no id: write the keys in"
}

test "the only parent is reused, even if its key has just been invented" {
  expect completed(shop(), `{"teams": [{"name": "A"}], "users": [{}, {}]}`)
    == "teams: name=A id=1; users: id=1 team=1, id=2 team=1"
}

test "with no parent, one is created along with its own needs" {
  expect completed(shop(), `{"orders": [{}, {}]}`)
    == "teams: id=1 name=name-1; users: id=1 team=1; orders: user=1 number=1, user=1 number=2"
}

test "with several parents, none of them is picked" {
  expect completed(shop(), `{"teams": [{"name": "A"}, {"name": "B"}], "users": [{}, {}]}`)
    == "teams: name=A id=1, name=B id=2, id=3 name=name-3; users: id=1 team=3, id=2 team=3"
}

test "a parent isn't suitable if it's marked, or its key doesn't fit" {
  teams = `{"teams": [{"id": 1, "_invalid": 1}, {"id": null, "name": "B"}, {"id": 3, "name": "C"}]`
  expect completed(shop(), teams + `, "users": [{}]}`).ends_with("id=3 name=C; users: id=1 team=3")
}

test "a parent isn't suitable if it would break a unique rule" {
  users = `{"teams": [{}], "users": [{"id": 1, "team": 1}], `
  expect completed(shop(), users + `"orders": [{"number": 5}, {"user": 1, "number": 5}]}`)
    .ends_with("users: id=1 team=1, id=2 team=1; orders: number=5 user=2, user=1 number=5")
}

const two_users = `{"users": [{"id": 1}, {"id": 2}], `

test "an invented value doesn't single out one of two parents" {
  expect completed(address_book(), two_users + `"addresses": [{"user": 1}, {"kind": "home"}]}`)
    == "users: id=1, id=2, id=3; addresses: user=1 kind=home, kind=home user=3"
}

test "a stand-in that two records share doesn't single out one of two parents" {
  expect completed(address_book(), two_users + `"members": [{"user": 1}, {}]}`)
    == "users: id=1, id=2, id=3; teams: id=1; members: user=1 team=1, team=1 user=3"
}

test "the only parent is reused, where an invented value might have been in the way" {
  user = `{"users": [{"id": 1}], `
  expect completed(address_book(), user + `"addresses": [{"user": 1}, {"kind": "home"}]}`)
    == "users: id=1; addresses: user=1 kind=work, kind=home user=1"
  expect completed(address_book(), user + `"members": [{"user": 1}, {}]}`)
    == "users: id=1; teams: id=1, id=2; members: user=1 team=1, user=1 team=2"
}

test "the only parent isn't overbooked, where the other of a pair has few keys" {
  schema = valid(`
    { "tables": {
      "goods": { "fields": { "id": { "type": "integer", "unique": true } } },
      "zones": { "fields": { "id": { "type": "integer", "min": 1, "max": 2, "unique": true } } },
      "prices": {
        "fields": { "zone": { "references": "zones.id" }, "good": { "references": "goods.id" } },
        "unique": [["zone", "good"]],
      },
    } }
    `)
  prices = `{}, `.repeat(each(1..=12))
  expect completed(schema, `{"goods": [{"id": 1}], "prices": [` + prices + "]}")
    .contains("prices: ")
}

test "a parent isn't suitable if it leaves no value for another field of a rule" {
  schema =
    one_table(id_field + `"p": {"references": "t.id"}, "a": {"type": "boolean"}`, `["p", "a"]`)
  marked = `{"p": 1, "a": true, "_invalid": 1}, {"p": 1, "a": false, "_invalid": 1}`
  expect completed(schema, `{"t": [{"id": 1}, ` + marked + "]}")
    == "t: id=1 p=2 a=false, p=1 a=true _invalid=1, p=1 a=false _invalid=1, id=2 p=2 a=true"
}

test "a stand-in whose key is a reference gets that first" {
  expect completed(valid(profiles), `{"themes": [{}], "users": [{}]}`)
    == "themes: profile=1; profiles: user=1; users: id=1"
  expect completed(
    valid(profiles),
    `{"themes": [{}, {"profile": 1, "_invalid": 1}], "users": [{}]}`,
  ) == "themes: profile=2, profile=1 _invalid=1; profiles: user=2; users: id=1, id=2"
}

test "a stand-in's key doesn't give a parent to a reference that has to lead nowhere" {
  expect completed(valid(profiles), `{"themes": [{}, {"profile": 1, "_invalid": 1}]}`)
    == "themes: profile=2, profile=1 _invalid=1; profiles: user=2; users: id=2"
  expect completed(valid(profiles), `{"themes": [{}, {"profile": "3"}], "profiles": [{}, {}]}`)
    == "themes: profile=4, profile=3; profiles: user=1, user=2, user=4; users: id=1, id=2, id=4"
}

test "a table that refers to itself gets a root" {
  schema = one_table(id_field + `"boss": {"references": "t.id"}`)
  expect completed(schema, `{"t": [{}]}`) == "t: id=1 boss=1"
  expect completed(schema, `{"t": [{}, {}]}`) == "t: id=1 boss=3, id=2 boss=3, id=3 boss=3"
}

test "unique references in a circle pair up" {
  schema = one_table(id_field + `"mate": {"references": "t.id", "unique": true}`)
  expect completed(schema, `{"t": [{}, {}]}`)
    == "t: id=1 mate=3, id=2 mate=4, id=3 mate=1, id=4 mate=2"
}

test "a circle closes on the record that named the new parent" {
  schema = valid(`
    { "tables": {
      "users": { "fields": {
        "id": { "type": "integer", "unique": true },
        "card": { "references": "cards.id", "unique": true },
      } },
      "cards": { "fields": {
        "id": { "type": "integer", "unique": true },
        "user": { "references": "users.id", "unique": true },
      } },
    } }
    `)
  expect completed(schema, `{"users": [{"id": 1, "card": 8}, {"id": 2, "card": 7}]}`)
    == "users: id=1 card=8, id=2 card=7; cards: id=8 user=1, id=7 user=2"
  expect outcome(schema, `'users': [{'id': 1, 'card': 8}, {'id': 2, 'card': 7}]`)
    == ["cards[0]: created with id = 8, user = 1", "cards[1]: created with id = 7, user = 2"]
}

test "a circle doesn't close on the record that named its parent, if another circle needs that" {
  schema = one_table(
    id_field + `"boss": {"references": "t.id"}, "mate": {"references": "t.id", "unique": true}`,
    `["id", "boss"]`,
  )
  expect completed(schema, `{"t": [{"id": 1, "boss": 3}, {"id": 2, "boss": 4}]}`)
    .starts_with("t: id=1 boss=3 mate=5, id=2 boss=4 mate=6, id=3 mate=7 ")
}

test "a circle that can't close is given up" {
  schema = one_table(id_field + `"mate": {"references": "t.id", "unique": true}`)
  expect completed(schema, `{"t": [{"id": 1}, {"mate": 1, "_invalid": 1}]}`)
    == "a new record in t: found no value for mate that keeps the unique rules"
}

test "an optional key is given only to a stand-in" {
  schema = one_table(
    `"key": {"type": "uuid", "optional": true, "unique": true}, "p": {"references": "t.key"}`
  )
  key = "00000000-0000-4000-8000-000000000002"
  expect completed(schema, `{"t": [{}]}`) == "t: p={key}, key={key} p={key}"
}

type Candidate = absent | marked | taken | free

// The audit accepts a stand-in wherever there are several candidates, so this settles those cases.
test "a parent is reused exactly if it's the only one that's unmarked and not taken" {
  schema = valid(`
    { "tables": {
      "desks": { "fields": { "id": { "type": "integer", "unique": true } } },
      "staff": { "fields": { "desk": { "references": "desks.id", "unique": true } } },
    } }
    `)
  candidates = [each(Candidate.all), each(Candidate.all), each(Candidate.all)]
  var desks = "", staff = "", free = List<Int>()
  for id, candidate in candidates {
    if candidate != :absent {
      desks += "\{\"id\": {id}, \"_invalid\": {candidate == :marked}},"
    }

    if candidate == :taken { staff += "\{\"desk\": {id}}," }
    if candidate == :free { free.push(id) }
  }

  written = fixture.parse("\{\"desks\": [{desks}], \"staff\": [{staff} \{}]}", schema).tables
  tables = complete(schema, written)
  picked = tables["staff"].last()?.cells.get("desk")
  created = tables["desks"][written["desks"].size..].map(desk => desk.cells["id"])
  if free is [only] {
    expect picked?.json == "{only}" and created.is_empty()
  } else {
    expect created is [stand_in] and picked == stand_in
  }
}

// Nor does the audit count the stand-ins for a reference that's under a unique rule.
test "there are just as many stand-ins as a unique rule calls for" (numbers: List<Bool>) {
  orders = numbers.first_items(12).map(is_one => if is_one { 1 } else { 2 })
  text = "\{\"orders\": [{orders.map(number => "\{\"number\": {number}}").join(", ")}]}"
  tables = complete(shop(), fixture.parse(text, shop()).tables)
  expect tables["users"].size == max(orders.count(n => n == 1), orders.count(n => n == 2))
  expect tables["teams"].size == min(orders.size, 1)
}

// A schema with these tables, and a table t whose references are unique together.
fn with_references(tables: Str, references: [Str]) -> Schema {
  fields = references.map(name => "\"{name}\": \{\"references\": \"{name}.id\"}").join(", ")
  rule = references.map(name => "\"{name}\"").join(", ")
  valid(
    "\{\"tables\": \{{tables}\"t\": \{\"fields\": \{{id_field}{fields}}, \"unique\": [[{rule}]]}}}"
  )
}

fn plain_table(name: Str) -> Text { "\"{name}\": \{\"fields\": \{{id_field}}}, " }

// Returns what's added, with each record's fields in one order.
fn additions(schema: Schema, tables: Str) -> List<Text> {
  outcome(schema, tables).map(line => {
    (start, some(cells)) = line.replace("created with", "added").cut_text("added ") else return line
    start + cells.split_text(", ").sorted().join(", ")
  })
}

// The reference t is a person's mentor.
test "a circle closes under a rule that has another reference, whichever is listed first" {
  schema = with_references(
    plain_table("team"),
    if each(false, true) { ["t", "team"] } else { ["team", "t"] },
  )
  expect additions(schema, `'t': [{'id': 1, 't': 2}, {'id': 2}]`) == [
    "team[0]: id = 1",
    "team[1]: id = 2",
    "t[0]: team = 1",
    "t[1]: t = 3, team = 1",
    "t[2]: id = 3, t = 2, team = 2",
  ]
}

test "a reference with just one key to be had leaves the other to differ, whichever is listed first" {
  currency = `"currency": {"fields": {"id": {"type": "choice", "of": ["EUR"], "unique": true}}}, `
  references: List<Str> = if each(false, true) {
    ["currency", "good"]
  } else {
    ["good", "currency"]
  }

  expect additions(with_references(plain_table("good") + currency, references), `'t': [{}, {}]`)
    == [
      "good[0]: id = 1",
      "good[1]: id = 2",
      "currency[0]: id = 'EUR'",
      "t[0]: currency = 'EUR', good = 1, id = 1",
      "t[1]: currency = 'EUR', good = 2, id = 2",
    ]
}
