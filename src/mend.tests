// Mends generated files under generated schemas. The results are read by std's JSON parser and
// judged by plain loops, so that these tests share nothing with the code or its audit.
import json
import tasks
import ./samples { address_book, chain_source, one_table, shop, tenants_source, valid }

type Name = a | b | c
type Column = id | x | y | p | q  // x and y are numbers, and p and q are references.
type Small = Int where 1 <= it <= 3
type Rule = List<Column> where 1 <= it.size <= 3
type Rules = List<Rule> where it.size <= 2
type Rows = List<Row> where it.size <= 5

data Row { cells: [Small?; 5], mark: Small }
data Plan { p: Name, q: Name, is_narrow: Bool, rules: Rules, rows: Rows? }

table Look | gap: Str           | last_comma: Str {
  compact  | ""                 | ""
  lines    | "\r\n\t"           | ","
  comments | " // ] \n /* , */" | ""
}

fn Plan.unique(self) -> List<List<Text>> {
  @rules.map(rule => Set.of(rule.map(column => "{column}")).keys()) + [["id"]]
}

fn schema_for(plans: [Plan; 3]) -> Schema { valid(source_for(plans)) }

fn source_for(plans: [Plan; 3]) -> Text {
  tables = Name.all.map(name => {
    plan = plans[Int(name)]
    number = if plan.is_narrow {
      `{"type":"integer","min":1,"max":3}`
    } else {
      `{"type":"integer"}`
    }

    references = "\"p\":\{\"references\":\"{plan.p}.id\"},\"q\":\{\"references\":\"{plan.q}.id\"}"
    fields = "\"id\":\{\"type\":\"integer\"},\"x\":{number},\"y\":{number},{references}"
    "\"{name}\":\{\"fields\":\{{fields}},\"unique\":{json.encode(plan.unique())}}"
  })

  "\{\"tables\":\{{tables.join(",")}}}"
}

fn Look.wrap(self, open: Str, items: [Text], close: Str) -> Text {
  last_comma = if items.is_empty() { "" } else { @last_comma }
  "{open}{@gap}{items.join(",{@gap}")}{last_comma}{@gap}{close}"
}

fn file_for(plans: [Plan; 3], look: Look) -> Text {
  tables = Name.all.filter_map(name => {
    records = (try plans[Int(name)].rows).map(row => {
      var members = Column.all.filter_map(column => "\"{column}\":{try row.cells[Int(column)]}")
      if row.mark == 3 { members.push(`"_invalid":true`) }
      look.wrap("\{", members, "}")
    })

    "\"{name}\":{look.wrap("[", records, "]")}"
  })

  look.wrap("\{", tables, "}")
}

type Cells = Map<Text, Text>

fn rows_in(text: Str, name: Str) -> List<Cells> {
  document = json.parse_with(text, json.Options { allow_comments: true })
  rows = document.at(name).opt_list(f: row => {
    var cells = Cells()
    for member in row.entries() { cells[member.name] = member.value.json() }
    cells
  })

  rows else []
}

fn judge(plan: Plan, name: Name, before: Str, after: Str) {
  was = rows_in(before, name.name)
  now = rows_in(after, name.name)
  for i, row in was {
    expect row.all((column, value) => now[i].get(column) == value)
    if row.has("_invalid") { expect now[i] == row }
  }

  for i, row in now {
    if row.has("_invalid") { continue }
    expect row.size == 5
    added = row.keys().filter(column => i >= was.size or not was[i].has(column))
    for rule in plan.unique().filter(rule => rule.any(column => added.has(column))) {
      expect now.count(other => rule.all(column => other.get(column) == row.get(column))) == 1
    }

    for (column, target) in [("p", plan.p), ("q", plan.q)] {
      parents = rows_in(after, target.name)
      at = parents.find_where(
        parent => parent.get("id") == row[column] and not parent.has("_invalid")
      )
      written = rows_in(before, target.name)
      if not added.has(column) {
        has_keyless = written.any(parent => not parent.has("id") and not parent.has("_invalid"))
        owners = if has_keyless { parents[..written.size] } else { parents[..] }
        expect owners.any(parent => parent.get("id") == row[column])
        continue
      }

      found = at else panic("an added reference has no unmarked parent")
      if found < written.size and not plan.unique().any(rule => rule.has(column)) {
        expect written.count(parent => not parent.has("_invalid")) == 1
      }
    }
  }
}

fn Plan.unmarked(self) -> List<Row> { (@rows else []).filter(row => row.mark != 3) }

// Whether the table lacks a parent that's named, and a record with no id could be the one meant.
fn is_in_doubt(plans: [Plan; 3], name: Name) -> Bool {
  var wanted = Set<Small>()
  for plan in plans {
    for row in plan.unmarked() {
      for (column, target) in [(Column.p, plan.p), (Column.q, plan.q)] {
        id = row.cells[Int(column)] else continue
        is_there = (plans[Int(name)].rows else []).any(parent => parent.cells[0] == id)
        if target == name and not is_there { wanted.add(id) }
      }
    }
  }

  keyless = plans[Int(name)].unmarked().count(row => row.cells[0] is none)
  keyless > 0 and wanted.size > 0 and (keyless, wanted.size) != (1, 1)
}

// Expects a file with a table in doubt to be refused, and then writes in that table's keys.
fn with_doubts_settled(drawn: [Plan; 3], look: Look) -> [Plan; 3] {
  in_doubt = Name.all.filter(name => is_in_doubt(drawn, name))
  if in_doubt.is_empty() { return drawn }
  refusal = refusal_of(schema_for(drawn), file_for(drawn, look)) else ""
  expect in_doubt.any(name => refusal.starts_with("can't tell which record of {name} has id = "))

  var plans = drawn
  for name in in_doubt {
    edit rows = plans[Int(name)].rows else panic("a table in doubt has records")
    for i, edit row in rows { row.cells[0] = row.cells[0] else i % 3 + 1 }
  }

  plans
}

fn refusal_of(rules: Schema, text: Str) -> Text? {
  _ = mend(rules, text) catch Refusal { reason } { return reason }
  none
}

test "a mended file keeps every promise" (drawn: [Plan; 3], look: Look) {
  plans = with_doubts_settled(drawn, look)
  rules = schema_for(plans)
  before = file_for(plans, look)
  outcome = mend(rules, before) catch Refusal { reason } {
    // Only a shortage of values, or of parents in a circle, is another reason to give up.
    expect plans.any(plan => {
      plan.rules.any(
        rule => rule.any(column => column is :p | :q or (plan.is_narrow and column is :x | :y))
      )
    })

    expect reason.contains("found no value")
    return
  }

  mended = outcome else {
    expect plans.all(plan => plan.rows is none)
    return
  }

  for name in Name.all { judge(plans[Int(name)], name, before, mended.text) }
  expect mend(rules, mended.text)?.text == mended.text
  expect mended.additions.is_empty() == (mended.text == before)
}

test "with enough values and no circle, every file is mended" (rules: [Rules; 2], rows: [Rows; 2]) {
  drawn = [
    Plan { p: :b, q: :c, is_narrow: false, rules: rules[0], rows: rows[0] },
    Plan { p: :c, q: :c, is_narrow: false, rules: rules[1], rows: rows[1] },
    Plan { p: :c, q: :c, is_narrow: true, rules: [], rows: none },
  ]

  plans = with_doubts_settled(drawn, :compact)
  before = file_for(plans, :compact)
  mended = mend(schema_for(plans), before) else panic("the file has tables")
  for name in Name.all { judge(plans[Int(name)], name, before, mended.text) }
}

test "damaged input is mended or refused, and never crashes" (position: u16, new_byte: u8?) {
  var input = concat([
    "\u{feff}\{ // é\n",
    `"users": [{"id": 1, "nick": "\"é", "x": [{}]}, /* b */ {"team": 2.0e0, "_invalid": true},],`,
    "\r\n\"orders\": [\{ }]}",
  ])

  index = Int(position) % input.size
  if new_byte is some(byte) { input[index] = byte } else { input.truncate(index) }
  rules = shop()
  tasks.isolated(limits: tasks.Limits { cpu: :total(5s) }, () => {
    _ = mend(rules, input) catch _ {}
  })
}

type Link = keyless | named(Small) | misfit(Small) | marked(Small)
type Links = List<Link> where it.size <= 3

fn Link.json(self) -> Text {
  match self {
    :keyless => "\{}"
    :named(id) => "\{\"id\": {id}}"
    :misfit(id) => "\{\"id\": \"{id}\"}"
    :marked(id) => "\{\"id\": {id}, \"_invalid\": true}"
  }
}

test "no invented key is one that a written reference names" (tables: [Links; 3]) {
  lists = Name.all.map(name => "\"{name}\": [{tables[Int(name)].map(l => l.json()).join(", ")}]")
  before = "\{{lists.join(", ")}}"
  outcome = mend(valid(chain_source), before) catch Refusal { reason } {
    expect reason.starts_with("can't tell which record")
    return
  }

  after = outcome?.text else panic("the file has tables")
  for (parent, child) in [(Name.a, Name.b), (Name.b, Name.c)] {
    was = rows_in(before, parent.name)
    for link in tables[Int(child)] {
      (:misfit(id) | :marked(id)) = link else continue
      if tables[Int(child)..].any(links => links.has(:named(id))) { continue }
      for i, row in rows_in(after, parent.name) {
        if i >= was.size or not was[i].has("id") { expect row["id"] != "{id}" }
      }
    }
  }
}

// Tables with two keys, id and x, which may be optional or references, and the references p and q.
type KeyKind = wide | narrow | optional | chained
type Cell = missing | named(Small) | misfit(Small)
data Target { table: Name, is_second_key: Bool }
data OddRow { cells: [Cell; 5], mark: Small }
type OddRows = List<OddRow> where it.size <= 3
data OddPlan { id: KeyKind, x: KeyKind, p: Target, q: Target, rules: Rules, rows: OddRows }

fn KeyKind.json(self, table: Name) -> Text {
  match self {
    :chained if table != :a => "\{\"references\":\"{Name.all[Int(table) - 1]}.id\"}"
    :wide | :chained => `{"type":"integer"}`
    :narrow => `{"type":"integer","min":1,"max":6}`
    :optional => `{"type":"integer","optional":true}`
  }
}

fn Target.json(self) -> Text {
  "\{\"references\":\"{@table}.{if @is_second_key { "x" } else { "id" }}\"}"
}

fn OddPlan.table_json(self, name: Name) -> Text {
  keys = "\"id\":{@id.json(name)},\"x\":{@x.json(name)}"
  fields = "{keys},\"y\":{KeyKind.narrow.json(name)},\"p\":{@p.json()},\"q\":{@q.json()}"
  unique = @rules.map(rule => Set.of(rule.map(column => "{column}")).keys()) + [["id"], ["x"]]
  "\"{name}\":\{\"fields\":\{{fields}},\"unique\":{json.encode(unique)}}"
}

fn OddRow.json(self, look: Look) -> Text {
  var members = Column.all.filter_map(column => match @cells[Int(column)] {
    :missing => none
    :named(id) => "\"{column}\":{id}"
    :misfit(id) => "\"{column}\":\"{id}\""
  })

  if @mark == 3 { members.push(`"_invalid":true`) }
  look.wrap("\{", members, "}")
}

// A panic here means that the mending and an audit disagree.
test "odd keys trip no audit, and leave nothing for a second run" (
  plans: [OddPlan; 3],
  look: Look,
) {
  tables = Name.all.map(name => plans[Int(name)].table_json(name))
  rules = valid("\{\"tables\":\{{tables.join(",")}}}")
  lists = Name.all.map(name => {
    "\"{name}\":{look.wrap("[", plans[Int(name)].rows.map(row => row.json(look)), "]")}"
  })

  outcome = mend(rules, look.wrap("\{", lists, "}")) catch Refusal { reason } {
    expect reason.starts_with("can't tell which record") or reason.contains("found no value")
    return
  }

  mended = outcome else panic("the file has tables")
  expect mend(rules, mended.text)?.text == mended.text

  // What's left to report is in values that were written.
  written = fixture.parse(mended.original, rules).tables
  for flaw in mended.flaws {
    fields = match flaw.fault {
      :missing(field) | :misfit(field, _) | :dangling(field, _) => [field]
      :repeated(rule, _) => rule
      :at_odds(field, _, _, _) => [field]
    }

    expect flaw.fault is :misfit(_, _) | :repeated(_, _)
    expect fields.all(field => written[flaw.table].get(flaw.index)?.cells.has(field) == true)
  }
}

test "a number with no limit in the schema fits, however large it is" {
  rules = one_table(`
    "id": {"type": "integer", "unique": true},
    "boss": {"references": "t.id"},
    "coins": {"type": "decimal", "places": 18}
    `)
  mended = mend(rules, `{"t": [{"id": 18446744073709551615, "coins": 25.5}]}`)
    else panic("the file has tables")
  expect mended.additions == ["t[0]: added boss = 18446744073709551615"]
  expect mended.flaws.is_empty()
}

// Mends three addresses, and returns them before and after. It tries every three that have no user
// or one of these, and no kind or one of two.
fn mend_addresses(users: [Int]) -> (List<Cells>, List<Cells>) {
  shapes = ([""] + users.map(id => "\"user\": {id},")).flat_map(
    user => ["", `"kind": "home"`, `"kind": "work"`].map(kind => "\{{user}{kind}}")
  )
  addresses = List.filled_by(3, _ => copy shapes[each(0..shapes.size)])
  ids = users.map(id => "\{\"id\": {id}}")
  before = "\{\"users\": [{ids.join(", ")}], \"addresses\": [{addresses.join(", ")}]}"
  mended = mend(address_book(), before) else panic("the file has tables")
  (rows_in(before, "addresses"), rows_in(mended.text, "addresses"))
}

test "one of two users gains an address only if the other was written one of that kind" {
  (was, now) = mend_addresses([1, 2])
  for i, address in now {
    if was[i].has("user") or address["user"] is not "1" | "2" { continue }
    rival = if address["user"] == "1" { "2" } else { "1" }
    expect [0, 1, 2].any(j => now[j]["user"] == rival and was[j].get("kind") == address["kind"])
  }
}

// There are three kinds, so she has room for three addresses unless two were written the same one.
test "the only user gets every address that there's room for" {
  (was, now) = mend_addresses([1])
  kinds = was.filter_map(address => address.get("kind"))
  if Set.of(kinds).size == kinds.size { expect now.all(address => address["user"] == "1") }
}

type RingSize = Int where 1 <= it <= 3
type Ends = List<Bool> where it.size <= 4

// Each table of the ring refers one-to-one to the next, and the last to the first. Only the first
// has records, and each may name a parent that's missing.
test "each record in a ring of tables gets a circle of its own" (size: RingSize, is_named: Ends) {
  tables = List.filled_by(size, at => {
    next = "\"next\": \{\"references\": \"t{(at + 1) % size}.id\", \"unique\": true}"
    "\"t{at}\": \{\"fields\": \{\"id\": \{\"type\": \"integer\", \"unique\": true}, {next}}}"
  })

  records = List.filled_by(is_named.size, id => {
    "\{\"id\": {id}, {if is_named[id] { "\"next\": {20 - id}" } else { "" }}}"
  })

  rules = valid("\{\"tables\": \{{tables.join(", ")}}}")
  mended = mend(rules, "\{\"t0\": [{records.join(", ")}]}") else panic("the file has tables")
  for id in 0..records.size {
    var key = "{id}"
    for step in 0..max(size, 2) {
      record = rows_in(mended.text, "t{step % size}").first_where(row => row["id"] == key)
        else panic("every reference has its parent")
      key = record["next"]
    }

    expect key == "{id}"
  }
}

// Ties between the fields of generated tables. Those that the schema refuses are left out.
data DrawnTie { table: Name, field: Column, is_by_q: Bool, other: Column }
type DrawnTies = List<DrawnTie> where 1 <= it.size <= 6

fn valid_ties(plans: [OddPlan; 3], drawn: [DrawnTie]) -> List<DrawnTie> {
  // A field can nearly always be tied to its namesake, so each tie is tried that way too.
  var kept = List<DrawnTie>()
  for tie in drawn + drawn.map(tie => DrawnTie { ..tie, other: tie.field }) {
    _ = schema.parse(tied_source(plans, kept + [tie])) catch _ { continue }
    kept.push(tie)
  }

  kept
}

fn tied_source(plans: [OddPlan; 3], drawn: [DrawnTie]) -> Text {
  tables = Name.all.map(name => {
    var table = plans[Int(name)].table_json(name)
    for field in Column.all {
      targets = drawn
        .filter(tie => tie.table == name and tie.field == field)
        .map(tie => "{if tie.is_by_q { "q" } else { "p" }}.{tie.other}")
      start = "\"{field}\":\{"
      table = table.replace(start, "{start}\"same_as\":{json.encode(targets)},")
    }

    table
  })

  "\{\"tables\":\{{tables.join(",")}}}"
}

// A panic here means that the mending and an audit disagree, over a mended file or a refusal.
test "odd ties trip no audit, and leave nothing for a second run" (
  plans: [OddPlan; 3],
  drawn: DrawnTies,
) {
  expect_settled(valid(tied_source(plans, valid_ties(plans, drawn))), plans)
}

// Expects the plans' file to be refused, or else to need nothing more once it's mended.
fn expect_settled(rules: Schema, plans: [OddPlan; 3]) {
  // The keys are written in, or most files would be in doubt.
  lists = Name.all.map(name => {
    var rows = plans[Int(name)].rows
    for i, edit row in rows {
      if row.mark == 1 { continue }
      for key in [Column.id, Column.x] { row.cells[Int(key)] = :named(i % 3 + 1) }
    }

    "\"{name}\":[{rows.map(row => row.json(:compact)).join(",")}]"
  })

  outcome = mend(rules, "\{{lists.join(",")}}") catch Refusal { .. } { return }
  mended = outcome else panic("the file has tables")
  expect mend(rules, mended.text)?.text == mended.text
}

// A record with the id of its position, which may name two others. It's tied to both in `zone`.
type Position = Int where 0 <= it <= 5
data Member { ups: [Position?; 2], zone: Small?, is_marked: Bool }

fn zones_schema() -> Schema {
  one_table(`
    "id": {"type": "integer", "unique": true},
    "up0": {"references": "t.id", "optional": true},
    "up1": {"references": "t.id", "optional": true},
    "zone": {"type": "integer", "default": 9, "same_as": ["up0.zone", "up1.zone"]}
    `)
}

fn zones_file(members: [Member]) -> Text {
  records = List.filled_by(members.size, id => {
    Member { ups, zone, is_marked } = members[id]
    cells = [("up0", ups[0]), ("up1", ups[1])].filter_map(((name, up)) => "\"{name}\": {try up},")
    zone_cell = zone.map(value => "\"zone\": {value},") else ""
    "\{\"id\": {id}, {cells.join("")} {zone_cell} \"_invalid\": {is_marked}}"
  })

  "\{\"t\": [{records.join(", ")}]}"
}

// The written zones that reach a record which lacks one, through others that lack theirs.
fn zones_reaching(members: [Member; 6], start: Size) -> Set<Small> {
  var reached = Set.of([start]), zones = Set<Small>()
  for _ in 0..6 {
    for from in reached.keys() {
      for to, other in members {
        if other.is_marked or not (members[from].ups.has(to) or other.ups.has(from)) { continue }
        if other.zone is some(zone) { zones.add(zone) } else { reached.add(to) }
      }
    }
  }

  zones
}

fn drawn_members(ups: [[Position?; 2]; 6], zones: [u8; 6], marked: Position?) -> [Member; 6] {
  var members = [Member { ups: [none, none], zone: none, is_marked: false }; 6]
  for i, edit member in members {
    member = Member { ups: ups[i], zone: Small.of(zones[i] % 5), is_marked: marked == i }
  }

  members
}

test "copies and refusals agree with a plain model" (
  ups: [[Position?; 2]; 6],
  zones: [u8; 6],
  marked: Position?,
) {
  members = drawn_members(ups, zones, marked)
  lacking = [0, 1, 2, 3, 4, 5].filter(i => members[i].zone is none and not members[i].is_marked)
  in_conflict = lacking.filter(i => zones_reaching(members, i).size > 1)
  outcome = mend(zones_schema(), zones_file(members)) catch Refusal { reason } {
    expect in_conflict.any(i => reason.starts_with("t[{i}]: zone would have to be both "))
    return
  }

  mended = outcome else panic("the file has tables")
  expect in_conflict.is_empty()
  expect mended.additions == lacking.map(i => {
    "t[{i}]: added zone = {zones_reaching(members, i).keys().first().map(zone => Int(zone)) else 9}"
  })

  at_odds = members.sum(child => child.ups.count(up => {
    parent = members[up else return false]
    not (child.is_marked or parent.is_marked)
      and child.zone is some(own)
      and parent.zone is some(other)
      and own != other
  }))

  expect mended.flaws.size == at_odds
}

// It tries every three users and two projects that are in one of two orgs or in none.
test "a project gets one of my users only if no other could be in its org" {
  org = ["", `"org_id": 1`, `"org_id": 2`]
  users = List.filled_by(each(1..=3), id => "\{\"id\": {id + 1}, {org[each(0..3)]}}")
  projects = List.filled_by(2, _ => "\{{org[each(0..3)]}}")
  before = `{"orgs": [{"id": 1}, {"id": 2}], `
    + "\"users\": [{users.join(", ")}], \"projects\": [{projects.join(", ")}]}"
  mended = mend(valid(tenants_source()), before) else panic("the file has tables")
  now = rows_in(mended.text, "users")
  for i, project in rows_in(mended.text, "projects") {
    owner = now.find_where(user => user["id"] == project["owner_id"]) else panic("it resolves")
    expect now[owner]["org_id"] == project["org_id"]

    // The org 3 is an invented one, which bars nobody.
    written = rows_in(before, "projects")[i].get("org_id")
    suitable =
      now[..users.size].count(user => written is none or [written, "3"].has(user["org_id"]))
    expect (owner < users.size) == (suitable == 1)
    if written is none and owner >= users.size { expect project["org_id"] == "3" }
  }
}

// A file in which projects are unique by org and slug. Records have the ids 1, 2 and 3, and the
// user 3 is missing. A project may be marked.
data Project { org: Small?, owner: Small?, slug: Bool?, is_marked: Bool }
data Task { org: Small?, project: Small?, assignee: Small? }
data Tenants { user_orgs: [Small?; 2], projects: List<Project>, tasks: List<Task> }

// Each field is drawn from a byte, so that it's missing about half the time.
fn Tenants.new(draws: [[u8; 4]; 7]) -> Tenants {
  Tenants {
    user_orgs: [drawn_org(draws[0][0]), drawn_org(draws[1][0])],
    projects: draws[2..5].map(draw => Project {
      org: drawn_org(draw[0]),
      owner: Small.of(draw[1] % 5),
      slug: if draw[2] % 4 == 3 { none } else { draw[2] % 4 == 2 },
      is_marked: draw[3] % 8 == 7,
    }),
    tasks: draws[5..].map(draw => Task {
      org: drawn_org(draw[0]),
      project: Small.of(draw[1] % 5),
      assignee: Small.of(draw[2] % 7),
    }),
  }
}

fn drawn_org(draw: u8) -> Small? {
  if draw % 2 == 0 { none } else { draw % 4 / 2 + 1 }
}

fn member(name: Str, value: Small?) -> Text { value.map(it => "\"{name}\": {it}, ") else "" }

fn table_of(name: Str, records: [Text]) -> Text {
  "\"{name}\": [{List.filled_by(records.size, i => "\{\"id\": {i + 1}, {records[i]}}").join(", ")}], "
}

fn Tenants.json(self) -> Text {
  projects = @projects.map(project => {
    slug = project.slug.map(is_b => if is_b { `"slug": "b", ` } else { `"slug": "a", ` }) else ""
    member("org_id", project.org)
      + member("owner_id", project.owner)
      + slug
      + "\"_invalid\": {project.is_marked}"
  })

  tasks = @tasks.map(task => {
    member("org_id", task.org)
      + member("project_id", task.project)
      + member("assignee_id", task.assignee)
  })

  "\{"
    + table_of("orgs", ["", ""])
    + table_of("users", @user_orgs.map(org => member("org_id", org)))
    + table_of("projects", projects)
    + table_of("tasks", tasks)
    + "}"
}

// The written orgs of the three users, then the projects, and then the tasks.
fn Tenants.orgs(self) -> List<Small?> {
  [@user_orgs[0], @user_orgs[1], none] + @projects.map(p => p.org) + @tasks.map(task => task.org)
}

// Whether the last of `orgs` may stand beside the earlier ones. A missing reference is no obstacle,
// as it can go to a new parent in the child's org.
fn Tenants.allows_last(self, orgs: [Int]) -> Bool {
  at = orgs.size - 1
  written = @orgs()
  var tied = List<Int>(), rivals = List<Int>()
  if at >= 6 {
    Task { project, assignee, .. } = @tasks[at - 6]
    if project is some(id) and not @projects[id - 1].is_marked { tied.push(id + 2) }
    if assignee is some(id) { tied.push(id - 1) }
  } else if at >= 3 {
    project = @projects[at - 3]
    if project.owner is some(id) and not project.is_marked { tied.push(id - 1) }
    for other in 3..at {
      if project.slug is not none and @projects[other - 3].slug == project.slug {
        rivals.push(other)
      }
    }
  }

  tied.filter(other => orgs[other] != orgs[at]).all(other => both_written(written, at, other))
    and rivals
      .filter(other => orgs[other] == orgs[at])
      .all(other => both_written(written, at, other))
}

fn both_written(written: [Small?], one: Int, other: Int) -> Bool {
  written[one] is not none and written[other] is not none
}

// Tries every org for each record that lacks one: mine, those that are new so far, and one more.
fn Tenants.can_be_mended(self, orgs: [Int] = []) -> Bool {
  written = @orgs().get(orgs.size) else return true
  choices = written.map(org => List.filled(1, Int(org)))
    else List.filled_by(max(orgs.max() else 0, 2) + 1, i => i + 1)
  choices.any(org => {
    longer = orgs + [org]
    @allows_last(longer) and @can_be_mended(longer)
  })
}

test "with projects unique by org and slug, a file is mended exactly if it can be" (
  files: [[[u8; 4]; 7]; 8],
  is_slug_optional: Bool,
) {
  source = tenants_source(`["org_id", "slug"]`)
  rules =
    valid(source.replace(`"text", "optional": true`, "\"text\", \"optional\": {is_slug_optional}"))
  for draws in files {
    file = Tenants(draws)
    can_be_mended = file.can_be_mended()
    expect (refusal_of(rules, file.json()) is none) == can_be_mended

    // The check on refusals would accept none of a file that can be mended.
    written = fixture.parse(file.json(), rules).tables
    expect not refusal_audit.may_run_short(rules, written)
    expect refusal_audit.has_contradiction(rules, written) != can_be_mended
  }
}

// Adds a default to a field of a generated schema.
fn with_default(source: Str, table: Name, field: Column, default: Small?) -> Text {
  value = default else return source
  (before, some(rest)) = source.cut_text("\"{table}\":\{\"fields\"") else panic("it's declared")
  (between, some(after)) = rest.cut_text("\"{field}\":\{") else panic("it's declared")
  "{before}\"{table}\":\{\"fields\"{between}\"{field}\":\{\"default\":{value},{after}"
}

// The table a has the defaults, and nothing refers to it, so that none of its records is created.
test "a default does just what writing it in would do" (
  rows: [Rows; 3],
  defaults: [Small; 2],
  is_q_to_b: Bool,
) {
  plans = [
    Plan { p: :b, q: if is_q_to_b { :b } else { :c }, is_narrow: false, rules: [], rows: rows[0] },
    Plan { p: :c, q: :c, is_narrow: false, rules: [], rows: rows[1] },
    Plan { p: :c, q: :c, is_narrow: false, rules: [], rows: rows[2] },
  ]

  var written_in = copy plans, source = source_for(plans)
  for i, column in [Column.p, Column.q] {
    // A default gives way to a marked parent, where a written reference doesn't.
    parents = plans[Int([plans[0].p, plans[0].q][i])].rows else []
    holders = parents.filter(row => row.cells[0] == defaults[i])
    if not holders.is_empty() and holders.all(row => row.mark == 3) { continue }

    source = with_default(source, :a, column, defaults[i])
    edit children = written_in[0].rows else panic("it has rows")
    for edit row in children {
      if row.mark != 3 {
        row.cells[Int(column)] = row.cells[Int(column)] else defaults[i]
      }
    }
  }

  expect mended_rows(valid(source), file_for(plans, :compact))
    == mended_rows(schema_for(plans), file_for(written_in, :compact))
}

// Each table's records in order of id, or none if the file is in doubt.
fn mended_rows(rules: Schema, text: Str) -> List<List<Cells>>? {
  outcome = mend(rules, text) catch Refusal { reason } {
    expect reason.starts_with("can't tell which record")
    return none
  }

  mended = outcome else panic("the file has tables")
  Name.all.map(name => rows_in(mended.text, name.name).sorted_by(row => row.get("id") else ""))
}

// A panic here means that the mending and an audit disagree, over a mended file or a refusal.
test "odd defaults trip no audit, and leave nothing for a second run" (
  plans: [OddPlan; 3],
  drawn: DrawnTies?,
  defaults: [[Small?; 5]; 3],
) {
  var source = tied_source(plans, valid_ties(plans, drawn else []))
  for name in Name.all {
    for column in Column.all {
      source = with_default(source, name, column, defaults[Int(name)][Int(column)])
    }
  }

  expect_settled(valid(source), plans)
}

// The table t has the fields a, b and c, which are numbers from 1 to their `highest`. A rule has a
// bit for each field, and a record lacks a field about half the time.
data Choices { highest: [Small; 3], defaults: [Small?; 3], rules: [u8; 2], rows: [[u8; 3]; 5] }

fn Choices.default(self, name: Name) -> Int? {
  @defaults[Int(name)].map(default => min(default, @highest[Int(name)]))
}

fn Choices.unique(self) -> List<List<Text>> {
  @rules.map(bits => Name.all.filter_map(name => {
    if (bits % 7 + 1) & (1 << Int(name)) == 0 { none } else { "{name}" }
  }))
}

fn Choices.fields(self) -> Text {
  fields = Name.all.map(name => {
    default = @default(name).map(value => ", \"default\": {value}") else ""
    "\"{name}\": \{\"type\": \"integer\", \"min\": 1, \"max\": {@highest[Int(name)]}{default}}"
  })

  fields.join(", ")
}

fn Choices.records(self, count: Size) -> Text {
  records = @rows[..count].map(row => {
    cells = Name.all.filter_map(name => {
      draw = row[Int(name)]
      if draw % 2 == 0 { none } else { "\"{name}\": {draw / 2 % @highest[Int(name)] + 1}" }
    })

    "\{{cells.join(", ")}}"
  })

  "\"t\": [{records.join(", ")}]"
}

// Whether any values for the `open` fields would let `row` stand beside the others.
fn Choices.has_place_for(self, row: Cells, open: [Name], others: [Cells]) -> Bool {
  name = open.first() else return @unique().all(rule => {
    others.all(other => rule.any(field => other[field] != row[field]))
  })

  any value in 1..=@highest[Int(name)] {
    @has_place_for(with_cell(row, name.name, value), open[1..], others)
  }
}

fn with_cell(take row: Cells, name: Str, value: Int) -> Cells {
  var changed = row
  changed[name] = "{value}"
  changed
}

// Tries every other value for those that were made up for a record which lost a default.
fn Choices.expect_no_needless_loss(self, was: [Cells], now: [Cells]) {
  for i, row in now {
    made_up = Name.all.filter(name => {
      not was[i].has(name.name) and row[name.name].to_int() != @default(name)
    })

    for lost in made_up {
      default = @default(lost) else continue
      open = made_up.filter(name => name != lost)
      others = now[..i] + now[i + 1..]
      expect not @has_place_for(with_cell(row, lost.name, default), open, others)
    }
  }
}

test "a record never loses a default to its own invented values, if others would have done" (
  tables: [Choices; 8],
) {
  for choices in tables {
    rules =
      one_table(choices.fields(), json.encode(choices.unique()).trim_prefix("[").trim_suffix("]"))
    for count in 2..=5 {
      before = "\{{choices.records(count)}}"
      outcome = mend(rules, before) catch Refusal { .. } { continue }
      after = outcome?.text else panic("the file has tables")
      choices.expect_no_needless_loss(rows_in(before, "t"), rows_in(after, "t"))
    }
  }
}

// Here a is a reference, and is under every rule. The file has all the parents that it names.
test "nor to an invented parent, where a new one would have done" (tables: [Choices; 8]) {
  for drawn in tables {
    choices = Choices { ..drawn, defaults: [none, drawn.defaults[1], drawn.defaults[2] else 1] }
    rules = choices.unique().map(rule => Set.of(rule + ["a"]).keys())
    (_, some(others)) = choices.fields().cut_text("}, ") else panic("there are three fields")
    source = `{"tables": {"parents": {"fields": {"id": {"type": "integer", "unique": true}}}, `
      + `"t": {"fields": {"a": {"references": "parents.id"}, `
      + "{others}}, \"unique\": {json.encode(rules)}}}}"
    before = `{"parents": [{"id": 1}, {"id": 2}, {"id": 3}], ` + choices.records(5) + "}"
    outcome = mend(valid(source), before) catch Refusal { .. } { continue }
    was = rows_in(before, "t")
    for i, row in rows_in(outcome?.text else panic("the file has tables"), "t") {
      if row["a"] is "1" | "2" | "3" { continue }
      for name in [Name.b, Name.c] {
        if was[i].has(name.name) or choices.default(name) is none { continue }
        expect row[name.name].to_int() == choices.default(name)
      }
    }
  }
}

// Projects are unique by org and slug. Their org is a reference or a number, is tied to their
// owner's, and defaults to 1 in one of the two tables.
data Slugs { is_typed: Bool, is_owners: Bool, orgs: Small, has_users: Bool, projects: [u8; 6] }

fn Slugs.schema(self) -> Schema {
  option = if @is_owners { `"org_id": { "references": "orgs.id" ` } else { `"owner_id.org_id"` }
  source = tenants_source(`["org_id", "slug"]`).replace(option, "{option}, \"default\": 1")
  valid(
    if @is_typed {
      source.replace(`"references": "orgs.id"`, `"type": "integer"`)
    } else {
      source
    }
  )
}

// Two users in org 1 leave no project an only owner to copy from.
fn Slugs.json(self) -> Text {
  projects = @projects.map(draw => {
    member("org_id", if draw / 3 % 4 == 3 { 1 } else { none }) + "\"slug\": \"{draw % 3}\""
  })

  "\{"
    + table_of("orgs", List.filled(@orgs - 1, ""))
    + table_of("users", List.filled(if @has_users { 2 } else { 0 }, member("org_id", 1)))
    + table_of("projects", projects)
    + "}"
}

test "a project goes without its default org only if another there has its slug" (file: Slugs) {
  mended = mend(file.schema(), file.json()) else panic("the file has tables")
  projects = rows_in(mended.text, "projects")
  for project in projects {
    expect projects.any(other => other["slug"] == project["slug"] and other["org_id"] == "1")
  }
}

// The fields of a table t. Its rules all have `free`, whose parents are unlimited. The others lead
// in a circle, to a table with few keys, or to that through a tie, or have few values of their own.
table Part | declared: Str {
  free     | `{"references": "frees.id", DEFAULT}`
  up       | `{"references": "t.id"}`
  few      | `{"references": "fews.id"}`
  tied     | `{"references": "fews.id", "same_as": "owner.few"}`
  owner    | `{"references": "owners.id"}`
  flag     | `{"type": "boolean"}`
}

type PartAt = Int where 0 <= it <= 5

// A rule and a record have a bit for each part. No record has `free`, and any other that it has
// is 1.
data Crowd {
  swaps: [PartAt; 6],
  rules: [u8; 2],
  keys: Small,
  frees: Small,
  has_default: Bool,
  rows: List<u8>,
}

fn parts_in(bits: u8) -> List<Part> { Part.all[1..].filter(part => (bits >> Int(part)) & 1 == 1) }

fn Crowd.schema(self) -> Schema {
  var parts = Part.all.map(part => "\"{part}\": {part.declared}")
  for at, other in @swaps { parts.swap(at, other) }
  rules = @rules.map(bits => (parts_in(bits) + [Part.free]).map(part => "{part}"))
  source = `
    { "tables": {
      "frees": { "fields": { "id": { "type": "integer", "unique": true } } },
      "fews": { "fields": { "id": { "type": "integer", "min": 1, "max": KEYS, "unique": true } } },
      "owners": { "fields": {
        "id": { "type": "integer", "unique": true }, "few": { "references": "fews.id" },
      } },
      "t": { "fields": { "id": { "type": "integer", "unique": true }, PARTS }, "unique": RULES },
    } }
    `
  valid(
    source
      .replace("KEYS", "{@keys}")
      .replace("PARTS", parts.join(", "))
      .replace("RULES", json.encode(rules))
      .replace("DEFAULT", if @has_default { `"default": 1` } else { "" })
  )
}

fn Crowd.json(self) -> Text {
  records = @rows.first_items(14).map(bits => {
    parts_in(bits)
      .map(part => if part == :flag { `"flag": true, ` } else { member(part.name, 1) })
      .join("")
  })

  "\{" + table_of("frees", List.filled(@frees - 1, "")) + table_of("t", records) + "}"
}

test "no rule has a file refused, where its records lack a reference that can have a new parent" (
  crowd: Crowd,
) {
  expect refusal_of(crowd.schema(), crowd.json()) is none
}
