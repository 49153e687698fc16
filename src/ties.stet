// Keeps a file's tied fields in agreement while it's being mended. A step is first tried, which
// works out all that follows from it and changes nothing, and may then be taken.
import ./fixture { Cell, Counting, Place, Record, Tables }
import ./schema { Field, Schema, Tie }
import ./sheet { Sheet }
import ./values { Value }

pub type Sheets = Map<Text, Sheet>

// A field's value. If it's a copy, `source` is the field that had it first.
pub data Entry { value: Value, source: Cell, is_invented: Bool }

// Two fields that have to agree, and the child's reference to the parent.
data Link { child: Cell, parent: Cell, reference: Text }

// Values that are added, and the links between fields that lacked one, under each of their ends.
pub type Step { entries: Map<Cell, Entry> = Map(), links: Map<Cell, List<Link>> = Map() }

// A field is open if it has yet to get its value. After each step, none that's open is linked to
// one that isn't, so the open ones form groups that each get one value.
pub type Ties { schema: read Schema, written: read Tables, taken: Step = Step {} }

pub fn Ties.new(schema: Schema, written: Tables) -> Ties { Ties { schema, written } }

// Why a field can't be given what its ties ask for.
pub data Clash { cell: Cell, problem: Problem }

pub type Problem =
  | two_values(Entry, Entry)
  | repeats(Entry)
  | joins_unequal(field: Text, parent: Place)

pub fn Clash.message(self, written: Tables) -> Text {
  problem = match @problem {
    :two_values(one, other) =>
      "would have to be both {@describe(one, written)} and {@describe(other, written)}"
    :repeats(entry) => "would have to be {@describe(entry, written)}, which breaks a unique rule"
    :joins_unequal(field, parent) =>
      "would lead to {parent.name(written)}, against the tie on {field}"
  }

  "{@cell.place.name(written)}: {@cell.field} {problem}"
}

fn Clash.describe(self, entry: Entry, written: Tables) -> Text {
  if entry.source == @cell { return entry.value.json }
  "{entry.value.json} (as in {entry.source.place.name(written)})"
}

// Tries copying values along all the references that the records have.
pub fn Ties.try_copies(self, sheets: Sheets) -> Step fails Clash {
  var trial = Trial { ties: self, sheets, counting: :all_values }
  for tie in @schema.ties {
    for index, record in sheets[tie.child.table].records {
      if not record.is_marked(@schema) { trial.follow(tie, index) }
    }
  }

  trial.conclude()
}

pub fn Ties.apply(edit self, take step: Step, edit sheets: Sheets) {
  for cell, entry in step.entries {
    sheets[cell.place.table].add(cell.place.index, cell.field, entry.value, entry.is_invented)
    @taken.entries[cell] = entry
  }

  for cell, links in step.links { @taken.links.get_or_insert(cell, []).extend(links) }
}

fn Ties.is_written(self, place: Place, field: Str) -> Bool {
  @written[place.table].get(place.index) is some(record) and record.cells.has(field)
}

// `ahead` has the links whose ends have yet to be compared.
type Trial {
  ties: read Ties,
  sheets: read Sheets,
  counting: Counting,
  step: Step = Step {},
  ahead: Deque<Link> = Deque(),
}

fn Trial.field(self, cell: Cell) -> read Field {
  @ties.schema.tables[cell.place.table].fields[cell.field]
}

fn Trial.record(self, place: Place) -> read Record { @sheets[place.table].records[place.index] }

fn Trial.entry(self, cell: Cell) -> Entry? {
  if @step.entries.get(cell) is some(entry) { return entry }
  value = try @record(cell.place).cells.get(cell.field)
  @ties.taken.entries.get(cell) else Entry { value, source: cell, is_invented: false }
}

fn Trial.takes_part(self, cell: Cell) -> Bool {
  entry = @entry(cell) else return @field(cell).is_required
  @field(cell).kind.accepts(entry.value)
}

// Links a child to each parent that its reference names, if it has that reference.
fn Trial.follow(edit self, tie: Tie, child: Size) {
  reference = Cell { place: Place { table: tie.child.table, index: child }, field: tie.reference }
  entry = @entry(reference) else return
  kind = @ties.schema.reference_of(tie).kind
  identity = kind.identity(entry.value) else return
  if not kind.accepts(entry.value) { return }
  parents = @sheets[tie.key.table]
  for parent in parents.holders_of(tie.key.field, identity) {
    if not parents.records[parent].is_marked(@ties.schema) { @link(tie, child, parent) }
  }
}

fn Trial.link(edit self, tie: Tie, child: Size, parent: Size) {
  link = Link {
    child: Cell(tie.child, child),
    parent: Cell(tie.parent, parent),
    reference: tie.reference,
  }

  if not @takes_part(link.child) or not @takes_part(link.parent) { return }
  if @entry(link.child) is none and @entry(link.parent) is none {
    for cell in [link.child, link.parent] { @step.links.get_or_insert(cell, []).push(link) }
  } else {
    @ahead.push_back(link)
  }
}

// A reference that's put in brings its own ties into play.
fn Trial.put(edit self, cell: Cell, entry: Entry) {
  @step.entries[cell] = entry
  for link in @ties.taken.links.get(cell) else [] { @ahead.push_back(link) }
  for link in @step.links.get(cell) else [] { @ahead.push_back(link) }
  for tie in @ties.schema.ties_through(cell.place.table, cell.field) {
    @follow(tie, cell.place.index)
  }
}

// Passes values on as far as they go, and checks where they end up.
fn Trial.conclude(edit self) -> Step fails Clash {
  while @ahead.pop_front() is some(link) {
    match (@entry(link.child), @entry(link.parent)) {
      (some(own), some(other)) => @compare(link, own, other)
      (some(own), none) => @put(link.parent, own)
      (none, some(other)) => @put(link.child, other)
      (none, none) => panic("a link is looked at only once an end has a value")
    }
  }

  for cell, entry in @step.entries {
    if not @is_admitted(cell) { fail Clash { cell, problem: :repeats(entry) } }
  }

  @check_among_themselves()
  replace(edit @step, Step {})
}

// The field to blame is one that the person didn't write. If there's none, it's only reported.
fn Trial.compare(self, link: Link, own: Entry, other: Entry) fails Clash {
  Link { child, parent, reference } = link
  kind = @field(child).kind
  if kind.identity(own.value) == kind.identity(other.value) { return }
  if not @ties.is_written(child.place, child.field) {
    fail Clash { cell: child, problem: :two_values(own, other) }
  }

  if not @ties.is_written(parent.place, parent.field) {
    fail Clash { cell: parent, problem: :two_values(other, own) }
  }

  if not @ties.is_written(child.place, reference) {
    cell = Cell { place: child.place, field: reference }
    fail Clash { cell, problem: :joins_unequal(child.field, parent.place) }
  }
}

// Whether a new value keeps the unique rules, as far as the values from earlier steps go.
fn Trial.is_admitted(self, cell: Cell) -> Bool {
  sheet = @sheets[cell.place.table]
  field = @field(cell)
  if not sheet.table.has_rule_on(field) { return true }
  var record = copy @record(cell.place), others = List<Field>()
  for name, other in sheet.table.fields {
    if @step.entries.get(Cell { place: cell.place, field: name }) is some(entry) {
      record.cells[name] = entry.value
    } else if other.is_required and other.parent is none and not record.cells.has(name) {
      if sheet.table.has_rule_on_both(field, other) { others.push(other) }
    }
  }

  sheet.admits(cell.place.index, record, field, others, @counting)
}

// Two records may clash only once both have their new values.
fn Trial.check_among_themselves(self) fails Clash {
  var first_with = Map<(Text, Size, List<Text>), Size>()
  for cell, entry in @step.entries {
    Place { table, index } = cell.place
    for number, rule in @sheets[table].table.unique {
      if not rule.has(cell.field) { continue }
      combination = @combination(cell.place, rule) else continue
      if first_with.get_or_insert((table, number, combination), index) != index {
        fail Clash { cell, problem: :repeats(entry) }
      }
    }
  }
}

// What a rule will compare, if that's known yet.
fn Trial.combination(self, place: Place, rule: [Text]) -> List<Text>? {
  var identities = List<Text>()
  for field in rule {
    cell = Cell { place, field }
    identities.push(try @field(cell).kind.identity((try @entry(cell)).value))
  }

  identities
}
