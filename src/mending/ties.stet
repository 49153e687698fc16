// Keeps a file's tied fields in agreement while it's being mended. A step is first tried, which
// works out all that follows from it and changes nothing, and may then be taken.
import ../fixture { Cell, Counting, Place, Record, Tables }
import ../schema { Field, Schema, Tie }
import ../values { Value }
import ./sheet { Sheet }

pub type Sheets = Map<Text, Sheet>

// A field's value. If it's a copy, `source` is the field that had it first.
pub data Entry { value: Value, source: Cell, is_invented: Bool }

// Two fields that have to agree, and the child's reference to the parent.
data Link { child: Cell, parent: Cell, reference: Text }

// What a unique rule will compare in one field: a value's identity, or whatever a group gets.
type Part = known(Text) | shared(root: Cell)

// What a step adds, or what all the steps so far have. A group is known by one member, its root.
pub type Step {
  entries: Map<Cell, Entry> = Map(),
  links: Map<Cell, List<Link>> = Map(),  // between fields that lacked a value, under each end
  roots: Map<Cell, Cell> = Map(),
  joined: Map<Cell, List<Cell>> = Map(),                  // for a root, the other members
  outlines: Map<(Text, Size, List<Part>), Size> = Map(),  // a record, by table, rule and parts
}

// A field is open if it has yet to get its value. After each step, none that's open is linked to
// one that isn't, so the open ones form groups that each get one value.
pub type Ties {
  schema: read Schema,
  written: read Tables,
  taken: Step = Step {},
  owed: Set<Cell> = Set(),  // optional fields that are to get a value all the same
}

pub fn Ties.new(schema: Schema, written: Tables) -> Ties { Ties { schema, written } }

// Why a field can't be given what its ties ask for.
pub data Clash { cell: Cell, problem: Problem }

pub type Problem =
  | two_values(Entry, Entry)
  | repeats(Entry)
  | no_common_value
  | joins_unequal(field: Text, parent: Place)

pub fn Clash.message(self, written: Tables) -> Text {
  problem = match @problem {
    :two_values(one, other) =>
      "would have to be both {@describe(one, written)} and {@describe(other, written)}"
    :repeats(entry) => "would have to be {@describe(entry, written)}, which breaks a unique rule"
    :no_common_value => "would have to equal another record's, which breaks a unique rule"
    :joins_unequal(field, parent) =>
      "would lead to {parent.name(written)}, against the tie on {field}"
  }

  "{@cell.place.name(written)}: {@cell.field} {problem}"
}

fn Clash.describe(self, entry: Entry, written: Tables) -> Text {
  if entry.source == @cell { return entry.value.json }
  "{entry.value.json} (as in {entry.source.place.name(written)})"
}

// Tries copying values along all the references that the records have.
pub fn Ties.try_copies(self, sheets: Sheets) -> Step fails Clash {
  var trial = Trial { ties: self, sheets, counting: :all_values }
  for tie in @schema.ties {
    for index, record in sheets[tie.child.table].records {
      if not record.is_marked(@schema) { trial.follow(tie, index) }
    }
  }

  trial.conclude()
}

// Tries giving a value to an open field.
pub fn Ties.try_value(self, sheets: Sheets, entry: Entry, counting: Counting = :all_values) -> Step
    fails Clash {
  var trial = Trial { ties: self, sheets, counting }
  trial.put(entry.source, entry)
  trial.conclude()
}

// Tries tying a new record to the open references that are about to name it. It has no key yet.
pub fn Ties.try_parent(self, sheets: Sheets, references: [Cell], parent: Size) -> Step fails Clash {
  var trial = Trial { ties: self, sheets, counting: :all_values }
  for reference in references {
    for tie in @schema.ties_through(reference.column()) {
      trial.link(tie, reference.place.index, parent)
    }
  }

  trial.conclude()
}

// An open field, and all that have to get the same value.
pub fn Ties.group(self, cell: Cell) -> List<Cell> {
  root = @taken.roots.get(cell) else cell
  [root] + @taken.joined_to(root)
}

fn Step.joined_to(self, root: Cell) -> [Cell] { @joined.get(root) else [] }

pub fn Ties.is_invented(self, cell: Cell) -> Bool { @taken.entries.get(cell)?.is_invented == true }

// Whether the field has a value that the person wrote or named elsewhere.
pub fn Ties.is_copy(self, cell: Cell) -> Bool {
  @taken.entries.get(cell) is some(entry) and not @taken.entries.has(entry.source)
}

pub fn Ties.owe(edit self, cell: Cell) { @owed.add(cell) }

pub fn Ties.apply(edit self, take step: Step, edit sheets: Sheets) {
  for cell, entry in step.entries {
    sheets[cell.place.table].add(cell.place.index, cell.field, entry.value, entry.is_invented)
    @taken.entries[cell] = entry
  }

  for cell, links in step.links { @taken.links.get_or_insert(cell, []).extend(links) }
  for cell, root in step.roots { @taken.roots[cell] = root }
  for root, members in step.joined { @taken.joined.get_or_insert(root, []).extend(members) }
  for outline, index in step.outlines { @taken.outlines[outline] = index }
}

pub fn Ties.is_written(self, place: Place, field: Str) -> Bool {
  @written[place.table].get(place.index) is some(record) and record.cells.has(field)
}

// `ahead` has the links whose ends have yet to be compared.
type Trial {
  ties: read Ties,
  sheets: read Sheets,
  counting: Counting,
  step: Step = Step {},
  ahead: Deque<Link> = Deque(),
}

fn Trial.field(self, cell: Cell) -> read Field {
  @ties.schema.tables[cell.place.table].fields[cell.field]
}

fn Trial.record(self, place: Place) -> read Record { @sheets[place.table].records[place.index] }

fn Trial.entry(self, cell: Cell) -> Entry? {
  if @step.entries.get(cell) is some(entry) { return entry }
  value = try @record(cell.place).cells.get(cell.field)
  @ties.taken.entries.get(cell) else Entry { value, source: cell, is_invented: false }
}

fn Trial.takes_part(self, cell: Cell) -> Bool {
  entry = @entry(cell) else return @field(cell).is_required or @ties.owed.has(cell)
  @field(cell).kind.accepts(entry.value)
}

// Links a child to each parent that its reference names, if it has that reference.
fn Trial.follow(edit self, tie: Tie, child: Size) {
  reference = Cell(tie.reference, child)
  entry = @entry(reference) else return
  kind = @ties.schema.reference_of(tie).kind
  identity = kind.identity(entry.value) else return
  if not kind.accepts(entry.value) { return }
  parents = @sheets[tie.key.table]
  for parent in parents.with_key(tie.key.field, identity) {
    if not parents.records[parent].is_marked(@ties.schema) { @link(tie, child, parent) }
  }
}

fn Trial.link(edit self, tie: Tie, child: Size, parent: Size) {
  link = Link {
    child: Cell(tie.child, child),
    parent: Cell(tie.parent, parent),
    reference: tie.reference.field,
  }

  if not @takes_part(link.child) or not @takes_part(link.parent) { return }
  if @entry(link.child) is none and @entry(link.parent) is none {
    for cell in [link.child, link.parent] { @step.links.get_or_insert(cell, []).push(link) }
  } else {
    @ahead.push_back(link)
  }
}

// A reference that's put in brings its own ties into play.
fn Trial.put(edit self, cell: Cell, entry: Entry) {
  @step.entries[cell] = entry
  for link in @ties.taken.links.get(cell) else [] { @ahead.push_back(link) }
  for link in @step.links.get(cell) else [] { @ahead.push_back(link) }
  column = cell.column()
  for tie in @ties.schema.ties {
    if tie.reference == column { @follow(tie, cell.place.index) }
  }
}

// Passes values on as far as they go, and checks where they end up.
fn Trial.conclude(edit self) -> Step fails Clash {
  while @ahead.pop_front() is some(link) {
    ends = (@entry(link.child), @entry(link.parent))
    if @counting == :given_values and (ends.0?.is_invented == true or ends.1?.is_invented == true) {
      continue
    }

    match ends {
      (some(own), some(other)) => @compare(link, own, other)
      (some(own), none) => @put(link.parent, own)
      (none, some(other)) => @put(link.child, other)
      (none, none) => panic("a link is looked at only once an end has a value")
    }
  }

  for cell, entry in @step.entries {
    if not @is_admitted(cell) { fail Clash { cell, problem: :repeats(entry) } }
  }

  @join_groups()
  @check_outlines()
  replace(edit @step, Step {})
}

// The field to blame is one that the person didn't write. If there's none, it's only reported.
fn Trial.compare(self, link: Link, own: Entry, other: Entry) fails Clash {
  Link { child, parent, reference } = link
  kind = @field(child).kind
  if kind.identity(own.value) == kind.identity(other.value) { return }
  if not @ties.is_written(child.place, child.field) {
    fail Clash { cell: child, problem: :two_values(own, other) }
  }

  if not @ties.is_written(parent.place, parent.field) {
    fail Clash { cell: parent, problem: :two_values(other, own) }
  }

  if not @ties.is_written(child.place, reference) {
    cell = Cell { place: child.place, field: reference }
    fail Clash { cell, problem: :joins_unequal(child.field, parent.place) }
  }
}

// Whether a new value keeps the unique rules, as far as the values from earlier steps go.
fn Trial.is_admitted(self, cell: Cell) -> Bool {
  sheet = @sheets[cell.place.table]
  field = @field(cell)
  if not sheet.table.has_rule_on(field) { return true }
  var record = copy @record(cell.place), others = List<Field>()
  for name, other in sheet.table.fields {
    if @step.entries.get(Cell { place: cell.place, field: name }) is some(entry) {
      record.cells[name] = entry.value
    } else if other.is_required and other.parent is none and not record.cells.has(name) {
      if sheet.table.has_rule_on_both(field, other) { others.push(other) }
    }
  }

  sheet.admits(cell.place.index, record, field, others, @counting)
}

// Joins the groups that new links connect. The smaller moves, so that no field moves often.
fn Trial.join_groups(edit self) {
  for links in @step.links.values() {
    for link in links {
      if @entry(link.child) is not none { continue }
      var kept = copy @root_of(link.parent), moved = copy @root_of(link.child)
      if kept == moved { continue }
      if @count_joined(moved) > @count_joined(kept) { swap(edit kept, edit moved) }
      members = [moved] + @ties.taken.joined_to(moved) + @step.joined_to(moved)
      for cell in [kept] + members { @step.roots[cell] = kept }
      @step.joined.get_or_insert(kept, []).append(members)
    }
  }
}

fn Trial.root_of(self, cell: Cell) -> Cell {
  @step.roots.get(cell) else @ties.taken.roots.get(cell) else cell
}

fn Trial.count_joined(self, root: Cell) -> Int {
  @ties.taken.joined_to(root).size + @step.joined_to(root).size
}

// Two records may clash only once both have their new values, or once a group gets its one value.
fn Trial.check_outlines(edit self) fails Clash {
  for cell in @step.entries.keys() + @step.roots.keys() {
    Place { table, index } = cell.place
    for number, rule in @sheets[table].table.unique {
      if not rule.has(cell.field) { continue }
      parts = rule.filter_map(field => @part(Cell { place: cell.place, field }))
      if parts.size < rule.size or not @counts(cell.place, rule) { continue }
      outline = (table, number, parts)
      first = @ties.taken.outlines.get(outline) else @step.outlines.get_or_insert(outline, index)
      if first != index and @counts(Place { table, index: first }, rule) {
        problem = @step.entries.get(cell).map(entry => Problem.repeats(entry))
        fail Clash { cell, problem: problem else :no_common_value }
      }
    }
  }
}

fn Trial.part(self, cell: Cell) -> Part? {
  if @entry(cell) is some(entry) { return :known(try @field(cell).kind.identity(entry.value)) }
  is_tied = @ties.schema.is_tied(cell.column())
  if is_tied and @takes_part(cell) { :shared(@root_of(cell)) } else { none }
}

// A group's value may turn out to be an invented one, so it doesn't count against a new value.
fn Trial.counts(self, place: Place, rule: [Text]) -> Bool {
  if @counting == :all_values { return true }
  cells = rule.map(field => Cell { place, field })
  not rule.any(field => @sheets[place.table].is_invented(place.index, field))
    and not (cells.any(cell => @entry(cell) is none) and cells.any(cell => @step.entries.has(cell)))
}
