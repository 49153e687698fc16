// Gives records their defaults. There are three ways:
//
// - A reference tries its default before any other parent, by `give_to_reference`. Untied ones do
//   so before anything else is chosen, by `give_to_untied_references`.
// - A field with a type has its default as the first value that invent.stet offers. If the record's
//   other values bar it, `invent_around` looks for some that don't.
// - If a mended file has lost one all the same, it's mended again with that default given before
//   the choices that could bar it, by `give_ahead_of_other_records` and `give_ahead_of_field`.
import ../fixture { Cell, Place, Record }
import ../schema { Column, Field, Tie }
import ./default_parents { Decisions, DefaultParents, Restart }
import ./draft { Draft, Need, Stuck }
import ./invent
import ./parent_search
import ./priority { HeadStart }
import ./reference_order { stage_of }
import ./sheet { Sheet, Situation, narrowest_first }
import ./tactics { Tactics }

pub type Defaults {
  tactics: read Tactics,
  pub readonly parents: DefaultParents,
  pub readonly head_starts: Map<Place, HeadStart> = Map(),  // those that were given
  pub readonly has_passed_over_values: Bool = false,  // to keep a default
  without_room: Set<Cell> = Set(),  // the fields that couldn't have a default that goes ahead
  crowded: Set<Situation> = Set(),  // those in which no values went with a default
}

pub fn Defaults.new(decisions: Decisions, tactics: Tactics) -> Defaults {
  Defaults { tactics, parents: DefaultParents(decisions) }
}

// Where a default goes ahead, a parent that was created with its key chooses nothing until a record
// has taken it, or it could get a tied value that none of them can have.
pub fn Defaults.locate_parents(edit self, edit draft: Draft) {
  @parents.locate(draft)
  for column, default in copy draft.survey.defaults {
    parent = @parents.created.get(default.target()) else continue
    if @tactics.priority.columns.has(column) and draft.schema.has_tied_field(parent.table) {
      draft.agenda.hold_back(parent)
    }
  }
}

// Returns whether the reference was added. It isn't if it has no default, or if that gives way.
// `above` are columns that it's about to be tied to.
pub fn Defaults.give_to_reference(self, edit draft: Draft, need: Need, above: [Column] = []) -> Bool
    fails Stuck | Restart {
  if draft.survey.defaults.is_empty() { return false }
  for default in @parents.usable_defaults(draft, draft.ties.group(need.cell()), above) {
    if not draft.has_room(need, default.value) { continue }
    @parents.restart_if_missing(default)
    if not draft.keeps_ties(need, default.value, :all_values) { continue }

    // It counts as invented, so that it singles out no parent for another record.
    draft.put(need, default.value, is_invented: true)
    if @parents.created.get(default.target()) is some(parent) { draft.agenda.release(parent) }
    return true
  }

  false
}

// Gives these records their untied references' defaults, and returns those that aren't held back.
// Each default that's taken may release one more. A tied one has to wait, as a value of the
// person's may yet arrive.
pub fn Defaults.give_to_untied_references(self, edit draft: Draft, places: [Place]) -> List<Place>
    fails Stuck | Restart {
  loop {
    count = draft.agenda.held_back.size
    ready = places.filter(place => not draft.agenda.held_back.has(place))
    for place in ready { @give_to_untied_references_of(edit draft, place) }
    if draft.agenda.held_back.size == count { return ready }
  }
}

// The same for one record, which isn't held back.
pub fn Defaults.give_to_untied_references_of(self, edit draft: Draft, child: Place)
    fails Stuck | Restart {
  if draft.survey.defaults.is_empty() { return }
  for field in draft.missing(child) {
    if field.parent is none or field.default is none or draft.is_tied(child, field) { continue }
    if @tactics.order.must_wait(draft, child, field) { continue }
    _ = @give_to_reference(edit draft, draft.need(child, field))
  }
}

// Invents values for these fields of a record, which lacks them all. They're the first that fit,
// unless others would keep one more default.
pub fn Defaults.invent_around(edit self, edit draft: Draft, place: Place, fields: [Field])
    fails Stuck {
  if fields.is_empty() { return }
  Place { table, index } = place
  sheet = draft.sheets[table]
  ordered = narrowest_first(fields)
  var filled = sheet.with_values(index, sheet.records[index], ordered)
    else fail Stuck { cell: Cell { place, field: sheet.field_to_blame(index, ordered) } }
  for field in ordered {
    if field.default is none or has_default(filled, field) { continue }
    if not @tactics.prefers(:inventing_around_defaults) { break }
    kept = ordered.filter(other => other == field or has_default(filled, other))
    open = ordered.filter(other => not kept.has(other))
    filled = @values_around(sheet, index, kept, open) else continue
    @has_passed_over_values = true
  }

  for field in fields {
    draft.add(place, field.name, filled.cells[field.name], is_invented: true)
  }
}

fn has_default(record: Record, field: Field) -> Bool {
  field.default is some(default) and record.identity(field) == field.kind.identity(default)
}

// Returns the record with the defaults of `kept` and values for `open`, if any will go with those.
fn Defaults.values_around(
  edit self,
  sheet: Sheet,
  index: Size,
  kept: [Field],
  open: [Field],
) -> Record? {
  var trial = copy sheet.records[index]
  for field in kept {
    trial.cells[field.name] = field.default else panic("it has a default")
  }

  if kept.any(field => sheet.clashes(index, trial, field)) { return none }

  // Values are never given back, so a search that has failed isn't worth repeating.
  situation = sheet.situation(trial, open)
  if @crowded.has(situation) { return none }
  filled = sheet.with_values(index, trial, open)
  if filled is none { @crowded.add(situation) }
  filled
}

// Gives a record the defaults that needn't wait, before values are invented for any other.
pub fn Defaults.give_ahead_of_other_records(edit self, edit draft: Draft, place: Place)
    fails Stuck | Restart {
  if not @tactics.priority.is_over_other_records or @tactics.priority.is_unused() { return }
  table = draft.schema.tables[place.table]
  rivals =
    draft.missing(place).filter(field => field.parent is not none and field.default is not none)
  fields = draft.to_invent(place).filter(field => {
    stage_of(draft, place, field) == :untied
      and not @tactics.order.must_wait(draft, place, field)
      and not rivals.any(rival => table.has_rule_on_both(field, rival))
  })

  @give_head_start(edit draft, place, fields)
}

// Gives a record the defaults that it could lose by what's about to be chosen for the field `next`,
// and so too the records that are to get the same value. One that has to do with a tie waits for as
// long as it can.
pub fn Defaults.give_ahead_of_field(edit self, edit draft: Draft, place: Place, next: Field)
    fails Stuck | Restart {
  if @tactics.priority.is_unused() { return }
  for cell in draft.ties.group(Cell { place, field: next.name }) {
    table = draft.schema.tables[cell.place.table]
    ties = draft.schema.ties_through(cell.column())
    decided = (ties.map(tie => tie.child.field) + [cell.field]).map(name => table.fields[name])
    at_stake = draft.missing(cell.place).filter(field => {
      (cell.place == place and stage_of(draft, place, field) == :untied)
        or decided.any(other => other == field or table.has_rule_on_both(field, other))
    })

    coming = if leads_to_stand_in(draft, place, next) { ties[..] } else { [] }
    @give_head_start(edit draft, cell.place, at_stake, coming)
  }
}

// Whether this field is a reference that will get a stand-in, unless it has a sole parent.
fn leads_to_stand_in(draft: Draft, place: Place, field: Field) -> Bool {
  field.parent is some(key)
    and field.default is none
    and not draft.is_tied(place, field)
    and draft.waiting_for(place).all(waiting => waiting.table != key.table)
}

// Gives a record the defaults of those of these fields that go ahead, if there's room for them.
// `coming` are the ties that are about to join it to a stand-in, whose defaults count too.
fn Defaults.give_head_start(
  edit self,
  edit draft: Draft,
  place: Place,
  fields: [Field],
  coming: [Tie] = [],
) fails Stuck | Restart {
  due = fields.filter(field => @tactics.priority.goes_ahead(place, field))
  if due.is_empty() { return }
  head_start = @tactics.priority.head_start(draft, place) else return
  in_turn = due.sorted_by(field => (Int(turn_of(draft, place, field)), invent.variety(field.kind)))
  for field in in_turn {
    cell = Cell { place, field: field.name }
    if not draft.lacks(place, field) or @without_room.has(cell) { continue }
    if awaits_sole_parent(draft, place, field) { continue }
    above = coming
      .filter(tie => tie.child == cell.column() and draft.schema.field(tie.parent).is_required)
      .map(tie => tie.parent)
    is_given = if field.parent is none {
      give_to_typed_field(edit draft, place, field, above)
    } else {
      @give_to_reference(edit draft, draft.need(place, field), above)
    }

    if is_given {
      _ = @head_starts.get_or_insert(place, head_start)
    } else {
      @without_room.extend(draft.ties.group(cell))
    }
  }
}

// Where two defaults compete, they keep the order that they have when neither goes ahead.
type Turn = untied_reference | tied_field | untied_value

fn turn_of(draft: Draft, place: Place, field: Field) -> Turn {
  if draft.is_tied(place, field) { return :tied_field }
  if field.parent is none { :untied_value } else { :untied_reference }
}

// One of the person's records isn't an invented value, so a default that waits for that still does.
fn awaits_sole_parent(draft: Draft, place: Place, field: Field) -> Bool {
  table = draft.schema.tables[place.table]
  is_tied = draft.is_tied(place, field)
  (is_tied or field.parent is none) and draft.missing(place).any(other => {
    other != field
      and ((not is_tied and table.has_rule_on(other))
        or draft.schema.carries_tie(table.column(other)))
      and parent_search.has_sole_parent(draft, place, other)
  })
}

// Gives a field the first default that will do, of its group's and those of the columns `above`.
// Returns whether there was one.
fn give_to_typed_field(edit draft: Draft, place: Place, field: Field, above: [Column]) -> Bool {
  cell = Cell { place, field: field.name }
  others = draft.to_invent(place).filter(other => other != field)
  columns = Set.of(draft.ties.group(cell).map(member => member.column()) + above)
  for (_, value) in draft.survey.defaults_among(columns.keys()) {
    if draft.sheets[place.table].has_room_for(place.index, field, value, others, :all_values)
        and draft.put_if_it_fits(cell, value) {
      return true
    }
  }

  false
}
