// Works out what a file's records lack. It deals only in values, and leaves the text to layout.
part draft_ties

import ../fixture { Cell, Counting, Place, Record, Tables, key_of, record_name }
import ./agenda { Stage }
import ./default_parents { Decisions, Restart }
import ./defaults { Defaults }
import ./draft { Draft, Need, Stuck }
import ./losses { Losses }
import ./named_parents { InDoubt }
import ./outline { Outline }
import ../schema { Column, Default, Field, Schema, Target, Tie }
import ./parent_search
import ./reference_order { stage_of }
import ./tactics { Preference, Tactics }
import ./tied_values
import ./ties { Clash }

pub type Attempt {
  schema: read Schema,
  outline: read Outline,
  tactics: read Tactics,
  pub readonly draft: Draft,
  defaults: Defaults,
  unkeyed: Set<Column> = Set(),  // the keys that a given record still lacks
}

pub fn Attempt.new(outline: Outline, decisions: Decisions, tactics: Tactics) -> Attempt {
  Attempt {
    schema: outline.schema,
    outline,
    tactics,
    draft: Draft(outline),
    defaults: Defaults(decisions, tactics),
  }
}

// The records with all that they lack, and how they came by it.
pub data Completion { tables: Tables, tactics: Tactics, losses: Losses }

// The last of `favored` gets the first choice of values.
pub fn Attempt.run(edit self, favored: [Place]) -> Completion
    fails Stuck | InDoubt | Clash | Restart {
  closes_on_namers = @tactics.prefers(:closing_on_namers)
  named_parents.supply(edit @draft, @defaults.parents.decisions, closes_on_namers)
  @draft.count_given()
  @defaults.locate_parents(edit @draft)
  @draft.copy_tied_values()

  // Every record gets its keys before anything looks for a parent by them.
  places = @draft.unmarked()
  for place in places { @fill_ids(place) }
  @link_ahead_of_keys(places)
  for column in @outline.by_depth {
    field = @schema.field(column)
    if not @is_due_with_keys(column) { continue }
    for place in places {
      if place.table == column.table and @draft.missing(place).has(field) {
        @give_key(place, field)
      }
    }

    _ = @unkeyed.swap_remove(column)
  }

  for place in reverse favored {
    if places.has(place) { @finish(place) }
  }

  ready = @defaults.give_to_untied_references(edit @draft, places)
  @link_by_ties(ready)
  for place in ready { @link_early(place) }

  // Records with the least freedom go next, before others take the few values that suit them.
  in_turn = ready.sorted_by(place => @draft.freedom(place))
  for place in ready { @defaults.give_ahead_of_other_records(edit @draft, place) }
  for place in in_turn { @advance(place, :untied) }
  while @draft.agenda.pop() is some((place, stage)) { @advance(place, stage) }
  @defaults.parents.confirm(@draft)
  Completion {
    tables: @draft.tables(),
    tactics: @tactics,
    losses: losses.count(@draft, @defaults.parents),
  }
}

// Invents the fields that are unique by themselves, apart from references and tied ones.
fn Attempt.fill_ids(edit self, place: Place) {
  table = @schema.tables[place.table]
  @defaults.invent_around(
    edit @draft,
    place,
    @draft.to_invent(place)
      .filter(field => table.is_unique(field) and not @draft.is_tied(place, field)),
  )
}

// A unique reference comes with the keys. A field that has to do with a tie does only if it's a
// key.
fn Attempt.is_due_with_keys(self, column: Column) -> Bool {
  if @schema.is_tied(column.table, column.field)
      or @schema.carries_tie(column.table, column.field) {
    return @outline.keys.has(column)
  }

  field = @schema.field(column)
  field.parent is not none and @schema.tables[column.table].is_unique(field)
}

fn Attempt.give_key(edit self, place: Place, field: Field) fails Stuck | Restart {
  @link_for_key(place, field)
  if not @draft.lacks(place, field) { return }
  if field.parent is not none {
    @link(place, field)
  } else if @draft.is_tied(place, field) {
    tied_values.settle(edit @draft, Cell { place, field: field.name })
  } else {
    @defaults.invent_around(edit @draft, place, [field])
  }
}

fn Attempt.finish(edit self, place: Place) {
  if @schema.has_tied_field(place.table) { @finish_tied(place) }
  for field in @to_link(place) { @link_in_turn(place, field) }
  @defaults.invent_around(edit @draft, place, @draft.to_invent(place))
}

// The missing references, in the order that they're chosen. Where defaults go ahead of invented
// parents, those that need no invented one come before others that are as urgent.
fn Attempt.to_link(self, place: Place) -> List<Field> {
  references = @draft.missing(place).filter(field => field.parent is not none)
  if references.size < 2 { return references }
  has_head_start = @tactics.priority.head_start(@draft, place) is not none
  references.sorted_by(field => {
    (
      @tactics.order.urgency(@draft, field),
      has_head_start
        and field.default is none
        and not parent_search.has_sole_parent(@draft, place, field),
    )
  })
}

// One reference may have brought another as a copy.
fn Attempt.link_in_turn(edit self, place: Place, field: Field) fails Stuck | Restart {
  if @draft.lacks(place, field) { @defaults.give_ahead_of_field(edit @draft, place, field) }
  if @draft.lacks(place, field) { @link(place, field) }
}

// Adds a reference that a record lacks.
fn Attempt.link(edit self, child: Place, field: Field) fails Stuck | Restart {
  need = @draft.need(child, field)
  if @defaults.give_to_reference(edit @draft, need) { return }
  parent = parent_search.sole_parent(@draft, need)
    else parent_search.parent_to_share(
      @draft,
      need,
      @defaults.parents,
      @defaults.head_starts.has(child),
    )
    else @create_stand_in(need)
  @attach(need, parent)
}

fn Attempt.attach(edit self, need: Need, parent: Place) fails Stuck {
  @draft.put(
    need,
    @draft.record(parent).cells[need.key.field],
    is_invented: @draft.is_stand_in(parent),
  )
}

// Links a record to its sole parents before an invented value can get in the way.
fn Attempt.link_early(edit self, child: Place) {
  for field in @draft.missing(child) {
    if field.parent is none or not @schema.tables[child.table].has_rule_on(field) { continue }
    if stage_of(@draft, child, field) == :untied { _ = @link_if_sole(child, field) }
  }
}

// Returns whether the reference was added.
fn Attempt.link_if_sole(edit self, child: Place, field: Field) -> Bool {
  if @tactics.order.must_wait(@draft, child, field) or not @draft.lacks(child, field) {
    return false
  }

  need = @draft.need(child, field)
  if @defaults.give_to_reference(edit @draft, need) { return true }
  if not @can_look_up(need.key) { return false }
  parent = parent_search.sole_parent(@draft, need) else return false
  @attach(need, parent)
  true
}

// The stand-in gets its key at once, and the rest of its needs later.
fn Attempt.create_stand_in(edit self, need: Need) -> Place fails Stuck | Restart {
  Need { child, field, key, .. } = need

  // A circle of references that hasn't closed after going round twice is given up.
  rounds = (@draft.waiting_for(child) + [child]).count(
    place => place.table == key.table and @draft.is_stand_in(place)
  )
  if rounds >= 2 { fail need.stuck() }

  // The child is about to take this parent's key, so that mustn't be one that the child can't have.
  for identity in @draft.sheets[child.table].reserved_for(field.name) {
    @draft.reserve(key, identity)
  }

  parent = @draft.create(key.table, Record { cells: Map() }, child)
  @draft.agenda.postpone(parent, :untied)
  if @schema.has_tied_field(key.table) { @draft.tie_stand_in(need, parent) }
  @fill_ids(parent)
  for other in @draft.to_invent(parent) {
    if @outline.keys.has(Column { table: key.table, field: other.name }) {
      @give_key(parent, other)
    }
  }

  @give_key(parent, @schema.field(key))
  parent
}

// The preferences that may be why this field is stuck.
pub fn Attempt.suspects(self, stuck: Stuck) -> List<Preference> {
  var suspects = List<Preference>()
  if @draft.has_namers() { suspects.push(:closing_on_namers) }
  if @defaults.has_passed_over_values { suspects.push(:inventing_around_defaults) }
  if reference_order.may_be_to_blame(@draft, stuck) { suspects.push(:schema_order) }
  suspects
}

// Returns tactics that might get past this field, once the schema's order has been waived.
pub fn Attempt.corrected_tactics(self, stuck: Stuck) -> Tactics? {
  if @tactics.prefers(:schema_order) { return none }
  if @tactics.order.with_shortages(@draft, stuck) is some(order) {
    return Tactics { ..@tactics, order }
  }

  // Making spare references wait can cost a record its sole parent, which a default isn't worth.
  if @tactics.priority.is_unused() {
    Tactics { ..@tactics, order: try @tactics.order.with_spares_last(@draft, stuck) }
  } else {
    Tactics {
      ..@tactics,
      priority: try @tactics.priority.weakened(@draft, @defaults.head_starts, stuck),
    }
  }
}
