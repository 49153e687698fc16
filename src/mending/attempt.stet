// One attempt at working out what a file's records lack, and the order in which it chooses. It
// deals only in values, and leaves the text to layout.
import ../fixture { Cell, Place, Record, Tables }
import ../schema { Column, Field, Schema }
import ./agenda { Stage }
import ./default_parents { Decisions, Restart }
import ./defaults { Defaults }
import ./draft { Draft, Need, Stuck }
import ./losses { Losses }
import ./named_parents { InDoubt }
import ./parent_search
import ./reference_order { stage_of }
import ./survey { Survey }
import ./tactics { Preference, Tactics }
import ./tied_values
import ./ties { Clash }

pub type Attempt {
  schema: read Schema,
  survey: read Survey,
  tactics: read Tactics,
  pub readonly draft: Draft,
  defaults: Defaults,
  unkeyed: Set<Column> = Set(),  // the keys that a given record still lacks
}

pub fn Attempt.new(survey: Survey, decisions: Decisions, tactics: Tactics) -> Attempt {
  Attempt {
    schema: survey.schema,
    survey,
    tactics,
    draft: Draft(survey),
    defaults: Defaults(decisions, tactics),
  }
}

// The records with all that they lack, and how they came by it.
pub data Completion { tables: Tables, tactics: Tactics, losses: Losses }

// Each phase comes before those whose choices could get in its way. The `favored` records are those
// at which earlier attempts were stuck.
pub fn Attempt.run(edit self, favored: [Place]) -> Completion
    fails Stuck | InDoubt | Clash | Restart {
  // What follows from the person's own values is no choice, so nothing may be chosen against it.
  @supply_named_parents()
  @draft.copy_tied_values()

  // Every record gets its keys before anything looks for a parent by them.
  places = @draft.unmarked()
  @give_keys(places)

  // The record that was stuck last gets the first choice of values.
  for place in reverse favored {
    if places.has(place) { @finish(place) }
  }

  // Defaults and then sole parents are taken for all the records, as an invented value could bar
  // them.
  ready = @defaults.give_to_untied_references(edit @draft, places)
  @link_by_ties(ready)
  for place in ready { @link_under_rules(place) }

  // What's left is made up, and so goes last.
  @finish_all(ready)

  // Only now is it known which defaults were taken.
  @defaults.parents.confirm(@draft)
  Completion {
    tables: @draft.tables(),
    tactics: @tactics,
    losses: losses.count(@draft, @defaults.parents),
  }
}

// The preferences that may be why this field is stuck.
pub fn Attempt.suspects(self, stuck: Stuck) -> List<Preference> {
  var suspects = List<Preference>()
  if @draft.has_namers() { suspects.push(:closing_on_namers) }
  if @defaults.has_passed_over_values { suspects.push(:inventing_around_defaults) }
  if reference_order.may_be_to_blame(@draft, stuck) { suspects.push(:schema_order) }
  suspects
}

// Returns tactics that might get past this field, once the schema's order has been waived.
pub fn Attempt.corrected_tactics(self, stuck: Stuck) -> Tactics? {
  if @tactics.prefers(:schema_order) { return none }
  if @tactics.order.with_shortages(@draft, stuck) is some(order) {
    return Tactics { ..@tactics, order }
  }

  // Making spare references wait can cost a record its sole parent, which a default isn't worth.
  if @tactics.priority.is_unused() {
    Tactics { ..@tactics, order: try @tactics.order.with_spares_last(@draft, stuck) }
  } else {
    Tactics {
      ..@tactics,
      priority: try @tactics.priority.weakened(@draft, @defaults.head_starts, stuck),
    }
  }
}

// These parents count as the person's own, so they're all there before any stand-in is.
fn Attempt.supply_named_parents(edit self) fails InDoubt {
  closes_on_namers = @tactics.prefers(:closing_on_namers)
  named_parents.supply(edit @draft, @defaults.parents.decisions, closes_on_namers)
  @draft.count_given()
  @defaults.locate_parents(edit @draft)
}

// Plain ids go first, as they depend on nothing. Any other key comes after the one that it leads
// to.
fn Attempt.give_keys(edit self, places: [Place]) fails Stuck | Restart {
  for place in places { @fill_ids(place) }
  @link_ahead_of_keys(places)
  for column in @survey.by_depth {
    if not @is_due_with_keys(column) { continue }
    field = @schema.field(column)
    for place in places {
      if place.table == column.table and @draft.missing(place).has(field) {
        @give_key(place, field)
      }
    }

    _ = @unkeyed.swap_remove(column)
  }
}

// Invents the fields that are unique by themselves, apart from references and tied ones.
fn Attempt.fill_ids(edit self, place: Place) {
  table = @schema.tables[place.table]
  @defaults.invent_around(
    edit @draft,
    place,
    @draft.to_invent(place)
      .filter(field => table.is_unique(field) and not @draft.is_tied(place, field)),
  )
}

// If a key that has to do with a tie is missing, sole parents go first, as they may supply it.
fn Attempt.link_ahead_of_keys(edit self, places: [Place]) fails Stuck | Restart {
  if @schema.ties.is_empty() { return }
  for key in @survey.keys {
    field = @schema.field(key)
    if field.is_required
        and places.any(place => place.table == key.table and @draft.lacks(place, field)) {
      @unkeyed.add(key)
    }
  }

  if not @unkeyed.any(key => @schema.has_tied_field(key.table)) { return }
  ready = @defaults.give_to_untied_references(edit @draft, places)
  @link_by_ties(ready)
}

// A unique reference comes with the keys. A field that has to do with a tie does only if it's a
// key.
fn Attempt.is_due_with_keys(self, column: Column) -> Bool {
  if @schema.is_tied(column) or @schema.carries_tie(column) { return @survey.keys.has(column) }
  field = @schema.field(column)
  field.parent is not none and @schema.tables[column.table].is_unique(field)
}

fn Attempt.give_key(edit self, place: Place, field: Field) fails Stuck | Restart {
  @link_for_key(place, field)
  if not @draft.lacks(place, field) { return }
  if field.parent is not none {
    @link(place, field)
  } else if @draft.is_tied(place, field) {
    tied_values.settle(edit @draft, Cell { place, field: field.name })
  } else {
    @defaults.invent_around(edit @draft, place, [field])
  }
}

// A key is copied from a parent if it can be, since a parent may be unable to copy an invented one.
fn Attempt.link_for_key(edit self, place: Place, key: Field) fails Stuck | Restart {
  column = place.column(key)
  for tie in @schema.ties {
    if tie.child != column { continue }
    reference = @schema.reference_of(tie)
    if reference.is_required
        and @draft.lacks(place, reference)
        and @draft.lacks(place, key)
        and @can_look_up(tie.key) {
      @link(place, reference)
    }
  }
}

// Whether all the given records that a search for a parent would look at have their keys.
fn Attempt.can_look_up(self, key: Column) -> Bool {
  not @unkeyed.has(key) and (@schema.field(key).parent.map(above => @can_look_up(above)) else true)
}

// Takes the sole parents that have to do with ties. Each may bring a value that leaves another
// sole.
fn Attempt.link_by_ties(edit self, places: [Place]) fails Stuck | Restart {
  tied_places = places.filter(place => @schema.has_tied_field(place.table))
  while @link_tie_carriers(tied_places) or @link_tied_references(tied_places) {}
}

// These references carry ties and aren't tied themselves. Returns whether any was added.
fn Attempt.link_tie_carriers(edit self, places: [Place]) -> Bool fails Stuck | Restart {
  var has_added = false
  for place in places {
    for field in @draft.missing(place) {
      if not @schema.carries_tie(place.column(field)) or @draft.is_tied(place, field) { continue }
      if @link_if_sole(place, field) { has_added = true }
    }
  }

  has_added
}

// A tied reference is taken this early only if it carries a tie, or if a unique rule could let an
// invented value bar its parent, and never ahead of a default. Returns whether any was added.
fn Attempt.link_tied_references(edit self, places: [Place]) -> Bool fails Stuck | Restart {
  var has_added = false, tried = Set<Cell>()
  for place in places {
    for field in @draft.missing(place) {
      cell = Cell { place, field: field.name }
      if field.parent is none or not @draft.is_tied(place, field) or tried.has(cell) { continue }
      if @survey.with_tied_defaults.has(cell.column()) { continue }
      if stage_of(@draft, place, field) == :carrying
          or @schema.tables[place.table].has_rule_on(field) {
        tried.extend(@draft.ties.group(cell))
        if @link_if_sole(place, field) { has_added = true }
      }
    }
  }

  has_added
}

// Takes a record's sole parents that are under a unique rule, where an invented value could bar
// them.
fn Attempt.link_under_rules(edit self, child: Place) {
  for field in @draft.missing(child) {
    if field.parent is none or not @schema.tables[child.table].has_rule_on(field) { continue }
    if stage_of(@draft, child, field) == :untied { _ = @link_if_sole(child, field) }
  }
}

// Adds a reference if it has a default or a sole parent, and needn't wait. Returns whether it did.
fn Attempt.link_if_sole(edit self, child: Place, field: Field) -> Bool {
  if @tactics.order.must_wait(@draft, child, field) or not @draft.lacks(child, field) {
    return false
  }

  need = @draft.need(child, field)
  if @defaults.give_to_reference(edit @draft, need) { return true }
  if not @can_look_up(need.key) { return false }
  parent = parent_search.sole_parent(@draft, need) else return false
  @attach(need, parent)
  true
}

// Makes all the choices that are left, for these records and the parents that they bring.
fn Attempt.finish_all(edit self, places: [Place]) fails Stuck | Restart {
  // Records with the least freedom go first, before others take the few values that suit them.
  in_turn = places.sorted_by(place => @draft.freedom(place))
  for place in places { @defaults.give_ahead_of_other_records(edit @draft, place) }
  for place in in_turn { @advance(place, :untied) }
  while @draft.agenda.pop() is some((place, stage)) { @advance(place, stage) }
}

// Gives a record what's due by this stage, and puts off the rest.
fn Attempt.advance(edit self, place: Place, stage: Stage) fails Stuck | Restart {
  is_new = stage == :untied and @is_latecomer(place)
  if is_new { @defaults.give_to_untied_references_of(edit @draft, place) }
  if stage == :tied or not @schema.has_tied_field(place.table) { return @finish(place) }
  if is_new { @link_by_ties([place]) }
  @link_up_to(place, stage)

  // As ever, a value is invented after the references that a rule pairs it with.
  table = @schema.tables[place.table]
  open =
    @draft.missing(place).filter(field => field.parent is not none or @draft.is_tied(place, field))
  @defaults.invent_around(edit @draft, place, @draft.to_invent(place).filter(field => {
    not open.any(other => other == field or table.has_rule_on_both(field, other))
  }))

  if not open.is_empty() { @draft.agenda.postpone(place, Stage.all[Int(stage) + 1]) }
}

// Whether the record may have missed the early choices, which are made for all the others at once.
fn Attempt.is_latecomer(self, place: Place) -> Bool {
  @draft.is_stand_in(place) or (not @tactics.priority.is_unused() and @defaults.parents.has(place))
}

// Gives a record all that it lacks. Values come last, as they have the most room to avoid a clash.
fn Attempt.finish(edit self, place: Place) {
  if @schema.has_tied_field(place.table) { @finish_tied(place) }
  for field in @to_link(place) { @link_in_turn(place, field) }
  @defaults.invent_around(edit @draft, place, @draft.to_invent(place))
}

// Gives a record its references and its tied values.
fn Attempt.finish_tied(edit self, place: Place) fails Stuck | Restart {
  @link_up_to(place, :tied)
  for field in @draft.to_invent(place) {
    if not @draft.is_tied(place, field) { continue }
    if @draft.lacks(place, field) { @defaults.give_ahead_of_field(edit @draft, place, field) }
    if @draft.lacks(place, field) {
      tied_values.settle(edit @draft, Cell { place, field: field.name })
    }
  }
}

fn Attempt.link_up_to(edit self, place: Place, stage: Stage) fails Stuck | Restart {
  for field in @to_link(place).sorted_by(field => Int(stage_of(@draft, place, field))) {
    if Int(stage_of(@draft, place, field)) <= Int(stage)
        and not @tactics.order.goes_last(@draft, place, field) {
      @link_in_turn(place, field)
    }
  }
}

// The missing references, in the order that they're chosen. Where defaults go ahead of invented
// parents, those that need no invented one come before others that are as urgent.
fn Attempt.to_link(self, place: Place) -> List<Field> {
  references = @draft.missing(place).filter(field => field.parent is not none)
  if references.size < 2 { return references }
  has_head_start = @tactics.priority.head_start(@draft, place) is not none
  references.sorted_by(field => {
    (
      @tactics.order.urgency(@draft, field),
      has_head_start
        and field.default is none
        and not parent_search.has_sole_parent(@draft, place, field),
    )
  })
}

// One reference may have brought another as a copy.
fn Attempt.link_in_turn(edit self, place: Place, field: Field) fails Stuck | Restart {
  if @draft.lacks(place, field) { @defaults.give_ahead_of_field(edit @draft, place, field) }
  if @draft.lacks(place, field) { @link(place, field) }
}

// Adds a reference that a record lacks, to the first of these that it can have: its default, its
// sole parent, a parent to share and a new one.
fn Attempt.link(edit self, child: Place, field: Field) fails Stuck | Restart {
  need = @draft.need(child, field)
  if @defaults.give_to_reference(edit @draft, need) { return }
  parent = parent_search.sole_parent(@draft, need)
    else parent_search.parent_to_share(
      @draft,
      need,
      @defaults.parents,
      @defaults.head_starts.has(child),
    )
    else @create_stand_in(need)
  @attach(need, parent)
}

fn Attempt.attach(edit self, need: Need, parent: Place) fails Stuck {
  @draft.put(
    need,
    @draft.record(parent).cells[need.key.field],
    is_invented: @draft.is_stand_in(parent),
  )
}

// The stand-in gets its key at once, and the rest of its needs later.
fn Attempt.create_stand_in(edit self, need: Need) -> Place fails Stuck | Restart {
  Need { child, field, key, .. } = need

  // A circle of references that hasn't closed after going round twice is given up.
  rounds = (@draft.waiting_for(child) + [child]).count(
    place => place.table == key.table and @draft.is_stand_in(place)
  )
  if rounds >= 2 { fail need.stuck() }

  // The child is about to take this parent's key, so that mustn't be one that the child can't have.
  for identity in @draft.sheets[child.table].reserved_for(field.name) {
    @draft.reserve(key, identity)
  }

  parent = @draft.create(key.table, Record { cells: Map() }, child)
  @draft.agenda.postpone(parent, :untied)
  if @schema.has_tied_field(key.table) { @draft.tie_stand_in(need, parent) }
  @fill_ids(parent)
  for other in @draft.to_invent(parent) {
    if @survey.keys.has(parent.column(other)) { @give_key(parent, other) }
  }

  @give_key(parent, @schema.field(key))
  parent
}
