// When each of a record's missing references is chosen, and how that's corrected if it leaves an
// attempt stuck.
import ../fixture { Place }
import ../schema { Field }
import ./agenda { Stage }
import ./draft { Draft, Stuck }
import ./invent

// Where a record's references aren't chosen in the schema's order.
pub data ReferenceOrder {
  shortages: List<Place> = [],     // the stand-ins that couldn't be completed, one for each table
  spares_last: Set<Text> = Set(),  // the tables whose spare references wait for all the others
}

// A field that a unique rule pairs with an open tied one waits with it, unless it carries a tie.
pub fn stage_of(draft: Draft, place: Place, field: Field) -> Stage {
  if not draft.schema.has_tied_field(place.table) { return :untied }
  carries_tie = draft.schema.carries_tie(place.column(field))
  if draft.is_tied(place, field) {
    return if carries_tie { :carrying } else { :tied }
  }

  table = draft.schema.tables[place.table]
  is_paired = draft.missing(place)
    .any(other => draft.is_tied(place, other) and table.has_rule_on_both(field, other))
  if is_paired and not carries_tie { :tied } else { :untied }
}

// If a rule pairs a reference with an open field of few values, it has to wait, or the parent may
// be overbooked.
pub fn ReferenceOrder.must_wait(self, draft: Draft, child: Place, field: Field) -> Bool {
  table = draft.schema.tables[child.table]
  count = draft.sheets[child.table].records.size
  @goes_last(draft, child, field) or draft.missing(child).any(other => {
    other != field and invent.variety(other.kind) < count and table.has_rule_on_both(field, other)
  })
}

// Whether the reference waits until its record is finished, even for a default or a sole parent.
pub fn ReferenceOrder.goes_last(self, draft: Draft, child: Place, field: Field) -> Bool {
  @spares_last.has(child.table) and spares(draft, child.table).has(field)
}

// References to tables that run short are chosen first, starting with those that already have.
pub fn ReferenceOrder.urgency(self, draft: Draft, field: Field) -> (Bool, Int) {
  shortages = @shortages
  at = shortages.find_where(known => known.table == field.parent?.table)
    else return (true, shortages.size)
  (draft.sheets[shortages[at].table].records.size < shortages[at].index, at)
}

// Notes the tables that ran short, or returns none if they're all known. The stand-in that's
// nearest to the trouble goes first, and those that only needed it go last.
pub fn ReferenceOrder.with_shortages(self, draft: Draft, stuck: Stuck) -> ReferenceOrder? {
  var shortages = @shortages
  for at, place in draft.involved(stuck).filter(place => is_avoidable(draft, place)) {
    if shortages.any(known => known.table == place.table) { continue }
    shortages.insert(if at == 0 { 0 } else { shortages.size }, place)
  }

  if shortages == @shortages { none } else { ReferenceOrder { ..self, shortages } }
}

// Makes the spare references of the tables in trouble go last, or returns none if they do already.
pub fn ReferenceOrder.with_spares_last(self, draft: Draft, stuck: Stuck) -> ReferenceOrder? {
  var spares_last = @spares_last
  for place in draft.involved(stuck) {
    if not spares(draft, place.table).is_empty() { spares_last.add(place.table) }
  }

  if spares_last == @spares_last { none } else { ReferenceOrder { ..self, spares_last } }
}

// Whether choosing a spare reference later might have kept this field from being stuck.
pub fn may_be_to_blame(draft: Draft, stuck: Stuck) -> Bool {
  draft.involved(stuck)
    .any(place => not spares(draft, place.table).is_empty() or is_avoidable(draft, place))
}

// A reference is spare if it's untied, carries no tie and shares a unique rule with another field.
// A new parent for it keeps that rule whatever the others are, so it's best chosen after them.
fn spares(draft: Draft, name: Str) -> List<Field> {
  table = draft.schema.tables[name]
  table.fields.values().filter(field => {
    field.parent is not none
      and table.unique.any(rule => rule.size > 1 and rule.has(field.name))
      and not draft.schema.is_tied(table.column(field))
      and not draft.schema.carries_tie(table.column(field))
  })
}

// Whether the record is a stand-in, and some reference to its table shares a rule with a spare one.
fn is_avoidable(draft: Draft, place: Place) -> Bool {
  draft.is_stand_in(place) and draft.survey.columns.any(column => {
    field = draft.schema.field(column)
    field.parent?.table == place.table and spares(draft, column.table).any(spare => {
      spare != field and draft.schema.tables[column.table].has_rule_on_both(field, spare)
    })
  })
}
