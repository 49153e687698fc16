// What an attempt that's stuck says about other tactics.
part of attempt

// The record that's stuck, and those that it was created for.
fn Attempt.involved(self, stuck: Stuck) -> List<Place> {
  [stuck.place()] + @draft.waiting_for(stuck.place())
}

// The preferences that may be why this field is stuck.
pub fn Attempt.suspects(self, stuck: Stuck) -> List<Preference> {
  var suspects = List<Preference>()
  if @draft.has_namers() { suspects.push(:closing_on_namers) }
  if @has_steered { suspects.push(:inventing_around_defaults) }
  if @has_spare(stuck) { suspects.push(:schema_order) }
  suspects
}

// Returns tactics that might get past this field, once the schema's order has been waived.
pub fn Attempt.corrected_tactics(self, stuck: Stuck) -> Tactics? {
  if @tactics.prefers(:schema_order) { return none }
  if @note_shortages(stuck) is some(order) { return Tactics { ..@tactics, order } }

  // Making spare references wait can cost a record its sole parent, which a default isn't worth.
  if @tactics.priority.columns.is_empty() {
    Tactics { ..@tactics, order: try @put_spares_last(stuck) }
  } else {
    Tactics { ..@tactics, priority: try @relent(stuck) }
  }
}

// A reference is spare if it's untied, carries no tie and shares a unique rule with another field.
// A new parent for it keeps that rule whatever the others are, so it's best chosen after them.
fn Attempt.spares(self, name: Str) -> List<Field> {
  table = @schema.tables[name]
  table.fields.values().filter(field => {
    field.parent is not none
      and table.unique.any(rule => rule.size > 1 and rule.has(field.name))
      and not @schema.is_tied(name, field.name)
      and not @schema.carries_tie(name, field.name)
  })
}

// Whether choosing a spare reference later might have kept this field from being stuck.
fn Attempt.has_spare(self, stuck: Stuck) -> Bool {
  @involved(stuck).any(place => not @spares(place.table).is_empty() or @is_avoidable(place))
}

// Whether the record is a stand-in, and some reference to its table shares a rule with a spare one.
fn Attempt.is_avoidable(self, place: Place) -> Bool {
  @draft.is_stand_in(place) and @outline.columns.any(column => {
    field = @schema.field(column)
    field.parent?.table == place.table and @spares(column.table).any(spare => {
      spare != field and @schema.tables[column.table].has_rule_on_both(field, spare)
    })
  })
}

// The stand-in that's nearest to the trouble goes first, and those that only needed it go last.
fn Attempt.note_shortages(self, stuck: Stuck) -> ReferenceOrder? {
  var shortages = @tactics.order.shortages
  for at, place in @involved(stuck).filter(place => @is_avoidable(place)) {
    if shortages.any(known => known.table == place.table) { continue }
    shortages.insert(if at == 0 { 0 } else { shortages.size }, place)
  }

  if shortages == @tactics.order.shortages {
    none
  } else {
    ReferenceOrder { ..@tactics.order, shortages }
  }
}

// References to tables that run short are chosen first, starting with those that already have.
fn Attempt.urgency(self, field: Field) -> (Bool, Int) {
  shortages = @tactics.order.shortages
  at = shortages.find_where(known => known.table == field.parent?.table)
    else return (true, shortages.size)
  (@draft.sheets[shortages[at].table].records.size < shortages[at].index, at)
}

fn Attempt.put_spares_last(self, stuck: Stuck) -> ReferenceOrder? {
  var spares_last = @tactics.order.spares_last
  for place in @involved(stuck) {
    if not @spares(place.table).is_empty() { spares_last.add(place.table) }
  }

  if spares_last == @tactics.order.spares_last {
    none
  } else {
    ReferenceOrder { ..@tactics.order, spares_last }
  }
}

// Whether the reference waits until its record is finished, even for a default or a sole parent.
fn Attempt.goes_last(self, child: Place, field: Field) -> Bool {
  @tactics.order.spares_last.has(child.table) and @spares(child.table).has(field)
}
