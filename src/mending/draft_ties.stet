// The choices that have to do with ties. They're put off for as long as a value of the person's
// may yet arrive.
part of attempt

// Takes the sole parents that have to do with ties. Each may bring a value that leaves another
// sole.
fn Attempt.link_by_ties(edit self, places: [Place]) fails Stuck | Restart {
  tied_places = places.filter(place => @schema.has_tied_field(place.table))
  while @link_carriers(tied_places) or @link_groups(tied_places) {}
}

// These references carry ties and aren't tied themselves. Returns whether any was added.
fn Attempt.link_carriers(edit self, places: [Place]) -> Bool fails Stuck | Restart {
  var has_added = false
  for place in places {
    for field in @draft.missing(place) {
      if not @schema.carries_tie(place.table, field.name) or @draft.is_tied(place, field) {
        continue
      }

      if @link_if_sole(place, field) { has_added = true }
    }
  }

  has_added
}

// A tied reference is taken this early only if it carries a tie, or if a unique rule could let an
// invented value bar its parent, and never ahead of a default. Returns whether any was added.
fn Attempt.link_groups(edit self, places: [Place]) -> Bool fails Stuck | Restart {
  var has_added = false, tried = Set<Cell>()
  for place in places {
    for field in @draft.missing(place) {
      cell = Cell { place, field: field.name }
      if field.parent is none or not @draft.is_tied(place, field) or tried.has(cell) { continue }
      if @outline.with_tied_defaults.has(cell.column()) { continue }
      if stage_of(@draft, place, field) == :carrying
          or @schema.tables[place.table].has_rule_on(field) {
        tried.extend(@draft.ties.group(cell))
        if @link_if_sole(place, field) { has_added = true }
      }
    }
  }

  has_added
}

// Gives a record what's due by this stage, and puts off the rest.
fn Attempt.advance(edit self, place: Place, stage: Stage) fails Stuck | Restart {
  is_new = stage == :untied and @is_latecomer(place)
  if is_new { @defaults.give_to_untied_references_of(edit @draft, place) }
  if stage == :tied or not @schema.has_tied_field(place.table) { return @finish(place) }
  if is_new { @link_by_ties([place]) }
  @link_up_to(place, stage)

  // As ever, a value is invented after the references that a rule pairs it with.
  table = @schema.tables[place.table]
  open =
    @draft.missing(place).filter(field => field.parent is not none or @draft.is_tied(place, field))
  @defaults.invent_around(edit @draft, place, @draft.to_invent(place).filter(field => {
    not open.any(other => other == field or table.has_rule_on_both(field, other))
  }))

  if not open.is_empty() { @draft.agenda.postpone(place, Stage.all[Int(stage) + 1]) }
}

fn Attempt.link_up_to(edit self, place: Place, stage: Stage) fails Stuck | Restart {
  for field in @to_link(place).sorted_by(field => Int(stage_of(@draft, place, field))) {
    if Int(stage_of(@draft, place, field)) <= Int(stage)
        and not @tactics.order.goes_last(@draft, place, field) {
      @link_in_turn(place, field)
    }
  }
}

// Gives a record its references and its tied values.
fn Attempt.finish_tied(edit self, place: Place) fails Stuck | Restart {
  @link_up_to(place, :tied)
  for field in @draft.to_invent(place) {
    if not @draft.is_tied(place, field) { continue }
    if @draft.lacks(place, field) { @defaults.give_ahead_of_field(edit @draft, place, field) }
    if @draft.lacks(place, field) {
      tied_values.settle(edit @draft, Cell { place, field: field.name })
    }
  }
}

// If a key that has to do with a tie is missing, sole parents go first, as they may supply it.
fn Attempt.link_ahead_of_keys(edit self, places: [Place]) fails Stuck | Restart {
  if @schema.ties.is_empty() { return }
  for key in @outline.keys {
    field = @schema.field(key)
    if field.is_required
        and places.any(place => place.table == key.table and @draft.lacks(place, field)) {
      @unkeyed.add(key)
    }
  }

  if not @unkeyed.any(key => @schema.has_tied_field(key.table)) { return }
  ready = @defaults.give_to_untied_references(edit @draft, places)
  @link_by_ties(ready)
}

// Whether all the given records that a search for a parent would look at have their keys.
fn Attempt.can_look_up(self, key: Column) -> Bool {
  not @unkeyed.has(key) and (@schema.field(key).parent.map(above => @can_look_up(above)) else true)
}

// A key is copied from a parent if it can be, since a parent may be unable to copy an invented one.
fn Attempt.link_for_key(edit self, place: Place, key: Field) fails Stuck | Restart {
  for tie in @schema.ties {
    if tie.child.table != place.table or tie.child.field != key.name { continue }
    reference = @schema.reference_of(tie)
    if reference.is_required
        and @draft.lacks(place, reference)
        and @draft.lacks(place, key)
        and @can_look_up(tie.key) {
      @link(place, reference)
    }
  }
}

// Whether the record may have missed the early choices, which are made for all the others at once.
fn Attempt.is_latecomer(self, place: Place) -> Bool {
  @draft.is_stand_in(place) or (not @tactics.priority.is_unused() and @defaults.parents.has(place))
}
