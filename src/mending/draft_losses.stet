// Gives defaults ahead of invented values, where the tactics call for that.
part of attempt

// Where a default goes ahead, a parent that was created with its key chooses nothing until a record
// has taken it, or it could get a tied value that none of them can have.
fn Attempt.hold_back_parents(edit self) {
  for column, default in @outline.defaults {
    parent = @default_parents.created.get(default.target()) else continue
    if @tactics.priority.columns.has(column) and @schema.has_tied_field(parent.table) {
      @draft.agenda.hold_back(parent)
    }
  }
}

// Whether the record may have missed the early choices, which are made for all the others at once.
fn Attempt.is_latecomer(self, place: Place) -> Bool {
  @draft.is_stand_in(place) or (not @tactics.priority.is_unused() and @default_parents.has(place))
}

// Gives these records their defaults, and returns those that aren't held back. Each default that's
// taken may release one more.
fn Attempt.take_all_defaults(edit self, places: [Place]) -> List<Place> fails Stuck | Restart {
  loop {
    count = @draft.agenda.held_back.size
    ready = places.filter(place => not @draft.agenda.held_back.has(place))
    for place in ready { @take_defaults(place) }
    if @draft.agenda.held_back.size == count { return ready }
  }
}

// Gives a record the defaults that needn't wait, before values are invented for any other.
fn Attempt.insist_early(edit self, place: Place) fails Stuck | Restart {
  if not @tactics.priority.is_over_other_records or @tactics.priority.is_unused() { return }
  table = @schema.tables[place.table]
  rivals =
    @draft.missing(place).filter(field => field.parent is not none and field.default is not none)
  @insist(place, @draft.to_invent(place).filter(field => {
    stage_of(@draft, place, field) == :untied
      and not @tactics.order.must_wait(@draft, place, field)
      and not rivals.any(rival => table.has_rule_on_both(field, rival))
  }))
}

// Gives a record the defaults that it could lose by what's about to be chosen for this field, and
// so too the records that are to get the same value. One that has to do with a tie waits for as
// long as it can.
fn Attempt.insist_before(edit self, place: Place, next: Field) fails Stuck | Restart {
  if @tactics.priority.is_unused() { return }
  for cell in @draft.ties.group(Cell { place, field: next.name }) {
    table = @schema.tables[cell.place.table]
    ties = @schema.ties_through(table.name, cell.field)
    decided = (ties.map(tie => tie.child.field) + [cell.field]).map(name => table.fields[name])
    at_stake = @draft.missing(cell.place).filter(field => {
      (cell.place == place and stage_of(@draft, place, field) == :untied)
        or decided.any(other => other == field or table.has_rule_on_both(field, other))
    })

    @insist(cell.place, at_stake, if @leads_to_stand_in(place, next) { ties } else { [] })
  }
}

// Whether this field is a reference that will get a stand-in, unless it has a sole parent.
fn Attempt.leads_to_stand_in(self, place: Place, field: Field) -> Bool {
  field.parent is some(key)
    and field.default is none
    and not @draft.is_tied(place, field)
    and @draft.waiting_for(place).all(waiting => waiting.table != key.table)
}

// Gives a record the defaults of those of these fields that go ahead, if there's room for them.
// `coming` are the ties that are about to join it to a stand-in, whose defaults count too.
fn Attempt.insist(edit self, place: Place, fields: [Field], coming: [Tie] = [])
    fails Stuck | Restart {
  due = fields.filter(field => @tactics.priority.goes_ahead(place, field))
  if due.is_empty() { return }
  head_start = @tactics.priority.head_start(@draft, place) else return
  for field in due.sorted_by(field => (@rank(place, field), invent.variety(field.kind))) {
    cell = Cell { place, field: field.name }
    if not @draft.lacks(place, field) or @barred.has(cell) or @awaits_sole_parent(place, field) {
      continue
    }

    above =
      coming.filter(tie => tie.child == cell.column() and @schema.field(tie.parent).is_required)
    if @try_defaults(cell, above.map(tie => tie.parent)) {
      _ = @head_starts.get_or_insert(place, head_start)
    } else {
      @barred.extend(@draft.ties.group(cell))
    }
  }
}

// Where two defaults compete, they keep the order that they have when neither goes ahead.
fn Attempt.rank(self, place: Place, field: Field) -> Int {
  if @draft.is_tied(place, field) { 1 } else if field.parent is none { 2 } else { 0 }
}

// One of the person's records isn't an invented value, so a default that waits for that still does.
fn Attempt.awaits_sole_parent(self, place: Place, field: Field) -> Bool {
  table = @schema.tables[place.table]
  is_tied = @draft.is_tied(place, field)
  (is_tied or field.parent is none) and @draft.missing(place).any(other => {
    other != field
      and ((not is_tied and table.has_rule_on(other))
        or @schema.carries_tie(table.name, other.name))
      and parent_search.has_sole_parent(@draft, place, other)
  })
}

// Gives a field the first default that will do, of its group's and those of the columns `above`.
// Returns whether there was one.
fn Attempt.try_defaults(edit self, cell: Cell, above: [Column]) -> Bool fails Stuck | Restart {
  place = cell.place
  field = copy @schema.field(cell.column())
  if field.parent is not none { return @take_default(@draft.need(place, field), above) }
  others = @draft.to_invent(place).filter(other => other != field)
  columns = Set.of(@draft.ties.group(cell).map(member => member.column()) + above)
  for (_, value) in @outline.defaults_among(columns.keys()) {
    if not @draft.sheets[place.table].has_room_for(place.index, field, value, others, :all_values) {
      continue
    }

    if @draft.put_if_it_fits(cell, value) { return true }
  }

  false
}
