// Wins back the defaults that were lost to invented values. Only the mending shows which are lost,
// so it's then done again with those going ahead, and a file that loses none is mended just once.
part of attempt

// The records with all that they lack. `at_stake` has the columns whose defaults might have done
// better by going ahead.
pub data Completion { tables: Tables, tactics: Tactics, cost: Cost, at_stake: Set<Column> = Set() }

// How many defaults were lost. An earlier count outweighs the later ones.
pub data Cost {
  of_written: Int = 0,
  withheld: Int,  // those that no record could take, though one was about to
  of_created: Int = 0,
  of_default_parents: Int = 0,  // these matter least, as they're there to suit the others
}

pub Cost is Ordered

fn Attempt.completion(self) -> Completion {
  withheld = @default_parents.decisions.count((_, decision) => decision == :withhold)
  var completion = Completion {
    tables: @draft.tables(),
    tactics: @tactics,
    cost: Cost { withheld },
  }

  for column in @outline.columns {
    losers = @losers(column)
    if losers.is_empty() { continue }
    for index in losers {
      if index < @outline.written[column.table].size {
        completion.cost.of_written += 1
      } else if @default_parents.has(Place { table: column.table, index }) {
        completion.cost.of_default_parents += 1
      } else {
        completion.cost.of_created += 1
      }
    }

    completion.at_stake.extend(@at_stake_with(column))
  }

  completion
}

// The records that lacked this field and got no copy, each once for every default that it missed.
// Those are the field's own and its parents', unless one that's earlier in the schema was taken.
fn Attempt.losers(self, column: Column) -> List<Size> {
  field = @schema.field(column)
  nearby = [column] + @schema.ties.filter(tie => tie.child == column).map(tie => tie.parent)
  if nearby.all(near => @schema.field(near).default is none) { return [] }
  defaults = @defaults_among(@schema.tied_with(column))
  var losers = List<Size>()
  for index, record in @draft.sheets[column.table].records {
    cell = Cell(column, index)
    if @draft.ties.is_written(cell.place, cell.field) or @draft.ties.is_copy(cell) { continue }
    identity = record.identity(field) else continue
    for (owner, default) in defaults {
      if field.kind.identity(default) == identity { break }
      if nearby.has(owner) { losers.push(index) }
    }
  }

  losers
}

// The defaults that these columns have, in the schema's order.
fn Attempt.defaults_among(self, columns: [Column]) -> List<(Column, Value)> {
  @outline.columns
    .filter(column => columns.has(column))
    .filter_map(column => (column, try @schema.field(column).default))
}

// The columns that should go ahead, now that this one has lost a default. There are none if only
// the person's values can have been in the way. Otherwise they include the defaults that compete
// with it, so that it doesn't win at their expense.
fn Attempt.at_stake_with(self, column: Column) -> List<Column> {
  sheet = @draft.sheets[column.table]
  field = @schema.field(column)
  paired = sheet.table.fields.values().filter(other => sheet.table.has_rule_on_both(field, other))
  is_at_stake = @schema.is_tied(column.table, column.field)
    or @schema.carries_tie(column.table, column.field)
    or paired.any(other => other != field and sheet.has_invented(other.name))
  if not is_at_stake { return [] }
  rivals = paired
    .filter(other => other.default is not none)
    .map(other => Column { ..column, field: other.name })
  (rivals + [column]).flat_map(rival => @schema.tied_with(rival))
}

fn Attempt.goes_ahead(self, place: Place, field: Field) -> Bool {
  @tactics.priority.columns.has(Column { table: place.table, field: field.name })
}

// Where a default goes ahead, a parent that was created with its key chooses nothing until a record
// has taken it, or it could get a tied value that none of them can have.
fn Attempt.hold_back_parents(edit self) {
  for column, default in @outline.defaults {
    parent = @default_parents.created.get(default.target()) else continue
    if @tactics.priority.columns.has(column) and @schema.has_tied_field(parent.table) {
      @draft.agenda.hold_back(parent)
    }
  }
}

// Whether the record may have missed the early choices, which are made for all the others at once.
fn Attempt.is_latecomer(self, place: Place) -> Bool {
  @draft.is_stand_in(place)
    or (not @tactics.priority.columns.is_empty() and @default_parents.has(place))
}

// Gives these records their defaults, and returns those that aren't held back. Each default that's
// taken may release one more.
fn Attempt.take_all_defaults(edit self, places: [Place]) -> List<Place> fails Stuck | Restart {
  loop {
    count = @draft.agenda.held_back.size
    ready = places.filter(place => not @draft.agenda.held_back.has(place))
    for place in ready { @take_defaults(place) }
    if @draft.agenda.held_back.size == count { return ready }
  }
}

// Gives a record the defaults that needn't wait, before values are invented for any other.
fn Attempt.insist_early(edit self, place: Place) fails Stuck | Restart {
  if not @tactics.priority.is_over_other_records or @tactics.priority.columns.is_empty() { return }
  table = @schema.tables[place.table]
  rivals =
    @draft.missing(place).filter(field => field.parent is not none and field.default is not none)
  @insist(place, @draft.to_invent(place).filter(field => {
    stage_of(@draft, place, field) == :untied
      and not @tactics.order.must_wait(@draft, place, field)
      and not rivals.any(rival => table.has_rule_on_both(field, rival))
  }))
}

// Gives a record the defaults that it could lose by what's about to be chosen for this field, and
// so too the records that are to get the same value. One that has to do with a tie waits for as
// long as it can.
fn Attempt.insist_before(edit self, place: Place, next: Field) fails Stuck | Restart {
  if @tactics.priority.columns.is_empty() { return }
  for cell in @draft.ties.group(Cell { place, field: next.name }) {
    table = @schema.tables[cell.place.table]
    ties = @schema.ties_through(table.name, cell.field)
    decided = (ties.map(tie => tie.child.field) + [cell.field]).map(name => table.fields[name])
    at_stake = @draft.missing(cell.place).filter(field => {
      (cell.place == place and stage_of(@draft, place, field) == :untied)
        or decided.any(other => other == field or table.has_rule_on_both(field, other))
    })

    @insist(cell.place, at_stake, if @leads_to_stand_in(place, next) { ties } else { [] })
  }
}

// Whether this field is a reference that will get a stand-in, unless it has a sole parent.
fn Attempt.leads_to_stand_in(self, place: Place, field: Field) -> Bool {
  field.parent is some(key)
    and field.default is none
    and not @draft.is_tied(place, field)
    and @draft.waiting_for(place).all(waiting => waiting.table != key.table)
}

// Gives a record the defaults of those of these fields that go ahead, if there's room for them.
// `coming` are the ties that are about to join it to a stand-in, whose defaults count too.
fn Attempt.insist(edit self, place: Place, fields: [Field], coming: [Tie] = [])
    fails Stuck | Restart {
  due = fields.filter(field => @goes_ahead(place, field))
  if due.is_empty() { return }
  demand = @demand(place) else return
  for field in due.sorted_by(field => (@rank(place, field), invent.variety(field.kind))) {
    cell = Cell { place, field: field.name }
    if not @draft.lacks(place, field) or @barred.has(cell) or @awaits_sole_parent(place, field) {
      continue
    }

    above =
      coming.filter(tie => tie.child == cell.column() and @schema.field(tie.parent).is_required)
    if @try_defaults(cell, above.map(tie => tie.parent)) {
      _ = @demands.get_or_insert(place, demand)
    } else {
      @barred.extend(@draft.ties.group(cell))
    }
  }
}

// Where two defaults compete, they keep the order that they have when neither goes ahead.
fn Attempt.rank(self, place: Place, field: Field) -> Int {
  if @draft.is_tied(place, field) { 1 } else if field.parent is none { 2 } else { 0 }
}

// One of the person's records isn't an invented value, so a default that waits for that still does.
fn Attempt.awaits_sole_parent(self, place: Place, field: Field) -> Bool {
  table = @schema.tables[place.table]
  is_tied = @draft.is_tied(place, field)
  (is_tied or field.parent is none) and @draft.missing(place).any(other => {
    other != field
      and ((not is_tied and table.has_rule_on(other))
        or @schema.carries_tie(table.name, other.name))
      and parent_search.has_sole_parent(@draft, place, other)
  })
}

// Gives a field the first default that will do, of its group's and those of the columns `above`.
// Returns whether there was one.
fn Attempt.try_defaults(edit self, cell: Cell, above: [Column]) -> Bool fails Stuck | Restart {
  place = cell.place
  field = copy @schema.field(cell.column())
  if field.parent is not none { return @take_default(@draft.need(place, field), above) }
  others = @draft.to_invent(place).filter(other => other != field)
  columns = Set.of(@draft.ties.group(cell).map(member => member.column()) + above)
  for (_, value) in @defaults_among(columns.keys()) {
    if not @draft.sheets[place.table].has_room_for(place.index, field, value, others, :all_values) {
      continue
    }

    if @draft.put_if_it_fits(cell, value) { return true }
  }

  false
}

// A record's claim to have its defaults ahead of its other values.
pub data Demand { index: Size, situation: Situation }

// Returns none if the record lacks no default that goes ahead, or has had to drop its demand.
fn Attempt.demand(self, place: Place) -> Demand? {
  missing = @draft.missing(place)
  if not missing.any(field => @goes_ahead(place, field)) { return none }
  situation = @draft.sheets[place.table].situation(@draft.record(place), missing)
  demand = Demand { index: place.index, situation }
  if @has_dropped(demand) { none } else { demand }
}

// Each demand that's dropped costs an attempt, so a table's are all dropped once about this many of
// its records have been mended in vain.
const max_redone = 50_000

// Where one record had to drop its demand, so do later ones in the same situation.
fn Attempt.has_dropped(self, demand: Demand) -> Bool {
  table = demand.situation.table
  count = @tactics.priority.denied.count(other => other.situation.table == table)
  count * @draft.sheets[table].records.size >= max_redone
    or @tactics.priority.denied.any(
      other => other.index <= demand.index and other.situation == demand.situation
    )
}

// Returns a priority that demands less, if a default that went ahead may be why this field is
// stuck.
fn Attempt.relent(self, stuck: Stuck) -> Priority? {
  for place in @draft.involved(stuck) {
    if @demands.get(place) is some(demand) {
      return Priority { ..@tactics.priority, denied: @tactics.priority.denied + [demand] }
    }
  }

  if @demands.is_empty() or not @tactics.priority.is_over_other_records { return none }
  Priority { ..@tactics.priority, is_over_other_records: false }
}
