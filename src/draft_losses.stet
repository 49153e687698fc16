// Wins back the defaults that were lost to invented values. Only the mending shows which are lost,
// so it's then done again with those going ahead, and a file that loses none is mended just once.
part of draft

// The records with all that they lack. `at_stake` has the columns whose defaults might have done
// better by going ahead.
data Completion { tables: Tables, cost: Cost = Cost {}, at_stake: Set<Column> = Set() }

// How many defaults were lost. Those of the person's records count first.
data Cost { of_written: Int = 0, of_created: Int = 0 }

Cost is Ordered

// Returns the records with all that they lack.
pub fn complete(schema: Schema, written: Tables) -> Tables fails Stuck | InDoubt | Clash {
  usual = with_standings(schema, written, Tactics {})
  var retried: Completion? = none, tactics = Tactics {}, at_stake = usual.at_stake
  while not tactics.ahead.has_all(at_stake) {
    tactics.ahead.add_all(at_stake)

    // No default is worth a refusal.
    again = with_standings(schema, written, tactics) catch _ { break }
    at_stake = again.at_stake
    retried = again
  }

  if retried is some(better) and better.cost < usual.cost { better.tables } else { usual.tables }
}

fn Draft.completion(self) -> Completion {
  var completion = Completion { tables: Tables() }
  for name, sheet in @sheets { completion.tables[name] = sheet.records }
  for column in @schema.columns() {
    losers = @losers(column)
    if losers.is_empty() { continue }
    of_written = losers.count(index => index < @written[column.table].size)
    completion.cost.of_written += of_written
    completion.cost.of_created += losers.size - of_written
    completion.at_stake.extend(@at_stake_with(column))
  }

  completion
}

// The records that lacked this field, and got neither its default nor a copy.
fn Draft.losers(self, column: Column) -> List<Size> {
  field = @schema.field(column)
  default = field.kind.identity(field.default else return [])
  var losers = List<Size>()
  for index, record in @sheets[column.table].records {
    cell = Cell(column, index)
    if @ties.is_written(cell.place, cell.field) or @ties.is_copy(cell) { continue }
    if record.identity(field) is some(identity) and identity != default { losers.push(index) }
  }

  losers
}

// The columns that should go ahead, now that this one has lost a default. There are none if only
// the person's values can have been in the way. Otherwise they include the defaults that compete
// with it, so that it doesn't win at their expense.
fn Draft.at_stake_with(self, column: Column) -> List<Column> {
  sheet = @sheets[column.table]
  field = @schema.field(column)
  paired = sheet.table.fields.values().filter(other => sheet.table.has_rule_on_both(field, other))
  if not paired.any(other => other != field and sheet.has_invented(other.name)) { return [] }
  paired.filter_map(other => other.default.map(_ => Column { ..column, field: other.name }))
}

fn Draft.goes_ahead(self, place: Place, field: Field) -> Bool {
  @tactics.ahead.has(Column { table: place.table, field: field.name })
}

// Gives a record the defaults that needn't wait, before values are invented for any other.
fn Draft.insist_early(edit self, place: Place) fails Stuck | Rethink {
  if not @tactics.insists_early or @tactics.ahead.is_empty() { return }
  table = @schema.tables[place.table]
  rivals = @missing(place).filter(field => field.parent is not none and field.default is not none)
  @insist(place, @to_invent(place).filter(field => {
    @stage_of(place, field) == :untied
      and not @must_wait(place, field)
      and not rivals.any(rival => table.has_rule_on_both(field, rival))
  }))
}

// Gives a record the defaults that it could lose by what's about to be chosen for this field, and
// so too the records that are to get the same value.
fn Draft.insist_before(edit self, place: Place, next: Field) fails Stuck | Rethink {
  if @tactics.ahead.is_empty() { return }
  for cell in @ties.group(Cell { place, field: next.name }) {
    table = @schema.tables[cell.place.table]
    tied = @schema.ties_through(table.name, cell.field).map(tie => tie.child.field)
    decided = (tied + [cell.field]).map(name => table.fields[name])
    @insist(cell.place, @missing(cell.place).filter(field => {
      not @is_tied(cell.place, field)
        and decided.any(other => other == field or table.has_rule_on_both(field, other))
    }))
  }
}

// Gives a record the defaults of those of these fields that go ahead, if there's room for them.
fn Draft.insist(edit self, place: Place, fields: [Field]) fails Stuck | Rethink {
  due = fields.filter(field => @goes_ahead(place, field))
  if due.is_empty() { return }
  demand = @demand(place) else return

  // Where two compete, the winner is the one that would have been otherwise.
  for field in due.sorted_by(field => (field.parent is none, invent.variety(field.kind))) {
    if not @lacks(place, field) or @awaits_sole_parent(place, field) { continue }
    if @try_default(place, field) and not @demands.has(place) { @demands[place] = demand }
  }
}

// One of the person's records isn't an invented value, so only a reference's default goes ahead of
// that.
fn Draft.awaits_sole_parent(self, place: Place, field: Field) -> Bool {
  table = @schema.tables[place.table]
  field.parent is none and @missing(place).any(other => {
    (table.has_rule_on_both(field, other) or @schema.carries_tie(table.name, other.name))
      and @has_sole_parent(place, other)
  })
}

fn Draft.has_sole_parent(self, place: Place, field: Field) -> Bool {
  field.parent is not none and @sole_parent(@need(place, field)) is not none
}

// Returns whether the field got its default.
fn Draft.try_default(edit self, place: Place, field: Field) -> Bool fails Stuck | Rethink {
  if field.parent is not none { return @take_default(@need(place, field)) }
  value = field.default else panic("only a default goes ahead")
  others = @to_invent(place).filter(other => other != field)
  if not @sheets[place.table].has_room_for(place.index, field, value, others, :all_values) {
    return false
  }

  entry = Entry { value, source: Cell { place, field: field.name }, is_invented: true }
  step = @ties.try_value(@sheets, entry) catch _ { return false }
  @ties.apply(step, edit @sheets)
  true
}

// A record's claim to have its defaults ahead of its other values.
data Demand { index: Size, situation: Situation }

// Returns none if the record lacks no default that goes ahead, or has had to drop its demand.
fn Draft.demand(self, place: Place) -> Demand? {
  missing = @missing(place)
  if not missing.any(field => @goes_ahead(place, field)) { return none }
  situation = @sheets[place.table].situation(@record(place), missing)
  demand = Demand { index: place.index, situation }
  if @tactics.has_dropped(demand) { none } else { demand }
}

// Where one record had to drop its demand, so do later ones in the same situation. Each costs an
// attempt, so after many the whole table does.
fn Tactics.has_dropped(self, demand: Demand) -> Bool {
  @dropped.count(other => other.situation.table == demand.situation.table) >= max_retries
    or @dropped.any(other => other.situation == demand.situation and other.index <= demand.index)
}

// Returns tactics that demand less, if a default that went ahead may be why this field is stuck.
fn Draft.relent(self, stuck: Stuck) -> Tactics? {
  for place in [stuck.place()] + @waiting_for(stuck.place()) {
    if @demands.get(place) is some(demand) {
      return Tactics { ..@tactics, dropped: @tactics.dropped + [demand] }
    }
  }

  if @demands.is_empty() or not @tactics.insists_early { return none }
  Tactics { ..@tactics, insists_early: false }
}
