// Begins the mending again, in another way, when an attempt is stuck.
part of draft

// How many retries in a row may get no further. Where there are simply too few values, they would
// go on until every record had had a turn.
const max_retries = 10

// Where an attempt was stuck, and how many fields under unique rules were still open.
data Setback { stuck: Stuck, open: Int }

// How an attempt goes about its choices.
data Tactics {
  closes_on_namers: Bool = true,  // whether a circle may close on the record that named a parent
  heeds_defaults: Bool = true,    // whether a record's values are invented around its defaults
  ahead: Set<Column> = Set(),     // those whose defaults go ahead of a record's invented parents
  learns: Bool = false,           // whether an attempt that's stuck may change those below
  insists_early: Bool = true,     // whether those defaults go ahead of other records' values too
  dropped: List<Demand> = [],     // the records that were stuck when theirs went ahead
  shortages: List<Place> = [],    // the stand-ins that couldn't be completed, one for each table
  patient: Set<Text> = Set(),     // the tables whose spare references wait for all the others
}

// The attempts at one file, and what those that were stuck suggest about other tactics.
type Attempts {
  outline: read Outline,
  standings: read Standings,
  has_namers: Bool = false,   // whether any could close a circle on the record that named a parent
  has_steered: Bool = false,  // whether any passed over values to keep a default
  has_spare: Bool = false,    // whether a spare reference had to do with any since the last lesson
}

fn with_standings(outline: Outline, tactics: Tactics) -> Completion fails Stuck | InDoubt | Clash {
  // A default's parent is supplied first, but only the mending shows whether any record takes it.
  var standings = Standings()
  loop {
    var attempts = Attempts { outline, standings }
    return attempts.with_lessons(tactics) catch Rethink { target, standing } {
      // The others may have been named only for the sake of a parent that's now withheld.
      if standing == :withheld { standings.retain((_, earlier) => earlier == :withheld) }
      standings[target] = standing
      continue
    }
  }
}

// The schema's order of references is kept for as long as it works.
fn Attempts.with_lessons(edit self, tactics: Tactics) -> Completion {
  @with_steering(tactics) catch Stuck(first) {
    if tactics.learns or not @has_spare { fail first }
    @with_circles(Tactics { ..tactics, learns: true }) catch Stuck(last) {
      // If the last has nothing to do with a spare reference, it's the real obstacle.
      fail if @has_spare { first } else { last }
    }
  }
}

// Keeping one record's default may take the only values that suit another.
fn Attempts.with_steering(edit self, tactics: Tactics) -> Completion {
  @with_circles(tactics) catch Stuck(stuck) {
    if not @has_steered { fail stuck }
    @with_circles(Tactics { ..tactics, heeds_defaults: false })
  }
}

// Closing one circle on a record that named a parent may take what another circle needs.
fn Attempts.with_circles(edit self, tactics: Tactics) -> Completion {
  @with_retries(tactics) catch Stuck(stuck) {
    if not @has_namers or not tactics.closes_on_namers { fail stuck }
    @with_retries(Tactics { ..tactics, closes_on_namers: false })
  }
}

fn Attempts.with_retries(edit self, first_tactics: Tactics) -> Completion
    fails Stuck | InDoubt | Clash | Rethink {
  // A record may be stuck only because others took its values, so it gets one turn at going first.
  var favored = List<Stuck>(), furthest: Setback? = none, retries = 0
  var tactics = first_tactics
  loop {
    var draft = Draft {
      schema: @outline.schema,
      written: @outline.written,
      outline: @outline,
      tactics,
      ties: Ties(@outline.schema, @outline.written),
      standings: @standings,
    }

    return draft.attempt(favored.map(stuck => stuck.place())) catch Stuck(stuck) {
      if draft.needed_by.any((parent, _) => not draft.is_stand_in(parent)) { @has_namers = true }
      if draft.has_steered { @has_steered = true }
      if draft.has_spare(stuck) { @has_spare = true }
      if tactics.learns and draft.lesson(stuck) is some(wiser) {
        (tactics, favored, furthest, @has_spare) = (wiser, [], none, false)
        continue
      }

      var setback = Setback { stuck, open: draft.count_open() }
      if furthest is some(earlier) and earlier.open <= setback.open {
        setback = earlier
        retries += 1
      } else {
        retries = 0
      }

      if favored.has(stuck) or retries == max_retries { fail setback.stuck }
      furthest = setback
      favored.push(stuck)
      continue
    }
  }
}

// The record that's stuck, and those that it was created for.
fn Draft.involved(self, stuck: Stuck) -> List<Place> {
  [stuck.place()] + @waiting_for(stuck.place())
}

// Returns tactics that might get past this field. Each lesson can be learned only once.
fn Draft.lesson(self, stuck: Stuck) -> Tactics? {
  // Patience can cost a record its sole parent, which a default isn't worth.
  @note_shortages(stuck)
    else if @tactics.ahead.is_empty() { @add_patience(stuck) } else { @relent(stuck) }
}

// A reference is spare if it's untied, carries no tie and shares a unique rule with another field.
// A new parent for it keeps that rule whatever the others are, so it's best chosen after them.
fn Draft.spares(self, name: Str) -> List<Field> {
  table = @schema.tables[name]
  table.fields.values().filter(field => {
    field.parent is not none
      and table.unique.any(rule => rule.size > 1 and rule.has(field.name))
      and not @schema.is_tied(name, field.name)
      and not @schema.carries_tie(name, field.name)
  })
}

// Whether choosing a spare reference later might have kept this field from being stuck.
fn Draft.has_spare(self, stuck: Stuck) -> Bool {
  @involved(stuck).any(place => not @spares(place.table).is_empty() or @is_avoidable(place))
}

// Whether the record is a stand-in, and some reference to its table shares a rule with a spare one.
fn Draft.is_avoidable(self, place: Place) -> Bool {
  @is_stand_in(place) and @outline.columns.any(column => {
    field = @schema.field(column)
    field.parent?.table == place.table and @spares(column.table).any(spare => {
      spare != field and @schema.tables[column.table].has_rule_on_both(field, spare)
    })
  })
}

// The stand-in that's nearest to the trouble goes first, and those that only needed it go last.
fn Draft.note_shortages(self, stuck: Stuck) -> Tactics? {
  var shortages = @tactics.shortages
  for at, place in @involved(stuck).filter(place => @is_avoidable(place)) {
    if shortages.any(known => known.table == place.table) { continue }
    shortages.insert(if at == 0 { 0 } else { shortages.size }, place)
  }

  if shortages == @tactics.shortages { none } else { Tactics { ..@tactics, shortages } }
}

// References to tables that run short are chosen first, starting with those that already have.
fn Draft.urgency(self, field: Field) -> (Bool, Int) {
  shortages = @tactics.shortages
  at = shortages.find_where(known => known.table == field.parent?.table)
    else return (true, shortages.size)
  (@sheets[shortages[at].table].records.size < shortages[at].index, at)
}

fn Draft.add_patience(self, stuck: Stuck) -> Tactics? {
  var patient = @tactics.patient
  for place in @involved(stuck) {
    if not @spares(place.table).is_empty() { patient.add(place.table) }
  }

  if patient == @tactics.patient { none } else { Tactics { ..@tactics, patient } }
}

// Whether the reference waits until its record is finished, even for a default or a sole parent.
fn Draft.goes_last(self, child: Place, field: Field) -> Bool {
  @tactics.patient.has(child.table) and @spares(child.table).has(field)
}
