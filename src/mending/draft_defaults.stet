// Gives references their defaults.
part of attempt

// What's been learned of a default whose key no record had. A named one gets its parent, as a
// record was about to take it. A withheld one gets none, and no record is given its key.
pub type Standing = named | withheld
pub type Standings = Map<Target, Standing>

// The mending has to begin again, knowing this.
pub data Rethink { target: Target, standing: Standing }

// Counts a named default among the keys that references want, and keeps a withheld one's free.
fn Attempt.want_default(edit self, column: Column, edit wanted: Map<Text, Value>) {
  Default { key, value, identity, .. } = copy @outline.defaults.get(column) else return
  standing = @standings.get((key, identity)) else return
  if @draft.sheets[key.table].is_used(key.field, identity) { return }
  @draft.reserve(key, identity)
  if standing == :named and not wanted.has(identity) { wanted[identity] = value }
}

// Who has the key that a default names, among the records that the person wrote or named.
type Holder = nobody | only_marked | unmarked

// This comes before any key is invented or copied, since neither settles which record is meant.
fn Attempt.find_holders(edit self) {
  for column, default in @outline.defaults {
    field = @schema.field(default.key)
    records = @draft.sheets[default.key.table].records
    holders = records.filter(parent => parent.identity(field) == default.identity)
    first = records.find_where(parent => parent.identity(field) == default.identity)
    if first is some(index) and index >= @outline.written[default.key.table].size {
      @default_parents[default.target()] = Place { table: default.key.table, index }
    }

    @holders[column] = if holders.is_empty() {
      :nobody
    } else if holders.all(parent => parent.is_marked(@schema)) {
      :only_marked
    } else {
      :unmarked
    }
  }
}

fn Attempt.is_default_parent(self, place: Place) -> Bool {
  @default_parents.any((_, parent) => parent == place)
}

// Gives a record its defaults before another choice can get in the way. A tied one has to wait, as
// a value of the person's may yet arrive.
fn Attempt.take_defaults(edit self, child: Place) {
  if @outline.defaults.is_empty() { return }
  for field in @draft.missing(child) {
    if field.parent is none or field.default is none or @draft.is_tied(child, field) { continue }
    if not @must_wait(child, field) { _ = @take_default(@draft.need(child, field)) }
  }
}

// The defaults that might do for references that get one value, in the schema's order.
fn Attempt.defaults_for(self, group: [Cell], above: [Column] = []) -> List<Default> {
  @outline.defaults.values().filter(default => {
    (above.has(default.column) or group.any(cell => cell.column() == default.column))
      and match @holders[default.column] {
        :nobody => not @standings.has(default.target())
        :only_marked => false
        :unmarked => true
      }
  })
}

// Returns whether the reference was added. It isn't if it has no default, or if that gives way.
// `above` are columns that it's about to be tied to.
fn Attempt.take_default(edit self, need: Need, above: [Column] = []) -> Bool {
  if @outline.defaults.is_empty() { return false }
  for default in @defaults_for(@draft.ties.group(need.cell()), above) {
    if not @draft.has_room(need, default.value) { continue }
    if @holders[default.column] == :nobody {
      fail Rethink { target: default.target(), standing: :named }
    }

    if not @draft.keeps_ties(need, default.value, :all_values) { continue }

    // It counts as invented, so that it singles out no parent for another record.
    @draft.put(need, default.value, is_invented: true)
    if copy @default_parents.get(default.target()) is some(parent) { @draft.agenda.release(parent) }
    return true
  }

  false
}

// Checks that the defaults that were named are just those that needed it. One may have given way
// to a tie with its parent, or that parent may have changed which records are created. And a tied
// reference may have copied an invented key that happens to be its default.
fn Attempt.check_standings(self) fails Rethink {
  if @standings.is_empty() and not @holders.any((_, holder) => holder == :nobody) { return }
  taken = @taken_targets()
  for target, standing in @standings {
    if standing == :named and not taken.has(target) { fail Rethink { target, standing: :withheld } }
  }

  for column, default in @outline.defaults {
    target = default.target()
    if @holders[column] == :nobody and taken.has(target) and not @standings.has(target) {
      fail Rethink { target, standing: :named }
    }
  }
}

// The defaults that were added to the person's records, or to those that references lead to from
// them. A parent that only takes its own default isn't needed.
fn Attempt.taken_targets(self) -> Set<Target> {
  var unreached = Map<Target, Place>(), taken = Set<Target>()
  for key in @outline.keys {
    records = @draft.sheets[key.table].records
    for index in @outline.written[key.table].size..records.size {
      identity = records[index].identity(@schema.field(key)) else continue
      unreached[(key, identity)] = Place { table: key.table, index }
    }
  }

  var ahead = @draft.unmarked().filter(place => place.index < @outline.written[place.table].size)
  while ahead.pop() is some(place) {
    for name, field in @schema.tables[place.table].fields {
      key = field.parent else continue
      identity = @draft.record(place).identity(field) else continue
      if unreached.swap_remove((key, identity)) is some(parent) { ahead.push(parent) }
      default = @outline.defaults.get(Column { table: place.table, field: name }) else continue
      if identity == default.identity and not @draft.ties.is_written(place, name) {
        taken.add(default.target())
      }
    }
  }

  taken
}
