// Supplies the parents that written references name, and those of the defaults that are known to be
// taken. These are the first records to be created.
import ../fixture { Place, Record }
import ../schema { Column, Default }
import ../values { Value }
import ./default_parents { Decisions }
import ./draft { Draft }

// A reference names `value`, which no parent has, and the written record at `keyless` may be meant.
pub data InDoubt { key: Column, value: Value, keyless: Place }

pub fn InDoubt.message(self) -> Text {
  "can't tell which record of {@key.table} has {@key.field} = {@value.json}, "
    + "as {@keyless.label()} has no {@key.field}: write the keys in"
}

// For one key, the values that are named and that no record has, by their identities.
data Wanted {
  values: Map<Text, Value> = Map(),
  namers: Map<Text, List<Place>> = Map(),  // the records that name each under a unique rule
}

pub fn supply(edit draft: Draft, decisions: Decisions, closes_on_namers: Bool) fails InDoubt {
  // A new parent's key may be a reference too, so the keys that lead furthest go first.
  for key in reverse copy draft.survey.by_depth {
    if not draft.survey.keys.has(key) { continue }
    wanted = reserve_wanted(edit draft, key, decisions)
    if not wanted.values.is_empty() { give_parents(edit draft, key, wanted, closes_on_namers) }
  }
}

// Finds what's wanted of this key. No missing key that's named is ever invented, even if it isn't
// wanted, since a test may rely on a marked record's reference leading nowhere.
fn reserve_wanted(edit draft: Draft, key: Column, decisions: Decisions) -> Wanted {
  var wanted = Wanted {}
  references = draft.survey.columns.filter(column => draft.schema.field(column).parent == key)
  for column in references {
    field = draft.schema.field(column)
    is_under_rule = draft.schema.tables[column.table].has_rule_on(field)
    for index, record in copy draft.sheets[column.table].records {
      identity = record.identity(field) else {
        if not record.cells.has(column.field) { wanted.add_default(edit draft, column, decisions) }
        continue
      }

      if draft.sheets[key.table].is_used(key.field, identity) { continue }
      draft.reserve(key, identity)
      value = record.cells[column.field]
      if record.is_marked(draft.schema) or not field.kind.accepts(value) { continue }
      if not wanted.values.has(identity) { wanted.values[identity] = value }
      if is_under_rule {
        wanted.namers.get_or_insert(identity, []).push(Place { table: column.table, index })
      }
    }
  }

  // These are for records that have yet to be created.
  for column in references { wanted.add_default(edit draft, column, decisions) }
  wanted
}

// Wants the column's default if its parent is to be created, and reserves it if that's withheld.
fn Wanted.add_default(edit self, edit draft: Draft, column: Column, decisions: Decisions) {
  Default { key, value, identity, .. } = copy draft.survey.defaults.get(column) else return
  decision = decisions.get((key, identity)) else return
  if draft.sheets[key.table].is_used(key.field, identity) { return }
  draft.reserve(key, identity)
  if decision == :create and not @values.has(identity) { @values[identity] = value }
}

// If just one key is wanted and just one record lacks it, that's the parent. Otherwise each is
// created.
fn give_parents(edit draft: Draft, key: Column, wanted: Wanted, closes_on_namers: Bool)
    fails InDoubt {
  field = draft.schema.field(key)
  keyless =
    draft.unmarked().filter(place => place.table == key.table and draft.missing(place).has(field))

  // The others were created just now, for another key, so the person can't have meant them.
  // If they have tied fields, the children that name the two keys might not agree.
  written = keyless.filter(place => draft.is_written(place))
  has_ties = draft.schema.has_tied_field(key.table)
  candidates = if written.is_empty() and not has_ties { keyless[..] } else { written[..] }
  if candidates is [parent] and wanted.values.values() is [value] {
    return draft.add(parent, key.field, value, is_invented: false)
  }

  if written.first() is some(parent) {
    fail InDoubt { key, value: wanted.values.values()[0], keyless: parent }
  }

  for identity, value in wanted.values {
    // A circle with a reference that's under no rule can end on a shared stand-in instead.
    var namer: Place? = none
    if closes_on_namers and wanted.namers.get(identity) is some([child]) { namer = child }
    _ = draft.create(key.table, Record { cells: Map.of_pairs([(key.field, value)]) }, namer)
  }
}
