// Gives references their defaults.
part of draft

// What's been learned of a default whose key no record had. If it's named, a record takes it.
type Standing = named
type Standings = Map<Target, Standing>

// The mending has to begin again, knowing this.
data Rethink { target: Target, standing: Standing }

// Counts a named default among the keys that references want.
fn Draft.want_default(edit self, column: Column, edit wanted: Map<Text, Value>) {
  Default { key, value, identity, .. } = copy @defaults.get(column) else return
  if not @standings.has((key, identity)) or @sheets[key.table].is_used(key.field, identity) {
    return
  }

  @sheets[key.table].reserve(key.field, identity)
  if not wanted.has(identity) { wanted[identity] = value }
}

// Who has the key that a default names, among the records that the person wrote or named.
type Holder = nobody | only_marked | unmarked

// This comes before any key is invented or copied, since neither settles which record is meant.
fn Draft.find_holders(edit self) {
  for column, default in @defaults {
    field = @schema.field(default.key)
    holders = @sheets[default.key.table].records.filter(
      parent => parent.identity(field) == default.identity
    )
    @holders[column] = if holders.is_empty() {
      :nobody
    } else if holders.all(parent => parent.is_marked(@schema)) {
      :only_marked
    } else {
      :unmarked
    }
  }
}

// Gives a record its defaults before another choice can get in the way. A tied one has to wait, as
// a value of the person's may yet arrive.
fn Draft.take_defaults(edit self, child: Place) {
  if @defaults.is_empty() { return }
  for field in @missing(child) {
    if field.parent is none or field.default is none or @is_tied(child, field) { continue }
    if not @must_wait(child, field) { _ = @take_default(@need(child, field)) }
  }
}

// Whether the reference is tied, and it or one that it may come to be tied to has a default.
fn Draft.has_tied_default(self, column: Column) -> Bool {
  not @defaults.is_empty()
    and @schema.is_tied(column.table, column.field)
    and @schema.tied_with(column).any(tied => @defaults.has(tied))
}

// Of the defaults of references that get one value, the first in the schema.
fn Draft.first_default(self, group: [Cell]) -> Default? {
  for column, default in @defaults {
    if group.any(cell => cell.column() == column) { return default }
  }

  none
}

// Returns whether the reference was added. It isn't if it has no default, or if that gives way.
fn Draft.take_default(edit self, need: Need) -> Bool {
  if @defaults.is_empty() { return false }
  default = @first_default(@ties.group(need.cell())) else return false
  if not @has_room(need, default.value) { return false }
  match @holders[default.column] {
    :nobody => fail Rethink { target: default.target(), standing: :named }
    :only_marked => return false
    :unmarked => if not @keeps_ties(need, default.value, :all_values) { return false }
  }

  // It counts as invented, so that it singles out no parent for another record.
  @put(need, default.value, is_invented: true)
  true
}
