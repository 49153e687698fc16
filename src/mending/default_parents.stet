// Whether the key that a reference's default names has a parent, and whether to create one. That
// has to be done before anything is chosen, but only if some record is going to take the default,
// so an attempt that finds otherwise is begun again.
import ../fixture { Cell, Place }
import ../schema { Column, Default, Target }
import ./draft { Draft }

// For a default whose key no record had. Its parent is created, as a record was about to take it,
// or else withheld, and then no record is given its key.
pub type Decision = create | withhold
pub type Decisions = Map<Target, Decision>

// The mending has to begin again, with this decision.
pub data Restart { target: Target, decision: Decision }

// Who has the key that a default names, among the records that the person wrote or named.
type KeyOwner = nobody | only_marked | unmarked

pub type DefaultParents {
  pub readonly decisions: read Decisions,
  key_owners: Map<Column, KeyOwner> = Map(),         // for each default
  pub readonly created: Map<Target, Place> = Map(),  // the new records that have a default's key
}

pub fn DefaultParents.new(decisions: Decisions) -> DefaultParents { DefaultParents { decisions } }

// This comes before any key is invented or copied, since neither settles which record is meant.
pub fn DefaultParents.locate(edit self, draft: Draft) {
  for column, default in draft.survey.defaults {
    table = default.key.table
    field = draft.schema.field(default.key)
    records = draft.sheets[table].records
    owners = records.filter(parent => parent.identity(field) == default.identity)
    first = records.find_where(parent => parent.identity(field) == default.identity)
    if first is some(index) and not draft.is_written(Place { table, index }) {
      @created[default.target()] = Place { table, index }
    }

    @key_owners[column] = if owners.is_empty() {
      :nobody
    } else if owners.all(parent => parent.is_marked(draft.schema)) {
      :only_marked
    } else {
      :unmarked
    }
  }
}

// Whether the record was created with a default's key.
pub fn DefaultParents.has(self, place: Place) -> Bool {
  @created.any((_, parent) => parent == place)
}

// The defaults that might do for references that get one value, in the schema's order. `above` are
// columns that they're about to be tied to.
pub fn DefaultParents.usable_defaults(
  self,
  draft: Draft,
  group: [Cell],
  above: [Column] = [],
) -> List<Default> {
  draft.survey.defaults.values().filter(default => {
    (above.has(default.column) or group.any(cell => cell.column() == default.column))
      and match @key_owners[default.column] {
        :nobody => not @decisions.has(default.target())
        :only_marked => false
        :unmarked => true
      }
  })
}

// A record is about to take this default, so it needs its parent.
pub fn DefaultParents.restart_if_missing(self, default: Default) fails Restart {
  if @key_owners[default.column] == :nobody {
    fail Restart { target: default.target(), decision: :create }
  }
}

// Checks that a finished draft has just the parents that its defaults need. One may have given way
// to a tie with its parent, or that parent may have changed which records are created. And a tied
// reference may have copied an invented key that happens to be its default.
pub fn DefaultParents.confirm(self, draft: Draft) fails Restart {
  if @decisions.is_empty() and not @key_owners.any((_, owner) => owner == :nobody) { return }
  taken = taken_targets(draft)
  for target, decision in @decisions {
    if decision == :create and not taken.has(target) {
      fail Restart { target, decision: :withhold }
    }
  }

  for _, default in draft.survey.defaults {
    target = default.target()
    if taken.has(target) and not @decisions.has(target) { @restart_if_missing(default) }
  }
}

// The defaults that were added to the person's records, or to those that references lead to from
// them. A parent that only takes its own default isn't needed.
fn taken_targets(draft: Draft) -> Set<Target> {
  var unreached = Map<Target, Place>(), taken = Set<Target>()
  for key in draft.survey.keys {
    records = draft.sheets[key.table].records
    for index in draft.survey.written[key.table].size..records.size {
      identity = records[index].identity(draft.schema.field(key)) else continue
      unreached[(key, identity)] = Place { table: key.table, index }
    }
  }

  var ahead = draft.unmarked().filter(place => draft.is_written(place))
  while ahead.pop() is some(place) {
    for name, field in draft.schema.tables[place.table].fields {
      key = field.parent else continue
      identity = draft.record(place).identity(field) else continue
      if unreached.swap_remove((key, identity)) is some(parent) { ahead.push(parent) }
      default = draft.survey.defaults.get(Column { table: place.table, field: name }) else continue
      if identity == default.identity and not draft.ties.is_written(place, name) {
        taken.add(default.target())
      }
    }
  }

  taken
}
