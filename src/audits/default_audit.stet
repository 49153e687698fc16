// The promises about a reference's default, and a check of them that runs before any file is saved.
import ../fixture { Cell }
import ../schema { Default }
import ./change { Change }
import ./picks { Reference, RuleIndex, check_barred, is_barred }

pub spec fn keeps_promises(change: Change) -> Bool {
  opaque

  every default in change.defaults {
    change.schema.tables.get(default.column.table) is some(table)
      and table.fields.get(default.column.field) is some(field)
      and honors_default(Reference { change, table, field, key: default.key }, default)
  }
}

spec fn honors_default(reference: Reference, default: Default) -> Bool {
  opaque

  is_taken_unless_barred(reference, default) and every child in 0..reference.children().size {
    is_spelled_alike(reference, child, default)
      and (has_unmarked_parent(reference, default) or not takes_default(reference, child))
      and (has_parent(reference, default) or not is_owed_default(reference, child))
  }
}

// Where the default's parent is there, an untied reference goes elsewhere only if that's barred.
spec fn is_taken_unless_barred(reference: Reference, default: Default) -> Bool {
  opaque

  every parent in 0..reference.parents().size {
    if is_unmarked_parent(reference, parent, default) {
      every child in 0..reference.children().size {
        not passes_default_by(reference, child) or is_barred(reference, child, parent, :all_values)
      }
    }
  }
}

spec fn has_parent(reference: Reference, default: Default) -> Bool {
  any parent in 0..reference.parents().size { reference.key_in(parent) == default.identity }
}

spec fn has_unmarked_parent(reference: Reference, default: Default) -> Bool {
  any parent in 0..reference.parents().size { is_unmarked_parent(reference, parent, default) }
}

fn is_unmarked_parent(reference: Reference, parent: Size, default: Default) -> Bool {
  reference.key_in(parent) == default.identity
    and not reference.parents()[parent].is_marked(reference.change.schema)
}

fn is_tied(reference: Reference) -> Bool { reference.change.schema.is_tied(reference.column()) }

// Whether the child was given the default, and not as a copy or as a key that references name.
fn takes_default(reference: Reference, child: Size) -> Bool {
  cell = Cell(reference.column(), child)
  reference.change.has_default(cell)
    and not reference.change.groups.is_copy(cell)
    and reference.children()[child].identity(reference.field) is some(identity)
    and not reference.change.named.is_wanted(reference.column(), identity)
}

fn is_spelled_alike(reference: Reference, child: Size, default: Default) -> Bool {
  is_tied(reference)
    or not takes_default(reference, child)
    or reference.children()[child].cells.get(reference.field.name) == default.value
}

fn passes_default_by(reference: Reference, child: Size) -> Bool {
  not is_tied(reference) and reference.picked_by(child) is not none
}

// Whether one of the person's records lacked the reference, and no unique rule or tie has a say.
fn is_owed_default(reference: Reference, child: Size) -> Bool {
  child < reference.change.was(reference.table.name).size
    and passes_default_by(reference, child)
    and not reference.table.has_rule_on(reference.field)
    and not reference.change.schema.carries_tie(reference.column())
}

pub fn passes(change: Change) -> Bool {
  claim if result { keeps_promises(change) }

  for default in change.defaults {
    table = change.schema.tables[default.column.table]
    reference = Reference {
      change,
      table,
      field: table.fields[default.column.field],
      key: default.key,
    }

    if not check_default(reference, default) { return false }
  }

  true
}

fn check_default(reference: Reference, default: Default) -> Bool {
  claim if result { honors_default(reference, default) }

  count = reference.parents().size
  is_held = any parent in 0..count { reference.key_in(parent) == default.identity }
  is_held_unmarked = any parent in 0..count { is_unmarked_parent(reference, parent, default) }
  check_taken(reference, default) and every child in 0..reference.children().size {
    is_spelled_alike(reference, child, default)
      and (is_held_unmarked or not takes_default(reference, child))
      and (is_held or not is_owed_default(reference, child))
  }
}

fn check_taken(reference: Reference, default: Default) -> Bool {
  claim if result { is_taken_unless_barred(reference, default) }

  by_rule = RuleIndex(reference)
  for parent in 0..reference.parents().size {
    if not is_unmarked_parent(reference, parent, default) { continue }
    for child in 0..reference.children().size {
      if passes_default_by(reference, child)
          and not check_barred(reference, by_rule, child, parent, :all_values) {
        return false
      }
    }
  }

  true
}
