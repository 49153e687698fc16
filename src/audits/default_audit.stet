// The promises about a reference's default, and their checks.
part of parent_audit

pub spec fn honors_defaults(change: Change) -> Bool {
  opaque

  every default in change.defaults {
    change.schema.tables.get(default.column.table) is some(table)
      and table.fields.get(default.column.field) is some(field)
      and honors_default(Reference { change, table, field, key: default.key }, default)
  }
}

spec fn honors_default(reference: Reference, default: Default) -> Bool {
  opaque

  is_taken_unless_barred(reference, default) and every child in 0..reference.children().size {
    reference.is_spelled_alike(child, default)
      and (has_unmarked_parent(reference, default) or not reference.takes_default(child))
      and (has_parent(reference, default) or not reference.is_owed_default(child))
  }
}

// Where the default's parent is there, an untied reference goes elsewhere only if that's barred.
spec fn is_taken_unless_barred(reference: Reference, default: Default) -> Bool {
  opaque

  every parent in 0..reference.parents().size {
    if reference.is_unmarked_parent(parent, default) {
      every child in 0..reference.children().size {
        not reference.passes_default_by(child) or is_barred(reference, child, parent, :all_values)
      }
    }
  }
}

spec fn has_parent(reference: Reference, default: Default) -> Bool {
  any parent in 0..reference.parents().size { reference.key_in(parent) == default.identity }
}

spec fn has_unmarked_parent(reference: Reference, default: Default) -> Bool {
  any parent in 0..reference.parents().size { reference.is_unmarked_parent(parent, default) }
}

fn Reference.is_unmarked_parent(self, parent: Size, default: Default) -> Bool {
  @key_in(parent) == default.identity and not @parents()[parent].is_marked(@change.schema)
}

fn Reference.is_tied(self) -> Bool { @change.schema.is_tied(@column()) }

// Whether the child was given the default, and not as a copy or as a key that references name.
fn Reference.takes_default(self, child: Size) -> Bool {
  cell = Cell(@column(), child)
  @change.has_default(cell)
    and not @change.groups.is_copy(cell)
    and @children()[child].identity(@field) is some(identity)
    and not @change.named.is_wanted(@column(), identity)
}

fn Reference.is_spelled_alike(self, child: Size, default: Default) -> Bool {
  @is_tied()
    or not @takes_default(child)
    or @children()[child].cells.get(@field.name) == default.value
}

fn Reference.passes_default_by(self, child: Size) -> Bool {
  not @is_tied() and @picked_by(child) is not none
}

// Whether one of the person's records lacked the reference, and no unique rule or tie has a say.
fn Reference.is_owed_default(self, child: Size) -> Bool {
  child < @change.was(@table.name).size
    and @passes_default_by(child)
    and not @table.has_rule_on(@field)
    and not @change.schema.carries_tie(@column())
}

pub fn check_defaults(change: Change) -> Bool {
  claim if result { honors_defaults(change) }

  for default in change.defaults {
    table = change.schema.tables[default.column.table]
    reference = Reference {
      change,
      table,
      field: table.fields[default.column.field],
      key: default.key,
    }

    if not check_default(reference, default) { return false }
  }

  true
}

fn check_default(reference: Reference, default: Default) -> Bool {
  claim if result { honors_default(reference, default) }

  count = reference.parents().size
  is_held = any parent in 0..count { reference.key_in(parent) == default.identity }
  is_held_unmarked = any parent in 0..count { reference.is_unmarked_parent(parent, default) }
  check_taken(reference, default) and every child in 0..reference.children().size {
    reference.is_spelled_alike(child, default)
      and (is_held_unmarked or not reference.takes_default(child))
      and (is_held or not reference.is_owed_default(child))
  }
}

fn check_taken(reference: Reference, default: Default) -> Bool {
  claim if result { is_taken_unless_barred(reference, default) }

  lookup = Lookup(reference)
  for parent in 0..reference.parents().size {
    if not reference.is_unmarked_parent(parent, default) { continue }
    for child in 0..reference.children().size {
      if reference.passes_default_by(child)
          and not check_barred(reference, lookup, child, parent, :all_values) {
        return false
      }
    }
  }

  true
}
