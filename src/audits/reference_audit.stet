// The promises about the references that a person wrote, and a check of them that runs before any
// file is saved.
import ../fixture { Record, key_of }
import ../schema { Column, Field }
import ./change { Change }

pub spec fn keeps_promises(change: Change) -> Bool {
  opaque

  every name, table in change.schema.tables {
    every _, field in table.fields {
      if field.parent is some(key) {
        every child in change.was(name) { is_served(change, field, key, child) }
      }
    }
  }
}

// A sound reference has a parent. No other gains one, unless a sound one wants the same.
spec fn is_served(change: Change, field: Field, key: Column, child: Record) -> Bool {
  value = child.cells.get(field.name) else return true
  identity = field.kind.identity(value) else return true
  parents = change.now(key.table)
  if not child.is_marked(change.schema) and field.kind.accepts(value) {
    any i in 0..parents.size { key_of(parents[i], field, key) == identity }
  } else {
    change.named.is_wanted(key, identity) or every i in 0..parents.size {
      key_of(parents[i], field, key) != identity or change.is_written(key.table, i, key.field)
    }
  }
}

pub fn passes(change: Change) -> Bool {
  claim if result { keeps_promises(change) }

  for name, table in change.schema.tables {
    for _, field in table.fields {
      key = field.parent else continue
      if not check_served(change, field, key, change.was(name)) { return false }
    }
  }

  true
}

fn check_served(change: Change, field: Field, key: Column, children: [Record]) -> Bool {
  claim if result {
    every child in children { is_served(change, field, key, child) }
  }

  parents = change.now(key.table)
  var keys = Set<Text>(), added = Set<Text>()
  for at, parent in parents {
    invariant every identity in keys {
      any i in 0..at { key_of(parents[i], field, key) == identity }
    }

    invariant every i in 0..at {
      if key_of(parents[i], field, key) is some(identity) {
        added.has(identity) or change.is_written(key.table, i, key.field)
      }
    }

    identity = key_of(parent, field, key) else continue
    keys.add(identity)
    if not change.is_written(key.table, at, key.field) { added.add(identity) }
  }

  for child in children {
    value = child.cells.get(field.name) else continue
    identity = field.kind.identity(value) else continue
    if not child.is_marked(change.schema) and field.kind.accepts(value) {
      if not keys.has(identity) { return false }
    } else if added.has(identity) and not change.named.is_wanted(key, identity) {
      return false
    }
  }

  true
}
