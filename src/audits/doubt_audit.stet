// Rule 9: a key that the person names is never handed to an invented parent while one of their
// records lacks that key. It takes three parts, as each catches what the others can't:
//
// - `is_in_doubt` says which files have to be refused, from the written references alone. Without
//   it, two records that lack their keys could be given the two that are wanted, by a guess.
// - `owners_are_kept` is about a file that isn't refused. Without it, the one key that's wanted
//   could go to a new record, and not to the one that lacked it.
// - `leaves_no_doubt` says both of these for a default. It has to judge by the mended file, since
//   only that shows which defaults were taken.
import ../fixture { Record, Tables }
import ../schema { Column, Default, Field, Schema }
import ./change { Change }
import ./named_keys { NamedKeys, keys_above }

// References want keys that no record has, some records lack that key, and it isn't one of each.
pub fn is_in_doubt(schema: Schema, written: Tables) -> Bool {
  has_doubtful_key(schema, written, NamedKeys(schema, written))
}

pub fn has_doubtful_key(schema: Schema, written: Tables, named: NamedKeys) -> Bool {
  schema.keys().any(key => {
    wanted = named.count_wanted(key)
    keyless = count_lacking(key, schema, written)
    wanted > 0 and keyless > 0 and wanted + keyless > 2
  })
}

pub fn count_lacking(column: Column, schema: Schema, written: Tables) -> Int {
  written[column.table].count(record => lacks(record, column, schema))
}

pub fn lacks(record: Record, column: Column, schema: Schema) -> Bool {
  not record.cells.has(column.field)
    and not record.is_marked(schema)
    and schema.field(column).is_required
}

pub spec fn keeps_promises(change: Change) -> Bool {
  opaque

  written_keys_are_kept(change.schema, change.before, change.after)
    and every default in change.defaults { leaves_no_doubt(change, default) }
}

spec fn written_keys_are_kept(schema: Schema, before: Tables, after: Tables) -> Bool {
  opaque

  every name, table in schema.tables {
    before.get(name) is some(was)
      and every _, field in table.fields { owners_are_kept(schema, field, was, before, after) }
  }
}

// No written reference leads to a new record, while an unmarked record lacked that required key.
spec fn owners_are_kept(
  schema: Schema,
  field: Field,
  was: [Record],
  before: Tables,
  after: Tables,
) -> Bool {
  key = field.parent else return true
  written = before.get(key.table) else return false
  parents = after.get(key.table) else return false
  if any parent in written { lacks_required(schema, parent, key) } {
    every i in written.size..parents.size {
      if parents[i].cells.get(key.field) is some(own)
          and field.kind.identity(own) is some(identity) {
        every child in was { child.identity(field) != identity }
      }
    }
  }
}

fn lacks_required(schema: Schema, record: Record, column: Column) -> Bool {
  table = schema.tables.get(column.table) else return false
  table.fields.get(column.field)?.is_required == true
    and not record.is_marked(schema)
    and not record.cells.has(column.field)
}

// If a default that's taken wants a key, a record of the person's that lacked one gets it, and no
// other key is wanted there. So there's at most one such record, since the key is unique.
spec fn leaves_no_doubt(change: Change, default: Default) -> Bool {
  opaque

  every key in keys_above(default.column, change.schema) {
    every index in 0..change.was(key.table).size { is_beyond_doubt(change, default, key, index) }
  }
}

fn is_beyond_doubt(change: Change, default: Default, key: Column, index: Size) -> Bool {
  field = change.schema.tables.get(key.table)?.fields.get(key.field) else return false
  record = change.was(key.table).get(index) else return false
  mended = change.now(key.table).get(index) else return false
  if not field.is_required or record.cells.has(key.field) or record.is_marked(change.schema) {
    return true
  }

  not change.named.is_wanted(key, default.identity)
    or (change.named.count_wanted(key) == 1 and mended.identity(field) == default.identity)
}

pub fn passes(change: Change) -> Bool {
  claim if result { keeps_promises(change) }

  check_written_keys(change.schema, change.before, change.after)
    and change.defaults.all(default => check_doubt(change, default))
}

fn check_written_keys(schema: Schema, before: Tables, after: Tables) -> Bool {
  claim if result { written_keys_are_kept(schema, before, after) }

  for name, table in schema.tables {
    was = before.get(name) else return false
    for _, field in table.fields {
      if not check_owners(schema, field, was, before, after) { return false }
    }
  }

  true
}

fn check_owners(
  schema: Schema,
  field: Field,
  was: [Record],
  before: Tables,
  after: Tables,
) -> Bool {
  claim if result { owners_are_kept(schema, field, was, before, after) }

  key = field.parent else return true
  written = before.get(key.table) else return false
  parents = after.get(key.table) else return false
  if not written.any(parent => lacks_required(schema, parent, key)) { return true }

  var named = Set<Text>()
  for at, child in was {
    invariant every i in 0..at {
      if was[i].identity(field) is some(seen) { named.has(seen) }
    }

    if child.identity(field) is some(identity) { named.add(identity) }
  }

  for i in written.size..parents.size {
    own = parents[i].cells.get(key.field) else continue
    if field.kind.identity(own) is some(identity) and named.has(identity) { return false }
  }

  true
}

fn check_doubt(change: Change, default: Default) -> Bool {
  claim if result { leaves_no_doubt(change, default) }

  for key in keys_above(default.column, change.schema) {
    for index in 0..change.was(key.table).size {
      if not is_beyond_doubt(change, default, key, index) { return false }
    }
  }

  true
}
