// The promises about a mended file's values, and a check of them that runs before any file is
// saved. It compares the records that are read from the two texts, and knows nothing of how they
// were mended.
import ../fixture { Record, Tables }
import ../schema { Field, Schema, Table }

pub spec fn keeps_promises(schema: Schema, before: Tables, after: Tables) -> Bool {
  opaque

  every name, table in schema.tables {
    before.get(name) is some(was)
      and after.get(name) is some(now)
      and table_keeps_promises(schema, table, was, now, after)
  }
}

spec fn table_keeps_promises(
  schema: Schema,
  table: Table,
  was: [Record],
  now: [Record],
  after: Tables,
) -> Bool {
  written_is_kept(schema, was, now)
    and every _, field in table.fields {
      is_filled(schema, field, was, now) and additions_resolve(field, was, now, after)
    }
    and every rule in table.unique { additions_are_unique(table, rule, was, now) }
}

// Each written value is in the same record with the same spelling, and marked records gain nothing.
spec fn written_is_kept(schema: Schema, was: [Record], now: [Record]) -> Bool {
  was.size <= now.size and every i in 0..was.size {
    (every name, value in was[i].cells { now[i].cells.get(name) == value })
      and (not was[i].is_marked(schema) or now[i] == was[i])
  }
}

spec fn was_written(was: [Record], index: Int, field: Text) -> Bool {
  0 <= index < was.size and was[index].cells.has(field)
}

// Only a record that a person marked lacks a required field, and every added value fits its type.
spec fn is_filled(schema: Schema, field: Field, was: [Record], now: [Record]) -> Bool {
  every i in 0..now.size {
    if now[i].cells.get(field.name) is some(value) {
      was_written(was, i, field.name) or field.kind.accepts(value)
    } else {
      not field.is_required or (i < was.size and was[i].is_marked(schema))
    }
  }
}

// Every added reference has the same value as some parent's key.
spec fn additions_resolve(field: Field, was: [Record], now: [Record], after: Tables) -> Bool {
  key = field.parent else return true
  parents = after.get(key.table) else return false
  every i in 0..now.size {
    if not was_written(was, i, field.name) and now[i].cells.get(field.name) is some(value) {
      field.kind.identity(value) is some(identity) and any parent in parents {
        parent.cells.get(key.field) is some(own) and field.kind.identity(own) == identity
      }
    }
  }
}

// If two records agree in all of a rule's fields, then a person wrote all those values in both.
spec fn additions_are_unique(table: Table, rule: [Text], was: [Record], now: [Record]) -> Bool {
  every i in 0..now.size {
    every j in 0..now.size {
      if i != j
          and now[i].combination(table, rule) is some(shared)
          and now[j].combination(table, rule) == shared {
        every name in rule { was_written(was, i, name) }
      }
    }
  }
}

pub fn passes(schema: Schema, before: Tables, after: Tables) -> Bool {
  claim if result { keeps_promises(schema, before, after) }

  for name, table in schema.tables {
    was = before.get(name) else return false
    now = after.get(name) else return false
    if not check_table(schema, table, was, now, after) { return false }
  }

  true
}

fn check_table(schema: Schema, table: Table, was: [Record], now: [Record], after: Tables) -> Bool {
  claim if result { table_keeps_promises(schema, table, was, now, after) }

  if not check_written(schema, was, now) { return false }
  for _, field in table.fields {
    if not check_filled(schema, field, was, now) { return false }
    if not check_references(field, was, now, after) { return false }
  }

  for rule in table.unique {
    if not check_unique(table, rule, was, now) { return false }
  }

  true
}

fn check_written(schema: Schema, was: [Record], now: [Record]) -> Bool {
  claim if result { written_is_kept(schema, was, now) }

  if now.size < was.size { return false }
  for i, record in was {
    if not record.cells.all((name, value) => now[i].cells.get(name) == value) { return false }
    if record.is_marked(schema) and now[i] != record { return false }
  }

  true
}

fn is_new(was: [Record], index: Size, field: Text) -> Bool {
  index >= was.size or not was[index].cells.has(field)
}

fn check_filled(schema: Schema, field: Field, was: [Record], now: [Record]) -> Bool {
  claim if result { is_filled(schema, field, was, now) }

  for i, record in now {
    if record.cells.get(field.name) is some(value) {
      if is_new(was, i, field.name) and not field.kind.accepts(value) { return false }
    } else if field.is_required and not (i < was.size and was[i].is_marked(schema)) {
      return false
    }
  }

  true
}

fn check_references(field: Field, was: [Record], now: [Record], after: Tables) -> Bool {
  claim if result { additions_resolve(field, was, now, after) }

  key = field.parent else return true
  parents = after.get(key.table) else return false
  var keys = Set<Text>()
  for parent in parents {
    invariant every identity in keys {
      any other in parents {
        other.cells.get(key.field) is some(own) and field.kind.identity(own) == identity
      }
    }

    own = parent.cells.get(key.field) else continue
    if field.kind.identity(own) is some(identity) { keys.add(identity) }
  }

  for i, record in now {
    if is_new(was, i, field.name) and record.cells.get(field.name) is some(value) {
      identity = field.kind.identity(value) else return false
      if not keys.has(identity) { return false }
    }
  }

  true
}

fn check_unique(table: Table, rule: [Text], was: [Record], now: [Record]) -> Bool {
  claim if result { additions_are_unique(table, rule, was, now) }

  // For each combination so far, whether a person wrote it in every record that has it.
  var is_written = Map<List<Text>, Bool>()
  for at, record in now {
    invariant every i in 0..at {
      if now[i].combination(table, rule) is some(seen) {
        is_written.get(seen) is some(flag)
          and (not flag or every name in rule { was_written(was, i, name) })
      }
    }

    invariant additions_are_unique(table, rule, was, now[..at])

    combination = record.combination(table, rule) else continue
    is_own = rule.all(name => not is_new(was, at, name))
    if is_written.get(combination) is some(are_others) and not (is_own and are_others) {
      return false
    }

    is_written[combination] = is_own
  }

  true
}
