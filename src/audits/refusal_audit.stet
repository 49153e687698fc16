// The only grounds on which a well-formed file may be refused. They're worked out from the schema
// and the written records alone, and know nothing of where the mending gave up.
import ../fixture { Cell, Place, Record, Tables, identities_in }
import ../schema { Column, Default, Schema }
import ./doubt_audit { count_lacking, has_doubtful_key, lacks }
import ./named_keys { NamedKeys }
import ./tie_groups { Fate, Groups, meets_key_or_tie }

// Whether the file is in doubt, counting among its references each default that some record might
// take. This allows a refusal, where doubt_audit.is_in_doubt demands one.
pub fn may_be_in_doubt(schema: Schema, written: Tables) -> Bool {
  has_doubtful_key(schema, written, NamedKeys(schema, written, defaults_in_play(schema, written)))
}

// The defaults that a written record lacks, or that a new parent would, however far up.
fn defaults_in_play(schema: Schema, written: Tables) -> List<Default> {
  named = NamedKeys(schema, written)
  var may_grow = Set<Text>()
  for column in schema.columns() {
    key = schema.field(column).parent else continue
    if named.count_wanted(key) + count_lacking(column, schema, written) > 0 {
      may_grow.add_all(tables_above(key.table, schema))
    }
  }

  schema.defaults().filter(default => {
    column = default.column
    is_due = schema.field(column).is_required or schema.keys().has(column)
    count_lacking(column, schema, written) > 0 or (is_due and may_grow.has(column.table))
  })
}

// By the written references, some missing field would have to equal two different written values,
// or would make two records the same under a unique rule.
pub fn has_contradiction(schema: Schema, written: Tables) -> Bool {
  tables = with_named_parents(schema, written)
  groups = Groups(schema, tables, cell => cell.value_in(tables) is not none)
  groups.has_contradiction() or schema.tables.any((name, table) => {
    table.unique.any(rule => must_repeat(name, rule, schema, tables, groups))
  })
}

// Whether two records are bound to agree in all of a rule's fields, and one lacks some of them.
fn must_repeat(table: Text, rule: [Text], schema: Schema, tables: Tables, groups: Groups) -> Bool {
  var is_whole = Map<List<Fate>, Bool>()
  for index, record in tables[table] {
    fates = rule.filter_map(field => {
      cell = Cell { place: Place { table, index }, field }
      groups.fate(cell) else Fate.known(try cell.identity_in(tables, schema))
    })

    if fates.size < rule.size { continue }
    has_all = rule.all(field => record.cells.has(field))
    if is_whole.get(fates) is some(had_all) and not (has_all and had_all) { return true }
    is_whole[fates] = has_all
  }

  false
}

// Supplies the keys that ties' references name. It's only right for a file that isn't in doubt.
fn with_named_parents(schema: Schema, written: Tables) -> Tables {
  var tables = written
  for tie in schema.ties {
    var present = identities_in(tie.key, schema, tables)
    var keyless = tables[tie.key.table][..written[tie.key.table].size].find_where(
      parent => lacks(parent, tie.key, schema)
    )
    for child in written[tie.child.table] {
      identity = child.sound_identity(schema.reference_of(tie)) else continue
      if child.is_marked(schema) or present.has(identity) { continue }
      present.add(identity)
      edit parents = tables[tie.key.table]
      index = keyless.take() else parents.size
      if index == parents.size { parents.push(Record { cells: Map() }) }
      parents[index].cells[tie.key.field] = child.cells[tie.reference.field]
    }
  }

  tables
}

// The file lacks something, and a circle may never close, a unique rule has few values or a tie is
// tight.
pub fn may_run_short(schema: Schema, written: Tables) -> Bool {
  named = NamedKeys(schema, written)
  columns = schema.columns()
  columns.any(column => named.count_wanted(column) + count_lacking(column, schema, written) > 0)
    and (columns.any(column => is_in_tight_circle(column, schema))
      or has_scarce_field(schema, written)
      or has_tight_tie(schema))
}

// Whether a tie may leave no way out, even by a new parent. A unique rule leaves one if any of its
// fields isn't tied, since a new record can differ from the others there.
fn has_tight_tie(schema: Schema) -> Bool {
  schema.ties.any(tie => meets_key_or_tie(tie, schema)) or schema.tables.any((name, table) => {
    table.unique.any(rule => rule.all(field => schema.is_tied(Column { table: name, field })))
  })
}

fn is_under_rule(column: Column, schema: Schema) -> Bool {
  schema.tables[column.table].has_rule_on(schema.field(column))
}

// Whether records that lack this reference may each need a stand-in of their own.
fn may_not_share(column: Column, schema: Schema) -> Bool {
  schema.tied_with(column).any(tied => is_under_rule(tied, schema)) or schema.carries_tie(column)
}

// A reference that leads back to its own table, and that can't be sure of sharing a stand-in.
// That's so if it may not share, or leads to a key that a stand-in doesn't get at once.
fn is_in_tight_circle(column: Column, schema: Schema) -> Bool {
  key = schema.field(column).parent else return false
  is_key_late = not schema.field(key).is_required or schema.field(key).parent is not none
  (may_not_share(column, schema) or is_key_late)
    and tables_above(key.table, schema).has(column.table)
}

// This table, and all that its references lead to.
fn tables_above(first: Text, schema: Schema) -> Set<Text> {
  var reached = Set<Text>(), ahead: List<Text> = [first]
  while ahead.pop() is some(table) {
    if reached.has(table) { continue }
    reached.add(table)
    ahead.append(schema.tables[table].fields.filter_map((_, field) => field.parent?.table))
  }

  reached
}

// A tied value has to keep clear of those in every table that shares it.
fn has_scarce_field(schema: Schema, written: Tables) -> Bool {
  var known = Map<Text, Int>()
  for column in schema.columns() {
    field = schema.field(column)
    if field.parent is not none or not is_under_rule(column, schema) { continue }
    var count = 0
    for tied in schema.tied_with(column) {
      count += most_records(tied.table, schema, written, edit known)
    }

    if not field.kind.has_more_values_than(count) { return true }
  }

  false
}

// How many records a table could need, counting a key that's kept free as one. Children share a
// stand-in unless a unique rule or a tie is in the way, so this ends if no circle is tight.
// `known` has the answers so far, since very many paths of references may lead to one table.
fn most_records(table: Text, schema: Schema, written: Tables, edit known: Map<Text, Int>) -> Int {
  if known.has(table) { return known[table] }
  var count: Int = written[table].size
  for column in schema.columns().filter(column => schema.field(column).parent?.table == table) {
    if schema.field(column).default is not none { count += 1 }
    count += if may_not_share(column, schema) {
      most_records(column.table, schema, written, edit known)
    } else {
      written[column.table].size + 1
    }
  }

  // The count can double with each table of a chain, but no table can outgrow a list.
  known[table] = min(count, Size.max_items())
  known[table]
}
