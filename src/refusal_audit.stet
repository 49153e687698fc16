// The only grounds on which a well-formed file may be refused. They're worked out from the schema
// and the written records alone, and know nothing of where the mending gave up.
import ./fixture { Tables }
import ./named_keys { NamedKeys }
import ./schema { Column, Schema }

// References want keys that no record has, some records lack that key, and it isn't one of each.
pub fn is_in_doubt(schema: Schema, written: Tables) -> Bool {
  named = NamedKeys(schema, written)
  schema.keys().any(key => {
    wanted = named.count_wanted(key)
    keyless = count_lacking(key, schema, written)
    wanted > 0 and keyless > 0 and wanted + keyless > 2
  })
}

// The file lacks something, and either a circle may never close or a unique rule has few values.
pub fn may_run_short(schema: Schema, written: Tables) -> Bool {
  named = NamedKeys(schema, written)
  columns = schema.columns()
  columns.any(column => named.count_wanted(column) + count_lacking(column, schema, written) > 0)
    and (columns.any(column => is_in_tight_circle(column, schema))
      or columns.any(column => is_scarce(column, schema, written)))
}

fn count_lacking(column: Column, schema: Schema, written: Tables) -> Int {
  if not schema.field(column).is_required { return 0 }
  written[column.table].count(record => {
    not record.is_marked(schema) and not record.cells.has(column.field)
  })
}

fn is_under_rule(column: Column, schema: Schema) -> Bool {
  schema.tables[column.table].has_rule_on(schema.field(column))
}

// A reference that leads back to its own table, and that can't be sure of sharing a stand-in.
// That's so if it's under a unique rule, or leads to a key that a stand-in doesn't get at once.
fn is_in_tight_circle(column: Column, schema: Schema) -> Bool {
  key = schema.field(column).parent else return false
  is_key_late = not schema.field(key).is_required or schema.field(key).parent is not none
  (is_under_rule(column, schema) or is_key_late)
    and tables_above(key.table, schema).has(column.table)
}

// This table, and all that its references lead to.
fn tables_above(first: Text, schema: Schema) -> Set<Text> {
  var reached = Set<Text>(), ahead: List<Text> = [first]
  while ahead.pop() is some(table) {
    if reached.has(table) { continue }
    reached.add(table)
    ahead.append(schema.tables[table].fields.filter_map((_, field) => field.parent?.table))
  }

  reached
}

fn is_scarce(column: Column, schema: Schema, written: Tables) -> Bool {
  field = schema.field(column)
  field.parent is none
    and is_under_rule(column, schema)
    and not field.kind.has_more_values_than(most_records(column.table, schema, written))
}

// How many records a table could need, counting a key that's kept free as one. Children share a
// stand-in unless their reference is under a unique rule, so this ends if no circle is tight.
fn most_records(table: Text, schema: Schema, written: Tables) -> Int {
  references = schema.columns().filter(column => schema.field(column).parent?.table == table)
  written[table].size + references.sum(column => {
    if is_under_rule(column, schema) {
      most_records(column.table, schema, written)
    } else {
      written[column.table].size + 1
    }
  })
}
