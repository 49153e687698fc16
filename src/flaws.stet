// Finds where records break the schema. After mending, what's left takes a person to put right.
import ./fixture { Record, Tables, identities_in, record_name }
import ./schema { Field, Schema, Table }
import ./values { Value }

pub data Flaw { table: Text, index: Size, fault: Fault }

pub type Fault =
  | missing(field: Text)
  | misfit(field: Text, value: Value)
  | dangling(field: Text, value: Value)
  | repeated(rule: List<Text>, first: Size)

pub fn Flaw.message(self) -> Text {
  problem = match @fault {
    :missing(field) => "{field} is missing"
    :misfit(field, value) => "{field} is {value.json}, which the schema doesn't allow"
    :dangling(field, value) => "{field} is {value.json}, which no parent has"
    :repeated(rule, first) => "has the same {rule.join(" and ")} as {record_name(@table, first)}"
  }

  "{record_name(@table, @index)}: {problem}"
}

// Records that are marked as invalid have no flaws, and cause none in others.
pub fn find(schema: Schema, tables: Tables) -> List<Flaw> {
  var flaws = List<Flaw>()
  for _, table in schema.tables {
    for _, field in table.fields {
      keys = field.parent.map(parent => identities_in(parent, schema, tables))
      for index, record in tables[table.name] {
        if not record.is_marked(schema) and fault_in(record, field, keys) is some(fault) {
          flaws.push(Flaw { table: table.name, index, fault })
        }
      }
    }

    for rule in table.unique {
      flaws.append(repeats(rule, table, schema, tables[table.name]))
    }
  }

  flaws.sort_by(flaw => (flaw.table[..], flaw.index))
  flaws
}

// For a reference, `keys` has the identities of its parents' keys.
fn fault_in(record: Record, field: Field, keys: Set<Text>?) -> Fault? {
  value = record.cells.get(field.name)
    else return if field.is_required { :missing(field.name) } else { none }
  identity = field.kind.identity(value)
    else return if field.is_required { :misfit(field.name, value) } else { none }
  if not field.kind.accepts(value) { return :misfit(field.name, value) }
  if keys is some(known) and not known.has(identity) { return :dangling(field.name, value) }
  none
}

fn repeats(rule: [Text], table: Table, schema: Schema, records: [Record]) -> List<Flaw> {
  var flaws = List<Flaw>(), first_with = Map<List<Text>, Size>()
  for index, record in records {
    if record.is_marked(schema) { continue }
    combination = record.combination(table, rule) else continue
    first = first_with.get_or_insert(combination, index)
    if first < index {
      flaws.push(Flaw { table: table.name, index, fault: :repeated(rule, first) })
    }
  }

  flaws
}
