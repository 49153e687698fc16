// Finds where records break the schema. After mending, what's left takes a person to put right.
import ./fixture { Cell, Place, Record, Tables, identities_in }
import ./schema { Field, Schema, Table }
import ./tie_pairs { Pair }
import ./values { Value }

pub data Flaw { place: Place, fault: Fault }

pub type Fault =
  | missing(field: Text)
  | misfit(field: Text, value: Value)
  | dangling(field: Text, value: Value)
  | repeated(rule: List<Text>, first: Place)
  | at_odds(field: Text, value: Value, parent: Cell, parent_value: Value)

pub fn Flaw.message(self) -> Text {
  problem = match @fault {
    :missing(field) => "{field} is missing"
    :misfit(field, value) => "{field} is {value.json}, which the schema doesn't allow"
    :dangling(field, value) => "{field} is {value.json}, which no parent has"
    :repeated(rule, first) => "has the same {rule.join(" and ")} as {first.label()}"
    :at_odds(field, value, parent, parent_value) => {
      name = parent.place.label()
      "{field} is {value.json}, but is tied to {parent.field} of {name}, which is {parent_value.json}"
    }
  }

  "{@place.label()}: {problem}"
}

// Records that are marked as invalid have no flaws, and cause none in others.
pub fn find(schema: Schema, tables: Tables) -> List<Flaw> {
  var flaws = List<Flaw>()
  for _, table in schema.tables {
    for _, field in table.fields {
      keys = field.parent.map(parent => identities_in(parent, schema, tables))
      for index, record in tables[table.name] {
        if not record.is_marked(schema) and fault_in(record, field, keys) is some(fault) {
          flaws.push(Flaw { place: Place { table: table.name, index }, fault })
        }
      }
    }

    for rule in table.unique {
      flaws.append(repeats(rule, table, schema, tables[table.name]))
    }
  }

  flaws.append(tie_pairs.find(schema, tables).filter_map(pair => at_odds(pair, schema, tables)))
  flaws.sort_by(flaw => (flaw.place.table[..], flaw.place.index))
  flaws
}

// For a reference, `keys` has the identities of its parents' keys.
fn fault_in(record: Record, field: Field, keys: Set<Text>?) -> Fault? {
  value = record.cells.get(field.name)
    else return if field.is_required { :missing(field.name) } else { none }
  identity = field.kind.identity(value)
    else return if field.is_required { :misfit(field.name, value) } else { none }
  if not field.kind.accepts(value) { return :misfit(field.name, value) }
  if keys is some(known) and not known.has(identity) { return :dangling(field.name, value) }
  none
}

fn repeats(rule: [Text], table: Table, schema: Schema, records: [Record]) -> List<Flaw> {
  var flaws = List<Flaw>(), first_with = Map<List<Text>, Size>()
  for index, record in records {
    if record.is_marked(schema) { continue }
    combination = record.combination(table, rule) else continue
    first = first_with.get_or_insert(combination, index)
    if first < index {
      place = Place { table: table.name, index }
      flaws.push(Flaw { place, fault: :repeated(rule, Place { ..place, index: first }) })
    }
  }

  flaws
}

fn at_odds(pair: Pair, schema: Schema, tables: Tables) -> Flaw? {
  Pair { tie, child, parent } = pair
  kind = schema.field(tie.child).kind
  value = try child.value_in(tables)
  parent_value = try parent.value_in(tables)
  if kind.identity(value) == kind.identity(parent_value) { return none }
  fault = Fault.at_odds(child.field, value, parent, parent_value)
  Flaw { place: child.place, fault }
}
