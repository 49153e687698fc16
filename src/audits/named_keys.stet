// The keys that a file's written references and the defaults that it takes name. The audits judge
// by these, and the mending works them out in its own way.
import ../fixture { Tables, identities_in }
import ../schema { Column, Default, Schema }

// For each key, the identities of some values.
type Identities = Map<Column, Set<Text>>

pub type NamedKeys { mentioned: Identities = Map(), wanted: Identities = Map() }

// Where a key is itself a reference, a value names a key in each table that it leads to.
pub fn NamedKeys.new(schema: Schema, written: Tables, taken: [Default] = []) -> NamedKeys {
  var named = NamedKeys {}, present = Identities()
  for key in schema.keys() {
    present[key] = identities_in(key, schema, written)
    named.mentioned[key] = Set()
    named.wanted[key] = Set()
  }

  for column in schema.columns() {
    field = schema.field(column)
    keys = keys_above(column, schema)
    if keys.is_empty() { continue }
    for record in written[column.table] {
      identity = record.identity(field) else continue
      is_sound = not record.is_marked(schema) and field.kind.accepts(record.cells[field.name])
      named.add(keys, identity, is_sound, present)
    }
  }

  for default in schema.defaults() {
    named.add(keys_above(default.column, schema), default.identity, taken.has(default), present)
  }

  named
}

fn NamedKeys.add(
  edit self,
  keys: [Column],
  identity: Text,
  needs_parent: Bool,
  present: Identities,
) {
  var is_wanted = needs_parent
  for key in keys {
    is_wanted = is_wanted and not present[key].has(identity)
    @mentioned[key].add(identity)
    if is_wanted { @wanted[key].add(identity) }
  }
}

// The key that a column refers to, the one that that refers to, and so on.
pub fn keys_above(column: Column, schema: Schema) -> List<Column> {
  var keys = List<Column>()
  while schema.field(keys.last() else column).parent is some(key) { keys.push(key) }
  keys
}

// Whether any reference or default names this value, even one that's marked, doesn't fit its type
// or isn't taken.
pub fn NamedKeys.is_mentioned(self, key: Column, identity: Str) -> Bool {
  @mentioned.get(key) is some(identities) and identities.has(identity)
}

// Whether a sound reference or a default that's taken names this value, and no record has it.
pub fn NamedKeys.is_wanted(self, key: Column, identity: Str) -> Bool {
  @wanted.get(key) is some(identities) and identities.has(identity)
}

pub fn NamedKeys.count_wanted(self, key: Column) -> Size { @wanted.get(key)?.size else 0 }
