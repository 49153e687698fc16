// Finds the fields that a file's ties join. The report and the audits go by these, and the mending
// works them out in its own way.
import ./fixture { Cell, Place, Record, Tables }
import ./schema { Column, Field, Schema, Target, Tie }

// Two fields that have to agree. Each has a value that fits its type, or is required and missing.
pub data Pair { tie: Tie, child: Cell, parent: Cell }

// The unmarked records that have each key by which a tie finds a parent.
pub type TiedParents { by_key: Map<Target, List<Size>> = Map() }

pub fn TiedParents.new(schema: Schema, tables: Tables) -> TiedParents {
  var parents = TiedParents {}
  for key in Set.of(schema.ties.map(tie => tie.key)) {
    for index, record in tables[key.table] {
      if not record.is_marked(schema) and record.identity(schema.field(key)) is some(identity) {
        parents.by_key.get_or_insert((key, identity), []).push(index)
      }
    }
  }

  parents
}

pub fn TiedParents.of(self, key: Column, identity: Str) -> [Size] {
  @by_key.get((key, identity)) else []
}

pub fn find(schema: Schema, tables: Tables) -> List<Pair> {
  parents = TiedParents(schema, tables)
  var pairs = List<Pair>()
  for tie in schema.ties {
    for index, child in tables[tie.child.table] {
      if child.is_marked(schema) or not takes_part(child, schema.field(tie.child)) { continue }
      identity = child.sound_identity(schema.reference_of(tie)) else continue
      for parent in parents.of(tie.key, identity) {
        if takes_part(tables[tie.key.table][parent], schema.field(tie.parent)) {
          pairs.push(Pair { tie, child: Cell(tie.child, index), parent: Cell(tie.parent, parent) })
        }
      }
    }
  }

  pairs
}

fn takes_part(record: Record, field: Field) -> Bool {
  value = record.cells.get(field.name) else return field.is_required
  field.kind.accepts(value)
}
