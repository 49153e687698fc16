// All that can differ between two attempts at a file in how they choose. retries.stet says when.
import ../schema { Column }
import ./priority { Priority }
import ./reference_order { ReferenceOrder }

// A way of choosing that suits most files, and is kept to for as long as it works.
pub type Preference =
  | closing_on_namers          // on a record that named a parent, which another circle may need
  | inventing_around_defaults  // which may take the only values that suit another record
  | schema_order               // of a record's references, which may use up a table's few keys

pub data Tactics {
  waived: Set<Preference> = Set(),
  order: ReferenceOrder = ReferenceOrder {},
  priority: Priority = Priority {},
}

pub fn Tactics.prefers(self, preference: Preference) -> Bool { not @waived.has(preference) }

pub fn Tactics.waiving(self, preferences: [Preference]) -> Tactics {
  Tactics { ..self, waived: @waived.union(Set.of(preferences)) }
}

// A default that goes ahead may need another order of references, and values invented around it.
pub fn Tactics.with_defaults_ahead(self, columns: Set<Column>) -> Tactics {
  var tactics = @waiving([:schema_order])
  _ = tactics.waived.swap_remove(:inventing_around_defaults)
  tactics.priority.columns.add_all(columns)
  tactics
}
