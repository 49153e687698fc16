// All that can differ between two attempts at a file in how they choose. retries.stet says when.
import ../schema { Column }
import ./priority { Priority }
import ./reference_order { ReferenceOrder }

// A way of choosing that suits most files, and is kept to for as long as it works.
pub type Preference =
  // A circle closes on the record that named a parent, though another circle may need that record.
  | closing_on_namers
  // Values are passed over to keep a default, though those taken may be all that suit another
  // record.
  | inventing_around_defaults
  // References are chosen in the schema's order, though that may use up a table's few keys.
  | schema_order

pub data Tactics {
  waived: Set<Preference> = Set(),
  order: ReferenceOrder = ReferenceOrder {},
  priority: Priority = Priority {},
}

pub fn Tactics.prefers(self, preference: Preference) -> Bool { not @waived.has(preference) }

pub fn Tactics.waiving(self, preferences: [Preference]) -> Tactics {
  Tactics { ..self, waived: @waived.union(Set.of(preferences)) }
}

// A default that goes ahead may need another order of references, and values invented around it.
pub fn Tactics.with_defaults_ahead(self, columns: Set<Column>) -> Tactics {
  var tactics = @waiving([:schema_order])
  _ = tactics.waived.swap_remove(:inventing_around_defaults)
  tactics.priority.columns.add_all(columns)
  tactics
}
