// All that can differ between two attempts at a file in how they choose. retries.stet says when.
import ../fixture { Place }
import ../schema { Column }
import ./attempt { Demand }

// A way of choosing that suits most files, and is kept to for as long as it works.
pub type Preference =
  | closing_on_namers          // on a record that named a parent, which another circle may need
  | inventing_around_defaults  // which may take the only values that suit another record
  | schema_order               // of a record's references, which may use up a table's few keys

pub data Tactics {
  waived: Set<Preference> = Set(),
  order: ReferenceOrder = ReferenceOrder {},
  priority: Priority = Priority {},
}

// Where a record's references aren't chosen in the schema's order.
pub data ReferenceOrder {
  shortages: List<Place> = [],     // the stand-ins that couldn't be completed, one for each table
  spares_last: Set<Text> = Set(),  // the tables whose spare references wait for all the others
}

// The defaults that go ahead of a record's invented parents.
pub data Priority {
  columns: Set<Column> = Set(),
  is_over_other_records: Bool = true,  // whether they go ahead of other records' values too
  denied: List<Demand> = [],           // the records that were stuck when theirs went ahead
}

pub fn Tactics.prefers(self, preference: Preference) -> Bool { not @waived.has(preference) }

pub fn Tactics.waiving(self, preferences: [Preference]) -> Tactics {
  Tactics { ..self, waived: @waived.union(Set.of(preferences)) }
}

// A default that goes ahead may need another order of references, and values invented around it.
pub fn Tactics.with_defaults_ahead(self, columns: Set<Column>) -> Tactics {
  var tactics = @waiving([:schema_order])
  _ = tactics.waived.swap_remove(:inventing_around_defaults)
  tactics.priority.columns.add_all(columns)
  tactics
}
