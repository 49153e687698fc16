// Which defaults go ahead of invented parents, and how that's corrected if it leaves an attempt
// stuck. None does until a mended file has lost one.
import ../fixture { Place }
import ../schema { Column, Field }
import ./draft { Draft, Stuck }
import ./sheet { Situation }

pub data Priority {
  columns: Set<Column> = Set(),        // those whose defaults go ahead
  is_over_other_records: Bool = true,  // whether they go ahead of other records' values too
  denied: List<HeadStart> = [],        // those that left their record stuck
}

// A record's turn to have its defaults before its other values are chosen.
pub data HeadStart { index: Size, situation: Situation }

pub fn Priority.is_unused(self) -> Bool { @columns.is_empty() }

pub fn Priority.goes_ahead(self, place: Place, field: Field) -> Bool {
  @columns.has(place.column(field))
}

// Returns none if the record lacks no default that goes ahead, or if it's denied a head start.
pub fn Priority.head_start(self, draft: Draft, place: Place) -> HeadStart? {
  missing = draft.missing(place)
  if not missing.any(field => @goes_ahead(place, field)) { return none }
  situation = draft.sheets[place.table].situation(draft.record(place), missing)
  head_start = HeadStart { index: place.index, situation }
  if @denies(draft, head_start) { none } else { head_start }
}

// Each head start that's denied costs an attempt, so a table's are all denied once about this many
// of its records have been mended in vain.
const max_redone = 50_000

// Where one record was denied its head start, so are later ones in the same situation.
fn Priority.denies(self, draft: Draft, head_start: HeadStart) -> Bool {
  HeadStart { index, situation } = head_start
  count = @denied.count(other => other.situation.table == situation.table)
  count * draft.sheets[situation.table].records.size >= max_redone
    or @denied.any(other => other.index <= index and other.situation == situation)
}

// Returns a weaker priority, if one of the head starts that were `given` may be why this field is
// stuck.
pub fn Priority.weakened(
  self,
  draft: Draft,
  given: Map<Place, HeadStart>,
  stuck: Stuck,
) -> Priority? {
  for place in draft.involved(stuck) {
    if given.get(place) is some(head_start) {
      return Priority { ..self, denied: @denied + [head_start] }
    }
  }

  if given.is_empty() or not @is_over_other_records { return none }
  Priority { ..self, is_over_other_records: false }
}
