// Invents a value for tied fields that have nothing to copy, and aren't references.
import ../fixture { Cell }
import ../schema { Field }
import ../values { Value }
import ./draft { Draft, Stuck }
import ./invent

// Invents one value for an open field and its group.
pub fn settle(edit draft: Draft, cell: Cell) fails Stuck {
  group = draft.ties.group(cell)
  (field, start) = way_to_invent(draft, group)
  var attempt = 0
  while invent.candidate(field, start, attempt) is some(value) {
    attempt += 1
    if draft.put_if_it_fits(cell, value) { return }

    // If a value that nothing has won't do, then none will.
    if group.all(member => is_free(draft, member, value)) { break }
  }

  fail Stuck { cell }
}

// A group's values are those of its first field in the schema that has a default, or else its
// first.
pub fn way_to_invent(draft: Draft, group: [Cell]) -> (Field, invent.Start) {
  lead = group.min_by(cell => {
    column = cell.column()
    (
      draft.schema.field(column).default is none,
      draft.survey.columns.find(column) else panic("it's in the schema"),
      cell.place.index,
    )
  }) else panic("a group has a member")

  highest = group.filter_map(cell => draft.sheets[cell.place.table].highest_in(cell.field)).max()
  (draft.schema.field(lead.column()), invent.Start { serial: lead.place.index + 1, highest })
}

fn is_free(draft: Draft, cell: Cell, value: Value) -> Bool {
  sheet = draft.sheets[cell.place.table]
  identity =
    draft.schema.field(cell.column()).kind.identity(value) else panic("no null is invented")
  not sheet.is_used(cell.field, identity) and not sheet.is_reserved(cell.field, identity)
}
