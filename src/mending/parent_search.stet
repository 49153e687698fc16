// Looks among a draft's records for a missing reference's parent. It changes nothing.
import ../fixture { Cell, Counting, Place, Record, key_of }
import ../schema { Field }
import ./default_parents { DefaultParents }
import ./draft { Draft, Need }
import ./invent
import ./tied_values

// The only suitable one of the person's records. Invented values are left out of the count, or they
// would decide which it is.
pub fn sole_parent(draft: Draft, need: Need) -> Place? {
  table = need.key.table
  parents = draft.sheets[table].records
  index =
    try the_only(draft.given[table], index => suits(draft, parents[index], need, :given_values))
  if suits(draft, parents[index], need) { Place { table, index } } else { none }
}

pub fn has_sole_parent(draft: Draft, place: Place, field: Field) -> Bool {
  field.parent is not none and sole_parent(draft, draft.need(place, field)) is not none
}

// Returns the index that's suitable, unless there's none or there are several.
fn the_only(count: Size, is_suitable: pure fn(Size) -> Bool) -> Size? {
  claim every index in 0..count {
    (result == index)
      == (is_suitable(index)
        and every other in 0..count { other == index or not is_suitable(other) })
  }

  var found: Size? = none
  for index in 0..count {
    invariant if found is some(first) { first < index }
    invariant every earlier in 0..index { is_suitable(earlier) == (found == earlier) }

    if not is_suitable(index) { continue }
    if found is not none { return none }
    found = index
  }

  found
}

fn suits(draft: Draft, parent: Record, need: Need, counting: Counting = :all_values) -> Bool {
  not parent.is_marked(draft.schema)
    and parent.cells.get(need.key.field) is some(value)
    and need.field.kind.accepts(value)
    and draft.has_room(need, value, counting)
    and draft.keeps_ties(need, value, counting)
}

// The record on which a circle closes, or else the first stand-in that suits. `has_head_start` is
// whether the child has been given a default ahead of its parents.
pub fn parent_to_share(
  draft: Draft,
  need: Need,
  default_parents: DefaultParents,
  has_head_start: Bool,
) -> Place? {
  table = need.key.table

  // Where unique references lead in a circle, new parents would need new parents for ever.
  if draft.schema.tables[need.child.table].has_rule_on(need.field) {
    for place in draft.waiting_for(need.child) {
      if place.table == table and suits(draft, draft.record(place), need) { return place }
    }
  }

  if draft.schema.carries_tie(need.child.column(need.field)) {
    return stand_in_that_agrees(draft, need, default_parents, has_head_start)
  }

  given = draft.given[table]
  shared = try draft.sheets[table].records[given..].find_where(parent => suits(draft, parent, need))
  Place { table, index: given + shared }
}

// Sharing a stand-in mustn't hand one of the person's records a value that's only another child's.
fn stand_in_that_agrees(
  draft: Draft,
  need: Need,
  default_parents: DefaultParents,
  has_head_start: Bool,
) -> Place? {
  table = need.key.table
  group = draft.ties.group(need.cell())
  var others = List<Place>()
  for index in draft.given[table]..draft.sheets[table].records.size {
    parent = Place { table, index }

    // For a record that has its default, one that's still open is a poor bet, and slow to try.
    is_doubtful =
      has_head_start and draft.missing(parent).any(field => draft.is_tied(parent, field))
    if is_doubtful or not handovers(draft, group, parent).is_empty() {
      others.push(parent)
    } else if suits(draft, draft.record(parent), need) {
      return parent
    }
  }

  others.first_where(parent => {
    suits(draft, draft.record(parent), need)
      and handovers(draft, group, parent)
        .all(handover => is_harmless(draft, handover, default_parents))
  })
}

// A value of the person's that an open field would get.
data Handover { identity: Text, from: Cell, to: Cell }

// What would be handed over if these references led to this parent.
fn handovers(draft: Draft, references: [Cell], parent: Place) -> List<Handover> {
  references.flat_map(reference => {
    draft.schema.ties_through(reference.column()).filter_map(tie => {
      own = Cell(tie.child, reference.place.index)
      other = Cell(tie.parent, parent.index)
      handover_between(draft, own, other) else handover_between(draft, other, own)
    })
  })
}

fn handover_between(draft: Draft, from: Cell, to: Cell) -> Handover? {
  field = draft.schema.field(to.column())
  if not field.is_required or not draft.lacks(to.place, field) or draft.ties.is_invented(from) {
    return none
  }

  Handover {
    identity: try draft.record(from.place).sound_identity(draft.schema.field(from.column())),
    from,
    to,
  }
}

// It is if only stand-ins get the value, or if the field would have got it anyway.
fn is_harmless(draft: Draft, handover: Handover, default_parents: DefaultParents) -> Bool {
  Handover { identity, from, to } = handover
  group = draft.ties.group(to)
  if group.all(cell => draft.is_stand_in(cell.place)) { return true }
  field = draft.schema.field(to.column())
  if field.parent is some(key) {
    if default_parents.usable_defaults(draft, group + [from]) is [default, ..] {
      return default.identity == identity
    }

    parent = sole_parent(draft, draft.need(to.place, field)) else return false
    return key_of(draft.record(parent), field, key) == identity
  }

  (lead, start) = tied_values.way_to_invent(draft, group + [from])
  invent.candidate(lead, start, 0) is some(usual) and field.kind.identity(usual) == identity
}
