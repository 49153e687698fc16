// The promises about which parent an added reference goes to, and a check of them that runs before
// any file is saved. It judges by the mended file, and shares no code with the search for parents.
import ../fixture { Place }
import ./change { Change }
import ./picks { Reference, RuleIndex, check_barred, is_barred }
import ./trails { Stop, Trails, leads_to }

pub spec fn keeps_promises(change: Change) -> Bool {
  opaque

  every _, table in change.schema.tables {
    every _, field in table.fields {
      if field.parent is some(key) { picks_fairly(Reference { change, table, field, key }) }
    }
  }
}

spec fn picks_fairly(reference: Reference) -> Bool {
  opaque

  every child in 0..reference.children().size {
    if reference.picked_by(child) is some(identity) {
      names_fair_parent(reference, child, identity)
        and (not must_be_shared(reference) or every other in 0..child {
          reference.picked_by(other) is none or reference.picked_by(other) == identity
        })
    }
  }
}

spec fn names_fair_parent(reference: Reference, child: Size, identity: Text) -> Bool {
  opaque

  any parent in 0..reference.parents().size {
    reference.key_in(parent) == identity and is_fair(reference, child, parent)
  }
}

// A parent of the person's is picked only if all the others are barred by values that weren't
// invented, or to close a circle. A stand-in is used only if the person has no candidate, has
// several, or has one that's barred.
spec fn is_fair(reference: Reference, child: Size, parent: Size) -> Bool {
  opaque

  count = reference.parents().size
  is_usable(reference, parent)
    and if reference.change.is_given(reference.key.table, parent) {
      closes_circle(reference, child, parent) or every other in 0..count {
        other == parent
          or not is_candidate(reference, other)
          or is_barred(reference, child, other, :given_values)
      }
    } else {
      every passed in 0..count {
        not is_candidate(reference, passed)
          or is_barred(reference, child, passed, :all_values)
          or has_rival(reference, passed)
      }
    }
}

spec fn has_rival(reference: Reference, candidate: Size) -> Bool {
  opaque

  any other in 0..reference.parents().size { other != candidate and is_candidate(reference, other) }
}

spec fn closes_circle(reference: Reference, child: Size, parent: Size) -> Bool {
  opaque

  closes_circle_itself(reference, child, parent) or any peer in reference.peers(child) {
    reference.change.schema.tables.get(peer.place.table) is some(table)
      and table.fields.get(peer.field) is some(field)
      and closes_circle_itself(Reference { ..reference, table, field }, peer.place.index, parent)
  }
}

// The child is a created record that the parent's own references lead to. If the person named it,
// or one on the way, then just the record before that one names it under a unique rule.
spec fn closes_circle_itself(reference: Reference, child: Size, parent: Size) -> Bool {
  opaque

  start = Place { table: reference.key.table, index: parent }
  may_close_circle(reference, child) and any stop: Stop {
    stop.place.table == reference.table.name
      and stop.place.index == child
      and leads_to(reference.change, :only_namers, start, stop)
  }
}

fn is_usable(reference: Reference, parent: Size) -> Bool {
  record = reference.parents()[parent]
  not record.is_marked(reference.change.schema)
    and record.cells.get(reference.key.field) is some(value)
    and reference.field.kind.accepts(value)
}

fn is_candidate(reference: Reference, parent: Size) -> Bool {
  is_usable(reference, parent) and reference.change.is_given(reference.key.table, parent)
}

fn may_close_circle(reference: Reference, child: Size) -> Bool {
  reference.table.has_rule_on(reference.field)
    and reference.change.is_created(Place { table: reference.table.name, index: child })
}

// A key that's a reference is left out, as a stand-in may get it only after another was created.
fn must_be_shared(reference: Reference) -> Bool {
  not reference.table.has_rule_on(reference.field)
    and reference.change.schema.field(reference.key).parent is none
    and not reference.change.schema.carries_tie(reference.column())
    and not reference.change.tangled.has(reference.column())
}

pub fn passes(change: Change, trails: Trails) -> Bool {
  claim if result { keeps_promises(change) }

  for _, table in change.schema.tables {
    for _, field in table.fields {
      key = field.parent else continue
      if not check_picks(Reference { change, table, field, key }, trails) { return false }
    }
  }

  true
}

// Where to find things without a search. The candidates are all there, and the rest is verified.
data Lookup {
  candidates: List<Size>,
  parents: Map<Text, List<Size>>,  // the usable ones, by their keys
  by_rule: RuleIndex,
}

spec fn lists_candidates(lookup: Lookup, reference: Reference) -> Bool {
  (every parent in 0..reference.parents().size {
    not is_candidate(reference, parent) or lookup.candidates.has(parent)
  })
    and every parent in lookup.candidates {
      parent < reference.parents().size and is_candidate(reference, parent)
    }
}

fn Lookup.new(reference: Reference) -> Lookup {
  claim lists_candidates(result, reference)

  var candidates = List<Size>(), parents = Map<Text, List<Size>>()
  for parent in 0..reference.parents().size {
    if is_candidate(reference, parent) { candidates.push(parent) }
    if is_usable(reference, parent) and reference.key_in(parent) is some(identity) {
      parents.get_or_insert(identity, []).push(parent)
    }
  }

  Lookup { candidates, parents, by_rule: RuleIndex(reference) }
}

fn check_picks(reference: Reference, trails: Trails) -> Bool {
  claim if result { picks_fairly(reference) }

  count = reference.children().size
  if every child in 0..count { reference.picked_by(child) is none } { return true }
  lookup = Lookup(reference)
  is_shared = must_be_shared(reference)
  var first: Text? = none
  for child in 0..count {
    invariant every other in 0..child {
      not is_shared or reference.picked_by(other) is none or reference.picked_by(other) == first
    }

    identity = reference.picked_by(child) else continue
    if is_shared and first is some(shared) and shared != identity { return false }
    if not check_pick(reference, lookup, trails, child, identity) { return false }
    first = identity
  }

  true
}

fn check_pick(
  reference: Reference,
  lookup: Lookup,
  trails: Trails,
  child: Size,
  identity: Text,
) -> Bool {
  proved require lists_candidates(lookup, reference)
  claim if result { names_fair_parent(reference, child, identity) }

  parents = lookup.parents.get(identity) else return false
  parent = parents.first_where(parent => check_fair(reference, lookup, trails, child, parent))
    else return false
  reference.key_in(parent) == identity
}

fn check_fair(
  reference: Reference,
  lookup: Lookup,
  trails: Trails,
  child: Size,
  parent: Size,
) -> Bool {
  proved require lists_candidates(lookup, reference)
  claim if result { is_fair(reference, child, parent) }

  if not is_usable(reference, parent) { return false }
  if not reference.change.is_given(reference.key.table, parent) {
    first = lookup.candidates.first() else return true
    second = lookup.candidates.first_where(other => other != first)
      else return check_barred(reference, lookup.by_rule, child, first, :all_values)
    proof two_candidates_excuse(reference, child, parent, first, second)
    return true
  }

  for other in lookup.candidates {
    if other != parent
        and not check_barred(reference, lookup.by_rule, child, other, :given_values) {
      return check_circle(reference, trails, child, parent)
    }
  }

  true
}

proof fn two_candidates_excuse(
  reference: Reference,
  child: Size,
  parent: Size,
  first: Size,
  second: Size,
) {
  require first < reference.parents().size, second < reference.parents().size, first != second
  require is_candidate(reference, first), is_candidate(reference, second)
  require is_usable(reference, parent), not reference.change.is_given(reference.key.table, parent)
  claim is_fair(reference, child, parent)

  // Whichever candidate was passed over, one of these two is another.
  prove every passed in 0..reference.parents().size { has_rival(reference, passed) } by {
    is_rival(reference, passed, if passed == first { second } else { first })
  }
}

proof fn is_rival(reference: Reference, passed: Size, other: Size) {
  require other < reference.parents().size, other != passed, is_candidate(reference, other)
  claim has_rival(reference, passed)
}

fn check_circle(reference: Reference, trails: Trails, child: Size, parent: Size) -> Bool {
  claim if result { closes_circle(reference, child, parent) }

  check_circle_itself(reference, trails, child, parent) or reference.peers(child).any(peer => {
    check_circle_itself(reference.at(peer), trails, peer.place.index, parent)
  })
}

fn check_circle_itself(reference: Reference, trails: Trails, child: Size, parent: Size) -> Bool {
  claim if result { closes_circle_itself(reference, child, parent) }

  if not may_close_circle(reference, child) { return false }
  start = Place { table: reference.key.table, index: parent }
  reached = trails.follow(reference.change, :only_namers, [start])
  reached.any(stop => stop.place.table == reference.table.name and stop.place.index == child)
}
