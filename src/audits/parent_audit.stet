// The promises about which parent an added reference goes to, and a check of them that runs before
// any file is saved. It judges by the mended file, and shares no code with the search for parents.
part default_audit

import ./change { Change }
import ../fixture { Cell, Counting, Place, Record, key_of }
import ../schema { Column, Default, Field, Table }
import ./trails { Stop, Trails, leads_to }

// A field of `table` that leads to `key`. Below, a child or a parent is an index in its table.
data Reference { change: read Change, table: read Table, field: read Field, key: read Column }

pub spec fn keeps_promises(change: Change) -> Bool {
  opaque

  every _, table in change.schema.tables {
    every _, field in table.fields {
      if field.parent is some(key) { picks_fairly(Reference { change, table, field, key }) }
    }
  }
}

spec fn picks_fairly(reference: Reference) -> Bool {
  opaque

  every child in 0..reference.children().size {
    if reference.picked_by(child) is some(identity) {
      names_fair_parent(reference, child, identity)
        and (not reference.must_be_shared() or every other in 0..child {
          reference.picked_by(other) is none or reference.picked_by(other) == identity
        })
    }
  }
}

spec fn names_fair_parent(reference: Reference, child: Size, identity: Text) -> Bool {
  opaque

  any parent in 0..reference.parents().size {
    reference.key_in(parent) == identity and is_fair(reference, child, parent)
  }
}

// A parent of the person's is picked only if all the others are barred by values that weren't
// invented, or to close a circle. A stand-in is used only if the person has no candidate, has
// several, or has one that's barred.
spec fn is_fair(reference: Reference, child: Size, parent: Size) -> Bool {
  opaque

  count = reference.parents().size
  reference.is_usable(parent)
    and if reference.change.is_given(reference.key.table, parent) {
      closes_circle(reference, child, parent) or every other in 0..count {
        other == parent
          or not reference.is_candidate(other)
          or is_barred(reference, child, other, :given_values)
      }
    } else {
      every passed in 0..count {
        not reference.is_candidate(passed)
          or is_barred(reference, child, passed, :all_values)
          or has_rival(reference, passed)
      }
    }
}

spec fn has_rival(reference: Reference, candidate: Size) -> Bool {
  opaque

  any other in 0..reference.parents().size { other != candidate and reference.is_candidate(other) }
}

// Tied references with nothing to copy are picked as one, so what bars one bars them all.
spec fn is_barred(reference: Reference, child: Size, parent: Size, counting: Counting) -> Bool {
  opaque

  is_barred_itself(reference, child, parent, counting) or any peer in reference.peers(child) {
    reference.change.schema.tables.get(peer.place.table) is some(table)
      and table.fields.get(peer.field) is some(field)
      and is_barred_itself(
        Reference { ..reference, table, field },
        peer.place.index,
        parent,
        counting,
      )
  }
}

// With this parent's key, the child would clash with another record under a rule that leaves it no
// way out, would have a key that a written reference names, or would break a tie.
spec fn is_barred_itself(
  reference: Reference,
  child: Size,
  parent: Size,
  counting: Counting,
) -> Bool {
  opaque

  reference.is_kept_free(parent)
    or reference.breaks_tie(child, parent, counting)
    or any rule in reference.table.unique {
      reference.fixed_combination(rule, child, parent) is some(wanted)
        and any other in 0..reference.children().size {
          other != child
            and reference.children()[other].combination(reference.table, rule) == wanted
            and reference.counts(other, rule, counting)
        }
    }
}

spec fn closes_circle(reference: Reference, child: Size, parent: Size) -> Bool {
  opaque

  closes_circle_itself(reference, child, parent) or any peer in reference.peers(child) {
    reference.change.schema.tables.get(peer.place.table) is some(table)
      and table.fields.get(peer.field) is some(field)
      and closes_circle_itself(Reference { ..reference, table, field }, peer.place.index, parent)
  }
}

// The child is a created record that the parent's own references lead to. If the person named it,
// or one on the way, then just the record before that one names it under a unique rule.
spec fn closes_circle_itself(reference: Reference, child: Size, parent: Size) -> Bool {
  opaque

  start = Place { table: reference.key.table, index: parent }
  reference.may_close_circle(child) and any stop: Stop {
    stop.place.table == reference.table.name
      and stop.place.index == child
      and leads_to(reference.change, :only_namers, start, stop)
  }
}

fn Reference.children(self) -> [Record] { @change.now(@table.name) }
fn Reference.parents(self) -> [Record] { @change.now(@key.table) }
fn Reference.column(self) -> Column { @table.column(@field) }
fn Reference.key_in(self, parent: Size) -> Text? { key_of(@parents()[parent], @field, @key) }
fn Reference.peers(self, child: Size) -> List<Cell> { @change.groups.peers(Cell(@column(), child)) }

// The reference in a column that's tied to this one, and so leads to the same key.
fn Reference.at(self, cell: Cell) -> Reference {
  table = @change.schema.tables[cell.place.table]
  Reference { change: @change, table, field: table.fields[cell.field], key: @key }
}

// Returns the identity of the child's reference, unless the person wrote it or named it as a key,
// or it's a copy of another, or it's the default of its own field or of one that's tied to it.
fn Reference.picked_by(self, child: Size) -> Text? {
  if @change.is_written(@table.name, child, @field.name) { return none }
  cell = Cell(@column(), child)
  if @change.groups.is_copy(cell) or @change.groups.is_follower(cell) { return none }
  if @change.has_default(cell) or @peers(child).any(peer => @change.has_default(peer)) {
    return none
  }

  identity = try @children()[child].identity(@field)
  if @change.named.is_wanted(@column(), identity) { none } else { identity }
}

fn Reference.is_usable(self, parent: Size) -> Bool {
  record = @parents()[parent]
  not record.is_marked(@change.schema)
    and record.cells.get(@key.field) is some(value)
    and @field.kind.accepts(value)
}

fn Reference.is_candidate(self, parent: Size) -> Bool {
  @is_usable(parent) and @change.is_given(@key.table, parent)
}

fn Reference.is_kept_free(self, parent: Size) -> Bool {
  @key_in(parent) is some(identity) and @change.named.is_mentioned(@column(), identity)
}

// Whether the child and the records with this parent's key ended up with tied values that differ.
// Where the reference's own ties loop back, that can't be told, and so it's supposed.
fn Reference.breaks_tie(self, child: Size, parent: Size, counting: Counting) -> Bool {
  if @change.schema.ties.is_empty() { return false }
  @change.looped.has(@column()) or @change.schema.ties_through(@column()).any(tie => {
    if @children()[child].sound_identity(@change.schema.field(tie.child)) is none { return false }
    parents = @change.tied_parents.of(@key, @key_in(parent) else return false)
    counts_all = @counts_all(tie.child, counting)
    var ends = parents.map(index => Cell(tie.parent, index))

    // What the child copied from the parent that it picked can't be the reason for that pick.
    own = Cell(tie.child, child)
    if counts_all or not @change.groups.hangs_on(own, Cell(@column(), child)) { ends.push(own) }
    Set.of(ends.filter_map(cell => @tied_value(cell, counts_all))).size > 1
  })
}

fn Reference.tied_value(self, cell: Cell, counts_all: Bool) -> Text? {
  table = @change.schema.tables[cell.place.table]
  field = table.fields[cell.field]
  if not counts_all and @change.is_invented(table, cell.place.index, field) { return none }
  @change.now(table.name)[cell.place.index].sound_identity(field)
}

// Returns what the rule would compare if the child had this parent. That's none if the rule isn't
// on this reference, or if another value could always have been invented to avoid a clash.
fn Reference.fixed_combination(self, rule: [Text], child: Size, parent: Size) -> List<Text>? {
  has_way_out = rule.any(name => {
    @table.fields[name].parent is none
      and not @change.is_written(@table.name, child, name)
      and not @change.schema.is_tied(Column { table: @table.name, field: name })
      and @table.fields[name].kind.has_more_values_than(@children().size)
  })

  if has_way_out or not rule.has(@field.name) { return none }
  var trial = copy @children()[child]
  trial.cells[@field.name] = try @parents()[parent].cells.get(@key.field)
  trial.combination(@table, rule)
}

fn Reference.counts(self, child: Size, rule: [Text], counting: Counting) -> Bool {
  rule.all(name => {
    @counts_all(Column { table: @table.name, field: name }, counting)
      or not @change.is_invented(@table, child, @table.fields[name])
  })
}

// In a tangled tie an invented value counts too, as it may stand where another pick would have
// forced a copy.
fn Reference.counts_all(self, column: Column, counting: Counting) -> Bool {
  counting == :all_values or @change.tangled.has(column)
}

fn Reference.may_close_circle(self, child: Size) -> Bool {
  @table.has_rule_on(@field) and @change.is_created(Place { table: @table.name, index: child })
}

// A key that's a reference is left out, as a stand-in may get it only after another was created.
fn Reference.must_be_shared(self) -> Bool {
  not @table.has_rule_on(@field)
    and @change.schema.field(@key).parent is none
    and not @change.schema.carries_tie(@column())
    and not @change.tangled.has(@column())
}

pub fn passes(change: Change, trails: Trails) -> Bool {
  claim if result { keeps_promises(change) }

  for _, table in change.schema.tables {
    for _, field in table.fields {
      key = field.parent else continue
      if not check_picks(Reference { change, table, field, key }, trails) { return false }
    }
  }

  true
}

// Where to find things without a search. The candidates are all there, and the rest is verified.
data Lookup {
  candidates: List<Size>,
  parents: Map<Text, List<Size>>,  // the usable ones, by their keys
  combinations: Combinations,
  // the same, for each column that's tied to this one
  peer_combinations: Map<Column, Combinations>,
}

// The children, by a rule and what it compares.
type Combinations = Map<(List<Text>, List<Text>), Size>

spec fn lists_candidates(lookup: Lookup, reference: Reference) -> Bool {
  (every parent in 0..reference.parents().size {
    not reference.is_candidate(parent) or lookup.candidates.has(parent)
  })
    and every parent in lookup.candidates {
      parent < reference.parents().size and reference.is_candidate(parent)
    }
}

fn Lookup.new(reference: Reference) -> Lookup {
  claim lists_candidates(result, reference)

  var candidates = List<Size>(), parents = Map<Text, List<Size>>()
  for parent in 0..reference.parents().size {
    if reference.is_candidate(parent) { candidates.push(parent) }
    if reference.is_usable(parent) and reference.key_in(parent) is some(identity) {
      parents.get_or_insert(identity, []).push(parent)
    }
  }

  combinations = combinations_for(reference.change, reference.column())
  Lookup { candidates, parents, combinations, peer_combinations: peer_combinations_for(reference) }
}

fn peer_combinations_for(reference: Reference) -> Map<Column, Combinations> {
  schema = reference.change.schema
  if not schema.is_tied(reference.column()) { return Map() }
  Map.of(
    schema.tied_with(reference.column()),
    column => (column, combinations_for(reference.change, column)),
  )
}

fn combinations_for(change: Change, column: Column) -> Combinations {
  var combinations = Combinations()
  table = change.schema.tables[column.table]
  for rule in table.unique.filter(rule => rule.has(column.field)) {
    for child, record in change.now(table.name) {
      if record.combination(table, rule) is some(held) { combinations[(rule, held)] = child }
    }
  }

  combinations
}

fn check_picks(reference: Reference, trails: Trails) -> Bool {
  claim if result { picks_fairly(reference) }

  count = reference.children().size
  if every child in 0..count { reference.picked_by(child) is none } { return true }
  lookup = Lookup(reference)
  must_be_shared = reference.must_be_shared()
  var first: Text? = none
  for child in 0..count {
    invariant every other in 0..child {
      not must_be_shared
        or reference.picked_by(other) is none
        or reference.picked_by(other) == first
    }

    identity = reference.picked_by(child) else continue
    if must_be_shared and first is some(shared) and shared != identity { return false }
    if not check_pick(reference, lookup, trails, child, identity) { return false }
    first = identity
  }

  true
}

fn check_pick(
  reference: Reference,
  lookup: Lookup,
  trails: Trails,
  child: Size,
  identity: Text,
) -> Bool {
  proved require lists_candidates(lookup, reference)
  claim if result { names_fair_parent(reference, child, identity) }

  parents = lookup.parents.get(identity) else return false
  parent = parents.first_where(parent => check_fair(reference, lookup, trails, child, parent))
    else return false
  reference.key_in(parent) == identity
}

fn check_fair(
  reference: Reference,
  lookup: Lookup,
  trails: Trails,
  child: Size,
  parent: Size,
) -> Bool {
  proved require lists_candidates(lookup, reference)
  claim if result { is_fair(reference, child, parent) }

  if not reference.is_usable(parent) { return false }
  if not reference.change.is_given(reference.key.table, parent) {
    first = lookup.candidates.first() else return true
    second = lookup.candidates.first_where(other => other != first)
      else return check_barred(reference, lookup, child, first, :all_values)
    proof two_candidates_excuse(reference, child, parent, first, second)
    return true
  }

  for other in lookup.candidates {
    if other != parent and not check_barred(reference, lookup, child, other, :given_values) {
      return check_circle(reference, trails, child, parent)
    }
  }

  true
}

proof fn two_candidates_excuse(
  reference: Reference,
  child: Size,
  parent: Size,
  first: Size,
  second: Size,
) {
  require first < reference.parents().size, second < reference.parents().size, first != second
  require reference.is_candidate(first), reference.is_candidate(second)
  require reference.is_usable(parent), not reference.change.is_given(reference.key.table, parent)
  claim is_fair(reference, child, parent)

  // Whichever candidate was passed over, one of these two is another.
  prove every passed in 0..reference.parents().size { has_rival(reference, passed) } by {
    is_rival(reference, passed, if passed == first { second } else { first })
  }
}

proof fn is_rival(reference: Reference, passed: Size, other: Size) {
  require other < reference.parents().size, other != passed, reference.is_candidate(other)
  claim has_rival(reference, passed)
}

fn check_barred(
  reference: Reference,
  lookup: Lookup,
  child: Size,
  parent: Size,
  counting: Counting,
) -> Bool {
  claim if result { is_barred(reference, child, parent, counting) }

  check_barred_itself(reference, lookup.combinations, child, parent, counting)
    or reference.peers(child).any(peer => {
      combinations = lookup.peer_combinations[peer.column()]
      check_barred_itself(reference.at(peer), combinations, peer.place.index, parent, counting)
    })
}

fn check_barred_itself(
  reference: Reference,
  combinations: Combinations,
  child: Size,
  parent: Size,
  counting: Counting,
) -> Bool {
  claim if result { is_barred_itself(reference, child, parent, counting) }

  if reference.is_kept_free(parent) or reference.breaks_tie(child, parent, counting) { return true }
  for rule in reference.table.unique {
    wanted = reference.fixed_combination(rule, child, parent) else continue
    other = combinations.get((rule, wanted)) else continue
    if other != child
        and reference.children()[other].combination(reference.table, rule) == wanted
        and reference.counts(other, rule, counting) {
      return true
    }
  }

  false
}

fn check_circle(reference: Reference, trails: Trails, child: Size, parent: Size) -> Bool {
  claim if result { closes_circle(reference, child, parent) }

  check_circle_itself(reference, trails, child, parent) or reference.peers(child).any(peer => {
    check_circle_itself(reference.at(peer), trails, peer.place.index, parent)
  })
}

fn check_circle_itself(reference: Reference, trails: Trails, child: Size, parent: Size) -> Bool {
  claim if result { closes_circle_itself(reference, child, parent) }

  if not reference.may_close_circle(child) { return false }
  start = Place { table: reference.key.table, index: parent }
  reached = trails.follow(reference.change, :only_namers, [start])
  reached.any(stop => stop.place.table == reference.table.name and stop.place.index == child)
}
