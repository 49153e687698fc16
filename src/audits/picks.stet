// The terms that parent_audit and default_audit share: which parent an added reference picked, and
// which were barred to it. It judges by the mended file.
import ../fixture { Cell, Counting, Record, key_of }
import ../schema { Column, Field, Table }
import ./change { Change }

// A field of `table` that leads to `key`. Below, a child or a parent is an index in its table.
pub data Reference { change: read Change, table: read Table, field: read Field, key: read Column }

pub fn Reference.children(self) -> [Record] { @change.now(@table.name) }
pub fn Reference.parents(self) -> [Record] { @change.now(@key.table) }
pub fn Reference.column(self) -> Column { @table.column(@field) }
pub fn Reference.key_in(self, parent: Size) -> Text? { key_of(@parents()[parent], @field, @key) }

pub fn Reference.peers(self, child: Size) -> List<Cell> {
  @change.groups.peers(Cell(@column(), child))
}

// The reference in a column that's tied to this one, and so leads to the same key.
pub fn Reference.at(self, cell: Cell) -> Reference {
  table = @change.schema.tables[cell.place.table]
  Reference { change: @change, table, field: table.fields[cell.field], key: @key }
}

// Returns the identity of the child's reference, unless the person wrote it or named it as a key,
// or it's a copy of another, or it's the default of its own field or of one that's tied to it.
pub fn Reference.picked_by(self, child: Size) -> Text? {
  if @change.is_written(@table.name, child, @field.name) { return none }
  cell = Cell(@column(), child)
  if @change.groups.is_copy(cell) or @change.groups.is_follower(cell) { return none }
  if @change.has_default(cell) or @peers(child).any(peer => @change.has_default(peer)) {
    return none
  }

  identity = try @children()[child].identity(@field)
  if @change.named.is_wanted(@column(), identity) { none } else { identity }
}

// Tied references with nothing to copy are picked as one, so what bars one bars them all.
pub spec fn is_barred(reference: Reference, child: Size, parent: Size, counting: Counting) -> Bool {
  opaque

  is_barred_itself(reference, child, parent, counting) or any peer in reference.peers(child) {
    reference.change.schema.tables.get(peer.place.table) is some(table)
      and table.fields.get(peer.field) is some(field)
      and is_barred_itself(
        Reference { ..reference, table, field },
        peer.place.index,
        parent,
        counting,
      )
  }
}

// With this parent's key, the child would clash with another record under a rule that leaves it no
// way out, would have a key that a written reference names, or would break a tie.
spec fn is_barred_itself(
  reference: Reference,
  child: Size,
  parent: Size,
  counting: Counting,
) -> Bool {
  opaque

  reference.is_kept_free(parent)
    or reference.breaks_tie(child, parent, counting)
    or any rule in reference.table.unique {
      reference.fixed_combination(rule, child, parent) is some(wanted)
        and any other in 0..reference.children().size {
          other != child
            and reference.children()[other].combination(reference.table, rule) == wanted
            and reference.counts(other, rule, counting)
        }
    }
}

fn Reference.is_kept_free(self, parent: Size) -> Bool {
  @key_in(parent) is some(identity) and @change.named.is_mentioned(@column(), identity)
}

// Whether the child and the records with this parent's key ended up with tied values that differ.
// Where the reference's own ties loop back, that can't be told, and so it's supposed.
fn Reference.breaks_tie(self, child: Size, parent: Size, counting: Counting) -> Bool {
  if @change.schema.ties.is_empty() { return false }
  @change.looped.has(@column()) or @change.schema.ties_through(@column()).any(tie => {
    if @children()[child].sound_identity(@change.schema.field(tie.child)) is none { return false }
    parents = @change.tied_parents.of(@key, @key_in(parent) else return false)
    counts_all = @counts_all(tie.child, counting)
    var ends = parents.map(index => Cell(tie.parent, index))

    // What the child copied from the parent that it picked can't be the reason for that pick.
    own = Cell(tie.child, child)
    if counts_all or not @change.groups.hangs_on(own, Cell(@column(), child)) { ends.push(own) }
    Set.of(ends.filter_map(cell => @tied_value(cell, counts_all))).size > 1
  })
}

fn Reference.tied_value(self, cell: Cell, counts_all: Bool) -> Text? {
  table = @change.schema.tables[cell.place.table]
  field = table.fields[cell.field]
  if not counts_all and @change.is_invented(table, cell.place.index, field) { return none }
  @change.now(table.name)[cell.place.index].sound_identity(field)
}

// Returns what the rule would compare if the child had this parent. That's none if the rule isn't
// on this reference, or if another value could always have been invented to avoid a clash.
fn Reference.fixed_combination(self, rule: [Text], child: Size, parent: Size) -> List<Text>? {
  has_way_out = rule.any(name => {
    @table.fields[name].parent is none
      and not @change.is_written(@table.name, child, name)
      and not @change.schema.is_tied(Column { table: @table.name, field: name })
      and @table.fields[name].kind.has_more_values_than(@children().size)
  })

  if has_way_out or not rule.has(@field.name) { return none }
  var trial = copy @children()[child]
  trial.cells[@field.name] = try @parents()[parent].cells.get(@key.field)
  trial.combination(@table, rule)
}

fn Reference.counts(self, child: Size, rule: [Text], counting: Counting) -> Bool {
  rule.all(name => {
    @counts_all(Column { table: @table.name, field: name }, counting)
      or not @change.is_invented(@table, child, @table.fields[name])
  })
}

// In a tangled tie an invented value counts too, as it may stand where another pick would have
// forced a copy.
fn Reference.counts_all(self, column: Column, counting: Counting) -> Bool {
  counting == :all_values or @change.tangled.has(column)
}

// Where to find the record that bars a parent, without a search. What's found is verified.
pub type RuleIndex {
  own: Combinations,
  of_peers: Map<Column, Combinations>,  // for each column that's tied to this one
}

// The children, by a rule and what it compares.
type Combinations = Map<(List<Text>, List<Text>), Size>

pub fn RuleIndex.new(reference: Reference) -> RuleIndex {
  change = reference.change
  column = reference.column()
  peers = if change.schema.is_tied(column) { change.schema.tied_with(column) } else { [] }
  RuleIndex {
    own: combinations_for(change, column),
    of_peers: Map.of(peers, peer => (peer, combinations_for(change, peer))),
  }
}

fn combinations_for(change: Change, column: Column) -> Combinations {
  var combinations = Combinations()
  table = change.schema.tables[column.table]
  for rule in table.unique.filter(rule => rule.has(column.field)) {
    for child, record in change.now(table.name) {
      if record.combination(table, rule) is some(held) { combinations[(rule, held)] = child }
    }
  }

  combinations
}

pub fn check_barred(
  reference: Reference,
  index: RuleIndex,
  child: Size,
  parent: Size,
  counting: Counting,
) -> Bool {
  claim if result { is_barred(reference, child, parent, counting) }

  check_barred_itself(reference, index.own, child, parent, counting)
    or reference.peers(child).any(peer => {
      combinations = index.of_peers[peer.column()]
      check_barred_itself(reference.at(peer), combinations, peer.place.index, parent, counting)
    })
}

fn check_barred_itself(
  reference: Reference,
  combinations: Combinations,
  child: Size,
  parent: Size,
  counting: Counting,
) -> Bool {
  claim if result { is_barred_itself(reference, child, parent, counting) }

  if reference.is_kept_free(parent) or reference.breaks_tie(child, parent, counting) { return true }
  for rule in reference.table.unique {
    wanted = reference.fixed_combination(rule, child, parent) else continue
    other = combinations.get((rule, wanted)) else continue
    if other != child
        and reference.children()[other].combination(reference.table, rule) == wanted
        and reference.counts(other, rule, counting) {
      return true
    }
  }

  false
}
