// For the audits, the groups of fields that the person left out and that ties make equal.
import graph
import ../fixture { Cell, Tables }
import ../schema { Column, Schema, Tie }
import ../tie_pairs

// `sources` has the identities of the person's values that any of the members is tied to.
pub data Group { members: List<Cell> = [], sources: Set<Text> = Set() }

pub type Groups {
  roots: Map<Cell, Size> = Map(),
  by_root: Map<Size, Group> = Map(),
  ways: Map<Cell, Set<Cell>> = Map(),  // for each member, the references that its ties go through
}

pub fn Groups.new(schema: Schema, tables: Tables, is_own: fn(Cell) -> Bool) -> Groups {
  var numbers = Map<Cell, Size>(), sets = graph.UnionFind(), sources = List<(Size, Text)>()
  var groups = Groups {}
  for pair in tie_pairs.find(schema, tables) {
    reference = Cell(pair.tie.reference, pair.child.place.index)
    var left_out = List<Size>(), source: Text? = none
    for cell in [pair.child, pair.parent] {
      if is_own(cell) {
        source = cell.identity_in(tables, schema)
      } else {
        left_out.push(numbers.get_or_insert(cell, numbers.size))
        groups.ways.get_or_insert(cell, Set()).add(reference)
      }
    }

    if left_out is [one, other] { _ = sets.union(one, other) }
    if left_out is [one] and source is some(identity) { sources.push((one, identity)) }
  }

  for cell, number in numbers {
    root = sets.find(number)
    groups.roots[cell] = root
    groups.by_root.get_or_insert(root, Group {}).members.push(cell)
  }

  for (number, identity) in sources { groups.by_root[sets.find(number)].sources.add(identity) }
  groups
}

fn Groups.of(self, cell: Cell) -> read Group? { @by_root.get(try @roots.get(cell)) }

// Whether ties lead from this field, through others that were left out, to a value of the person's.
pub fn Groups.is_copy(self, cell: Cell) -> Bool {
  @of(cell) is some(group) and not group.sources.is_empty()
}

// Whether the field was left out, and is tied to others through this reference alone.
pub fn Groups.hangs_on(self, cell: Cell, reference: Cell) -> Bool {
  @ways.get(cell) is some(ways) and ways.size == 1 and ways.has(reference)
}

// What a field is bound to be: one of the person's values, or whatever the rest of a group is.
pub type Fate = known(identity: Text) | shared(root: Size)

// Returns none for a field that's in no group.
pub fn Groups.fate(self, cell: Cell) -> Fate? {
  root = try @roots.get(cell)
  if @by_root[root].sources.keys().first() is some(identity) {
    :known(identity)
  } else {
    :shared(root)
  }
}

// One member stands for a group that has nothing to copy, and the others follow it.
pub fn Groups.is_follower(self, cell: Cell) -> Bool {
  @of(cell) is some(group) and group.members[0] != cell
}

// The other members of a field's group.
pub fn Groups.peers(self, cell: Cell) -> List<Cell> {
  group = @of(cell) else return []
  group.members.filter(member => member != cell)
}

pub fn Groups.has_contradiction(self) -> Bool { @by_root.any((_, group) => group.sources.size > 1) }

// The tied columns in which more can go wrong than that two of the person's values differ. That's
// so where a tie has to do with a unique rule, a key or another tie.
pub fn tangled_columns(schema: Schema) -> Set<Column> {
  tangled = schema.ties.filter(tie => is_tangled(tie, schema))
  Set.of(tangled.flat_map(tie => schema.tied_with(tie.child)))
}

fn is_tangled(tie: Tie, schema: Schema) -> Bool {
  meets_key_or_tie(tie, schema) or schema.tied_with(tie.child).any(column => {
    schema.tables[column.table].has_rule_on(schema.field(column))
  })
}

// Whether the tie's reference is a key or is tied, or its fields have to do with a reference's
// other ties.
pub fn meets_key_or_tie(tie: Tie, schema: Schema) -> Bool {
  family = schema.tied_with(tie.child)
  schema.is_tied(tie.reference)
    or schema.keys().has(tie.reference)
    or schema.ties_through(tie.reference).count(t => family.has(t.child)) > 1
    or family.any(column => schema.carries_tie(column))
}

// The columns whose ties loop back: one of them carries a tie between two of them, or two are under
// one unique rule. A mended file doesn't show what another value there would have done.
pub fn looped_columns(schema: Schema) -> Set<Column> {
  families = schema.ties.map(tie => schema.tied_with(tie.child))
  looped = families.filter(family => family.any(column => {
    schema.ties_through(column).any(tie => family.has(tie.child))
      or schema.tables[column.table].unique.any(rule => {
        rule.count(field => family.has(Column { ..column, field })) > 1
      })
  }))

  Set.of(looped.flat_map(family => family))
}
