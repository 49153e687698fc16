// Finds one order of fields for a whole table, so that records which agree still do once mended.
import graph
import ./fixture { Record }
import ./schema { Table }

// Each field's place in the order. It's empty if the written records contradict each other.
pub type FieldOrder { ranks: Map<Text, Size> = Map() }

// The written records come first, and the schema's order is kept if they allow it. If they differ
// only over fields that the schema doesn't have, the order leaves those out.
pub fn FieldOrder.new(table: Table, written: [Record], mended: [Record]) -> FieldOrder {
  declared = table.fields.keys()
  whole = Set.of(written.map(record => record.cells.keys())).keys()
  known = whole.map(names => names.filter(name => table.fields.has(name)))
  tidy = Set.of(mended.map(record => declared.filter(name => record.cells.has(name)))).keys()
  var order = merge(whole + tidy, declared)
    else merge(whole, declared)
    else merge(known + tidy, declared)
    else merge(known, declared)
    else return FieldOrder {}

  for name in declared {
    if not order.has(name) { order.insert(position_as_in(declared, name, order), name) }
  }

  var ranks = Map<Text, Size>()
  for rank, name in order { ranks[name] = rank }
  FieldOrder { ranks }
}

// Returns the lists' names in an order that fits every list, if there is one. Where that leaves a
// choice, the declared names go first, in their own order.
fn merge(lists: [List<Text>], declared: [Text]) -> List<Text>? {
  var names = Set<Text>(), follows = Set<(Text, Text)>()
  for list in lists {
    names.extend(list)
    for i in 1..list.size { follows.add((list[i], list[i - 1])) }
  }

  nodes = names.keys().sorted_by(name => declared.find(name) else declared.size)
  edges = follows.keys().sorted_by(((_, earlier)) => declared.find(earlier) else declared.size)
  :sorted(order) = graph.dependency_order(nodes, edges) else return none
  order
}

// Returns where `name` goes among `names`, to follow the field that it follows in `example`.
pub fn position_as_in(example: [Text], name: Text, names: [Text]) -> Size {
  earlier = example[..example.find(name) else panic("the example has the field")]
  anchor = earlier.filter_map(other => names.find(other)).last() else return 0
  anchor + 1
}

// Returns the position nearest to `wanted` at which `name` can join `names` and keep this order.
pub fn FieldOrder.fit(self, name: Text, names: [Text], wanted: Size) -> Size {
  own = @ranks.get(name) else return wanted
  previous = names.find_last_where(other => @ranks.get(other) is some(rank) and rank < own)
  next = names.find_where(other => @ranks.get(other) is some(rank) and rank > own)
  wanted.clamp(if previous is some(at) { at + 1 } else { 0 }, next else names.size)
}
