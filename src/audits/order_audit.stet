// The promise that records which agree on the order of their fields still do once mended, and a
// check of it that runs before any file is saved. It knows nothing of how the fields were placed.
import graph
import ../fixture { Record, Tables }

// A field, and the one that's written right after it.
type Step = (Text, Text)

pub spec fn keeps_promises(before: Tables, after: Tables) -> Bool {
  opaque

  every name, was in before {
    after.get(name) is some(now) and (not agree(was) or agree(now))
  }
}

// The fields can be ranked so that every record has its own in rising order.
spec fn agree(records: [Record]) -> Bool {
  any ranks: Map<Text, Size> {
    every record in records { rises(record.cells.keys(), ranks) }
  }
}

spec fn rises(names: [Text], ranks: Map<Text, Size>) -> Bool {
  every i in 1..names.size { is_before(names[i - 1], names[i], ranks) }
}

spec fn is_before(first: Text, second: Text, ranks: Map<Text, Size>) -> Bool {
  (ranks.get(first) else 0) < (ranks.get(second) else 0)
}

spec fn has_step(records: [Record], step: Step) -> Bool {
  any record in records {
    names = record.cells.keys()
    any i in 1..names.size { names[i - 1] == step.0 and names[i] == step.1 }
  }
}

pub fn passes(before: Tables, after: Tables) -> Bool {
  claim if result { keeps_promises(before, after) }

  for name, was in before {
    now = after.get(name) else return false
    if not is_ordered(now) and not is_contradictory(was) { return false }
  }

  true
}

fn steps_in(records: [Record]) -> Set<Step> {
  claim every step in result { has_step(records, step) }
  claim every record in records {
    names = record.cells.keys()
    every i in 1..names.size { result.has((names[i - 1], names[i])) }
  }

  var steps = Set<Step>()
  for record in records {
    names = record.cells.keys()
    for i in 1..names.size { steps.add((names[i - 1], names[i])) }
  }

  steps
}

// Proposes an order in which each step goes backward, or else a circle of steps.
fn sort(steps: Set<Step>) -> graph.SortResult<Text> {
  names = Set.of(steps.keys().flat_map(((first, second)) => [first, second]))
  graph.dependency_order(names.keys(), steps.keys())
}

fn is_ordered(records: [Record]) -> Bool {
  claim if result { agree(records) }

  steps = steps_in(records)
  :sorted(backward) = sort(steps) else return false
  var ranks = Map<Text, Size>()
  for rank, name in backward.reversed() { ranks[name] = rank }
  if steps.any(((first, second)) => ranks[first] >= ranks[second]) { return false }
  prove every record in records { rises(record.cells.keys(), ranks) }
  true
}

fn is_contradictory(records: [Record]) -> Bool {
  claim if result { not agree(records) }

  steps = steps_in(records)
  :cycle(circle) = sort(steps) else return false
  var previous = circle.last() else return false
  spec start = previous
  for at, name in circle {
    invariant previous == if at == 0 { start } else { circle[at - 1] }
    invariant every ranks: Map<Text, Size> {
      if at > 0 and every record in records { rises(record.cells.keys(), ranks) } {
        is_before(start, previous, ranks)
      }
    }

    if not steps.has((previous, name)) { return false }
    previous = name
  }

  true
}
