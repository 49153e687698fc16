// Follows references from record to record, through those that the mending created.
import ../fixture { Place, key_of }
import ../schema { Field, Target }
import ./change { Change }

// A record, and the key by which a reference finds it.
pub data Stop { place: Place, key: Text }

// Which references lead on to a parent that the person named: all, or just its only namer's.
pub type Route = any_reference | only_namers

spec data Trail { stops: List<Stop> }

// References lead from `start` to `end`, and each of them is to a created record.
pub spec fn leads_to(change: Change, route: Route, start: Place, end: Stop) -> Bool {
  opaque

  any trail: Trail {
    is_trail(change, route, start, trail.stops) and trail.stops.last() == end
  }
}

spec fn is_trail(change: Change, route: Route, start: Place, trail: [Stop]) -> Bool {
  every i in 0..trail.size {
    refers(change, route, if i == 0 { start } else { trail[i - 1].place }, trail[i])
  }
}

spec fn refers(change: Change, route: Route, child: Place, stop: Stop) -> Bool {
  opaque

  change.schema.tables.get(child.table) is some(table)
    and any _, field in table.fields { is_link(change, route, child, field, stop) }
}

// Whether this field of the child is a reference to a created record.
fn is_link(change: Change, route: Route, child: Place, field: Field, stop: Stop) -> Bool {
  key = field.parent else return false
  record = change.now(child.table).get(child.index) else return false
  parent = change.now(key.table).get(stop.place.index) else return false
  stop.place.table == key.table
    and stop.key == key.field
    and change.is_created(stop.place)
    and record.identity(field) is some(identity)
    and key_of(parent, field, key) == identity
    and (route == :any_reference
      or not change.is_given(key.table, stop.place.index)
      or change.is_only_namer(child, key, identity))
}

proof fn first_step(change: Change, route: Route, start: Place, stop: Stop) {
  require refers(change, route, start, stop)
  claim leads_to(change, route, start, stop)

  ends_at(change, route, start, Trail { stops: [stop] }, stop)
}

proof fn next_step(change: Change, route: Route, start: Place, last: Stop, stop: Stop) {
  require leads_to(change, route, start, last), refers(change, route, last.place, stop)
  claim leads_to(change, route, start, stop)

  prove every trail: Trail {
    if is_trail(change, route, start, trail.stops) and trail.stops.last() == last {
      leads_to(change, route, start, stop)
    }
  } by {
    ends_at(change, route, start, Trail { stops: trail.stops + [stop] }, stop)
  }
}

proof fn ends_at(change: Change, route: Route, start: Place, trail: Trail, end: Stop) {
  require is_trail(change, route, start, trail.stops), trail.stops.last() == end
  claim leads_to(change, route, start, end)
}

// The created records, by their keys. Whatever is looked up here is verified.
pub type Trails { created: Map<Target, Size> = Map() }

pub fn Trails.new(change: Change) -> Trails {
  var trails = Trails {}
  for key in change.schema.keys() {
    records = change.now(key.table)
    for index in change.was(key.table).size..records.size {
      identity = records[index].identity(change.schema.field(key)) else continue
      trails.created[(key, identity)] = index
    }
  }

  trails
}

fn Trails.parents_of(self, change: Change, route: Route, child: Place) -> List<Stop> {
  claim every stop in result { refers(change, route, child, stop) }

  var stops = List<Stop>()
  table = change.schema.tables.get(child.table) else return stops
  for _, field in table.fields {
    key = field.parent else continue
    identity = change.now(child.table)[child.index].identity(field) else continue
    index = @created.get((key, identity)) else continue
    stop = Stop { place: Place { table: key.table, index }, key: key.field }
    if is_link(change, route, child, field, stop) { stops.push(stop) }
  }

  stops
}

// Returns all that references lead to from these records.
pub fn Trails.follow(self, change: Change, route: Route, starts: [Place]) -> Set<Stop> {
  claim every stop in result {
    any start in starts { leads_to(change, route, start, stop) }
  }

  var reached = Set<Stop>()
  if @created.is_empty() { return reached }
  for start in starts {
    invariant every stop in reached {
      any origin in starts { leads_to(change, route, origin, stop) }
    }

    var ahead = @parents_of(change, route, start)
    prove every stop in ahead { leads_to(change, route, start, stop) } by {
      first_step(change, route, start, stop)
    }

    while ahead.pop() is some(stop) {
      invariant every seen in reached {
        any origin in starts { leads_to(change, route, origin, seen) }
      }

      invariant every next in ahead { leads_to(change, route, start, next) }

      if reached.has(stop) { continue }
      parents = @parents_of(change, route, stop.place)
      prove every next in parents { leads_to(change, route, start, next) } by {
        next_step(change, route, start, stop, next)
      }

      ahead.append(parents)
      reached.add(stop)
    }
  }

  reached
}
