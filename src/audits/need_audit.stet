// The promise that nothing needless is added, and a check of it that runs before any file is saved.
import ../fixture { Place }
import ../schema { Table }
import ./change { Change }
import ./trails { Stop, Trails, leads_to }

pub spec fn keeps_promises(change: Change) -> Bool {
  opaque

  every name, table in change.schema.tables {
    every index in 0..change.now(name).size {
      has_nothing_needless(change, table, Place { table: name, index })
    }
  }
}

// A created record is somebody's parent, and an added field is required or is the key that they
// use.
spec fn has_nothing_needless(change: Change, table: Table, place: Place) -> Bool {
  record = change.now(place.table).get(place.index) else return false
  (not change.is_created(place)
      or any key, _ in record.cells { is_needed(change, Stop { place, key }) })
    and every name, _ in record.cells {
      change.is_written(place.table, place.index, name)
        or table.fields.get(name)?.is_required == true
        or is_needed(change, Stop { place, key: name })
    }
}

// References lead to it from a record that a person wrote and didn't mark.
spec fn is_needed(change: Change, stop: Stop) -> Bool {
  opaque

  any start: Place {
    is_root(change, start) and leads_to(change, :any_reference, start, stop)
  }
}

fn is_root(change: Change, place: Place) -> Bool {
  change.was(place.table).get(place.index) is some(record) and not record.is_marked(change.schema)
}

pub fn passes(change: Change, trails: Trails) -> Bool {
  claim if result { keeps_promises(change) }

  needed = needed_keys(change, trails)
  for name, table in change.schema.tables {
    for index in 0..change.now(name).size {
      if not check_record(change, table, Place { table: name, index }, needed) { return false }
    }
  }

  true
}

fn needed_keys(change: Change, trails: Trails) -> Set<Stop> {
  claim every stop in result { is_needed(change, stop) }

  var roots = List<Place>()
  for table, records in change.before {
    for index in 0..records.size {
      place = Place { table, index }
      if is_root(change, place) { roots.push(place) }
    }
  }

  prove every root in roots { is_root(change, root) }
  trails.follow(change, :any_reference, roots)
}

fn check_record(change: Change, table: Table, place: Place, needed: Set<Stop>) -> Bool {
  claim if result and every stop in needed { is_needed(change, stop) } {
    has_nothing_needless(change, table, place)
  }

  record = change.now(place.table)[place.index]
  if change.is_created(place)
      and not record.cells.any((key, _) => needed.has(Stop { place, key })) {
    return false
  }

  for name, _ in record.cells {
    if change.is_written(place.table, place.index, name) { continue }
    is_required = table.fields.get(name)?.is_required == true
    if not is_required and not needed.has(Stop { place, key: name }) { return false }
  }

  true
}
