// One table whose records are tied to each other, against a model of how values travel.
import ../mend { Refusal, mend }
import ../samples { one_table }
import ../schema { Schema }
import ./common { Small, member }

// A record with the id of its position, which may name two others. It's tied to both in `zone`.
type Position = Int where 0 <= it <= 5
data Member { ups: [Position?; 2], zone: Small?, is_marked: Bool }

fn zones_schema() -> Schema {
  one_table(`
    "id": {"type": "integer", "unique": true},
    "up0": {"references": "t.id", "optional": true},
    "up1": {"references": "t.id", "optional": true},
    "zone": {"type": "integer", "default": 9, "same_as": ["up0.zone", "up1.zone"]}
    `)
}

fn zones_file(members: [Member]) -> Text {
  records = List.filled_by(members.size, id => {
    Member { ups, zone, is_marked } = members[id]
    cells = [("up0", ups[0]), ("up1", ups[1])].filter_map(((name, up)) => "\"{name}\": {try up},")
    zone_cell = zone.map(value => "\"zone\": {value},") else ""
    "\{\"id\": {id}, {cells.join("")} {zone_cell} \"_invalid\": {is_marked}}"
  })

  "\{\"t\": [{records.join(", ")}]}"
}

// The written zones that reach a record which lacks one, through others that lack theirs.
fn zones_reaching(members: [Member; 6], start: Size) -> Set<Small> {
  var reached = Set.of([start]), zones = Set<Small>()
  for _ in 0..6 {
    for from in reached.keys() {
      for to, other in members {
        if other.is_marked or not (members[from].ups.has(to) or other.ups.has(from)) { continue }
        if other.zone is some(zone) { zones.add(zone) } else { reached.add(to) }
      }
    }
  }

  zones
}

fn drawn_members(ups: [[Position?; 2]; 6], zones: [u8; 6], marked: Position?) -> [Member; 6] {
  var members = [Member { ups: [none, none], zone: none, is_marked: false }; 6]
  for i, edit member in members {
    member = Member { ups: ups[i], zone: Small.of(zones[i] % 5), is_marked: marked == i }
  }

  members
}

test "copies and refusals agree with a plain model" (
  ups: [[Position?; 2]; 6],
  zones: [u8; 6],
  marked: Position?,
) {
  members = drawn_members(ups, zones, marked)
  lacking = [0, 1, 2, 3, 4, 5].filter(i => members[i].zone is none and not members[i].is_marked)
  in_conflict = lacking.filter(i => zones_reaching(members, i).size > 1)
  outcome = mend(zones_schema(), zones_file(members)) catch Refusal { reason } {
    expect in_conflict.any(i => reason.starts_with("t[{i}]: zone would have to be both "))
    return
  }

  mended = outcome else panic("the file has tables")
  expect in_conflict.is_empty()
  expect mended.additions == lacking.map(i => {
    "t[{i}]: added zone = {zones_reaching(members, i).keys().first().map(zone => Int(zone)) else 9}"
  })

  at_odds = members.sum(child => child.ups.count(up => {
    parent = members[up else return false]
    not (child.is_marked or parent.is_marked)
      and child.zone is some(own)
      and parent.zone is some(other)
      and own != other
  }))

  expect mended.flaws.size == at_odds
}
