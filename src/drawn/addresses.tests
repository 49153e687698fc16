// Users who may have one address of each kind.
import ../mend { mend }
import ../samples { address_book }
import ./common { ReadRow, rows_in }

// Mends three addresses, and returns them before and after. It tries every three that have no user
// or one of these, and no kind or one of two.
fn mend_addresses(users: [Int]) -> (List<ReadRow>, List<ReadRow>) {
  shapes = ([""] + users.map(id => "\"user\": {id},")).flat_map(
    user => ["", `"kind": "home"`, `"kind": "work"`].map(kind => "\{{user}{kind}}")
  )
  addresses = List.filled_by(3, _ => copy shapes[each(0..shapes.size)])
  ids = users.map(id => "\{\"id\": {id}}")
  before = "\{\"users\": [{ids.join(", ")}], \"addresses\": [{addresses.join(", ")}]}"
  mended = mend(address_book(), before) else panic("the file has tables")
  (rows_in(before, "addresses"), rows_in(mended.text, "addresses"))
}

test "one of two users gains an address only if the other was written one of that kind" {
  (was, now) = mend_addresses([1, 2])
  for i, address in now {
    if was[i].has("user") or address["user"] is not "1" | "2" { continue }
    rival = if address["user"] == "1" { "2" } else { "1" }
    expect [0, 1, 2].any(j => now[j]["user"] == rival and was[j].get("kind") == address["kind"])
  }
}

// There are three kinds, so she has room for three addresses unless two were written the same one.
test "the only user gets every address that there's room for" {
  (was, now) = mend_addresses([1])
  kinds = was.filter_map(address => address.get("kind"))
  if Set.of(kinds).size == kinds.size { expect now.all(address => address["user"] == "1") }
}
