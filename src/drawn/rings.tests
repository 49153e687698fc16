// Tables whose one-to-one references lead in a circle.
import ../mend { mend }
import ../samples { valid }
import ./common { rows_in }

type RingSize = Int where 1 <= it <= 3
type Ends = List<Bool> where it.size <= 4

// Each table of the ring refers one-to-one to the next, and the last to the first. Only the first
// has records, and each may name a parent that's missing.
test "each record in a ring of tables gets a circle of its own" (size: RingSize, is_named: Ends) {
  tables = List.filled_by(size, at => {
    next = "\"next\": \{\"references\": \"t{(at + 1) % size}.id\", \"unique\": true}"
    "\"t{at}\": \{\"fields\": \{\"id\": \{\"type\": \"integer\", \"unique\": true}, {next}}}"
  })

  records = List.filled_by(is_named.size, id => {
    "\{\"id\": {id}, {if is_named[id] { "\"next\": {20 - id}" } else { "" }}}"
  })

  rules = valid("\{\"tables\": \{{tables.join(", ")}}}")
  mended = mend(rules, "\{\"t0\": [{records.join(", ")}]}") else panic("the file has tables")
  for id in 0..records.size {
    var key = "{id}"
    for step in 0..max(size, 2) {
      record = rows_in(mended.text, "t{step % size}").first_where(row => row["id"] == key)
        else panic("every reference has its parent")
      key = record["next"]
    }

    expect key == "{id}"
  }
}
