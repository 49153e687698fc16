import ../values { Value }

// Takes a table's records as the letters of their fields, as in "ab ba".
fn table_of(records: Str) -> Tables {
  parsed = records.split(' ').map(letters => {
    Record { cells: Map.of(letters.char_list(), letter => ("{letter}", Value { json: "1" })) }
  })

  Map.of_pairs([("t", parsed)])
}

fn allows(before: Str, after: Str) -> Bool { passes(table_of(before), table_of(after)) }

test allows {
  "a b", "ab ab"         => true
  "a b", "ba ba ba"      => true
  "a b", "ab ba"         => false
  "ab", "ab ba"          => false  // A created record counts too.
  "ab bc c", "ab bc ca"  => false  // No two of these contradict each other, but all three do.
  "ab bc ca", "ab bc ca" => true
  "ab ba c", "ab ba cab" => true
}

test "three records are found to agree exactly if some order of their fields fits them all" {
  orders = ["abc", "acb", "bac", "bca", "cab", "cba"]
  shapes = ["", "a", "ab", "ba", "bc", "ca", "abc", "bca"]
  rows = [each(shapes), each(shapes), each(shapes)]
  fits = orders.any(order => {
    rows.all(row => order.char_list().filter(c => row.char_list().has(c)) == row.char_list())
  })

  records = table_of(rows.join(" "))["t"]
  expect is_ordered(records) == fits and is_contradictory(records) != fits
}
