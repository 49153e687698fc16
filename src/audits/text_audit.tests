import ../samples { shop }

// The audit's verdict on a change. In these cases ' stands for a quote and | for a line break.
fn allows(before: Str, after: Str) -> Bool {
  [original, text] = [before, after].map(sketch => sketch.replace("'", "\"").replace("|", "\n"))
    else panic("there are two texts")
  was = fixture.parse(original, shop())
  now = fixture.parse(text, shop())
  passes(shop(), Version { text: original, file: was }, Version { text, file: now })
}

// The verdict on a change to a file whose first table also gains a record, which is fair.
fn allows_beside_growth(before: Str, after: Str) -> Bool {
  allows("\{'teams': [], {before}}", "\{'teams': [\{'id': 1}], {after}}")
}

test "text may be added between a record's fields, its table's records and the file's tables" {
  expect allows(
    `{'a': 1, 'users': [{'x': 1 // x|} /* y */]}`,
    `{'a': 1, 'teams': [{}], 'users': [{'id': 1, 'x': 1, // x|'team': 1|} /* y */, {}]}`,
  )
}

test "text that's added inside a comment is caught" {
  expect not allows_beside_growth(`/* a */ 'users': []`, `/* a, 'id': 1 */ 'users': []`)
  expect not allows_beside_growth(`// a|'users': []`, `// a,|'users': []`)
  expect not allows_beside_growth(`// a|'users': []`, `// a |'users': []`)
  expect not allows_beside_growth(`'users': []`, `/* new */ 'users': []`)
}

test "text that's added inside a marked record is caught, even if it adds no value" {
  changed = each(`{'_invalid': 1 }`, `{'_invalid': 1,}`, `{'_invalid': 1, '_invalid': 1}`)
  expect not allows(`{'users': [{'_invalid': 1}]}`, "\{'users': [{changed}, \{}]}")
}

test "text that's added to what the schema doesn't have is caught" {
  expect not allows_beside_growth(`'logs': [{}]`, `'logs': [{'id': 1}]`)
  expect not allows_beside_growth(`'logs': [{}]`, `'logs': [{} ]`)
  expect not allows_beside_growth(`'logs': [{}]`, `'logs': [{}], 'more': []`)
}

test "text that's added to a file, a table or a record that gains no value is caught" {
  expect not allows(`{'users': []}`, `{'users': [] }`)
  expect not allows_beside_growth(`'users': []`, `'users': [ ]`)
  expect not allows_beside_growth(`'users': []`, `'users': [], 'orders': []`)
  expect not allows(`{'users': [{'id': 1}]}`, `{'users': [{'id': 1,}, {}]}`)
}

test "a written field that's moved or respaced is caught" {
  changed = each(`{'b': 2, 'a': 1, 'id': 1}`, `{'a':  1, 'b': 2, 'id': 1}`)
  expect not allows(`{'users': [{'a': 1, 'b': 2}]}`, "\{'users': [{changed}]}")
}

table Piece     | text: Str          | comment: Str? {
  line_comment  | "// \" /* é\n"     | "// \" /* é"
  windows_line  | "// a \r\n"        | "// a "
  block_comment | "/*/ \" /* //\n*/" | "/*/ \" /* //\n*/"
  empty_comment | "/**/"             | "/**/"
  slashes       | `"// /* é",`       | none
  quote         | `"\" //",`         | none
  backslash     | `"\\",`            | none
}

test "the comments are found, and they're all that the parser passes over" (pieces: List<Piece>) {
  text = "[{pieces.map(piece => piece.text).join("")}]"
  expect comments(text) == pieces.filter_map(piece => piece.comment)
  expect syntax.parse(text).items.size == pieces.count(piece => piece.comment is none)
}
