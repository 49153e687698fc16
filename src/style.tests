// Adds the member n: 0 to an object. In these cases ' stands for a quote and | for a line break.
fn added(sketch: Str, position: Size) -> Text {
  text = sketch.replace("'", "\"").replace("|", "\n")
  node = syntax.parse(text)
  style = of(text, node)
  insertions = style.insert(text, node, position, [style.member("n", "0")])
  splice.apply(text, insertions).utf8_lossy().replace("\"", "'").replace("\n", "|")
}

test "a member is added in the style of an object on one line" {
  expect added(`{'a':1}`, 1) == `{'a':1,'n':0}`
  expect added(`{ 'a': 1 }`, 0) == `{ 'n': 0, 'a': 1 }`
  expect added(`{'a' : 1 , 'b' : 2}`, 1) == `{'a' : 1 , 'n' : 0 , 'b' : 2}`
  expect added(`{ 'a': 1, }`, 1) == `{ 'a': 1, 'n': 0, }`
}

test "a member is added in the style of an object on several lines" {
  expect added(`{|  'a': 1|}`, 1) == `{|  'a': 1,|  'n': 0|}`
  expect added(`{|  'a': 1,|}`, 1) == `{|  'a': 1,|  'n': 0,|}`
  expect added(`{|  'a': 1,||  'b': 2|}`, 0) == `{|  'n': 0,||  'a': 1,||  'b': 2|}`
  expect added("\{\r|\t'a': 1\r|}", 1) == "\{\r|\t'a': 1,\r|\t'n': 0\r|}"
}

test "a member is added in the style of an object with its commas first" {
  expect added(`{ 'a': 1|, 'b': 2 // b|}`, 2) == `{ 'a': 1|, 'b': 2 // b|, 'n': 0|}`
  expect added(`{ 'a': 1|, 'b': 2|}`, 1) == `{ 'a': 1|, 'n': 0|, 'b': 2|}`
  expect added(`{ 'a': 1|, 'b': 2|}`, 0) == `{ 'n': 0|, 'a': 1|, 'b': 2|}`
}

test "a member is added in the style of an object with its values lined up" {
  expect added(`{|'abc': 1,|'de':  2|}`, 2) == `{|'abc': 1,|'de':  2,|'n':   0|}`
  expect added(`{|'abc' : 1,|'de'  : 2|}`, 2) == `{|'abc' : 1,|'de'  : 2,|'n'   : 0|}`
}

test "comments stay with what they describe" {
  expect added(`{|  'a': 1 // a|}`, 1) == `{|  'a': 1, // a|  'n': 0|}`
  expect added(`{|  'a': 1, // a|  // b|  'b': 2|}`, 1)
    == `{|  'a': 1, // a|  'n': 0,|  // b|  'b': 2|}`
  expect added(`{ // all|  // a|  'a': 1|}`, 0) == `{ // all|  'n': 0,|  // a|  'a': 1|}`
  expect added(`{ 'a': 1 /* a */ }`, 1) == `{ 'a': 1 /* a */, 'n': 0 }`
  expect added(`{ 'a': 1 // a|}`, 1) == `{ 'a': 1, 'n': 0 // a|}`
}

test "a member is added to an empty object" {
  expect added(`{}`, 0) == `{ 'n': 0 }`
  expect added(`{ }`, 0) == `{ 'n': 0 }`
  expect added(`{ // none|}`, 0) == `{ // none|  'n': 0|}`
}

table Gap       | text: Str {
  nothing       | ""
  space         | " "
  line          | "\n  "
  blank_line    | "\r\n\r\n"
  line_comment  | " // /* , \n"
  block_comment | "/* // } */"
  long_comment  | " /*\n\n*/ "
}

test "whatever is between the tokens, the member lands where it should" (
  gaps: [Gap; 9],
  has_trailing_comma: Bool,
) {
  for names in [List<Text>(), ["a"], ["a", "bc"]] {
    var tokens = names.flat_map(name => [json.quote(name), ":", "1", ","].map(token => Text(token)))
    if not has_trailing_comma { _ = tokens.pop() }
    var text = "\{"
    for i, token in tokens + ["}"] { text += gaps[i].text + token }
    for position in 0..=names.size {
      mended = added(text, position).replace("'", "\"").replace("|", "\n")
      members = syntax.parse(mended).items
      expect members.map(member => copy member.name())
        == names[..position] + ["n"] + names[position..]
    }
  }
}
