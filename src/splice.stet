// The only way that a file's text is changed, which is by inserting into it.

// `at` is a byte offset in the original text.
pub data Insertion { at: Size, text: Text }

// Takes the insertions out again, first to last, so that each is at its original offset in turn.
spec fn undone(text: [u8], insertions: [Insertion]) -> [u8]? {
  last = insertions.last() else return text
  rest = try undone(text, insertions[..insertions.size - 1])
  if last.at + last.text.size > rest.size { return none }
  rest[..last.at] + rest[last.at + last.text.size..]
}

// Every byte of the original is still in the text, in order.
pub spec fn only_adds(original: [u8], text: [u8]) -> Bool {
  any insertions: List<Insertion> { undone(text, insertions) == original }
}

proof fn undoing_ignores_the_rest(text: [u8], more: [u8], insertions: [Insertion]) {
  claim if undone(text, insertions) is some(bare) { undone(text + more, insertions) == bare + more }

  if not insertions.is_empty() {
    undoing_ignores_the_rest(text, more, insertions[..insertions.size - 1])
  }
}

// The insertions have to be in order of their offsets.
pub fn apply(original: [u8], insertions: [Insertion]) -> List<u8> {
  claim undone(result, insertions) == original
  claim only_adds(original, result)
  claim result.size == original.size + insertions.sum(insertion => insertion.text.size)

  var output = List<u8>(), copied: Size = 0
  for done, insertion in insertions {
    invariant undone(output, insertions[..done]) == original[..copied]

    spec before = output
    output.extend(original[copied..insertion.at])
    output.extend(insertion.text)
    proof undoing_ignores_the_rest(
      before,
      original[copied..insertion.at] + insertion.text.bytes,
      insertions[..done],
    )
    copied = insertion.at
  }

  output.extend(original[copied..])
  output
}

test "insertions at one offset keep their order" {
  insertions = [(0, "<"), (1, "x"), (1, "y"), (2, ">")].map(((at, text)) => Insertion { at, text })
  expect apply("ab", insertions) == "<axyb>".bytes
}
