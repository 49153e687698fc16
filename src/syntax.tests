test "every token's position is kept" {
  text = `{ "a\"b" /* , */ : [1, "]"] , // }` + "\n}"
  root = parse(text)
  [member] = root.items else panic("there's one member")
  expect member.label == Label { name: `a"b`, start: 2, end: 8, colon: 17 }
  expect member.comma == 28 and root.end == text.size
  expect member.value.items.map(item => text[item.start()..item.value.end]) == ["1", `"]"`]
}

test "a byte-order mark is skipped" { expect parse("\u{feff}[]").start == 3 }

fn mistake_in(text: Str) -> Text {
  _ = parse(text) catch e { return "{e.line}:{e.column} {e.message}" }
  "none"
}

test mistake_in {
  `[-1.5e3, true, null, {},]` => "none"
  ""                          => "1:1 expected a value"
  "[1\n 2]"                   => "2:2 expected a comma or ]"
  "[1,,]"                     => "1:4 expected a value"
  "[01]"                      => "1:2 expected a value"
  "[1 /* open"                => "1:4 expected a comma or ]"
  `{a: 1}`                    => "1:2 expected a name in double quotes"
  `["a]`                      => "1:2 this string isn't closed"
  `["\q"]`                    => "1:2 this string has a bad escape or a control character"
}

test "deep nesting is refused" {
  expect mistake_in("[".repeat(5000)).ends_with("it's nested too deeply")
}

test "whatever std writes is parsed to its end" (sample: json.Sample) {
  text = json.pretty(sample.tree().json()).trim()
  expect parse(text).end == text.size
}
