import ./samples { one_table }

const price: Kind = :number(Numbers { places: 2, min: 1, max: 500 })
const code: Kind = :text(Lengths { shortest: 2, longest: 3 })
const size: Kind = :choice([Value { json: `"S"` }, Value { json: "2" }])
const some_uuid = `"0a000000-0000-4000-8000-00000000000b"`

fn accepts(kind: Kind, spelling: Str) -> Bool { kind.accepts(Value { json: spelling }) }

test accepts {
  price, "0.01"                             => true
  price, "5e0"                              => true
  price, "5.01"                             => false
  price, "0"                                => false
  price, "1.005"                            => false
  price, `"1"`                              => false
  code, `"äöü"`                             => true
  code, `"a"`                               => false
  code, `"abcd"`                            => false
  code, "null"                              => false
  size, `"\u0053"`                          => true
  size, "2.0"                               => true
  size, `"2"`                               => false
  :boolean, "false"                         => true
  :boolean, "0"                             => false
  :date, `"2024-02-29"`                     => true
  :date, `"2023-02-29"`                     => false
  :timestamp, `"2024-01-01T10:00:00+01:00"` => true
  :timestamp, `"2024-01-01"`                => false
  :email, `"a@b"`                           => true
  :email, `"a@"`                            => false
  :uuid, some_uuid                          => true
  :uuid, `"0a"`                             => false
}

fn are_same(kind: Kind, first: Str, second: Str) -> Bool {
  kind.identity(Value { json: first }) is some(identity)
    and kind.identity(Value { json: second }) == identity
}

test are_same {
  price, "1", "10e-1"                           => true
  price, "1", `"1.0"`                           => true
  price, "9007199254740993", "9007199254740992" => false
  price, "null", "null"                         => false
  code, `"ab"`, `"a\u0062"`                     => true
  code, `"ab"`, `"AB"`                          => false
  code, `"1.0"`, `"1"`                          => false
  size, "2", "2.0"                              => true
  :boolean, "1", "true"                         => true
  :email, `"Ann@b"`, `"ann@B"`                  => true
  :uuid, some_uuid, some_uuid.upper_ascii()     => true
  :timestamp, `"2024-01-01T10:00:00+01:00"`, `"2024-01-01T09:00:00Z"` => true
}

fn has_more_values_than(kind: Kind, count: Int) -> Bool { kind.has_more_values_than(count) }

test has_more_values_than {
  price, 499   => true
  price, 500   => false
  code, 46_655 => true
  code, 46_656 => false
  :boolean, 1  => true
  :boolean, 2  => false
  size, 1      => true
  :choice([Value { json: "2" }, Value { json: "2.0" }]), 1 => false
}

test "a run of digits is spelled as std would spell it" (number: u64, zeros: u8) {
  for digits in ["{number}{"0".repeat(zeros % 24)}", "0{number}", "1{"0".repeat(21)}", ""] {
    expect normalized(digits) == (json.normalize(digits) catch _ { digits })
  }
}

type Shift = Int where -18 <= it <= 18

// The number is `digits` times ten to the power `shift`, in units of the field's last place.
test "a number fits unless it has too many places, or is past a limit that the schema gives" (
  digits: Int,
  shift: Shift,
  places: Places,
  lowest: i8?,
  spread: u8?,
) {
  highest = spread.map(more => Int(lowest else 0) + more)
  var declared = "\"type\": \"decimal\", \"places\": {places}"
  if lowest is some(units) { declared += ", \"min\": {units}e-{places}" }
  if highest is some(units) { declared += ", \"max\": {units}e-{places}" }
  kind = one_table("\"n\": \{{declared}}").tables["t"].fields["n"].kind

  scale = i128(Int(10).pow(shift.abs()))
  units = if shift < 0 { i128(digits) / scale } else { i128(digits) * scale }
  fits = (shift >= 0 or units * scale == digits)
    and (if lowest is some(limit) { units >= limit } else { true })
    and (if highest is some(limit) { units <= limit } else { true })
  spelling = "{digits}e{shift - places}"
  expect accepts(kind, spelling) == fits
  expect accepts(kind, json.normalize(spelling)) == fits
}
