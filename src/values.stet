// Values, the types that a schema can give them, and when two of them count as the same.
import json
import time
import uuid

// A JSON value, spelled exactly as it is in a file.
pub data Value { json: Text }

pub fn Value.of_text(text: Str) -> Value { Value { json: json.quote(text) } }

fn Value.as_text(self) -> Text? { json.unquote(@json) }

pub type Places = Int where 0 <= it <= 18

// The numbers from `min` to `max`, which count in units of the last decimal place.
pub data Numbers { places: Places, min: Int? = none, max: Int? = none }
  where (min else Int.min_value()) <= (max else Int.max_value())

// The range of those that can be invented. A written one may lie beyond it, where there's no limit.
pub fn Numbers.low(self) -> Int { @min else Int.min_value() }
pub fn Numbers.high(self) -> Int { @max else Int.max_value() }

// Returns the value in units, or none if it isn't one of the numbers that can be invented.
pub fn Numbers.units_of(self, value: Value) -> Int? {
  _ = try json.Number.of(value.json)
  json.parse(value.json).root().decimal(@low(), @high(), @places) catch _ { return none }
}

fn Numbers.accepts(self, value: Value) -> Bool {
  if Numbers { places: @places }.units_of(value) is some(units) {
    return @low() <= units <= @high()
  }

  // If it has few enough places, then it's too far from zero to count in units.
  limit = if value.json.starts_with("-") { @min } else { @max }
  limit is none and json.Number.of(value.json) is not none and has_places(value.json, @places)
}

// Whether a number can be written with this many decimal places.
fn has_places(number: Str, places: Places) -> Bool {
  (digits, exponent) = normalized(number).cut('e')
  shift = (exponent else "0").to_int() else return false
  shift >= (digits.cut('.').1?.size else 0) - places
}

// Limits on a text's length, in characters.
pub data Lengths { shortest: u16 = 0, longest: Int = Int.max_value() } where shortest <= longest

pub type Kind =
  | number(Numbers)
  | text(Lengths)
  | boolean
  | date
  | timestamp
  | email
  | uuid
  | choice(List<Value>)

pub fn Kind.accepts(self, value: Value) -> Bool {
  match self {
    :number(numbers) => numbers.accepts(value)
    :text(lengths) =>
      value.as_text() is some(text) and lengths.shortest <= text.char_count() <= lengths.longest
    :boolean => value.json is "true" | "false"
    :date => value.as_text() is some(text) and time.Date.parse(text) is not none
    :timestamp => value.as_text() is some(text) and instant(text) is not none
    :email => value.as_text() is some(text) and is_email(text)
    :uuid => value.as_text() is some(text) and uuid.parse(text) is not none
    :choice(choices) => choices.any(choice => normalized(choice.json) == normalized(value.json))
  }
}

// Whether the two allow just the same values. A choice's may be in any order.
pub fn Kind.has_same_values(self, other: Kind) -> Bool {
  (:choice(own), :choice(others)) = (self, other) else return self == other
  own.all(choice => other.accepts(choice)) and others.all(choice => @accepts(choice))
}

// Returns a text that two values share if a database could take them for the same, as with 1, 1.0
// and "1" in a column of numbers. Null has none, since it never clashes and refers to nothing.
pub fn Kind.identity(self, value: Value) -> Text? {
  if value.json == "null" { return none }
  word = value.as_text() else value.json
  match self {
    :number(_) => normalized(word)
    :choice(_) => value.as_text() else normalized(word)
    :boolean => match word {
      "0" => "false"
      "1" => "true"
      else => word
    }
    :timestamp => instant(word) else word
    :email | :uuid => word.lower_ascii()
    :text(_) | :date => word
  }
}

// Whether it's certain that more than `count` different values can be invented.
pub fn Kind.has_more_values_than(self, count: Int) -> Bool {
  match self {
    :number(numbers) => i128(numbers.high()) - i128(numbers.low()) >= count
    :text(lengths) => Int(36).pow(min(lengths.longest, 12)) > count
    :boolean => count < 2
    :choice(choices) => Set.of(choices.map(choice => @identity(choice))).size > count
    :date | :timestamp => count < 1_000_000  // They run from a record's number to the year 9999.
    :email | :uuid => true
  }
}

// Returns one spelling for all that mean the same. What isn't strict JSON has just its own.
fn normalized(spelling: Str) -> Text {
  // Most keys are short runs of digits, which have no other spelling and needn't be parsed.
  if spelling.size <= 20 and spelling.bytes.all(byte => byte.is_digit()) { return spelling }
  json.normalize(spelling) catch _ { spelling }
}

fn instant(text: Str) -> Text? {
  "{time.Timestamp.parse(text)}" catch _ { return none }
}

fn is_email(text: Str) -> Bool {
  (user, some(domain)) = text.cut_last('@') else return false
  not user.is_empty() and not domain.is_empty()
}
