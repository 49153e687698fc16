// The values that can be invented for a field, in the order that they're tried. They depend only
// on the file, and not on chance or the date, so that two runs give the same result.
import time
import ../schema { Field }
import ../values { Kind, Lengths, Numbers, Value }

// Where a field's values start. `serial` is the record's number in its table, counting from 1. A
// number starts above `highest`, which is in the field's units.
pub data Start { serial: Size, highest: Int? = none }

// Returns the value for an attempt, counting from 0, or none once all have been tried.
pub fn candidate(field: Field, start: Start, attempt: Size) -> Value? {
  default = field.default else return made_up(field, start, attempt)
  if attempt == 0 { default } else { made_up(field, start, attempt - 1) }
}

// Roughly how many values can be invented.
pub fn variety(kind: Kind) -> i128 {
  match kind {
    :number(numbers) => i128(numbers.high()) - i128(numbers.low()) + 1
    :text(lengths) => code_count(lengths)
    :boolean => 2
    :choice(choices) => choices.size
    :date | :timestamp | :email | :uuid => Int.max_value()
  }
}

const first_day = time.Date { year: 2000, month: 1, day: 1 }

fn made_up(field: Field, start: Start, attempt: Size) -> Value? {
  serial = start.serial + attempt
  match field.kind {
    :number(numbers) => {
      units = try nth_number(numbers, first_number(numbers, start.highest), attempt)
      Value { json: spell(units, numbers.places) }
    }
    :text(lengths) => if attempt < code_count(lengths) {
      text_for(field.name, serial, lengths)
    } else {
      none
    }
    :boolean => Value { json: try ["false", "true"].get(attempt) }
    :choice(choices) => choices.get(attempt)
    :date => Value.of_text("{try first_day.plus_days(serial - 1)}")
    :timestamp => Value.of_text("{try first_day.plus_days(serial - 1)}T00:00:00Z")
    :email => Value.of_text("sample-{serial}@example.com")
    :uuid => Value.of_text("00000000-0000-4000-8000-{serial.hex(12)}")
  }
}

// Returns 1, or the number after `highest` if that's more, or else the nearest that's allowed. A
// gap below the highest id may be there on purpose, so it's only filled as a last resort.
fn first_number(numbers: Numbers, highest: Int?) -> Int {
  one = Int(10).pow(numbers.places)
  wanted = if highest is some(top) { max(i128(one), i128(top) + 1) } else { i128(one) }
  Int(max(i128(numbers.low()), min(wanted, i128(numbers.high()))))
}

// Counts up from `first` to the top of the range, and then down from `first` to the bottom.
fn nth_number(numbers: Numbers, first: Int, attempt: Size) -> Int? {
  require numbers.low() <= first <= numbers.high()
  claim if result is some(units) { numbers.low() <= units <= numbers.high() }
  claim (result is none) == (attempt > numbers.high() - numbers.low())

  up = i128(first) + i128(attempt)
  if up <= numbers.high() { return Int(up) }
  down = i128(numbers.high()) - i128(attempt)
  if down >= numbers.low() { Int(down) } else { none }
}

// No number comes twice, so the search has tried the whole range by the time that it gives up.
pub proof fn numbers_never_repeat(numbers: Numbers, first: Int, earlier: Size, later: Size) {
  require numbers.low() <= first <= numbers.high(), earlier < later
  claim if nth_number(numbers, first, later) is some(units) {
    nth_number(numbers, first, earlier) != units
  }
}

fn spell(units: Int, places: values.Places) -> Text {
  if places == 0 { return "{units}" }
  digits = "{units}".trim_prefix("-").pad_start(places + 1, '0')
  point = digits.size - places
  "{if units < 0 { "-" } else { "" }}{digits[..point]}.{digits[point..]}"
}

// Returns a text such as "title-3", or a code of digits and letters if that would be too long.
// Codes are in lower case, since many databases ignore case.
fn text_for(name: Str, serial: Int, lengths: Lengths) -> Value {
  label = "{name}-{serial}"
  if label.char_count() <= lengths.longest {
    return Value.of_text(label.pad_end(lengths.shortest, 'x'))
  }

  Value.of_text((serial % code_count(lengths)).to_radix(36, max(lengths.shortest, 1)))
}

// Codes of 12 characters are the longest whose count fits an Int.
fn code_count(lengths: Lengths) -> Int { Int(36).pow(min(lengths.longest, 12)) }
