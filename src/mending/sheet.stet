// One table's records while they're being mended, with the indexes that keep new values unique.
import ../fixture { Counting, Record }
import ../schema { Field, Table }
import ../values { Value }
import ./invent

pub type Sheet {
  pub readonly table: Table,
  pub readonly records: List<Record> = [],
  followed: List<Text>,                          // the keys by which ties find their parents
  by_key: Map<(Text, Text), Set<Size>> = Map(),  // the records with an identity in one of those
  // For a unique rule's index and identities that are in use, whether any of those was invented.
  combinations: Map<(Size, List<Text>), Bool> = Map(),
  invented: Set<(Size, Text)> = Set(),  // a record's index, and a field under a unique rule
  used: Set<(Text, Text)> = Set(),      // a field, and an identity that some record has there
  reserved: Set<(Text, Text)> = Set(),  // a field, and an identity that mustn't be invented for it
  highest: Map<Text, Int> = Map(),      // for the numbers that are under a unique rule
}

// Some fields that a record lacks, and its identities under the rules on those. Records that are in
// the same situation have the same values to choose from.
pub data Situation { table: Text, open: List<Text>, identities: List<Text?> }

pub fn Sheet.situation(self, record: Record, open: [Field]) -> Situation {
  rules = @table.unique.filter(rule => open.any(field => rule.has(field.name)))
  Situation {
    table: @table.name,
    open: open.map(field => field.name),
    identities: rules.flat_map(rule => rule.map(name => record.identity(@table.fields[name]))),
  }
}

// Marked records belong here too, or a new value could clash with one and change how it fails.
pub fn Sheet.new(table: Table, records: [Record], followed: List<Text>) -> Sheet {
  var sheet = Sheet { table, followed }
  for record in records { _ = sheet.push(record) }
  sheet
}

// Returns the new record's index.
pub fn Sheet.push(edit self, record: Record) -> Size {
  index = @records.size
  @records.push(record)
  @index_record(index, record)
  index
}

// Gives a record a field that it lacks.
pub fn Sheet.add(edit self, index: Size, field: Text, value: Value, is_invented: Bool) {
  require not @records[index].cells.has(field)

  @records[index].cells[field] = value
  if is_invented and @table.has_rule_on(@table.fields[field]) { @invented.add((index, field)) }
  @index_record(index, @records[index])
}

fn Sheet.index_record(edit self, index: Size, record: Record) {
  for key in @followed {
    identity = record.identity(@table.fields[key]) else continue
    @by_key.get_or_insert((key, identity), Set()).add(index)
  }

  for number, rule in @table.unique {
    if record.combination(@table, rule) is some(taken) {
      @combinations[(number, taken)] = rule.any(name => @is_invented(index, name))
    }

    for name in rule {
      value = record.cells.get(name) else continue
      kind = @table.fields[name].kind
      if kind.identity(value) is some(identity) { @used.add((name, identity)) }
      if kind is :number(numbers) and numbers.units_of(value) is some(units) {
        @highest[name] = max(units, @highest.get(name) else units)
      }
    }
  }
}

// Whether some record has a value with this identity, in a field that's under a unique rule.
pub fn Sheet.is_used(self, field: Str, identity: Str) -> Bool { @used.has((field, identity)) }

pub fn Sheet.is_reserved(self, field: Str, identity: Str) -> Bool {
  @reserved.has((field, identity))
}

pub fn Sheet.is_invented(self, index: Size, field: Str) -> Bool { @invented.has((index, field)) }

pub fn Sheet.has_invented(self, field: Str) -> Bool { @invented.any(((_, name)) => name == field) }

pub fn Sheet.highest_in(self, field: Str) -> Int? { @highest.get(field) }

pub fn Sheet.with_key(self, key: Str, identity: Str) -> List<Size> {
  @by_key.get((key, identity))?.keys() else []
}

pub fn Sheet.reserve(edit self, field: Text, identity: Text) { @reserved.add((field, identity)) }

pub fn Sheet.reserved_for(self, field: Str) -> List<Text> {
  @reserved.filter_map(((name, identity)) => if name == field { identity } else { none })
}

// Returns none if a record may have the value that's being tried for one of its fields. Otherwise
// it returns the positions in `chosen` of the fields that have a part in the clash. Of several
// clashes it takes the one that was settled first, which lets the search go back furthest.
fn Sheet.clash(
  self,
  index: Size,
  trial: Record,
  field: Field,
  chosen: [Field],
  counting: Counting,
) -> List<Size>? {
  if trial.identity(field) is some(identity) and @is_reserved(field.name, identity) { return [] }

  var clashes = List<List<Size>>()
  for number, rule in @table.unique {
    if not rule.has(field.name) { continue }
    wanted = trial.combination(@table, rule) else continue
    is_invented = @combinations.get((number, wanted)) else continue
    if counting == :all_values
        or not (is_invented or rule.any(name => name != field.name and @is_invented(index, name))) {
      clashes.push(rule.filter_map(name => chosen.find_where(other => other.name == name)))
    }
  }

  clashes.min_by(positions => positions.max() else -1)
}

// Whether a record could be given this value, and still have values invented for `others`.
pub fn Sheet.has_room_for(
  self,
  index: Size,
  field: Field,
  value: Value,
  others: [Field],
  counting: Counting,
) -> Bool {
  var trial = @records[index]
  trial.cells[field.name] = value
  @admits(index, trial, field, others, counting)
}

// The same, where `trial` is the record with that value, and perhaps other new ones.
pub fn Sheet.admits(
  self,
  index: Size,
  trial: Record,
  field: Field,
  others: [Field],
  counting: Counting,
) -> Bool {
  @clash(index, trial, field, [], counting) is none
    and @search(trial, index, narrowest_first(others), counting) is :filled(_)
}

// Whether a value of `trial`, which is a record with some new ones, breaks a unique rule.
pub fn Sheet.clashes(self, index: Size, trial: Record, field: Field) -> Bool {
  @clash(index, trial, field, [], :all_values) is not none
}

// Returns `trial` with the first values that fit these fields, which are tried in this order.
pub fn Sheet.with_values(self, index: Size, trial: Record, fields: [Field]) -> Record? {
  :filled(record) = @search(trial, index, fields, :all_values) else return none
  record
}

// Of fields for which a record has no values, the first that can't be filled along with those
// before it.
pub fn Sheet.field_to_blame(self, index: Size, fields: [Field]) -> Text {
  var count = 1
  while @with_values(index, @records[index], fields[..count]) is not none { count += 1 }
  fields[count - 1].name
}

// The fields with the most values come last, where they can nearly always settle a clash.
pub fn narrowest_first(fields: [Field]) -> List<Field> {
  fields.sorted_by(field => invent.variety(field.kind))
}

// A search that's blocked gives the positions of the earlier fields whose values are in its way.
type Outcome = filled(Record) | blocked(Set<Size>)

// Tries the values of each field in turn, from the position `next`. When one has none left, it goes
// back to the last field that was in the way, since no value of those in between would do better.
fn Sheet.search(
  self,
  record: Record,
  index: Size,
  fields: [Field],
  counting: Counting,
  next: Size = 0,
) -> Outcome {
  field = fields.get(next) else return :filled(record)
  start = invent.Start { serial: index + 1, highest: @highest.get(field.name) }
  var trial = record, attempt = 0, in_the_way = Set<Size>()
  while invent.candidate(field, start, attempt) is some(value) {
    attempt += 1
    trial.cells[field.name] = value
    if @clash(index, trial, field, fields[..next], counting) is some(positions) {
      in_the_way.extend(positions)
      continue
    }

    match @search(trial, index, fields, counting, next + 1) {
      :blocked(positions) if positions.has(next) => in_the_way.add_all(positions)
      outcome => return outcome
    }
  }

  :blocked(in_the_way)
}
