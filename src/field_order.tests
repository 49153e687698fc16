// Mends generated tables, and judges the order of the fields in the text that comes out.
import ./layout
import ./mending/retries
import ./samples { one_table }

type Name = a | b | c | d | x | y  // The schema has a to d, in that order.
type Names = List<Name>
type Habit = any_order | shared_order | schema_order
data Row { names: Names, habit: Habit, is_marked: Bool }
type Rows = List<Row> where it.size <= 5

const in_schema: List<Text> = ["a", "b", "c", "d"]

fn Row.json(self, shared: [Name]) -> Text {
  order: Names = match @habit {
    :any_order => @names
    :shared_order => shared + Name.all
    :schema_order => Name.all
  }

  var members = Set.of(order).keys().filter(name => @names.has(name)).map(name => "\"{name}\": 1")
  if @is_marked { members.push(`"_invalid": true`) }
  "\{{members.join(", ")}}"
}

// Returns each record's fields before and after mending, which also creates one record.
fn mend_rows(rows: [Text], optional: Name) -> (List<List<Text>>, List<List<Text>>) {
  fields = in_schema.map(name => {
    "\"{name}\": \{\"type\": \"integer\", \"optional\": {name == optional.name}}"
  })

  schema = one_table(fields.join(", "))
  text = "\{\"t\": [{rows.join(", ")}]}"
  file = fixture.parse(text, schema)
  var tables = copy file.tables
  tables["t"].push(Record { cells: Map() })
  mended = fixture.parse(layout.write(text, schema, file, retries.complete(schema, tables)), schema)
  (names_of(file.tables["t"]), names_of(mended.tables["t"]))
}

fn names_of(records: [Record]) -> List<List<Text>> { records.map(record => record.cells.keys()) }

// Whether one order fits them all. If so, some field comes first wherever it is, and so on.
fn agree(records: [List<Text>]) -> Bool {
  names = records.flat_map(record => record)
  first = names.first_where(name => records.all(record => (record.find(name) else 0) == 0))
    else return names.is_empty()
  agree(records.map(record => record.filter(name => name != first)))
}

fn known_only(records: [List<Text>]) -> List<List<Text>> {
  records.map(record => record.filter(name => in_schema.has(name)))
}

fn judge(before: [List<Text>], after: [List<Text>]) {
  for i, names in before { expect after[i].filter(name => names.has(name)) == names }

  // Records that agreed still agree, and in the schema's order if any such order fits them.
  sorted = known_only(after).map(record => record.sorted())
  if agree(before) {
    expect agree(after)
    if agree(before + sorted) { expect known_only(after) == sorted }
  } else if agree(known_only(before)) {
    expect agree(known_only(after))
    if agree(known_only(before) + sorted) { expect known_only(after) == sorted }
  } else {
    // No record is nearer than the one before.
    for i in 1..after.size {
      if agree([before[i - 1], before.get(i) else []]) { expect agree([before[i - 1], after[i]]) }
    }
  }
}

test "mending keeps the order that records agree on" (rows: Rows, shared: Names, optional: Name) {
  (before, after) = mend_rows(rows.map(row => row.json(shared)), optional)
  judge(before, after)
}

fn row_of(letters: Str) -> Text {
  "\{{letters.char_list().map(letter => "\"{letter}\": 1").join(", ")}}"
}

test "every three of these records keep their order" {
  shapes = ["", "c", "ac", "ca", "bx", "xa", "db", "cxb"].map(row_of)
  (before, after) = mend_rows([each(shapes), each(shapes), each(shapes)], :b)
  judge(before, after)
}

// Takes and returns records as the letters of their fields, as in "ab ba".
fn mended_letters(records: Str) -> Text {
  mend_rows(records.split(' ').map(row_of), :d).1.map(names => names.join("")).join(" ")
}

test mended_letters {
  "ba"           => "bca bca"  // A field that no record has follows the one before it in the schema.
  "ca ba"        => "bca bca bca"  // The schema settles what the records leave open.
  "ay axb"       => "abcy axbc abc"
  "bx xa"        => "bcxa bcxa bca"       // Only b before a lets these two go on agreeing.
  "xabc xb abcx" => "xabc xabc abcx abc"  // Only x is in dispute.
  "cx xc b"      => "abcx abxc abc abc"
  "abc cba c"    => "abc cba cba cba"
  "cba abc c"    => "cba abc abc abc"
}
