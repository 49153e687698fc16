// What the tests on drawn files share. Each other file here has one family of schemas and files.
// The results are read by std's JSON parser and judged by plain loops and models, so that these
// tests share nothing with the mending or its audits.
import json
import ../mend { Refusal, mend }
import ../schema { Schema }

pub type TableName = a | b | c
pub type FieldName = id | x | y | p | q  // x and y are numbers, and p and q are references.
pub type Small = Int where 1 <= it <= 3
pub type Rule = List<FieldName> where 1 <= it.size <= 3
pub type Rules = List<Rule> where it.size <= 2

pub table Look | gap: Str           | last_comma: Str {
  compact      | ""                 | ""
  lines        | "\r\n\t"           | ","
  comments     | " // ] \n /* , */" | ""
}

pub fn Look.wrap(self, open: Str, items: [Text], close: Str) -> Text {
  last_comma = if items.is_empty() { "" } else { @last_comma }
  "{open}{@gap}{items.join(",{@gap}")}{last_comma}{@gap}{close}"
}

pub type ReadRow = Map<Text, Text>

pub fn rows_in(text: Str, name: Str) -> List<ReadRow> {
  document = json.parse_with(text, json.Options { allow_comments: true })
  rows = document.at(name).opt_list(f: row => {
    var cells = ReadRow()
    for member in row.entries() { cells[member.name] = member.value.json() }
    cells
  })

  rows else []
}

pub fn refusal_of(rules: Schema, text: Str) -> Text? {
  _ = mend(rules, text) catch Refusal { reason } { return reason }
  none
}

pub fn member(name: Str, value: Small?) -> Text { value.map(it => "\"{name}\": {it}, ") else "" }

pub fn table_of(name: Str, records: [Text]) -> Text {
  "\"{name}\": [{List.filled_by(records.size, i => "\{\"id\": {i + 1}, {records[i]}}").join(", ")}], "
}
