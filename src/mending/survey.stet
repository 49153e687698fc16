// What every attempt at a file needs to know about it and its schema, worked out once.
import ../fixture { Tables }
import ../schema { Column, Default, Schema }
import ../values { Value }

pub data Survey {
  schema: read Schema,
  written: read Tables,
  columns: List<Column>,           // in the schema's order
  by_depth: List<Column>,          // the same, with each key before the references to it
  keys: Set<Column>,               // those that some reference leads to
  defaults: Map<Column, Default>,  // those of the references
  with_tied_defaults: Set<Column>,
}

pub fn Survey.new(schema: Schema, written: Tables) -> Survey {
  columns = schema.columns()
  Survey {
    schema,
    written,
    columns,
    by_depth: columns.sorted_by(column => schema.depth(column)),
    keys: schema.keys(),
    defaults: Map.of(schema.defaults(), default => (default.column, default)),
    with_tied_defaults: with_tied_defaults(schema),
  }
}

// The references that are tied, where they or ones that they may come to be tied to have a default.
fn with_tied_defaults(schema: Schema) -> Set<Column> {
  var columns = Set<Column>()
  for default in schema.defaults() {
    column = default.column
    if schema.is_tied(column) and not columns.has(column) {
      columns.extend(schema.tied_with(column))
    }
  }

  columns
}

// The defaults that these columns have, in the schema's order.
pub fn Survey.defaults_among(self, columns: [Column]) -> List<(Column, Value)> {
  @columns
    .filter(column => columns.has(column))
    .filter_map(column => (column, try @schema.field(column).default))
}
