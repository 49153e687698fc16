// A file's records before and after mending, and the terms in which the audits speak of them.
import ./fixture { Place, Record, Tables }
import ./named_keys { NamedKeys }
import ./schema { Schema }

pub data Change { schema: read Schema, before: read Tables, after: read Tables, named: NamedKeys }

pub fn Change.new(schema: Schema, before: Tables, after: Tables) -> Change {
  Change { schema, before, after, named: NamedKeys(schema, before) }
}

pub fn Change.was(self, table: Str) -> [Record] { @before.get(table) else [] }

pub fn Change.now(self, table: Str) -> [Record] { @after.get(table) else [] }

pub fn Change.is_created(self, place: Place) -> Bool { place.index >= @was(place.table).size }

pub fn Change.is_written(self, table: Str, index: Size, field: Str) -> Bool {
  @was(table).get(index) is some(record) and record.cells.has(field)
}
