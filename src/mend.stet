// Mends the text of one fixture file.
import ./audits/audit
import ./audits/doubt_audit
import ./audits/refusal_audit
import ./audits/text_audit { Version }
import ./fixture { Fixture, Place, Tables }
import ./flaws { Flaw }
import ./layout
import ./mending/draft
import ./mending/named_parents
import ./mending/retries
import ./mending/ties
import ./schema { Schema }
import ./splice

// `additions` has a line about each, and `flaws` is what's still wrong with the written values.
pub data Mended { original: Text, text: Text, additions: List<Text>, flaws: List<Flaw> }

// Why a file is left as it is.
pub data Refusal { reason: Text }

// All that's promised of the text that takes an original's place.
pub spec fn keeps_promises(schema: Schema, original: Str, text: Str) -> Bool {
  opaque

  splice.only_adds(original, text) and any before: Fixture {
    is_read_from(schema, original, before) and any after: Fixture {
      is_read_from(schema, text, after)
        and audit.keeps_promises(
          schema,
          Version { text: original, file: before },
          Version { text, file: after },
        )
    }
  }
}

spec fn is_read_from(schema: Schema, text: Str, file: Fixture) -> Bool {
  fixture.parse(text, schema) returns parsed and identical(parsed, file)
}

spec fn has_grounds_to_refuse(schema: Schema, written: Tables) -> Bool {
  opaque

  refusal_audit.may_be_in_doubt(schema, written)
    or refusal_audit.may_run_short(schema, written)
    or refusal_audit.has_contradiction(schema, written)
}

// Returns none if the file has none of the schema's tables.
pub fn mend(schema: Schema, contents: [u8]) -> Mended? fails Refusal {
  claim if succeeds and result is some(mended) {
    mended.original.bytes == contents and keeps_promises(schema, mended.original, mended.text)
  }

  // A file that can be read is skipped only if it's no fixture, and refused only on stated grounds.
  claim if contents.utf8() is some(original) and fixture.parse(original, schema) returns file {
    if succeeds {
      (result is not none) == file.has_tables()
    } else {
      has_grounds_to_refuse(schema, file.tables)
    }
  }

  // A file that leaves the parent of a reference in doubt is never mended.
  claim if contents.utf8() is some(original) and fixture.parse(original, schema) returns file {
    if succeeds and result is not none { not doubt_audit.is_in_doubt(schema, file.tables) }
  }

  text = contents.utf8() else fail Refusal { reason: "it isn't UTF-8" }
  file = fixture.parse(text, schema) catch e {
    fail Refusal { reason: "line {e.line}, column {e.column}: {e.message}" }
  }

  if not file.has_tables() { return none }
  tables = complete(schema, file.tables)
  new_text = layout.write(text, schema, file, tables)
  reread = fixture.parse(new_text, schema) catch _ { panic("the mended text can't be read back") }
  if not audit.passes(schema, Version { text, file }, Version { text: new_text, file: reread }) {
    panic("the mended text breaks a promise")
  }

  prove is_read_from(schema, text, file) and is_read_from(schema, new_text, reread)
  Mended {
    original: text,
    text: new_text,
    additions: describe_additions(file.tables, reread.tables),
    flaws: flaws.find(schema, reread.tables),
  }
}

fn complete(schema: Schema, written: Tables) -> Tables fails Refusal {
  claim if fails { has_grounds_to_refuse(schema, written) }
  claim if succeeds { not doubt_audit.is_in_doubt(schema, written) }

  tables = retries.complete(schema, written) catch e {
    match e {
      draft.Stuck(stuck) => {
        if not refusal_audit.may_run_short(schema, written) { panic("there are enough values") }
        fail Refusal { reason: stuck.message(written) }
      }
      named_parents.InDoubt(doubt) => {
        if not refusal_audit.may_be_in_doubt(schema, written) { panic("no reference is in doubt") }
        fail Refusal { reason: doubt.message() }
      }
      ties.Clash(clash) => {
        if not refusal_audit.has_contradiction(schema, written)
            and not refusal_audit.may_run_short(schema, written) {
          panic("the ties can hold")
        }

        fail Refusal { reason: clash.message(written) }
      }
    }
  }

  if doubt_audit.is_in_doubt(schema, written) { panic("a reference is in doubt") }
  tables
}

fn describe_additions(before: Tables, after: Tables) -> List<Text> {
  var lines = List<Text>()
  for table, records in after {
    for index, record in records {
      written = before[table].get(index)
      added = record.cells.filter_map((name, value) => {
        if written?.cells.has(name) == true { none } else { "{name} = {value.json}" }
      })

      verb = if written is none { "created with" } else { "added" }
      if not added.is_empty() {
        lines.push("{Place { table, index }.label()}: {verb} {added.join(", ")}")
      }
    }
  }

  lines
}
