# Test Fixture Mender

`mend` adds newly required fields and missing parent records to hand-written test data. It only
inserts text, laid out like the neighboring records, and never changes what you wrote.

Build it with `stet build`, which writes tmp/main. Then try it on a copy of the example:

    cp example/fixtures/refund.json tmp/
    tmp/main --dry-run example/schema.json tmp/refund.json   # prints a diff, and saves nothing
    tmp/main example/schema.json tmp/refund.json             # mends the file in place

After the schema come any number of files, or folders to search for .json and .jsonc files. The exit
code is 0 if all the fixtures fit the schema once mended, 1 if one needs your attention, and 2 for a
bad schema or command line, or a file that can't be read or saved.

## Fixtures
A fixture is a JSON object with a list of records for each table. Comments and trailing commas are
allowed. Tables and fields that the schema doesn't have are left alone.

```diff
   "orders": [
-    { "user_id": 1, "number": 1, "total": 19.90 },
-    { "total": 5 },
+    { "user_id": 1, "number": 1, "total": 19.90, "currency": "EUR" },
+    { "user_id": 1, "number": 2, "total": 5, "currency": "EUR" },
     { "user_id": 2, "total": 5, "_invalid": "no such user" }
   ]
```

- **A missing field** gets its default or an invented value, such as `1`, `"name-3"` or
  `"2000-01-01"`, that keeps the unique rules.
- **Fields keep their order.** If a table's records agree on one, they still do once mended, and so
  do created ones. If they keep to the schema's order, ignoring fields that it doesn't have, they
  still do that too. Where they contradict each other, the nearest record decides.
- **A missing reference** goes to the file's one suitable parent. If there's none, or there are
  several, a parent is created, along with whatever it needs in turn.
- **A reference that you wrote** gets a parent with that key, if the file has none. If just one
  key is wanted and just one unmarked record lacks it, that record gets it.
- **Records aren't numbered as a database would number them.** If a reference that you wrote would
  need a new parent, while an unmarked record of that table lacks the same required key, you may have
  meant that record. The file is then not mended, and needs your attention: write the keys in.
- **A record with `"_invalid": true`,** or a reason in place of `true`, is skipped.
- **A value of yours that breaks the schema** is reported and left as it is.
- **If no value can be found,** as for a third record with a unique boolean, the file isn't changed.

## The schema
[example/schema.json](example/schema.json) is a whole one. Each of its `tables` has `fields`, and may
have `unique` rules over several of them, as in `"unique": [["user_id", "number"]]`. A top-level
`"invalid_marker": "NAME"` replaces `_invalid`.

A field is required unless it's `"optional": true`, and may be `"unique": true`. It has either
`"references": "TABLE.FIELD"`, which names a unique field, or a `type` and perhaps a `default`:

| `type` | Options |
|-|-|
| `integer` | `min`, `max` |
| `decimal` | `min`, `max`, `places` (2 if it's left out) |
| `text` | `min_length`, `max_length` |
| `choice` | `of`, a list of texts or numbers |
| `boolean`, `date`, `timestamp` (RFC 3339), `email`, `uuid` | |

## How far you can rely on it
**Checked on every run.** Each mended text is read back and compared with the original, and if it
fails the program stops, with the exit code 101, without saving it. It's proved that mending returns
no text that hasn't passed this check, and that in one that passes:
- *Your text.* Every field that you wrote in a record is still there, with the same spelling and in
  the same order. Comments, marked records, tables that the schema doesn't have, and any record, table
  or file that gains no value are byte for byte as they were.
- *Values.* No unmarked record lacks a required field. Every added value fits its type, and none is
  part of a clash under a unique rule, on one field or several.
- *Your references.* Each has a parent, if it fits its type and its record isn't marked. No other
  gains one, unless such a reference wants the same parent. None leads to a created record, if an
  unmarked record of yours lacked that required key. No file whose references are in doubt is mended.
- *Added references.* Each matches a key in the same file. Unless it's itself a key that your
  references name, its parent is unmarked. It's a record that you wrote or named only to close a
  circle, or if every other such candidate is barred, and not by a value that was invented for another
  record. If you have just one candidate and it isn't barred, that's the parent.
- *Nothing needless.* References lead to each created record from an unmarked record of yours. Each
  added field is required, or is the key by which a created parent is found. Records that lack the same
  reference share one parent, unless it's under a unique rule or leads to a key that's a reference.
- *Order.* If one order of fields fits all of a table's written records, one fits all of its records.

Here a candidate is an unmarked record whose key fits its type. It's barred if taking its key would
give the child a key that a written reference names, or would break a unique rule. That's judged with
the child's other values as they ended up, but an invented one with plenty of alternatives bars nothing.

Each refusal is checked in the same way. It's proved that a file which parses is skipped only if it has
none of the schema's tables, and refused only if its references are in doubt, as described above, or it
could run short. It could if it lacks something, and the schema has either:
- a field under a unique rule that has no more values than its table could come to have records
  (a date or a timestamp counts as having a million), or
- a circle of references, one of which is under a unique rule or leads to a key that's optional or a
  reference.

**Where those proofs stop.** They don't show that the mending ever passes its checks, or that a check
accepts what's fair. The checks and the mending share the code that reads a file and a schema, and that
says what's marked, what fits a type and when two values are the same. The checks have code of their own
to find a text's comments and records, the keys that your references name, the candidates and what bars
them, and the grounds for a refusal. The proofs take all that code at its word, and it's only tested.

**Proved.** Mending keeps every byte of the original, in order. A dry run writes no file. Any other run
writes only through std's `io.update`, and hands it the text that was checked against what the file held
and the schema that was parsed, or the same bytes if the file isn't a fixture. The search for a sole
parent returns one exactly when no other is suitable, though what counts as suitable is only tested.

**Only tested.**
- Which values are invented, including that a field gets its default.
- The layout of additions, and which order the fields get, including that it's the schema's.
- That of several candidates the only suitable one is reused, and that no more parents are created than
  a unique rule calls for. Where a record lacks both a reference and a field of few values that a rule
  pairs with it, values that were invented for others can bar its only parent, and one is created.
- That a file which could run short is mended where it can be. Where unique rules leave very few values
  or parents, the search may give up on a file that could be mended.
- That a second run adds nothing, which files are found, the exit code, and what's printed, including
  a dry run's diff and the values of yours that break the schema.
- That a kill, a power cut or another run at the same time leaves each file either as it was or fully
  mended.

200 small files take well under a second, and one of 50,000 records takes about two. Time grows with the
square of a file's size where its records each need an invented parent of their own (20 seconds for
10,000), where a written id is at the top of its range (10 seconds for 10,000), or where many groups of
records have barely enough values (8 seconds for 1,000 groups).
