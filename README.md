# Test Fixture Mender

`mend` adds newly required fields and missing parent records to hand-written test data. It only
inserts text, laid out like the neighboring records, and never changes what you wrote.

Build it with `stet build`, which writes tmp/main. Then try it on a copy of the example:

    cp example/fixtures/refund.json tmp/
    tmp/main --dry-run example/schema.json tmp/refund.json   # prints a diff, and saves nothing
    tmp/main example/schema.json tmp/refund.json             # mends the file in place

After the schema come any number of files, or folders to search for .json and .jsonc files. The exit
code is 0 if all the fixtures fit the schema once mended, 1 if one needs your attention, and 2 for a
bad schema or command line, or a file that can't be read or saved.

## Fixtures
A fixture is a JSON object with a list of records for each table. Comments and trailing commas are
allowed. Tables and fields that the schema doesn't have are left alone.

```diff
   "orders": [
-    { "user_id": 1, "number": 1, "total": 19.90 },
-    { "total": 5 },
+    { "user_id": 1, "number": 1, "total": 19.90, "currency": "EUR" },
+    { "user_id": 1, "number": 2, "total": 5, "currency": "EUR" },
     { "user_id": 2, "total": 5, "_invalid": "no such user" }
   ]
```

- **A missing field** gets its default or an invented value, such as `1`, `"name-3"` or
  `"2000-01-01"`, that keeps the unique rules.
- **Fields keep their order.** If a table's records agree on one, they still do once mended, and so
  do created ones. If they keep to the schema's order, ignoring fields that it doesn't have, they
  still do that too. Where they contradict each other, the nearest record decides.
- **A missing reference** goes to the file's one suitable parent. If there's none, or there are
  several, a parent is created, along with whatever it needs in turn.
- **A reference that you wrote** gets a parent with that key, if the file has none. If just one
  key is wanted and just one unmarked record lacks it, that record gets it.
- **Records aren't numbered as a database would number them.** If a reference that you wrote would
  need a new parent, while an unmarked record of that table lacks the same required key, you may have
  meant that record. The file is then not mended, and needs your attention: write the keys in.
- **A record with `"_invalid": true`,** or a reason in place of `true`, is skipped.
- **A value of yours that breaks the schema** is reported and left as it is.
- **If no value can be found,** as for a third record with a unique boolean, the file isn't changed.

## The schema
[example/schema.json](example/schema.json) is a whole one. Each of its `tables` has `fields`, and may
have `unique` rules over several of them, as in `"unique": [["user_id", "number"]]`. A top-level
`"invalid_marker": "NAME"` replaces `_invalid`.

A field is required unless it's `"optional": true`, and may be `"unique": true`. It has either
`"references": "TABLE.FIELD"`, which names a unique field, or a `type` and perhaps a `default`:

| `type` | Options |
|-|-|
| `integer` | `min`, `max` |
| `decimal` | `min`, `max`, `places` (2 if it's left out) |
| `text` | `min_length`, `max_length` |
| `choice` | `of`, a list of texts or numbers |
| `boolean`, `date`, `timestamp` (RFC 3339), `email`, `uuid` | |

## How far you can rely on it
**Checked on every run.** Each mended text is read back and compared with the original, and if it
fails the program stops without saving it. It's proved that mending returns no text that hasn't
passed this check, and that in one that passes:
- every value that you wrote in a record is still there, with the same spelling;
- marked records have gained nothing, and no other record lacks a required field;
- every added value fits its type, and every added reference matches a key in the same file;
- no reference that you wrote leads to a created record, if an unmarked record of yours lacked that
  required key;
- no added value is part of a clash under a unique rule, on one field or several.

The check and the mending share the code that reads a file and a schema, that says what fits a type,
and that says when two values are the same. That code is only tested.

**Proved.** A dry run writes no file. The step that inserts the additions keeps every byte of the
original, in order. The search for a sole parent returns one exactly when no other is suitable, though
what counts as suitable is only tested.

**Only tested.** The layout of additions and the order of fields, that the references you wrote get
their parents, which files are refused for want of keys, that the checked text is what's saved, that a
second run adds nothing, and that a kill, a power cut or another run at the same time leaves each file
either as it was or fully mended. So is finding values at all: where unique rules leave very few, the
search may give up on a file that could be mended.

200 small files take well under a second, and one of 50,000 records takes about two. Records that
each need an invented parent of their own are slower, at about 3 seconds for 2,000 in one file.
