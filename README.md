# Test Fixture Mender

When a schema gains a required column, hand-written test data stops loading. `mend` repairs those JSON
files for you. It adds the fields that each record lacks, and creates any parent records that they need.
It only inserts text, laid out like the neighboring records, and never changes what you wrote.

## Try it
You give `mend` a schema and your fixtures. [example/schema.json](example/schema.json) says that every user
belongs to a shop, and that every order has a user, a number and a currency.
[example/fixtures/refund.json](example/fixtures/refund.json) was written before some of that was required:

```json
{
  "users": [
    {
      "id": 1,
      "email": "ann@example.com" // asks for the refund
    }
  ],
  "orders": [
    { "user_id": 1, "number": 1, "total": 19.90 },
    { "total": 5 },
    { "user_id": 2, "total": 5, "_invalid": "no such user" }
  ]
}
```

From the top of this project, build the program and mend a copy of that file:

```sh
stet build
cp example/fixtures/refund.json tmp/
tmp/main example/schema.json tmp/refund.json
```

The last command saves the mended file, and prints what it added:

```text
tmp/refund.json: shops[0]: created with id = "00000000-0000-4000-8000-000000000001", name = "name-1", opened_at = "2000-01-01T00:00:00Z"
tmp/refund.json: users[0]: added shop_id = "00000000-0000-4000-8000-000000000001"
tmp/refund.json: orders[0]: added currency = "EUR"
tmp/refund.json: orders[1]: added user_id = 1, number = 2, currency = "EUR"
mend: 1 file mended, 0 already complete
```

The file had no shop, so one was created for Ann. The second order went to Ann, as she's the only user.
The third is marked as invalid on purpose, so it was left alone.

To see the changes as a diff without saving them, add `--dry-run` or `-n`. After the schema you can name any
number of files, or folders to search for .json and .jsonc files. The exit code is 0 if all the fixtures fit
the schema once mended, and 1 if one needs your attention. It's 2 for a bad schema or command line, or a file
that can't be read or saved.

## How far you can rely on it
**Two things are proved of every run.** Mending keeps every byte that you wrote, in order, and a dry run
writes no file.

**Each mended file is also checked before it's saved.** If it fails the check, the program stops with the exit
code 101 and leaves that file as it was. It's proved that these are true of any file that passes:
- Your fields, your comments and the records that you marked as invalid are as you wrote them.
- No record lacks a required field, unless you marked it.
- Every added value fits its type, and breaks no unique rule.
- Every added reference finds a parent in the same file. So does each of yours, unless it doesn't fit its
  type or its record is marked.
- No record is created unless references lead to it from one of yours.

**Some things are only tested.** Among them are which values are invented, how the additions are laid out, what's
printed, that a second run adds nothing, and that a crash leaves each file either as it was or fully mended.
The proofs also take on trust the code that reads a file and a schema, and some of the check's own helpers.
Nothing proves that a file will pass the check, and the program may give up on one that could be mended.

[The proofs in full](#the-proofs-in-full) has the exact promises, including those on parents, defaults, ties
and refusals.

## What it does to a fixture
A fixture is a JSON object with a list of records for each table. Comments and trailing commas are
allowed. Tables and fields that the schema doesn't have are left alone.

- **A missing field** gets its default or an invented value, such as `1`, `"name-3"` or
  `"2000-01-01"`, that keeps the unique rules.
- **A missing reference** gets its default, or else goes to the file's one suitable parent. If there's
  none, or there are several, a parent is created, along with whatever it needs in turn.
- **A reference that you wrote** gets a parent with that key, if the file has none. If just one
  key is wanted and just one unmarked record lacks it, that record gets it.
- **A record is marked** by `"_invalid": true`, or a reason in place of `true`, and is then skipped.
- **A value of yours that breaks the schema** is reported and left as it is.
- **If no value can be found,** as for a third record with a unique boolean, the file isn't changed.

## The schema
[example/schema.json](example/schema.json) is a whole one. Each of its `tables` has `fields`, and may
have `unique` rules over several of them, as in `"unique": [["user_id", "number"]]`. A top-level
`"invalid_marker": "NAME"` replaces `_invalid`.

A field is required unless it's `"optional": true`, may be `"unique": true`, and may have a `default`. It
has either `"references": "TABLE.FIELD"`, which names a unique field, or a `type`:

| `type` | Options |
|-|-|
| `integer` | `min`, `max` |
| `decimal` | `min`, `max`, `places` (2 if it's left out) |
| `text` | `min_length`, `max_length` |
| `choice` | `of`, a list of texts or numbers |
| `boolean`, `date`, `timestamp` (RFC 3339), `email`, `uuid` | |

### A default for a reference
A record that lacks the reference gets its default, and that parent is created if the file doesn't have it:

```json
"currency": { "references": "currencies.code", "default": "EUR" }
```

```diff
   "currencies": [
-    { "code": "USD", "digits": 2 }
+    { "code": "USD", "digits": 2 },
+    { "code": "EUR", "digits": 2 }
   ],
   "orders": [
-    { "id": 1 },
+    { "id": 1, "currency": "EUR" },
     { "id": 2, "currency": "USD" }
   ]
```

### Ties
A tie says that two values must agree, such as a project's org and its owner's:

```json
"users": { "fields": {
  "id": { "type": "integer", "unique": true },
  "org_id": { "references": "orgs.id" }
} },
"projects": { "fields": {
  "org_id": { "references": "orgs.id", "same_as": "owner_id.org_id" },
  "owner_id": { "references": "users.id" }
} }
```

`same_as` names another field of the table, which is a reference, and then a field of that parent, which
may be in the same table. It may also be a list of these. The two tied fields must reference the same key,
or have the same type and limits. A record that lacks one of them gets the value that agrees with yours:

```diff
   "users": [
     { "id": 1, "org_id": 1 },
     { "id": 2, "org_id": 2 }
   ],
   "projects": [
-    { "owner_id": 1 },
-    { "org_id": 2 }
+    { "org_id": 1, "owner_id": 1 },
+    { "org_id": 2, "owner_id": 2 }
   ]
```

## The finer rules
### Fields and parents
- **Records aren't numbered as a database would number them.** If a reference that you wrote would
  need a new parent, while an unmarked record of that table lacks the same required key, you may have
  meant that record. The file is then not mended, and needs your attention: write the keys in.
- **A record's other values are invented around its default.** If prices are unique by plan and currency,
  a second price gets another plan, or another made-up parent, before it gets another currency. A default
  that can't be used gives way, and the file is still mended.
- **Fields keep their order.** If a table's records agree on one, they still do once mended, and so
  do created ones. If they keep to the schema's order, ignoring fields that it doesn't have, they
  still do that too. Where they contradict each other, the nearest record decides.
- **A unique rule doesn't have the file refused** if the record lacks one of the rule's references, and that
  one has nothing to do with a tie and can get a new parent without a circle.

### Defaults of references
- **A record that lacks the field gets the default,** as the schema spells it, however many parents the file
  has. So does a created record. An optional field is still left out.
- **The default gets its parent as a reference of yours would.** If no record has that key, one is created,
  or the one record that lacks a key gets it. If that's in doubt, the file isn't mended. Such a parent counts
  as one of yours when other references look for theirs. A created one copies its children's tied values
  ahead of its own defaults, whatever the order of the tables.
- **A default that no record takes** gets no parent.
- **A default gives way** if it would break a unique rule or a tie, or if only a marked record has its key.
  The record then gets a parent as if there were no default. So it does in the rare file where, through ties
  or unique rules, creating the default's parent would leave no record to take it.
- **A tied reference** still copies your value ahead of its default.
- **A default that doesn't fit** the key's type and limits is a bad schema.

### Tied fields
- **A missing tied field copies your value,** ahead of any default or choice of parent. Values travel up
  and down, through any number of records that lack them, and a copy then counts as written.
- **With nothing to copy,** tied fields all get one value. Of several defaults, the first in the schema wins.
  A record that can't have the default goes elsewhere, and doesn't take those that can with it.
- **A parent is suitable only if the ties can still hold.** A record that lacks both the reference and the
  value takes its only suitable parent, and copies from it. A parent that lacks the value copies its new
  child's, and if children that disagree want it, the first gets it. An invented value or a default never
  singles out a parent, though a value of yours that's copied from a default's parent may.
- **A created parent has its child's value,** and children share it only where they agree. One with no
  value isn't given one of yours that way, unless it would have got it anyway, as with the file's only org.
- **The file isn't mended** if a missing field would have to equal two different values of yours, or a copy
  would break a unique rule. The message names the record and the field.
- **If you wrote the reference and both values,** and they disagree, that's reported and left. The rest is
  mended, and the exit code is 1.

## Limits
### Defaults
- A default gives way without a warning, and its line reads like any other.
- Your only suitable parent comes ahead of a default that has a `type`, and so can bar it.
- Where several defaults compete, or keys or values are few, the search may not keep as many as it could. In a
  table of thousands of records, running out of keys in many groups can cost the others their defaults too.
- A record that you wrote keeps its own default, or loses it to a child's, by the order of the schema's tables.
- A record whose tied field has no default, and whose parent's has none, may share a made-up value with a
  record that can't have the default of a table further up.
- A default's new parent counts as one of yours, so your only other record there is no longer the only one.
- If just one of your records lacks a key, it gets the default's, even if that stands for a system account.
- Creating a default's parent can have a file refused that's mended without the default, as where that parent
  needs a circle that won't close. The message doesn't mention the default.
- A default can lead to a marked record by way of its new parent's key. If a profile's key refers to its user, a
  post's profile defaults to 3, and user 3 is marked, then profile 3 is created for that marked user, just as if
  you had written the 3.
- A default's escapes aren't kept, so `"Z\u00fcrich"` is written as `"Zürich"`.

### Ties and copies
- A tie doesn't apply if either record is marked, or if the reference or either value is null, doesn't fit
  its type, or is optional and absent. So no value travels through an optional field that you left out.
- A tie spans one reference. To reach a grandparent, give the parent the field too, and tie both.
- A reference can't be tied to a field with a `type`, such as the key that it leads to.
- A copy doesn't settle which record a reference of yours means. Write the keys in, even if they're tied.
- Parents are chosen one at a time. Where several ties meet in a record, or a tie meets a circle or a unique
  rule whose fields are all tied, an early choice can leave a later one with no parent, and the file is refused.

### Values and parents
- If no order of fields keeps both your records' order and the schema's, your records' is kept.
- A new one-to-one column doesn't follow the reference that points back. With two users, and two cards that
  each name their user, a new unique `users.card` has the file refused.
- If several parents are suitable and no key is left for a new one, as with the currencies USD and EUR
  written and no other allowed, the file is refused.
- References to two keys of one table may get a new parent each, if one key is optional or a reference,
  or the table has a tied field.
- A missing parent that a marked record names is created if an unmarked record or a default names it too.
  Likewise a marked record's broken tie can come to hold, once its parent gets the value that it lacked.
  Nothing tells you that the marked record is now valid.
- Your one record without a key gets the key that a reference names, even if the reference is its own.
- An optional key is never in doubt. A reference to one gets a new parent, though you may have meant a record
  that lacks it.
- Two references can get one new parent, so a message from user 7 to "bob@x.de" may be from Bob to himself.
- Without a `max`, an invented id can pass what your column or language holds, as 2147483648 does.
- An invented text can differ from one of yours only in case, which some databases take for a repeat.

### Files
- Any JSON file with a table's name at its top is mended, even an expected response or one under node_modules.
  `"_invalid": true` at the top of a file doesn't protect it.
- In a folder, files that end in `.JSON` and those in a linked subfolder are passed over in silence.
- Saving breaks a hard link, so the file's other name keeps the old text.
- In a file with leading commas, a table's second record may be indented wrongly.

## Speed
200 small files take well under a second, and one of 50,000 records takes about two. 20,000 records that
written references tie together take about one, and so do 50,000 that take a default. Time grows with the
square of a file's size where a tie picks each record's parent out of many (4 seconds for 1,000 projects
and 1,000 users), where its records each need an invented parent of their own (20 seconds for 10,000),
where a written id is at the top of its range (10 seconds for 10,000), or where many groups of records
have barely enough values (8 seconds for 1,000 groups). Keeping a default can be why each record needs a parent
of its own, and ties make that case slower (7 seconds for 4,000).

A file in which a default gives way may be mended a second time, to see whether it had to, which about doubles
its time. Refusing a small file takes about a tenth of a second with a schema of 100 tables, or about one if it needs
new records in all of them.

## The proofs in full
This is the exact form of [the short account](#how-far-you-can-rely-on-it) above. It needs a few terms of its own:
- A field is *tied* if it's at either end of a `same_as`.
- A reference *carries a tie* if a `same_as` goes through it, as `owner_id` does in `"owner_id.org_id"`.
- A *candidate* is an unmarked record whose key fits its type, and that you wrote, or that one of your
  references or an added default names.
- A parent is *barred* if taking it would break a unique rule or a tie, or would give the child a key that a
  written reference or a default names. What bars one of several references that are tied together bars them all.
- A tie is *tangled* if a tied field is under a unique rule or carries a tie itself, or if the tie's reference
  is tied, is a key or carries two ties that are connected.

### Checked on every run
Each mended text is read back and compared with the original. If it fails the check, the program stops with
the exit code 101, and doesn't save it. It's proved that mending returns no text that hasn't passed, and that
these hold of any text that passes:
- *Your text.* Every field that you wrote in a record is still there, with the same spelling and in
  the same order. Comments, marked records, tables that the schema doesn't have, and any record, table
  or file that gains no value are byte for byte as they were.
- *Values.* No unmarked record lacks a required field. Every added value fits its type, and none is
  part of a clash under a unique rule, on one field or several.
- *Your references.* Each has a parent, unless it doesn't fit its type or its record is marked. Those gain a
  parent only if another reference of yours, or an added default, wants the same one.
- *Doubt.* No file whose references are in doubt is mended. While an unmarked record of yours lacks a required
  key, no record is created to answer a reference of yours or a default that wants that key.
- *Ties.* Wherever a tie applies, its two values agree, unless you wrote both and the reference.
- *Added references.* Each matches a key in the same file. Its parent is unmarked, unless the reference is a
  copy of yours, or is itself a key that your references or a default name.
- *Defaults of references.* If the mended file has an unmarked record with the default's key, every missing
  reference that isn't tied gets the default. The exceptions are where that parent is barred, or
  the field is itself a key that your references or a default name. The default is spelled as in the schema,
  except that escapes such as `\u00fc` aren't kept.
- *A default's parent.* If an unmarked record of yours lacked the reference, the mended file has the default's
  key. That isn't proved where the reference is tied, carries a tie or is under a unique rule.
- *Chosen parents,* for a reference that isn't a copy or a default. If you have just one candidate and it isn't
  barred, that's the parent. One of several candidates is chosen only if all the others are barred, or to close
  a circle. A circle closes from or through a parent that your references name only if just one record names
  that key under a unique rule.
- *Nothing needless.* References lead to each created record from an unmarked record of yours. Each
  added field is required, or is the key by which a created parent is found.
- *Shared parents.* Records that lack the same reference, and don't get its default, share one parent. That
  isn't proved where the reference is under a unique rule, is tied, carries a tie or leads to a key that's
  itself a reference.
- *Order.* If one order of fields fits all of a table's written records, one fits all of its records.

Whether a parent is barred is judged by the mended file, so the program's own choices can bar it:
- An invented value, or another default, can bar a default or your only candidate. The check doesn't ask
  whether a better choice would have avoided that. Under a unique rule, though, the child's own invented value
  bars nothing if it's untied and has plenty of alternatives.
- In choosing among several candidates, a value that was invented for another record, or that record's untied
  default, bars none of them, unless a tie is tangled.
- If tied references carry a tie among themselves, or two of them share a unique rule, every candidate counts
  as barred. Which of them is chosen is then only tested.

### Refusals are checked too
It's proved that a file which parses is skipped only if it has none of the schema's tables, and refused only
on one of these grounds:
- Its references are in doubt, as described above. Here that counts each default that one of your records
  lacks, or that a new parent would lack if one were created for a missing reference or key.
- By your references, a missing field would have to equal two different values of yours, or would make two
  records the same under a unique rule.
- It lacks something, and the schema is one in which values or parents could run short.

The last ground is a wide one. With any of these, anywhere in the schema, the check accepts the refusal of any
file that lacks something:
- a field under a unique rule that has no more values than its table, and those of the fields that it's
  tied to, could come to have records (a date or a timestamp counts as having a million),
- a circle of references, one of which is under a unique rule or is tied to one that is, carries a tie or
  leads to a key that's optional or a reference,
- a unique rule whose fields are all tied, or
- a tie that's tangled other than by a unique rule.

So a tied field under a rule such as `["org_id", "slug"]` is no ground by itself.

### Where those proofs stop
They don't show that the mending ever passes its checks, or that a check accepts what's fair. They also take
this code at its word, and it's only tested:
- The code that the checks share with the mending. It reads a file and a schema, and says what's marked, what
  fits a type and when two values are the same.
- The checks' own code to find a text's comments and records, the keys that your references name and who names
  them, the values that are copies, the candidates and what bars them, and the grounds for a refusal.

### Proved
- Mending keeps every byte of the original, in order.
- A dry run writes no file.
- Any other run writes only through std's `io.update`. It saves the text that was checked against the schema
  and what the file held, or the same bytes if the file isn't a fixture.
- The search for a sole parent finds one exactly when it's suitable and no other is. What counts as suitable
  is only tested.

### Only tested
- Which values are invented.
- That a field with a `type`, or a tied reference, gets its default, and that a default gives way only where
  it has to. Drawn files show that no record loses one to its own invented values, to another record's clash
  or to the order of the tables.
- That a default's missing parent is created where only created records take it, or where the reference
  carries a tie or is under a unique rule. That a default which doesn't fit its key is a bad schema.
- That a tied value is copied before a parent is chosen, that an invented value or a default never singles
  out a parent through a tie, which child gets a parent that several want, and which share a new one.
- The layout of additions, and which order the fields get, including that it's the schema's.
- That of several candidates the only suitable one is reused, and that no more parents are created than
  a unique rule calls for. Where a record lacks both a reference and a field of few values that a rule
  pairs with it, values that were invented for others can bar its only parent, and one is created.
- That a file which could run short is mended where it can be. Where unique rules leave very few values
  or parents, the search may give up on a file that could be mended. Drawn files are all mended where each
  rule has a missing reference that can get a new parent, though the check on refusals doesn't ask for that.
- That the grounds for a refusal are real ones. Where projects are unique by org and slug, drawn files are
  mended exactly if a search of every org for every record finds a way.
- That a second run adds nothing, which files are found, the exit code, and what's printed, including
  a dry run's diff and the values of yours that break the schema or a tie.
- That a kill, a power cut or another run at the same time leaves each file either as it was or fully
  mended.
