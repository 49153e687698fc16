# Notes

## Open questions
- **What if the records' own order and the schema's can't both be kept?** With a schema of `a` then
  `b`, the records `{b, x}` and `{x, a}` each keep its order, since `x` isn't in it. But they only go
  on agreeing as `b, x, a`. Agreeing must always hold, so that order is used.
- **Should a new one-to-one column follow the reference that points back?** With two users, and two
  cards that each name their user, a new unique `users.card` has the file refused. Both cards are
  suitable, and no new card can close the circle. Each user could get the card that names her.
- **What if there are several parents, and no key is left for another?** With the currencies USD and
  EUR written, and no other allowed, an order that lacks its currency has the file refused. It could
  get the first, but that would be a guess.
- **Should references to two keys of one table share a new parent?** They may get one each, if one
  key is optional or is itself a reference. Sharing would save a record.
- **What if a marked record and an unmarked one name the same missing parent?** It's created, so a
  record that was marked for leading nowhere no longer does, and nothing says so. The file could be
  refused instead.

## Rules that must always hold
1. Nothing that I wrote is changed, moved or lost: no value, no comment and no space.
2. A record that I marked as deliberately invalid is left exactly as it is.
3. Every reference that's added finds its parent in the same file.
4. An invented value never breaks a unique rule, even one that spans several fields.
5. A mended file lacks nothing, and what was added fits the schema, so a second run adds nothing.
6. One of my records is picked as a parent only when it's the only suitable one, or to close a
   circle as below.
7. A file is mended completely or not touched, and a dry run touches none.
8. If one order of fields fits all of a table's written records, one fits all of its records after
   mending, created ones included.
9. A reference that I wrote is never handed to an invented parent while one of my unmarked records
   lacks that required key.
10. Nothing is added inside a comment, a marked record or a table that the schema doesn't have, or to
    anything that gains no value.
11. A reference that I wrote gets its parent, if it fits its type and its record isn't marked.
12. A marked record is never picked as a parent.
13. Nothing needless is added: no record that my own don't lead to, and no field that isn't required,
    except as the key of a new parent.
14. A well-formed file is refused only for rule 9, for want of values, or for a circle that won't close.

## Other rules
- Fixtures and the schema are JSON, with comments and trailing commas allowed.
- When a file has no suitable parent, or several, one is created, and the file's other records in the
  same position share it as far as the unique rules allow.
- A circle of references closes on the record that the new parent was created for, directly or through
  other new parents, and only by a reference under a unique rule. A parent that written references name
  counts as created for a record if just that one names it by a reference under a unique rule, and
  the file can be mended that way.
- A parent is suitable if it isn't marked, its key fits the schema, and using it lets the child keep
  its unique rules and doesn't give it a key that a written reference names. A record can be its own
  parent.
- A record's only suitable parent is taken before values are invented for other records, unless a
  unique rule pairs that reference with another field that it lacks and that has few values.
- An invented value never makes one of several parents the only suitable one, even if no other value
  could have been invented. Nor does a reference to an invented parent.
- A parent that a written reference names counts as a written one when suitable parents are counted.
- Where a key is itself a reference, the value that I wrote counts as my reference in each table that
  it leads to, so records without keys in any of them can have the file refused.
- A parent that was created for one key can be given another that's wanted, but only if none of my
  records lacks that one. It never has a file refused.
- Invented values avoid those of marked records too. Of a field that's written twice, the last counts.
- No key is invented that a marked record's reference names, so that reference still leads nowhere.
- A written reference to a marked parent counts as resolved.
- A marker that's `false` or `null` doesn't mark its record.
- A null is a written value, so in a required field it's reported and not replaced.
- As in SQL, a unique rule doesn't apply to a record in which one of its fields is missing or null.
- Values are compared by meaning: 1, 1.0 and "1" are the same number, timestamps are compared as
  instants, and e-mail addresses and UUIDs ignore case. Other text doesn't.
- An optional field is never added, except as the key of a new parent. A reference has one field,
  and the name of the key that it leads to can't have a dot in it.
- A number under a unique rule starts above the table's highest, so gaps stay unless the range runs
  out. The same input always gives the same output.
- A written number may be of any size. An invented one, a `min` and a `max` have to fit in 64 bits,
  counting in units of the last place, and a highest number beyond that is passed over.
- Marked records count too in judging a table's order of fields.
- If records contradict each other only over fields that the schema doesn't have, the schema's
  fields still end up in one order, and the nearest record decides the rest.
- A field that no record of its table has follows the one before it in the schema.
- A new record goes last in its table, and a new table goes before the first that refers to it.
- A file with a table or an unmarked record's field written twice is refused, as is one that's nested
  over 1,000 deep.
- A file with none of the schema's tables is skipped with a note, which doesn't affect the exit code.
- In a folder, hidden files and folders, links and the schema itself are passed over.
