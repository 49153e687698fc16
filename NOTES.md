# Notes

## Open questions
- **Should a default with a type come ahead of my only parent?** A reference's default does. With one good of
  mine, and prices unique by good and currency, a second empty price gets that good and another currency,
  and not a new good in EUR. The spec says to reuse an only parent, and that isn't an invented value.

## Rules that must always hold
1. Nothing that I wrote is changed, moved or lost: no value, no comment and no space.
2. A record that I marked as deliberately invalid is left exactly as it is.
3. Every reference that's added finds its parent in the same file, and that goes for a default too.
4. An invented or copied value, or a default, never breaks a unique rule, even one that spans several
   fields.
5. A mended file lacks nothing, and what was added fits the schema, so a second run adds nothing.
6. One of my records is picked as a parent only when it's the only suitable one, or to close a
   circle as below. A copy of a reference that I wrote isn't a pick, and nor is a default.
7. A file is mended completely or not touched, and a dry run touches none.
8. If one order of fields fits all of a table's written records, one fits all of its records after
   mending, created ones included.
9. A reference that I wrote, or a default, is never handed to an invented parent while one of my
   unmarked records lacks that required key.
10. Nothing is added inside a comment, a marked record or a table that the schema doesn't have, or to
    anything that gains no value.
11. A reference that I wrote gets its parent, if it fits its type and its record isn't marked.
12. A marked record is never picked as a parent or made one by a default, though a copy leads to one if
    the original does.
13. Nothing needless is added: no record that my own don't lead to, and no field that isn't required,
    except as the key of a new parent.
14. A well-formed file is refused only for rule 9, for want of values, for a circle that won't close,
    or for a tie that can't hold. A unique rule is no reason if the record lacks one of its references
    that's untied, carries no tie, and could get a new parent without a circle.
15. Tied values never disagree in a mended file, unless I wrote them both and the reference between them.
16. A record never loses its default to a value invented for that record, if another would have done.
    A reference to a made-up parent is such a value.

## Other rules
- Fixtures and the schema are JSON, with comments and trailing commas allowed.
- When a file has no suitable parent, or several, one is created, and the file's other records in the
  same position share it as far as the unique rules and their defaults allow.
- A record's references are chosen in the schema's order. If that would have the file refused, those whose
  parents ran short go first, and if need be the others wait even for a default or an only parent.
- A circle of references closes on the record that the new parent was created for, directly or through
  other new parents, and only by a reference under a unique rule. A parent that written references name
  counts as created for a record if just that one names it by a reference under a unique rule, and
  the file can be mended that way. Otherwise no circle closes from it or through it.
- A parent is suitable if it isn't marked, its key fits the schema, and using it lets the child keep
  its unique rules and its ties, and doesn't give it a key that a written reference names. A record can
  be its own parent.
- A new one-to-one column doesn't follow the reference that points back. With two users, and two cards
  that each name their user, a new unique `users.card` has the file refused.
- If several parents are suitable and no key is left for another, the file is refused.
- References to two keys of one table may get a new parent each, if one key is optional or is itself a
  reference.
- A missing parent that both a marked and an unmarked record name is created, and nothing says that the
  marked one's reference now leads somewhere.
- A record's only suitable parent is taken before values are invented for other records, unless a
  unique rule pairs that reference with another field that it lacks and that has few values.
- An invented value or a default never makes one of several parents the only suitable one, even if no
  other value could have been invented. Nor does a reference to an invented parent.
- A parent that a written reference names counts as a written one when suitable parents are counted.
- Where a key is itself a reference, the value that I wrote counts as my reference in each table that
  it leads to, so records without keys in any of them can have the file refused.
- A parent that was created for one key can be given another that's wanted, but only if none of my
  records lacks that one and its table has no tied field. It never has a file refused.
- Invented values avoid those of marked records too, and a copy that would clash with one has the file
  refused. Of a field that's written twice, the last counts.
- No key is invented that a marked record's reference names, so that reference still leads nowhere. If
  one would have to be copied, the file is refused.
- A written reference to a marked parent counts as resolved.
- A marker that's `false` or `null` doesn't mark its record.
- A null is a written value, so in a required field it's reported and not replaced.
- As in SQL, a unique rule doesn't apply to a record in which one of its fields is missing or null.
- Values are compared by meaning: 1, 1.0 and "1" are the same number, timestamps are compared as
  instants, and e-mail addresses and UUIDs ignore case. Other text doesn't.
- An optional field is never added, except as the key of a new parent. A reference has one field,
  and the name of the key that it leads to can't have a dot in it.
- A number under a unique rule starts above the table's highest, so gaps stay unless the range runs
  out. The same input always gives the same output.
- A written number may be of any size. An invented one, a `min` and a `max` have to fit in 64 bits,
  counting in units of the last place, and a highest number beyond that is passed over.
- Marked records count too in judging a table's order of fields.
- Where the records' own order of fields and the schema's can't both be kept, the records' is.
- If records contradict each other only over fields that the schema doesn't have, the schema's
  fields still end up in one order, and the nearest record decides the rest.
- A field that no record of its table has follows the one before it in the schema.
- A new record goes last in its table, and a new table goes before the first that refers to it.
- A file with a table or an unmarked record's field written twice is refused, as is one that's nested
  over 1,000 deep.
- A file with none of the schema's tables is skipped with a note, which doesn't affect the exit code.
- In a folder, hidden files and folders, links and the schema itself are passed over.

## Other rules for ties
- A field's `same_as` names a reference of its table and a field of that parent, or a list of these.
  The two fields must reference the same key, or have the same type and limits. A reference can't be tied
  to a field with a type, nor an integer to a decimal. The order of a choice's values doesn't matter.
- A tie doesn't apply if either record is marked, or if the reference or either value is null, doesn't
  fit its type, or is optional and absent. If several records have the key, it applies to each.
- A missing tied field copies my value as I spelled it, ahead of any default or choice of parent, in
  either direction and through any records that lack it. A copy counts as written, and so does a key
  that my references name.
- If a missing field would have to equal two different values of mine, or a copy can't keep a unique
  rule, the file is refused. So it is if a copied reference would join two values of mine that disagree.
- Values that disagree, where I wrote both and the reference, are reported and left.
- Tied fields with nothing to copy get one value that suits them all. It's the first of their defaults in
  the schema, or else what the first of them in the schema would get.
- A record takes its only suitable parent before a tied value is chosen for it or for that parent. Of
  children that disagree, the first gets a parent that lacks the value, in the schema's order of tables.
- A new parent has its child's value, and children share it only where they agree. A child with no value
  agrees with a value of mine only if it would have got that one anyway, as the only parent or as the
  first value to be tried. So of two projects that lack an owner, one in org 2 and one in no org, in a
  file with several orgs and users, each gets a new user, and the second gets a new org.
- A copy never settles which record a reference means. Rule 9 is judged before anything is copied, so a
  file is refused even if copies would have supplied the keys that its references name.

## Other rules for all defaults
- A default that can't be used gives way, with no refusal and no warning. The record then gets a value or
  a parent as if there were no default, and that may be a made-up one.
- A default comes ahead of values invented for other records too, unless one of those has no other choice,
  or a rule pairs the default with a field of few values that its own record lacks.
- Where defaults compete, the usual choices stand unless others lose fewer. Those of my records count
  first, and those of a default's new parent last.
- A record that can have a tied default, its own or its parent's, shares no new parent with one that can't.
  If the first of several tied defaults gives way, the next is tried.

## Other rules for a reference's default
- A record that lacks a required reference gets its default, as the schema spells it, however many
  parents there are. So does a created record. A default that doesn't fit the key is a bad schema.
- A default that a record takes names its parent as a written reference does, even if a marked record
  names the same missing key. That parent counts as a written one, but no circle closes from it.
- A default that no record takes gets no parent, and leaves nothing in doubt.
- A default gives way if it would break a unique rule or a tie, or if only marked records have its key.
  Of records that can't all have it, the first gets it, unless the rule has another field of few values
  that they lack.
- A parent that's created with a default's key gets the tied values of the records that take it, ahead of
  its own defaults, whatever the order of the tables.
- It gives way too in the rare file where, through ties or unique rules, creating its parent would leave
  no record to take it. No record is then given that key.
- A default is taken before the record's other parents are chosen, and a value of mine that's copied
  along it counts as written. A tied reference gets its default last, as other tied fields do. Of
  several, it's the first in the schema that doesn't give way.
