# Notes

## Rules that must always hold
1. Nothing that I wrote is changed, moved or lost: no value, no comment and no space. Nothing is added
   inside a comment or a table that the schema doesn't have, or to anything that gains no value.
2. A record that I marked as deliberately invalid is left exactly as it is, and is never picked as a parent
   or made one by a default. A copy leads to one if the original does, though, and so can the key of a new
   parent that a default or a reference of mine names.
3. Every reference finds its parent in the same file: each that's added, even as a default, and each that I
   wrote, if it fits its type and its record isn't marked.
4. An invented or copied value, or a default, never breaks a unique rule, even one that spans several
   fields.
5. A mended file lacks nothing, and what was added fits the schema, so a second run adds nothing.
6. One of my records is picked as a parent only when it's the only suitable one, or to close a
   circle as below. A copy of a reference that I wrote isn't a pick, and nor is a default.
7. A file is mended completely or not touched, and a dry run touches none.
8. If one order of fields fits all of a table's written records, one fits all of its records after
   mending, created ones included.
9. A reference that I wrote, or a default, is never handed to an invented parent while one of my
   unmarked records lacks that required key.
10. Nothing needless is added: no record that my own don't lead to, and no field that isn't required,
    except as the key of a new parent.
11. A well-formed file is refused only for rule 9, for want of values, for a circle that won't close,
    or for a tie that can't hold. A unique rule is no reason if the record lacks one of its references
    that's untied, carries no tie, and could get a new parent without a circle.
12. Tied values never disagree in a mended file, unless I wrote them both and the reference between them.
13. A record never loses its default to a value invented for that record, if another would have done.
    A reference to a made-up parent is such a value. One to my only suitable parent isn't, and it comes
    ahead of a default that has a type.

## Other rules
These are the ones that neither SPEC.md nor README.md gives.

### Files and schemas
- The schema may have comments and trailing commas, as a fixture may.
- A reference has one field, and the name of the key that it leads to can't have a dot in it.
- In a folder, hidden files and folders, links and the schema itself are passed over.
- A file with none of the schema's tables is skipped with a note, which doesn't affect the exit code.
- A file with a table or an unmarked record's field written twice is refused, as is one that's nested
  over 1,000 deep. In a marked record, the last of a field that's written twice counts.

### Values
- The same input always gives the same output.
- A null is a written value, so in a required field it's reported and not replaced.
- As in SQL, a unique rule doesn't apply to a record in which one of its fields is missing or null.
- Values are compared by meaning: 1, 1.0 and "1" are the same number, timestamps are compared as
  instants, and e-mail addresses and UUIDs ignore case. Other text doesn't.
- A number under a unique rule starts above the table's highest, so gaps stay unless the range runs out.
- A written number may be of any size. An invented one, a `min` and a `max` have to fit in 64 bits,
  counting in units of the last place, and a highest number beyond that is passed over.

### Marked records
- A marker that's `false` or `null` doesn't mark its record.
- Invented values avoid those of marked records, and the keys that their references name, so that those
  still lead nowhere. If such a value would have to be copied, the file is refused.
- A written reference to a marked parent counts as resolved.

### Parents
- A parent is suitable if it isn't marked, its key fits the schema, and using it lets the child keep
  its unique rules and its ties, and doesn't give it a key that a written reference names. One that a written
  reference names counts as a written one, and a record can be its own parent.
- An invented value, a default or a reference to an invented parent never makes one of several parents
  the only suitable one, even if no other value could have been invented.
- A record takes its only suitable parent before values are invented for other records, unless a unique
  rule pairs that reference with another field that it lacks and that has few values. It also does so before
  a tied value is chosen for it or for that parent.
- Records that need a new parent for the same reference share one, as far as the unique rules and their
  defaults allow.
- A record's references are chosen in the schema's order. If that would have the file refused, those whose
  parents ran short go first, and if need be the others wait even for a default or an only parent.
- A circle of references closes on the record that the new parent was created for, directly or through
  other new parents, and only by a reference under a unique rule. A parent that written references name
  counts as created for a record if just that one names it by a reference under a unique rule, and
  the file can be mended that way. Otherwise no circle closes from it or through it, and none closes
  from a default's parent.
- Where a key is itself a reference, the value that I wrote counts as my reference in each table that
  it leads to, so records without keys in any of them can have the file refused.
- A parent that was created for one key can be given another that's wanted, but only if none of my
  records lacks that one and its table has no tied field. It never has a file refused.

### Ties
- Two choices can be tied whatever the order of their values.
- If several records have a reference's key, its ties apply to each.
- A copy is spelled as I spelled the value, and a key that my references name counts as a value of mine.
- A file is refused if a copied reference would join two values of mine that disagree.
- Tied fields with nothing to copy get a value that suits them all. It's the first of their defaults in the
  schema that doesn't give way, or else what the first of them in the schema would get.
- Where children that disagree want a parent that lacks the value, "the first" goes by the schema's order
  of tables.
- A child with no value shares a new parent that has one of mine only if it would have got that value
  anyway, as the only parent or as the first value to be tried. So of two projects that lack an owner, one
  in org 2 and one in no org, in a file with several orgs and users, each gets a new user, and the second
  gets a new org.
- A record that can have a tied default, its own or its parent's, shares no new parent with one that can't.

### Defaults
- A default comes ahead of values invented for other records, unless one of those has no other choice.
  Of records that can't all have a reference's default, the first gets it. Neither holds where a rule
  pairs the default with a field of few values that its record lacks.
- Where defaults compete, the usual choices stand unless others lose fewer. Those of my records count
  first, and those of a default's new parent last.
- A reference's default is taken before the record's other parents are chosen, and a value of mine that's
  copied along it counts as written. A tied reference gets its default last, as other tied fields do.
- A default that no record takes leaves nothing in doubt. If it gave way because creating its parent would
  have left no record to take it, no record is given that key.

### Layout
- Marked records count too in judging a table's order of fields.
- If records contradict each other only over fields that the schema doesn't have, the schema's
  fields still end up in one order, and the nearest record decides the rest.
- A field that no record of its table has follows the one before it in the schema.
- A new record goes last in its table, and a new table goes before the first that refers to it.
