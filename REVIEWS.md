# Reviews

## 2027-01-07, after "Let a reference have a default"
Tried, on the built program:
- Defaults by hand, against ties, unique rules, circles, marked and keyless records, and odd spellings.
- Over two million drawn files, of org, user, project and task schemas and of schemas with odd keys, some with
  comments in every gap. None panicked or hung, and no second run added anything.
- Where a drawn file's record didn't get its default, writing it in by hand. That found bugs 1 and 2.
- Links, a file named twice or cut short, CRLF with a byte order mark, a dry run through `patch`, six runs at
  once, and 27 kinds of file with 20,000 records. Nothing was lost.

### Bugs
**1. Once one record can't have a tied default, later ones that can are put in a made-up parent too.**
```json
{ "tables": {
  "orgs": { "fields": { "id": { "type": "integer", "min": 1, "unique": true } } },
  "users": { "fields": { "id": { "type": "integer", "min": 1, "unique": true },
    "org_id": { "references": "orgs.id" } } },
  "projects": { "unique": [["org_id", "slug"]], "fields": { "slug": { "type": "text" },
    "org_id": { "references": "orgs.id", "same_as": "owner_id.org_id", "default": 1 },
    "owner_id": { "references": "users.id" } } }
} }
```
```json
{ "orgs": [{ "id": 1 }],
  "projects": [{ "slug": "a", "org_id": 1 }, { "slug": "a" }, { "slug": "b" }, { "slug": "c" }] }
```
- Right: projects "b" and "c" get `org_id` 1. It's the default and the file's only org, and it breaks no rule or
  tie for them. Only the second "a" has to go elsewhere.
- Seen: "b" and "c" get the made-up org 2, with exit code 0 and no warning. They do get org 1 if the second "a"
  is moved to the end, or if the default is taken out of the schema.
- A tied field with a `type` goes the same way. With lines unique by currency and SKU, and the currency a choice
  of USD and EUR that defaults to EUR and is tied to the order's, the lines `{"sku": "a", "cur": "EUR"}`,
  `{"sku": "a"}` and `{"sku": "b"}` leave "b" in USD.

**2. A record loses its default to a created record's, depending on the order of the schema's tables.**
```json
{ "tables": {
  "orgs": { "fields": { "id": { "type": "integer", "min": 1, "unique": true } } },
  "users": { "fields": { "id": { "type": "integer", "min": 1, "unique": true },
    "org_id": { "references": "orgs.id" } } },
  "projects": { "fields": { "id": { "type": "integer", "min": 1, "unique": true },
    "org_id": { "references": "orgs.id", "same_as": "owner_id.org_id" },
    "owner_id": { "references": "users.id", "default": 1 } } },
  "tasks": { "fields": { "org_id": { "references": "orgs.id", "same_as": "project_id.org_id" },
    "project_id": { "references": "projects.id", "default": 9 } } }
} }
```
```json
{ "orgs": [{ "id": 1 }, { "id": 2 }],
  "users": [{ "id": 1, "org_id": 1 }, { "id": 2, "org_id": 2 }],
  "tasks": [{ "org_id": 2 }] }
```
- Right: the task gets `project_id` 9, and project 9 is created with org 2 and owner 2. A default gets its parent
  as a written reference would, and that's what a written `"project_id": 9` gets. It's also what the program
  gives if the schema lists its tables in reverse, so this isn't a file where the parent leaves no record to
  take the default.
- Seen: the same project is created, but with the id 1, and the task gets `project_id` 1. Neither default is
  used. The exit code is 0, with no warning.

**3. A default's escapes aren't kept (minor).**
```json
{ "tables": {
  "cities": { "fields": { "name": { "type": "text", "unique": true } } },
  "shops": { "fields": { "city": { "references": "cities.name", "default": "Z\u00fcrich" } } }
} }
```
```json
{ "cities": [{ "name": "Z\u00fcrich" }], "shops": [{}] }
```
- Right: `"city": "Z\u00fcrich"`, since TICKET.md says "spelled as in the schema".
- Seen: `"city": "Zürich"`. It means the same, but a file that was all ASCII no longer is.

### For the owner to decide
README.md or NOTES.md allows each of these. I ran them all.
- **A default gives way without a word.** If only a marked user has the default's id 1, and user 2 is the only
  other, the record gets user 2. The line reads like any other, and the exit code is 0. Should it warn?
- **A default can undo a deliberately invalid record.** With a post marked "no such user" that names user 1, and
  another that takes the default 1, user 1 is created, and nothing says that the marked post is now valid. A
  written reference does the same.
- **A default's new parent stops your only parent from being reused.** With just the user Ann, and a post that
  lacks `author` and an `editor` whose default is 99, the author is a made-up user 100, and not Ann.
- **A default's key goes to your one keyless record.** If Ann has no id there, she becomes user 99, though the
  default may stand for a system account.
- **A default can have a file refused that's mended without it,** though none of its keys is in doubt. With a
  unique `users.buddy` that leads to users and defaults to 1, `{"posts": [{"by": 3}]}` is refused. So is a file
  where the default's key goes to a keyless profile, whose org then differs from that user's. Neither message
  mentions the default.
- **An optional key is never in doubt.** With one user who has no e-mail address, a written reference to
  "ann@x.de" gets a second, made-up user, though you may have meant the first.
- **Ties make the slow case slower.** Where each project needs an invented org of its own, 4,000 take 7 seconds,
  and 20,000 hadn't finished after two minutes.
