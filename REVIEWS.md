# Reviews
Bugs 1 and 2 of the first review below, and 1 to 3 of the second, have been fixed. The other findings stand, and are
among the limits in README.md.

## 2027-01-07, after "Let a reference have a default"
Tried, on the built program:
- Defaults by hand, against ties, unique rules, circles, marked and keyless records, and odd spellings.
- Over two million drawn files, of org, user, project and task schemas and of schemas with odd keys, some with
  comments in every gap. None panicked or hung, and no second run added anything.
- Where a drawn file's record didn't get its default, writing it in by hand. That found bugs 1 and 2.
- Links, a file named twice or cut short, CRLF with a byte order mark, a dry run through `patch`, six runs at
  once, and 27 kinds of file with 20,000 records. Nothing was lost.

### Bugs
**1. Once one record can't have a tied default, later ones that can are put in a made-up parent too.**
```json
{ "tables": {
  "orgs": { "fields": { "id": { "type": "integer", "min": 1, "unique": true } } },
  "users": { "fields": { "id": { "type": "integer", "min": 1, "unique": true },
    "org_id": { "references": "orgs.id" } } },
  "projects": { "unique": [["org_id", "slug"]], "fields": { "slug": { "type": "text" },
    "org_id": { "references": "orgs.id", "same_as": "owner_id.org_id", "default": 1 },
    "owner_id": { "references": "users.id" } } }
} }
```
```json
{ "orgs": [{ "id": 1 }],
  "projects": [{ "slug": "a", "org_id": 1 }, { "slug": "a" }, { "slug": "b" }, { "slug": "c" }] }
```
- Right: projects "b" and "c" get `org_id` 1. It's the default and the file's only org, and it breaks no rule or
  tie for them. Only the second "a" has to go elsewhere.
- Seen: "b" and "c" get the made-up org 2, with exit code 0 and no warning. They do get org 1 if the second "a"
  is moved to the end, or if the default is taken out of the schema.
- A tied field with a `type` goes the same way. With lines unique by currency and SKU, and the currency a choice
  of USD and EUR that defaults to EUR and is tied to the order's, the lines `{"sku": "a", "cur": "EUR"}`,
  `{"sku": "a"}` and `{"sku": "b"}` leave "b" in USD.

**2. A record loses its default to a created record's, depending on the order of the schema's tables.**
```json
{ "tables": {
  "orgs": { "fields": { "id": { "type": "integer", "min": 1, "unique": true } } },
  "users": { "fields": { "id": { "type": "integer", "min": 1, "unique": true },
    "org_id": { "references": "orgs.id" } } },
  "projects": { "fields": { "id": { "type": "integer", "min": 1, "unique": true },
    "org_id": { "references": "orgs.id", "same_as": "owner_id.org_id" },
    "owner_id": { "references": "users.id", "default": 1 } } },
  "tasks": { "fields": { "org_id": { "references": "orgs.id", "same_as": "project_id.org_id" },
    "project_id": { "references": "projects.id", "default": 9 } } }
} }
```
```json
{ "orgs": [{ "id": 1 }, { "id": 2 }],
  "users": [{ "id": 1, "org_id": 1 }, { "id": 2, "org_id": 2 }],
  "tasks": [{ "org_id": 2 }] }
```
- Right: the task gets `project_id` 9, and project 9 is created with org 2 and owner 2. A default gets its parent
  as a written reference would, and that's what a written `"project_id": 9` gets. It's also what the program
  gives if the schema lists its tables in reverse, so this isn't a file where the parent leaves no record to
  take the default.
- Seen: the same project is created, but with the id 1, and the task gets `project_id` 1. Neither default is
  used. The exit code is 0, with no warning.

**3. A default's escapes aren't kept (minor).**
```json
{ "tables": {
  "cities": { "fields": { "name": { "type": "text", "unique": true } } },
  "shops": { "fields": { "city": { "references": "cities.name", "default": "Z\u00fcrich" } } }
} }
```
```json
{ "cities": [{ "name": "Z\u00fcrich" }], "shops": [{}] }
```
- Right: `"city": "Z\u00fcrich"`, since TICKET.md says "spelled as in the schema".
- Seen: `"city": "Zürich"`. It means the same, but a file that was all ASCII no longer is.

### For the owner to decide
README.md or NOTES.md allows each of these. I ran them all.
- **A default gives way without a word.** If only a marked user has the default's id 1, and user 2 is the only
  other, the record gets user 2. The line reads like any other, and the exit code is 0. Should it warn?
- **A default can undo a deliberately invalid record.** With a post marked "no such user" that names user 1, and
  another that takes the default 1, user 1 is created, and nothing says that the marked post is now valid. A
  written reference does the same.
- **A default's new parent stops your only parent from being reused.** With just the user Ann, and a post that
  lacks `author` and an `editor` whose default is 99, the author is a made-up user 100, and not Ann.
- **A default's key goes to your one keyless record.** If Ann has no id there, she becomes user 99, though the
  default may stand for a system account.
- **A default can have a file refused that's mended without it,** though none of its keys is in doubt. With a
  unique `users.buddy` that leads to users and defaults to 1, `{"posts": [{"by": 3}]}` is refused. So is a file
  where the default's key goes to a keyless profile, whose org then differs from that user's. Neither message
  mentions the default.
- **An optional key is never in doubt.** With one user who has no e-mail address, a written reference to
  "ann@x.de" gets a second, made-up user, though you may have meant the first.
- **Ties make the slow case slower.** Where each project needs an invented org of its own, 4,000 take 7 seconds,
  and 20,000 hadn't finished after two minutes.

## 2027-01-07, a second look at the same code
The review above tried defaults on references, on small schemas, and its bugs are still open. This one tried:
- Schemas of up to 100 tables, and 80,000 drawn files of 5 to 15 tables with ties, circles and unique rules.
- 100,000 valid files with fields or tables taken out. A separate checker read 40,000 of the results, with
  records tied to two parents, and found no broken rule, tie or reference.
- Each type at its edges, defaults on fields with a type, and odd names.
- Layout: 21 files by hand, and 30,000 drawn ones, in eight usual styles or with odd characters in comments.
- Odd paths, pipes, hard links, a file replaced during a run, a failed write, and 40 kills.

Nothing panicked, and nothing was lost.

### Bugs
**1. A field with a type loses its default to a made-up value, where no rule calls for that.**
```json
{ "tables": { "prices": { "unique": [["plan", "currency"]], "fields": {
  "plan": { "type": "choice", "of": ["basic", "pro"] },
  "currency": { "type": "text", "min_length": 3, "max_length": 3, "default": "EUR" }
} } } }
```
```json
{ "prices": [{}, {}] }
```
- Right: basic in EUR, and pro in EUR. The plan is invented anyway, and README.md says that a default gives way
  only where it has to.
- Seen: the second price is basic in the currency `"002"`, with exit code 0 and no warning. If the currency is a
  choice of USD, EUR and GBP, it's basic in USD. With three plans and two currencies, both prices get EUR.

**2. With a large schema, refusing a three-record file takes minutes.** This prints a schema of 30 tables in which
each refers to the two before it and shares their org, and two more tables:
```python
import json
key = {"type": "integer", "min": 1, "unique": True}
tables = {"orgs": {"fields": {"id": key}}}
for i in range(1, 31):
    parents = [f"t{p}" for p in (i - 1, i - 2) if p >= 1]
    org = {"references": "orgs.id", "same_as": [f"{p}.org" for p in parents]}
    tables[f"t{i}"] = {"fields": {"id": key, "org": org, **{p: {"references": f"{p}.id"} for p in parents}}}
tables["flags"] = {"fields": {"on": {"type": "boolean", "unique": True}}}
print(json.dumps({"tables": tables}))
```
```json
{ "flags": [{}, {}, {}] }
```
- Right: "not mended" at once, as there's no third boolean. The file uses none of the 30 tables, and with two
  flags it's mended in 0.02 seconds.
- Seen: that message after about a minute and a half of silence, while any later files wait. It takes half a
  second with 20 such tables and 8 with 25, and with 32 it hadn't ended after 200.
- Unique rules on the references do the same without ties: a minute for 30 tables. With tied parents drawn at
  random, 60 tables of four references each take 22 seconds.

**3. A file that can be mended is refused, depending on the order of the schema's fields.**
```json
{ "tables": {
  "teams": { "fields": { "id": { "type": "integer", "min": 1, "unique": true } } },
  "people": { "unique": [["team_id", "mentor_id"]], "fields": {
    "id": { "type": "integer", "min": 1, "unique": true },
    "team_id": { "references": "teams.id" },
    "mentor_id": { "references": "people.id" } } }
} }
```
```json
{ "people": [{ "id": 1, "mentor_id": 2 }, { "id": 2 }] }
```
- Right: it's mended. Rule 14 allows a refusal for want of values or for a circle that won't close, but teams and
  people are unlimited, and the circle does close. With `mentor_id` listed before `team_id`, the program puts both
  people in team 1, and gives person 2 a new mentor 3, who's in team 2 and is mentored by 2.
- Seen: "not mended: a new record in people: found no value for mentor_id that keeps the unique rules", and exit
  code 1.

**4. In a file with leading commas, a table's second record is indented wrongly (minor).** Here `orders.user_id`
references `users.id`, and users have no other field:
```json
{ "users":
  [ { "id": 1 }
  ]
, "orders":
  [ { "user_id": 4 }
  ]
}
```
- Right: `, { "id": 4 }` is indented by two spaces, under its list's bracket.
- Seen: it starts at the margin, as if it were another table.

### For the owner to decide
README.md or NOTES.md allows each of these. I ran them all, and each ends with exit code 0 and no warning.
- **A record can become its own parent by a reference that you wrote.** With an optional `boss`, the only employee,
  `{"name": "Ann", "boss": 5}`, gets the id 5. She can hardly be the one that was meant.
- **Two people can be made one.** With no users, a message from user 7 to "bob@x.de" gets one user with both
  keys, so Bob writes to himself. Likewise a transfer that lacks both `from` and `to` gets one new user for both.
- **A deliberately broken tie can be made to hold.** A project in org 1 is marked "owner is in another org". If
  its owner lacks an org, and org 1 is the only one, the owner gets org 1.
- **Any JSON with a table's name at its top is mended,** such as an expected response
  `{"status": 200, "users": [{"id": 1}]}`, or a file under node_modules. `"_invalid": true` at the top of a file
  doesn't protect it.
- **Some fixtures are passed over in silence:** those in a linked subfolder, and those that end in `.JSON`. A
  folder that has only these gives "0 files mended, 0 already complete".
- **Saving breaks a hard link.** The file's other name keeps the unmended text.
- **An id can pass the limit of its column,** if the schema gives no `max`. A written 2147483647 is followed by
  2147483648. And 9007199254740992 is followed by 9007199254740993, which JavaScript reads as the same number.
- **An invented text can differ from yours only in case,** as "v-2" beside "V-2", which many databases take for
  a repeat.
