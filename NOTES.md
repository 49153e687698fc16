# Notes

## Open questions
- **Which format are the files in?** SPEC.md doesn't say. They're taken to be JSON, with comments
  and trailing commas allowed, and so is the schema. YAML, CSV and SQL aren't read.
- **Does each record get a new parent of its own?** When a file has no suitable parent, or several,
  one is created, and the file's other records in the same position share it as far as the unique
  rules allow. One for each record would bury a small file in invented data.

## Rules that must always hold
1. Nothing that I wrote is changed, moved or lost: no value, no comment and no space.
2. A record that I marked as deliberately invalid is left exactly as it is.
3. Every reference that's added finds its parent in the same file.
4. An invented value never breaks a unique rule, even one that spans several fields.
5. A mended file lacks nothing, and what was added fits the schema, so a second run adds nothing.
6. One of my records is picked as a parent only when it's the only suitable one.
7. A file is mended completely or not touched, and a dry run touches none.
