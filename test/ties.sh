#!/bin/sh
# Mends files of 20,000 records that written references tie together.
set -eu
. "$(dirname "$0")/timing.sh"

cat > schema.json <<'END'
{ "tables": {
  "orgs": { "fields": { "id": { "type": "integer", "unique": true } } },
  "staff": {
    "fields": {
      "id": { "type": "integer", "unique": true },
      "boss": { "references": "staff.id" },
      "org": { "references": "orgs.id", "same_as": "boss.org" }
    },
    "unique": [["org", "id"]]
  }
} }
END

# Everybody reports to the one before, and the last has the cells that are given.
chain() {
  echo '{"orgs": [{"id": 1}, {"id": 2}], "staff": [{"id": 1, "boss": 1},'
  seq 2 19999 | awk '{ print "{\"id\": " $1 ", \"boss\": " $1 - 1 "}," }'
  echo "{\"id\": 20000, \"boss\": 19999, $1}]}"
}

# One value travels the whole way.
chain '"org": 2' > copied.json
mend_in_time copied.json
[ "$(grep -c 'added org = 2$' out)" -eq 19999 ]

# With nothing to copy, they all get one new org.
chain '' > invented.json
mend_in_time invented.json
[ "$(grep -c 'added org = 3$' out)" -eq 20000 ]

# Each names a missing boss. Those share a new one, so the group grows a record at a time.
{
  echo '{"staff": ['
  seq 10000 | awk '{ print "{\"id\": " $1 ", \"boss\": " $1 + 10000 "}," }'
  echo ']}'
} > named.json
mend_in_time named.json
[ "$(grep -c 'org = 1$' out)" -eq 20001 ]
