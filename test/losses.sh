#!/bin/sh
# Mends large files in which many records can't have their default, and refuses a small one under a
# large schema.
set -eu

# Each takes about a second, and would take minutes if time grew with the square of the size.
mend() {
  started=$(date +%s)
  "$PROGRAM" schema.json "$1" > out
  [ $(($(date +%s) - started)) -lt 30 ]
}

id='"id": { "type": "integer", "unique": true }'
cat > schema.json <<END
{ "tables": {
  "prices": {
    "fields": {
      "tier": { "type": "integer", "min": 1, "max": 2000 },
      "currency": { "type": "text", "default": "EUR" }
    },
    "unique": [["tier", "currency"]]
  },
  "orgs": { "fields": { $id } },
  "users": { "fields": { $id, "org": { "references": "orgs.id" } } },
  "projects": {
    "fields": {
      "slug": { "type": "integer" },
      "org": { "references": "orgs.id", "same_as": "owner.org", "default": 1 },
      "owner": { "references": "users.id" }
    },
    "unique": [["org", "slug"]]
  }
} }
END

# There's a tier for just 2,000 of the prices to be in euros.
{ echo '{"prices": ['; seq 50000 | sed 's/.*/{},/'; echo ']}'; } > prices.json
mend prices.json
[ "$(grep -c '"EUR"$' out)" -eq 2000 ]

# The first 10,000 projects that lack an org have a slug that's taken in org 1, and the rest don't.
{
  echo '{"orgs": [{"id": 1}], "users": [{"id": 1, "org": 1}, {"id": 2, "org": 1}], "projects": ['
  seq 10000 | sed 's/.*/{"slug": &, "org": 1, "owner": 1},/'
  seq 20000 | sed 's/.*/{"slug": &},/'
  echo ']}'
} > projects.json
mend projects.json
[ "$(grep -c 'added org = 1,' out)" -eq 10000 ]
[ "$(grep -c 'added org = 2,' out)" -eq 10000 ]

# Each of 100 tables refers to the two before, and shares their org.
{
  echo "{\"tables\": {\"orgs\": {\"fields\": {$id}},"
  for i in 1 2; do echo "\"t$i\": {\"fields\": {$id, \"org\": {\"references\": \"orgs.id\"}}},"; done
  for i in $(seq 3 100); do
    echo "\"t$i\": {\"fields\": {$id,"
    echo '  "org": {"references": "orgs.id", "same_as": ["a.org", "b.org"]},'
    echo "  \"a\": {\"references\": \"t$((i - 1)).id\"}, \"b\": {\"references\": \"t$((i - 2)).id\"}}},"
  done
  echo '"flags": {"fields": {"on": {"type": "boolean", "unique": true}}}}}'
} > schema.json
echo '{"flags": [{}, {}, {}]}' > flags.json
echo '{"flags": [{}, {}]}' > next.json
status=0
timeout 10 "$PROGRAM" schema.json flags.json next.json > out 2> err || status=$?
[ $status -eq 1 ]
grep -q 'not mended: flags\[2\]' err
[ "$(cat out)" = 'next.json: flags[0]: added on = false
next.json: flags[1]: added on = true' ]
