#!/bin/sh
# Refuses a small file under a large schema, in time to mend the next.
set -eu

id='"id": { "type": "integer", "unique": true }'

# Each of 100 tables refers to the two before, and shares their org.
{
  echo "{\"tables\": {\"orgs\": {\"fields\": {$id}},"
  for i in 1 2; do echo "\"t$i\": {\"fields\": {$id, \"org\": {\"references\": \"orgs.id\"}}},"; done
  for i in $(seq 3 100); do
    echo "\"t$i\": {\"fields\": {$id,"
    echo '  "org": {"references": "orgs.id", "same_as": ["a.org", "b.org"]},'
    echo "  \"a\": {\"references\": \"t$((i - 1)).id\"}, \"b\": {\"references\": \"t$((i - 2)).id\"}}},"
  done
  echo '"flags": {"fields": {"on": {"type": "boolean", "unique": true}}}}}'
} > schema.json
echo '{"flags": [{}, {}, {}]}' > flags.json
echo '{"flags": [{}, {}]}' > next.json
status=0
timeout 10 "$PROGRAM" schema.json flags.json next.json > out 2> err || status=$?
[ $status -eq 1 ]
grep -q 'not mended: flags\[2\]' err
[ "$(cat out)" = 'next.json: flags[0]: added on = false
next.json: flags[1]: added on = true' ]
