#!/bin/sh
# Tests the built program, $PROGRAM, on real files. It runs in an empty folder.
set -eu

echo '{"tables": {"users": {"fields": {"id": {"type": "integer", "unique": true}}}}}' > schema.json
mkdir data
printf '{"users": [{"id": 4}, {}]}\r\n' > data/a.json
printf '{"users": [{"id": 4}, {"id": 5}]}\r\n' > expected
chmod 640 data/a.json

# A link in a folder isn't followed.
cp data/a.json outside.json
cp data/a.json original
ln -s ../outside.json data/link.json

"$PROGRAM" schema.json data 2> err
cmp expected data/a.json
cmp original outside.json
grep -q "link.json: skipped" err
[ -n "$(find data/a.json -perm 640)" ]

# A link that's named is followed, and stays a link.
"$PROGRAM" schema.json data/link.json
cmp expected outside.json
[ -L data/link.json ]

# Nothing is left behind.
[ "$(ls -A data | tr '\n' ' ')" = "a.json link.json " ]
