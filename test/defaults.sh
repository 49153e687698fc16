#!/bin/sh
# Mends 50,000 records that lack a reference with a default, whose parent has one of its own.
set -eu
. "$(dirname "$0")/timing.sh"

cat > schema.json <<'END'
{ "tables": {
  "banks": { "fields": { "id": { "type": "integer", "unique": true } } },
  "currencies": { "fields": {
    "code": { "type": "text", "unique": true },
    "bank": { "references": "banks.id", "default": 9 }
  } },
  "orders": {
    "fields": {
      "number": { "type": "integer" },
      "currency": { "references": "currencies.code", "default": "EUR" }
    },
    "unique": [["currency", "number"]]
  }
} }
END

{
  echo '{"banks": [{"id": 1}], "currencies": [{"code": "USD", "bank": 1}], "orders": ['
  seq 50000 | sed 's/.*/{"number": &},/'
  echo ']}'
} > large.json

mend_in_time large.json
[ "$(grep -c 'added currency = "EUR"$' out)" -eq 50000 ]
[ "$(grep created out)" = 'large.json: banks[1]: created with id = 9
large.json: currencies[1]: created with code = "EUR", bank = 9' ]

"$PROGRAM" schema.json large.json > out
[ ! -s out ]
