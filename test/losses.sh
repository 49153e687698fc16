#!/bin/sh
# Mends large files in which many records can't have their default.
set -eu
. "$(dirname "$0")/timing.sh"

id='"id": { "type": "integer", "unique": true }'
cat > schema.json <<END
{ "tables": {
  "prices": {
    "fields": {
      "tier": { "type": "integer", "min": 1, "max": 2000 },
      "currency": { "type": "text", "default": "EUR" }
    },
    "unique": [["tier", "currency"]]
  },
  "orgs": { "fields": { $id } },
  "users": { "fields": { $id, "org": { "references": "orgs.id" } } },
  "projects": {
    "fields": {
      "slug": { "type": "integer" },
      "org": { "references": "orgs.id", "same_as": "owner.org", "default": 1 },
      "owner": { "references": "users.id" }
    },
    "unique": [["org", "slug"]]
  }
} }
END

# There's a tier for just 2,000 of the prices to be in euros.
{ echo '{"prices": ['; seq 50000 | sed 's/.*/{},/'; echo ']}'; } > prices.json
mend_in_time prices.json
[ "$(grep -c '"EUR"$' out)" -eq 2000 ]

# The first 10,000 projects that lack an org have a slug that's taken in org 1, and the rest don't.
{
  echo '{"orgs": [{"id": 1}], "users": [{"id": 1, "org": 1}, {"id": 2, "org": 1}], "projects": ['
  seq 10000 | sed 's/.*/{"slug": &, "org": 1, "owner": 1},/'
  seq 20000 | sed 's/.*/{"slug": &},/'
  echo ']}'
} > projects.json
mend_in_time projects.json
[ "$(grep -c 'added org = 1,' out)" -eq 10000 ]
[ "$(grep -c 'added org = 2,' out)" -eq 10000 ]
