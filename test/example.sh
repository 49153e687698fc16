#!/bin/sh
# Runs the example in README.md, mends 200 copies of it, and then one large file.
set -eu
example=$(dirname "$0")/../example

cat > expected <<'END'
{
  "shops": [
    {
      "id": "00000000-0000-4000-8000-000000000001",
      "name": "name-1",
      "opened_at": "2000-01-01T00:00:00Z"
    }
  ],
  "users": [
    {
      "id": 1,
      "email": "ann@example.com", // asks for the refund
      "shop_id": "00000000-0000-4000-8000-000000000001"
    }
  ],
  "orders": [
    { "user_id": 1, "number": 1, "total": 19.90, "currency": "EUR" },
    { "user_id": 1, "number": 2, "total": 5, "currency": "EUR" },
    { "user_id": 2, "total": 5, "_invalid": "no such user" }
  ]
}
END

# It prints just what README.md shows.
mkdir tmp
cp "$example/fixtures/refund.json" tmp/
"$PROGRAM" "$example/schema.json" tmp/refund.json > out 2>&1
sed -n '/^tmp.refund.json: /,/^mend: /p' "$example/../README.md" | cmp - out
cmp expected tmp/refund.json

mkdir many
for i in $(seq 200); do cp "$example/fixtures/refund.json" "many/$i.json"; done
"$PROGRAM" "$example/schema.json" many > out 2> err
[ "$(cat err)" = "mend: 200 files mended, 0 already complete" ]
for i in $(seq 200); do cmp expected "many/$i.json"; done

# Each of 50,000 orders names a user who is missing, and all of those need a shop.
{ echo '{"orders": ['; seq 50000 | sed 's/.*/{"user_id": &},/'; echo ']}'; } > large.json
"$PROGRAM" "$example/schema.json" large.json > out
[ "$(grep -o 'sample-[0-9]*@' large.json | sort -u | wc -l)" -eq 50000 ]
[ "$(grep -c 'shops.*created' out)" -eq 1 ]

"$PROGRAM" "$example/schema.json" many large.json > out 2> err
[ "$(cat err)" = "mend: 0 files mended, 201 already complete" ]
[ ! -s out ]
