// Schemas and helpers that several modules' tests use.
import ./fixture { Record }
import ./mend { Refusal }
import ./mending/draft { Stuck }
import ./mending/named_parents { InDoubt }
import ./mending/retries
import ./mending/ties { Clash }
import ./schema { Schema }
import ./sketch { Sketch }

pub const shop_source = `
  { "tables": {
    "teams": { "fields": {
      "id": { "type": "integer", "min": 1, "unique": true },
      "name": { "type": "text", "unique": true },
    } },
    "users": { "fields": {
      "id": { "type": "integer", "min": 1, "unique": true },
      "team": { "references": "teams.id" },
      "nick": { "type": "text", "optional": true, "unique": true },
    } },
    "orders": {
      "fields": {
        "user": { "references": "users.id" },
        "number": { "type": "integer", "min": 1 },
      },
      "unique": [["user", "number"]],
    },
  } }
  `

// Users with a column, `locale`, that's newer than their fixtures.
pub const accounts_source = `
  { "tables": {
    "users": { "fields": {
      "id": { "type": "integer", "min": 1, "unique": true },
      "locale": { "type": "text", "default": "en" },
      "name": { "type": "text" },
    } },
    "orders": { "fields": {
      "id": { "type": "integer", "min": 1, "unique": true },
      "user_id": { "references": "users.id" },
    } },
  } }
  `

// Tables a to c, in which each key but a's is a reference to the key of the table before.
pub const chain_source = `
  { "tables": {
    "a": { "fields": { "id": { "type": "integer", "unique": true } } },
    "b": { "fields": { "id": { "references": "a.id", "unique": true } } },
    "c": { "fields": { "id": { "references": "b.id", "unique": true } } },
  } }
  `

// A profile's key is the reference to its user.
pub const profiles_source = `
  { "tables": {
    "themes": { "fields": { "profile": { "references": "profiles.user" } } },
    "profiles": { "fields": { "user": { "references": "users.id", "unique": true } } },
    "users": { "fields": { "id": { "type": "integer", "unique": true } } },
  } }
  `

// Everything belongs to an org.
pub const tenants_source = `
  { "tables": {
    "orgs": { "fields": { "id": { "type": "integer", "min": 1, "unique": true } } },
    "users": { "fields": {
      "id": { "type": "integer", "min": 1, "unique": true },
      "org_id": { "references": "orgs.id" },
    } },
    "projects": {
      "fields": {
        "id": { "type": "integer", "min": 1, "unique": true },
        "org_id": { "references": "orgs.id", "same_as": "owner_id.org_id" },
        "owner_id": { "references": "users.id" },
        "slug": { "type": "text", "optional": true },
      },
    },
    "tasks": { "fields": {
      "id": { "type": "integer", "min": 1, "unique": true },
      "org_id": { "references": "orgs.id", "same_as": ["project_id.org_id", "assignee_id.org_id"] },
      "project_id": { "references": "projects.id" },
      "assignee_id": { "references": "users.id", "optional": true },
    } },
  } }
  `

pub const slug_rule = `["org_id", "slug"]`

// The same, where these are the unique rules of projects.
pub fn tenancy(project_rules: Str) -> Sketch {
  Sketch(tenants_source).with_unique("projects", project_rules)
}

// Tables for that schema, in the form that `outcome` takes.
pub const two_orgs = `'orgs': [{'id': 1}, {'id': 2}], `
pub const a_user_each = two_orgs + `'users': [{'id': 1, 'org_id': 1}, {'id': 2, 'org_id': 2}], `
pub const lacking_orgs = `'users': [{'id': 1}], 'projects': [{'id': 1, 'owner_id': 1}]`

// A line is in its order's currency, though each has a default of its own.
pub const orders_source = `
  { "tables": {
    "orders": { "fields": {
      "id": { "type": "integer", "min": 1, "unique": true },
      "currency": { "type": "choice", "of": ["USD", "EUR", "GBP"], "default": "EUR" },
    } },
    "lines": { "fields": {
      "id": { "type": "integer", "min": 1, "unique": true },
      "order_id": { "references": "orders.id" },
      "currency": {
        "type": "choice", "of": ["USD", "EUR", "GBP"], "default": "USD",
        "same_as": "order_id.currency",
      },
    } },
  } }
  `

// Orders are in euros unless they say otherwise.
pub const currencies_source = `
  { "tables": {
    "currencies": { "fields": {
      "code": { "type": "text", "min_length": 3, "max_length": 3, "unique": true },
      "digits": { "type": "integer", "default": 2 },
    } },
    "orders": { "fields": {
      "id": { "type": "integer", "min": 1, "unique": true },
      "currency": { "references": "currencies.code", "default": "EUR" },
    } },
    "refunds": { "fields": {
      "id": { "type": "integer", "min": 1, "unique": true },
      "order_id": { "references": "orders.id" },
    } },
  } }
  `

// Returns what's added to a file and then what's reported, or else why it's refused. The file is
// given without its outer braces, and ' stands for a quote.
pub fn outcome(rules: Schema, tables: Str) -> List<Text> {
  text = "\{{tables.replace("'", "\"")}}"
  result = mend.mend(rules, text) catch Refusal { reason } {
    return ["refused: {reason.replace("\"", "'")}"]
  }

  mended = result else panic("the file has tables")
  (mended.additions + mended.flaws.map(flaw => flaw.message())).map(line => line.replace("\"", "'"))
}

// Returns the completed records in short, as in "t: a=1 b=2, a=2 b=2", or why that failed.
pub fn completed(rules: Schema, text: Str) -> Text {
  written = fixture.parse(text, rules).tables
  tables = retries.complete(rules, written) catch e {
    return match e {
      Stuck(stuck) => stuck.message(written)
      InDoubt(doubt) => doubt.message()
      Clash(clash) => clash.message(written)
    }
  }

  tables
    .filter_map((name, records) => {
      if records.is_empty() { none } else { "{name}: {records.map(in_short).join(", ")}" }
    })
    .join("; ")
}

fn in_short(record: Record) -> Text {
  record.cells.map((name, value) => "{name}={value.json.trim_chars("\"")}").join(" ")
}

pub fn shop() -> Schema { valid(shop_source) }

pub fn valid(source: Str) -> Schema {
  schema.parse(source) catch e { panic("{e}") }
}

// A table's key, to go before its other fields.
pub const id_field = `"id": {"type": "integer", "unique": true}, `
pub const positive_id_field = `"id": {"type": "integer", "min": 1, "unique": true}, `

pub const two_flags = `"a": {"type": "boolean"}, "b": {"type": "boolean"}`

// A schema with just the table t.
pub fn one_table(fields: Str, unique: Str = "") -> Schema {
  valid(`{"tables": {"t": {"fields": {` + fields + `}, "unique": [` + unique + "]}}}")
}

// Users, who may have one address of each kind, and be in each team once.
pub fn address_book() -> Schema {
  valid(`
    { "tables": {
      "users": { "fields": { "id": { "type": "integer", "unique": true } } },
      "teams": { "fields": { "id": { "type": "integer", "unique": true } } },
      "addresses": {
        "fields": {
          "user": { "references": "users.id" },
          "kind": { "type": "choice", "of": ["home", "work", "other"] },
        },
        "unique": [["user", "kind"]],
      },
      "members": {
        "fields": { "team": { "references": "teams.id" }, "user": { "references": "users.id" } },
        "unique": [["team", "user"]],
      },
    } }
    `)
}
