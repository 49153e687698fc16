// These tests run the real main on a simulated machine.
import server/scenarios {
  CommandResult, check_all_or_nothing, check_concurrent, read_file, run_command, write_file,
}
import ./samples { accounts_source, currencies_source, orders_source, shop_source, tenants_source }
import ./sketch { Sketch }

const broken = "\{\"teams\": [\{\"id\": 1}]}\n"
const whole = "\{\"teams\": [\{\"id\": 1, \"name\": \"name-1\"}]}\n"
const added = "teams[0]: added name = \"name-1\"\n"

// Runs a test's commands on a machine with a schema and one broken fixture.
fn with_tool(scene: fn()) {
  files: List<(Str, [u8])> = [("data/schema.json", shop_source), ("data/a.json", broken)]
  scenarios.run(main, autostart: false, files: files, scene)
}

fn run(arguments: Str) -> CommandResult { run_command("data/schema.json {arguments}") }

test "a file is mended once" with scenarios {
  with_tool(() => {
    expect run("data/a.json") == CommandResult {
      stdout: "data/a.json: {added}",
      stderr: "mend: 1 file mended, 0 already complete\n",
    }

    expect run("data/a.json")
      == CommandResult { stderr: "mend: 0 files mended, 1 already complete\n" }
    expect read_file("data/a.json") == whole
  })
}

test "a dry run prints a diff, and saves nothing" with scenarios {
  with_tool(() => {
    expect run("--dry-run data") == CommandResult {
      stdout: "--- data/a.json\t\n+++ data/a.json\t\n@@ -1 +1 @@\n-{broken}+{whole}",
      stderr: "mend: 1 file to mend, 0 already complete\n",
    }

    expect read_file("data/a.json") == broken
  })
}

test "a folder is searched for fixtures" with scenarios {
  with_tool(() => {
    for name in ["deep/b.jsonc", "c.txt", ".d.json", ".git/e.json"] {
      write_file("data/{name}", broken)
    }

    write_file("data/reply.json", "[]")
    expect run("data") == CommandResult {
      stdout: "data/a.json: {added}data/deep/b.jsonc: {added}",
      stderr: "mend: data/reply.json: skipped, as it has none of the schema's tables\n"
        + "mend: 2 files mended, 0 already complete\n",
    }
  })
}

test "what needs a person is reported, and the rest is still mended" with scenarios {
  with_tool(() => {
    write_file("data/0.json", `{"teams": [}`)
    write_file("data/b.json", `{"teams": [{"id": "one"}]}`)
    expect run("data") == CommandResult {
      exit_code: 1,
      stdout: "data/a.json: {added}data/b.json: {added}",
      stderr: "mend: data/0.json: not mended: line 1, column 12: expected a value\n"
        + "mend: data/b.json: teams[0]: id is \"one\", which the schema doesn't allow\n"
        + "mend: 2 files mended, 0 already complete, 2 in need of attention\n",
    }
  })
}

test "a file that leaves its references' parents in doubt is refused" with scenarios {
  two_orders = `"orders": [{"id": 1, "user_id": 1}, {"id": 2, "user_id": 2}]}`
  in_doubt = each(`{"users": [{"name": "Ann"}, {"name": "Bob"}], `, `{"users": [{"name": "Ann"}], `)
    + two_orders
  refusal = "mend: data/a.json: not mended: can't tell which record of users has id = 1, "
    + "as users[0] has no id: write the keys in\n"
  with_tool(() => {
    write_file("data/schema.json", accounts_source)
    write_file("data/a.json", in_doubt)
    expect run("--dry-run data") == CommandResult {
      exit_code: 1,
      stderr: refusal + "mend: 0 files to mend, 0 already complete, 1 in need of attention\n",
    }

    write_file("data/b.json", `{"users": [{"name": "Ann"}], "orders": [{"id": 1, "user_id": 7}]}`)
    expect run("data") == CommandResult {
      exit_code: 1,
      stdout: "data/b.json: users[0]: added id = 7, locale = \"en\"\n",
      stderr: refusal + "mend: 1 file mended, 0 already complete, 1 in need of attention\n",
    }

    expect read_file("data/a.json") == in_doubt
  })
}

test "ties that can't hold have a file refused, unless I wrote it that way" with scenarios {
  start = `{"orgs": [{"id": 1}, {"id": 2}], `
    + `"users": [{"id": 1, "org_id": 1}, {"id": 2, "org_id": 2}], `
  torn = start
    + `"projects": [{"id": 1, "org_id": 1, "owner_id": 1}], `
    + `"tasks": [{"id": 1, "project_id": 1, "assignee_id": 2}]}`
  at_odds = start + `"projects": [{"id": 1, "org_id": 2, "owner_id": 1}, {"id": 2, `
  with_tool(() => {
    write_file("data/schema.json", tenants_source)
    write_file("data/a.json", torn)
    expect run("data/a.json") == CommandResult {
      exit_code: 1,
      stderr: "mend: data/a.json: not mended: tasks[0]: org_id would have to be both "
        + "1 (as in projects[0]) and 2 (as in users[1])\n"
        + "mend: 0 files mended, 0 already complete, 1 in need of attention\n",
    }

    write_file("data/b.json", at_odds + `"owner_id": 1}]}`)
    expect run("data/b.json") == CommandResult {
      exit_code: 1,
      stdout: "data/b.json: projects[1]: added org_id = 1\n",
      stderr: "mend: data/b.json: projects[0]: org_id is 2, but is tied to org_id of users[0], "
        + "which is 1\nmend: 1 file mended, 0 already complete, 1 in need of attention\n",
    }

    expect read_file("data/a.json") == torn
    expect read_file("data/b.json") == at_odds + `"org_id": 1, "owner_id": 1}]}`
  })
}

test "a default gets its parent, unless that's in doubt" with scenarios {
  orders = `], "orders": [{"id": 1}]}`
  in_doubt = `{"currencies": [{"digits": 2}, {"digits": 0}` + orders
  with_tool(() => {
    write_file("data/schema.json", currencies_source)
    write_file("data/a.json", `{"currencies": [{"code": "USD", "digits": 2}` + orders)
    write_file("data/b.json", in_doubt)
    expect run("data") == CommandResult {
      exit_code: 1,
      stdout: "data/a.json: currencies[1]: created with code = \"EUR\", digits = 2\n"
        + "data/a.json: orders[0]: added currency = \"EUR\"\n",
      stderr: "mend: data/b.json: not mended: can't tell which record of currencies has "
        + "code = \"EUR\", as currencies[0] has no code: write the keys in\n"
        + "mend: 1 file mended, 0 already complete, 1 in need of attention\n",
    }

    expect read_file("data/a.json")
      == `{"currencies": [{"code": "USD", "digits": 2}, {"code": "EUR", "digits": 2}], `
        + `"orders": [{"id": 1, "currency": "EUR"}]}`
    expect read_file("data/b.json") == in_doubt
    expect run("data/a.json")
      == CommandResult { stderr: "mend: 0 files mended, 1 already complete\n" }
  })
}

test "a missing file doesn't stop the others" with scenarios {
  with_tool(() => {
    expect run("gone.json data") == CommandResult {
      exit_code: 2,
      stdout: "data/a.json: {added}",
      stderr: "mend: gone.json: no such file or folder\n"
        + "mend: 1 file mended, 0 already complete, 1 that couldn't be read or saved\n",
    }
  })
}

// Runs a test's commands on a machine with these files, and a schema.json that has these tables.
fn with_files(tables: Str, files: [(Str, Str)], scene: fn()) {
  scenarios.run(main, autostart: false, () => {
    write_file("data/schema.json", "\{\"tables\": \{{tables}}}")
    for (name, text) in files { write_file("data/{name}", text) }
    scene()
  })
}

const named_users = `
  "users": { "fields": {
    "id": { "type": "integer", "min": 1, "unique": true },
    "name": { "type": "text" },
  } }
  `

test "a folder's hidden files, and those that aren't JSON, stay as they are" with scenarios {
  lacking = `{"users": [{}]}`
  files = [
    ("a.json", `{"users": [{"id": 1}]}`),
    ("more/b.jsonc", `{"users": [{"name": "Bo"}]} // two`),
    (".cache/c.json", lacking),
    ("d.txt", lacking),
    ("e.json", `{"port": 80}`),
  ]

  with_files(named_users, files, () => {
    expect run("data") == CommandResult {
      stdout: "data/a.json: users[0]: added name = \"name-1\"\n"
        + "data/more/b.jsonc: users[0]: added id = 1\n",
      stderr: "mend: data/e.json: skipped, as it has none of the schema's tables\n"
        + "mend: 2 files mended, 0 already complete\n",
    }

    expect read_file("data/.cache/c.json") == lacking and read_file("data/d.txt") == lacking
  })
}

test "a null, a file that's cut short and one that's missing are all reported" with scenarios {
  cut_short = `{"users": [{"id": 1}` + "\n"
  files = [
    ("a.json", `{"users": [{"name": null}]}`),
    ("b.json", cut_short[..]),
    ("c.json", `{"users": [{"id": 2}]}`),
  ]

  with_files(named_users, files, () => {
    expect run("data/a.json data/b.json missing.json data/c.json") == CommandResult {
      exit_code: 2,
      stdout: "data/a.json: users[0]: added id = 1\n"
        + "data/c.json: users[0]: added name = \"name-1\"\n",
      stderr: "mend: data/a.json: users[0]: name is null, which the schema doesn't allow\n"
        + "mend: data/b.json: not mended: line 2, column 1: expected a comma or ]\n"
        + "mend: missing.json: no such file or folder\n"
        + "mend: 2 files mended, 0 already complete, 2 in need of attention, "
        + "1 that couldn't be read or saved\n",
    }

    expect read_file("data/b.json") == cut_short
  })
}

const users_in_teams = `
  "teams": { "fields": { "id": { "type": "integer", "min": 1, "unique": true } } },
  "users": { "fields": {
    "id": { "type": "integer", "min": 1, "unique": true },
    "team_id": { "references": "teams.id" },
  } }
  `

test "-n shows a new table with the file's tabs and trailing commas" with scenarios {
  text = "\{\n\t\"users\": [\n\t\t\{\n\t\t\t\"id\": 1, // the admin\n\t\t},\n\t],\n}\n"
  with_files(users_in_teams, [("a.json", text)], () => {
    expect run("-n data/a.json") == CommandResult {
      stdout: "--- data/a.json\t\n+++ data/a.json\t\n@@ -1,7 +1,13 @@\n \{\n"
        + "+\t\"teams\": [\n+\t\t\{\n+\t\t\t\"id\": 1,\n+\t\t},\n+\t],\n"
        + " \t\"users\": [\n \t\t\{\n \t\t\t\"id\": 1, // the admin\n"
        + "+\t\t\t\"team_id\": 1,\n"
        + " \t\t},\n \t],\n }\n",
      stderr: "mend: 1 file to mend, 0 already complete\n",
    }
  })
}

test "the schema may name another marker, which marks no record where it's false" with scenarios {
  text = `{"users": [{"id": 4, "team_id": 1, "broken": "no such team"}, {"broken": false}]}`
  with_files("", [("a.json", text)], () => {
    write_file(
      "data/schema.json",
      "\{\"tables\": \{{users_in_teams}}, \"invalid_marker\": \"broken\"}",
    )

    expect run("data/a.json") == CommandResult {
      stdout: "data/a.json: teams[0]: created with id = 2\n"
        + "data/a.json: users[1]: added id = 5, team_id = 2\n",
      stderr: "mend: 1 file mended, 0 already complete\n",
    }
  })
}

test "a bad schema or command line stops the run" with scenarios {
  with_tool(() => {
    expect run("").exit_code == 2
    write_file("data/schema.json", `{"tables": {"teams": {}}}`)
    expect run("data") == CommandResult {
      exit_code: 2,
      stderr: "mend: data/schema.json: \"tables.teams.fields\": is needed\n",
    }
  })
}

test "a tie between fields of different types stops the run" with scenarios {
  with_tool(() => {
    as_text = `"type": "text", "of": null, "default": null`
    write_file(
      "data/schema.json",
      Sketch(orders_source).with_options("lines.currency", as_text).source(),
    )
    expect run("data") == CommandResult {
      exit_code: 2,
      stderr: "mend: data/schema.json: \"tables.lines.fields.currency.same_as\": "
        + "must name a field with the same type and limits, or the same parent key\n",
    }
  })
}

test "a default that doesn't fit its key stops the run" with scenarios {
  with_tool(() => {
    too_long = Sketch(currencies_source).with_default("orders.currency", `"EURO"`)
    write_file("data/schema.json", too_long.source())
    expect run("data") == CommandResult {
      exit_code: 2,
      stderr: "mend: data/schema.json: \"tables.orders.fields.currency.default\": "
        + "doesn't fit the field's type\n",
    }
  })
}

test "whatever fails, a file is the old one or the mended one" with scenarios {
  with_tool(() => check_all_or_nothing("data/schema.json data/a.json"))
}

test "two runs at once act as if one ran after the other" with scenarios {
  command = "data/schema.json data"
  with_tool(() => check_concurrent(command, command))
}
