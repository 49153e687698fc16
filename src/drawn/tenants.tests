// Orgs with their users, projects and tasks, against a search for a way to mend them.
import ../audits/refusal_audit
import ../fixture
import ../mend { mend }
import ../samples { slug_rule, tenancy, tenants_source, valid }
import ../schema { Schema }
import ./common { Small, member, refusal_of, rows_in, table_of }

// It tries every three users and two projects that are in one of two orgs or in none.
test "a project gets one of my users only if no other could be in its org" {
  org = ["", `"org_id": 1`, `"org_id": 2`]
  users = List.filled_by(each(1..=3), id => "\{\"id\": {id + 1}, {org[each(0..3)]}}")
  projects = List.filled_by(2, _ => "\{{org[each(0..3)]}}")
  before = `{"orgs": [{"id": 1}, {"id": 2}], `
    + "\"users\": [{users.join(", ")}], \"projects\": [{projects.join(", ")}]}"
  mended = mend(valid(tenants_source), before) else panic("the file has tables")
  now = rows_in(mended.text, "users")
  for i, project in rows_in(mended.text, "projects") {
    owner = now.find_where(user => user["id"] == project["owner_id"]) else panic("it resolves")
    expect now[owner]["org_id"] == project["org_id"]

    // The org 3 is an invented one, which bars nobody.
    written = rows_in(before, "projects")[i].get("org_id")
    suitable =
      now[..users.size].count(user => written is none or [written, "3"].has(user["org_id"]))
    expect (owner < users.size) == (suitable == 1)
    if written is none and owner >= users.size { expect project["org_id"] == "3" }
  }
}

// A file in which projects are unique by org and slug. Records have the ids 1, 2 and 3, and the
// user 3 is missing. A project may be marked.
data Project { org: Small?, owner: Small?, slug: Bool?, is_marked: Bool }
data Task { org: Small?, project: Small?, assignee: Small? }
data Tenants { user_orgs: [Small?; 2], projects: List<Project>, tasks: List<Task> }

// Each field is drawn from a byte, so that it's missing about half the time.
fn Tenants.new(draws: [[u8; 4]; 7]) -> Tenants {
  Tenants {
    user_orgs: [drawn_org(draws[0][0]), drawn_org(draws[1][0])],
    projects: draws[2..5].map(draw => Project {
      org: drawn_org(draw[0]),
      owner: Small.of(draw[1] % 5),
      slug: if draw[2] % 4 == 3 { none } else { draw[2] % 4 == 2 },
      is_marked: draw[3] % 8 == 7,
    }),
    tasks: draws[5..].map(draw => Task {
      org: drawn_org(draw[0]),
      project: Small.of(draw[1] % 5),
      assignee: Small.of(draw[2] % 7),
    }),
  }
}

fn drawn_org(draw: u8) -> Small? {
  if draw % 2 == 0 { none } else { draw % 4 / 2 + 1 }
}

fn Tenants.json(self) -> Text {
  projects = @projects.map(project => {
    slug = project.slug.map(is_b => if is_b { `"slug": "b", ` } else { `"slug": "a", ` }) else ""
    member("org_id", project.org)
      + member("owner_id", project.owner)
      + slug
      + "\"_invalid\": {project.is_marked}"
  })

  tasks = @tasks.map(task => {
    member("org_id", task.org)
      + member("project_id", task.project)
      + member("assignee_id", task.assignee)
  })

  "\{"
    + table_of("orgs", ["", ""])
    + table_of("users", @user_orgs.map(org => member("org_id", org)))
    + table_of("projects", projects)
    + table_of("tasks", tasks)
    + "}"
}

// The written orgs of the three users, then the projects, and then the tasks.
fn Tenants.orgs(self) -> List<Small?> {
  [@user_orgs[0], @user_orgs[1], none] + @projects.map(p => p.org) + @tasks.map(task => task.org)
}

// Whether the last of `orgs` may stand beside the earlier ones. A missing reference is no obstacle,
// as it can go to a new parent in the child's org.
fn Tenants.allows_last(self, orgs: [Int]) -> Bool {
  at = orgs.size - 1
  written = @orgs()
  var tied = List<Int>(), rivals = List<Int>()
  if at >= 6 {
    Task { project, assignee, .. } = @tasks[at - 6]
    if project is some(id) and not @projects[id - 1].is_marked { tied.push(id + 2) }
    if assignee is some(id) { tied.push(id - 1) }
  } else if at >= 3 {
    project = @projects[at - 3]
    if project.owner is some(id) and not project.is_marked { tied.push(id - 1) }
    for other in 3..at {
      if project.slug is not none and @projects[other - 3].slug == project.slug {
        rivals.push(other)
      }
    }
  }

  tied.filter(other => orgs[other] != orgs[at]).all(other => both_written(written, at, other))
    and rivals
      .filter(other => orgs[other] == orgs[at])
      .all(other => both_written(written, at, other))
}

fn both_written(written: [Small?], one: Int, other: Int) -> Bool {
  written[one] is not none and written[other] is not none
}

// Tries every org for each record that lacks one: mine, those that are new so far, and one more.
fn Tenants.can_be_mended(self, orgs: [Int] = []) -> Bool {
  written = @orgs().get(orgs.size) else return true
  choices = written.map(org => List.filled(1, Int(org)))
    else List.filled_by(max(orgs.max() else 0, 2) + 1, i => i + 1)
  choices.any(org => {
    longer = orgs + [org]
    @allows_last(longer) and @can_be_mended(longer)
  })
}

test "with projects unique by org and slug, a file is mended exactly if it can be" (
  files: [[[u8; 4]; 7]; 8],
  is_slug_optional: Bool,
) {
  rules =
    tenancy(slug_rule).with_options("projects.slug", "\"optional\": {is_slug_optional}").schema()
  for draws in files {
    file = Tenants(draws)
    can_be_mended = file.can_be_mended()
    expect (refusal_of(rules, file.json()) is none) == can_be_mended

    // The check on refusals would accept none of a file that can be mended.
    written = fixture.parse(file.json(), rules).tables
    expect not refusal_audit.may_run_short(rules, written)
    expect refusal_audit.has_contradiction(rules, written) != can_be_mended
  }
}

// Projects are unique by org and slug. Their org is a reference or a number, is tied to their
// owner's, and defaults to 1 in one of the two tables.
data Slugs { is_typed: Bool, is_owners: Bool, orgs: Small, has_users: Bool, projects: [u8; 6] }

fn Slugs.schema(self) -> Schema {
  path = if @is_owners { "users.org_id" } else { "projects.org_id" }
  var sketch = tenancy(slug_rule).with_default(path, "1")
  if @is_typed {
    for table in ["users", "projects", "tasks"] {
      sketch = sketch.with_options("{table}.org_id", `"references": null, "type": "integer"`)
    }
  }

  sketch.schema()
}

// Two users in org 1 leave no project an only owner to copy from.
fn Slugs.json(self) -> Text {
  projects = @projects.map(draw => {
    member("org_id", if draw / 3 % 4 == 3 { 1 } else { none }) + "\"slug\": \"{draw % 3}\""
  })

  "\{"
    + table_of("orgs", List.filled(@orgs - 1, ""))
    + table_of("users", List.filled(if @has_users { 2 } else { 0 }, member("org_id", 1)))
    + table_of("projects", projects)
    + "}"
}

test "a project goes without its default org only if another there has its slug" (file: Slugs) {
  mended = mend(file.schema(), file.json()) else panic("the file has tables")
  projects = rows_in(mended.text, "projects")
  for project in projects {
    expect projects.any(other => other["slug"] == project["slug"] and other["org_id"] == "1")
  }
}
