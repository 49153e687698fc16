// mend [--dry-run] SCHEMA PATH...
//
// Finds the fixture files, mends each by itself, and says what was added and what's left to do.
import cli
import diff
import io
import printf
import system
import ./mend { Mended, Refusal }
import ./schema { Schema }

// Adds the required fields and parent records that JSON test fixtures lack.
data Options {
  schema: cli.File,  // the tables' types, unique rules and references
  paths: Paths,      // fixture files, or folders to search for .json and .jsonc files
  dry_run: Bool,     // print the changes as a diff, and save nothing
}

type Paths = List<cli.File> where it.size > 0

Options is cli.Cli {
  schema as "SCHEMA", paths as "PATH", dry_run as "-n --dry-run"
}

// How many files ended each way. One that's mended may still need attention.
type Tally { mended: Int = 0, complete: Int = 0, need_attention: Int = 0, failed: Int = 0 }

type OutputLost { cause: io.Error }

// Only `mend_in_place` writes a file, and it's given the schema that was read.
claim never uses files except [files.read, io.update]
claim never uses io.update except [mend_in_place]

claim before mend_in_place(_, rules) {
  last schema.parse returned parsed and identical(parsed, rules)
}

fn main() -> u8 {
  options = cli.read<Options>("mend") catch e { return cli.report(e) }
  mend_all(options)
}

fn mend_all(options: Options) -> u8 {
  // A dry run saves nothing, since by the claims above there's no other way to write a file.
  claim if options.dry_run { io.update never called }

  source = io.read(options.schema.path()) catch e { return stop(e.unquoted()) }
  rules = schema.parse(source) catch e {
    return stop("{options.schema.path().display()}: {e.public_message()}")
  }

  var tally = Tally {}
  for named in options.paths {
    files = fixture_files(named.path(), options.schema.path()) catch e {
      tally.note_failure(e)
      continue
    }

    for path in files {
      mend_and_report(path, rules, options.dry_run, edit tally) catch lost {
        return stop("stopped, as output was lost: {lost.cause.unquoted()}")
      }
    }
  }

  warn(tally.summary(options.dry_run))
  if tally.failed > 0 { 2 } else if tally.need_attention > 0 { 1 } else { 0 }
}

// Returns the file itself, or the fixtures below a folder, leaving out the schema.
fn fixture_files(path: Path, schema_path: Path) -> List<Path> {
  var files = List<Path>()
  if io.stat(path)?.kind != :folder {
    files.push(path)
  } else {
    for entry in io.walk(path, below => not is_hidden(below)) {
      is_json = entry.name.ends_with(".json") or entry.name.ends_with(".jsonc")
      if not is_json or is_hidden(entry.name) or entry.stat.kind == :folder { continue }
      if entry.stat.kind == :file {
        files.push(entry.path)
      } else {
        warn("{entry.path.display()}: skipped, as it isn't a regular file")
      }
    }
  }

  files.filter(file => not io.is_same_file(file, schema_path))
}

fn is_hidden(path: Str) -> Bool { path.split('/').any(name => name.starts_with(".")) }

// Returns none for a file that isn't a fixture.
fn mend_file(path: Path, rules: Schema, is_dry_run: Bool) -> Mended? {
  claim if succeeds and not is_dry_run { mend_in_place(path) returned _ }

  if is_dry_run { mend.mend(rules, io.read(path)) } else { mend_in_place(path, rules) }
}

fn mend_in_place(path: Path, rules: Schema) -> Mended? {
  claim io.update.calls.size <= 1
  claim if succeeds { io.update(path) returned _ }

  var outcome: Mended? = none
  io.update(path, contents => {
    // What's saved is the text that was checked against what the file holds, or else just that.
    claim if succeeds {
      if outcome is some(mended) {
        contents == mended.original.bytes
          and result == mended.text.bytes
          and mend.keeps_promises(rules, mended.original, mended.text)
      } else {
        contents == result[..]
      }
    }

    original = contents else fail io.error(path, :missing)
    outcome = mend.mend(rules, original)
    if outcome is some(mended) { copy mended.text.bytes } else { copy original }
  })

  outcome
}

fn mend_and_report(path: Path, rules: Schema, is_dry_run: Bool, edit tally: Tally)
    fails OutputLost {
  name = path.display()
  outcome = mend_file(path, rules, is_dry_run) catch e {
    match e {
      io.Error(failure) => tally.note_failure(failure)
      Refusal(refusal) => {
        tally.need_attention += 1
        warn("{name}: not mended: {refusal.reason}")
      }
    }

    return
  }

  mended = outcome else return warn("{name}: skipped, as it has none of the schema's tables")
  if not mended.additions.is_empty() {
    tally.mended += 1
    changes = if is_dry_run { as_diff(name, mended) } else { as_lines(name, mended) }
    io.write_stdout(changes) catch cause { fail OutputLost { cause } }
  } else if mended.flaws.is_empty() {
    tally.complete += 1
  }

  if not mended.flaws.is_empty() { tally.need_attention += 1 }
  for flaw in mended.flaws { warn("{name}: {flaw.message()}") }
}

// The tabs tell `patch` where a name with spaces ends.
fn as_diff(name: Str, mended: Mended) -> List<u8> {
  shown = printf.replace_control_chars(name)
  concat(["--- {shown}\t\n+++ {shown}\t\n", diff.unified(mended.original, mended.text, 3)])
}

fn as_lines(name: Str, mended: Mended) -> List<u8> {
  lines = mended.additions.map(line => printf.replace_control_chars("{name}: {line}") + "\n")
  lines.join("").into_bytes()
}

fn Tally.note_failure(edit self, failure: io.Error) {
  @failed += 1
  warn(failure.unquoted())
}

fn Tally.summary(self, is_dry_run: Bool) -> Text {
  var summary =
    "{@mended.with_noun("file", "files")} {if is_dry_run { "to mend" } else { "mended" }}"
  summary += ", {@complete} already complete"
  if @need_attention > 0 { summary += ", {@need_attention} in need of attention" }
  if @failed > 0 { summary += ", {@failed} that couldn't be read or saved" }
  summary
}

fn warn(message: Str) { _ = stop(message) }

fn stop(message: Str) -> u8 { io.report(2, "mend: {system.unquoted_line(message)}") }
