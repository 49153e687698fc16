// The promise that tied values agree, and a check of it that runs before any file is saved. It
// looks at the mended records directly, and not at the pairs that the report and other audits use.
import ../schema { Column, Tie }
import ./change { Change }

pub spec fn keeps_promises(change: Change) -> Bool {
  opaque

  every tie in change.schema.ties { holds(change, tie) }
}

spec fn holds(change: Change, tie: Tie) -> Bool {
  opaque

  every child in 0..change.now(tie.child.table).size {
    every parent in 0..change.now(tie.key.table).size {
      if named_by(change, tie, child) is some(key) and key_in(change, tie, parent) == key {
        agree_or_were_written(change, tie, child, parent)
      }
    }
  }
}

// Values that fit their type may differ only if the person wrote both, and the reference too.
fn agree_or_were_written(change: Change, tie: Tie, child: Size, parent: Size) -> Bool {
  own = sound_value(change, tie.child, child) else return true
  other = sound_value(change, tie.parent, parent) else return true
  own == other
    or (change.is_written(tie.child.table, child, tie.child.field)
      and change.is_written(tie.reference.table, child, tie.reference.field)
      and change.is_written(tie.parent.table, parent, tie.parent.field))
}

fn named_by(change: Change, tie: Tie, child: Size) -> Text? {
  sound_value(change, tie.reference, child)
}

fn key_in(change: Change, tie: Tie, parent: Size) -> Text? {
  change.now(tie.key.table)[parent].identity(change.schema.field(tie.key))
}

// No tie applies to a marked record.
fn sound_value(change: Change, column: Column, index: Size) -> Text? {
  record = change.now(column.table)[index]
  if record.is_marked(change.schema) { return none }
  record.sound_identity(change.schema.field(column))
}

pub fn passes(change: Change) -> Bool {
  claim if result { keeps_promises(change) }

  change.schema.ties.all(tie => check_tie(change, tie))
}

fn check_tie(change: Change, tie: Tie) -> Bool {
  claim if result { holds(change, tie) }

  var by_key = Map<Text, List<Size>>()
  for parent in 0..change.now(tie.key.table).size {
    invariant every earlier in 0..parent {
      if key_in(change, tie, earlier) is some(key) {
        by_key.get(key) is some(parents) and parents.has(earlier)
      }
    }

    if key_in(change, tie, parent) is some(key) { by_key.get_or_insert(key, []).push(parent) }
  }

  for child in 0..change.now(tie.child.table).size {
    key = named_by(change, tie, child) else continue
    parents = by_key.get(key) else continue
    if not parents.all(parent => agree_or_were_written(change, tie, child, parent)) { return false }
  }

  true
}
