// All the audits that a mended text has to pass before it's saved. In each, `keeps_promises` says
// what's promised, and `passes` is the check that's proved to imply it. None uses the mending's
// code. These are the rules of NOTES.md, and where each is checked:
//
//  1  what was written is kept      text_audit for the text, value_audit for the values, and
//                                   splice.only_adds, which is proved of layout.write
//  2  marked records                value_audit and text_audit that they're unchanged, and
//                                   parent_audit and default_audit that they aren't made parents
//  3  references find a parent      value_audit for added ones, reference_audit for written ones
//  4  unique rules                  value_audit
//  5  nothing is lacking            value_audit
//  6  which parent is picked        parent_audit, and default_audit for a reference's default
//  7  a whole file or none          no audit: main.stet has claims on what's written, and tests
//  8  the order of fields           order_audit
//  9  no guess at who has a key     doubt_audit
// 10  nothing needless              need_audit
// 11  the grounds for a refusal     refusal_audit, which mend.stet asks when the mending gives up
// 12  tied values agree             tie_audit
// 13  no default is lost in vain    default_audit in part, for an untied reference, and else tests
import ../fixture { Tables }
import ../schema { Schema }
import ./change { Change }
import ./default_audit
import ./doubt_audit
import ./need_audit
import ./order_audit
import ./parent_audit
import ./reference_audit
import ./text_audit { Version }
import ./tie_audit
import ./trails { Trails }
import ./value_audit

pub spec fn keeps_promises(schema: Schema, before: Version, after: Version) -> Bool {
  opaque

  value_audit.keeps_promises(schema, before.file.tables, after.file.tables)
    and relates_soundly(schema, before.file.tables, after.file.tables)
    and order_audit.keeps_promises(before.file.tables, after.file.tables)
    and text_audit.keeps_promises(schema, before, after)
}

spec fn relates_soundly(schema: Schema, before: Tables, after: Tables) -> Bool {
  opaque

  change = Change(schema, before, after)
  reference_audit.keeps_promises(change)
    and parent_audit.keeps_promises(change)
    and default_audit.keeps_promises(change)
    and doubt_audit.keeps_promises(change)
    and tie_audit.keeps_promises(change)
    and need_audit.keeps_promises(change)
}

pub fn passes(schema: Schema, before: Version, after: Version) -> Bool {
  claim if result { keeps_promises(schema, before, after) }

  value_audit.passes(schema, before.file.tables, after.file.tables)
    and check_relations(schema, before.file.tables, after.file.tables)
    and order_audit.passes(before.file.tables, after.file.tables)
    and text_audit.passes(schema, before, after)
}

fn check_relations(schema: Schema, before: Tables, after: Tables) -> Bool {
  claim if result { relates_soundly(schema, before, after) }

  change = Change(schema, before, after)
  trails = Trails(change)
  reference_audit.passes(change)
    and parent_audit.passes(change, trails)
    and default_audit.passes(change)
    and doubt_audit.passes(change)
    and tie_audit.passes(change)
    and need_audit.passes(change, trails)
}
