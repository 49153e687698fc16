// Gives references their defaults.
part of attempt

// Gives a record its defaults before another choice can get in the way. A tied one has to wait, as
// a value of the person's may yet arrive.
fn Attempt.take_defaults(edit self, child: Place) {
  if @outline.defaults.is_empty() { return }
  for field in @draft.missing(child) {
    if field.parent is none or field.default is none or @draft.is_tied(child, field) { continue }
    if not @tactics.order.must_wait(@draft, child, field) {
      _ = @take_default(@draft.need(child, field))
    }
  }
}

// Returns whether the reference was added. It isn't if it has no default, or if that gives way.
// `above` are columns that it's about to be tied to.
fn Attempt.take_default(edit self, need: Need, above: [Column] = []) -> Bool {
  if @outline.defaults.is_empty() { return false }
  for default in @default_parents.usable_defaults(@draft, @draft.ties.group(need.cell()), above) {
    if not @draft.has_room(need, default.value) { continue }
    @default_parents.restart_if_missing(default)
    if not @draft.keeps_ties(need, default.value, :all_values) { continue }

    // It counts as invented, so that it singles out no parent for another record.
    @draft.put(need, default.value, is_invented: true)
    if copy @default_parents.created.get(default.target()) is some(parent) {
      @draft.agenda.release(parent)
    }

    return true
  }

  false
}
