// Counts the defaults that a finished draft has lost, so that retries.stet can try for fewer.
import ../fixture { Cell, Place }
import ../schema { Column }
import ./default_parents { DefaultParents }
import ./draft { Draft }

// How many defaults were lost. An earlier count outweighs the later ones.
pub data Cost {
  of_written: Int = 0,
  withheld: Int,  // those that no record could take, though one was about to
  of_created: Int = 0,
  of_default_parents: Int = 0,  // these matter least, as they're there to suit the others
}

pub Cost is Ordered

// `at_stake` has the columns whose defaults might have done better by going ahead.
pub data Losses { cost: Cost, at_stake: Set<Column> = Set() }

pub fn count(draft: Draft, default_parents: DefaultParents) -> Losses {
  withheld = default_parents.decisions.count((_, decision) => decision == :withhold)
  var losses = Losses { cost: Cost { withheld } }
  for column in draft.survey.columns {
    indexes = losers(draft, column)
    if indexes.is_empty() { continue }
    for index in indexes {
      place = Place { table: column.table, index }
      if draft.is_written(place) {
        losses.cost.of_written += 1
      } else if default_parents.has(place) {
        losses.cost.of_default_parents += 1
      } else {
        losses.cost.of_created += 1
      }
    }

    losses.at_stake.extend(at_stake_with(draft, column))
  }

  losses
}

// The records that lacked this field and got no copy, each once for every default that it missed.
// Those are the field's own and its parents', unless one that's earlier in the schema was taken.
fn losers(draft: Draft, column: Column) -> List<Size> {
  field = draft.schema.field(column)
  nearby = [column] + draft.schema.ties.filter(tie => tie.child == column).map(tie => tie.parent)
  if nearby.all(near => draft.schema.field(near).default is none) { return [] }
  defaults = draft.survey.defaults_among(draft.schema.tied_with(column))
  var indexes = List<Size>()
  for index, record in draft.sheets[column.table].records {
    cell = Cell(column, index)
    if draft.ties.is_written(cell.place, cell.field) or draft.ties.is_copy(cell) { continue }
    identity = record.identity(field) else continue
    for (owner, default) in defaults {
      if field.kind.identity(default) == identity { break }
      if nearby.has(owner) { indexes.push(index) }
    }
  }

  indexes
}

// The columns that should go ahead, now that this one has lost a default. There are none if only
// the person's values can have been in the way. Otherwise they include the defaults that compete
// with it, so that it doesn't win at their expense.
fn at_stake_with(draft: Draft, column: Column) -> List<Column> {
  sheet = draft.sheets[column.table]
  field = draft.schema.field(column)
  paired = sheet.table.fields.values().filter(other => sheet.table.has_rule_on_both(field, other))
  is_at_stake = draft.schema.is_tied(column)
    or draft.schema.carries_tie(column)
    or paired.any(other => other != field and sheet.has_invented(other.name))
  if not is_at_stake { return [] }
  rivals = paired
    .filter(other => other.default is not none)
    .map(other => Column { ..column, field: other.name })
  (rivals + [column]).flat_map(rival => draft.schema.tied_with(rival))
}
