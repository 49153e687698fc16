// The way into the mending. Most files take one attempt, and this is all that's tried on the rest.
// Each attempt begins again from what was written. There are four loops, each inside the last:
//
// 1. `complete` mends the file. If defaults were lost to invented values, it mends it again with
//    those going ahead, all together and then one at a time, and keeps what loses fewest.
// 2. `decide_default_parents` begins again whenever an attempt finds that a default's parent has
//    to be created, or mustn't be.
// 3. `try_fallbacks` goes down a fixed list. Each line waives some preferences, and is tried only
//    if an attempt that was stuck gave reason to suspect them.
// 4. `retry` keeps to one line of that list. It corrects the tactics where it may, and otherwise
//    lets the record that was stuck go first.
//
// The comment on each says why it ends. Only an attempt that's Stuck leads to a fallback or a
// retry, since InDoubt and Clash are faults in what was written.
import ../fixture { Tables }
import ../schema { Column, Schema }
import ./attempt { Attempt, Completion }
import ./default_parents { Decisions, Restart }
import ./draft { Stuck }
import ./named_parents { InDoubt }
import ./survey { Survey }
import ./tactics { Preference, Tactics }
import ./ties { Clash }

// Returns the records with all that they lack. Only the mending shows which defaults are lost, so
// a file that loses none is mended just once.
pub fn complete(schema: Schema, written: Tables) -> Tables fails Stuck | InDoubt | Clash {
  survey = Survey(schema, written)
  var best = decide_default_parents(survey, Tactics {})

  // Letting some defaults go ahead may put others at stake. It ends, as each round adds a column.
  var together: Completion? = none
  loop {
    latest = together else best
    together = mend_again(survey, latest.tactics, latest.losses.at_stake) else break
  }

  if together is some(again) and again.losses.cost <= best.losses.cost {
    return if again.losses.cost < best.losses.cost { again.tables } else { best.tables }
  }

  // One default that does harm by going ahead mustn't spoil it for the others. Each gets one turn.
  var left = copy best.losses.at_stake
  while left.keys().first() is some(column) {
    tied = Set.of(schema.tied_with(column))
    left.remove_all(tied)
    again = mend_again(survey, best.tactics, tied) else continue
    if again.losses.cost < best.losses.cost { best = again }
  }

  best.tables
}

// Mends the file with the defaults of these columns going ahead too. Returns none if they do
// already, or if the file would be refused, which no default is worth.
fn mend_again(survey: Survey, earlier: Tactics, columns: Set<Column>) -> Completion? {
  if earlier.priority.columns.has_all(columns) { return none }
  decide_default_parents(survey, earlier.with_defaults_ahead(columns)) catch _ { return none }
}

// A default's parent is created first, but only the mending shows whether any record takes it.
// It ends, since a parent that's withheld stays so, and until then each round creates one more.
fn decide_default_parents(survey: Survey, tactics: Tactics) -> Completion
    fails Stuck | InDoubt | Clash {
  var decisions = Decisions()
  loop {
    return try_fallbacks(survey, decisions, tactics) catch Restart { target, decision } {
      // The others may have been created only for the sake of a parent that's now withheld.
      if decision == :withhold { decisions.retain((_, earlier) => earlier == :withhold) }
      decisions[target] = decision
      continue
    }
  }
}

// The preferences to waive, in the order that they're tried.
const fallbacks: List<List<Preference>> = [
  [],
  [:closing_on_namers],
  [:inventing_around_defaults],
  [:inventing_around_defaults, :closing_on_namers],
  [:schema_order],
  [:schema_order, :closing_on_namers],
]

// The preferences that may be why attempts were stuck.
data Suspects { ever: Set<Preference> = Set(), since_correction: Set<Preference> = Set() }

// Returns the answer of the first fallback that isn't stuck. It ends with the list.
fn try_fallbacks(survey: Survey, decisions: Decisions, usual: Tactics) -> Completion
    fails Stuck | InDoubt | Clash | Restart {
  var suspects = Suspects {}, latest: Stuck? = none, in_schema_order: Stuck? = none
  for waived in fallbacks {
    if waived.any(it => not suspects.ever.has(it) or not usual.prefers(it)) { continue }
    return retry(survey, decisions, usual.waiving(waived), edit suspects) catch Stuck(stuck) {
      latest = stuck
      if not waived.has(:schema_order) { in_schema_order = stuck }
      continue
    }
  }

  // If correcting the order of references led on to something else, that's the real obstacle.
  obstacle = if suspects.since_correction.has(:schema_order) { in_schema_order } else { latest }
  fail obstacle else panic("the first line is always tried")
}

// How many retries in a row may get no further. Where there are simply too few values, they would
// go on until every record had had a turn.
const max_retries = 10

// Where an attempt was stuck, and how many fields under unique rules were still open.
data Setback { stuck: Stuck, open: Int }

// Fails with the obstacle of the attempt that got furthest. It ends, since each correction can be
// made only once, and between them the attempts have to keep leaving fewer fields open.
fn retry(
  survey: Survey,
  decisions: Decisions,
  first: Tactics,
  edit suspects: Suspects,
) -> Completion fails Stuck | InDoubt | Clash | Restart {
  var tactics = first, favored = List<Stuck>(), furthest: Setback? = none, retries = 0
  loop {
    var attempt = Attempt(survey, decisions, tactics)
    return attempt.run(favored.map(stuck => stuck.cell.place)) catch Stuck(stuck) {
      found = attempt.suspects(stuck)
      suspects.ever.extend(found)
      suspects.since_correction.extend(found)
      if attempt.corrected_tactics(stuck) is some(corrected) {
        (tactics, favored, furthest) = (corrected, [], none)
        suspects.since_correction.clear()
        continue
      }

      var setback = Setback { stuck, open: attempt.draft.count_open() }
      if furthest is some(earlier) and earlier.open <= setback.open {
        setback = earlier
        retries += 1
      } else {
        retries = 0
      }

      // A record may be stuck only because others took its values, so it gets one turn at going
      // first.
      if favored.has(stuck) or retries == max_retries { fail setback.stuck }
      furthest = setback
      favored.push(stuck)
      continue
    }
  }
}
