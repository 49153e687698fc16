// Begins the mending again, in another way, when an attempt is stuck.
part of draft

// How many retries in a row may get no further. Where there are simply too few values, they would
// go on until every record had had a turn.
const max_retries = 10

// Where an attempt was stuck, and how many fields under unique rules were still open.
data Setback { stuck: Stuck, open: Int }

// How an attempt goes about its choices.
data Tactics {
  closes_on_namers: Bool = true,  // whether a circle may close on the record that named a parent
  heeds_defaults: Bool = true,    // whether a record's values are invented around its defaults
  ahead: Set<Column> = Set(),     // those whose defaults go ahead of a record's invented parents
  insists_early: Bool = true,     // whether they go ahead of other records' invented values too
  dropped: List<Demand> = [],     // the records that were stuck when theirs did
}

// What the attempts that were stuck suggest about other tactics.
data Hints { has_steered: Bool = false }

fn with_standings(schema: Schema, written: Tables, tactics: Tactics) -> Completion
    fails Stuck | InDoubt | Clash {
  // A default's parent is supplied first, but only the mending shows whether any record takes it.
  var standings = Standings()
  loop {
    return with_fallbacks(schema, written, standings, tactics) catch Rethink { target, standing } {
      // The others may have been named only for the sake of a parent that's now withheld.
      if standing == :withheld { standings.retain((_, earlier) => earlier == :withheld) }
      standings[target] = standing
      continue
    }
  }
}

fn with_fallbacks(
  schema: Schema,
  written: Tables,
  standings: Standings,
  tactics: Tactics,
) -> Completion {
  var hints = Hints {}
  with_circles(schema, written, standings, tactics, edit hints) catch Stuck(stuck) {
    // Keeping one record's default may take the only values that suit another.
    if not hints.has_steered { fail stuck }
    with_circles(
      schema,
      written,
      standings,
      Tactics { ..tactics, heeds_defaults: false },
      edit hints,
    )
  }
}

fn with_circles(
  schema: Schema,
  written: Tables,
  standings: Standings,
  tactics: Tactics,
  edit hints: Hints,
) -> Completion {
  // Closing one circle on a record that named a parent may take what another circle needs.
  with_retries(schema, written, standings, tactics, edit hints) catch Stuck(_) {
    with_retries(
      schema,
      written,
      standings,
      Tactics { ..tactics, closes_on_namers: false },
      edit hints,
    )
  }
}

fn with_retries(
  schema: Schema,
  written: Tables,
  standings: Standings,
  first_tactics: Tactics,
  edit hints: Hints,
) -> Completion fails Stuck | InDoubt | Clash | Rethink {
  // A record may be stuck only because others took its values, so it gets one turn at going first.
  var favored = List<Stuck>(), furthest: Setback? = none, retries = 0
  var tactics = first_tactics
  loop {
    no_steps = Ties(schema, written)
    defaults = Map.of(schema.defaults(), default => (default.column, default))
    var draft = Draft {
      schema,
      written,
      tactics,
      columns: schema.columns(),
      keys: schema.keys(),
      ties: no_steps,
      standings,
      defaults,
    }

    return draft.attempt(favored.map(stuck => stuck.place())) catch Stuck(stuck) {
      if draft.has_steered { hints.has_steered = true }
      if draft.relent(stuck) is some(milder) {
        tactics = milder
        continue
      }

      var setback = Setback { stuck, open: draft.count_open() }
      if furthest is some(earlier) and earlier.open <= setback.open {
        setback = earlier
        retries += 1
      } else {
        retries = 0
      }

      if favored.has(stuck) or retries == max_retries { fail setback.stuck }
      furthest = setback
      favored.push(stuck)
      continue
    }
  }
}
