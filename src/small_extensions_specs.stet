// What the claims about a press mean, and what's true partway through one.
part of small_extensions

// The sighting is saved with these facts, and is waiting for review.
spec fn is_waiting(db: State, facts: Facts) -> Bool {
  waiting.needs_review(db, facts.sighting_id) and facts.still_hold(db)
}

// Its card would say 7 days or fewer.
spec fn is_small(db: State, facts: Facts) -> Bool {
  is_waiting(db, facts)
    and db.entries.row(facts.species_id) is some(entry)
    and entry.seasons.days_needed(facts.date) <= 7
}

spec fn is_covered(db: State, facts: Facts) -> Bool {
  db.entries.row(facts.species_id) is some(entry) and entry.seasons.covers(MonthDay(facts.date))
}

// A species' seasons once the first `count` of these sightings have each had their turn.
spec fn after_turns(seasons: Seasons, species_id: Str, small: [Facts], count: Int) -> Seasons {
  if not (0 < count <= small.size) { return seasons }
  so_far = after_turns(seasons, species_id, small, count - 1)
  facts = small[count - 1]
  if facts.species_id == species_id and not so_far.covers(MonthDay(facts.date)) {
    so_far.extended_to(MonthDay(facts.date))
  } else {
    so_far
  }
}

// `changes` say what those turns do to every entry.
spec fn foretell(changes: Map<Text, Change>, db: State, small: [Facts], count: Int) -> Bool {
  every id: Text {
    if db.entries.row(id) is some(entry) {
      (changes.get(id)?.before else entry.seasons) == entry.seasons
        and identical(
          changes.get(id)?.after else entry.seasons,
          after_turns(entry.seasons, id, small, count),
        )
    }
  }
}

spec fn new_line(before: State, after: State, id: Text, revision: Int) -> SeasonChange? {
  if before.history.row((id, revision)) is none { after.history.row((id, revision)) } else { none }
}

// No entry has come or gone, lost a day, gained a season, or had its words or printed dates
// changed.
spec fn entries_only_grew(before: State, after: State) -> Bool {
  every id: Text {
    if before.entries.row(id) is some(was) {
      after.entries.row(id) is some(now)
        and now.details == was.details
        and now.printed == was.printed
        and now.seasons.includes(was.seasons)
        and now.seasons.list.size <= was.seasons.list.size
    } else {
      after.entries.row(id) is none
    }
  }
}

// The only change to any sighting is that a small one has been accepted.
spec fn only_small_ones_accepted(before: State, after: State) -> Bool {
  every id: Text {
    after.sightings.row(id) == before.sightings.row(id)
      or (before.sightings.row(id) is some(was)
        and is_small(before, Facts(id, was))
        and after.sightings.row(id) == Sighting { ..was, verdict: :accepted })
  }
}

// Each new line is the smallest extension for a sighting that was small before the press. It adds 7
// days at most, and that sighting is now accepted.
spec fn new_lines_are_small(before: State, after: State) -> Bool {
  every id: Text {
    every revision: Int {
      if new_line(before, after, id, revision) is some(line) {
        line.cause is :extension(evidence)
          and is_small(before, Facts {
            sighting_id: evidence.sighting_id,
            species_id: id,
            date: evidence.date,
          })
          and line.after == line.before.extended_to(MonthDay(evidence.date))
          and line.after != line.before
          and line.before.days_needed(evidence.date) <= 7
          and after.sightings.row(evidence.sighting_id)?.verdict == :accepted
      }
    }
  }
}

// ## What `State.rules` asks of the history

spec fn old_lines_are_kept(before: State, after: State) -> Bool {
  every key: (Text, Int) {
    before.history.row(key) is none or identical(after.history.row(key), before.history.row(key))
  }
}

spec fn changed_entries_have_lines(before: State, after: State) -> Bool {
  every id: Text {
    if before.entries.row(id) is some(was) and after.entries.row(id) is some(now) {
      identical(was, now)
        or (was.revision < now.revision
          and new_line(before, after, id, was.revision + 1)?.before == was.seasons
          and new_line(before, after, id, now.revision)?.after == now.seasons)
    }
  }
}

spec fn new_lines_join_up(before: State, after: State, editor_id: Str, made_at: Moment) -> Bool {
  every id: Text {
    every revision: Int {
      if new_line(before, after, id, revision) is some(line) {
        before.entries.row(id) is some(was)
          and after.entries.row(id) is some(now)
          and was.revision < revision <= now.revision
          and (revision - 1 == was.revision
            or new_line(before, after, id, revision - 1)?.after == line.before)
          and (revision == now.revision
            or new_line(before, after, id, revision + 1)?.before == line.after)
          and line.editor_id == editor_id
          and line.made_at == made_at
      }
    }
  }
}

// All of the above hold after each sighting's turn.
spec fn is_partway(before: State, after: State, tx: Tx) -> Bool {
  opaque
  entries_only_grew(before, after)
    and only_small_ones_accepted(before, after)
    and new_lines_are_small(before, after)
    and old_lines_are_kept(before, after)
    and changed_entries_have_lines(before, after)
    and new_lines_join_up(before, after, tx.user_id, tx.now)
    and identical(after.names, before.names)
    and identical(after.field_notes, before.field_notes)
    and identical(after.hidden_members, before.hidden_members)
}
