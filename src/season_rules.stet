// How a season may change. `State.rules` applies these to every save.
import ../share/month_day { MonthDay }
import ./rows { Cause, Entry, SeasonChange }
import ./state { State }

// A save may add several lines for an entry. `new_lines_are_true` joins the first to the last.
pub fn changes_are_recorded(before: State, after: State) -> Bool {
  after.entries.all_changes(before.entries, (id, old_entry, new_entry) => {
    (some(was), some(now)) = (old_entry, new_entry) else return true
    if was.seasons == now.seasons { return true }
    new_line(before, after, id, was.revision + 1)?.before == was.seasons
      and new_line(before, after, id, now.revision)?.after == now.seasons
  })
}

pub fn only_reprints_shorten(before: State, after: State) -> Bool {
  after.entries.all_changes(before.entries, (id, old_entry, new_entry) => {
    (some(was), some(now)) = (old_entry, new_entry) else return true
    now.seasons.includes(was.seasons)
      or recorded_cause(before, after, id, was, now) is some(:reprint)
  })
}

// A new entry or a reprint has its seasons as its printed dates, and nothing else changes those.
pub fn only_reprints_print(before: State, after: State) -> Bool {
  after.entries.all_changes(before.entries, (id, old_entry, new_entry) => {
    now = new_entry else return true
    if old_entry is some(was)
        and recorded_cause(before, after, id, was, now) is not some(:reprint) {
      now.printed == was.printed
    } else {
      now.printed == now.seasons
    }
  })
}

// A proof starts from any rows at all, so this lets off an entry that was already wrong. None is,
// since every row counts as new when a release first starts.
pub fn printed_days_are_kept(before: State, after: State) -> Bool {
  after.entries.all_changes(before.entries, (_, old_entry, new_entry) => {
    now = new_entry else return true
    now.seasons.includes(now.printed)
      or (old_entry is some(was) and not was.seasons.includes(was.printed))
  })
}

pub fn extensions_are_smallest(before: State, after: State) -> Bool {
  after.history.all_changes(before.history, (_, _, new_change) => {
    change = new_change else return true
    :extension(evidence) = change.cause else return true
    change.after == change.before.extended_to(MonthDay(evidence.date))
  })
}

pub fn new_seasons_are_one_far_day(before: State, after: State) -> Bool {
  after.history.all_changes(before.history, (_, _, new_change) => {
    change = new_change else return true
    :new_season(evidence) = change.cause else return true
    change.before.with_new_season(evidence.date) == change.after
  })
}

// A new line has to be for a change that's being made now, by this editor. An entry's new lines
// lead from its old seasons to its new ones without a break, and only extensions come several at a
// time.
pub fn new_lines_are_true(before: State, after: State, user_id: Str, made_at: Moment) -> Bool {
  after.history.all_changes(before.history, ((id, revision), _, new_change) => {
    change = new_change else return true
    (some(was), some(now)) = (before.entries.get(id), after.entries.get(id)) else return false
    if not (was.revision < revision <= now.revision) { return false }
    (is_first, is_last) = (revision - 1 == was.revision, revision == now.revision)
    previous = if is_first {
      some(was.seasons)
    } else {
      new_line(before, after, id, revision - 1)?.after
    }

    next = if is_last {
      some(now.seasons)
    } else {
      new_line(before, after, id, revision + 1)?.before
    }

    is_extension = change.cause is :extension(_) and change.before != change.after
    previous == change.before
      and next == change.after
      and (is_extension or (is_first and is_last))
      and change.editor_id == user_id
      and change.made_at == made_at
  })
}

pub fn evidence_is_real(before: State, after: State) -> Bool {
  after.history.all_changes(before.history, ((species_id, _), _, new_change) => {
    change = new_change else return true
    evidence = change.cause.evidence() else return true
    saved = before.sightings.get(evidence.sighting_id) else return false
    saved.species_id == species_id and saved.date == evidence.date and saved.verdict is not :stray
  })
}

// The reason in the line that this change added to the history, if that has the right seasons.
fn recorded_cause(before: State, after: State, id: Str, was: Entry, now: Entry) -> Cause? {
  change = try new_line(before, after, id, now.revision)
  if change.before == was.seasons and change.after == now.seasons { change.cause } else { none }
}

fn new_line(before: State, after: State, id: Str, revision: Int) -> SeasonChange? {
  if before.history.has((id, revision)) { none } else { after.history.get((id, revision)) }
}
