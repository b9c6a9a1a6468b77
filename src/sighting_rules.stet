// How a sighting may change. `State.rules` and `State.invariants` apply these to every save.
import time
import ../share/sighting { has_begun }
import ./state { State }

pub fn only_own_change(before: State, after: State, user_id: Str) -> Bool {
  after.sightings.all_changes(before.sightings, (_, old_row, new_row) => {
    if (old_row, new_row) is (some(was), some(now)) and was.has_same_facts(now) { return true }
    (old_row is none or old_row?.member_id == user_id)
      and (new_row is none or new_row?.member_id == user_id)
  })
}

pub fn only_own_notes_change(before: State, after: State, user_id: Str) -> Bool {
  after.field_notes.all_changes(before.field_notes, (id, _, notes) => {
    author_id = after.sightings.get(id)?.member_id else before.sightings.get(id)?.member_id
    author_id == user_id and (notes is none or notes?.owner == user_id)
  })
}

// Only an editor changes a verdict, and a sighting that's new or corrected has none.
pub fn verdicts_are_sound(before: State, after: State, is_editor: Bool) -> Bool {
  after.sightings.all_changes(before.sightings, (_, old_row, new_row) => {
    now = new_row else return true
    if old_row is some(was) and was.has_same_facts(now) {
      was.verdict == now.verdict or is_editor
    } else {
      now.verdict is :undecided
    }
  })
}

pub fn hidden_ones_are_not_decided(before: State, after: State) -> Bool {
  keep_verdicts = after.sightings.all_changes(before.sightings, (_, old_row, new_row) => {
    (some(was), some(now)) = (old_row, new_row) else return true
    was.verdict == now.verdict or not was.has_same_facts(now) or not before.is_hidden(was)
  })

  change_no_season = after.history.all_changes(before.history, (_, _, new_change) => {
    evidence = new_change?.cause.evidence() else return true
    not (before.sightings.get(evidence.sighting_id) is some(saved) and before.is_hidden(saved))
  })

  keep_verdicts and change_no_season
}

pub fn dates_have_begun(before: State, after: State, now: Moment) -> Bool {
  after.sightings.all_new_values(before.sightings, row => row.date, date => has_begun(date, now))
}

// Anyone may join, and nobody else can remove their sightings, so one account mustn't be able to
// fill the server.
pub const daily_limit = 500

pub fn are_within_daily_limit(before: State, after: State, today: time.Date) -> Bool {
  after.sightings.all_changes(before.sightings, (_, old_row, new_row) => {
    now = new_row else return true
    if old_row is some(was) { return now.logged_on == was.logged_on }
    now.logged_on == today and after.logged_count(now.member_id, today) <= daily_limit
  })
}

pub fn all_have_entries(before: State, after: State) -> Bool {
  State { entries, sightings, .. } = after
  new_ones_do =
    sightings.all_new_values(before.sightings, row => row.species_id, id => entries.has(id))
  none_are_left = entries.all_changes(before.entries, (id, _, _) => {
    entries.has(id) or not after.has_shown_or_hidden_sightings(id)
  })

  new_ones_do and none_are_left
}

// A proof starts from any rows at all, so this lets off a sighting that was already wrong. None is,
// since every row counts as new when a release first starts.
pub fn all_have_notes(before: State, after: State) -> Bool {
  after.sightings.all_changes(before.sightings, (id, _, _) => notes_still_match(before, after, id))
    and after.field_notes.all_changes(
      before.field_notes,
      (id, _, _) => notes_still_match(before, after, id),
    )
}

fn notes_still_match(before: State, after: State, id: Str) -> Bool {
  notes_match(after, id) or not notes_match(before, id)
}

fn notes_match(db: State, id: Str) -> Bool {
  db.sightings.get(id)?.member_id == db.field_notes.get(id)?.owner
}
