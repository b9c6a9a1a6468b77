// What members do with their own sightings.
import calls { Edit, Seen }
import time
import server/backend { Tx, User }
import server/private_rows { Private }
import ../share/sighting { Report, has_begun }
import ./access
import ./rows { FieldNotes, Sighting }
import ./sighting_rules { daily_limit }
import ./state { State }

// Whether the sighting and its notes are saved just as the report has them.
spec fn is_saved_as(db: State, id: Str, report: Report) -> Bool {
  db.sightings.row(id) is some(saved)
    and db.field_notes.row(id) is some(row)
    and access.contents_of(row) is some(notes)
    and report.species_id == saved.species_id
    and report.date == saved.date
    and report.place == notes.place
    and report.note == notes.note
    and report.is_sensitive == notes.is_sensitive
}

spec fn others_are_unchanged(before: State, after: State, id: Str) -> Bool {
  after.sightings.differs_only_at(before.sightings, id)
    and after.field_notes.differs_only_at(before.field_notes, id)
}

spec fn is_acceptable(db: State, report: Report, now: Moment) -> Bool {
  report.species_id is some(id) and db.entries.row(id) is not none and has_begun(report.date, now)
}

export query own_report(user: User, db: State, id: Text) -> Report {
  claim if succeeds { is_saved_as(db, id, result) }

  report_of(db, user, id, access.own_sighting(db, user, id))
}

export mutation log(_: User, edit db: State, edit tx: Tx, report: Report) -> Text {
  spec logged_today =
    (old db.sightings).rows_with(it => it.logged, (old tx.user_id, time.date(old tx.now)))
  claim succeeds == (is_acceptable(old db, report, tx.now) and logged_today.size() < 500)
  claim if succeeds {
    is_saved_as(db, result, report) and others_are_unchanged(old db, db, result)
  }

  today = time.date(tx.now)
  if db.logged_count(tx.user_id, today) >= daily_limit {
    fail calls.invalid(
      "You've logged {daily_limit} sightings today, so please keep this one until tomorrow."
    )
  }

  id = tx.new_id()
  db.sightings.insert(id, new_sighting(db, tx, report, logged_on: today))
  db.field_notes.insert(id, Private(tx.user_id, notes_in(report)))
  id
}

export mutation correct(
  user: User,
  edit db: State,
  edit tx: Tx,
  id: Text,
  change: Edit<Report>,
) -> Report {
  claim if succeeds { is_saved_as(db, id, result) }

  // A member may make any valid correction to their sighting, from a screen that's up to date.
  claim every was: Report {
    if (old db.sightings).row(id)?.member_id == user.id
        and is_saved_as(old db, id, was)
        and change.over(was) returns typed
        and is_acceptable(old db, typed, tx.now) {
      succeeds and result == typed
    }
  }

  // An old screen can't undo a newer correction, such as one that made the place sensitive.
  claim every was: Report {
    if succeeds and is_saved_as(old db, id, was) { change.over(was) returns _ }
  }

  claim others_are_unchanged(old db, db, id)

  saved = access.own_sighting(db, user, id)
  report = change.over(report_of(db, user, id, saved))
  corrected = new_sighting(db, tx, report, saved.logged_on)

  // An editor's verdict is about the species and the date, so it outlasts a change to the notes.
  if not corrected.has_same_facts(saved) { db.sightings.put(id, corrected) }
  db.field_notes.put(id, Private(tx.user_id, notes_in(report)))
  report
}

export mutation withdraw(user: User, edit db: State, id: Text, seen: Seen<Report>) {
  claim if succeeds { db.sightings.row(id) is none }
  claim if (old db.sightings).row(id)?.member_id == user.id
      and is_saved_as(old db, id, seen.value) {
    succeeds
  }

  claim if succeeds and (old db.sightings).row(id) is not none {
    is_saved_as(old db, id, seen.value)
  }

  claim others_are_unchanged(old db, db, id)

  if not db.sightings.has(id) { return }
  seen.check_unchanged(report_of(db, user, id, access.own_sighting(db, user, id)))
  db.sightings.remove(id)
  db.field_notes.remove(id)
}

fn new_sighting(db: State, tx: Tx, report: Report, logged_on: time.Date?) -> Sighting {
  species_id = report.species_id else fail calls.invalid("Choose a species.", field: "species_id")
  _ = access.entry(db, species_id)
  if not has_begun(report.date, tx.now) {
    fail calls.invalid("That day hasn't come yet.", field: "date")
  }

  Sighting { member_id: tx.user_id, species_id, date: report.date, logged_on }
}

fn notes_in(report: Report) -> FieldNotes {
  FieldNotes { place: report.place, note: report.note, is_sensitive: report.is_sensitive }
}

fn report_of(db: State, user: User, id: Str, saved: Sighting) -> Report {
  proved require db.sightings.row(id)?.member_id == user.id

  notes = access.field_notes(db, user, id) else panic("a member can read their own notes")
  FieldNotes { place, note, is_sensitive } = notes
  Report { species_id: saved.species_id, date: saved.date, place, note, is_sensitive }
}

// Nothing calls this. It proves that the rows that can be saved never reach the panic above.
pub fn own_report_never_panics(db: State, user: User, id: Text) -> Report {
  proved require db.is_valid()
  claim never panics
  claim succeeds == (db.sightings.row(id)?.member_id == user.id)

  own_report(user, db, id)
}
