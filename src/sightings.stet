// What members do with their own sightings.
import calls { Edit, Seen }
import server/backend { Tx, User }
import server/private_rows { Private }
import ../share/sighting { Report, has_begun }
import ./access
import ./rows { FieldNotes, Sighting }
import ./state { State }

export query own_report(user: User, db: State, id: Text) -> Report {
  report_of(db, user, id, access.own_sighting(db, user, id))
}

export mutation log(_: User, edit db: State, edit tx: Tx, report: Report) -> Text {
  id = tx.new_id()
  db.sightings.insert(id, new_sighting(db, tx, report))
  db.field_notes.insert(id, Private(tx.user_id, notes_in(report)))
  id
}

export mutation correct(
  user: User,
  edit db: State,
  edit tx: Tx,
  id: Text,
  change: Edit<Report>,
) -> Report {
  saved = access.own_sighting(db, user, id)
  report = change.over(report_of(db, user, id, saved))
  corrected = new_sighting(db, tx, report)

  // An editor's verdict is about the species and the date, so it outlasts a change to the notes.
  if not corrected.has_same_facts(saved) { db.sightings.put(id, corrected) }
  db.field_notes.put(id, Private(tx.user_id, notes_in(report)))
  report
}

export mutation withdraw(user: User, edit db: State, id: Text, seen: Seen<Report>) {
  if not db.sightings.has(id) { return }
  seen.check_unchanged(report_of(db, user, id, access.own_sighting(db, user, id)))
  db.sightings.remove(id)
  db.field_notes.remove(id)
}

fn new_sighting(db: State, tx: Tx, report: Report) -> Sighting {
  species_id = report.species_id else fail calls.invalid("Choose a species.", field: "species_id")
  _ = access.entry(db, species_id)
  if not has_begun(report.date, tx.now) {
    fail calls.invalid("That day hasn't come yet.", field: "date")
  }

  Sighting { member_id: tx.user_id, species_id, date: report.date }
}

fn notes_in(report: Report) -> FieldNotes {
  FieldNotes { place: report.place, note: report.note, is_sensitive: report.is_sensitive }
}

fn report_of(db: State, user: User, id: Str, saved: Sighting) -> Report {
  proved require db.sightings.row(id)?.member_id == user.id

  notes = access.field_notes(db, user, id) else panic("a member can read their own notes")
  FieldNotes { place, note, is_sensitive } = notes
  Report { species_id: saved.species_id, date: saved.date, place, note, is_sensitive }
}

// Nothing calls this. It proves that the rows that can be saved never reach the panic above.
pub fn own_report_never_panics(db: State, user: User, id: Text) -> Report {
  proved require db.is_valid()
  claim never panics
  claim succeeds == (db.sightings.row(id)?.member_id == user.id)

  own_report(user, db, id)
}
