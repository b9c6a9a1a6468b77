// A request has a limit on its memory, so a list mustn't copy all that the club has written. These
// tests are a small model of that: the notes take 7 MB, and a request gets 2 MB.
import tasks
import extra/data_table { Query }
import server/backend { User }
import server/private_rows { Private }
import ../share/season { between, date }
import ../share/species { Details }
import ./logbook
import ./rows { Entry, FieldNotes, Sighting }
import ./state { State }

const sighting_count = 3_000
const request_limits: tasks.Limits = tasks.Limits { memory: 2 << 20 }

fn wordy_club() -> State {
  season = between("05-01", "08-15")
  details = Details { name: "Swift", description: "🐦".repeat(2_000) }
  notes = FieldNotes { place: "🐦".repeat(80), note: "🐦".repeat(500), is_sensitive: false }
  var db = State {}
  db.entries.insert("swift", Entry { details, printed: season, season })
  for i in 0..sighting_count {
    seen = Sighting { member_id: "ann", species_id: "swift", date: date("2026-04-20") }
    db.sightings.insert("{i}", if i % 2 == 0 { seen } else { Sighting { ..seen, verdict: :stray } })
    db.field_notes.insert("{i}", Private("ann", notes))
  }

  db
}

test "the logbook opens when the notes are larger than a request's memory" {
  (db, ann) = (wordy_club(), backend.fake_user("ann"))
  first = tasks.isolated(limits: request_limits, () => logbook.page(ann, db, :everyone, Query {}))
  expect first.total == sighting_count and first.rows.size == 25
}
