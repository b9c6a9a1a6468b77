// A request has a limit on its memory, so a list mustn't copy all that the club has written. These
// tests are a small model of that: the notes take 7 MB, and a request gets 2 MB.
import tasks
import extra/data_table { Query }
import server/backend
import server/private_rows { Private }
import ../share/season { date }
import ../share/seasons { during }
import ../share/species { Details }
import ./guide
import ./logbook { Scope }
import ./records
import ./rows { Entry, FieldNotes, Sighting }
import ./state { State }
import ./waiting

const sighting_count = 3_000
const request_limits: tasks.Limits = tasks.Limits { memory: 2 << 20 }

// Every other sighting is a stray, and the rest are waiting for review.
fn wordy_club() -> State {
  seasons = during("05-01..08-15")
  details = Details { name: "Swift", description: "🐦".repeat(2_000) }
  notes = FieldNotes { place: "🐦".repeat(80), note: "🐦".repeat(500), is_sensitive: false }
  var db = State {}
  db.entries.insert("swift", Entry { details, printed: seasons, seasons })
  for i in 0..sighting_count {
    seen = Sighting { member_id: "ann", species_id: "swift", date: date("2026-04-20") }
    db.sightings.insert("{i}", if i % 2 == 0 { seen } else { Sighting { ..seen, verdict: :stray } })
    db.field_notes.insert("{i}", Private("ann", notes))
  }

  db
}

test "the logbook opens when the notes are larger than a request's memory" {
  (db, ann) = (wordy_club(), backend.fake_user("ann"))
  first = tasks.isolated(limits: request_limits, () => logbook.page(ann, db, :everyone, Query {}))
  expect first.total == sighting_count and first.rows.size == 25
}

test "every view of the logbook opens within that limit, whether or not its search matches" {
  scope: Scope = each(:everyone, :mine, :strays, :species("swift"))
  query = Query { search: each("", "🐦", "dodo"), sort: each("date", "-species"), page: 40 }
  (db, ann) = (wordy_club(), backend.fake_user("ann"))
  found = tasks.isolated(limits: request_limits, () => logbook.page(ann, db, scope, query))
  in_scope = if scope is :strays { sighting_count / 2 } else { sighting_count }
  expect found.total == if query.search == "dodo" { 0 } else { in_scope }
}

test "the guide and its entries open within the same limit" {
  db = wordy_club()
  counts = tasks.isolated(limits: request_limits, () => [
    guide.list(none, db)[0].sighting_count,
    guide.one(none, db, "swift").sighting_count,
    records.of_species(none, db, "swift").marks.sum(it => it.count),
  ])
  expect counts.all(it => it == sighting_count)
}

test "the queue is found when the notes are larger than a request's memory" {
  db = wordy_club()
  expect tasks.isolated(limits: request_limits, () => waiting.waiting_ids(db).size) == 1_500
}
