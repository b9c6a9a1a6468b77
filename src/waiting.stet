// Which sightings are waiting for an editor.
import ../share/month_day { MonthDay }
import ../share/sighting { status_of }
import ./state { State }

pub spec fn needs_review(db: State, id: Str) -> Bool {
  db.sightings.row(id) is some(saved)
    and db.entries.row(saved.species_id) is some(entry)
    and not entry.seasons.covers(MonthDay(saved.date))
    and saved.verdict != :stray
    and db.hidden_members.row(saved.member_id) is none
}

// They're in the order that they were logged.
pub fn waiting_ids(db: State) -> List<Text> {
  claim every id: Text { result.has(id) == needs_review(db, id) }

  var ids = List<Text>()
  for row in db.sightings.all() {
    saved = row.value()
    if db.is_hidden(saved) { continue }
    if status_of(saved.date, saved.verdict, db.entry_of(saved).seasons) is :waiting {
      ids.push(row.key())
    }
  }

  ids
}
