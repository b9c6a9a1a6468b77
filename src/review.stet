// What editors decide about the sightings that fall outside their seasons.
import calls { Seen }
import time
import server/backend { Staff, Tx }
import ../share/month_day { MonthDay }
import ../share/season { Season }
import ./access
import ./rows { Evidence, Sighting }
import ./state { State }

// What a decision rests on. The season isn't part of it, since that may grow harmlessly.
pub data Facts { sighting_id: Text, species_id: Text, date: time.Date }

pub fn Facts.new(id: Str, saved: Sighting) -> Facts {
  Facts { sighting_id: id, species_id: saved.species_id, date: saved.date }
}

// `shown` is the season that the editor saw. It only limits what's added, and is never saved.
// Returns the season as it now is.
export mutation accept(
  _: Staff,
  edit db: State,
  edit tx: Tx,
  seen: Seen<Facts>,
  shown: Season,
) -> Season {
  // Whatever the screen showed, no entry loses a day of its season.
  claim every id: Text {
    if (old db.entries).row(id) is some(was) {
      db.entries.row(id) is some(now) and now.season.includes(was.season)
    }
  }

  Facts { sighting_id, species_id, date } = seen.value
  saved = unchanged_sighting(db, seen)
  entry = access.entry(db, species_id)
  if entry.season.covers(MonthDay(date)) { return entry.season }
  if saved.verdict is :stray {
    fail calls.invalid("That sighting has just been marked as a stray.")
  }

  season = entry.season.accepting(MonthDay(date), shown)
    else fail calls.invalid("The season has changed, so this needs a different extension.")
  db.change_season(tx, species_id, entry, season, :extension(Evidence { sighting_id, date }))
  db.sightings.put(sighting_id, Sighting { ..saved, verdict: :accepted })
  season
}

export mutation mark_stray(_: Staff, edit db: State, seen: Seen<Facts>) {
  claim identical(db.entries, old db.entries)

  saved = unchanged_sighting(db, seen)
  if access.entry(db, saved.species_id).season.covers(MonthDay(saved.date)) {
    fail calls.invalid("The season now covers that sighting, so it isn't a stray.")
  }

  db.sightings.put(seen.value.sighting_id, Sighting { ..saved, verdict: :stray })
}

// Puts a stray back for review.
export mutation reopen(_: Staff, edit db: State, id: Text) {
  saved = access.sighting(db, id)
  if saved.verdict is :stray {
    db.sightings.put(id, Sighting { ..saved, verdict: :undecided })
  }
}

fn unchanged_sighting(db: State, seen: Seen<Facts>) -> Sighting {
  id = seen.value.sighting_id
  saved = access.sighting(db, id)
  seen.check_unchanged(
    Facts(id, saved),
    message: "That sighting has been corrected. Have another look.",
  )
  saved
}
