// What editors decide about the sightings that fall outside their seasons.
import calls { Seen }
import time
import server/backend { Staff, Tx }
import ../share/month_day { MonthDay }
import ../share/seasons { Seasons, most_seasons, usual_days }
import ./access
import ./rows { Evidence, Sighting }
import ./state { State }

// What a decision rests on. The seasons aren't part of it, since they may grow harmlessly.
pub data Facts { sighting_id: Text, species_id: Text, date: time.Date }

pub fn Facts.new(id: Str, saved: Sighting) -> Facts {
  Facts { sighting_id: id, species_id: saved.species_id, date: saved.date }
}

// The sighting isn't withdrawn or hidden, and has the species and the date that the editor saw.
pub spec fn Facts.still_hold(self, db: State) -> Bool {
  db.sightings.row(@sighting_id) is some(saved)
    and saved.species_id == @species_id
    and saved.date == @date
    and db.hidden_members.row(saved.member_id) is none
}

pub spec fn may_accept(db: State, facts: Facts, shown: Seasons) -> Bool {
  entry = db.entries.row(facts.species_id) else return false
  day = MonthDay(facts.date)
  is_stray =
    db.sightings.row(facts.sighting_id)?.verdict == :stray and not entry.seasons.covers(day)
  facts.still_hold(db) and not is_stray and every other: MonthDay {
    if entry.seasons.would_add(day, other) { shown.would_add(day, other) }
  }
}

// `shown` is the seasons that the editor saw. It only limits what's added, and is never saved.
// Returns the seasons as they now are.
export mutation accept(
  _: Staff,
  edit db: State,
  edit tx: Tx,
  seen: Seen<Facts>,
  shown: Seasons,
) -> Seasons {
  // Whatever the screen showed, no entry loses a day of its seasons.
  claim every id: Text {
    if (old db.entries).row(id) is some(was) {
      db.entries.row(id) is some(now) and now.seasons.includes(was.seasons)
    }
  }

  spec facts = seen.value
  spec day = MonthDay(facts.date)
  claim succeeds == may_accept(old db, facts, shown)

  // The seasons then cover the sighting, and have gained only days that the editor was shown.
  claim if succeeds {
    (old db.entries).row(facts.species_id) is some(was)
      and db.entries.row(facts.species_id) is some(now)
      and now.details == was.details
      and now.printed == was.printed
      and now.seasons == result
      and result == was.seasons.extended_to(day)
      and result.covers(day)
      and every other: MonthDay {
        if result.covers(other) and not was.seasons.covers(other) { shown.would_add(day, other) }
      }
  }

  // If a season has grown, the history names the sighting, which is marked as accepted.
  // Otherwise nothing is saved.
  claim if succeeds
      and (old db.entries).row(facts.species_id) is some(was)
      and result != was.seasons {
    db.history.row((facts.species_id, was.revision + 1))?.cause
        == :extension(Evidence { sighting_id: facts.sighting_id, date: facts.date })
      and db.sightings.row(facts.sighting_id)?.verdict == :accepted
  } else {
    identical(db, old db)
  }

  claim db.entries.differs_only_at(old db.entries, facts.species_id)
  claim db.sightings.differs_only_at(old db.sightings, facts.sighting_id)

  Facts { sighting_id, species_id, date } = seen.value
  saved = unchanged_sighting(db, seen)
  entry = access.entry(db, species_id)
  if entry.seasons.covers(MonthDay(date)) { return entry.seasons }
  check_is_not_stray(saved)
  seasons = entry.seasons.accepting(MonthDay(date), shown)
    else fail calls.invalid("The season has changed, so this needs a different extension.")
  db.change_season(tx, species_id, entry, seasons, :extension(Evidence { sighting_id, date }))
  db.sightings.put(sighting_id, Sighting { ..saved, verdict: :accepted })
  seasons
}

spec fn may_start_season(db: State, facts: Facts) -> Bool {
  entry = db.entries.row(facts.species_id) else return false
  is_offered = db.sightings.row(facts.sighting_id)?.verdict != :stray
    and entry.seasons.with_new_season(facts.date) is not none
  facts.still_hold(db) and (entry.seasons.covers(MonthDay(facts.date)) or is_offered)
}

// Adds a season of just the sighting's day, and returns the seasons as they now are.
export mutation start_season(_: Staff, edit db: State, edit tx: Tx, seen: Seen<Facts>) -> Seasons {
  // However old the screen, no entry loses a day of its seasons.
  claim every id: Text {
    if (old db.entries).row(id) is some(was) {
      db.entries.row(id) is some(now) and now.seasons.includes(was.seasons)
    }
  }

  spec facts = seen.value
  claim succeeds == may_start_season(old db, facts)

  // The seasons then cover the sighting, and have gained no other day.
  claim if succeeds {
    (old db.entries).row(facts.species_id) is some(was)
      and db.entries.row(facts.species_id) is some(now)
      and now.details == was.details
      and now.printed == was.printed
      and now.seasons == result
      and every other: MonthDay {
        result.covers(other) == (was.seasons.covers(other) or other == MonthDay(facts.date))
      }
  }

  // If it wasn't covered, there's one more season, and the history names the sighting, which is
  // marked as accepted. Otherwise nothing is saved.
  claim if succeeds
      and (old db.entries).row(facts.species_id) is some(was)
      and not was.seasons.covers(MonthDay(facts.date)) {
    result.list.size == was.seasons.list.size + 1
      and db.history.row((facts.species_id, was.revision + 1))?.cause
        == :new_season(Evidence { sighting_id: facts.sighting_id, date: facts.date })
      and db.sightings.row(facts.sighting_id)?.verdict == :accepted
  } else {
    identical(db, old db)
  }

  claim db.entries.differs_only_at(old db.entries, facts.species_id)
  claim db.sightings.differs_only_at(old db.sightings, facts.sighting_id)

  Facts { sighting_id, species_id, date } = seen.value
  saved = unchanged_sighting(db, seen)
  entry = access.entry(db, species_id)
  if entry.seasons.covers(MonthDay(date)) { return entry.seasons }
  check_is_not_stray(saved)
  seasons = entry.seasons.with_new_season(date) else fail calls.invalid(
    if entry.seasons.list.size == most_seasons {
      "That species already has three seasons, so it can't have another."
    } else {
      "That sighting is within {usual_days} days of a season, so it can't start a new one."
    }
  )
  db.change_season(tx, species_id, entry, seasons, :new_season(Evidence { sighting_id, date }))
  db.sightings.put(sighting_id, Sighting { ..saved, verdict: :accepted })
  seasons
}

export mutation mark_stray(_: Staff, edit db: State, seen: Seen<Facts>) {
  claim identical(db.entries, old db.entries)

  spec facts = seen.value
  spec is_out_of_season = (old db.entries).row(facts.species_id) is some(entry)
    and not entry.seasons.covers(MonthDay(facts.date))
  claim succeeds == (facts.still_hold(old db) and is_out_of_season)
  claim if succeeds { db.sightings.row(facts.sighting_id)?.verdict == :stray }
  claim db.sightings.differs_only_at(old db.sightings, facts.sighting_id)

  saved = unchanged_sighting(db, seen)
  if access.entry(db, saved.species_id).seasons.covers(MonthDay(saved.date)) {
    fail calls.invalid("The season now covers that sighting, so it isn't a stray.")
  }

  db.sightings.put(seen.value.sighting_id, Sighting { ..saved, verdict: :stray })
}

// Puts a stray back for review.
export mutation reopen(_: Staff, edit db: State, seen: Seen<Facts>) {
  spec id = seen.value.sighting_id
  claim succeeds == seen.value.still_hold(old db)
  claim if succeeds and (old db.sightings).row(id)?.verdict == :stray {
    db.sightings.row(id)?.verdict == :undecided
  } else {
    identical(db, old db)
  }

  claim db.sightings.differs_only_at(old db.sightings, id)
  claim identical(db.entries, old db.entries)

  saved = unchanged_sighting(db, seen)
  if saved.verdict is :stray {
    db.sightings.put(seen.value.sighting_id, Sighting { ..saved, verdict: :undecided })
  }
}

fn unchanged_sighting(db: State, seen: Seen<Facts>) -> Sighting {
  id = seen.value.sighting_id
  saved = access.sighting(db, id)
  if db.is_hidden(saved) {
    fail calls.invalid("That member's sightings have been hidden, so this one can't be decided.")
  }

  seen.check_unchanged(
    Facts(id, saved),
    message: "That sighting has been corrected. Have another look.",
  )
  saved
}

fn check_is_not_stray(saved: Sighting) {
  if saved.verdict is :stray {
    fail calls.invalid("That sighting has just been marked as a stray.")
  }
}
