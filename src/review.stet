// What editors decide about the sightings that fall outside their seasons.
part review_specs

import calls { Seen }
import time
import server/backend { Staff, Tx }
import ../share/month_day { MonthDay }
import ../share/seasons { Seasons, most_seasons, usual_days }
import ./access
import ./rows { Cause, Entry, Evidence, Sighting }
import ./state { State }

// What a decision rests on. The seasons aren't part of it, since they may grow harmlessly.
pub data Facts { sighting_id: Text, species_id: Text, date: time.Date }

pub fn Facts.new(id: Str, saved: Sighting) -> Facts {
  Facts { sighting_id: id, species_id: saved.species_id, date: saved.date }
}

// Every decision begins with this.
fn unchanged_sighting(db: State, seen: Seen<Facts>) -> Sighting {
  id = seen.value.sighting_id
  saved = access.sighting(db, id)
  if db.is_hidden(saved) {
    fail calls.invalid("That member's sightings have been hidden, so this one can't be decided.")
  }

  seen.check_unchanged(
    Facts(id, saved),
    message: "That sighting has been corrected. Have another look.",
  )
  saved
}

// ## Adding days for a sighting

// `shown` is the seasons that the editor saw. It only limits what's added, and is never saved.
// Returns the seasons as they now are.
export mutation accept(
  _: Staff,
  edit db: State,
  edit tx: Tx,
  seen: Seen<Facts>,
  shown: Seasons,
) -> Seasons {
  spec facts = seen.value
  spec day = MonthDay(facts.date)
  claim succeeds == may_accept(old db, facts, shown)
  claim only_adds_days(old db, db, facts)

  // The seasons then cover the sighting, and have gained only days that the editor was shown.
  claim if succeeds {
    (old db.entries).row(facts.species_id) is some(was)
      and has_seasons(db, facts, was, result)
      and result == was.seasons.extended_to(day)
      and result.covers(day)
      and every other: MonthDay {
        if result.covers(other) and not was.seasons.covers(other) { shown.would_add(day, other) }
      }
  }

  // Nothing is saved unless a season has grown.
  claim if succeeds
      and (old db.entries).row(facts.species_id) is some(was)
      and result != was.seasons {
    is_credited(db, facts, was, :extension(evidence_of(facts)))
  } else {
    identical(db, old db)
  }

  cover(edit db, tx, seen, :extension, current => {
    current.accepting(MonthDay(seen.value.date), shown)
      else fail calls.invalid("The season has changed, so this needs a different extension.")
  })
}

// Adds a season of just the sighting's day, and returns the seasons as they now are.
export mutation start_season(_: Staff, edit db: State, edit tx: Tx, seen: Seen<Facts>) -> Seasons {
  spec facts = seen.value
  spec day = MonthDay(facts.date)
  claim succeeds == may_start_season(old db, facts)
  claim only_adds_days(old db, db, facts)

  // The seasons then cover the sighting, and have gained no other day.
  claim if succeeds {
    (old db.entries).row(facts.species_id) is some(was)
      and has_seasons(db, facts, was, result)
      and every other: MonthDay {
        result.covers(other) == (was.seasons.covers(other) or other == day)
      }
  }

  // There's one more season, unless it was covered already. Then nothing is saved.
  claim if succeeds
      and (old db.entries).row(facts.species_id) is some(was)
      and not was.seasons.covers(day) {
    result.list.size == was.seasons.list.size + 1
      and is_credited(db, facts, was, :new_season(evidence_of(facts)))
  } else {
    identical(db, old db)
  }

  cover(edit db, tx, seen, :new_season, current => {
    current.with_new_season(seen.value.date) else fail calls.invalid(
      if current.list.size == most_seasons {
        "That species already has three seasons, so it can't have another."
      } else {
        "That sighting is within {usual_days} days of a season, so it can't start a new one."
      }
    )
  })
}

pub type Addition = extension | new_season

// Unless the sighting is in season by now, this saves the seasons that `grow` makes of the current
// ones. Returns them as they then are.
fn cover(
  edit db: State,
  tx: Tx,
  seen: Seen<Facts>,
  addition: Addition,
  grow: fn(Seasons) -> Seasons fails calls.CallError,
) -> Seasons {
  saved = unchanged_sighting(db, seen)
  entry = access.entry(db, saved.species_id)
  if entry.seasons.covers(MonthDay(saved.date)) { return entry.seasons }
  if saved.verdict is :stray {
    fail calls.invalid("That sighting has just been marked as a stray.")
  }

  seasons = grow(entry.seasons)
  add_days(edit db, tx, seen.value, saved, entry, seasons, addition)
  seasons
}

// Saves the entry's new seasons, with the sighting as their evidence, and marks that as accepted.
pub fn add_days(
  edit db: State,
  tx: Tx,
  facts: Facts,
  saved: Sighting,
  entry: Entry,
  seasons: Seasons,
  addition: Addition,
) {
  evidence = Evidence { sighting_id: facts.sighting_id, date: facts.date }
  cause: Cause = match addition {
    :extension => :extension(evidence)
    :new_season => :new_season(evidence)
  }

  db.change_season(tx, facts.species_id, entry, seasons, cause)
  db.sightings.put(facts.sighting_id, Sighting { ..saved, verdict: :accepted })
}

// ## Strays

export mutation mark_stray(_: Staff, edit db: State, seen: Seen<Facts>) {
  claim identical(db.entries, old db.entries)

  spec facts = seen.value
  spec is_out_of_season = (old db.entries).row(facts.species_id) is some(entry)
    and not entry.seasons.covers(MonthDay(facts.date))
  claim succeeds == (facts.still_hold(old db) and is_out_of_season)
  claim if succeeds { db.sightings.row(facts.sighting_id)?.verdict == :stray }
  claim db.sightings.differs_only_at(old db.sightings, facts.sighting_id)

  saved = unchanged_sighting(db, seen)
  if access.entry(db, saved.species_id).seasons.covers(MonthDay(saved.date)) {
    fail calls.invalid("The season now covers that sighting, so it isn't a stray.")
  }

  db.sightings.put(seen.value.sighting_id, Sighting { ..saved, verdict: :stray })
}

// Puts a stray back for review.
export mutation reopen(_: Staff, edit db: State, seen: Seen<Facts>) {
  spec id = seen.value.sighting_id
  claim succeeds == seen.value.still_hold(old db)
  claim if succeeds and (old db.sightings).row(id)?.verdict == :stray {
    db.sightings.row(id)?.verdict == :undecided
  } else {
    identical(db, old db)
  }

  claim db.sightings.differs_only_at(old db.sightings, id)
  claim identical(db.entries, old db.entries)

  saved = unchanged_sighting(db, seen)
  if saved.verdict is :stray {
    db.sightings.put(seen.value.sighting_id, Sighting { ..saved, verdict: :undecided })
  }
}
