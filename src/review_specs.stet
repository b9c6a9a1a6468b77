// What the claims about an editor's decisions mean.
part of review

// The sighting isn't withdrawn or hidden, and has the species and the date that the editor saw.
pub spec fn Facts.still_hold(self, db: State) -> Bool {
  db.sightings.row(@sighting_id) is some(saved)
    and saved.species_id == @species_id
    and saved.date == @date
    and db.hidden_members.row(saved.member_id) is none
}

pub spec fn may_accept(db: State, facts: Facts, shown: Seasons) -> Bool {
  entry = db.entries.row(facts.species_id) else return false
  day = MonthDay(facts.date)
  is_stray =
    db.sightings.row(facts.sighting_id)?.verdict == :stray and not entry.seasons.covers(day)
  facts.still_hold(db) and not is_stray and every other: MonthDay {
    if entry.seasons.would_add(day, other) { shown.would_add(day, other) }
  }
}

spec fn may_start_season(db: State, facts: Facts) -> Bool {
  entry = db.entries.row(facts.species_id) else return false
  is_offered = db.sightings.row(facts.sighting_id)?.verdict != :stray
    and entry.seasons.with_new_season(facts.date) is not none
  facts.still_hold(db) and (entry.seasons.covers(MonthDay(facts.date)) or is_offered)
}

// However old the screen, no entry has lost a day. Only this sighting and its entry have changed.
spec fn only_adds_days(before: State, after: State, facts: Facts) -> Bool {
  after.entries.differs_only_at(before.entries, facts.species_id)
    and after.sightings.differs_only_at(before.sightings, facts.sighting_id)
    and every id: Text {
      if before.entries.row(id) is some(was) {
        after.entries.row(id) is some(now) and now.seasons.includes(was.seasons)
      }
    }
}

// The sighting's entry has these seasons, and the words and printed dates that it had.
spec fn has_seasons(db: State, facts: Facts, was: Entry, seasons: Seasons) -> Bool {
  db.entries.row(facts.species_id) is some(now)
    and now.details == was.details
    and now.printed == was.printed
    and now.seasons == seasons
}

// The entry's next line in the history has this cause, and the sighting is marked as accepted.
spec fn is_credited(db: State, facts: Facts, was: Entry, cause: Cause) -> Bool {
  db.history.row((facts.species_id, was.revision + 1))?.cause == cause
    and db.sightings.row(facts.sighting_id)?.verdict == :accepted
}

spec fn evidence_of(facts: Facts) -> Evidence {
  Evidence { sighting_id: facts.sighting_id, date: facts.date }
}
