// Accepting all of the queue's small extensions in one go.
part small_extensions_specs

import calls { Seen }
import server/backend { Staff, Tx }
import ../share/month_day { MonthDay }
import ../share/seasons { Seasons, growing_never_needs_more, small_days }
import ./review { Facts }
import ./rows { SeasonChange, Sighting }
import ./state { State }
import ./waiting

// What a press would do, which is what the editor confirms. `changes` is by species id, and
// `accepted` leaves out the sightings that are covered by the time their turn comes.
pub data Plan { changes: Map<Text, Change> = Map(), accepted: List<Facts> = [] }

pub data Change { species: Text, before: Seasons, after: Seasons }

// Those of the waiting sightings whose extension is small, in the same order.
pub fn find_small_sightings(db: State, waiting_ids: [Text]) -> List<Facts> {
  proved require every id: Text { waiting_ids.has(id) == waiting.needs_review(db, id) }
  claim every facts in result { is_small(db, facts) }
  claim every facts: Facts {
    if is_small(db, facts) { result.has(facts) }
  }

  var small = List<Facts>()
  for done, id in waiting_ids {
    invariant every facts in small { is_small(db, facts) }
    invariant every facts: Facts {
      if is_small(db, facts) and waiting_ids[..done].has(facts.sighting_id) { small.has(facts) }
    }

    saved = db.sightings.get(id) else panic("a waiting sighting is saved")
    if db.entry_of(saved).seasons.days_needed(saved.date) <= small_days {
      small.push(Facts(id, saved))
    }
  }

  small
}

pub fn Plan.new(db: State, small: [Facts]) -> Plan {
  claim foretell(result.changes, db, small, small.size)
  claim every facts in result.accepted { small.has(facts) }

  var changes = Map<Text, Change>(), accepted = List<Facts>()
  for done, facts in small {
    invariant foretell(changes, db, small, done)
    invariant every it in accepted { small.has(it) }

    entry = db.entries.get(facts.species_id) else panic("a sighting always has an entry")
    so_far = changes.get(facts.species_id)?.after else entry.seasons
    if so_far.covers(MonthDay(facts.date)) { continue }
    after = so_far.extended_to(MonthDay(facts.date))
    changes[facts.species_id] = Change { species: entry.details.name, before: entry.seasons, after }
    accepted.push(facts)
  }

  Plan { changes, accepted }
}

pub data Outcome { extensions_made: Int, still_waiting: Int }

// `seen` is only compared with the plan as it now is, and is never saved.
export mutation accept_all(_: Staff, edit db: State, edit tx: Tx, seen: Seen<Plan>) -> Outcome {
  claim entries_only_grew(old db, db)
  claim only_small_ones_accepted(old db, db)
  claim new_lines_are_small(old db, db)
  claim is_partway(old db, db, tx)  // The proofs of `State.rules` rest on this.

  // It's refused just when the plan isn't the one that the editor confirmed.
  claim if waiting.waiting_ids(old db) returns ids
      and find_small_sightings(old db, ids) returns found
      and Plan(old db, found) returns current {
    succeeds == (seen.value == current)
  }

  // No small one is left waiting, however long the queue.
  claim if succeeds {
    every facts: Facts {
      if is_small(old db, facts) { is_covered(db, facts) }
    }
  }

  // Each species changes just as the editor was shown, or not at all if it wasn't listed.
  claim if succeeds {
    every id: Text {
      if (old db.entries).row(id) is some(was) and db.entries.row(id) is some(now) {
        if seen.value.changes.get(id) is some(shown) {
          shown.before == was.seasons and shown.after == now.seasons
        } else {
          now.seasons == was.seasons
        }
      }
    }
  }

  if seen.value.accepted.any(
    it => db.sightings.get(it.sighting_id) is some(saved) and db.is_hidden(saved)
  ) {
    fail calls.invalid(
      "One of those sightings has been hidden, so no extension was made. Have another look."
    )
  }

  small = find_small_sightings(db, waiting.waiting_ids(db))
  seen.check_unchanged(
    Plan(db, small),
    message: "The small extensions have changed, so none was made. Have another look.",
  )

  spec original = db
  var extensions_made = 0
  for done, facts in small {
    invariant is_partway(original, db, tx)
    invariant every i in 0..done { is_covered(db, small[i]) }
    invariant every id: Text {
      if original.entries.row(id) is some(was) and db.entries.row(id) is some(now) {
        identical(now.seasons, after_turns(was.seasons, id, small, done))
      }
    }

    prove is_small(original, facts)
    if extend_for(edit db, tx, facts) { extensions_made += 1 }
  }

  Outcome { extensions_made, still_waiting: waiting.waiting_ids(db).size }
}

// Returns false if the sighting is already covered.
fn extend_for(edit db: State, tx: Tx, facts: Facts) -> Bool {
  claim every original: State {
    if is_partway(original, old db, tx) and is_small(original, facts) {
      is_partway(original, db, tx)
    }
  }

  claim db.entries.differs_only_at(old db.entries, facts.species_id)
  claim (old db.entries).row(facts.species_id) is some(was)
    and db.entries.row(facts.species_id) is some(now)
    and now.seasons.includes(was.seasons)
    and now.seasons.covers(MonthDay(facts.date))
    and identical(
      now.seasons,
      if was.seasons.covers(MonthDay(facts.date)) {
        was.seasons
      } else {
        was.seasons.extended_to(MonthDay(facts.date))
      },
    )

  Facts { sighting_id, species_id, date } = facts
  saved = db.sightings.get(sighting_id) else panic("a waiting sighting is saved")
  entry = db.entries.get(species_id) else panic("a sighting always has an entry")
  if entry.seasons.covers(MonthDay(date)) { return false }
  prove every earlier: Seasons {
    if entry.seasons.includes(earlier) {
      entry.seasons.days_needed(date) <= earlier.days_needed(date)
    }
  } by {
    if entry.seasons.includes(earlier) { growing_never_needs_more(earlier, entry.seasons, date) }
  }

  seasons = entry.seasons.extended_to(MonthDay(date))
  review.add_days(edit db, tx, facts, saved, entry, seasons, :extension)
  true
}
