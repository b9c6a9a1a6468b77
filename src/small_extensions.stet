// Accepting all of the queue's small extensions in one go.
import calls { Seen }
import server/backend { Staff, Tx }
import ../share/month_day { MonthDay }
import ../share/seasons { Seasons, small_days }
import ./access
import ./queue
import ./review { Facts }
import ./rows { Evidence, Sighting }
import ./state { State }

// What a press would do, which is what the editor confirms. `changes` is by species id, and
// `accepted` leaves out the sightings that are covered by the time their turn comes.
pub data Plan { changes: Map<Text, Change> = Map(), accepted: List<Facts> = [] }

pub data Change { species: Text, before: Seasons, after: Seasons }

// Those of the waiting sightings whose extension is small, in the same order.
pub fn among(db: State, waiting_ids: [Text]) -> List<Facts> {
  var small = List<Facts>()
  for id in waiting_ids {
    saved = db.sightings.get(id) else panic("a waiting sighting is saved")
    if db.entry_of(saved).seasons.days_needed(saved.date) <= small_days {
      small.push(Facts(id, saved))
    }
  }

  small
}

pub fn Plan.new(db: State, small: [Facts]) -> Plan {
  var changes = Map<Text, Change>(), accepted = List<Facts>()
  for facts in small {
    entry = db.entries.get(facts.species_id) else panic("a sighting always has an entry")
    so_far = changes.get(facts.species_id)?.after else entry.seasons
    if so_far.covers(MonthDay(facts.date)) { continue }
    after = so_far.extended_to(MonthDay(facts.date))
    changes[facts.species_id] = Change { species: entry.details.name, before: entry.seasons, after }
    accepted.push(facts)
  }

  Plan { changes, accepted }
}

pub data Outcome { extensions_made: Int, still_waiting: Int }

// `seen` is only compared with the plan as it now is, and is never saved.
export mutation accept_all(_: Staff, edit db: State, edit tx: Tx, seen: Seen<Plan>) -> Outcome {
  if seen.value.accepted.any(
    it => db.sightings.get(it.sighting_id) is some(saved) and db.is_hidden(saved)
  ) {
    fail calls.invalid(
      "One of those sightings has been hidden, so no extension was made. Have another look."
    )
  }

  small = among(db, queue.waiting_ids(db))
  seen.check_unchanged(
    Plan(db, small),
    message: "The small extensions have changed, so none was made. Have another look.",
  )

  var extensions_made = 0
  for facts in small {
    if extend_for(edit db, tx, facts) { extensions_made += 1 }
  }

  Outcome { extensions_made, still_waiting: queue.waiting_ids(db).size }
}

// Returns false if the sighting is already covered.
fn extend_for(edit db: State, tx: Tx, facts: Facts) -> Bool {
  Facts { sighting_id, species_id, date } = facts
  (saved, entry) = (access.sighting(db, sighting_id), access.entry(db, species_id))
  if entry.seasons.covers(MonthDay(date)) { return false }
  seasons = entry.seasons.extended_to(MonthDay(date))
  db.change_season(tx, species_id, entry, seasons, :extension(Evidence { sighting_id, date }))
  db.sightings.put(sighting_id, Sighting { ..saved, verdict: :accepted })
  true
}
