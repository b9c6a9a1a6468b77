// Accepting all of the queue's small extensions in one go.
import ../share/month_day { MonthDay }
import ../share/seasons { Seasons, small_days }
import ./review { Facts }
import ./state { State }

// What a press would do, which is what the editor confirms. `changes` is by species id, and
// `accepted` leaves out the sightings that are covered by the time their turn comes.
pub data Plan { changes: Map<Text, Change> = Map(), accepted: List<Facts> = [] }

pub data Change { species: Text, before: Seasons, after: Seasons }

// Those of the waiting sightings whose extension is small, in the same order.
pub fn among(db: State, waiting_ids: [Text]) -> List<Facts> {
  var small = List<Facts>()
  for id in waiting_ids {
    saved = db.sightings.get(id) else panic("a waiting sighting is saved")
    if db.entry_of(saved).seasons.days_needed(saved.date) <= small_days {
      small.push(Facts(id, saved))
    }
  }

  small
}

pub fn Plan.new(db: State, small: [Facts]) -> Plan {
  var changes = Map<Text, Change>(), accepted = List<Facts>()
  for facts in small {
    entry = db.entries.get(facts.species_id) else panic("a sighting always has an entry")
    so_far = changes.get(facts.species_id)?.after else entry.seasons
    if so_far.covers(MonthDay(facts.date)) { continue }
    after = so_far.extended_to(MonthDay(facts.date))
    changes[facts.species_id] = Change { species: entry.details.name, before: entry.seasons, after }
    accepted.push(facts)
  }

  Plan { changes, accepted }
}
