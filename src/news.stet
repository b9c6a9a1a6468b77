// The seasons that sightings have most lately extended or started, which anyone may read.
import server/backend { User }
import ../share/seasons { Seasons }
import ../share/species { Kind }
import ./rows { Entry }
import ./state { State }

pub data Growth {
  key species_id: Text,
  name: Text,
  kind: Kind,
  before: Seasons,
  after: Seasons,
  is_new_season: Bool,
  made_at: Moment,
}

const items_shown = 4

export query latest(_user: User?, db: State) -> List<Growth> by anyone {
  var found = db.entries.all().to_list().filter_map(((id, entry)) => last_growth(db, id, entry))

  // Extensions from one press share a time, and were made in the order of their sightings' ids.
  found.sort_by(((growth, sighting_id)) => (growth.made_at, sighting_id[..]))
  found.reverse()
  found.truncate(items_shown)
  found.map(it => it.0)
}

// Also gives the id of the sighting behind it. A change is no longer news once a reprint has
// replaced it.
fn last_growth(db: State, species_id: Str, entry: Entry) -> (Growth, Text)? {
  change = try db.history.get((species_id, entry.revision))
  evidence = try change.cause.evidence()
  growth = Growth {
    species_id,
    name: entry.details.name,
    kind: entry.details.kind,
    before: change.before,
    after: change.after,
    is_new_season: change.cause is :new_season(_),
    made_at: change.made_at,
  }

  (growth, evidence.sighting_id)
}
