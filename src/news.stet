// The seasons that sightings have most lately extended or started, which anyone may read.
import server/backend { User }
import ../share/seasons { Seasons }
import ../share/species { Kind }
import ./rows { Entry }
import ./state { State }

pub data Growth {
  key species_id: Text,
  name: Text,
  kind: Kind,
  before: Seasons,
  after: Seasons,
  is_new_season: Bool,
  made_at: Moment,
}

const items_shown = 4

export query latest(_user: User?, db: State) -> List<Growth> by anyone {
  var found = db.entries.all().to_list().filter_map(((id, entry)) => last_growth(db, id, entry))
  found.sort_by(growth => growth.made_at)
  found.reverse()
  found.truncate(items_shown)
  found
}

// A change is no longer news once a reprint has replaced it.
fn last_growth(db: State, species_id: Str, entry: Entry) -> Growth? {
  change = try db.history.get((species_id, entry.revision))
  if change.cause is :reprint { return none }
  Growth {
    species_id,
    name: entry.details.name,
    kind: entry.details.kind,
    before: change.before,
    after: change.after,
    is_new_season: change.cause is :new_season(_),
    made_at: change.made_at,
  }
}
