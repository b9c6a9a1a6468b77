// The field guide, which anyone may read.
import time
import unicode
import extra/text_order
import server/backend { User }
import ../share/season { Season }
import ../share/species { Details }
import ./access
import ./rows { Entry }
import ./state { State }

pub data Listing {
  key id: Text,
  details: Details,
  printed: Season,
  season: Season,
  sighting_count: Int,
  last_seen: time.Date?,
}

fn Listing.new(db: State, id: Str, entry: Entry) -> Listing {
  Entry { details, printed, season, .. } = entry
  dates = db.sightings_of(id).map(it => it.date)
  Listing { id, details, printed, season, sighting_count: dates.size, last_seen: dates.max() }
}

// Gives every species, in the order of their names.
export query list(_user: User?, db: State) -> List<Listing> by anyone {
  var entries = db.entries.all().to_list()
  text_order.sort_by(edit entries, ((_, entry)) => unicode.trim(entry.details.name))
  entries.map(((id, entry)) => Listing(db, id, entry))
}

export query one(_user: User?, db: State, id: Text) -> Listing by anyone {
  Listing(db, id, access.entry(db, id))
}
