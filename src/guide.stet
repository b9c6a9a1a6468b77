// The field guide, which anyone may read.
import server/backend { User }
import ../share/season { Season }
import ../share/species { Details }
import ./access
import ./state { Entry, State }

pub data Listing { key id: Text, details: Details, printed: Season, season: Season }

fn Listing.new(id: Str, entry: Entry) -> Listing {
  Listing { id, details: entry.details, printed: entry.printed, season: entry.season }
}

// Gives every species, in the order of their names.
export query list(_user: User?, db: State) -> List<Listing> by anyone {
  db.entries.all_by(it => it.name).map(row => Listing(row.key(), row.value()))
}

export query one(_user: User?, db: State, id: Text) -> Listing by anyone {
  Listing(id, access.entry(db, id))
}
