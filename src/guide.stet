// The field guide, which anyone may read.
import server/backend { User }
import ../share/season { Season }
import ../share/species { Details }
import ./state { State }

pub data Listing { key id: Text, details: Details, season: Season }

export query list(_user: User?, db: State) -> List<Listing> by anyone {
  db.entries.all_by(it => it.name).map(row => {
    entry = row.value()
    Listing { id: row.key(), details: entry.details, season: entry.season }
  })
}
