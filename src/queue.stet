// The sightings that are waiting for an editor.
import server/backend { Staff, User }
import ../share/season { Season }
import ../share/sighting { status_of }
import ./access
import ./logbook { Line }
import ./review { Facts }
import ./state { State }

pub data Case { facts: Facts, line: Line, season: Season }

// `cases` are those that were logged first, out of `total`.
pub data Queue { cases: List<Case>, total: Int }

const cases_shown = 30

export query count(_: Staff, db: State) -> Int { waiting_ids(db).size }

export query next_cases(editor: Staff, db: State) -> Queue {
  ids = waiting_ids(db)
  cases = ids[..min(ids.size, cases_shown)].map(id => {
    saved = access.sighting(db, id)
    Case {
      facts: Facts(id, saved),
      line: Line(db, User.of_staff(editor), id, saved),
      season: db.entry_of(saved).season,
    }
  })

  Queue { cases, total: ids.size }
}

fn waiting_ids(db: State) -> List<Text> {
  var ids = List<Text>()
  for row in db.sightings.all() {
    saved = row.value()
    if status_of(saved.date, saved.verdict, db.entry_of(saved).season) is :waiting {
      ids.push(row.key())
    }
  }

  ids
}
