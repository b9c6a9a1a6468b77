// The sightings that are waiting for an editor.
import server/backend { Staff, User }
import ../share/month_day { MonthDay }
import ../share/seasons { Seasons }
import ../share/sighting { status_of }
import ./access
import ./logbook { Line }
import ./review { Facts }
import ./small_extensions { Plan }
import ./state { State }

pub data Case { facts: Facts, line: Line, seasons: Seasons }

// `cases` are those that were logged first, out of `total`. `small_count` of that total have a
// small extension.
pub data Queue { cases: List<Case>, total: Int, small_count: Int, small_plan: Plan }

const cases_shown = 30

pub spec fn needs_review(db: State, id: Str) -> Bool {
  db.sightings.row(id) is some(saved)
    and db.entries.row(saved.species_id) is some(entry)
    and not entry.seasons.covers(MonthDay(saved.date))
    and saved.verdict != :stray
    and db.hidden_members.row(saved.member_id) is none
}

export query count(_: Staff, db: State) -> Int { waiting_ids(db).size }

export query next_cases(editor: Staff, db: State) -> Queue {
  // Editors are never told that nothing is waiting while something is.
  claim if succeeds and (result.cases.is_empty() or result.total == 0) {
    every id: Text { not needs_review(db, id) }
  }

  // Until something changes, each case can be accepted as it's shown.
  claim succeeds and every case in result.cases {
    needs_review(db, case.facts.sighting_id) and review.may_accept(db, case.facts, case.seasons)
  }

  ids = waiting_ids(db)
  cases = ids[..min(ids.size, cases_shown)].map(id => {
    saved = access.sighting(db, id)
    Case {
      facts: Facts(id, saved),
      line: Line(db, User.of_staff(editor), id, saved),
      seasons: db.entry_of(saved).seasons,
    }
  })

  small = small_extensions.among(db, ids)
  Queue { cases, total: ids.size, small_count: small.size, small_plan: Plan(db, small) }
}

// They're in the order that they were logged.
pub fn waiting_ids(db: State) -> List<Text> {
  claim every id: Text { result.has(id) == needs_review(db, id) }

  var ids = List<Text>()
  for row in db.sightings.all() {
    saved = row.value()
    if db.is_hidden(saved) { continue }
    if status_of(saved.date, saved.verdict, db.entry_of(saved).seasons) is :waiting {
      ids.push(row.key())
    }
  }

  ids
}
