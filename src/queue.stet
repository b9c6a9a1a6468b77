// The review screen's queue, and its count.
import server/backend { Staff, User }
import ../share/seasons { Seasons }
import ./access
import ./logbook { Line }
import ./review { Facts }
import ./small_extensions { Plan }
import ./state { State }
import ./waiting { needs_review, waiting_ids }

pub data Case { facts: Facts, line: Line, seasons: Seasons }

// `cases` are those that were logged first, out of `total`. `small_count` of that total have a
// small extension.
pub data Queue { cases: List<Case>, total: Int, small_count: Int, small_plan: Plan }

const cases_shown = 30

export query count(_: Staff, db: State) -> Int { waiting_ids(db).size }

export query next_cases(editor: Staff, db: State) -> Queue {
  // Editors are never told that nothing is waiting while something is.
  claim if succeeds and (result.cases.is_empty() or result.total == 0) {
    every id: Text { not needs_review(db, id) }
  }

  // Until something changes, each case can be accepted as it's shown.
  claim succeeds and every case in result.cases {
    needs_review(db, case.facts.sighting_id) and review.may_accept(db, case.facts, case.seasons)
  }

  ids = waiting_ids(db)
  cases = ids[..min(ids.size, cases_shown)].map(id => {
    saved = access.sighting(db, id)
    Case {
      facts: Facts(id, saved),
      line: Line(db, User.of_staff(editor), id, saved),
      seasons: db.entry_of(saved).seasons,
    }
  })

  small = small_extensions.find_small_sightings(db, ids)
  Queue { cases, total: ids.size, small_count: small.size, small_plan: Plan(db, small) }
}
