// What the club has learned about a species, which anyone may read.
import time
import server/backend { User }
import ../share/month_day { MonthDay }
import ../share/seasons { Seasons }
import ../share/sighting { Status, status_of }
import ./access
import ./rows { SeasonChange, Sighting }
import ./state { State }

pub data Records { marks: List<Mark>, history: List<HistoryLine> }

// The sightings from every year that share a day and a status.
pub data Mark { day: MonthDay, status: Status, count: Int }

pub data HistoryLine {
  key revision: Int,
  before: Seasons,
  after: Seasons,
  reason: Reason,
  is_new_season: Bool,
  editor: Text?,
  made_at: Moment,
}

// A sighting is `retracted` if its member has since withdrawn it, or changed its date or species.
pub type Reason = reprinted | seen(time.Date) | retracted(time.Date)

export query of_species(user: User?, db: State, id: Text) -> Records by anyone {
  seasons = access.entry(db, id).seasons
  newest_first = db.history.all().under(id).reversed().to_list()
  history = newest_first.map(((key, change)) => {
    HistoryLine {
      revision: key.1,
      before: change.before,
      after: change.after,
      reason: reason_for(db, id, change),
      is_new_season: change.cause is :new_season(_),
      editor: access.name_for(db, user, change.editor_id),
      made_at: change.made_at,
    }
  })

  Records { marks: marks_for(db.shown_sightings_of(id), seasons), history }
}

fn reason_for(db: State, species_id: Str, change: SeasonChange) -> Reason {
  evidence = change.cause.evidence() else return :reprinted
  still_stands = db.sightings.get(evidence.sighting_id) is some(saved)
    and saved.species_id == species_id
    and saved.date == evidence.date
  if still_stands { :seen(evidence.date) } else { :retracted(evidence.date) }
}

fn marks_for(sightings: [Sighting], seasons: Seasons) -> List<Mark> {
  var counts = Map<(MonthDay, Status), Int>()
  for saved in sightings {
    counts.get_or_insert(
      (MonthDay(saved.date), status_of(saved.date, saved.verdict, seasons)),
      0,
    ) += 1
  }

  counts.map(((day, status), count) => Mark { day, status, count }).sorted_by(mark => mark.day)
}
