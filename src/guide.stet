// The field guide, which anyone may read.
import time
import unicode
import extra/text_order
import server/backend { User }
import ../share/month_day { MonthDay }
import ../share/seasons { Seasons }
import ../share/sighting { status_of }
import ../share/species { Details }
import ./access
import ./rows { Entry, Sighting }
import ./state { State }

pub data Listing {
  key id: Text,
  details: Details,
  printed: Seasons,
  seasons: Seasons,
  sighting_count: Int,
  last_seen: time.Date?,
}

// The sighting's date, if it's of this species and is neither a stray nor hidden.
spec fn believed_date(
  db: State,
  sighting_id: Str,
  species_id: Str,
  seasons: Seasons,
) -> time.Date? {
  saved = try db.sightings.row(sighting_id)
  is_stray = saved.verdict == :stray and not seasons.covers(MonthDay(saved.date))
  is_hidden = db.hidden_members.row(saved.member_id) is not none
  if saved.species_id == species_id and not is_stray and not is_hidden { saved.date } else { none }
}

fn Listing.new(db: State, id: Str, entry: Entry) -> Listing {
  // "Last seen" is the date of a sighting that the club believes, and no such sighting is later.
  claim if result.last_seen is some(last) {
    any other: Text { believed_date(db, other, id, entry.seasons) == last }
  }

  claim every other: Text {
    if believed_date(db, other, id, entry.seasons) is some(date) {
      result.last_seen is some(last) and date <= last
    }
  }

  Entry { details, printed, seasons, .. } = entry
  seen = db.shown_sightings_of(id)
  last_seen = seen.filter_map(it => date_unless_stray(it, seasons)).max()
  Listing { id, details, printed, seasons, sighting_count: seen.size, last_seen }
}

fn date_unless_stray(saved: Sighting, seasons: Seasons) -> time.Date? {
  if status_of(saved.date, saved.verdict, seasons) is :stray { none } else { saved.date }
}

// Gives every species, in the order of their names.
export query list(_user: User?, db: State) -> List<Listing> by anyone {
  var entries = db.entries.all().to_list()
  text_order.sort_by(edit entries, ((_, entry)) => unicode.trim(entry.details.name))
  entries.map(((id, entry)) => Listing(db, id, entry))
}

export query one(_user: User?, db: State, id: Text) -> Listing by anyone {
  Listing(db, id, access.entry(db, id))
}
