// What a member reports, and where that leaves their sighting.
import time
import ./month_day { MonthDay }
import ./seasons { Seasons }

pub type SightingDate = time.Date where it.year >= 1900, "Enter a date from 1900 on."
pub type Place = Text where it.char_count() <= 80, "Keep the place to 80 characters."
pub type Note = Text where it.char_count() <= 500, "Keep the note to 500 characters."

// The form's picker holds none until a species is chosen, and the server refuses that.
pub data Report {
  species_id: Text?,
  date: SightingDate,
  place: Place,
  note: Note,
  is_sensitive: Bool,
}

// What an editor has decided.
pub type Verdict = undecided | accepted | stray

pub table Status | label: Str {
  in_season      | "In season"
  extended       | "Extended the season"
  waiting        | "Waiting for review"
  stray          | "Stray"
}

// A status isn't saved, so it follows the seasons as they change.
pub fn status_of(date: time.Date, verdict: Verdict, seasons: Seasons) -> Status {
  status_table(seasons.covers(MonthDay(date)), verdict)
}

table status_table(is_covered: Bool, verdict: Verdict) -> Status {
  true  | :accepted => :extended
  true  | _         => :in_season
  false | :stray    => :stray
  false | _         => :waiting
}

// The server doesn't know a member's time zone, and no zone is more than 14 hours ahead of UTC.
pub fn has_begun(date: time.Date, now: Moment) -> Bool {
  claim if now >= Moment.epoch() { result == (date.start_of_day() - 14h <= now) }

  date <= time.date(now + 14h)
}
