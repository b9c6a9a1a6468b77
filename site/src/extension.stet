// The extension that's proposed for a sighting, as the page describes it.
import time
import ../../share/month_day { MonthDay }
import ../../share/season { Season }
import ./wording { days_text }

pub data Extension { proposed: Season, days_added: Int, starts_earlier: Bool }

// This is none if the season already covers the date.
pub fn Extension.needed(season: Season, date: time.Date) -> Extension? {
  claim (result is none) == season.covers(MonthDay(date))
  claim if result is some(change) {
    change.proposed == season.extended_to(MonthDay(date))
      and change.days_added == change.proposed.dates_in(date.year) - season.dates_in(date.year)
      and (if change.starts_earlier { change.proposed.first } else { change.proposed.last })
        == MonthDay(date)
  }

  added = try season.days_to_add(MonthDay(date))
  proposed = season.extended_to(MonthDay(date))
  Extension {
    proposed,
    days_added: added.day_count(is_leap_year: time.Date.of(date.year, 2, 29) is not none),
    starts_earlier: proposed.first != season.first,
  }
}

pub fn Extension.effect(self) -> Text {
  days = days_text(@days_added)
  if @starts_earlier { "start {days} earlier" } else { "end {days} later" }
}
