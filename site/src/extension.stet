// The extension that's proposed for a sighting, as the page describes it.
import time
import ../../share/month_day { MonthDay }
import ../../share/seasons { Proposal, Seasons }
import ./wording { days_text }

pub data Extension { proposed: Seasons, days_added: Int, starts_earlier: Bool }

// This is none if a season already covers the date.
pub fn Extension.needed(seasons: Seasons, date: time.Date) -> Extension? {
  claim (result is none) == seasons.covers(MonthDay(date))
  claim if result is some(change) {
    change.proposed == seasons.extended_to(MonthDay(date))
      and change.days_added == change.proposed.dates_in(date.year) - seasons.dates_in(date.year)
      and seasons.proposal_for(MonthDay(date))?.season.extended_to(MonthDay(date)) is some(grown)
      and (if change.starts_earlier { grown.first } else { grown.last }) == MonthDay(date)
  }

  day = MonthDay(date)
  Proposal { season, added, .. } = try seasons.proposal_for(day)
  Extension {
    proposed: seasons.extended_to(day),
    days_added: added.day_count(is_leap_year: time.Date.of(date.year, 2, 29) is not none),
    starts_earlier: season.extended_to(day).first == day,
  }
}

pub fn Extension.effect(self) -> Text {
  days = days_text(@days_added)
  if @starts_earlier { "start {days} earlier" } else { "end {days} later" }
}
