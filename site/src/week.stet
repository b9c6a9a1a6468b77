// A week from Monday to Sunday, and where a season stands in it.
import locale
import time
import ../../share/month_day { MonthDay }
import ../../share/season { Season }

// This is the order in which the page shows them.
pub table Phase | title: Str       | hint: Str {
  beginning     | "Just beginning" | "The first of the season"
  ending        | "Last chance"    | "Their seasons end by Sunday"
  under_way     | "In season"      | "Out and about all week"
  coming        | "Coming soon"    | "Due within three weeks, so you might be the first"
  all_year      | "All year"       | "Always worth a look"
}

const days_ahead = 21

pub type Week { pub readonly monday: time.Date }

// A date can come from the address, so this is none for one that's too far off to be useful.
pub fn Week.containing(date: time.Date) -> Week? {
  if 1900 <= date.year <= 2999 { Week { monday: date.monday() } } else { none }
}

// Monday is day 0.
pub fn Week.day(self, number: Int) -> time.Date {
  @monday.plus_days(number) else panic("a week is far from the calendar's ends")
}

pub fn Week.days(self) -> Season { Season { first: MonthDay(@monday), last: MonthDay(@day(6)) } }

pub fn Week.text(self) -> Text {
  "{locale.date(@monday, :month_and_day)} – {locale.date(@day(6))}"
}

// This walks through real dates, so that a year with no 29 February needs no special case.
pub fn Week.phase_of(self, season: Season) -> Phase? {
  if season.is_all_year() { return :all_year }
  for number in 0..7 {
    if @is_in(season, number) and not @is_in(season, number - 1) { return :beginning }
  }

  for number in 0..7 {
    if @is_in(season, number) and not @is_in(season, number + 1) { return :ending }
  }

  if @is_in(season, 0) { return :under_way }
  for number in 7..7 + days_ahead {
    if @is_in(season, number) { return :coming }
  }

  none
}

fn Week.is_in(self, season: Season, number: Int) -> Bool { season.covers(MonthDay(@day(number))) }
