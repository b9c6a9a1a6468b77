// A week from Monday to Sunday, and where a species' seasons stand in it.
import locale
import time
import ../../share/month_day { MonthDay }
import ../../share/season { Season }
import ../../share/seasons { Seasons }
import ./wording { days_until_due }

// This is the order in which the page shows them.
pub table Phase | title: Str       | hint: Str {
  beginning     | "Just beginning" | "The first of the season"
  ending        | "Last chance"    | "Their seasons end by Sunday"
  under_way     | "In season"      | "Out and about all week"
  coming        | "Coming soon"    | "Due within three weeks, so you might be the first"
  all_year      | "All year"       | "Always worth a look"
}

const days_ahead = 21

pub type Week { pub readonly monday: time.Date }
  claim @monday.weekday() == 1
  claim 1899 <= @monday.year <= 2999

pub spec fn Week.has(self, date: time.Date) -> Bool {
  0 <= time.epoch_day(date) - time.epoch_day(@monday) < 7
}

// Whether the date that's `number` days after Monday is in any of the seasons.
pub spec fn Week.sees(self, seasons: Seasons, number: Int) -> Bool {
  seasons.covers(MonthDay(time.date_of_epoch_day(time.epoch_day(@monday) + number)))
}

// A date can come from the address, so this is none for one that's too far off to be useful.
pub fn Week.containing(date: time.Date) -> Week? {
  claim if result is some(week) { week.has(date) } else { date.year < 1900 or date.year > 2999 }

  if 1900 <= date.year <= 2999 { Week { monday: date.monday() } } else { none }
}

// Monday is day 0.
pub fn Week.day(self, number: Int) -> time.Date {
  @monday.plus_days(number) else panic("a week is far from the calendar's ends")
}

pub fn Week.days(self) -> Season { Season { first: MonthDay(@monday), last: MonthDay(@day(6)) } }

pub fn Week.text(self) -> Text {
  "{locale.date(@monday, :month_and_day)} – {locale.date(@day(6))}"
}

// This walks through real dates, so that a year with no 29 February needs no special case.
pub fn Week.phase_of(self, seasons: Seasons) -> Phase? {
  claim never panics

  // A visitor is never left to think that a species isn't about yet, or has gone, while it's here.
  claim every date: time.Date {
    if @has(date) and seasons.covers(MonthDay(date)) { result is some(phase) and phase != :coming }
  }

  // Nor are they sent to look for one that's out of season all week.
  spec is_about = any n in 0..7 { @sees(seasons, n) }
  claim (result is some(phase) and phase != :coming) == is_about

  spec starts = any n in 0..7 { @sees(seasons, n) and not @sees(seasons, n - 1) }
  spec ends = any n in 0..7 { @sees(seasons, n) and not @sees(seasons, n + 1) }
  claim (result == :beginning) == starts
  claim (result == :ending) == (ends and not starts)
  claim (result == :coming) == (not is_about and any n in 1..=21 { @sees(seasons, 6 + n) })
  claim (result == :all_year) == every day: MonthDay { seasons.covers(day) }
  claim if result == :under_way {
    every n in 0..7 { @sees(seasons, n) }
  }

  // This ties each date to its number in the week, which spares the prover a long search.
  prove every date: time.Date {
    seasons.covers(MonthDay(date)) == @sees(seasons, time.epoch_day(date) - time.epoch_day(@monday))
  } by {
    time.epoch_day_round_trip(date)
  }

  if seasons.is_all_year() { return :all_year }
  for number in 0..7 {
    if @is_in(seasons, number) and not @is_in(seasons, number - 1) { return :beginning }
  }

  for number in 0..7 {
    if @is_in(seasons, number) and not @is_in(seasons, number + 1) { return :ending }
  }

  if @is_in(seasons, 0) { return :under_way }
  for number in 7..7 + days_ahead {
    if @is_in(seasons, number) { return :coming }
  }

  none
}

// The first day after this week that's in season.
pub fn Week.next_due(self, seasons: Seasons) -> MonthDay {
  MonthDay(@day(7 + days_until_due(seasons, @day(7))))
}

fn Week.is_in(self, seasons: Seasons, number: Int) -> Bool {
  claim result == @sees(seasons, number)

  seasons.covers(MonthDay(@day(number)))
}
