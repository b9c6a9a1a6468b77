// Days and seasons, in words.
import locale
import time
import ../../share/month_day { MonthDay }
import ../../share/season { Season }

pub fn day_text(day: MonthDay) -> Text {
  date = time.Date.of(2000, day.month, day.day) else panic("a leap year has every day")
  locale.date(date, :month_and_day)
}

pub fn season_text(season: Season) -> Text {
  if season.is_all_year() { return "All year" }
  if season.first == season.last { return day_text(season.first) }
  "{day_text(season.first)} – {day_text(season.last)}"
}

pub fn days_text(count: Int) -> Text { count.with_noun("day", "days") }

pub fn outlook_text(season: Season, date: time.Date) -> Text {
  var wait = 0
  while date.plus_days(wait) is some(later) and not season.covers(MonthDay(later)) { wait += 1 }
  if wait == 0 { "In season" } else { "Due in {days_text(wait)}" }
}
