// Days and seasons, in words.
import locale
import time
import ../../share/month_day { MonthDay }
import ../../share/season { Season }
import ../../share/seasons { Seasons }

pub fn day_text(day: MonthDay) -> Text {
  date = time.Date.of(2000, day.month, day.day) else panic("a leap year has every day")
  locale.date(date, :month_and_day)
}

pub fn season_text(season: Season) -> Text {
  if season.is_all_year() { return "All year" }
  if season.first == season.last { return day_text(season.first) }
  "{day_text(season.first)} – {day_text(season.last)}"
}

pub fn seasons_text(seasons: Seasons) -> Text { season_phrases(seasons).join(" ") }

// This reads the same as `seasons_text`, but a line only breaks between two seasons.
pub view SeasonDates(seasons: Seasons) {
  for i, phrase in season_phrases(seasons) key i {
    if i > 0 { " " }
    <span class="season-dates">{phrase}</span>
  }
}

fn season_phrases(seasons: Seasons) -> List<Text> {
  match seasons.list.map(season_text) {
    [first, second] => ["{first} and", second]
    [first, second, third] => ["{first},", "{second} and", third]
    one => one
  }
}

pub fn days_text(count: Int) -> Text { count.with_noun("day", "days") }

pub fn outlook_text(seasons: Seasons, date: time.Date) -> Text {
  var wait = 0
  while date.plus_days(wait) is some(later) and not seasons.covers(MonthDay(later)) { wait += 1 }
  if wait == 0 { "In season" } else { "Due in {days_text(wait)}" }
}
