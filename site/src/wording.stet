// Days and seasons, in words.
import locale
import time
import ../../share/month_day { MonthDay }
import ../../share/season { Season }
import ../../share/seasons { Seasons }

pub fn day_text(day: MonthDay) -> Text {
  date = time.Date.of(2000, day.month, day.day) else panic("a leap year has every day")
  locale.date(date, :month_and_day)
}

pub fn season_text(season: Season) -> Text {
  if season.is_all_year() { return "All year" }
  if season.first == season.last { return day_text(season.first) }
  "{day_text(season.first)} – {day_text(season.last)}"
}

pub fn seasons_text(seasons: Seasons) -> Text { season_phrases(seasons).join(" ") }

// This reads the same as `seasons_text`, but a line only breaks between two seasons.
pub view SeasonDates(seasons: Seasons) {
  for i, phrase in season_phrases(seasons) key i {
    if i > 0 { " " }
    <span class="season-dates">{phrase}</span>
  }
}

fn season_phrases(seasons: Seasons) -> List<Text> {
  match seasons.list.map(season_text) {
    [first, second] => ["{first} and", second]
    [first, second, third] => ["{first},", "{second} and", third]
    one => one
  }
}

pub fn seasons_are(seasons: Seasons) -> Text {
  if seasons.list.size == 1 { "season is" } else { "seasons are" }
}

pub fn days_text(count: Int) -> Text { count.with_noun("day", "days") }

pub fn outlook_text(seasons: Seasons, date: time.Date) -> Text {
  wait = days_until_due(seasons, date)
  if wait == 0 { "In season" } else { "Due in {days_text(wait)}" }
}

// This walks through real dates, so that a year with no 29 February needs no special case.
pub fn days_until_due(seasons: Seasons, date: time.Date) -> Int {
  claim result >= 0
  claim if date.plus_days(result) is some(due) { seasons.covers(MonthDay(due)) }
  claim every sooner in 0..result {
    date.plus_days(sooner) is some(early) and not seasons.covers(MonthDay(early))
  }

  var wait = 0
  while date.plus_days(wait) is some(later) and not seasons.covers(MonthDay(later)) { wait += 1 }
  wait
}
