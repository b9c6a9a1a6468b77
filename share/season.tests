import time

pub fn date(text: Str) -> time.Date { time.Date.parse(text) else panic("that isn't a date") }

// Reads a month and a day, as in "03-14".
pub fn day(text: Str) -> MonthDay { MonthDay(date("2024-{text}")) }

pub fn between(first: Str, last: Str) -> Season { Season { first: day(first), last: day(last) } }

// The slow way to count: walk through a real year.
fn count_days(season: Season, year: Int) -> Int {
  date("{year}-01-01").through(date("{year}-12-31")).count(it => season.covers(MonthDay(it)))
}

test "a season includes its first and last days" {
  expect between("04-10", "05-20").covers(day(each("04-10", "04-30", "05-20")))
  expect not between("04-10", "05-20").covers(day(each("04-09", "05-21", "01-01")))
}

test "a season can run across New Year" {
  expect between("10-15", "03-20").covers(day(each("10-15", "12-31", "01-01", "02-29", "03-20")))
  expect not between("10-15", "03-20").covers(day(each("10-14", "03-21", "07-01")))
}

test "a season is from one day to the whole year long" {
  expect between("06-01", "06-01").day_count(is_leap_year: false) == 1
  expect between("06-01", "05-31").day_count(is_leap_year: false) == 365
  expect between("01-01", "12-31").day_count(is_leap_year: true) == 366
}

test "a season's days are counted as a real calendar has them" (season: Season) {
  expect season.day_count(is_leap_year: false) == count_days(season, 2027)
  expect season.day_count(is_leap_year: true) == count_days(season, 2028)
}
