import time

pub fn date(text: Str) -> time.Date { time.Date.parse(text) else panic("that isn't a date") }

// Reads a month and a day, as in "03-14".
pub fn day(text: Str) -> MonthDay { MonthDay(date("2024-{text}")) }

pub fn between(first: Str, last: Str) -> Season { Season { first: day(first), last: day(last) } }

// The slow way to count: walk through a real year.
fn count_days(season: Season, year: Int) -> Int {
  date("{year}-01-01").through(date("{year}-12-31")).count(it => season.covers(MonthDay(it)))
}

test "a season includes its first and last days" {
  expect between("04-10", "05-20").covers(day(each("04-10", "04-30", "05-20")))
  expect not between("04-10", "05-20").covers(day(each("04-09", "05-21", "01-01")))
}

test "a season can run across New Year" {
  expect between("10-15", "03-20").covers(day(each("10-15", "12-31", "01-01", "02-29", "03-20")))
  expect not between("10-15", "03-20").covers(day(each("10-14", "03-21", "07-01")))
}

test "a season is from one day to the whole year long" {
  expect between("06-01", "06-01").day_count(is_leap_year: false) == 1
  expect between("06-01", "05-31").day_count(is_leap_year: false) == 365
  expect between("01-01", "12-31").day_count(is_leap_year: true) == 366
}

test "a season's days are counted as a real calendar has them" (season: Season) {
  expect season.day_count(is_leap_year: false) == count_days(season, 2027)
  expect season.day_count(is_leap_year: true) == count_days(season, 2028)
}

pub fn every_day() -> List<MonthDay> {
  date("2024-01-01").through(date("2024-12-31")).map(it => MonthDay(it))
}

test "a season includes another exactly when it has all of its days" (
  outer: Season,
  inner: Season,
) {
  expect outer.includes(inner) == every_day().all(it => outer.covers(it) or not inner.covers(it))
}

// ## Extensions

test "the nearer end moves" {
  expect between("04-10", "05-20").extended_to(day("04-02")) == between("04-02", "05-20")
  expect between("04-10", "05-20").extended_to(day("06-01")) == between("04-10", "06-01")
}

test "the nearer end may be across New Year" {
  expect between("01-20", "03-15").extended_to(day("12-28")) == between("12-28", "03-15")
  expect between("09-01", "11-30").extended_to(day("01-04")) == between("09-01", "01-04")
  expect between("10-15", "03-20").extended_to(day("04-01")) == between("10-15", "04-01")
}

test "in a tie, the season starts earlier" {
  expect between("07-11", "06-21").extended_to(day("07-01")) == between("07-01", "06-21")
}

test "a leap year's tie goes to the side that's shorter in other years" {
  expect between("03-10", "02-21").extended_to(day("03-01")) == between("03-10", "03-01")
  expect between("03-08", "02-19").extended_to(day("02-28")) == between("02-28", "02-19")
}

test "an ordinary year's tie goes to the side that's shorter in leap years" {
  expect between("03-08", "02-20").extended_to(day("02-28")) == between("03-08", "02-28")
  expect between("03-10", "02-20").extended_to(day("03-01")) == between("03-01", "02-20")
}

test "the last missing day makes a season last all year" {
  expect between("03-01", "02-28").extended_to(leap_day).is_all_year()
}

test "an extension is the shorter way round a real calendar" (season: Season, seen: MonthDay) {
  if season.covers(seen) { return }
  year = each(2027, 2028)
  earlier = count_days(Season { ..season, first: seen }, year)
  later = count_days(Season { ..season, last: seen }, year)
  expect count_days(season.extended_to(seen), year) == min(earlier, later)
}
