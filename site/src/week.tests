import ../../share/season { date }
import ../../share/seasons { during }

fn week_of(day: Str) -> Week { Week.containing(date(day)) else panic("that's in range") }

test "each edge of the week of 7 to 13 June" {
  week = week_of(each("2027-06-07", "2027-06-13"))
  expect week.phase_of(during("05-01..06-06")) is none
  expect week.phase_of(during(each("05-01..06-07", "05-01..06-13"))) == :ending
  expect week.phase_of(during("06-06..06-14")) == :under_way
  expect week.phase_of(during(each("06-07..08-01", "06-13..08-01"))) == :beginning
  expect week.phase_of(during("06-09..06-10")) == :beginning
  expect week.phase_of(during(each("06-14..08-01", "07-04..08-01"))) == :coming
  expect week.phase_of(during("07-05..08-01")) is none
  expect week.phase_of(during("06-10..06-09")) == :all_year
}

test "a week can run across New Year" {
  week = week_of("2027-01-01")
  expect week.phase_of(during("10-05..03-31")) == :under_way
  expect week.phase_of(during("10-05..12-29")) == :ending
  expect week.phase_of(during("01-03..03-31")) == :beginning
}

test "a season from 29 February begins on 1 March in an ordinary year" {
  expect week_of("2027-02-28").phase_of(during("02-29..05-01")) == :coming
  expect week_of("2027-03-01").phase_of(during("02-29..05-01")) == :beginning
}

test "a season of just 29 February is listed only in a leap year" {
  expect week_of("2028-02-29").phase_of(during("02-29..02-29")) == :beginning
  expect week_of("2026-02-28").phase_of(during("02-29..02-29")) is none
  expect week_of("2026-02-28").phase_of(during("03-01..02-28")) == :under_way
}

test "a season that stops and starts again within the week is beginning" {
  expect week_of("2027-06-07").phase_of(during("06-12..06-08")) == :beginning
}

test "a gap of only 29 February is a break just in a leap year" {
  seasons = during("01-01..02-28 03-01..04-30")
  expect week_of(each("2026-02-28", "2027-02-28", "2027-03-01")).phase_of(seasons) == :under_way
  expect week_of("2028-02-28").phase_of(seasons) == :beginning
  expect week_of("2032-02-28").phase_of(seasons) == :ending
}

test "in every week of a year, a species gets the first heading that any season gives it" {
  seasons =
    during(each("03-15..05-15 05-25..05-26 08-21..09-30", "01-03..06-16 06-18..06-21 06-23..12-30"))
  for number in 0..53 {
    week = week_of("{week_of("2026-01-01").day(number * 7)}")
    given = seasons.list.filter_map(it => week.phase_of(Seasons.one(it)))
    expect week.phase_of(seasons) == given.min_by(phase => Int(phase))
  }
}

test "a species is back on the next real date that's in season" {
  (today, seasons, back) = each(
    ("2026-05-11", "03-15..05-17 08-21..09-30", "2026-08-21"),
    ("2026-05-11", "03-15..05-16 05-18..09-30", "2026-05-18"),
    ("2027-01-10", "01-01..01-10 02-29..04-01", "2027-03-01"),
    ("2027-01-10", "01-01..01-10 02-29..02-29", "2028-01-01"),
    ("2028-01-10", "01-01..01-10 02-29..02-29", "2028-02-29"),
  )
  expect week_of(today).phase_of(during(seasons)) == :ending
  expect week_of(today).next_due(during(seasons)) == MonthDay(date(back))
}
