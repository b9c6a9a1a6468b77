import ./season { between, date, day, every_day }

// Reads seasons as an editor might type them, as in "08-21..09-30 03-15..05-15".
pub fn spans(text: Str) -> List<Season> {
  text.words().list().map(span => between(span[..5], span[7..]))
}

pub fn during(text: Str) -> Seasons { Seasons { list: spans(text) } }

pub fn whimbrel() -> Seasons { during("03-15..05-15 08-21..09-30") }

test "seasons are put in the order of their first days" {
  expect Seasons(spans("08-21..09-30 03-15..05-15")) == whimbrel()
  expect Seasons(spans("12-01..01-10 06-01..06-01 02-01..03-01")).list
    == spans("02-01..03-01 06-01..06-01 12-01..01-10")
}

test "there are from one to three" {
  typed = each("", "01-01..01-02 02-01..02-02 03-01..03-02 04-01..04-02")
  expect Seasons(spans(typed)) fails Flaw.wrong_count
}

test "seasons can't overlap or touch, either way round the year" {
  typed = spans(
    each(
      "03-01..04-30 05-01..06-01",
      "11-01..12-31 01-01..02-01",
      "11-01..03-10 01-05..01-20",
      "01-01..12-31 06-01..06-01",
      "01-01..02-29 03-01..04-30",
      "06-01..06-01 06-01..06-01",
      "02-01..03-01 06-01..07-01 10-01..01-31",
    )
  )
  expect Seasons(typed) fails Flaw.too_close
  expect Seasons(typed.reversed()) fails Flaw.too_close
}

test "one day between them is enough, even 29 February" {
  typed = spans(each("03-01..04-30 05-02..06-01", "01-01..02-28 03-01..04-30"))
  expect Seasons(typed).list == typed
}

test "two seasons are apart just when they make two runs of days" (one: Season, other: Season) {
  days = every_day().filter(it => one.covers(it) or other.covers(it))
  runs = days.count(it => not days.has(it.previous()))
  expect one.is_apart_from(other) == (runs == 2)
}

test "a day is in season if any season covers it" {
  expect whimbrel().covers(day(each("03-15", "05-15", "08-21", "09-05", "09-30")))
  expect not whimbrel().covers(day(each("03-14", "05-16", "08-20", "10-01")))
}

test "seasons don't include one that spans their gap" {
  expect whimbrel().includes(during("03-15..03-20 04-01..05-15 09-01..09-01"))
  expect not whimbrel().includes(during("05-01..09-01"))
}

// ## Extensions

test "the nearest end of any season moves" {
  (seen, expected) = each(
    ("09-05", "03-15..05-15 08-21..09-30"),
    ("05-20", "03-15..05-20 08-21..09-30"),
    ("08-11", "03-15..05-15 08-11..09-30"),
    ("07-02", "03-15..07-02 08-21..09-30"),
    ("12-01", "03-15..05-15 08-21..12-01"),
    ("12-28", "08-21..09-30 12-28..05-15"),
  )
  expect whimbrel().extended_to(day(seen)) == during(expected)
}

test "in a tie, the season that follows starts earlier" {
  expect whimbrel().extended_to(day("07-03")) == during("03-15..05-15 07-03..09-30")
}

test "a tie in one kind of year goes to the season that needs fewer days in the other" {
  (before, seen, after) = each(
    ("01-01..02-21 03-10..04-30", "03-01", "01-01..03-01 03-10..04-30"),
    ("01-01..02-19 03-08..04-30", "02-28", "01-01..02-19 02-28..04-30"),
    ("01-01..02-20 03-08..04-30", "02-28", "01-01..02-28 03-08..04-30"),
    ("01-01..02-20 03-10..04-30", "03-01", "01-01..02-20 03-01..04-30"),
  )
  expect during(before).extended_to(day(seen)) == during(after)
}

test "an extension that fills a gap joins just its two seasons" {
  (before, seen, after) = each(
    ("04-01..06-16 06-18..08-31", "06-17", "04-01..08-31"),
    ("01-02..02-01 06-01..06-30 11-01..12-31", "01-01", "06-01..06-30 11-01..02-01"),
    ("01-01..02-28 03-01..04-30", "02-29", "01-01..04-30"),
    ("01-02..06-16 06-18..12-31", "06-17", "01-02..12-31"),
  )
  expect during(before).extended_to(day(seen)) == during(after)
}

test "an extension that leaves 29 February joins nothing" {
  expect during("01-01..02-27 03-01..04-30").extended_to(day("02-28"))
    == during("01-01..02-28 03-01..04-30")
}

test "a single season grows as it always has" (season: Season, seen: MonthDay) {
  for it in [seen, season.last.next()] {
    expect Seasons.one(season).extended_to(it) == Seasons.one(season.extended_to(it))
  }
}

// ## Old screens

test "an old screen is accepted just when it showed every day that's still needed" {
  (shown, seen) = (during("05-01..08-15"), day("04-20"))
  expect during("04-25..09-01").accepting(seen, shown) == during("04-20..09-01")
  expect during("04-10..06-01").accepting(seen, shown) == during("04-10..06-01")
  expect during("05-01..06-01").accepting(seen, shown) == during("04-20..06-01")
  expect during("05-02..08-15").accepting(seen, shown) is none
  expect during("05-01..04-18").accepting(seen, shown) is none

  // The other end moves here, but only by the sighting's own day.
  expect during("05-01..04-19").accepting(seen, shown) == during("05-01..04-20")
}

test "a screen that proposed nothing adds nothing" {
  expect during("05-01..08-15").accepting(day("04-30"), during("04-01..08-15")) is none
}

test "the same goes for a screen that showed fewer seasons" {
  (shown, current) = (during("03-15..05-15"), during("03-15..05-15 09-05..09-05"))
  expect current.accepting(day("09-05"), shown) == current
  expect current.accepting(day("08-28"), shown) is none
  expect current.accepting(day("09-12"), shown) == during("03-15..05-15 09-05..09-12")
}

// ## New seasons

test "a new season is only for a sighting that needs more than 30 days, in its own year" {
  spring = during("03-15..05-15")
  expect spring.with_new_season(date(each("2026-04-01", "2026-06-14", "2026-02-13"))) is none
  expect spring.with_new_season(date("2026-06-15")) == during("03-15..05-15 06-15..06-15")
  expect spring.with_new_season(date("2024-02-13")) == during("02-13..02-13 03-15..05-15")
}

test "there's never a fourth" {
  expect during("03-15..05-15 07-03..07-03 08-21..09-30").with_new_season(date("2026-12-28"))
    is none
}
