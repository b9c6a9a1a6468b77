import ./season { between, day, every_day }

// Reads seasons as an editor might type them, as in "08-21..09-30 03-15..05-15".
pub fn spans(text: Str) -> List<Season> {
  text.words().list().map(span => between(span[..5], span[7..]))
}

pub fn during(text: Str) -> Seasons { Seasons { list: spans(text) } }

pub fn only(first: Str, last: Str) -> Seasons { Seasons.one(between(first, last)) }

pub fn whimbrel() -> Seasons { during("03-15..05-15 08-21..09-30") }

test "seasons are put in the order of their first days" {
  expect Seasons(spans("08-21..09-30 03-15..05-15")) == whimbrel()
  expect Seasons(spans("12-01..01-10 06-01..06-01 02-01..03-01")).list
    == spans("02-01..03-01 06-01..06-01 12-01..01-10")
}

test "there are from one to three" {
  typed = each("", "01-01..01-02 02-01..02-02 03-01..03-02 04-01..04-02")
  expect Seasons(spans(typed)) fails Flaw.wrong_count
}

test "seasons can't overlap or touch, either way round the year" {
  typed = spans(
    each(
      "03-01..04-30 05-01..06-01",
      "11-01..12-31 01-01..02-01",
      "11-01..03-10 01-05..01-20",
      "01-01..12-31 06-01..06-01",
      "01-01..02-29 03-01..04-30",
      "06-01..06-01 06-01..06-01",
      "02-01..03-01 06-01..07-01 10-01..01-31",
    )
  )
  expect Seasons(typed) fails Flaw.too_close
  expect Seasons(typed.reversed()) fails Flaw.too_close
}

test "one day between them is enough, even 29 February" {
  typed = spans(each("03-01..04-30 05-02..06-01", "01-01..02-28 03-01..04-30"))
  expect Seasons(typed).list == typed
}

test "two seasons are apart just when they make two runs of days" (one: Season, other: Season) {
  days = every_day().filter(it => one.covers(it) or other.covers(it))
  runs = days.count(it => not days.has(it.previous()))
  expect one.is_apart_from(other) == (runs == 2)
}

test "a day is in season if any season covers it" {
  expect whimbrel().covers(day(each("03-15", "05-15", "08-21", "09-05", "09-30")))
  expect not whimbrel().covers(day(each("03-14", "05-16", "08-20", "10-01")))
}

test "seasons don't include one that spans their gap" {
  expect whimbrel().includes(during("03-15..03-20 04-01..05-15 09-01..09-01"))
  expect not whimbrel().includes(only("05-01", "09-01"))
}
