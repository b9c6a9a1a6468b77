// All of a species' seasons, taken together.
import time
import ./month_day { MonthDay }
import ./season { Season }

pub const most_seasons = 3

// They're in the order of their first days, from 1 January.
pub data Seasons { list: List<Season> }
  where 1 <= list.size <= most_seasons and are_in_order(list) and are_apart(list)

fn are_in_order(list: [Season]) -> Bool {
  claim result == every j in 0..list.size {
    every i in 0..j { list[i].first < list[j].first }
  }

  all_pairs(list, (earlier, later) => earlier.first < later.first)
}

fn are_apart(list: [Season]) -> Bool {
  claim result == every j in 0..list.size {
    every i in 0..j { list[i].is_apart_from(list[j]) }
  }

  all_pairs(list, (one, other) => one.is_apart_from(other))
}

fn all_pairs(list: [Season], holds: fn(Season, Season) -> Bool) -> Bool {
  for j in 0..list.size {
    for i in 0..j {
      if not holds(list[i], list[j]) { return false }
    }
  }

  true
}

// Why what an editor typed can't be a species' seasons.
pub table Flaw | message: Str {
  wrong_count  | "Give from one to three seasons."
  too_close    | "Seasons can't overlap or touch. Leave at least one day between them."
}

// `typed` may be in any order.
pub fn Seasons.new(typed: [Season]) -> Seasons fails Flaw {
  claim succeeds == (1 <= typed.size <= 3 and are_apart(typed))
  claim if succeeds { is_permutation(result.list, typed) }

  if not (1 <= typed.size <= most_seasons) { fail Flaw.wrong_count }
  if not are_apart(typed) { fail Flaw.too_close }
  Seasons { list: typed.sorted_by(it => it.first) }
}

pub fn Seasons.one(season: Season) -> Seasons { Seasons { list: [season] } }

pub fn Seasons.covers(self, day: MonthDay) -> Bool { @list.any(it => it.covers(day)) }

// No date is counted twice, since the seasons are apart.
pub spec fn Seasons.dates_in(self, year: time.Year) -> Int { @list.sum(it => it.dates_in(year)) }

pub fn Seasons.day_count(self, is_leap_year: Bool) -> Int {
  @list.sum(it => it.day_count(is_leap_year))
}

pub fn Seasons.is_all_year(self) -> Bool {
  claim result == every day: MonthDay { @covers(day) }

  @list[0].is_all_year()
}

// Whether every day of `other` is in one of these seasons too.
pub fn Seasons.includes(self, other: Seasons) -> Bool {
  claim result == every day: MonthDay {
    if other.covers(day) { @covers(day) }
  }

  other.list.all(inner => @list.any(outer => outer.includes(inner)))
}
