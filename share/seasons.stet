// All of a species' seasons, taken together.
import time
import ./month_day { MonthDay }
import ./season { Season }

pub const most_seasons = 3

// They're in the order of their first days, from 1 January.
pub data Seasons { list: List<Season> }
  where 1 <= list.size <= most_seasons and are_in_order(list) and are_apart(list)

fn are_in_order(list: [Season]) -> Bool {
  claim result == every j in 0..list.size {
    every i in 0..j { list[i].first < list[j].first }
  }

  all_pairs(list, (earlier, later) => earlier.first < later.first)
}

fn are_apart(list: [Season]) -> Bool {
  claim result == every j in 0..list.size {
    every i in 0..j { list[i].is_apart_from(list[j]) }
  }

  all_pairs(list, (one, other) => one.is_apart_from(other))
}

fn all_pairs(list: [Season], holds: fn(Season, Season) -> Bool) -> Bool {
  for j in 0..list.size {
    for i in 0..j {
      if not holds(list[i], list[j]) { return false }
    }
  }

  true
}

// Why what an editor typed can't be a species' seasons.
pub table Flaw | message: Str {
  wrong_count  | "Give from one to three seasons."
  too_close    | "Seasons can't overlap or touch. Leave at least one day between them."
}

// `typed` may be in any order.
pub fn Seasons.new(typed: [Season]) -> Seasons fails Flaw {
  claim succeeds == (1 <= typed.size <= 3 and are_apart(typed))
  claim if succeeds { is_permutation(result.list, typed) }

  if not (1 <= typed.size <= most_seasons) { fail Flaw.wrong_count }
  if not are_apart(typed) { fail Flaw.too_close }
  Seasons { list: typed.sorted_by(it => it.first) }
}

pub fn Seasons.one(season: Season) -> Seasons { Seasons { list: [season] } }

pub fn Seasons.covers(self, day: MonthDay) -> Bool { @list.any(it => it.covers(day)) }

// No date is counted twice, since the seasons are apart.
pub spec fn Seasons.dates_in(self, year: time.Year) -> Int { @list.sum(it => it.dates_in(year)) }

pub fn Seasons.day_count(self, is_leap_year: Bool) -> Int {
  @list.sum(it => it.day_count(is_leap_year))
}

pub fn Seasons.is_all_year(self) -> Bool {
  claim result == every day: MonthDay { @covers(day) }

  @list[0].is_all_year()
}

// Whether every day of `other` is in one of these seasons too.
pub fn Seasons.includes(self, other: Seasons) -> Bool {
  claim result == every day: MonthDay {
    if other.covers(day) { @covers(day) }
  }

  other.list.all(inner => @list.any(outer => outer.includes(inner)))
}

// ## Extensions

// `season` gains the days in `added`, and becomes `grown`. If they fill a gap, `grown` takes in the
// season on its other side too.
pub data Proposal { season: Season, added: Season, grown: Season }

// The smallest extension that covers `day`, or none if it's already covered.
pub fn Seasons.proposal_for(self, day: MonthDay) -> Proposal? {
  claim (result is none) == @covers(day)

  // One of the seasons grows just as it would alone, and only by days that none of them has.
  claim if result is some(chosen) {
    @list.has(chosen.season)
      and chosen.season.days_to_add(day) == chosen.added
      and every other: MonthDay { not (chosen.added.covers(other) and @covers(other)) }
  }

  // No season could get there with fewer days, in either kind of year.
  claim if result is some(chosen) {
    every rival in @list {
      rival.days_to_add(day) is some(needed) and every is_leap_year: Bool {
        chosen.added.day_count(is_leap_year) <= needed.day_count(is_leap_year)
      }
    }
  }

  // A season only ends later if that's shorter, in some kind of year, than any starting earlier.
  claim if result is some(chosen) and chosen.season.extended_to(day).first != day {
    every rival in @list {
      any is_leap_year: Bool {
        chosen.added.day_count(is_leap_year)
          < Season { first: day, last: rival.first.previous() }.day_count(is_leap_year)
      }
    }
  }

  if @covers(day) { return none }
  previous = @nearest_by(it => it.last.steps_to(day))
  next = @nearest_by(it => day.steps_to(it.first))

  // Seen from inside this gap, the rest of the year is like one long season.
  rest = Season { first: next.first, last: previous.last }
  added = rest.days_to_add(day) else panic("the day is in the gap")
  if rest.extended_to(day).first != day {
    Proposal { season: previous, added, grown: Season { ..previous, last: day } }
  } else if previous != next and previous.last.next() == day {
    Proposal { season: next, added, grown: Season { ..next, first: previous.first } }
  } else {
    Proposal { season: next, added, grown: Season { ..next, first: day } }
  }
}

fn Seasons.nearest_by(self, distance: fn(Season) -> Int) -> Season {
  @list.min_by(distance) else panic("there's always a season")
}

// Whether extending these seasons to `day` adds `other` to them.
pub spec fn Seasons.would_add(self, day: MonthDay, other: MonthDay) -> Bool {
  @proposal_for(day) is some(proposal) and proposal.added.covers(other)
}

pub fn Seasons.extended_to(self, day: MonthDay) -> Seasons {
  claim never panics
  claim result.covers(day) and result.includes(self)
  claim if @covers(day) { result == self }
  claim every other: MonthDay {
    result.covers(other) == (@covers(other) or @would_add(day, other))
  }

  proposal = @proposal_for(day) else return self
  @taking_in(proposal.grown)
}

// How many days the extension for a sighting adds, in that sighting's year.
pub fn Seasons.days_needed(self, date: time.Date) -> Int {
  claim result == @extended_to(MonthDay(date)).dates_in(date.year) - @dates_in(date.year)

  proposal = @proposal_for(MonthDay(date)) else return 0
  proposal.added.day_count(is_leap_year: time.Date.of(date.year, 2, 29) is not none)
}

// Puts `season` in its place, instead of any that it includes.
fn Seasons.taking_in(self, season: Season) -> Seasons {
  others = @list.filter(it => not season.covers(it.first))
  earlier = others.filter(it => it.first < season.first)
  later = others.filter(it => it.first > season.first)
  Seasons { list: earlier + [season] + later }
}

// Extends the current seasons for an editor whose screen had them as `shown`. It's none if that
// would add days that their screen didn't propose.
pub fn Seasons.accepting(self, day: MonthDay, shown: Seasons) -> Seasons? {
  claim if result is some(accepted) { accepted == @extended_to(day) }
  claim (result is not none) == every other: MonthDay {
    if @would_add(day, other) { shown.would_add(day, other) }
  }

  // An editor is never turned away for a current screen, or for a sighting that's now covered.
  claim if shown == self or @covers(day) { result is not none }

  needed = @proposal_for(day) else return self
  agreed = try shown.proposal_for(day)
  if agreed.added.includes(needed.added) { @extended_to(day) } else { none }
}

// ## New seasons

// A sighting that needs more days than this is likely to be a stray, or part of another season.
pub const usual_days = 30

// These seasons and a new one of just the sighting's day, or none if that isn't on offer.
pub fn Seasons.with_new_season(self, date: time.Date) -> Seasons? {
  claim never panics

  spec needed = @extended_to(MonthDay(date)).dates_in(date.year) - @dates_in(date.year)
  claim (result is not none) == (needed > 30 and @list.size < 3)
  claim if result is some(more) {
    more.list.size == @list.size + 1 and every other: MonthDay {
      more.covers(other) == (@covers(other) or other == MonthDay(date))
    }
  }

  if @days_needed(date) <= usual_days or @list.size == most_seasons { return none }
  @taking_in(Season { first: MonthDay(date), last: MonthDay(date) })
}
