// All of a species' seasons, taken together.
part seasons_lemmas

import time
import ./month_day { MonthDay }
import ./season { Season }

pub const most_seasons = 3

// They're in the order of their first days, from 1 January.
pub data Seasons { list: List<Season> }
  where 1 <= list.size <= most_seasons and are_in_order(list) and are_apart(list)

// What that `where` comes to, for any seasons that are saved or sent.
pub proof fn never_overlap_or_touch(seasons: Seasons, i: Size, j: Size, day: MonthDay) {
  claim 1 <= seasons.list.size <= 3
  claim if i != j
      and i < seasons.list.size
      and j < seasons.list.size
      and seasons.list[i].covers(day) {
    not seasons.list[j].covers(day) and not seasons.list[j].covers(day.next())
  }
}

fn are_in_order(list: [Season]) -> Bool {
  claim result == every j in 0..list.size {
    every i in 0..j { list[i].first < list[j].first }
  }

  all_pairs(list, (earlier, later) => earlier.first < later.first)
}

fn are_apart(list: [Season]) -> Bool {
  claim result == every j in 0..list.size {
    every i in 0..j { list[i].is_apart_from(list[j]) }
  }

  all_pairs(list, (one, other) => one.is_apart_from(other))
}

fn all_pairs(list: [Season], holds: fn(Season, Season) -> Bool) -> Bool {
  for j in 0..list.size {
    for i in 0..j {
      if not holds(list[i], list[j]) { return false }
    }
  }

  true
}

// Why what an editor typed can't be a species' seasons.
pub table Flaw | message: Str {
  wrong_count  | "Give from one to three seasons."
  too_close    | "Seasons can't overlap or touch. Leave at least one day between them."
}

// `typed` may be in any order.
pub fn Seasons.new(typed: [Season]) -> Seasons fails Flaw {
  claim never panics
  claim succeeds == (1 <= typed.size <= 3 and are_apart(typed))
  claim if succeeds { is_permutation(result.list, typed) }

  if not (1 <= typed.size <= most_seasons) { fail Flaw.wrong_count }
  if not are_apart(typed) { fail Flaw.too_close }
  list = typed.sorted_by(it => it.first)
  proof reordering_keeps_apart(typed, list)
  Seasons { list }
}

pub fn Seasons.one(season: Season) -> Seasons { Seasons { list: [season] } }

pub fn Seasons.covers(self, day: MonthDay) -> Bool { @list.any(it => it.covers(day)) }

// No date is counted twice, since the seasons are apart.
pub spec fn Seasons.dates_in(self, year: time.Year) -> Int { @list.sum(it => it.dates_in(year)) }

pub fn Seasons.day_count(self, is_leap_year: Bool) -> Int {
  claim every year: time.Year {
    if time.is_leap_year(year) == is_leap_year { result == @dates_in(year) }
  }

  @list.sum(it => it.day_count(is_leap_year))
}

pub fn Seasons.is_all_year(self) -> Bool {
  claim result == every day: MonthDay { @covers(day) }

  @list[0].is_all_year()
}

// Whether every day of `other` is in one of these seasons too.
pub fn Seasons.includes(self, other: Seasons) -> Bool {
  claim result == every day: MonthDay {
    if other.covers(day) { @covers(day) }
  }

  spec has_every_day = every day: MonthDay {
    if other.covers(day) { @covers(day) }
  }

  prove every inner in other.list {
    if has_every_day { @list.any(outer => outer.includes(inner)) }
  } by {
    if has_every_day { one_includes(self, inner) }
  }

  other.list.all(inner => @list.any(outer => outer.includes(inner)))
}

// ## Extensions

// `season` gains the days in `added`, and becomes `grown`. If they fill a gap, `grown` also takes
// in `absorbed`, the season on its other side.
pub data Proposal { season: Season, added: Season, absorbed: Season? = none, grown: Season }

// `rival` can't reach `day` with fewer days, in either kind of year. If this ends a season later,
// it also needs fewer, in some kind of year, than starting `rival` earlier.
pub spec fn Proposal.beats(self, rival: Season, day: MonthDay) -> Bool {
  opaque
  needed = rival.days_to_add(day) else return false
  by_start = Season { first: day, last: rival.first.previous() }
  is_fewest = every is_leap_year: Bool {
    @added.day_count(is_leap_year) <= needed.day_count(is_leap_year)
  }

  is_fewer = @added.day_count(is_leap_year: true) < by_start.day_count(is_leap_year: true)
    or @added.day_count(is_leap_year: false) < by_start.day_count(is_leap_year: false)

  is_fewest and (@season.extended_to(day).first == day or is_fewer)
}

// The smallest extension that covers `day`, or none if it's already covered.
pub fn Seasons.proposal_for(self, day: MonthDay) -> Proposal? {
  claim (result is none) == @covers(day)

  // One of the seasons grows just as it would alone, and no other would do better.
  claim if result is some(chosen) {
    @list.has(chosen.season)
      and chosen.season.days_to_add(day) == chosen.added
      and every rival in @list { chosen.beats(rival, day) }
  }

  claim if result is some(chosen) {
    chosen.adds_up()
      and (if chosen.absorbed is some(other) { @list.has(other) and other != chosen.season })
      and every it in @list { chosen.fits_beside(it) }
  }

  if @covers(day) { return none }
  previous = @nearest_by(it => it.last.steps_to(day))
  next = @nearest_by(it => day.steps_to(it.first))
  prove every it in @list { is_beyond(it, previous, next, day) }
  Proposal.in_gap(previous, next, day)
}

// `previous` and `next` are the seasons on either side of `day`, and may be the same one.
fn Proposal.in_gap(previous: Season, next: Season, day: MonthDay) -> Proposal {
  proved require are_around(previous, next, day)
  claim never panics
  claim result.season == previous or result.season == next
  claim if result.absorbed is some(other) { other == previous and other != result.season }
  claim suits_gap(result, previous, next, day)

  // Seen from inside this gap, the rest of the year is like one long season.
  rest = Season { first: next.first, last: previous.last }
  if rest.extended_to(day).first != day {
    added = Season { first: previous.last.next(), last: day }
    chosen = Proposal { season: previous, added, grown: Season { ..previous, last: day } }
    proof ending_later_suits(chosen, previous, next, day)
    return chosen
  }

  added = Season { first: day, last: next.first.previous() }
  if previous != next and previous.last.next() == day {
    grown = Season { ..next, first: previous.first }
    chosen = Proposal { season: next, added, absorbed: previous, grown }
    proof joining_suits(chosen, previous, next, day)
    return chosen
  }

  chosen = Proposal { season: next, added, grown: Season { ..next, first: day } }
  proof starting_earlier_suits(chosen, previous, next, day)
  chosen
}

fn Seasons.nearest_by(self, distance: fn(Season) -> Int) -> Season {
  @list.min_by(distance) else panic("there's always a season")
}

// Whether extending these seasons to `day` adds `other` to them.
pub spec fn Seasons.would_add(self, day: MonthDay, other: MonthDay) -> Bool {
  @proposal_for(day) is some(proposal) and proposal.added.covers(other)
}

pub fn Seasons.extended_to(self, day: MonthDay) -> Seasons {
  claim never panics
  claim result.covers(day) and result.includes(self)
  claim if @covers(day) { result == self }
  claim every other: MonthDay {
    result.covers(other) == (@covers(other) or @would_add(day, other))
  }

  claim if @proposal_for(day) is some(chosen) {
    result.list.has(chosen.grown)
      and result.list.size == @list.size - (if chosen.absorbed is none { 0 } else { 1 })
      and every is_leap_year: Bool {
        result.day_count(is_leap_year)
          == @day_count(is_leap_year) + chosen.added.day_count(is_leap_year)
      }
  }

  proposal = @proposal_for(day) else return self
  proof parts_leave(self, proposal, _ => 1)
  extended = @taking_in(proposal.grown)

  // The days add up in each kind of year.
  proof days_add_up(self, proposal, extended, is_leap_year: true)
  proof days_add_up(self, proposal, extended, is_leap_year: false)
  extended
}

// How many days the extension for a sighting adds, in that sighting's year.
pub fn Seasons.days_needed(self, date: time.Date) -> Int {
  claim result == @extended_to(MonthDay(date)).dates_in(date.year) - @dates_in(date.year)

  proposal = @proposal_for(MonthDay(date)) else return 0
  proposal.added.day_count(is_leap_year: time.Date.of(date.year, 2, 29) is not none)
}

// An extension that adds no more days than this is small, and can be accepted along with the
// others.
pub const small_days = 7

// Puts `season` in its place, instead of any that it includes.
fn Seasons.taking_in(self, season: Season) -> Seasons {
  proved require every it in @list { has_room_for(season, it) }
  proved require @list.size < most_seasons or any it in @list { season.covers(it.first) }
  claim never panics
  claim result.list.has(season)
  claim every day: MonthDay { result.covers(day) == (@covers(day) or season.covers(day)) }
  claim is_permutation(result.list, @list.filter(it => not season.covers(it.first)) + [season])

  others = @list.filter(it => not season.covers(it.first))
  earlier = others.filter(it => it.first < season.first)
  later = others.filter(it => it.first > season.first)
  prove are_in_order(others)
  prove are_in_order(earlier) and are_in_order(later)
  list = earlier + [season] + later
  proof all_are_apart(self)
  prove list.size <= 3
  prove are_in_order(list)
  prove every it in others { it.is_apart_from(season) and season.is_apart_from(it) }
  prove every one in list {
    every other in list { one == other or one.is_apart_from(other) }
  }

  prove are_apart(list)
  Seasons { list }
}

// Extends the current seasons for an editor whose screen had them as `shown`. It's none if that
// would add days that their screen didn't propose.
pub fn Seasons.accepting(self, day: MonthDay, shown: Seasons) -> Seasons? {
  claim if result is some(accepted) { accepted == @extended_to(day) }
  claim (result is not none) == every other: MonthDay {
    if @would_add(day, other) { shown.would_add(day, other) }
  }

  // An editor is never turned away for a current screen, or for a sighting that's now covered.
  claim if shown == self or @covers(day) { result is not none }

  needed = @proposal_for(day) else return self
  agreed = try shown.proposal_for(day)
  if agreed.added.includes(needed.added) { @extended_to(day) } else { none }
}

// ## New seasons

// A sighting that needs more days than this is likely to be a stray, or part of another season.
pub const usual_days = 30

// These seasons and a new one of just the sighting's day, or none if that isn't on offer.
pub fn Seasons.with_new_season(self, date: time.Date) -> Seasons? {
  claim never panics

  spec needed = @extended_to(MonthDay(date)).dates_in(date.year) - @dates_in(date.year)
  claim (result is not none) == (needed > 30 and @list.size < 3)
  claim if result is some(more) {
    more.list.size == @list.size + 1 and every other: MonthDay {
      more.covers(other) == (@covers(other) or other == MonthDay(date))
    }
  }

  if @days_needed(date) <= usual_days or @list.size == most_seasons { return none }
  day = MonthDay(date)
  new = Season { first: day, last: day }
  proof far_day_is_free(self, day)
  prove every it in @list { not new.covers(it.first) }
  @taking_in(new)
}
