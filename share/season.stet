// A part of the year in which a species can be seen.
part season_lemmas

import time
import ./month_day { MonthDay, calendar_size, days_before, leap_day, most_days_in }

// Both days are in the season. If `last` comes before `first`, it runs across New Year.
pub data Season { first: MonthDay, last: MonthDay }

pub fn Season.crosses_new_year(self) -> Bool { @last < @first }

pub fn Season.covers(self, day: MonthDay) -> Bool {
  claim result
    == if @crosses_new_year() { day >= @first or day <= @last } else { @first <= day <= @last }

  @first.steps_to(day) <= @first.steps_to(@last)
}

// How many of a real year's dates are in the season, found by trying each one.
pub spec fn Season.dates_in(self, year: time.Year) -> Int {
  range_list(1, 13).sum(month => @dates_in_month(year, month))
}

pub spec fn Season.dates_in_month(self, year: time.Year, month: Int) -> Int {
  range_list(1, 32).count(day => @has_date(year, month, day))
}

pub spec fn Season.has_date(self, year: time.Year, month: Int, day: Int) -> Bool {
  1 <= month <= 12
    and 1 <= day <= time.days_in_month(year, month)
    and @covers(MonthDay { month, day })
}

pub fn Season.day_count(self, is_leap_year: Bool) -> Int {
  claim every year: time.Year {
    if time.is_leap_year(year) == is_leap_year { result == @dates_in(year) }
  } by {
    count_months(self, year, 12)
  }

  days = @first.steps_to(@last) + 1
  if @covers(leap_day) and not is_leap_year { days - 1 } else { days }
}

pub fn Season.is_all_year(self) -> Bool {
  claim result == every day: MonthDay { @covers(day) }

  prove @day_count(is_leap_year: true) == calendar_size or not @covers(@last.next())
  @day_count(is_leap_year: true) == calendar_size
}

// Whether every day of `other` is in this season too.
pub fn Season.includes(self, other: Season) -> Bool {
  claim result == every day: MonthDay {
    if other.covers(day) { @covers(day) }
  }

  // A season that starts inside this one can only leave it by the day after its last.
  @is_all_year() or (@covers(other.first) and not other.covers(@last.next()))
}

// Whether at least one day lies between the two, both ways round the year.
pub fn Season.is_apart_from(self, other: Season) -> Bool {
  claim result == every day: MonthDay {
    not ((@covers(day) or @covers(day.next())) and (other.covers(day) or other.covers(day.next())))
  }

  @stops_short_of(other.first) and other.stops_short_of(@first)
}

fn Season.stops_short_of(self, day: MonthDay) -> Bool {
  @first.steps_to(@last) + 1 < @first.steps_to(day)
}

// The smallest extension of this season that covers `day`.
pub fn Season.extended_to(self, day: MonthDay) -> Season {
  claim result.covers(day) and result.includes(self)
  claim if @covers(day) { result == self }

  // Nobody who went looking on a day of the old season is told that it's now out of season.
  claim every kept: MonthDay {
    if @covers(kept) { result.covers(kept) }
  }

  // No season that would do as well is shorter, in either kind of year.
  claim every other: Season {
    if other.covers(day) and other.includes(self) {
      every is_leap_year: Bool {
        result.day_count(is_leap_year) <= other.day_count(is_leap_year)
      }
    }
  }

  // Just one end moves. If neither way is shorter in either kind of year, it's the start.
  spec by_start = Season { ..self, first: day }
  spec by_end = Season { ..self, last: day }
  spec is_tie = every is_leap_year: Bool {
    by_start.day_count(is_leap_year) == by_end.day_count(is_leap_year)
  }

  claim if not @covers(day) { result == by_start or (result == by_end and not is_tie) }

  if @covers(day) { return self }
  earlier = Season { first: day, last: @last }
  later = Season { first: @first, last: day }
  if later.size() < earlier.size() { later } else { earlier }
}

// Of two seasons that are as long in a leap year, one that has 29 February is shorter in the rest.
fn Season.size(self) -> (Int, Int) {
  (@day_count(is_leap_year: true), @day_count(is_leap_year: false))
}

// The run of days that `extended_to` adds, or none if `day` is already covered.
pub fn Season.days_to_add(self, day: MonthDay) -> Season? {
  claim (result is none) == @covers(day)
  claim if result is some(added) {
    every other: MonthDay {
      added.covers(other) == (@extended_to(day).covers(other) and not @covers(other))
    }
  }

  claim if result is some(added) {
    every is_leap_year: Bool {
      @day_count(is_leap_year) + added.day_count(is_leap_year)
        == @extended_to(day).day_count(is_leap_year)
    }
  }

  if @covers(day) { return none }
  if @extended_to(day).first == day {
    Season { first: day, last: @first.previous() }
  } else {
    Season { first: @last.next(), last: day }
  }
}
