// The part of the year in which a species can be seen.
import ./month_day { MonthDay, leap_day }

// Both days are in the season. If `last` comes before `first`, it runs across New Year.
pub data Season { first: MonthDay, last: MonthDay }

pub fn Season.crosses_new_year(self) -> Bool { @last < @first }

pub fn Season.covers(self, day: MonthDay) -> Bool {
  claim result
    == if @crosses_new_year() { day >= @first or day <= @last } else { @first <= day <= @last }

  @first.steps_to(day) <= @first.steps_to(@last)
}

pub fn Season.day_count(self, is_leap_year: Bool) -> Int {
  days = @first.steps_to(@last) + 1
  if @covers(leap_day) and not is_leap_year { days - 1 } else { days }
}
