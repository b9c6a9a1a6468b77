// A day of the calendar with no year, such as 14 March.
import time

pub data MonthDay { month: time.Month, day: time.Day }
  where day <= most_days_in(month), "That month doesn't have so many days."

pub MonthDay is Ordered

// The calendar has a place for 29 February, which ordinary years skip.
pub const calendar_size = 366
pub const leap_day: MonthDay = MonthDay { month: 2, day: 29 }

pub table most_days_in(month: time.Month) -> Int {
  2                 => 29
  4 or 6 or 9 or 11 => 30
  else              => 31
}

pub table days_before(month: time.Month) -> Int {
  1    => 0
  2    => 31
  3    => 60
  4    => 91
  5    => 121
  6    => 152
  7    => 182
  8    => 213
  9    => 244
  10   => 274
  11   => 305
  else => 335
}

pub fn MonthDay.new(date: time.Date) -> MonthDay { MonthDay { month: date.month, day: date.day } }

// Counts from 0, which is 1 January.
pub fn MonthDay.position(self) -> Int {
  claim 0 <= result < calendar_size

  days_before(@month) + @day - 1
}

// How far forward `other` is on the calendar, going past New Year if need be.
pub fn MonthDay.steps_to(self, other: MonthDay) -> Int {
  claim 0 <= result < calendar_size

  steps = other.position() - @position()
  if steps < 0 { steps + calendar_size } else { steps }
}

pub fn MonthDay.next(self) -> MonthDay {
  claim @steps_to(result) == 1

  if @day < most_days_in(@month) { return MonthDay { month: @month, day: @day + 1 } }
  MonthDay { month: @month % 12 + 1, day: 1 }
}

pub fn MonthDay.previous(self) -> MonthDay {
  claim result.steps_to(self) == 1

  if @day > 1 { return MonthDay { month: @month, day: @day - 1 } }
  month = if @month == 1 { 12 } else { @month - 1 }
  MonthDay { month, day: most_days_in(month) }
}
