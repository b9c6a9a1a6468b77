// Why counting a season's dates one by one gives what `Season.day_count` gets by subtracting.
part of season

// How many of the calendar's positions before `end` are in the season.
spec fn covered_before(season: Season, end: Int) -> Int {
  (first, last) = (season.first.position(), season.last.position())
  if first <= last {
    max(min(end, last + 1) - first, 0)
  } else {
    min(end, last + 1) + max(end - first, 0)
  }
}

// The count for a month's first `days` days.
proof fn count_in_month(season: Season, year: time.Year, month: time.Month, days: Size) {
  claim range_list(1, days + 1).count(day => season.has_date(year, month, day))
    == covered_before(season, days_before(month) + min(days, time.days_in_month(year, month)))
      - covered_before(season, days_before(month))

  if days > 0 { count_in_month(season, year, month, days - 1) }
}

// The count from January to the end of `month`.
proof fn count_months(season: Season, year: time.Year, month: time.Month) {
  spec skips_a_day = month >= 2 and season.covers(leap_day) and not time.is_leap_year(year)
  claim range_list(1, month + 1).sum(it => season.dates_in_month(year, it))
    == covered_before(season, days_before(month) + most_days_in(month))
      - (if skips_a_day { 1 } else { 0 })

  count_in_month(season, year, month, 31)
  if month > 1 { count_months(season, year, month - 1) }
}
