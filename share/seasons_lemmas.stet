// What the proofs about several seasons rest on.
part of seasons

// ## The seasons are apart

proof fn all_are_apart(seasons: Seasons) {
  claim every one in seasons.list {
    every other in seasons.list { one == other or one.is_apart_from(other) }
  }
}

proof fn reordering_keeps_apart(typed: [Season], list: [Season]) {
  require 1 <= typed.size <= 3 and are_apart(typed) and is_permutation(list, typed)
  claim are_apart(list)

  prove every one in list { typed.has(one) }
}

// A run of days that leaves `outer` does so by the day after its last, which is in no season.
proof fn gap_follows(seasons: Seasons, outer: Season) {
  require seasons.list.has(outer) and not outer.is_all_year()
  claim not seasons.covers(outer.last.next())
}

proof fn one_includes(seasons: Seasons, inner: Season) {
  require every day: MonthDay {
    if inner.covers(day) { seasons.covers(day) }
  }

  claim seasons.list.any(outer => outer.includes(inner))

  prove every outer in seasons.list {
    if outer.covers(inner.first) { outer.includes(inner) }
  } by {
    if not outer.is_all_year() { gap_follows(seasons, outer) }
  }
}

// ## What's asked of a proposal

// `grown` is made of just the other parts.
spec fn Proposal.adds_up(self) -> Bool {
  opaque
  (every day: MonthDay {
    @grown.covers(day)
      == (@season.covers(day) or @added.covers(day) or @absorbed?.covers(day) == true)
  })
    and every is_leap_year: Bool {
      @grown.day_count(is_leap_year)
        == @season.day_count(is_leap_year)
          + @added.day_count(is_leap_year)
          + (@absorbed?.day_count(is_leap_year) else 0)
    }
}

// Either `season` is one of the parts, or it's left well alone.
spec fn Proposal.fits_beside(self, season: Season) -> Bool {
  has_room_for(@grown, season)
    and @grown.covers(season.first) == (season == @season or season == @absorbed)
}

spec fn has_room_for(season: Season, other: Season) -> Bool {
  if season.covers(other.first) { season.includes(other) } else { season.is_apart_from(other) }
}

// Whether `season` is `previous`, is `next`, or lies further from `day` than they do.
spec fn is_beyond(season: Season, previous: Season, next: Season, day: MonthDay) -> Bool {
  not season.covers(day)
    and (season == previous or season.is_apart_from(previous))
    and (season == next or season.is_apart_from(next))
    and previous.last.steps_to(day) <= season.last.steps_to(day)
    and day.steps_to(next.first) <= day.steps_to(season.first)
}

spec fn are_around(previous: Season, next: Season, day: MonthDay) -> Bool {
  is_beyond(previous, previous, next, day) and is_beyond(next, previous, next, day)
}

// All that a proposal has to do, for any seasons that have this gap.
spec fn suits_gap(chosen: Proposal, previous: Season, next: Season, day: MonthDay) -> Bool {
  opaque
  chosen.season.days_to_add(day) == chosen.added and chosen.adds_up() and every it: Season {
    if is_beyond(it, previous, next, day) { chosen.fits_beside(it) and chosen.beats(it, day) }
  }
}

// ## The nearer side of the gap adds the fewest days

spec fn run_before(season: Season, day: MonthDay) -> Season {
  Season { first: day, last: season.first.previous() }
}

spec fn run_after(season: Season, day: MonthDay) -> Season {
  Season { first: season.last.next(), last: day }
}

spec fn is_better_way(added: Season, season: Season, day: MonthDay, starts_earlier: Bool) -> Bool {
  (before, after) = (run_before(season, day), run_after(season, day))
  is_fewest = every is_leap_year: Bool {
    added.day_count(is_leap_year) <= before.day_count(is_leap_year)
      and added.day_count(is_leap_year) <= after.day_count(is_leap_year)
  }

  is_fewest
    and (starts_earlier
      or added.day_count(true) < before.day_count(true)
      or added.day_count(false) < before.day_count(false))
}

spec fn start_is_nearer(previous: Season, next: Season, day: MonthDay) -> Bool {
  Season { first: next.first, last: previous.last }.extended_to(day).first == day
}

proof fn takes_better_way(season: Season, day: MonthDay) {
  claim if season.days_to_add(day) is some(added) {
    is_better_way(added, season, day, season.extended_to(day).first == day)
  }

  if not season.covers(day) {
    prove every is_leap_year: Bool {
      Season { ..season, first: day }.day_count(is_leap_year)
        == season.day_count(is_leap_year) + run_before(season, day).day_count(is_leap_year)
    }

    prove every is_leap_year: Bool {
      Season { ..season, last: day }.day_count(is_leap_year)
        == season.day_count(is_leap_year) + run_after(season, day).day_count(is_leap_year)
    }
  }
}

// Of two runs that start or end on the same day, the shorter has no more days in either kind of
// year.
proof fn shorter_has_fewer(short: Season, long: Season) {
  require short.first == long.first or short.last == long.last
  require short.first.steps_to(short.last) <= long.first.steps_to(long.last)
  claim every is_leap_year: Bool {
    short.day_count(is_leap_year) <= long.day_count(is_leap_year)
  }
}

// `day` is reached by `added`, which is the better of the two ways across its gap.
proof fn nearest_beats(
  chosen: Proposal,
  previous: Season,
  next: Season,
  day: MonthDay,
  rival: Season,
) {
  require not previous.covers(day) and not next.covers(day) and not rival.covers(day)
  require previous.last.steps_to(day) <= rival.last.steps_to(day)
  require day.steps_to(next.first) <= day.steps_to(rival.first)
  require is_better_way(
    chosen.added,
    Season { first: next.first, last: previous.last },
    day,
    chosen.season.extended_to(day).first == day,
  )
  claim chosen.beats(rival, day)

  shorter_has_fewer(run_before(next, day), run_before(rival, day))
  shorter_has_fewer(run_after(previous, day), run_after(rival, day))
  prove rival.days_to_add(day) == run_before(rival, day)
    or rival.days_to_add(day) == run_after(rival, day)
}

// The season on the nearer side would grow that way by itself too.
proof fn grows_as_alone(previous: Season, next: Season, day: MonthDay) {
  require are_around(previous, next, day)

  spec rest = Season { first: next.first, last: previous.last }
  claim not rest.covers(day)
  claim if start_is_nearer(previous, next, day) {
    next.extended_to(day) == Season { ..next, first: day }
  } else {
    previous.extended_to(day) == Season { ..previous, last: day } and day.steps_to(next.first) > 1
  }
}

proof fn beats_all(chosen: Proposal, previous: Season, next: Season, day: MonthDay) {
  require are_around(previous, next, day)
  require if start_is_nearer(previous, next, day) {
    chosen.season == next and chosen.added == run_before(next, day)
  } else {
    chosen.season == previous and chosen.added == run_after(previous, day)
  }

  claim chosen.season.days_to_add(day) == chosen.added
  claim every it: Season {
    if is_beyond(it, previous, next, day) { chosen.beats(it, day) }
  }

  rest = Season { first: next.first, last: previous.last }
  grows_as_alone(previous, next, day)
  takes_better_way(rest, day)
  prove rest.days_to_add(day) == chosen.added
  prove every it: Season {
    if is_beyond(it, previous, next, day) { chosen.beats(it, day) }
  } by {
    if is_beyond(it, previous, next, day) { nearest_beats(chosen, previous, next, day, it) }
  }
}

// ## A season that grows stays apart from the rest

proof fn alone_adds_up(chosen: Proposal, day: MonthDay) {
  require chosen.absorbed is none and chosen.season.days_to_add(day) == chosen.added
  require chosen.grown == chosen.season.extended_to(day)
  claim chosen.adds_up() and chosen.fits_beside(chosen.season)
}

proof fn apart_fits(chosen: Proposal, other: Season) {
  claim if chosen.grown.is_apart_from(other)
      and other != chosen.season
      and other != chosen.absorbed {
    chosen.fits_beside(other)
  }
}

proof fn ends_later_apart(season: Season, day: MonthDay, other: Season) {
  claim if other.is_apart_from(season)
      and not other.covers(day)
      and not season.covers(day)
      and season.last.steps_to(day) <= other.last.steps_to(day)
      and day.steps_to(other.first) > 1 {
    Season { ..season, last: day }.is_apart_from(other)
  }
}

proof fn ending_later_suits(chosen: Proposal, previous: Season, next: Season, day: MonthDay) {
  require are_around(previous, next, day) and not start_is_nearer(previous, next, day)
  require chosen == Proposal {
    season: previous,
    added: run_after(previous, day),
    grown: Season { ..previous, last: day },
  }

  claim suits_gap(chosen, previous, next, day)

  grows_as_alone(previous, next, day)
  beats_all(chosen, previous, next, day)
  alone_adds_up(chosen, day)
  prove every it: Season {
    if is_beyond(it, previous, next, day) { chosen.fits_beside(it) }
  } by {
    ends_later_apart(previous, day, it)
  }
}

proof fn starts_earlier_apart(season: Season, day: MonthDay, other: Season) {
  claim if other.is_apart_from(season)
      and not other.covers(day)
      and not season.covers(day)
      and day.steps_to(season.first) <= day.steps_to(other.first)
      and other.last.steps_to(day) > 1 {
    Season { ..season, first: day }.is_apart_from(other)
  }
}

proof fn starting_earlier_suits(chosen: Proposal, previous: Season, next: Season, day: MonthDay) {
  require are_around(previous, next, day) and start_is_nearer(previous, next, day)
  require previous == next or previous.last.next() != day
  require chosen
    == Proposal { season: next, added: run_before(next, day), grown: Season { ..next, first: day } }
  claim suits_gap(chosen, previous, next, day)

  prove every it: Season {
    if is_beyond(it, previous, next, day) and it != next { it.last.steps_to(day) > 1 }
  }

  grows_as_alone(previous, next, day)
  beats_all(chosen, previous, next, day)
  alone_adds_up(chosen, day)
  prove every it: Season {
    if is_beyond(it, previous, next, day) { chosen.fits_beside(it) }
  } by {
    starts_earlier_apart(next, day, it)
    apart_fits(chosen, it)
  }
}

// ## So do two that join

spec fn meet_at(previous: Season, next: Season, day: MonthDay) -> Bool {
  previous.is_apart_from(next)
    and previous.last.steps_to(day) == 1
    and day.steps_to(next.first) == 1
}

proof fn joined_apart(previous: Season, next: Season, day: MonthDay, other: Season) {
  require meet_at(previous, next, day)
  claim if other.is_apart_from(previous) and other.is_apart_from(next) {
    Season { ..next, first: previous.first }.is_apart_from(other)
  }
}

proof fn joined_adds_up(previous: Season, next: Season, day: MonthDay) {
  require meet_at(previous, next, day)

  spec joined = Season { ..next, first: previous.first }
  spec gap = Season { first: day, last: day }
  claim Proposal { season: next, added: gap, absorbed: previous, grown: joined }.adds_up()

  prove previous.first.steps_to(next.last)
    == previous.first.steps_to(previous.last) + 2 + next.first.steps_to(next.last)
}

proof fn joining_suits(chosen: Proposal, previous: Season, next: Season, day: MonthDay) {
  require are_around(previous, next, day) and start_is_nearer(previous, next, day)
  require previous != next and previous.last.next() == day
  require chosen == Proposal {
    season: next,
    added: run_before(next, day),
    absorbed: previous,
    grown: Season { ..next, first: previous.first },
  }

  claim suits_gap(chosen, previous, next, day)

  prove meet_at(previous, next, day)
  prove chosen.added == Season { first: day, last: day }
  prove chosen.fits_beside(previous) and chosen.fits_beside(next)

  joined_adds_up(previous, next, day)
  beats_all(chosen, previous, next, day)
  prove every it: Season {
    if is_beyond(it, previous, next, day) { chosen.fits_beside(it) }
  } by {
    joined_apart(previous, next, day, it)
  }
}

// ## So does a new one

// A day that's more than one from a season doesn't touch it.
proof fn far_day_is_apart(chosen: Proposal, season: Season, day: MonthDay) {
  require chosen.beats(season, day) and chosen.added.day_count(is_leap_year: true) > 1
  claim Season { first: day, last: day }.is_apart_from(season)

  prove season.days_to_add(day) is some(needed) and needed.day_count(is_leap_year: true) > 1

  takes_better_way(season, day)
}

proof fn far_day_is_free(seasons: Seasons, day: MonthDay) {
  require seasons.proposal_for(day) is some(chosen)
    and chosen.added.day_count(is_leap_year: true) > 1
  claim every it in seasons.list { Season { first: day, last: day }.is_apart_from(it) } by {
    if seasons.proposal_for(day) is some(nearest) { far_day_is_apart(nearest, it, day) }
  }
}

// ## The seasons gain just the days that are added

// `grown` takes in just the one or two seasons that the proposal names.
spec fn has_parts(seasons: Seasons, chosen: Proposal) -> Bool {
  seasons.list.has(chosen.season)
    and (if chosen.absorbed is some(other) { seasons.list.has(other) and other != chosen.season })
    and every it in seasons.list {
      chosen.grown.covers(it.first) == (it == chosen.season or it == chosen.absorbed)
    }
}

proof fn sum_of_few(list: [Season], amount: fn(Season) -> Int) {
  require 1 <= list.size <= 3
  claim list.sum(amount)
      == amount(list[0])
        + (if list.size > 1 { amount(list[1]) } else { 0 })
        + (if list.size > 2 { amount(list[2]) } else { 0 }) by {
    cases list.size
  }
}

// Any total over the seasons that are left alone is the old total, less the parts of `grown`.
proof fn parts_leave(seasons: Seasons, chosen: Proposal, amount: fn(Season) -> Int) {
  require has_parts(seasons, chosen)
  claim seasons.list.filter(it => not chosen.grown.covers(it.first)).sum(amount)
    == seasons.list.sum(amount)
      - amount(chosen.season)
      - (if chosen.absorbed is some(other) { amount(other) } else { 0 })

  filter_sum(seasons.list, it => not chosen.grown.covers(it.first), amount)
  sum_of_few(seasons.list, amount)
  sum_of_few(seasons.list, it => if not chosen.grown.covers(it.first) { amount(it) } else { 0 })
}

proof fn days_add_up(before: Seasons, chosen: Proposal, after: Seasons, is_leap_year: Bool) {
  require has_parts(before, chosen) and chosen.adds_up()
  require is_permutation(
    after.list,
    before.list.filter(it => not chosen.grown.covers(it.first)) + [chosen.grown],
  )
  claim after.day_count(is_leap_year)
    == before.day_count(is_leap_year) + chosen.added.day_count(is_leap_year)

  parts_leave(before, chosen, it => it.day_count(is_leap_year))
  others = before.list.filter(it => not chosen.grown.covers(it.first))
  permutation_sum(after.list, others + [chosen.grown], it => it.day_count(is_leap_year))
  prove after.day_count(is_leap_year)
    == others.sum(it => it.day_count(is_leap_year)) + chosen.grown.day_count(is_leap_year)
}

// ## An extension that's small stays small as the seasons grow

pub proof fn growing_never_needs_more(before: Seasons, after: Seasons, date: time.Date) {
  require after.includes(before) and not after.covers(MonthDay(date))
  claim after.days_needed(date) <= before.days_needed(date)

  prove not before.covers(MonthDay(date))

  needs_what_it_adds(before, date)
  needs_what_it_adds(after, date)
  growing_never_adds_more(before, after, MonthDay(date), time.is_leap_year(date.year))
}

spec fn days_added(seasons: Seasons, day: MonthDay, is_leap_year: Bool) -> Int {
  opaque
  if seasons.proposal_for(day) is some(chosen) { chosen.added.day_count(is_leap_year) } else { 0 }
}

proof fn needs_what_it_adds(seasons: Seasons, date: time.Date) {
  claim seasons.days_needed(date)
    == days_added(seasons, MonthDay(date), time.is_leap_year(date.year))
}

proof fn growing_never_adds_more(
  before: Seasons,
  after: Seasons,
  day: MonthDay,
  is_leap_year: Bool,
) {
  require after.includes(before) and not after.covers(day)
  claim days_added(after, day, is_leap_year) <= days_added(before, day, is_leap_year)

  prove not before.covers(day)

  if before.proposal_for(day) is some(first) and after.proposal_for(day) is some(second) {
    one_includes(after, first.season)
    prove every outer in after.list {
      if outer.includes(first.season) {
        second.added.day_count(is_leap_year) <= first.added.day_count(is_leap_year)
      }
    } by {
      if outer.includes(first.season) {
        beats_what_rival_includes(second, outer, first.season, day)
      }
    }

    prove second.added.day_count(is_leap_year) <= first.added.day_count(is_leap_year)
  }
}

proof fn beats_what_rival_includes(chosen: Proposal, outer: Season, inner: Season, day: MonthDay) {
  require chosen.beats(outer, day) and outer.includes(inner)
  claim inner.days_to_add(day) is some(needed) and every is_leap_year: Bool {
    chosen.added.day_count(is_leap_year) <= needed.day_count(is_leap_year)
  }

  prove not outer.covers(day) and not inner.covers(day)
  prove outer.last.steps_to(day) <= inner.last.steps_to(day)
  prove day.steps_to(outer.first) <= day.steps_to(inner.first)

  shorter_has_fewer(run_before(outer, day), run_before(inner, day))
  shorter_has_fewer(run_after(outer, day), run_after(inner, day))
  takes_better_way(outer, day)
  takes_better_way(inner, day)
}
