// The extension that's proposed for a sighting, as the page describes it.
import time
import ../../share/month_day { MonthDay }
import ../../share/season { Season }
import ../../share/seasons { Proposal, Seasons }
import ./wording { days_text, season_text }

// `season` is the one that grows. If it meets another, `joined` is what the two become.
pub data Extension {
  proposed: Seasons,
  season: Season,
  days_added: Int,
  starts_earlier: Bool,
  joined: Season?,
}

// This is none if a season already covers the date.
pub fn Extension.needed(seasons: Seasons, date: time.Date) -> Extension? {
  claim (result is none) == seasons.covers(MonthDay(date))
  claim if result is some(change) {
    grown = change.season.extended_to(MonthDay(date))
    change.proposed == seasons.extended_to(MonthDay(date))
      and change.days_added == change.proposed.dates_in(date.year) - seasons.dates_in(date.year)
      and seasons.proposal_for(MonthDay(date))?.season == change.season
      and (if change.starts_earlier { grown.first } else { grown.last }) == MonthDay(date)
  }

  // It's said to join two seasons just when it leaves one fewer.
  claim if result is some(change) {
    if change.joined is some(one) {
      change.proposed.list.has(one) and change.proposed.list.size == seasons.list.size - 1
    } else {
      change.proposed.list.size == seasons.list.size
    }
  }

  day = MonthDay(date)
  Proposal { season, absorbed, grown, .. } = try seasons.proposal_for(day)
  Extension {
    proposed: seasons.extended_to(day),
    season,
    days_added: seasons.days_needed(date),
    starts_earlier: season.extended_to(day).first == day,
    joined: if absorbed is none { none } else { grown },
  }
}

// Names the season that grows, if there's more than one.
pub fn Extension.subject(self) -> Text {
  is_the_only_one = @proposed.list.size == 1 and @joined is none
  if is_the_only_one { "season" } else { "{season_text(@season)} season" }
}

pub fn Extension.effect(self) -> Text {
  days = days_text(@days_added)
  move = if @starts_earlier { "start {days} earlier" } else { "end {days} later" }
  one = @joined else return move
  "{move}, which adds {days} and joins two seasons into {season_text(one)}"
}
