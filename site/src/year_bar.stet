// Seasons drawn along a year, from January to December. Each day is one unit wide.
import ../../share/month_day { MonthDay, calendar_size, days_before }
import ../../share/season { Season }
import ../../share/seasons { Seasons }
import ./wording { seasons_text }

// `base` is drawn over `seasons`, so only the days that have been added show in the second color.
pub view YearBar(base: Seasons, seasons: Seasons, marked: MonthDay) {
  <svg
    class="year-bar"
    viewBox="0 0 366 20"
    preserveAspectRatio="none"
    role="img"
    aria-label={seasons_text(seasons)}
  >
    <rect class="track" y="4" width={calendar_size} height="12"/>
    if seasons != base {
      <g class="added">
        for i, season in seasons.list key i { <Days season={season}/> }
      </g>
    }
    <g class="base">
      for i, season in base.list key i { <Days season={season}/> }
    </g>
    for month in 2..=12 {
      <line class="month" x1={days_before(month)} x2={days_before(month)} y1="4" y2="16"/>
    }
    middle = F64(marked.position()) + 0.5
    <line class="mark" x1={middle} x2={middle} y1="0" y2="20"/>
  </svg>
}

view Days(season: Season) {
  (start, end) = (season.first.position(), season.last.position() + 1)

  if season.crosses_new_year() {
    <rect x="0" width={end} y="4" height="12"/>
    <rect x={start} width={calendar_size - start} y="4" height="12"/>
  } else {
    <rect x={start} width={end - start} y="4" height="12"/>
  }
}

pub view MonthScale() {
  <div class="month-scale" aria-hidden="true">
    for month in 1..=12 { <span>{initials[month - 1]}</span> }
  </div>
}

const initials: [Str] = ["J", "F", "M", "A", "M", "J", "J", "A", "S", "O", "N", "D"]
