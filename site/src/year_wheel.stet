// The year as a clock face, with New Year at the top. Its center is at 0, 0.
import locale
import ../../share/month_day { calendar_size, days_before }
import ../../share/season { Season }
import ../../share/seasons { Seasons }

const rim = 150.0

// `marked` is shaded, `children` are drawn on the face, and `caption` goes in the middle.
pub view YearWheel(label: Str, marked: Season, figure: Str, caption: Str, children: view()) {
  <svg class="year-wheel" viewBox="-182 -182 364 364" role="img" aria-label={label}>
    <circle class="face" r={rim}/>
    for month in 1..=12 {
      turn = degrees(F64(days_before(month)))
      <line class="month" y1="-50" y2={-rim} transform="rotate({turn})"/>
      <text transform="rotate({turn + 15.0}) translate(0 -167) rotate({-turn - 15.0})">
        {locale.month_name(month, short: true)}
      </text>
    }
    children()
    <g class="marked"><Arc days={marked} radius={102.0} width={104.0}/></g>
    <text class="figure" y="-7">{figure}</text>
    <text y="18">{caption}</text>
  </svg>
}

pub view Arcs(seasons: Seasons, radius: F64, width: F64) {
  for i, season in seasons.list key i { <Arc days={season} radius={radius} width={width}/> }
}

// The circle is measured in days, so one dash as long as the season draws it.
view Arc(days: Season, radius: F64, width: F64) {
  <circle
    class="arc"
    r={radius}
    stroke-width={width}
    pathLength={calendar_size}
    stroke-dasharray="{days.day_count(is_leap_year: true)} {calendar_size}"
    transform="rotate({degrees(F64(days.first.position())) - 90.0})"
  />
}

pub fn degrees(position: F64) -> F64 { position * 360.0 / F64(calendar_size) }
