// What to look for this week, or in any other.
import icons { Icon }
import time
import ../../share/month_day { MonthDay }
import ../../share/species { Kind }
import ../../src/account
import ../../src/guide { Listing }
import ../../src/news
import ./guide_screen { EmptyGuide }
import ./layout { Layout }
import ./news_strip { NewsStrip }
import ./species_card { SpeciesCard }
import ./today
import ./week { Phase, Week }
import ./wording { seasons_text }
import ./year_wheel { Arcs, YearWheel }

view WeekScreen(week_of: time.Date? = none) at "/" in Layout {
  live listings = await Server.guide.list()
  live latest = await Server.news.latest()
  live viewer = await Server.account.viewer()

  shown = Week.containing(week_of else today.date) else Week.containing(today.date) else return

  <Overview shown={shown} listings={@listings}/>
  if @listings.is_empty() {
    <EmptyGuide is_editor={@viewer?.is_editor else false}/>
  } else if @listings.all(it => shown.phase_of(it.seasons) is none) {
    <p class="empty">
      "Nothing in the guide is due just now. If you see something anyway, please log it."
    </p>
  }
  <div class="groups">
    for phase in Phase.all {
      found = @listings.filter(listing => shown.phase_of(listing.seasons) == phase)
      if not found.is_empty() {
        <Group phase={phase} listings={found} shown={shown}/>
      }
    }
  </div>
  <NewsStrip latest={@latest}/>
}

view Group(phase: Phase, listings: List<Listing>, shown: Week) {
  <section class="phase-{phase.name}" style.flex="{listings.size} 1 {listings.size * 17}rem">
    <hgroup><h2>{phase.title}</h2><p>{phase.hint}</p></hgroup>
    <div class="cards">
      for listing in listings {
        comes_back = phase is :ending and listing.seasons.list.size > 1
        <SpeciesCard
          listing={listing}
          marked={MonthDay(shown.day(3))}
          back_on={if comes_back { shown.next_due(listing.seasons) } else { none }}
        />
      }
    </div>
  </section>
}

view Overview(shown: Week, listings: List<Listing>) {
  live is_this_week = Week.containing(today.date) == shown
  live in_season =
    listings.filter(it => shown.phase_of(it.seasons) is some(phase) and phase != :coming)

  <div class="overview">
    <div class="stack">
      <p class="dates">{shown.text()}</p>
      <h1>
        if @is_this_week { "What to look for this week" } else { "What to look for that week" }
      </h1>
      <p class="lead">
        "Our guide is corrected by what members really see. When something turns up early or lingers late, its season can grow to match."
      </p>
      <nav class="row" aria-label="Weeks">
        <a class="button" href="/?week_of={shown.day(-7)}">
          <Icon name={icons.chevron_left}/>"Week before"
        </a>
        <a class="button" href="/?week_of={shown.day(7)}">
          "Week after"<Icon name={icons.chevron_right}/>
        </a>
        if not @is_this_week { <a class="button ghost" href="/">"Back to this week"</a> }
      </nav>
    </div>
    <figure>
      <WeekWheel shown={shown} in_season={@in_season}/>
      <ul class="legend" aria-label="Key to the wheel">
        for kind in Kind.all if @in_season.any(it => it.details.kind == kind) {
          <li class="kind-{kind.name}">{kind.label}</li>
        }
        <li class="week">
          {if @is_this_week { "This week" } else { "That week" }}
        </li>
      </ul>
    </figure>
  </div>
}

// Each species that's in season is a ring, with the longest seasons innermost.
view WeekWheel(shown: Week, in_season: List<Listing>) {
  live rings = in_season.sorted_by(it => it.seasons.day_count(is_leap_year: true))
  live spacing = 90.0 / F64(max(in_season.size, 7))

  <YearWheel
    label="{in_season.size} species in season"
    marked={shown.days()}
    figure="{in_season.size}"
    caption="in season"
  >
    for i, listing in @rings {
      <g
        class="ring kind-{listing.details.kind.name}"
        data-tip="{listing.details.name}, {seasons_text(listing.seasons)}"
      >
        <Arcs
          seasons={listing.seasons}
          radius={144.0 - (F64(i) + 0.5) * @spacing}
          width={@spacing * 0.72}
        />
      </g>
    }
  </YearWheel>
}
