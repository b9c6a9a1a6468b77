// One sighting that's out of season, with the extension that would cover it.
import calls
import icons { Icon }
import locale
import widgets/dialog
import widgets/toasts
import ../../share/month_day { MonthDay }
import ../../share/seasons { Seasons, usual_days }
import ../../src/queue { Case }
import ../../src/review
import ./author_emails { AuthorEmail }
import ./extension { Extension }
import ./kind_icon { KindIcon }
import ./sightings_table { PlaceAndNote }
import ./wording { SeasonDates, days_text, seasons_are, seasons_text }
import ./year_bar { MonthScale, YearBar }

pub view CaseCard(case: Case, email: Text?) {
  Case { line, seasons, .. } = case
  change = Extension.needed(seasons, line.date) else return

  <div class="card case kind-{line.kind.name}">
    <div class="stack">
      <div class="species-name">
        <KindIcon kind={line.kind}/>
        <div>
          <h2><a href="/guide/{line.species_id}">{line.species}</a></h2>
          <p class="seen">"{locale.date(line.date)}, by {line.member}"</p>
          <AuthorEmail email={email}/>
        </div>
      </div>
      <PlaceAndNote line={line}/>
    </div>
    <div>
      <p class="effect">"The {change.subject()} would {change.effect()}"</p>
      <p class="seasons">
        <span class="muted"><SeasonDates seasons={seasons}/></span>
        <Icon name={icons.arrow_right} aria-label="becomes"/>
        <span><SeasonDates seasons={change.proposed}/></span>
      </p>
      <YearBar base={seasons} seasons={change.proposed} marked={MonthDay(line.date)}/>
      <MonthScale/>
    </div>
    <Decision case={case} days_added={change.days_added}/>
  </div>
}

view Decision(case: Case, days_added: Int) {
  live decision = calls.deciding_on(case.facts)
  live subject = "{case.line.species}, {locale.date(case.line.date)}"

  fn accept() {
    (species, shown) = (copy case.line.species, copy case.seasons)
    if days_added > usual_days {
      question = "Add {days_text(days_added)} to the season?"
      detail = "That's a long way outside it, so this sighting may be a stray."
      if not await dialog.confirm(question, detail, accept: "Extend the season") { return }
    }

    announce(species, await Server.review.accept(@decision.seen, shown))
  }

  fn start_season() {
    species = copy case.line.species
    announce(species, await Server.review.start_season(@decision.seen))
  }

  fn mark_stray() {
    await Server.review.mark_stray(@decision.seen)
    toasts.show("Marked as a stray. The season hasn't changed.")
  }

  <div class="buttons">
    <button class="primary" aria-label="Accept extension for {@subject}" on.click={await accept()}>
      "Accept extension"
    </button>
    <button aria-label="Mark as stray: {@subject}" on.click={await mark_stray()}>
      "Mark as stray"
    </button>
    if case.seasons.with_new_season(case.facts.date) is not none {
      <button
        class="new-season"
        aria-label="Start a new season from {@subject}"
        on.click={await start_season()}
      >
        "Start a new season"
      </button>
    }
  </div>
}

fn announce(species: Str, saved: Seasons) {
  toasts.show("{species}: the {seasons_are(saved)} now {seasons_text(saved)}.", kind: :success)
}
