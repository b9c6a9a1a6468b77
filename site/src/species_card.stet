import locale
import ../../share/month_day { MonthDay }
import ../../src/guide { Listing }
import ./kind_icon { KindIcon }
import ./wording { SeasonDates, day_text }
import ./year_bar { MonthScale, YearBar }

pub view SpeciesCard(listing: Listing, marked: MonthDay, back_on: MonthDay?) {
  details = listing.details

  <div class="card species-card kind-{details.kind.name}">
    <div class="species-name">
      <KindIcon kind={details.kind}/>
      <div>
        <h3><a href="/guide/{listing.id}">{details.name}</a></h3><i>{details.latin_name}</i>
      </div>
    </div>
    <p class="summary">{details.description}</p>
    <div class="when">
      if listing.last_seen is some(date) { <p class="muted">"Last seen {locale.date(date)}"</p> }
      <p><strong><SeasonDates seasons={listing.seasons}/></strong></p>
      if back_on is some(day) { <p class="back">"Back on {day_text(day)}"</p> }
      <YearBar base={listing.printed} seasons={listing.seasons} marked={marked}/>
      <MonthScale/>
    </div>
  </div>
}
