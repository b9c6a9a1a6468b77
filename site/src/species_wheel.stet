// A species' seasons as a ring, with a dot for each day on which it has been seen.
import ../../share/month_day { MonthDay }
import ../../share/season { Season }
import ../../src/guide { Listing }
import ../../src/records { Mark }
import ./today
import ./wording { day_text, seasons_are, seasons_text }
import ./year_wheel { Arcs, YearWheel, degrees }

pub view SpeciesWheel(listing: Listing, marks: List<Mark>) {
  day = MonthDay(today.date)

  <figure>
    <YearWheel
      label="Sightings around the year. The {seasons_are(listing.seasons)} {seasons_text(listing.seasons)}."
      marked={Season { first: day, last: day }}
      figure={listing.sighting_count.with_commas()}
      caption={if listing.sighting_count == 1 { "sighting" } else { "sightings" }}
    >
      <g class="grown"><Arcs seasons={listing.seasons} radius={92.0} width={44.0}/></g>
      <g class="printed"><Arcs seasons={listing.printed} radius={92.0} width={44.0}/></g>
      for i, mark in marks key i { <Dot mark={mark}/> }
    </YearWheel>
    <ul class="legend">
      <li>"As printed"</li><li class="added">"Added by sightings"</li><li class="today">"Today"</li>
    </ul>
    <ul class="legend dots">
      <li>"Seen"</li><li class="waiting">"Waiting for review"</li><li class="stray">"Stray"</li>
    </ul>
  </figure>

  // The keyboard can't reach a dot, and one may lie under another.
  if not marks.is_empty() {
    <details class="days-seen">
      <summary>"Days when it was seen"</summary>
      <ul>
        for i, mark in marks key i { <li>{mark_text(mark)}</li> }
      </ul>
    </details>
  }
}

view Dot(mark: Mark) {
  <circle
    class="dot {mark.status.name}"
    cy="-132"
    r={min(4 + mark.count, 9)}
    transform="rotate({degrees(F64(mark.day.position()) + 0.5)})"
    data-tip={mark_text(mark)}
  />
}

fn mark_text(mark: Mark) -> Text {
  "{day_text(mark.day)}: {mark.count.with_noun("sighting", "sightings")}. {mark.status.label}."
}
