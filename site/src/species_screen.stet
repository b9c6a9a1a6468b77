// A species' entry, with the sightings and the changes that have shaped its season.
import icons { Icon }
import locale
import ../../src/account
import ../../src/guide { Listing }
import ../../src/records { HistoryLine }
import ./kind_icon { KindIcon }
import ./layout { Layout }
import ./sightings_table { SightingsTable }
import ./species_wheel { SpeciesWheel }
import ./today
import ./wording { SeasonDates, outlook_text }

view SpeciesScreen(id: Text) at "/guide/{id}" in Layout {
  live listing = await Server.guide.one(id)
  live found = await Server.records.of_species(id)
  live viewer = await Server.account.viewer()

  <title>{@listing.details.name}</title>
  <div class="entry kind-{@listing.details.kind.name}">
    <div class="stack">
      <Summary listing={@listing}/>
      <div class="row">
        <a class="button primary" href="/log?species_id={id}">
          <Icon name={icons.binoculars}/>"I've seen this"
        </a>
        if @viewer?.is_editor == true {
          <a class="button ghost" href="/guide/{id}/edit">
            <Icon name={icons.pencil}/>"Edit entry"
          </a>
        }
      </div>
    </div>
    <SpeciesWheel listing={@listing} marks={@found.marks}/>
  </div>
  <section>
    <h2>"How its season has changed"</h2>
    if @found.history.is_empty() {
      <p class="muted">"It's still just as it was printed."</p>
    } else {
      <ul class="list history">
        for line in @found.history { <HistoryRow line={line}/> }
      </ul>
    }
  </section>
  <section>
    <h2>"Members' sightings"</h2>
    if @viewer is none {
      <p class="muted"><a href="/sign-in">"Sign in"</a>" to see who has found it, and where."</p>
    } else {
      <SightingsTable scope={:species(id)} empty="Nobody has logged it yet."/>
    }
  </section>
}

view Summary(listing: Listing) {
  Listing { details, printed, seasons, .. } = listing

  <div class="species-name">
    <KindIcon kind={details.kind}/>
    <div><h1>{details.name}</h1><i>{details.latin_name}</i></div>
  </div>
  <p class="description">{details.description}</p>
  <dl class="facts" class.several={seasons.list.size > 1 or printed.list.size > 1}>
    <div>
      <dt>
        {if seasons.list.size == 1 { "Season" } else { "Seasons" }}
      </dt>
      <dd><SeasonDates seasons={seasons}/></dd>
    </div>
    if printed != seasons {
      <div><dt>"As printed"</dt><dd><SeasonDates seasons={printed}/></dd></div>
    }
    <div><dt>"Today"</dt><dd>{outlook_text(seasons, today.date)}</dd></div>
    <div>
      <dt>"Last seen"</dt><dd>{listing.last_seen.map(date => locale.date(date)) else "Not yet"}</dd>
    </div>
  </dl>
}

view HistoryRow(line: HistoryLine) {
  verb = if line.reason is :reprinted {
    "Reprinted as"
  } else if line.is_new_season {
    "A new season was started, making"
  } else {
    "Extended to"
  }

  <li>
    <div>
      <strong>"{verb} "<SeasonDates seasons={line.after}/></strong>
      <small>
        "It was "<SeasonDates seasons={line.before}/>
        match line.reason {
          :reprinted => "."
          :seen(date) => ", until a sighting on {locale.date(date)}."
          :retracted(
            date
          ) => ", until a sighting on {locale.date(date)} that has since been corrected or withdrawn."
        }
      </small>
    </div>
    <span class="muted">
      {locale.moment_date(line.made_at)}
      if line.editor is some(name) { ", by {name}" }
    </span>
  </li>
}
