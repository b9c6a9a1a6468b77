// The fields that logging a sighting and correcting one have in common.
import editing { Draft }
import text_search
import time
import widgets/combobox
import ../../share/month_day { MonthDay }
import ../../share/sighting { Report }
import ../../src/guide { Listing }
import ./change_watch { Part }
import ./extension { Extension }
import ./layout { Field }
import ./today
import ./wording { SeasonDates }
import ./year_bar { MonthScale, YearBar }

fn as_option(listing: Listing) -> combobox.Option {
  combobox.Option { value: listing.id, label: listing.details.name }
}

pub fn report_parts(report: Report) -> List<Part> {
  Report { species_id, date, place, note, is_sensitive } = report
  [
    Part { label: "Species", value: species_id else "" },
    Part { label: "Date", value: "{date}" },
    Part { label: "Place", value: place },
    Part { label: "Note", value: note },
    Part { label: "This place is sensitive", value: "{is_sensitive}" },
  ]
}

pub view ReportFields(edit report: Draft<Report>, listings: List<Listing>) {
  var typed = ""
  live chosen = listings.first_where(it => it.id == @report.species_id.value())
  live matches =
    listings.filter(it => text_search.contains("{it.details.name} {it.details.latin_name}", @typed))

  // Once a whole name is typed, the picker highlights nothing, and would let Enter send the form.
  // It only settles on that name and shuts its list when the focus leaves it.
  fn keep_enter(event: KeyEvent) {
    if event.key != "Enter" { return }
    event.prevent_default()
    if @matches.is_empty() { return }
    Window.focus("species-picker")
    Window.focus("species")
  }

  <div class="field-pair">
    <div id="species-picker" tabindex="-1" on.keydown={keep_enter(event)}>
      <label>
        "Species"
        <combobox.SelectField
          id="species"
          value={edit @report.species_id}
          options={@matches.map(as_option)}
          saved={@chosen.map(as_option)}
          mode={:auto_highlight}
          no_options="That isn't in the guide. An editor can add it."
          on.search={@typed = value}
          placeholder="Start typing a name"
          required
        />
      </label>
    </div>
    <Field label="Date" type="date" max={today.date} value={edit @report.date} required/>
  </div>
  if @chosen is some(listing) and @report.date.value() is some(date) {
    <Forecast listing={listing} date={date}/>
  }
  <Field label="Place (optional)" value={edit @report.place}/>
  <div>
    <label>
      "Note (optional)"
      <textarea
        rows="3"
        value={edit @report.note}
        placeholder="How many, and what they were doing"
      ></textarea>
    </label>
  </div>
  <div>
    <label>
      <input type="checkbox" checked={edit @report.is_sensitive}/>"This place is sensitive"
    </label>
    <small class="muted">
      if @report.is_sensitive.value() == true {
        "Only you and the editors will see the place and the note."
      } else {
        "Other members will see the place and the note, but visitors won't."
      }
    </small>
  </div>
}

// Tells the member what their sighting would mean, which also catches a mistyped date.
view Forecast(listing: Listing, date: time.Date) {
  needed = Extension.needed(listing.seasons, date)
  noun = if listing.seasons.list.size == 1 { "season" } else { "seasons" }

  <div class="forecast kind-{listing.details.kind.name}">
    <p role="status">
      "That's {if needed is none { "within" } else { "outside" }} its {noun} ("
      <SeasonDates seasons={listing.seasons}/>")."
      if needed is some(change) {
        " If an editor agrees, the {change.subject()} will {change.effect()}."
      }
    </p>
    <YearBar
      base={listing.seasons}
      seasons={needed?.proposed else listing.seasons}
      marked={MonthDay(date)}
    />
    <MonthScale/>
  </div>
}
