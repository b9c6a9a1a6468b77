// The fields that adding an entry and editing one have in common.
import editing { Draft }
import locale
import ../../share/month_day { MonthDay, calendar_size }
import ../../share/season { Season }
import ../../share/seasons { Seasons, most_seasons }
import ../../share/species { Details, Kind }
import ./change_watch { Part }
import ./layout { Field }
import ./today
import ./wording { SeasonDates }
import ./year_bar { MonthScale, YearBar }

const whole_year: Season = Season {
  first: MonthDay { month: 1, day: 1 },
  last: MonthDay { month: 12, day: 31 },
}

pub fn details_parts(details: Details) -> List<Part> {
  Details { name, latin_name, kind, description } = details
  [
    Part { label: "Name", value: name },
    Part { label: "Scientific name", value: latin_name },
    Part { label: "Kind", value: kind.name },
    Part { label: "Description", value: description },
  ]
}

pub view DetailsFields(edit details: Draft<Details>) {
  <div class="field-pair">
    <Field label="Name" value={edit @details.name} autocomplete="off"/>
    <Field label="Scientific name (optional)" value={edit @details.latin_name}/>
  </div>
  <label>
    "Kind"
    <select value={edit @details.kind}>
      for kind in Kind.all { <option value={kind.name}>{kind.label}</option> }
    </select>
  </label>
  <div>
    <label>
      "Description"
      <textarea
        rows="4"
        value={edit @details.description}
        placeholder="How to recognize it, and where to look"
      ></textarea>
    </label>
  </div>
}

// If someone else changes the seasons under a form, `id` keeps what's typed with its own season.
pub data SeasonRow { key id: Int, dates: Season }

// A season goes by its first printed day, which no extension moves. If it's the only one that's
// printed, it's also taken for the same one after a reprint.
pub fn rows_for(seasons: Seasons, printed: Seasons) -> List<SeasonRow> {
  seasons.list.map(dates => {
    id = match printed.list.first_where(it => dates.includes(it)) {
      some(_) if printed.list.size == 1 => -1
      some(original) => original.first.position()
      none => dates.first.position()
    }

    SeasonRow { id, dates }
  })
}

// This isn't `seasons_text`, which changes with the reader's language.
pub fn seasons_part(seasons: Seasons) -> Part {
  spans = seasons.list.map(it => "{it.first.position()}..{it.last.position()}")
  Part { label: "Seasons", value: spans.join(" ") }
}

pub view SeasonFields(edit rows: Draft<List<SeasonRow>>, kind: Kind) {
  live typed = @rows.value().map(all => all.map(row => row.dates))

  // A new row's id is above any that `rows_for` gives.
  fn add_row() { @rows.add().id.set(calendar_size + Random.below(1 << 50)) }

  fn set_all_year() {
    if @rows.is_empty() { add_row() }  // Two editors may each have removed one.
    @rows.truncate(1)
    @rows[0].dates.set(whole_year)
  }

  for i, row in @rows {
    suffix = if @rows.size > 1 { " of season {i + 1}" } else { "" }
    <div class="season-row">
      if @rows.size > 1 {
        <div class="row">
          <h3>"Season {i + 1}"</h3>
          <button
            type="button"
            class="small ghost end"
            aria-label="Remove season {i + 1}"
            on.click={_ = @rows.remove(i)}
          >
            "Remove"
          </button>
        </div>
      }
      <div class="field-pair">
        <DayFields label="First" suffix={suffix} day={edit @rows[i].dates.first}/>
        <DayFields label="Last" suffix={suffix} day={edit @rows[i].dates.last}/>
      </div>
    </div>
  }
  <div class="row">
    if @rows.size < most_seasons {
      <button type="button" class="small" on.click={add_row()}>"Add a season"</button>
    }
    <button type="button" class="small end" on.click={set_all_year()}>"It's here all year"</button>
  </div>
  <Preview typed={@typed} kind={kind}/>
}

view Preview(typed: List<Season>?, kind: Kind) {
  reading = read_back(typed)

  <output class="muted">
    match reading {
      :hint(text) => "{text}"
      :valid(seasons) => {
        <SeasonDates seasons={seasons}/>
        if seasons.list.any(it => it.crosses_new_year()) { ", across New Year" }
      }
    }
  </output>
  if reading is :valid(seasons) {
    <div class="kind-{kind.name}">
      <YearBar base={seasons} seasons={seasons} marked={MonthDay(today.date)}/>
      <MonthScale/>
    </div>
  }
}

type Reading = valid(Seasons) | hint(Text)

fn read_back(typed: List<Season>?) -> Reading {
  list = typed else return :hint("A season can run across New Year.")
  seasons = Seasons(list) catch flaw { return :hint(flaw.message) }
  :valid(seasons)
}

view DayFields(label: Str, suffix: Str, edit day: Draft<MonthDay>) {
  <div class="month-and-day">
    <div>
      <label>
        "{label} month"
        <select aria-label="{label} month{suffix}" value={edit @day.month} required>
          <option value="">"Choose…"</option>
          for month in 1..=12 {
            <option value={month}>{locale.month_name(month)}</option>
          }
        </select>
      </label>
    </div>
    <Field
      label="{label} day"
      aria-label="{label} day{suffix}"
      type="number"
      min="1"
      max="31"
      value={edit @day.day}
      required
    />
  </div>
}
