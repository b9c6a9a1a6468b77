// The fields that adding an entry and editing one have in common.
import editing { Draft }
import locale
import ../../share/month_day { MonthDay, calendar_size }
import ../../share/season { Season }
import ../../share/seasons { Seasons, most_seasons }
import ../../share/species { Details, Kind }
import ./change_watch { Part }
import ./layout { Field }
import ./today
import ./wording { SeasonDates }
import ./year_bar { MonthScale, YearBar }

const whole_year: Season = Season {
  first: MonthDay { month: 1, day: 1 },
  last: MonthDay { month: 12, day: 31 },
}

pub fn details_parts(details: Details) -> List<Part> {
  Details { name, latin_name, kind, description } = details
  [
    Part { label: "Name", value: name },
    Part { label: "Scientific name", value: latin_name },
    Part { label: "Kind", value: kind.name },
    Part { label: "Description", value: description },
  ]
}

pub view DetailsFields(edit details: Draft<Details>) {
  <div class="field-pair">
    <Field label="Name" value={edit @details.name} autocomplete="off"/>
    <Field label="Scientific name (optional)" value={edit @details.latin_name}/>
  </div>
  <label>
    "Kind"
    <select value={edit @details.kind}>
      for kind in Kind.all { <option value={kind.name}>{kind.label}</option> }
    </select>
  </label>
  <div>
    <label>
      "Description"
      <textarea
        rows="4"
        value={edit @details.description}
        placeholder="How to recognize it, and where to look"
      ></textarea>
    </label>
  </div>
}

// If someone else changes the seasons under a form, `id` keeps what's typed with its own season.
// Stored drafts have these ids, and this type's name and file, so none of those may change.
pub data SeasonRow { key id: Int, dates: Season }

// What a row is known by.
type RowIdentity =
  | only_printed         // An entry's one printed season is the same one even after a reprint.
  | first_day(MonthDay)  // Any other saved season goes by its first day.
  | new_entry            // The row that a new entry starts with, which has no saved one beside it.
  | added(serial: Int)   // A row that an editor added, numbered at random so that no two clash.

fn RowIdentity.id(self) -> Int {
  match self {
    :only_printed => -1
    :first_day(day) => day.position()
    :new_entry => 0
    :added(serial) => calendar_size + serial  // That's above any day's position.
  }
}

pub fn rows_for(seasons: Seasons, printed: Seasons) -> List<SeasonRow> {
  seasons.list.map(dates => {
    identity: RowIdentity = match printed.list.first_where(it => dates.includes(it)) {
      some(_) if printed.list.size == 1 => :only_printed
      some(original) => :first_day(original.first)  // No extension moves the printed one.
      none => :first_day(dates.first)
    }

    SeasonRow { id: identity.id(), dates }
  })
}

pub fn add_first_row(edit rows: Draft<List<SeasonRow>>) {
  rows.add().id.set(RowIdentity.new_entry.id())
}

// This isn't `seasons_text`, which changes with the reader's language.
pub fn seasons_part(seasons: Seasons) -> Part {
  spans = seasons.list.map(it => "{it.first.position()}..{it.last.position()}")
  Part { label: "Seasons", value: spans.join(" ") }
}

pub view SeasonFields(edit rows: Draft<List<SeasonRow>>, kind: Kind) {
  live typed = @rows.value().map(all => all.map(row => row.dates))

  fn add_row() {
    @rows.add().id.set(RowIdentity.added(Random.below(1 << 50)).id())
  }

  fn set_all_year() {
    if @rows.is_empty() { add_row() }  // Two editors may each have removed one.
    @rows.truncate(1)
    @rows[0].dates.set(whole_year)
  }

  for i, row in @rows {
    suffix = if @rows.size > 1 { " of season {i + 1}" } else { "" }
    <div class="season-row">
      if @rows.size > 1 {
        <div class="row">
          <h3>"Season {i + 1}"</h3>
          <button
            type="button"
            class="small ghost end"
            aria-label="Remove season {i + 1}"
            on.click={_ = @rows.remove(i)}
          >
            "Remove"
          </button>
        </div>
      }
      <div class="field-pair">
        <DayFields label="First" suffix={suffix} day={edit @rows[i].dates.first}/>
        <DayFields label="Last" suffix={suffix} day={edit @rows[i].dates.last}/>
      </div>
    </div>
  }
  <div class="row">
    if @rows.size < most_seasons {
      <button type="button" class="small" on.click={add_row()}>"Add a season"</button>
    }
    <button type="button" class="small end" on.click={set_all_year()}>"It's here all year"</button>
  </div>
  <Preview typed={@typed} kind={kind}/>
}

view Preview(typed: List<Season>?, kind: Kind) {
  reading = read_back(typed)

  <output class="muted">
    match reading {
      :hint(text) => "{text}"
      :valid(seasons) => {
        <SeasonDates seasons={seasons}/>
        if seasons.list.any(it => it.crosses_new_year()) { ", across New Year" }
      }
    }
  </output>
  if reading is :valid(seasons) {
    <div class="kind-{kind.name}">
      <YearBar base={seasons} seasons={seasons} marked={MonthDay(today.date)}/>
      <MonthScale/>
    </div>
  }
}

type Reading = valid(Seasons) | hint(Text)

fn read_back(typed: List<Season>?) -> Reading {
  list = typed else return :hint("A season can run across New Year.")
  seasons = Seasons(list) catch flaw { return :hint(flaw.message) }
  :valid(seasons)
}

view DayFields(label: Str, suffix: Str, edit day: Draft<MonthDay>) {
  <div class="month-and-day">
    <div>
      <label>
        "{label} month"
        <select aria-label="{label} month{suffix}" value={edit @day.month} required>
          <option value="">"Choose…"</option>
          for month in 1..=12 {
            <option value={month}>{locale.month_name(month)}</option>
          }
        </select>
      </label>
    </div>
    <Field
      label="{label} day"
      aria-label="{label} day{suffix}"
      type="number"
      min="1"
      max="31"
      value={edit @day.day}
      required
    />
  </div>
}
