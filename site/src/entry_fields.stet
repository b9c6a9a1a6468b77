// The fields that adding an entry and editing one have in common.
import editing { Draft }
import locale
import ../../share/month_day { MonthDay }
import ../../share/season { Season }
import ../../share/seasons { Seasons }
import ../../share/species { Details, Kind }
import ./layout { Field }
import ./today
import ./wording { season_text }
import ./year_bar { MonthScale, YearBar }

const whole_year: Season = Season {
  first: MonthDay { month: 1, day: 1 },
  last: MonthDay { month: 12, day: 31 },
}

pub view DetailsFields(edit details: Draft<Details>) {
  <div class="field-pair">
    <Field label="Name" value={edit @details.name} autocomplete="off"/>
    <Field label="Scientific name (optional)" value={edit @details.latin_name}/>
  </div>
  <label>
    "Kind"
    <select value={edit @details.kind}>
      for kind in Kind.all { <option value={kind.name}>{kind.label}</option> }
    </select>
  </label>
  <div>
    <label>
      "Description"
      <textarea
        rows="4"
        value={edit @details.description}
        placeholder="How to recognize it, and where to look"
      ></textarea>
    </label>
  </div>
}

pub view SeasonFields(edit dates: Draft<Season>, kind: Kind) {
  <div class="field-pair">
    <DayFields label="First" day={edit @dates.first}/>
    <DayFields label="Last" day={edit @dates.last}/>
  </div>
  <div class="row">
    <output class="muted">
      match @dates.value() {
        some(typed) if typed.crosses_new_year() => "{season_text(typed)}, across New Year"
        some(typed) => "{season_text(typed)}"
        none => "A season can run across New Year."
      }
    </output>
    <button type="button" class="small end" on.click={@dates.set(whole_year)}>
      "It's here all year"
    </button>
  </div>
  if @dates.value() is some(typed) {
    <div class="kind-{kind.name}">
      <YearBar
        base={Seasons.one(typed)}
        seasons={Seasons.one(typed)}
        marked={MonthDay(today.date)}
      />
      <MonthScale/>
    </div>
  }
}

view DayFields(label: Str, edit day: Draft<MonthDay>) {
  <div class="month-and-day">
    <div>
      <label>
        "{label} month"
        <select value={edit @day.month} required>
          <option value="">"Choose…"</option>
          for month in 1..=12 {
            <option value={month}>{locale.month_name(month)}</option>
          }
        </select>
      </label>
    </div>
    <Field label="{label} day" type="number" min="1" max="31" value={edit @day.day} required/>
  </div>
}
