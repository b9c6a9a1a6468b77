// A table of sightings, which the server searches, sorts and sends a page at a time.
import calls
import icons { Icon }
import locale
import extra/data_table { DataTable, Query }
import ../../share/sighting { Status }
import ../../src/logbook { Line, Scope }
import ../../src/review { Facts }
import ./author_emails { AuthorEmail, EmailLookup }

fn columns_for(scope: Scope) -> List<data_table.Column> {
  statuses = Status.all.map(it => data_table.FilterOption { value: it.name, label: it.label })
  [
    data_table.column("species", "Species", hidden: scope is :species(_)),
    data_table.column("date", "Date", cell_class: "date-cell"),
    data_table.column("place", "Place and note", sortable: false, cell_class: "wrap"),
    data_table.column(
      "member",
      "Seen by",
      sortable: false,
      hidden: scope is :mine,
      cell_class: "member-cell",
    ),
    data_table.column("status", "Status", sortable: false, options: statuses),
    data_table.actions_column("Actions", width: 200),
  ]
}

pub view SightingsTable(scope: Scope, empty: Str) {
  var query = Query {}
  var emails = Map<Text, Text>()
  live found = Server.logbook.page(scope, @query)
  live columns = columns_for(scope)
  live table = data_table.table(
    @found?.rows,
    line => line.id,
    @columns,
    @query,
    default_sort: "-date",
    server_total: @found?.total else 0,
    on.query: @query = value,
  )

  <DataTable table={@table} label="Sightings" empty={empty}>
    view cell(line, field) {
      match field {
        "species" => <a class="species-link" href="/guide/{line.species_id}">{line.species}</a>
        "date" => "{locale.date(line.date)}"
        "place" => <PlaceAndNote line={line}/>
        "member" => {
          "{line.member}"
          if line.may_review { <AuthorEmail email={@emails.get(line.id)}/> }
        }
        "status" => <span class="badge {tone(line.status)}">{line.status.label}</span>
        else => <Actions line={line}/>
      }
    }
  </DataTable>
  if @found is some(page) and page.rows.any(it => it.may_review) {
    <EmailLookup sighting_ids={page.rows.map(it => it.id)} emails={edit @emails}/>
  }
}

table tone(status: Status) -> Literal {
  :in_season => "success"
  :extended  => "warning"
  :waiting   => "hue-1"
  :stray     => ""
}

pub view PlaceAndNote(line: Line) {
  <div class="place-and-note">
    {line.place}
    if line.is_sensitive {
      <span
        class="sensitive"
        data-tip="Only its author and the editors see the place and the note."
      >
        <Icon name={icons.lock}/>"Sensitive"
      </span>
    }
    if not line.note.is_blank() { <small>{line.note}</small> }
  </div>
}

view Actions(line: Line) {
  live decision =
    calls.deciding_on(Facts { sighting_id: line.id, species_id: line.species_id, date: line.date })

  subject = "{line.species}, {locale.date(line.date)}"

  if line.may_review and line.status is :stray {
    <button
      class="small"
      aria-label="Reopen {subject}"
      on.click={await Server.review.reopen(@decision.seen)}
    >
      "Reopen"
    </button>
  }
  if line.may_correct {
    <a class="button small" href="/sightings/{line.id}" aria-label="Correct {subject}">
      <Icon name={icons.pencil}/>"Correct"
    </a>
  }
}
