// Every species, with its seasons along the year.
import fields
import icons { Icon }
import extra/data_table { DataTable }
import ../../share/month_day { MonthDay }
import ../../share/species { Kind }
import ../../src/account
import ../../src/entries
import ../../src/guide { Listing }
import ./kind_icon { KindIcon }
import ./layout { Layout }
import ./today
import ./wording { SeasonDates }
import ./year_bar { MonthScale, YearBar }

// The table sorts seasons by `start`.
data Row { listing: Listing, start: Int }

Row is fields.Fields

fn guide_columns() -> List<data_table.Column> {
  kinds = Kind.all.map(kind => data_table.FilterOption { value: kind.name, label: kind.label })
  [
    data_table.column("listing.details.name", "Species", also_shows: [
      "listing.details.latin_name",
    ]),
    data_table.column("listing.details.kind", "Kind", options: kinds, cell_class: "wide-only"),
    data_table.column("start", "Season", cell_class: "season-cell card-top", searchable: false),
    data_table.column("year", "Through the year", cell_class: "year-cell", has_data: false),
    data_table.column(
      "listing.sighting_count",
      "Sightings",
      cell_class: "count-cell wide-only",
      searchable: false,
    ),
  ]
}

view GuideScreen() at "/guide" in Layout {
  live listings = await Server.guide.list()
  live viewer = await Server.account.viewer()
  live is_editor = @viewer?.is_editor else false

  <title>"Field guide"</title>
  <header>
    <hgroup>
      <h1>"Field guide"</h1>
      <p>"{@listings.size} species, and when to find them"</p>
    </hgroup>
    if @is_editor {
      <a class="button" href="/new-entry"><Icon name={icons.plus}/>"Add a species"</a>
    }
  </header>
  if @listings.is_empty() {
    <EmptyGuide is_editor={@is_editor}/>
  } else {
    <GuideTable listings={@listings}/>
  }
}

view GuideTable(listings: List<Listing>) {
  live rows =
    listings.map(listing => Row { listing, start: listing.seasons.list[0].first.position() })
  live columns = guide_columns()
  live table = data_table.table(@rows, row => row.listing.id, @columns)

  <DataTable table={@table} label="Species">
    view buttons() {
      <ul class="legend">
        <li class="added">"Added by sightings"</li><li class="today">"Today"</li>
      </ul>
    }
    view cell(row, field) {
      Listing { id, details, printed, seasons, sighting_count, .. } = row.listing
      match field {
        "listing.details.name" => <div class="species-name">
          <KindIcon kind={details.kind}/>
          <div>
            <a class="row-link" href="/guide/{id}">{details.name}</a><i>{details.latin_name}</i>
          </div>
        </div>
        "listing.details.kind" => "{details.kind.label}"
        "start" => <SeasonDates seasons={seasons}/>
        "year" => <div class="kind-{details.kind.name}">
          <YearBar base={printed} seasons={seasons} marked={MonthDay(today.date)}/>
          <MonthScale/>
        </div>
        else => "{sighting_count}"
      }
    }
  </DataTable>
}

pub view EmptyGuide(is_editor: Bool) {
  <div class="empty">
    <Icon name={icons.sprout}/>
    <h2>"The guide has no entries yet"</h2>
    if is_editor {
      <p>
        "Add your own, or begin with 25 familiar species of northwest Europe and edit them to suit."
      </p>
      <button on.click={await Server.entries.add_starter_guide()}>"Load the starter guide"</button>
    } else {
      <p>"Once the club's editors have written some, you'll find them here."</p>
    }
  </div>
}
