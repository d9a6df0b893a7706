// Every lens that the rental house has, in a table to search, filter and sort.
import fields
import extra/data_table { DataTable, Query }
import ../../share/character { Points, Quality }
import ../../share/lens { FocalLength, TStop }
import ../../share/listing { Listing }
import ../../src/account
import ../../src/lenses
import ./character_views { Meter }
import ./layout { Shell }

data CatalogRow {
  id: Text,
  name: Text,
  series: Text,
  focal_length: FocalLength,
  t_stop: TStop,
  speed: Text,
  warmth: Points?,
  contrast: Points?,
  softness: Points?,
  ratings: Int,
  status: Text,
}

CatalogRow is fields.Fields

fn CatalogRow.new(listing: Listing) -> CatalogRow {
  Listing { details, character: look, .. } = listing
  CatalogRow {
    id: listing.id,
    name: details.name(),
    series: details.series,
    focal_length: details.focal_length,
    t_stop: details.t_stop,
    speed: details.speed(),
    warmth: look?.warmth,
    contrast: look?.contrast,
    softness: look?.softness,
    ratings: listing.ratings.size,
    status: status(is_in_stock: listing.is_in_stock, is_rated: look is not none),
  }
}

table status(is_in_stock: Bool, is_rated: Bool) -> Literal {
  false | _     => "Out of stock"
  true  | false => "Unrated"
  true  | true  => "Ready"
}

view Catalog(
  edit search: Text = "",
  edit filter: Text = "",
  edit sort: Text = "",
  edit page: Int = 1,
  edit page_size: Int = 25,
) at "/lenses" in Shell {
  live me = await Server.account.me()
  live stock = await Server.lenses.list()
  live columns = [
    data_table.column("name", "Lens"),
    data_table.column("series", "Series", filter: true, hidden: true),
    data_table.column("focal_length", "Focal length", cell_class: "wide-only"),
    data_table.column("t_stop", "Speed", also_shows: ["speed"]),
    data_table.column("warmth", "Warmth", searchable: false),
    data_table.column("contrast", "Contrast", searchable: false),
    data_table.column("softness", "Softness", searchable: false),
    data_table.column("ratings", "Ratings", cell_class: "wide-only", searchable: false),
    data_table.column("status", "Status", filter: true),
  ]
  live query = Query {
    search: @search,
    filter: @filter,
    sort: @sort,
    page: @page,
    page_size: @page_size,
  }

  live table = data_table.table(
    @stock.map(listing => CatalogRow(listing)),
    row => row.id,
    @columns,
    @query,
    default_sort: "focal_length",
    on.query: (@search, @filter, @sort, @page, @page_size) = value.parts(),
  )

  <title>"Lenses"</title>
  <main class="flow">
    <header>
      <hgroup>
        <h1>"Lenses"</h1>
        <p>"Each quality is the middle of the technicians' ratings, from 0 to 10."</p>
      </hgroup>
      if @me.allowed.has(:keep_stock) {
        <a class="button primary" href="/add-lenses">"Add lenses"</a>
      }
    </header>
    <DataTable table={@table} label="Lenses" empty="No lenses have been added yet.">
      view cell(row, field) {
        match field {
          "name" => <a class="row-link" href="/lenses/{row.id}">{row.name}</a>
          "focal_length" => "{lens.millimeters(row.focal_length)}"
          "t_stop" => "{row.speed}"
          "warmth" => <Middle quality={:warmth} points={row.warmth}/>
          "contrast" => <Middle quality={:contrast} points={row.contrast}/>
          "softness" => <Middle quality={:softness} points={row.softness}/>
          "status" => <span
            class="status"
            class.success={row.status == "Ready"}
            class.warning={row.status == "Unrated"}
          >
            {row.status}
          </span>
          else => "{@table.cell_text(row, field)}"
        }
      }
    </DataTable>
  </main>
}

view Middle(quality: Quality, points: Points?) {
  if points is some(middle) { <Meter quality={quality} points={middle}/> } else { "–" }
}
