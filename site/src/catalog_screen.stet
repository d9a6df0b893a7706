// Every lens that the rental house has, in a table to search, filter and sort.
import fields
import extra/data_table { DataTable, Query }
import ../../share/lens { FocalLength }
import ../../src/lenses { Listing }
import ./layout { Shell }

data CatalogRow { id: Text, name: Text, series: Text, focal_length: FocalLength, speed: Text }

CatalogRow is fields.Fields

fn CatalogRow.new(listing: Listing) -> CatalogRow {
  details = listing.details
  CatalogRow {
    id: listing.id,
    name: details.name(),
    series: details.series,
    focal_length: details.focal_length,
    speed: details.speed(),
  }
}

view Catalog(
  edit search: Text = "",
  edit filter: Text = "",
  edit sort: Text = "",
  edit page: Int = 1,
  edit page_size: Int = 25,
) at "/lenses" in Shell {
  live stock = await Server.lenses.list()
  live columns = [
    data_table.column("name", "Lens"),
    data_table.column("series", "Series", filter: true, hidden: true),
    data_table.column("focal_length", "Focal length"),
    data_table.column("speed", "Speed", sortable: false),
  ]
  live query = Query {
    search: @search,
    filter: @filter,
    sort: @sort,
    page: @page,
    page_size: @page_size,
  }

  live table = data_table.table(
    @stock.map(listing => CatalogRow(listing)),
    row => row.id,
    @columns,
    @query,
    default_sort: "focal_length",
    on.query: (@search, @filter, @sort, @page, @page_size) = value.parts(),
  )

  <title>"Lenses"</title>
  <main class="flow">
    <header><h1>"Lenses"</h1></header>
    <DataTable table={@table} label="Lenses" empty="No lenses have been added yet.">
      view cell(row, field) {
        match field {
          "name" => <a class="row-link" href="/lenses/{row.id}">{row.name}</a>
          "focal_length" => "{lens.millimeters(row.focal_length)}"
          else => "{@table.cell_text(row, field)}"
        }
      }
    </DataTable>
  </main>
}
