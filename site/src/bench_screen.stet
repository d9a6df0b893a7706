// A technician's list of the lenses that need their rating.
import fields
import extra/data_table { DataTable }
import ../../src/bench { Job, Need }
import ./layout { Shell }

data JobRow { id: Text, name: Text, need: Need, ratings: Int }

JobRow is fields.Fields

fn JobRow.new(job: Job) -> JobRow {
  JobRow { id: job.lens_id, name: job.details.name(), need: job.need, ratings: job.rating_count }
}

table label_of(need: Need) -> Str {
  :after_service   => "Back from service"
  :first_test      => "Never tested"
  :disagreement    => "Technicians disagree"
  :another_opinion => "Needs another opinion"
}

table tone_of(need: Need) -> Literal {
  :after_service or :first_test => "warning"
  :disagreement                 => "primary"
  :another_opinion              => "neutral"
}

view BenchScreen() at "/bench" in Shell {
  live work = await Server.bench.mine()
  live needs = Need.all.map(it => data_table.FilterOption { value: it.name, label: label_of(it) })
  live columns = [
    data_table.column("name", "Lens"),
    data_table.column("need", "Why", options: @needs),
    data_table.column("ratings", "Ratings so far", searchable: false),
  ]
  live table = data_table.table(@work.jobs.map(job => JobRow(job)), row => row.id, @columns)

  <title>"Test bench"</title>
  <main class="flow">
    <header>
      <hgroup>
        <h1>"Test bench"</h1>
        <p>"The lenses that need your rating, with the most urgent first."</p>
      </hgroup>
    </header>
    <dl class="stats">
      <div><dt>"In stock"</dt><dd>{@work.in_stock}</dd></div>
      <div><dt>"Ready to match"</dt><dd>{@work.rated}</dd></div>
      <div><dt>"Unrated"</dt><dd>{@work.in_stock - @work.rated}</dd></div>
      <div><dt>"Rated by you"</dt><dd>{@work.rated_by_me}</dd></div>
    </dl>
    <DataTable table={@table} label="Lenses to test" empty="Nothing is waiting for you.">
      view cell(row, field) {
        match field {
          "name" => <a class="row-link" href="/lenses/{row.id}">{row.name}</a>
          "need" => <span class="badge {tone_of(row.need)}">{label_of(row.need)}</span>
          else => "{@table.cell_text(row, field)}"
        }
      }
    </DataTable>
  </main>
}
