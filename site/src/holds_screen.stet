// The rental desk's list of the unfinished holds. An operator gets the error page.
import calls
import fields
import locale
import time { Date }
import extra/data_table { DataTable }
import widgets/dialog
import widgets/toasts
import ../../src/account
import ../../src/desk { DeskHold }
import ../../src/shown_holds { Terms }
import ./hold_views { FlaggedLens }
import ./layout { Shell }
import ./shoot_dates { dates_text }

// What the table sorts and searches.
data HoldRow { id: Text, owner: Text, first: Date, last: Date, lenses: Text }

HoldRow is fields.Fields

fn HoldRow.new(hold: DeskHold) -> HoldRow {
  DeskHold { id, owner, dates, lenses } = hold
  names = lenses.map(it => it.details.name()).join(", ")
  HoldRow { id, owner, first: dates.first, last: dates.last, lenses: names }
}

view HoldsScreen() at "/holds" in Shell {
  live me = await Server.account.me()
  live unfinished = await Server.desk.list()
  live columns = [
    data_table.column("owner", "Held by"),
    data_table.column("first", "First day"),
    data_table.column("last", "Last day"),
    data_table.column("lenses", "Lenses", sortable: false),
    data_table.actions_column("Actions", width: 96),
  ].filter(column => not column.is_actions or @me.allowed.has(:release_holds))
  live table = data_table.table(@unfinished.map(hold => HoldRow(hold)), row => row.id, @columns)

  <title>"Holds"</title>
  <main class="flow">
    <header>
      <hgroup>
        <h1>"Holds"</h1><p>"The lenses that are promised to a film, earliest first."</p>
      </hgroup>
    </header>
    <DataTable table={@table} label="Holds" empty="No lenses are held.">
      view cell(row, field) {
        if @unfinished.first_where(it => it.id == row.id) is some(hold) {
          match field {
            "first" => "{locale.date(row.first)}"
            "last" => "{locale.date(row.last)}"
            "lenses" => <ul class="held-lenses">
              for held in hold.lenses { <li class="row"><FlaggedLens held={held}/></li> }
            </ul>
            "actions" => <ReleaseButton hold={hold}/>
            else => "{@table.cell_text(row, field)}"
          }
        }
      }
    </DataTable>
  </main>
}

view ReleaseButton(hold: DeskHold) {
  live decision =
    calls.deciding_on(Terms { dates: hold.dates, picks: hold.lenses.map(it => it.as_pick()) })

  live label = "Release {hold.owner}'s hold for {dates_text(hold.dates)}"

  fn release() {
    is_sure = await dialog.confirm(
      "{@label}?",
      detail: "Other films can then have its lenses. The set will say that a manager released it.",
      accept: "Release",
      is_destructive: true,
    )

    if not is_sure { return }
    await Server.desk.release(hold.id, @decision.seen)
    toasts.show("The hold is released.")
  }

  <button class="small" aria-label={@label} on.click={await release()}>"Release"</button>
}
