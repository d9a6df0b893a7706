// The manager's list of accounts. For anyone else the query is refused, and they get the error
// page.
import calls
import icons { Icon }
import extra/data_table { DataTable }
import widgets/dialog
import widgets/menus
import widgets/toasts
import ../../src/people { Person }
import ../../src/roles { Role }
import ./layout { Field, Shell }

table duties(role: Role) -> Str {
  :operator   => "matches sets"
  :technician => "rates and services lenses"
  :manager    => "runs the stock and accounts"
}

view PeopleScreen() at "/people" in Shell {
  live everyone = await Server.people.list()
  live columns = [
    data_table.column("name", "Name"),
    data_table.column("email", "Email"),
    data_table.column("role", "Role", filter: true),
    data_table.actions_column("Actions"),
  ]
  live table = data_table.table(@everyone, person => person.id, @columns)
  var is_inviting = false

  <title>"People"</title>
  <main class="flow">
    <header>
      <hgroup>
        <h1>"People"</h1>
        <p>"Anyone who joins is an operator. Only those you make technicians can rate lenses."</p>
      </hgroup>
      <button class="primary" on.click={@is_inviting = true}>"Invite someone"</button>
    </header>
    <DataTable table={@table} label="People">
      view cell(person, field) {
        match field {
          "name" => <NameCell person={person}/>
          "actions" => if person.may_change or person.retirable_count > 0 {
            <PersonMenu person={person}/>
          }
          else => "{@table.cell_text(person, field)}"
        }
      }
    </DataTable>
    if @is_inviting { <InviteDialog on.close={@is_inviting = false}/> }
  </main>
}

view NameCell(person: Person) {
  <span class="row">
    "{person.name} "
    if person.is_invited { <span class="badge">"Invited"</span> }
    if person.is_disabled { <span class="badge warning">"Disabled"</span> }
  </span>
}

view PersonMenu(person: Person) {
  live decision = calls.deciding_on(person.retirable_count)

  fn retire_ratings() {
    is_sure = await dialog.confirm(
      "Retire {person.retirable_count.with_noun("rating", "ratings")} by {person.name}?",
      detail: "Retired ratings stop counting at once, and stay in the logbook. This can't be undone.",
      accept: "Retire",
      is_destructive: true,
    )

    if not is_sure { return }
    await Server.people.retire_ratings(person.id, @decision.seen)
    toasts.show("The ratings are retired.")
  }

  <menus.Menu class="ghost icon" aria-label="Change {person.email}">
    view label() { <Icon name={icons.ellipsis}/> }
    if person.may_change { <AccountItems person={person}/> }
    if person.retirable_count > 0 {
      <menus.MenuItem on.click={await retire_ratings()}>"Retire ratings"</menus.MenuItem>
    }
  </menus.Menu>
}

view AccountItems(person: Person) {
  for role in Role.all if role != person.role {
    <menus.MenuItem on.click={await Server.people.set_role(person.id, role)}>
      "Make {role.name}"
    </menus.MenuItem>
  }
  <menus.MenuItem on.click={await Server.people.set_disabled(person.id, not person.is_disabled)}>
    if person.is_disabled { "Enable" } else { "Disable" }
  </menus.MenuItem>
  if person.is_invited {
    <menus.MenuItem on.click={await Server.people.withdraw(person.id)}>
      "Withdraw invitation"
    </menus.MenuItem>
  }
}

view InviteDialog(on.close) {
  <dialog.Dialog aria-label="Invitation" on.close={on.close()}>
    <h2>"Invite someone"</h2>
    <form
      on.submit={
        await Server.people.invite(form)
        toasts.show("The invitation is on its way.", kind: :success)
        on.close()
      }
    >
      <Field label="Their name" name="name" required autocomplete="off"/>
      <Field label="Their email" name="email" type="email" required autocomplete="off"/>
      <label>
        "Their role"
        <select name="role" value="technician">
          for role in Role.all {
            <option value={role}>"{role.name}, who {duties(role)}"</option>
          }
        </select>
      </label>
      <p class="muted">"A manager can demote or disable any other manager, including you."</p>
      <footer>
        <button type="button" on.click={on.close()}>"Cancel"</button>
        <button class="primary">"Invite"</button>
      </footer>
    </form>
  </dialog.Dialog>
}
