// Adding lenses, correcting one's details, and taking it out of stock.
import editing { Draft }
import icons { Icon }
import router
import widgets/dialog
import widgets/menus
import widgets/toasts
import ../../src/lenses { Listing }
import ./layout { Field, Shell }

view AddLenses() at "/add-lenses" in Shell {
  live known_series = await Server.lenses.series_names()

  // Each row's number stays with it, so that removing one doesn't move what's typed in the rest.
  var rows: List<Int> = [0]
  live next_row = (@rows.max() else 0) + 1

  <title>"Add lenses"</title>
  <main class="flow narrow">
    <hgroup>
      <h1>"Add lenses"</h1>
      <p>"Add one lens, or several of the same series. Each copy is rated by itself."</p>
    </hgroup>
    // allow(unchecked-edit): it only adds lenses, and the saved series are just suggestions.
    <form
      class="card"
      on.submit={
        ids = await Server.lenses.add(form)
        form.reset()
        toasts.show("Added {ids.size.with_noun("lens", "lenses")}.", kind: :success)
        if ids is [id] { router.push("/lenses/{id}") } else { router.push("/lenses") }
      }
    >
      <Field label="Series" name="series" list="series" placeholder="Such as Cooke S4/i" required/>
      <datalist id="series">
        for name in @known_series { <option value={name}></option> }
      </datalist>
      for position, row in @rows key row {
        <BarrelFields
          row={row}
          number={position + 1}
          is_only={@rows.size == 1}
          on.remove={@rows.retain(it => it != row)}
        />
      }
      <footer>
        <button type="button" class="ghost" on.click={@rows.push(@next_row)}>
          <Icon name={icons.plus}/>
          "Another lens"
        </button>
        <button class="primary">"Add to stock"</button>
      </footer>
    </form>
  </main>
}

view BarrelFields(row: Int, number: Int, is_only: Bool, on.remove) {
  <div class="barrel" role="group" aria-label="Lens {number}">
    <Field
      label="Focal length (mm)"
      name="barrels[{row}].focal_length"
      inputmode="decimal"
      required
      autofocus={row > 0}
    />
    <Field label="T-stop" name="barrels[{row}].t_stop" inputmode="decimal" required/>
    <Field label="Serial number" name="barrels[{row}].serial" autocomplete="off" required/>
    <button
      type="button"
      class="ghost icon"
      aria-label="Remove lens {number}"
      disabled={is_only}
      on.click={on.remove()}
    >
      <Icon name={icons.x}/>
    </button>
  </div>
}

pub view StockMenu(listing: Listing) {
  var is_editing = false

  <menus.Menu class="ghost icon" aria-label="More">
    view label() { <Icon name={icons.ellipsis}/> }
    <menus.MenuItem on.click={@is_editing = true}>"Correct its details"</menus.MenuItem>
    if listing.is_in_stock {
      <menus.MenuItem on.click={await Server.lenses.set_in_stock(listing.id, false)}>
        "Take out of stock"
      </menus.MenuItem>
    } else {
      <menus.MenuItem on.click={await Server.lenses.set_in_stock(listing.id, true)}>
        "Put back in stock"
      </menus.MenuItem>
    }
  </menus.Menu>
  if @is_editing {
    <dialog.Dialog aria-label="Details" on.close={@is_editing = false}>
      <h2>"Correct its details"</h2>
      <DetailsForm listing={listing} key={listing.id} on.close={@is_editing = false}/>
    </dialog.Dialog>
  }
}

view DetailsForm(listing: Listing, on.close) {
  var draft = Draft.of(listing.details)

  <form
    edits={edit @draft}
    key={listing.id}
    on.submit={
      await Server.lenses.correct(listing.id, form)
      on.close()
    }
  >
    <Field label="Series" value={edit @draft.series} required/>
    <Field label="Focal length (mm)" value={edit @draft.focal_length} inputmode="decimal" required/>
    <Field label="T-stop" value={edit @draft.t_stop} inputmode="decimal" required/>
    <Field label="Serial number" value={edit @draft.serial} required/>
    <footer>
      <button type="button" on.click={on.close()}>"Cancel"</button>
      <button class="primary">"Save"</button>
    </footer>
  </form>
}
