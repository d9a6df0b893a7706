// Adding lenses, correcting one's details, and taking it out of stock.
import calls
import drafts
import editing { Draft }
import icons { Icon }
import router
import widgets/dialog
import widgets/menus
import widgets/toasts
import ../../share/lens { FocalLength, Serial, Series, TStop }
import ../../share/listing { Listing }
import ../../share/shoot { Dates }
import ../../src/lenses { Barrel, Barrels }
import ./layout { Field, Shell }
import ./shoot_dates { held_text }

// The form's fields are named as the mutation's are, so that a refusal is shown at the right one.
data Delivery { series: Series, barrels: List<BarrelRow> }
data BarrelRow { key id: Int, focal_length: FocalLength, t_stop: TStop, serial: Serial }

fn add_to_stock(delivery: Delivery) -> List<Text> {
  rows = delivery.barrels.map(row => Barrel {
    focal_length: row.focal_length,
    t_stop: row.t_stop,
    serial: row.serial,
  })

  barrels = Barrels.of(rows) else fail calls.invalid("Add from 1 to 40 lenses at a time.")
  await Server.lenses.add(delivery.series, barrels)
}

view AddLenses() at "/add-lenses" in Shell {
  live known_series = await Server.lenses.series_names()
  var draft = Draft<Delivery>.blank().preset((edit new) => new.barrels.add().id.set(0))

  <title>"Add lenses"</title>
  <main class="flow narrow">
    <hgroup>
      <h1>"Add lenses"</h1>
      <p>"Add one lens, or several of the same series. Each copy is rated by itself."</p>
    </hgroup>
    <form
      class="card"
      edits={edit @draft}
      key={1}
      on.submit={
        ids = await add_to_stock(form)
        form.reset()
        toasts.show("Added {ids.size.with_noun("lens", "lenses")}.", kind: :success)
        if ids is [id] { router.push("/lenses/{id}") } else { router.push("/lenses") }
      }
    >
      <Field
        label="Series"
        value={edit @draft.series}
        list="series"
        placeholder="Such as Cooke S4/i"
        required
      />
      <datalist id="series">
        for name in @known_series { <option value={name}></option> }
      </datalist>
      for position, _ in @draft.barrels {
        <BarrelFields
          row={edit @draft.barrels[position]}
          number={position + 1}
          is_only={@draft.barrels.size == 1}
          on.remove={_ = @draft.barrels.remove(position)}
        />
      }
      <drafts.Autosave name="delivery"/>
      <footer>
        <button
          type="button"
          class="ghost"
          on.click={@draft.barrels.add().id.set(Random.below(1 << 50))}
        >
          <Icon name={icons.plus}/>
          "Another lens"
        </button>
        <button class="primary">"Add to stock"</button>
      </footer>
    </form>
  </main>
}

view BarrelFields(edit row: Draft<BarrelRow>, number: Int, is_only: Bool, on.remove) {
  <div class="barrel" role="group" aria-label="Lens {number}">
    <Field
      label="Focal length (mm)"
      value={edit @row.focal_length}
      inputmode="decimal"
      required
      autofocus={@row.id.value() != 0}
    />
    <Field label="T-stop" value={edit @row.t_stop} inputmode="decimal" required/>
    <Field label="Serial number" value={edit @row.serial} autocomplete="off" required/>
    <button
      type="button"
      class="ghost icon"
      aria-label="Remove lens {number}"
      disabled={is_only}
      on.click={on.remove()}
    >
      <Icon name={icons.x}/>
    </button>
  </div>
}

pub view StockMenu(listing: Listing, held: [Dates]) {
  var is_editing = false

  fn take_out_of_stock() {
    if not held.is_empty() {
      is_sure = await dialog.confirm(
        "Take {listing.details.name()} out of stock?",
        detail: "{held_text(held)} It will stay held, and be flagged as out of stock.",
        accept: "Take it out",
      )

      if not is_sure { return }
    }

    await Server.lenses.set_in_stock(listing.id, false)
  }

  <menus.Menu class="ghost icon" aria-label="More">
    view label() { <Icon name={icons.ellipsis}/> }
    <menus.MenuItem on.click={@is_editing = true}>"Correct its details"</menus.MenuItem>
    if listing.is_in_stock {
      <menus.MenuItem on.click={await take_out_of_stock()}>"Take out of stock"</menus.MenuItem>
    } else {
      <menus.MenuItem on.click={await Server.lenses.set_in_stock(listing.id, true)}>
        "Put back in stock"
      </menus.MenuItem>
    }
  </menus.Menu>
  if @is_editing {
    <dialog.Dialog aria-label="Details" on.close={@is_editing = false}>
      <h2>"Correct its details"</h2>
      <DetailsForm listing={listing} key={listing.id} on.close={@is_editing = false}/>
    </dialog.Dialog>
  }
}

view DetailsForm(listing: Listing, on.close) {
  var draft = Draft.of(listing.details)

  <form
    edits={edit @draft}
    key={listing.id}
    on.submit={
      await Server.lenses.correct(listing.id, form)
      on.close()
    }
  >
    <Field label="Series" value={edit @draft.series} required/>
    <Field label="Focal length (mm)" value={edit @draft.focal_length} inputmode="decimal" required/>
    <Field label="T-stop" value={edit @draft.t_stop} inputmode="decimal" required/>
    <Field label="Serial number" value={edit @draft.serial} required/>
    <footer>
      <button type="button" on.click={on.close()}>"Cancel"</button>
      <button class="primary">"Save"</button>
    </footer>
  </form>
}
