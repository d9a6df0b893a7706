// The dialogs that save a set and edit one.
import calls { Seen }
import editing { Draft }
import router
import widgets/dialog
import ../../share/lens { FocalLength, FocalLengths }
import ../../share/pick { Pick }
import ../../share/sensor { Sensor }
import ../../share/shoot { Dates }
import ../../src/matching
import ../../src/sets { ShownSet }
import ./layout { Field }
import ./length_picker { LengthPicker, SensorOptions }

pub view SaveDialog(
  favorite_id: Text,
  camera: Sensor,
  dates: Dates?,
  seen: Seen<List<Pick>>,
  on.close,
) {
  <dialog.Dialog aria-label="Save this set" on.close={on.close()}>
    <h2>"Save this set"</h2>
    <form
      key={favorite_id}
      on.submit={
        id = await Server.sets.save(favorite_id, camera, seen, form, dates: dates)
        router.push("/sets/{id}")
      }
    >
      <p class="muted">"Only you can see it. If a pick changes, the set will say so."</p>
      <Field
        label="Name"
        name="name"
        placeholder="Such as the film's title"
        autocomplete="off"
        required
        autofocus
      />
      <label>"Note" <textarea name="note"></textarea></label>
      <footer>
        <button type="button" on.click={on.close()}>"Cancel"</button>
        <button class="primary">"Save"</button>
      </footer>
    </form>
  </dialog.Dialog>
}

pub view EditDialog(set: ShownSet, on.close) {
  var draft = Draft.of(set.plan)
  live chosen = @draft.focal_lengths.filter_map(length => length.value())

  // What's free depends on the dates that are being typed.
  live for_typed_dates = Server.matching.propose(set.proposal.favorite.id, @draft.dates.value())
  live proposal = @for_typed_dates else set.proposal

  fn choose(take lengths: List<FocalLength>) {
    if not lens.is_within_limits(lengths, @proposal.filled_in()) { return }
    if FocalLengths.of(lengths) is some(valid) { @draft.focal_lengths.set(valid) }
  }

  fn drop_blank_dates() {
    if @draft.dates.first.text() == "" and @draft.dates.last.text() == "" { @draft.dates.set(none) }
  }

  <dialog.Dialog aria-label="Edit this set" class="wide-dialog" on.close={on.close()}>
    <h2>"Edit this set"</h2>
    <form
      edits={edit @draft}
      key={set.id}
      on.submit={
        await Server.sets.update(set.id, form)
        on.close()
      }
    >
      <Field label="Name" value={edit @draft.name} required/>
      <label>"Note" <textarea value={edit @draft.note}></textarea></label>
      <div class="row" form-part={edit @draft.dates}>
        <Field
          label="First day"
          type="date"
          value={edit @draft.dates.first}
          on.change={drop_blank_dates()}
        />
        <Field
          label="Last day"
          type="date"
          value={edit @draft.dates.last}
          on.change={drop_blank_dates()}
        />
      </div>
      <label>
        "Angles of view on" <select value={edit @draft.camera}><SensorOptions/></select>
      </label>
      if set.hold is none {
        <LengthPicker
          proposal={@proposal}
          chosen={@chosen}
          camera={@draft.camera.value() else set.plan.camera}
          on.change={choose(value)}
        />
        <small class="muted">
          "A set needs at least one focal length besides your favorite's."
        </small>
      } else {
        <small class="muted">"A held set's focal lengths can't change until it's released."</small>
      }
      <footer>
        <button type="button" on.click={on.close()}>"Cancel"</button>
        <button class="primary">"Save"</button>
      </footer>
    </form>
  </dialog.Dialog>
}
