// A technician's buttons for one lens, and the dialogs that they open.
import calls
import editing { Draft }
import icons { Icon }
import widgets/dialog
import widgets/toasts
import ../../share/character { Quality, Score }
import ../../share/listing { Listing }
import ../../share/shoot { Dates }
import ../../src/workshop { Findings, Period }
import ./character_views { ScaleEnds }
import ./shoot_dates { held_text }

// A dialog keeps the period in which it was opened. The screen follows other people's changes, so
// the latest period might be one that began while this technician was typing.
type Task = rating(period: Int) | servicing(period: Int)

pub view WorkshopButtons(listing: Listing, current: Period, held: [Dates]) {
  live mine = current.ratings.first_where(it => it.is_mine and it.retirement is none)?.findings
  var open: Task? = none

  <button on.click={@open = :servicing(current.number)}>
    <Icon name={icons.wrench}/>
    "Mark as serviced"
  </button>
  <button class="primary" on.click={@open = :rating(current.number)}>
    if @mine is none { "Rate this lens" } else { "Change your rating" }
  </button>
  match @open {
    some(:rating(period)) => <dialog.AlertDialog
      aria-label="Your rating"
      class="rating-dialog"
      on.close={@open = none}
    >
      <h2>"Rate {listing.details.name()}"</h2>
      if period == current.number {
        <RatingForm lens_id={listing.id} period={period} mine={@mine} on.close={@open = none}/>
      } else {
        <ServicedMeanwhile on.close={@open = none}/>
      }
    </dialog.AlertDialog>
    some(:servicing(period)) => <dialog.AlertDialog aria-label="Service" on.close={@open = none}>
      <h2>"Mark {listing.details.name()} as serviced?"</h2>
      if not held.is_empty() {
        <p class="alert warning" role="alert">
          "{held_text(held)} It will stay held, and be flagged as unrated."
        </p>
      }
      <ServiceForm listing={listing} period={period} on.close={@open = none}/>
    </dialog.AlertDialog>
    none => {}
  }
}

view ServicedMeanwhile(on.close) {
  <p class="alert warning" role="alert">
    "This lens has been serviced since you began, so it needs a new test."
  </p>
  <footer><button autofocus on.click={on.close()}>"Close"</button></footer>
}

view RatingForm(lens_id: Text, period: Int, mine: Findings?, on.close) {
  var draft = Draft.of(mine)

  <form
    edits={edit @draft}
    key={(lens_id, period)}
    on.submit={
      await Server.workshop.rate(lens_id, period, form)
      toasts.show("Your rating is saved.", kind: :success)
      on.close()
    }
  >
    <ScoreField quality={:warmth} score={edit @draft.scores.warmth}/>
    <ScoreField quality={:contrast} score={edit @draft.scores.contrast}/>
    <ScoreField quality={:softness} score={edit @draft.scores.softness}/>
    <label>
      "Note for the workshop"
      <textarea
        value={edit @draft.note}
        placeholder="Flare, focus falloff, how you tested it"
      ></textarea>
    </label>
    <footer>
      if mine is some(findings) {
        <WithdrawButton lens_id={lens_id} period={period} mine={findings} on.close={on.close()}/>
      }
      <button type="button" on.click={on.close()}>"Cancel"</button>
      <button class="primary">"Save rating"</button>
    </footer>
  </form>
}

// No score is chosen at first, so that none is saved just because it was the default. The keyboard
// takes radio buttons that share a name as one group.
view ScoreField(quality: Quality, edit score: Draft<Score>) {
  <fieldset class="score-field {quality.name}">
    <legend>{quality.label}</legend>
    <div class="score-steps">
      for step in 0..=character.top_score {
        <label>
          <input
            type="radio"
            name={quality.name}
            aria-label="{quality.label} {step}"
            value={step}
            checked={edit @score}
          />
          "{step}"
        </label>
      }
    </div>
    <ScaleEnds quality={quality}/>
  </fieldset>
}

view WithdrawButton(lens_id: Text, period: Int, mine: Findings, on.close) {
  live decision = calls.deciding_on(mine)

  <button
    type="button"
    class="ghost danger"
    on.click={
      if await dialog.confirm("Withdraw your rating?", accept: "Withdraw", is_destructive: true) {
        await Server.workshop.withdraw_rating(lens_id, period, @decision.seen)
        await on.close()
      }
    }
  >
    "Withdraw rating"
  </button>
}

view ServiceForm(listing: Listing, period: Int, on.close) {
  <form
    key={(listing.id, period)}
    on.submit={
      await Server.workshop.mark_serviced(listing.id, period, form)
      toasts.show("It's marked as serviced, and is waiting for a new test.", kind: :success)
      on.close()
    }
  >
    <p>
      if not listing.ratings.is_empty() {
        "This retires its {listing.ratings.size.with_noun("rating", "ratings")}. "
      }
      "It won't be offered as a match until it's rated again. This can't be undone."
    </p>
    <label>
      "What was done" <textarea name="note" placeholder="Such as a new front element"></textarea>
    </label>
    <footer>
      <button type="button" on.click={on.close()}>"Cancel"</button>
      <button class="primary">"It was serviced"</button>
    </footer>
  </form>
}
