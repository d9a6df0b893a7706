// What a saved set's screen shows of its hold.
import calls
import icons { Icon }
import locale
import time { Date }
import widgets/dialog
import widgets/toasts
import ../../share/held_lens { ShownLens }
import ../../share/lens { millimeters }
import ../../share/proposal { Proposal }
import ../../src/holds { Swap }
import ../../src/sets { ShownSet }
import ../../src/shown_holds { HeldPlace, ShownHold, Terms }
import ./lineup { Lineup }
import ./wording { flag_text, worst_text }

pub view HoldButton(set: ShownSet) {
  live decision = calls.deciding_on(Terms {
    dates: set.plan.dates,
    picks: set.proposal.picks_with_favorite(set.plan.focal_lengths),
  })

  <button class="primary" on.click={await Server.holds.place(set.id, @decision.seen)}>
    <Icon name={icons.calendar_check}/>"Hold these lenses"
  </button>
}

pub view ReleaseNotice(id: Text, released_at: Moment) {
  live decision = calls.deciding_on(released_at)

  <div class="alert warning row released">
    <span>"A manager released this set's hold on {locale.date_time(released_at)}."</span>
    <button
      class="small end screen-only"
      on.click={await Server.holds.accept_release(id, @decision.seen)}
    >
      "Got it"
    </button>
  </div>
}

pub view HoldCard(id: Text, hold: ShownHold, proposal: Proposal) {
  live matched = if hold.is_finished { none } else { lineup.line_up_held(proposal, hold) }
  live decision = calls.deciding_on(hold.terms)

  fn release() {
    is_sure = await dialog.confirm(
      "Release this hold?",
      detail: "Other films can then have these lenses, and this set will follow the ratings again.",
      accept: "Release",
      is_destructive: true,
    )

    if not is_sure { return }
    await Server.holds.release(id, @decision.seen)
    toasts.show("The hold is released.")
  }

  <div class="card stack hold">
    <div class="row">
      <h2>
        if hold.is_finished { "This hold is finished" } else { "These lenses are held for you" }
      </h2>
      <button class="end screen-only" on.click={await release()}>"Release the hold"</button>
    </div>
    <ul class="held-lenses">
      for place in hold.places key place.lens.focal_length {
        <HeldRow set_id={id} place={place} matched={@matched} today={hold.today}/>
      }
    </ul>
    <LeftOutNotice proposal={proposal} hold={hold}/>
  </div>
}

// It names the favorite without its focal length, which the set may not hold at all.
pub view LeftOutNotice(proposal: Proposal, hold: ShownHold) {
  live favorite = proposal.favorite.details

  if not lineup.holds_favorite(proposal, hold) {
    <p class="alert warning">"Your favorite, {@favorite.short_name()}, isn't in this hold."</p>
  }
}

// `matched` is none while there can be no replacements.
view HeldRow(set_id: Text, place: HeldPlace, matched: Lineup?, today: Date) {
  live length = place.lens.focal_length
  live decision = calls.deciding_on(Swap { old_id: place.lens.id, new_id: place.replacement?.id })

  <li class="row">
    <FlaggedLens held={place.lens}/>
    if matched is some(set) and place.replacement is some(offer) {
      <span class="offer screen-only">
        "Replace it with "
        <a href="/lenses/{offer.id}">{offer.details.short_name()}</a> "? "
        <small class="muted">"{set.fit(offer).label} · {worst_text(set, offer)}"</small>
      </span>
      <button
        class="small screen-only"
        aria-label="Swap it in at {millimeters(@length)}"
        on.click={await Server.holds.swap(set_id, @length, @decision.seen)}
      >
        "Swap it in"
      </button>
    } else if matched is not none and not place.lens.flags.is_empty() and place.after_move is none {
      <small class="muted">"No free lens can replace it."</small>
    }
    if place.after_move is some(offer) {
      <span class="after-move screen-only">
        "Moving your first day to today, {locale.date(today)}, would put "
        <a href="/lenses/{offer.id}">{offer.details.short_name()}</a>
        " on offer."
      </span>
    }
  </li>
}

pub view FlaggedLens(held: ShownLens) {
  <span class="held-lens">
    <b>"{millimeters(held.focal_length)}: "</b>
    <a href="/lenses/{held.id}">{held.details.short_name()}</a>
  </span>
  for flag in held.flags { <span class="badge warning">{flag_text(held, flag)}</span> }
}
