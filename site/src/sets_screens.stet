// Someone's saved sets, and the screen for one of them.
import calls
import icons { Icon }
import router
import widgets/dialog
import widgets/menus
import widgets/toasts
import ../../share/lens { millimeters }
import ../../src/sets { Change, ShownSet }
import ../../src/shown_holds { ShownHold }
import ./card_contents { contents }
import ./character_views { Preview }
import ./hold_views { HoldButton, HoldCard, LeftOutNotice, ReleaseNotice }
import ./layout { Shell }
import ./lineup { Lineup }
import ./match_choices { Choices }
import ./plan_forms { EditDialog }
import ./set_view { SetView }
import ./shoot_dates { dates_text }
import ./wording { flag_text }

view MySets() at "/sets" in Shell {
  live saved = await Server.sets.mine()

  <title>"My sets"</title>
  <main class="flow">
    <header>
      <hgroup>
        <h1>"My sets"</h1>
        <p>
          "Each one follows the latest ratings until you hold it. Only you can see their names and notes."
        </p>
      </hgroup>
      <a class="button primary" href="/">"Match a new set"</a>
    </header>
    if @saved.is_empty() {
      <div class="empty">
        <h2>"You haven't saved a set yet"</h2>
        <p>"Match one to your favorite lens, and save it here for your film."</p>
      </div>
    }
    <ul class="lens-cards saved-sets">
      for set in @saved { <SetCard set={set}/> }
    </ul>
  </main>
}

view SetCard(set: ShownSet) {
  live matched = lineup.of_set(set.proposal, set.plan.focal_lengths, set.hold)

  <li class="card">
    if @matched is some(matched) {
      <div class="strip">
        for pick in matched.places.filter_map(place => place.slot.pick) {
          <Preview look={pick.look}/>
        }
      </div>
    }
    <div>
      <a class="card-link" href="/sets/{set.id}">{set.plan.name}</a>
      <small>{contents(set.proposal, set.plan.focal_lengths, set.hold).text()}</small>
      if set.plan.dates is some(dates) { <small>{dates_text(dates)}</small> }
    </div>
    if set.hold is some(hold) { <LeftOutNotice proposal={set.proposal} hold={hold}/> }
    <p class="row">
      if set.hold is some(hold) { <HoldBadges hold={hold}/> }
      if set.released_at is not none { <span class="badge warning">"Released by a manager"</span> }
      if not set.proposal.favorite.is_in_stock {
        <span class="badge warning">"Favorite out of stock"</span>
      }
      if set.proposal.is_favorite_taken {
        <span class="badge warning">"Favorite held for another film"</span>
      }
      if @matched is some(matched) {
        <Badges matched={matched}/>
      } else {
        <span class="badge warning">"Favorite awaits a test"</span>
      }
      if not set.changes.is_empty() {
        <span class="badge warning">
          "{set.changes.size.with_noun("pick has", "picks have")} changed"
        </span>
      }
    </p>
  </li>
}

view HoldBadges(hold: ShownHold) {
  <span class="badge" class.primary={not hold.is_finished}>
    if hold.is_finished { "Hold finished" } else { "Held" }
  </span>
  for held in hold.places.map(place => place.lens) {
    for flag in held.flags {
      <span class="badge warning">"{millimeters(held.focal_length)}: {flag_text(held, flag)}"</span>
    }
  }
}

view Badges(matched: Lineup) {
  live odd_count = matched.odd_ones().size
  live unmatched_count = matched.unmatched().size

  if @odd_count > 0 {
    <span class="badge danger">"{@odd_count.with_noun("odd one", "odd ones")} out"</span>
  }
  if @unmatched_count > 0 {
    <span class="badge warning">"{@unmatched_count} with no match"</span>
  }
  if matched.all_match() {
    <span class="badge success">"All match"</span>
  }
}

view SavedSetScreen(id: Text) at "/sets/{id}" in Shell {
  live set = await Server.sets.one(id)
  live plan = @set.plan
  var is_editing = false

  <title>{@plan.name}</title>
  <main class="flow">
    <header>
      <hgroup>
        <h1>{@plan.name}</h1>
        <p>
          "Matched to {@set.proposal.favorite.details.name()} · Angles of view on {@plan.camera.label}"
          if @plan.dates is some(dates) { " · {dates_text(dates)}" }
        </p>
      </hgroup>
      <div class="row screen-only">
        <button on.click={Window.print()}><Icon name={icons.printer}/>"Print"</button>
        <button on.click={@is_editing = true}><Icon name={icons.pencil}/>"Edit"</button>
        if @plan.dates is not none and @set.hold is none { <HoldButton set={@set}/> }
        <SetMenu set={@set}/>
      </div>
    </header>
    if not @plan.note.is_blank() { <p class="note">{@plan.note}</p> }
    if @set.released_at is some(moment) { <ReleaseNotice id={id} released_at={moment}/> }
    if not @set.changes.is_empty() { <Changes id={id} changes={@set.changes}/> }
    if @set.hold is some(hold) {
      <HoldCard id={id} hold={hold} proposal={@set.proposal}/>
    }
    <SetView
      proposal={@set.proposal}
      wanted={@plan.focal_lengths}
      camera={@plan.camera}
      hold={@set.hold}
    />
    if @is_editing {
      <EditDialog set={@set} key={id} on.close={@is_editing = false}/>
    }
  </main>
}

view SetMenu(set: ShownSet) {
  live decision = calls.deciding_on(set.plan)

  <menus.Menu class="ghost icon" aria-label="More">
    view label() { <Icon name={icons.ellipsis}/> }
    <menus.MenuLink href={Choices.of(set.plan).match_address(set.proposal.favorite.id)}>
      "Open a copy to share or change"
    </menus.MenuLink>
    <menus.MenuItem
      on.click={
        detail = if set.hold is none { "" } else { "This frees the lenses that it holds." }
        if await dialog.confirm(
          "Delete {set.plan.name}?",
          detail: detail,
          accept: "Delete",
          is_destructive: true,
        ) {
          await Server.sets.delete(set.id, @decision.seen)
          router.replace("/sets")
          toasts.show("The set is deleted.")
        }
      }
    >
      "Delete this set"
    </menus.MenuItem>
  </menus.Menu>
}

view Changes(id: Text, changes: List<Change>) {
  live decision = calls.deciding_on(changes)

  <div class="card stack changes">
    <h2>"The closest matches have changed"</h2>
    <ul>
      for change in changes {
        <li>
          <b>"{millimeters(change.focal_length)}: "</b>
          "{lens_text(change.now)}, in place of {lens_text(change.was)}"
        </li>
      }
    </ul>
    <button class="screen-only" on.click={await Server.sets.accept_changes(id, @decision.seen)}>
      "Got it"
    </button>
  </div>
}

fn lens_text(details: lens.Details?) -> Text { details.map(it => it.short_name()) else "no match" }
