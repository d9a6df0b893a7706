// A matched set: what to make of it, and a card for each lens.
import icons { Icon }
import locale
import ../../share/lens { FocalLength, millimeters }
import ../../share/obstacle { Obstacle, obstacles_text }
import ../../share/proposal { Proposal, Slot }
import ../../share/sensor { Sensor }
import ../../src/shown_holds { ShownHold }
import ./character_views { Preview }
import ./lineup { Lineup, Place }
import ./set_chart { SetChart }
import ./wording { gap_text, lengths_text, odd_one_text, points_phrase, worst_text }

pub view SetView(
  proposal: Proposal,
  wanted: [FocalLength],
  camera: Sensor,
  hold: ShownHold? = none,
) {
  live set = lineup.of_set(proposal, wanted, hold)

  if absence(proposal.favorite.is_in_stock, proposal.is_favorite_taken) is some(reason) {
    <p class="alert warning absence">
      if proposal.is_favorite_taken and proposal.obstacles() is some(in_the_way) {
        <Taken reason={reason} in_the_way={in_the_way}/>
      } else {
        "Your favorite is {reason}."
      }
      if @set is not none
          and hold is none
          and not wanted.has(proposal.favorite.details.focal_length) {
        " Add its own focal length to find a stand-in."
      }
    </p>
  }
  if @set is some(set) {
    <Verdict set={set}/>
    <SetChart set={set}/>
    <section>
      <h2>"Side by side"</h2>
      <p class="muted">
        "Each picture is a sketch, drawn from the lens's ratings and exaggerated."
      </p>
      <ul class="lens-cards picks">
        for place in set.places key (place.slot.focal_length, place.is_favorite) {
          <PlaceCard set={set} place={place} camera={camera}/>
        }
      </ul>
    </section>
  } else {
    <div class="empty">
      <Icon name={icons.flask_conical}/>
      <h2>"Your favorite is waiting to be tested"</h2>
      <p>
        "It has no current ratings, so there's nothing to match. The {if hold is none { "set" } else { "chart" }} will appear here once a technician has rated it."
      </p>
    </div>
  }
}

table absence(is_in_stock: Bool, is_taken: Bool) -> Str? {
  true  | false => none
  true  | true  => "held"
  false | false => "out of stock"
  false | true  => "out of stock, and held"
}

// A printout is passed around, so it doesn't say whose the holds are, or when.
view Taken(reason: Str, in_the_way: [Obstacle]) {
  live for_film = if in_the_way.all(it => it.holder is :you) { "" } else { " for another film" }
  live holds = obstacles_text(in_the_way, day => locale.date(day))

  <span class="screen-only">"Your favorite is {reason}{@for_film} {@holds}."</span>
  <span class="print-only">"Your favorite is {reason} for another film."</span>
}

view Verdict(set: Lineup) {
  live all_taken = set.all_taken()
  live unstocked = set.unmatched().filter(length => not @all_taken.has(length))
  live odd_ones = set.odd_ones()
  live worst = set.picks().map(pick => set.target.worst_difference(pick.look)).max()

  <div class="stack verdict" role="status">
    for pick in @odd_ones {
      <p class="alert danger">{odd_one_text(set, pick)}</p>
    }
    if @odd_ones.is_empty() and @worst is some(worst) {
      <p class="alert success">
        "No odd one out. The largest difference from your favorite is {points_phrase(worst)} out of 10."
      </p>
    }
    if not @unstocked.is_empty() {
      <p class="alert warning">"There's no rated lens in stock for {lengths_text(@unstocked)}."</p>
    }
    if not @all_taken.is_empty() {
      <p class="alert warning">
        "Every rated lens in stock is taken for {lengths_text(@all_taken)}."
      </p>
    }
  </div>
}

view PlaceCard(set: Lineup, place: Place, camera: Sensor) {
  live slot = place.slot

  <li
    class="card"
    class.favorite={place.is_favorite}
    class.odd={@slot.pick is some(pick) and set.fit(pick) is :odd}
  >
    if @slot.pick is some(pick) {
      <Preview look={pick.look}/>
    } else {
      <div class="no-preview">{gap_text(place)}</div>
    }
    <h3>
      {millimeters(@slot.focal_length)} <small>"{camera.angle_of_view(@slot.focal_length)}°"</small>
    </h3>
    if @slot.pick is some(pick) {
      <div>
        <a class="pick" href="/lenses/{pick.id}">{pick.details.short_name()}</a>
        <small>"{pick.details.speed()} · {pick.rating_count.with_noun("rating", "ratings")}"</small>
      </div>
      if place.is_favorite {
        <p class="fit">
          <span class="badge favorite-badge"><Icon name={icons.star}/>"Your favorite"</span>
        </p>
      } else {
        <p class="fit">
          <span class="badge {set.fit(pick).tone}">{set.fit(pick).label}</span> <small>
            {worst_text(set, pick)}
          </small>
        </p>
      }
    }
    <Alternatives set={set} slot={@slot}/>
  </li>
}

view Alternatives(set: Lineup, slot: Slot) {
  if not slot.runners_up.is_empty() {
    <details>
      <summary aria-label="Next closest at {millimeters(slot.focal_length)}">
        "Next closest"
      </summary>
      <ol>
        for other in slot.runners_up {
          <li>
            <a href="/lenses/{other.id}">{other.details.short_name()}</a>
            <small>{worst_text(set, other)}</small>
          </li>
        }
      </ol>
    </details>
  }
  if slot.taken_count > 0 {
    <small class="taken">"{slot.taken_count.with_noun("lens is", "lenses are")} taken."</small>
  }
  if slot.unrated_count > 0 {
    <small class="waiting">
      "{slot.unrated_count.with_noun("lens is", "lenses are")} waiting to be tested."
    </small>
  }
}
