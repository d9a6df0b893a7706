// One lens: its character, and for the staff, its logbook.
import icons { Icon }
import locale
import ../../share/character { Quality }
import ../../share/listing { Listing }
import ../../src/account
import ../../src/desk
import ../../src/lenses
import ../../src/workshop
import ./character_views { Preview, Spread }
import ./layout { Shell }
import ./logbook_view { LogbookView }
import ./shoot_dates { held_text }
import ./stock_forms { StockMenu }
import ./workshop_forms { WorkshopButtons }

view LensScreen(id: Text) at "/lenses/{id}" in Shell {
  live me = await Server.account.me()
  live listing = await Server.lenses.one(id)
  live logbook = await Server.workshop.logbook(id)
  live held = await Server.desk.dates_of(id)

  <title>{@listing.details.name()}</title>
  <main class="flow">
    <header>
      <hgroup>
        <h1>{@listing.details.title()}</h1>
        <p>
          "#{@listing.details.serial} · {@listing.details.speed()}"
          if @listing.serviced_at is some(moment) { " · Serviced {locale.date_time(moment)}" }
        </p>
      </hgroup>
      <div class="row">
        if @listing.character is not none {
          <a class="button" class.primary={not @me.allowed.has(:test_lenses)} href="/match/{id}">
            "Match a set to it"
          </a>
        }
        if @me.allowed.has(:test_lenses) and @logbook is some(logbook) {
          <WorkshopButtons listing={@listing} current={logbook.current} held={@held}/>
        }
        if @me.allowed.has(:keep_stock) { <StockMenu listing={@listing} held={@held}/> }
      </div>
    </header>
    if not @listing.is_in_stock {
      <p class="alert warning">"This lens is out of stock, so it isn't offered as a match."</p>
    }
    if not @held.is_empty() { <p class="alert held-dates">{held_text(@held)}</p> }
    <CharacterCard listing={@listing}/>
    if @logbook is some(logbook) { <LogbookView logbook={logbook}/> }
  </main>
}

view CharacterCard(listing: Listing) {
  if listing.character is some(look) {
    <div class="card character-card">
      <figure>
        <Preview look={look}/>
        <figcaption>"A sketch of its look, drawn from its ratings and exaggerated."</figcaption>
      </figure>
      <div class="stack">
        for quality in Quality.all {
          <Spread quality={quality} middle={look.of_quality(quality)} ratings={listing.ratings}/>
        }
        <small class="muted">
          "From {listing.ratings.size.with_noun("rating", "ratings")}. Each dot is a technician's score, and the line is the middle."
        </small>
      </div>
    </div>
  } else {
    <div class="empty">
      <Icon name={icons.flask_conical}/>
      <h2>
        if listing.serviced_at is none { "Not rated yet" } else { "Not rated since its service" }
      </h2>
      <p>"It won't be offered as a match until a technician has tested it."</p>
    </div>
  }
}
