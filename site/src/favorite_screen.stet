// The first screen, where an operator chooses the lens to build a set around.
import text_search
import ../../share/character { Character }
import ../../share/listing { Listing }
import ../../share/sensor { Sensor }
import ../../src/account
import ../../src/lenses
import ./character_views { Meters, Preview }
import ./layout { Shell }
import ./match_choices { Choices }

const batch_size = 24

// All but `search` are what they had chosen before they came back for another favorite.
view ChooseFavorite(
  edit search: Text = "",
  lengths: Text = "",
  camera: Sensor = :super_35,
  first: Text = "",
  last: Text = "",
) at "/" in Shell {
  live me = await Server.account.me()
  live stock = await Server.lenses.list()
  live rated = in_shelf_order(@stock.filter(it => it.is_in_stock and it.character is not none))
  live found = @rated.filter(it => has_words(it.details.name(), @search))
  live choices = Choices { lengths, camera, first, last }
  var limit = batch_size

  <title>"Match a set"</title>
  <main class="flow">
    <header>
      <hgroup>
        <h1>"Start with the lens you love"</h1>
        <p>
          "Choose a favorite, and then the other focal lengths that your film needs. We'll find the ones that look most like it."
        </p>
      </hgroup>
    </header>
    if @rated.is_empty() {
      <div class="empty">
        <h2>"No lenses have been rated yet"</h2>
        <p>"A lens appears here once it's in stock and a technician has rated it."</p>
        if @me.allowed.has(:keep_stock) { <a class="button" href="/add-lenses">"Add lenses"</a> }
      </div>
    } else {
      <input
        type="search"
        aria-label="Find a lens"
        placeholder="Find a lens, such as “cooke 50”"
        value={edit @search}
      />
      if @found.is_empty() {
        <p class="empty">"No rated lens has those words in its name."</p>
      }
    }
    <ul class="lens-cards">
      for listing in @found[..min(@limit, @found.size)] {
        if listing.character is some(look) {
          <FavoriteCard listing={listing} look={look} href={@choices.match_address(listing.id)}/>
        }
      }
    </ul>
    if @found.size > @limit {
      <button on.click={@limit += batch_size}>"Show more ({@found.size - @limit} left)"</button>
    }
  </main>
}

view FavoriteCard(listing: Listing, look: Character, href: Href) {
  <li class="card">
    <Preview look={look}/>
    <div>
      <a class="card-link" href={href} aria-label="Match {listing.details.name()}">
        {listing.details.title()}
      </a>
      <small>"#{listing.details.serial} · {listing.details.speed()}"</small>
    </div>
    <Meters look={look}/>
  </li>
}

// By series, and within each from wide to long.
fn in_shelf_order(take stock: List<Listing>) -> List<Listing> {
  stock.sort_by(it => (text_search.fold(it.details.series), it.details.focal_length))
  stock
}

fn has_words(name: Str, search: Str) -> Bool {
  search.split(' ').list().all(word => text_search.contains(name, word))
}
