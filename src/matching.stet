// Picks the closest match to a favorite lens at each focal length.
import server/backend { Now, ServerZone, User }
import ../share/character { Character }
import ../share/lens { Details, FocalLength }
import ../share/listing { Listing }
import ../share/proposal { Match, Proposal, Slot }
import ../share/shoot { Dates }
import ./lenses
import ./obstacles
import ./state { Film, Lens, State }
import ./viewer { Viewer, caller }

const max_runners_up = 3

export query propose(
  user: User,
  db: State,
  now: Now,
  zone: ServerZone,
  favorite_id: Text,
  dates: Dates? = none,
) -> Proposal {
  claim succeeds == (db.lenses.row(favorite_id) is not none)
  claim if succeeds { is_right(result, db, favorite_id, Film { dates }) }
  claim if succeeds {
    every length: FocalLength { covers(result, db, length) }
  }

  claim if succeeds {
    reader = caller(user, now, zone)
    obstacles.are_in_the_way(result.obstacles(), favorite_id, db, reader, Film { dates })
  }

  film = Film { dates }
  viewer = Viewer.in_query(user, now, zone)
  obstacles.added_to(proposal_for(db, lenses.listings(db), favorite_id, film), db, viewer, film)
}

// The caller lists the stock, so that one list can serve many proposals.
pub fn proposal_for(db: State, stock: [Listing], favorite_id: Str, film: Film) -> Proposal {
  proved require lenses.is_whole_stock(stock, db)
  claim succeeds == (db.lenses.row(favorite_id) is not none)
  claim if succeeds { is_right(result, db, favorite_id, film) }
  claim if succeeds {
    every length: FocalLength { covers(result, db, length) }
  }

  taken = db.taken_from(film)
  shown = proposal(stock, taken, lenses.listing(db, favorite_id))
  prove every slot in shown.slots {
    shown.favorite.character is some(look)
      and is_closest(slot.pick, db, film, look, slot.focal_length)
      and every other in slot.runners_up { is_available(other, db, film, slot.focal_length) }
  } by {
    if shown.favorite.character is some(look) {
      best_of_stock_is_closest(slot, stock, taken, db, film, look)
    }
  }

  shown
}

fn proposal(stock: [Listing], taken: Set<Text>, favorite: Listing) -> Proposal {
  claim result.favorite == favorite and result.is_favorite_taken == taken.has(favorite.id)
  claim if favorite.character is some(look) {
    every slot in result.slots {
      is_best(slot, stock, taken, look) and offers_only_rated(slot, stock, taken)
    }
  } else {
    result.slots.is_empty()
  }

  claim every slot in result.slots { not fills(result, slot.focal_length) }

  // Nothing that's in stock is left without a slot, unless the favorite fills it.
  claim every listing in stock {
    length = listing.details.focal_length
    if favorite.character is not none and listing.is_in_stock and not fills(result, length) {
      any slot in result.slots { slot.focal_length == length }
    }
  }

  taken_count = count_taken(stock, taken, favorite.details.focal_length)
  var shown = Proposal(favorite, taken.has(favorite.id), taken_count)
  look = favorite.character else return shown
  lengths = other_lengths(stock, shown.filled_in())
  shown.slots = lengths.map(length => fill_slot(stock, taken, look, length))
  shown
}

fn other_lengths(stock: [Listing], filled: FocalLength?) -> List<FocalLength> {
  claim every listing in stock {
    length = listing.details.focal_length
    if listing.is_in_stock and length != filled { result.has(length) }
  }

  claim every length in result { length != filled }

  var lengths = List<FocalLength>()
  for listing in stock {
    length = listing.details.focal_length
    if listing.is_in_stock and length != filled and not lengths.has(length) { lengths.push(length) }
  }

  lengths.sorted()
}

fn fill_slot(
  stock: [Listing],
  taken: Set<Text>,
  favorite: Character,
  focal_length: FocalLength,
) -> Slot {
  claim result.focal_length == focal_length
  claim is_best(result, stock, taken, favorite) and offers_only_rated(result, stock, taken)

  matches = closest_first(on_offer(stock, taken, focal_length), favorite)
  Slot {
    focal_length,
    pick: matches.first(),
    runners_up: matches[min(1, matches.size)..min(1 + max_runners_up, matches.size)],
    unrated_count: stock.count(it => {
      it.is_in_stock and it.details.focal_length == focal_length and it.character is none
    }),
    taken_count: count_taken(stock, taken, focal_length),
  }
}

fn count_taken(stock: [Listing], taken: Set<Text>, focal_length: FocalLength) -> Int {
  if taken.is_empty() { return 0 }
  stock.count(it => {
    it.details.focal_length == focal_length
      and it.is_in_stock
      and it.character is not none
      and taken.has(it.id)
  })
}

fn on_offer(stock: [Listing], taken: Set<Text>, focal_length: FocalLength) -> List<Match> {
  claim every offer in result { is_on_offer(offer, focal_length, stock, taken) }
  claim every listing in stock {
    if listing.is_in_stock
        and not taken.has(listing.id)
        and listing.details.focal_length == focal_length
        and listing.character is some(look) {
      any offer in result { offer.look == look }
    }
  }

  stock.filter_map(listing => {
    Listing { id, details, .. } = listing
    if not listing.is_in_stock or details.focal_length != focal_length or taken.has(id) {
      return none
    }

    Match.of(listing)
  })
}

// The sort is stable, so of two that tie in every way, the one that was added first wins.
fn closest_first(matches: [Match], favorite: Character) -> List<Match> {
  claim is_permutation(result, matches)
  claim every other in matches {
    favorite.worst_difference(result[0].look) <= favorite.worst_difference(other.look)
  }

  matches.sorted_by(
    it => (favorite.worst_difference(it.look), favorite.total_difference(it.look), -it.rating_count)
  )
}

// ## What the claims mean, of the saved lenses and ratings

// The favorite is shown as it's saved, and every slot has the best that's on offer.
pub spec fn is_right(shown: Proposal, db: State, favorite_id: Str, film: Film) -> Bool {
  shown.favorite.id == favorite_id
    and lenses.is_as_saved(shown.favorite, db)
    and shown.is_favorite_taken == db.is_taken(favorite_id, film)
    and if shown.favorite.character is some(look) {
      every slot in shown.slots {
        not fills(shown, slot.focal_length)
          and is_closest(slot.pick, db, film, look, slot.focal_length)
          and every other in slot.runners_up { is_available(other, db, film, slot.focal_length) }
      }
    } else {
      shown.slots.is_empty()
    }
}

// If a lens of that focal length is in stock, a rated favorite has a slot for it, or fills it.
pub spec fn covers(shown: Proposal, db: State, length: FocalLength) -> Bool {
  every _, saved in db.lenses.contents() {
    if shown.favorite.character is not none
        and saved.is_in_stock
        and saved.details.focal_length == length {
      fills(shown, length) or any slot in shown.slots { slot.focal_length == length }
    }
  }
}

// There's a pick just when a rated lens of that focal length is in stock and free. It's one of
// those, and none of them has a smaller worst difference from the favorite.
pub spec fn is_closest(
  pick: Match?,
  db: State,
  film: Film,
  favorite: Character,
  length: FocalLength,
) -> Bool {
  (if pick is some(offer) { is_available(offer, db, film, length) })
    and every id, rival in db.lenses.contents() {
      if rival.is_in_stock
          and not db.is_taken(id, film)
          and rival.details.focal_length == length
          and lenses.character_of(db, id) is some(look) {
        pick is some(offer)
          and favorite.worst_difference(offer.look) <= favorite.worst_difference(look)
      }
    }
}

// It's a rated lens of that focal length that's in stock and free, and is shown as it's saved.
pub spec fn is_available(offer: Match, db: State, film: Film, length: FocalLength) -> Bool {
  db.lenses.row(offer.id) == Lens { details: offer.details, is_in_stock: true }
    and offer.details.focal_length == length
    and lenses.character_of(db, offer.id) == some(offer.look)
    and not db.is_taken(offer.id, film)
}

// Whatever is meant by a lens's character, none is offered that nobody has rated since its service.
pub proof fn an_offer_has_been_tested(offer: Match, db: State, film: Film, length: FocalLength) {
  require is_available(offer, db, film, length)
  claim any key, _ in db.ratings.contents() {
    key.0 == offer.id and key.1 == db.services.count_in(:under(offer.id))
  }

  prove db.current_scores(offer.id).has(db.current_scores(offer.id)[0])
}

pub spec fn fills(shown: Proposal, length: FocalLength) -> Bool {
  shown.favorite.is_in_stock
    and not shown.is_favorite_taken
    and length == shown.favorite.details.focal_length
}

// ## What they mean of a list of lenses

// If any free, rated lens of the slot's focal length is in stock, there's a pick, and it's no
// further from the favorite than that lens is.
spec fn is_best(slot: Slot, stock: [Listing], taken: Set<Text>, favorite: Character) -> Bool {
  every rival in stock {
    if rival.is_in_stock
        and not taken.has(rival.id)
        and rival.details.focal_length == slot.focal_length
        and rival.character is some(rival_look) {
      slot.pick is some(pick)
        and favorite.worst_difference(pick.look) <= favorite.worst_difference(rival_look)
    }
  }
}

spec fn offers_only_rated(slot: Slot, stock: [Listing], taken: Set<Text>) -> Bool {
  (if slot.pick is some(pick) { is_on_offer(pick, slot.focal_length, stock, taken) })
    and every other in slot.runners_up { is_on_offer(other, slot.focal_length, stock, taken) }
}

// It's a rated lens of that focal length that's in stock and free, and is shown as it really is.
spec fn is_on_offer(
  offer: Match,
  focal_length: FocalLength,
  stock: [Listing],
  taken: Set<Text>,
) -> Bool {
  offer.details.focal_length == focal_length and not taken.has(offer.id) and any listing in stock {
    listing.id == offer.id
      and listing.details == offer.details
      and listing.is_in_stock
      and listing.character == some(offer.look)
  }
}

proof fn best_of_stock_is_closest(
  slot: Slot,
  stock: [Listing],
  taken: Set<Text>,
  db: State,
  film: Film,
  look: Character,
) {
  require lenses.is_whole_stock(stock, db)
  require every id: Text { taken.has(id) == db.is_taken(id, film) }
  require is_best(slot, stock, taken, look) and offers_only_rated(slot, stock, taken)
  claim is_closest(slot.pick, db, film, look, slot.focal_length)
  claim every other in slot.runners_up { is_available(other, db, film, slot.focal_length) }
}
