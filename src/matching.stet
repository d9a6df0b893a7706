// Picks the closest match to a favorite lens at each focal length.
import server/backend { User }
import ../share/character { Character }
import ../share/lens { Details, FocalLength }
import ./lenses { Listing }
import ./state { Lens, State }

// A lens that can be offered. It has a character, so an unrated lens can't be one.
pub data Match { key id: Text, details: Details, look: Character, rating_count: Int }

pub data Slot {
  key focal_length: FocalLength,
  pick: Match?,
  runners_up: List<Match>,
  unrated_count: Int,  // These are in stock, and might match once they've been tested.
}

// `slots` has each focal length that could go with the favorite, from the widest. It's empty if the
// favorite is unrated.
pub data Proposal { favorite: Listing, slots: List<Slot> }

const max_runners_up = 3

export query propose(_user: User, db: State, favorite_id: Text) -> Proposal {
  claim succeeds == (db.lenses.row(favorite_id) is not none)
  claim if succeeds { is_right(result, db, favorite_id) }
  claim if succeeds {
    every length: FocalLength { covers(result, db, length) }
  }

  proposal_for(db, lenses.listings(db), favorite_id)
}

// The caller lists the stock, so that one list can serve many proposals.
pub fn proposal_for(db: State, stock: [Listing], favorite_id: Str) -> Proposal {
  proved require lenses.is_whole_stock(stock, db)
  claim succeeds == (db.lenses.row(favorite_id) is not none)
  claim if succeeds { is_right(result, db, favorite_id) }
  claim if succeeds {
    every length: FocalLength { covers(result, db, length) }
  }

  proposal(stock, lenses.listing(db, favorite_id))
}

fn proposal(stock: [Listing], favorite: Listing) -> Proposal {
  claim result.favorite == favorite
  claim if favorite.character is some(look) {
    every slot in result.slots {
      is_best(slot, stock, look) and offers_only_rated(slot, stock)
    }
  } else {
    result.slots.is_empty()
  }

  claim every slot in result.slots { not fills(favorite, slot.focal_length) }

  // Nothing that's in stock is left without a slot, unless the favorite fills it.
  claim every listing in stock {
    length = listing.details.focal_length
    if favorite.character is not none and listing.is_in_stock and not fills(favorite, length) {
      any slot in result.slots { slot.focal_length == length }
    }
  }

  look = favorite.character else return Proposal { favorite, slots: [] }
  slots = other_lengths(stock, favorite).map(length => fill_slot(stock, look, length))
  Proposal { favorite, slots }
}

// A favorite fills its own focal length, unless it's out of stock and needs a stand-in.
fn other_lengths(stock: [Listing], favorite: Listing) -> List<FocalLength> {
  claim every listing in stock {
    length = listing.details.focal_length
    if listing.is_in_stock and not fills(favorite, length) { result.has(length) }
  }

  claim every length in result { not fills(favorite, length) }

  var lengths = List<FocalLength>()
  for listing in stock {
    length = listing.details.focal_length
    is_filled = favorite.is_in_stock and length == favorite.details.focal_length
    if listing.is_in_stock and not is_filled and not lengths.has(length) { lengths.push(length) }
  }

  lengths.sorted()
}

fn fill_slot(stock: [Listing], favorite: Character, focal_length: FocalLength) -> Slot {
  claim result.focal_length == focal_length
  claim is_best(result, stock, favorite) and offers_only_rated(result, stock)

  matches = closest_first(on_offer(stock, focal_length), favorite)
  Slot {
    focal_length,
    pick: matches.first(),
    runners_up: matches[min(1, matches.size)..min(1 + max_runners_up, matches.size)],
    unrated_count: stock.count(it => {
      it.is_in_stock and it.details.focal_length == focal_length and it.character is none
    }),
  }
}

fn on_offer(stock: [Listing], focal_length: FocalLength) -> List<Match> {
  claim every offer in result { is_on_offer(offer, focal_length, stock) }
  claim every listing in stock {
    if listing.is_in_stock
        and listing.details.focal_length == focal_length
        and listing.character is some(look) {
      any offer in result { offer.look == look }
    }
  }

  stock.filter_map(listing => {
    Listing { id, details, .. } = listing
    if not listing.is_in_stock or details.focal_length != focal_length { return none }
    Match { id, details, look: try listing.character, rating_count: listing.ratings.size }
  })
}

// The sort is stable, so of two that tie in every way, the one that was added first wins.
fn closest_first(matches: [Match], favorite: Character) -> List<Match> {
  claim is_permutation(result, matches)
  claim every other in matches {
    favorite.worst_difference(result[0].look) <= favorite.worst_difference(other.look)
  }

  matches.sorted_by(
    it => (favorite.worst_difference(it.look), favorite.total_difference(it.look), -it.rating_count)
  )
}

// ## What the claims mean, of the saved lenses and ratings

// The favorite is shown as it's saved, and every slot has the best that's on offer.
pub spec fn is_right(shown: Proposal, db: State, favorite_id: Str) -> Bool {
  shown.favorite.id == favorite_id
    and lenses.is_as_saved(shown.favorite, db)
    and if shown.favorite.character is some(look) {
      every slot in shown.slots {
        not fills(shown.favorite, slot.focal_length)
          and is_closest(slot.pick, db, look, slot.focal_length)
          and every other in slot.runners_up { is_available(other, db, slot.focal_length) }
      }
    } else {
      shown.slots.is_empty()
    }
}

// If a lens of that focal length is in stock, a rated favorite has a slot for it, or fills it.
pub spec fn covers(shown: Proposal, db: State, length: FocalLength) -> Bool {
  every _, saved in db.lenses.contents() {
    if shown.favorite.character is not none
        and saved.is_in_stock
        and saved.details.focal_length == length {
      fills(shown.favorite, length) or any slot in shown.slots { slot.focal_length == length }
    }
  }
}

// There's a pick just when a rated lens of that focal length is in stock. It's one of those, and
// none of them has a smaller worst difference from the favorite.
pub spec fn is_closest(pick: Match?, db: State, favorite: Character, length: FocalLength) -> Bool {
  (if pick is some(offer) { is_available(offer, db, length) })
    and every id, rival in db.lenses.contents() {
      if rival.is_in_stock
          and rival.details.focal_length == length
          and lenses.character_of(db, id) is some(look) {
        pick is some(offer)
          and favorite.worst_difference(offer.look) <= favorite.worst_difference(look)
      }
    }
}

// It's a rated lens of that focal length that's in stock, and is shown as it's saved.
pub spec fn is_available(offer: Match, db: State, length: FocalLength) -> Bool {
  db.lenses.row(offer.id) == Lens { details: offer.details, is_in_stock: true }
    and offer.details.focal_length == length
    and lenses.character_of(db, offer.id) == some(offer.look)
}

// Whatever is meant by a lens's character, none is offered that nobody has rated since its service.
pub proof fn an_offer_has_been_tested(offer: Match, db: State, length: FocalLength) {
  require is_available(offer, db, length)
  claim any key, _ in db.ratings.contents() {
    key.0 == offer.id and key.1 == db.services.count_in(:under(offer.id))
  }

  prove db.current_scores(offer.id).has(db.current_scores(offer.id)[0])
}

pub spec fn fills(favorite: Listing, length: FocalLength) -> Bool {
  favorite.is_in_stock and length == favorite.details.focal_length
}

// ## What they mean of a list of lenses

// If any rated lens of the slot's focal length is in stock, there's a pick, and it's no further
// from the favorite than that lens is.
spec fn is_best(slot: Slot, stock: [Listing], favorite: Character) -> Bool {
  every rival in stock {
    if rival.is_in_stock
        and rival.details.focal_length == slot.focal_length
        and rival.character is some(rival_look) {
      slot.pick is some(pick)
        and favorite.worst_difference(pick.look) <= favorite.worst_difference(rival_look)
    }
  }
}

spec fn offers_only_rated(slot: Slot, stock: [Listing]) -> Bool {
  (if slot.pick is some(pick) { is_on_offer(pick, slot.focal_length, stock) })
    and every other in slot.runners_up { is_on_offer(other, slot.focal_length, stock) }
}

// It's a rated lens of that focal length that's in stock, and is shown as it really is.
spec fn is_on_offer(offer: Match, focal_length: FocalLength, stock: [Listing]) -> Bool {
  offer.details.focal_length == focal_length and any listing in stock {
    listing.id == offer.id
      and listing.details == offer.details
      and listing.is_in_stock
      and listing.character == some(offer.look)
  }
}
