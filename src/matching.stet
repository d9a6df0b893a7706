// Picks the closest match to a favorite lens at each focal length.
import server/backend { User }
import ../share/character { Character }
import ../share/lens { Details, FocalLength }
import ./lenses { Listing }
import ./state { State }

// A lens that can be offered. It has a character, so an unrated lens can't be one.
pub data Match { key id: Text, details: Details, look: Character, rating_count: Int }

pub data Slot {
  key focal_length: FocalLength,
  pick: Match?,
  runners_up: List<Match>,
  unrated_count: Int,  // These are in stock, and might match once they've been tested.
}

// `slots` has each focal length that could go with the favorite, from the widest. It's empty if the
// favorite is unrated.
pub data Proposal { favorite: Listing, slots: List<Slot> }

const max_runners_up = 3

export query propose(_user: User, db: State, favorite_id: Text) -> Proposal {
  proposal(lenses.listings(db), lenses.listing(db, favorite_id))
}

pub fn proposal(stock: [Listing], favorite: Listing) -> Proposal {
  claim result.favorite == favorite
  claim if favorite.character is some(look) {
    every slot in result.slots {
      is_best(slot, stock, look) and offers_only_rated(slot, stock)
    }
  } else {
    result.slots.is_empty()
  }

  // Nothing that's in stock is left without a slot, apart from the favorite's own focal length.
  claim every listing in stock {
    if favorite.character is not none
        and listing.is_in_stock
        and listing.details.focal_length != favorite.details.focal_length {
      any slot in result.slots { slot.focal_length == listing.details.focal_length }
    }
  }

  look = favorite.character else return Proposal { favorite, slots: [] }
  slots = other_lengths(stock, favorite).map(length => fill_slot(stock, look, length))
  Proposal { favorite, slots }
}

// A favorite fills its own focal length, unless it's out of stock and needs a stand-in.
fn other_lengths(stock: [Listing], favorite: Listing) -> List<FocalLength> {
  claim every listing in stock {
    length = listing.details.focal_length
    if listing.is_in_stock and length != favorite.details.focal_length { result.has(length) }
  }

  var lengths = List<FocalLength>()
  for listing in stock {
    length = listing.details.focal_length
    is_filled = favorite.is_in_stock and length == favorite.details.focal_length
    if listing.is_in_stock and not is_filled and not lengths.has(length) { lengths.push(length) }
  }

  lengths.sorted()
}

fn fill_slot(stock: [Listing], favorite: Character, focal_length: FocalLength) -> Slot {
  claim result.focal_length == focal_length
  claim is_best(result, stock, favorite) and offers_only_rated(result, stock)

  matches = closest_first(on_offer(stock, focal_length), favorite)
  Slot {
    focal_length,
    pick: matches.first(),
    runners_up: matches[min(1, matches.size)..min(1 + max_runners_up, matches.size)],
    unrated_count: stock.count(it => {
      it.is_in_stock and it.details.focal_length == focal_length and it.character is none
    }),
  }
}

fn on_offer(stock: [Listing], focal_length: FocalLength) -> List<Match> {
  claim every offer in result { is_on_offer(offer, focal_length, stock) }
  claim every listing in stock {
    if listing.is_in_stock
        and listing.details.focal_length == focal_length
        and listing.character is some(look) {
      any offer in result { offer.look == look }
    }
  }

  stock.filter_map(listing => {
    Listing { id, details, .. } = listing
    if not listing.is_in_stock or details.focal_length != focal_length { return none }
    Match { id, details, look: try listing.character, rating_count: listing.ratings.size }
  })
}

// The sort is stable, so of two that tie in every way, the one that was added first wins.
fn closest_first(matches: [Match], favorite: Character) -> List<Match> {
  claim is_permutation(result, matches)
  claim every other in matches {
    favorite.worst_difference(result[0].look) <= favorite.worst_difference(other.look)
  }

  matches.sorted_by(
    it => (favorite.worst_difference(it.look), favorite.total_difference(it.look), -it.rating_count)
  )
}

// ## What the claims mean

// If any rated lens of the slot's focal length is in stock, there's a pick, and it's no further
// from the favorite than that lens is.
spec fn is_best(slot: Slot, stock: [Listing], favorite: Character) -> Bool {
  every rival in stock {
    if rival.is_in_stock
        and rival.details.focal_length == slot.focal_length
        and rival.character is some(rival_look) {
      slot.pick is some(pick)
        and favorite.worst_difference(pick.look) <= favorite.worst_difference(rival_look)
    }
  }
}

spec fn offers_only_rated(slot: Slot, stock: [Listing]) -> Bool {
  (if slot.pick is some(pick) { is_on_offer(pick, slot.focal_length, stock) })
    and every other in slot.runners_up { is_on_offer(other, slot.focal_length, stock) }
}

// It's a rated lens of that focal length that's in stock, and is shown as it really is.
spec fn is_on_offer(offer: Match, focal_length: FocalLength, stock: [Listing]) -> Bool {
  offer.details.focal_length == focal_length and any listing in stock {
    listing.id == offer.id
      and listing.details == offer.details
      and listing.is_in_stock
      and listing.character == some(offer.look)
  }
}
