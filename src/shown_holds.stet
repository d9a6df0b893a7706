// What's shown of a hold: its lenses as they are now, and what could replace a flagged one.
import time { Date }
import ../share/held_lens { Flag, HeldLens, ShownLens }
import ../share/lens { FocalLength }
import ../share/listing { Listing }
import ../share/pick { Pick }
import ../share/proposal { Match, Proposal }
import ../share/shoot { Dates }
import ./lenses
import ./matching
import ./state { Film, Hold, SetKey, State }

// What someone sees when they decide to hold a set, or to release one.
pub data Terms { dates: Dates?, picks: List<Pick> }

// `as_match` is none while the lens is flagged, and only then can there be a replacement.
// `after_move` is another lens that would be the replacement if the first day were moved to today.
pub data HeldPlace { lens: ShownLens, as_match: Match?, replacement: Match?, after_move: Match? }

pub data ShownHold { terms: Terms, today: Date, is_finished: Bool, places: List<HeldPlace> }

// `proposal` is the set's, for all of its days.
pub fn for_owner(
  db: State,
  stock: [Listing],
  key: SetKey,
  hold: Hold,
  proposal: Proposal,
  today: Date,
) -> ShownHold {
  proved require lenses.is_whole_stock(stock, db)
  claim if db.lenses.row(proposal.favorite.id) is not none { succeeds }

  // It shows the lenses that are held, and no others.
  claim if succeeds {
    result.places.size == hold.lenses.size and every i, held in hold.lenses {
      shown_lens = result.places[i].lens
      shown_lens.id == held.lens_id and shown_lens.focal_length == held.focal_length
    }
  }

  claim if succeeds and days_left(hold.dates, today) is some(dates) {
    every place in result.places {
      names_what_is_free(place, db, proposal.favorite.id, Film { dates, set: key })
    }
  }

  is_finished = hold.is_finished(today)
  moved = once_moved(db, stock, key, hold, proposal.favorite.id, today)
  places = held_places(db, hold, proposal, moved, is_finished)
  if days_left(hold.dates, today) is some(dates) and moved is some(offers) {
    spec rest = Film { dates, set: key }
    prove every place in places { names_what_is_free(place, db, proposal.favorite.id, rest) } by {
      picks_what_is_free(offers, db, rest, place.lens.focal_length)
    }
  }

  ShownHold { terms: terms_of(hold), today, is_finished, places }
}

// What the set would be offered if its first day were moved to today. It's none unless the shoot is
// under way.
pub fn once_moved(
  db: State,
  stock: [Listing],
  key: SetKey,
  hold: Hold,
  favorite_id: Str,
  today: Date,
) -> Proposal? {
  proved require lenses.is_whole_stock(stock, db)

  rest = Film { dates: try days_left(hold.dates, today), set: key }
  matching.proposal_for(db, stock, favorite_id, rest)
}

pub fn days_left(dates: Dates, today: Date) -> Dates? {
  claim (result is not none)
    == (dates.first.day_number() < today.day_number() <= dates.last.day_number())
  claim if result is some(left) { left.first == today and left.last == dates.last }

  if today.day_number() <= dates.first.day_number() { return none }
  shoot.dates_from(today, dates.last)
}

// `moved` is from `once_moved`.
pub fn held_places(
  db: State,
  hold: Hold,
  proposal: Proposal,
  moved: Proposal?,
  is_finished: Bool,
) -> List<HeldPlace> {
  hold.lenses.map(held => held_place(db, held, proposal, moved, is_finished))
}

pub fn held_place(
  db: State,
  held: HeldLens,
  proposal: Proposal,
  moved: Proposal?,
  is_finished: Bool,
) -> HeldPlace {
  // It's shown as a match exactly when it's rated, in stock and of that focal length, and is
  // otherwise flagged.
  claim db.lenses.row(held.lens_id) is some(saved)
    and (result.as_match is not none)
      == (saved.is_in_stock
        and saved.details.focal_length == held.focal_length
        and lenses.character_of(db, held.lens_id) is not none)
  claim result.lens.flags.is_empty() == (result.as_match is not none)
  claim if result.as_match is some(it) {
    it.id == held.lens_id and lenses.character_of(db, it.id) == it.look
  }

  claim if result.replacement is not none { result.as_match is none and not is_finished }

  listing = listing_of(db, held)
  shown_lens = with_flags(listing, held.focal_length)
  if shown_lens.flags.is_empty() {
    return HeldPlace {
      lens: shown_lens,
      as_match: Match.of(listing),
      replacement: none,
      after_move: none,
    }
  }

  replacement = if is_finished { none } else { proposal.match_at(held.focal_length) }
  later = moved?.match_at(held.focal_length)
  after_move = if later?.id == replacement?.id { none } else { later }
  HeldPlace { lens: shown_lens, as_match: none, replacement, after_move }
}

pub fn shown_lenses(db: State, hold: Hold) -> List<ShownLens> {
  hold.lenses.map(held => with_flags(listing_of(db, held), held.focal_length))
}

fn listing_of(db: State, held: HeldLens) -> Listing {
  lenses.listing(db, held.lens_id) catch _ { panic("no lens is ever erased") }
}

fn with_flags(listing: Listing, held_for: FocalLength) -> ShownLens {
  var flags = List<Flag>()
  if listing.character is none { flags.push(:unrated) }
  if not listing.is_in_stock { flags.push(:out_of_stock) }
  if listing.details.focal_length != held_for { flags.push(:corrected) }
  ShownLens { focal_length: held_for, id: listing.id, details: listing.details, flags }
}

pub fn terms_of(hold: Hold) -> Terms {
  Terms { dates: hold.dates, picks: hold.lenses.map(it => it.as_pick()) }
}

// ## What the claims mean

// A lens that's named for after the move is rated, in stock and free for the rest of the shoot. And
// while there's such a lens, a flagged one is never left with none named.
spec fn names_what_is_free(place: HeldPlace, db: State, favorite_id: Text, rest: Film) -> Bool {
  length = place.lens.focal_length
  if place.after_move is some(offer) { return matching.is_available(offer, db, rest, length) }
  if place.as_match is none
      and place.replacement is none
      and lenses.character_of(db, favorite_id) is some(look) {
    matching.is_closest(none, db, rest, look, length)
  }
}

proof fn picks_what_is_free(proposal: Proposal, db: State, film: Film, length: FocalLength) {
  require matching.is_right(proposal, db, proposal.favorite.id, film)
  require matching.covers(proposal, db, length)
  claim if proposal.match_at(length) is some(offer) {
    matching.is_available(offer, db, film, length)
  } else if proposal.favorite.character is some(look) {
    matching.is_closest(none, db, film, look, length)
  }
}
