// What the owner of a set does to have its lenses promised to their film.
import calls { Seen }
import time { Date }
import server/backend { ServerZone, Tx, User }
import ../share/held_lens { Flag, HeldLens, ShownLens }
import ../share/lens { FocalLength, millimeters }
import ../share/listing { Listing }
import ../share/pick { Pick }
import ../share/proposal { Match, Proposal }
import ../share/shoot { Dates }
import ./access
import ./lenses
import ./matching
import ./obstacles
import ./sets
import ./state { Film, Hold, SavedSet, SetKey, State }
import ./viewer { Viewer }

// What someone sees when they decide to hold a set, or to release one.
pub data Terms { dates: Dates?, picks: List<Pick> }

// `as_match` is none while the lens is flagged, and only then can there be a replacement.
// `after_move` is another lens that would be the replacement if the first day were moved to today.
pub data HeldPlace {
  lens: ShownLens,
  as_match: Match?,
  replacement: Match?,
  after_move: Match? = none,
}

// What its owner sees at one of a hold's focal lengths.
pub data Swap { old_id: Text, new_id: Text? }

pub data ShownHold { terms: Terms, today: Date, is_finished: Bool, places: List<HeldPlace> }

const max_unfinished_each = 5

// Holds all of a set's picks, which include the favorite if it fills its focal length.
export mutation place(
  user: User,
  edit db: State,
  edit tx: Tx,
  zone: ServerZone,
  id: Text,
  seen: Seen<Terms>,
) {
  // It holds just what its owner saw, which are the current picks, and no other hold changes.
  claim if succeeds {
    was = access.own_set(old db, user, id)
    current = sets.rated_proposal(old db, was.favorite_id, sets.film_of(user, id, was.dates))
    seen.value.dates == was.dates
      and every it in seen.value.picks { it.lens_id == sets.lens_at(current, it.focal_length) }
  }

  claim if succeeds { db.holds.row((tx.user_id, id)).map(terms_of) == seen.value }
  claim if succeeds { db.holds.differs_only_at(old db.holds, (tx.user_id, id)) }

  saved = access.own_set(db, user, id)
  if db.holds.has((user.id, id)) { fail calls.invalid("This set is already held.") }
  dates = saved.dates else fail calls.invalid(needs_dates)
  proposal = sets.rated_proposal(db, saved.favorite_id, sets.film_of(user, id, dates))
  had = saved.picks.map(noted => noted.focal_length)
  picks = proposal.picks_at(sets.lengths_to_save(had, proposal, had: had))
  seen.check_unchanged(
    Terms { dates, picks },
    message: "The picks or the dates have just changed. Look them over, and try again.",
  )

  hold = Hold { id: tx.new_id(), dates, lenses: picks.map(pick => to_hold(pick)) }
  prove terms_of(hold) == seen.value
  put(edit db, Viewer.in_mutation(tx, zone), (tx.user_id, id), hold)
  sets.put(edit db, tx, id, SavedSet { ..saved, picks })
  db.releases.remove((tx.user_id, id))
}

// Replaces the flagged lens at that focal length with the one that its owner was offered.
export mutation swap(
  user: User,
  edit db: State,
  edit tx: Tx,
  zone: ServerZone,
  id: Text,
  focal_length: FocalLength,
  seen: Seen<Swap>,
) {
  // It changes just the lens that its owner saw, to the one that they saw.
  claim if succeeds and user.id == tx.user_id {
    (old db).holds.row((user.id, id)) is some(was)
      and db.holds.row((user.id, id)) is some(now)
      and now.dates == was.dates
      and now.lenses.size == was.lenses.size
      and every i in 0..was.lenses.size {
        (from, to) = (was.lenses[i], now.lenses[i])
        is_swapped = from == HeldLens { focal_length, lens_id: seen.value.old_id }
        if is_swapped {
          to.focal_length == focal_length and to.lens_id == seen.value.new_id
        } else {
          to == from
        }
      }
  }

  claim if succeeds { db.holds.differs_only_at(old db.holds, (tx.user_id, id)) }

  (saved, hold) = (access.own_set(db, user, id), access.own_hold(db, user, id))
  owner = Viewer.in_mutation(tx, zone)
  proposal = sets.rated_proposal(db, saved.favorite_id, sets.film_of(user, id, saved.dates))
  held = hold.lenses.first_where(it => it.focal_length == focal_length)
    else fail calls.invalid(not_on_offer)
  offer = held_place(db, held, proposal, hold.is_finished(owner.today)).replacement
    else fail calls.invalid(not_on_offer)
  seen.check_unchanged(Swap { old_id: held.lens_id, new_id: offer.id }, message: not_on_offer)

  swapped = hold.lenses.map(it => if it == held {
    HeldLens { focal_length, lens_id: offer.id }
  } else {
    it
  })

  put(edit db, owner, (tx.user_id, id), Hold { ..hold, lenses: swapped })
  sets.put(edit db, tx, id, SavedSet { ..saved, picks: swapped.map(it => it.as_pick()) })
}

// The set still notes the lenses that it held, so it lists each pick that differs from them.
export mutation release(user: User, edit db: State, edit tx: Tx, id: Text, seen: Seen<Terms>) {
  claim if succeeds {
    db.holds.row((tx.user_id, id)) is none
      and db.holds.differs_only_at(old db.holds, (tx.user_id, id))
  }

  seen.check_unchanged(terms_of(access.own_hold(db, user, id)))
  db.holds.remove((tx.user_id, id))
}

// Clears the notice that a manager released the set. `seen` is when they did.
export mutation accept_release(
  user: User,
  edit db: State,
  edit tx: Tx,
  id: Text,
  seen: Seen<Moment>,
) {
  _ = access.own_set(db, user, id)
  seen.check_unchanged(db.releases.get((tx.user_id, id)) else return)
  db.releases.remove((tx.user_id, id))
}

pub const needs_dates = "A set needs its first and last day to be held."
const not_on_offer = "That replacement is no longer on offer."

// Every hold that's made or changed has to pass these tests.
pub fn put(edit db: State, owner: Viewer, key: SetKey, take hold: Hold) {
  claim if succeeds {
    identical(db.holds.row(key), some(old hold)) and db.holds.differs_only_at(old db.holds, key)
  }

  claim identical(db, State { ..old db, holds: db.holds })
  claim if succeeds { db.is_free(key, old hold) }

  if hold.is_finished(owner.today) { fail calls.invalid("The last day has passed.") }
  others = db.holds.all()
    .under(key.0)
    .to_list()
    .count(((at, other)) => at != key and not other.is_finished(owner.today))
  if others >= max_unfinished_each {
    fail calls.invalid(
      "You have {max_unfinished_each} unfinished holds. Release one to hold another."
    )
  }

  taken = db.clashes(key, hold)
  if not taken.is_empty() {
    fail calls.invalid(obstacles.refusal(taken, db, owner, Film { dates: hold.dates, set: key }))
  }

  prove db.is_free(key, hold)
  db.holds.put(key, hold)
}

// `proposal` is the set's, for all of its days.
pub fn shown(
  db: State,
  stock: [Listing],
  key: SetKey,
  hold: Hold,
  proposal: Proposal,
  today: Date,
) -> ShownHold {
  proved require lenses.is_whole_stock(stock, db)
  claim if db.lenses.row(proposal.favorite.id) is not none { succeeds }

  // It shows the lenses that are held, and no others.
  claim if succeeds {
    result.places.size == hold.lenses.size and every i, held in hold.lenses {
      shown_lens = result.places[i].lens
      shown_lens.id == held.lens_id and shown_lens.focal_length == held.focal_length
    }
  }

  claim if succeeds and days_left(hold.dates, today) is some(dates) {
    every place in result.places {
      names_what_is_free(place, db, proposal.favorite.id, Film { dates, set: key })
    }
  }

  is_finished = hold.is_finished(today)
  var places = held_places(db, hold, proposal, is_finished)
  if days_left(hold.dates, today) is some(dates) {
    rest = Film { dates, set: key }
    moved = matching.proposal_for(db, stock, proposal.favorite.id, rest)
    places = with_moves(places, moved)
    prove every place in places { names_what_is_free(place, db, proposal.favorite.id, rest) } by {
      picks_what_is_free(moved, db, rest, place.lens.focal_length)
    }
  }

  ShownHold { terms: terms_of(hold), today, is_finished, places }
}

pub fn days_left(dates: Dates, today: Date) -> Dates? {
  claim (result is not none)
    == (dates.first.day_number() < today.day_number() <= dates.last.day_number())
  claim if result is some(left) { left.first == today and left.last == dates.last }

  if today.day_number() <= dates.first.day_number() { return none }
  shoot.dates_from(today, dates.last)
}

// `moved` is what the set would be offered if it began today.
fn with_moves(places: [HeldPlace], moved: Proposal) -> List<HeldPlace> {
  places.map(place => {
    offer = if place.as_match is none { moved.match_at(place.lens.focal_length) } else { none }
    HeldPlace { ..place, after_move: if offer?.id == place.replacement?.id { none } else { offer } }
  })
}

pub fn held_places(
  db: State,
  hold: Hold,
  proposal: Proposal,
  is_finished: Bool,
) -> List<HeldPlace> {
  hold.lenses.map(held => held_place(db, held, proposal, is_finished))
}

fn held_place(db: State, held: HeldLens, proposal: Proposal, is_finished: Bool) -> HeldPlace {
  // It's shown as a match exactly when it's rated, in stock and of that focal length, and is
  // otherwise flagged.
  claim db.lenses.row(held.lens_id) is some(saved)
    and (result.as_match is not none)
      == (saved.is_in_stock
        and saved.details.focal_length == held.focal_length
        and lenses.character_of(db, held.lens_id) is not none)
  claim result.lens.flags.is_empty() == (result.as_match is not none)
  claim if result.as_match is some(it) {
    it.id == held.lens_id and lenses.character_of(db, it.id) == it.look
  }

  claim if result.replacement is not none { result.as_match is none and not is_finished }

  listing = listing_of(db, held)
  shown_lens = with_flags(listing, held.focal_length)
  if shown_lens.flags.is_empty() {
    return HeldPlace { lens: shown_lens, as_match: Match.of(listing), replacement: none }
  }

  replacement = if is_finished { none } else { proposal.match_at(held.focal_length) }
  HeldPlace { lens: shown_lens, as_match: none, replacement }
}

pub fn shown_lenses(db: State, hold: Hold) -> List<ShownLens> {
  hold.lenses.map(held => with_flags(listing_of(db, held), held.focal_length))
}

fn listing_of(db: State, held: HeldLens) -> Listing {
  lenses.listing(db, held.lens_id) catch _ { panic("no lens is ever erased") }
}

fn with_flags(listing: Listing, held_for: FocalLength) -> ShownLens {
  var flags = List<Flag>()
  if listing.character is none { flags.push(:unrated) }
  if not listing.is_in_stock { flags.push(:out_of_stock) }
  if listing.details.focal_length != held_for { flags.push(:corrected) }
  ShownLens { focal_length: held_for, id: listing.id, details: listing.details, flags }
}

pub fn terms_of(hold: Hold) -> Terms {
  Terms { dates: hold.dates, picks: hold.lenses.map(it => it.as_pick()) }
}

fn to_hold(pick: Pick) -> HeldLens {
  HeldLens.of(pick)
    else fail calls.invalid("There's no lens to hold for {millimeters(pick.focal_length)}.")
}

// ## What the claims mean

// A lens that's named for after the move is rated, in stock and free for the rest of the shoot. And
// while there's such a lens, a flagged one is never left with none named.
spec fn names_what_is_free(place: HeldPlace, db: State, favorite_id: Text, rest: Film) -> Bool {
  length = place.lens.focal_length
  if place.after_move is some(offer) { return matching.is_available(offer, db, rest, length) }
  if place.as_match is none
      and place.replacement is none
      and lenses.character_of(db, favorite_id) is some(look) {
    matching.is_closest(none, db, rest, look, length)
  }
}

proof fn picks_what_is_free(proposal: Proposal, db: State, film: Film, length: FocalLength) {
  require matching.is_right(proposal, db, proposal.favorite.id, film)
  require matching.covers(proposal, db, length)
  claim if proposal.match_at(length) is some(offer) {
    matching.is_available(offer, db, film, length)
  } else if proposal.favorite.character is some(look) {
    matching.is_closest(none, db, film, look, length)
  }
}
