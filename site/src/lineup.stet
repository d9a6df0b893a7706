// A set as it's shown: the favorite and the picks from wide to long, and how well each one fits.
import ../../share/character { Character, Points }
import ../../share/held_lens { ShownLens }
import ../../share/lens { FocalLength }
import ../../share/listing { Listing }
import ../../share/proposal { Match, Proposal, Slot }
import ../../src/shown_holds { ShownHold }

// A lens is a close match within the first of these, and is an odd one out beyond the second.
pub const close_limit: Points = 1
pub const fair_limit: Points = 2

pub table Fit | label: Str    | tone: Literal {
  close       | "Close match" | "primary"
  fair        | "Fair match"  | "neutral"
  odd         | "Odd one out" | "danger"
}

pub fn Fit.new(difference: Points) -> Fit {
  claim (result is :close) == (difference <= 1) and (result is :odd) == (difference > 2)

  if difference <= close_limit { :close } else if difference <= fair_limit { :fair } else { :odd }
}

expect [Fit(1), Fit(1.5), Fit(2), Fit(2.5)] == [:close, :fair, :fair, :odd]

// One place in the set. The favorite is its own pick. `held` is none unless the set is held.
pub data Place { slot: Slot, is_favorite: Bool = false, held: ShownLens? = none }

pub data Lineup {
  target: Character,
  places: List<Place>,
  is_held: Bool,
  has_favorite: Bool,  // It's in stock and free, and if the set is held, it's in the hold.
}

// Gives none if the favorite is unrated, since there's then nothing to match.
pub fn line_up(proposal: Proposal, wanted: [FocalLength]) -> Lineup? {
  claim result?.target == proposal.favorite.character
  claim result?.is_held != true

  // The favorite has one place, and so does each focal length that it leaves to be filled.
  claim if result is some(set) {
    set.places.count(place => place.is_favorite) == 1
      and is_permutation(matched_lengths(set.places), left_to_fill(wanted, proposal))
  }

  claim if result is some(set) {
    every place in set.places {
      if place.is_favorite {
        shows_favorite(place.slot, proposal.favorite)
      } else {
        is_as_proposed(place.slot, proposal)
      }
    }
  }

  claim if result is some(set) {
    every i in 1..set.places.size {
      set.places[i - 1].slot.focal_length <= set.places[i].slot.focal_length
    }
  }

  favorite = proposal.favorite
  target = try favorite.character
  own_length = favorite.details.focal_length
  itself = Match.of(favorite)

  // A stand-in's place has the count, if there is one.
  has_stand_in = wanted.has(own_length) and not proposal.is_filled_in(own_length)
  taken_count = if has_stand_in { 0 } else { proposal.taken_count }
  var places: List<Place> = [
    Place { slot: Slot { ..empty_slot(own_length), pick: itself, taken_count }, is_favorite: true },
  ]
  for done, length in wanted {
    invariant matched_lengths(places) == left_to_fill(wanted[..done], proposal)

    if proposal.is_filled_in(length) { continue }
    places.push(Place { slot: slot_at(proposal, length) })
  }

  Lineup {
    target,
    places: places.sorted_by(place => place.slot.focal_length),
    is_held: false,
    has_favorite: proposal.filled_in() is not none,
  }
}

// A held set has a place for each lens that it holds, and no other. A flagged one shows no match.
pub fn line_up_held(proposal: Proposal, hold: ShownHold) -> Lineup? {
  claim result?.target == proposal.favorite.character
  claim result?.is_held != false
  claim if result is some(set) {
    set.places.size == hold.places.size and every i in 0..hold.places.size {
      (slot, held) = (set.places[i].slot, hold.places[i])
      slot.focal_length == held.lens.focal_length
        and slot.pick == held.as_match
        and slot.runners_up.is_empty()
        and set.places[i].held == held.lens
    }
  }

  places = hold.places.map(held => {
    length = held.lens.focal_length
    slot = Slot {
      ..empty_slot(length),
      pick: held.as_match,
      taken_count: taken_at(proposal, length),
    }

    Place { slot, is_favorite: held.as_match?.id == proposal.favorite.id, held: held.lens }
  })

  Lineup {
    target: try proposal.favorite.character,
    places,
    is_held: true,
    has_favorite: proposal.filled_in() is not none and holds_favorite(proposal, hold),
  }
}

pub fn of_set(proposal: Proposal, wanted: [FocalLength], hold: ShownHold?) -> Lineup? {
  if hold is some(held) { line_up_held(proposal, held) } else { line_up(proposal, wanted) }
}

pub fn holds_favorite(proposal: Proposal, hold: ShownHold) -> Bool {
  hold.places.any(place => place.lens.id == proposal.favorite.id)
}

// A set may ask for a focal length that's no longer in stock.
pub fn slot_at(proposal: Proposal, length: FocalLength) -> Slot {
  claim result.focal_length == length and is_as_proposed(result, proposal)

  proposal.slots.first_where(slot => slot.focal_length == length) else empty_slot(length)
}

pub fn taken_at(proposal: Proposal, length: FocalLength) -> Int {
  if proposal.is_filled_in(length) {
    proposal.taken_count
  } else {
    slot_at(proposal, length).taken_count
  }
}

fn empty_slot(focal_length: FocalLength) -> Slot {
  Slot { focal_length, pick: none, runners_up: [], unrated_count: 0, taken_count: 0 }
}

pub fn Lineup.picks(self) -> List<Match> {
  claim every pick: Match {
    result.has(pick) == any place in @places { not place.is_favorite and place.slot.pick == pick }
  }

  @places.filter(place => not place.is_favorite).filter_map(place => place.slot.pick)
}

// The focal lengths that have no pick.
pub fn Lineup.gaps(self) -> List<FocalLength> {
  claim every length: FocalLength {
    result.has(length) == any place in @places {
      place.slot.focal_length == length and place.slot.pick is none
    }
  }

  @places.filter(place => place.slot.pick is none).map(place => place.slot.focal_length)
}

// The gaps for which there's no lens to offer. A held set has none, since its gaps are the lenses
// that it flags.
pub fn Lineup.unmatched(self) -> List<FocalLength> {
  claim if @is_held { result.is_empty() } else { result == @gaps() }

  if @is_held { [] } else { @gaps() }
}

// Those of them whose rated lenses are all held for other films.
pub fn Lineup.all_taken(self) -> List<FocalLength> {
  taken = @places.filter(it => it.slot.pick is none and it.slot.taken_count > 0)
  @unmatched().filter(length => taken.any(it => it.slot.focal_length == length))
}

pub fn Lineup.fit(self, pick: Match) -> Fit {
  claim (result is :close) == is_within(1, pick.look, @target)
  claim (result is :odd) == not is_within(2, pick.look, @target)

  Fit(@target.worst_difference(pick.look))
}

pub fn Lineup.odd_ones(self) -> List<Match> {
  claim result == @picks().filter(pick => not is_within(2, pick.look, @target))

  // An operator is never told that there's no odd one out while a lens in the set is far off.
  claim if result.is_empty() {
    every place in @places {
      if not place.is_favorite and place.slot.pick is some(pick) {
        is_within(2, pick.look, @target)
      }
    }
  }

  @picks().filter(pick => @fit(pick) is :odd)
}

pub fn Lineup.all_match(self) -> Bool {
  @has_favorite and @gaps().is_empty() and @odd_ones().is_empty()
}

// ## What the claims mean

spec fn matched_lengths(places: [Place]) -> List<FocalLength> {
  places.filter(place => not place.is_favorite).map(place => place.slot.focal_length)
}

spec fn left_to_fill(wanted: [FocalLength], proposal: Proposal) -> List<FocalLength> {
  is_away = not proposal.favorite.is_in_stock or proposal.is_favorite_taken
  wanted.filter(length => length != proposal.favorite.details.focal_length or is_away)
}

spec fn shows_favorite(slot: Slot, favorite: Listing) -> Bool {
  slot.focal_length == favorite.details.focal_length
    and slot.runners_up.is_empty()
    and slot.pick is some(pick)
    and pick.id == favorite.id
    and pick.details == favorite.details
    and favorite.character == pick.look
}

// It's the server's slot for that focal length. If the server has none, it offers nothing.
spec fn is_as_proposed(slot: Slot, proposal: Proposal) -> Bool {
  if proposal.slots.any(it => it.focal_length == slot.focal_length) {
    proposal.slots.has(slot)
  } else {
    slot.pick is none and slot.runners_up.is_empty()
  }
}

spec fn is_within(points: Int, look: Character, target: Character) -> Bool {
  (look.warmth.units - target.warmth.units).abs() <= points * 10
    and (look.contrast.units - target.contrast.units).abs() <= points * 10
    and (look.softness.units - target.softness.units).abs() <= points * 10
}
