// What the server offers to go with a favorite, and which lens that puts at each focal length. The
// server and the page both ask here, so they can't disagree.
import json { Json }
import ./character { Character }
import ./lens { Details, FocalLength }
import ./listing { Listing }
import ./obstacle { Obstacle }
import ./pick { Pick }

// A lens that can be offered. It has a character, so an unrated lens can't be one.
pub data Match { key id: Text, details: Details, look: Character, rating_count: Int }

pub fn Match.of(listing: Listing) -> Match? {
  Listing { id, details, .. } = listing
  Match { id, details, look: try listing.character, rating_count: listing.ratings.size }
}

pub data Slot {
  key focal_length: FocalLength,
  pick: Match?,
  runners_up: List<Match>,
  unrated_count: Int,  // These are in stock, and might match once they've been tested.
  taken_count: Int,    // These are rated and in stock, but another set holds them.
}

// `slots` has each focal length that could go with the favorite, from the widest. It's empty if the
// favorite is unrated.
pub type Proposal {
  pub favorite: Listing,
  pub is_favorite_taken: Bool,
  pub taken_count: Int,  // At the favorite's focal length, which has no slot while it fills it.
  pub slots: List<Slot>,

  // A reply always has this list, so it's private, and is read through `obstacles`.
  in_the_way: List<Obstacle> = [],
}

pub Proposal is Json

pub fn Proposal.new(favorite: Listing, is_favorite_taken: Bool, taken_count: Int) -> Proposal {
  Proposal { favorite, is_favorite_taken, taken_count, slots: [] }
}

// The holds that take the favorite, so it's empty only if the favorite is free. It's none if there
// are some but nobody has looked them up, as in the list of someone's sets.
pub fn Proposal.obstacles(self) -> List<Obstacle>? {
  if @is_favorite_taken and @in_the_way.is_empty() { none } else { @in_the_way }
}

pub fn Proposal.with_obstacles(take self, take in_the_way: List<Obstacle>) -> Proposal {
  claim identical(result, Proposal { ..old self, in_the_way: old in_the_way })

  Proposal { ..self, in_the_way }
}

// A favorite fills its own focal length, unless it's out of stock or taken and needs a stand-in.
pub fn Proposal.filled_in(self) -> FocalLength? {
  if not @favorite.is_in_stock or @is_favorite_taken { return none }
  @favorite.details.focal_length
}

pub fn Proposal.is_filled_in(self, length: FocalLength) -> Bool { length == @filled_in() }

// The lens that's on offer at that focal length. There's none while the favorite is unrated.
pub fn Proposal.match_at(self, length: FocalLength) -> Match? {
  if @is_filled_in(length) { return Match.of(@favorite) }
  @slots.first_where(slot => slot.focal_length == length)?.pick
}

// The same lens as a set remembers it, except that an unrated favorite keeps its own place.
pub fn Proposal.pick_at(self, length: FocalLength) -> Pick {
  lens_id = if @is_filled_in(length) { some(@favorite.id) } else { @match_at(length)?.id }
  Pick { focal_length: length, lens_id }
}

pub fn Proposal.picks_at(self, lengths: [FocalLength]) -> List<Pick> {
  lengths.map(length => @pick_at(length))
}

// The picks at the chosen focal lengths, and at the one that the favorite fills.
pub fn Proposal.picks_with_favorite(self, chosen: [FocalLength]) -> List<Pick> {
  @picks_at(lens.asked_for(chosen, @filled_in()))
}
