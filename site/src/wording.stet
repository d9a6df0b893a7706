// The phrases that the screens use for a set's lenses.
import ../../share/character { Points, Quality, points_text }
import ../../share/held_lens { Flag, ShownLens }
import ../../share/lens { FocalLength, millimeters }
import ../../share/proposal { Match }
import ./lineup { Lineup, Place }

// Says how a lens differs most from the favorite, as in "2.5 points warmer".
pub fn worst_text(set: Lineup, pick: Match) -> Text {
  quality = set.target.worst_quality(pick.look)
  if pick.look == set.target { "Rated the same" } else { difference_text(set, pick, quality) }
}

pub fn difference_text(set: Lineup, pick: Match, quality: Quality) -> Text {
  amount = set.target.difference(pick.look, quality)
  if amount == 0 { return "the same" }
  is_more = pick.look.of_quality(quality) > set.target.of_quality(quality)
  "{points_phrase(amount)} {if is_more { quality.more } else { quality.less }}"
}

// A held lens needn't be the closest.
pub fn odd_one_text(set: Lineup, pick: Match) -> Text {
  opening = if set.is_held { "It's" } else { "It's the closest we have, but it's" }
  "The {millimeters(pick.details.focal_length)} is an odd one out. {opening} {worst_text(set, pick)} than your favorite."
}

pub fn points_phrase(amount: Points) -> Text {
  if amount == 1 { "1 point" } else { "{points_text(amount)} points" }
}

pub fn lengths_text(lengths: [FocalLength]) -> Text { lengths.map(millimeters).join(", ") }

// Says why a place has no pick.
pub fn gap_text(place: Place) -> Text {
  held = place.held else return "No match"
  held.flags.map(flag => flag_text(held, flag)).join(" · ")
}

pub fn flag_text(held: ShownLens, flag: Flag) -> Text {
  match flag {
    :unrated => "Unrated"
    :out_of_stock => "Out of stock"
    :corrected => "Corrected to {millimeters(held.details.focal_length)}"
  }
}
