import ./character { Character, Scores }
import ./lens { Details }

// A lens as everyone may see it.
pub data Listing {
  key id: Text,
  details: Details,
  is_in_stock: Bool,
  ratings: List<Scores>,  // Only the current ones.
  character: Character?,  // It's none while the lens is unrated.
  serviced_at: Moment?,
}
