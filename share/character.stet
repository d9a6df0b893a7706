// A lens's character: the scores that technicians give it, the middle of those, and how far two
// lenses are apart.
import ./lens

pub const top_score = 10

pub type Score = Int where 0 <= it <= top_score, "Choose a score from 0 to 10."

// The middle of two scores can end in a half, and so can the difference between two lenses.
pub type Tenths = Decimal(1)
pub type Points = Tenths where 0 <= it <= 10

pub table Quality | label: Str | low: Str | high: Str | less: Str | more: Str {
  warmth          | "Warmth"   | "Cool"   | "Warm"    | "cooler"  | "warmer"
  contrast        | "Contrast" | "Flat"   | "Punchy"  | "flatter" | "punchier"
  softness        | "Softness" | "Sharp"  | "Soft"    | "sharper" | "softer"
}

// What one technician makes of a lens.
pub data Scores { warmth: Score, contrast: Score, softness: Score }

// What the technicians make of it together.
pub data Character { warmth: Points, contrast: Points, softness: Points }

pub table Scores.of_quality(self, quality: Quality) -> Score {
  _ | :warmth   => @warmth
  _ | :contrast => @contrast
  _ | :softness => @softness
}

pub table Character.of_quality(self, quality: Quality) -> Points {
  _ | :warmth   => @warmth
  _ | :contrast => @contrast
  _ | :softness => @softness
}

pub fn points_text(points: Tenths) -> Text { lens.without_last_zeros("{points}") }

// ## The middle rating

// Each quality has its own middle, so no technician need have given all three.
pub fn from_ratings(ratings: [Scores]) -> Character? {
  claim (result is none) == ratings.is_empty()
  claim if result is some(found) {
    found.warmth == middle(ratings.map(it => it.warmth))
      and found.contrast == middle(ratings.map(it => it.contrast))
      and found.softness == middle(ratings.map(it => it.softness))
  }

  if ratings.is_empty() { return none }
  Character {
    warmth: middle(ratings.map(it => it.warmth)),
    contrast: middle(ratings.map(it => it.contrast)),
    softness: middle(ratings.map(it => it.softness)),
  }
}

// Of an even number of scores, this is halfway between the two in the middle.
fn middle(scores: [Score]) -> Points {
  require not scores.is_empty()

  // It's halfway between the two middle scores, which are the same one if their number is odd.
  claim any lower in scores {
    any upper in scores {
      is_at_rank(lower, scores, (scores.size - 1) / 2)
        and is_at_rank(upper, scores, scores.size / 2)
        and 2 * result.units == 10 * (lower + upper)
    }
  }

  // No more than half of the scores are below it, and no more than half are above. So fewer than
  // half of the technicians can never drag it past the rest.
  claim 2 * scores.count(score => score * 10 < result.units) <= scores.size
  claim 2 * scores.count(score => score * 10 > result.units) <= scores.size

  in_order = scores.sorted()
  (lower, upper) = (in_order[(scores.size - 1) / 2], in_order[scores.size / 2])
  prove is_at_rank(lower, scores, (scores.size - 1) / 2)
  prove is_at_rank(upper, scores, scores.size / 2)
  Tenths.units((lower + upper) * 5)
}

// If the scores were lined up from the lowest, this one would have `rank` others before it.
spec fn is_at_rank(score: Score, scores: [Score], rank: Int) -> Bool {
  scores.count(it => it < score) <= rank < scores.count(it => it <= score)
}

// ## Differences

pub fn Character.difference(self, other: Character, quality: Quality) -> Points {
  claim result.units == (@of_quality(quality).units - other.of_quality(quality).units).abs()

  (mine, theirs) = (@of_quality(quality), other.of_quality(quality))
  if mine > theirs { mine - theirs } else { theirs - mine }
}

// The quality in which two lenses are furthest apart.
pub fn Character.worst_quality(self, other: Character) -> Quality {
  var worst = Quality.warmth
  if @difference(other, :contrast) > @difference(other, worst) { worst = :contrast }
  if @difference(other, :softness) > @difference(other, worst) { worst = :softness }
  worst
}

pub fn Character.worst_difference(self, other: Character) -> Points {
  claim result.units == max(
    (@warmth.units - other.warmth.units).abs(),
    max(
      (@contrast.units - other.contrast.units).abs(),
      (@softness.units - other.softness.units).abs(),
    ),
  )

  @difference(other, @worst_quality(other))
}

pub fn Character.total_difference(self, other: Character) -> Tenths {
  Quality.all.sum(quality => Tenths(@difference(other, quality)))
}
