test "the middle is neither the mean nor the one that came second" {
  expect middle([7]) == 7
  expect middle([10, 2, 3]) == 3
  expect middle([7, 4]) == 5.5
  expect middle([9, 0, 10, 1]) == 5
  expect middle([6, 0, 6, 6]) == 6
}

test "the middle is what's left when the highest and lowest are struck out in pairs" (
  first: Score,
  others: List<Score>,
) {
  var left = others + [first]
  scores = copy left
  while left.size > 2 {
    for extreme in [left.min(), left.max()] {
      _ = left.remove(left.find_where(it => it == extreme) else panic("it's in the list"))
    }
  }

  expect middle(scores).units * left.size == left.sum(it => Int(it)) * 10
}

test "each quality has its own middle, and a lens with no ratings has no character" {
  ratings = [
    Scores { warmth: 1, contrast: 5, softness: 9 },
    Scores { warmth: 2, contrast: 9, softness: 0 },
    Scores { warmth: 8, contrast: 4, softness: 7 },
  ]

  expect from_ratings(ratings) == Character { warmth: 2, contrast: 5, softness: 7 }
  expect from_ratings([]) is none
}

test "the worst difference is the largest in either direction" {
  favorite = Character { warmth: 6, contrast: 5, softness: 4 }
  other = Character { warmth: 7, contrast: 2.5, softness: 6 }
  expect favorite.worst_quality(other) is :contrast
  expect favorite.worst_difference(other) == 2.5 and other.worst_difference(favorite) == 2.5
  expect favorite.total_difference(other) == 5.5
}
