// What a technician should test next.
import server/backend { User }
import ../share/character { Quality, Scores }
import ../share/lens { Details }
import ../share/listing { Listing }
import ./access
import ./lenses
import ./state { State }

// The most urgent come first. The first two can't be offered as matches until they're tested.
pub type Need = after_service | first_test | disagreement | another_opinion

pub data Job { key lens_id: Text, details: Details, need: Need, rating_count: Int }

pub data Bench { jobs: List<Job>, in_stock: Int, rated: Int, rated_by_me: Int }

// With three ratings, no one technician decides a lens's middle.
const enough_ratings = 3

// Scores that are this far apart are worth another look, however many there are.
const wide_spread = 4

export query mine(user: User, db: State) -> Bench {
  access.require_allowed(user, :test_lenses)
  stock = lenses.listings(db).filter(listing => listing.is_in_stock)
  untested = stock.filter(it => not db.ratings.has((it.id, db.period_of(it.id), user.id)))
  jobs = untested.filter_map(listing => Job {
    lens_id: listing.id,
    details: listing.details,
    need: try need_of(listing),
    rating_count: listing.ratings.size,
  })

  Bench {
    jobs: jobs.sorted_by(job => (Int(job.need), job.rating_count)),
    in_stock: stock.size,
    rated: stock.count(listing => listing.character is not none),
    rated_by_me: stock.size - untested.size,
  }
}

fn need_of(listing: Listing) -> Need? {
  if listing.ratings.is_empty() {
    return if listing.serviced_at is none { :first_test } else { :after_service }
  }

  if Quality.all.any(it => spread(listing.ratings, it) >= wide_spread) { return :disagreement }
  if listing.ratings.size < enough_ratings { :another_opinion } else { none }
}

fn spread(ratings: [Scores], quality: Quality) -> Int {
  scores = ratings.map(rating => Int(rating.of_quality(quality)))
  (scores.max() else 0) - (scores.min() else 0)
}
