// What technicians do to a lens: rate it, and mark it as serviced.
import calls { Edit, Seen }
import server/backend { Tx, User }
import ../share/character { Scores }
import ./access
import ./account
import ./roles { Role }
import ./state { Note, Rating, Retirement, Service, State }

// What a technician enters about a lens.
pub data Findings { scores: Scores, note: Note }

pub data LoggedRetirement { manager: Text, retired_at: Moment }

pub data LoggedRating {
  technician: Text,
  is_mine: Bool,
  findings: Findings,
  rated_at: Moment,
  retirement: LoggedRetirement? = none,  // It's there if a manager has retired the rating.
}

pub data LoggedService { technician: Text, note: Text, serviced_at: Moment }

// The ratings from one service to the next. `began_with` is none for a lens's first period.
pub data Period { key number: Int, began_with: LoggedService?, ratings: List<LoggedRating> }

// `retired` has the newest period first.
pub data Logbook { current: Period, retired: List<Period> }

// Gives none to an operator, who sees the scores but not the names and notes that go with them.
export query logbook(user: User, db: State, lens_id: Text) -> Logbook? {
  claim if user.role != Role.technician.rank() and user.role != Role.manager.rank() {
    succeeds and result is none
  }

  if not access.allowed(user).has(:read_logbooks) { return none }
  _ = access.lens(db, lens_id)
  latest = db.period_of(lens_id)
  var retired = List<Period>()
  for number in reverse 0..latest { retired.push(period(db, user, lens_id, number)) }
  Logbook { current: period(db, user, lens_id, latest), retired }
}

fn period(db: State, user: User, lens_id: Str, number: Int) -> Period {
  began_with = db.services.get((lens_id, number)).map(service => LoggedService {
    technician: account.name_of(db, service.technician_id),
    note: service.note,
    serviced_at: service.serviced_at,
  })

  var ratings = List<LoggedRating>()
  for row in db.retirements.all().under((lens_id, number)) {
    for Retirement { rating, manager_id, retired_at } in row.value() {
      retirement = LoggedRetirement { manager: account.name_of(db, manager_id), retired_at }
      ratings.push(LoggedRating { ..logged(db, user, row.key().2, rating), retirement })
    }
  }

  for row in db.ratings.all().under((lens_id, number)) {
    ratings.push(logged(db, user, row.key().2, row.value()))
  }

  ratings.sort_by(rating => rating.rated_at)
  Period { number, began_with, ratings: ratings.reversed() }
}

fn logged(db: State, user: User, technician_id: Str, rating: Rating) -> LoggedRating {
  LoggedRating {
    technician: account.name_of(db, technician_id),
    is_mine: technician_id == user.id,
    findings: findings_of(rating),
    rated_at: rating.rated_at,
  }
}

fn findings_of(rating: Rating) -> Findings { Findings { scores: rating.scores, note: rating.note } }

// Adds or replaces the technician's rating. `tested_in` is the period that the lens was in when
// they began, since a test from before a service says nothing about the lens as it is now.
export mutation rate(
  edit db: State,
  edit tx: Tx,
  lens_id: Text,
  tested_in: Int,
  change: Edit<Findings?>,
) -> Findings? {
  // It's saved as it was given, in the period in which it was begun, and only if that's still the
  // current one. No other rating changes.
  claim if succeeds {
    own = (lens_id, tested_in, tx.user_id)
    tested_in == (old db).period_of(lens_id)
      and result is not none
      and db.ratings.row(own).map(findings_of) == result
      and result == change.over((old db).ratings.row(own).map(findings_of))
      and db.ratings.differs_only_at(old db.ratings, own)
  }

  // Nor does it retire any, or change the stock.
  claim identical(db.services, old db.services) and identical(db.lenses, old db.lenses)

  key = access.own_rating_key(db, tx, lens_id, tested_in)
  findings = change.over(db.ratings.get(key).map(findings_of))
    else fail calls.invalid("Choose a score for each quality.")

  db.ratings.put(key, Rating { scores: findings.scores, note: findings.note, rated_at: tx.now })
  findings
}

export mutation withdraw_rating(
  edit db: State,
  edit tx: Tx,
  lens_id: Text,
  tested_in: Int,
  seen: Seen<Findings>,
) {
  claim if succeeds { db.ratings.row((lens_id, tested_in, tx.user_id)) is none }

  // No other rating is lost or retired.
  claim identical(db.ratings, old db.ratings)
    or db.ratings.differs_only_at(old db.ratings, (lens_id, tested_in, tx.user_id))
  claim identical(db.services, old db.services) and identical(db.lenses, old db.lenses)

  key = access.own_rating_key(db, tx, lens_id, tested_in)
  rating = db.ratings.get(key) else return
  seen.check_unchanged(findings_of(rating))
  db.ratings.remove(key)
}

// Begins a new period, which retires the lens's ratings. If two technicians report one service, the
// second is refused, since that would also retire any rating that was given in between.
export mutation mark_serviced(
  edit db: State,
  edit tx: Tx,
  lens_id: Text,
  seen_period: Int,
  note: Note,
) {
  // The rules would hold if no service were ever saved, so this claims that one is.
  claim succeeds
    == (tx.role == Role.technician.rank()
      and (old db).lenses.row(lens_id) is not none
      and seen_period == (old db).period_of(lens_id))
  claim if succeeds { db.services.count_in(:under(lens_id)) == seen_period + 1 }

  // Nobody is then offered this lens, and every other keeps its ratings.
  claim if succeeds and (old db).has_no_early_ratings() { db.counted_scores(lens_id).is_empty() }
  claim every other: Text {
    if other != lens_id { db.counted_scores(other) == (old db).counted_scores(other) }
  }

  // A service doesn't put a lens back in stock.
  claim identical(db.lenses, old db.lenses)

  access.permit(tx, :test_lenses)
  _ = access.lens(db, lens_id)
  current = db.period_of(lens_id)
  if seen_period != current {
    fail calls.invalid("Someone has just marked this lens as serviced, so it wasn't marked again.")
  }

  service = Service { technician_id: tx.user_id, note, serviced_at: tx.now }
  db.services.insert((lens_id, current + 1), service)
}
