// Proves that a secret makes no difference to what a query sends anyone who may not know it.
// Nothing calls this code. access.tests tries the same on the running server, and covers the writes
// too.
import server/backend { Now, ServerZone, User }
import server/private_rows { Private }
import ../share/listing { Listing }
import ../share/proposal { Proposal }
import ../share/shoot { Dates }
import ./access
import ./account
import ./bench
import ./desk
import ./holds
import ./lenses
import ./matching
import ./obstacles
import ./roles { Role }
import ./sets
import ./shown_holds
import ./state {
  Film, Note, Rating, RatingKey, Retirement, SavedSet, Service, SetKey, State, UserName,
}
import ./viewer { Viewer, day_of }
import ./workshop

// The queries that take the State, with their arguments. Add a case for each new one. `sets.mine`
// isn't here, since its proof wasn't found. Its own claim says whose sets it shows.
pub type Query =
  | me
  | my_bench
  | all_lenses
  | one_lens(id: Text)
  | series_names
  | propose(now: Now, zone: ServerZone, favorite_id: Text, dates: Dates?)
  | one_set(now: Now, zone: ServerZone, id: Text)
  | all_holds(now: Now, zone: ServerZone)
  | held_dates(now: Now, zone: ServerZone, lens_id: Text)
  | logbook(lens_id: Text)

// Someone else may save, change or delete a set.
pub fn a_set_changes_no_reply(
  edit db: State,
  user: User,
  query: Query,
  key: (Text, Text),
  set: SavedSet?,
) -> ProofOnly<Bool> fails nothing {
  claim result

  if key.0 == user.id { return proof_only(true) }
  was = copy db
  if set is some(saved) { db.sets.put(key, Private(key.0, saved)) } else { db.sets.remove(key) }
  replies_agree(was, db, user, query)
}

// A rating may have any note and any date.
pub fn a_ratings_note_changes_no_reply(
  edit db: State,
  user: User,
  query: Query,
  key: RatingKey,
  note: Note,
  rated_at: Moment,
) -> ProofOnly<Bool> fails nothing {
  claim result

  rating = db.ratings.get(key) else return proof_only(true)
  if is_staff(user) { return proof_only(true) }
  was = copy db
  db.ratings.put(key, Rating { ..rating, note, rated_at })
  prove db.ratings.entries().map(((at, it)) => (at, it.scores))
    == was.ratings.entries().map(((at, it)) => (at, it.scores))
  prove every id: Text { identical(db.counted_scores(id), was.counted_scores(id)) }
  replies_agree(was, db, user, query)
}

// The ratings that managers have retired may be any at all.
pub fn a_retirement_changes_no_reply(
  edit db: State,
  user: User,
  query: Query,
  key: RatingKey,
  retired: List<Retirement>,
) -> ProofOnly<Bool> fails nothing {
  claim result

  if is_staff(user) { return proof_only(true) }
  was = copy db
  db.retirements.put(key, retired)
  replies_agree(was, db, user, query)
}

// A service may have any note, and be any technician's.
pub fn a_services_note_changes_no_reply(
  edit db: State,
  user: User,
  query: Query,
  key: (Text, Int),
  note: Note,
  technician_id: Text,
) -> ProofOnly<Bool> fails nothing {
  claim result

  service = db.services.get(key) else return proof_only(true)
  if is_staff(user) { return proof_only(true) }
  was = copy db
  db.services.put(key, Service { ..service, note, technician_id })
  prove every id: Text {
    db.services.count_in(:under(id)) == was.services.count_in(:under(id))
  }

  prove every id: Text { identical(db.counted_scores(id), was.counted_scores(id)) }
  replies_agree(was, db, user, query)
}

// Someone else may have any name, so an operator is never sent that of a hold's owner.
pub fn a_name_changes_no_reply(
  edit db: State,
  user: User,
  query: Query,
  member_id: Text,
  name: UserName,
) -> ProofOnly<Bool> fails nothing {
  claim result

  if is_staff(user) or member_id == user.id { return proof_only(true) }
  was = copy db
  db.names.put(member_id, name)
  replies_agree(was, db, user, query)
}

// This doesn't ask access.stet, or a mistake there would change the rule along with the code.
fn is_staff(user: User) -> Bool {
  user.role == Role.technician.rank() or user.role == Role.manager.rank()
}

// The two States agree in all that this user may know.
spec fn look_alike(a: State, b: State, user: User) -> Bool {
  identical(a.names.row(user.id), b.names.row(user.id))
    and identical(a.lenses, b.lenses)
    and identical(a.holds, b.holds)
    and identical(a.releases, b.releases)
    and (every id: Text { identical(a.counted_scores(id), b.counted_scores(id)) })
    and (every id: Text {
      a.services.count_in(:under(id)) == b.services.count_in(:under(id))
    })
    and (every key: (Text, Int) {
      a.services.row(key)?.serviced_at == b.services.row(key)?.serviced_at
    })
    and (every id: Text {
      identical(a.sets.row((user.id, id)), b.sets.row((user.id, id)))
    })
    and if is_staff(user) {
      identical(a.names, b.names)
        and identical(a.ratings, b.ratings)
        and identical(a.retirements, b.retirements)
        and identical(a.services, b.services)
    }
}

fn replies_agree(a: State, b: State, user: User, query: Query) -> ProofOnly<Bool> fails nothing {
  proved require look_alike(a, b, user)
  claim result

  stock_a = lenses.listings(a) catch _ { return proof_only(false) }
  stock_b = lenses.listings(b) catch _ { return proof_only(false) }
  prove stock_a.size == stock_b.size
  prove every i in 0..stock_a.size { identical(stock_a[i], stock_b[i]) }
  prove identical(stock_a, stock_b)
  match query {
    :me => agree(a, b, db => account.me(user, db))
    :my_bench => agree(a, b, db => bench.mine(user, db))
    :all_lenses => agree(a, b, db => lenses.list(user, db))
    :one_lens(id) => agree(a, b, db => lenses.one(user, db, id))
    :series_names => agree(a, b, db => lenses.series_names(user, db))
    :propose(now, zone, favorite_id, dates) =>
      matches_agree(a, b, user, now, zone, favorite_id, dates)
    :one_set(now, zone, id) => sets_agree(a, b, user, now, zone, id)
    :all_holds(now, zone) => desks_agree(a, b, user, now, zone)
    :held_dates(now, zone, id) => agree(a, b, db => desk.dates_of(user, db, now, zone, id))
    :logbook(lens_id) => logbooks_agree(a, b, user, lens_id)
  }
}

fn matches_agree(
  a: State,
  b: State,
  user: User,
  now: Now,
  zone: ServerZone,
  favorite_id: Text,
  dates: Dates?,
) -> ProofOnly<Bool> {
  proved require look_alike(a, b, user) and identical(lenses.listings(a), lenses.listings(b))
  claim result

  proof obstacles_agree(a, b, user, now, zone, favorite_id, Film { dates })
  agree(a, b, db => matching.propose(user, db, now, zone, favorite_id, dates))
}

// `sets.one` reads the whole State for three things, and the prover needs to be shown that each
// comes out the same. The rest of its reply comes from the user's own set and the stock.
fn sets_agree(
  a: State,
  b: State,
  user: User,
  now: Now,
  zone: ServerZone,
  id: Text,
) -> ProofOnly<Bool> {
  proved require look_alike(a, b, user) and identical(lenses.listings(a), lenses.listings(b))
  claim result

  stock = lenses.listings(a) catch _ { return proof_only(false) }
  stock_b = lenses.listings(b) catch _ { return proof_only(false) }
  prove identical(stock, stock_b)
  if own_set(a, user, id) is some(saved)
      and own_proposal(a, user, now, zone, id) is some(proposal) {
    // The first two are its picks, and the holds in its favorite's way.
    film = sets.film_of(user, id, saved.dates)
    proof proposals_agree(a, b, user, stock, saved.favorite_id, film)
    proof obstacles_agree(a, b, user, now, zone, saved.favorite_id, film)
    proposal_b = own_proposal(b, user, now, zone, id) else return proof_only(false)
    prove identical(proposal, proposal_b)

    // The third is its own hold.
    key: SetKey = (user.id, id)
    if a.holds.get(key) is some(hold) {
      // Moving its first day to today would bring the same offers.
      today = day_of(now, zone)
      if shown_holds.days_left(hold.dates, today) is some(dates) {
        proof proposals_agree(a, b, user, stock, saved.favorite_id, Film { dates, set: key })
      }

      moved_a = shown_holds.once_moved(a, stock, key, hold, saved.favorite_id, today) catch _ {
        return proof_only(false)
      }

      moved_b = shown_holds.once_moved(b, stock, key, hold, saved.favorite_id, today) catch _ {
        return proof_only(false)
      }

      prove identical(moved_a, moved_b)

      // So each of its lenses has the same flags and the same replacements.
      in_a = shown_holds.held_places(a, hold, proposal, moved_a, hold.is_finished(today))
      in_b = shown_holds.held_places(b, hold, proposal, moved_a, hold.is_finished(today))
      prove every i in 0..hold.lenses.size { identical(in_a[i], in_b[i]) }
      prove identical(in_a, in_b)
    }
  }

  agree(a, b, db => sets.one(user, db, now, zone, id))
}

// A film is offered the same lenses in both, since they have the same holds and scores.
proof fn proposals_agree(
  a: State,
  b: State,
  user: User,
  stock: [Listing],
  favorite_id: Text,
  film: Film,
) {
  require look_alike(a, b, user) and a.lenses.row(favorite_id) is not none
  require lenses.is_whole_stock(stock, a) and lenses.is_whole_stock(stock, b)
  claim identical(
    matching.proposal_for(a, stock, favorite_id, film),
    matching.proposal_for(b, stock, favorite_id, film),
  )

  prove identical(a.taken_from(film), b.taken_from(film))
  prove identical(lenses.listing(a, favorite_id), lenses.listing(b, favorite_id))
}

// The same holds are in its way, and this user is told the same of whose they are.
proof fn obstacles_agree(
  a: State,
  b: State,
  user: User,
  now: Now,
  zone: ServerZone,
  lens_id: Text,
  film: Film,
) {
  require look_alike(a, b, user)

  spec viewer = Viewer.in_query(user, now, zone)
  spec in_a = obstacles.on_lens(lens_id, a.rivals_of(film), a, viewer, film)
  spec in_b = obstacles.on_lens(lens_id, b.rivals_of(film), b, viewer, film)
  claim identical(in_a, in_b)

  rows = obstacles.holds_on(lens_id, a.rivals_of(film))
  prove in_a.size == rows.size and in_b.size == rows.size
  prove every i in 0..rows.size {
    identical(in_a[i].holder, access.holder(a, viewer, rows[i].0.0, rows[i].1))
  }

  prove every i in 0..rows.size {
    identical(in_b[i].holder, access.holder(b, viewer, rows[i].0.0, rows[i].1))
  }

  prove every i in 0..rows.size { identical(in_a[i], in_b[i]) }
}

fn own_set(db: State, user: User, id: Text) -> SavedSet? {
  access.own_set(db, user, id) catch _ { return none }
}

// The proposal that `sets.one` shows the set with.
fn own_proposal(db: State, user: User, now: Now, zone: ServerZone, id: Text) -> Proposal? {
  saved = try own_set(db, user, id)
  film = sets.film_of(user, id, saved.dates)
  proposal = matching.proposal_for(db, lenses.listings(db), saved.favorite_id, film) catch _ {
    return none
  }

  obstacles.added_to(proposal, db, Viewer.in_query(user, now, zone), film)
}

fn desks_agree(a: State, b: State, user: User, now: Now, zone: ServerZone) -> ProofOnly<Bool> {
  proved require look_alike(a, b, user)
  claim result

  // An operator is refused.
  if not is_staff(user) { return agree(a, b, db => desk.list(user, db, now, zone)) }

  today = day_of(now, zone)
  (in_a, in_b) = (desk.unfinished(a, today), desk.unfinished(b, today))
  prove in_a.size == in_b.size
  prove every i in 0..in_a.size { identical(in_a[i], in_b[i]) } by {
    prove in_a[i].lenses.size == in_b[i].lenses.size
    prove every j in 0..in_a[i].lenses.size { identical(in_a[i].lenses[j], in_b[i].lenses[j]) }
    prove identical(in_a[i].lenses, in_b[i].lenses)
  }

  prove identical(in_a, in_b)
  agree(a, b, db => desk.list(user, db, now, zone))
}

fn logbooks_agree(a: State, b: State, user: User, lens_id: Text) -> ProofOnly<Bool> {
  proved require look_alike(a, b, user)
  claim result

  // The proof has two cases, since only the staff are sent a logbook.
  if is_staff(user) {
    return agree(a, b, db => workshop.logbook(user, db, lens_id))
  }

  agree(a, b, db => workshop.logbook(user, db, lens_id))
}

type Outcome<T, E> = replied(T) | refused(E)

// A refusal could give a secret away too, so this compares those as well.
fn agree<T, E>(a: State, b: State, ask: fn(State) -> T fails E) -> ProofOnly<Bool> {
  (first, second) = (outcome(() => ask(a)), outcome(() => ask(b)))
  proof_only(identical(first, second))
}

fn outcome<T, E>(call: fn() -> T fails E) -> Outcome<T, E> {
  :replied(call() catch failure { return :refused(failure) })
}
