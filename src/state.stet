// What the server saves, and the rules that every change has to follow. Rows are held in memory,
// and each change is synced to a log on disk before the reply is sent.
import time { Date }
import unicode
import server/members
import server/private_rows { Private }
import server/saved_state
import server/store
import ../share/character { Scores }
import ../share/held_lens { HeldLens }
import ../share/lens { Details }
import ../share/pick { Pick }
import ../share/sensor { Sensor }
import ../share/shoot { Dates }
import ./roles { Role }

// A form shows the message that follows each `where`.
pub type UserName = Text
  where not it.is_blank() and it.char_count() <= 100, "Enter a name of up to 100 characters."

pub type SetName = Text
  where not it.is_blank() and it.char_count() <= 80, "Enter a name of up to 80 characters."

pub type Note = Text where it.char_count() <= 1_000, "Keep the note to 1,000 characters."

// One physical lens. A lens that's sold or lost goes out of stock, and keeps its history.
pub data Lens { details: Details, is_in_stock: Bool = true }

pub data LensIndexes { engraving: store.Index<(Text, Text)> }

pub LensIndexes is store.Indexes<Text, Lens> {
  fn add_keys(edit self, _id: Text, saved: Lens) { @engraving.add_unique(engraving(saved.details)) }
}

// What tells a lens from every other, however it was typed.
pub fn engraving(details: Details) -> (Text, Text) {
  (as_read(details.series), as_read(details.serial))
}

// A page draws any run of blanks as one, and pasted text may bring marks that it doesn't draw.
fn as_read(typed: Str) -> Text {
  var visible = ""
  for letter in typed.chars {
    if not unicode.is_default_ignorable(letter) { visible.push_char(letter) }
  }

  unicode.name_key(unicode.words(visible).join(" "))
}

// Services divide a lens's life into periods, which count from 0. A rating belongs to the period in
// which it was given, and only those of the latest one count. So a service retires ratings just by
// being saved.
pub data Service { technician_id: Text, note: Note, serviced_at: Moment }
pub data Rating { scores: Scores, note: Note, rated_at: Moment }

// A lens's id, a period and a technician's id, so that each technician counts once.
pub type RatingKey = (Text, Int, Text)

pub data RatingIndexes { technician: store.Index<Text> }

pub RatingIndexes is store.Indexes<RatingKey, Rating> {
  fn add_keys(edit self, key: RatingKey, _rating: Rating) { @technician.add(key.2) }
}

// A rating that a manager has taken out of the count, as it then was.
pub data Retirement { rating: Rating, manager_id: Text, retired_at: Moment }

pub data SavedSet {
  name: SetName,
  note: Note,
  camera: Sensor,
  favorite_id: Text,
  // Its lenses are only kept so that its owner can be told when a pick changes.
  picks: List<Pick>,
  dates: Dates? = none,
}

// Its owner's id, and its own.
pub type SetKey = (Text, Text)

// The lenses that are promised to a set. It's kept apart from the set, and has an id of its own,
// since the rental desk may see this and nothing else. The set has the same dates and notes the
// same lenses, so a release needn't touch it.
pub data Hold { id: Text, dates: Dates, lenses: List<HeldLens> }

pub fn Hold.has(self, lens_id: Text) -> Bool { @lenses.any(held => held.lens_id == lens_id) }

pub fn Hold.is_finished(self, today: Date) -> Bool { @dates.last.day_number() < today.day_number() }

pub data HoldIndexes { last_day: store.Index<Int> }

pub HoldIndexes is store.Indexes<SetKey, Hold> {
  fn add_keys(edit self, _key: SetKey, hold: Hold) { @last_day.add(hold.dates.last.day_number()) }
}

// What lenses are wanted for. `set` is none for a match that hasn't been saved.
pub data Film { dates: Dates?, set: SetKey? = none }

pub type State {
  // By user id. Show these to others, by `account.name_of`, and not email addresses.
  pub names: store.Table<Text, UserName> = store.Table(),
  pub lenses: store.Table<Text, Lens, store.InMemory, LensIndexes> = store.Table(),  // by id
  pub ratings: store.Table<RatingKey, Rating, store.InMemory, RatingIndexes> = store.Table(),

  // By the key that the rating had, oldest first. Its author may come back and use that key again.
  pub retirements: store.Table<RatingKey, List<Retirement>> = store.Table(),

  // By the lens's id, and the period that the service began.
  pub services: store.Table<(Text, Int), Service> = store.Table(),

  // By the owner's id and the set's. A set may name a film that hasn't been announced.
  pub sets: store.Table<(Text, Text), Private<SavedSet>> = store.Table(),
  pub holds: store.Table<SetKey, Hold, store.InMemory, HoldIndexes> = store.Table(),

  // When a manager released the set's hold, until its owner has seen that.
  pub releases: store.Table<SetKey, Moment> = store.Table(),
}

pub State is store.Tables

pub fn State.period_of(self, lens_id: Str) -> Int { @services.count_under(lens_id) }

// The keys of someone's ratings that count now.
pub fn State.current_keys_of(self, technician_id: Str) -> List<RatingKey> {
  claim every key: RatingKey {
    result.has(key) == (@ratings.row(key) is not none and @is_current_of(key, technician_id))
  }

  @ratings
    .all_with_key(it => it.technician, technician_id)
    .keys()
    .filter(key => key.1 == @period_of(key.0))
}

pub spec fn State.is_current_of(self, key: RatingKey, technician_id: Str) -> Bool {
  key.2 == technician_id and key.1 == @services.count_in(:under(key.0))
}

// The scores that count for a lens now.
pub fn State.current_scores(self, lens_id: Str) -> List<Scores> {
  // Each current rating counts exactly once.
  claim result == @counted_scores(lens_id)

  // Each comes from a rating of this lens since its last service, so a retired one never counts.
  claim every scores in result {
    any key, rating in @ratings.contents() {
      key.0 == lens_id and key.1 == @services.count_in(:under(lens_id)) and rating.scores == scores
    }
  }

  claim result.size == @ratings.count_in(:under((lens_id, @services.count_in(:under(lens_id)))))

  rows = @ratings.all().under((lens_id, @period_of(lens_id))).to_list()

  // The walk and the whole table both go in the order of their keys.
  spec wanted = @ratings_in(lens_id, @services.count_in(:under(lens_id)))
  prove every row in rows {
    any other in @ratings.entries() { identical(row, other) }
  }

  prove every row in rows {
    any other in wanted { identical(row, other) }
  }

  prove every row in wanted {
    any other in rows { identical(row, other) }
  }

  prove rows.strictly_sorted((a, b) => a.0 < b.0)
  prove @ratings.entries().strictly_sorted((a, b) => a.0 < b.0)
  prove wanted.strictly_sorted((a, b) => a.0 < b.0)
  proof same_members_sorted(rows, wanted, (a, b) => a.0 < b.0)
  rows.map(((_, rating)) => rating.scores)
}

// The scores that `current_scores` has to return.
pub spec fn State.counted_scores(self, lens_id: Str) -> List<Scores> {
  @ratings_in(lens_id, @services.count_in(:under(lens_id))).map(((_, rating)) => rating.scores)
}

spec fn State.ratings_in(self, lens_id: Str, period: Int) -> List<(RatingKey, Rating)> {
  @ratings.entries().filter(((key, _)) => key.0 == lens_id and key.1 == period)
}

// No rating is waiting in a period that hasn't begun, so each period begins with none.
pub spec fn State.has_no_early_ratings(self) -> Bool {
  every key: RatingKey {
    if @ratings.row(key) is not none { key.1 <= @services.count_in(:under(key.0)) }
  }
}

fn State.has_only_begun_periods(self) -> Bool {
  claim result == @has_no_early_ratings()

  @ratings.all().keys().all(key => key.1 <= @period_of(key.0))
}

pub proof fn a_new_state_has_no_early_ratings() { claim State {}.has_no_early_ratings() }

// The holds that end on that day or later.
pub fn State.holds_from(self, day: Date) -> List<(SetKey, Hold)> {
  claim every row in result { @holds.row(row.0) == row.1 and not row.1.is_finished(day) }
  claim every key: SetKey {
    if @holds.row(key) is some(hold) and not hold.is_finished(day) { result.has((key, hold)) }
  }

  @holds.all_by(it => it.last_day).from(day.day_number()).to_list()
}

// The other sets' holds that have any of the film's days.
pub fn State.rivals_of(self, film: Film) -> List<(SetKey, Hold)> {
  claim @are_rivals(result, film)

  dates = film.dates else return []
  @holds_from(dates.first)
    .filter(((key, hold)) => key != film.set and hold.dates.share_a_day(dates))
}

pub spec fn State.are_rivals(self, rows: [(SetKey, Hold)], film: Film) -> Bool {
  (every row in rows { @holds.row(row.0) == row.1 and is_rival(row.0, row.1, film) })
    and every key: SetKey {
      if @holds.row(key) is some(hold) and is_rival(key, hold, film) { rows.has((key, hold)) }
    }
}

spec fn is_rival(key: SetKey, hold: Hold, film: Film) -> Bool {
  key != film.set and film.dates is some(dates) and hold.dates.share_a_day(dates)
}

// The ids of the lenses that another set holds on any of the film's days.
pub fn State.taken_from(self, film: Film) -> Set<Text> {
  claim every lens_id: Text { result.has(lens_id) == @is_taken(lens_id, film) }

  rivals = @rivals_of(film)
  prove every lens_id: Text {
    every row in rivals {
      if row.1.has(lens_id) { @is_taken_by(row.0, lens_id, film) }
    }
  }

  prove every lens_id: Text {
    every key: SetKey {
      if @is_taken_by(key, lens_id, film) {
        any row in rivals { row.1.has(lens_id) }
      }
    }
  }

  lens_ids_in(rivals)
}

fn lens_ids_in(holds: [(SetKey, Hold)]) -> Set<Text> {
  claim every id: Text {
    result.has(id) == any row in holds { row.1.has(id) }
  }

  var ids = Set<Text>()
  for done, (_, hold) in holds {
    invariant every id: Text {
      ids.has(id) == any row in holds[..done] { row.1.has(id) }
    }

    spec earlier = ids
    for at, held in hold.lenses {
      invariant every id: Text {
        ids.has(id) == (earlier.has(id) or any it in hold.lenses[..at] { it.lens_id == id })
      }

      ids.add(held.lens_id)
    }
  }

  ids
}

pub spec fn State.is_taken(self, lens_id: Text, film: Film) -> Bool {
  opaque
  any key: SetKey { @is_taken_by(key, lens_id, film) }
}

spec fn State.is_taken_by(self, key: SetKey, lens_id: Text, film: Film) -> Bool {
  key != film.set
    and film.dates is some(dates)
    and @holds.row(key) is some(hold)
    and hold.has(lens_id)
    and hold.dates.share_a_day(dates)
}

// Whatever is meant by taken, a lens that isn't is promised to no other film on any day of the
// shoot.
pub proof fn a_free_lens_is_free_every_day(
  db: State,
  lens_id: Text,
  film: Film,
  other: SetKey,
  day: Int,
) {
  require not db.is_taken(lens_id, film) and other != film.set
  claim if film.dates is some(dates) and db.holds.row(other) is some(hold) and hold.has(lens_id) {
    not (dates.include(day) and hold.dates.include(day))
  }

  prove not db.is_taken_by(other, lens_id, film)
}

// The lenses of that set's hold that another set holds on any of the same days.
pub fn State.clashes(self, key: SetKey, hold: Hold) -> List<HeldLens> {
  claim result.is_empty() == @is_free(key, hold)

  film = Film { dates: hold.dates, set: key }
  taken = @taken_from(film)
  prove every held in hold.lenses {
    every other: SetKey {
      if @is_taken_by(other, held.lens_id, film) { taken.has(held.lens_id) }
    }
  }

  hold.lenses.filter(held => taken.has(held.lens_id))
}

pub spec fn State.is_free(self, key: SetKey, hold: Hold) -> Bool {
  every held in hold.lenses {
    every other: SetKey {
      not @is_taken_by(other, held.lens_id, Film { dates: hold.dates, set: key })
    }
  }
}

pub const database = saved_state.Database<State>.new()

// Users sign in with an email address that they've shown is theirs. Their session is in a cookie.
pub const store_options: saved_state.Options = saved_state.Options {
  members: members.Options {
    token_transport: :cookie,
    names: :confirmed_emails,
    top_role: Role.manager.rank(),  // so that a manager who leaves can be removed by another
  },
}

pub State is saved_state.Stored {
  keeps_members = true
  keeps_jobs = true
  staff_role = Role.manager.rank()  // The lowest rank for an export that takes `Staff`.

  // This runs after every change, and nothing is saved if a rule is broken. `proved require` also
  // has the prover show that no mutation breaks it, including any that's added later.
  fn rules(before: State, after: State, edit tx: saved_state.Tx) {
    State { names, lenses, ratings, retirements, services, sets, holds, releases } = after
    is_manager = tx.role == Role.manager.rank()
    is_technician = tx.role == Role.technician.rank()

    only_own_name = names.all_changes(before.names, (member_id, _, _) => member_id == tx.user_id)
    tx.guard_rule("only a manager can set someone else's name", only_own_name or is_manager)

    stock_is_unchanged = lenses.all_changes(before.lenses, (_, _, _) => false)
    kept_stock = tx.keeps_rule(
      "only a technician or a manager can change the stock",
      is_technician or is_manager or stock_is_unchanged,
    )
    proved require kept_stock

    no_lens_is_erased = lenses.all_changes(before.lenses, (_, _, saved) => saved is not none)
    kept_lenses = tx.keeps_rule("no lens is ever erased", no_lens_is_erased)
    proved require kept_lenses

    only_own_ratings = ratings.all_changes(before.ratings, (key, _, _) => {
      (is_technician and key.2 == tx.user_id) or is_retired(key, before, after, tx)
    })

    kept_own_ratings = tx.keeps_rule(
      "only a technician can rate a lens, in their own name, and others can only retire the rating",
      only_own_ratings,
    )
    proved require kept_own_ratings

    only_fair_retirements = retirements.all_changes(before.retirements, (key, _, _) => {
      is_manager
        and is_retired(key, before, after, tx)
        and tx.members.get(key.2) is some(author)
        and (author.disabled or author.role != Role.technician.rank())
    })

    kept_retirements = tx.keeps_rule(
      "only a manager can retire a rating, never a working technician's, and it's then kept for good",
      only_fair_retirements,
    )
    proved require kept_retirements

    only_current_ratings = ratings.all_changes(before.ratings, (key, _, _) => {
      lenses.has(key.0) and key.1 == after.period_of(key.0)
    })

    kept_retired = tx.keeps_rule("only a lens's current ratings can change", only_current_ratings)
    proved require kept_retired

    only_own_services = services.all_changes(before.services, (_, old_service, new_service) => {
      is_technician and old_service is none and new_service?.technician_id == tx.user_id
    })

    kept_services = tx.keeps_rule(
      "only a technician can record a service, and it's never changed or erased",
      only_own_services,
    )
    proved require kept_services

    starts_unrated = services.all_changes(before.services, (key, _, _) => {
      key.1 == after.period_of(key.0) and ratings.count_under(key) == 0
    })

    tx.guard_rule("a service leaves its lens unrated", starts_unrated)
    if not tx.skips_proof {
      proved require if before.has_no_early_ratings() { after.has_no_early_ratings() }
      proved require if before.has_no_early_ratings() { starts_unrated }
    }

    only_own_sets = sets.all_changes(before.sets, (key, _, set) => {
      key.0 == tx.user_id and (set is none or set?.owner == tx.user_id)
    })

    kept_own_sets = tx.keeps_rule("only its owner can change a set", only_own_sets)
    proved require kept_own_sets

    only_own_holds = holds.all_changes(before.holds, (key, _, hold) => {
      key.0 == tx.user_id or (is_manager and hold is none and releases.has(key))
    })

    kept_own_holds = tx.keeps_rule(
      "only its owner can change a hold, except that a manager can release it and tell them",
      only_own_holds,
    )
    proved require kept_own_holds

    only_true_releases = releases.all_changes(before.releases, (key, _, released_at) => {
      if released_at is none { return key.0 == tx.user_id }
      is_manager and before.holds.has(key) and not holds.has(key)
    })

    kept_releases = tx.keeps_rule(
      "a set only says that a manager released it if one did, until its owner clears that",
      only_true_releases,
    )
    proved require kept_releases
  }

  // That a service leaves its lens unrated rests on `has_no_early_ratings`, which every change is
  // proved to keep. This tests it of rows that came from another release or from a backup, when a
  // start runs it with an empty `before`.
  fn invariants(before: State, after: State, edit checks: saved_state.Checks) {
    is_sound = before.ratings.size() > 0 or after.has_only_begun_periods()
    checks.guard_rule("no rating is from a period that hasn't begun", is_sound)

    no_clash = after.holds.all_changes(before.holds, (key, _, changed) => {
      if changed is some(hold) { after.clashes(key, hold).is_empty() } else { true }
    })

    kept_apart = checks.keeps_rule("no lens is held by two sets on the same day", no_clash)
    proved require kept_apart

    has_sets = after.holds.all_changes(
      before.holds,
      (key, _, hold) => hold is none or after.sets.has(key),
    )
      and after.sets.all_changes(
        before.sets,
        (key, _, set) => set is not none or not after.holds.has(key),
      )
    checks.guard_rule("a hold doesn't outlive its set", has_sets)
  }
}

// Whether this change has moved the rating, just as it was, to the end of that key's retirements.
fn is_retired(key: RatingKey, before: State, after: State, tx: saved_state.Tx) -> Bool {
  rating = before.ratings.get(key) else return false
  retirement = Retirement { rating, manager_id: tx.user_id, retired_at: tx.now }
  not after.ratings.has(key)
    and after.retirements.get(key) == (before.retirements.get(key) else []) + [retirement]
}
