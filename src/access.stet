// Who may see and do what. Queries and mutations ask these functions, and don't test the user
// themselves.
import calls
import time
import server/backend { Tx, User }
import server/members { Member }
import server/private_rows
import ../share/names
import ../share/obstacle { Holder }
import ./account
import ./roles { Role }
import ./state { Hold, Lens, RatingKey, SavedSet, State }
import ./viewer { Viewer }

pub type Action =
  | keep_stock
  | read_logbooks
  | test_lenses
  | manage_people
  | see_holds
  | release_holds

table may(role: Role, action: Action) -> Bool {
  :technician or :manager | :keep_stock    => true
  :technician or :manager | :read_logbooks => true
  :technician             | :test_lenses   => true
  :manager                | :manage_people => true
  :technician or :manager | :see_holds     => true
  :manager                | :release_holds => true
  _                       | _              => false
}

table refusal(action: Action) -> Str {
  :keep_stock    => "Only technicians and managers can change the stock."
  :read_logbooks => "Only technicians and managers can read the logbook."
  :test_lenses   => "Only technicians can rate a lens or mark it as serviced."
  :manage_people => "Only a manager can do that."
  :see_holds     => "Only technicians and managers can see the holds."
  :release_holds => "Only a manager can release someone else's hold."
}

// The page asks for these, so that it offers only what the server would allow.
pub fn allowed(user: User) -> List<Action> {
  claim result.has(:read_logbooks)
    == (user.role == Role.technician.rank() or user.role == Role.manager.rank())

  Action.all.filter(action => may(roles.with_rank(user.role), action))
}

pub fn require_allowed(user: User, action: Action) {
  if not allowed(user).has(action) { fail calls.forbidden(refusal(action)) }
}

// A mutation goes by the role in its Tx, which is the one that `State.rules` sees.
pub fn permit(tx: Tx, action: Action) {
  claim if action is :test_lenses { succeeds == (tx.role == Role.technician.rank()) }
  claim if action is :keep_stock {
    succeeds == (tx.role == Role.technician.rank() or tx.role == Role.manager.rank())
  }

  if not may(roles.with_rank(tx.role), action) { fail calls.forbidden(refusal(action)) }
}

// Everyone who is signed in may see every lens.
pub fn lens(db: State, id: Str) -> Lens {
  db.lenses.get(id) else fail calls.not_found("There's no such lens.")
}

// Says where a technician's own rating of a lens goes, if they may still give or change one.
pub fn own_rating_key(db: State, tx: Tx, lens_id: Str, tested_in: Int) -> RatingKey {
  // The rules would hold if every rating were refused, so this claims exactly when one isn't.
  claim succeeds
    == (tx.role == Role.technician.rank()
      and db.lenses.row(lens_id) is not none
      and tested_in == db.period_of(lens_id))

  permit(tx, :test_lenses)
  _ = lens(db, lens_id)
  if tested_in != db.period_of(lens_id) {
    fail calls.invalid("This lens has been serviced since you began, so it needs a new test.")
  }

  (lens_id, tested_in, tx.user_id)
}

// A working technician answers for their own ratings, and can withdraw a bad one.
pub fn may_retire_ratings_of(author: Member) -> Bool {
  author.disabled or not may(roles.with_rank(author.role), :test_lenses)
}

pub fn permit_retiring(tx: Tx, author_id: Str) {
  claim succeeds
    == (tx.role == Role.manager.rank()
      and tx.members.get(author_id) is some(author)
      and (author.disabled or author.role != Role.technician.rank()))

  permit(tx, :manage_people)
  author = tx.members.get(author_id) else fail calls.not_found("There's no such person.")
  if not may_retire_ratings_of(author) {
    fail calls.forbidden("A technician's ratings can't be retired unless they're disabled.")
  }
}

pub fn own_set_ids(db: State, user: User) -> List<Text> {
  claim every id: Text { result.has(id) == (db.sets.row((user.id, id)) is not none) }

  db.sets.all().under(user.id).keys().map(key => key.1)
}

// Anyone else, even a manager, is told that there's no such set.
pub fn own_set(db: State, user: User, id: Str) -> SavedSet {
  claim if succeeds { db.sets.row((user.id, id))?.owner == user.id }

  stored = db.sets.get((user.id, id)) else fail calls.not_found(no_such_set)
  stored.read(private_rows.read_as(user.id)) else fail calls.not_found(no_such_set)
}

pub fn own_hold(db: State, user: User, id: Str) -> Hold {
  _ = own_set(db, user, id)
  db.holds.get((user.id, id)) else fail calls.invalid("This set is no longer held.")
}

// Another's name is only given to those who could read it under Holds.
pub fn holder(db: State, viewer: Viewer, owner_id: Str, hold: Hold) -> Holder {
  claim (result is :you) == (owner_id == viewer.id)
  claim (result is :named(_))
    == (owner_id != viewer.id
      and (viewer.role == Role.technician.rank() or viewer.role == Role.manager.rank())
      and viewer.today.day_number() <= hold.dates.last.day_number())
  claim if result is :named(name) { name == names.shown(db.names.row(owner_id) else "") }

  if owner_id == viewer.id { return :you }
  is_listed = may(roles.with_rank(viewer.role), :see_holds) and not hold.is_finished(viewer.today)
  if is_listed { :named(account.name_of(db, owner_id)) } else { :someone_else }
}

const no_such_set = "You have no such set. It may have been deleted."
