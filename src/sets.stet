// The sets that people save for their films. A set's picks are worked out afresh whenever it's
// shown, so it can never offer a lens that has since been serviced or sold. A set that's held keeps
// its lenses instead, as holds.stet says.
import calls { Edit, Seen }
import time { Date }
import server/backend { Now, ServerZone, Tx, User }
import server/private_rows { Private }
import ../share/lens { Details, FocalLength, FocalLengths }
import ../share/listing { Listing }
import ../share/pick { Pick }
import ../share/proposal { Match, Proposal }
import ../share/sensor { Sensor }
import ../share/shoot { Dates }
import ./access
import ./holds
import ./lenses
import ./matching
import ./obstacles
import ./shown_holds { ShownHold }
import ./state { Film, Note, SavedSet, SetKey, SetName, State }
import ./viewer { Viewer, caller, day_of }

// The parts of a set that its owner can edit. `focal_lengths` includes the one that its favorite
// filled when it was last saved or edited.
pub data Plan {
  name: SetName,
  note: Note,
  camera: Sensor,
  focal_lengths: FocalLengths,
  dates: Dates? = none,
}

// A pick that's no longer the one that the set's owner last saw.
pub data Change { key focal_length: FocalLength, was: Details?, now: Details? }

pub data ShownSet {
  key id: Text,
  plan: Plan,
  proposal: Proposal,
  changes: List<Change>,
  hold: ShownHold?,
  released_at: Moment?,  // When a manager released it.
}

// One of the caller's sets, on its way to being shown.
data OwnSet { owner_id: Text, id: Text, saved: SavedSet }

fn OwnSet.new(db: State, user: User, id: Str) -> OwnSet {
  OwnSet { owner_id: user.id, id, saved: access.own_set(db, user, id) }
}

fn OwnSet.key(self) -> SetKey { (@owner_id, @id) }
fn OwnSet.film(self) -> Film { Film { dates: @saved.dates, set: @key() } }

const max_sets_each = 100
const outside_limits = "Choose from 1 to 100 focal lengths besides your favorite's."

// Gives the newest first. To keep the list small, each has only the slots that it uses.
export query mine(user: User, db: State, now: Now, zone: ServerZone) -> List<ShownSet> {
  claim if succeeds {
    result.map(set => set.id) == access.own_set_ids(db, user).reversed() and every set in result {
      is_up_to_date(set, db, user.id, access.own_set(db, user, set.id))
    }
  }

  stock = lenses.listings(db)
  today = day_of(now, zone)
  access.own_set_ids(db, user)
    .reversed()
    .map(id => shown_briefly(db, stock, OwnSet(db, user, id), today))
}

export query one(user: User, db: State, now: Now, zone: ServerZone, id: Text) -> ShownSet {
  claim if succeeds {
    result.id == id and is_up_to_date(result, db, user.id, access.own_set(db, user, id))
  }

  claim if succeeds {
    set = access.own_set(db, user, id)
    reader = caller(user, now, zone)
    asking = Film { dates: set.dates, set: (user.id, id) }
    obstacles.are_in_the_way(result.proposal.obstacles(), set.favorite_id, db, reader, asking)
  }

  own = OwnSet(db, user, id)
  (stock, viewer) = (lenses.listings(db), Viewer.in_query(user, now, zone))
  proposal = matching.proposal_for(db, stock, own.saved.favorite_id, own.film())
  shown(db, stock, own, obstacles.added_to(proposal, db, viewer, own.film()), viewer.today)
}

// `seen` has the focal lengths that the set is for, from wide to long. The page includes the
// favorite's, so that it's refused if the favorite no longer fills that. It returns the set's id.
export mutation save(
  user: User,
  edit db: State,
  edit tx: Tx,
  favorite_id: Text,
  camera: Sensor,
  seen: Seen<List<Pick>>,
  name: SetName,
  note: Note,
  dates: Dates? = none,
) -> Text {
  // It asks for what was chosen, and notes the current picks.
  claim if succeeds and user.id == tx.user_id {
    set = access.own_set(db, user, result)
    current = matching.proposal_for(old db, lenses.listings(old db), favorite_id, Film { dates })
    set == SavedSet { ..set, name, note, camera, favorite_id, dates }
      and asks_for_just(set, seen.value.map(it => it.focal_length), old db, Film { dates })
      and every noted in set.picks { noted.lens_id == lens_at(current, noted.focal_length) }
  }

  // Those that its owner saw are still the current ones.
  claim if succeeds {
    current = matching.proposal_for(old db, lenses.listings(old db), favorite_id, Film { dates })
    current.favorite.character is not none
      and every it in seen.value { it.lens_id == lens_at(current, it.focal_length) }
  }

  claim if succeeds { db.sets.differs_only_at(old db.sets, (tx.user_id, result)) }

  if access.own_set_ids(db, user).size >= max_sets_each {
    fail calls.invalid("You have {max_sets_each} sets. Delete one to save another.")
  }

  proposal = rated_proposal(db, favorite_id, Film { dates })
  chosen =
    FocalLengths.of(seen.value.map(it => it.focal_length)) else fail calls.invalid(outside_limits)
  seen.check_unchanged(
    proposal.picks_at(chosen),
    message: "The closest matches have just changed. Look them over, and save again.",
  )

  picks = proposal.picks_at(lengths_to_save(chosen, proposal, had: []))
  set = SavedSet { name, note, camera, favorite_id, picks, dates }

  // The proof is slow without these steps.
  prove identical(proposal, matching.proposal_for(db, lenses.listings(db), favorite_id, Film {
    dates,
  }))

  prove asks_for_just(set, chosen, db, Film { dates })
  prove every noted in set.picks { noted.lens_id == lens_at(proposal, noted.focal_length) }
  spec as_saved = set
  id = tx.new_id()
  put(edit db, tx, id, set)
  prove if user.id == tx.user_id { identical(access.own_set(db, user, id), as_saved) }
  id
}

export mutation update(
  user: User,
  edit db: State,
  edit tx: Tx,
  zone: ServerZone,
  id: Text,
  change: Edit<Plan>,
) -> Plan {
  claim if succeeds and user.id == tx.user_id {
    (was, set) = (access.own_set(old db, user, id), access.own_set(db, user, id))
    set.favorite_id == was.favorite_id and has_plan(set, result) and every noted in set.picks {
      if was.picks.any(it => it.focal_length == noted.focal_length) { was.picks.has(noted) }
    }
  }

  // It loses no focal length that its owner didn't drop.
  claim if succeeds and user.id == tx.user_id {
    typed = change.over(plan_of(access.own_set(old db, user, id)))
    set = access.own_set(db, user, id)
    if (old db).holds.row((user.id, id)) is none {
      asks_for_just(set, typed.focal_lengths, old db, film_of(user, id, typed.dates))
    } else {
      set.picks == access.own_set(old db, user, id).picks
    }
  }

  // The rest is saved as it was typed, and no other set changes.
  claim if succeeds {
    typed = change.over(plan_of(access.own_set(old db, user, id)))
    result == Plan { ..typed, focal_lengths: result.focal_lengths }
      and db.sets.differs_only_at(old db.sets, (tx.user_id, id))
  }

  // A hold moves with its set's dates, and keeps its lenses. No other hold changes.
  claim if succeeds {
    every key: SetKey {
      (was, now) = ((old db).holds.row(key), db.holds.row(key))
      now?.lenses == was?.lenses
        and now?.dates
          == if key == (tx.user_id, id) and was is not none { result.dates } else { was?.dates }
    }
  }

  saved = access.own_set(db, user, id)
  typed = change.over(plan_of(saved))
  picks = match db.holds.get((tx.user_id, id)) {
    none => picks_after_edit(db, saved, typed, film_of(user, id, typed.dates))
    some(hold) => {
      if typed.focal_lengths != plan_of(saved).focal_lengths {
        fail calls.invalid("A held set's focal lengths can't change. Release it first.")
      }

      holds.move(edit db, Viewer.in_mutation(tx, zone), (tx.user_id, id), hold, typed.dates)
      saved.picks
    }
  }

  Plan { name, note, camera, dates, .. } = typed
  edited = SavedSet { ..saved, name, note, camera, picks, dates }
  plan = plan_of(edited)
  spec as_edited = edited
  put(edit db, tx, id, edited)
  prove if user.id == tx.user_id { identical(access.own_set(db, user, id), as_edited) }
  plan
}

export mutation accept_changes(
  user: User,
  edit db: State,
  edit tx: Tx,
  id: Text,
  seen: Seen<List<Change>>,
) {
  // It clears all the changes, but only if its owner has seen them all.
  claim if succeeds and user.id == tx.user_id {
    (was, set) = (access.own_set(old db, user, id), access.own_set(db, user, id))
    current = matching.proposal_for(
      old db,
      lenses.listings(old db),
      was.favorite_id,
      film_of(user, id, was.dates),
    )
    are_the_changes(seen.value, old db, was, current) and is_caught_up(set, was, current)
  }

  claim if succeeds { db.sets.differs_only_at(old db.sets, (tx.user_id, id)) }

  saved = access.own_set(db, user, id)
  if db.holds.has((user.id, id)) {
    fail calls.invalid("This set is now held, so it has no changes.")
  }

  film = film_of(user, id, saved.dates)
  proposal = rated_proposal(db, saved.favorite_id, film)
  seen.check_unchanged(changes(db, saved, proposal))
  prove identical(proposal, matching.proposal_for(db, lenses.listings(db), saved.favorite_id, film))
  put(edit db, tx, id, caught_up(saved, proposal))
  prove if user.id == tx.user_id {
    identical(access.own_set(db, user, id), caught_up(saved, proposal))
  }
}

export mutation delete(user: User, edit db: State, edit tx: Tx, id: Text, seen: Seen<Plan>) {
  // That set goes, and its owner keeps the rest.
  claim if succeeds {
    db.sets.row((tx.user_id, id)) is none and db.sets.differs_only_at(old db.sets, (tx.user_id, id))
  }

  // Its hold goes with it, and no other does.
  claim if succeeds {
    db.holds.row((tx.user_id, id)) is none
      and db.holds.differs_only_at(old db.holds, (tx.user_id, id))
  }

  seen.check_unchanged(plan_of(access.own_set(db, user, id)))
  db.sets.remove((tx.user_id, id))
  db.holds.remove((tx.user_id, id))
  db.releases.remove((tx.user_id, id))
}

pub fn put(edit db: State, tx: Tx, id: Str, take set: SavedSet) {
  claim identical(db.sets.row((tx.user_id, id)), some(Private(tx.user_id, old set)))
  claim db.sets.differs_only_at(old db.sets, (tx.user_id, id))

  db.sets.put((tx.user_id, id), Private(tx.user_id, set))
}

pub fn film_of(user: User, id: Str, dates: Dates?) -> Film { Film { dates, set: (user.id, id) } }

pub fn rated_proposal(db: State, favorite_id: Str, film: Film) -> Proposal {
  proposal = matching.proposal_for(db, lenses.listings(db), favorite_id, film)
  if proposal.favorite.character is none {
    fail calls.invalid("Your favorite has no current ratings, so there's nothing to match yet.")
  }

  proposal
}

// The favorite can take a set outside the limits, by filling its only focal length or by leaving
// one of 101. So they don't stop an edit that leaves the set with the ones that it `had`.
pub fn lengths_to_save(
  chosen: [FocalLength],
  proposal: Proposal,
  had: [FocalLength],
) -> FocalLengths {
  filled = proposal.filled_in()
  asked = lens.asked_for(chosen, filled)
  if asked != had and not lens.is_within_limits(asked, filled) {
    fail calls.invalid(outside_limits)
  }

  FocalLengths.of(asked) else panic("they're in order, and within the limits or as they were")
}

// A focal length that stays keeps its noted pick, so that an edit doesn't hide a change.
fn picks_after_edit(db: State, saved: SavedSet, typed: Plan, film: Film) -> List<Pick> {
  proposal = matching.proposal_for(db, lenses.listings(db), saved.favorite_id, film)
  lengths = lengths_to_save(typed.focal_lengths, proposal, had: plan_of(saved).focal_lengths)
  lengths.map(length => {
    saved.picks.first_where(pick => pick.focal_length == length) else proposal.pick_at(length)
  })
}

fn caught_up(saved: SavedSet, proposal: Proposal) -> SavedSet {
  claim is_caught_up(result, saved, proposal)

  SavedSet { ..saved, picks: saved.picks.map(pick => proposal.pick_at(pick.focal_length)) }
}

fn plan_of(saved: SavedSet) -> Plan {
  focal_lengths = FocalLengths.of(saved.picks.map(pick => pick.focal_length))
    else panic("the picks were made from valid focal lengths")
  Plan {
    name: saved.name,
    note: saved.note,
    camera: saved.camera,
    focal_lengths,
    dates: saved.dates,
  }
}

fn shown_briefly(db: State, stock: [Listing], own: OwnSet, today: Date) -> ShownSet {
  proved require lenses.is_whole_stock(stock, db)
  claim if succeeds {
    result.id == own.id and is_up_to_date(result, db, own.owner_id, own.saved)
  }

  var proposal = matching.proposal_for(db, stock, own.saved.favorite_id, own.film())
  proposal.slots.retain(slot => own.saved.picks.any(it => it.focal_length == slot.focal_length))
  shown(db, stock, own, proposal, today)
}

fn shown(
  db: State,
  stock: [Listing],
  own: OwnSet,
  take proposal: Proposal,
  today: Date,
) -> ShownSet {
  proved require lenses.is_whole_stock(stock, db)
  proved require matching.is_right(proposal, db, own.saved.favorite_id, own.film())
  proved require every noted in own.saved.picks {
    matching.covers(proposal, db, noted.focal_length)
  }

  claim if succeeds {
    result.id == own.id and is_up_to_date(result, db, own.owner_id, own.saved)
  }

  key = own.key()
  hold = db.holds.get(key).map(it => shown_holds.for_owner(db, stock, key, it, proposal, today))
  ShownSet {
    id: own.id,
    plan: plan_of(own.saved),
    changes: if hold is none { changes(db, own.saved, proposal) } else { [] },
    hold,
    released_at: db.releases.get(key),
    proposal,
  }
}

// While the favorite is unrated, the picks aren't known, and so they haven't changed.
fn changes(db: State, saved: SavedSet, proposal: Proposal) -> List<Change> {
  claim if succeeds { are_the_changes(result, db, saved, proposal) }

  if proposal.favorite.character is none { return [] }
  saved.picks.filter_map(noted => {
    length = noted.focal_length
    current = proposal.pick_at(length)
    if current == noted { return none }
    Change { focal_length: length, was: details_of(db, noted), now: details_of(db, current) }
  })
}

fn details_of(db: State, pick: Pick) -> Details? { access.lens(db, try pick.lens_id).details }

// ## What the claims mean

// The set has the plan that was saved, the best picks that there are now, and how those differ from
// the ones that its owner last saw, unless it's held.
spec fn is_up_to_date(set: ShownSet, db: State, owner_id: Text, saved: SavedSet) -> Bool {
  film = Film { dates: saved.dates, set: (owner_id, set.id) }
  has_plan(saved, set.plan)
    and matching.is_right(set.proposal, db, saved.favorite_id, film)
    and (every noted in saved.picks { has_closest(set.proposal, db, film, noted.focal_length) })
    and if db.holds.row((owner_id, set.id)) is none {
      are_the_changes(set.changes, db, saved, set.proposal)
    } else {
      set.changes.is_empty()
    }
}

spec fn has_plan(saved: SavedSet, plan: Plan) -> Bool {
  (saved.name, saved.note, saved.camera, saved.dates)
      == (plan.name, plan.note, plan.camera, plan.dates)
    and saved.picks.map(noted => noted.focal_length) == plan.focal_lengths
}

// The film needs the focal lengths that were chosen, and the one that the favorite fills, whatever
// becomes of that lens later. The set asks for those and no others.
spec fn asks_for_just(set: SavedSet, chosen: [FocalLength], db: State, film: Film) -> Bool {
  db.lenses.row(set.favorite_id) is some(favorite) and every length: FocalLength {
    set.picks.map(noted => noted.focal_length).has(length)
      == (chosen.has(length)
        or (favorite.is_in_stock
          and not db.is_taken(set.favorite_id, film)
          and length == favorite.details.focal_length))
  }
}

spec fn has_closest(proposal: Proposal, db: State, film: Film, length: FocalLength) -> Bool {
  if proposal.favorite.character is some(look) and not matching.fills(proposal, length) {
    matching.is_closest(pick_in_slot(proposal, length), db, film, look, length)
  }
}

// Each pick that has changed is listed once, in order, with the lens that it was and the lens that
// it is. No other is listed.
spec fn are_the_changes(listed: [Change], db: State, saved: SavedSet, proposal: Proposal) -> Bool {
  listed == saved.picks.filter(noted => has_changed(noted, proposal)).map(noted => Change {
    focal_length: noted.focal_length,
    was: saved_details(db, noted.lens_id),
    now: saved_details(db, lens_at(proposal, noted.focal_length)),
  })
}

// Only the noted lenses differ from how the set was, and none of them is out of date.
spec fn is_caught_up(set: SavedSet, was: SavedSet, proposal: Proposal) -> Bool {
  set == SavedSet { ..was, picks: set.picks }
    and set.picks.map(noted => noted.focal_length) == was.picks.map(noted => noted.focal_length)
    and every noted in set.picks { not has_changed(noted, proposal) }
}

spec fn has_changed(noted: Pick, proposal: Proposal) -> Bool {
  proposal.favorite.character is not none and noted.lens_id != lens_at(proposal, noted.focal_length)
}

// The id of the lens that the film would be shot on at that focal length.
pub spec fn lens_at(proposal: Proposal, length: FocalLength) -> Text? {
  if matching.fills(proposal, length) { return proposal.favorite.id }
  pick_in_slot(proposal, length)?.id
}

spec fn pick_in_slot(proposal: Proposal, length: FocalLength) -> Match? {
  proposal.slots.first_where(slot => slot.focal_length == length)?.pick
}

spec fn saved_details(db: State, lens_id: Text?) -> Details? { db.lenses.row(try lens_id)?.details }
