// What the owner of a set does to have its lenses promised to their film. shown_holds.stet has
// what they're then shown.
import calls { Seen }
import server/backend { ServerZone, Tx, User }
import ../share/held_lens { HeldLens }
import ../share/lens { FocalLength, millimeters }
import ../share/pick { Pick }
import ../share/shoot { Dates }
import ./access
import ./obstacles
import ./sets
import ./shown_holds { Terms, terms_of }
import ./state { Film, Hold, SavedSet, SetKey, State }
import ./viewer { Viewer }

// What its owner sees at one of a hold's focal lengths.
pub data Swap { old_id: Text, new_id: Text? }

const max_unfinished_each = 5

// Holds all of a set's picks, which include the favorite if it fills its focal length.
export mutation place(
  user: User,
  edit db: State,
  edit tx: Tx,
  zone: ServerZone,
  id: Text,
  seen: Seen<Terms>,
) {
  // It holds just what its owner saw, which are the current picks, and no other hold changes.
  claim if succeeds {
    was = access.own_set(old db, user, id)
    current = sets.rated_proposal(old db, was.favorite_id, sets.film_of(user, id, was.dates))
    seen.value.dates == was.dates
      and every it in seen.value.picks { it.lens_id == sets.lens_at(current, it.focal_length) }
  }

  claim if succeeds { db.holds.row((tx.user_id, id)).map(terms_of) == seen.value }
  claim if succeeds { db.holds.differs_only_at(old db.holds, (tx.user_id, id)) }

  saved = access.own_set(db, user, id)
  if db.holds.has((user.id, id)) { fail calls.invalid("This set is already held.") }
  dates = saved.dates else fail calls.invalid(needs_dates)
  proposal = sets.rated_proposal(db, saved.favorite_id, sets.film_of(user, id, dates))
  had = saved.picks.map(noted => noted.focal_length)
  picks = proposal.picks_at(sets.lengths_to_save(had, proposal, had: had))
  seen.check_unchanged(
    Terms { dates, picks },
    message: "The picks or the dates have just changed. Look them over, and try again.",
  )

  hold = Hold { id: tx.new_id(), dates, lenses: picks.map(pick => to_hold(pick)) }
  prove terms_of(hold) == seen.value
  put(edit db, Viewer.in_mutation(tx, zone), (tx.user_id, id), hold)
  sets.put(edit db, tx, id, SavedSet { ..saved, picks })
  db.releases.remove((tx.user_id, id))
}

// Replaces the flagged lens at that focal length with the one that its owner was offered.
export mutation swap(
  user: User,
  edit db: State,
  edit tx: Tx,
  zone: ServerZone,
  id: Text,
  focal_length: FocalLength,
  seen: Seen<Swap>,
) {
  // It changes just the lens that its owner saw, to the one that they saw.
  claim if succeeds and user.id == tx.user_id {
    (old db).holds.row((user.id, id)) is some(was)
      and db.holds.row((user.id, id)) is some(now)
      and now.dates == was.dates
      and now.lenses.size == was.lenses.size
      and every i in 0..was.lenses.size {
        (from, to) = (was.lenses[i], now.lenses[i])
        is_swapped = from == HeldLens { focal_length, lens_id: seen.value.old_id }
        if is_swapped {
          to.focal_length == focal_length and to.lens_id == seen.value.new_id
        } else {
          to == from
        }
      }
  }

  claim if succeeds { db.holds.differs_only_at(old db.holds, (tx.user_id, id)) }

  (saved, hold) = (access.own_set(db, user, id), access.own_hold(db, user, id))
  owner = Viewer.in_mutation(tx, zone)
  proposal = sets.rated_proposal(db, saved.favorite_id, sets.film_of(user, id, saved.dates))
  held = hold.lenses.first_where(it => it.focal_length == focal_length)
    else fail calls.invalid(not_on_offer)
  shown = shown_holds.held_place(db, held, proposal, none, hold.is_finished(owner.today))
  offer = shown.replacement else fail calls.invalid(not_on_offer)
  seen.check_unchanged(Swap { old_id: held.lens_id, new_id: offer.id }, message: not_on_offer)

  swapped = hold.lenses.map(it => if it == held {
    HeldLens { focal_length, lens_id: offer.id }
  } else {
    it
  })

  put(edit db, owner, (tx.user_id, id), Hold { ..hold, lenses: swapped })
  sets.put(edit db, tx, id, SavedSet { ..saved, picks: swapped.map(it => it.as_pick()) })
}

// The set still notes the lenses that it held, so it lists each pick that differs from them.
export mutation release(user: User, edit db: State, edit tx: Tx, id: Text, seen: Seen<Terms>) {
  claim if succeeds {
    db.holds.row((tx.user_id, id)) is none
      and db.holds.differs_only_at(old db.holds, (tx.user_id, id))
  }

  seen.check_unchanged(terms_of(access.own_hold(db, user, id)))
  db.holds.remove((tx.user_id, id))
}

// Clears the notice that a manager released the set. `seen` is when they did.
export mutation accept_release(
  user: User,
  edit db: State,
  edit tx: Tx,
  id: Text,
  seen: Seen<Moment>,
) {
  _ = access.own_set(db, user, id)
  seen.check_unchanged(db.releases.get((tx.user_id, id)) else return)
  db.releases.remove((tx.user_id, id))
}

// A hold follows its set's dates when those are edited.
pub fn move(edit db: State, owner: Viewer, key: SetKey, hold: Hold, typed: Dates?) {
  dates = typed else fail calls.invalid(needs_dates)
  if dates != hold.dates { put(edit db, owner, key, Hold { ..hold, dates }) }
}

const needs_dates = "A set needs its first and last day to be held."
const not_on_offer = "That replacement is no longer on offer."

// Every hold that's made or changed has to pass these tests.
fn put(edit db: State, owner: Viewer, key: SetKey, take hold: Hold) {
  claim if succeeds {
    identical(db.holds.row(key), some(old hold)) and db.holds.differs_only_at(old db.holds, key)
  }

  claim identical(db, State { ..old db, holds: db.holds })
  claim if succeeds { db.is_free(key, old hold) }

  if hold.is_finished(owner.today) { fail calls.invalid("The last day has passed.") }
  others = db.holds.all()
    .under(key.0)
    .to_list()
    .count(((at, other)) => at != key and not other.is_finished(owner.today))
  if others >= max_unfinished_each {
    fail calls.invalid(
      "You have {max_unfinished_each} unfinished holds. Release one to hold another."
    )
  }

  taken = db.clashes(key, hold)
  if not taken.is_empty() {
    fail calls.invalid(obstacles.refusal(taken, db, owner, Film { dates: hold.dates, set: key }))
  }

  prove db.is_free(key, hold)
  db.holds.put(key, hold)
}

fn to_hold(pick: Pick) -> HeldLens {
  claim if succeeds { result.as_pick() == pick }

  HeldLens.of(pick)
    else fail calls.invalid("There's no lens to hold for {millimeters(pick.focal_length)}.")
}
