// What people see of the holds on sets that aren't theirs. None of it comes from a saved set.
import calls { Seen }
import time { Date }
import server/backend { Now, ServerZone, Tx, User }
import ../share/held_lens { ShownLens }
import ../share/shoot { Dates }
import ./access
import ./account
import ./holds
import ./shown_holds { Terms, terms_of }
import ./state { State }
import ./viewer { day_of }

pub data DeskHold { key id: Text, owner: Text, dates: Dates, lenses: List<ShownLens> }

// Gives the unfinished holds, earliest first.
export query list(user: User, db: State, now: Now, zone: ServerZone) -> List<DeskHold> {
  access.require_allowed(user, :see_holds)
  unfinished(db, day_of(now, zone)).sorted_by(it => it.dates.first)
}

pub fn unfinished(db: State, today: Date) -> List<DeskHold> {
  db.holds_from(today).map(((key, hold)) => DeskHold {
    id: hold.id,
    owner: account.name_of(db, key.0),
    dates: hold.dates,
    lenses: shown_holds.shown_lenses(db, hold),
  })
}

// The dates of a lens's unfinished holds, earliest first. Everyone may see these.
export query dates_of(
  _user: User,
  db: State,
  now: Now,
  zone: ServerZone,
  lens_id: Text,
) -> List<Dates> {
  db.holds_from(day_of(now, zone))
    .filter(((_, hold)) => hold.has(lens_id))
    .map(((_, hold)) => hold.dates)
}

// `id` is the hold's own.
export mutation release(
  edit db: State,
  edit tx: Tx,
  zone: ServerZone,
  id: Text,
  seen: Seen<Terms>,
) {
  access.permit(tx, :release_holds)
  (key, hold) = db.holds_from(day_of(tx.now, zone)).first_where(((_, it)) => it.id == id)
    else fail calls.not_found("That hold has been released, or is finished.")
  seen.check_unchanged(terms_of(hold))
  db.holds.remove(key)
  db.releases.put(key, tx.now)
}
