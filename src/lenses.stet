// The rental house's stock of lenses.
import calls { Edit }
import unicode
import server/backend { Tx, User }
import ../share/character { Character }
import ../share/lens { Details, FocalLength, Serial, Series, TStop }
import ../share/listing { Listing }
import ./access
import ./state { Lens, State }

// One lens of a series that's being added.
pub data Barrel { focal_length: FocalLength, t_stop: TStop, serial: Serial }

pub type Barrels = List<Barrel> where 1 <= it.size <= 40, "Add from 1 to 40 lenses at a time."

pub fn listing(db: State, id: Str) -> Listing {
  claim succeeds == (db.lenses.row(id) is not none)
  claim if succeeds { result.id == id and is_as_saved(result, db) }

  saved = access.lens(db, id)
  scores = db.current_scores(id)
  Listing {
    id,
    details: saved.details,
    is_in_stock: saved.is_in_stock,
    character: character.from_ratings(scores),

    // They're saved in the order of their technicians, which would say who gave which.
    ratings: scores.sorted_by(it => (it.warmth, it.contrast, it.softness)),
    serviced_at: db.services.get((id, db.period_of(id)))?.serviced_at,
  }
}

// Gives every lens, in the order that they were added.
pub fn listings(db: State) -> List<Listing> {
  claim succeeds and is_whole_stock(result, db)
  claim succeeds and result.map(it => it.id) == db.lenses.entries().map(((id, _)) => id)

  db.lenses.all().keys().map(id => listing(db, id))
}

export query list(_user: User, db: State) -> List<Listing> {
  claim succeeds and is_whole_stock(result, db)

  listings(db)
}

export query one(_user: User, db: State, id: Text) -> Listing {
  claim succeeds == (db.lenses.row(id) is not none)
  claim if succeeds { result.id == id and is_as_saved(result, db) }

  listing(db, id)
}

// For the form that adds lenses, so that a series is always spelled the same way.
export query series_names(user: User, db: State) -> List<Text> {
  access.require_allowed(user, :keep_stock)
  var names = Set<Text>()
  for row in db.lenses.all() { names.add(row.value().details.series) }
  names.into_list().sorted()
}

// Lenses are usually bought as a series, so this adds several, or else none. It returns their ids.
export mutation add(edit db: State, edit tx: Tx, series: Series, barrels: Barrels) -> List<Text> {
  claim if succeeds {
    are_added(result, series, barrels, db) and keeps_lenses(db, old db)
  }

  access.permit(tx, :keep_stock)
  var ids = List<Text>()
  for row, barrel in barrels {
    invariant are_added(ids, series, barrels[..row], db) and keeps_lenses(db, old db)

    Barrel { focal_length, t_stop, serial } = barrel
    details = trimmed(Details { series, focal_length, t_stop, serial })
    id = tx.new_id()
    check_serial_is_free(db, id, details, field: "barrels[{row}].serial")
    db.lenses.insert(id, Lens { details })
    ids.push(id)
  }

  ids
}

export mutation correct(edit db: State, edit tx: Tx, id: Text, change: Edit<Details>) -> Details {
  // It's saved as it was typed, and doesn't put the lens back in stock.
  claim if succeeds {
    (old db).lenses.row(id) is some(was)
      and is_as_typed(result, change.over(was.details))
      and db.lenses.row(id) == Lens { ..was, details: result }
  }

  claim if succeeds { changes_only_lens(db, old db, id) }

  access.permit(tx, :keep_stock)
  saved = access.lens(db, id)
  details = trimmed(change.over(saved.details))
  check_serial_is_free(db, id, details)
  db.lenses.put(id, Lens { ..saved, details })
  details
}

export mutation set_in_stock(edit db: State, edit tx: Tx, id: Text, is_in_stock: Bool) {
  claim if succeeds {
    (old db).lenses.row(id) is some(was) and db.lenses.row(id) == Lens { ..was, is_in_stock }
  }

  claim if succeeds { changes_only_lens(db, old db, id) }

  access.permit(tx, :keep_stock)
  db.lenses.put(id, Lens { ..access.lens(db, id), is_in_stock })
}

fn trimmed(details: Details) -> Details {
  series = Series.of(unicode.trim(details.series)) else fail calls.invalid("Enter a series.")
  serial = Serial.of(unicode.trim(details.serial)) else fail calls.invalid("Enter a serial number.")
  Details { ..details, series, serial }
}

fn check_serial_is_free(db: State, id: Str, details: Details, field: Str? = none) {
  (owner_id, owner) = db.lenses.find(it => it.engraving, state.engraving(details)) else return
  if owner_id != id {
    fail calls.invalid("The {owner.details.title()} has that serial number.", field: field)
  }
}

// ## What the claims mean

// The middle of the lens's current ratings, or none if it has none.
pub spec fn character_of(db: State, id: Str) -> Character? {
  character.from_ratings(db.current_scores(id))
}

pub spec fn is_as_saved(shown: Listing, db: State) -> Bool {
  db.lenses.row(shown.id) == Lens { details: shown.details, is_in_stock: shown.is_in_stock }
    and is_permutation(shown.ratings, db.current_scores(shown.id))
    and shown.character == character_of(db, shown.id)
}

// No saved lens is left out, and none is made up.
pub spec fn is_whole_stock(stock: [Listing], db: State) -> Bool {
  (every shown in stock { is_as_saved(shown, db) }) and every id, _ in db.lenses.contents() {
    any shown in stock { shown.id == id }
  }
}

spec fn is_as_typed(saved: Details, typed: Details) -> Bool {
  saved.series == unicode.trim(typed.series)
    and saved.serial == unicode.trim(typed.serial)
    and (saved.focal_length, saved.t_stop) == (typed.focal_length, typed.t_stop)
}

// Each barrel is in stock under its id, as it was typed.
spec fn are_added(ids: [Text], series: Series, barrels: [Barrel], db: State) -> Bool {
  ids.size == barrels.size and every i in 0..ids.size {
    Barrel { focal_length, t_stop, serial } = barrels[i]
    db.lenses.row(ids[i]) is some(saved)
      and saved.is_in_stock
      and is_as_typed(saved.details, Details { series, focal_length, t_stop, serial })
  }
}

// The lenses that were there are as they were, and so are their ratings.
spec fn keeps_lenses(db: State, was: State) -> Bool {
  (every id: Text {
    if was.lenses.row(id) is some(saved) { db.lenses.row(id) == saved }
  })
    and identical(db.ratings, was.ratings)
    and identical(db.services, was.services)
}

// No other lens changes, and no rating is lost or retired.
spec fn changes_only_lens(db: State, was: State, id: Text) -> Bool {
  db.lenses.differs_only_at(was.lenses, id)
    and identical(db.ratings, was.ratings)
    and identical(db.services, was.services)
}
