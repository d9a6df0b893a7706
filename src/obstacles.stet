// Says which holds are in a film's way.
import zone
import ../share/held_lens { HeldLens }
import ../share/obstacle { Obstacle, obstacles_text }
import ../share/proposal { Proposal }
import ./access
import ./state { Film, Hold, SetKey, State }
import ./viewer { Viewer }

// Fills in the holds that take the favorite.
pub fn added_to(take proposal: Proposal, db: State, viewer: Viewer, film: Film) -> Proposal {
  proved require proposal.is_favorite_taken == db.is_taken(proposal.favorite.id, film)
  claim identical(result.with_obstacles([]), (old proposal).with_obstacles([]))
  claim are_in_the_way(result.obstacles(), (old proposal).favorite.id, db, viewer, film)

  if not proposal.is_favorite_taken { return proposal.with_obstacles([]) }
  in_the_way = on_lens(proposal.favorite.id, db.rivals_of(film), db, viewer, film)
  proposal.with_obstacles(in_the_way)
}

// Says why the film can't have those lenses, with a line for each.
pub fn refusal(taken: [HeldLens], db: State, viewer: Viewer, film: Film) -> Text {
  rivals = db.rivals_of(film)
  lines = taken.map(held => {
    in_the_way = on_lens(held.lens_id, rivals, db, viewer, film)
    holds = obstacles_text(in_the_way, day => zone.format("%b %-d, %Y", day.start_of_day()))
    "{access.lens(db, held.lens_id).details.name()}, {holds}."
  })

  "Held for another film on those days:\n{lines.join("\n")}"
}

// Gives the earliest first. The caller finds the film's rivals, so that one list can serve many
// lenses.
pub fn on_lens(
  lens_id: Text,
  rivals: [(SetKey, Hold)],
  db: State,
  viewer: Viewer,
  film: Film,
) -> List<Obstacle> {
  proved require db.are_rivals(rivals, film)
  claim are_in_the_way(result, lens_id, db, viewer, film)

  rows = holds_on(lens_id, rivals)
  listed = rows.map(((key, hold)) => Obstacle {
    holder: access.holder(db, viewer, key.0, hold),
    dates: hold.dates,
  })

  prove every i in 0..rows.size {
    in_the_way_at(rows[i].0, lens_id, db, viewer, film) == listed[i]
  }

  listed
}

// This isn't given the State, so that privacy.stet can tell that the order depends on no secret.
pub fn holds_on(lens_id: Text, rows: [(SetKey, Hold)]) -> List<(SetKey, Hold)> {
  rows
    .filter(((_, hold)) => hold.has(lens_id))
    .sorted_by(((_, hold)) => hold.dates.first.day_number())
}

// ## What the claims mean

// They've been looked up. It lists each hold that's in the way and no other, with its whole dates,
// earliest first.
pub spec fn are_in_the_way(
  found: List<Obstacle>?,
  lens_id: Text,
  db: State,
  viewer: Viewer,
  film: Film,
) -> Bool {
  listed = found else return false
  (every it in listed {
    any key: SetKey { in_the_way_at(key, lens_id, db, viewer, film) == it }
  })
    and (every key: SetKey {
      if in_the_way_at(key, lens_id, db, viewer, film) is some(it) { listed.has(it) }
    })
    and every i in 1..listed.size {
      listed[i - 1].dates.first.day_number() <= listed[i].dates.first.day_number()
    }
}

// That set's hold, if it isn't the film's own and has the lens on one of the film's days. If they
// share any day, they share the later of their first days.
spec fn in_the_way_at(
  key: SetKey,
  lens_id: Text,
  db: State,
  viewer: Viewer,
  film: Film,
) -> Obstacle? {
  (hold, asked) = (try db.holds.row(key), try film.dates)
  day = max(hold.dates.first.day_number(), asked.first.day_number())
  is_shared = hold.dates.include(day) and asked.include(day)
  if key == film.set or not hold.has(lens_id) or not is_shared { return none }
  Obstacle { holder: access.holder(db, viewer, key.0, hold), dates: hold.dates }
}
