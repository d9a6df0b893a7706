// Says which holds are in a film's way.
import zone
import ../share/obstacle { Obstacle, obstacles_text }
import ./access { Viewer }
import ./matching { Proposal }
import ./state { Film, HeldLens, Hold, SetKey, State }

pub fn added_to(take proposal: Proposal, db: State, viewer: Viewer, film: Film) -> Proposal {
  if not proposal.is_favorite_taken { return proposal }
  in_the_way = on_lens(proposal.favorite.id, db.rivals_of(film), db, viewer)
  Proposal { ..proposal, in_the_way }
}

// Says why the film can't have those lenses, with a line for each.
pub fn refusal(taken: [HeldLens], db: State, viewer: Viewer, film: Film) -> Text {
  rivals = db.rivals_of(film)
  lines = taken.map(held => {
    in_the_way = on_lens(held.lens_id, rivals, db, viewer)
    holds = obstacles_text(in_the_way, day => zone.format("%b %-d, %Y", day.start_of_day()))
    "{access.lens(db, held.lens_id).details.name()}, {holds}."
  })

  "Held for another film on those days:\n{lines.join("\n")}"
}

// Gives the earliest first. The caller finds the film's rivals, so that one list can serve many
// lenses.
fn on_lens(lens_id: Text, rivals: [(SetKey, Hold)], db: State, viewer: Viewer) -> List<Obstacle> {
  rivals
    .filter(((_, hold)) => hold.has(lens_id))
    .map(((key, hold)) => Obstacle {
      holder: access.holder(db, viewer, key.0, hold),
      dates: hold.dates,
    })
    .sorted_by(it => it.dates.first.day_number())
}
