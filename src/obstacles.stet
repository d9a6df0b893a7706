// Says which holds are in a film's way.
import ../share/obstacle { Obstacle }
import ./access { Viewer }
import ./matching { Proposal }
import ./state { Film, Hold, SetKey, State }

pub fn added_to(take proposal: Proposal, db: State, viewer: Viewer, film: Film) -> Proposal {
  if not proposal.is_favorite_taken { return proposal }
  in_the_way = on_lens(proposal.favorite.id, db.rivals_of(film), db, viewer)
  Proposal { ..proposal, in_the_way }
}

// Gives the earliest first. The caller finds the film's rivals, so that one list can serve many
// lenses.
pub fn on_lens(
  lens_id: Text,
  rivals: [(SetKey, Hold)],
  db: State,
  viewer: Viewer,
) -> List<Obstacle> {
  rivals
    .filter(((_, hold)) => hold.has(lens_id))
    .map(((key, hold)) => Obstacle {
      holder: access.holder(db, viewer, key.0, hold),
      dates: hold.dates,
    })
    .sorted_by(it => it.dates.first.day_number())
}
