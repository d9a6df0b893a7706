// Someone who is being told about holds. What they may be told depends on their role, and on which
// holds are finished today.
import time { Date }
import server/backend { ServerZone, Tx, User }

// `role` is their rank.
pub data Viewer { id: Text, role: Int, today: Date }

pub fn Viewer.in_query(user: User, now: Moment, zone: ServerZone) -> Viewer {
  Viewer { id: user.id, role: user.role, today: day_of(now, zone) }
}

// A mutation goes by its Tx, which is what `State.rules` sees.
pub fn Viewer.in_mutation(tx: Tx, zone: ServerZone) -> Viewer {
  Viewer { id: tx.user_id, role: tx.role, today: day_of(tx.now, zone) }
}

// The date at the rental house.
pub fn day_of(now: Moment, zone: ServerZone) -> Date { zone.to_local(now).date }

// ## What the claims mean

// The person who made the call, on the day that they made it.
pub spec fn caller(user: User, now: Moment, zone: ServerZone) -> Viewer {
  Viewer { id: user.id, role: user.role, today: zone.to_local(now).date }
}
