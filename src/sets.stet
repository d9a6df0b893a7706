// The sets that people save for their films. A set's picks are worked out afresh whenever it's
// shown, so it can never offer a lens that has since been serviced or sold.
import calls { Edit, Seen }
import server/backend { Tx, User }
import server/private_rows { Private }
import ../share/lens { Details, FocalLength, FocalLengths }
import ../share/sensor { Sensor }
import ./access
import ./lenses { Listing }
import ./matching { Proposal }
import ./state { Note, NotedPick, SavedSet, SetName, State }

// The parts of a set that its owner can edit.
pub data Plan { name: SetName, note: Note, camera: Sensor, focal_lengths: FocalLengths }

// A pick that's no longer the one that the set's owner last saw.
pub data Change { key focal_length: FocalLength, was: Details?, now: Details? }

pub data ShownSet { key id: Text, plan: Plan, proposal: Proposal, changes: List<Change> }

const max_sets_each = 100

// Gives the newest first. To keep the list small, each has only the slots that it uses.
export query mine(user: User, db: State) -> List<ShownSet> {
  stock = lenses.listings(db)
  access.own_set_ids(db, user).reversed().map(id => {
    var set = shown(db, stock, id, access.own_set(db, user, id))
    set.proposal.slots.retain(slot => set.plan.focal_lengths.has(slot.focal_length))
    set
  })
}

export query one(user: User, db: State, id: Text) -> ShownSet {
  shown(db, lenses.listings(db), id, access.own_set(db, user, id))
}

// `shown_picks` has the id of the pick that was on the screen at each focal length, or none if
// there was no match. It returns the set's id.
export mutation save(
  user: User,
  edit db: State,
  edit tx: Tx,
  favorite_id: Text,
  focal_lengths: FocalLengths,
  camera: Sensor,
  shown_picks: List<Text?>,
  name: SetName,
  note: Note,
) -> Text {
  if access.own_set_ids(db, user).size >= max_sets_each {
    fail calls.invalid("You have {max_sets_each} sets. Delete one to save another.")
  }

  proposal = rated_proposal(db, favorite_id)
  picks = focal_lengths.map(length => note_pick(proposal, length))
  if picks.map(pick => pick.lens_id) != shown_picks {
    fail calls.invalid("The closest matches have just changed. Look them over, and save again.")
  }

  id = tx.new_id()
  put(edit db, tx, id, SavedSet { name, note, camera, favorite_id, picks })
  id
}

// A focal length that stays keeps its noted pick, so that an edit doesn't hide a change.
export mutation update(
  user: User,
  edit db: State,
  edit tx: Tx,
  id: Text,
  change: Edit<Plan>,
) -> Plan {
  saved = access.own_set(db, user, id)
  plan = change.over(plan_of(saved))
  proposal = matching.proposal_for(db, lenses.listings(db), saved.favorite_id)
  picks = plan.focal_lengths.map(length => {
    saved.picks.first_where(pick => pick.focal_length == length) else note_pick(proposal, length)
  })

  put(edit db, tx, id, SavedSet {
    ..saved,
    name: plan.name,
    note: plan.note,
    camera: plan.camera,
    picks,
  })

  plan
}

export mutation accept_changes(
  user: User,
  edit db: State,
  edit tx: Tx,
  id: Text,
  seen: Seen<List<Change>>,
) {
  saved = access.own_set(db, user, id)
  proposal = rated_proposal(db, saved.favorite_id)
  seen.check_unchanged(changes(db, saved, proposal))
  picks = saved.picks.map(pick => note_pick(proposal, pick.focal_length))
  put(edit db, tx, id, SavedSet { ..saved, picks })
}

export mutation delete(user: User, edit db: State, edit tx: Tx, id: Text, seen: Seen<Plan>) {
  seen.check_unchanged(plan_of(access.own_set(db, user, id)))
  db.sets.remove((tx.user_id, id))
}

fn put(edit db: State, tx: Tx, id: Str, take set: SavedSet) {
  db.sets.put((tx.user_id, id), Private(tx.user_id, set))
}

fn rated_proposal(db: State, favorite_id: Str) -> Proposal {
  proposal = matching.proposal_for(db, lenses.listings(db), favorite_id)
  if proposal.favorite.character is none {
    fail calls.invalid("Your favorite has no current ratings, so there's nothing to match yet.")
  }

  proposal
}

fn note_pick(proposal: Proposal, focal_length: FocalLength) -> NotedPick {
  slot = proposal.slots.first_where(it => it.focal_length == focal_length)
  NotedPick { focal_length, lens_id: slot?.pick?.id }
}

fn plan_of(saved: SavedSet) -> Plan {
  focal_lengths = FocalLengths.of(saved.picks.map(pick => pick.focal_length))
    else panic("the picks were made from valid focal lengths")
  Plan { name: saved.name, note: saved.note, camera: saved.camera, focal_lengths }
}

fn shown(db: State, stock: [Listing], id: Str, saved: SavedSet) -> ShownSet {
  proved require lenses.is_whole_stock(stock, db)

  proposal = matching.proposal_for(db, stock, saved.favorite_id)
  ShownSet { id, plan: plan_of(saved), changes: changes(db, saved, proposal), proposal }
}

// While the favorite is unrated, the picks aren't known, and so they haven't changed.
fn changes(db: State, saved: SavedSet, proposal: Proposal) -> List<Change> {
  favorite = proposal.favorite
  if favorite.character is none { return [] }
  saved.picks.filter_map(noted => {
    length = noted.focal_length
    current = note_pick(proposal, length)
    is_favorites_own = favorite.is_in_stock and length == favorite.details.focal_length
    if current == noted or is_favorites_own { return none }
    Change { focal_length: length, was: details_of(db, noted), now: details_of(db, current) }
  })
}

fn details_of(db: State, pick: NotedPick) -> Details? { access.lens(db, try pick.lens_id).details }
