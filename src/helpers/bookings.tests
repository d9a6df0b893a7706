// Matches, saves and holds sets by calling the server, with no page. A helper whose name ends in
// `_call` only makes the call, for a client to send. Most are for a set with a 35 and a 50.
import calls { Edit, ExportCall, Seen }
import server/scenarios { TestClient }
import ../../share/lens { FocalLength, FocalLengths }
import ../../share/pick { Pick }
import ../../share/shoot { Dates }
import ../holds { Swap }
import ../matching
import ../sets { Plan }
import ../shown_holds { Terms }

// What a page would have shown at those focal lengths.
pub fn seen_picks(lengths: [FocalLength], lens_ids: [Text?]) -> Seen<List<Pick>> {
  Seen.of(List.filled_by(lengths.size, i => Pick {
    focal_length: lengths[i],
    lens_id: lens_ids[i],
  }))
}

// What a page would show of a set with a 35 and a 50.
pub fn seen_terms(dates: Dates?, at_35: Text?, at_50: Text?) -> Seen<Terms> {
  Seen.of(Terms { dates, picks: seen_picks([35, 50], [at_35, at_50]).value })
}

// The serial numbers that a new match around that 50 mm would get, from wide to long.
pub fn matched(client: TestClient, favorite: Str, dates: Dates?) -> List<Text> {
  shown = client.send(Server.matching.propose(favorite, dates))
  picks = shown.slots.filter_map(slot => slot.pick).map(pick => Text(pick.details.serial))
  if shown.is_favorite_taken { picks } else { picks + [Text(shown.favorite.details.serial)] }
}

// Saves a set whose picks have to be those two, and returns its id.
pub fn save_set(
  owner: TestClient,
  favorite: Str,
  dates: Dates,
  at_35: Text?,
  at_50: Text?,
) -> Text {
  owner.send(
    Server.sets.save(favorite, :super_35, seen_picks([35, 50], [at_35, at_50]), "Dune", "", dates)
  )
}

// Saves such a set and holds it.
pub fn save_held_set(
  owner: TestClient,
  favorite: Str,
  dates: Dates,
  at_35: Text,
  at_50: Text,
) -> Text {
  id = save_set(owner, favorite, dates, at_35, at_50)
  owner.send(hold_call(id, dates, at_35, at_50))
  id
}

pub fn hold_call(id: Str, dates: Dates?, at_35: Text?, at_50: Text?) -> ExportCall<()> {
  Server.holds.place(id, seen_terms(dates, at_35, at_50))
}

pub fn swap_call(id: Str, length: FocalLength, old_id: Str, new_id: Text) -> ExportCall<()> {
  Server.holds.swap(id, length, Seen.of(Swap { old_id, new_id }))
}

// Edits a set's dates, which moves its hold if it has one.
pub fn move_to(owner: TestClient, id: Str, dates: Dates?) {
  was = owner.send(Server.sets.one(id)).plan
  _ = owner.send(Server.sets.update(id, Edit.of(was, Plan { ..was, dates })))
}

// Edits a set's focal lengths, and returns those that it then asks for.
pub fn ask_for(owner: TestClient, id: Str, focal_lengths: FocalLengths) -> FocalLengths {
  was = owner.send(Server.sets.one(id)).plan
  owner.send(Server.sets.update(id, Edit.of(was, Plan { ..was, focal_lengths }))).focal_lengths
}

// A set's changed picks by their serial numbers, as in "C to D".
pub fn changes_in(owner: TestClient, id: Str) -> List<Text> {
  owner.send(Server.sets.one(id)).changes
    .map(it => "{it.was?.serial else "none"} to {it.now?.serial else "none"}")
}

// The message that refuses a move, with a line for each lens that's taken.
pub fn refused_move(lines: [Text]) -> Text {
  "Held for another film on those days:\n{lines.join("\n")}"
}
