// Matches, saves and holds sets by calling the server, with no page.
import calls { Edit, ExportCall, Seen }
import server/scenarios { TestClient }
import ../../share/lens { FocalLength, FocalLengths }
import ../../share/shoot { Dates }
import ../holds { Swap, Terms }
import ../matching
import ../sets { Plan, ShownPick }

// What a page would have shown at those focal lengths.
pub fn seeing(lengths: [FocalLength], lens_ids: [Text?]) -> Seen<List<ShownPick>> {
  Seen.of(List.filled_by(lengths.size, i => ShownPick {
    focal_length: lengths[i],
    lens_id: lens_ids[i],
  }))
}

// What a page would show of a set with a 35 and a 50.
pub fn terms(dates: Dates?, at_35: Text?, at_50: Text?) -> Seen<Terms> {
  Seen.of(Terms { dates, picks: seeing([35, 50], [at_35, at_50]).value })
}

// The serial numbers that a new match around that 50 mm would get, from wide to long.
pub fn matched(client: TestClient, favorite: Str, dates: Dates?) -> List<Text> {
  shown = client.send(Server.matching.propose(favorite, dates))
  picks = shown.slots.filter_map(slot => slot.pick).map(pick => Text(pick.details.serial))
  if shown.is_favorite_taken { picks } else { picks + [Text(shown.favorite.details.serial)] }
}

// Saves a set whose picks have to be those two, and returns its id.
pub fn saved(owner: TestClient, favorite: Str, dates: Dates, at_35: Text?, at_50: Text?) -> Text {
  owner.send(
    Server.sets.save(favorite, :super_35, seeing([35, 50], [at_35, at_50]), "Dune", "", dates)
  )
}

pub fn held(owner: TestClient, favorite: Str, dates: Dates, at_35: Text, at_50: Text) -> Text {
  id = saved(owner, favorite, dates, at_35, at_50)
  owner.send(holding(id, dates, at_35, at_50))
  id
}

pub fn holding(id: Str, dates: Dates?, at_35: Text?, at_50: Text?) -> ExportCall<()> {
  Server.holds.place(id, terms(dates, at_35, at_50))
}

pub fn swapping(id: Str, length: FocalLength, old_id: Str, new_id: Text) -> ExportCall<()> {
  Server.holds.swap(id, length, Seen.of(Swap { old_id, new_id }))
}

pub fn move_to(owner: TestClient, id: Str, dates: Dates?) {
  was = owner.send(Server.sets.one(id)).plan
  _ = owner.send(Server.sets.update(id, Edit.of(was, Plan { ..was, dates })))
}

// Edits a set's focal lengths, and returns those that it then asks for.
pub fn ask_for(owner: TestClient, id: Str, focal_lengths: FocalLengths) -> FocalLengths {
  was = owner.send(Server.sets.one(id)).plan
  owner.send(Server.sets.update(id, Edit.of(was, Plan { ..was, focal_lengths }))).focal_lengths
}

pub fn changes_in(owner: TestClient, id: Str) -> List<Text> {
  owner.send(Server.sets.one(id)).changes
    .map(it => "{it.was?.serial else "none"} to {it.now?.serial else "none"}")
}

pub fn refused(lines: [Text]) -> Text { "Held for another film on those days:\n{lines.join("\n")}" }
