// Adds lenses, corrects them and rates them.
import calls { Edit, ExportCall, Seen }
import test_tabs { BrowserTab, css }
import server/scenarios { TestClient }
import ../../share/character { Score, Scores }
import ../../share/lens { Details, FocalLength, Serial }
import ../lenses { Barrel }
import ../people
import ../state { Note }
import ../workshop { Findings }

// Adds a Cooke T2, and returns its id.
pub fn add_lens(keeper: TestClient, focal_length: FocalLength, serial: Serial) -> Text {
  barrel = Barrel { focal_length, t_stop: 2, serial }
  copy keeper.send(Server.lenses.add("Cooke", [barrel]))[0]
}

// Fills in a row of the form that adds lenses. They count from 1, as they do on the screen.
pub fn type_barrel(
  tab: BrowserTab,
  number: Int,
  focal_length: Str,
  serial: Str,
  t_stop: Str = "1.3",
) {
  for field, text in [focal_length, t_stop, serial] {
    tab.type(css("[aria-label='Lens {number}'] > :nth-child({field + 1}) input"), text)
  }
}

pub fn correct_length(keeper: TestClient, id: Str, focal_length: FocalLength) {
  was = keeper.send(Server.lenses.one(id)).details
  _ = keeper.send(Server.lenses.correct(id, Edit.of(was, Details { ..was, focal_length })))
}

// The call for a technician's first rating of a lens in that period.
pub fn rate_call(
  lens_id: Str,
  warmth: Score,
  contrast: Score,
  softness: Score,
  period: Int = 0,
  note: Note = "",
) -> ExportCall<Findings?> {
  findings = Findings { scores: Scores { warmth, contrast, softness }, note }
  Server.workshop.rate(lens_id, period, Edit<Findings?>.of(none, findings))
}

pub fn retire_call(id: Str, count: Int) -> ExportCall<()> {
  Server.people.retire_ratings(id, Seen.of(count))
}
