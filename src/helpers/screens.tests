// Reads and works the screens that show a set.
import test_tabs { BrowserTab, css }
import server/scenarios { TestClient }
import ./accounts { joined }

// An open page has shown other people's changes after this long. A test that tries both this and no
// wait covers a page that has heard of a change and one that hasn't.
pub const refresh_time = 20s

// A page sends a lost call again for up to 30 seconds, so after this long it has finished.
pub const retry_time = 45s

// Each card's focal length and lens, as in "35 mm: Cooke #C".
pub fn cards(tab: BrowserTab) -> List<Text> {
  lengths = tab.texts(css(".picks > :has(.pick) h3")).map(it => Text(it.cut_text(" mm").0))
  picks = tab.texts(css(".pick"))
  List.filled_by(picks.size, i => "{lengths[i]} mm: {picks[i]}")
}

// The picks besides the favorite, from wide to long.
pub fn other_picks(tab: BrowserTab) -> List<Text> {
  tab.texts(css(".picks > :not(.favorite) .pick"))
}

// The replacements that a held set offers.
pub fn offers(tab: BrowserTab) -> List<Text> { tab.texts(css(".offer a")) }

// What `cards` or `held_lenses` gives for Olga's set on the shelf.
pub const c_and_a: List<Text> = ["35 mm: Cooke #C", "50 mm: Cooke #A"]

pub fn held_lenses(tab: BrowserTab) -> List<Text> { tab.texts(css(".held-lens")) }

pub fn badges(tab: BrowserTab) -> List<Text> { tab.texts(css(".badge")) }

pub fn notices(tab: BrowserTab) -> List<Text> { tab.texts(css(".absence")) }

pub fn held_for_another(holds: Str) -> Text { "Your favorite is held for another film {holds}." }

pub fn type_dates(tab: BrowserTab, first: Str, last: Str) {
  tab.type("First day", first)
  tab.type("Last day", last)
}

// Opens a match with a 35 and a 50, for those days of June.
pub fn open_match(reader: TestClient, favorite: Str, first: Int, last: Int) -> BrowserTab {
  days = "first=2027-06-{first.zero_pad(2)}&last=2027-06-{last.zero_pad(2)}"
  reader.open_tab("/match/{favorite}?lengths=35,50&{days}")
}

// On the held shelf, Otto ticks a 35 mm, and then types days on which Olga has the favorite.
pub fn match_during_hold(favorite: Str) -> BrowserTab {
  tab = joined("otto").open_tab("/match/{favorite}")
  tab.click("35 mm")
  type_dates(tab, "2027-06-12", "2027-06-14")
  tab
}

// Opens a match's dialog and names the set, but doesn't press Save.
pub fn begin_saving(tab: BrowserTab, name: Str) {
  tab.click("Save set")
  tab.type("Name", name)
}

// Saves the open match, which leaves the tab on the new set's screen.
pub fn save_as(tab: BrowserTab, name: Str) {
  begin_saving(tab, name)
  tab.click("Save")
}

// Goes from a saved set's screen to a match with the same choices.
pub fn open_a_copy(tab: BrowserTab) {
  for target in ["More", "Open a copy to share or change"] { tab.click(target) }
}

// Presses a match's Copy link, and returns that link's address on this site.
pub fn copy_link(tab: BrowserTab) -> Text {
  tab.click("Copy link")
  link = tab.copied() else panic("nothing was copied")
  expect link.starts_with("http")
  "/match/{link.cut_text("/match/").1 else panic("it isn't a match's link")}"
}

pub fn leave_and_return(tab: BrowserTab) {
  tab.click("My sets")
  tab.back()
}

// The simulated browser has no keys for radio buttons or dates. It has no layout either, so asking
// about that moves the test to Chromium.
pub fn use_real_keys(tab: BrowserTab) { _ = tab.bounding_box(css("main")) }
