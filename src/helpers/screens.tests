// Reads and works the screens that show a set.
import test_tabs { BrowserTab, css }

// Each card's focal length and lens, as in "35 mm: Cooke #C".
pub fn cards(tab: BrowserTab) -> List<Text> {
  lengths = tab.texts(css(".picks > :has(.pick) h3")).map(it => Text(it.cut_text(" mm").0))
  picks = tab.texts(css(".pick"))
  List.filled_by(picks.size, i => "{lengths[i]} mm: {picks[i]}")
}

// The picks besides the favorite, from wide to long.
pub fn other_picks(tab: BrowserTab) -> List<Text> {
  tab.texts(css(".picks > :not(.favorite) .pick"))
}

pub fn notices(tab: BrowserTab) -> List<Text> { tab.texts(css(".absence")) }

pub fn held_for_another(holds: Str) -> Text { "Your favorite is held for another film {holds}." }

pub fn type_dates(tab: BrowserTab, first: Str, last: Str) {
  tab.type("First day", first)
  tab.type("Last day", last)
}

pub fn leave_and_return(tab: BrowserTab) {
  tab.click("My sets")
  tab.back()
}

// The simulated browser has no keys for radio buttons or dates. It has no layout either, so asking
// about that moves the test to Chromium.
pub fn use_real_keys(tab: BrowserTab) { _ = tab.bounding_box(css("main")) }
