// The match screen's first and last day.
import random
import test_tabs { BrowserTab, css }
import time { Date }
import server/scenarios { TestClient }
import ../share/shoot { Dates }
import ./main { play }
import ./sets
import ./helpers/accounts { joined }
import ./helpers/bookings { save_held_set }
import ./helpers/calendar { june }
import ./helpers/scenery { Shelf, open_held_shelf, open_shelf }
import ./helpers/screens {
  c_and_a, cards, held_for_another, leave_and_return, match_during_hold, notices, other_picks,
  save_as, type_dates, use_real_keys,
}

with scenarios

const bad_dates = "The last day can't be before the first, and they may cover at most 366 days."

test "a match can't be saved with one day, with its last day first, or for 367 days"
    with test_tabs {
  play(() => {
    shelf = open_shelf()
    (last, reason) =
      each(("", "Enter both days"), ("2027-06-09", bad_dates), ("2028-06-10", bad_dates))
    tab = shelf.olga.open_tab("/match/{shelf.a}?lengths=35")
    type_dates(tab, "2027-06-10", last)
    expect tab.is_disabled("Save set") and tab.has_text(css("main"), reason)
    tab.type("Last day", "2028-06-09")
    expect not tab.is_disabled("Save set") and not tab.has_text(css("main"), reason)
  })
}

// Types over a day as a person does, from its month on.
fn press_digits(tab: BrowserTab, field: Str, digits: Str) {
  if digits.is_empty() { return }
  tab.focus("Copy link")
  tab.focus(field)
  for digit in digits.chars { tab.press("{digit}") }
}

fn warns_of_days(tab: BrowserTab) -> Bool {
  is_warned = tab.has_text(css("main"), "these picks may not be free")
  expect tab.is_disabled("Save set") == is_warned
  is_warned
}

// Saves the open match, and returns the dates that the server then has.
fn saved_dates(tab: BrowserTab, owner: TestClient) -> Dates? {
  save_as(tab, "Dune")
  owner.send(Server.sets.mine())[0].plan.dates
}

test "a match with bad days can't be saved, until it has valid ones or none" with test_tabs {
  set_time_limit(3m)
  play(() => {
    (a, otto) = (open_held_shelf().a, joined("otto"))
    tab = otto.open_tab("/")
    use_real_keys(tab)
    for (query, first, last) in [
      ("", "061027", "062027"),
      ("", "0610", "0620"),
      ("", "06", ""),
      ("", "06312027", "06312027"),
      ("&first=2027-06-31&last=2027-06-31", "", ""),
    ] {
      for dates in [none, some(june(21, 25))] {
        tab.visit("/match/{a}?lengths=35{query}")
        press_digits(tab, "First day", first)
        press_digits(tab, "Last day", last)
        expect warns_of_days(tab)
        if dates is none {
          tab.click("Use no dates")
        } else {
          press_digits(tab, "First day", "06212027")
          press_digits(tab, "Last day", "06252027")
        }

        expect not warns_of_days(tab) and saved_dates(tab, otto) == dates
        expect cards(tab) == ["35 mm: Cooke #C", "50 mm: Cooke #A"]
      }
    }
  })
}

test "a hold over a leap day takes that day, which a common year doesn't have" with test_tabs {
  play(() => {
    Shelf { olga, a, c, .. } = open_held_shelf()
    leap = shoot.dates_from(Date.parse("2028-02-28"), Date.parse("2028-03-01"))
    _ = save_held_set(olga, a, leap else panic("they're in order"), c, a)
    tab = joined("otto").open_tab("/match/{a}?lengths=35,50")
    type_dates(tab, "2028-02-29", "2028-02-29")
    expect other_picks(tab) == ["Cooke #D", "Cooke #B"]
    expect notices(tab) == [held_for_another("by someone else from Feb 28, 2028 to Mar 1, 2028")]
    type_dates(tab, "2028-03-02", "2028-03-02")
    expect cards(tab) == c_and_a and not warns_of_days(tab)

    tab.visit("/match/{a}?lengths=35,50&first=2027-02-29&last=2027-02-29")
    expect warns_of_days(tab)
  })
}

test "retyping a day ticks the taken favorite's focal length again" with test_tabs {
  play(() => {
    tab = match_during_hold(open_held_shelf().a)
    use_real_keys(tab)
    tab.click("50 mm")
    expect not tab.is_checked("50 mm") and other_picks(tab) == ["Cooke #D"]
    press_digits(tab, "Last day", "06152027")
    expect tab.value("Last day") == "2027-06-15"
    expect tab.is_checked("50 mm") and other_picks(tab) == ["Cooke #D", "Cooke #B"]
  })
}

test "a day that's only a 0 stops the press on Save set that leaves it" with test_tabs {
  play(() => {
    Shelf { olga, a, .. } = open_shelf()
    tab = olga.open_tab("/match/{a}?lengths=35")
    use_real_keys(tab)
    press_digits(tab, "First day", "0")
    tab.click("Save set")
    expect warns_of_days(tab) and tab.count(css("dialog")) == 0
  })
}

fn erase_day(tab: BrowserTab, field: Str) {
  press_digits(tab, field, "06")
  for key in ["backspace", "tab", "backspace", "shift+tab", "shift+tab", "backspace"] {
    tab.press(key)
  }
}

type DayStep =
  | type_whole
  | type_part
  | erase
  | use_none
  | tab_through
  | reload
  | go_back
  | change_favorite

test "whatever is typed as a match's days, it's saved with just those or not at all"
    with test_tabs {
  set_time_limit(3m)
  seed = each(0..6)
  play(() => {
    Shelf { olga, a, .. } = open_shelf()
    tab = olga.open_tab("/match/{a}?lengths=35")
    use_real_keys(tab)
    var rng = random.new(seed), typed: List<Text> = ["", ""]
    for _ in 0..16 {
      at = rng.below(2)
      field = ["First day", "Last day"][at]
      digits = ["06102027", "06202027", "06312027"][if rng.below(4) == 0 { 2 } else { at }]
      step = DayStep.all[rng.below(DayStep.all.size)]
      match step {
        :type_whole | :type_part | :erase => {
          size = if step is :type_whole { 8 } else if step is :erase { 0 } else { 1 + rng.below(7) }
          typed[at] = digits[..size]
          erase_day(tab, field)
          press_digits(tab, field, typed[at])

          // Chromium only takes in a lone 0 as the field is left.
          if size == 1 { tab.focus("Copy link") }
        }
        :tab_through => {
          tab.focus("Copy link")
          tab.focus("First day")
          for _ in 0..8 { tab.press("tab") }
        }
        :use_none => if warns_of_days(tab) {
          tab.click("Use no dates")
          typed = ["", ""]
        }
        :reload => tab.reload()
        :go_back => leave_and_return(tab)
        :change_favorite => for target in ["Choose another favorite", "Match Cooke 50 mm #B"] {
          tab.click(target)
        }
      }

      is_valid = typed == ["06102027", "06202027"]
      expect warns_of_days(tab) == not (is_valid or typed == ["", ""])
      if warns_of_days(tab) { continue }
      address = tab.address()
      expect saved_dates(tab, olga) == if is_valid { june(10, 20) } else { none }
      tab.visit(address)
    }
  })
}
