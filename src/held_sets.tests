// What the page shows of a held set. replacements.tests has what it offers for a flagged lens.
import calls { Edit }
import test_tabs { BrowserTab, css }
import server/scenarios { wait }
import ../share/character
import ./holds
import ./lenses
import ./main { play }
import ./workshop { Findings }
import ./helpers/accounts { signed_in }
import ./helpers/bookings { matched, move_to, save_held_set, save_set, seen_terms, swap_call }
import ./helpers/calendar { june, skip_to_june }
import ./helpers/scenery { Shelf, open_held_shelf, open_shelf }
import ./helpers/screens {
  badges, c_and_a, cards, held_lenses, match_during_hold, offers, refresh_time, retry_time, save_as,
  type_dates,
}
import ./helpers/stock { correct_length, rate_call }

with scenarios

fn gaps(tab: BrowserTab) -> List<Text> { tab.texts(css(".no-match, .no-preview")) }
fn charted_warmths(tab: BrowserTab) -> List<Text> { tab.texts(css(".warmth .dot")) }

test "an owner holds a set once, whatever the network does, and is asked before deleting it"
    with test_tabs {
  play(() => {
    Shelf { olga, a, set_id, .. } = open_shelf()
    tab = olga.open_tab("/sets/{set_id}")
    expect not tab.is_visible("Hold these lenses")
    tab.click("Edit")
    type_dates(tab, "2027-06-10", "2027-06-20")
    tab.click("Save")
    tab.set_network(each(:ok, :lost_reply(1), :repeat(5s)))
    tab.click("Hold these lenses")
    wait(retry_time)
    expect held_lenses(tab) == c_and_a and cards(tab) == c_and_a
    expect matched(olga, a, june(10, 10)) == ["D", "B"]
    tab.click("My sets")
    expect badges(tab) == ["Held", "All match"]

    for target in ["Night Ferry", "More", "Delete this set"] { tab.click(target) }
    expect tab.is_visible("This frees the lenses that it holds.")
    tab.click("Delete")
    expect matched(olga, a, june(10, 10)) == ["C", "A"]
  })
}

test "Hold stops once if someone else has just taken a pick" with test_tabs {
  play(() => {
    Shelf { tess, olga, b, c, set_id, .. } = open_shelf()
    move_to(olga, set_id, june(10, 20))
    tab = olga.open_tab("/sets/{set_id}")
    _ = save_held_set(tess, b, june(20, 20), c, b)
    wait(each(0s, refresh_time))
    tab.click("Hold these lenses")
    expect held_lenses(tab).is_empty() and tab.screen().contains("changed")
    tab.click("Hold these lenses")
    expect held_lenses(tab) == ["35 mm: Cooke #D", "50 mm: Cooke #A"]
      and tab.count(css(".changes")) == 0
  })
}

test "a held lens stays when it becomes an odd one out, until the set is released" with test_tabs {
  play(() => {
    Shelf { tess, olga, c, set_id, .. } = open_held_shelf()
    was = Findings { scores: character.Scores { warmth: 5, contrast: 5, softness: 5 }, note: "" }
    warmer = Findings { ..was, scores: character.Scores { ..was.scores, warmth: 9 } }
    _ = tess.send(Server.workshop.rate(c, 0, Edit<Findings?>.of(was, warmer)))
    tab = olga.open_tab("/sets/{set_id}")
    expect cards(tab) == c_and_a and charted_warmths(tab) == ["9", "5"]
    expect tab.is_visible("The 35 mm is an odd one out. It's 4 points warmer than your favorite.")
    expect tab.count(css(".changes")) == 0 and not tab.screen().contains("#D")

    for target in ["Release the hold", "Cancel"] { tab.click(target) }
    expect held_lenses(tab) == c_and_a
    for target in ["Release the hold", "Release"] { tab.click(target) }
    expect cards(tab) == ["35 mm: Cooke #D", "50 mm: Cooke #A"] and held_lenses(tab).is_empty()
    expect tab.texts(css(".changes li")) == ["35 mm: Cooke #D, in place of Cooke #C"]
    expect tab.has_text(css("hgroup"), "Jun 10, 2027 to Jun 20, 2027")
  })
}

test "a held lens is flagged with each reason, and isn't charted, for as long as that lasts"
    with test_tabs {
  play(() => {
    Shelf { tess, olga, c, .. } = open_held_shelf()
    flags: List<Text> =
      each(["Unrated"], ["Out of stock"], ["Corrected to 32 mm"], ["Unrated", "Out of stock"])
    if flags.has("Unrated") { tess.send(Server.workshop.mark_serviced(c, 0, "")) }
    if flags.has("Out of stock") { tess.send(Server.lenses.set_in_stock(c, false)) }
    if flags.has("Corrected to 32 mm") { correct_length(tess, c, 32) }
    tab = olga.open_tab("/sets")
    expect badges(tab) == ["Held"] + flags.map(flag => "35 mm: {flag}")
    tab.click("Night Ferry")
    expect held_lenses(tab) == c_and_a and tab.texts(css(".hold .badge")) == flags
    expect cards(tab) == ["50 mm: Cooke #A"] and charted_warmths(tab) == ["5"]
    expect gaps(tab) == List.filled(4, flags.join(" · "))

    if flags.has("Unrated") { _ = tess.send(rate_call(c, 5, 5, 5, period: 1)) }
    tess.send(Server.lenses.set_in_stock(c, true))
    correct_length(tess, c, 35)
    tab.reload()
    expect cards(tab) == c_and_a and tab.count(css(".hold .badge")) == 0
  })
}

test "a flagged lens's three rows and its card give its flag, whether or not it has a replacement"
    with test_tabs {
  play(() => {
    Shelf { tess, olga, a, c, d, set_id, .. } = open_held_shelf()
    tess.send(Server.lenses.set_in_stock(c, false))
    tab = olga.open_tab("/sets/{set_id}")
    expect gaps(tab) == List.filled(4, Text("Out of stock")) and offers(tab) == ["Cooke #D"]
    tess.send(Server.lenses.set_in_stock(d, false))
    wait(refresh_time)
    expect gaps(tab) == List.filled(4, Text("Out of stock")) and offers(tab).is_empty()

    tab.visit("/sets/{save_set(olga, a, june(1, 5), none, a)}")
    expect gaps(tab) == List.filled(4, Text("No match"))
  })
}

test "the editor of a held set offers no focal lengths, and says which lens stops a move"
    with test_tabs {
  play(() => {
    Shelf { tess, olga, b, c, set_id, .. } = open_held_shelf()
    _ = save_held_set(tess, b, june(21, 25), c, b)
    tab = olga.open_tab("/sets/{set_id}")
    tab.click("Edit")
    expect tab.count(css("dialog [type=checkbox]")) == 0
    tab.type("Last day", "2027-06-21")
    tab.click("Save")
    expect tab.texts(css("dialog .form-error")) == [
      "Held for another film on those days: Cooke 35 mm #C, by someone else from Jun 21, 2027 to Jun 25, 2027.",
    ]
    type_dates(tab, "2027-06-05", "2027-06-15")
    tab.click("Save")
    expect tab.has_text(css("hgroup"), "Jun 5, 2027 to Jun 15, 2027")
      and held_lenses(tab) == c_and_a
  })
}

test "a finished hold's card still says how its lenses match, and flags them" with test_tabs {
  play(() => {
    a = open_held_shelf().a
    skip_to_june(21)
    tab = signed_in("olga").open_tab("/sets")
    expect badges(tab) == ["Hold finished", "All match"]
    signed_in("tess").send(Server.workshop.mark_serviced(a, 0, ""))
    wait(refresh_time)
    expect badges(tab) == ["Hold finished", "50 mm: Unrated", "Favorite awaits a test"]
  })
}

// ## A held set without its favorite

const a_left_out = "Your favorite, Cooke #A, isn't in this hold."

// Reads the only set that its owner has, on its card and then on its screen.
fn expect_without_a(tab: BrowserTab, lengths: Text, expected: [Text]) {
  tab.visit("/sets")
  expect tab.texts(css(".saved-sets small")) == [lengths, "Jun 12, 2027 to Jun 14, 2027"]
  expect badges(tab) == expected and tab.is_visible(a_left_out)
  tab.click("Dune")
  expect tab.is_visible(a_left_out)
}

test "a held set says that it hasn't its favorite, even once that's free" with test_tabs {
  set_time_limit(2m)
  play(() => {
    Shelf { olga, a, c, set_id, .. } = open_held_shelf()
    tab = match_during_hold(a)
    has_stand_in = each(true, false)
    if not has_stand_in { tab.click("50 mm") }
    tab.reload()
    expect tab.is_checked("50 mm") == has_stand_in
    save_as(tab, "Dune")
    tab.click("Hold these lenses")
    lengths = if has_stand_in { "35 mm, 50 mm" } else { "35 mm" }
    expect held_lenses(tab).size == if has_stand_in { 2 } else { 1 }
    expect_without_a(tab, lengths, ["Held", "Favorite held for another film"])

    hers = olga.open_tab("/sets")
    expect hers.is_visible("Cooke 50 mm, with 35 mm") and not hers.is_visible(a_left_out)
    olga.send(Server.holds.release(set_id, seen_terms(june(10, 20), c, a)))
    expect_without_a(tab, lengths, ["Held"])
    tab.set_printing(true)
    expect tab.is_visible(a_left_out)
  })
}

test "a flagged favorite is still in the hold, until it's swapped out" with test_tabs {
  play(() => {
    Shelf { tess, olga, a, b, set_id, .. } = open_held_shelf()
    is_corrected = each(true, false)
    if is_corrected {
      correct_length(tess, a, 40)
    } else {
      tess.send(Server.lenses.set_in_stock(a, false))
    }

    tab = olga.open_tab("/sets")
    expect tab.is_visible(if is_corrected { "35 mm, 50 mm" } else { "Cooke 50 mm, with 35 mm" })
    expect not tab.is_visible(a_left_out)

    olga.send(swap_call(set_id, 50, a, b))
    tess.send(Server.workshop.mark_serviced(a, 0, ""))
    tab.reload()
    expect tab.is_visible("35 mm, 50 mm") and tab.is_visible(a_left_out)
    tab.click("Night Ferry")
    expect tab.is_visible(a_left_out)
  })
}
