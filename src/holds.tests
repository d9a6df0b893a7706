import calls { Edit }
import random
import tasks
import test_tabs { BrowserTab, css }
import time
import server/scenarios { TestClient, kill, start, wait }
import ../share/character
import ./main { play }
import ./matching
import ./sets { Plan }
import ./workshop { Findings }
import ./helpers/accounts { joined, signed_in }
import ./helpers/bookings {
  ask_for, changes_in, hold_call, matched, move_to, refused_move, save_held_set, save_set,
  seen_picks, seen_terms, swap_call,
}
import ./helpers/calendar { june, skip_to_june, tenth_to_20th }
import ./helpers/scenery { Shelf, open_held_shelf, open_shelf }
import ./helpers/screens {
  cards, copy_link, held_for_another, leave_and_return, notices, other_picks, refresh_time,
  retry_time, save_as, type_dates,
}
import ./helpers/stock { add_lens, correct_length, rate_call }

with scenarios

test "a set with every lens taken can't be held, and gets its picks when a held set is deleted" {
  play(() => {
    Shelf { olga, a, b, d, set_id, .. } = open_held_shelf()
    _ = save_held_set(joined("otto"), a, june(20, 25), d, b)
    id = save_set(olga, a, june(20, 20), none, none)
    expect olga.send(Server.sets.one(id)).proposal.slots.map(it => it.taken_count) == [2, 2]
    expect olga.send(hold_call(id, june(20, 20), none, none)) fails e
      and e.message == "There's no lens to hold for 35 mm."
    olga.send(Server.sets.delete(set_id, Seen.of(olga.send(Server.sets.one(set_id)).plan)))
    expect changes_in(olga, id) == ["none to C", "none to A"]
  })
}

test "of two people who hold the same lenses at once, exactly one gets them" {
  set_time_limit(2m)
  play(() => {
    Shelf { olga, a, c, .. } = open_held_shelf()
    july = Dates {
      first: Date { year: 2027, month: 7, day: 1 },
      last: Date { year: 2027, month: 7, day: 5 },
    }

    owners = [copy olga, joined("otto")]
    ids = owners.map(owner => save_set(owner, a, july, c, a))
    statuses = simulate(only: [], () => tasks.map_index(2, i => {
      owners[i].post_call(hold_call(ids[i], july, c, a)).status()
    }))

    expect statuses.sorted() == [200, 400]
    (winner, loser) = if statuses[0] == 200 { (0, 1) } else { (1, 0) }
    if each(false, true) {
      kill()
      start([])
    }

    expect changes_in(owners[loser], ids[loser]) == ["C to D", "A to B"]
    expect owners[loser].send(Server.holds.release(ids[loser], seen_terms(july, c, a))) fails e
      and e.message == "This set is no longer held."
    owners[winner].send(Server.holds.release(ids[winner], seen_terms(july, c, a)))
    expect changes_in(owners[loser], ids[loser]).is_empty()
  })
}

test "a hold is refused, with the reason, and then holds nothing" {
  play(() => {
    Shelf { tess, olga, a, c, d, set_id, .. } = open_shelf()
    expect olga.send(hold_call(set_id, none, c, a)) fails e and e.message == needs_dates
    move_to(olga, set_id, june(10, 20))
    for unseen in [hold_call(set_id, june(10, 21), c, a), hold_call(set_id, june(10, 20), d, a)] {
      expect olga.send(unseen) fails e and e.message.starts_with("The picks or the dates have just")
    }

    expect tess.send(hold_call(set_id, june(10, 20), c, a)) fails e and e.kind is :not_found
    tess.send(Server.workshop.mark_serviced(a, 0, ""))
    expect olga.send(hold_call(set_id, june(10, 20), c, a)) fails e
      and e.message.starts_with("Your favorite has no current ratings")
    expect not olga.send(Server.matching.propose(a, june(10, 20))).is_favorite_taken
  })
}

test "each person may have five unfinished holds, and none whose last day has passed" {
  play(() => {
    Shelf { tess, olga, a, c, set_id, .. } = open_held_shelf()
    for date in 21..=24 { _ = save_held_set(olga, a, june(date, date), c, a) }
    sixth = save_set(olga, a, june(25, 25), c, a)
    expect olga.send(hold_call(sixth, june(25, 25), c, a)) fails e
      and e.message == "You have 5 unfinished holds. Release one to hold another."
    _ = save_held_set(tess, a, june(26, 26), c, a)
    move_to(olga, set_id, june(10, 19))

    skip_to_june(20)
    later = signed_in("olga")
    expect save_held_set(later, a, june(1, 9), c, a) fails e
      and e.message == "The last day has passed."
    expect move_to(later, set_id, june(9, 19)) fails e and e.message == "The last day has passed."
    _ = save_held_set(later, a, june(20, 20), c, a)

    // A finished hold counts again if it's moved, and its lenses stay taken on its days.
    expect move_to(later, set_id, june(28, 29)) fails e and e.message.starts_with("You have 5")
    expect matched(later, a, june(19, 19)) == ["D", "B"]
  })
}

test "an owner can move a finished hold, or release it" {
  play(() => {
    Shelf { a, c, set_id, .. } = open_held_shelf()
    skip_to_june(21)
    (olga, is_moved) = (signed_in("olga"), each(true, false))
    if is_moved {
      move_to(olga, set_id, june(21, 27))
    } else {
      olga.send(Server.holds.release(set_id, seen_terms(june(10, 20), c, a)))
    }

    expect matched(olga, a, june(10, 20)) == ["C", "A"]
    expect olga.send(Server.matching.propose(a, june(21, 27))).is_favorite_taken == is_moved
  })
}

test "a held set's dates can move, unless one of its lenses is taken then" {
  play(() => {
    Shelf { olga, a, b, c, set_id, .. } = open_held_shelf()
    _ = save_held_set(joined("otto"), b, june(21, 25), c, b)
    expect move_to(olga, set_id, june(10, 21)) fails e
      and e.message
        == refused_move(["Cooke 35 mm #C, by someone else from Jun 21, 2027 to Jun 25, 2027."])
    expect move_to(olga, set_id, none) fails e and e.message == needs_dates
    expect olga.send(Server.sets.one(set_id)).plan.dates == june(10, 20)
    expect matched(olga, a, june(16, 20)) == ["D", "B"]

    move_to(olga, set_id, june(5, 15))
    expect matched(olga, a, june(16, 20)) == ["C", "A"]
      and matched(olga, a, june(5, 5)) == ["D", "B"]
  })
}

test "a held set's focal lengths can't change, even when its favorite's does" {
  play(() => {
    Shelf { tess, olga, a, set_id, .. } = open_held_shelf()
    correct_length(tess, a, 40)
    expect ask_for(olga, set_id, [35, 40, 50]) fails e
      and e.message.starts_with("A held set's focal")
    expect ask_for(olga, set_id, [35, 50]) == [35, 50] and changes_in(olga, set_id).is_empty()
  })
}

test "a hold takes in the focal length that the favorite has come to fill, and clears the changes" {
  play(() => {
    Shelf { tess, olga, a, b, c, set_id, .. } = open_shelf()
    move_to(olga, set_id, june(10, 20))
    correct_length(tess, a, 40)
    unread = Seen.of(olga.send(Server.sets.one(set_id)).changes)
    seen = Seen.of(Terms {
      dates: june(10, 20),
      picks: seen_picks([35, 40, 50], [copy c, copy a, copy b]).value,
    })

    olga.send(Server.holds.place(set_id, seen))
    expect olga.send(Server.sets.accept_changes(set_id, unread)) fails e
      and e.message.starts_with("This set is now held")
    expect olga.send(Server.holds.release(set_id, seen_terms(june(10, 20), c, a))) fails e
      and e.code == "changed_elsewhere"
    olga.send(Server.holds.release(set_id, seen))
    expect changes_in(olga, set_id).is_empty()
  })
}

// ## Taken lenses, on the page

test "a match says what's taken on its days, and offers the rest" with test_tabs {
  play(() => {
    a = open_held_shelf().a
    tab = joined("otto").open_tab("/match/{a}?lengths=35,50")
    expect cards(tab) == ["35 mm: Cooke #C", "50 mm: Cooke #A"]
    type_dates(tab, "2027-06-20", "2027-06-25")
    expect notices(tab) == [held_for_another("by someone else {tenth_to_20th}")]
    expect not tab.is_visible("Next closest")
    expect tab.texts(css(".picks > :not(.favorite) .pick")) == ["Cooke #D", "Cooke #B"]
    expect tab.texts(css(".taken"))
      == ["1 taken", "1 taken", "1 lens is taken.", "1 lens is taken."]

    tab.type("First day", "2027-06-21")
    expect cards(tab) == ["35 mm: Cooke #C", "50 mm: Cooke #A"]
    expect notices(tab).is_empty() and tab.count(css(".taken")) == 0
  })
}

test "the focal length that the favorite fills says how many are taken too" with test_tabs {
  play(() => {
    Shelf { olga, b, .. } = open_held_shelf()
    tab = olga.open_tab("/match/{b}?lengths=35&first=2027-06-01&last=2027-06-10")
    expect tab.texts(css(".favorite .taken")) == ["1 lens is taken."]
  })
}

test "a saved set says when every lens is taken, and its editor follows the typed dates"
    with test_tabs {
  play(() => {
    Shelf { olga, a, b, d, .. } = open_held_shelf()
    _ = save_held_set(joined("otto"), a, june(20, 25), d, b)
    _ = save_set(olga, a, june(20, 20), none, none)
    tab = olga.open_tab("/sets")
    expect tab.texts(css(".card:first-child .badge"))
      == ["Favorite held for another film", "2 with no match"]
    tab.click("Dune")
    expect notices(tab) == ["Your favorite is held by you {tenth_to_20th}."]
    expect tab.is_visible("Every rated lens in stock is taken for 35 mm, 50 mm.")
    expect tab.texts(css(".taken")) == ["2 lenses are taken.", "2 lenses are taken."]

    tab.click("Edit")
    type_dates(tab, "2027-06-21", "2027-06-21")
    expect tab.texts(css("dialog .taken")) == ["1 taken", "1 taken"] and tab.is_disabled("50 mm")
  })
}

// ## A held set, on the page

const c_and_a: List<Text> = ["35 mm: Cooke #C", "50 mm: Cooke #A"]

fn held_lenses(tab: BrowserTab) -> List<Text> { tab.texts(css(".held-lens")) }
fn gaps(tab: BrowserTab) -> List<Text> { tab.texts(css(".no-match, .no-preview")) }
fn charted_warmths(tab: BrowserTab) -> List<Text> { tab.texts(css(".warmth .dot")) }

test "an owner holds a set once, whatever the network does, and is asked before deleting it"
    with test_tabs {
  play(() => {
    Shelf { olga, a, set_id, .. } = open_shelf()
    tab = olga.open_tab("/sets/{set_id}")
    expect not tab.is_visible("Hold these lenses")
    tab.click("Edit")
    type_dates(tab, "2027-06-10", "2027-06-20")
    tab.click("Save")
    tab.set_network(each(:ok, :lost_reply(1), :repeat(5s)))
    tab.click("Hold these lenses")
    wait(retry_time)
    expect held_lenses(tab) == c_and_a and cards(tab) == c_and_a
    expect matched(olga, a, june(10, 10)) == ["D", "B"]
    tab.click("My sets")
    expect tab.texts(css(".badge")) == ["Held", "All match"]

    for target in ["Night Ferry", "More", "Delete this set"] { tab.click(target) }
    expect tab.is_visible("This frees the lenses that it holds.")
    tab.click("Delete")
    expect matched(olga, a, june(10, 10)) == ["C", "A"]
  })
}

test "Hold stops once if someone else has just taken a pick" with test_tabs {
  play(() => {
    Shelf { tess, olga, b, c, set_id, .. } = open_shelf()
    move_to(olga, set_id, june(10, 20))
    tab = olga.open_tab("/sets/{set_id}")
    _ = save_held_set(tess, b, june(20, 20), c, b)
    wait(each(0s, refresh_time))
    tab.click("Hold these lenses")
    expect held_lenses(tab).is_empty() and tab.screen().contains("changed")
    tab.click("Hold these lenses")
    expect held_lenses(tab) == ["35 mm: Cooke #D", "50 mm: Cooke #A"]
      and tab.count(css(".changes")) == 0
  })
}

test "a held lens stays when it becomes an odd one out, until the set is released" with test_tabs {
  play(() => {
    Shelf { tess, olga, c, set_id, .. } = open_held_shelf()
    was = Findings { scores: character.Scores { warmth: 5, contrast: 5, softness: 5 }, note: "" }
    warmer = Findings { ..was, scores: character.Scores { ..was.scores, warmth: 9 } }
    _ = tess.send(Server.workshop.rate(c, 0, Edit<Findings?>.of(was, warmer)))
    tab = olga.open_tab("/sets/{set_id}")
    expect cards(tab) == c_and_a and charted_warmths(tab) == ["9", "5"]
    expect tab.is_visible("The 35 mm is an odd one out. It's 4 points warmer than your favorite.")
    expect tab.count(css(".changes")) == 0 and not tab.screen().contains("#D")

    for target in ["Release the hold", "Cancel"] { tab.click(target) }
    expect held_lenses(tab) == c_and_a
    for target in ["Release the hold", "Release"] { tab.click(target) }
    expect cards(tab) == ["35 mm: Cooke #D", "50 mm: Cooke #A"] and held_lenses(tab).is_empty()
    expect tab.texts(css(".changes li")) == ["35 mm: Cooke #D, in place of Cooke #C"]
    expect tab.has_text(css("hgroup"), "Jun 10, 2027 to Jun 20, 2027")
  })
}

test "a held lens is flagged with each reason, and isn't charted, for as long as that lasts"
    with test_tabs {
  play(() => {
    Shelf { tess, olga, c, .. } = open_held_shelf()
    flags: List<Text> =
      each(["Unrated"], ["Out of stock"], ["Corrected to 32 mm"], ["Unrated", "Out of stock"])
    if flags.has("Unrated") { tess.send(Server.workshop.mark_serviced(c, 0, "")) }
    if flags.has("Out of stock") { tess.send(Server.lenses.set_in_stock(c, false)) }
    if flags.has("Corrected to 32 mm") { correct_length(tess, c, 32) }
    tab = olga.open_tab("/sets")
    expect tab.texts(css(".badge")) == ["Held"] + flags.map(flag => "35 mm: {flag}")
    tab.click("Night Ferry")
    expect held_lenses(tab) == c_and_a and tab.texts(css(".hold .badge")) == flags
    expect cards(tab) == ["50 mm: Cooke #A"] and charted_warmths(tab) == ["5"]
    expect gaps(tab) == List.filled(4, flags.join(" · "))

    if flags.has("Unrated") { _ = tess.send(rate_call(c, 5, 5, 5, period: 1)) }
    tess.send(Server.lenses.set_in_stock(c, true))
    correct_length(tess, c, 35)
    tab.reload()
    expect cards(tab) == c_and_a and tab.count(css(".hold .badge")) == 0
  })
}

test "a flagged lens's three rows and its card give its flag, whether or not it has a replacement"
    with test_tabs {
  play(() => {
    Shelf { tess, olga, a, c, d, set_id, .. } = open_held_shelf()
    tess.send(Server.lenses.set_in_stock(c, false))
    tab = olga.open_tab("/sets/{set_id}")
    expect gaps(tab) == List.filled(4, Text("Out of stock")) and offers(tab) == ["Cooke #D"]
    tess.send(Server.lenses.set_in_stock(d, false))
    wait(refresh_time)
    expect gaps(tab) == List.filled(4, Text("Out of stock")) and offers(tab).is_empty()

    tab.visit("/sets/{save_set(olga, a, june(1, 5), none, a)}")
    expect gaps(tab) == List.filled(4, Text("No match"))
  })
}

test "the editor of a held set offers no focal lengths, and says which lens stops a move"
    with test_tabs {
  play(() => {
    Shelf { tess, olga, b, c, set_id, .. } = open_held_shelf()
    _ = save_held_set(tess, b, june(21, 25), c, b)
    tab = olga.open_tab("/sets/{set_id}")
    tab.click("Edit")
    expect tab.count(css("dialog [type=checkbox]")) == 0
    tab.type("Last day", "2027-06-21")
    tab.click("Save")
    expect tab.texts(css("dialog .form-error")) == [
      "Held for another film on those days: Cooke 35 mm #C, by someone else from Jun 21, 2027 to Jun 25, 2027.",
    ]
    type_dates(tab, "2027-06-05", "2027-06-15")
    tab.click("Save")
    expect tab.has_text(css("hgroup"), "Jun 5, 2027 to Jun 15, 2027")
      and held_lenses(tab) == c_and_a
  })
}

// ## A favorite that's taken while a match is open

// Otto ticks a 35 mm, and then types days on which Olga has the favorite.
fn match_during_hold(favorite: Str) -> BrowserTab {
  tab = joined("otto").open_tab("/match/{favorite}")
  tab.click("35 mm")
  type_dates(tab, "2027-06-12", "2027-06-14")
  tab
}

test "the favorite's focal length stays ticked when the typed days take the favorite"
    with test_tabs {
  play(() => {
    tab = match_during_hold(open_held_shelf().a)
    expect tab.is_checked("50 mm") and other_picks(tab) == ["Cooke #D", "Cooke #B"]
    tab.reload()
    expect tab.is_checked("50 mm") and other_picks(tab) == ["Cooke #D", "Cooke #B"]
    save_as(tab, "Dune")
    tab.click("Hold these lenses")
    expect held_lenses(tab) == ["35 mm: Cooke #D", "50 mm: Cooke #B"]
  })
}

test "the favorite's focal length stays ticked when another film's hold takes the favorite"
    with test_tabs {
  play(() => {
    Shelf { olga, a, set_id, .. } = open_held_shelf()
    tab = joined("otto").open_tab("/match/{a}?lengths=35&first=2027-06-21&last=2027-06-25")
    expect cards(tab) == c_and_a
    move_to(olga, set_id, june(10, 21))
    wait(refresh_time)
    expect tab.is_checked("50 mm") and other_picks(tab) == ["Cooke #D", "Cooke #B"]
  })
}

test "an untick from before the operator left a match isn't made again later" with test_tabs {
  play(() => {
    Shelf { olga, a, set_id, .. } = open_held_shelf()
    tab = match_during_hold(a)
    tab.click("50 mm")
    if each(true, false) { tab.reload() } else { leave_and_return(tab) }
    for dates in [june(15, 20), june(10, 20)] {
      move_to(olga, set_id, dates)
      wait(refresh_time)
      expect tab.is_checked("50 mm")
    }
  })
}

type MatchStep = tick | type_days | move_hold | restock | correct | reload | go_back | open_link

fn ticked(tab: BrowserTab) -> List<Text> { tab.texts(css(".lengths label:has(:checked) b")) }

test "whatever happens to an open match, only its operator unticks a focal length" with test_tabs {
  set_time_limit(3m)
  seed = each(0..20)
  play(() => {
    Shelf { tess, olga, a, set_id, .. } = open_held_shelf()
    otto = joined("otto")
    var rng = random.new(seed), tab = otto.open_tab("/match/{a}")
    for _ in 0..25 {
      var chosen = ticked(tab)
      is_early = rng.below(2) == 0
      match MatchStep.all[rng.below(MatchStep.all.size)] {
        :tick => {
          choices = tab.texts(css(".lengths label:not(.own) b"))
          length = choices[rng.below(choices.size)]
          tab.click(length)
          if chosen.has(length) { chosen.retain(it => it != length) } else { chosen.push(length) }
        }
        :type_days => type_dates(tab, "2027-06-{if is_early { 12 } else { 21 }}", "2027-06-25")
        :move_hold => move_to(olga, set_id, june(10, if is_early { 20 } else { 21 }))
        :restock => tess.send(Server.lenses.set_in_stock(a, is_early))
        :correct => correct_length(tess, a, if is_early { 40 } else { 50 })
        :reload => tab.reload()
        :go_back => leave_and_return(tab)
        :open_link => {
          link = copy_link(tab)
          tab.close()
          tab = otto.open_tab(link)
        }
      }

      // Nothing is lost, and only the favorite ticks one by itself.
      wait(refresh_time)
      expect ticked(tab) == Set.of(chosen + tab.texts(css(".lengths .own b"))).into_list().sorted()
    }
  })
}

// ## A held set without its favorite

const a_left_out = "Your favorite, Cooke #A, isn't in this hold."

// Reads the only set that its owner has, on its card and then on its screen.
fn expect_without_a(tab: BrowserTab, lengths: Text, badges: [Text]) {
  tab.visit("/sets")
  expect tab.texts(css(".saved-sets small")) == [lengths, "Jun 12, 2027 to Jun 14, 2027"]
  expect tab.texts(css(".badge")) == badges and tab.is_visible(a_left_out)
  tab.click("Dune")
  expect tab.is_visible(a_left_out)
}

test "a held set says that it hasn't its favorite, even once that's free" with test_tabs {
  set_time_limit(2m)
  play(() => {
    Shelf { olga, a, c, set_id, .. } = open_held_shelf()
    tab = match_during_hold(a)
    has_stand_in = each(true, false)
    if not has_stand_in { tab.click("50 mm") }
    tab.reload()
    expect tab.is_checked("50 mm") == has_stand_in
    save_as(tab, "Dune")
    tab.click("Hold these lenses")
    lengths = if has_stand_in { "35 mm, 50 mm" } else { "35 mm" }
    expect held_lenses(tab).size == if has_stand_in { 2 } else { 1 }
    expect_without_a(tab, lengths, ["Held", "Favorite held for another film"])

    hers = olga.open_tab("/sets")
    expect hers.is_visible("Cooke 50 mm, with 35 mm") and not hers.is_visible(a_left_out)
    olga.send(Server.holds.release(set_id, seen_terms(june(10, 20), c, a)))
    expect_without_a(tab, lengths, ["Held"])
    tab.set_printing(true)
    expect tab.is_visible(a_left_out)
  })
}

test "a flagged favorite is still in the hold, until it's swapped out" with test_tabs {
  play(() => {
    Shelf { tess, olga, a, b, set_id, .. } = open_held_shelf()
    is_corrected = each(true, false)
    if is_corrected {
      correct_length(tess, a, 40)
    } else {
      tess.send(Server.lenses.set_in_stock(a, false))
    }

    tab = olga.open_tab("/sets")
    expect tab.is_visible(if is_corrected { "35 mm, 50 mm" } else { "Cooke 50 mm, with 35 mm" })
    expect not tab.is_visible(a_left_out)

    olga.send(swap_call(set_id, 50, a, b))
    tess.send(Server.workshop.mark_serviced(a, 0, ""))
    tab.reload()
    expect tab.is_visible("35 mm, 50 mm") and tab.is_visible(a_left_out)
    tab.click("Night Ferry")
    expect tab.is_visible(a_left_out)
  })
}

// ## Replacements

const no_replacement = "No free lens can replace it."

fn offers(tab: BrowserTab) -> List<Text> { tab.texts(css(".offer a")) }

test "a replacement is offered for a serviced lens, until it's rated again" with test_tabs {
  play(() => {
    Shelf { tess, olga, c, d, set_id, .. } = open_held_shelf()
    tess.send(Server.workshop.mark_serviced(c, 0, ""))
    tab = olga.open_tab("/sets/{set_id}")
    expect tab.texts(css(".offer")) == ["Replace it with Cooke #D? Fair match · 2 points warmer"]
    _ = tess.send(rate_call(c, 5, 5, 5, period: 1))
    wait(refresh_time)
    expect offers(tab).is_empty() and tab.count(css(".hold .badge")) == 0
    expect olga.send(swap_call(set_id, 35, c, d)) fails e and e.message == not_on_offer
  })
}

test "a swap holds the replacement, and frees the old lens" with test_tabs {
  play(() => {
    Shelf { tess, olga, a, b, c, set_id, .. } = open_held_shelf()
    tess.send(Server.workshop.mark_serviced(c, 0, ""))
    expect olga.send(swap_call(set_id, 35, c, b)) fails e and e.message == not_on_offer
    tab = olga.open_tab("/sets/{set_id}")
    tab.click("Swap it in at 35 mm")
    expect held_lenses(tab) == ["35 mm: Cooke #D", "50 mm: Cooke #A"] and offers(tab).is_empty()
    _ = tess.send(rate_call(c, 5, 5, 5, period: 1))
    expect matched(tess, a, june(10, 20)) == ["C", "B"]
    for target in ["Release the hold", "Release"] { tab.click(target) }
    expect changes_in(olga, set_id) == ["D to C"]
  })
}

test "a swap is refused if another set has just held the replacement" with test_tabs {
  play(() => {
    Shelf { tess, olga, b, c, d, set_id, .. } = open_held_shelf()
    tess.send(Server.workshop.mark_serviced(c, 0, ""))
    tab = olga.open_tab("/sets/{set_id}")
    tab.set_network(:late_request(5s))
    tab.click("Swap it in at 35 mm")
    _ = save_held_set(tess, b, june(15, 15), d, b)
    wait(retry_time)
    expect held_lenses(tab) == c_and_a and offers(tab).is_empty()
    expect tab.is_visible(no_replacement)
    expect olga.send(swap_call(set_id, 35, c, d)) fails e and e.message == not_on_offer
  })
}

test "of a swap, a move and a new hold that want one lens at once, exactly one gets it" {
  set_time_limit(2m)
  play(() => {
    Shelf { tess, olga, b, c, d, set_id, .. } = open_held_shelf()
    otto = joined("otto")
    tess.send(Server.workshop.mark_serviced(c, 0, ""))
    (moving_id, new_id) =
      (save_held_set(otto, b, june(25, 26), d, b), save_set(tess, b, june(15, 15), d, b))
    plan = otto.send(Server.sets.one(moving_id)).plan
    racing = [
      olga.new_call(swap_call(set_id, 35, c, d)),
      otto.new_call(Server.sets.update(moving_id, Edit.of(plan, Plan {
        ..plan,
        dates: june(15, 26),
      }))),
      tess.new_call(hold_call(new_id, june(15, 15), d, b)),
    ]
    statuses = simulate(only: [], () => tasks.map_index(3, i => racing[i].send().status()))
    expect statuses.sorted() == [200, 400, 400]
  })
}

fn after_move(tab: BrowserTab) -> List<Text> { tab.texts(css(".after-move")) }

const d_after_move = "Moving your first day to today, Jun 11, 2027, would put Cooke #D on offer."

// Otto holds D from 10 June to that day, and C goes out of stock. This opens Olga's set on 11 June.
fn open_while_shooting(shelf: Shelf, ottos_last: time.Day) -> BrowserTab {
  _ = save_held_set(joined("otto"), shelf.a, june(10, ottos_last), shelf.d, shelf.b)
  shelf.tess.send(Server.lenses.set_in_stock(shelf.c, false))
  skip_to_june(11)
  signed_in("olga").open_tab("/sets/{shelf.set_id}")
}

test "a film that's shooting is told of a lens that was only taken on a day that has passed"
    with test_tabs {
  play(() => {
    shelf = open_held_shelf()
    tab = open_while_shooting(shelf, 10)
    expect not tab.is_visible(no_replacement) and after_move(tab) == [d_after_move]
    expect offers(tab).is_empty() and not tab.is_visible("Swap it in at 35 mm")
    expect signed_in("olga").send(swap_call(shelf.set_id, 35, shelf.c, shelf.d)) fails e
      and e.message == not_on_offer

    tab.click("Edit")
    tab.type("First day", "2027-06-11")
    tab.click("Save")
    expect offers(tab) == ["Cooke #D"] and after_move(tab).is_empty()
    tab.click("Swap it in at 35 mm")
    expect held_lenses(tab) == ["35 mm: Cooke #D", "50 mm: Cooke #A"]
  })
}

test "a film that's shooting isn't told of a lens that's taken today" with test_tabs {
  play(() => {
    tab = open_while_shooting(open_held_shelf(), 11)
    expect tab.is_visible(no_replacement) and not tab.screen().contains("#D")
  })
}

test "a replacement is still offered when a move would bring a closer one" with test_tabs {
  play(() => {
    shelf = open_held_shelf()
    _ = shelf.tess.send(rate_call(add_lens(shelf.tess, 35, "E"), 9, 9, 9))
    tab = open_while_shooting(shelf, 10)
    expect offers(tab) == ["Cooke #E"] and after_move(tab) == [d_after_move]
    tab.click("Swap it in at 35 mm")
    expect held_lenses(tab) == ["35 mm: Cooke #E", "50 mm: Cooke #A"] and after_move(tab).is_empty()
  })
}

// Holds whatever a match around that 50 mm picks, unless there's no 35 or no 50 to be had.
fn hold_best_match(owner: TestClient, favorite: Text, dates: Dates?) -> Text? {
  proposal = owner.send(Server.matching.propose(favorite, dates))
  at_50 = if proposal.is_favorite_taken { try proposal.slots[1].pick?.id } else { favorite }
  save_held_set(owner, favorite, try dates, try proposal.slots[0].pick?.id, at_50)
}

test "a film that's shooting is told of just the lenses on offer now, and once it starts today" (
  seed: u32,
) with test_tabs {
  set_time_limit(3m)
  play(() => {
    Shelf { tess, olga, a, b, .. } = open_shelf()
    for spare in [add_lens(tess, 35, "E"), add_lens(tess, 35, "G"), add_lens(tess, 50, "F")] {
      _ = tess.send(rate_call(spare, 9, 9, 9))
    }

    // Two other films come before or after this one is held, and take some of its days.
    var rng = random.new(seed), id = ""
    (otto, turn) = (joined("otto"), rng.below(3))
    for film in 0..3 {
      first = 9 + rng.below(3)
      if film == turn {
        id = hold_best_match(olga, a, june(10, 13)) else panic("there are three of each")
      } else {
        _ = hold_best_match(otto, [copy a, copy b][rng.below(2)], june(first, first + rng.below(2)))
      }
    }

    place = rng.below(2)
    flagged = olga.send(Server.sets.one(id)).hold?.places[place].lens.id else panic("it's held")
    tess.send(Server.lenses.set_in_stock(flagged, false))
    today = 10 + rng.below(4)
    skip_to_june(today)
    owner = signed_in("olga")
    tab = owner.open_tab("/sets/{id}")
    (offered, named) = (offers(tab), tab.texts(css(".after-move a")))
    is_told_none = tab.is_visible(no_replacement)

    move_to(owner, id, june(today, 13))
    tab.reload()
    expect is_told_none == offers(tab).is_empty()
    expect named == offers(tab).filter(it => not offered.has(it)) and after_move(tab).is_empty()
  })
}

test "while the favorite is unrated, a held set lists its lenses with no chart or replacements"
    with test_tabs {
  play(() => {
    Shelf { tess, olga, a, b, c, set_id, .. } = open_held_shelf()
    tess.send(Server.workshop.mark_serviced(a, 0, ""))
    tess.send(Server.lenses.set_in_stock(c, false))
    tab = olga.open_tab("/sets/{set_id}")
    expect held_lenses(tab) == c_and_a
      and tab.texts(css(".hold .badge")) == ["Out of stock", "Unrated"]
    expect tab.count(css("figure")) == 0 and not tab.screen().lower_ascii().contains("replace")
    expect olga.send(swap_call(set_id, 50, a, b)) fails e
      and e.message.starts_with("Your favorite has no")
  })
}

test "two held lenses whose focal lengths were mixed up can replace each other" with test_tabs {
  play(() => {
    Shelf { tess, olga, a, c, set_id, .. } = open_held_shelf()
    correct_length(tess, a, 35)
    correct_length(tess, c, 50)
    tab = olga.open_tab("/sets/{set_id}")
    expect offers(tab) == ["Cooke #A", "Cooke #C"]
    for target in ["Swap it in at 35 mm", "Swap it in at 50 mm"] { tab.click(target) }
    expect held_lenses(tab) == ["35 mm: Cooke #A", "50 mm: Cooke #C"]
      and cards(tab) == held_lenses(tab)
  })
}

test "a corrected favorite stays held through a rename, and has no replacement once the hold is finished"
    with test_tabs {
  play(() => {
    Shelf { tess, a, b, set_id, .. } = open_held_shelf()
    correct_length(tess, a, 40)
    date = each(20, 21)
    skip_to_june(date)
    olga = signed_in("olga")
    tab = olga.open_tab("/sets/{set_id}")
    tab.click("Edit")
    tab.type("Name", "Day Ferry")
    tab.click("Save")
    expect tab.is_visible("Day Ferry")
      and olga.send(Server.sets.one(set_id)).plan.focal_lengths == [35, 50]
    expect held_lenses(tab) == c_and_a and cards(tab) == ["35 mm: Cooke #C"]
    expect tab.texts(css(".hold .badge")) == ["Corrected to 40 mm"]
    if date == 20 {
      expect offers(tab) == ["Cooke #B"]
    } else {
      expect tab.is_visible("This hold is finished") and not tab.screen().contains("#B")
      expect olga.send(swap_call(set_id, 50, a, b)) fails e and e.message == not_on_offer
    }
  })
}
