// What's offered for a flagged lens in a held set, and swapping that in.
import calls { Edit }
import random
import tasks
import test_tabs { BrowserTab, css }
import time
import server/scenarios { TestClient, wait }
import ../share/shoot { Dates }
import ./lenses
import ./main { play }
import ./matching
import ./sets { Plan }
import ./workshop
import ./helpers/accounts { joined, signed_in }
import ./helpers/bookings {
  changes_in, hold_call, matched, move_to, save_held_set, save_set, swap_call,
}
import ./helpers/calendar { june, skip_to_june }
import ./helpers/scenery { Shelf, open_held_shelf, open_shelf }
import ./helpers/screens { c_and_a, cards, held_lenses, offers, refresh_time, retry_time }
import ./helpers/stock { add_lens, correct_length, rate_call }

with scenarios

const not_on_offer = "That replacement is no longer on offer."
const no_replacement = "No free lens can replace it."

test "a replacement is offered for a serviced lens, until it's rated again" with test_tabs {
  play(() => {
    Shelf { tess, olga, c, d, set_id, .. } = open_held_shelf()
    tess.send(Server.workshop.mark_serviced(c, 0, ""))
    tab = olga.open_tab("/sets/{set_id}")
    expect tab.texts(css(".offer")) == ["Replace it with Cooke #D? Fair match · 2 points warmer"]
    _ = tess.send(rate_call(c, 5, 5, 5, period: 1))
    wait(refresh_time)
    expect offers(tab).is_empty() and tab.count(css(".hold .badge")) == 0
    expect olga.send(swap_call(set_id, 35, c, d)) fails e and e.message == not_on_offer
  })
}

test "a replacement is offered for a lens that's out of stock, until it's put back" with test_tabs {
  play(() => {
    Shelf { tess, olga, c, set_id, .. } = open_held_shelf()
    (workshop_tab, tab) = (tess.open_tab("/lenses/{c}"), olga.open_tab("/sets/{set_id}"))
    for target in ["More", "Take out of stock", "Take it out"] { workshop_tab.click(target) }
    wait(refresh_time)
    expect tab.texts(css(".hold .badge")) == ["Out of stock"] and offers(tab) == ["Cooke #D"]

    for target in ["More", "Put back in stock"] { workshop_tab.click(target) }
    wait(refresh_time)
    expect held_lenses(tab) == c_and_a and cards(tab) == c_and_a
    expect tab.count(css(".hold .badge")) == 0 and offers(tab).is_empty()
  })
}

test "a swap holds the replacement, and frees the old lens" with test_tabs {
  play(() => {
    Shelf { tess, olga, a, b, c, set_id, .. } = open_held_shelf()
    tess.send(Server.workshop.mark_serviced(c, 0, ""))
    expect olga.send(swap_call(set_id, 35, c, b)) fails e and e.message == not_on_offer
    tab = olga.open_tab("/sets/{set_id}")
    tab.click("Swap it in at 35 mm")
    expect held_lenses(tab) == ["35 mm: Cooke #D", "50 mm: Cooke #A"] and offers(tab).is_empty()
    _ = tess.send(rate_call(c, 5, 5, 5, period: 1))
    expect matched(tess, a, june(10, 20)) == ["C", "B"]
    for target in ["Release the hold", "Release"] { tab.click(target) }
    expect changes_in(olga, set_id) == ["D to C"]
  })
}

test "a swap is refused if another set has just held the replacement" with test_tabs {
  play(() => {
    Shelf { tess, olga, b, c, d, set_id, .. } = open_held_shelf()
    tess.send(Server.workshop.mark_serviced(c, 0, ""))
    tab = olga.open_tab("/sets/{set_id}")
    tab.set_network(:late_request(5s))
    tab.click("Swap it in at 35 mm")
    _ = save_held_set(tess, b, june(15, 15), d, b)
    wait(retry_time)
    expect held_lenses(tab) == c_and_a and offers(tab).is_empty()
    expect tab.is_visible(no_replacement)
    expect olga.send(swap_call(set_id, 35, c, d)) fails e and e.message == not_on_offer
  })
}

test "of a swap, a move and a new hold that want one lens at once, exactly one gets it" {
  set_time_limit(2m)
  play(() => {
    Shelf { tess, olga, b, c, d, set_id, .. } = open_held_shelf()
    otto = joined("otto")
    tess.send(Server.workshop.mark_serviced(c, 0, ""))
    (moving_id, new_id) =
      (save_held_set(otto, b, june(25, 26), d, b), save_set(tess, b, june(15, 15), d, b))
    plan = otto.send(Server.sets.one(moving_id)).plan
    racing = [
      olga.new_call(swap_call(set_id, 35, c, d)),
      otto.new_call(Server.sets.update(moving_id, Edit.of(plan, Plan {
        ..plan,
        dates: june(15, 26),
      }))),
      tess.new_call(hold_call(new_id, june(15, 15), d, b)),
    ]
    statuses = simulate(only: [], () => tasks.map_index(3, i => racing[i].send().status()))
    expect statuses.sorted() == [200, 400, 400]
  })
}

fn after_move(tab: BrowserTab) -> List<Text> { tab.texts(css(".after-move")) }

const d_after_move = "Moving your first day to today, Jun 11, 2027, would put Cooke #D on offer."

// Otto holds D from 10 June to that day, and C goes out of stock. This opens Olga's set on 11 June.
fn open_while_shooting(shelf: Shelf, ottos_last: time.Day) -> BrowserTab {
  _ = save_held_set(joined("otto"), shelf.a, june(10, ottos_last), shelf.d, shelf.b)
  shelf.tess.send(Server.lenses.set_in_stock(shelf.c, false))
  skip_to_june(11)
  signed_in("olga").open_tab("/sets/{shelf.set_id}")
}

test "a film that's shooting is told of a lens that was only taken on a day that has passed"
    with test_tabs {
  play(() => {
    shelf = open_held_shelf()
    tab = open_while_shooting(shelf, 10)
    expect not tab.is_visible(no_replacement) and after_move(tab) == [d_after_move]
    expect offers(tab).is_empty() and not tab.is_visible("Swap it in at 35 mm")
    expect signed_in("olga").send(swap_call(shelf.set_id, 35, shelf.c, shelf.d)) fails e
      and e.message == not_on_offer

    tab.click("Edit")
    tab.type("First day", "2027-06-11")
    tab.click("Save")
    expect offers(tab) == ["Cooke #D"] and after_move(tab).is_empty()
    tab.click("Swap it in at 35 mm")
    expect held_lenses(tab) == ["35 mm: Cooke #D", "50 mm: Cooke #A"]
  })
}

test "a film that's shooting isn't told of a lens that's taken today" with test_tabs {
  play(() => {
    tab = open_while_shooting(open_held_shelf(), 11)
    expect tab.is_visible(no_replacement) and not tab.screen().contains("#D")
  })
}

test "a replacement is still offered when a move would bring a closer one" with test_tabs {
  play(() => {
    shelf = open_held_shelf()
    _ = shelf.tess.send(rate_call(add_lens(shelf.tess, 35, "E"), 9, 9, 9))
    tab = open_while_shooting(shelf, 10)
    expect offers(tab) == ["Cooke #E"] and after_move(tab) == [d_after_move]
    tab.click("Swap it in at 35 mm")
    expect held_lenses(tab) == ["35 mm: Cooke #E", "50 mm: Cooke #A"] and after_move(tab).is_empty()
  })
}

// Holds whatever a match around that 50 mm picks, unless there's no 35 or no 50 to be had.
fn hold_best_match(owner: TestClient, favorite: Text, dates: Dates?) -> Text? {
  proposal = owner.send(Server.matching.propose(favorite, dates))
  at_50 = if proposal.is_favorite_taken { try proposal.slots[1].pick?.id } else { favorite }
  save_held_set(owner, favorite, try dates, try proposal.slots[0].pick?.id, at_50)
}

test "a film that's shooting is told of just the lenses on offer now, and once it starts today" (
  seed: u32,
) with test_tabs {
  set_time_limit(3m)
  play(() => {
    Shelf { tess, olga, a, b, .. } = open_shelf()
    for spare in [add_lens(tess, 35, "E"), add_lens(tess, 35, "G"), add_lens(tess, 50, "F")] {
      _ = tess.send(rate_call(spare, 9, 9, 9))
    }

    // Two other films come before or after this one is held, and take some of its days.
    var rng = random.new(seed), id = ""
    (otto, turn) = (joined("otto"), rng.below(3))
    for film in 0..3 {
      first = 9 + rng.below(3)
      if film == turn {
        id = hold_best_match(olga, a, june(10, 13)) else panic("there are three of each")
      } else {
        _ = hold_best_match(otto, [copy a, copy b][rng.below(2)], june(first, first + rng.below(2)))
      }
    }

    place = rng.below(2)
    flagged = olga.send(Server.sets.one(id)).hold?.places[place].lens.id else panic("it's held")
    tess.send(Server.lenses.set_in_stock(flagged, false))
    today = 10 + rng.below(4)
    skip_to_june(today)
    owner = signed_in("olga")
    tab = owner.open_tab("/sets/{id}")
    (offered, named) = (offers(tab), tab.texts(css(".after-move a")))
    is_told_none = tab.is_visible(no_replacement)

    move_to(owner, id, june(today, 13))
    tab.reload()
    expect is_told_none == offers(tab).is_empty()
    expect named == offers(tab).filter(it => not offered.has(it)) and after_move(tab).is_empty()
  })
}

test "while the favorite is unrated, a held set lists its lenses with no chart or replacements"
    with test_tabs {
  play(() => {
    Shelf { tess, olga, a, b, c, set_id, .. } = open_held_shelf()
    tess.send(Server.workshop.mark_serviced(a, 0, ""))
    tess.send(Server.lenses.set_in_stock(c, false))
    tab = olga.open_tab("/sets/{set_id}")
    expect held_lenses(tab) == c_and_a
      and tab.texts(css(".hold .badge")) == ["Out of stock", "Unrated"]
    expect tab.count(css("figure")) == 0 and not tab.screen().lower_ascii().contains("replace")
    expect olga.send(swap_call(set_id, 50, a, b)) fails e
      and e.message.starts_with("Your favorite has no")
  })
}

test "two held lenses whose focal lengths were mixed up can replace each other" with test_tabs {
  play(() => {
    Shelf { tess, olga, a, c, set_id, .. } = open_held_shelf()
    correct_length(tess, a, 35)
    correct_length(tess, c, 50)
    tab = olga.open_tab("/sets/{set_id}")
    expect offers(tab) == ["Cooke #A", "Cooke #C"]
    for target in ["Swap it in at 35 mm", "Swap it in at 50 mm"] { tab.click(target) }
    expect held_lenses(tab) == ["35 mm: Cooke #A", "50 mm: Cooke #C"]
      and cards(tab) == held_lenses(tab)
  })
}

test "a corrected favorite stays held through a rename, and has no replacement once the hold is finished"
    with test_tabs {
  play(() => {
    Shelf { tess, a, b, set_id, .. } = open_held_shelf()
    correct_length(tess, a, 40)
    date = each(20, 21)
    skip_to_june(date)
    olga = signed_in("olga")
    tab = olga.open_tab("/sets/{set_id}")
    tab.click("Edit")
    tab.type("Name", "Day Ferry")
    tab.click("Save")
    expect tab.is_visible("Day Ferry")
      and olga.send(Server.sets.one(set_id)).plan.focal_lengths == [35, 50]
    expect held_lenses(tab) == c_and_a and cards(tab) == ["35 mm: Cooke #C"]
    expect tab.texts(css(".hold .badge")) == ["Corrected to 40 mm"]
    if date == 20 {
      expect offers(tab) == ["Cooke #B"]
    } else {
      expect tab.is_visible("This hold is finished") and not tab.screen().contains("#B")
      expect olga.send(swap_call(set_id, 50, a, b)) fails e and e.message == not_on_offer
    }
  })
}
