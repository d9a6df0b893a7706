// My sets, and the screen and the editor of a set that isn't held.
import calls { Edit }
import test_tabs { css }
import server/scenarios { becomes_true }
import ./lenses
import ./main { play }
import ./matching
import ./sets
import ./workshop
import ./helpers/accounts { joined, technician }
import ./helpers/bookings { ask_for, seen_picks }
import ./helpers/calendar { june }
import ./helpers/scenery { Shelf, open_house, open_shelf, save_call }
import ./helpers/screens { badges, save_as, type_dates }
import ./helpers/stock { rate_call }

with scenarios

test "an operator saves a set, edits it and deletes it" with test_tabs {
  play(() => {
    tab = joined("olga").open_tab("/match/{open_house().favorite}")
    expect tab.is_disabled("Save set")
    for target in ["25 mm", "85 mm"] { tab.click(target) }
    save_as(tab, "Night Ferry")
    expect tab.texts(css(".pick")) == ["Cooke #EVEN", "Cooke #FAV", "Cooke #COLD"]

    for target in ["Edit", "85 mm", "25 mm", "35 mm"] { tab.click(target) }
    tab.type("Note", "Prep on Monday")
    tab.click("Save")

    // The 25 mm stays, since it was the only one left when it was pressed.
    expect tab.texts(css(".pick")) == ["Cooke #EVEN", "Cooke #TWIN", "Cooke #FAV"]
    expect tab.is_visible("Prep on Monday")

    for target in ["More", "Delete this set", "Delete"] { tab.click(target) }
    expect tab.address() == "/sets" and tab.is_visible("You haven't saved a set yet")
  })
}

test "the list sums up each set, and a set says which pick has changed" with test_tabs {
  play(() => {
    (house, olga) = (open_house(), joined("olga"))
    _ = olga.send(save_call(house))
    _ = olga.send(
      Server.sets.save(
        house.favorite,
        :super_35,
        seen_picks([25], [copy house.even_25]),
        "Short",
        "",
      )
    )
    tab = olga.open_tab("/sets")
    expect tab.texts(css(".card-link")) == ["Short", "Night Ferry"]
    expect badges(tab) == ["All match", "1 with no match"]

    house.tess.send(Server.workshop.mark_serviced(house.even_25, 0, ""))
    expected: List<Text> = [
      "1 odd one out", "1 pick has changed", "1 odd one out", "1 with no match",
      "1 pick has changed",
    ]
    expect becomes_true(15s, () => badges(tab) == expected)
    tab.click("Short")
    expect tab.texts(css(".changes li")) == ["25 mm: Cooke #SPIKY, in place of Cooke #EVEN"]
    tab.click("Got it")
    expect tab.count(css(".changes")) == 0
  })
}

test "the list doesn't call a set all matched once its favorite has been sold" with test_tabs {
  play(() => {
    (house, olga) = (open_house(), joined("olga"))
    seen = seen_picks([25], [copy house.even_25])
    _ = olga.send(Server.sets.save(house.favorite, :super_35, seen, "Short", ""))
    house.tess.send(Server.lenses.set_in_stock(house.favorite, false))
    expect olga.open_tab("/sets").texts(css(".badge"))
      == ["Favorite out of stock", "1 with no match", "1 pick has changed"]
  })
}

test "every screen that shows a set says whether its favorite is out of stock" with test_tabs {
  set_time_limit(2m)
  play(() => {
    (house, olga) = (open_house(), joined("olga"))
    (is_in_stock, is_rated, asks_for_own) =
      (each(true, false), each(true, false), each(true, false))

    // The favorite is a 25 mm. With this rating, neither its stand-in nor the 35 mm is an odd one.
    _ = technician("tia").send(rate_call(house.even_25, 4, 2, 10))
    twin = olga.send(Server.matching.propose(house.even_25)).slots[0].pick?.id
    seen = if asks_for_own {
      seen_picks([25, 35], [copy house.even_25, twin])
    } else {
      seen_picks([35], [twin])
    }

    id = olga.send(Server.sets.save(house.even_25, :super_35, seen, "A film", ""))
    house.tess.send(Server.lenses.set_in_stock(house.even_25, is_in_stock))
    if not asks_for_own { _ = ask_for(olga, id, [35]) }
    if not is_rated {
      house.tess.send(Server.workshop.mark_serviced(house.even_25, 0, ""))
    }

    tab = olga.open_tab("/sets")
    expect tab.is_visible("All match") == (is_in_stock and is_rated)
    lengths = if asks_for_own { "25,35" } else { "35" }
    for address in ["/sets", "/sets/{id}", "/match/{house.even_25}?lengths={lengths}"] {
      tab.visit(address)
      expect tab.has_text(css("main"), "out of stock") == not is_in_stock

      // It's only suggested where it would help.
      expect tab.has_text(css("main"), "find a stand-in")
        == (address != "/sets" and not is_in_stock and is_rated and not asks_for_own)
    }
  })
}

test "the notice that a favorite is out of stock is as wide as the others" with test_tabs {
  play(() => {
    shelf = open_shelf()
    shelf.tess.send(Server.lenses.set_in_stock(shelf.a, false))
    boxes = shelf.olga.open_tab("/sets/{shelf.set_id}").bounding_boxes(css("main .alert"))
    expect boxes.size == 2 and boxes[0].width == boxes[1].width
  })
}

test "nothing that a technician presses at random breaks the page" with test_tabs {
  set_time_limit(2m)
  play(() => {
    house = open_house()
    set_id = house.tess.send(save_call(house))
    house.tess.open_tab(each("/sets/{set_id}", "/lenses/{house.favorite}")).run_random_steps(60)
  })
}

test "a saved set's dates can be added, typed afresh and removed" with test_tabs {
  play(() => {
    Shelf { olga, set_id, .. } = open_shelf()
    tab = olga.open_tab("/sets/{set_id}")
    tab.click("Edit")
    type_dates(tab, "2027-06-10", "2027-06-09")
    tab.click("Save")
    expect tab.has_text(
      css("dialog"),
      "The last day can't be before the first, and they may cover at most 366 days.",
    )
    tab.type("Last day", "2027-06-20")
    tab.click("Save")
    expect olga.send(Server.sets.one(set_id)).plan.dates == june(10, 20)

    tab.click("Edit")
    type_dates(tab, "", "")
    type_dates(tab, "2027-06-10", "2027-06-20")
    tab.click("Save")
    expect olga.send(Server.sets.one(set_id)).plan.dates == june(10, 20)

    tab.click("Edit")
    type_dates(tab, "", "")
    tab.click("Save")
    expect olga.send(Server.sets.one(set_id)).plan.dates is none
  })
}
