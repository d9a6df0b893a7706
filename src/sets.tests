import calls
import random
import tasks
import test_tabs { BrowserTab, css }
import server/scenarios { TestClient, becomes_true, kill, start, wait }
import ./main { play }
import ./workshop
import ./helpers/accounts { joined, signed_in, technician }
import ./helpers/bookings { ask_for, changes_in, seen_picks }
import ./helpers/calendar { june }
import ./helpers/scenery { Shelf, open_held_shelf, open_house, open_shelf, save_call }
import ./helpers/screens {
  begin_saving, cards, copy_link, leave_and_return, open_a_copy, refresh_time, retry_time, save_as,
  type_dates, use_real_keys,
}
import ./helpers/stock { correct_length, rate_call }

with scenarios

test "only its owner can see, edit or delete a set" {
  play(() => {
    (house, olga) = (open_house(), joined("olga"))
    id = olga.send(save_call(house))
    plan = olga.send(Server.sets.one(id)).plan
    for other in [joined("otto"), signed_in("admin"), copy house.tess] {
      expect other.send(Server.sets.mine()).is_empty()
      expect other.send(Server.sets.one(id)) fails e and e.kind is :not_found
      expect other.send(Server.sets.update(id, Edit.of(plan, plan))) fails e
        and e.kind is :not_found
      expect other.send(Server.sets.delete(id, Seen.of(plan))) fails e and e.kind is :not_found
    }

    kill()
    start([])
    expect olga.send(Server.sets.mine()).map(it => it.plan.name) == ["Night Ferry"]
  })
}

test "a set isn't saved with picks that its owner hasn't seen, or with an unrated favorite" {
  play(() => {
    (house, olga) = (open_house(), joined("olga"))
    house.tess.send(Server.workshop.mark_serviced(house.even_25, 0, ""))
    expect olga.send(save_call(house)) fails e
      and e.message.starts_with("The closest matches have just changed.")
    house.tess.send(Server.workshop.mark_serviced(house.favorite, 0, ""))
    expect olga.send(save_call(house)) fails e
      and e.message.starts_with("Your favorite has no current ratings")
    expect olga.send(Server.sets.mine()).is_empty()
  })
}

test "a set isn't saved if a pick has moved to another of its focal lengths" {
  play(() => {
    (house, olga) = (open_house(), joined("olga"))
    twin = olga.send(Server.lenses.list()).first_where(it => it.details.serial == "TWIN")
      else panic("the house has it")
    as_shown = Server.sets.save(
      house.favorite,
      :super_35,
      seen_picks([35, 40], [copy twin.id, none]),
      "A",
      "",
    )
    _ = olga.send(as_shown)
    corrected = Details { ..twin.details, focal_length: 40 }
    _ = house.tess.send(Server.lenses.correct(twin.id, Edit.of(twin.details, corrected)))
    expect olga.send(as_shown) fails e
      and e.message.starts_with("The closest matches have just changed.")
  })
}

test "changed picks are reported until the owner accepts the ones that they saw" {
  play(() => {
    (house, olga) = (open_house(), joined("olga"))
    id = olga.send(save_call(house))
    expect changes_in(olga, id).is_empty()
    house.tess.send(Server.workshop.mark_serviced(house.even_25, 0, ""))
    earlier = olga.send(Server.sets.one(id))
    _ = house.tess.send(rate_call(house.new_135, 5, 5, 5))
    longer = Plan { ..earlier.plan, focal_lengths: [25, 35, 135] }
    _ = olga.send(Server.sets.update(id, Edit.of(earlier.plan, longer)))
    expect changes_in(olga, id) == ["EVEN to SPIKY", "none to NEW"]

    expect olga.send(Server.sets.accept_changes(id, Seen.of(earlier.changes))) fails e
      and e.code == "changed_elsewhere"
    expect olga.send(Server.sets.delete(id, Seen.of(earlier.plan))) fails e
      and e.code == "changed_elsewhere"
    olga.send(Server.sets.accept_changes(id, Seen.of(olga.send(Server.sets.one(id)).changes)))
    expect changes_in(olga, id).is_empty()
  })
}

test "a set says when its favorite takes a stand-in's place, and when it gives it up again" {
  play(() => {
    (house, olga) = (open_house(), joined("olga"))
    house.tess.send(Server.lenses.set_in_stock(house.even_25, false))
    stand_in = olga.send(Server.matching.propose(house.even_25)).slots[0].pick?.id
    id = olga.send(
      Server.sets.save(house.even_25, :super_35, seen_picks([25], [stand_in]), "A film", "")
    )
    house.tess.send(Server.lenses.set_in_stock(house.even_25, true))
    expect changes_in(olga, id) == ["SPIKY to EVEN"]

    olga.send(Server.sets.accept_changes(id, Seen.of(olga.send(Server.sets.one(id)).changes)))
    expect changes_in(olga, id).is_empty()
    house.tess.send(Server.lenses.set_in_stock(house.even_25, false))
    expect changes_in(olga, id) == ["EVEN to SPIKY"]
  })
}

test "if a pick is serviced while its set is being saved, the owner is told one way or the other" {
  play(() => {
    (house, olga) = (open_house(), joined("olga"))
    statuses = simulate(only: [], () => tasks.map_index(2, i => {
      if i == 0 { return olga.post_call(save_call(house)).status() }
      house.tess.post_call(Server.workshop.mark_serviced(house.even_25, 0, "")).status()
    }))

    told = olga.send(Server.sets.mine()).flat_map(set => changes_in(olga, set.id))
    expect statuses[1] == 200
    if statuses[0] == 200 {
      expect told == ["EVEN to SPIKY"]
    } else {
      expect statuses[0] == 400 and olga.send(Server.sets.mine()).is_empty()
    }
  })
}

test "one person's limit on sets doesn't stop another" {
  play(() => {
    (house, olga) = (open_house(), joined("olga"))
    for _ in 0..100 { _ = olga.send(save_call(house)) }
    expect olga.send(save_call(house)) fails e
      and e.message == "You have 100 sets. Delete one to save another."
    _ = house.tess.send(save_call(house))
  })
}

test "a set's focal lengths go from wide to long, with none repeated" {
  expect FocalLengths.of([9.5, 25]) is not none
  expect FocalLengths.of([]) is none and FocalLengths.of([25, 25]) is none
  expect FocalLengths.of([50, 25]) is none
  play(() => {
    (house, olga) = (open_house(), joined("olga"))
    lengths: List<FocalLength> =
      each([], [50], [14, 14], [18, 14], List.filled_by(101, i => lens.Millimeters.units(10 + i)))
    seen = seen_picks(lengths, lengths.map(it => if it == 50 { copy house.favorite } else { none }))
    expect olga.send(Server.sets.save(house.favorite, :super_35, seen, "A film", "")) fails e
      and e.message == "Choose from 1 to 100 focal lengths besides your favorite's."
  })
}

// ## Through the page

test "an operator saves a set, edits it and deletes it" with test_tabs {
  play(() => {
    tab = joined("olga").open_tab("/match/{open_house().favorite}")
    expect tab.is_disabled("Save set")
    for target in ["25 mm", "85 mm"] { tab.click(target) }
    save_as(tab, "Night Ferry")
    expect tab.texts(css(".pick")) == ["Cooke #EVEN", "Cooke #FAV", "Cooke #COLD"]

    for target in ["Edit", "85 mm", "25 mm", "35 mm"] { tab.click(target) }
    tab.type("Note", "Prep on Monday")
    tab.click("Save")

    // The 25 mm stays, since it was the only one left when it was pressed.
    expect tab.texts(css(".pick")) == ["Cooke #EVEN", "Cooke #TWIN", "Cooke #FAV"]
    expect tab.is_visible("Prep on Monday")

    for target in ["More", "Delete this set", "Delete"] { tab.click(target) }
    expect tab.address() == "/sets" and tab.is_visible("You haven't saved a set yet")
  })
}

test "a set can be saved from the page with a focal length that has no match" with test_tabs {
  play(() => {
    tab = joined("olga").open_tab("/match/{open_house().favorite}?lengths=18,25,135")
    save_as(tab, "Night Ferry")
    expect tab.address().starts_with("/sets/") and tab.count(css(".changes")) == 0
    expect tab.is_visible("There's no rated lens in stock for 18 mm, 135 mm.")
  })
}

test "a pick that changes while its set is being named isn't saved unnoticed" with test_tabs {
  play(() => {
    (house, olga) = (open_house(), joined("olga"))
    tab = olga.open_tab("/match/{house.favorite}?lengths=25")
    begin_saving(tab, "Night Ferry")
    house.tess.send(Server.workshop.mark_serviced(house.even_25, 0, ""))
    wait(refresh_time)
    tab.click("Save")
    expect olga.send(Server.sets.mine()).is_empty() and tab.value("Name") == "Night Ferry"

    tab.click("Save")
    expect tab.address().starts_with("/sets/")
    expect tab.texts(css(".pick")) == ["Cooke #SPIKY", "Cooke #FAV"]
  })
}

type Meanwhile = rate | service | restock | correct

fn interfere(tess: TestClient, change: Meanwhile, serial: Str) {
  listing = tess.send(Server.lenses.list()).first_where(it => it.details.serial == serial)
    else panic("the house has it")
  Listing { id, details, is_in_stock, .. } = listing
  match change {
    :rate => _ = technician("tia").send(rate_call(id, 0, 10, 10))
    :service => tess.send(Server.workshop.mark_serviced(id, 0, ""))
    :restock => tess.send(Server.lenses.set_in_stock(id, not is_in_stock))
    :correct => _ = tess.send(Server.lenses.correct(id, Edit.of(details, Details {
      ..details,
      focal_length: 135,
    })))
  }
}

fn filled_length(client: TestClient, lens_id: Str) -> FocalLength? {
  listing = client.send(Server.lenses.one(lens_id))
  if listing.is_in_stock { listing.details.focal_length } else { none }
}

test "whatever happens while a set is being named, it's saved as it was chosen or the dialog stays"
    with test_tabs {
  set_time_limit(3m)
  play(() => {
    (house, olga) = (open_house(), joined("olga"))
    (favorite, lengths, serial) = each(
      (copy house.favorite, "25,50,135", "EVEN"),
      (copy house.favorite, "25,50,135", "NEW"),
      (copy house.favorite, "25,50,135", "FAV"),
      (copy house.favorite, "25", "FAV"),
      (copy house.even_25, "25", "EVEN"),
    )

    // That last set is only a stand-in.
    if favorite == house.even_25 { interfere(house.tess, :restock, "EVEN") }
    address = "/match/{favorite}?lengths={lengths}"
    tab = olga.open_tab(address)
    picks = css(".picks > :not(.favorite) h3, .picks > :not(.favorite) .pick")
    (chosen, filled) = (tab.texts(picks), filled_length(olga, favorite))
    begin_saving(tab, "Night Ferry")
    interfere(house.tess, each(Meanwhile.rate, :service, :restock, :correct), serial)
    wait(refresh_time)
    is_as_chosen =
      olga.open_tab(address).texts(picks) == chosen and filled_length(olga, favorite) == filled
    tab.click("Save")
    expect olga.send(Server.sets.mine()).size == if is_as_chosen { 1 } else { 0 }
    if not is_as_chosen {
      expect tab.value("Name") == "Night Ferry" and tab.count(css("dialog .form-error")) == 1
    }
  })
}

test "a set is saved once, whatever the network does" with test_tabs {
  play(() => {
    olga = joined("olga")
    tab = olga.open_tab("/match/{open_house().favorite}?lengths=25")
    begin_saving(tab, "Night Ferry")
    tab.set_network(each(:lost_request(1), :lost_reply(1), :repeat(5s)))
    tab.click("Save")
    wait(retry_time)
    expect olga.send(Server.sets.mine()).size == 1 and tab.address().starts_with("/sets/")
  })
}

test "the list sums up each set, and a set says which pick has changed" with test_tabs {
  play(() => {
    (house, olga) = (open_house(), joined("olga"))
    _ = olga.send(save_call(house))
    _ = olga.send(
      Server.sets.save(
        house.favorite,
        :super_35,
        seen_picks([25], [copy house.even_25]),
        "Short",
        "",
      )
    )
    tab = olga.open_tab("/sets")
    expect tab.texts(css(".card-link")) == ["Short", "Night Ferry"]
    expect tab.texts(css(".badge")) == ["All match", "1 with no match"]

    house.tess.send(Server.workshop.mark_serviced(house.even_25, 0, ""))
    expected: List<Text> = [
      "1 odd one out", "1 pick has changed", "1 odd one out", "1 with no match",
      "1 pick has changed",
    ]
    expect becomes_true(15s, () => tab.texts(css(".badge")) == expected)
    tab.click("Short")
    expect tab.texts(css(".changes li")) == ["25 mm: Cooke #SPIKY, in place of Cooke #EVEN"]
    tab.click("Got it")
    expect tab.count(css(".changes")) == 0
  })
}

test "the list doesn't call a set all matched once its favorite has been sold" with test_tabs {
  play(() => {
    (house, olga) = (open_house(), joined("olga"))
    seen = seen_picks([25], [copy house.even_25])
    _ = olga.send(Server.sets.save(house.favorite, :super_35, seen, "Short", ""))
    house.tess.send(Server.lenses.set_in_stock(house.favorite, false))
    expect olga.open_tab("/sets").texts(css(".badge"))
      == ["Favorite out of stock", "1 with no match", "1 pick has changed"]
  })
}

test "every screen that shows a set says whether its favorite is out of stock" with test_tabs {
  set_time_limit(2m)
  play(() => {
    (house, olga) = (open_house(), joined("olga"))
    (is_in_stock, is_rated, asks_for_own) =
      (each(true, false), each(true, false), each(true, false))

    // The favorite is a 25 mm. With this rating, neither its stand-in nor the 35 mm is an odd one.
    _ = technician("tia").send(rate_call(house.even_25, 4, 2, 10))
    twin = olga.send(Server.matching.propose(house.even_25)).slots[0].pick?.id
    seen = if asks_for_own {
      seen_picks([25, 35], [copy house.even_25, twin])
    } else {
      seen_picks([35], [twin])
    }

    id = olga.send(Server.sets.save(house.even_25, :super_35, seen, "A film", ""))
    house.tess.send(Server.lenses.set_in_stock(house.even_25, is_in_stock))
    if not asks_for_own { _ = ask_for(olga, id, [35]) }
    if not is_rated {
      house.tess.send(Server.workshop.mark_serviced(house.even_25, 0, ""))
    }

    tab = olga.open_tab("/sets")
    expect tab.is_visible("All match") == (is_in_stock and is_rated)
    lengths = if asks_for_own { "25,35" } else { "35" }
    for address in ["/sets", "/sets/{id}", "/match/{house.even_25}?lengths={lengths}"] {
      tab.visit(address)
      expect tab.has_text(css("main"), "out of stock") == not is_in_stock

      // It's only suggested where it would help.
      expect tab.has_text(css("main"), "find a stand-in")
        == (address != "/sets" and not is_in_stock and is_rated and not asks_for_own)
    }
  })
}

test "the notice that a favorite is out of stock is as wide as the others" with test_tabs {
  play(() => {
    shelf = open_shelf()
    shelf.tess.send(Server.lenses.set_in_stock(shelf.a, false))
    boxes = shelf.olga.open_tab("/sets/{shelf.set_id}").bounding_boxes(css("main .alert"))
    expect boxes.size == 2 and boxes[0].width == boxes[1].width
  })
}

test "a copied link shows someone else the same picks" with test_tabs {
  play(() => {
    (house, olga) = (open_house(), joined("olga"))
    tab = olga.open_tab("/sets/{olga.send(save_call(house))}")
    open_a_copy(tab)
    other = joined("otto").open_tab(copy_link(tab))
    expect other.texts(css(".pick")) == ["Cooke #EVEN", "Cooke #FAV"]
  })
}

test "every way back to a match keeps the focal lengths and the camera" with test_tabs {
  play(() => {
    tab = joined("olga").open_tab("/match/{open_house().favorite}")
    camera = each(Sensor.super_16, :super_35, :full_frame, :large_65)
    for length in ["25 mm", "85 mm"] { tab.click(length) }
    tab.type("Angles of view on", camera.name)
    chosen = tab.texts(css(".picks h3"))

    tab.click("Choose another favorite")
    tab.type("Find a lens", "cold")
    tab.reload()
    tab.click("Match Cooke 85 mm #COLD")
    expect tab.texts(css(".picks h3")) == chosen

    save_as(tab, "Night Ferry")
    expect tab.address().starts_with("/sets/") and tab.texts(css(".picks h3")) == chosen
    open_a_copy(tab)
    expect tab.address().starts_with("/match/") and tab.texts(css(".picks h3")) == chosen
  })
}

test "nothing that a technician presses at random breaks the page" with test_tabs {
  set_time_limit(2m)
  play(() => {
    house = open_house()
    set_id = house.tess.send(save_call(house))
    house.tess.open_tab(each("/sets/{set_id}", "/lenses/{house.favorite}")).run_random_steps(60)
  })
}

// ## The favorite's own focal length

test "a set keeps its 50 mm when its favorite turns out to be a 40 mm" with test_tabs {
  play(() => {
    shelf = open_shelf()
    correct_length(shelf.tess, shelf.a, 40)
    tab = shelf.olga.open_tab("/sets/{shelf.set_id}")
    expect cards(tab) == ["35 mm: Cooke #C", "40 mm: Cooke #A", "50 mm: Cooke #B"]
    expect tab.texts(css(".changes li")) == ["50 mm: Cooke #B, in place of Cooke #A"]
    tab.click("Got it")
    expect tab.count(css(".changes")) == 0

    correct_length(shelf.tess, shelf.a, 50)
    tab.reload()
    expect cards(tab) == ["35 mm: Cooke #C", "50 mm: Cooke #A"]
    expect tab.texts(css(".changes li")) == ["50 mm: Cooke #A, in place of Cooke #B"]
  })
}

test "Save stops once if the favorite's focal length is corrected while its set is being named"
    with test_tabs {
  play(() => {
    shelf = open_shelf()
    tab = shelf.olga.open_tab("/match/{shelf.a}?lengths=35")
    begin_saving(tab, "Dune")
    correct_length(shelf.tess, shelf.a, 40)
    wait(refresh_time)
    tab.click("Save")
    expect shelf.olga.send(Server.sets.mine()).size == 1 and tab.value("Name") == "Dune"
    expect tab.has_text(css("dialog .form-error"), "because this has changed since you opened it")

    tab.click("Save")
    expect tab.address().starts_with("/sets/") and tab.count(css(".changes")) == 0
    expect cards(tab) == ["35 mm: Cooke #C", "40 mm: Cooke #A", "50 mm: Cooke #B"]
  })
}

test "a set isn't saved if its favorite has left a focal length, and the page hasn't heard" {
  play(() => {
    Shelf { tess, olga, a, c, .. } = open_shelf()
    as_shown = Server.sets.save(a, :super_35, seen_picks([35, 50], [copy c, copy a]), "Dune", "")
    _ = olga.send(as_shown)
    interfere(tess, each(Meanwhile.correct, :restock), "A")
    expect olga.send(as_shown) fails e
      and e.message.starts_with("The closest matches have just changed.")
  })
}

test "a focal length that the favorite has left stays until the owner drops it" with test_tabs {
  play(() => {
    shelf = open_shelf()
    shelf.tess.send(Server.lenses.set_in_stock(shelf.b, false))
    tab = shelf.olga.open_tab("/sets")
    expect tab.texts(css(".saved-sets small")) == ["Cooke 50 mm, with 35 mm"]
    correct_length(shelf.tess, shelf.a, 40)
    tab.reload()
    expect tab.texts(css(".saved-sets small")) == ["Cooke 40 mm, with 35 mm, 50 mm"]
    expect tab.texts(css(".badge")) == ["1 with no match", "1 pick has changed"]
    tab.click("Night Ferry")
    expect tab.is_visible("There's no rated lens in stock for 50 mm.")

    for target in ["Edit", "50 mm", "Save"] { tab.click(target) }
    expect tab.count(css(".picks > *")) == 2 and tab.count(css(".changes, dialog")) == 0
    expect cards(tab) == ["35 mm: Cooke #C", "40 mm: Cooke #A"]
    expect shelf.olga.send(Server.sets.one(shelf.set_id)).plan.focal_lengths == [35, 40]
  })
}

test "a saved set gets a stand-in for as long as its favorite is out of stock" with test_tabs {
  play(() => {
    shelf = open_shelf()
    shelf.tess.send(Server.lenses.set_in_stock(shelf.a, false))
    tab = shelf.olga.open_tab("/sets/{shelf.set_id}")
    expect tab.is_visible("Your favorite is out of stock.")
    expect cards(tab) == ["35 mm: Cooke #C", "50 mm: Cooke #A", "50 mm: Cooke #B"]
    expect tab.texts(css(".changes li")) == ["50 mm: Cooke #B, in place of Cooke #A"]

    shelf.tess.send(Server.lenses.set_in_stock(shelf.a, true))
    tab.reload()
    expect cards(tab) == ["35 mm: Cooke #C", "50 mm: Cooke #A"] and tab.count(css(".changes")) == 0
  })
}

test "an edit that's open while the favorite is corrected loses no focal length" with test_tabs {
  play(() => {
    shelf = open_shelf()
    tab = shelf.olga.open_tab("/sets/{shelf.set_id}")
    tab.click("Edit")
    expect tab.is_checked("50 mm") and tab.is_disabled("50 mm")
    tab.type("Note", "Prep on Monday")
    correct_length(shelf.tess, shelf.a, 40)
    wait(each(0s, refresh_time))
    tab.click("Save")
    expect cards(tab) == ["35 mm: Cooke #C", "40 mm: Cooke #A", "50 mm: Cooke #B"]
    expect tab.is_visible("Prep on Monday") and changes_in(shelf.olga, shelf.set_id) == ["A to B"]
  })
}

test "a set without its favorite's focal length, as the earlier ones are, gains it at an edit"
    with test_tabs {
  play(() => {
    Shelf { tess, olga, a, set_id, .. } = open_shelf()
    tess.send(Server.lenses.set_in_stock(a, false))
    expect ask_for(olga, set_id, [35]) == [35]
    tess.send(Server.lenses.set_in_stock(a, true))
    tab = olga.open_tab("/sets/{set_id}")
    expect cards(tab) == ["35 mm: Cooke #C", "50 mm: Cooke #A"] and tab.count(css(".changes")) == 0

    for target in ["Edit", "Save"] { tab.click(target) }
    expect changes_in(olga, set_id).is_empty()
    correct_length(tess, a, 40)
    expect changes_in(olga, set_id) == ["A to B"]
  })
}

test "the favorite's focal length doesn't count toward a set's limits" {
  play(() => {
    Shelf { tess, olga, a, set_id, .. } = open_shelf()
    expect ask_for(olga, set_id, [50]) fails e and e.message == outside_limits

    hundred: FocalLengths = List.filled_by(100, i => lens.Millimeters.units(10 + i))
    seen = seen_picks(hundred + [50], List<Text?>.filled(100, none) + [copy a])
    id = olga.send(Server.sets.save(a, :super_35, seen, "Dune", ""))
    full = ask_for(olga, id, hundred)
    expect full.size == 101

    // Once the favorite has left it, it counts like any other, but the set doesn't lose it.
    tess.send(Server.lenses.set_in_stock(a, false))
    expect ask_for(olga, id, full) == full
    tess.send(Server.lenses.set_in_stock(a, true))
    correct_length(tess, a, 40)
    expect changes_in(olga, id) == ["A to B"]
    expect ask_for(olga, id, full) fails e and e.message == outside_limits
    expect ask_for(olga, id, full[1..]) == full[1..100] + [40, 50]
  })
}

test "a set whose favorite has taken its only other focal length can still be renamed"
    with test_tabs {
  play(() => {
    Shelf { tess, olga, a, set_id, .. } = open_shelf()
    tess.send(Server.lenses.set_in_stock(a, false))
    _ = ask_for(olga, set_id, [50])
    tess.send(Server.lenses.set_in_stock(a, true))
    tab = olga.open_tab("/sets/{set_id}")
    tab.click("Edit")
    tab.type("Name", "Dune")
    for target in ["Save", "My sets"] { tab.click(target) }
    expect tab.texts(css(".card-link, .saved-sets small")) == ["Dune", "Cooke 50 mm"]
  })
}

// ## Dates

const bad_dates = "The last day can't be before the first, and they may cover at most 366 days."

test "the dates go along to another favorite, the saved set, a shared link and a printout"
    with test_tabs {
  play(() => {
    shelf = open_shelf()
    (shown, heading) = ("Jun 10, 2027 to Jun 20, 2027", css("hgroup"))
    tab = shelf.olga.open_tab("/match/{shelf.a}?lengths=35")
    type_dates(tab, "2027-06-10", "2027-06-20")
    for target in ["Choose another favorite", "Match Cooke 50 mm #B"] { tab.click(target) }
    save_as(tab, "Dune")
    tab.click("My sets")
    expect tab.is_visible(shown)
    tab.click("Dune")
    printed = shelf.olga.open_tab(tab.address())

    open_a_copy(tab)
    other = joined("otto").open_tab(copy_link(tab))
    expect other.value("First day") == "2027-06-10" and other.value("Last day") == "2027-06-20"
    for page in [printed, other] {
      page.set_printing(true)
      expect page.has_text(heading, shown)
    }
  })
}

test "a match can't be saved with one day, with its last day first, or for 367 days"
    with test_tabs {
  play(() => {
    shelf = open_shelf()
    (last, reason) =
      each(("", "Enter both days"), ("2027-06-09", bad_dates), ("2028-06-10", bad_dates))
    tab = shelf.olga.open_tab("/match/{shelf.a}?lengths=35")
    type_dates(tab, "2027-06-10", last)
    expect tab.is_disabled("Save set") and tab.has_text(css("main"), reason)
    tab.type("Last day", "2028-06-09")
    expect not tab.is_disabled("Save set") and not tab.has_text(css("main"), reason)
  })
}

// Types over a day as a person does, from its month on.
fn press_digits(tab: BrowserTab, field: Str, digits: Str) {
  if digits.is_empty() { return }
  tab.focus("Copy link")
  tab.focus(field)
  for digit in digits.chars { tab.press("{digit}") }
}

fn warns_of_days(tab: BrowserTab) -> Bool {
  is_warned = tab.has_text(css("main"), "these picks may not be free")
  expect tab.is_disabled("Save set") == is_warned
  is_warned
}

// Saves the open match, and returns the dates that the server then has.
fn saved_dates(tab: BrowserTab, owner: TestClient) -> Dates? {
  save_as(tab, "Dune")
  owner.send(Server.sets.mine())[0].plan.dates
}

test "a match with bad days can't be saved, until it has valid ones or none" with test_tabs {
  set_time_limit(3m)
  play(() => {
    (a, otto) = (open_held_shelf().a, joined("otto"))
    tab = otto.open_tab("/")
    use_real_keys(tab)
    for (query, first, last) in [
      ("", "061027", "062027"),
      ("", "0610", "0620"),
      ("", "06", ""),
      ("", "06312027", "06312027"),
      ("&first=2027-06-31&last=2027-06-31", "", ""),
    ] {
      for dates in [none, some(june(21, 25))] {
        tab.visit("/match/{a}?lengths=35{query}")
        press_digits(tab, "First day", first)
        press_digits(tab, "Last day", last)
        expect warns_of_days(tab)
        if dates is none {
          tab.click("Use no dates")
        } else {
          press_digits(tab, "First day", "06212027")
          press_digits(tab, "Last day", "06252027")
        }

        expect not warns_of_days(tab) and saved_dates(tab, otto) == dates
        expect cards(tab) == ["35 mm: Cooke #C", "50 mm: Cooke #A"]
      }
    }
  })
}

test "a day that's only a 0 stops the press on Save set that leaves it" with test_tabs {
  play(() => {
    Shelf { olga, a, .. } = open_shelf()
    tab = olga.open_tab("/match/{a}?lengths=35")
    use_real_keys(tab)
    press_digits(tab, "First day", "0")
    tab.click("Save set")
    expect warns_of_days(tab) and tab.count(css("dialog")) == 0
  })
}

fn erase_day(tab: BrowserTab, field: Str) {
  press_digits(tab, field, "06")
  for key in ["backspace", "tab", "backspace", "shift+tab", "shift+tab", "backspace"] {
    tab.press(key)
  }
}

type DayStep =
  | type_whole
  | type_part
  | erase
  | use_none
  | tab_through
  | reload
  | go_back
  | change_favorite

test "whatever is typed as a match's days, it's saved with just those or not at all"
    with test_tabs {
  set_time_limit(3m)
  seed = each(0..6)
  play(() => {
    Shelf { olga, a, .. } = open_shelf()
    tab = olga.open_tab("/match/{a}?lengths=35")
    use_real_keys(tab)
    var rng = random.new(seed), typed: List<Text> = ["", ""]
    for _ in 0..16 {
      at = rng.below(2)
      field = ["First day", "Last day"][at]
      digits = ["06102027", "06202027", "06312027"][if rng.below(4) == 0 { 2 } else { at }]
      step = DayStep.all[rng.below(DayStep.all.size)]
      match step {
        :type_whole | :type_part | :erase => {
          size = if step is :type_whole { 8 } else if step is :erase { 0 } else { 1 + rng.below(7) }
          typed[at] = digits[..size]
          erase_day(tab, field)
          press_digits(tab, field, typed[at])

          // Chromium only takes in a lone 0 as the field is left.
          if size == 1 { tab.focus("Copy link") }
        }
        :tab_through => {
          tab.focus("Copy link")
          tab.focus("First day")
          for _ in 0..8 { tab.press("tab") }
        }
        :use_none => if warns_of_days(tab) {
          tab.click("Use no dates")
          typed = ["", ""]
        }
        :reload => tab.reload()
        :go_back => leave_and_return(tab)
        :change_favorite => for target in ["Choose another favorite", "Match Cooke 50 mm #B"] {
          tab.click(target)
        }
      }

      is_valid = typed == ["06102027", "06202027"]
      expect warns_of_days(tab) == not (is_valid or typed == ["", ""])
      if warns_of_days(tab) { continue }
      address = tab.address()
      expect saved_dates(tab, olga) == if is_valid { june(10, 20) } else { none }
      tab.visit(address)
    }
  })
}

test "the server refuses such dates too" {
  play(() => {
    Shelf { olga, a, c, .. } = open_shelf()
    seen = seen_picks([35], [copy c])
    var call = olga.new_call(Server.sets.save(a, :super_35, seen, "Dune", "", june(10, 20)))
    (last, status) = each(("2027-06-09", 400), ("2028-06-10", 400), ("2028-06-09", 200))
    call.body = call.body.replace("2027-06-20", last)
    expect call.send().status() == status
  })
}

test "a saved set's dates can be added, typed afresh and removed" with test_tabs {
  play(() => {
    Shelf { olga, set_id, .. } = open_shelf()
    tab = olga.open_tab("/sets/{set_id}")
    tab.click("Edit")
    type_dates(tab, "2027-06-10", "2027-06-09")
    tab.click("Save")
    expect tab.has_text(css("dialog"), bad_dates)
    tab.type("Last day", "2027-06-20")
    tab.click("Save")
    expect olga.send(Server.sets.one(set_id)).plan.dates == june(10, 20)

    tab.click("Edit")
    type_dates(tab, "", "")
    type_dates(tab, "2027-06-10", "2027-06-20")
    tab.click("Save")
    expect olga.send(Server.sets.one(set_id)).plan.dates == june(10, 20)

    tab.click("Edit")
    type_dates(tab, "", "")
    tab.click("Save")
    expect olga.send(Server.sets.one(set_id)).plan.dates is none
  })
}
