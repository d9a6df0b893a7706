// A saved set keeps the focal length that its favorite fills, whatever becomes of that lens.
import calls { Edit }
import test_tabs { css }
import server/scenarios { wait }
import ./lenses
import ./main { play }
import ./sets
import ./helpers/bookings { ask_for, changes_in }
import ./helpers/scenery { Shelf, open_shelf }
import ./helpers/screens { badges, cards, refresh_time }
import ./helpers/stock { correct_length }

with scenarios

test "a set keeps its 50 mm when its favorite turns out to be a 40 mm" with test_tabs {
  play(() => {
    shelf = open_shelf()
    correct_length(shelf.tess, shelf.a, 40)
    tab = shelf.olga.open_tab("/sets/{shelf.set_id}")
    expect cards(tab) == ["35 mm: Cooke #C", "40 mm: Cooke #A", "50 mm: Cooke #B"]
    expect tab.texts(css(".changes li")) == ["50 mm: Cooke #B, in place of Cooke #A"]
    tab.click("Got it")
    expect tab.count(css(".changes")) == 0

    correct_length(shelf.tess, shelf.a, 50)
    tab.reload()
    expect cards(tab) == ["35 mm: Cooke #C", "50 mm: Cooke #A"]
    expect tab.texts(css(".changes li")) == ["50 mm: Cooke #A, in place of Cooke #B"]
  })
}

test "a focal length that the favorite has left stays until the owner drops it" with test_tabs {
  play(() => {
    shelf = open_shelf()
    shelf.tess.send(Server.lenses.set_in_stock(shelf.b, false))
    tab = shelf.olga.open_tab("/sets")
    expect tab.texts(css(".saved-sets small")) == ["Cooke 50 mm, with 35 mm"]
    correct_length(shelf.tess, shelf.a, 40)
    tab.reload()
    expect tab.texts(css(".saved-sets small")) == ["Cooke 40 mm, with 35 mm, 50 mm"]
    expect badges(tab) == ["1 with no match", "1 pick has changed"]
    tab.click("Night Ferry")
    expect tab.is_visible("There's no rated lens in stock for 50 mm.")

    for target in ["Edit", "50 mm", "Save"] { tab.click(target) }
    expect tab.count(css(".picks > *")) == 2 and tab.count(css(".changes, dialog")) == 0
    expect cards(tab) == ["35 mm: Cooke #C", "40 mm: Cooke #A"]
    expect shelf.olga.send(Server.sets.one(shelf.set_id)).plan.focal_lengths == [35, 40]
  })
}

test "a saved set gets a stand-in for as long as its favorite is out of stock" with test_tabs {
  play(() => {
    shelf = open_shelf()
    shelf.tess.send(Server.lenses.set_in_stock(shelf.a, false))
    tab = shelf.olga.open_tab("/sets/{shelf.set_id}")
    expect tab.is_visible("Your favorite is out of stock.")
    expect cards(tab) == ["35 mm: Cooke #C", "50 mm: Cooke #A", "50 mm: Cooke #B"]
    expect tab.texts(css(".changes li")) == ["50 mm: Cooke #B, in place of Cooke #A"]

    shelf.tess.send(Server.lenses.set_in_stock(shelf.a, true))
    tab.reload()
    expect cards(tab) == ["35 mm: Cooke #C", "50 mm: Cooke #A"] and tab.count(css(".changes")) == 0
  })
}

test "an edit that's open while the favorite is corrected loses no focal length" with test_tabs {
  play(() => {
    shelf = open_shelf()
    tab = shelf.olga.open_tab("/sets/{shelf.set_id}")
    tab.click("Edit")
    expect tab.is_checked("50 mm") and tab.is_disabled("50 mm")
    tab.type("Note", "Prep on Monday")
    correct_length(shelf.tess, shelf.a, 40)
    wait(each(0s, refresh_time))
    tab.click("Save")
    expect cards(tab) == ["35 mm: Cooke #C", "40 mm: Cooke #A", "50 mm: Cooke #B"]
    expect tab.is_visible("Prep on Monday") and changes_in(shelf.olga, shelf.set_id) == ["A to B"]
  })
}

test "a set without its favorite's focal length, as the earlier ones are, gains it at an edit"
    with test_tabs {
  play(() => {
    Shelf { tess, olga, a, set_id, .. } = open_shelf()
    tess.send(Server.lenses.set_in_stock(a, false))
    expect ask_for(olga, set_id, [35]) == [35]
    tess.send(Server.lenses.set_in_stock(a, true))
    tab = olga.open_tab("/sets/{set_id}")
    expect cards(tab) == ["35 mm: Cooke #C", "50 mm: Cooke #A"] and tab.count(css(".changes")) == 0

    for target in ["Edit", "Save"] { tab.click(target) }
    expect changes_in(olga, set_id).is_empty()
    correct_length(tess, a, 40)
    expect changes_in(olga, set_id) == ["A to B"]
  })
}

test "a set whose favorite has taken its only other focal length can still be renamed"
    with test_tabs {
  play(() => {
    Shelf { tess, olga, a, set_id, .. } = open_shelf()
    tess.send(Server.lenses.set_in_stock(a, false))
    _ = ask_for(olga, set_id, [50])
    tess.send(Server.lenses.set_in_stock(a, true))
    tab = olga.open_tab("/sets/{set_id}")
    tab.click("Edit")
    tab.type("Name", "Dune")
    for target in ["Save", "My sets"] { tab.click(target) }
    expect tab.texts(css(".card-link, .saved-sets small")) == ["Dune", "Cooke 50 mm"]
  })
}
