// Saving a match as a set, while the lenses or the network change under the dialog.
import calls { Edit }
import test_tabs { css }
import server/scenarios { TestClient, wait }
import ../share/lens { Details, FocalLength }
import ../share/listing { Listing }
import ./lenses
import ./main { play }
import ./sets
import ./workshop
import ./helpers/accounts { joined, technician }
import ./helpers/bookings { seen_picks }
import ./helpers/scenery { Shelf, open_house, open_shelf }
import ./helpers/screens { begin_saving, cards, refresh_time, retry_time, save_as }
import ./helpers/stock { correct_length, rate_call }

with scenarios

test "a set can be saved from the page with a focal length that has no match" with test_tabs {
  play(() => {
    tab = joined("olga").open_tab("/match/{open_house().favorite}?lengths=18,25,135")
    save_as(tab, "Night Ferry")
    expect tab.address().starts_with("/sets/") and tab.count(css(".changes")) == 0
    expect tab.is_visible("There's no rated lens in stock for 18 mm, 135 mm.")
  })
}

test "a pick that changes while its set is being named isn't saved unnoticed" with test_tabs {
  play(() => {
    (house, olga) = (open_house(), joined("olga"))
    tab = olga.open_tab("/match/{house.favorite}?lengths=25")
    begin_saving(tab, "Night Ferry")
    house.tess.send(Server.workshop.mark_serviced(house.even_25, 0, ""))
    wait(refresh_time)
    tab.click("Save")
    expect olga.send(Server.sets.mine()).is_empty() and tab.value("Name") == "Night Ferry"

    tab.click("Save")
    expect tab.address().starts_with("/sets/")
    expect tab.texts(css(".pick")) == ["Cooke #SPIKY", "Cooke #FAV"]
  })
}

test "Save stops once if the favorite's focal length is corrected while its set is being named"
    with test_tabs {
  play(() => {
    shelf = open_shelf()
    tab = shelf.olga.open_tab("/match/{shelf.a}?lengths=35")
    begin_saving(tab, "Dune")
    correct_length(shelf.tess, shelf.a, 40)
    wait(refresh_time)
    tab.click("Save")
    expect shelf.olga.send(Server.sets.mine()).size == 1 and tab.value("Name") == "Dune"
    expect tab.has_text(css("dialog .form-error"), "because this has changed since you opened it")

    tab.click("Save")
    expect tab.address().starts_with("/sets/") and tab.count(css(".changes")) == 0
    expect cards(tab) == ["35 mm: Cooke #C", "40 mm: Cooke #A", "50 mm: Cooke #B"]
  })
}

type Meanwhile = rate | service | restock | correct

fn interfere(tess: TestClient, change: Meanwhile, serial: Str) {
  listing = tess.send(Server.lenses.list()).first_where(it => it.details.serial == serial)
    else panic("the house has it")
  Listing { id, details, is_in_stock, .. } = listing
  match change {
    :rate => _ = technician("tia").send(rate_call(id, 0, 10, 10))
    :service => tess.send(Server.workshop.mark_serviced(id, 0, ""))
    :restock => tess.send(Server.lenses.set_in_stock(id, not is_in_stock))
    :correct => _ = tess.send(Server.lenses.correct(id, Edit.of(details, Details {
      ..details,
      focal_length: 135,
    })))
  }
}

fn filled_length(client: TestClient, lens_id: Str) -> FocalLength? {
  listing = client.send(Server.lenses.one(lens_id))
  if listing.is_in_stock { listing.details.focal_length } else { none }
}

test "whatever happens while a set is being named, it's saved as it was chosen or the dialog stays"
    with test_tabs {
  set_time_limit(3m)
  play(() => {
    (house, olga) = (open_house(), joined("olga"))
    (favorite, lengths, serial) = each(
      (copy house.favorite, "25,50,135", "EVEN"),
      (copy house.favorite, "25,50,135", "NEW"),
      (copy house.favorite, "25,50,135", "FAV"),
      (copy house.favorite, "25", "FAV"),
      (copy house.even_25, "25", "EVEN"),
    )

    // That last set is only a stand-in.
    if favorite == house.even_25 { interfere(house.tess, :restock, "EVEN") }
    address = "/match/{favorite}?lengths={lengths}"
    tab = olga.open_tab(address)
    picks = css(".picks > :not(.favorite) h3, .picks > :not(.favorite) .pick")
    (chosen, filled) = (tab.texts(picks), filled_length(olga, favorite))
    begin_saving(tab, "Night Ferry")
    interfere(house.tess, each(Meanwhile.rate, :service, :restock, :correct), serial)
    wait(refresh_time)
    is_as_chosen =
      olga.open_tab(address).texts(picks) == chosen and filled_length(olga, favorite) == filled
    tab.click("Save")
    expect olga.send(Server.sets.mine()).size == if is_as_chosen { 1 } else { 0 }
    if not is_as_chosen {
      expect tab.value("Name") == "Night Ferry" and tab.count(css("dialog .form-error")) == 1
    }
  })
}

test "a set isn't saved if its favorite has left a focal length, and the page hasn't heard" {
  play(() => {
    Shelf { tess, olga, a, c, .. } = open_shelf()
    as_shown = Server.sets.save(a, :super_35, seen_picks([35, 50], [copy c, copy a]), "Dune", "")
    _ = olga.send(as_shown)
    interfere(tess, each(Meanwhile.correct, :restock), "A")
    expect olga.send(as_shown) fails e
      and e.message.starts_with("The closest matches have just changed.")
  })
}

test "a set is saved once, whatever the network does" with test_tabs {
  play(() => {
    olga = joined("olga")
    tab = olga.open_tab("/match/{open_house().favorite}?lengths=25")
    begin_saving(tab, "Night Ferry")
    tab.set_network(each(:lost_request(1), :lost_reply(1), :repeat(5s)))
    tab.click("Save")
    wait(retry_time)
    expect olga.send(Server.sets.mine()).size == 1 and tab.address().starts_with("/sets/")
  })
}
