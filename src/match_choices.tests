// A match keeps its operator's choices. match_days.tests has the typing of its days.
import random
import test_tabs { BrowserTab, css }
import server/scenarios { wait }
import ../share/sensor { Sensor }
import ./lenses
import ./main { play }
import ./helpers/accounts { joined }
import ./helpers/bookings { move_to }
import ./helpers/calendar { june }
import ./helpers/scenery { Shelf, open_held_shelf, open_house, open_shelf, save_call }
import ./helpers/screens {
  c_and_a, cards, copy_link, held_lenses, leave_and_return, match_during_hold, open_a_copy,
  other_picks, refresh_time, save_as, type_dates,
}
import ./helpers/stock { correct_length }

with scenarios

// ## Links

test "a copied link shows someone else the same picks" with test_tabs {
  play(() => {
    (house, olga) = (open_house(), joined("olga"))
    tab = olga.open_tab("/sets/{olga.send(save_call(house))}")
    open_a_copy(tab)
    other = joined("otto").open_tab(copy_link(tab))
    expect other.texts(css(".pick")) == ["Cooke #EVEN", "Cooke #FAV"]
  })
}

test "every way back to a match keeps the focal lengths and the camera" with test_tabs {
  play(() => {
    tab = joined("olga").open_tab("/match/{open_house().favorite}")
    camera = each(Sensor.super_16, :super_35, :full_frame, :large_65)
    for length in ["25 mm", "85 mm"] { tab.click(length) }
    tab.type("Angles of view on", camera.name)
    chosen = tab.texts(css(".picks h3"))

    tab.click("Choose another favorite")
    tab.type("Find a lens", "cold")
    tab.reload()
    tab.click("Match Cooke 85 mm #COLD")
    expect tab.texts(css(".picks h3")) == chosen

    save_as(tab, "Night Ferry")
    expect tab.address().starts_with("/sets/") and tab.texts(css(".picks h3")) == chosen
    open_a_copy(tab)
    expect tab.address().starts_with("/match/") and tab.texts(css(".picks h3")) == chosen
  })
}

test "the film's focal lengths go with an operator to another favorite" with test_tabs {
  play(() => {
    tab = joined("olga").open_tab("/match/{open_house().favorite}?lengths=25,35")
    for target in ["Choose another favorite", "Match Cooke 25 mm #SPIKY"] { tab.click(target) }
    expect tab.texts(css(".pick")) == ["Cooke #SPIKY", "Cooke #TWIN", "Cooke #FAV"]
  })
}

test "the film's camera goes with an operator to another favorite" with test_tabs {
  play(() => {
    tab = joined("olga").open_tab("/match/{open_house().favorite}?lengths=25&camera=full_frame")
    for target in ["Choose another favorite", "Match Cooke 25 mm #SPIKY"] { tab.click(target) }
    expect tab.texts(css(".picks h3 small")) == ["72°", "40°"]
  })
}

test "the dates go along to another favorite, the saved set, a shared link and a printout"
    with test_tabs {
  play(() => {
    shelf = open_shelf()
    (shown, heading) = ("Jun 10, 2027 to Jun 20, 2027", css("hgroup"))
    tab = shelf.olga.open_tab("/match/{shelf.a}?lengths=35")
    type_dates(tab, "2027-06-10", "2027-06-20")
    for target in ["Choose another favorite", "Match Cooke 50 mm #B"] { tab.click(target) }
    save_as(tab, "Dune")
    tab.click("My sets")
    expect tab.is_visible(shown)
    tab.click("Dune")
    printed = shelf.olga.open_tab(tab.address())

    open_a_copy(tab)
    other = joined("otto").open_tab(copy_link(tab))
    expect other.value("First day") == "2027-06-10" and other.value("Last day") == "2027-06-20"
    for page in [printed, other] {
      page.set_printing(true)
      expect page.has_text(heading, shown)
    }
  })
}

// ## Ticked focal lengths

test "the favorite's focal length stays ticked when the typed days take the favorite"
    with test_tabs {
  play(() => {
    tab = match_during_hold(open_held_shelf().a)
    expect tab.is_checked("50 mm") and other_picks(tab) == ["Cooke #D", "Cooke #B"]
    tab.reload()
    expect tab.is_checked("50 mm") and other_picks(tab) == ["Cooke #D", "Cooke #B"]
    save_as(tab, "Dune")
    tab.click("Hold these lenses")
    expect held_lenses(tab) == ["35 mm: Cooke #D", "50 mm: Cooke #B"]
  })
}

test "the favorite's focal length stays ticked when another film's hold takes the favorite"
    with test_tabs {
  play(() => {
    Shelf { olga, a, set_id, .. } = open_held_shelf()
    tab = joined("otto").open_tab("/match/{a}?lengths=35&first=2027-06-21&last=2027-06-25")
    expect cards(tab) == c_and_a
    move_to(olga, set_id, june(10, 21))
    wait(refresh_time)
    expect tab.is_checked("50 mm") and other_picks(tab) == ["Cooke #D", "Cooke #B"]
  })
}

test "an untick from before the operator left a match isn't made again later" with test_tabs {
  play(() => {
    Shelf { olga, a, set_id, .. } = open_held_shelf()
    tab = match_during_hold(a)
    tab.click("50 mm")
    if each(true, false) { tab.reload() } else { leave_and_return(tab) }
    for dates in [june(15, 20), june(10, 20)] {
      move_to(olga, set_id, dates)
      wait(refresh_time)
      expect tab.is_checked("50 mm")
    }
  })
}

type MatchStep = tick | type_days | move_hold | restock | correct | reload | go_back | open_link

fn ticked(tab: BrowserTab) -> List<Text> { tab.texts(css(".lengths label:has(:checked) b")) }

test "whatever happens to an open match, only its operator unticks a focal length" with test_tabs {
  set_time_limit(3m)
  seed = each(0..20)
  play(() => {
    Shelf { tess, olga, a, set_id, .. } = open_held_shelf()
    otto = joined("otto")
    var rng = random.new(seed), tab = otto.open_tab("/match/{a}")
    for _ in 0..25 {
      var chosen = ticked(tab)
      is_early = rng.below(2) == 0
      match MatchStep.all[rng.below(MatchStep.all.size)] {
        :tick => {
          choices = tab.texts(css(".lengths label:not(.own) b"))
          length = choices[rng.below(choices.size)]
          tab.click(length)
          if chosen.has(length) { chosen.retain(it => it != length) } else { chosen.push(length) }
        }
        :type_days => type_dates(tab, "2027-06-{if is_early { 12 } else { 21 }}", "2027-06-25")
        :move_hold => move_to(olga, set_id, june(10, if is_early { 20 } else { 21 }))
        :restock => tess.send(Server.lenses.set_in_stock(a, is_early))
        :correct => correct_length(tess, a, if is_early { 40 } else { 50 })
        :reload => tab.reload()
        :go_back => leave_and_return(tab)
        :open_link => {
          link = copy_link(tab)
          tab.close()
          tab = otto.open_tab(link)
        }
      }

      // Nothing is lost, and only the favorite ticks one by itself.
      wait(refresh_time)
      expect ticked(tab) == Set.of(chosen + tab.texts(css(".lengths .own b"))).into_list().sorted()
    }
  })
}
