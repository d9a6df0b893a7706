import test_tabs { BrowserTab, css, role }
import server/scenarios { becomes_true }
import ../share/character { Points, Scores }
import ../share/listing { Listing }
import ./lenses { Barrel }
import ./main { play }
import ./workshop
import ./helpers/accounts { joined, technician }
import ./helpers/scenery { open_held_shelf, open_house }
import ./helpers/stock { add_lens, rate_call }

fn look_of(warmth: Points, contrast: Points, softness: Points) -> Character {
  Character { warmth, contrast, softness }
}

fn stocked(id: Str, focal_length: FocalLength, look: Character?, rating_count: Int = 1) -> Listing {
  Listing {
    id,
    details: Details { series: "Cooke", focal_length, t_stop: 2, serial: "1" },
    is_in_stock: true,
    ratings: List.filled(rating_count, Scores { warmth: 0, contrast: 0, softness: 0 }),
    character: look,
    serviced_at: none,
  }
}

// The ids that are offered for a 25 mm, best first, if the favorite is 5 in every quality.
fn offered(stock: [Listing], taken: [Text] = []) -> List<Text> {
  slot = fill_slot(stock, Set.of(taken), look_of(5, 5, 5), 25)
  pick = slot.pick else return []
  [copy pick.id] + slot.runners_up.map(it => it.id)
}

test "a lens that's a little off in everything beats one that's far off in one quality" {
  stock = [stocked("spiky", 25, look_of(5, 5, 2.5)), stocked("even", 25, look_of(7, 3, 7))]
  expect offered(stock) == ["even", "spiky"]
}

test "a tie goes to the smaller total, then to more ratings, and then to the first added" {
  stock = [
    stocked("larger total", 25, look_of(6, 6, 5), rating_count: 9),
    stocked("first", 25, look_of(4, 5, 5)),
    stocked("second", 25, look_of(5, 6, 5)),
    stocked("more ratings", 25, look_of(5, 5, 6), rating_count: 2),
    stocked("fifth", 25, look_of(9, 9, 9)),
  ]

  expect offered(stock) == ["more ratings", "first", "second", "larger total"]
}

test "a taken lens is neither a pick nor a runner-up, and is counted if it's rated and in stock" {
  stock = [
    stocked("best", 25, look_of(5, 5, 5)),
    stocked("second", 25, look_of(5, 5, 6)),
    stocked("third", 25, look_of(5, 5, 7)),
    stocked("fourth", 25, look_of(5, 5, 8)),
    stocked("unrated", 25, none),
    Listing { ..stocked("sold", 25, look_of(5, 5, 5)), is_in_stock: false },
    stocked("longer", 35, look_of(5, 5, 5)),
  ]

  taken: List<Text> = ["best", "third", "unrated", "sold", "longer"]
  expect offered(stock, taken: taken) == ["second", "fourth"]

  // A taken favorite needs a stand-in.
  shown = proposal(stock, Set.of(taken), stock[0])
  expect shown.is_favorite_taken and shown.slots[0].pick?.id == "second"
  expect shown.slots.map(slot => slot.taken_count) == [2, 1]
}

test "nothing is offered that's unrated, out of stock or of a nearby focal length" {
  sold = Listing { ..stocked("sold", 25, look_of(5, 5, 5)), is_in_stock: false }
  stock = [stocked("new", 25, none), sold, stocked("near", 24.5, look_of(5, 5, 5))]
  expect offered(stock).is_empty() and offered([]).is_empty()
  expect fill_slot(stock, Set(), look_of(5, 5, 5), 25).unrated_count == 1
}

test "a favorite's own focal length is only matched if it's out of stock" {
  favorite = Listing { ..stocked("favorite", 50, look_of(5, 5, 5)), is_in_stock: each(true, false) }
  others = [
    stocked("long", 100, none), stocked("twin", 50, look_of(6, 6, 6)), stocked("wide", 9.5, none),
  ]
  picks = proposal([copy favorite] + others, Set(), favorite).slots
    .map(it => (it.focal_length, it.pick?.id else ""))
  if favorite.is_in_stock {
    expect picks == [(9.5, ""), (100, "")]
  } else {
    expect picks == [(9.5, ""), (50, "twin"), (100, "")]
  }
}

test "a pick follows the ratings, services and stock that are saved" with scenarios {
  play(() => {
    (tess, olga) = (technician("tess"), joined("olga"))
    (favorite, close, far) =
      (add_lens(tess, 50, "F"), add_lens(tess, 25, "C"), add_lens(tess, 25, "X"))
    proposing = Server.matching.propose(favorite)
    expect olga.send(proposing).slots.is_empty()
    _ = tess.send(rate_call(favorite, 0, 0, 0))
    expect olga.send(proposing).slots[0].pick is none

    _ = (tess.send(rate_call(close, 1, 1, 1)), tess.send(rate_call(far, 10, 10, 10)))
    expect olga.send(proposing).slots[0].pick?.id == close
    tess.send(Server.workshop.mark_serviced(close, 0, ""))
    expect olga.send(proposing).slots[0].pick?.id == far
    tess.send(Server.lenses.set_in_stock(far, false))
    expect olga.send(proposing).slots[0].pick is none
  })
}

// ## Through the page

test "an operator chooses a favorite and focal lengths, and gets the closest of each"
    with scenarios, test_tabs {
  play(() => {
    _ = open_house()
    tab = joined("olga").open_tab("/")
    expect tab.texts(css(".card-link")) == ["25", "25", "35", "50", "85"].map(it => "Cooke {it} mm")
    tab.type("Find a lens", "50 cooke")
    expect tab.texts(css(".meter b")) == ["6", "4", "5"]
    tab.click("Match Cooke 50 mm #FAV")
    expect tab.texts(css(".lengths small")) == ["fair", "close", "Favorite", "odd", "none"]
    expect tab.texts(css(".lengths .angle")) == ["53°", "39°", "28°", "17°", "11°"]

    for length in ["35 mm", "25 mm"] { tab.click(length) }
    expect tab.texts(css(".verdict p"))
      == ["No odd one out. The largest difference from your favorite is 2 points out of 10."]

    for length in ["135 mm", "85 mm"] { tab.click(length) }
    tab.type("Angles of view on", "full_frame")
    tab.reload()
    expect tab.texts(css(".picks h3 small")) == ["72°", "54°", "40°", "24°", "15°"]
    expect tab.texts(css(".pick")) == ["Cooke #EVEN", "Cooke #TWIN", "Cooke #FAV", "Cooke #COLD"]
    expect tab.texts(css(".fit .badge"))
      == ["Fair match", "Close match", "Your favorite", "Odd one out"]
    expect tab.texts(css(".fit small"))
      == ["2 points warmer", "Rated the same", "3.5 points cooler"]
    expect tab.texts(css(".waiting")) == List.filled(2, "1 lens is waiting to be tested.")
    expect tab.texts(css(".verdict p")) == [
      "The 85 mm is an odd one out. It's the closest we have, but it's 3.5 points cooler than your favorite.",
      "There's no rated lens in stock for 135 mm.",
    ]

    tab.click("Next closest at 25 mm")
    expect tab.texts(css("details li > *")) == ["Cooke #SPIKY", "3 points softer"]
  })
}

test "the favorites come 24 at a time, and a search says if it finds none"
    with scenarios, test_tabs {
  play(() => {
    tess = open_held_shelf().tess
    barrels = List.filled_by(22, i => Barrel { focal_length: 85, t_stop: 2, serial: "Z{i}" })
    for id in tess.send(Server.lenses.add("Zeiss", barrels)) {
      _ = tess.send(rate_call(id, 5, 5, 5))
    }

    (tab, favorites) = (joined("otto").open_tab("/"), css(".lens-cards > .card"))
    expect tab.count(favorites) == 24
    tab.click("Show more (2 left)")
    expect tab.count(favorites) == 26 and not tab.has_text(css("main"), "Show more")
    tab.type("Find a lens", "leica")
    expect tab.count(favorites) == 0
      and tab.is_visible("No rated lens has those words in its name.")
  })
}

// Where a mark is drawn in a row of the chart. The rows count from 1.
fn mark(tab: BrowserTab, panel: Str, row: Int, kind: Str) -> Text? {
  tab.attribute(css(".panel.{panel} .plot-row:nth-child({row + 1}) .{kind}"), "style")
}

test "the chart puts each lens where its ratings are, and marks the odd one out"
    with scenarios, test_tabs {
  play(() => {
    tab = joined("olga").open_tab("/match/{open_house().favorite}?lengths=85,25,135")
    expect tab.texts(css(".warmth .length")) == ["25 mm", "50 mm", "85 mm", "135 mm"]
    expect tab.texts(css(".panel.warmth .dot")) == ["8", "6", "2.5"]
    expect tab.texts(css(".panel.contrast .dot")) == ["6", "4", "5"]
    expect tab.texts(css(".panel.softness .dot")) == ["3", "5", "4.5"]
    expect mark(tab, "warmth", 3, "dot") == "left: 25%;"
    expect mark(tab, "warmth", 3, "stem") == "left: 25%; width: 35%;"
    expect mark(tab, "contrast", 1, "stem") == "left: 40%; width: 20%;"
    expect tab.attribute(css(".contrast .line"), "style") == "left: 40%;"
    expect tab.attribute(css(".warmth .band:first-child"), "style") == "left: 40%; width: 40%;"

    expect tab.texts(css(".dot.odd")) == ["2.5"] and tab.count(css(".dot.fair")) == 3
    expect tab.texts(css(".warmth .odd-row .length")) == ["85 mm"]
    expect tab.is_visible(role(:img, "25 mm: 3, 2 points sharper"))
  })
}

test "an open set follows the workshop" with scenarios, test_tabs {
  play(() => {
    house = open_house()
    tab = joined("olga").open_tab("/match/{house.favorite}?lengths=25,135")
    house.tess.send(Server.workshop.mark_serviced(house.even_25, 0, ""))
    _ = house.tess.send(rate_call(house.new_135, 6, 4, 4))
    expect becomes_true(
      15s,
      () => tab.texts(css(".pick")) == ["Cooke #SPIKY", "Cooke #FAV", "Cooke #NEW"],
    )

    house.tess.send(Server.workshop.mark_serviced(house.favorite, 0, ""))
    expect becomes_true(15s, () => tab.is_visible("Your favorite is waiting to be tested"))
    expect tab.count(css(".pick")) == 0
  })
}

test "a favorite that's out of stock can be given a stand-in" with scenarios, test_tabs {
  play(() => {
    house = open_house()
    house.tess.send(Server.lenses.set_in_stock(house.even_25, false))
    tab = joined("olga").open_tab("/match/{house.even_25}")
    expect tab.has_text(css("main"), "Your favorite is out of stock.")
    tab.click("25 mm")
    expect tab.texts(css(".pick")) == ["Cooke #EVEN", "Cooke #SPIKY"]
    expect tab.texts(css(".fit small")) == ["5 points softer"]
  })
}

test "a new rental house, and an address that's wrong, are explained" with scenarios, test_tabs {
  play(() => {
    tab = joined("olga").open_tab("/")
    expect tab.is_visible("No lenses have been rated yet") and not tab.is_visible("Add lenses")
    tab.visit("/match/nothing")
    expect tab.is_visible("There's no such lens.")
  })
}
