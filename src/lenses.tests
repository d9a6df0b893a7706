import tasks
import test_tabs { css, role }
import server/scenarios { TestClient, anonymous, becomes_true, kill, start, wait }
import ./main { play }
import ./workshop
import ./helpers/accounts { joined, signed_in, technician }
import ./helpers/scenery { open_held_shelf }
import ./helpers/stock { add_lens, rate_call, type_barrel }

with scenarios

fn names(client: TestClient) -> List<Text> {
  client.send(Server.lenses.list()).map(it => it.details.name())
}

test "technicians and managers add lenses, operators see them, and visitors don't" {
  play(() => {
    olga = joined("olga")
    _ = (add_lens(technician("tess"), 50, "A"), add_lens(signed_in("admin"), 14.5, " B "))
    expect add_lens(olga, 75, "C") fails e
      and e.message == "Only technicians and managers can change the stock."
    expect names(olga) == ["Cooke 50 mm #A", "Cooke 14.5 mm #B"]
    expect names(anonymous()) fails e and e.kind is :signed_out
  })
}

test "if one serial number of a series is taken, none of it is added" {
  play(() => {
    tess = technician("tess")
    _ = add_lens(tess, 50, "a1")
    barrels: List<Barrel> = [
      Barrel { focal_length: 25, t_stop: 2, serial: "b2" },
      Barrel { focal_length: 32, t_stop: 2, serial: each("A1 ", "B2") },
    ]

    expect tess.send(Server.lenses.add("cooke", barrels)) fails e
      and e.message.ends_with("has that serial number.")
    _ = tess.send(Server.lenses.add("Zeiss", [
      Barrel { focal_length: 85, t_stop: 2, serial: "a1" },
    ]))
    expect names(tess) == ["Cooke 50 mm #a1", "Zeiss 85 mm #a1"]
  })
}

test "a lens can't be added a second time by doubling a space in its series" {
  play(() => {
    tess = technician("tess")
    barrel = Barrel { focal_length: 50, t_stop: 2, serial: "77" }
    _ = tess.send(Server.lenses.add("Cooke S4", [barrel]))
    expect tess.send(Server.lenses.add("Cooke  S4", [barrel])) fails e
      and e.message == "The Cooke S4 50 mm has that serial number."
  })
}

test "a lens is added once, even if it's sent again after the server is killed" {
  play(() => {
    tess = technician("tess")
    same_call = tess.with_header("idempotency-key", "k1")
    id = add_lens(same_call, 50, "A")
    kill()
    start([])
    expect add_lens(same_call, 50, "A") == id
    expect names(tess) == ["Cooke 50 mm #A"]
  })
}

test "a correction can't take another's serial number, undo a newer one, or be an operator's" {
  play(() => {
    (tess, olga) = (technician("tess"), joined("olga"))
    (id, _) = (add_lens(tess, 50, "A"), add_lens(tess, 75, "B"))
    first = tess.send(Server.lenses.one(id)).details
    to_c = Server.lenses.correct(id, Edit.of(first, Details { ..first, serial: "C" }))
    to_b = Server.lenses.correct(id, Edit.of(first, Details { ..first, serial: "b" }))
    expect tess.send(to_b) fails e and e.message == "The Cooke 75 mm has that serial number."
    expect olga.send(to_c) fails e and e.kind is :forbidden
    expect olga.send(Server.lenses.set_in_stock(id, false)) fails e and e.kind is :forbidden
    _ = tess.send(to_c)
    expect tess.send(to_b) fails e and e.code == "changed_elsewhere"
    expect names(olga) == ["Cooke 50 mm #C", "Cooke 75 mm #B"]
  })
}

test "when three people give one serial number at once, one lens gets it" {
  play(() => {
    tess = technician("tess")
    id = add_lens(tess, 50, "A")
    was = tess.send(Server.lenses.one(id)).details
    statuses = simulate(only: [], () => tasks.map_index(3, i => match i {
      0 => tess.post_call(Server.lenses.correct(id, Edit.of(was, Details { ..was, serial: "b" })))
        .status()
      else => tess.post_call(Server.lenses.add("COOKE", [
        Barrel { focal_length: 25, t_stop: 2, serial: "B" },
      ])).status()
    }))

    expect statuses.sorted() == [200, 400, 400]
    expect names(tess).count(name => name.lower_ascii().ends_with("#b")) == 1
  })
}

// ## Through the page

test "the catalog lists the lenses by focal length, and can be searched" with test_tabs {
  play(() => {
    (tess, tab) = (technician("tess"), joined("olga").open_tab("/lenses"))
    expect tab.is_visible("No lenses have been added yet.")
    _ = (add_lens(tess, 100, "A7"), add_lens(tess, 25, "B8"))
    tab.reload()
    expect tab.texts(css("tbody .row-link")) == ["Cooke 25 mm #B8", "Cooke 100 mm #A7"]
    tab.type("Search", "a7")
    expect tab.texts(css("tbody .row-link")) == ["Cooke 100 mm #A7"]
  })
}

test "the catalog shows each lens's middle ratings, and follows a service" with test_tabs {
  play(() => {
    (tess, tom) = (technician("tess"), technician("tom"))
    id = add_lens(tess, 50, "A")
    _ = (tess.send(rate_call(id, 4, 1, 10)), tom.send(rate_call(id, 7, 3, 8)))
    tab = joined("olga").open_tab("/lenses")
    expect tab.texts(css("tbody .meter b")) == ["5.5", "2", "9"]
    expect tab.texts(css("tbody .status")) == ["Ready"]
    expect tab.texts(css("tbody .wide-only")) == ["50 mm", "2"]
    expect tab.attribute(css("tbody .contrast .bar span"), "style") == "width: 20%;"
    tom.send(Server.workshop.mark_serviced(id, 0, ""))
    expect becomes_true(15s, () => tab.texts(css("tbody .status")) == ["Unrated"])
    expect tab.count(css("tbody .meter")) == 0
  })
}

test "a lens's screen draws each score and the middle, and the logbook is for the staff"
    with test_tabs {
  play(() => {
    (tess, tom, tia) = (technician("tess"), technician("tom"), technician("tia"))
    id = add_lens(tess, 50, "A")
    _ = tess.send(rate_call(id, 0, 0, 0, note: "Hazy"))
    tom.send(Server.workshop.mark_serviced(id, 0, "Cleaned"))
    _ = tess.send(rate_call(id, 9, 5, 1, period: 1))
    _ = (tom.send(rate_call(id, 2, 5, 8, period: 1)), tia.send(rate_call(id, 3, 6, 7, period: 1)))

    tab = joined("olga").open_tab("/lenses/{id}")
    expect tab.texts(css(".spread > b")) == ["3", "5", "7"]
    expect tab.is_visible(role(:img, "Warmth scores: 2, 3, 9"))
    expect tab.attribute(css(".softness .middle"), "style") == "left: 70%;"
    expect tab.texts(css(".contrast .dot")) == ["×2", ""]
    expect tab.attribute(css(".contrast .dot", text: "×2"), "style") == "left: 50%;"
    expect not tab.is_visible("Logbook")

    // Its sketch is tinted cool, and its contrast is left as it is.
    expect tab.attribute(css(".tint:not(.warm)"), "style") == "opacity: 0.4;"
    expect (tab.attribute(css(".preview img"), "style") else "").contains("contrast(100%)")

    office = signed_in("admin").open_tab("/lenses/{id}")
    expect office.texts(css(".logbook div > b"))
      == ["Rated by tia", "Rated by tom", "Rated by tess", "Serviced by tom", "Rated by tess"]
    expect office.texts(css(".logbook .scores b"))[..3] == ["3", "6", "7"]
    expect office.texts(css(".logbook .retired .note")) == ["Hazy"]
  })
}

test "a technician adds a series, and is shown which row is wrong" with test_tabs {
  play(() => {
    tab = technician("tess").open_tab("/lenses")
    for target in ["Add lenses", "Another lens", "Another lens"] { tab.click(target) }
    tab.type("Series", "Zeiss")
    type_barrel(tab, 1, "9.5", "1")
    type_barrel(tab, 3, "0", "1")
    tab.click("Remove lens 2")
    tab.click("Add to stock")
    expect tab.has_text(role(:group, "Lens 2"), "Enter from 1 to 2,000 mm.")
    type_barrel(tab, 2, "25", "1")
    tab.click("Add to stock")
    expect tab.has_text(role(:group, "Lens 2"), "The Zeiss 9.5 mm has that serial number.")
    type_barrel(tab, 2, "25", "2")
    tab.click("Add to stock")
    expect tab.texts(css("tbody .row-link")) == ["Zeiss 9.5 mm #1", "Zeiss 25 mm #2"]
  })
}

test "a delivery of 41 lenses is refused, and its first 40 are accepted" with test_tabs {
  set_time_limit(2m)
  play(() => {
    tess = open_held_shelf().tess
    tab = tess.open_tab("/add-lenses")
    tab.type("Series", "Zeiss")
    for number in 1..=41 {
      if number > 1 { tab.click("Another lens") }
      type_barrel(tab, number, "85", "Z{number}")
    }

    tab.click("Add to stock")
    expect tab.is_visible("Add from 1 to 40 lenses at a time.") and names(tess).size == 4
    for target in ["Remove lens 41", "Add to stock"] { tab.click(target) }
    expect names(tess).size == 44 and names(tess).last() == "Zeiss 85 mm #Z40"
  })
}

test "lenses that are being typed in come back after a reload, until they're added" with test_tabs {
  play(() => {
    tab = technician("tess").open_tab("/add-lenses")
    tab.type("Series", "Zeiss")
    tab.click("Another lens")
    type_barrel(tab, 1, "9.5", "1")
    type_barrel(tab, 2, "25", "2")
    wait(3s)
    if each(true, false) {
      tab.reload()
    } else {
      tab.click("Lenses")
      tab.back()
    }

    expect tab.count(css(".barrel")) == 2
    tab.click("Add to stock")
    expect tab.texts(css("tbody .row-link")) == ["Zeiss 9.5 mm #1", "Zeiss 25 mm #2"]
    tab.click("Add lenses")
    expect tab.value("Series") == "" and tab.value("Serial number") == ""
  })
}

test "a manager corrects a lens and takes it out of stock, and an operator can't" with test_tabs {
  play(() => {
    manager = signed_in("admin")
    address = "/lenses/{add_lens(manager, 50, "A")}"
    tab = manager.open_tab(address)
    for target in ["More", "Correct its details"] { tab.click(target) }
    tab.type("Focal length (mm)", "40")
    for target in ["Save", "More", "Take out of stock"] { tab.click(target) }

    visitor = joined("olga").open_tab(address)
    expect visitor.is_visible("Cooke 40 mm") and not visitor.is_visible("More")
    expect visitor.is_visible("This lens is out of stock, so it isn't offered as a match.")
    visitor.visit("/add-lenses")
    expect visitor.is_visible("Only technicians and managers can change the stock.")
  })
}
