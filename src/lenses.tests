import test_tabs { css, role }
import server/scenarios { TestClient, anonymous, becomes_true, kill, start }
import ./account { joined, signed_in }
import ./main { play }
import ./people { technician }
import ./workshop { rating }

with scenarios

// Adds a Cooke T2, and returns its id.
pub fn add_lens(keeper: TestClient, focal_length: FocalLength, serial: Serial) -> Text {
  barrel = Barrel { focal_length, t_stop: 2, serial }
  copy keeper.send(Server.lenses.add("Cooke", [barrel]))[0]
}

fn names(client: TestClient) -> List<Text> {
  client.send(Server.lenses.list()).map(it => it.details.name())
}

test "technicians and managers add lenses, operators see them, and visitors don't" {
  play(() => {
    olga = joined("olga")
    _ = (add_lens(technician("tess"), 50, "A"), add_lens(signed_in("admin"), 14.5, " B "))
    expect add_lens(olga, 75, "C") fails e
      and e.message == "Only technicians and managers can change the stock."
    expect names(olga) == ["Cooke 50 mm #A", "Cooke 14.5 mm #B"]
    expect names(anonymous()) fails e and e.kind is :signed_out
  })
}

test "if one serial number of a series is taken, none of it is added" {
  play(() => {
    tess = technician("tess")
    _ = add_lens(tess, 50, "a1")
    barrels: List<Barrel> = [
      Barrel { focal_length: 25, t_stop: 2, serial: "b2" },
      Barrel { focal_length: 32, t_stop: 2, serial: each("A1 ", "B2") },
    ]

    expect tess.send(Server.lenses.add("cooke", barrels)) fails e
      and e.message.ends_with("has that serial number.")
    _ = tess.send(Server.lenses.add("Zeiss", [
      Barrel { focal_length: 85, t_stop: 2, serial: "a1" },
    ]))
    expect names(tess) == ["Cooke 50 mm #a1", "Zeiss 85 mm #a1"]
  })
}

test "a lens is added once, even if it's sent again after the server is killed" {
  play(() => {
    tess = technician("tess")
    same_call = tess.with_header("idempotency-key", "k1")
    id = add_lens(same_call, 50, "A")
    kill()
    start([])
    expect add_lens(same_call, 50, "A") == id
    expect names(tess) == ["Cooke 50 mm #A"]
  })
}

// ## Through the page

test "the catalog lists the lenses by focal length, and can be searched" with test_tabs {
  play(() => {
    (tess, tab) = (technician("tess"), joined("olga").open_tab("/lenses"))
    expect tab.is_visible("No lenses have been added yet.")
    _ = (add_lens(tess, 100, "A7"), add_lens(tess, 25, "B8"))
    tab.reload()
    expect tab.texts(css("tbody .row-link")) == ["Cooke 25 mm #B8", "Cooke 100 mm #A7"]
    tab.type("Search", "a7")
    expect tab.texts(css("tbody .row-link")) == ["Cooke 100 mm #A7"]
  })
}

test "the catalog shows each lens's middle ratings, and follows a service" with test_tabs {
  play(() => {
    (tess, tom) = (technician("tess"), technician("tom"))
    id = add_lens(tess, 50, "A")
    _ = (tess.send(rating(id, 4, 1, 10)), tom.send(rating(id, 7, 3, 8)))
    tab = joined("olga").open_tab("/lenses")
    expect tab.texts(css("tbody .meter b")) == ["5.5", "2", "9"]
    expect tab.texts(css("tbody .status")) == ["Ready"]
    tom.send(Server.workshop.mark_serviced(id, 0, ""))
    expect becomes_true(15s, () => tab.texts(css("tbody .status")) == ["Unrated"])
    expect tab.count(css("tbody .meter")) == 0
  })
}

test "a lens's screen draws each score and the middle, and the logbook is for the staff"
    with test_tabs {
  play(() => {
    (tess, tom, tia) = (technician("tess"), technician("tom"), technician("tia"))
    id = add_lens(tess, 50, "A")
    _ = tess.send(rating(id, 0, 0, 0, note: "Hazy"))
    tom.send(Server.workshop.mark_serviced(id, 0, "Cleaned"))
    _ = tess.send(rating(id, 9, 5, 1, period: 1))
    _ = (tom.send(rating(id, 2, 5, 8, period: 1)), tia.send(rating(id, 3, 6, 7, period: 1)))

    tab = joined("olga").open_tab("/lenses/{id}")
    expect tab.texts(css(".spread > b")) == ["3", "5", "7"]
    expect tab.is_visible(role(:img, "Warmth scores: 2, 3, 9"))
    expect tab.attribute(css(".softness .middle"), "style") == "left: 70%;"
    expect tab.texts(css(".contrast .dot")) == ["2", ""]
    expect tab.attribute(css(".contrast .dot", text: "2"), "style") == "left: 50%;"
    expect not tab.is_visible("Logbook")

    office = signed_in("admin").open_tab("/lenses/{id}")
    expect office.texts(css(".logbook div > b"))
      == ["Rated by tia", "Rated by tom", "Rated by tess", "Serviced by tom", "Rated by tess"]
    expect office.texts(css(".logbook .scores b"))[..3] == ["3", "6", "7"]
    expect office.texts(css(".logbook .retired .note")) == ["Hazy"]
  })
}
