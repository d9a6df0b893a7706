import test_tabs { css }
import server/scenarios
import ./main { play }
import ./workshop
import ./helpers/accounts { joined, signed_in, technician }
import ./helpers/stock { add_lens, rate_call }

with scenarios

test "the bench lists what this technician should test, with the most urgent first" with test_tabs {
  play(() => {
    (tess, team) = (technician("tess"), ["tom", "tia", "ted"].map(name => technician(name)))
    (settled, disputed) = (add_lens(tess, 18, "A"), add_lens(tess, 25, "B"))
    for i, softness in [2, 2, 5] { _ = team[i].send(rate_call(settled, 5, 5, softness)) }
    for i, softness in [2, 2, 6] { _ = team[i].send(rate_call(disputed, 5, 5, softness)) }
    _ = team[0].send(rate_call(add_lens(tess, 35, "C"), 5, 5, 5))
    _ = tess.send(rate_call(add_lens(tess, 40, "D"), 5, 5, 5))
    tess.send(Server.lenses.set_in_stock(add_lens(tess, 50, "E"), false))
    _ = add_lens(tess, 75, "F")
    serviced = add_lens(tess, 100, "G")
    _ = tess.send(rate_call(serviced, 5, 5, 5))
    tess.send(Server.workshop.mark_serviced(serviced, 0, ""))

    tab = tess.open_tab("/")
    tab.click("Bench")
    expect tab.texts(css(".stats dd")) == ["6", "4", "2", "1"]
    expect tab.texts(css("tbody .row-link"))
      == ["Cooke 100 mm #G", "Cooke 75 mm #F", "Cooke 25 mm #B", "Cooke 35 mm #C"]
    expect tab.texts(css("tbody .badge"))
      == ["Back from service", "Never tested", "Technicians disagree", "Needs another opinion"]
  })
}

test "only a technician has a bench" with test_tabs {
  play(() => {
    expect technician("tess").open_tab("/bench").is_visible("Nothing is waiting for you.")
    for person in [joined("olga"), signed_in("admin")] {
      expect not person.open_tab("/").is_visible("Bench")
      expect person.send(Server.bench.mine()) fails e and e.kind is :forbidden
    }
  })
}
