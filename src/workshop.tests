import random
import tasks
import test_tabs { BrowserTab, css }
import server/scenarios { TestClient, anonymous, kill, start, wait }
import ../share/character { Character, Quality }
import ./lenses
import ./main { play }
import ./people
import ./helpers/accounts { invited, joined, signed_in, technician }
import ./helpers/scenery { open_shelf }
import ./helpers/screens { refresh_time, retry_time, use_real_keys }
import ./helpers/stock { add_lens, rate_call, retire_call }

with scenarios

fn character_of(client: TestClient, lens_id: Str) -> Character? {
  client.send(Server.lenses.one(lens_id)).character
}

fn logbook_of(client: TestClient, lens_id: Str) -> Logbook {
  client.send(Server.workshop.logbook(lens_id)) else panic("they may read it")
}

test "a lens has the middle of its own ratings, and a technician counts once" {
  play(() => {
    (tess, tom, tia) = (technician("tess"), technician("tom"), technician("tia"))
    (id, other_id) = (add_lens(tess, 50, "A"), add_lens(tess, 50, "B"))
    first = tess.send(rate_call(id, 1, 5, 9))
    _ = (tom.send(rate_call(id, 2, 9, 0)), tia.send(rate_call(id, 8, 4, 7)))
    expect character_of(tess, id) == Character { warmth: 2, contrast: 5, softness: 7 }
    expect character_of(tess, other_id) is none

    second = Findings { scores: Scores { warmth: 6, contrast: 5, softness: 9 }, note: "" }
    _ = tess.send(Server.workshop.rate(id, 0, Edit<Findings?>.of(first, second)))
    expect character_of(tess, id) == Character { warmth: 6, contrast: 5, softness: 7 }

    tess.send(Server.workshop.withdraw_rating(id, 0, Seen.of(second)))
    expect character_of(tess, id) == Character { warmth: 5, contrast: 6.5, softness: 3.5 }
  })
}

test "nobody but a technician can rate or service, even one who has just been demoted" {
  play(() => {
    (manager, (demoted, demoted_id)) = (signed_in("admin"), invited("tess", :technician))
    id = add_lens(manager, 50, "A")
    findings = demoted.send(rate_call(id, 4, 4, 4)) else panic("it was saved")
    manager.send(Server.people.set_role(demoted_id, :operator))
    for caller in [joined("olga"), copy manager, demoted] {
      expect caller.send(rate_call(id, 9, 9, 9)) fails e
        and e.message == "Only technicians can rate a lens or mark it as serviced."
      expect caller.send(Server.workshop.mark_serviced(id, 0, "")) fails e and e.kind is :forbidden
      expect caller.send(Server.workshop.withdraw_rating(id, 0, Seen.of(findings))) fails e
        and e.kind is :forbidden
    }

    expect anonymous().send(rate_call(id, 9, 9, 9)) fails e and e.kind is :signed_out
    expect character_of(manager, id) == Character { warmth: 4, contrast: 4, softness: 4 }
  })
}

test "a service retires that lens's ratings for good, and the logbook keeps them" {
  play(() => {
    (tess, tom) = (technician("tess"), technician("tom"))
    (id, other_id) = (add_lens(tess, 50, "A"), add_lens(tess, 50, "B"))
    _ = (tess.send(rate_call(id, 9, 9, 9)), tess.send(rate_call(other_id, 3, 3, 3)))
    tom.send(Server.workshop.mark_serviced(id, 0, "Recoated"))
    kill()
    start([])
    expect character_of(tess, id) is none and character_of(tess, other_id) is not none

    _ = tom.send(rate_call(id, 1, 2, 3, period: 1))
    expect character_of(tess, id) == Character { warmth: 1, contrast: 2, softness: 3 }
    Logbook { current, retired } = logbook_of(tess, id)
    expect current.began_with?.note == "Recoated"
    expect current.ratings.map(it => it.technician) == ["tom"]
    expect retired.size == 1 and retired[0].ratings.map(it => it.technician) == ["tess"]
  })
}

test "a screen from before a service can't rate, withdraw or service again" {
  play(() => {
    (tess, tom) = (technician("tess"), technician("tom"))
    id = add_lens(tess, 50, "A")
    findings = tess.send(rate_call(id, 9, 9, 9)) else panic("it was saved")
    tom.send(Server.workshop.mark_serviced(id, 0, ""))
    expect tom.send(rate_call(id, 5, 5, 5, period: each(-1, 0, 2))) fails e
      and e.message == "This lens has been serviced since you began, so it needs a new test."
    expect tess.send(Server.workshop.withdraw_rating(id, 0, Seen.of(findings))) fails _
    expect tess.send(Server.workshop.mark_serviced(id, 0, "")) fails e
      and e.message.starts_with("Someone has just marked this lens as serviced")
    expect tess.send(rate_call("no-such-lens", 5, 5, 5)) fails e and e.kind is :not_found
  })
}

test "a late rating from one device doesn't replace a newer one from another" {
  play(() => {
    tess = technician("tess")
    id = add_lens(tess, 50, "A")
    _ = tess.send(rate_call(id, 4, 4, 4))
    expect tess.send(rate_call(id, 9, 9, 9)) fails e and e.code == "changed_elsewhere"
  })
}

test "when two rate and two service at once, there's one service and no rating outlives it" {
  play(() => {
    team = ["tess", "tom", "tia", "ted"].map(name => technician(name))
    id = add_lens(team[0], 50, "A")
    statuses = simulate(only: [], () => tasks.map_index(4, i => {
      if i % 2 == 0 { return team[i].post_call(rate_call(id, 5, 5, 5)).status() }
      team[i].post_call(Server.workshop.mark_serviced(id, 0, "")).status()
    }))

    retired = logbook_of(team[0], id).retired
    expect (statuses[1] == 200) != (statuses[3] == 200)
    expect character_of(team[0], id) is none and retired.size == 1
    expect retired[0].ratings.size == [statuses[0], statuses[2]].count(it => it == 200)
  })
}

test "a service is saved once, even if the server crashes or its disk fails" {
  play(() => {
    tess = technician("tess")
    id = add_lens(tess, 50, "A")
    same_call = tess.with_header("idempotency-key", "first-service")
    _ = simulate(() => same_call.post_call(Server.workshop.mark_serviced(id, 0, "")))
    same_call.send(Server.workshop.mark_serviced(id, 0, ""))
    expect logbook_of(tess, id).current.number == 1
  })
}

// ## Through the page

fn begin_rating(tab: BrowserTab) {
  for target in ["Rate this lens", "Warmth 7", "Contrast 0", "Softness 10"] { tab.click(target) }
}

test "a technician rates a lens, changes the rating and withdraws it" with test_tabs {
  play(() => {
    tess = technician("tess")
    tab = tess.open_tab("/lenses/{add_lens(tess, 50, "A")}")
    begin_rating(tab)
    tab.type("Note for the workshop", "Blue flare")
    tab.click("Save rating")
    expect tab.texts(css(".spread > b")) == ["7", "0", "10"] and tab.is_visible("Blue flare")

    for target in ["Change your rating", "Contrast 4", "Save rating"] { tab.click(target) }
    expect tab.texts(css(".spread > b")) == ["7", "4", "10"] and tab.is_visible("Blue flare")

    for target in ["Change your rating", "Withdraw rating", "Withdraw"] { tab.click(target) }
    expect tab.is_visible("Not rated yet") and tab.count(css("dialog")) == 0
  })
}

test "a rating isn't saved until every quality has a score" with test_tabs {
  play(() => {
    tess = technician("tess")
    id = add_lens(tess, 50, "A")
    tab = tess.open_tab("/lenses/{id}")
    for target in ["Rate this lens", "Warmth 7", "Softness 1", "Save rating"] { tab.click(target) }
    expect tab.count(css(".contrast .field-error")) == 1 and tab.is_checked("Warmth 7")
    expect tab.count(css(".field-error, .form-error")) == 1
    expect character_of(tess, id) is none
  })
}

// Opens the dialog on a lens that the technician has rated, or else on an unrated one.
fn open_rating(tess: TestClient, lens_id: Str, given: Scores?) -> BrowserTab {
  if given is some(it) {
    _ = tess.send(rate_call(lens_id, it.warmth, it.contrast, it.softness))
  }

  tab = tess.open_tab("/lenses/{lens_id}")
  use_real_keys(tab)
  tab.click(if given is none { "Rate this lens" } else { "Change your rating" })
  tab
}

test "the arrow keys stay within one quality" with test_tabs {
  play(() => {
    tess = technician("tess")
    id = add_lens(tess, 50, "A")
    tab = open_rating(tess, id, Scores { warmth: 2, contrast: 1, softness: 5 })
    tab.click("Contrast 1")
    for key in ["left", "left", "enter"] { tab.press(key) }
    expect character_of(tess, id) == Character { warmth: 2, contrast: 10, softness: 5 }
  })
}

test "Tab goes to the next quality" with test_tabs {
  play(() => {
    tess = technician("tess")
    id = add_lens(tess, 35, "C")
    tab = open_rating(tess, id, Scores { warmth: 5, contrast: 5, softness: 5 })
    tab.click("Warmth 5")
    for key in ["tab", "right", "enter"] { tab.press(key) }
    expect character_of(tess, id) == Character { warmth: 5, contrast: 6, softness: 5 }
  })
}

test "three presses of Tab go from Warmth to the note, and choose no score" with test_tabs {
  play(() => {
    tess = technician("tess")
    tab = open_rating(tess, add_lens(tess, 50, "A"), none)
    tab.focus("Warmth 0")
    for _ in 0..3 { tab.press("tab") }
    expect tab.is_focused("Note for the workshop")
    for _ in 0..3 { tab.press("shift+tab") }
    expect tab.count(css(".warmth :focus")) == 1 and tab.count(css("dialog :checked")) == 0
  })
}

fn chosen_scores(tab: BrowserTab) -> List<List<Text>> {
  Quality.all.map(quality => tab.texts(css(".{quality.name} label:has(:checked)")))
}

test "whatever is clicked or pressed, only the quality that has the keyboard can change"
    with test_tabs {
  set_time_limit(3m)
  seed = each(0..8)
  play(() => {
    var rng = random.new(seed), at = rng.below(3)
    tess = technician("tess")
    given = if seed % 2 == 0 { Scores { warmth: 0, contrast: 10, softness: 1 } } else { none }
    tab = open_rating(tess, add_lens(tess, 50, "A"), given)
    tab.click("{Quality.all[at].label} 0")
    for _ in 0..30 {
      var expected = chosen_scores(tab)
      match rng.below(6) {
        0 => {
          (next, score) = (rng.below(3), rng.below(2) * 10)
          tab.click("{Quality.all[next].label} {score}")
          (at, expected[next]) = (next, ["{score}"])
        }
        1 if at < 2 => {
          tab.press("tab")
          at += 1
        }
        2 if at > 0 => {
          tab.press("shift+tab")
          at -= 1
        }
        else => {
          tab.press(["left", "right", "up", "down"][rng.below(4)])
          expected[at] = chosen_scores(tab)[at]
        }
      }

      expect chosen_scores(tab) == expected
      expect tab.count(css(".{Quality.all[at].name} :focus")) == 1
    }
  })
}

test "a rating is saved, whatever the network does" with test_tabs {
  play(() => {
    tess = technician("tess")
    tab = tess.open_tab("/lenses/{add_lens(tess, 50, "A")}")
    begin_rating(tab)
    tab.set_network(each(:lost_request(1), :lost_reply(1), :repeat(5s)))
    tab.click("Save rating")
    wait(retry_time)
    expect tab.texts(css(".logbook div > b")) == ["Rated by tess"] and tab.count(css("dialog")) == 0
  })
}

test "a technician is told if the lens is serviced while they're rating it" with test_tabs {
  play(() => {
    (tess, tom) = (technician("tess"), technician("tom"))
    id = add_lens(tess, 50, "A")
    _ = tom.send(rate_call(id, 5, 5, 5))
    (rater, servicer) = (tess.open_tab("/lenses/{id}"), tom.open_tab("/lenses/{id}"))
    begin_rating(rater)
    servicer.click("Mark as serviced")
    expect servicer.has_text(css("dialog"), "This retires its 1 rating.")

    // Tess may also have pressed Save already, on a slow connection.
    if each(false, true) {
      rater.set_network(:late_request(3s))
      rater.click("Save rating")
    }

    servicer.click("It was serviced")
    wait(refresh_time)
    expect rater.has_text(css("dialog"), "This lens has been serviced since you began")
    expect servicer.is_visible("Not rated since its service")
  })
}

test "only a technician is offered the workshop's buttons" with test_tabs {
  play(() => {
    manager = signed_in("admin")
    id = add_lens(manager, 50, "A")
    for person in [joined("olga"), manager] {
      tab = person.open_tab("/lenses/{id}")
      expect tab.is_visible("Not rated yet")
      expect not tab.is_visible("Rate this lens") and not tab.is_visible("Mark as serviced")
    }
  })
}

test "a retired rating stays in the logbook, and its author can come back and rate afresh"
    with test_tabs {
  play(() => {
    (c, admin, (tom, tom_id)) = (open_shelf().c, signed_in("admin"), invited("tom", :technician))
    _ = tom.send(rate_call(c, 10, 0, 10, note: "In a hurry"))
    admin.send(Server.people.set_disabled(tom_id, true))
    wait(2h)
    admin.send(retire_call(tom_id, 1))
    wait(1h)
    kill()
    start([])
    admin.send(Server.people.set_disabled(tom_id, false))
    tab = signed_in("tom").open_tab("/lenses/{c}")
    (middles, rows) = (css(".spread > b"), css(".logbook .scores b"))
    expect tab.texts(middles) == ["5", "5", "5"]

    for target in ["Rate this lens", "Warmth 7", "Contrast 5", "Softness 5", "Save rating"] {
      tab.click(target)
    }

    expect tab.texts(middles) == ["6", "5", "5"] and tab.has_text(css("main"), "From 2 ratings.")
    expect tab.texts(rows) == ["7", "5", "5", "10", "0", "10", "5", "5", "5"]

    for target in ["Change your rating", "Withdraw rating", "Withdraw"] { tab.click(target) }
    expect tab.texts(middles) == ["5", "5", "5"]
    expect tab.texts(css(".logbook div > b")) == ["Rated by tom", "Rated by tess"]
    expect tab.texts(css(".retired .scores b, .retired .note")) == ["In a hurry", "10", "0", "10"]
    expect tab.texts(css(".retirement")) == ["Retired by Manager · 1 hour ago"]
  })
}

test "the logbook keeps each of a technician's retired ratings, through a later service too" {
  play(() => {
    (admin, (_, tom_id)) = (signed_in("admin"), invited("tom", :technician))
    (tom, id) = (signed_in("tom"), add_lens(admin, 50, "A"))
    for note in ["First", "Second"] {
      _ = tom.send(rate_call(id, 9, 9, 9, note: note))
      admin.send(Server.people.set_role(tom_id, :operator))
      admin.send(retire_call(tom_id, 1))
      admin.send(Server.people.set_role(tom_id, :technician))
    }

    _ = tom.send(rate_call(id, 9, 9, 9, note: "Third"))
    before = logbook_of(admin, id).current
    expect before.ratings.map(it => "{it.findings.note}: {it.retirement?.manager else "counts"}")
      == ["Third: counts", "Second: Manager", "First: Manager"]

    tom.send(Server.workshop.mark_serviced(id, 0, ""))
    admin.send(Server.people.set_disabled(tom_id, true))
    admin.send(retire_call(tom_id, 0))
    expect logbook_of(admin, id).retired == [before]
  })
}
