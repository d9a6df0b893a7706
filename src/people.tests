import tasks
import test_tabs { css, open_tab }
import server/scenarios { TestClient, anonymous, checkpoint, wait }
import ./bench
import ./lenses
import ./main { play }
import ./matching
import ./people
import ./reset
import ./roles { Role }
import ./workshop
import ./helpers/accounts { id_of, invited, joined, mailed_code, signed_in }
import ./helpers/bookings { matched }
import ./helpers/calendar { june }
import ./helpers/scenery { open_held_shelf, open_shelf }
import ./helpers/screens { badges, cards, refresh_time }
import ./helpers/stock { add_lens, rate_call, retire_call }

test "a manager invites a technician, demotes them, and disables them" with scenarios, test_tabs {
  play(() => {
    (office, since) = (signed_in("admin").open_tab("/account"), checkpoint())
    office.click("People")
    office.click("Invite someone")
    office.type("Their name", "ann")
    office.type("Their email", "ann@example.com")
    office.type("Their role", "technician")
    office.click("Invite")
    anonymous().send(Server.reset.set_password(mailed_code("ann", since), "a-password"))

    ann = signed_in("ann")
    expect ann.send(Server.account.me()).role is :technician
    for target in ["Change ann@example.com", "Make operator"] { office.click(target) }
    expect ann.send(Server.account.me()).allowed.is_empty()
    for target in ["Change ann@example.com", "Disable"] { office.click(target) }
    expect ann.send(Server.account.me()) fails e and e.kind is :signed_out
  })
}

test "only a manager can invite someone, give a role or disable an account" with scenarios {
  play(() => {
    ((ann, ann_id), (_, bo_id)) = (invited("ann", each(Role.operator, :technician)), invited("bo"))
    inviting = Server.people.invite("cy", "cy@example.com", :operator)
    expect ann.send(inviting) fails e and e.kind is :forbidden
    for id in [ann_id, bo_id] {
      expect ann.send(Server.people.set_role(id, :technician)) fails e and e.kind is :forbidden
      expect ann.send(Server.people.set_disabled(id, true)) fails e and e.kind is :forbidden
    }
  })
}

test "a manager can disable another, even the first, but not themselves" with scenarios {
  play(() => {
    ((ann, ann_id), first) = (invited("ann", :manager), signed_in("admin"))
    ann.send(Server.people.set_disabled(id_of(ann, "admin"), true))
    expect first.send(Server.people.list()) fails e and e.kind is :signed_out
    expect ann.send(Server.people.set_disabled(ann_id, true)) fails e and e.kind is :forbidden
  })
}

test "when two managers remove each other at once, one of them is left" with scenarios {
  play(() => {
    ((ann, ann_id), first) = (invited("ann", :manager), signed_in("admin"))
    (managers, rival_ids) = ([copy ann, first], [id_of(ann, "admin"), ann_id])
    disables = each(false, true)
    _ = simulate(only: [], () => tasks.map_index(2, i => {
      if disables {
        return managers[i].post_call(Server.people.set_disabled(rival_ids[i], true))
      }

      managers[i].post_call(Server.people.set_role(rival_ids[i], :operator))
    }))

    expect managers.count(it => it.post_call(Server.people.list()).status() == 200) == 1
  })
}

test "a withdrawn invitation's link is refused, and its address is free to join with"
    with scenarios, test_tabs {
  play(() => {
    _ = open_held_shelf()
    (admin, since) = (signed_in("admin"), checkpoint())
    admin.send(Server.people.invite("Ann", "ann@example.com", :technician))
    code = mailed_code("ann", since)
    office = admin.open_tab("/people")
    expect office.texts(css("tbody .row:has(.badge)")) == ["Ann Invited"]
    for target in ["Change ann@example.com", "Withdraw invitation"] { office.click(target) }
    expect not office.has_text(css("tbody"), "Ann") and not office.has_text(css("tbody"), "ann@")

    tab = open_tab("/reset#{code}")
    tab.type("Password", "a-password")
    tab.click("Set password")
    expect tab.is_visible("This link has been used or has expired.")
    expect joined("ann").send(Server.account.me()).role is :operator
  })
}

test "a disabled operator's hold lasts until a manager releases it, which she sees once enabled"
    with scenarios, test_tabs {
  play(() => {
    (a, otto, office) =
      (open_held_shelf().a, joined("otto"), signed_in("admin").open_tab("/people"))
    for target in ["Change olga@example.com", "Disable"] { office.click(target) }
    expect office.texts(css("tbody .row:has(.badge)")) == ["olga Disabled"]
    expect matched(otto, a, june(12, 14)) == ["D", "B"]

    for target in ["Holds", "Release olga's hold for Jun 10, 2027 to Jun 20, 2027", "Release"] {
      office.click(target)
    }

    expect matched(otto, a, june(12, 14)) == ["C", "A"]
    for target in ["People", "Change olga@example.com", "Enable"] { office.click(target) }
    expect badges(signed_in("olga").open_tab("/sets")) == ["Released by a manager", "All match"]
  })
}

// ## Retiring ratings

// How many ratings count for each lens, in the order that they were added.
fn rating_counts(client: TestClient) -> List<Int> {
  client.send(Server.lenses.list()).map(it => it.ratings.size)
}

test "only a manager can retire ratings, and not a working technician's" with scenarios {
  play(() => {
    (shelf, admin, (tom, tom_id)) = (open_shelf(), signed_in("admin"), invited("tom", :technician))
    expect admin.send(retire_call(id_of(admin, "tess"), 4)) fails e
      and e.message == "A technician's ratings can't be retired unless they're disabled."
    expect admin.send(retire_call("nobody", 0)) fails e and e.kind is :not_found

    _ = tom.send(rate_call(shelf.c, 10, 0, 10))
    admin.send(Server.people.set_disabled(tom_id, true))
    for caller in [copy shelf.tess, copy shelf.olga] {
      expect caller.send(retire_call(tom_id, 1)) fails e and e.kind is :forbidden
    }

    expect anonymous().send(retire_call(tom_id, 1)) fails e and e.kind is :signed_out
    expect rating_counts(admin) == [1, 1, 2, 1]
  })
}

test "retiring takes all of someone's current ratings, if the manager knew how many"
    with scenarios {
  play(() => {
    (shelf, admin, (tom, tom_id)) = (open_shelf(), signed_in("admin"), invited("tom", :technician))
    for id in [copy shelf.a, copy shelf.b, copy shelf.c] { _ = tom.send(rate_call(id, 9, 9, 9)) }
    tom.send(Server.lenses.set_in_stock(shelf.b, false))
    admin.send(Server.people.set_role(tom_id, each(Role.operator, :manager)))
    shelf.tess.send(Server.workshop.mark_serviced(shelf.c, 0, ""))
    expect admin.send(retire_call(tom_id, 3)) fails e and e.code == "changed_elsewhere"
    expect rating_counts(admin) == [2, 2, 0, 1]

    admin.send(retire_call(tom_id, 2))
    expect rating_counts(admin) == [1, 1, 0, 1]
  })
}

test "a lens that only a retired rating had is unrated, and back on the bench" with scenarios {
  play(() => {
    (shelf, admin, (tom, tom_id)) = (open_shelf(), signed_in("admin"), invited("tom", :technician))
    e = add_lens(tom, 85, "E")
    _ = tom.send(rate_call(e, 5, 5, 5))
    admin.send(Server.people.set_role(tom_id, :operator))
    proposing = Server.matching.propose(shelf.a)
    expect shelf.olga.send(proposing).slots[1].pick?.id == e

    admin.send(retire_call(tom_id, 1))
    expect shelf.olga.send(Server.lenses.one(e)).character is none
    slot = shelf.olga.send(proposing).slots[1]
    expect slot.focal_length == 85 and slot.pick is none and slot.unrated_count == 1
    expect shelf.tess.send(Server.bench.mine()).jobs.map(it => (it.lens_id, it.need))
      == [(e, :first_test)]
  })
}

test "when ratings are retired as their author comes back and a lens is serviced, none is lost"
    with scenarios {
  play(() => {
    (shelf, admin, (mia, _)) = (open_shelf(), signed_in("admin"), invited("mia", :manager))
    (tom, tom_id) = invited("tom", :technician)
    for id in [copy shelf.a, copy shelf.c] { _ = tom.send(rate_call(id, 9, 9, 9)) }
    admin.send(Server.people.set_role(tom_id, :operator))
    statuses = simulate(only: [], () => tasks.map_index(4, i => match i {
      0 => admin.post_call(retire_call(tom_id, 2)).status()
      1 => mia.post_call(retire_call(tom_id, 2)).status()
      2 => mia.post_call(Server.people.set_role(tom_id, :technician)).status()
      else => shelf.tess.post_call(Server.workshop.mark_serviced(shelf.a, 0, "")).status()
    }))

    retirements = statuses[..2].count(it => it == 200)
    expect retirements <= 1 and statuses[2..] == [200, 200]
    expect rating_counts(admin) == [0, 1, 2 - retirements, 1]
    for id in [copy shelf.a, copy shelf.c] {
      logbook = admin.send(Server.workshop.logbook(id)) else panic("they may read it")
      ratings = (logbook.retired.first() else logbook.current).ratings
      expect ratings.size == 2 and ratings.count(it => it.retirement is not none) == retirements
    }
  })
}

test "ratings are retired all together and once, even if the server crashes or its disk fails"
    with scenarios {
  play(() => {
    (shelf, admin) = (open_shelf(), signed_in("admin"))
    tess_id = id_of(admin, "tess")
    admin.send(Server.people.set_disabled(tess_id, true))
    same_call = admin.with_header("idempotency-key", "retire-tess")
    _ = simulate(() => same_call.post_call(retire_call(tess_id, 4)))
    expect rating_counts(admin) is [0, 0, 0, 0] | [1, 1, 1, 1]
    same_call.send(retire_call(tess_id, 4))
    expect rating_counts(admin) == [0, 0, 0, 0]
    expect admin.send(Server.workshop.logbook(shelf.a))?.current.ratings.size == 1
  })
}

test "a manager retires a careless rating, and the lens and a saved set follow"
    with scenarios, test_tabs {
  play(() => {
    (shelf, (tom, _)) = (open_shelf(), invited("tom", :technician))
    _ = tom.send(rate_call(shelf.c, 10, 0, 10))
    (office, lens) =
      (signed_in("admin").open_tab("/people"), shelf.tess.open_tab("/lenses/{shelf.c}"))
    set = shelf.olga.open_tab("/sets/{shelf.set_id}")
    expect lens.texts(css(".spread > b")) == ["7.5", "2.5", "7.5"]
    set.click("Got it")

    office.click("Change tom@example.com")
    expect not office.is_visible("Retire ratings")
    office.click("Disable")
    for target in ["Change tom@example.com", "Retire ratings"] { office.click(target) }
    expect office.is_visible("Retire 1 rating by tom?")
    expect office.has_text(css("dialog"), "This can't be undone.")
    office.click("Cancel")
    wait(refresh_time)
    expect cards(set) == ["35 mm: Cooke #D", "50 mm: Cooke #A"]

    for target in ["Change tom@example.com", "Retire ratings", "Retire"] { office.click(target) }
    expect office.is_visible("The ratings are retired.")
    wait(refresh_time)
    expect set.texts(css(".changes li")) == ["35 mm: Cooke #C, in place of Cooke #D"]
    expect lens.texts(css(".spread > b")) == ["5", "5", "5"]
    expect lens.has_text(css("main"), "From 1 rating.")
    expect lens.texts(css(".logbook div > b")) == ["Rated by tom", "Rated by tess"]
    expect lens.texts(css(".retired .scores b")) == ["10", "0", "10"]
    expect lens.has_text(css(".retired"), "Retired by Manager")
  })
}

test "nothing is retired if the number changes while the manager is being asked"
    with scenarios, test_tabs {
  play(() => {
    (shelf, admin, (tom, tom_id)) = (open_shelf(), signed_in("admin"), invited("tom", :technician))
    for id in [copy shelf.a, copy shelf.c] { _ = tom.send(rate_call(id, 9, 9, 9)) }
    admin.send(Server.people.set_disabled(tom_id, true))
    office = admin.open_tab("/people")
    for target in ["Change tom@example.com", "Retire ratings"] { office.click(target) }
    shelf.tess.send(Server.workshop.mark_serviced(shelf.a, 0, ""))
    wait(each(0s, refresh_time))
    office.click("Retire")
    expect rating_counts(admin) == [0, 1, 2, 1] and office.has_text(css("body"), "changed")

    for target in ["Change tom@example.com", "Retire ratings"] { office.click(target) }
    expect office.is_visible("Retire 1 rating by tom?")
    office.click("Retire")
    expect rating_counts(admin) == [0, 1, 1, 1]
  })
}

test "a manager who was a technician can retire their own ratings, and change nothing else"
    with scenarios, test_tabs {
  play(() => {
    (shelf, admin) = (open_shelf(), signed_in("admin"))
    admin.send(Server.people.set_role(id_of(admin, "tess"), :manager))
    office = shelf.tess.open_tab("/people")
    office.click("Change tess@example.com")
    expect not office.is_visible("Disable") and not office.is_visible("Make operator")
    office.click("Retire ratings")
    expect office.is_visible("Retire 4 ratings by tess?")
    office.click("Retire")
    expect office.is_visible("The ratings are retired.") and rating_counts(admin) == [0, 0, 0, 0]
    expect not office.is_visible("Change tess@example.com")
  })
}
