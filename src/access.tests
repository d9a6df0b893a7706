import calls { Edit, Seen }
import time
import server/access_test { Customer }
import server/scenarios { TestClient, anonymous }
import server/two_worlds
import ../share/character { Scores }
import ../share/lens { Details }
import ../share/sensor { Sensor }
import ../share/shoot
import ./holds
import ./lenses
import ./main { play }
import ./matching
import ./people
import ./sets { Plan }
import ./shown_holds { Terms }
import ./workshop { Findings }
import ./helpers/accounts { invited, joined, signed_in, technician }
import ./helpers/bookings {
  hold_call, move_to, save_held_set, save_set, seen_picks, seen_terms, swap_call,
}
import ./helpers/calendar { june }
import ./helpers/scenery { Shelf, open_house, open_shelf, save_call }
import ./helpers/stock { add_lens, rate_call, retire_call }

// This fails if a user can see or change what's another's, or use what's only for staff. It finds
// each export by itself. What the app is meant to share is listed here.
test "each route keeps users apart" with scenarios {
  set_time_limit(5m)
  access_test.run(play, set_up_users, [
    :shared("/_calls/account/join"),
    :shared("/_calls/reset/*"),
    :shared("/_calls/desk/dates_of"),
    :shared("/_calls/lenses/list"),
    :shared("/_calls/lenses/one"),
    :shared("/_calls/matching/propose"),
    :shared_input("POST /_calls/sets/save", "favorite_id"),
    :shared_input("POST /_calls/sets/save", "lens_id"),
    :shared_input("POST /_calls/holds/place", "lens_id"),
    :shared_input("POST /_calls/holds/swap", "new_id"),
    :shared("/_calls/workshop/logbook"),  // The next test keeps it from operators.
  ])
}

// The test above lets a `:shared` route send anything. This one plays a scene twice, changing only
// a secret, and fails if any route then sends an outsider something different.
test "only a manager can tell what a member's email address is" with scenarios {
  set_time_limit(5m)
  two_worlds.run(play, worlds => {
    (admin, (bo, _), tess) = (signed_in("admin"), invited("bo"), technician("tess"))
    id = add_fifty(tess)
    _ = tess.send(rate_call(id, 5, 5, 5))
    _ = worlds.secretly_either(
      owner: admin,
      outsiders: [bo, tess, anonymous()],
      () => admin.post_call(Server.people.invite("Ann", "ann@example.com", :operator)),
      () => admin.post_call(Server.people.invite("Ann", "amy@example.com", :operator)),
    )

    match_every_way([copy bo, copy tess, anonymous()])
    for outsider in [bo, tess] { write_with_guess(outsider, id, 0, "ann@example.com") }
    write_as_visitor(id)
  })
}

test "an operator can't tell who rated or serviced a lens, or what they noted" with scenarios {
  set_time_limit(5m)
  two_worlds.run(play, worlds => {
    (tess, tom, olga) = (technician("tess"), technician("tom"), joined("olga"))
    id = add_fifty(tess)
    _ = worlds.secretly_either(
      owner: tess,
      outsiders: [olga, anonymous()],
      () => {
        tess.send(Server.workshop.mark_serviced(id, 0, "Dropped"))
        _ = tom.send(rate_call(id, 9, 9, 9, period: 1))
        tess.post_call(rate_call(id, 1, 2, 3, period: 1, note: "Fungus"))
      },
      () => {
        tom.send(Server.workshop.mark_serviced(id, 0, "Cleaned"))
        _ = tess.send(rate_call(id, 9, 9, 9, period: 1))
        tom.post_call(rate_call(id, 1, 2, 3, period: 1, note: "Lovely"))
      },
    )

    match_every_way([copy olga, anonymous()])
    write_with_guess(olga, id, 1, "Fungus")
    write_as_visitor(id)
    _ = olga.post_call(rate_call(id, 1, 2, 3, period: 1))
  })
}

test "an operator can't tell whose rating was retired, by whom, or what it said" with scenarios {
  set_time_limit(5m)
  two_worlds.run(play, worlds => {
    (admin, (mia, _), olga) = (signed_in("admin"), invited("mia", :manager), joined("olga"))
    ((tess, tess_id), (tom, tom_id)) = (invited("tess", :technician), invited("tom", :technician))
    id = add_fifty(tess)
    _ = (
      tess.send(rate_call(id, 5, 5, 5, note: "Fungus")),
      tom.send(rate_call(id, 5, 5, 5, note: "Fine")),
    )
    for author in [copy tess_id, copy tom_id] {
      admin.send(Server.people.set_disabled(author, true))
    }

    _ = worlds.secretly_either(
      owner: admin,
      outsiders: [olga, anonymous()],
      () => admin.post_call(retire_call(tess_id, 1)),
      () => mia.post_call(retire_call(tom_id, 1)),
    )

    match_every_way([copy olga, anonymous()])
    write_with_guess(olga, id, 0, "Fungus")
    write_as_visitor(id)
    _ = olga.post_call(retire_call(tess_id, 1))
  })
}

test "nobody else can tell what's in a saved set, or that it exists" with scenarios {
  set_time_limit(10m)
  hides_that_it_exists = each(false, true)
  two_worlds.run(play, worlds => {
    (house, olga) = (open_house(), joined("olga"))
    outsiders = [joined("otto"), signed_in("admin"), copy house.tess]
    reply = if hides_that_it_exists {
      worlds.secretly(
        owner: olga,
        outsiders: outsiders,
        () => olga.post_call(save_call(house, "Night Ferry")),
      )
    } else {
      worlds.secretly_either(
        owner: olga,
        outsiders: outsiders,
        () => olga.post_call(save_call(house, "Night Ferry")),
        () => olga.post_call(
          Server.sets.save(house.even_25, :full_frame, seen_picks([14], [none]), "Dune", "Sand")
        ),
      )
    }

    match_every_way(outsiders)

    // This guess is right in just one of the worlds.
    id = reply.text_at("")
    guess = Plan { name: "Night Ferry", note: "", camera: :super_35, focal_lengths: [25, 50, 135] }
    for outsider in outsiders {
      _ = outsider.post_call(Server.sets.update(id, Edit.of(guess, guess)))
      _ = outsider.post_call(Server.sets.accept_changes(id, Seen.of([])))
      _ = outsider.post_call(hold_call(id, none, none, none))
      _ = outsider.post_call(Server.holds.release(id, seen_terms(none, none, none)))
      _ = outsider.post_call(Server.sets.delete(id, Seen.of(guess)))
      write_with_guess(outsider, house.favorite, 0, "Night Ferry")
    }
  })
}

test "an operator can't tell who holds a lens, nor the staff what else is in that set"
    with scenarios {
  set_time_limit(10m)
  hides_the_owner = each(false, true)
  two_worlds.run(play, worlds => {
    Shelf { tess, olga, a, b, c, d, .. } = open_shelf()
    (omar, otto) = (joined("omar"), joined("otto"))
    outsiders: List<TestClient> = if hides_the_owner {
      [copy otto]
    } else {
      [signed_in("admin"), copy tess]
    }

    seen = seen_picks([35, 50], [copy c, copy a])
    _ = worlds.secretly_either(
      owner: olga,
      outsiders: outsiders,
      () => olga.post_call(hold_call(save_set(olga, a, june(10, 20), c, a), june(10, 20), c, a)),
      () => {
        holder = if hides_the_owner { omar } else { olga }
        id = holder.send(Server.sets.save(c, :full_frame, seen, "Heat", "Rain", june(10, 20)))
        holder.post_call(hold_call(id, june(10, 20), c, a))
      },
    )

    match_every_way(outsiders)
    for outsider in outsiders {
      blocked_id = save_set(outsider, a, june(20, 25), d, b)
      expect outsider.send(Server.sets.one(blocked_id)).proposal.obstacles()?.size == 1
      id = save_held_set(outsider, a, june(21, 25), c, a)
      expect move_to(outsider, id, june(20, 25)) fails e
        and e.message.starts_with("Held for another film")
      outsider.send(Server.holds.release(id, seen_terms(june(21, 25), c, a)))
      outsider.send(Server.sets.accept_changes(id, Seen.of([])))
      write_with_guess(outsider, a, 0, "Dune")
    }
  })
}

// A match has too many inputs for two_worlds to combine them all. So each outsider asks for one
// around every lens, with no dates and with a whole year's, which meet every hold in these scenes.
// The first outsider has to be signed in.
fn match_every_way(outsiders: [TestClient]) {
  year = shoot.dates_from(time.Date.of(2027, 1, 1), time.Date.of(2027, 12, 31))
  for favorite in outsiders[0].send(Server.lenses.list()) {
    for outsider in outsiders {
      for dates in [none, year] {
        _ = outsider.post_call(Server.matching.propose(favorite.id, dates))
      }
    }
  }
}

// two_worlds can't make up the writes whose arguments have to agree, so this sends them, with a
// guess at the secret wherever there's text. The lens is a rated 50 mm.
fn write_with_guess(outsider: TestClient, lens_id: Str, period: Int, guess: Str) {
  plan = Plan { name: guess, note: guess, camera: :super_35, focal_lengths: [14, 50] }
  set_id =
    outsider.send(Server.sets.save(lens_id, :super_35, seen_picks([14], [none]), guess, guess))
  _ = outsider.send(Server.sets.update(set_id, Edit.of(plan, Plan { ..plan, focal_lengths: [25] })))

  hold_and_release(outsider, lens_id)

  // These work for those whose role allows them, and the refusals are compared for the rest.
  allowed = outsider.send(Server.account.me()).allowed
  mine = outsider.send(Server.workshop.logbook(lens_id))?.current.ratings
    .first_where(it => it.is_mine)?.findings
  findings = Findings { scores: Scores { warmth: 1, contrast: 2, softness: 3 }, note: guess }
  rated =
    outsider.post_call(Server.workshop.rate(lens_id, period, Edit<Findings?>.of(mine, findings)))
  expect rated.status() == if allowed.has(:test_lenses) { 200 } else { 403 }

  details = outsider.send(Server.lenses.one(lens_id)).details
  corrected = outsider.post_call(Server.lenses.correct(lens_id, Edit.of(details, Details {
    ..details,
    serial: guess,
  })))

  expect corrected.status() == if allowed.has(:keep_stock) { 200 } else { 403 }
}

fn hold_and_release(outsider: TestClient, lens_id: Str) {
  dates = june(1, 2)
  other = outsider.send(Server.matching.propose(lens_id, dates)).slots[0]
  seen = seen_picks([other.focal_length, 50], [other.pick?.id, lens_id])
  id = outsider.send(Server.sets.save(lens_id, :super_35, seen, "A film", "", dates))
  outsider.send(Server.holds.place(id, Seen.of(Terms { dates, picks: seen.value })))
  outsider.send(Server.holds.release(id, Seen.of(Terms { dates, picks: seen.value })))
}

// Adds an unrated 50 mm and returns its id. A rated 35 mm comes with it, so that a set can be held.
fn add_fifty(keeper: TestClient) -> Text {
  _ = technician("tia").send(rate_call(add_lens(keeper, 35, "C"), 5, 5, 5))
  add_lens(keeper, 50, "A")
}

fn write_as_visitor(lens_id: Str) {
  plan = Plan { name: "A film", note: "", camera: :super_35, focal_lengths: [14] }
  details = Details { series: "Cooke", focal_length: 50, t_stop: 2, serial: "A" }
  visitor = anonymous()
  replies = [
    visitor.post_call(Server.sets.save(lens_id, :super_35, seen_picks([14], [none]), "A film", "")),
    visitor.post_call(Server.sets.update(lens_id, Edit.of(plan, plan))),
    visitor.post_call(hold_call(lens_id, none, none, none)),
    visitor.post_call(Server.holds.release(lens_id, seen_terms(none, none, none))),
    visitor.post_call(rate_call(lens_id, 1, 2, 3, period: 1)),
    visitor.post_call(Server.lenses.correct(lens_id, Edit.of(details, details))),
  ]

  expect replies.all(reply => reply.status() == 401)
}

// This is called for each of two users, on one server. If the test can't make an export work, it
// prints a line to add here, and a release waits for that.
fn set_up_users(name: Str) -> Customer {
  (user, signed_out, admin) = (joined(name), joined("old-{name}"), signed_in("admin"))
  expect signed_out.post("/_calls/sign_out", "").status() == 204
  (tester, (leaver, leaver_id)) = (technician("tech-{name}"), invited("left-{name}", :technician))

  // The test takes whatever has a customer's name in it to be private, and a serial number isn't.
  lens_id = add_lens(tester, 50, if name == access_test.names[0] { "1" } else { "2" })
  _ = tester.send(rate_call(lens_id, 5, 5, 5, note: "Tested by {name}"))
  for camera in Sensor.all {
    _ = user.send(
      Server.sets.save(lens_id, camera, seen_picks([25, 35], [none, none]), "{name}'s short", "")
    )
  }

  for owner in [copy user, copy leaver] {
    _ = owner.send(
      Server.sets.save(lens_id, :super_35, seen_picks([25], [none]), "{name}'s film", "")
    )
  }

  set_up_holds(user, tester, lens_id, if name == access_test.names[0] { 1 } else { 11 })
  Customer {
    people: [user],
    staff: [copy admin, copy tester],
    staff_only: [
      "/_calls/bench/*",
      "/_calls/desk/* except /_calls/desk/dates_of",
      "/_calls/people/*",
      "/_calls/lenses/* except /_calls/lenses/list /_calls/lenses/one",
      "/_calls/workshop/* except /_calls/workshop/logbook",
    ],
    refused: [
      (signed_out, "/_calls/account/me"),
      (tester, "/_calls/people/*"),
      (tester, "/_calls/desk/release"),
    ],
    leavers: [(leaver, admin.new_call(Server.people.set_disabled(leaver_id, true)))],
  }
}

// Has the user hold two sets, swap a lens in one and release the other. Its 35 mm lenses end up out
// of stock, so that they're nobody else's picks.
fn set_up_holds(user: TestClient, tester: TestClient, favorite: Text, day: time.Day) {
  (best, spare) = (add_lens(tester, 35, "B{day}"), add_lens(tester, 35, "S{day}"))
  _ = (tester.send(rate_call(best, 5, 5, 5)), tester.send(rate_call(spare, 6, 6, 6)))
  ids = [june(day, day), june(day + 1, day + 1)].map(
    dates => save_held_set(user, favorite, dates, best, favorite)
  )
  user.send(Server.holds.release(ids[0], seen_terms(june(day, day), best, favorite)))
  tester.send(Server.lenses.set_in_stock(best, false))
  user.send(swap_call(ids[1], 35, best, spare))
  tester.send(Server.lenses.set_in_stock(spare, false))
}
