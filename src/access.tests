import server/access_test { Customer }
import server/scenarios { anonymous }
import server/two_worlds
import ./account { joined, signed_in }
import ./main { play }
import ./lenses { add_lens }
import ./people { invited, technician }
import ./scenery { open_house }
import ./sets { saving }
import ./workshop { rating }

// This fails if a user can see or change what's another's, or use what's only for staff. It finds
// each export by itself. What the app is meant to share is listed here.
test "each route keeps users apart" with scenarios {
  set_time_limit(5m)
  access_test.run(play, set_up_users, [
    :shared("/_calls/account/join"),
    :shared("/_calls/reset/*"),
    :shared("/_calls/lenses/list"),
    :shared("/_calls/lenses/one"),
    :shared("/_calls/matching/propose"),
    :shared_input("POST /_calls/sets/save", "favorite_id"),
    :shared("/_calls/workshop/logbook"),  // The next test keeps it from operators.
  ])
}

// The test above lets a `:shared` route send anything. This one plays a scene twice, changing only
// a secret, and fails if any route then sends an outsider something different.
test "only a manager can tell what a member's email address is" with scenarios {
  set_time_limit(5m)
  two_worlds.run(play, worlds => {
    (admin, (bo, _)) = (signed_in("admin"), invited("bo"))
    _ = worlds.secretly_either(
      owner: admin,
      outsiders: [bo, anonymous()],
      () => admin.post_call(Server.people.invite("Ann", "ann@example.com", :operator)),
      () => admin.post_call(Server.people.invite("Ann", "amy@example.com", :operator)),
    )
  })
}

test "an operator can't tell who rated or serviced a lens, or what they noted" with scenarios {
  set_time_limit(5m)
  two_worlds.run(play, worlds => {
    (tess, tom, olga) = (technician("tess"), technician("tom"), joined("olga"))
    id = add_lens(tess, 50, "A")
    _ = worlds.secretly_either(
      owner: tess,
      outsiders: [olga, anonymous()],
      () => {
        tess.send(Server.workshop.mark_serviced(id, 0, "Dropped"))
        _ = tom.send(rating(id, 9, 9, 9, period: 1))
        tess.post_call(rating(id, 1, 2, 3, period: 1, note: "Fungus"))
      },
      () => {
        tom.send(Server.workshop.mark_serviced(id, 0, "Cleaned"))
        _ = tess.send(rating(id, 9, 9, 9, period: 1))
        tom.post_call(rating(id, 1, 2, 3, period: 1, note: "Lovely"))
      },
    )

    for outsider in [olga, anonymous()] { _ = outsider.post_call(rating(id, 1, 2, 3, period: 1)) }
  })
}

test "nobody else can tell what's in a saved set" with scenarios {
  set_time_limit(5m)
  two_worlds.run(play, worlds => {
    (house, olga) = (open_house(), joined("olga"))
    _ = worlds.secretly_either(
      owner: olga,
      outsiders: [joined("otto"), signed_in("admin")],
      () => olga.post_call(saving(house, "Night Ferry")),
      () => olga.post_call(
        Server.sets.save(house.even_25, [14], :full_frame, [none], "Dune", "Sand")
      ),
    )
  })
}

// This is called for each of two users, on one server. If the test can't make an export work, it
// prints a line to add here, and a release waits for that.
fn set_up_users(name: Str) -> Customer {
  (user, signed_out, admin) = (joined(name), joined("old-{name}"), signed_in("admin"))
  expect signed_out.post("/_calls/sign_out", "").status() == 204
  (tester, (leaver, leaver_id)) = (technician("tech-{name}"), invited("left-{name}", :technician))

  // The test takes whatever has a customer's name in it to be private, and a serial number isn't.
  lens_id = add_lens(tester, 50, if name == access_test.names[0] { "1" } else { "2" })
  _ = tester.send(rating(lens_id, 5, 5, 5, note: "Tested by {name}"))
  for owner in [copy user, copy leaver] {
    _ = owner.send(Server.sets.save(lens_id, [25], :super_35, [none], "{name}'s film", ""))
  }

  Customer {
    people: [user],
    staff: [copy admin, copy tester],
    staff_only: [
      "/_calls/bench/*",
      "/_calls/people/*",
      "/_calls/lenses/* except /_calls/lenses/list /_calls/lenses/one",
      "/_calls/workshop/* except /_calls/workshop/logbook",
    ],
    refused: [(signed_out, "/_calls/account/me"), (tester, "/_calls/people/*")],
    leavers: [(leaver, admin.new_call(Server.people.set_disabled(leaver_id, true)))],
  }
}
