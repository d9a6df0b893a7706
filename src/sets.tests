// The server's rules for saved sets. Their screens are in saving.tests and set_screens.tests.
import tasks
import server/scenarios { kill, start }
import ./main { play }
import ./workshop
import ./helpers/accounts { joined, signed_in }
import ./helpers/bookings { ask_for, changes_in, seen_picks }
import ./helpers/calendar { june }
import ./helpers/scenery { Shelf, open_house, open_shelf, save_call }
import ./helpers/stock { correct_length, rate_call }

with scenarios

test "only its owner can see, edit or delete a set" {
  play(() => {
    (house, olga) = (open_house(), joined("olga"))
    id = olga.send(save_call(house))
    plan = olga.send(Server.sets.one(id)).plan
    for other in [joined("otto"), signed_in("admin"), copy house.tess] {
      expect other.send(Server.sets.mine()).is_empty()
      expect other.send(Server.sets.one(id)) fails e and e.kind is :not_found
      expect other.send(Server.sets.update(id, Edit.of(plan, plan))) fails e
        and e.kind is :not_found
      expect other.send(Server.sets.delete(id, Seen.of(plan))) fails e and e.kind is :not_found
    }

    kill()
    start([])
    expect olga.send(Server.sets.mine()).map(it => it.plan.name) == ["Night Ferry"]
  })
}

test "a set isn't saved with picks that its owner hasn't seen, or with an unrated favorite" {
  play(() => {
    (house, olga) = (open_house(), joined("olga"))
    house.tess.send(Server.workshop.mark_serviced(house.even_25, 0, ""))
    expect olga.send(save_call(house)) fails e
      and e.message.starts_with("The closest matches have just changed.")
    house.tess.send(Server.workshop.mark_serviced(house.favorite, 0, ""))
    expect olga.send(save_call(house)) fails e
      and e.message.starts_with("Your favorite has no current ratings")
    expect olga.send(Server.sets.mine()).is_empty()
  })
}

test "a set isn't saved if a pick has moved to another of its focal lengths" {
  play(() => {
    (house, olga) = (open_house(), joined("olga"))
    twin = olga.send(Server.lenses.list()).first_where(it => it.details.serial == "TWIN")
      else panic("the house has it")
    as_shown = Server.sets.save(
      house.favorite,
      :super_35,
      seen_picks([35, 40], [copy twin.id, none]),
      "A",
      "",
    )
    _ = olga.send(as_shown)
    corrected = Details { ..twin.details, focal_length: 40 }
    _ = house.tess.send(Server.lenses.correct(twin.id, Edit.of(twin.details, corrected)))
    expect olga.send(as_shown) fails e
      and e.message.starts_with("The closest matches have just changed.")
  })
}

test "changed picks are reported until the owner accepts the ones that they saw" {
  play(() => {
    (house, olga) = (open_house(), joined("olga"))
    id = olga.send(save_call(house))
    expect changes_in(olga, id).is_empty()
    house.tess.send(Server.workshop.mark_serviced(house.even_25, 0, ""))
    earlier = olga.send(Server.sets.one(id))
    _ = house.tess.send(rate_call(house.new_135, 5, 5, 5))
    longer = Plan { ..earlier.plan, focal_lengths: [25, 35, 135] }
    _ = olga.send(Server.sets.update(id, Edit.of(earlier.plan, longer)))
    expect changes_in(olga, id) == ["EVEN to SPIKY", "none to NEW"]

    expect olga.send(Server.sets.accept_changes(id, Seen.of(earlier.changes))) fails e
      and e.code == "changed_elsewhere"
    expect olga.send(Server.sets.delete(id, Seen.of(earlier.plan))) fails e
      and e.code == "changed_elsewhere"
    olga.send(Server.sets.accept_changes(id, Seen.of(olga.send(Server.sets.one(id)).changes)))
    expect changes_in(olga, id).is_empty()
  })
}

test "a set says when its favorite takes a stand-in's place, and when it gives it up again" {
  play(() => {
    (house, olga) = (open_house(), joined("olga"))
    house.tess.send(Server.lenses.set_in_stock(house.even_25, false))
    stand_in = olga.send(Server.matching.propose(house.even_25)).slots[0].pick?.id
    id = olga.send(
      Server.sets.save(house.even_25, :super_35, seen_picks([25], [stand_in]), "A film", "")
    )
    house.tess.send(Server.lenses.set_in_stock(house.even_25, true))
    expect changes_in(olga, id) == ["SPIKY to EVEN"]

    olga.send(Server.sets.accept_changes(id, Seen.of(olga.send(Server.sets.one(id)).changes)))
    expect changes_in(olga, id).is_empty()
    house.tess.send(Server.lenses.set_in_stock(house.even_25, false))
    expect changes_in(olga, id) == ["EVEN to SPIKY"]
  })
}

test "if a pick is serviced while its set is being saved, the owner is told one way or the other" {
  play(() => {
    (house, olga) = (open_house(), joined("olga"))
    statuses = simulate(only: [], () => tasks.map_index(2, i => {
      if i == 0 { return olga.post_call(save_call(house)).status() }
      house.tess.post_call(Server.workshop.mark_serviced(house.even_25, 0, "")).status()
    }))

    told = olga.send(Server.sets.mine()).flat_map(set => changes_in(olga, set.id))
    expect statuses[1] == 200
    if statuses[0] == 200 {
      expect told == ["EVEN to SPIKY"]
    } else {
      expect statuses[0] == 400 and olga.send(Server.sets.mine()).is_empty()
    }
  })
}

test "one person's limit on sets doesn't stop another" {
  play(() => {
    (house, olga) = (open_house(), joined("olga"))
    for _ in 0..100 { _ = olga.send(save_call(house)) }
    expect olga.send(save_call(house)) fails e
      and e.message == "You have 100 sets. Delete one to save another."
    _ = house.tess.send(save_call(house))
  })
}

test "a set's focal lengths go from wide to long, with none repeated" {
  expect FocalLengths.of([9.5, 25]) is not none
  expect FocalLengths.of([]) is none and FocalLengths.of([25, 25]) is none
  expect FocalLengths.of([50, 25]) is none
  play(() => {
    (house, olga) = (open_house(), joined("olga"))
    lengths: List<FocalLength> =
      each([], [50], [14, 14], [18, 14], List.filled_by(101, i => lens.Millimeters.units(10 + i)))
    seen = seen_picks(lengths, lengths.map(it => if it == 50 { copy house.favorite } else { none }))
    expect olga.send(Server.sets.save(house.favorite, :super_35, seen, "A film", "")) fails e
      and e.message == "Choose from 1 to 100 focal lengths besides your favorite's."
  })
}

test "the server refuses a set with its last day first, or for 367 days" {
  play(() => {
    Shelf { olga, a, c, .. } = open_shelf()
    seen = seen_picks([35], [copy c])
    var call = olga.new_call(Server.sets.save(a, :super_35, seen, "Dune", "", june(10, 20)))
    (last, status) = each(("2027-06-09", 400), ("2028-06-10", 400), ("2028-06-09", 200))
    call.body = call.body.replace("2027-06-20", last)
    expect call.send().status() == status
  })
}

test "the favorite's focal length doesn't count toward a set's limits" {
  play(() => {
    Shelf { tess, olga, a, set_id, .. } = open_shelf()
    expect ask_for(olga, set_id, [50]) fails e and e.message == outside_limits

    hundred: FocalLengths = List.filled_by(100, i => lens.Millimeters.units(10 + i))
    seen = seen_picks(hundred + [50], List<Text?>.filled(100, none) + [copy a])
    id = olga.send(Server.sets.save(a, :super_35, seen, "Dune", ""))
    full = ask_for(olga, id, hundred)
    expect full.size == 101

    // Once the favorite has left it, it counts like any other, but the set doesn't lose it.
    tess.send(Server.lenses.set_in_stock(a, false))
    expect ask_for(olga, id, full) == full
    tess.send(Server.lenses.set_in_stock(a, true))
    correct_length(tess, a, 40)
    expect changes_in(olga, id) == ["A to B"]
    expect ask_for(olga, id, full) fails e and e.message == outside_limits
    expect ask_for(olga, id, full[1..]) == full[1..100] + [40, 50]
  })
}
