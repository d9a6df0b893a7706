// The server's rules for making, moving and releasing a hold. held_sets.tests has its screens.
import tasks
import time { Date }
import server/scenarios { kill, start }
import ./main { play }
import ./matching
import ./sets
import ./shown_holds { Terms }
import ./workshop
import ./helpers/accounts { joined, signed_in }
import ./helpers/bookings {
  ask_for, changes_in, hold_call, matched, move_to, refused_move, save_held_set, save_set,
  seen_picks, seen_terms,
}
import ./helpers/calendar { june, skip_to_june }
import ./helpers/scenery { Shelf, open_held_shelf, open_shelf }
import ./helpers/stock { correct_length }

with scenarios

test "a set with every lens taken can't be held, and gets its picks when a held set is deleted" {
  play(() => {
    Shelf { olga, a, b, d, set_id, .. } = open_held_shelf()
    _ = save_held_set(joined("otto"), a, june(20, 25), d, b)
    id = save_set(olga, a, june(20, 20), none, none)
    expect olga.send(Server.sets.one(id)).proposal.slots.map(it => it.taken_count) == [2, 2]
    expect olga.send(hold_call(id, june(20, 20), none, none)) fails e
      and e.message == "There's no lens to hold for 35 mm."
    olga.send(Server.sets.delete(set_id, Seen.of(olga.send(Server.sets.one(set_id)).plan)))
    expect changes_in(olga, id) == ["none to C", "none to A"]
  })
}

test "of two people who hold the same lenses at once, exactly one gets them" {
  set_time_limit(2m)
  play(() => {
    Shelf { olga, a, c, .. } = open_held_shelf()
    july = Dates {
      first: Date { year: 2027, month: 7, day: 1 },
      last: Date { year: 2027, month: 7, day: 5 },
    }

    owners = [copy olga, joined("otto")]
    ids = owners.map(owner => save_set(owner, a, july, c, a))
    statuses = simulate(only: [], () => tasks.map_index(2, i => {
      owners[i].post_call(hold_call(ids[i], july, c, a)).status()
    }))

    expect statuses.sorted() == [200, 400]
    (winner, loser) = if statuses[0] == 200 { (0, 1) } else { (1, 0) }
    if each(false, true) {
      kill()
      start([])
    }

    expect changes_in(owners[loser], ids[loser]) == ["C to D", "A to B"]
    expect owners[loser].send(Server.holds.release(ids[loser], seen_terms(july, c, a))) fails e
      and e.message == "This set is no longer held."
    owners[winner].send(Server.holds.release(ids[winner], seen_terms(july, c, a)))
    expect changes_in(owners[loser], ids[loser]).is_empty()
  })
}

test "a hold is refused, with the reason, and then holds nothing" {
  play(() => {
    Shelf { tess, olga, a, c, d, set_id, .. } = open_shelf()
    expect olga.send(hold_call(set_id, none, c, a)) fails e and e.message == needs_dates
    move_to(olga, set_id, june(10, 20))
    for unseen in [hold_call(set_id, june(10, 21), c, a), hold_call(set_id, june(10, 20), d, a)] {
      expect olga.send(unseen) fails e and e.message.starts_with("The picks or the dates have just")
    }

    expect tess.send(hold_call(set_id, june(10, 20), c, a)) fails e and e.kind is :not_found
    tess.send(Server.workshop.mark_serviced(a, 0, ""))
    expect olga.send(hold_call(set_id, june(10, 20), c, a)) fails e
      and e.message.starts_with("Your favorite has no current ratings")
    expect not olga.send(Server.matching.propose(a, june(10, 20))).is_favorite_taken
  })
}

test "each person may have five unfinished holds, and none whose last day has passed" {
  play(() => {
    Shelf { tess, olga, a, c, set_id, .. } = open_held_shelf()
    for date in 21..=24 { _ = save_held_set(olga, a, june(date, date), c, a) }
    sixth = save_set(olga, a, june(25, 25), c, a)
    expect olga.send(hold_call(sixth, june(25, 25), c, a)) fails e
      and e.message == "You have 5 unfinished holds. Release one to hold another."
    _ = save_held_set(tess, a, june(26, 26), c, a)
    move_to(olga, set_id, june(10, 19))

    skip_to_june(20)
    later = signed_in("olga")
    expect save_held_set(later, a, june(1, 9), c, a) fails e
      and e.message == "The last day has passed."
    expect move_to(later, set_id, june(9, 19)) fails e and e.message == "The last day has passed."
    _ = save_held_set(later, a, june(20, 20), c, a)

    // A finished hold counts again if it's moved, and its lenses stay taken on its days.
    expect move_to(later, set_id, june(28, 29)) fails e and e.message.starts_with("You have 5")
    expect matched(later, a, june(19, 19)) == ["D", "B"]
  })
}

test "an owner can move a finished hold, or release it" {
  play(() => {
    Shelf { a, c, set_id, .. } = open_held_shelf()
    skip_to_june(21)
    (olga, is_moved) = (signed_in("olga"), each(true, false))
    if is_moved {
      move_to(olga, set_id, june(21, 27))
    } else {
      olga.send(Server.holds.release(set_id, seen_terms(june(10, 20), c, a)))
    }

    expect matched(olga, a, june(10, 20)) == ["C", "A"]
    expect olga.send(Server.matching.propose(a, june(21, 27))).is_favorite_taken == is_moved
  })
}

test "a held set's dates can move, unless one of its lenses is taken then" {
  play(() => {
    Shelf { olga, a, b, c, set_id, .. } = open_held_shelf()
    _ = save_held_set(joined("otto"), b, june(21, 25), c, b)
    expect move_to(olga, set_id, june(10, 21)) fails e
      and e.message
        == refused_move(["Cooke 35 mm #C, by someone else from Jun 21, 2027 to Jun 25, 2027."])
    expect move_to(olga, set_id, none) fails e and e.message == needs_dates
    expect olga.send(Server.sets.one(set_id)).plan.dates == june(10, 20)
    expect matched(olga, a, june(16, 20)) == ["D", "B"]

    move_to(olga, set_id, june(5, 15))
    expect matched(olga, a, june(16, 20)) == ["C", "A"]
      and matched(olga, a, june(5, 5)) == ["D", "B"]
  })
}

test "a held set's focal lengths can't change, even when its favorite's does" {
  play(() => {
    Shelf { tess, olga, a, set_id, .. } = open_held_shelf()
    correct_length(tess, a, 40)
    expect ask_for(olga, set_id, [35, 40, 50]) fails e
      and e.message.starts_with("A held set's focal")
    expect ask_for(olga, set_id, [35, 50]) == [35, 50] and changes_in(olga, set_id).is_empty()
  })
}

test "a hold takes in the focal length that the favorite has come to fill, and clears the changes" {
  play(() => {
    Shelf { tess, olga, a, b, c, set_id, .. } = open_shelf()
    move_to(olga, set_id, june(10, 20))
    correct_length(tess, a, 40)
    unread = Seen.of(olga.send(Server.sets.one(set_id)).changes)
    seen = Seen.of(Terms {
      dates: june(10, 20),
      picks: seen_picks([35, 40, 50], [copy c, copy a, copy b]).value,
    })

    olga.send(Server.holds.place(set_id, seen))
    expect olga.send(Server.sets.accept_changes(set_id, unread)) fails e
      and e.message.starts_with("This set is now held")
    expect olga.send(Server.holds.release(set_id, seen_terms(june(10, 20), c, a))) fails e
      and e.code == "changed_elsewhere"
    olga.send(Server.holds.release(set_id, seen))
    expect changes_in(olga, set_id).is_empty()
  })
}
