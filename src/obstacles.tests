// What a film is told of the lenses that are taken, and of the holds in its way.
import test_tabs { css }
import server/scenarios { wait }
import ./holds
import ./lenses
import ./main { play }
import ./sets
import ./helpers/accounts { joined, signed_in }
import ./helpers/bookings { move_to, refused_move, save_held_set, save_set, seen_terms }
import ./helpers/calendar { june, skip_to_june, tenth_to_20th }
import ./helpers/scenery { Shelf, open_held_shelf }
import ./helpers/screens {
  cards, held_for_another, notices, open_a_copy, open_match, other_picks, refresh_time, type_dates,
}

with scenarios

// ## Taken lenses

test "a match says what's taken on its days, and offers the rest" with test_tabs {
  play(() => {
    a = open_held_shelf().a
    tab = joined("otto").open_tab("/match/{a}?lengths=35,50")
    expect cards(tab) == ["35 mm: Cooke #C", "50 mm: Cooke #A"]
    type_dates(tab, "2027-06-20", "2027-06-25")
    expect notices(tab) == [held_for_another("by someone else {tenth_to_20th}")]
    expect not tab.is_visible("Next closest")
    expect tab.texts(css(".picks > :not(.favorite) .pick")) == ["Cooke #D", "Cooke #B"]
    expect tab.texts(css(".taken"))
      == ["1 taken", "1 taken", "1 lens is taken.", "1 lens is taken."]

    tab.type("First day", "2027-06-21")
    expect cards(tab) == ["35 mm: Cooke #C", "50 mm: Cooke #A"]
    expect notices(tab).is_empty() and tab.count(css(".taken")) == 0
  })
}

test "the focal length that the favorite fills says how many are taken too" with test_tabs {
  play(() => {
    Shelf { olga, b, .. } = open_held_shelf()
    tab = olga.open_tab("/match/{b}?lengths=35&first=2027-06-01&last=2027-06-10")
    expect tab.texts(css(".favorite .taken")) == ["1 lens is taken."]
  })
}

test "a saved set says when every lens is taken, and its editor follows the typed dates"
    with test_tabs {
  play(() => {
    Shelf { olga, a, b, d, .. } = open_held_shelf()
    _ = save_held_set(joined("otto"), a, june(20, 25), d, b)
    _ = save_set(olga, a, june(20, 20), none, none)
    tab = olga.open_tab("/sets")
    expect tab.texts(css(".card:first-child .badge"))
      == ["Favorite held for another film", "2 with no match"]
    tab.click("Dune")
    expect notices(tab) == ["Your favorite is held by you {tenth_to_20th}."]
    expect tab.is_visible("Every rated lens in stock is taken for 35 mm, 50 mm.")
    expect tab.texts(css(".taken")) == ["2 lenses are taken.", "2 lenses are taken."]

    tab.click("Edit")
    type_dates(tab, "2027-06-21", "2027-06-21")
    expect tab.texts(css("dialog .taken")) == ["1 taken", "1 taken"] and tab.is_disabled("50 mm")
  })
}

// ## The notice of a taken favorite

test "a technician's match gives the owner and the whole dates of the hold in its way"
    with test_tabs {
  play(() => {
    Shelf { tess, a, .. } = open_held_shelf()
    tab = open_match(tess, a, 20, 25)
    expect notices(tab) == [held_for_another("by “olga” {tenth_to_20th}")]
    expect other_picks(tab) == ["Cooke #D", "Cooke #B"]
    for (first, last) in [("2027-06-21", "2027-06-25"), ("", "")] {
      type_dates(tab, first, last)
      expect notices(tab).is_empty() and tab.texts(css(".pick")) == ["Cooke #C", "Cooke #A"]
    }
  })
}

test "several holds are listed earliest first, and only those with the favorite on those days"
    with test_tabs {
  play(() => {
    Shelf { tess, a, b, c, d, .. } = open_held_shelf()
    _ = (
      save_held_set(joined("otto"), a, june(1, 5), c, a),
      save_held_set(tess, b, june(5, 10), d, b),
    )
    tab = open_match(signed_in("admin"), a, 5, 10)
    expect notices(tab) == [
      held_for_another("by “otto” from Jun 1, 2027 to Jun 5, 2027, and by “olga” {tenth_to_20th}"),
    ]
    tab.type("First day", "2027-06-06")
    expect notices(tab) == [held_for_another("by “olga” {tenth_to_20th}")]
    tab.type("Last day", "2027-06-09")
    expect notices(tab).is_empty()
  })
}

test "a saved set's notice follows the hold as it's moved and released" with test_tabs {
  play(() => {
    Shelf { olga, a, b, c, d, set_id, .. } = open_held_shelf()
    admin = signed_in("admin")
    tab = admin.open_tab("/sets/{save_set(admin, a, june(12, 14), d, b)}")
    expect notices(tab) == [held_for_another("by “olga” {tenth_to_20th}")]
    move_to(olga, set_id, june(11, 21))
    wait(refresh_time)
    expect notices(tab) == [held_for_another("by “olga” from Jun 11, 2027 to Jun 21, 2027")]
    olga.send(Server.holds.release(set_id, seen_terms(june(11, 21), c, a)))
    wait(refresh_time)
    expect notices(tab).is_empty()
  })
}

test "a held set isn't in its own way, but is in its copy's" with test_tabs {
  play(() => {
    Shelf { tess, olga, a, set_id, .. } = open_held_shelf()
    tab = olga.open_tab("/sets/{set_id}")
    expect notices(tab).is_empty()
    open_a_copy(tab)
    expect notices(tab) == ["Your favorite is held by you {tenth_to_20th}."]
    expect other_picks(tab) == ["Cooke #D", "Cooke #B"]
    tess.send(Server.lenses.set_in_stock(a, false))
    wait(refresh_time)
    expect notices(tab) == ["Your favorite is out of stock, and held by you {tenth_to_20th}."]
  })
}

test "an operator is given the dates of another's hold, and not its owner" with test_tabs {
  play(() => {
    Shelf { a, c, .. } = open_held_shelf()
    otto = joined("otto")
    _ = save_held_set(otto, a, june(21, 21), c, a)
    expect notices(open_match(otto, a, 20, 25))
      == [held_for_another("by someone else {tenth_to_20th}, and by you on Jun 21, 2027")]
  })
}

test "a finished hold is still in the way, but not even the staff are told whose it is"
    with test_tabs {
  play(() => {
    a = open_held_shelf().a
    (date, who) = each((20, "“olga”"), (21, "someone else"))
    skip_to_june(date)
    expect notices(open_match(signed_in("admin"), a, 20, 25))
      == [held_for_another("by {who} {tenth_to_20th}")]
    expect notices(open_match(signed_in("olga"), a, 20, 25))
      == ["Your favorite is held by you {tenth_to_20th}."]
  })
}

test "a printout only says that the favorite is held for another film" with test_tabs {
  play(() => {
    Shelf { tess, olga, a, .. } = open_held_shelf()
    for reader in [tess, olga] {
      tab = open_match(reader, a, 20, 25)
      tab.set_printing(true)
      expect notices(tab) == ["Your favorite is held for another film."]
    }
  })
}

test "the list of sets doesn't look up the holds in the way, and never says that there are none" {
  play(() => {
    Shelf { olga, a, b, d, .. } = open_held_shelf()
    _ = save_set(olga, a, june(12, 14), d, b)
    expect olga.send(Server.sets.mine()).map(it => it.proposal.obstacles()) == [none, some([])]
  })
}

// ## Refused moves

test "a refused move gives the hold on each lens that's taken, and changes nothing" with test_tabs {
  play(() => {
    Shelf { tess, b, c, .. } = open_held_shelf()
    id = save_held_set(tess, b, june(21, 25), c, b)
    tab = tess.open_tab("/sets/{id}")
    tab.click("Edit")
    tab.type("First day", "2027-06-20")
    tab.click("Save")
    expect tab.texts(css(".form-error"))
      == ["Held for another film on those days: Cooke 35 mm #C, by “olga” {tenth_to_20th}."]
    expect tess.send(Server.sets.one(id)).hold?.terms == seen_terms(june(21, 25), c, b).value
  })
}

test "a refused move gives the owner's other hold as theirs, and leaves out the set's own" {
  play(() => {
    Shelf { olga, a, c, .. } = open_held_shelf()
    id = save_held_set(olga, a, june(21, 25), c, a)
    expect move_to(olga, id, june(20, 25)) fails e
      and e.message == refused_move([
        "Cooke 35 mm #C, by you {tenth_to_20th}.",
        "Cooke 50 mm #A, by you {tenth_to_20th}.",
      ])
  })
}

test "each lens of a refused move has its own holds, earliest first, with no finished one's owner" {
  play(() => {
    Shelf { tess, a, b, c, .. } = open_held_shelf()
    _ = save_held_set(joined("otto"), b, june(2, 2), c, b)
    id = save_held_set(tess, a, june(21, 25), c, a)
    skip_to_june(3)
    expect move_to(signed_in("tess"), id, june(1, 25)) fails e
      and e.message == refused_move([
        "Cooke 35 mm #C, by someone else on Jun 2, 2027, and by “olga” {tenth_to_20th}.",
        "Cooke 50 mm #A, by “olga” {tenth_to_20th}.",
      ])
  })
}
