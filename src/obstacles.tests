import random
import test_tabs { BrowserTab, css }
import server/scenarios { TestClient, wait }
import ./account
import ./desk
import ./holds
import ./lenses
import ./main { play }
import ./people
import ./sets
import ./workshop
import ./helpers/accounts { id_of, joined, joined_as, signed_in }
import ./helpers/bookings { move_to, refused_move, save_held_set, save_set, seen_terms }
import ./helpers/calendar { june, skip_to_june, tenth_to_20th }
import ./helpers/scenery { Shelf, open_held_shelf, open_shelf }
import ./helpers/screens {
  held_for_another, notices, open_a_copy, other_picks, refresh_time, type_dates,
}
import ./helpers/stock { rate_call, retire_call }

with scenarios

// Opens a match with a 35 and a 50, for those days of June.
fn open_match(reader: TestClient, favorite: Str, first: Int, last: Int) -> BrowserTab {
  days = "first=2027-06-{first.zero_pad(2)}&last=2027-06-{last.zero_pad(2)}"
  reader.open_tab("/match/{favorite}?lengths=35,50&{days}")
}

test "a technician's match gives the owner and the whole dates of the hold in its way"
    with test_tabs {
  play(() => {
    Shelf { tess, a, .. } = open_held_shelf()
    tab = open_match(tess, a, 20, 25)
    expect notices(tab) == [held_for_another("by “olga” {tenth_to_20th}")]
    expect other_picks(tab) == ["Cooke #D", "Cooke #B"]
    for (first, last) in [("2027-06-21", "2027-06-25"), ("", "")] {
      type_dates(tab, first, last)
      expect notices(tab).is_empty() and tab.texts(css(".pick")) == ["Cooke #C", "Cooke #A"]
    }
  })
}

test "several holds are listed earliest first, and only those with the favorite on those days"
    with test_tabs {
  play(() => {
    Shelf { tess, a, b, c, d, .. } = open_held_shelf()
    _ = (
      save_held_set(joined("otto"), a, june(1, 5), c, a),
      save_held_set(tess, b, june(5, 10), d, b),
    )
    tab = open_match(signed_in("admin"), a, 5, 10)
    expect notices(tab) == [
      held_for_another("by “otto” from Jun 1, 2027 to Jun 5, 2027, and by “olga” {tenth_to_20th}"),
    ]
    tab.type("First day", "2027-06-06")
    expect notices(tab) == [held_for_another("by “olga” {tenth_to_20th}")]
    tab.type("Last day", "2027-06-09")
    expect notices(tab).is_empty()
  })
}

test "a saved set's notice follows the hold as it's moved and released" with test_tabs {
  play(() => {
    Shelf { olga, a, b, c, d, set_id, .. } = open_held_shelf()
    admin = signed_in("admin")
    tab = admin.open_tab("/sets/{save_set(admin, a, june(12, 14), d, b)}")
    expect notices(tab) == [held_for_another("by “olga” {tenth_to_20th}")]
    move_to(olga, set_id, june(11, 21))
    wait(refresh_time)
    expect notices(tab) == [held_for_another("by “olga” from Jun 11, 2027 to Jun 21, 2027")]
    olga.send(Server.holds.release(set_id, seen_terms(june(11, 21), c, a)))
    wait(refresh_time)
    expect notices(tab).is_empty()
  })
}

test "a held set isn't in its own way, but is in its copy's" with test_tabs {
  play(() => {
    Shelf { tess, olga, a, set_id, .. } = open_held_shelf()
    tab = olga.open_tab("/sets/{set_id}")
    expect notices(tab).is_empty()
    open_a_copy(tab)
    expect notices(tab) == ["Your favorite is held by you {tenth_to_20th}."]
    expect other_picks(tab) == ["Cooke #D", "Cooke #B"]
    tess.send(Server.lenses.set_in_stock(a, false))
    wait(refresh_time)
    expect notices(tab) == ["Your favorite is out of stock, and held by you {tenth_to_20th}."]
  })
}

test "an operator is given the dates of another's hold, and not its owner" with test_tabs {
  play(() => {
    Shelf { a, c, .. } = open_held_shelf()
    otto = joined("otto")
    _ = save_held_set(otto, a, june(21, 21), c, a)
    expect notices(open_match(otto, a, 20, 25))
      == [held_for_another("by someone else {tenth_to_20th}, and by you on Jun 21, 2027")]
  })
}

test "a finished hold is still in the way, but not even the staff are told whose it is"
    with test_tabs {
  play(() => {
    a = open_held_shelf().a
    (date, who) = each((20, "“olga”"), (21, "someone else"))
    skip_to_june(date)
    expect notices(open_match(signed_in("admin"), a, 20, 25))
      == [held_for_another("by {who} {tenth_to_20th}")]
    expect notices(open_match(signed_in("olga"), a, 20, 25))
      == ["Your favorite is held by you {tenth_to_20th}."]
  })
}

test "a printout only says that the favorite is held for another film" with test_tabs {
  play(() => {
    Shelf { tess, olga, a, .. } = open_held_shelf()
    for reader in [tess, olga] {
      tab = open_match(reader, a, 20, 25)
      tab.set_printing(true)
      expect notices(tab) == ["Your favorite is held for another film."]
    }
  })
}

// ## Refused moves

test "a refused move gives the hold on each lens that's taken, and changes nothing" with test_tabs {
  play(() => {
    Shelf { tess, b, c, .. } = open_held_shelf()
    id = save_held_set(tess, b, june(21, 25), c, b)
    tab = tess.open_tab("/sets/{id}")
    tab.click("Edit")
    tab.type("First day", "2027-06-20")
    tab.click("Save")
    expect tab.texts(css(".form-error"))
      == ["Held for another film on those days: Cooke 35 mm #C, by “olga” {tenth_to_20th}."]
    expect tess.send(Server.sets.one(id)).hold?.terms == seen_terms(june(21, 25), c, b).value
  })
}

test "a refused move gives the owner's other hold as theirs, and leaves out the set's own" {
  play(() => {
    Shelf { olga, a, c, .. } = open_held_shelf()
    id = save_held_set(olga, a, june(21, 25), c, a)
    expect move_to(olga, id, june(20, 25)) fails e
      and e.message == refused_move([
        "Cooke 35 mm #C, by you {tenth_to_20th}.",
        "Cooke 50 mm #A, by you {tenth_to_20th}.",
      ])
  })
}

test "each lens of a refused move has its own holds, earliest first, with no finished one's owner" {
  play(() => {
    Shelf { tess, a, b, c, .. } = open_held_shelf()
    _ = save_held_set(joined("otto"), b, june(2, 2), c, b)
    id = save_held_set(tess, a, june(21, 25), c, a)
    skip_to_june(3)
    expect move_to(signed_in("tess"), id, june(1, 25)) fails e
      and e.message == refused_move([
        "Cooke 35 mm #C, by someone else on Jun 2, 2027, and by “olga” {tenth_to_20th}.",
        "Cooke 50 mm #A, by “olga” {tenth_to_20th}.",
      ])
  })
}

// ## Names

test "no name changes what the staff read about the holds in their way" with test_tabs {
  play(() => {
    Shelf { tess, a, c, .. } = open_held_shelf()
    _ = save_held_set(joined_as("eve", "Eve\u{202e}"), a, june(1, 2), c, a)
    _ = save_held_set(joined_as("yan", "you"), a, june(3, 4), c, a)
    _ = save_held_set(joined_as("zed", "Eve.\nCooke 50 mm #Z, by Olga"), a, june(5, 6), c, a)
    holds = [
      "by “Eve” from Jun 1, 2027 to Jun 2, 2027",
      "by “you” from Jun 3, 2027 to Jun 4, 2027",
      "by “Eve. Cooke 50 mm #Z, by Olga” from Jun 5, 2027 to Jun 6, 2027",
      "by “olga” from Jun 10, 2027 to Jun 20, 2027",
    ].join(", and ")
    expect notices(open_match(tess, a, 1, 10)) == [held_for_another(holds)]

    id = save_held_set(tess, a, june(25, 25), c, a)
    expect move_to(tess, id, june(1, 25)) fails e
      and e.message == refused_move(["Cooke 35 mm #C, {holds}.", "Cooke 50 mm #A, {holds}."])
    notice = notices(open_match(joined("otto"), a, 1, 10))[0]
    expect notice.split_text("by someone else from").list().size == 5 and not notice.contains("“")
  })
}

pub table NamePart    | text: Str {
  latin               | "Eve"
  hebrew              | "שרה"
  arabic              | "ليلى"
  digits              | "12"
  blank               | " "
  line_feed           | "\n"
  carriage_return     | "\r"
  next_line           | "\u{85}"
  line_separator      | "\u{2028}"
  paragraph_separator | "\u{2029}"
  record_separator    | "\u{1e}"
  override            | "\u{202e}"
  embedding           | "\u{202b}"
  embedding_end       | "\u{202c}"
  isolate             | "\u{2067}"
  isolate_end         | "\u{2069}"
  direction_mark      | "\u{200f}"
  accents             | "\u{301}\u{301}\u{301}"
  opening_quote       | "“"
  closing_quote       | "”"
  straight_quote      | " \""
  apostrophe          | "’"
}

// Checks text that has a name in it, as a browser would read it.
pub fn expect_undisturbed(line: Str) {
  var is_isolated = false
  for letter in line.chars {
    if letter is '\u{2068}' | '\u{2069}' {
      expect is_isolated == (letter == '\u{2069}')
      is_isolated = not is_isolated
    } else {
      expect letter is not '\u{0}'..='\u{1f}' | '\u{85}' | '\u{2028}'..='\u{202e}'
        | '\u{2066}'..='\u{2067}'
      expect is_isolated or letter is not '\u{5d0}'..='\u{64a}' | '\u{200f}'
    }
  }

  expect not is_isolated and not line.contains("\u{301}".repeat(5))
}

// Checks that a line about one hold has quotation marks only around its name.
pub fn expect_one_name(line: Str) {
  expect_undisturbed(line)
  expect line.chars.list().filter(it => it is '“' | '”' | '"') == ['“', '”']
  expect not ["''", "’’", "'’", "’'"].any(pair => line.contains(pair))
}

test "whatever someone's name is, it stays on its line and within its marks wherever it's sent" (
  seed: u32,
) {
  set_time_limit(2m)
  play(() => {
    var rng = random.new(seed), parts = NamePart.all.map(it => Text(it.text))
    rng.shuffle(edit parts)
    Shelf { tess, a, c, d, .. } = open_shelf()
    (eve, admin) = (joined_as("eve", parts.join("")), signed_in("admin"))
    eve_id = id_of(admin, "eve")
    _ = save_held_set(eve, a, june(1, 2), c, a)
    admin.send(Server.people.set_role(eve_id, :technician))
    eve.send(Server.workshop.mark_serviced(d, 0, ""))
    _ = eve.send(rate_call(d, 5, 5, 5, period: 1))
    admin.send(Server.people.set_role(eve_id, :manager))
    eve.send(retire_call(eve_id, 1))

    logged = tess.send(Server.workshop.logbook(d))?.current else panic("they may read it")
    names = admin.send(Server.people.list()).map(it => it.name) + [
      eve.send(Server.account.me()).name,
      tess.send(Server.desk.list())[0].owner,
      logged.began_with?.technician else panic("it was serviced"),
      logged.ratings[0].technician,
      logged.ratings[0].retirement?.manager else panic("it was retired"),
    ]
    for name in names { expect_undisturbed(name) }

    in_the_way = tess.send(Server.matching.propose(a, june(1, 2))).in_the_way
    expect_one_name(obstacles_text(in_the_way, day => "{day}"))
    id = save_held_set(tess, a, june(3, 3), c, a)
    move_to(tess, id, june(1, 3)) catch refusal {
      lines = refusal.message.lines()
      expect lines.size == 3
      for line in lines[1..] { expect_one_name(line) }
      return
    }

    panic("the move wasn't refused")
  })
}
