// share/names.stet makes a name safe. These try it by itself, and wherever a name is sent or shown.
import random
import test_tabs { css }
import unicode
import server/scenarios
import ../share/names { shown }
import ../share/obstacle { Obstacle, obstacles_text }
import ./account
import ./desk
import ./main { play }
import ./matching
import ./people
import ./workshop
import ./helpers/accounts { id_of, joined, joined_as, signed_in }
import ./helpers/bookings { move_to, refused_move, save_held_set }
import ./helpers/calendar { june }
import ./helpers/scenery { Shelf, open_held_shelf, open_shelf }
import ./helpers/screens { held_for_another, notices, open_match }
import ./helpers/stock { rate_call, retire_call }

table NamePart        | text: Str {
  latin               | "Eve"
  hebrew              | "שרה"
  arabic              | "ليلى"
  digits              | "12"
  blank               | " "
  line_feed           | "\n"
  carriage_return     | "\r"
  next_line           | "\u{85}"
  line_separator      | "\u{2028}"
  paragraph_separator | "\u{2029}"
  record_separator    | "\u{1e}"
  override            | "\u{202e}"
  embedding           | "\u{202b}"
  embedding_end       | "\u{202c}"
  isolate             | "\u{2067}"
  isolate_end         | "\u{2069}"
  direction_mark      | "\u{200f}"
  accents             | "\u{301}\u{301}\u{301}"
  opening_quote       | "“"
  closing_quote       | "”"
  straight_quote      | " \""
  apostrophe          | "’"
}

// Checks text that has a name in it, as a browser would read it.
fn expect_undisturbed(line: Str) {
  var is_isolated = false
  for letter in line.chars {
    if letter is '\u{2068}' | '\u{2069}' {
      expect is_isolated == (letter == '\u{2069}')
      is_isolated = not is_isolated
    } else {
      expect letter is not '\u{0}'..='\u{1f}' | '\u{85}' | '\u{2028}'..='\u{202e}'
        | '\u{2066}'..='\u{2067}'
      expect is_isolated or letter is not '\u{5d0}'..='\u{64a}' | '\u{200f}'
    }
  }

  expect not is_isolated and not line.contains("\u{301}".repeat(5))
}

// Checks that a line about one hold has quotation marks only around its name.
fn expect_one_name(line: Str) {
  expect_undisturbed(line)
  expect line.chars.list().filter(it => it is '“' | '”' | '"') == ['“', '”']
  expect not ["''", "’’", "'’", "’'"].any(pair => line.contains(pair))
}

fn in_notice(saved: Str) -> Text {
  obstacles_text([Obstacle { holder: :named(shown(saved)), dates: june(1, 1) }], day => "{day}")
}

test "no name disturbs the text around it, or loses a letter" (parts: List<NamePart>, rest: Text) {
  saved = parts.map(it => it.text).join("") + rest
  expect_undisturbed(shown(saved))
  expect_one_name(in_notice(saved))
  expect shown(saved).chars.list().filter(unicode.is_letter)
    == saved.chars.list().filter(unicode.is_letter)
}

test "an ordinary name is shown as it was typed" {
  name = each("Seán O’Brien", "Nguye\u{302}\u{303}n", "लक्ष्मी", "山田 太郎", "Ann 👩\u{200d}🎤")
  expect shown(name) == name and in_notice(name) == "by “{name}” on 2027-06-01"
}

test "a Hebrew, Arabic or Persian name keeps its points, joins and abbreviations" {
  name = each("שָׂרָה כהן", "דן כ\u{05f4}ץ", "مُحَمَّد علي", "علی\u{200c}رضا")
  expect in_notice(name) == "by “\u{2068}{name}\u{2069}” on 2027-06-01"
}

test "a name can't close its own quotation marks" {
  expect in_notice("Eve” on Jun 9, and by “Olga")
    == "by “Eve' on Jun 9, and by 'Olga” on 2027-06-01"
}

test "a quotation mark between Hebrew letters becomes Hebrew's own" {
  expect in_notice("כ{each("\"", "“", "”")}ץ") == "by “\u{2068}כ\u{5f4}ץ\u{2069}” on 2027-06-01"
}

// ## On the server and the page

test "a Hebrew name keeps its initials" with scenarios, test_tabs {
  play(() => {
    expect joined_as("sara", "שרה כהן").open_tab("/").texts(css(".avatar")) == ["שכ"]
  })
}

test "no name changes what the staff read about the holds in their way" with scenarios, test_tabs {
  play(() => {
    Shelf { tess, a, c, .. } = open_held_shelf()
    _ = save_held_set(joined_as("eve", "Eve\u{202e}"), a, june(1, 2), c, a)
    _ = save_held_set(joined_as("yan", "you"), a, june(3, 4), c, a)
    _ = save_held_set(joined_as("zed", "Eve.\nCooke 50 mm #Z, by Olga"), a, june(5, 6), c, a)
    holds = [
      "by “Eve” from Jun 1, 2027 to Jun 2, 2027",
      "by “you” from Jun 3, 2027 to Jun 4, 2027",
      "by “Eve. Cooke 50 mm #Z, by Olga” from Jun 5, 2027 to Jun 6, 2027",
      "by “olga” from Jun 10, 2027 to Jun 20, 2027",
    ].join(", and ")
    expect notices(open_match(tess, a, 1, 10)) == [held_for_another(holds)]

    id = save_held_set(tess, a, june(25, 25), c, a)
    expect move_to(tess, id, june(1, 25)) fails e
      and e.message == refused_move(["Cooke 35 mm #C, {holds}.", "Cooke 50 mm #A, {holds}."])
    notice = notices(open_match(joined("otto"), a, 1, 10))[0]
    expect notice.split_text("by someone else from").list().size == 5 and not notice.contains("“")
  })
}

test "whatever someone's name is, it stays on its line and within its marks wherever it's sent" (
  seed: u32,
) with scenarios {
  set_time_limit(2m)
  play(() => {
    var rng = random.new(seed), parts = NamePart.all.map(it => Text(it.text))
    rng.shuffle(edit parts)
    Shelf { tess, a, c, d, .. } = open_shelf()
    (eve, admin) = (joined_as("eve", parts.join("")), signed_in("admin"))
    eve_id = id_of(admin, "eve")
    _ = save_held_set(eve, a, june(1, 2), c, a)
    admin.send(Server.people.set_role(eve_id, :technician))
    eve.send(Server.workshop.mark_serviced(d, 0, ""))
    _ = eve.send(rate_call(d, 5, 5, 5, period: 1))
    admin.send(Server.people.set_role(eve_id, :manager))
    eve.send(retire_call(eve_id, 1))

    logged = tess.send(Server.workshop.logbook(d))?.current else panic("they may read it")
    names = admin.send(Server.people.list()).map(it => it.name) + [
      eve.send(Server.account.me()).name,
      tess.send(Server.desk.list())[0].owner,
      logged.began_with?.technician else panic("it was serviced"),
      logged.ratings[0].technician,
      logged.ratings[0].retirement?.manager else panic("it was retired"),
    ]
    for name in names { expect_undisturbed(name) }

    in_the_way = tess.send(Server.matching.propose(a, june(1, 2))).obstacles()
      else panic("a match looks them up")
    expect_one_name(obstacles_text(in_the_way, day => "{day}"))
    id = save_held_set(tess, a, june(3, 3), c, a)
    move_to(tess, id, june(1, 3)) catch refusal {
      lines = refusal.message.lines()
      expect lines.size == 3
      for line in lines[1..] { expect_one_name(line) }
      return
    }

    panic("the move wasn't refused")
  })
}
