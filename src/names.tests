import test_tabs { css }
import server/scenarios
import ../share/obstacle { Obstacle, obstacles_text }
import ./main { play }
import ./obstacles { NamePart, expect_one_name, expect_undisturbed }
import ./helpers/accounts { joined_as }
import ./helpers/calendar { june }

fn in_notice(saved: Str) -> Text {
  obstacles_text([Obstacle { holder: :named(shown(saved)), dates: june(1, 1) }], day => "{day}")
}

test "no name disturbs the text around it, or loses a letter" (parts: List<NamePart>, rest: Text) {
  saved = parts.map(it => it.text).join("") + rest
  expect_undisturbed(shown(saved))
  expect_one_name(in_notice(saved))
  expect shown(saved).chars.list().filter(unicode.is_letter)
    == saved.chars.list().filter(unicode.is_letter)
}

test "an ordinary name is shown as it was typed" {
  name = each("Seán O’Brien", "Nguye\u{302}\u{303}n", "लक्ष्मी", "山田 太郎", "Ann 👩\u{200d}🎤")
  expect shown(name) == name and in_notice(name) == "by “{name}” on 2027-06-01"
}

test "a Hebrew, Arabic or Persian name keeps its points, joins and abbreviations" {
  name = each("שָׂרָה כהן", "דן כ\u{05f4}ץ", "مُحَمَّد علي", "علی\u{200c}رضا")
  expect in_notice(name) == "by “\u{2068}{name}\u{2069}” on 2027-06-01"
}

test "a name can't close its own quotation marks" {
  expect in_notice("Eve” on Jun 9, and by “Olga")
    == "by “Eve' on Jun 9, and by 'Olga” on 2027-06-01"
}

test "a quotation mark between Hebrew letters becomes Hebrew's own" {
  expect in_notice("כ{each("\"", "“", "”")}ץ") == "by “\u{2068}כ\u{5f4}ץ\u{2069}” on 2027-06-01"
}

test "a Hebrew name keeps its initials" with scenarios, test_tabs {
  play(() => {
    expect joined_as("sara", "שרה כהן").open_tab("/").texts(css(".avatar")) == ["שכ"]
  })
}
