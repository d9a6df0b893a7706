// Follows the example in README.md, press by press. Change the two together.
import test_tabs { css, open_tab }
import server/scenarios { checkpoint }
import ./main { play }
import ./helpers/accounts { join_by_form, mailed_code, sign_in_by_form }
import ./helpers/screens {
  c_and_a, cards, held_lenses, notices, open_a_copy, other_picks, save_as, type_dates,
}
import ./helpers/stock { type_barrel }

test "the README's example runs as shown" with scenarios, test_tabs {
  play(() => {
    (tab, since) = (open_tab("/"), checkpoint())
    sign_in_by_form(tab, "admin", "a-password")
    for target in ["People", "Invite someone"] { tab.click(target) }
    tab.type("Their name", "Tess")
    tab.type("Their email", "tess@example.com")
    tab.click("Invite")
    tab.visit("/reset#{mailed_code("tess", since)}")
    tab.type("Password", "a-password")
    for target in ["Set password", "Sign in with it"] { tab.click(target) }
    sign_in_by_form(tab, "tess", "a-password")

    stock = [("A", 50, 5, 5, 5), ("B", 50, 5, 6, 5), ("C", 35, 5, 5, 5), ("D", 35, 7, 7, 7)]
    for target in ["Lenses", "Add lenses"] { tab.click(target) }
    tab.type("Series", "Cooke")
    for row, (serial, length, _, _, _) in stock {
      if row > 0 { tab.click("Another lens") }
      type_barrel(tab, row + 1, "{length}", serial, t_stop: "2")
    }

    tab.click("Add to stock")
    for (serial, length, warmth, contrast, softness) in stock {
      for target in ["Bench", "Cooke {length} mm #{serial}", "Rate this lens"] { tab.click(target) }
      scores = ["Warmth {warmth}", "Contrast {contrast}", "Softness {softness}"]
      for target in scores { tab.click(target) }
      tab.click("Save rating")
    }

    for target in ["Account menu", "Sign out"] { tab.click(target) }
    join_by_form(tab, "olga")
    for target in ["Match Cooke 50 mm #A", "35 mm"] { tab.click(target) }
    type_dates(tab, "2030-06-10", "2030-06-20")
    expect cards(tab) == c_and_a
      and tab.texts(css(".fit .badge")) == ["Close match", "Your favorite"]

    save_as(tab, "Night Ferry")
    tab.click("Hold these lenses")
    expect tab.is_visible("These lenses are held for you") and held_lenses(tab) == c_and_a

    open_a_copy(tab)
    expect notices(tab) == ["Your favorite is held by you from Jun 10, 2030 to Jun 20, 2030."]
    expect other_picks(tab) == ["Cooke #D", "Cooke #B"]
    expect tab.texts(css(".fit .badge")) == ["Fair match", "Your favorite", "Close match"]
  })
}
