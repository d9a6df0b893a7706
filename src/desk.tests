import test_tabs { css }
import server/scenarios { TestClient }
import ./main { play, play_in_zone }
import ./workshop
import ./helpers/accounts { joined, signed_in }
import ./helpers/bookings { hold_call, matched, move_to, save_held_set, seen_terms, swap_call }
import ./helpers/calendar { june, skip_to_june }
import ./helpers/scenery { Shelf, open_held_shelf }

with scenarios

fn first_hold_id(staff: TestClient) -> Text { copy staff.send(Server.desk.list())[0].id }

test "the staff see each hold's owner, dates, lenses and flags, earliest first, and no more"
    with test_tabs {
  play(() => {
    Shelf { tess, a, b, c, d, set_id, .. } = open_held_shelf()
    (otto, admin) = (joined("otto"), signed_in("admin"))
    _ = save_held_set(otto, a, june(5, 25), d, b)
    tess.send(Server.workshop.mark_serviced(c, 0, ""))
    for (staff, button_count) in [(tess, 0), (admin, 2)] {
      tab = staff.open_tab("/")
      tab.click("Holds")
      expect tab.texts(css("tbody :is(td, th):nth-child(-n+3)"))
        == ["otto", "Jun 5, 2027", "Jun 25, 2027", "olga", "Jun 10, 2027", "Jun 20, 2027"]
      expect tab.texts(css("tbody :is(a, .badge)"))
        == ["Cooke #D", "Cooke #B", "Cooke #C", "Unrated", "Cooke #A"]
      expect tab.count(css("tbody button")) == button_count
      reply = staff.post_call(Server.desk.list())
      expect not reply.contains("Night Ferry") and not reply.contains(set_id)
    }

    expect not otto.open_tab("/").is_visible("Holds")
    expect otto.open_tab("/holds").is_visible("Only technicians and managers can see the holds.")
  })
}

test "only a manager can release another's hold, and the set says so until that's seen"
    with test_tabs {
  play(() => {
    Shelf { tess, olga, a, c, set_id, .. } = open_held_shelf()
    (otto, seen) = (joined("otto"), seen_terms(june(10, 20), c, a))
    for other in [copy tess, copy otto] {
      expect other.send(Server.desk.release(first_hold_id(tess), seen)) fails e
        and e.kind is :forbidden
      expect other.send(Server.holds.release(set_id, seen)) fails e and e.kind is :not_found
    }

    desk_tab = signed_in("admin").open_tab("/holds")
    desk_tab.click("Release olga's hold for Jun 10, 2027 to Jun 20, 2027")
    expect matched(otto, a, june(10, 20)) == ["D", "B"]
    desk_tab.click("Release")
    expect desk_tab.is_visible("No lenses are held.")
      and matched(otto, a, june(10, 20)) == ["C", "A"]

    tab = olga.open_tab("/sets")
    expect tab.is_visible("Released by a manager")
    for target in ["Night Ferry", "Edit", "Save"] { tab.click(target) }
    expect tab.has_text(css(".released"), "A manager released this set's hold on Mar 1, 2027")
    tab.click(each("Got it", "Hold these lenses"))
    expect tab.count(css(".released")) == 0
  })
}

test "a manager's release doesn't reach a hold that has been moved, made again or finished" {
  play(() => {
    Shelf { olga, a, c, set_id, .. } = open_held_shelf()
    (admin, seen) = (signed_in("admin"), seen_terms(june(10, 20), c, a))
    late = Server.desk.release(first_hold_id(admin), seen)
    move_to(olga, set_id, june(10, 21))
    expect admin.send(late) fails e and e.code == "changed_elsewhere"
    move_to(olga, set_id, june(10, 20))
    admin.send(late)
    olga.send(hold_call(set_id, june(10, 20), c, a))
    expect admin.send(late) fails e and e.kind is :not_found

    too_late = Server.desk.release(first_hold_id(admin), seen)
    skip_to_june(21)
    expect signed_in("admin").send(too_late) fails e and e.kind is :not_found
  })
}

test "a hold is finished after its last day, in the server's time zone" {
  // It's just after 09:00 UTC, so midnight has just passed nine hours behind that.
  (zone, date, count) = each(("UTC0", 20, 1), ("UTC0", 21, 0), ("AKST9", 21, 0), ("HST10", 21, 1))
  play_in_zone(zone, () => {
    c = open_held_shelf().c
    skip_to_june(date)
    expect signed_in("olga").send(Server.desk.dates_of(c)).size == count
    expect signed_in("admin").send(Server.desk.list()).size == count
  })
}

// ## A lens's page

const held_in_june = "This lens is held for Jun 10, 2027 to Jun 20, 2027."

test "a lens's page shows everyone the dates of its holds, and no name" with test_tabs {
  play(() => {
    Shelf { tess, olga, a, c, d, set_id, .. } = open_held_shelf()
    tab = joined("otto").open_tab("/lenses/{c}")
    expect tab.is_visible(held_in_june) and not tab.screen().contains("olga")

    tess.send(Server.workshop.mark_serviced(c, 0, ""))
    olga.send(swap_call(set_id, 35, c, d))
    tab.reload()
    expect tab.count(css(".held-dates")) == 0
    _ = save_held_set(tess, a, june(1, 1), d, a)
    tab.visit("/lenses/{d}")
    expect tab.is_visible("This lens is held for Jun 1, 2027; Jun 10, 2027 to Jun 20, 2027.")
  })
}

test "servicing a held lens, or taking it out of stock, warns first but is allowed" with test_tabs {
  play(() => {
    Shelf { tess, c, .. } = open_held_shelf()
    tab = tess.open_tab("/lenses/{c}")
    for target in ["More", "Take out of stock", "Cancel", "Mark as serviced"] { tab.click(target) }
    expect tab.has_text(css("dialog"), held_in_june)
    tab.click("It was serviced")
    expect tess.send(Server.desk.list())[0].lenses[0].flags == [:unrated]

    for target in ["More", "Take out of stock"] { tab.click(target) }
    expect tab.has_text(css("dialog"), held_in_june)
    tab.click("Take it out")
    expect tess.send(Server.desk.list())[0].lenses[0].flags == [:unrated, :out_of_stock]
  })
}
